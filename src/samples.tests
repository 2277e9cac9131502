// Helpers that build plans for tests.
import ./checker
import ./plan { Plan }
import ./reader
import ./report

pub const settings = "diameter: 16\nbend-radius: 80\nmax-length: 100000\nreach: 150\n"

// A hall and a study that share a wall, and then the same with a loop that runs through both.
pub const two_rooms = "room Hall: 0,0 1000,400\nroom Study: 1000,0 2000,400\n"
pub const through = "{two_rooms}loop A: 10,100 1990,100\n"

// Puts four lines of usual settings before the text.
pub fn plan_of(text: Str) -> Plan { reader.read("{settings}{text}") }

// Adds a manifold that lets loops end anywhere, and a speck of unheated floor as the only room.
pub fn bare_plan(text: Str, diameter: Int = 16, radius: Int = 80, limit: Int = 100000) -> Plan {
  reader.read("""
    diameter: {diameter}
    bend-radius: {radius}
    max-length: {limit}
    reach: 150
    manifold: -1000000,-1000000 1000000,1000000
    room R: 0,0 1,1
    unheated R: 0,0 1,1
    {text}
    """)
}

// Checks a bare plan, and returns a line for each fault.
pub fn faults_in(text: Str, diameter: Int = 16, radius: Int = 80) -> List<Text> {
  found = checker.check(bare_plan(text, diameter, radius)).faults
  found.map(fault => "{fault.at} {fault.problem.describe()}")
}

// Returns the report on a plan whose loops may end anywhere.
pub fn report_on(text: Str) -> Text {
  plan = plan_of("manifold: -99999,-99999 99999,99999\n{text}")
  report.write(plan, checker.check(plan))
}

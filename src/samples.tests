// Helpers that build plans for tests.
import ./checker
import ./plan { Plan }
import ./reader

pub const settings = "diameter: 16\nbend-radius: 80\nmax-length: 100000\nreach: 150\n"

// Puts four lines of usual settings before the text.
pub fn plan_of(text: Str) -> Plan { reader.read("{settings}{text}") }

// Checks loops whose ends may be anywhere, on unheated floor, and returns a line for each fault.
pub fn faults_in(text: Str) -> List<Text> {
  plan =
    plan_of("manifold: -99999,-99999 99999,99999\nroom R: 0,0 1,1\nunheated R: 0,0 1,1\n{text}")
  checker.check(plan).faults.map(fault => "{fault.at} {fault.problem.describe()}")
}

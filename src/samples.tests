// Helpers that build plans for tests.
import ./plan { Plan }
import ./reader

pub const settings = "diameter: 16\nbend-radius: 80\nmax-length: 100000\nreach: 150\n"

// Puts four lines of usual settings before the text.
pub fn plan_of(text: Str) -> Plan { reader.read("{settings}{text}") }

// floorcheck [--distances] [--room NAME]... [PLAN]
//
// Exits with 0 if the plan has no faults, 1 if it has some, 2 if it can't be checked and 3 if the
// report couldn't be written. A sheet for some of the rooms exits as the whole report would.
import cli
import io
import system
import ./checker
import ./reader
import ./report
import ./room_map { View }
import ./sheet
import ./statements { Invalid }

// Checks a plan of underfloor heating loops, before the floor is poured.
data Options {
  plan: cli.FileOrDash?,     // the plan to check, or else standard input
  distances: Bool,           // map the distance to the nearest pipe, in place of the layout
  rooms: List<cli.AnyText>,  // print a sheet for just this room, with the whole plan's verdict
}

Options is cli.Cli { plan as "PLAN", rooms as "--room NAME" }

fn run(options: Options) -> u8 {
  // A plan only passes if it was checked and had no faults, and its report was written.
  claim if succeeds and result == 0 {
    (any checker.check(_) returned findings { findings.faults.is_empty() })
      and io.write_stdout returned _
  }

  // It only fails for a fault, and what's checked is the plan that was read.
  claim if succeeds and result == 1 {
    any checker.check(_) returned findings { not findings.faults.is_empty() }
  }

  claim before checker.check(checked) {
    last reader.read returned parsed and identical(parsed, checked)
  }

  // What's written is the whole report, on the plan and the findings that decide the exit code.
  claim before report.write(shown, listed, _, _) {
    last checker.check(shown) returned found and identical(found, listed)
  }

  // It's for the rooms that were chosen from that plan.
  claim before report.write(shown, _, _, printed) {
    last sheet.choose(shown, _) returned chosen and identical(chosen, printed)
  }

  claim before io.write_stdout(output) {
    last report.write returned whole and output == whole.bytes
  }

  bytes = io.reader_or_stdin(options.plan?.path()).read_all()
  text = bytes.utf8() else fail Invalid { line: none, reason: "the plan isn't UTF-8 text" }
  plan = reader.read(text)
  wanted = sheet.choose(plan, options.rooms.map(name => name.text()))
  findings = checker.check(plan)
  view: View = if options.distances { :distances } else { :layout }
  written = report.write(plan, findings, view, wanted)
  io.write_stdout(written) catch e { return complain(3, "the report is incomplete: {e}") }

  if findings.faults.is_empty() { 0 } else { 1 }
}

fn complain(exit_code: u8, message: Str) -> u8 {
  claim result == exit_code

  io.report(exit_code, "floorcheck: {system.unquoted_line(message)}")
}

fn main() -> u8 {
  // Apart from --help, nothing but a plan that passes exits with 0.
  claim if result == 0 { run(_) returned 0 or cli.report(_) returned 0 }

  options = cli.read<Options>("floorcheck") catch e { return cli.report(e) }
  run(options) catch failure {
    return complain(2, match failure {
      io.Error(e) => "{e}"
      Invalid(e) => if e.line is some(line) { "line {line}: {e.reason}" } else { e.reason }
    })
  }
}

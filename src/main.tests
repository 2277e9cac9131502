// Tests the command line and the exit codes, by running the real main on a simulated machine. Each
// rule's own tests are beside its module, and use the pub helpers here to run the command.
import server/scenarios { CommandResult, run_command, start_command }
import ./room_map { View }
import ./samples

const sound_plan = samples.settings + """
  manifold: -2000,100 -2000,300
  room Porch: 0,0 1000,400
  loop Porch: -2000,100 950,100 950,300 -2000,300
  """

pub fn with_tool(scene: fn()) {
  scenarios.run(main, autostart: false, files: [("sound.plan", sound_plan)], scene)
}

// Expects all that the tool prints for the plan, from standard input and from a file. The body is
// what comes before the map key.
pub fn expect_report(plan: Str, exit_code: u8, verdict: Str, body: Str, options: Str = "") {
  view: View = if options.contains("--distances") { :distances } else { :layout }
  expected = CommandResult { exit_code, stdout: "{body}\n\n{view.legend()}\n{verdict}\n" }
  with_tool(() => {
    expect run_command(options, input: plan) == expected
    scenarios.write_file("house.plan", plan)
    expect run_command("{options} house.plan") == expected
  })
}

pub fn refused(message: Str) -> CommandResult {
  CommandResult { exit_code: 2, stderr: "floorcheck: {message}\n" }
}

test "a sound plan passes, and its length includes the runs to the room" with scenarios {
  with_tool(() => {
    ran = run_command("sound.plan")
    expect (ran.exit_code, ran.stderr) == (0, "")
    expect ran.stdout.contains("1 loop\n  Porch  6.032 m\n")
    expect ran.stdout.ends_with("\nPASSED: no faults\n")
    expect run_command(each("", "-"), input: sound_plan) == ran
  })
}

test "--distances maps how far the floor is from a pipe" with scenarios {
  plan = samples.settings + """
    manifold: 0,-900 0,900
    room Nook: 0,0 350,100
    unheated Mat: 300,0 350,100
    loop Nook: 0,-900 30,-500 30,500 0,900
    """

  with_tool(() => {
    expect run_command("--distances", input: plan).stdout.contains("║0369#A~║")
  })
}

test "faults are listed by room and coordinate" with scenarios {
  with_tool(() => {
    plan = "{sound_plan}\nloop Stray: -2000,200 500,200 500,1000 -1000,1000 -1000,250 -2000,250"
    ran = run_command("", input: plan)
    expect ran.exit_code == 1
    (porch, some(outside)) =
      ran.stdout.cut_text("Outside the rooms: 1 fault\n") else panic("{ran.stdout}")
    expect porch.contains("Porch: 1 fault\n")
    expect porch.contains("  500,300  crossing: loop Porch meets loop Stray\n")
    expect outside.contains("  -1000,300  crossing: loop Porch meets loop Stray\n")
    expect outside.ends_with("\nFAILED: 2 faults\n")
  })
}

test "a plan that can't be read gets no report" with scenarios {
  with_tool(() => {
    expect run_command("x") == refused("\"x\": no such file or folder")
    expect run_command("", input: "") == refused("the plan has no 'diameter' line")
    expect run_command("", input: "{sound_plan}\ndrill: 0,0 5,5")
      == refused("line 8: drill: expected a name before the colon")
    scenarios.write_file("latin1.plan", [u8(0xe9)])
    expect run_command("latin1.plan") == refused("the plan isn't UTF-8 text")
  })
}

test "a report that nobody received isn't a pass" with scenarios {
  with_tool(() => {
    process = start_command("sound.plan")
    process.close_output()
    expect process.wait_for_exit(1m) == 3
  })
}

test "a damaged plan is checked or refused, with no panic" (position: u16, new_byte: u8?) {
  var input = copy sound_plan.bytes
  index = Int(position) % input.size
  if new_byte is some(byte) { input[index] = byte } else { input.truncate(index) }
  plan = reader.read(input.utf8_lossy()) catch _ { return }
  findings = checker.check(plan)
  expect report.write(plan, findings).ends_with("PASSED: no faults\n") == findings.faults.is_empty()
}

const flat_plan: [u8] = embed "../examples/flat.plan"
const flat_report: [u8] = embed "../examples/flat.report"

test "the example gives its saved report" with scenarios {
  with_tool(() => {
    scenarios.write_file("flat.plan", flat_plan)
    expect run_command("flat.plan")
      == CommandResult { exit_code: 1, stdout: flat_report.utf8_lossy() }
  })
}

const porch_plan: [u8] = embed "../examples/porch.plan"
const readme: [u8] = embed "../README.md"

test "README.md's examples print what it shows" with scenarios {
  expect readme.contains(porch_plan)
  options = each("examples/porch.plan", "--room Hall examples/flat.plan")
  with_tool(() => {
    scenarios.write_file("examples/porch.plan", porch_plan)
    scenarios.write_file("examples/flat.plan", flat_plan)
    expect readme.contains("out/floorcheck {options}\n")
    expect readme.contains("```\n{run_command(options).stdout}```\n")
  })
}

test "any one kind of fault fails a plan, in either view" with scenarios {
  (extra, words) = each(
    ("loop B: -2000,150 -3000,800 -3000,-400 -2000,250", "crossing: loop B meets itself"),
    ("loop B: -2000,110 -2000,111", "touching: once laid, loop Porch touches loop B"),
    ("loop B: -2000,200 -2100,200 -2000,250", "tight bend: loop B"),
    ("loop B: -2000,150 -99000,-200 -99000,600 -2000,250", "too long: loop B"),
    ("drill Z: 500,90 510,110", "drilling: loop Porch runs in zone Z"),
    ("cabinet C: 500,90 510,110", "cabinet: loop Porch runs under C"),
    ("joint J: 500,90 500,110", "joint: loop Porch meets J with no sleeve"),
    ("wall-gap: 0\ndoor D: -2000,0 0,200", "wall: loop Porch hits a wall or leaves the floor"),
    ("room Store: 0,500 100,600", "cold patch: 0.010 m2"),
  )

  with_tool(() => {
    ran = run_command(each("", "--distances"), input: "{sound_plan}\n{extra}")
    expect ran.exit_code == 1
    expect ran.stdout.contains(words)
    expect ran.stdout.ends_with("\nFAILED: 1 fault\n")
  })
}

test "a wrong option, or a second plan that would go unchecked, is refused" with scenarios {
  with_tool(() => {
    ran = run_command(each("--distance sound.plan", "sound.plan sound.plan"))
    expect (ran.exit_code, ran.stdout) == (2, "")
  })
}

import ./drawing { Hundreds }
import ./listed { Listed, read_faults }
import ./samples { plan_of, report_on }

fn map_rows(report: Str) -> List<Text> {
  report.lines().filter_map(line => line.strip_prefix("  ║")?.strip_suffix("║").map(row => "{row}"))
}

test "a map shows the room's shape and what's in it, with y upward" {
  report = report_on("""
    room L: 0,0 500,0 500,200 200,200 200,400 0,400
    cabinet C: 400,0 500,100
    unheated U: 0,0 100,100
    drill D: 110,310 120,320
    joint J: 175,0 175,90
    loop A: 25,25 25,999
    """)

  expect map_rows(report) == ["|.x.      ", "|...      ", "|...#####A", "|~.:####=="]
  expect report.contains("  A  475,125  cold patch: 0.050 m2, up to 450 mm from a pipe\n")
}

test "a map stays small, whatever the room's size" {
  rows = map_rows(report_on("room A: 0,0 {each("1,1", "3001,2001", "40000,90", "90,40000")}"))
  expect 1 <= rows.size <= 20
  expect rows.all(row => 1 <= row.size <= 60)
}

test "faults after the 26th are still listed" {
  zones = List.filled_by(30, n => "drill Z{n}: {100 * n},0 {100 * n + 9},99\n").join("")
  report = report_on("room A: 0,0 3000,100\nloop A: 0,50 3000,50\n{zones}")
  expect report.count("runs in zone") == 30
  expect report.contains("  Z  2500,50  ") and report.contains("  !  2900,50  ")
}

test "a room says so if none of its floor was measured" {
  expect report_on("room A: 0,0 500,500\nunheated U: 0,0 500,500")
    .contains("No heated floor was found.")
}

fn in_order(found: [Listed]) -> List<Listed> {
  found.sorted_by(fault => (fault.room[..], fault.at.x, fault.at.y, fault.words[..]))
}

test "every fault is listed once, under the room that it's in" (
  corners: [(Hundreds, Hundreds); 6],
) {
  path = corners.map(((x, y)) => "{100 * x},{100 * y}").join(" ")
  plan = plan_of("""
    manifold: -99999,-99999 99999,99999
    room West: 0,0 500,1000
    room East: 600,0 1100,1000
    drill Z: 350,350 750,650
    loop A: -500,0 {path}
    """)

  findings = checker.check(plan)
  expected = findings.faults.map(fault => {
    room = match (fault.at.x, fault.at.y) {
      (0..=500, 0..=1000) => "West"
      (600..=1100, 0..=1000) => "East"
      else => "Outside the rooms"
    }

    Listed { room, at: fault.at, words: fault.problem.describe() }
  })

  expect in_order(read_faults(write(plan, findings))) == in_order(expected)
}

test "a map shows sloping pipe, all of a drilling zone, and faults that share a cell" {
  room = "room A: 0,0 500,300\nunheated U: 0,0 500,300\n"
  expect map_rows(report_on("{room}loop A: 10,20 210,290\nloop B: 290,290 490,20"))
    == ["~~///\\\\\\~~", "~//~~~~\\\\~", "//~~~~~~\\\\"]
  expect map_rows(report_on("{room}drill Z: -10,-10 240,310"))
    == ["xxxxx~~~~~", "xxxxx~~~~~", "xxxxx~~~~~"]
  twice = "loop A: 10,150 490,150\ndrill Y: 210,140 220,160\ndrill Z: 230,140 240,160"
  expect map_rows(report_on("{room}{twice}"))[1] == "----!-----"
}

test "the heading has a third line just if there's a wall-gap" {
  gap = each(0, 50)
  expect report_on("room A: 0,0 9,9\nwall-gap: {gap}").lines()[2..4].join("|")
    == "Walls: gap {gap} mm|"
  expect report_on("room A: 0,0 9,9").lines()[2] == ""
}

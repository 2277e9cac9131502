import server/scenarios
import ./drawing { Hundreds, written }
import ./grid { Point }
import ./main { expect_report }
import ./samples { report_on }

fn door_line(report: Str) -> Text {
  report.lines().first_where(line => line.starts_with("  Front  ")) else panic("{report}")
}

test "a door names each loop once, in the plan's order, up to and including the clearance" {
  plan = """
    wall-gap: 0
    clearance: 30
    room A: 0,0 500,500
    door Front: 500,100 600,400
    loop Twice: 0,150 900,150 900,350 0,350
    loop Clear: 0,61 900,61
    loop Inside: 540,250 560,250
    loop Beside: 0,438 900,438
    """

  expect door_line(report_on(plan)) == "  Front  pipe below: Twice, Inside, Beside"
}

test "a door names a loop just if it would be a fault in a drilling zone of that shape" (
  corners: [(Hundreds, Hundreds); 4],
  tip: (Hundreds, Hundreds),
  clearance: u8,
) {
  path = corners.map(((x, y)) => Point { x: 100 * x, y: 100 * y })
  plan = "room A: 0,0 9,9\nclearance: {clearance}\nloop A: 1300,0 {written(path)}\n"
  outline = "0,0 {20 + 70 * tip.0},{70 * tip.1} 0,300"
  is_fault = report_on("{plan}drill Front: {outline}").contains("drilling: loop A")
  expect door_line(report_on("{plan}wall-gap: 0\ndoor Front: {outline}"))
    == if is_fault { "  Front  pipe below: A" } else { "  Front  no pipe" }
}

test "each door is listed with the loops below it, and that's no fault" with scenarios {
  plan = samples.settings + """
    clearance: 50
    wall-gap: 50
    manifold: 0,0 200,800
    room Hall: 0,0 1000,800
    room Study: 1100,0 2100,400
    unheated Hall: 0,0 1000,800
    door Study: 1000,20 1100,380
    door Front: 300,800 900,1000
    door Garden: 1300,350 1900,600
    door Cellar: 300,-200 900,0
    loop Study: 100,100 2020,100 2020,300 100,300
    loop Hall: 100,400 700,400 700,600 100,600
    """

  body = """
    Pipe: 16 mm, bend radius 80 mm, loops up to 100.000 m
    Floor: reach 150 mm, patches 50 mm, drilling clearance 50 mm
    Walls: gap 50 mm

    2 loops
      Study  3.972 m
      Hall   1.332 m

    4 doors
      Study   pipe below: Study
      Front   no pipe
      Garden  pipe below: Study
      Cellar  no pipe

    Hall: no faults
      No heated floor was found.

      ╔════════════════════╗
      ║~~~~~~~~~~~~~~~~~~~~║
      ║~~----------+~~~~~~~║
      ║~~~~~~~~~~~~+++~~~~~║
      ║~~----------+++~~~~~║
      ║~~------------------║
      ║~~~~~~~~~~~~~~~~~~~~║
      ║~~------------------║
      ║~~~~~~~~~~~~~~~~~~~~║
      ╚════════════════════╝
      Bottom left is 0,0. A character is 50 x 100 mm.

    Study: no faults
      0.400 m2 of heated floor, with patches up to 126 mm from a pipe.

      ╔════════════════════╗
      ║----------------+...║
      ║................+++.║
      ║----------------+++.║
      ║....................║
      ╚════════════════════╝
      Bottom left is 1100,0. A character is 50 x 100 mm.
    """

  expect_report(plan, 0, "PASSED: no faults", body)
}

import server/scenarios
import ./drawing { line, spot }
import ./main { expect_report }
import ./samples

const run = Piece { line: line("0,0 100,0"), leg: 0, start: 500.0, length: 100.0, bulge: 0.0 }

fn beside(other: Str, tie: Tie) -> F64 {
  on_piece(run, line(other), run.line.approach(line(other)), tie).after
}

test "beside a parallel line, only one kind of tie depends on which way that's drawn" {
  expect beside("25,5 75,5", :as_line_is_drawn) == 525.0
  expect beside("75,5 25,5", :as_line_is_drawn) == 575.0
  expect beside("75,5 -25,5", :as_line_is_drawn) == 500.0
  expect beside(each("25,5 75,5", "75,5 25,5"), :first_along_pipe) == 525.0
}

test "spots that each tie with the next are judged against the least, or against the best so far" {
  distances = [5.0, 5.0 - 0.6 * tolerance, 5.0 - 1.2 * tolerance]
  in_order = List.filled_by(3, x => Approach { at: spot("{x},0"), distance: distances[x] })
  expect first_of(in_order).at == spot("1,0")

  spots = in_order.map(approach => NearSpot(run, approach))
  expect nearer(nearer(spots[0], spots[1]), spots[2]).approach.at == spot("2,0")
  expect nearer(spots[1], spots[0]).approach.at == spot("0,0")
}

test "a pass is first nearest beside a parallel wall, but may be later beside a joint"
    with scenarios {
  plan = samples.settings + """
    wall-gap: 50
    manifold: -500,-500 1500,-1
    room Hall: 0,0 1000,400
    unheated All: 0,0 1000,400
    joint Sill: 800,-305 300,-305
    joint Step: 700,-35 200,-35
    loop A: 1400,-30 -400,-30 -400,-300 1400,-300
    """

  body = """
    Pipe: 16 mm, bend radius 80 mm, loops up to 100.000 m
    Floor: reach 150 mm, patches 50 mm, drilling clearance 0 mm
    Walls: gap 50 mm

    1 loop
      A  3.802 m

    Hall: no faults
      No heated floor was found.

      ╔════════════════════╗
      ║~~~~~~~~~~~~~~~~~~~~║
      ║~~~~~~~~~~~~~~~~~~~~║
      ║~~~~~~~~~~~~~~~~~~~~║
      ║~~~~~~~~~~~~~~~~~~~~║
      ╚════════════════════╝
      Bottom left is 0,0. A character is 50 x 100 mm.

    Outside the rooms: 3 faults
      -  700,-30   joint: loop A meets Step with no sleeve
      -  800,-300  joint: loop A meets Sill with no sleeve
      -  1000,-30  wall: loop A is only 22 mm from a wall
    """

  expect_report(plan, 1, "FAILED: 3 faults", body)
}

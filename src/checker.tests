// Tests what the kinds of fault share, and how they are put together.
import server/scenarios
import ./main { expect_report }
import ./samples { faults_in }

test "each loop is checked, under its own name" {
  loops = "loop A: 0,0 1000,0\nloop B: 0,500 1000,500 1000,550\nloop C: 0,900 100001,900"
  expect faults_in(loops) == [
    "1000,500 tight bend: loop B only has room for a radius of 50 mm",
    "100000,900 too long: loop C is 100.001 m, and passes the limit here",
  ]
}

test "different faults at one point are all listed" {
  plan = """
    loop A: 0,0 1000,0
    loop B: 400,-500 400,500
    drill Y: 400,-50 500,0
    drill Z: 400,0 500,50
    cabinet C: 400,0 500,50
    """

  expect faults_in(plan).filter(line => line.starts_with("400,0 ")) == [
    "400,0 crossing: loop A meets loop B",
    "400,0 drilling: loop A runs in zone Y",
    "400,0 drilling: loop A runs in zone Z",
    "400,0 cabinet: loop A runs under C",
    "400,0 drilling: loop B runs in zone Z",
    "400,0 cabinet: loop B runs under C",
  ]
}

// These run along a 3-4-5 slope, so their lengths and gaps are whole but their floats round.
test "a tie goes the same way on a slope" {
  for n in 1..=60 {
    run = "loop A: 0,0 {28 * n + 4000},{21 * n + 3000}\n"
    beside = Point { x: 4 * n - 6, y: 3 * n + 8 }  // It's 10 mm from the run.
    away = "{beside} {beside.x - 30},{beside.y + 40}"
    expect faults_in("{run}drill Z: {away} {beside.x - 26},{beside.y + 43}", diameter: 20).size == 1
    expect faults_in("{run}loop B: {away}", diameter: 10).size == 1

    // The S-bend's two turns each take half of the radius from the leg between them.
    s_bend = "loop A: -9000,0 0,0 {3 * n},{4 * n} 9000,{4 * n}"
    expect faults_in(s_bend, diameter: 1, radius: 5 * n) == []
  }
}

test "faults of different kinds at one point keep their order" with scenarios {
  plan = """
    diameter: 16
    bend-radius: 80
    max-length: 900
    reach: 150
    wall-gap: 0
    manifold: 100,100 100,300
    room Hall: 0,0 1000,400
    cabinet Sink: 1000,50 1100,150
    drill Bolts: 1000,50 1100,150
    unheated All: 0,0 1000,400
    joint Sill: 1000,50 1000,150
    loop A: 100,100 1500,100 1500,300 100,300
    """

  body = """
    Pipe: 16 mm, bend radius 80 mm, loops up to 0.900 m
    Floor: reach 150 mm, patches 50 mm, drilling clearance 0 mm
    Walls: gap 0 mm

    1 loop
      A  2.932 m

    Hall: 5 faults
      No heated floor was found.
      A  1000,100  too long: loop A is 2.932 m, and passes the limit here
      B  1000,100  drilling: loop A runs in zone Bolts
      C  1000,100  cabinet: loop A runs under Sink
      D  1000,100  joint: loop A meets Sill with no sleeve
      E  1000,100  wall: loop A hits a wall or leaves the floor

      ╔════════════════════╗
      ║~~------------------║
      ║~~~~~~~~~~~~~~~~~~~~║
      ║~~-----------------!║
      ║~~~~~~~~~~~~~~~~~~~x║
      ╚════════════════════╝
      Bottom left is 0,0. A character is 50 x 100 mm.
    """

  expect_report(plan, 1, "FAILED: 5 faults", body)
}

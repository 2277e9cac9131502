import ./drawing { line, spot }
import ./samples { plan_of }

// Returns what's left of the hall's bottom edge.
fn bottom_walls(text: Str, manifold: Str = "500,500") -> List<Line> {
  plan = plan_of("wall-gap: 0\nmanifold: {manifold}\nroom Hall: 0,0 1024,1024\n{text}")
  Walls(plan).lines.filter(wall => wall.from.y == 0.0 and wall.to.y == 0.0)
}

test "a door opens the part of an edge that it covers, and a sleeve doesn't" {
  expect bottom_walls("door A: {each("100,-99 300,0", "100,-99 300,20", "100,0 300,99")}")
    == [line("0,0 100,0"), line("300,0 1024,0")]
  expect bottom_walls("door A: -9,-99 300,0\ndoor B: 300,-99 1024,0") == []
  expect bottom_walls("door A: 512,0 412,-99 612,-99") == [line("0,0 1024,0")]
  expect bottom_walls("sleeve A: 100,-99 300,99") == [line("0,0 1024,0")]
}

test "the manifold opens a wall as a door does, even if it has no thickness" {
  expect bottom_walls("", each("100,-50 300,50", "100,0 300,50", "100,0 300,0"))
    == [line("0,0 100,0"), line("300,0 1024,0")]
  expect bottom_walls("", each("512,0", "0,0", "512,-50 512,50", "100,1 300,50"))
    == [line("0,0 1024,0")]
}

test "doors that meet on a sloping edge leave no speck of wall between them" {
  for x in 1..=99 {
    doors = "door A: -9,-9 {x},99\ndoor B: {x},-9 199,99"
    expect Walls(plan_of("wall-gap: 0\nmanifold: 0,0\nroom Bay: 0,0 101,37 0,53\n{doors}")).lines
      == []
  }
}

test "the walls near a line include the nearest one to each spot on it" (
  ends: [(i8, i8); 2],
  limit: u8,
) {
  rooms = "room A: -99,-99 0,0\nroom B: 9,-99 99,0 30,70\nroom C: -60,-60 -50,-40"
  walls = Walls(plan_of("manifold: 0,0\n{rooms}"))
  run = Line { from: spot("{ends[0].0},{ends[0].1}"), to: spot("{ends[1].0},{ends[1].1}") }
  near = walls.near(run, F64(limit))
  for step in 0..=20 {
    at = run.at(F64(step) / 20.0)
    nearest = walls.lines.min_by(wall => wall.distance_to(at)) else panic("there are walls")
    if nearest.distance_to(at) <= F64(limit) { expect near.has(nearest) }
  }
}

import ./checker
import ./drawing { line, points, spot, written }
import ./grid { Point }
import ./plan { Route }
import ./samples { plan_of }
import ./true_pipe

// Returns what's left of the hall's bottom edge.
fn bottom_walls(text: Str, manifold: Str = "500,500") -> List<Line> {
  plan = plan_of("wall-gap: 0\nmanifold: {manifold}\nroom Hall: 0,0 1024,1024\n{text}")
  Walls(plan).lines.filter(wall => wall.from.y == 0.0 and wall.to.y == 0.0)
}

test "a door opens the part of an edge that it covers, and a sleeve doesn't" {
  expect bottom_walls("door A: {each("100,-99 300,0", "100,-99 300,20", "100,0 300,99")}")
    == [line("0,0 100,0"), line("300,0 1024,0")]
  expect bottom_walls("door A: -9,-99 300,0\ndoor B: 300,-99 1024,0") == []
  expect bottom_walls("door A: 512,0 412,-99 612,-99") == [line("0,0 1024,0")]
  expect bottom_walls("sleeve A: 100,-99 300,99") == [line("0,0 1024,0")]
}

test "the manifold opens a wall as a door does, even if it has no thickness" {
  expect bottom_walls("", each("100,-50 300,50", "100,0 300,50", "100,0 300,0"))
    == [line("0,0 100,0"), line("300,0 1024,0")]
  expect bottom_walls("", each("512,0", "0,0", "512,-50 512,50", "100,1 300,50"))
    == [line("0,0 1024,0")]
}

test "doors that meet on a sloping edge leave no speck of wall between them" {
  for x in 1..=99 {
    doors = "door A: -9,-9 {x},99\ndoor B: {x},-9 199,99"
    expect Walls(plan_of("wall-gap: 0\nmanifold: 0,0\nroom Bay: 0,0 101,37 0,53\n{doors}")).lines
      == []
  }
}

test "the walls near a line include the nearest one to each spot on it" (
  ends: [(i8, i8); 2],
  limit: u8,
) {
  rooms = "room A: -99,-99 0,0\nroom B: 9,-99 99,0 30,70\nroom C: -60,-60 -50,-40"
  walls = Walls(plan_of("manifold: 0,0\n{rooms}"))
  run = Line { from: spot("{ends[0].0},{ends[0].1}"), to: spot("{ends[1].0},{ends[1].1}") }
  near = walls.near(run, F64(limit))
  for step in 0..=20 {
    at = run.at(F64(step) / 20.0)
    nearest = walls.lines.min_by(wall => wall.distance_to(at)) else panic("there are walls")
    if nearest.distance_to(at) <= F64(limit) { expect near.has(nearest) }
  }
}

// Adds a loop that needn't end at the manifold.
fn plan_with(text: Str, path: [Point]) -> Plan {
  manifold = if text.contains("manifold") { "" } else { "manifold: -9999,-9999\n" }
  var plan = plan_of("patch-size: 150\n{manifold}{text}")
  plan.loops.push(Route { name: "A", points: grid.straighten(path) })
  plan
}

// Returns each wall fault's room, its place, and its gap or else "hits".
fn wall_faults(text: Str, path: Str) -> List<Text> {
  plan = plan_with(text, points(path))
  checker.check(plan).faults.filter(fault => fault.problem is :near_wall(_, _)).map(fault => {
    room = fault.room(plan).map(index => plan.rooms[index].name) else "Outside"
    words = fault.problem.describe().words().list()
    "{room} {fault.at} {if words[3] == "hits" { words[3] } else { words[5] }}"
  })
}

const hall = "room Hall: 0,0 1000,1000\n"

test "the pipe's thickness and the gap count, up to and including the limit" {
  expect wall_faults("{hall}wall-gap: 50", "200,59 800,59") == []
  expect wall_faults("{hall}wall-gap: 50", "200,58 800,58") == ["Hall 200,58 50"]
  expect wall_faults("{hall}wall-gap: 50", "200,9 800,9") == ["Hall 200,9 1"]
  expect wall_faults("{hall}wall-gap: 0\nclearance: 50", "200,9 800,9") == []
  expect wall_faults("{hall}wall-gap: 0", "200,8 800,8") == ["Hall 200,8 hits"]
  expect wall_faults(hall, "200,8 1800,8") == []
}

test "a part is one fault however many walls it meets, and another part is another" {
  plan = "{hall}wall-gap: 50"
  expect wall_faults(plan, "200,30 980,30 980,800") == ["Hall 980,110 12"]
  expect wall_faults(plan, "30,500 980,500") == ["Hall 30,500 22", "Hall 980,500 12"]
  expect wall_faults("{hall}wall-gap: 1000000", "30,500 980,500") == ["Hall 980,500 12"]
}

test "a room inside another has walls, and pipe through one is a fault on both sides" {
  plan = "{hall}room Closet: 400,400 600,600\nwall-gap: 0"
  expect wall_faults(plan, "100,500 500,500") == ["Hall 400,500 hits", "Closet 400,500 hits"]
  expect wall_faults("{plan}\ndoor Closet: 390,450 410,550", "100,500 500,500") == []
}

test "a part that runs through no room is listed where it's first nearest, in either direction" {
  plan = "{hall}wall-gap: 50\nmanifold: -999,-999 1999,-1"
  expect wall_faults(plan, "-500,-30 1500,-30") == ["Outside 0,-30 22"]
  expect wall_faults(plan, "1500,-30 -500,-30") == ["Outside 1000,-30 22"]
  expect wall_faults("{hall}wall-gap: 0", "800,0 200,0") == ["Hall 800,0 hits"]
}

test "a part that runs through a room isn't listed outside it, even if it's nearer there" {
  plan = "{hall}room Store: 1200,0 1500,480\ndoor Out: 1000,450 1999,900\nwall-gap: 200"
  expect wall_faults(plan, "500,500 1900,500") == ["Hall 1000,500 42"]
}

const doorstep = "{hall}wall-gap: 0\ndoor Out: 1000,0 1300,1000\n"

test "pipe leaves the floor just where it's in no room, no door and not in the manifold" {
  expect wall_faults(doorstep, "500,500 1300,500") == []
  expect wall_faults(doorstep, "500,500 1301,500") == ["Outside 1300,500 hits"]
  expect wall_faults(doorstep, "5000,500 6000,500") == ["Outside 5000,500 hits"]
  expect wall_faults("{doorstep}manifold: 1300,500 1500,500", "500,500 1500,500") == []
  expect wall_faults("{doorstep}manifold: 1301,0 1500,999", "500,500 1500,500")
    == ["Outside 1300,500 hits"]
  expect wall_faults("{doorstep}{each("sleeve", "unheated")} S: 0,0 1999,999", "500,500 1500,500")
    == ["Outside 1300,500 hits"]
}

test "pipe may run along a door's far edge, and bend onto it either way" {
  expect wall_faults(doorstep, "500,200 1300,200 1300,800 500,800") == []
  expect wall_faults(doorstep, "500,800 1300,800 1300,200 500,200") == []
}

test "pipe that's off the floor joins the parts at two walls into one" {
  plan = "{hall}wall-gap: 0"
  expect wall_faults(plan, "500,200 3000,200 3000,800 500,800") == ["Hall 1000,200 hits"]

  // Here the manifold is floor, and so it breaks the part in two.
  expect wall_faults("{plan}\nmanifold: 1900,0 2100,1000", "500,200 2050,200 2050,800 500,800")
    == ["Hall 1000,200 hits", "Hall 1000,800 hits"]
}

// The door's far edge is upright, and the bend's furthest spot is anywhere along a chord.
test "a bend leaves the floor if its true arc does, and not if that's 0.2 mm inside" {
  is_backward = each(false, true)
  var grazes = 0
  for rise in 100..400 {
    path = points("500,{500 - rise} 1400,500 700,800")
    path_text = written(if is_backward { path.reversed() } else { copy path })
    :bent(arc) = true_pipe.lay(path, 80.0)[1] else panic("a bend comes between two runs")
    furthest = arc.center.x + arc.radius
    edge = furthest.round()
    found = wall_faults("{hall}wall-gap: 0\ndoor Out: 1000,0 {edge},1000", path_text)
    if furthest > edge + 1e-4 { expect found.size == 1 }
    if furthest < edge - 0.2 { expect found == [] }
    if edge < furthest < edge + 0.05 { grazes += 1 }
  }

  expect grazes >= 10
}

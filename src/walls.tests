import vectors { vec2 }
import server/scenarios
import ./checker
import ./drawing { Block, Column, line, points, spot, written }
import ./grid { Point }
import ./main { expect_report }
import ./plan { Area, Route }
import ./plane { Spot, nearest_point }
import ./samples { plan_of }
import ./true_pipe { Curve }
import ./walks { Sighting, Step }

// Returns what's left of the hall's bottom edge.
fn bottom_walls(text: Str, manifold: Str = "500,500") -> List<Line> {
  plan = plan_of("wall-gap: 0\nmanifold: {manifold}\nroom Hall: 0,0 1024,1024\n{text}")
  Walls(plan).lines.filter(wall => wall.from.y == 0.0 and wall.to.y == 0.0)
}

test "a door opens the part of an edge that it covers, and a sleeve doesn't" {
  expect bottom_walls("door A: {each("100,-99 300,0", "100,-99 300,20", "100,0 300,99")}")
    == [line("0,0 100,0"), line("300,0 1024,0")]
  expect bottom_walls("door A: -9,-99 300,0\ndoor B: 300,-99 1024,0") == []
  expect bottom_walls("door A: 512,0 412,-99 612,-99") == [line("0,0 1024,0")]
  expect bottom_walls("sleeve A: 100,-99 300,99") == [line("0,0 1024,0")]
}

test "the manifold opens a wall as a door does, even if it has no thickness" {
  expect bottom_walls("", each("100,-50 300,50", "100,0 300,50", "100,0 300,0"))
    == [line("0,0 100,0"), line("300,0 1024,0")]
  expect bottom_walls("", each("512,0", "0,0", "512,-50 512,50", "100,1 300,50"))
    == [line("0,0 1024,0")]
}

test "doors that meet on a sloping edge leave no speck of wall between them" {
  for x in 1..=99 {
    doors = "door A: -9,-9 {x},99\ndoor B: {x},-9 199,99"
    expect Walls(plan_of("wall-gap: 0\nmanifold: 0,0\nroom Bay: 0,0 101,37 0,53\n{doors}")).lines
      == []
  }
}

test "the walls near a line include the nearest one to each spot on it" (
  ends: [(i8, i8); 2],
  limit: u8,
) {
  rooms = "room A: -99,-99 0,0\nroom B: 9,-99 99,0 30,70\nroom C: -60,-60 -50,-40"
  walls = Walls(plan_of("manifold: 0,0\n{rooms}"))
  run = Line { from: spot("{ends[0].0},{ends[0].1}"), to: spot("{ends[1].0},{ends[1].1}") }
  near = walls.near(run, F64(limit))
  for step in 0..=20 {
    at = run.at(F64(step) / 20.0)
    nearest = walls.lines.min_by(wall => wall.distance_to(at)) else panic("there are walls")
    if nearest.distance_to(at) <= F64(limit) { expect near.has(nearest) }
  }
}

// Adds a loop that needn't end at the manifold.
fn plan_with(text: Str, path: [Point]) -> Plan {
  manifold = if text.contains("manifold") { "" } else { "manifold: -9999,-9999\n" }
  var plan = plan_of("patch-size: 150\n{manifold}{text}")
  plan.loops.push(Route { name: "A", points: grid.straighten(path) })
  plan
}

// Returns each wall fault's room, its place, and its gap or else "hits".
fn wall_faults(text: Str, path: Str) -> List<Text> {
  plan = plan_with(text, points(path))
  checker.check(plan).faults.filter(fault => fault.problem is :near_wall(_, _)).map(fault => {
    room = fault.room(plan).map(index => plan.rooms[index].name) else "Outside"
    words = fault.problem.describe().words().list()
    "{room} {fault.at} {if words[3] == "hits" { words[3] } else { words[5] }}"
  })
}

const hall = "room Hall: 0,0 1000,1000\n"

test "the pipe's thickness and the gap count, up to and including the limit" {
  expect wall_faults("{hall}wall-gap: 50", "200,59 800,59") == []
  expect wall_faults("{hall}wall-gap: 50", "200,58 800,58") == ["Hall 200,58 50"]
  expect wall_faults("{hall}wall-gap: 50", "200,9 800,9") == ["Hall 200,9 1"]
  expect wall_faults("{hall}wall-gap: 0\nclearance: 50", "200,9 800,9") == []
  expect wall_faults("{hall}wall-gap: 0", "200,8 800,8") == ["Hall 200,8 hits"]
  expect wall_faults(hall, "200,8 1800,8") == []
}

test "a part is one fault however many walls it meets, and another part is another" {
  plan = "{hall}wall-gap: 50"
  expect wall_faults(plan, "200,30 980,30 980,800") == ["Hall 980,110 12"]
  expect wall_faults(plan, "30,500 980,500") == ["Hall 30,500 22", "Hall 980,500 12"]
  expect wall_faults("{hall}wall-gap: 1000000", "30,500 980,500") == ["Hall 980,500 12"]
}

test "a room inside another has walls, and pipe through one is a fault on both sides" {
  plan = "{hall}room Closet: 400,400 600,600\nwall-gap: 0"
  expect wall_faults(plan, "100,500 500,500") == ["Hall 400,500 hits", "Closet 400,500 hits"]
  expect wall_faults("{plan}\ndoor Closet: 390,450 410,550", "100,500 500,500") == []
}

test "a part that runs through no room is listed where it's first nearest, in either direction" {
  plan = "{hall}wall-gap: 50\nmanifold: -999,-999 1999,-1"
  expect wall_faults(plan, "-500,-30 1500,-30") == ["Outside 0,-30 22"]
  expect wall_faults(plan, "1500,-30 -500,-30") == ["Outside 1000,-30 22"]
  expect wall_faults("{hall}wall-gap: 0", "800,0 200,0") == ["Hall 800,0 hits"]
}

test "a part that runs through a room isn't listed outside it, even if it's nearer there" {
  plan = "{hall}room Store: 1200,0 1500,480\ndoor Out: 1000,450 1999,900\nwall-gap: 200"
  expect wall_faults(plan, "500,500 1900,500") == ["Hall 1000,500 42"]
}

test "a part is worded by the gap at its place, even if it goes on to leave the floor" {
  plan = "{hall}door Out: 1000,450 1020,900\nwall-gap: 50"
  expect wall_faults(plan, "500,480 1500,480") == ["Hall 1000,480 22"]
}

test "the manifold opens every edge that it covers" {
  plan = "{hall}room Closet: 400,400 600,600\nwall-gap: 50\nmanifold: -999,-999 1999,1999"
  expect wall_faults(plan, "-500,500 1500,500") == []
}

const doorstep = "{hall}wall-gap: 0\ndoor Out: 1000,0 1300,1000\n"

test "pipe leaves the floor just where it's in no room, no door and not in the manifold" {
  expect wall_faults(doorstep, "500,500 1300,500") == []
  expect wall_faults(doorstep, "500,500 1301,500") == ["Outside 1300,500 hits"]
  expect wall_faults(doorstep, "5000,500 6000,500") == ["Outside 5000,500 hits"]
  expect wall_faults("{doorstep}manifold: 1300,500 1500,500", "500,500 1500,500") == []
  expect wall_faults("{doorstep}manifold: 1301,0 1500,999", "500,500 1500,500")
    == ["Outside 1300,500 hits"]
  expect wall_faults("{doorstep}{each("sleeve", "unheated")} S: 0,0 1999,999", "500,500 1500,500")
    == ["Outside 1300,500 hits"]
}

test "pipe may run along a door's far edge, and bend onto it either way" {
  expect wall_faults(doorstep, "500,200 1300,200 1300,800 500,800") == []
  expect wall_faults(doorstep, "500,800 1300,800 1300,200 500,200") == []
}

test "pipe that's off the floor joins the parts at two walls into one" {
  plan = "{hall}wall-gap: 0"
  expect wall_faults(plan, "500,200 3000,200 3000,800 500,800") == ["Hall 1000,200 hits"]

  // Here the manifold is floor, and so it breaks the part in two.
  expect wall_faults("{plan}\nmanifold: 1900,0 2100,1000", "500,200 2050,200 2050,800 500,800")
    == ["Hall 1000,200 hits", "Hall 1000,800 hits"]
}

// The door's far edge is upright, and the bend's furthest spot is anywhere along a chord.
test "a bend leaves the floor if its true arc does, and not if that's 0.2 mm inside" {
  is_backward = each(false, true)
  var grazes = 0
  for rise in 100..400 {
    path = points("500,{500 - rise} 1400,500 700,800")
    path_text = written(if is_backward { path.reversed() } else { copy path })
    :bent(arc) = true_pipe.lay(path, 80.0)[1] else panic("a bend comes between two runs")
    furthest = arc.center.x + arc.radius
    edge = furthest.round()
    found = wall_faults("{hall}wall-gap: 0\ndoor Out: 1000,0 {edge},1000", path_text)
    if furthest > edge + 1e-4 { expect found.size == 1 }
    if furthest < edge - 0.2 { expect found == [] }
    if edge < furthest < edge + 0.05 { grazes += 1 }
  }

  expect grazes >= 10
}

// A plain model of the walls, which walks each room's edges and keeps what nothing opens.
fn walked_walls(plan: Plan, step: F64) -> List<Curve> {
  var walls = List<Curve>()
  for edge in plan.rooms.flat_map(room => room.outline.edges) {
    spots = Curve.straight(edge).spots(step)
    for run in spots.split_where(at => is_on_any(plan.doors, at) or plan.manifold.has(at)) {
      if run is [from, .., to] { walls.push(:straight(Line { from, to })) }
    }
  }

  walls
}

fn is_on_any(areas: [Area], at: Spot) -> Bool {
  areas.any(area => area.outline.covers(at) or area.outline.is_on_edge(at))
}

fn is_on_floor(plan: Plan, at: Spot) -> Bool {
  is_on_any(plan.rooms, at) or is_on_any(plan.doors, at) or plan.manifold.has(at)
}

// Spreads a small number over a range.
fn spread(number: u8, low: Int, high: Int) -> Int { low + Int(number) * 97 % (high - low + 1) }

// Two rooms have a sloping partition between them, with a leaning door that may not go all the way
// through, and a pointed room overlaps them. The loop may go anywhere, and is on the floor or not.
fn sloping_plan(numbers: [u8; 12], gap: u8) -> Plan {
  (top, bottom) = (spread(numbers[0], 400, 500), spread(numbers[1], 400, 500))
  (low, high) = (spread(numbers[2], -60, 60), spread(numbers[3], 140, 320))
  right = spread(numbers[4], 500, 620)
  tip = "{spread(numbers[5], 100, 800)},{spread(numbers[6], 100, 290)}"
  path = List.filled_by(4, at => Point { x: 100 + 270 * at, y: spread(numbers[7 + at], 0, 180) })
  text = """
    wall-gap: {gap % 60}
    manifold: 800,{spread(numbers[11], -90, 90)} 999,250
    room West: 0,-50 0,300 {top},300 {bottom},-50
    room East: 880,-50 880,300 {top + 40},300 {bottom + 40},-50
    room Point: {tip} 200,300 300,300
    door Middle: 380,{low} {right},{low + 9} {right},{high} 390,{high - 20}
    """

  plan_with(text, path)
}

test "each too-near part of the true pipe is one fault in each room, whatever their shapes" (
  numbers: [u8; 12],
  gap: u8,
) {
  plan = sloping_plan(numbers, gap)
  walls = walked_walls(plan, 0.2)
  steps = walks.walk(true_pipe.lay(plan.loops[0].points, 80.0), at => {
    var gaps = walls.map(wall => wall.distance_to(at))
    if not is_on_floor(plan, at) { gaps.push(0.0) }
    is_by_edge = plan.rooms.any(room => room.outline.edges.any(edge => edge.distance_to(at) <= 0.2))
    Step {
      at,
      gap: gaps.min_by(length => length) else panic("there are walls"),
      room: if is_by_edge { none } else { plan.room_including_walls(at) },
    }
  })

  found = checker.check(plan).faults
    .filter(fault => fault.problem is :near_wall(_, _))
    .map(fault => Sighting { at: fault.at, room: fault.room(plan) })
  walks.expect_one_fault_per_pass(steps, found, 8.0 + F64(gap % 60))
}

test "a wall-gap and a door change no other fault, and no length or patch" (
  numbers: [u8; 12],
  gap: u8,
) {
  var plan = sloping_plan(numbers, gap)
  others = plan_of("""
    manifold: 0,0 999,0
    room R: 0,0 9,9
    drill Z: 300,-99 600,90
    cabinet C: 700,0 800,50
    joint J: 470,-50 470,300
    loop B: 50,0 500,100 900,0
    """)

  plan.drilling_zones = others.drilling_zones
  plan.cabinets = others.cabinets
  plan.joints = others.joints
  plan.loops.append(others.loops)
  with_walls = checker.check(plan)
  plan.doors = []
  plan.settings.wall_gap = none
  without = checker.check(plan)
  expect with_walls.faults.filter(fault => fault.problem is not :near_wall(_, _)) == without.faults
  expect (with_walls.pipes, with_walls.floors) == (without.pipes, without.floors)
}

// Returns each whole millimeter of a room's edge that nothing opens.
fn unit_walls(plan: Plan) -> List<Bounds> {
  plan.rooms.flat_map(room => room.outline.edges).flat_map(edge => {
    length = edge.length().to_int() else panic("an edge is finite")
    unit = edge.step() / F64(length)
    List.filled_by(length, at => edge.from + unit * F64(at)).filter_map(from => {
      middle = from + unit / 2.0
      if is_on_any(plan.doors, middle) or plan.manifold.has(middle) { return none }
      Bounds.around(from, from + unit)
    })
  })
}

// The pipe is at y = 0 and all else is upright, so a walk in quarter millimeters gives exact
// answers.
test "the wall faults are just those of a walk along the pipe, with their places and words" (
  rooms: [Block; 3],
  doors: [Block; 2],
  manifold: Block,
  ends: (Column, Column),
  is_backward: Bool,
) {
  gap = each(0, 8)
  var text = "wall-gap: {gap}\nmanifold: {written(manifold.coarse_corners(0))}\n"
  for index, room in rooms {
    text.add("room R{index}: {written(room.coarse_corners(1))}\n")
  }

  for index, door in doors {
    with_door = "{text}door D{index}: {written(door.coarse_corners(1))}\n"
    _ = plan_of(with_door) catch _ { continue }  // It touches no room's edge.
    text = with_door
  }

  (left, right) = (5 * ends.0, 40 + 15 * ends.1)
  path = if is_backward { "{right},0 {left},0" } else { "{left},0 {right},0" }
  plan = plan_with(text, points(path))
  walls = unit_walls(plan)
  var xs = List.filled_by(4 * (right - left) + 1, at => F64(left) + F64(at) / 4.0)
  if is_backward { xs.reverse() }
  steps = xs.map(x => {
    at = vec2(x, 0.0)
    gaps = walls.map(wall => wall.distance_to(Bounds.around(at, at))) + [F64.infinity()]
    Step {
      at,
      gap: gaps.min_by(length => length) else panic("there's a gap"),
      room: plan.room_excluding_walls(at),
    }
  })

  // A spot at the floor's edge is as near as the pipe just beyond it, except within a room.
  beside = steps.map(
    step => [-0.125, 0.0, 0.125]
      .map(offset => step.at + vec2(offset, 0.0))
      .filter(at => F64(left) <= at.x <= F64(right))
  )
  gaps = List.filled_by(steps.size, at => {
    if beside[at].all(each => is_on_floor(plan, each)) { steps[at].gap } else { 0.0 }
  })

  // Parts that are kept apart by less than the doubt on a bend may count as one.
  margin = 8.0 + F64(gap)
  for clear in gaps.split_where(length => length <= margin) {
    if not clear.is_empty() and clear.all(length => length < margin + 0.4) { return }
  }

  var expected = List<Text>()
  for pass in List.filled_by(steps.size, at => at).split_where(at => gaps[at] > margin) {
    nearest = pass.min_by(at => gaps[at]) else continue
    through = Set.of(pass.filter_map(at => steps[at].room))
    for room in through {
      within = pass.filter(at => beside[at].any(each => plan.room_excluding_walls(each) == room))
      first = within.min_by(at => steps[at].gap) else panic("it runs through the room")
      expected.push(told(plan, room, steps[first].at, steps[first].gap))
    }

    at = steps[nearest].at
    if through.is_empty() {
      expected.push(told(plan, plan.room_including_walls(at), at, gaps[nearest]))
    }
  }

  expect wall_faults(text, path).sorted() == expected.sorted()
}

fn told(plan: Plan, room: Size?, at: Spot, distance: F64) -> Text {
  name = room.map(index => plan.rooms[index].name) else "Outside"
  gap = if distance < 9.0 { "hits" } else { "{(distance - 8.0).floor()}" }
  "{name} {nearest_point(at)} {gap}"
}

// The rest run the whole command.

test "pipe that's within the gap of a wall, or of its end beside a door, is a fault"
    with scenarios {
  plan = samples.settings + """
    wall-gap: 50
    manifold: 100,58 100,941
    room Hall: 0,0 1000,1000
    room Study: 1100,0 2100,1000
    unheated All: 0,0 2100,1000
    door Study: 1000,300 1100,700
    loop Near: 100,58 800,58 800,250 100,250
    loop Jamb: 100,330 1800,330 1800,600 100,600
    loop Clear: 100,750 800,750 800,941 100,941
    """

  body = """
    Pipe: 16 mm, bend radius 80 mm, loops up to 100.000 m
    Floor: reach 150 mm, patches 50 mm, drilling clearance 0 mm
    Walls: gap 50 mm

    3 loops
      Near   1.524 m
      Jamb   3.602 m
      Clear  1.523 m

    1 door
      Study  pipe below: Jamb

    Hall: 2 faults
      No heated floor was found.
      A  100,58    wall: loop Near is only 50 mm from a wall
      B  1000,330  wall: loop Jamb is only 22 mm from a wall

      ╔════════════════════╗
      ║~~------------++~~~~║
      ║~~~~~~~~~~~~~~~++~~~║
      ║~~------------++~~~~║
      ║~~------------------║
      ║~~~~~~~~~~~~~~~~~~~~║
      ║~~~~~~~~~~~~~~~~~~~~║
      ║~~-----------------B║
      ║~~------------++~~~~║
      ║~~~~~~~~~~~~~~~++~~~║
      ║~~A-----------++~~~~║
      ╚════════════════════╝
      Bottom left is 0,0. A character is 50 x 100 mm.

    Study: 1 fault
      No heated floor was found.
      A  1100,330  wall: loop Jamb is only 22 mm from a wall

      ╔════════════════════╗
      ║~~~~~~~~~~~~~~~~~~~~║
      ║~~~~~~~~~~~~~~~~~~~~║
      ║~~~~~~~~~~~~~~~~~~~~║
      ║------------+~~~~~~~║
      ║~~~~~~~~~~~~+++~~~~~║
      ║~~~~~~~~~~~~~++~~~~~║
      ║A-----------++~~~~~~║
      ║~~~~~~~~~~~~~~~~~~~~║
      ║~~~~~~~~~~~~~~~~~~~~║
      ║~~~~~~~~~~~~~~~~~~~~║
      ╚════════════════════╝
      Bottom left is 1100,0. A character is 50 x 100 mm.
    """

  expect_report(plan, 1, "FAILED: 3 faults", body)
}

test "a door and the manifold open a wall, and a joint in a door still needs its sleeve"
    with scenarios {
  plan = samples.settings + """
    wall-gap: 50
    manifold: 100,-100 500,100
    room Kitchen: 0,0 600,1000
    room Dining: 600,0 1000,1000
    joint Bay: 600,0 600,1000
    door Open plan: 590,0 610,1000
    loop A: 200,-50 200,900 800,900 800,700 400,700 400,-50
    """

  body = """
    Pipe: 16 mm, bend radius 80 mm, loops up to 100.000 m
    Floor: reach 150 mm, patches 50 mm, drilling clearance 0 mm
    Walls: gap 50 mm

    1 loop
      A  2.763 m

    1 door
      Open plan  pipe below: A

    Kitchen: 4 faults
      0.600 m2 of heated floor, with patches up to 219 mm from a pipe.
      A  25,975   cold patch: 0.055 m2, up to 219 mm from a pipe
      B  575,25   cold patch: 0.028 m2, up to 175 mm from a pipe
      C  600,700  joint: loop A meets Bay with no sleeve
      D  600,900  joint: loop A meets Bay with no sleeve

      ╔════════════╗
      ║A#...+-----D║
      ║#...++.....:║
      ║#...|....+-C║
      ║#...|...++.:║
      ║#...|...|..#║
      ║#...|...|..#║
      ║#...|...|..#║
      ║#...|...|..#║
      ║#...|...|..#║
      ║#...|...|..B║
      ╚════════════╝
      Bottom left is 0,0. A character is 50 x 100 mm.

    Dining: 3 faults
      0.400 m2 of heated floor, with patches up to 717 mm from a pipe.
      A  600,700  joint: loop A meets Bay with no sleeve
      B  600,900  joint: loop A meets Bay with no sleeve
      C  975,25   cold patch: 0.260 m2, up to 717 mm from a pipe

      ╔════════╗
      ║B-+...##║
      ║:.+++..#║
      ║A-+++..#║
      ║:.....##║
      ║########║
      ║########║
      ║########║
      ║########║
      ║########║
      ║#######C║
      ╚════════╝
      Bottom left is 600,0. A character is 50 x 100 mm.
    """

  expect_report(plan, 1, "FAILED: 7 faults", body)
}

test "a loop that's mistyped into the garden is a fault where it goes through the wall"
    with scenarios {
  plan = samples.settings + """
    wall-gap: 50
    manifold: 100,100 100,300
    room Porch: 0,0 1000,400
    loop Porch: 100,100 9000,100 9000,300 100,300
    """

  body = """
    Pipe: 16 mm, bend radius 80 mm, loops up to 100.000 m
    Floor: reach 150 mm, patches 50 mm, drilling clearance 0 mm
    Walls: gap 50 mm

    1 loop
      Porch  17.932 m

    Porch: 1 fault
      0.400 m2 of heated floor, with patches up to 107 mm from a pipe.
      A  1000,100  wall: loop Porch hits a wall or leaves the floor

      ╔════════════════════╗
      ║..------------------║
      ║....................║
      ║..-----------------A║
      ║....................║
      ╚════════════════════╝
      Bottom left is 0,0. A character is 50 x 100 mm.
    """

  expect_report(plan, 1, "FAILED: 1 fault", body)
}

test "a sleeve opens no wall, and pipe through one is a fault on both sides" with scenarios {
  plan = samples.settings + """
    wall-gap: 50
    manifold: 100,100 100,300
    room Hall: 0,0 1000,400
    room Study: 1100,0 2100,400
    sleeve Study: 950,250 1150,350
    door Study: 1000,0 1100,200
    loop Study: 100,100 2020,100 2020,300 100,300
    """

  body = """
    Pipe: 16 mm, bend radius 80 mm, loops up to 100.000 m
    Floor: reach 150 mm, patches 50 mm, drilling clearance 0 mm
    Walls: gap 50 mm

    1 loop
      Study  3.972 m

    1 door
      Study  pipe below: Study

    Hall: 1 fault
      0.400 m2 of heated floor, with patches up to 107 mm from a pipe.
      A  1000,300  wall: loop Study hits a wall or leaves the floor

      ╔════════════════════╗
      ║..-----------------A║
      ║....................║
      ║..------------------║
      ║....................║
      ╚════════════════════╝
      Bottom left is 0,0. A character is 50 x 100 mm.

    Study: 1 fault
      0.400 m2 of heated floor, with patches up to 126 mm from a pipe.
      A  1100,300  wall: loop Study hits a wall or leaves the floor

      ╔════════════════════╗
      ║A---------------+...║
      ║................+++.║
      ║----------------+++.║
      ║....................║
      ╚════════════════════╝
      Bottom left is 1100,0. A character is 50 x 100 mm.
    """

  expect_report(plan, 1, "FAILED: 2 faults", body)
}

test "pipe may lie in a doorway, but may not leave the floor beyond it" with scenarios {
  plan = samples.settings + """
    wall-gap: 0
    manifold: 100,100 100,700
    room Porch: 0,0 1000,800
    door Front: 1000,0 1300,800
    loop Step: 100,500 1200,500 1200,700 100,700
    loop Path: 100,100 3000,100 3000,300 100,300
    """

  body = """
    Pipe: 16 mm, bend radius 80 mm, loops up to 100.000 m
    Floor: reach 150 mm, patches 50 mm, drilling clearance 0 mm
    Walls: gap 0 mm

    2 loops
      Step  2.332 m
      Path  5.932 m

    1 door
      Front  pipe below: Step, Path

    Porch: no faults
      0.800 m2 of heated floor, with patches up to 107 mm from a pipe.

      ╔════════════════════╗
      ║..------------------║
      ║....................║
      ║..------------------║
      ║....................║
      ║..------------------║
      ║....................║
      ║..------------------║
      ║....................║
      ╚════════════════════╝
      Bottom left is 0,0. A character is 50 x 100 mm.

    Outside the rooms: 1 fault
      -  1300,100  wall: loop Path hits a wall or leaves the floor
    """

  expect_report(plan, 1, "FAILED: 1 fault", body)
}

// These tests read the report, since a room's heading and list are what an installer acts on.
import vectors { vec2 }
import server/scenarios
import ./drawing { Block, points, written }
import ./faults
import ./grid { Point }
import ./listed { Listed, listed_in }
import ./main { expect_report }
import ./outline { Outline }
import ./plane { Bounds, Line, Spot, nearest_point, spot_of }
import ./samples { bare_plan, through, two_rooms }
import ./true_pipe { Curve }
import ./walks { Sighting, Step }

fn places_in(text: Str) -> List<Text> { listed_in(text).map(fault => "{fault.room} {fault.at}") }

test "a part that only reaches a wall adds no fault, and one that goes just past it does" {
  expect places_in("{through}cabinet C: 500,50 992,150") == ["Hall 500,100"]
  expect places_in("{through}cabinet C: 500,50 993,150") == ["Hall 500,100", "Study 1000,100"]

  // Here the pipe's side just touches the cabinet.
  expect places_in("{through}cabinet C: 500,108 1000,150") == ["Hall 500,100"]
  expect places_in("{through}cabinet C: 500,108 {each(1001, 2500)},150")
    == ["Hall 500,100", "Study 1000,100"]
}

test "a part that lies along a wall adds no fault, even on a slope inside another room" {
  rooms = "room Hall: 0,10 3000,3000\nroom Bay: 0,10 2100,910 0,910\n"
  for n in 1..=40 {
    run = "loop A: -700,-290 {49 * n},{21 * n + 10}\n"
    expect places_in("{rooms}{run}drill Z: -99,-99 2000,2000") == ["Outside the rooms -99,-32"]
  }
}

test "a part that lies along a wall and then goes in is placed where it goes in" {
  expect places_in(
    "room L: 0,0 500,0 500,-300 900,-300 900,300 0,300\nloop A: -99,0 999,0\ndrill Z: -50,-9 950,9"
  ) == ["L 500,0", "Outside the rooms -50,0"]
}

test "a part that comes back to a room is one fault there, and another part is another" {
  there_and_back = "{two_rooms}loop A: -99,100 1500,100 1500,300 -99,300\n"
  expect places_in("{there_and_back}drill Z: -50,0 2000,400")
    == ["Hall 0,100", "Study 1000,100", "Outside the rooms -50,100"]
  expect places_in("{there_and_back}drill Z: 900,0 1100,400")
    == ["Hall 900,100", "Hall 1000,300", "Study 1000,100", "Study 1100,300"]
}

test "a straight run has a fault in a room for each arm of a U that reaches into it" {
  rooms = "{two_rooms}room Den: 2000,0 3000,400\nloop A: 2990,100 10,100\n"
  arms = "900,50 1100,50 1100,200 1995,200 1995,50 2100,50 2100,300 900,300"
  expect places_in("{rooms}cabinet C: {arms}")
    == ["Hall 1000,100", "Study 1100,100", "Study 2000,100", "Den 2100,100"]
}

test "a room gets no fault for pipe that's only in a smaller room inside it" {
  plan = "room Hall: 0,0 2000,400\nroom Closet: 500,0 1000,400\nloop A: 10,100 1990,100\n"
  expect places_in("{plan}joint J: 600,100 992,100") == ["Closet 600,100"]
  expect places_in("{plan}joint J: 600,100 993,100") == ["Hall 1000,100", "Closet 600,100"]
}

test "an added fault is where its part is first nearest, whichever way the other line is drawn" {
  line = each("500,105 1500,105", "1500,105 500,105")
  found = places_in("{through}{each("joint", "loop")} Z: {line}")
  expect found.size == 2 and found[0] == "Hall 500,100"
}

// The pipe comes nearest at 1000.3,100, which is in the study, but is listed at 1000,100.
test "a fault whose place rounds onto the hall's wall is listed in the study too" {
  expect places_in("{two_rooms}loop A: 700,0 1300,200\njoint J: 998,107 990,190")
    == ["Hall 1000,100", "Study 1000,100"]
}

test "two parts that would add the same line to a room's list add it once" {
  plan = "{two_rooms}loop A: 1000,200 1900,100 1900,350 1000,200\njoint J: 999,0 999,400"
  expect places_in(plan) == ["Hall 1000,200", "Study 1000,200"]
}

type Obstacle = drill | cabinet | joint | other_loop

fn Obstacle.statement(self, drawn: [Point]) -> Text {
  "{if self is :other_loop { "loop" } else { @name }} Z: {written(drawn)}"
}

// For a pipe of this diameter, and a clearance of the same.
fn Obstacle.margin(self, diameter: Int) -> F64 {
  F64(diameter) * match self {
    :drill => 1.5
    :cabinet | :joint => 0.5
    :other_loop => 1.0
  }
}

fn Block.bounds(self) -> Bounds {
  Bounds.around(spot_of(@fine_corners()[0]), spot_of(@fine_corners()[1]))
}

// Pipe is in the smallest room and then the first, unless it's on that one's wall.
fn block_around(at: Spot, rooms: [Block]) -> Size? {
  index = try rooms.find_min_by(room => {
    (not room.bounds().has(at), (room.width + 1) * (room.height + 1))
  })

  bounds = rooms[index].bounds()
  is_inside = bounds.low.x < at.x < bounds.high.x and bounds.low.y < at.y < bounds.high.y
  if is_inside { index } else { none }
}

// Returns where the later run is first in the room, if the side of the pipe at y = 0 reaches into
// it.
fn overlap_in(room: Size, rooms: [Block], later: [Point]) -> Spot? {
  if rooms[room].bounds().low.y >= 5.0 or rooms[room].bounds().high.y <= -5.0 { return none }
  step = vec2(F64((later[1].x - later[0].x).sign()), 0.0)
  List
    .filled_by((later[1].x - later[0].x).abs(), index => spot_of(later[0]) + step * F64(index))
    .first_where(at => block_around(at + step / 2.0, rooms) == room)
}

// Everything is on whole millimeters, so a walk of a millimeter at a time gives exact answers.
test "each other room that a too-near part runs through has one fault, where it's first nearest" (
  rooms: [Block; 3],
  block: Block,
  is_backward: Bool,
  is_flipped: Bool,
) {
  obstacle = each(Obstacle.all)
  var drawn = block.fine_corners()
  if obstacle is :joint | :other_loop { drawn[1].y = drawn[0].y }
  if is_flipped { drawn.reverse() }
  bounds = Bounds.around(spot_of(drawn[0]), spot_of(drawn[1]))

  path = if is_backward { "99,0 2,0" } else { "2,0 99,0" }
  plan = "clearance: 10\nloop A: {path}\n{obstacle.statement(drawn)}\n"
  walls =
    List.filled_by(3, index => "room R{index}: {written(rooms[index].fine_corners())}\n").join("")
  listed = listed_in("{plan}{walls}", 10)

  // The fault that a plan without those rooms has is still there, and decides whether this passes.
  alone = listed_in(plan, 10)
  expect listed.is_empty() == alone.is_empty()
  [first] = alone else return
  home = bare_plan(walls).room_including_walls(spot_of(first.at)).map(index => "R{index - 1}")
  var expected: List<Listed> = [Listed { ..first, room: home else first.room }]

  margin = obstacle.margin(10)
  for room in 0..3 {
    var near = List<F64>()
    for step in 2..99 {
      x = F64(step)
      is_near = gap(x + 0.5, bounds) <= margin or min(gap(x, bounds), gap(x + 1.0, bounds)) < margin
      if is_near and block_around(vec2(x + 0.5, 0.0), rooms) == room { near.extend([x, x + 1.0]) }
    }

    if is_backward { near.reverse() }
    var place = near.min_by(at => gap(at, bounds)).map(x => vec2(x, 0.0))
    if obstacle is :other_loop { place = place else overlap_in(room, rooms, drawn) }
    at = place else continue
    if home == "R{room}" { continue }
    words = match obstacle {
      :drill => faults.Problem.drilling("A", "Z", gap(at.x, bounds) - 5.0).describe()
      :other_loop => faults.Problem.touching("A", "Z").describe()
      :cabinet | :joint => copy first.words
    }

    expected.push(Listed { room: "R{room}", at: nearest_point(at), words })
  }

  expect listed.sorted_by(fault => fault.room) == expected.sorted_by(fault => fault.room)
}

fn gap(x: F64, bounds: Bounds) -> F64 {
  bounds.distance_to(Bounds.around(vec2(x, 0.0), vec2(x, 0.0)))
}

test "no room is called clear while its true pipe is too near something, whatever their shapes" (
  heights: [u8; 4],
  offsets: [u8; 4],
  leans: [u8; 4],
) {
  obstacle = each(Obstacle.all)
  path = List.filled_by(4, at => Point { x: 300 * at, y: (Int(heights[at]) * 97 + at * 131) % 201 })
  ridge =
    List.filled_by(4, at => Point { ..path[at], y: path[at].y - 1 - Int(offsets[at]) * 7 % 30 })
  below_ridge = ridge + points("900,-99 0,-99")
  is_area = obstacle is :drill | :cabinet
  drawn = if is_area { below_ridge } else { ridge }
  shape = Outline(below_ridge)
  beside = if obstacle is :other_loop {
    true_pipe.lay(grid.straighten(ridge), 80.0)
  } else {
    List.filled_by(3, at => {
      Curve.straight(Line { from: spot_of(ridge[at]), to: spot_of(ridge[at + 1]) })
    })
  }

  // Two rooms share a sloping wall, and a smaller, pointed one overlaps them.
  [top, bottom, tip, depth] = leans.map(lean => Int(lean) * 37 % 256) else panic("there are four")
  wall = "{300 + top},300 {300 + bottom},-50"
  rooms = [
    ("Point", "{100 + 2 * tip},{depth - 50} 200,300 700,300"),
    ("West", "50,-50 50,300 {wall}"),
    ("East", "850,-50 850,300 {wall}"),
  ]

  outlines = rooms.map(((_, corners)) => Outline(points(corners)))
  walls = rooms.map(((name, corners)) => "room {name}: {corners}\n").join("")
  listed = listed_in("clearance: 16\nloop A: {written(path)}\n{obstacle.statement(drawn)}\n{walls}")
  steps = walks.walk(true_pipe.lay(grid.straighten(path), 80.0), at => {
    index = outlines.find_min_by(outline => (not outline.covers(at), outline.area))
      else panic("there are rooms")
    is_inside = outlines[index].covers(at)
      and outlines.all(outline => outline.edges.all(edge => edge.distance_to(at) > 0.2))
    var gaps = beside.map(part => part.distance_to(at))
    if is_area and shape.covers(at) { gaps.push(0.0) }
    Step {
      at,
      gap: gaps.min_by(length => length) else panic("a ridge has parts"),
      room: if is_inside { index } else { none },
    }
  })

  // A bare plan has a room of its own too.
  names = rooms.map(((name, _)) => "{name}") + ["R"]
  found = listed.map(fault => Sighting { at: fault.at, room: names.find(fault.room) })
  margin = obstacle.margin(16)
  on_pipe = found.filter(fault => walks.is_on_a_pass(fault.at, steps, margin))
  walks.expect_one_fault_per_pass(steps, on_pipe, margin)

  for index, outline in outlines {
    for fault in found.filter(each => each.room == index) {
      at = spot_of(fault.at)
      expect outline.covers(at) or outline.edges.any(edge => edge.distance_to(at) <= 0.71)
      if on_pipe.has(fault) { continue }

      // It's on the later run, where that touches a part of the earlier one that's not in the room.
      touched = steps.filter(step => (step.at - at).length() <= margin + 1.5)
      expect obstacle is :other_loop and beside.any(part => part.distance_to(at) <= 0.9)
      expect not touched.is_empty()
      expect not touched.any(step => step.room == index and step.gap <= margin)
    }
  }
}

// These run the whole command.

test "pipe that runs along a zone into the next room is listed in both" with scenarios {
  plan = samples.settings + """
    manifold: 0,100 0,300
    room Hall: 0,0 1000,400
    room Study: 1100,0 2100,400
    drill Rail: 500,80 1600,120
    loop A: 0,100 2050,100 2050,300 0,300
    """

  body = """
    Pipe: 16 mm, bend radius 80 mm, loops up to 100.000 m
    Floor: reach 150 mm, patches 50 mm, drilling clearance 0 mm

    1 loop
      A  4.232 m

    Hall: 1 fault
      0.400 m2 of heated floor, with patches up to 75 mm from a pipe.
      A  500,100  drilling: loop A runs in zone Rail

      ╔════════════════════╗
      ║--------------------║
      ║....................║
      ║----------Axxxxxxxxx║
      ║..........xxxxxxxxxx║
      ╚════════════════════╝
      Bottom left is 0,0. A character is 50 x 100 mm.

    Study: 1 fault
      0.400 m2 of heated floor, with patches up to 108 mm from a pipe.
      A  1100,100  drilling: loop A runs in zone Rail

      ╔════════════════════╗
      ║-----------------+..║
      ║.................+++║
      ║Axxxxxxxxxx------+++║
      ║xxxxxxxxxxx.........║
      ╚════════════════════╝
      Bottom left is 1100,0. A character is 50 x 100 mm.
    """

  expect_report(plan, 1, "FAILED: 2 faults", body)
}

test "a fault between two rooms stays there, and each room gets one with its own gap"
    with scenarios {
  plan = samples.settings + """
    clearance: 60
    manifold: 0,100 0,300
    room Hall: 0,0 1000,400
    room Study: 1100,0 2100,400
    drill Sill: 1030,80 1070,120
    loop A: 0,100 2050,100 2050,300 0,300
    """

  body = """
    Pipe: 16 mm, bend radius 80 mm, loops up to 100.000 m
    Floor: reach 150 mm, patches 50 mm, drilling clearance 60 mm

    1 loop
      A  4.232 m

    Hall: 1 fault
      0.400 m2 of heated floor, with patches up to 75 mm from a pipe.
      A  1000,100  drilling: loop A is only 22 mm from zone Sill

      ╔════════════════════╗
      ║--------------------║
      ║....................║
      ║-------------------A║
      ║....................║
      ╚════════════════════╝
      Bottom left is 0,0. A character is 50 x 100 mm.

    Study: 1 fault
      0.400 m2 of heated floor, with patches up to 108 mm from a pipe.
      A  1100,100  drilling: loop A is only 22 mm from zone Sill

      ╔════════════════════╗
      ║-----------------+..║
      ║.................+++║
      ║A----------------+++║
      ║....................║
      ╚════════════════════╝
      Bottom left is 1100,0. A character is 50 x 100 mm.

    Outside the rooms: 1 fault
      -  1030,100  drilling: loop A runs in zone Sill
    """

  expect_report(plan, 1, "FAILED: 3 faults", body)
}

test "a fault on a shared wall is listed, lettered and mapped in both rooms" with scenarios {
  plan = samples.settings + """
    manifold: 0,100 0,300
    room Hall: 0,0 1000,400
    room Study: 1000,0 2100,400
    joint Door: 1000,0 1000,150
    loop A: 0,100 2050,100 2050,300 0,300
    """

  body = """
    Pipe: 16 mm, bend radius 80 mm, loops up to 100.000 m
    Floor: reach 150 mm, patches 50 mm, drilling clearance 0 mm

    1 loop
      A  4.232 m

    Hall: 1 fault
      0.400 m2 of heated floor, with patches up to 75 mm from a pipe.
      A  1000,100  joint: loop A meets Door with no sleeve

      ╔════════════════════╗
      ║--------------------║
      ║....................║
      ║-------------------A║
      ║...................:║
      ╚════════════════════╝
      Bottom left is 0,0. A character is 50 x 100 mm.

    Study: 1 fault
      0.440 m2 of heated floor, with patches up to 108 mm from a pipe.
      A  1000,100  joint: loop A meets Door with no sleeve

      ╔══════════════════════╗
      ║-------------------+..║
      ║...................+++║
      ║A------------------+++║
      ║:.....................║
      ╚══════════════════════╝
      Bottom left is 1000,0. A character is 50 x 100 mm.
    """

  expect_report(plan, 1, "FAILED: 2 faults", body)
}

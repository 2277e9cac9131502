import vectors { vec2 }
import server/scenarios
import ./checker
import ./drawing { line, points, spot, written }
import ./grid { Point, Segment }
import ./main { expect_report }
import ./plane { spot_of }
import ./samples
import ./true_pipe { Corner, Curve }

const square = "0,0 1000,1000"

// A room with a partition 20 mm thick, which runs from the top wall to the middle.
const divided = "0,0 1000,0 1000,1000 520,1000 520,500 500,500 500,1000 0,1000"

fn straight(run: Line) -> Piece {
  Piece { line: run, leg: 0, start: 0.0, length: run.length(), bulge: 0.0 }
}

fn sight_in(room: Outline, pieces: [Piece]) -> Sight { Sight(room, room.edges, pieces, []) }

fn distance(room: Str, pipe: Str, from: Str) -> F64 {
  shape = Outline(points(room))
  sight_in(shape, [straight(line(pipe))]).distance_to_pipe(spot(from)).round_to(3)
}

test "pipe in the room is measured straight" {
  expect distance(square, "-500,100 1500,100", "300,250") == 150.0
}

test "pipe outside the room, or in its wall, is out of sight" {
  pipe = each("-500,-1 1500,-1", "-500,0 1500,0", "-50,50 50,-50", "0,0 -50,-50")
  expect distance(square, pipe, "25,25") == F64.infinity()
}

test "only the part of a pipe that's inside the room counts" {
  expect distance(square, "-100,0 100,800", "10,100") == F64(10).hypot(300.0).round_to(3)
}

test "a wall hides pipe in the same room, apart from what shows past its end" {
  expect distance(divided, "540,600 540,900", "480,800") == F64.infinity()
  expect distance(divided, "600,0 600,900", "400,600") == F64(200).hypot(200.0).round_to(3)
}

type Place = Int where -2 <= it <= 22

// The model steps along the pipe, and tests each line of sight with the exact, proved geometry.
test "it matches trying every millimeter of the pipe" (
  eye: (Place, Place),
  start: (Place, Place),
  step: (i8, i8),
) {
  corners = points(each(divided, "0,0 1000,100 900,1000 500,300 450,900 300,350 100,1000"))
  shape = Outline(corners)
  from = Point { x: eye.0 * 50 + 1, y: eye.1 * 50 + 2 }
  if not shape.covers(spot_of(from)) or shape.edges.any(edge => edge.has(spot_of(from))) { return }

  along = List.filled_by(1001, at => Point {
    x: start.0 * 50 + at * (Int(step.0) % 2),
    y: start.1 * 50 + at * (Int(step.1) % 2),
  })

  walls = List.filled_by(corners.size, at => {
    Segment { from: corners[at], to: corners[(at + 1) % corners.size] }
  })

  visible = along.filter(to => {
    to == from or walls.all(wall => grid.meeting(Segment { from, to }, wall) is none)
  })

  pipe = straight(Line { from: spot_of(along[0]), to: spot_of(along[1000]) })
  found = sight_in(shape, [pipe]).distance_to_pipe(spot_of(from))
  expected = visible.map(to => (spot_of(to) - spot_of(from)).length()).min_by(length => length)
    else F64.infinity()
  expect found <= expected + 0.001

  // The steps can miss a part that's in sight if it's shorter than one of them.
  expect found >= expected - 1.5
    or found.is_near(true_distance(spot_of(from), [:straight(pipe.line)], shape.edges), 0.001)
}

// The line of sight past the partition's corner at 520,500 meets the pipe 0.18 mm above the wall.
test "less than a millimeter of pipe can be in sight" {
  expect distance(divided, "50,50 50,-950", "851,852") == 1169.272
}

test "among many pipes, the search matches measuring them all" (
  eye: (Place, Place),
  ends: List<[Place; 4]>,
) {
  shape = Outline(points(divided))
  from = spot("{eye.0 * 50 + 1},{eye.1 * 50 + 2}")
  if not shape.covers(from) { return }

  pipes = ends.map(end => {
    (x, y) = (end[0] * 50, end[1] * 50)
    straight(line("{x},{y} {x + end[2] * 9},{y - end[3] * 9}"))
  })

  found = sight_in(shape, pipes).distance_to_pipe(from)
  expected = pipes
      .map(pipe => visible_distance(from, pipe.line, 0.0, shape.edges))
      .min_by(length => length)
    else F64.infinity()
  expect found == expected or found.is_near(expected, tolerance)
}

// Rounding could put the pipe a hair outside the shadows of both walls, where they join.
test "no pipe shows through the corner where two walls join" {
  shape = Outline(points("0,0 997,103 899,1009 -31,877"))
  corner = shape.edges[each(0..4)].from
  outward = corner - spot("450,500")
  across = vec2(-outward.y, outward.x)
  passing = Line { from: corner + outward * 0.1 - across, to: corner + outward * 0.2 + across }
  touching = Line { from: corner - across * 0.3, to: corner + across * 0.7 }
  leaving = Line { from: corner, to: corner + outward }
  pieces = [passing, touching, leaving].map(run => straight(run))
  for x in 100..800 by 37 {
    for y in 150..850 by 41 {
      expect sight_in(shape, pieces).distance_to_pipe(spot("{x},{y}")) == F64.infinity()
    }
  }
}

test "a partition that's seen along one face still hides what's behind its end" {
  expect distance(divided, "500,600 500,900", "500,100") == F64.infinity()
  expect distance(divided, "510,600 510,900", "500,100") == F64.infinity()
  expect distance(divided, "499,600 499,900", "500,100") == F64(1).hypot(500.0).round_to(3)
}

fn distance_from_endless(boundary: Line, to: Spot) -> F64 {
  (boundary.to - boundary.from).cross(to - boundary.from) / (boundary.to - boundary.from).length()
}

fn straddles(a: Line, b: Line) -> Bool {
  (before, after) = (distance_from_endless(a, b.from), distance_from_endless(a, b.to))
  min(before, after) <= 1e-8 and max(before, after) >= -1e-8
}

fn is_in_sight(eye: Spot, to: Spot, walls: [Line]) -> Bool {
  ray = Line { from: eye, to }
  not walls.any(wall => {
    ray.bounds().distance_to(wall.bounds()) <= 1e-8
      and straddles(ray, wall)
      and straddles(wall, ray)
  })
}

// Pipe can only come into sight, or go out of it, on one of these lines.
fn boundaries(eye: Spot, walls: [Line]) -> List<Line> {
  walls + walls.map(wall => Line { from: eye, to: wall.from })
}

// Cuts the true pipe at every boundary, and tries a line of sight to the middle of each part.
fn true_distance(eye: Spot, curves: [Curve], walls: [Line]) -> F64 {
  var best = F64.infinity()
  for curve in curves {
    var cuts = boundaries(eye, walls).flat_map(boundary => curve.shares_on(boundary))
    cuts.extend([0.0, curve.nearest_share(eye), 1.0])
    cuts.sort_by(share => share)
    for end in 1..cuts.size {
      if not is_in_sight(eye, curve.at((cuts[end - 1] + cuts[end]) / 2.0), walls) { continue }
      for share in cuts[end - 1..end + 1] { best = min(best, (curve.at(share) - eye).length()) }
    }
  }

  best
}

// Each room's bounds have to be a whole number of 200 mm patches.
fn expect_true_distances(rooms: Str, path: [Point], radius: Int) {
  var plan = samples.bare_plan("{rooms}\nloop A: {written(path)}", radius: radius)
  plan.settings.patch_size = 200
  walls = plan.rooms.flat_map(room => room.outline.edges)
  curves = true_pipe.lay(path, F64(radius))
  along = curves.flat_map(curve => curve.spots(20.0))
  for floor in checker.check(plan).floors {
    for index, patch in floor.patches {
      :heated(found) = patch else continue
      place = vec2(F64(index % floor.columns), F64(index / floor.columns))
      eye = spot_of(floor.low) + (place + 0.5) * 200.0

      // Hidden pipe never makes floor look warmer, and pipe that's plainly in sight always counts.
      expect found >= true_distance(eye, curves, walls) - 0.101
      for to in along.filter(spot => (spot - eye).length() < found - 0.101) {
        expect not is_in_sight(eye, to, walls)
          or boundaries(eye, walls).any(edge => distance_from_endless(edge, to).abs() <= 0.201)
      }
    }
  }
}

type Radius = Int where 16 <= it <= 150

test "a plan's distances are those to the true, rounded pipe that's in sight" (
  corners: [(u8, u8); 4],
  radius: Radius,
) {
  rooms = each(
    "room A: {divided}\nroom B: 1000,0 1400,1000",
    "room A: 0,0 1000,100 900,1000 500,300 450,900 300,350 100,1000",
    "room A: {square}\nroom B: 350,250 750,650\nroom C: 650,550 1250,750",
  )

  // The stride spreads small numbers over the rooms, so that most paths have room for their bends.
  path = grid.straighten(List.filled_by(4, at => Point {
    x: (Int(corners[at].0) * 397 + at * 530) % 1400 - 200,
    y: (Int(corners[at].1) * 613 + at * at * 270) % 1400 - 200,
  }))

  if path.size < 2 or not true_pipe.tight_corners(path, F64(radius)).is_empty() { return }
  expect_true_distances(rooms, path, radius)
}

test "a room's corner that's anywhere near a bend sees no more than the true pipe" (
  bend: Corner,
  along: u8,
) {
  for tip in bend.points_beside(along, 0.0) {
    for (across, up) in [(200, 200), (-200, 200), (200, -200), (-200, -200)] {
      room = "room A: {tip} {tip.x + across},{tip.y + up}"
      expect_true_distances(room, bend.points(), bend.radius)
    }
  }
}

type Corners = Int where 2 <= it <= 12

// A partition of any shape runs nearly across the room, with 400 pipes below it.
fn distance_behind_partition(heights: [u8; 12], corners: Corners, eye: u8) -> F64 {
  // The work mustn't grow with the pipe that's hidden, however many walls it takes to hide it.
  tested claim shadow.calls.size <= 10 * (2 * corners + 4)

  top = List.filled_by(corners, at => {
    Point { x: 9990 * at / (corners - 1), y: 5000 + Int(heights[at]) }
  })

  bottom = top.reversed().map(corner => Point { x: corner.x, y: corner.y - 100 })
  shape = Outline(points("0,0 10000,0 10000,9000 0,9000") + top + bottom)
  pipes = List.filled_by(400, at => straight(line("100,{10 * at + 10} 9900,{10 * at + 10}")))
  sight_in(shape, pipes).distance_to_pipe(spot("{100 + 38 * Int(eye)},6000"))
}

test "pipe that's behind a partition is skipped in bulk, whatever the partition's shape" (
  heights: [u8; 12],
  corners: Corners,
  eye: u8,
) {
  expect distance_behind_partition(heights, corners, eye) == F64.infinity()
}

// Each is a room's lowest corner and size, within its own quarter of a hall.
type Offices = [(u8, u8, u8); 4]

// Returns how many of the hall's patches were measured.
fn measure_hall(offices: Offices, has_own_pipe: Bool) -> Int {
  // There are at most 36 patches and 20 walls that matter, and one piece of pipe that can be seen.
  // The work mustn't grow with the pipe that's shut in the other rooms.
  tested claim shadow.calls.size <= 36 * 20 * 6

  var text = "room Hall: 1000,1000 7000,7000\n"
  if has_own_pipe { text.add("loop Hall: 1100,4000 6900,4000\n") }
  for index, (across, up, more) in offices {
    (x, y) = (1100 + index % 2 * 3000 + Int(across), 1100 + index / 2 * 3000 + Int(up))
    outline = "{x},{y} {x + 1000 + 5 * Int(more)},{y + 1500}"
    rows = List.filled_by(12, at => "{x + 100 + (at + 1) / 2 % 2 * 800},{y + 100 + at / 2 * 200}")
    text.add("room R{index}: {outline}\nunheated R{index}: {outline}\n")
    text.add("loop L{index}: {rows.join(" ")}\n")
  }

  var plan = samples.bare_plan(text)
  plan.settings.patch_size = 1000
  checker.check(plan).floors[1].patches.count(patch => patch is :heated(_))
}

test "a hall doesn't search the pipe that's in the rooms inside it, wherever they are" (
  offices: Offices,
  has_own_pipe: Bool,
) {
  expect measure_hall(offices, has_own_pipe) >= 12
}

// Both ends of the upper run are in the store, so only its middle shows that it isn't enclosed.
test "pipe that leaves a smaller room and comes back warms the hall between" with scenarios {
  plan = samples.settings + """
    manifold: 100,100 100,400
    room Hall: 0,0 1400,550
    room Store: 0,0 1400,0 1400,550 1000,550 1000,250 400,250 400,550 0,550
    unheated Store: 0,0 1400,0 1400,550 1000,550 1000,250 400,250 400,550 0,550
    loop A: 100,100 1200,100 1200,400 100,400
    """

  body = """
    Pipe: 16 mm, bend radius 80 mm, loops up to 100.000 m
    Floor: reach 150 mm, patches 50 mm, drilling clearance 0 mm

    1 loop
      A  2.432 m

    Hall: no faults
      0.180 m2 of heated floor, with patches up to 125 mm from a pipe.

      ╔════════════════════════════╗
      ║        ............        ║
      ║        ------------        ║
      ║        ............        ║
      ║        ............        ║
      ║                            ║
      ║                            ║
      ╚════════════════════════════╝
      Bottom left is 0,0. A character is 50 x 100 mm.

    Store: no faults
      No heated floor was found.

      ╔════════════════════════════╗
      ║~~~~~~~~            ~~~~~~~~║
      ║~~------            --+~~~~~║
      ║~~~~~~~~            ~~+++~~~║
      ║~~~~~~~~~~~~~~~~~~~~~~~~|~~~║
      ║~~--------------------+++~~~║
      ║~~~~~~~~~~~~~~~~~~~~~~~~~~~~║
      ╚════════════════════════════╝
      Bottom left is 0,0. A character is 50 x 100 mm.
    """

  expect_report(plan, 0, "PASSED: no faults", body)
}

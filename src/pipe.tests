import math { pi }
import ./checker
import ./drawing { point, points, spot, written }
import ./samples { bare_plan, faults_in }
import ./true_pipe

fn laid(path: Str) -> Pipe { Pipe(points(path), 80.0) }

fn tight_bends(path: Str) -> Text {
  laid(path).tight_bends.map(bend => "{bend.at} r{bend.radius.round_to(3)}").join(" ")
}

test "a right angle is a quarter circle, to the left or to the right" {
  side = each(1, -1)
  pipe = laid("0,0 1000,0 1000,{side * 500}")
  expect pipe.length().is_near(920.0 + 40.0 * pi + 420.0, tolerance)
  center = spot("920,{side * 80}")
  for piece in pipe.pieces[1..pipe.pieces.size - 1] {
    expect (piece.line.to - center).length().is_near(80.0, tolerance)
    expect piece.line.distance_to(center) >= 80.0 - piece.bulge
  }
}

test "a U-turn fits in exactly twice the radius, at any angle, and not in less" {
  expect tight_bends("0,0 1000,0 1000,160 0,160") == ""
  expect tight_bends("0,0 800,600 704,728 -96,128") == ""
  expect tight_bends("0,0 1000,0 1000,159 0,159") == "1000,0 r79.5 1000,159 r79.5"
}

test "a first or last leg only needs room for one bend" {
  expect tight_bends("0,0 80,0 80,500 0,500") == ""
  expect tight_bends("0,0 79,0 79,500 9,500") == "79,0 r79 79,500 r70"
}

test "a sharp corner needs long legs, and doubling back never fits" {
  expect tight_bends("0,0 1000,0 200,600") == ""
  expect tight_bends("0,0 200,0 40,120") == "200,0 r66.667"
  expect tight_bends("0,500 0,0 1000,0 500,0") == "1000,0 r0"
}

test "a tight corner is measured as it was drawn" {
  expect laid("0,0 1000,0 1000,100 0,100").length() == 2100.0
}

test "the spot after a length is only there if the pipe is longer" {
  expect laid("0,0 1000,0").spot_after(250.0) == spot("250,0")
  expect laid("0,0 1000,0").spot_after(1000.0) is none
}

fn drawn_path(corners: [(i8, i8)]) -> List<Point> {
  grid.straighten(
    points("-2000,0")
      + corners.map(((x, y)) => Point { x: 9 * Int(x), y: 9 * Int(y) })
      + points("2000,0")
  )
}

test "the pipe runs unbroken from end to end, and all of it is measured" (corners: List<(i8, i8)>) {
  path = drawn_path(corners)
  pipe = Pipe(path, 80.0)
  var position = spot_of(path[0]), chords = 0.0
  for piece in pipe.pieces {
    expect (piece.line.from - position).length() <= tolerance
    position = piece.line.to
    chords += piece.line.length()
  }

  expect position == spot("2000,0")
  expect chords - tolerance <= pipe.length() <= chords * 1.0005
}

// Over any stretch, a pipe whose radius is never under 80 turns by at most its length / 80.
test "the pipe only turns too sharply at a corner that's reported" (corners: List<(i8, i8)>) {
  pipe = Pipe(drawn_path(corners), 80.0)
  for at in 1..pipe.pieces.size {
    before = pipe.pieces[at - 1]
    after = pipe.pieces[at]
    if pipe.tight_bends.any(bend => spot_of(bend.at) == before.line.to) { continue }
    turn =
      before.line.step().cross(after.line.step()).atan2(before.line.step().dot(after.line.step()))
    bent = [before, after].sum(piece => if piece.bulge > 0.0 { piece.length / 2.0 } else { 0.0 })
    expect turn.abs() <= bent / 80.0 + tolerance
  }
}

// The rest check whole plans, for tight bends and loops that are too long.

test "a point partway along a straight run doesn't make a bend tight" {
  expect faults_in("loop A: 0,0 990,0 1000,0 1000,0 1000,500") == []
  expect faults_in("loop A: 0,0 1000,0 1000,50")
    == ["1000,0 tight bend: loop A only has room for a radius of 50 mm"]
}

test "a tight bend gives the radius that its shorter leg has room for" {
  expect faults_in("loop A: 0,0 70,0 70,30")
    == ["70,0 tight bend: loop A only has room for a radius of 30 mm"]
}

// Each slope's sides and length are whole, so some legs fit a whole radius exactly.
test "an S-bend that exactly fits isn't tight, however its floats round" {
  (across, up, length) = each((3, 4, 5), (5, 12, 13), (15, 8, 17), (21, 20, 29), (140, 51, 149))
  for n in 1..=100 {
    // Each turn takes `up / (length + across)` of the radius from the leg.
    if n * length * (length + across) % (2 * up) != 0 { continue }
    fitting = n * length * (length + across) / (2 * up)
    s_bend = "loop A: -9000,0 0,0 {across * n},{up * n} 25000,{up * n}"
    expect faults_in(s_bend, diameter: 1, radius: fitting) == []
    expect faults_in(s_bend, diameter: 1, radius: fitting + 1).size == 2
  }
}

test "a loop may be exactly as long as the limit" {
  expect faults_in("loop A: -50000,0 50000,0") == []
  expect faults_in("loop A: -50000,0 50001,0")
    == ["50000,0 too long: loop A is 100.001 m, and passes the limit here"]
}

test "a loop that's too long is listed where it passes the limit" {
  expect faults_in("loop A: 0,0 60000,0 60000,60000")
    == ["60000,40034 too long: loop A is 119.966 m, and passes the limit here"]
}

type Radius = Int where 16 <= it <= 400
type Steps = List<(i8, i8)> where it.size <= 6

// A path that may be anywhere on the grid. It always moves right, so it never doubles back.
fn wandering(start: (i8, i8), steps: Steps) -> List<Point> {
  var at = Point { x: 7000 * Int(start.0), y: 7000 * Int(start.1) }, path: List<Point> = [at]
  for (across, up) in steps + [(100, 0)] {
    at = Point { x: at.x + 1 + 7 * Int(across).abs(), y: at.y + 11 * Int(up) }
    path.push(at)
  }

  grid.straighten(path)
}

test "the tight bends are the corners where a true arc doesn't fit, for any radius" (
  start: (i8, i8),
  steps: Steps,
  radius: Radius,
) {
  path = wandering(start, steps)
  found = checker.check(bare_plan("loop A: {written(path)}", radius: radius)).faults
  tight = found.filter(fault => fault.problem is :tight_bend(_, _))
  expect tight.map(fault => fault.at) == true_pipe.tight_corners(path, F64(radius))
  for fault in tight {
    expect fault.problem is :tight_bend("A", fitting) and fitting < F64(radius)
  }
}

test "a loop is too long just if its runs and true arcs add up to more than the limit" (
  start: (i8, i8),
  steps: Steps,
  radius: Radius,
) {
  path = wandering(start, steps)
  if not true_pipe.tight_corners(path, F64(radius)).is_empty() { return }
  length = true_pipe.lay(path, F64(radius)).sum(curve => curve.length())
  enough = (length - 1e-6).ceil().to_int() else panic("a length is finite")
  for limit in [enough - 1, enough] {
    findings = checker.check(bare_plan("loop A: {written(path)}", radius: radius, limit: limit))
    expect findings.pipes[0].length().is_near(length, 1e-6)
    expect findings.faults.any(fault => fault.problem is :too_long("A", _)) == (limit < enough)
  }
}

test "every piece is within its bulge of the true pipe" (
  start: (i8, i8),
  steps: Steps,
  radius: Radius,
) {
  path = wandering(start, steps)
  if not true_pipe.tight_corners(path, F64(radius)).is_empty() { return }
  curves = true_pipe.lay(path, F64(radius))
  for piece in checker.check(bare_plan("loop A: {written(path)}", radius: radius)).pipes[0].pieces {
    expect piece.bulge <= 0.1
    for share in [0.0, 0.25, 0.5, 1.0] {
      spot = true_pipe.spot_after(curves, piece.start + share * piece.length)
      expect piece.line.distance_to(spot) <= piece.bulge + 1e-6
    }
  }
}

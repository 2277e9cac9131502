import ./drawing { written }
import ./grid { Point }
import ./samples { bare_plan, faults_in }
import ./true_pipe

test "a crossing names its loops, and is listed once even at a corner" {
  expect faults_in("loop A: 0,0 1000,1000 1000,0 0,1000")
    == ["500,500 crossing: loop A meets itself"]
  expect faults_in("loop A: 0,0 500,500 1000,0\nloop B: 0,1000 500,500 1000,1000")
    == ["500,500 crossing: loop A meets loop B"]
}

test "a point partway along a straight run doesn't make a bend tight" {
  expect faults_in("loop A: 0,0 990,0 1000,0 1000,0 1000,500") == []
  expect faults_in("loop A: 0,0 1000,0 1000,50")
    == ["1000,0 tight bend: loop A only has room for a radius of 50 mm"]
}

test "a loop may be exactly as long as the limit" {
  expect faults_in("loop A: -50000,0 50000,0") == []
  expect faults_in("loop A: -50000,0 50001,0")
    == ["50000,0 too long: loop A is 100.001 m, and passes the limit here"]
}

type Radius = Int where 16 <= it <= 400
type Steps = List<(i8, i8)> where it.size <= 6

// A path that may be anywhere on the grid. It always moves right, so it never doubles back.
fn wandering(start: (i8, i8), steps: Steps) -> List<Point> {
  var at = Point { x: 7000 * Int(start.0), y: 7000 * Int(start.1) }, path: List<Point> = [at]
  for (across, up) in steps + [(100, 0)] {
    at = Point { x: at.x + 1 + 7 * Int(across).abs(), y: at.y + 11 * Int(up) }
    path.push(at)
  }

  grid.straighten(path)
}

test "the tight bends are the corners where a true arc doesn't fit, for any radius" (
  start: (i8, i8),
  steps: Steps,
  radius: Radius,
) {
  path = wandering(start, steps)
  found = check(bare_plan("loop A: {written(path)}", radius: radius)).faults
  tight = found.filter(fault => fault.problem is :tight_bend(_, _))
  expect tight.map(fault => fault.at) == true_pipe.tight_corners(path, F64(radius))
  for fault in tight {
    expect fault.problem is :tight_bend("A", fitting) and fitting < F64(radius)
  }
}

test "a loop is too long just if its runs and true arcs add up to more than the limit" (
  start: (i8, i8),
  steps: Steps,
  radius: Radius,
) {
  path = wandering(start, steps)
  if not true_pipe.tight_corners(path, F64(radius)).is_empty() { return }
  length = true_pipe.lay(path, F64(radius)).sum(curve => curve.length())
  enough = (length - 1e-6).ceil().to_int() else panic("a length is finite")
  for limit in [enough - 1, enough] {
    findings = check(bare_plan("loop A: {written(path)}", radius: radius, limit: limit))
    expect findings.pipes[0].length().is_near(length, 1e-6)
    expect findings.faults.any(fault => fault.problem is :too_long("A", _)) == (limit < enough)
  }
}

test "every piece is within its bulge of the true pipe" (
  start: (i8, i8),
  steps: Steps,
  radius: Radius,
) {
  path = wandering(start, steps)
  if not true_pipe.tight_corners(path, F64(radius)).is_empty() { return }
  curves = true_pipe.lay(path, F64(radius))
  for piece in check(bare_plan("loop A: {written(path)}", radius: radius)).pipes[0].pieces {
    expect piece.bulge <= 0.1
    for share in [0.0, 0.25, 0.5, 1.0] {
      spot = true_pipe.spot_after(curves, piece.start + share * piece.length)
      expect piece.line.distance_to(spot) <= piece.bulge + 1e-6
    }
  }
}

test "each loop is checked, under its own name" {
  loops = "loop A: 0,0 1000,0\nloop B: 0,500 1000,500 1000,550\nloop C: 0,900 100001,900"
  expect faults_in(loops) == [
    "1000,500 tight bend: loop B only has room for a radius of 50 mm",
    "100000,900 too long: loop C is 100.001 m, and passes the limit here",
  ]
}

test "different faults at one point are all listed" {
  plan = """
    loop A: 0,0 1000,0
    loop B: 400,-500 400,500
    drill Y: 400,-50 500,0
    drill Z: 400,0 500,50
    cabinet C: 400,0 500,50
    """

  expect faults_in(plan).filter(line => line.starts_with("400,0 ")) == [
    "400,0 crossing: loop A meets loop B",
    "400,0 drilling: loop A runs in zone Y",
    "400,0 drilling: loop A runs in zone Z",
    "400,0 cabinet: loop A runs under C",
    "400,0 drilling: loop B runs in zone Z",
    "400,0 cabinet: loop B runs under C",
  ]
}

// These run along a 3-4-5 slope, so their lengths and gaps are whole but their floats round.
test "a tie goes the same way on a slope" {
  for n in 1..=60 {
    run = "loop A: 0,0 {28 * n + 4000},{21 * n + 3000}\n"
    beside = Point { x: 4 * n - 6, y: 3 * n + 8 }  // It's 10 mm from the run.
    away = "{beside} {beside.x - 30},{beside.y + 40}"
    expect faults_in("{run}drill Z: {away} {beside.x - 26},{beside.y + 43}", diameter: 20).size == 1
    expect faults_in("{run}loop B: {away}", diameter: 10).size == 1

    // The S-bend's two turns each take half of the radius from the leg between them.
    s_bend = "loop A: -9000,0 0,0 {3 * n},{4 * n} 9000,{4 * n}"
    expect faults_in(s_bend, diameter: 1, radius: 5 * n) == []
  }
}

// Each slope's sides and length are whole, so some legs fit a whole radius exactly.
test "an S-bend that exactly fits isn't tight, however its floats round" {
  (across, up, length) = each((3, 4, 5), (5, 12, 13), (15, 8, 17), (21, 20, 29), (140, 51, 149))
  for n in 1..=100 {
    // Each turn takes `up / (length + across)` of the radius from the leg.
    if n * length * (length + across) % (2 * up) != 0 { continue }
    fitting = n * length * (length + across) / (2 * up)
    s_bend = "loop A: -9000,0 0,0 {across * n},{up * n} 25000,{up * n}"
    expect faults_in(s_bend, diameter: 1, radius: fitting) == []
    expect faults_in(s_bend, diameter: 1, radius: fitting + 1).size == 2
  }
}

test "a loop that's too long is listed where it passes the limit" {
  expect faults_in("loop A: 0,0 60000,0 60000,60000")
    == ["60000,40034 too long: loop A is 119.966 m, and passes the limit here"]
}

test "a tight bend gives the radius that its shorter leg has room for" {
  expect faults_in("loop A: 0,0 70,0 70,30")
    == ["70,0 tight bend: loop A only has room for a radius of 30 mm"]
}

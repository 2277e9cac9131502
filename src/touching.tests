import vectors { vec2 }
import ./checker
import ./drawing { points, written }
import ./grid { Point }
import ./plane { nearest_point }
import ./samples { bare_plan, faults_in }
import ./true_pipe { Corner, heading }
import ./walks { Sighting, Step }

test "pipes touch if their centers are no more than a diameter apart" {
  expect faults_in("loop A: 0,0 1000,0\nloop B: 300,16 900,16")
    == ["300,0 touching: once laid, loop A touches loop B"]
  expect faults_in("loop A: 0,0 1000,0\nloop B: 300,17 900,17") == []
}

test "a rounded corner can run into a pipe that the drawn one clears" {
  found = faults_in("loop A: 0,0 1000,0 1000,1000\nloop B: 500,500 975,25")
  expect found.size == 1 and found[0].ends_with("touching: once laid, loop A touches loop B")
}

test "corners that are nested side by side stay apart" {
  expect faults_in("loop A: 0,0 1000,0 1000,1000\nloop B: 0,20 980,20 980,1000") == []
}

test "a long touch is one fault, even around a bend" {
  expect faults_in("loop A: 0,0 1000,0 1000,1000\nloop B: 0,10 990,10 990,1000")
    == ["0,0 touching: once laid, loop A touches loop B"]
}

test "a loop can touch itself" {
  expect faults_in("loop A: 0,0 1000,0 1000,500 500,500 500,10")
    == ["500,0 touching: once laid, loop A touches itself"]
}

test "runs from one manifold point may close in, if they're apart by their first bend" {
  expect faults_in("loop A: 0,0 1000,100 1000,300 0,0\nloop B: 0,0 1000,0 1000,-300 0,0") == []
  expect faults_in("loop A: 0,0 1000,10 1000,500\nloop B: 0,0 2000,0").size == 1
}

test "the excuse ends at exactly a meter along the first run, whichever way that's drawn" {
  at_a_meter: List<Text> = ["1000,0 touching: once laid, loop A touches loop B"]
  expect faults_in("loop A: {each("0,0 1000,0", "1000,0 0,0")}\nloop B: 0,0 5000,80") == at_a_meter
  expect faults_in("loop A: 0,0 999,0\nloop B: 0,0 5000,80") == []
  expect faults_in("loop A: 0,0 5000,0\nloop B: 0,0 5000,81") == []
}

test "a loop's own flow and return may only touch within a meter of their point" {
  head = "0,0 5000,0 5000,-500 6000,-500 6000,500 5000,500"
  expect faults_in("loop A: {head} 5000,80 0,0")
    == ["1000,0 touching: once laid, loop A touches itself"]
  expect faults_in("loop A: {head} 5000,81 0,0") == []
}

test "only runs to the same point may close in" {
  expect faults_in("loop A: 0,0 1000,100\nloop B: 1000,-100 0,0") == []
  expect faults_in("loop A: 0,0 1000,100\nloop B: 1000,-100 0,-1")
    == ["0,0 touching: once laid, loop A touches loop B"]
}

test "a crossing doesn't hide a touch between other legs, and each touch is listed" {
  plan = """
    loop A: 0,0 1000,0 1000,1000
    loop B: 500,-500 500,500 990,500
    loop C: 100,-300 100,-16
    loop D: 1016,300 1300,300
    """

  expect faults_in(plan) == [
    "500,0 crossing: loop A meets loop B",
    "100,0 touching: once laid, loop A touches loop C",
    "1000,500 touching: once laid, loop A touches loop B",
    "1000,300 touching: once laid, loop A touches loop D",
  ]
}

test "loops that touch at two places have two faults" {
  expect faults_in("loop A: 0,0 2000,0 2000,2000\nloop B: 1000,10 1000,1000 1990,1000") == [
    "1000,0 touching: once laid, loop A touches loop B",
    "2000,1000 touching: once laid, loop A touches loop B",
  ]
}

// With a radius of one diameter, this curl is back at its own run after 4.7 diameters of pipe.
test "the tightest curl touches itself, and the tightest U-turn doesn't" {
  size = each(1, 16, 100)
  curl = "loop A: -1000,0 {2 * size},0 {2 * size},{2 * size} 0,{2 * size} 0,{size}"
  expect faults_in(curl, diameter: size, radius: size)
    == ["0,0 touching: once laid, loop A touches itself"]
  expect faults_in("loop A: -1000,0 0,0 0,{2 * size} -1000,{2 * size}", size, size) == []
}

// A copy that's turned halfway around a point is twice as far from the bend as that point is.
test "bends that are back to back touch if their true arcs do, and not if they're 0.4 mm clear" (
  drawn: Corner,
  along: u8,
) {
  // With so thick a pipe and so shallow a turn, the drawn corners stay apart.
  bend = Corner { ..drawn, turn: min(drawn.turn, 70) }
  diameter = bend.radius
  for pivot in bend.points_beside(along, F64(diameter) / 2.0) {
    turned = bend.points().map(at => Point { x: 2 * pivot.x - at.x, y: 2 * pivot.y - at.y })
    plan = "loop A: {written(bend.points())}\nloop B: {written(turned)}"
    found = faults_in(plan, diameter, bend.radius)
    distance = 2.0 * bend.curves()[1].distance_to(spot_of(pivot))
    if distance <= F64(diameter) { expect found.any(line => line.ends_with("A touches loop B")) }
    if distance > F64(diameter) + 0.401 { expect found == [] }
  }
}

// Each arc reaches furthest partway along a chord, and so sticks out of that chord's bounds.
test "bends that are back to back along an axis touch" {
  for radius in 40..=120 {
    bend = points("-1000,-300 0,0 1000,-450")
    :bent(arc) = true_pipe.lay(bend, F64(radius))[1] else panic("a bend comes between two runs")
    pivot = nearest_point(arc.center).x
    for gap in 20..=21 {
      turned = bend.map(at => Point { x: 2 * pivot - at.x, y: gap - at.y })
      distance = F64(gap) - 2.0 * (arc.center.y + arc.radius)
      diameter = (distance + 0.01).ceil().to_int() else panic("a distance is finite")
      plan = "loop A: {written(bend)}\nloop B: {written(turned)}"
      expect faults_in(plan, diameter, radius).any(line => line.ends_with("A touches loop B"))
    }
  }
}

test "a straight run that's touched at two places has two faults" {
  other = "500,500 500,10 1000,10 1000,500 4000,500 4000,10 4500,10 4500,500"
  expect faults_in("loop A: 0,0 5000,0\nloop B: {other}") == [
    "580,0 touching: once laid, loop A touches loop B",
    "4080,0 touching: once laid, loop A touches loop B",
  ]
}

// The path is mostly on the line, so that it has long runs, and otherwise strays to one side.
fn straying(choices: [u8], line: Int, side: Int) -> List<Point> {
  grid.straighten(List.filled_by(choices.size, at => Point {
    x: 200 * at,
    y: line + side * [0, 0, 0, 20, 150][Int(choices[at]) % 5],
  }))
}

type Gap = Int where 1 <= it <= 16

test "each unbroken touch of the true pipes is one fault, whatever their shapes" (
  lower: [u8; 8],
  upper: [u8; 8],
  gap: Gap,
) {
  (a, b) = (straying(lower, 0, -1), straying(upper, gap, 1))
  found = checker.check(bare_plan("loop A: {written(a)}\nloop B: {written(b)}")).faults
  other = true_pipe.lay(b, 80.0)
  steps = walks.walk(true_pipe.lay(a, 80.0), at => {
    gaps = other.map(part => part.distance_to(at))
    Step { at, gap: gaps.min_by(length => length) else panic("a pipe has parts") }
  })

  walks.expect_one_fault_per_pass(steps, found.map(fault => Sighting { at: fault.at }), 16.0)
}

type RunLength = Int where 200 <= it <= 20_000
type Spread = Int where 2 <= it <= 40
type Diameter = Int where 1 <= it <= 30

// Two runs leave one point, and are about `spread` apart after a meter. Each then bends away.
data Fork { place: (i8, i8), bearing: u16, lengths: (RunLength, RunLength), spread: Spread }

fn Fork.arm(self, length: Int, side: F64) -> List<Point> {
  start = vec2(F64(@place.0), F64(@place.1)) * 7000.0
  angle = F64(@bearing).to_radians() + side * F64(@spread) / 2000.0
  corner = start + heading(angle) * F64(length)
  [start, corner, corner + heading(angle + side * 1.5) * 500.0].map(at => nearest_point(at))
}

test "pipes from one point never pass if they overlap a meter or more from it" (
  fork: Fork,
  diameter: Diameter,
) {
  (a, b) = (fork.arm(fork.lengths.0, 1.0), fork.arm(fork.lengths.1, -1.0))
  (first, second) = (true_pipe.lay(a, 80.0), true_pipe.lay(b, 80.0))
  (out, back) = (written(a), written(a.reversed()))
  other = written(if each(false, true) { b.reversed() } else { b })
  found = faults_in("loop A: {each(out, back)}\nloop B: {other}", diameter)

  for (one, rest) in [(first, second), (second, first)] {
    for at in one.flat_map(curve => curve.spots(20.0)) + [true_pipe.spot_after(one, 1000.0)] {
      is_far = (at - spot_of(a[0])).length() >= 1000.0 - 1e-9
      if is_far and rest.any(part => part.distance_to(at) <= F64(diameter)) { expect found != [] }
    }
  }

  // If the bends are well past the meter, the first run's spot there decides.
  if min(fork.lengths.0, fork.lengths.1) < 1200 { return }
  mark = true_pipe.spot_after(first, 1000.0)
  if second[0].distance_to(mark) <= F64(diameter) + 1e-6 {
    expect found == ["{nearest_point(mark)} touching: once laid, loop A touches loop B"]
  } else {
    expect found == []
  }
}

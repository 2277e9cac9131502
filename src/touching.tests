// Tests all the rules of touching: which pipes touch, the excuse at the manifold, and which rooms
// tell of a stretch.
import vectors { vec2 }
import server/scenarios
import ./checker
import ./drawing { points, written }
import ./grid { Point }
import ./listed { listed_in }
import ./main { expect_report }
import ./plane { nearest_point }
import ./samples { bare_plan, faults_in, through, two_rooms }
import ./true_pipe { Corner, heading }
import ./true_touches
import ./walks { Sighting, Step }

// Returns the crossings, touches and tight bends, by room and kind.
fn told_in(text: Str) -> List<Text> {
  listed_in(text).map(fault => "{fault.room} {fault.at} {fault.words.cut(':').0}")
}

// ---- Which pipes touch ----

test "pipes touch if their centers are no more than a diameter apart" {
  expect faults_in("loop A: 0,0 1000,0\nloop B: 300,16 900,16")
    == ["300,0 touching: once laid, loop A touches loop B"]
  expect faults_in("loop A: 0,0 1000,0\nloop B: 300,17 900,17") == []
}

test "a rounded corner can run into a pipe that the drawn one clears" {
  found = faults_in("loop A: 0,0 1000,0 1000,1000\nloop B: 500,500 975,25")
  expect found.size == 1 and found[0].ends_with("touching: once laid, loop A touches loop B")
}

test "corners that are nested side by side stay apart" {
  expect faults_in("loop A: 0,0 1000,0 1000,1000\nloop B: 0,20 980,20 980,1000") == []
}

test "a long touch is one fault, even around a bend" {
  expect faults_in("loop A: 0,0 1000,0 1000,1000\nloop B: 0,10 990,10 990,1000")
    == ["0,0 touching: once laid, loop A touches loop B"]
}

test "a loop can touch itself" {
  expect faults_in("loop A: 0,0 1000,0 1000,500 500,500 500,10")
    == ["500,0 touching: once laid, loop A touches itself"]
}

test "a crossing doesn't hide a touch between other legs, and each touch is listed" {
  plan = """
    loop A: 0,0 1000,0 1000,1000
    loop B: 500,-500 500,500 990,500
    loop C: 100,-300 100,-16
    loop D: 1016,300 1300,300
    """

  expect faults_in(plan) == [
    "500,0 crossing: loop A meets loop B",
    "100,0 touching: once laid, loop A touches loop C",
    "1000,500 touching: once laid, loop A touches loop B",
    "1000,300 touching: once laid, loop A touches loop D",
  ]
}

test "a crossing on a later leg doesn't hide a touch before a tight corner" {
  plan = "loop A: 0,0 1000,0 1000,100 0,100\nloop B: 500,500 500,10"
  expect faults_in(plan).has("500,0 touching: once laid, loop A touches loop B")
}

test "loops that touch at two places have two faults" {
  expect faults_in("loop A: 0,0 2000,0 2000,2000\nloop B: 1000,10 1000,1000 1990,1000") == [
    "1000,0 touching: once laid, loop A touches loop B",
    "2000,1000 touching: once laid, loop A touches loop B",
  ]
}

// With a radius of one diameter, this curl is back at its own run after 4.7 diameters of pipe.
test "the tightest curl touches itself, and the tightest U-turn doesn't" {
  size = each(1, 16, 100)
  curl = "loop A: -1000,0 {2 * size},0 {2 * size},{2 * size} 0,{2 * size} 0,{size}"
  expect faults_in(curl, diameter: size, radius: size)
    == ["0,0 touching: once laid, loop A touches itself"]
  expect faults_in("loop A: -1000,0 0,0 0,{2 * size} -1000,{2 * size}", size, size) == []
}

// A copy that's turned halfway around a point is twice as far from the bend as that point is.
test "bends that are back to back touch if their true arcs do, and not if they're 0.4 mm clear" (
  drawn: Corner,
  along: u8,
) {
  // With so thick a pipe and so shallow a turn, the drawn corners stay apart.
  bend = Corner { ..drawn, turn: min(drawn.turn, 70) }
  diameter = bend.radius
  for pivot in bend.points_beside(along, F64(diameter) / 2.0) {
    turned = bend.points().map(at => Point { x: 2 * pivot.x - at.x, y: 2 * pivot.y - at.y })
    plan = "loop A: {written(bend.points())}\nloop B: {written(turned)}"
    found = faults_in(plan, diameter, bend.radius)
    distance = 2.0 * bend.curves()[1].distance_to(spot_of(pivot))
    if distance <= F64(diameter) { expect found.any(line => line.ends_with("A touches loop B")) }
    if distance > F64(diameter) + 0.401 { expect found == [] }
  }
}

// Each arc reaches furthest partway along a chord, and so sticks out of that chord's bounds.
test "bends that are back to back along an axis touch" {
  for radius in 40..=120 {
    bend = points("-1000,-300 0,0 1000,-450")
    :bent(arc) = true_pipe.lay(bend, F64(radius))[1] else panic("a bend comes between two runs")
    pivot = nearest_point(arc.center).x
    for gap in 20..=21 {
      turned = bend.map(at => Point { x: 2 * pivot - at.x, y: gap - at.y })
      distance = F64(gap) - 2.0 * (arc.center.y + arc.radius)
      diameter = (distance + 0.01).ceil().to_int() else panic("a distance is finite")
      plan = "loop A: {written(bend)}\nloop B: {written(turned)}"
      expect faults_in(plan, diameter, radius).any(line => line.ends_with("A touches loop B"))
    }
  }
}

test "a straight run that's touched at two places has two faults" {
  other = "500,500 500,10 1000,10 1000,500 4000,500 4000,10 4500,10 4500,500"
  expect faults_in("loop A: 0,0 5000,0\nloop B: {other}") == [
    "580,0 touching: once laid, loop A touches loop B",
    "4080,0 touching: once laid, loop A touches loop B",
  ]
}

// The path is mostly on the line, so that it has long runs, and otherwise strays to one side.
fn straying(choices: [u8], line: Int, side: Int) -> List<Point> {
  grid.straighten(List.filled_by(choices.size, at => Point {
    x: 200 * at,
    y: line + side * [0, 0, 0, 20, 150][Int(choices[at]) % 5],
  }))
}

type Gap = Int where 1 <= it <= 16

test "each unbroken touch of the true pipes is one fault, whatever their shapes" (
  lower: [u8; 8],
  upper: [u8; 8],
  gap: Gap,
) {
  (a, b) = (straying(lower, 0, -1), straying(upper, gap, 1))
  found = checker.check(bare_plan("loop A: {written(a)}\nloop B: {written(b)}")).faults
  other = true_pipe.lay(b, 80.0)
  steps = walks.walk(true_pipe.lay(a, 80.0), at => {
    gaps = other.map(part => part.distance_to(at))
    Step { at, gap: gaps.min_by(length => length) else panic("a pipe has parts") }
  })

  walks.expect_one_fault_per_pass(steps, found.map(fault => Sighting { at: fault.at }), 16.0)
}

test "pipe that's within two diameters of itself isn't touching" {
  // The corner is listed in the study, and both of its legs are in the hall.
  expect told_in("{two_rooms}loop A: 960,60 1001,100 960,140") == ["Study 1001,100 tight bend"]
  expect told_in("{two_rooms}loop A: 10,100 1001,100 1001,110 996,110")
    == ["Study 1001,100 tight bend", "Study 1001,110 tight bend"]
  expect told_in("{two_rooms}loop A: 10,100 1005,100 10,110")
    == ["Hall 989,100 touching", "Study 1005,100 tight bend"]
}

// ---- The excuse at the manifold ----

test "runs from one manifold point may close in, if they're apart by their first bend" {
  expect faults_in("loop A: 0,0 1000,100 1000,300 0,0\nloop B: 0,0 1000,0 1000,-300 0,0") == []
  expect faults_in("loop A: 0,0 1000,10 1000,500\nloop B: 0,0 2000,0").size == 1
}

test "the excuse ends at exactly a meter along the first run, whichever way that's drawn" {
  at_a_meter: List<Text> = ["1000,0 touching: once laid, loop A touches loop B"]
  expect faults_in("loop A: {each("0,0 1000,0", "1000,0 0,0")}\nloop B: 0,0 5000,80") == at_a_meter
  expect faults_in("loop A: 0,0 999,0\nloop B: 0,0 5000,80") == []
  expect faults_in("loop A: 0,0 5000,0\nloop B: 0,0 5000,81") == []
}

test "a loop's own flow and return may only touch within a meter of their point" {
  head = "0,0 5000,0 5000,-500 6000,-500 6000,500 5000,500"
  expect faults_in("loop A: {head} 5000,80 0,0")
    == ["1000,0 touching: once laid, loop A touches itself"]
  expect faults_in("loop A: {head} 5000,81 0,0") == []
}

test "only runs to the same point may close in" {
  expect faults_in("loop A: 0,0 1000,100\nloop B: 1000,-100 0,0") == []
  expect faults_in("loop A: 0,0 1000,100\nloop B: 1000,-100 0,-1")
    == ["0,0 touching: once laid, loop A touches loop B"]
}

test "runs from one point are excused for a meter, even if they go on to cross or turn tightly" {
  expect told_in("{two_rooms}loop A: 0,100 1990,100\nloop B: 0,100 1900,100")
    == ["Hall 950,100 crossing", "Study 1000,100 touching"]
  expect told_in("{two_rooms}loop A: 0,100 1990,100 1990,110 0,100")
    == ["Study 1990,100 tight bend", "Study 1990,110 tight bend"]
  expect told_in("{two_rooms}loop A: -1,100 1990,100 1990,110 -1,100")[0] == "Hall 999,100 touching"
}

type RunLength = Int where 200 <= it <= 20_000
type Spread = Int where 2 <= it <= 40
type Diameter = Int where 1 <= it <= 30

// Two runs leave one point, and are about `spread` apart after a meter. Each then bends away.
data Fork { place: (i8, i8), bearing: u16, lengths: (RunLength, RunLength), spread: Spread }

fn Fork.arm(self, length: Int, side: F64) -> List<Point> {
  start = vec2(F64(@place.0), F64(@place.1)) * 7000.0
  angle = F64(@bearing).to_radians() + side * F64(@spread) / 2000.0
  corner = start + heading(angle) * F64(length)
  [start, corner, corner + heading(angle + side * 1.5) * 500.0].map(at => nearest_point(at))
}

test "pipes from one point never pass if they overlap a meter or more from it" (
  fork: Fork,
  diameter: Diameter,
) {
  (a, b) = (fork.arm(fork.lengths.0, 1.0), fork.arm(fork.lengths.1, -1.0))
  (first, second) = (true_pipe.lay(a, 80.0), true_pipe.lay(b, 80.0))
  (out, back) = (written(a), written(a.reversed()))
  other = written(if each(false, true) { b.reversed() } else { b })
  found = faults_in("loop A: {each(out, back)}\nloop B: {other}", diameter)

  for (one, rest) in [(first, second), (second, first)] {
    for at in one.flat_map(curve => curve.spots(20.0)) + [true_pipe.spot_after(one, 1000.0)] {
      is_far = (at - spot_of(a[0])).length() >= 1000.0 - 1e-9
      if is_far and rest.any(part => part.distance_to(at) <= F64(diameter)) { expect found != [] }
    }
  }

  // If the bends are well past the meter, the first run's spot there decides.
  if min(fork.lengths.0, fork.lengths.1) < 1200 { return }
  mark = true_pipe.spot_after(first, 1000.0)
  if second[0].distance_to(mark) <= F64(diameter) + 1e-6 {
    expect found == ["{nearest_point(mark)} touching: once laid, loop A touches loop B"]
  } else {
    expect found == []
  }
}

test "runs from one manifold point may not touch a meter from it" with scenarios {
  plan = samples.settings + """
    manifold: 0,200
    room Hall: 0,-1200 5200,1200
    unheated Hall: 0,-1200 5200,1200
    loop A: 0,200 5000,200 5000,1000 0,200
    loop B: 0,200 5000,183 5000,-1000 0,200
    """

  body = """
    Pipe: 16 mm, bend radius 80 mm, loops up to 100.000 m
    Floor: reach 150 mm, patches 50 mm, drilling clearance 0 mm

    2 loops
      A  10.780 m
      B  11.233 m

    Hall: 1 fault
      No heated floor was found.
      A  1000,200  touching: once laid, loop A touches loop B

      ╔════════════════════════════════════════════════════╗
      ║~~~~~~~~~~~~~~~~~~~~~~~~~~~~~~~~~~~~~~~~~~~~~~~~~~~~║
      ║~~~~~~~~~~~~~~~~~~~~~~~~~~~~~~~~~~~~~------------++~║
      ║~~~~~~~~~~~~~~~~~~~~~~~~~-------------~~~~~~~~~~~~|~║
      ║~~~~~~~~~~~~-------------~~~~~~~~~~~~~~~~~~~~~~~~~|~║
      ║----------A--------------------------------------++~║
      ║-------------------------------------------------++~║
      ║~~~~~~~~---------~~~~~~~~~~~~~~~~~~~~~~~~~~~~~~~~~|~║
      ║~~~~~~~~~~~~~~~~---------~~~~~~~~~~~~~~~~~~~~~~~~~|~║
      ║~~~~~~~~~~~~~~~~~~~~~~~~~---------~~~~~~~~~~~~~~~~|~║
      ║~~~~~~~~~~~~~~~~~~~~~~~~~~~~~~~~~---------~~~~~~~~|~║
      ║~~~~~~~~~~~~~~~~~~~~~~~~~~~~~~~~~~~~~~~~~--------++~║
      ║~~~~~~~~~~~~~~~~~~~~~~~~~~~~~~~~~~~~~~~~~~~~~~~~~~~~║
      ╚════════════════════════════════════════════════════╝
      Bottom left is 0,-1200. A character is 100 x 200 mm.
    """

  expect_report(plan, 1, "FAILED: 1 fault", body)
}

test "runs from one manifold point pass if they're apart within a meter" with scenarios {
  plan = samples.settings + """
    manifold: 0,200
    room Hall: 0,-1200 5200,1200
    unheated Hall: 0,-1200 5200,1200
    loop A: 0,200 5000,200 5000,1000 0,200
    loop B: 0,200 5000,115 5000,-1000 0,200
    """

  body = """
    Pipe: 16 mm, bend radius 80 mm, loops up to 100.000 m
    Floor: reach 150 mm, patches 50 mm, drilling clearance 0 mm

    2 loops
      A  10.780 m
      B  11.167 m

    Hall: no faults
      No heated floor was found.

      ╔════════════════════════════════════════════════════╗
      ║~~~~~~~~~~~~~~~~~~~~~~~~~~~~~~~~~~~~~~~~~~~~~~~~~~~~║
      ║~~~~~~~~~~~~~~~~~~~~~~~~~~~~~~~~~~~~~------------++~║
      ║~~~~~~~~~~~~~~~~~~~~~~~~~-------------~~~~~~~~~~~~|~║
      ║~~~~~~~~~~~~-------------~~~~~~~~~~~~~~~~~~~~~~~~~|~║
      ║-------------------------------------------------++~║
      ║-------------------------------------------------++~║
      ║~~~~~~~~---------~~~~~~~~~~~~~~~~~~~~~~~~~~~~~~~~~|~║
      ║~~~~~~~~~~~~~~~~---------~~~~~~~~~~~~~~~~~~~~~~~~~|~║
      ║~~~~~~~~~~~~~~~~~~~~~~~~~---------~~~~~~~~~~~~~~~~|~║
      ║~~~~~~~~~~~~~~~~~~~~~~~~~~~~~~~~~---------~~~~~~~~|~║
      ║~~~~~~~~~~~~~~~~~~~~~~~~~~~~~~~~~~~~~~~~~--------++~║
      ║~~~~~~~~~~~~~~~~~~~~~~~~~~~~~~~~~~~~~~~~~~~~~~~~~~~~║
      ╚════════════════════════════════════════════════════╝
      Bottom left is 0,-1200. A character is 100 x 200 mm.
    """

  expect_report(plan, 0, "PASSED: no faults", body)
}

// ---- Which rooms tell of a stretch ----

const hall_and_study = """
  room Hall: 0,0 2000,1000
  room Study: 2100,0 9000,1000

  """

test "a hall lists runs that overlap in it, though they cross or coincide in the next room" {
  plan = "{hall_and_study}loop A: 100,500 8000,500 8000,900 100,900\n"
  expect told_in("{plan}loop B: 100,490 8500,505 8500,100 100,100")
    == ["Hall 2000,500 touching", "Study 5700,500 crossing", "Study 8000,504 crossing"]

  // These two start at the same point, so their first meter is excused.
  expect told_in("{plan}loop B: 100,500 8500,500 8500,100 100,100")
    == ["Hall 1100,500 touching", "Study 4050,500 crossing", "Study 8000,500 crossing"]
}

test "a hall lists a loop that overlaps itself there, though it turns too tightly in the next" {
  expect told_in("{hall_and_study}loop A: 100,490 8000,490 8000,500 100,500")
    == ["Hall 100,490 touching", "Study 8000,490 tight bend", "Study 8000,500 tight bend"]
}

test "a crossing tells of its stretch only in the room that lists it" {
  expect told_in("{through}loop B: 10,95 1990,105")
    == ["Hall 1000,100 crossing", "Study 1000,100 touching"]
  expect told_in("{through}loop B: 985,10 985,390")
    == ["Hall 985,100 crossing", "Study 1000,100 touching"]
  expect told_in("{through}loop B: 984,10 984,390") == ["Hall 984,100 crossing"]
  expect told_in("{hall_and_study}loop A: 10,100 4090,100\nloop B: 10,95 4090,105")
    == ["Hall 2000,100 touching", "Study 2100,100 touching", "Outside the rooms 2050,100 crossing"]
}

test "a stretch that passes between rooms gains no fault there" {
  expect told_in("{hall_and_study}loop A: 2010,100 4090,100\nloop B: 2010,95 4090,105")
    == ["Study 3050,100 crossing"]
}

test "a room that already lists a touch on the stretch gains nothing" {
  expect told_in("{through}loop B: 10,110 500,105 1990,95")
    == ["Hall 500,100 touching", "Study 1245,100 crossing"]
}

test "faults that are elsewhere, or of a third loop, don't tell of a stretch" {
  plan = "{through}loop B: 10,92 1990,102"
  touch = "Hall 1000,100 touching"
  expect told_in("{plan}\nloop C: 500,10 500,390").has(touch)
  expect told_in(
    "{two_rooms}loop A: 500,100 1800,100 1800,300 300,300 300,310\nloop B: 500,92 1700,102"
  ) == ["Hall 300,300 tight bend", touch, "Study 1460,100 crossing"]

  // The same two loops cross again in the hall, clear of the stretch.
  expect told_in("{through}loop B: 100,10 100,300 500,300 500,105 1990,95")
    == ["Hall 100,100 crossing", touch, "Study 1245,100 crossing"]
}

test "a crossing doesn't tell of another stretch of the same two legs" {
  plan = "{two_rooms}loop A: 1100,100 1900,100 1900,300\nloop B: 1100,95 1848,120"
  expect told_in(plan) == ["Study 1250,100 crossing", "Study 1854,108 touching"]
}

test "a tight bend of either run tells of the stretch that it's on" {
  // Both legs of the corner cross the straight run in the study.
  (straight, hooked) = ("10,100 1990,100", "1990,104 500,90 1500,104")
  (first, second) = each((straight, hooked), (hooked, straight))
  expect told_in("{two_rooms}loop A: {first}\nloop B: {second}")
      .filter(line => line.starts_with("Hall"))
    == ["Hall 500,90 tight bend"]
}

test "a turn that's too tight, but clear of itself, doesn't tell of a stretch further back" {
  expect told_in("{two_rooms}loop A: 1100,100 1900,100 1900,130 1100,110")
    == ["Study 1100,100 touching", "Study 1900,100 tight bend", "Study 1900,130 tight bend"]
}

test "a room that only the later run is in gains a fault if the earlier pipe reaches into it" {
  later = "loop B: 1005,100 1005,300"
  expect told_in("{two_rooms}loop A: 1000,100 1000,300\n{later}")
    == ["Hall 1000,100 touching", "Study 1005,100 touching"]
  expect told_in("{two_rooms}loop A: 993,100 993,300\n{later}")
    == ["Hall 993,100 touching", "Study 1005,100 touching"]
  expect told_in("{two_rooms}loop A: 992,100 992,300\n{later}") == ["Hall 992,100 touching"]
}

// There are so few heights that runs often cross, coincide or lie side by side. No two ends meet.
fn tangle(choices: [u8], end: Int) -> List<Point> {
  corners = List.filled_by(choices.size, at => {
    choice = Int(choices[at]) * 37 + 11 * at + end
    Point { x: [230, 95, 160, 205, 230][choice % 5] + at, y: [0, 0, 5, 12, 20, 70][choice / 5 % 6] }
  })

  starts: List<Point> = [Point { x: -end, y: corners[0].y }]
  grid.straighten(starts + corners[1..] + [Point { x: -end - 1, y: Int(choices[0]) % 3 * 9 }])
}

test "each stretch where true pipes touch is told of in every room that it runs through" (
  routes: [[u8; 4]; 2],
  walls: [u8; 3],
) {
  paths = [tangle(routes[0], 10), tangle(routes[1], 12)]
  (left, right, low) = (40 + Int(walls[0]) % 60, 140 + Int(walls[1]) % 100, Int(walls[2]) % 24 - 4)
  plan = bare_plan(
    """
      room West: 10,-40 {left},-40 {left + 9},99 10,99
      room South: {left + 20},-40 {right},{low}
      room North: {left + 20},{low} {right},99
      room East: {right},-40 300,99
      loop A: {written(paths[0])}
      loop B: {written(paths[1])}
      """,
    radius: 16,
  )

  findings = checker.check(plan)
  waypoints = [0, 1].map(index => true_touches.walk(paths[index], findings.pipes[index]))
  for (first, second) in [(0, 0), (0, 1), (1, 1)] {
    (name, other_name) = (plan.loops[first].name, plan.loops[second].name)
    steps = true_touches.compare(waypoints[first], waypoints[second], first == second)
    for stretch in steps.split_where(step => not step.is_close) {
      for room in true_touches.rooms_of(plan, stretch) {
        expect findings.faults.any(fault => {
          fault.room(plan) == room and true_touches.tells_of(fault, stretch, name, other_name)
        })
      }
    }

    // No touch is made up.
    close = steps.filter(step => step.is_close)
    for fault in findings.faults {
      if fault.problem == :touching(name, other_name) {
        expect true_touches.is_within(true_touches.diameter + 3.0, fault.at, close)
      }
    }
  }
}

test "pipes that touch all the way through a hall are listed there too" with scenarios {
  plan = samples.settings + """
    manifold: 0,100 0,600
    room Hall: 0,0 1000,800
    room Study: 1100,0 2100,800
    unheated All: 0,0 2100,800
    loop A: 0,100 2000,100 2000,300 0,300
    loop B: 0,310 1900,310 1900,600 0,600
    """

  body = """
    Pipe: 16 mm, bend radius 80 mm, loops up to 100.000 m
    Floor: reach 150 mm, patches 50 mm, drilling clearance 0 mm

    2 loops
      A  4.132 m
      B  4.022 m

    Hall: 1 fault
      No heated floor was found.
      A  1000,300  touching: once laid, loop A touches loop B

      ╔════════════════════╗
      ║~~~~~~~~~~~~~~~~~~~~║
      ║--------------------║
      ║~~~~~~~~~~~~~~~~~~~~║
      ║~~~~~~~~~~~~~~~~~~~~║
      ║-------------------A║
      ║~~~~~~~~~~~~~~~~~~~~║
      ║--------------------║
      ║~~~~~~~~~~~~~~~~~~~~║
      ╚════════════════════╝
      Bottom left is 0,0. A character is 50 x 100 mm.

    Study: 1 fault
      No heated floor was found.
      A  1820,300  touching: once laid, loop A touches loop B

      ╔════════════════════╗
      ║~~~~~~~~~~~~~~~~~~~~║
      ║--------------+~~~~~║
      ║~~~~~~~~~~~~~~+++~~~║
      ║~~~~~~~~~~~~~~~~|~~~║
      ║--------------A++~~~║
      ║~~~~~~~~~~~~~~~~+++~║
      ║----------------+++~║
      ║~~~~~~~~~~~~~~~~~~~~║
      ╚════════════════════╝
      Bottom left is 1100,0. A character is 50 x 100 mm.
    """

  expect_report(plan, 1, "FAILED: 2 faults", body)
}

test "runs that cross in one room are listed as touching in the others that they overlap in"
    with scenarios {
  plan = samples.settings + """
    manifold: 100,100 100,900
    room Hall: 0,0 1000,1000
    room Study: 1100,0 3000,1000
    room Store: 3100,0 5500,1000
    unheated All: 0,0 5500,1000
    loop A: 100,500 5000,500 5000,100 100,100
    loop B: 100,490 5100,510 5100,900 100,900
    """

  body = """
    Pipe: 16 mm, bend radius 80 mm, loops up to 100.000 m
    Floor: reach 150 mm, patches 50 mm, drilling clearance 0 mm

    2 loops
      A  10.132 m
      B  10.322 m

    Hall: 1 fault
      No heated floor was found.
      A  1000,500  touching: once laid, loop A touches loop B

      ╔════════════════════╗
      ║~~------------------║
      ║~~~~~~~~~~~~~~~~~~~~║
      ║~~~~~~~~~~~~~~~~~~~~║
      ║~~~~~~~~~~~~~~~~~~~~║
      ║~~-----------------A║
      ║~~------------------║
      ║~~~~~~~~~~~~~~~~~~~~║
      ║~~~~~~~~~~~~~~~~~~~~║
      ║~~------------------║
      ║~~~~~~~~~~~~~~~~~~~~║
      ╚════════════════════╝
      Bottom left is 0,0. A character is 50 x 100 mm.

    Study: 1 fault
      No heated floor was found.
      A  2600,500  crossing: loop A meets loop B

      ╔══════════════════════════════════════╗
      ║--------------------------------------║
      ║~~~~~~~~~~~~~~~~~~~~~~~~~~~~~~~~~~~~~~║
      ║~~~~~~~~~~~~~~~~~~~~~~~~~~~~~~~~~~~~~~║
      ║~~~~~~~~~~~~~~~~~~~~~~~~~~~~~~~~~~~~~~║
      ║------------------------------A-------║
      ║------------------------------~~~~~~~~║
      ║~~~~~~~~~~~~~~~~~~~~~~~~~~~~~~~~~~~~~~║
      ║~~~~~~~~~~~~~~~~~~~~~~~~~~~~~~~~~~~~~~║
      ║--------------------------------------║
      ║~~~~~~~~~~~~~~~~~~~~~~~~~~~~~~~~~~~~~~║
      ╚══════════════════════════════════════╝
      Bottom left is 1100,0. A character is 50 x 100 mm.

    Store: 1 fault
      No heated floor was found.
      A  3100,500  touching: once laid, loop A touches loop B

      ╔════════════════════════════════════════════════╗
      ║--------------------------------------+~~~~~~~~~║
      ║~~~~~~~~~~~~~~~~~~~~~~~~~~~~~~~~~~~~~~+++~~~~~~~║
      ║~~~~~~~~~~~~~~~~~~~~~~~~~~~~~~~~~~~~~~~~|~~~~~~~║
      ║~~~~~~~~~~~~~~~~~~~~~~~~~~~~~~~~~~~~~~~~|~~~~~~~║
      ║A-----------------------------------+-+++~~~~~~~║
      ║~~~~~~~~~~~~~~~~~~~~~~~~~~~~~~~~~~~~+++~~~~~~~~~║
      ║~~~~~~~~~~~~~~~~~~~~~~~~~~~~~~~~~~~~~~|~~~~~~~~~║
      ║~~~~~~~~~~~~~~~~~~~~~~~~~~~~~~~~~~~~~~|~~~~~~~~~║
      ║------------------------------------+++~~~~~~~~~║
      ║~~~~~~~~~~~~~~~~~~~~~~~~~~~~~~~~~~~~~~~~~~~~~~~~║
      ╚════════════════════════════════════════════════╝
      Bottom left is 3100,0. A character is 50 x 100 mm.
    """

  expect_report(plan, 1, "FAILED: 3 faults", body)
}

test "a flow and return that overlap across a hall are listed there, before a tight turn"
    with scenarios {
  plan = samples.settings + """
    manifold: 100,100 100,500
    room Hall: 0,0 2000,600
    room Study: 2100,0 5000,600
    unheated All: 0,0 5000,600
    loop A: 100,436 4100,444 4100,450 100,450
    """

  body = """
    Pipe: 16 mm, bend radius 80 mm, loops up to 100.000 m
    Floor: reach 150 mm, patches 50 mm, drilling clearance 0 mm

    1 loop
      A  8.007 m

    Hall: 1 fault
      No heated floor was found.
      A  2000,440  touching: once laid, loop A touches itself

      ╔════════════════════════════════════════╗
      ║~~~~~~~~~~~~~~~~~~~~~~~~~~~~~~~~~~~~~~~~║
      ║~~-------------------------------------A║
      ║~~~~~~~~~~~~~~~~~~~~~~~~~~~~~~~~~~~~~~~~║
      ║~~~~~~~~~~~~~~~~~~~~~~~~~~~~~~~~~~~~~~~~║
      ║~~~~~~~~~~~~~~~~~~~~~~~~~~~~~~~~~~~~~~~~║
      ║~~~~~~~~~~~~~~~~~~~~~~~~~~~~~~~~~~~~~~~~║
      ╚════════════════════════════════════════╝
      Bottom left is 0,0. A character is 50 x 100 mm.

    Study: 2 faults
      No heated floor was found.
      A  4100,444  tight bend: loop A only has room for a radius of 3 mm
      B  4100,450  tight bend: loop A only has room for a radius of 3 mm

      ╔══════════════════════════════════════════════════════════╗
      ║~~~~~~~~~~~~~~~~~~~~~~~~~~~~~~~~~~~~~~~~~~~~~~~~~~~~~~~~~~║
      ║----------------------------------------!~~~~~~~~~~~~~~~~~║
      ║~~~~~~~~~~~~~~~~~~~~~~~~~~~~~~~~~~~~~~~~~~~~~~~~~~~~~~~~~~║
      ║~~~~~~~~~~~~~~~~~~~~~~~~~~~~~~~~~~~~~~~~~~~~~~~~~~~~~~~~~~║
      ║~~~~~~~~~~~~~~~~~~~~~~~~~~~~~~~~~~~~~~~~~~~~~~~~~~~~~~~~~~║
      ║~~~~~~~~~~~~~~~~~~~~~~~~~~~~~~~~~~~~~~~~~~~~~~~~~~~~~~~~~~║
      ╚══════════════════════════════════════════════════════════╝
      Bottom left is 2100,0. A character is 50 x 100 mm.
    """

  expect_report(plan, 1, "FAILED: 3 faults", body)
}

test "a room that only the later run is in has its touch, and the other has none" with scenarios {
  plan = samples.settings + """
    manifold: 700,-100 1300,-100
    room Hall: 0,0 1000,400
    room Study: 1000,0 2000,400
    unheated All: 0,0 2000,400
    loop A: 1000,-100 1000,700 700,700 700,-100
    loop B: 1005,-100 1005,700 1300,700 1300,-100
    """

  body = """
    Pipe: 16 mm, bend radius 80 mm, loops up to 100.000 m
    Floor: reach 150 mm, patches 50 mm, drilling clearance 0 mm

    2 loops
      A  1.832 m
      B  1.827 m

    Hall: no faults
      No heated floor was found.

      ╔════════════════════╗
      ║~~~~~~~~~~~~~~|~~~~|║
      ║~~~~~~~~~~~~~~|~~~~|║
      ║~~~~~~~~~~~~~~|~~~~|║
      ║~~~~~~~~~~~~~~|~~~~|║
      ╚════════════════════╝
      Bottom left is 0,0. A character is 50 x 100 mm.

    Study: 1 fault
      No heated floor was found.
      A  1005,0  touching: once laid, loop A touches loop B

      ╔════════════════════╗
      ║|~~~~~|~~~~~~~~~~~~~║
      ║|~~~~~|~~~~~~~~~~~~~║
      ║|~~~~~|~~~~~~~~~~~~~║
      ║A~~~~~|~~~~~~~~~~~~~║
      ╚════════════════════╝
      Bottom left is 1000,0. A character is 50 x 100 mm.

    Outside the rooms: 1 fault
      -  1000,-100  touching: once laid, loop A touches loop B
    """

  expect_report(plan, 1, "FAILED: 2 faults", body)
}

test "a third loop's crossing doesn't tell of a stretch" with scenarios {
  plan = samples.settings + """
    manifold: 100,-100 600,500
    room Hall: 0,0 1000,400
    room Study: 1100,0 3000,400
    unheated All: 0,0 3000,400
    loop A: 100,200 2800,200 2800,20 100,20
    loop B: 100,190 2900,204 2900,380 100,380
    loop C: 600,100 900,100 900,300 600,300
    """

  body = """
    Pipe: 16 mm, bend radius 80 mm, loops up to 100.000 m
    Floor: reach 150 mm, patches 50 mm, drilling clearance 0 mm

    3 loops
      A  5.512 m
      B  5.708 m
      C  0.732 m

    Hall: 3 faults
      No heated floor was found.
      A  900,194   crossing: loop B meets loop C
      B  900,200   crossing: loop A meets loop C
      C  1000,200  touching: once laid, loop A touches loop B

      ╔════════════════════╗
      ║~~--------------+---║
      ║~~--------------++BC║
      ║~~--------------++A-║
      ║~~------------------║
      ╚════════════════════╝
      Bottom left is 0,0. A character is 50 x 100 mm.

    Study: 1 fault
      No heated floor was found.
      A  2100,200  crossing: loop A meets loop B

      ╔══════════════════════════════════════╗
      ║----------------------------------+++~║
      ║--------------------A-----------+-+++~║
      ║--------------------~~~~~~~~~~~~+++~~~║
      ║--------------------------------++~~~~║
      ╚══════════════════════════════════════╝
      Bottom left is 1100,0. A character is 50 x 100 mm.
    """

  expect_report(plan, 1, "FAILED: 4 faults", body)
}

import server/scenarios
import ./checker
import ./main { expect_report }
import ./reader
import ./samples { plan_of }

fn cold_patches(text: Str) -> List<Text> {
  checker.check(plan_of("manifold: -9999,-9999 9999,9999\n{text}")).faults
    .filter(fault => fault.problem is :cold(_, _))
    .map(fault => "{fault.at} {fault.problem.describe()}")
}

const strip = "room A: 0,0 1000,500\nloop A: -100,125 1100,125\n"

test "floor is warm up to the reach, and cold beyond it" {
  expect cold_patches("room A: 0,0 1000,300\nloop A: -100,125 1100,125") == []
  expect cold_patches("room A: 0,0 1000,300\nloop A: -100,124 1100,124")
    == ["25,275 cold patch: 0.050 m2, up to 151 mm from a pipe"]
  expect cold_patches(strip) == ["25,475 cold patch: 0.200 m2, up to 350 mm from a pipe"]
}

test "patches at the far edges are cut to fit the room" {
  expect cold_patches("room A: 0,0 1000,310\nloop A: -100,125 1100,125")
    == ["25,305 cold patch: 0.010 m2, up to 180 mm from a pipe"]
  expect cold_patches("room A: -20,-20 -10,-10")
    == ["-15,-15 cold patch: 0.001 m2, with no pipe in sight from here"]
}

test "cold floor on two sides of a pipe is two patches" {
  expect cold_patches("room A: 0,0 1000,1000\nloop A: 500,-100 500,1100") == [
    "25,25 cold patch: 0.350 m2, up to 475 mm from a pipe",
    "975,25 cold patch: 0.350 m2, up to 475 mm from a pipe",
  ]
}

test "unheated floor, and floor under a cabinet, isn't cold" {
  keyword = each("unheated", "cabinet")
  expect cold_patches("{strip}{keyword} Z: 0,300 1000,500") == []
  expect cold_patches("{strip}{keyword} Z: 0,300 500,500")
    == ["525,475 cold patch: 0.100 m2, up to 350 mm from a pipe"]
}

test "pipe in the next room doesn't warm this one" {
  expect cold_patches("room A: 0,0 1000,100\nroom B: 0,100 1000,200\nloop B: -100,110 1100,110")
    == ["25,25 cold patch: 0.100 m2, with no pipe in sight from here"]
}

test "a room that's drawn inside another has its own walls and floor" {
  rooms = "room Outer: 0,0 300,300\nroom Inner: 100,100 200,200\n"
  expect cold_patches("{rooms}loop A: 110,150 190,150")
    == ["25,25 cold patch: 0.080 m2, with no pipe in sight from here"]
  expect cold_patches("{rooms}loop A: 50,50 250,50 250,250 50,250 50,80")
    == ["125,125 cold patch: 0.010 m2, with no pipe in sight from here"]
}

type Step = Int where 0 <= it <= 40

test "whatever is marked unheated, the rest of a bare room is cold, and only the rest" (
  x: Step,
  y: Step,
  width: Step,
  height: Step,
) {
  low = Point { x: 25 * x, y: 25 * y }
  high = Point { x: low.x + 25 * width + 25, y: low.y + 25 * height + 25 }
  plan = plan_of("manifold: 0,0\nroom A: 0,0 1000,700\nunheated Z: {low} {high}")
  floor = measure(plan, [])[0]
  var cold_area = 0
  for index, patch in floor.patches {
    middle = Point { x: index % 20 * 50 + 25, y: index / 20 * 50 + 25 }
    is_marked = low.x <= middle.x <= high.x and low.y <= middle.y <= high.y
    expect patch.is_cold(150) == not is_marked
    if not is_marked { cold_area += 2500 }
  }

  for fault in floor.cold_faults(150) {
    expect not (low.x <= fault.at.x <= high.x and low.y <= fault.at.y <= high.y)
    if fault.problem is :cold(area, _) { cold_area -= area }
  }

  expect cold_area == 0
}

// The bend's center is 920,80. Its chords cut up to 0.1 mm inside it, and so across these corners.
test "a bend that passes just outside a room's corner doesn't warm the room" {
  (x, y) = each((932, 1), (962, 12), (974, 21), (975, 22), (999, 68))
  plan = "room A: {x - 50},{y} {x},{y + 50}\nloop A: 0,0 1000,0 1000,1000"
  expect cold_patches(plan)
    == ["{x - 25},{y + 25} cold patch: 0.003 m2, with no pipe in sight from here"]
}

test "a bend that cuts across a room's corner warms the room" {
  expect cold_patches("room A: 927,23 977,73\nloop A: 0,0 1000,0 1000,1000") == []
}

// From a spot on a wall, that wall is edge on and hides nothing.
test "a patch whose middle is on a wall isn't measured, so pipe beyond that wall can't warm it" {
  plan = plan_of("manifold: -9999,-9999 9999,9999\nroom A: 0,0 100,0 0,100\nloop A: 150,0 0,150")
  expect checker.check(plan).floors[0].patches
    == [:heated(F64.infinity()), :outside, :outside, :outside]
}

test "nor is one whose middle is on the wall of a larger room that overlaps its own" {
  rooms = "room Large: 25,-500 999,500\nroom Small: 0,0 100,50\n"
  plan = plan_of("manifold: -9999,-9999 9999,9999\n{rooms}loop A: 90,-99 90,99")
  expect checker.check(plan).floors[1].patches == [:outside, :heated(15.0)]
}

test "floor that's exactly at the reach is warm on a slope too" {
  for n in 1..=60 {
    // The pipe passes through 115,-95, which is 150 mm from the one patch's middle.
    path = "{115 - 4 * n},{-95 - 3 * n} {115 + 28 * n},{-95 + 21 * n}"
    var plan = plan_of("manifold: -9999,-9999 9999,9999\nroom A: -500,-500 550,550\nloop A: {path}")
    plan.settings.patch_size = 2000
    expect checker.check(plan).faults == []
  }
}

test "cold patches that only share a corner are separate faults" {
  plan = "room A: 0,0 100,100\nunheated U: 50,0 100,50\nunheated V: 0,50 50,100"
  expect cold_patches(plan) == [
    "25,25 cold patch: 0.003 m2, with no pipe in sight from here",
    "75,75 cold patch: 0.003 m2, with no pipe in sight from here",
  ]
}

test "a drilling zone, a sleeve or a joint doesn't excuse cold floor" {
  expect cold_patches("{strip}{each("drill", "sleeve", "joint")} Z: 0,300 1000,500")
    == cold_patches(strip)
}

test "a cabinet doesn't hide pipe" {
  plan = "room A: 0,0 1000,300\nloop A: -100,125 1100,125\ncabinet C: 0,150 1000,200"
  expect cold_patches(plan) == []
}

type Side = Int where 2 <= it <= 60

// The largest patch that a plan may state has a half diagonal of 0.71 times the reach.
test "no patch-size lets floor pass that's far beyond the reach" (reach: Side, side: Side, at: u8) {
  y = 1 + Int(at) % (side - 1)
  furthest = F64(max(y, side - y))
  for patch_size in [1, reach - 1, reach, reach + 1, 2 * reach, 5000] {
    plan = reader.read("""
      diameter: 1
      bend-radius: 1
      max-length: 1000
      reach: {reach}
      patch-size: {patch_size}
      manifold: -99,-99 99,99
      room A: 0,0 {side},{side}
      loop A: -99,{y} 99,{y}
      """) catch _ {
      expect patch_size > reach
      continue
    }

    if checker.check(plan).faults.is_empty() { expect furthest <= 1.71 * F64(reach) + 1.0 }
  }
}

// Along the cabinet's front, the floor is 199 mm from the pipe.
test "floor beside a cabinet passes if its patch's middle is under the cabinet" with scenarios {
  plan = samples.settings + """
    manifold: 100,100 100,500
    room Hall: 100,0 1900,1000
    cabinet Units: 100,574 1900,1000
    loop A: 100,100 2100,100 2100,375 100,375
    """

  body = """
    Pipe: 16 mm, bend radius 80 mm, loops up to 100.000 m
    Floor: reach 150 mm, patches 50 mm, drilling clearance 0 mm

    1 loop
      A  4.207 m

    Hall: no faults
      0.990 m2 of heated floor, with patches up to 150 mm from a pipe.

      ╔════════════════════════════════════╗
      ║====================================║
      ║====================================║
      ║====================================║
      ║====================================║
      ║====================================║
      ║....................................║
      ║------------------------------------║
      ║....................................║
      ║------------------------------------║
      ║....................................║
      ╚════════════════════════════════════╝
      Bottom left is 100,0. A character is 50 x 100 mm.
    """

  expect_report(plan, 0, "PASSED: no faults", body)
}

// The corner at 200,200 is 256 mm from the pipe's end, and the nearest measured middle is 125,125.
test "floor can pass at one and a half diagonals beyond the reach, and in a thin strip at any" {
  around = "unheated U: 150,0 200,180\nunheated V: 0,150 180,200"
  expect cold_patches("room A: 0,0 200,200\n{around}\nloop A: 19,-99 19,19") == []
  expect cold_patches("room A: 0,0 200,200\n{around}\nloop A: 18,-99 18,18").size == 1

  sides = "cabinet C: 0,200 1030,9000\ncabinet D: 1070,200 2000,9000"
  expect cold_patches("room A: 0,0 2000,9000\n{sides}\nloop A: -99,100 2099,100") == []
}

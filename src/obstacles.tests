import math { pi }
import vectors { vec2 }
import ./checker
import ./drawing { points, written }
import ./grid { Point }
import ./outline { Outline }
import ./plane { nearest_point, spot_of }
import ./samples { bare_plan, faults_in }
import ./true_pipe { Corner, Curve }
import ./walks { Sighting, Step }

const straight = "loop A: 0,0 1000,0\n"
const corner = "loop A: 0,0 1000,0 1000,1000\n"

test "pipe through a drilling zone is reported where it enters, or where it starts" {
  expect faults_in("{straight}drill Z: 400,-50 500,50") == ["400,0 drilling: loop A runs in zone Z"]
  expect faults_in("{corner}drill Z: -99,-99 2000,2000") == ["0,0 drilling: loop A runs in zone Z"]
}

test "the pipe's thickness and the clearance count, up to and including the limit" {
  expect faults_in("{straight}drill Z: 400,8 500,50") == ["400,0 drilling: loop A runs in zone Z"]
  expect faults_in("{straight}drill Z: 400,9 500,50") == []
  expect faults_in("{straight}clearance: 30\ndrill Z: 400,38 500,50")
    == ["400,0 drilling: loop A is only 30 mm from zone Z"]
  expect faults_in("{straight}clearance: 30\ndrill Z: 400,39 500,50") == []
}

test "a gap of a millimeter is still given" {
  expect faults_in("loop A: 0,0 1000,0\nclearance: 5\ndrill Z: 400,9 500,50")
    == ["400,0 drilling: loop A is only 1 mm from zone Z"]
}

test "it's the rounded corner that counts, and not the drawn one" {
  expect faults_in("{corner}drill Inside: 900,20 980,100").size == 1
  expect faults_in("{corner}drill Tip: 995,-50 1050,5") == []
}

test "each pass through a zone is its own fault" {
  expect faults_in("loop A: 0,0 1000,0 1000,200 0,200\ndrill Z: 400,-50 500,250")
    == ["400,0 drilling: loop A runs in zone Z", "500,200 drilling: loop A runs in zone Z"]
}

test "a zone near a bend is reported if the true arc comes within the margin" {
  for x in 925..1010 by 3 {
    for y in -10..75 by 3 {
      distances = List.filled_by(2001, step => {
        angle = pi / 2.0 * F64(step) / 2000.0
        across = max((920.0 + 80.0 * angle.sin() - F64(x)).abs() - 1.0, 0.0)
        up = max((80.0 - 80.0 * angle.cos() - F64(y)).abs() - 1.0, 0.0)
        across.hypot(up)
      })

      is_reported = not faults_in("{corner}drill Z: {x - 1},{y - 1} {x + 1},{y + 1}").is_empty()
      if distances.any(distance => distance <= 8.0) { expect is_reported }
      if distances.all(distance => distance > 8.21) { expect not is_reported }
    }
  }
}

test "pipe may not run under a cabinet, but may run under unheated floor" {
  expect faults_in("{straight}cabinet Sink: 400,8 500,50")
    == ["400,0 cabinet: loop A runs under Sink"]
  expect faults_in("{straight}clearance: 30\ncabinet Sink: 400,9 500,50") == []
  expect faults_in("{straight}unheated Larder: 400,-50 500,50") == []
}

test "pipe may only meet a joint where all of its width is in a sleeve" {
  plan = "{straight}joint J: 500,-500 500,500\n"
  bare: List<Text> = ["500,0 joint: loop A meets J with no sleeve"]
  expect faults_in(plan) == bare
  expect faults_in("{plan}sleeve S: 350,-9 650,9") == []
  expect faults_in("{plan}sleeve S: 350,-8 650,9") == bare
  expect faults_in("{plan}sleeve S: 350,-50 650,0\nsleeve T: 350,0 650,50") == []
  expect faults_in("{plan}sleeve S: 350,100 650,200") == bare
}

test "pipe that runs along a joint meets it" {
  expect faults_in("{straight}joint J: 200,5 800,5")
    == ["200,0 joint: loop A meets J with no sleeve"]
}

// The bend's center is 920,80, so the corner at 987,23 is 7.97 mm from the true arc. It's over 8 mm
// from the nearest chord.
test "a bend gets no benefit of the doubt" {
  expect faults_in("{corner}drill Z: 987,0 1000,23").size == 1
}

type Keyword = drill | cabinet | joint
type Diameter = Int where 1 <= it <= 25
type Clearance = Int where 0 <= it <= 20

test "an obstacle is reported if the true arc comes within its margin, and not if it's 0.2 mm clear" (
  bend: Corner,
  along: u8,
  diameter: Diameter,
  clearance: Clearance,
) {
  obstacle = each(Keyword.all)
  margin = F64(diameter) / 2.0 + if obstacle is :drill { F64(clearance) } else { 0.0 }
  arc = bend.curves()[1]
  for tip in bend.points_beside(along, each(margin, -margin)) {
    // The obstacle is a spike that points at the bend, so its tip is its nearest part.
    away = (spot_of(tip) - arc.at(arc.nearest_share(spot_of(tip)))).normalize() else continue
    base = nearest_point(spot_of(tip) + away * 6.0)
    spike = "{tip} {base} {nearest_point(spot_of(base) + vec2(-away.y, away.x) * 2.0)}"
    plan = "clearance: {clearance}\nloop A: {written(bend.points())}\n{obstacle.name} Z: {spike}"
    is_reported = not faults_in(plan, diameter, bend.radius).is_empty()
    distance = arc.distance_to(spot_of(tip))
    if distance <= margin { expect is_reported }
    if distance > margin + 0.201 { expect not is_reported }
  }
}

test "every zone, cabinet and joint is checked against every loop" {
  plan = """
    loop A: 0,0 1000,0
    loop B: 0,500 1000,500
    drill Y: 100,-50 150,50
    drill Z: 100,450 150,550
    cabinet C: 300,-50 350,50
    cabinet D: 300,450 350,550
    joint J: 500,-50 500,50
    joint K: 900,300 700,300 700,550
    """

  expect faults_in(plan) == [
    "100,0 drilling: loop A runs in zone Y",
    "300,0 cabinet: loop A runs under C",
    "500,0 joint: loop A meets J with no sleeve",
    "100,500 drilling: loop B runs in zone Z",
    "300,500 cabinet: loop B runs under D",
    "700,500 joint: loop B meets K with no sleeve",
  ]
}

test "nothing excuses pipe in a drilling zone" {
  cover = "{each("sleeve", "unheated", "room")} S: 300,-99 600,99"
  expect faults_in("{straight}drill Z: 400,-50 500,50\n{cover}")
    .has("400,0 drilling: loop A runs in zone Z")
}

test "a pass is placed where it comes nearest, and its gap is rounded down" {
  expect faults_in("{corner}clearance: 90\ndrill Z: 1060,500 1100,600")
    == ["1000,500 drilling: loop A is only 52 mm from zone Z"]
  expect faults_in("{corner}clearance: 30\ndrill Z: 1000,-50 1050,0")
    == ["977,23 drilling: loop A is only 25 mm from zone Z"]
}

test "a straight run that passes through both arms of a U has a fault at each" {
  shape = "200,-50 300,-50 300,200 700,200 700,-50 800,-50 800,300 200,300"
  expect faults_in("{straight}drill Z: {shape}")
    == ["200,0 drilling: loop A runs in zone Z", "700,0 drilling: loop A runs in zone Z"]
  expect faults_in("{straight}cabinet C: {shape}")
    == ["200,0 cabinet: loop A runs under C", "700,0 cabinet: loop A runs under C"]
}

test "a tight corner doesn't hide the second pass over a joint" {
  expect faults_in("loop A: 0,0 1000,0 0,100\njoint J: 500,-500 500,500")[1..]
    == ["500,0 joint: loop A meets J with no sleeve", "500,50 joint: loop A meets J with no sleeve"]
}

test "one pass over a joint is one fault, even beside the joint's corner" {
  expect faults_in("{straight}joint J: 500,-500 500,5 900,405")
    == ["500,0 joint: loop A meets J with no sleeve"]
  expect faults_in("{straight}joint J: 500,-500 500,-5 900,395")
    == ["505,0 joint: loop A meets J with no sleeve"]
}

// Spreads small numbers over heights from -150 to 150, at even steps to the right.
fn zigzag(heights: [u8], step: Int) -> List<Point> {
  List.filled_by(heights.size, at => Point {
    x: at * step,
    y: (Int(heights[at]) * 97 + at * at * 131) % 301 - 150,
  })
}

test "each pass of the true pipe by an obstacle is one fault, whatever their shapes" (
  pipe_heights: [u8; 4],
  obstacle_heights: [u8; 9],
) {
  obstacle = each(Keyword.all)
  path = grid.straighten(zigzag(pipe_heights, 400))
  ridge = zigzag(obstacle_heights, 150)
  below_ridge = ridge + points("1200,-900 0,-900")
  drawn = if obstacle is :joint { ridge } else { below_ridge }
  edges = List.filled_by(ridge.size - 1, at => {
    Curve.straight(Line { from: spot_of(ridge[at]), to: spot_of(ridge[at + 1]) })
  })

  shape = Outline(below_ridge)
  plan = bare_plan("clearance: 20\nloop A: {written(path)}\n{obstacle.name} Z: {written(drawn)}")
  steps = walks.walk(true_pipe.lay(path, 80.0), at => {
    if obstacle is not :joint and shape.covers(at) { return Step { at, gap: 0.0 } }
    gaps = edges.map(edge => edge.distance_to(at))
    Step { at, gap: gaps.min_by(gap => gap) else panic("a ridge has edges") }
  })

  found = checker.check(plan).faults.map(fault => Sighting { at: fault.at })
  walks.expect_one_fault_per_pass(steps, found, if obstacle is :drill { 28.0 } else { 8.0 })
}

// The straight run ends 10.01 mm from the joint, which is clear of it, but in doubt for a bend.
test "a pass that ends just before a bend is one fault" {
  expect faults_in("loop A: 230,140 480,110 520,70\njoint J: 70,130 510,120", 20, 20)
    == ["370,123 joint: loop A meets J with no sleeve"]
}

type Count = Int where 1 <= it <= 5

// Each loop crosses every joint, and the first few do so in a sleeve.
fn faults_at_joints(loops: Count, joints: Count, sleeves: Count) -> Int {
  // The work of cutting out the sleeves mustn't grow with the loops. Each leaves one more part.
  tested claim Outline.cut_out_of.calls.size <= joints * sleeves * (sleeves + 1) / 2

  lines = List.filled_by(loops, n => "loop L{n}: 0,{100 * n} 1000,{100 * n}")
    + List.filled_by(joints, n => "joint J{n}: {100 * n + 50},-99 {100 * n + 50},999")
    + List.filled_by(sleeves, n => "sleeve S{n}: 0,{100 * n - 20} 1000,{100 * n + 20}")
  faults_in(lines.join("\n")).size
}

test "sleeves are cut out of each joint once, however many loops there are" (
  loops: Count,
  joints: Count,
  sleeves: Count,
) {
  expect faults_at_joints(loops, joints, sleeves) == joints * max(loops - sleeves, 0)
}

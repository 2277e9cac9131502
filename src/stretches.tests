// Walks along pipes that may cross, coincide and turn too tightly, to see which rooms they touch
// in.
import ./checker
import ./drawing { written }
import ./faults { Fault }
import ./grid { Point }
import ./pipe { Pipe }
import ./plan { Plan }
import ./plane { Spot, spot_of }
import ./samples { bare_plan }
import ./true_pipe

const diameter = 16.0
const step_length = 2.0

// `after` says how much pipe comes before the spot.
data Step { at: Spot, after: F64 }

// A corner that's too tight is left sharp, so the true pipe is laid from each of those to the next.
fn walk(path: [Point], pipe: Pipe) -> List<Step> {
  var steps = List<Step>(), start = 0, after = 0.0
  for end in 1..path.size {
    if end + 1 < path.size and not pipe.tight_bends.any(bend => bend.at == path[end]) { continue }
    for curve in true_pipe.lay(path[start..end + 1], diameter) {
      spots = curve.spots(step_length)
      for index, at in spots {
        steps.push(Step { at, after: after + curve.length() * F64(index) / F64(spots.size - 1) })
      }

      after += curve.length()
    }

    start = end
  }

  steps
}

// A step of the earlier run, and the steps of the later one that are near it.
data Beside { at: Spot, touched: List<Spot>, is_close: Bool }

// The slack is for the steps, and for how finely a loop is measured along itself.
fn compare(earlier: [Step], later: [Step], is_same_loop: Bool) -> List<Beside> {
  earlier.map(step => {
    var found = Beside { at: step.at, touched: [], is_close: false }
    for other in later {
      along = if is_same_loop { other.after - step.after } else { F64.infinity() }
      gap = (other.at - step.at).length()
      if gap <= diameter and along > 2.0 * diameter + 2.5 { found.touched.push(other.at) }
      if gap <= diameter + 2.5 and along > 2.0 * diameter - 2.5 { found.is_close = true }
    }

    found
  })
}

// Returns the room that the spot is plainly inside.
fn room_with(plan: Plan, at: Spot) -> Size? {
  room = try plan.room_at(at)
  is_clear = plan.rooms.all(area => area.outline.edges.all(edge => edge.distance_to(at) > 0.3))
  if is_clear { room } else { none }
}

// Returns the rooms that the earlier run touches in, and those where the later one lies in it.
fn rooms_of(plan: Plan, stretch: [Beside]) -> Set<Size> {
  var rooms = Set<Size>()
  for step in stretch {
    if step.touched.is_empty() { continue }
    if room_with(plan, step.at) is some(room) { _ = rooms.add(room) }
    for other in step.touched {
      room = room_with(plan, other) else continue
      if room_with(plan, (step.at + other) / 2.0) == room { _ = rooms.add(room) }
    }
  }

  rooms
}

fn is_within(distance: F64, place: Point, stretch: [Beside]) -> Bool {
  stretch.any(step => (step.at - spot_of(place)).length() <= distance)
}

// A crossing is on the drawn lines, which may be far from the pipe at a rounded corner.
fn tells_of(fault: Fault, stretch: [Beside], first: Str, second: Str) -> Bool {
  match fault.problem {
    :crossing(a, b) => a == first and b == second
    :touching(a, b) => a == first and b == second and is_within(diameter + 3.0, fault.at, stretch)
    :tight_bend(name, _) =>
      (name == first or name == second) and is_within(3.0 * diameter, fault.at, stretch)
    else => false
  }
}

// There are so few heights that runs often cross, coincide or lie side by side. No two ends meet.
fn tangle(choices: [u8], end: Int) -> List<Point> {
  corners = List.filled_by(choices.size, at => {
    choice = Int(choices[at]) * 37 + 11 * at + end
    Point { x: [230, 95, 160, 205, 230][choice % 5] + at, y: [0, 0, 5, 12, 20, 70][choice / 5 % 6] }
  })

  starts: List<Point> = [Point { x: -end, y: corners[0].y }]
  grid.straighten(starts + corners[1..] + [Point { x: -end - 1, y: Int(choices[0]) % 3 * 9 }])
}

test "each stretch where true pipes touch is told of in every room that it runs through" (
  routes: [[u8; 4]; 2],
  walls: [u8; 3],
) {
  paths = [tangle(routes[0], 10), tangle(routes[1], 12)]
  (left, right, low) = (40 + Int(walls[0]) % 60, 140 + Int(walls[1]) % 100, Int(walls[2]) % 24 - 4)
  plan = bare_plan(
    """
      room West: 10,-40 {left},-40 {left + 9},99 10,99
      room South: {left + 20},-40 {right},{low}
      room North: {left + 20},{low} {right},99
      room East: {right},-40 300,99
      loop A: {written(paths[0])}
      loop B: {written(paths[1])}
      """,
    radius: 16,
  )

  findings = checker.check(plan)
  walks = [0, 1].map(index => walk(paths[index], findings.pipes[index]))
  for (first, second) in [(0, 0), (0, 1), (1, 1)] {
    (name, other_name) = (plan.loops[first].name, plan.loops[second].name)
    steps = compare(walks[first], walks[second], first == second)
    for stretch in steps.split_where(step => not step.is_close) {
      for room in rooms_of(plan, stretch) {
        expect findings.faults.any(fault => {
          fault.room(plan) == room and tells_of(fault, stretch, name, other_name)
        })
      }
    }

    // No touch is made up.
    close = steps.filter(step => step.is_close)
    for fault in findings.faults {
      if fault.problem == :touching(name, other_name) {
        expect is_within(diameter + 3.0, fault.at, close)
      }
    }
  }
}

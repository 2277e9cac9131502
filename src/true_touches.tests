// A slow model of touches. It walks along pipes that may cross, coincide and turn too tightly, to
// see which rooms they touch in.
import ./faults { Fault }
import ./grid { Point }
import ./pipe { Pipe }
import ./plan { Plan }
import ./plane { Spot, spot_of }
import ./true_pipe

pub const diameter = 16.0
const step_length = 2.0

// `after` says how much pipe comes before the spot.
pub data Waypoint { at: Spot, after: F64 }

// A corner that's too tight is left sharp, so the true pipe is laid from each of those to the next.
pub fn walk(path: [Point], pipe: Pipe) -> List<Waypoint> {
  var steps = List<Waypoint>(), start = 0, after = 0.0
  for end in 1..path.size {
    if end + 1 < path.size and not pipe.tight_bends.any(bend => bend.at == path[end]) { continue }
    for curve in true_pipe.lay(path[start..end + 1], diameter) {
      spots = curve.spots(step_length)
      for index, at in spots {
        steps.push(Waypoint {
          at,
          after: after + curve.length() * F64(index) / F64(spots.size - 1),
        })
      }

      after += curve.length()
    }

    start = end
  }

  steps
}

// A step of the earlier run, and the steps of the later one that are near it.
pub data Beside { at: Spot, touched: List<Spot>, is_close: Bool }

// The slack is for the steps, and for how finely a loop is measured along itself.
pub fn compare(earlier: [Waypoint], later: [Waypoint], is_same_loop: Bool) -> List<Beside> {
  earlier.map(step => {
    var found = Beside { at: step.at, touched: [], is_close: false }
    for other in later {
      along = if is_same_loop { other.after - step.after } else { F64.infinity() }
      gap = (other.at - step.at).length()
      if gap <= diameter and along > 2.0 * diameter + 2.5 { found.touched.push(other.at) }
      if gap <= diameter + 2.5 and along > 2.0 * diameter - 2.5 { found.is_close = true }
    }

    found
  })
}

// Returns the room that the spot is plainly inside.
fn room_with(plan: Plan, at: Spot) -> Size? {
  room = try plan.room_including_walls(at)
  is_clear = plan.rooms.all(area => area.outline.edges.all(edge => edge.distance_to(at) > 0.3))
  if is_clear { room } else { none }
}

// Returns the rooms that the earlier run touches in, and those where the later one lies in it.
pub fn rooms_of(plan: Plan, stretch: [Beside]) -> Set<Size> {
  var rooms = Set<Size>()
  for step in stretch {
    if step.touched.is_empty() { continue }
    if room_with(plan, step.at) is some(room) { _ = rooms.add(room) }
    for other in step.touched {
      room = room_with(plan, other) else continue
      if room_with(plan, (step.at + other) / 2.0) == room { _ = rooms.add(room) }
    }
  }

  rooms
}

pub fn is_within(distance: F64, place: Point, stretch: [Beside]) -> Bool {
  stretch.any(step => (step.at - spot_of(place)).length() <= distance)
}

// A crossing is on the drawn lines, which may be far from the pipe at a rounded corner.
pub fn tells_of(fault: Fault, stretch: [Beside], first: Str, second: Str) -> Bool {
  match fault.problem {
    :crossing(a, b) => a == first and b == second
    :touching(a, b) => a == first and b == second and is_within(diameter + 3.0, fault.at, stretch)
    :tight_bend(name, _) =>
      (name == first or name == second) and is_within(3.0 * diameter, fault.at, stretch)
    else => false
  }
}

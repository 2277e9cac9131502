// The kinds of fault, and how each is worded.
import ./grid { Point }
import ./plan { Plan }
import ./plane { spot_of }

// `for_room` is set if the fault was placed for one room. It's then listed there, even if its point
// is on a wall that another room shares.
pub data Fault { at: Point, problem: Problem, for_room: Size? = none }

// Returns the position of the room that the fault is listed under.
pub fn Fault.room(self, plan: Plan) -> Size? {
  @for_room else plan.room_including_walls(spot_of(@at))
}

pub spec fn has_fault_in(room: Size, listed: [Fault], plan: Plan) -> Bool {
  any fault in listed { fault.room(plan) == room }
}

pub spec fn has_all(listed: [Fault], wanted: [Fault]) -> Bool {
  every fault in wanted {
    any each in listed { identical(each, fault) }
  }
}

pub proof fn joining_keeps_rooms(first: [Fault], second: [Fault], plan: Plan) {
  claim every room: Size {
    has_fault_in(room, first + second, plan)
      == (has_fault_in(room, first, plan) or has_fault_in(room, second, plan))
  }
}

// Loops and zones are given by their names, and lengths are in millimeters.
pub type Problem =
  | crossing(first: Text, second: Text)
  | touching(first: Text, second: Text)
  | tight_bend(name: Text, radius: F64)
  | too_long(name: Text, length: F64)
  | drilling(name: Text, zone: Text, gap: F64)  // the gap is from the pipe's outside
  | under_cabinet(name: Text, cabinet: Text)
  | over_joint(name: Text, joint: Text)
  | near_wall(name: Text, gap: F64)  // the gap is from the pipe's outside
  | cold(area: Int, distance: F64)   // in square millimeters, and at the worst patch

pub fn Problem.describe(self) -> Text {
  match self {
    :crossing(first, second) => "crossing: loop {first} meets {other_loop(first, second)}"
    :touching(first, second) =>
      "touching: once laid, loop {first} touches {other_loop(first, second)}"
    :tight_bend(name, radius) => {
      "tight bend: loop {name} only has room for a radius of {round_down(radius)} mm"
    }
    :too_long(name, length) =>
      "too long: loop {name} is {meters(length)}, and passes the limit here"
    :drilling(name, zone, gap) if round_down(gap) < 1.0 =>
      "drilling: loop {name} runs in zone {zone}"
    :drilling(name, zone, gap) =>
      "drilling: loop {name} is only {round_down(gap)} mm from zone {zone}"
    :under_cabinet(name, cabinet) => "cabinet: loop {name} runs under {cabinet}"
    :over_joint(name, joint) => "joint: loop {name} meets {joint} with no sleeve"
    :near_wall(name, gap) if round_down(gap) < 1.0 =>
      "wall: loop {name} hits a wall or leaves the floor"
    :near_wall(name, gap) => "wall: loop {name} is only {round_down(gap)} mm from a wall"
    :cold(area, distance) if distance.is_finite() =>
      "cold patch: {square_meters(area)}, up to {round_up(distance)} mm from a pipe"
    :cold(area, _) => "cold patch: {square_meters(area)}, with no pipe in sight from here"
  }
}

fn other_loop(first: Str, second: Str) -> Text {
  if first == second { "itself" } else { "loop {second}" }
}

// Figures are rounded toward the worse side, so that a fault's never seems to be within its limit.
fn round_down(length: F64) -> F64 { (length + plane.tolerance).floor() }
pub fn round_up(length: F64) -> F64 { (length - plane.tolerance).ceil() }

pub fn meters(length: F64) -> Text { "{(round_up(length) / 1000.0).to_fixed(3)} m" }

pub fn square_meters(area: Int) -> Text { "{(F64(area.ceil_div(1000)) / 1000.0).to_fixed(3)} m2" }

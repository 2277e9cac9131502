// Judges where faults are listed, against a walk along the true pipe a millimeter at a time. The
// slack is for those steps, the doubt on a bend, and rounding each fault's place.
import ./grid { Point }
import ./plane { Spot, spot_of }
import ./true_pipe { Curve }

// A spot of pipe, its gap from something, and the room that it's plainly inside.
pub data Step { at: Spot, gap: F64, room: Size? = none }

// A fault's place, and the room that lists it.
pub data Sighting { at: Point, room: Size? = none }

pub fn walk(pipe: [Curve], step_at: fn(Spot) -> Step) -> List<Step> {
  pipe.flat_map(curve => curve.spots(1.0)).map(step_at)
}

// Each unbroken part of the pipe that's within the margin has a fault, and there's none elsewhere.
// Each room that a part runs through has one where it's nearest there, and none has two for one
// part. The pipe mustn't cross itself.
pub fn expect_one_fault_per_pass(steps: [Step], found: [Sighting], margin: F64) {
  for pass in steps.split_where(step => step.gap > margin + 1.5) {
    within = pass.filter(step => step.gap <= margin)
    if not within.is_empty() { expect found.any(fault => is_on(fault.at, pass)) }
    for room in Set.of(within.filter_map(step => step.room)) {
      least = within.filter(step => step.room == room).min_by(step => step.gap)
        else panic("the pass runs through the room")
      nearest = pass.filter(step => step.gap <= least.gap + 1.5)
      expect found.any(fault => fault.room == room and is_on(fault.at, nearest))
    }
  }

  for pass in steps.split_where(step => step.gap > margin - 3.0) {
    rooms = found.filter(fault => is_on(fault.at, pass)).map(fault => fault.room)
    expect Set.of(rooms).size == rooms.size
  }

  expect found.all(fault => is_on_a_pass(fault.at, steps, margin))
}

pub fn is_on_a_pass(place: Point, steps: [Step], margin: F64) -> Bool {
  is_on(place, steps.filter(step => step.gap <= margin + 1.5))
}

fn is_on(place: Point, steps: [Step]) -> Bool {
  steps.any(step => (step.at - spot_of(place)).length() <= 1.4)
}

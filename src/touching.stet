// Finds where pipes touch, which they do in more places than their drawn lines meet, because a pipe
// has a thickness and a rounded corner cuts inside the drawn one.
import ./contacts { Contact }
import ./crossings { Crossing, Leg }
import ./faults { Fault, Problem }
import ./grid { Point }
import ./line_tree { LineTree }
import ./outline { Outline }
import ./passes { Encounter }
import ./pipe { Piece, Pipe, max_bulge }
import ./plan { Plan }
import ./plane { Spot, spot_of, tolerance }

// Runs to the same point of the manifold may touch while they're less than this far from it.
const excused_length = 1000.0

// Beside a tight bend, a loop is measured along itself in this many steps to two diameters.
const steps_beside_bend = 16

// A piece of any loop. `leg` is a position among the legs of all the loops.
type Placed { piece: Piece, path: Size, leg: Size }

// Two pieces that touch.
type Touch {
  earlier: Placed,
  later: Placed,
  span: Contact,              // the part of the earlier piece that touches the later
  found: List<Encounter>,     // along the earlier piece
  other_faults: List<Point>,  // where the crossings and tight bends on it are listed
  has_other_cause: Bool,      // its legs cross, or it doubles back through a tight bend
}

pub fn find(plan: Plan, pipes: [Pipe], legs: [Leg], crossed: [Crossing]) -> List<Fault> {
  claim every fault in result { fault.problem is :touching(_, _) }

  all = place(plan, pipes)
  tree = LineTree(all.map(placed => placed.piece.line))
  crossed_at = Map.of(crossed, crossing => ((crossing.first, crossing.second), crossing.at))
  furthest = F64(plan.settings.diameter) + 2.0 * max_bulge + tolerance

  // One loop's touches are kept at a time, since a loop that's drawn on another has thousands.
  var found = List<Fault>()
  for pieces in all.chunks_by(placed => placed.path) {
    var touches = pieces.flat_map(earlier => {
      tree.near(earlier.piece.line.bounds(), furthest)
        .filter_map(other => touch_of(plan, pipes, legs, earlier, all[other]))
    })

    mark_crossings(edit touches, crossed_at)

    // Faults at one spot are printed in the order found, and touches with no other cause lead.
    touches.sort_by(touch => touch.has_other_cause)
    for other, pair in touches.group_by(touch => touch.later.path) {
      problem = Problem.touching(plan.loops[pieces[0].path].name, plan.loops[other].name)
      found.append(pair_faults(plan, legs, pair, problem))
    }
  }

  found
}

fn place(plan: Plan, pipes: [Pipe]) -> List<Placed> {
  var all = List<Placed>(), legs_before = 0
  for path, pipe in pipes {
    for piece in pipe.pieces {
      all.push(Placed { piece, path, leg: legs_before + piece.leg })
    }

    legs_before += plan.loops[path].points.size - 1
  }

  all
}

// It's none if the pieces are the other way around, so that each pair is only measured once.
fn touch_of(plan: Plan, pipes: [Pipe], legs: [Leg], earlier: Placed, later: Placed) -> Touch? {
  diameter = F64(plan.settings.diameter)
  (a, b) = (earlier.piece, later.piece)
  if (later.path, b.start) <= (earlier.path, a.start) { return none }

  // A pipe is always near itself a little further on. Its radius is at least its diameter, so
  // within two diameters it has moved clear, unless a corner was left sharp.
  follows_closely = earlier.path == later.path and b.start - a.start - a.length <= 2.0 * diameter
  if follows_closely
      and pipes[later.path].tight_bends_within(a.length_to(1.0), b.start).is_empty() {
    return none
  }

  limit = limit_for(plan, a, b)
  piece = try unexcused_part(earlier, later, legs, excused_length)
  pairs: List<(Piece, Piece)> = if follows_closely {
    parts_apart(piece, b, 2.0 * diameter)
  } else {
    [(piece, b)]
  }

  found = pairs.filter_map(((part, other)) => passes.near_line(plan, part, other.line, limit))

  // Two pieces can only touch in one unbroken part, whatever gaps the steps leave in it.
  span = try contacts.spanning(found.flat_map(encounter => encounter.contacts))

  other_faults =
    tight_ends(pipes[earlier.path], a, b, limit) + tight_ends(pipes[later.path], b, a, limit)
  Touch { earlier, later, span, found, other_faults, has_other_cause: follows_closely }
}

// A bend gets no benefit of the doubt.
fn limit_for(plan: Plan, a: Piece, b: Piece) -> F64 {
  F64(plan.settings.diameter) + a.bulge + b.bulge + tolerance
}

// Returns parts of two pieces of one loop, in pairs that are more than this length apart along it.
// There's a pair for each way to share out, in steps, what has to be cut from their nearer ends.
fn parts_apart(earlier: Piece, later: Piece, length: F64) -> List<(Piece, Piece)> {
  cut = max(length - (later.start - earlier.length_to(1.0)), 0.0) + 2.0 * tolerance
  var pairs = List<(Piece, Piece)>()
  for step in 0..=steps_beside_bend {
    from_earlier = cut * F64(step) / F64(steps_beside_bend)
    (end, start) = (1.0 - from_earlier / earlier.length, (cut - from_earlier) / later.length)
    if end >= 0.0 and start <= 1.0 { pairs.push((earlier.part(0.0, end), later.part(start, 1.0))) }
  }

  pairs
}

// Returns the tight bends at the piece's ends that are within the limit of the other piece.
fn tight_ends(pipe: Pipe, piece: Piece, other: Piece, limit: F64) -> List<Point> {
  pipe.tight_bends_within(piece.start, piece.length_to(1.0))
    .map(bend => bend.at)
    .filter(at => other.line.distance_to(spot_of(at)) <= limit)
}

// Two legs can touch in several places, and their crossing is on the touch that's nearest to it.
fn mark_crossings(edit touches: List<Touch>, crossed_at: Map<(Size, Size), Point>) {
  by_legs = List
    .filled_by(touches.size, index => index)
    .group_by(index => (touches[index].earlier.leg, touches[index].later.leg))
  for legs, of_legs in by_legs {
    crossing = crossed_at.get(legs) else continue
    for index in of_legs { touches[index].has_other_cause = true }

    nearest = of_legs.min_by(index => touches[index].distance_to(spot_of(crossing)))
      else panic("no group is empty")
    touches[nearest].other_faults.push(crossing)
  }
}

fn Touch.distance_to(self, spot: Spot) -> F64 {
  @earlier.piece.line.distance_to(spot) + @later.piece.line.distance_to(spot)
}

// Takes all the touches of one pair of loops, and follows each unbroken stretch along the earlier.
fn pair_faults(plan: Plan, legs: [Leg], touches: [Touch], problem: Problem) -> List<Fault> {
  claim every fault in result { identical(fault.problem, problem) }

  spans = contacts.join(touches.map(touch => touch.span))
  stretches = touches.group_by(touch => passes.pass_of(touch.span.from, spans))
  var all = List<Fault>()
  for index in 0..spans.size {
    all.append(stretch_faults(plan, legs, stretches.get(index) else [], problem))
  }

  all
}

// A touch with no other cause is always listed. Then each room that the stretch runs through gets
// one fault, unless it already lists a crossing, a touch or a tight bend on the stretch.
fn stretch_faults(plan: Plan, legs: [Leg], stretch: [Touch], problem: Problem) -> List<Fault> {
  claim every fault in result { identical(fault.problem, problem) }

  own = stretch.filter(touch => not touch.has_other_cause)
  var listed =
    passes.list(plan, own.flat_map(touch => touch.found), :nearest_and_rooms, _ => problem)
  var told_rooms = Set.of(listed.map(each => each.room(plan)))
  for touch in stretch {
    told_rooms.extend(touch.other_faults.map(at => plan.room_including_walls(spot_of(at))))
  }

  for each in passes.list_in_rooms(stretch.flat_map(touch => touch.found), _ => problem) {
    if told_rooms.add(each.room(plan)) { listed.push(each) }
  }

  // The earlier run may be on a room's wall or just beyond it, and overlap the later one inside.
  reached = rooms_reached(plan, stretch).filter(room => not told_rooms.has(room))
  if reached.is_empty() { return listed }
  on_later =
    passes.list_in_rooms(stretch.filter_map(touch => touch.along_later(plan, legs)), _ => problem)
  listed + on_later.filter(each => each.room(plan) is some(room) and reached.has(room))
}

// Returns the rooms whose outlines the earlier pipe reaches into, somewhere on the stretch.
fn rooms_reached(plan: Plan, stretch: [Touch]) -> List<Size> {
  radius = F64(plan.settings.diameter) / 2.0
  var bounds = stretch[0].earlier.piece.line.bounds()
  for touch in stretch { bounds = bounds.join(touch.earlier.piece.line.bounds()) }

  var reached = List<Size>()
  for index, room in plan.rooms {
    if bounds.distance_to(room.outline.bounds) > radius { continue }
    if stretch.any(touch => touch.reaches_into(room.outline, radius)) { reached.push(index) }
  }

  reached
}

// The later run is excused for a diameter more, since that much is near the earlier one's meter.
fn Touch.along_later(self, plan: Plan, legs: [Leg]) -> Encounter? {
  a = try unexcused_part(@earlier, @later, legs, excused_length)
  b = try unexcused_part(@later, @earlier, legs, excused_length + F64(plan.settings.diameter))
  passes.near_line(plan, b, a.line, limit_for(plan, a, b))
}

// Whether the earlier pipe's side is inside the outline, somewhere on the touch.
fn Touch.reaches_into(self, outline: Outline, radius: F64) -> Bool {
  contacts.with_outline(@earlier.piece, outline, radius - tolerance)
    .any(part => part.from <= @span.to and @span.from <= part.to)
}

// Runs that are drawn to the same point of the manifold have to close in on each other. Returns the
// part of one piece that's at least this length from such a point, which may be just one spot.
fn unexcused_part(placed: Placed, other: Placed, legs: [Leg], length: F64) -> Piece? {
  piece = placed.piece
  (ends, other_ends) = (loop_ends(placed, legs), loop_ends(other, legs))
  common = ends.first_where(end => other_ends.has(end)) else return piece
  if piece.length < length - tolerance { return none }

  excused = min(length / piece.length, 1.0)
  if common == piece.line.from { piece.part(excused, 1.0) } else { piece.part(0.0, 1.0 - excused) }
}

fn loop_ends(placed: Placed, legs: [Leg]) -> List<Spot> {
  leg = legs[placed.leg]
  var ends = List<Spot>()
  if placed.piece.bulge > 0.0 { return ends }
  if leg.is_first { ends.push(spot_of(leg.segment.from)) }
  if leg.is_last { ends.push(spot_of(leg.segment.to)) }
  ends
}

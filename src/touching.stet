// Lists where pipes touch, which they do in more places than their drawn lines meet, because a pipe
// has a thickness and a rounded corner cuts inside the drawn one.
import ./contacts
import ./crossings { Crossing, Leg }
import ./faults { Fault, Problem }
import ./grid { Point }
import ./line_tree { LineTree }
import ./passes
import ./pipe { Pipe, max_bulge }
import ./plan { Plan }
import ./plane { spot_of, tolerance }
import ./touch { Touch }

pub fn find(plan: Plan, pipes: [Pipe], legs: [Leg], crossed: [Crossing]) -> List<Fault> {
  claim every fault in result { fault.problem is :touching(_, _) }

  all = touch.all_pieces(plan, pipes)
  tree = LineTree(all.map(each => each.piece.line))
  crossed_at = Map.of(crossed, crossing => ((crossing.first, crossing.second), crossing.at))
  furthest = F64(plan.settings.diameter) + 2.0 * max_bulge + tolerance

  // One loop's touches are kept at a time, since a loop that's drawn on another has thousands.
  var found = List<Fault>()
  for pieces in all.chunks_by(each => each.path) {
    var touches = pieces.flat_map(earlier => {
      tree.near(earlier.piece.line.bounds(), furthest)
        .filter_map(other => touch.between(plan, pipes, legs, crossed_at, earlier, all[other]))
    })

    // Faults at one spot are printed in the order found, and touches with no other cause lead.
    touches.sort_by(each => each.has_other_cause())
    for other, pair in touches.group_by(each => each.later.path) {
      problem = Problem.touching(plan.loops[pieces[0].path].name, plan.loops[other].name)
      found.append(pair_faults(plan, legs, pair, problem))
    }
  }

  found
}

// Takes all the touches of one pair of loops, and follows each unbroken stretch along the earlier.
fn pair_faults(plan: Plan, legs: [Leg], touches: [Touch], problem: Problem) -> List<Fault> {
  claim every fault in result { identical(fault.problem, problem) }

  spans = contacts.join(touches.map(each => each.span))
  touches_on = touches.group_by(each => passes.pass_of(each.span.from, spans))
  crossings_on = crossings_among(touches).group_by(each => passes.pass_of(each.span_from, spans))
  var all = List<Fault>()
  for index in 0..spans.size {
    stretch = Stretch {
      touches: touches_on.get(index) else [],
      crossings: crossings_on.get(index) else [],
    }

    all.append(stretch.faults(plan, legs, problem))
  }

  all
}

// A crossing, and where the span of the touch that it's on begins.
type TouchCrossing { at: Point, span_from: F64 }

// Two legs can touch in several places, and their crossing is on the touch that's nearest to it.
fn crossings_among(touches: [Touch]) -> List<TouchCrossing> {
  by_legs = List
    .filled_by(touches.size, index => index)
    .group_by(index => (touches[index].earlier.leg, touches[index].later.leg))
  by_legs.filter_map((_, of_legs) => {
    at = try touches[of_legs[0]].crossing
    nearest = of_legs.min_by(index => touches[index].distance_to(spot_of(at)))
      else panic("no group is empty")
    TouchCrossing { at, span_from: touches[nearest].span.from }
  })
}

// An unbroken length of one loop that touches another loop, or a later part of itself.
type Stretch { touches: [Touch], crossings: [TouchCrossing] }

// A touch with no other cause is always listed. Each room that the stretch reaches into gains one
// fault, unless it already tells of the stretch by such a touch, a crossing or a tight bend.
fn Stretch.faults(self, plan: Plan, legs: [Leg], problem: Problem) -> List<Fault> {
  claim every fault in result { identical(fault.problem, problem) }

  found = @touches.filter(each => not each.has_other_cause()).flat_map(each => each.found)
  own = passes.list(plan, found, :nearest_and_rooms, _ => problem)
  told = Set.of(own.map(fault => fault.room(plan)) + @rooms_of_causes(plan))
  own + @gained_faults(plan, legs, @rooms_reached(plan, told), problem)
}

// Returns the rooms that list the stretch's crossings and tight bends.
fn Stretch.rooms_of_causes(self, plan: Plan) -> List<Size?> {
  causes = @crossings.map(each => each.at) + @touches.flat_map(each => each.tight_bends)
  causes.map(at => plan.room_including_walls(spot_of(at)))
}

// Returns the rooms whose outlines the earlier pipe's side reaches into, apart from those skipped.
fn Stretch.rooms_reached(self, plan: Plan, skipped: Set<Size?>) -> List<Size> {
  radius = plan.settings.half_diameter()
  var bounds = @touches[0].earlier.piece.line.bounds()
  for each in @touches { bounds = bounds.join(each.earlier.piece.line.bounds()) }

  var reached = List<Size>()
  for index, room in plan.rooms {
    if bounds.distance_to(room.outline.bounds) > radius or skipped.has(index) { continue }
    if @touches.any(each => each.reaches_into(room.outline, radius)) { reached.push(index) }
  }

  reached
}

// A room's fault is on the earlier run. If that's on the room's wall or just beyond it, the fault
// is on the later run, and if neither is in the room, there's none.
fn Stretch.gained_faults(
  self,
  plan: Plan,
  legs: [Leg],
  rooms: [Size],
  problem: Problem,
) -> List<Fault> {
  claim every fault in result { identical(fault.problem, problem) }

  if rooms.is_empty() { return [] }
  var choices = passes.list_in_rooms(@touches.flat_map(each => each.found), _ => problem)

  // The later run is seldom needed, and takes as long to measure as the earlier one did.
  if not rooms.all(room => choices.any(fault => fault.for_room == room)) {
    on_later = @touches.filter_map(each => each.along_later(plan, legs))
    choices.append(passes.list_in_rooms(on_later, _ => problem))
  }

  rooms.filter_map(room => choices.first_where(fault => fault.for_room == room))
}

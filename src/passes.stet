// Places the faults for each pass of a pipe by something: one where it comes nearest, and one in
// each other room that it runs through.
import ./contacts { Contact }
import ./faults { Fault, Problem, has_fault_in }
import ./nearest { NearSpot }
import ./outline { Outline }
import ./pipe { Piece }
import ./plan { Plan }
import ./plane { Approach, Line, nearest_point, tolerance }

// What's too near, of one piece of pipe and one line, one outline or the walls.
pub type Encounter { pub readonly contacts: List<Contact>, visits: List<Visit> }
  claim not @contacts.is_empty()

// A spot at which a room's fault could be placed.
type Visit { room: Size, spot: NearSpot }

pub spec fn Encounter.is_in(self, room: Size) -> Bool {
  any visit in @visits { visit.room == room }
}

// Takes the parts of the piece that are too near to something. `measure` gives the spots where a
// part that passes no wall is too near to it.
pub fn Encounter.new(
  plan: Plan,
  piece: Piece,
  take found: List<Contact>,
  measure: fn(Line) -> List<Approach>,
) -> Encounter {
  require not found.is_empty()

  Encounter { contacts: found, visits: visits_of(plan, piece, measure) }
}

pub fn near_line(plan: Plan, piece: Piece, other: Line, limit: F64) -> Encounter? {
  claim (result is none) == (piece.line.approach(other).distance > limit)

  contact = try contacts.with_line(piece, other, limit)
  Encounter(plan, piece, [contact], part => {
    if too_near(plan, part, other, limit) is some(approach) { [approach] } else { [] }
  })
}

pub inline fn near_outline(plan: Plan, piece: Piece, outline: Outline, limit: F64) -> Encounter? {
  claim (result is none)
    == (piece.line.bounds().distance_to(outline.bounds) > limit
      or (not outline.covers(piece.line.from)
        and every edge in outline.edges { piece.line.approach(edge).distance > limit }))

  found = contacts.with_outline(piece, outline, limit)
  if found.is_empty() { return none }
  Encounter(plan, piece, found, part => {
    var near = outline.edges.filter_map(edge => too_near(plan, part, edge, limit))
    if outline.covers(part.from) { near.push(Approach { at: part.from, distance: 0.0 }) }
    near
  })
}

// Cuts the piece at the walls, and measures each part of it by itself.
fn visits_of(plan: Plan, piece: Piece, measure: fn(Line) -> List<Approach>) -> List<Visit> {
  plan.cut_at_walls(piece.line).flat_map(part => {
    near = measure(part)
    if near.is_empty() { return [] }
    room = plan.room_of_part(part) else return []
    near.map(approach => Visit { room, spot: NearSpot(piece, approach) })
  })
}

// Returns where a part that passes no wall first comes nearest to the line. It's none if the part
// is clear, or if what's within the limit only reaches a wall and goes no further.
pub fn too_near(plan: Plan, part: Line, other: Line, limit: F64) -> Approach? {
  near = nearest.candidates(part, other).filter(approach => approach.distance <= limit)

  // The limit includes the tolerance, so a spot that only ties with the margin is just within it.
  goes_in = near.any(approach => {
    approach.distance < limit - 2.0 * tolerance
      or plan.room_excluding_walls(approach.at) is not none
  })

  if goes_in { nearest.first_of(near) } else { none }
}

// Whether a pass is always listed where it comes nearest, or only if it runs through no room.
pub type Listing = nearest_and_rooms | rooms_or_nearest

// Takes all of one pipe's encounters with one thing, and returns the faults in the pipe's order.
// `problem_at` words a fault by the distance from the center line at its place.
pub fn list(
  plan: Plan,
  found: [Encounter],
  listing: Listing,
  problem_at: fn(F64) -> Problem,
) -> List<Fault> {
  claim result.is_empty() == found.is_empty()
  claim every fault in result { is_worded_by(fault, problem_at) }

  // No room that an encounter is in goes without a fault.
  claim every room: Size {
    if (any encounter in found { encounter.is_in(room) }) { has_fault_in(room, result, plan) }
  }

  passes = contacts.join(found.flat_map(encounter => encounter.contacts))
  visits = found.flat_map(encounter => encounter.visits)
  by_pass = visits.group_by(visit => pass_of(visit.spot.after, passes))

  var all = List<Fault>()
  for index, pass in passes {
    invariant every visit in visits {
      if pass_of(visit.spot.after, passes) < index { has_fault_in(visit.room, all, plan) }
    }

    all.append(pass_faults(plan, pass, by_pass.get(index) else [], listing, problem_at))
  }

  all
}

// Takes the encounters of one pass, and returns just the fault for each room that it runs through.
pub fn list_in_rooms(found: [Encounter], problem_at: fn(F64) -> Problem) -> List<Fault> {
  room_faults(found.flat_map(encounter => encounter.visits), problem_at)
}

// Returns the position of the last pass that starts at or before this much of the pipe.
pub fn pass_of(after: F64, passes: [Contact]) -> Int {
  passes[1..].partition_point(pass => pass.from <= after)
}

fn pass_faults(
  plan: Plan,
  pass: Contact,
  visits: [Visit],
  listing: Listing,
  problem_at: fn(F64) -> Problem,
) -> List<Fault> {
  claim not result.is_empty()
  claim every fault in result { is_worded_by(fault, problem_at) }
  claim every visit in visits { has_fault_in(visit.room, result, plan) }

  first = fault_at(pass.nearest.approach, none, problem_at)
  in_rooms = room_faults(visits, problem_at)
  match listing {
    :nearest_and_rooms => {
      home = first.room(plan)
      var all: List<Fault> = [first]
      all.append(in_rooms.filter(fault => fault.for_room != home))
      all
    }
    :rooms_or_nearest => if in_rooms.is_empty() { [first] } else { in_rooms }
  }
}

// Places a fault where a pass first comes nearest within each room that it runs through.
fn room_faults(visits: [Visit], problem_at: fn(F64) -> Problem) -> List<Fault> {
  claim every fault in result { is_worded_by(fault, problem_at) }
  claim every visit in visits {
    any fault in result { fault.for_room == visit.room }
  }

  by_room = visits.group_by(visit => visit.room)
  var all = List<Fault>()
  for room, in_room in by_room {
    in_order = in_room.sorted_by(visit => visit.spot.after).map(visit => visit.spot.approach)
    all.push(fault_at(nearest.first_of(in_order), room, problem_at))
  }

  all
}

fn fault_at(place: Approach, for_room: Size?, problem_at: fn(F64) -> Problem) -> Fault {
  claim is_worded_by(result, problem_at) and result.for_room == for_room

  Fault { at: nearest_point(place.at), problem: problem_at(place.distance), for_room }
}

spec fn is_worded_by(fault: Fault, problem_at: fn(F64) -> Problem) -> Bool {
  any distance: F64 { identical(fault.problem, problem_at(distance)) }
}

// Finds pipe that runs where it mustn't: in a drilling zone, under a cabinet or over a joint.
import ./faults { Fault, has_all, has_fault_in }
import ./passes { Encounter, Place }
import ./pipe { Piece, Pipe }
import ./plan { Area, Margin, Plan, Route }
import ./plane { Line, tolerance }

pub fn drilling_faults(plan: Plan, name: Str, pipe: Pipe) -> List<Fault> {
  claim every fault in result { fault.problem is :drilling(_, _, _) }
  claim result.is_empty() == clears_drilling_zones(pipe, plan)

  claim every room: Size {
    if nears_drilling_zone_in(room, pipe, plan) { has_fault_in(room, result, plan) }
  }

  // Each zone that the pipe doesn't clear is named.
  claim every zone in plan.drilling_zones {
    clears(pipe, zone, drilling_margin(plan)) or any fault in result { names(fault, name, zone) }
  }

  found = plan.drilling_zones.flat_map(zone => zone_faults(plan, name, pipe, zone))
  prove every zone in plan.drilling_zones { has_all(found, zone_faults(plan, name, pipe, zone)) }
  found
}

fn zone_faults(plan: Plan, name: Str, pipe: Pipe, zone: Area) -> List<Fault> {
  claim every fault in result { names(fault, name, zone) }
  claim result.is_empty() == clears(pipe, zone, drilling_margin(plan))
  claim every room: Size {
    if nears_area_in(room, pipe, zone, drilling_margin(plan), plan) {
      has_fault_in(room, result, plan)
    }
  }

  // This follows from the first claim, and gives the caller's proof a fault to point to.
  claim result.is_empty()
    or (names(result[0], name, zone) and any fault in result { names(fault, name, zone) })

  area_places(plan, pipe, zone, plan.settings.zone_margin()).map(place => {
    place.fault(:drilling(name, zone.name, place.nearest.distance - plan.settings.half_diameter()))
  })
}

spec fn names(fault: Fault, name: Str, zone: Area) -> Bool {
  fault.problem is :drilling(told_loop, told_zone, _)
    and told_loop == name
    and told_zone == zone.name
}

pub fn cabinet_faults(plan: Plan, name: Str, pipe: Pipe) -> List<Fault> {
  claim every fault in result { fault.problem is :under_cabinet(_, _) }
  claim result.is_empty() == clears_cabinets(pipe, plan)
  claim every room: Size {
    if nears_cabinet_in(room, pipe, plan) { has_fault_in(room, result, plan) }
  }

  found = plan.cabinets.flat_map(cabinet => faults_under(plan, name, pipe, cabinet))
  prove every cabinet in plan.cabinets { has_all(found, faults_under(plan, name, pipe, cabinet)) }
  found
}

fn faults_under(plan: Plan, name: Str, pipe: Pipe, cabinet: Area) -> List<Fault> {
  claim every room: Size {
    if nears_area_in(room, pipe, cabinet, F64(plan.settings.diameter) / 2.0, plan) {
      has_fault_in(room, result, plan)
    }
  }

  area_places(plan, pipe, cabinet, plan.settings.half_diameter())
    .map(place => place.fault(:under_cabinet(name, cabinet.name)))
}

// The parts of a joint that no sleeve covers.
pub data BareJoint { name: Text, parts: List<Line> }

// This tries every sleeve on every joint, so do it once for all the loops.
pub fn bare_joints(plan: Plan) -> List<BareJoint> {
  claim are_bare_joints_of(result, plan)

  plan.joints.map(joint => BareJoint {
    name: joint.name,
    parts: unsleeved_parts(joint, plan.sleeves),
  })
}

pub spec fn are_bare_joints_of(joints: [BareJoint], plan: Plan) -> Bool {
  joints.size == plan.joints.size and every index, joint in plan.joints {
    identical(joints[index].parts, unsleeved_parts(joint, plan.sleeves))
  }
}

pub fn joint_faults(plan: Plan, name: Str, pipe: Pipe, joints: [BareJoint]) -> List<Fault> {
  proved require are_bare_joints_of(joints, plan)
  claim every fault in result { fault.problem is :over_joint(_, _) }
  claim result.is_empty() == clears_joints(pipe, plan)
  claim every room: Size {
    if nears_joint_in(room, pipe, plan) { has_fault_in(room, result, plan) }
  }

  found = joints.flat_map(joint => faults_over(plan, name, pipe, joint))
  prove every joint in joints { has_all(found, faults_over(plan, name, pipe, joint)) }
  found
}

fn faults_over(plan: Plan, name: Str, pipe: Pipe, joint: BareJoint) -> List<Fault> {
  claim every room: Size {
    if nears_part_in(room, pipe, joint.parts, plan) { has_fault_in(room, result, plan) }
  }

  line_places(plan, pipe, joint.parts, plan.settings.half_diameter())
    .map(place => place.fault(:over_joint(name, joint.name)))
}

// No piece could be within the clearance of a zone, wherever in its bulge the pipe lies.
pub spec fn clears_drilling_zones(pipe: Pipe, plan: Plan) -> Bool {
  every zone in plan.drilling_zones { clears(pipe, zone, drilling_margin(plan)) }
}

pub spec fn clears_zone(pipe: Pipe, zone: Area, plan: Plan) -> Bool {
  clears(pipe, zone, drilling_margin(plan))
}

spec fn drilling_margin(plan: Plan) -> F64 {
  F64(plan.settings.diameter) / 2.0 + F64(plan.settings.clearance)
}

pub spec fn clears_cabinets(pipe: Pipe, plan: Plan) -> Bool {
  every cabinet in plan.cabinets { clears(pipe, cabinet, F64(plan.settings.diameter) / 2.0) }
}

pub spec fn clears_joints(pipe: Pipe, plan: Plan) -> Bool {
  every joint in plan.joints {
    every part in unsleeved_parts(joint, plan.sleeves) {
      clears_line(pipe, part, F64(plan.settings.diameter) / 2.0)
    }
  }
}

spec fn clears(pipe: Pipe, area: Area, margin: F64) -> Bool {
  every piece in pipe.pieces {
    limit = margin + piece.bulge + tolerance
    piece.line.bounds().distance_to(area.outline.bounds) > limit
      or (not area.outline.covers(piece.line.from)
        and every edge in area.outline.edges { piece.line.approach(edge).distance > limit })
  }
}

spec fn clears_line(pipe: Pipe, line: Line, margin: F64) -> Bool {
  every piece in pipe.pieces {
    limit = margin + piece.bulge + tolerance
    piece.line.bounds().distance_to(line.bounds()) > limit
      or piece.line.approach(line).distance > limit
  }
}

// Some piece of the pipe was measured as too near to an obstacle, inside this room.
pub spec fn nears_obstacle_in(room: Size, pipe: Pipe, plan: Plan) -> Bool {
  nears_drilling_zone_in(room, pipe, plan)
    or nears_cabinet_in(room, pipe, plan)
    or nears_joint_in(room, pipe, plan)
}

spec fn nears_drilling_zone_in(room: Size, pipe: Pipe, plan: Plan) -> Bool {
  any zone in plan.drilling_zones { nears_area_in(room, pipe, zone, drilling_margin(plan), plan) }
}

spec fn nears_cabinet_in(room: Size, pipe: Pipe, plan: Plan) -> Bool {
  any cabinet in plan.cabinets {
    nears_area_in(room, pipe, cabinet, F64(plan.settings.diameter) / 2.0, plan)
  }
}

spec fn nears_joint_in(room: Size, pipe: Pipe, plan: Plan) -> Bool {
  any joint in plan.joints {
    nears_part_in(room, pipe, unsleeved_parts(joint, plan.sleeves), plan)
  }
}

spec fn nears_part_in(room: Size, pipe: Pipe, parts: [Line], plan: Plan) -> Bool {
  any part in parts {
    nears_line_in(room, pipe, part, F64(plan.settings.diameter) / 2.0, plan)
  }
}

spec fn nears_area_in(room: Size, pipe: Pipe, area: Area, margin: F64, plan: Plan) -> Bool {
  any piece in pipe.pieces {
    limit = margin + piece.bulge + tolerance
    not (piece.line.bounds().distance_to(area.outline.bounds) > limit)
      and passes.near_outline(plan, piece, area.outline, limit) is some(found)
      and found.is_in(room)
  }
}

spec fn nears_line_in(room: Size, pipe: Pipe, line: Line, margin: F64, plan: Plan) -> Bool {
  any piece in pipe.pieces {
    limit = margin + piece.bulge + tolerance
    not (piece.line.bounds().distance_to(line.bounds()) > limit)
      and passes.near_line(plan, piece, line, limit) is some(found)
      and found.is_in(room)
  }
}

fn unsleeved_parts(joint: Route, sleeves: [Area]) -> List<Line> {
  var parts = joint.lines()
  for sleeve in sleeves {
    parts = parts.flat_map(part => sleeve.outline.cut_out_of(part))
  }

  parts
}

// Returns where to list each unbroken part of the pipe that's within the margin.
fn area_places(plan: Plan, pipe: Pipe, area: Area, margin: F64) -> List<Place> {
  claim result.is_empty() == clears(pipe, area, margin)
  claim every room: Size {
    if nears_area_in(room, pipe, area, margin, plan) { passes.has_room(result, plan, room) }
  }

  found = pipe.pieces.filter_map(piece => {
    passes.near_outline(plan, piece, area.outline, piece.with_doubt(margin))
  })

  passes.places(plan, found)
}

fn line_places(plan: Plan, pipe: Pipe, lines: [Line], margin: F64) -> List<Place> {
  claim result.is_empty() == every line in lines { clears_line(pipe, line, margin) }
  claim every room: Size {
    if (any line in lines { nears_line_in(room, pipe, line, margin, plan) }) {
      passes.has_room(result, plan, room)
    }
  }

  passes.places(plan, lines.flat_map(line => line_encounters(plan, pipe, line, margin)))
}

fn line_encounters(plan: Plan, pipe: Pipe, line: Line, margin: F64) -> List<Encounter> {
  claim result.is_empty() == clears_line(pipe, line, margin)
  claim every room: Size {
    if nears_line_in(room, pipe, line, margin, plan) {
      any found in result { found.is_in(room) }
    }
  }

  pipe.pieces.filter_map(piece => {
    limit = piece.with_doubt(margin)
    if piece.line.bounds().distance_to(line.bounds()) > limit { return none }
    passes.near_line(plan, piece, line, limit)
  })
}

// Finds pipe that runs where it mustn't: in a drilling zone, under a cabinet or over a joint.
import ./faults { Fault }
import ./passes { Encounter, Place }
import ./pipe { Piece, Pipe }
import ./plan { Area, Plan, Route }
import ./plane { Line, tolerance }

pub fn drilling_faults(plan: Plan, name: Str, pipe: Pipe) -> List<Fault> {
  claim every fault in result { fault.problem is :drilling(_, _, _) }
  claim result.is_empty() == clears_drilling_zones(pipe, plan)

  // Each zone that the pipe doesn't clear is named.
  claim every zone in plan.drilling_zones {
    clears(pipe, zone, drilling_margin(plan)) or any fault in result { names(fault, name, zone) }
  }

  plan.drilling_zones.flat_map(zone => zone_faults(plan, name, pipe, zone))
}

fn zone_faults(plan: Plan, name: Str, pipe: Pipe, zone: Area) -> List<Fault> {
  claim every fault in result { names(fault, name, zone) }
  claim result.is_empty() == clears(pipe, zone, drilling_margin(plan))

  // This follows from the first claim, and gives the caller's proof a fault to point to.
  claim result.is_empty() or any fault in result { names(fault, name, zone) }

  area_places(plan, pipe, zone, half_diameter(plan) + F64(plan.settings.clearance)).map(place => {
    place.fault(:drilling(name, zone.name, place.nearest.distance - half_diameter(plan)))
  })
}

spec fn names(fault: Fault, name: Str, zone: Area) -> Bool {
  fault.problem is :drilling(told_loop, told_zone, _)
    and told_loop == name
    and told_zone == zone.name
}

pub fn cabinet_faults(plan: Plan, name: Str, pipe: Pipe) -> List<Fault> {
  claim every fault in result { fault.problem is :under_cabinet(_, _) }
  claim result.is_empty() == clears_cabinets(pipe, plan)

  plan.cabinets.flat_map(cabinet => {
    area_places(plan, pipe, cabinet, half_diameter(plan))
      .map(place => place.fault(:under_cabinet(name, cabinet.name)))
  })
}

pub fn joint_faults(plan: Plan, name: Str, pipe: Pipe) -> List<Fault> {
  claim every fault in result { fault.problem is :over_joint(_, _) }
  claim result.is_empty() == clears_joints(pipe, plan)

  plan.joints.flat_map(joint => {
    line_places(plan, pipe, unsleeved_parts(joint, plan.sleeves), half_diameter(plan))
      .map(place => place.fault(:over_joint(name, joint.name)))
  })
}

// No piece could be within the clearance of a zone, wherever in its bulge the pipe lies.
pub spec fn clears_drilling_zones(pipe: Pipe, plan: Plan) -> Bool {
  every zone in plan.drilling_zones { clears(pipe, zone, drilling_margin(plan)) }
}

spec fn drilling_margin(plan: Plan) -> F64 {
  F64(plan.settings.diameter) / 2.0 + F64(plan.settings.clearance)
}

pub spec fn clears_cabinets(pipe: Pipe, plan: Plan) -> Bool {
  every cabinet in plan.cabinets { clears(pipe, cabinet, F64(plan.settings.diameter) / 2.0) }
}

pub spec fn clears_joints(pipe: Pipe, plan: Plan) -> Bool {
  every joint in plan.joints {
    every part in unsleeved_parts(joint, plan.sleeves) {
      clears_line(pipe, part, F64(plan.settings.diameter) / 2.0)
    }
  }
}

spec fn clears(pipe: Pipe, area: Area, margin: F64) -> Bool {
  every piece in pipe.pieces {
    limit = margin + piece.bulge + tolerance
    piece.line.bounds().distance_to(area.outline.bounds) > limit
      or (not area.outline.covers(piece.line.from)
        and every edge in area.outline.edges { piece.line.approach(edge).distance > limit })
  }
}

spec fn clears_line(pipe: Pipe, line: Line, margin: F64) -> Bool {
  every piece in pipe.pieces {
    limit = margin + piece.bulge + tolerance
    piece.line.bounds().distance_to(line.bounds()) > limit
      or piece.line.approach(line).distance > limit
  }
}

fn half_diameter(plan: Plan) -> F64 { F64(plan.settings.diameter) / 2.0 }

fn unsleeved_parts(joint: Route, sleeves: [Area]) -> List<Line> {
  var parts = joint.lines()
  for sleeve in sleeves {
    parts = parts.flat_map(part => sleeve.outline.cut_out_of(part))
  }

  parts
}

// Returns where to list each unbroken part of the pipe that's within the margin.
fn area_places(plan: Plan, pipe: Pipe, area: Area, margin: F64) -> List<Place> {
  claim result.is_empty() == clears(pipe, area, margin)

  found = pipe.pieces.filter_map(piece => {
    limit = limit_for(piece, margin)
    if piece.line.bounds().distance_to(area.outline.bounds) > limit { return none }
    passes.near_outline(plan, piece, area.outline, limit)
  })

  passes.places(plan, found)
}

fn line_places(plan: Plan, pipe: Pipe, lines: [Line], margin: F64) -> List<Place> {
  claim result.is_empty() == every line in lines { clears_line(pipe, line, margin) }

  passes.places(plan, lines.flat_map(line => line_encounters(plan, pipe, line, margin)))
}

fn line_encounters(plan: Plan, pipe: Pipe, line: Line, margin: F64) -> List<Encounter> {
  claim result.is_empty() == clears_line(pipe, line, margin)

  pipe.pieces.filter_map(piece => {
    limit = limit_for(piece, margin)
    if piece.line.bounds().distance_to(line.bounds()) > limit { return none }
    passes.near_line(plan, piece, line, limit)
  })
}

// A bend gets no benefit of the doubt: it counts as being as near as it could be.
fn limit_for(piece: Piece, margin: F64) -> F64 { margin + piece.bulge + tolerance }

// Finds pipe that runs where it mustn't: in a drilling zone, under a cabinet or over a joint.
import ./faults { Fault }
import ./pipe { Pipe }
import ./plan { Area, Plan, Route }
import ./plane { Approach, Bounds, Line, nearest_point, tolerance }

pub fn drilling_faults(plan: Plan, name: Str, pipe: Pipe) -> List<Fault> {
  claim every fault in result { fault.problem is :drilling(_, _, _) }
  claim result.is_empty() == clears_drilling_zones(pipe, plan)

  margin = half_diameter(plan) + F64(plan.settings.clearance)
  plan.drilling_zones.flat_map(zone => area_passes(pipe, zone, margin).map(pass => {
    gap = pass.distance - half_diameter(plan)
    Fault { at: nearest_point(pass.at), problem: :drilling(name, zone.name, gap) }
  }))
}

pub fn cabinet_faults(plan: Plan, name: Str, pipe: Pipe) -> List<Fault> {
  claim every fault in result { fault.problem is :under_cabinet(_, _) }

  plan.cabinets.flat_map(cabinet => area_passes(pipe, cabinet, half_diameter(plan)).map(pass => {
    Fault { at: nearest_point(pass.at), problem: :under_cabinet(name, cabinet.name) }
  }))
}

pub fn joint_faults(plan: Plan, name: Str, pipe: Pipe) -> List<Fault> {
  claim every fault in result { fault.problem is :over_joint(_, _) }

  plan.joints.flat_map(joint => unsleeved_parts(joint, plan.sleeves).flat_map(part => {
    passes(pipe, part.bounds(), half_diameter(plan), line => line.approach(part)).map(pass => {
      Fault { at: nearest_point(pass.at), problem: :over_joint(name, joint.name) }
    })
  }))
}

// No piece could be within the clearance of a zone, wherever in its bulge the pipe lies.
pub spec fn clears_drilling_zones(pipe: Pipe, plan: Plan) -> Bool {
  margin = F64(plan.settings.diameter) / 2.0 + F64(plan.settings.clearance)
  every zone in plan.drilling_zones { clears(pipe, zone, margin) }
}

spec fn clears(pipe: Pipe, area: Area, margin: F64) -> Bool {
  every piece in pipe.pieces {
    limit = margin + piece.bulge + tolerance
    piece.line.bounds().distance_to(area.outline.bounds) > limit
      or area.outline.approach(piece.line).distance > limit
  }
}

fn half_diameter(plan: Plan) -> F64 { F64(plan.settings.diameter) / 2.0 }

fn unsleeved_parts(joint: Route, sleeves: [Area]) -> List<Line> {
  var parts = joint.lines()
  for sleeve in sleeves {
    parts = parts.flat_map(part => sleeve.outline.cut_out_of(part))
  }

  parts
}

fn area_passes(pipe: Pipe, area: Area, margin: F64) -> List<Approach> {
  claim result.is_empty() == clears(pipe, area, margin)

  passes(pipe, area.outline.bounds, margin, line => area.outline.approach(line))
}

// Returns the nearest approach of each unbroken run of pieces that come within the margin of an
// obstacle. A bend gets no benefit of the doubt: it counts as being as near as it could be.
fn passes(
  pipe: Pipe,
  bounds: Bounds,
  margin: F64,
  approach: fn(Line) -> Approach,
) -> List<Approach> {
  claim result.is_empty() == every piece in pipe.pieces {
    reach = margin + piece.bulge + tolerance
    piece.line.bounds().distance_to(bounds) > reach or approach(piece.line).distance > reach
  }

  var found = List<Approach>(), run_end: Int? = none
  for index, piece in pipe.pieces {
    invariant found.is_empty() == every done in pipe.pieces[..index] {
      reach = margin + done.bulge + tolerance
      done.line.bounds().distance_to(bounds) > reach or approach(done.line).distance > reach
    }

    limit = margin + piece.bulge + tolerance
    if piece.line.bounds().distance_to(bounds) > limit { continue }
    nearest = approach(piece.line)
    if nearest.distance > limit { continue }

    if run_end == index and edit found.last() is some(run) {
      if nearest.distance < run.distance - tolerance { run = nearest }
    } else {
      found.push(nearest)
    }

    run_end = index + 1
  }

  found
}

// Finds pipe that runs where it mustn't: in a drilling zone, under a cabinet or over a joint.
import ./faults { Fault, Problem, has_all, has_fault_in }
import ./passes { Encounter }
import ./pipe { Pipe }
import ./plan { Area, Plan, Route }
import ./plane { Line, tolerance }

// A joint's lines are the parts of it that no sleeve covers.
pub type Obstacle = zone(Area) | cabinet(Area) | joint(name: Text, lines: List<Line>)

// A loop's faults are listed in this order. It tries every sleeve on every joint, so call it once
// for all the loops.
pub fn all_in(plan: Plan) -> List<Obstacle> {
  claim are_obstacles_of(result, plan)

  plan.drilling_zones.map(zone => Obstacle.zone(zone))
    + plan.cabinets.map(cabinet => Obstacle.cabinet(cabinet))
    + plan.joints.map(joint => Obstacle.joint(joint.name, unsleeved_parts(joint, plan.sleeves)))
}

fn unsleeved_parts(joint: Route, sleeves: [Area]) -> List<Line> {
  var parts = joint.lines()
  for sleeve in sleeves {
    parts = parts.flat_map(part => sleeve.outline.cut_out_of(part))
  }

  parts
}

// Returns the faults of the loop that has this name and pipe.
pub fn find(plan: Plan, name: Str, pipe: Pipe, all: [Obstacle]) -> List<Fault> {
  proved require are_obstacles_of(all, plan)
  claim every fault in result {
    fault.problem is :drilling(_, _, _) | :under_cabinet(_, _) | :over_joint(_, _)
  }

  claim result.is_empty()
    == (clears_drilling_zones(pipe, plan)
      and clears_cabinets(pipe, plan)
      and clears_joints(pipe, plan))

  claim every room: Size {
    if nears_obstacle_in(room, pipe, plan) { has_fault_in(room, result, plan) }
  }

  // Each zone that the pipe doesn't clear is named.
  claim every zone in plan.drilling_zones {
    clears_zone(pipe, zone, plan) or any fault in result { names(fault, name, :zone(zone)) }
  }

  proof none_is_missed(all, pipe, plan)
  found = all.flat_map(obstacle => obstacle.faults_of(plan, name, pipe))
  prove every obstacle in all { has_all(found, obstacle.faults_of(plan, name, pipe)) }
  prove every obstacle in all {
    every room: Size {
      if nears_in(room, pipe, obstacle, plan) { has_fault_in(room, found, plan) }
    }
  }

  prove every obstacle in all {
    clears_obstacle(pipe, obstacle, plan) or any fault in found { names(fault, name, obstacle) }
  }

  found
}

fn Obstacle.faults_of(self, plan: Plan, name: Str, pipe: Pipe) -> List<Fault> {
  claim every fault in result { names(fault, name, self) }
  claim result.is_empty() == clears_obstacle(pipe, self, plan)
  claim every room: Size {
    if nears_in(room, pipe, self, plan) { has_fault_in(room, result, plan) }
  }

  // This follows from the first claim, and gives the caller's proof a fault to point to.
  claim result.is_empty()
    or (names(result[0], name, self) and any fault in result { names(fault, name, self) })

  half_diameter = plan.settings.half_diameter()
  found = match self {
    :zone(zone) => area_encounters(plan, pipe, zone, plan.settings.zone_margin())
    :cabinet(cabinet) => area_encounters(plan, pipe, cabinet, half_diameter)
    :joint(_, lines) => lines.flat_map(line => line_encounters(plan, pipe, line, half_diameter))
  }

  passes.list(plan, found, :nearest_and_rooms, distance => @problem(name, distance - half_diameter))
}

// The gap is from the pipe's outside.
fn Obstacle.problem(self, name: Str, gap: F64) -> Problem {
  match self {
    :zone(zone) => :drilling(name, zone.name, gap)
    :cabinet(cabinet) => :under_cabinet(name, cabinet.name)
    :joint(joint, _) => :over_joint(name, joint)
  }
}

fn area_encounters(plan: Plan, pipe: Pipe, area: Area, margin: F64) -> List<Encounter> {
  claim result.is_empty() == clears(pipe, area, margin)
  claim every room: Size {
    if nears_area_in(room, pipe, area, margin, plan) {
      any found in result { found.is_in(room) }
    }
  }

  pipe.pieces.filter_map(piece => {
    passes.near_outline(plan, piece, area.outline, piece.with_doubt(margin))
  })
}

fn line_encounters(plan: Plan, pipe: Pipe, line: Line, margin: F64) -> List<Encounter> {
  claim result.is_empty() == clears_line(pipe, line, margin)
  claim every room: Size {
    if nears_line_in(room, pipe, line, margin, plan) {
      any found in result { found.is_in(room) }
    }
  }

  pipe.pieces.filter_map(piece => {
    limit = piece.with_doubt(margin)
    if piece.line.bounds().distance_to(line.bounds()) > limit { return none }
    passes.near_line(plan, piece, line, limit)
  })
}

// ---- What the claims mean. These spell out each limit again, so that a slip above fails. ----

// The list has each of the plan's zones, cabinets and joints, and nothing else.
pub spec fn are_obstacles_of(all: [Obstacle], plan: Plan) -> Bool {
  (every zone in plan.drilling_zones {
    any each in all { identical(each, :zone(zone)) }
  })
    and (every cabinet in plan.cabinets {
      any each in all { identical(each, :cabinet(cabinet)) }
    })
    and (every joint in plan.joints {
      any each in all { is_bare_joint(each, joint, plan) }
    })
    and every each in all {
      match each {
        :zone(area) => any zone in plan.drilling_zones { identical(area, zone) }
        :cabinet(area) => any cabinet in plan.cabinets { identical(area, cabinet) }
        :joint(_, _) => any joint in plan.joints { is_bare_joint(each, joint, plan) }
      }
    }
}

proof fn none_is_missed(all: [Obstacle], pipe: Pipe, plan: Plan) {
  require are_obstacles_of(all, plan)
  claim every room: Size {
    if nears_obstacle_in(room, pipe, plan) {
      any obstacle in all { nears_in(room, pipe, obstacle, plan) }
    }
  }

  prove every room: Size {
    if nears_drilling_zone_in(room, pipe, plan) {
      any obstacle in all { nears_in(room, pipe, obstacle, plan) }
    }
  }

  prove every room: Size {
    if nears_cabinet_in(room, pipe, plan) {
      any obstacle in all { nears_in(room, pipe, obstacle, plan) }
    }
  }

  prove every room: Size {
    if nears_joint_in(room, pipe, plan) {
      any obstacle in all { nears_in(room, pipe, obstacle, plan) }
    }
  }
}

spec fn is_bare_joint(obstacle: Obstacle, joint: Route, plan: Plan) -> Bool {
  obstacle is :joint(_, lines) and identical(lines, unsleeved_parts(joint, plan.sleeves))
}

// The fault is of the obstacle's kind, and names it and the loop.
spec fn names(fault: Fault, name: Str, obstacle: Obstacle) -> Bool {
  match obstacle {
    :zone(zone) =>
      fault.problem is :drilling(told_loop, told, _) and told_loop == name and told == zone.name
    :cabinet(cabinet) => fault.problem is :under_cabinet(told_loop, told)
      and told_loop == name
      and told == cabinet.name
    :joint(joint, _) =>
      fault.problem is :over_joint(told_loop, told) and told_loop == name and told == joint
  }
}

spec fn clears_obstacle(pipe: Pipe, obstacle: Obstacle, plan: Plan) -> Bool {
  radius = F64(plan.settings.diameter) / 2.0
  match obstacle {
    :zone(zone) => clears_zone(pipe, zone, plan)
    :cabinet(cabinet) => clears(pipe, cabinet, radius)
    :joint(_, lines) => every line in lines { clears_line(pipe, line, radius) }
  }
}

spec fn nears_in(room: Size, pipe: Pipe, obstacle: Obstacle, plan: Plan) -> Bool {
  match obstacle {
    :zone(zone) => nears_area_in(room, pipe, zone, drilling_margin(plan), plan)
    :cabinet(cabinet) => nears_area_in(room, pipe, cabinet, F64(plan.settings.diameter) / 2.0, plan)
    :joint(_, lines) => nears_part_in(room, pipe, lines, plan)
  }
}

// No piece could be within the clearance of a zone, wherever in its bulge the pipe lies.
pub spec fn clears_drilling_zones(pipe: Pipe, plan: Plan) -> Bool {
  every zone in plan.drilling_zones { clears(pipe, zone, drilling_margin(plan)) }
}

pub spec fn clears_zone(pipe: Pipe, zone: Area, plan: Plan) -> Bool {
  clears(pipe, zone, drilling_margin(plan))
}

spec fn drilling_margin(plan: Plan) -> F64 {
  F64(plan.settings.diameter) / 2.0 + F64(plan.settings.clearance)
}

pub spec fn clears_cabinets(pipe: Pipe, plan: Plan) -> Bool {
  every cabinet in plan.cabinets { clears(pipe, cabinet, F64(plan.settings.diameter) / 2.0) }
}

pub spec fn clears_joints(pipe: Pipe, plan: Plan) -> Bool {
  every joint in plan.joints {
    every part in unsleeved_parts(joint, plan.sleeves) {
      clears_line(pipe, part, F64(plan.settings.diameter) / 2.0)
    }
  }
}

spec fn clears(pipe: Pipe, area: Area, margin: F64) -> Bool {
  every piece in pipe.pieces {
    limit = margin + piece.bulge + tolerance
    piece.line.bounds().distance_to(area.outline.bounds) > limit
      or (not area.outline.covers(piece.line.from)
        and every edge in area.outline.edges { piece.line.approach(edge).distance > limit })
  }
}

spec fn clears_line(pipe: Pipe, line: Line, margin: F64) -> Bool {
  every piece in pipe.pieces {
    limit = margin + piece.bulge + tolerance
    piece.line.bounds().distance_to(line.bounds()) > limit
      or piece.line.approach(line).distance > limit
  }
}

// Some piece of the pipe was measured as too near to an obstacle, inside this room.
pub spec fn nears_obstacle_in(room: Size, pipe: Pipe, plan: Plan) -> Bool {
  nears_drilling_zone_in(room, pipe, plan)
    or nears_cabinet_in(room, pipe, plan)
    or nears_joint_in(room, pipe, plan)
}

spec fn nears_drilling_zone_in(room: Size, pipe: Pipe, plan: Plan) -> Bool {
  any zone in plan.drilling_zones { nears_area_in(room, pipe, zone, drilling_margin(plan), plan) }
}

spec fn nears_cabinet_in(room: Size, pipe: Pipe, plan: Plan) -> Bool {
  any cabinet in plan.cabinets {
    nears_area_in(room, pipe, cabinet, F64(plan.settings.diameter) / 2.0, plan)
  }
}

spec fn nears_joint_in(room: Size, pipe: Pipe, plan: Plan) -> Bool {
  any joint in plan.joints {
    nears_part_in(room, pipe, unsleeved_parts(joint, plan.sleeves), plan)
  }
}

spec fn nears_part_in(room: Size, pipe: Pipe, parts: [Line], plan: Plan) -> Bool {
  any part in parts {
    nears_line_in(room, pipe, part, F64(plan.settings.diameter) / 2.0, plan)
  }
}

spec fn nears_area_in(room: Size, pipe: Pipe, area: Area, margin: F64, plan: Plan) -> Bool {
  any piece in pipe.pieces {
    limit = margin + piece.bulge + tolerance
    not (piece.line.bounds().distance_to(area.outline.bounds) > limit)
      and passes.near_outline(plan, piece, area.outline, limit) is some(found)
      and found.is_in(room)
  }
}

spec fn nears_line_in(room: Size, pipe: Pipe, line: Line, margin: F64, plan: Plan) -> Bool {
  any piece in pipe.pieces {
    limit = margin + piece.bulge + tolerance
    not (piece.line.bounds().distance_to(line.bounds()) > limit)
      and passes.near_line(plan, piece, line, limit) is some(found)
      and found.is_in(room)
  }
}

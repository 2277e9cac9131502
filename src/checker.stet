// Runs every check on a plan.
import ./crossings { Crossing, Leg, LegPair, paths_cross_at, paths_cross_near }
import ./doors
import ./faults { Fault, has_all, has_fault_in }
import ./floor { Floor }
import ./grid { Meeting, Point }
import ./obstacles { Obstacle }
import ./pipe { Pipe }
import ./plan { Plan }
import ./plane { nearest_point }
import ./touching
import ./walls

pub data Findings {
  pipes: List<Pipe>,              // for each of the plan's loops
  floors: List<Floor>,            // for each of its rooms
  below_doors: List<List<Size>>,  // for each of its doors, the positions of the loops below it
  faults: List<Fault>,
}

pub fn check(plan: Plan) -> Findings {
  // Wherever loops cross, a fault says so, with their names and the place.
  claim every pair: LegPair {
    every at: Meeting {
      if paths_cross_at(plan.paths(), pair, at) {
        any fault: Fault {
          is_crossing(fault, plan, pair) and is_told(fault, result.faults, plan)
        }
      }
    }
  }

  // No crossing is made up.
  claim every fault in result.faults {
    if fault.problem is :crossing(_, _) { is_a_crossing(fault, plan) }
  }

  // A cold fault is never on floor that's marked as unheated.
  claim every fault in result.faults {
    if fault.problem is :cold(_, _) { not floor.is_unheated(plan, fault.at) }
  }

  // Whatever else is wrong, each room's cold faults and each loop's faults at obstacles are listed.
  claim every measured in result.floors {
    every fault in measured.cold_faults(plan.settings.reach) { is_told(fault, result.faults, plan) }
  }

  claim every index, pipe in result.pipes {
    every fault in obstacles.find(plan, plan.loops[index].name, pipe, obstacles.all_in(plan)) {
      is_told(fault, result.faults, plan)
    }
  }

  // No room is clear while pipe inside it was measured as too near a zone, a cabinet or a joint.
  claim every pipe in result.pipes { flags_rooms(result.faults, pipe, plan) }

  // With a wall-gap, a plan only passes if its pipe was measured as on the floor and clear of the
  // walls. Without one, there are no wall faults.
  claim if result.faults.is_empty() { walls.are_clear_of_walls(result.pipes, plan) }
  claim if plan.settings.wall_gap is none {
    every fault in result.faults { fault.problem is not :near_wall(_, _) }
  }

  // No room is clear while pipe inside it was measured as too near a wall.
  claim every pipe in result.pipes { walls.flags_walls(result.faults, pipe, plan) }

  // A door has just the loops below it that weren't measured as clear, were it a drilling zone.
  claim result.below_doors.size == plan.doors.size and every index, below in result.below_doors {
    doors.are_below(below, result.pipes, plan.doors[index], plan)
  }

  // No floor is warmed by pipe that a wall hides.
  claim floor.are_floors_of(result.floors, plan, result.pipes)

  // Each loop is rounded to the plan's radius.
  claim result.pipes.size == plan.loops.size and every index, pipe in result.pipes {
    identical(pipe, Pipe(plan.loops[index].points, F64(plan.settings.bend_radius)))
  }

  // A plan that has no faults has passed every check.
  claim if result.faults.is_empty() {
    are_sound(result.pipes, plan)
      and are_warm(result.floors, plan)
      and touching.find(
        plan,
        result.pipes,
        crossings.legs_of(plan.paths()),
        crossings.find(crossings.legs_of(plan.paths())),
      ).is_empty()
  }

  legs = crossings.legs_of(plan.paths())
  crossed = crossings.find(legs)
  pipes = plan.loops.map(route => Pipe(route.points, F64(plan.settings.bend_radius)))
  floors = floor.measure(plan, pipes)
  below_doors = plan.doors.map(door => doors.loops_below(plan, pipes, door))

  var found = crossing_faults(plan, legs, crossed)
  found.append(touching.find(plan, pipes, legs, crossed))
  found.append(loop_faults(plan, pipes))
  found.append(floor_faults(plan, floors))
  found.append(walls.find(plan, pipes))

  // Several pairs of legs meet at one point if it's a corner.
  Findings { pipes, floors, below_doors, faults: without_repeats(found, plan) }
}

fn without_repeats(found: [Fault], plan: Plan) -> List<Fault> {
  claim every fault in found { is_told(fault, result, plan) }
  claim result.is_empty() == found.is_empty()
  claim every kept in result {
    any fault in found { identical(fault, kept) }
  }

  var seen = Set<(Point, Text, Size?)>(), kept = List<Fault>()
  for fault in found {
    invariant every key: (Point, Text, Size?) {
      if seen.has(key) {
        any each in kept {
          each.at == key.0 and each.problem.describe() == key.1 and each.room(plan) == key.2
        }
      }
    }

    if seen.add((fault.at, fault.problem.describe(), fault.room(plan))) { kept.push(fault) }
  }

  kept
}

// The list has this fault, or one that has the same place and words, under the same room.
spec fn is_told(fault: Fault, listed: [Fault], plan: Plan) -> Bool {
  any each in listed {
    each.at == fault.at
      and each.problem.describe() == fault.problem.describe()
      and each.room(plan) == fault.room(plan)
  }
}

spec fn flags_rooms(listed: [Fault], pipe: Pipe, plan: Plan) -> Bool {
  every room: Size {
    if obstacles.nears_obstacle_in(room, pipe, plan) { has_fault_in(room, listed, plan) }
  }
}

spec fn is_a_crossing(fault: Fault, plan: Plan) -> Bool {
  any pair: LegPair { is_crossing(fault, plan, pair) }
}

// The fault names the pair's loops, and is at the nearest millimeter to where they cross.
spec fn is_crossing(fault: Fault, plan: Plan, pair: LegPair) -> Bool {
  pair.path < plan.loops.size
    and pair.other_path < plan.loops.size
    and fault.problem is :crossing(first, second)
    and first == plan.loops[pair.path].name
    and second == plan.loops[pair.other_path].name
    and paths_cross_near(plan.paths(), pair, fault.at)
}

fn crossing_faults(plan: Plan, legs: [Leg], crossed: [Crossing]) -> List<Fault> {
  proved require crossings.are_legs_of(legs, plan.paths()),
    crossings.are_crossings_of(crossed, legs)
  claim every fault in result { is_a_crossing(fault, plan) }
  claim every pair: LegPair {
    every at: Meeting {
      if paths_cross_at(plan.paths(), pair, at) {
        any fault in result { is_crossing(fault, plan, pair) }
      }
    }
  }

  proof crossings.search_is_exact(plan.paths(), legs, crossed)
  crossed.map(crossing => {
    first = plan.loops[legs[crossing.first].path].name
    second = plan.loops[legs[crossing.second].path].name
    Fault { at: crossing.at, problem: :crossing(first, second) }
  })
}

fn floor_faults(plan: Plan, floors: [Floor]) -> List<Fault> {
  proved require every measured in floors { floor.spares_unheated(measured, plan) }
  claim every fault in result {
    fault.problem is :cold(_, _) and not floor.is_unheated(plan, fault.at)
  }

  claim result.is_empty() == are_warm(floors, plan)
  claim every measured in floors { has_all(result, measured.cold_faults(plan.settings.reach)) }

  floors.flat_map(measured => measured.cold_faults(plan.settings.reach))
}

spec fn are_warm(floors: [Floor], plan: Plan) -> Bool {
  every measured in floors {
    every patch in measured.patches { not patch.is_cold(plan.settings.reach) }
  }
}

fn loop_faults(plan: Plan, pipes: [Pipe]) -> List<Fault> {
  proved require pipes.size == plan.loops.size
  claim every fault in result {
    fault.problem is not (:crossing(_, _) | :cold(_, _) | :near_wall(_, _))
  }

  claim if result.is_empty() { are_sound(pipes, plan) }
  claim every pipe in pipes { flags_rooms(result, pipe, plan) }
  claim every index, pipe in pipes {
    has_all(result, obstacles.find(plan, plan.loops[index].name, pipe, obstacles.all_in(plan)))
  }

  all = obstacles.all_in(plan)
  var found = List<Fault>()
  for index, pipe in pipes {
    invariant every done in 0..index { flags_rooms(found, pipes[done], plan) }

    more = pipe_faults(plan, plan.loops[index].name, pipe, all)
    proof faults.joining_keeps_rooms(found, more, plan)
    found.append(more)
  }

  found
}

spec fn are_sound(pipes: [Pipe], plan: Plan) -> Bool {
  pipes.size == plan.loops.size and every pipe in pipes { is_sound(pipe, plan) }
}

fn pipe_faults(plan: Plan, name: Str, pipe: Pipe, all: [Obstacle]) -> List<Fault> {
  proved require obstacles.are_obstacles_of(all, plan)
  claim every fault in result {
    fault.problem is not (:crossing(_, _) | :cold(_, _) | :near_wall(_, _))
  }

  claim if result.is_empty() { is_sound(pipe, plan) }
  claim flags_rooms(result, pipe, plan)
  claim has_all(result, obstacles.find(plan, name, pipe, all))

  var found =
    pipe.tight_bends.map(bend => Fault { at: bend.at, problem: :tight_bend(name, bend.radius) })
  if pipe.spot_after(F64(plan.settings.max_length)) is some(end) {
    found.push(Fault { at: nearest_point(end), problem: :too_long(name, pipe.length()) })
  }

  found.append(obstacles.find(plan, name, pipe, all))
  found
}

spec fn is_sound(pipe: Pipe, plan: Plan) -> Bool {
  pipe.tight_bends.is_empty()
    and not (pipe.length() > F64(plan.settings.max_length) + plane.tolerance)
    and obstacles.clears_drilling_zones(pipe, plan)
    and obstacles.clears_cabinets(pipe, plan)
    and obstacles.clears_joints(pipe, plan)
}

// Runs every check on a plan.
import ./crossings { Crossing, Leg }
import ./faults { Fault }
import ./floor { Floor }
import ./obstacles
import ./pipe { Pipe }
import ./plan { Plan }
import ./plane { nearest_point }
import ./touching

// There's a pipe for each of the plan's loops, and a floor for each of its rooms.
pub data Findings { pipes: List<Pipe>, floors: List<Floor>, faults: List<Fault> }

pub fn check(plan: Plan) -> Findings {
  legs = crossings.legs_of(plan.loops.map(route => route.points))
  crossed = crossings.find(legs)
  pipes = plan.loops.map(route => Pipe(route.points, F64(plan.settings.bend_radius)))
  floors = floor.measure(plan, pipes)

  var found = crossing_faults(plan, legs, crossed)
  found.append(touching.find(plan, pipes, legs, crossed))
  for index, pipe in pipes {
    found.append(pipe_faults(plan, plan.loops[index].name, pipe))
  }

  for measured in floors { found.append(measured.cold_faults(plan.settings.reach)) }

  // Several pairs of legs meet at one point if it's a corner.
  Findings { pipes, floors, faults: without_repeats(found) }
}

fn without_repeats(found: [Fault]) -> List<Fault> {
  var seen = Set<Text>()
  found.filter(fault => seen.add("{fault.at} {fault.problem.describe()}"))
}

fn crossing_faults(plan: Plan, legs: [Leg], crossed: [Crossing]) -> List<Fault> {
  crossed.map(crossing => {
    first = plan.loops[legs[crossing.first].path].name
    second = plan.loops[legs[crossing.second].path].name
    Fault { at: crossing.at, problem: :crossing(first, second) }
  })
}

fn pipe_faults(plan: Plan, name: Str, pipe: Pipe) -> List<Fault> {
  var found =
    pipe.tight_bends.map(bend => Fault { at: bend.at, problem: :tight_bend(name, bend.radius) })
  if pipe.spot_after(F64(plan.settings.max_length)) is some(end) {
    found.push(Fault { at: nearest_point(end), problem: :too_long(name, pipe.length()) })
  }

  found.append(obstacles.drilling_faults(plan, name, pipe))
  found.append(obstacles.cabinet_faults(plan, name, pipe))
  found.append(obstacles.joint_faults(plan, name, pipe))
  found
}

// Finds pipes that touch although their drawn lines don't, because a pipe has a thickness and a
// rounded corner cuts inside the drawn one.
import ./crossings { Crossing, Leg }
import ./faults { Fault }
import ./line_tree { LineTree }
import ./passes { Encounter }
import ./pipe { Piece, Pipe, max_bulge }
import ./plan { Plan }
import ./plane { Spot, spot_of, tolerance }

// Runs to the same point of the manifold may touch while they're less than this far from it.
const excused_length = 1000.0

// A piece of any loop. `leg` is a position among the legs of all the loops.
type Placed { piece: Piece, path: Size, leg: Size }

pub fn find(plan: Plan, pipes: [Pipe], legs: [Leg], crossed: [Crossing]) -> List<Fault> {
  claim every fault in result { fault.problem is :touching(_, _) }

  diameter = F64(plan.settings.diameter)
  all = place(plan, pipes)
  tree = LineTree(all.map(placed => placed.piece.line))
  crossed_legs = Set.of(crossed.map(crossing => (crossing.first, crossing.second)))

  // For each pair of loops, the parts of the first that touch the second.
  var touches = Map<(Size, Size), List<Encounter>>()
  for index, a in all {
    for other in tree.near(a.piece.line.bounds(), diameter + 2.0 * max_bulge + tolerance) {
      b = all[other]
      if other <= index or crossed_legs.has((a.leg, b.leg)) { continue }
      if is_same_stretch(a, b, diameter) { continue }
      piece = unexcused_part(a, b, legs) else continue
      limit = diameter + a.piece.bulge + b.piece.bulge + tolerance
      encounter = passes.near_line(plan, piece, b.piece.line, limit) else continue
      touches.get_or_insert((a.path, b.path), []).push(encounter)
    }
  }

  var found = List<Fault>()
  for (first, second), parts in touches {
    problem = faults.Problem.touching(plan.loops[first].name, plan.loops[second].name)
    found.append(passes.places(plan, parts).map(each => each.fault(problem)))
  }

  found
}

fn place(plan: Plan, pipes: [Pipe]) -> List<Placed> {
  var all = List<Placed>(), legs_before = 0
  for path, pipe in pipes {
    for piece in pipe.pieces {
      all.push(Placed { piece, path, leg: legs_before + piece.leg })
    }

    legs_before += plan.loops[path].points.size - 1
  }

  all
}

// A pipe is always near itself a little further on. Its radius is at least its diameter, so within
// two diameters it has moved clear.
fn is_same_stretch(earlier: Placed, later: Placed, diameter: F64) -> Bool {
  between = later.piece.start - earlier.piece.start - earlier.piece.length
  earlier.path == later.path and between <= 2.0 * diameter
}

// Runs that are drawn to the same point of the manifold have to close in on each other. Returns the
// part of the earlier piece that mustn't touch the later one, which may be just one spot.
fn unexcused_part(earlier: Placed, later: Placed, legs: [Leg]) -> Piece? {
  piece = earlier.piece
  (ends, other_ends) = (loop_ends(earlier, legs), loop_ends(later, legs))
  common = ends.first_where(end => other_ends.has(end)) else return piece
  if piece.length < excused_length - tolerance { return none }

  excused = min(excused_length / piece.length, 1.0)
  if common == piece.line.from { piece.part(excused, 1.0) } else { piece.part(0.0, 1.0 - excused) }
}

fn loop_ends(placed: Placed, legs: [Leg]) -> List<Spot> {
  leg = legs[placed.leg]
  var ends = List<Spot>()
  if placed.piece.bulge > 0.0 { return ends }
  if leg.is_first { ends.push(spot_of(leg.segment.from)) }
  if leg.is_last { ends.push(spot_of(leg.segment.to)) }
  ends
}

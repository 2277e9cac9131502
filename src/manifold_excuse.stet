// Straight runs that are drawn to the same point of the manifold have to close in on each other, so
// they may touch near it.
import ./crossings { Leg }
import ./pipe { Piece }
import ./plane { Spot, spot_of, tolerance }
import ./touch { LoopPiece }

// They're excused while the earlier one is less than this far from that point.
pub const excused_length = 1000.0

// Returns the part of one piece that's at least this length from a point where both pieces end
// their loops. That may be just one spot, and is all of the piece if there's no such point.
pub fn unexcused_part(run: LoopPiece, other: LoopPiece, legs: [Leg], length: F64) -> Piece? {
  piece = run.piece
  (ends, other_ends) = (loop_ends(run, legs), loop_ends(other, legs))
  common = ends.first_where(end => other_ends.has(end)) else return piece
  if piece.length < length - tolerance { return none }

  excused = min(length / piece.length, 1.0)
  if common == piece.line.from { piece.part(excused, 1.0) } else { piece.part(0.0, 1.0 - excused) }
}

fn loop_ends(run: LoopPiece, legs: [Leg]) -> List<Spot> {
  leg = legs[run.leg]
  var ends = List<Spot>()
  if run.piece.bulge > 0.0 { return ends }
  if leg.is_first { ends.push(spot_of(leg.segment.from)) }
  if leg.is_last { ends.push(spot_of(leg.segment.to)) }
  ends
}

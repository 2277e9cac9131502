// Picks the spot where pipe comes nearest to something, which is where a fault is placed. There's a
// rule for each scale: along one piece, among a room's spots, and between two parts of a pass. They
// differ on ties, and printed places depend on that, so one can't stand in for another.
import ./pipe { Piece }
import ./plane { Approach, Line, tolerance }

// A spot of pipe, and its distance from something. `after` says how much pipe comes before it.
pub data NearSpot { approach: Approach, after: F64 }

pub fn NearSpot.new(piece: Piece, approach: Approach) -> NearSpot {
  NearSpot { approach, after: piece.length_to(piece.line.nearest_share(approach.at)) }
}

// Beside a parallel line, many spots of a piece are as near. This says which of them counts.
pub type Tie =
  // The one that `Line.approach` finds: the piece's start, or else the spot beside the line's
  // start, even if the pipe passes the line's end first. Joints and other pipes go by this. So do
  // an outline's edges, where the edge before or after offers the earlier spot.
  | as_line_is_drawn
  // The first along the pipe. Walls go by this, since their faults are placed where the pipe first
  // comes nearest, whichever way a room's corners were listed.
  | first_along_pipe

// Takes what `Line.approach` found for the piece and the line.
pub fn on_piece(piece: Piece, other: Line, found: Approach, tie: Tie) -> NearSpot {
  match tie {
    :as_line_is_drawn => NearSpot(piece, found)
    :first_along_pipe => NearSpot(piece, first_of(candidates(piece.line, other)))
  }
}

// Returns, in order, the spots at which the part could first come nearest to the line.
pub fn candidates(part: Line, other: Line) -> List<Approach> {
  passing = part.passing_share(other) else 0.0
  (at_start, at_end) = (part.nearest_share(other.from), part.nearest_share(other.to))

  // The middle is tried for pipe that's exactly at the limit, all the way from wall to wall.
  [0.0, passing, at_start, at_end, 0.5, 1.0]
    .sorted_by(share => share)
    .map(share => Approach { at: part.at(share), distance: other.distance_to(part.at(share)) })
}

// Returns the first that's within the tolerance of the least distance of all.
pub fn first_of(in_order: [Approach]) -> Approach {
  least = in_order.min_by(approach => approach.distance) else panic("there's an approach")
  in_order.first_where(approach => approach.distance <= least.distance + tolerance)
    else panic("the nearest is as near as itself")
}

// A pass is joined up two parts at a time, so this only knows the best so far. Of two that are
// within the tolerance, it's the first along the pipe, such as where that enters a zone.
pub fn nearer(best: NearSpot, next: NearSpot) -> NearSpot {
  gain = best.approach.distance - next.approach.distance
  is_better = if gain.abs() <= tolerance { next.after < best.after } else { gain > 0.0 }
  if is_better { next } else { best }
}

// Measures whether two pieces of pipe touch, and what else is wrong where they do.
import ./contacts { Contact }
import ./crossings { Leg }
import ./grid { Point }
import ./manifold_excuse { excused_length, unexcused_part }
import ./outline { Outline }
import ./passes { Encounter }
import ./pipe { Piece, Pipe }
import ./plan { Plan }
import ./plane { Spot, spot_of, tolerance }

// Beside a tight bend, a loop is measured along itself in this many steps to two diameters.
const steps_beside_bend = 16

// A piece of any loop. `path` is that loop's position, and `leg` is one among all the loops' legs.
pub data LoopPiece { piece: Piece, path: Size, leg: Size }

pub fn all_pieces(plan: Plan, pipes: [Pipe]) -> List<LoopPiece> {
  var all = List<LoopPiece>(), legs_before = 0
  for path, pipe in pipes {
    for piece in pipe.pieces {
      all.push(LoopPiece { piece, path, leg: legs_before + piece.leg })
    }

    legs_before += plan.loops[path].points.size - 1
  }

  all
}

// Two pieces that touch.
pub data Touch {
  earlier: LoopPiece,
  later: LoopPiece,
  span: Contact,             // the part of the earlier piece that touches the later
  found: List<Encounter>,    // along the earlier piece
  tight_bends: List<Point>,  // those of either run that are on it
  crossing: Point?,          // where its two legs cross, which may be on another of their touches
  doubles_back: Bool,        // through a tight bend
}

// Such a touch isn't a fault of its own, since the crossing or the tight bend is.
pub fn Touch.has_other_cause(self) -> Bool { @crossing is not none or @doubles_back }

// It's none if the pieces are the other way around, so that each pair is only measured once.
// `crossed_at` has the crossing of each pair of legs that have one.
pub fn between(
  plan: Plan,
  pipes: [Pipe],
  legs: [Leg],
  crossed_at: Map<(Size, Size), Point>,
  earlier: LoopPiece,
  later: LoopPiece,
) -> Touch? {
  diameter = F64(plan.settings.diameter)
  (a, b) = (earlier.piece, later.piece)
  if (later.path, b.start) <= (earlier.path, a.start) { return none }

  // A pipe is always near itself a little further on. Its radius is at least its diameter, so
  // within two diameters it has moved clear, unless a corner was left sharp.
  follows_closely = earlier.path == later.path and b.start - a.start - a.length <= 2.0 * diameter
  if follows_closely
      and pipes[later.path].tight_bends_within(a.length_to(1.0), b.start).is_empty() {
    return none
  }

  limit = touching_distance(plan, a, b)
  piece = try unexcused_part(earlier, later, legs, excused_length)
  pairs: List<(Piece, Piece)> = if follows_closely {
    parts_apart(piece, b, 2.0 * diameter)
  } else {
    [(piece, b)]
  }

  found = pairs.filter_map(((part, other)) => passes.near_line(plan, part, other.line, limit))

  // Two pieces can only touch in one unbroken part, whatever gaps the steps leave in it.
  span = try contacts.spanning(found.flat_map(encounter => encounter.contacts))

  Touch {
    earlier,
    later,
    span,
    found,
    tight_bends: tight_ends(pipes[earlier.path], a, b, limit)
      + tight_ends(pipes[later.path], b, a, limit),
    crossing: crossed_at.get((earlier.leg, later.leg)),
    doubles_back: follows_closely,
  }
}

// Two pieces touch if their lines are this near. A bend gets no benefit of the doubt.
fn touching_distance(plan: Plan, a: Piece, b: Piece) -> F64 {
  F64(plan.settings.diameter) + a.bulge + b.bulge + tolerance
}

// Returns parts of two pieces of one loop, in pairs that are more than this length apart along it.
// There's a pair for each way to share out, in steps, what has to be cut from their nearer ends.
fn parts_apart(earlier: Piece, later: Piece, length: F64) -> List<(Piece, Piece)> {
  cut = max(length - (later.start - earlier.length_to(1.0)), 0.0) + 2.0 * tolerance
  var pairs = List<(Piece, Piece)>()
  for step in 0..=steps_beside_bend {
    from_earlier = cut * F64(step) / F64(steps_beside_bend)
    (end, start) = (1.0 - from_earlier / earlier.length, (cut - from_earlier) / later.length)
    if end >= 0.0 and start <= 1.0 { pairs.push((earlier.part(0.0, end), later.part(start, 1.0))) }
  }

  pairs
}

// Returns the tight bends at the piece's ends that are within the limit of the other piece.
fn tight_ends(pipe: Pipe, piece: Piece, other: Piece, limit: F64) -> List<Point> {
  pipe.tight_bends_within(piece.start, piece.length_to(1.0))
    .map(bend => bend.at)
    .filter(at => other.line.distance_to(spot_of(at)) <= limit)
}

pub fn Touch.distance_to(self, spot: Spot) -> F64 {
  @earlier.piece.line.distance_to(spot) + @later.piece.line.distance_to(spot)
}

// Measures the same touch along the later piece. That's excused for a diameter more, since so much
// of it is near the earlier one's meter.
pub fn Touch.along_later(self, plan: Plan, legs: [Leg]) -> Encounter? {
  a = try unexcused_part(@earlier, @later, legs, excused_length)
  b = try unexcused_part(@later, @earlier, legs, excused_length + F64(plan.settings.diameter))
  passes.near_line(plan, b, a.line, touching_distance(plan, a, b))
}

// Whether the earlier pipe's side is inside the outline, somewhere on the touch.
pub fn Touch.reaches_into(self, outline: Outline, radius: F64) -> Bool {
  contacts.with_outline(@earlier.piece, outline, radius - tolerance)
    .any(part => part.from <= @span.to and @span.from <= part.to)
}

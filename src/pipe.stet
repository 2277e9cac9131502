// A loop as it will lie on the floor, with its corners rounded.
import vectors { vec2 }
import ./grid { Point, Segment }
import ./plane { Line, Spot, spot_of, tolerance }

// A bend is followed by chords, which are never further than this from it, in millimeters.
pub const max_bulge = 0.1

// A straight run, or one chord of a bend.
pub data Piece {
  line: Line,
  leg: Size,        // the drawn leg that it comes from; each half of a bend counts with its own leg
  start: F64,       // how much pipe comes before it
  length: F64,      // of the pipe, which on a bend is a little more than the chord's
  bulge: F64,       // how far the pipe may be from the line
  turn: F64 = 0.0,  // of the pipe along it, in radians to the left
}

// Returns how much pipe comes before this share of the piece.
pub fn Piece.length_to(self, share: F64) -> F64 { @start + @length * share }

// Returns how near the piece's line has to be to something, for the pipe to count as within the
// margin of it. A bend gets no benefit of the doubt, and counts as being as near as it could be.
pub fn Piece.with_doubt(self, margin: F64) -> F64 { margin + @bulge + tolerance }

// Returns the part of the piece that's between two shares of it.
pub fn Piece.part(self, from: F64, to: F64) -> Piece {
  line = Line { from: @line.at(from), to: @line.at(to) }
  share = to - from
  Piece { ..self, line, start: @length_to(from), length: @length * share, turn: @turn * share }
}

// Returns the lines along the pipe's heading at the two ends, as far as where they meet. On a bend,
// the pipe lies between these and the chord.
pub fn Piece.tangents(self) -> [Line; 2] {
  step = @line.step()
  tip = @line.at(0.5) + vec2(step.y, -step.x) * ((@turn / 2.0).tan() / 2.0)
  [Line { from: @line.from, to: tip }, Line { from: tip, to: @line.to }]
}

// A corner whose legs only have room for a smaller radius than the pipe allows. `after` says how
// much pipe comes before it.
pub data TightBend { at: Point, radius: F64, after: F64 }

pub type Pipe { pub readonly pieces: List<Piece>, pub readonly tight_bends: List<TightBend> }

// Rounds each corner to the radius. One that has no room for that is left as it was drawn.
pub fn Pipe.new(points: [Point], radius: F64) -> Pipe {
  require points.size >= 2, radius >= 1.0
  require every at in 1..points.size { points[at - 1] != points[at] }

  legs = List.filled_by(points.size - 1, at => Segment { from: points[at], to: points[at + 1] })
  var pipe = Pipe { pieces: [], tight_bends: [] }, position = spot_of(points[0])
  for corner in 1..legs.size {
    if tight_radius(legs, corner, radius) is some(fitting) {
      pipe.add_straight(position, spot_of(points[corner]), corner - 1)
      pipe.tight_bends.push(TightBend { at: points[corner], radius: fitting, after: pipe.length() })
      position = spot_of(points[corner])
    } else {
      bend = Bend(legs[corner - 1], legs[corner], radius)
      pipe.add_straight(position, bend.at(0.0), corner - 1)
      pipe.add_bend(bend, corner - 1)
      position = bend.at(1.0)
    }
  }

  pipe.add_straight(position, spot_of(points[points.size - 1]), legs.size - 1)
  pipe
}

pub fn Pipe.length(self) -> F64 {
  @pieces.last().map(last => last.start + last.length) else 0.0
}

// Returns where the pipe is after this much of it, or none if it's no longer than that.
pub fn Pipe.spot_after(self, length: F64) -> Spot? {
  piece = try @pieces.first_where(each => each.start + each.length > length + tolerance)
  piece.line.at(((length - piece.start) / piece.length).clamp(0.0, 1.0))
}

// Returns the tight bends that come after at least `from` of the pipe, and at most `to`.
pub fn Pipe.tight_bends_within(self, from: F64, to: F64) -> [TightBend] {
  rest = @tight_bends[@tight_bends.partition_point(bend => bend.after < from - tolerance)..]
  rest[..rest.partition_point(bend => bend.after <= to + tolerance)]
}

fn Pipe.add_straight(edit self, from: Spot, to: Spot, leg: Size) {
  line = Line { from, to }
  if line.length() <= tolerance { return }  // The bends take up the whole leg.
  @pieces.push(Piece { line, leg, start: @length(), length: line.length(), bulge: 0.0 })
}

fn Pipe.add_bend(edit self, bend: Bend, leg_before: Size) {
  widest_angle = 2.0 * (1.0 - max_bulge / bend.radius).acos()
  per_half = (bend.turn.abs() / 2.0 / widest_angle).ceil().to_int() else panic("a turn is finite")
  chords = F64(2 * per_half)
  for chord in 0..2 * per_half {
    @pieces.push(Piece {
      line: Line { from: bend.at(F64(chord) / chords), to: bend.at(F64(chord + 1) / chords) },
      leg: if chord < per_half { leg_before } else { leg_before + 1 },
      start: @length(),
      length: bend.radius * bend.turn.abs() / chords,
      bulge: max_bulge,
      turn: bend.turn / chords,
    })
  }
}

// An arc that leaves one leg and joins the next without a kink. `turn` is in radians to the left.
type Bend { start: Spot, heading: Spot, turn: F64, radius: F64 }

fn Bend.new(arriving: Segment, leaving: Segment, radius: F64) -> Bend {
  heading = vec2(F64(arriving.dx()), F64(arriving.dy())) / leg_length(arriving)
  Bend {
    start: spot_of(arriving.to) - heading * (radius * setback(arriving, leaving)),
    heading,
    turn: F64(arriving.cross(leaving)).atan2(F64(arriving.dot(leaving))),
    radius,
  }
}

fn Bend.at(self, share: F64) -> Spot {
  angle = @turn.abs() * share
  inward = vec2(-@heading.y, @heading.x) * @turn.sign()
  @start + (@heading * angle.sin() + inward * (1.0 - angle.cos())) * @radius
}

fn leg_length(leg: Segment) -> F64 { F64(leg.dot(leg)).sqrt() }

// How much of each leg a bend takes for each millimeter of radius: the tangent of half the turn.
// Doubling back can't be rounded at all, so it takes nothing from the corners beside it.
fn setback(arriving: Segment, leaving: Segment) -> F64 {
  cross = F64(arriving.cross(leaving).abs())
  dot = F64(arriving.dot(leaving))
  if cross == 0.0 { return 0.0 }

  // The two forms are equal, and each avoids subtracting numbers that are nearly the same.
  lengths = leg_length(arriving) * leg_length(leaving)
  if dot >= 0.0 { cross / (lengths + dot) } else { (lengths - dot) / cross }
}

// If a leg beside the corner is too short for the bends at both of its ends, returns the largest
// radius that would fit. Corner n is where leg n starts.
fn tight_radius(legs: [Segment], corner: Size, radius: F64) -> F64? {
  if legs[corner - 1].cross(legs[corner]) == 0 and legs[corner - 1].dot(legs[corner]) < 0 {
    return 0.0
  }

  [corner - 1, corner]
    .filter_map(leg => {
      at_start = if leg > 0 { setback(legs[leg - 1], legs[leg]) } else { 0.0 }
      at_end = if leg + 1 < legs.size { setback(legs[leg], legs[leg + 1]) } else { 0.0 }
      length = leg_length(legs[leg])
      if radius * (at_start + at_end) > length + tolerance {
        length / (at_start + at_end)
      } else {
        none
      }
    })
    .min_by(fitting => fitting)
}

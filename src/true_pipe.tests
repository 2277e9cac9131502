// A slow, plain model of a rounded pipe, as straight runs and true arcs. It has no chords, and
// finds each bend from the corner's bisector, so it shares none of pipe.stet's working.
import math { pi }
import vectors { vec2 }
import ./grid { Point }
import ./plane { Line, Spot, nearest_point, spot_of }

// Angles are in radians to the left.
pub data Arc { center: Spot, radius: F64, start: F64, turn: F64 }

// A pipe is a list of these, laid end to end.
pub type Curve = straight(Line) | bent(Arc)

// A share runs from 0 to 1.
pub fn Curve.at(self, share: F64) -> Spot {
  match self {
    :straight(line) => line.from * (1.0 - share) + line.to * share
    :bent(arc) => arc.center + heading(arc.start + arc.turn * share) * arc.radius
  }
}

pub fn Curve.length(self) -> F64 {
  match self {
    :straight(line) => (line.to - line.from).length()
    :bent(arc) => arc.radius * arc.turn.abs()
  }
}

// Returns spots from one end to the other, no further apart than the step.
pub fn Curve.spots(self, step: F64) -> List<Spot> {
  steps = 1 + ((@length() / step).to_int() else panic("a curve is finite"))
  List.filled_by(steps + 1, index => @at(F64(index) / F64(steps)))
}

// Returns the share that's nearest to the spot.
pub fn Curve.nearest_share(self, spot: Spot) -> F64 {
  foot = match self {
    :straight(line) => (spot - line.from).dot(line.to - line.from) / (@length() * @length())
    :bent(arc) => arc.share_toward(spot)
  }

  [0.0, 1.0, foot]
      .filter(share => 0.0 <= share <= 1.0)
      .min_by(share => (@at(share) - spot).length())
    else panic("there are two ends")
}

pub fn Curve.distance_to(self, spot: Spot) -> F64 { (@at(@nearest_share(spot)) - spot).length() }

// This is outside 0 to 1 if the arc doesn't reach that direction.
fn Arc.share_toward(self, spot: Spot) -> F64 {
  0.5 + smallest_turn(bearing(@center, spot) - @start - @turn / 2.0) / @turn
}

fn smallest_turn(angle: F64) -> F64 { angle.sin().atan2(angle.cos()) }

pub fn heading(angle: F64) -> Spot { vec2(angle.cos(), angle.sin()) }

fn bearing(from: Spot, to: Spot) -> F64 { (to.y - from.y).atan2(to.x - from.x) }

fn turn_at(path: [Spot], corner: Int) -> F64 {
  smallest_turn(bearing(path[corner], path[corner + 1]) - bearing(path[corner - 1], path[corner]))
}

// How much of each of its legs the bend at a point takes. An end takes none.
fn taken_at(path: [Spot], index: Int, radius: F64) -> F64 {
  if index == 0 or index == path.size - 1 { return 0.0 }
  radius * (turn_at(path, index).abs() / 2.0).tan()
}

// Returns the corners that are beside a leg that's too short for its bends.
pub fn tight_corners(points: [Point], radius: F64) -> List<Point> {
  path = points.map(point => spot_of(point))
  is_short = List.filled_by(path.size - 1, leg => {
    needed = taken_at(path, leg, radius) + taken_at(path, leg + 1, radius)
    needed > (path[leg + 1] - path[leg]).length() + 1e-6
  })

  var tight = List<Point>()
  for corner in 1..path.size - 1 {
    if is_short[corner - 1] or is_short[corner] { tight.push(points[corner]) }
  }

  tight
}

// The path mustn't have a tight corner.
pub fn lay(points: [Point], radius: F64) -> List<Curve> {
  path = points.map(point => spot_of(point))
  var curves = List<Curve>(), position = path[0]
  for corner in 1..path.size - 1 {
    turn = turn_at(path, corner)
    start = bearing(path[corner - 1], path[corner]) - turn.sign() * pi / 2.0
    center = path[corner] - heading(start + turn / 2.0) * (radius / (turn / 2.0).cos())
    bend = Curve.bent(Arc { center, radius, start, turn })
    curves.push(:straight(Line { from: position, to: bend.at(0.0) }))
    curves.push(bend)
    position = bend.at(1.0)
  }

  curves.push(:straight(Line { from: position, to: path[path.size - 1] }))
  curves
}

// Returns where the pipe is after this much of it.
pub fn spot_after(curves: [Curve], length: F64) -> Spot {
  var left = length
  for curve in curves {
    if left < curve.length() { return curve.at(left / curve.length()) }
    left -= curve.length()
  }

  curves[curves.size - 1].at(1.0)
}

type Turn = Int where 20 <= it <= 150
type Radius = Int where 40 <= it <= 300

// One bend at any angle, which tests generate. It's up to 900 m from the origin, where floats are
// coarser, and its legs are long enough. The angles are in degrees.
pub data Corner { place: (i8, i8), bearing: u16, turn: Turn, is_left: Bool, radius: Radius }

pub fn Corner.points(self) -> List<Point> {
  tip = vec2(F64(@place.0), F64(@place.1)) * 7000.0
  arriving = F64(@bearing).to_radians()
  leaving = arriving + F64(if @is_left { @turn } else { -@turn }).to_radians()
  ends = [tip - heading(arriving) * 1500.0, tip, tip + heading(leaving) * 1500.0]
  ends.map(spot => nearest_point(spot))
}

pub fn Corner.curves(self) -> List<Curve> { lay(@points(), F64(@radius)) }

// Returns the whole-millimeter points around the spot that's this far outside the bend, or inside
// it for a negative offset. `along` chooses where.
pub fn Corner.points_beside(self, along: u8, offset: F64) -> List<Point> {
  :bent(arc) = @curves()[1] else panic("a bend comes between two runs")
  beside = Curve.bent(Arc { ..arc, radius: arc.radius + offset })
  middle = nearest_point(beside.at(0.2 + 0.6 * F64(along) / 255.0))
  List.filled_by(25, index => Point { x: middle.x + index % 5 - 2, y: middle.y + index / 5 - 2 })
}

// Returns the shares at which the curve passes the line, made endless.
pub fn Curve.shares_on(self, other: Line) -> List<F64> {
  direction = (other.to - other.from).normalize() else panic("a line has a length")
  shares: List<F64> = match self {
    :straight(line) => [
      direction.cross(other.from - line.from) / direction.cross(line.to - line.from),
    ]
    :bent(arc) => {
      foot = other.from + direction * direction.dot(arc.center - other.from)
      half_chord = (arc.radius * arc.radius - (foot - arc.center).length_squared()).sqrt()
      [-half_chord, half_chord].map(offset => arc.share_toward(foot + direction * offset))
    }
  }

  shares.filter(share => 0.0 < share < 1.0)  // A miss gives a NaN or an infinity.
}

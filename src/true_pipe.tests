// A slow, plain model of a rounded pipe, as straight runs and true arcs. It has no chords, and
// finds each bend from the corner's bisector, so it shares none of pipe.stet's working.
import math { pi }
import vectors { vec2 }
import ./grid { Point }
import ./plane { Line, Spot, spot_of }

// Angles are in radians to the left.
pub data Arc { center: Spot, radius: F64, start: F64, turn: F64 }
pub type Stretch = straight(Line) | bent(Arc)

// A share runs from 0 to 1.
pub fn Stretch.at(self, share: F64) -> Spot {
  match self {
    :straight(line) => line.from * (1.0 - share) + line.to * share
    :bent(arc) => arc.center + heading(arc.start + arc.turn * share) * arc.radius
  }
}

pub fn Stretch.length(self) -> F64 {
  match self {
    :straight(line) => (line.to - line.from).length()
    :bent(arc) => arc.radius * arc.turn.abs()
  }
}

// Returns spots from one end to the other, no further apart than the step.
pub fn Stretch.spots(self, step: F64) -> List<Spot> {
  steps = 1 + ((@length() / step).to_int() else panic("a stretch is finite"))
  List.filled_by(steps + 1, index => @at(F64(index) / F64(steps)))
}

pub fn heading(angle: F64) -> Spot { vec2(angle.cos(), angle.sin()) }

fn bearing(from: Spot, to: Spot) -> F64 { (to.y - from.y).atan2(to.x - from.x) }

fn turn_at(path: [Spot], corner: Int) -> F64 {
  turn = bearing(path[corner], path[corner + 1]) - bearing(path[corner - 1], path[corner])
  turn.sin().atan2(turn.cos())
}

// How much of each of its legs the bend at a point takes. An end takes none.
fn taken_at(path: [Spot], index: Int, radius: F64) -> F64 {
  if index == 0 or index == path.size - 1 { return 0.0 }
  radius * (turn_at(path, index).abs() / 2.0).tan()
}

// Returns the corners that are beside a leg that's too short for its bends.
pub fn tight_corners(points: [Point], radius: F64) -> List<Point> {
  path = points.map(point => spot_of(point))
  is_short = List.filled_by(path.size - 1, leg => {
    needed = taken_at(path, leg, radius) + taken_at(path, leg + 1, radius)
    needed > (path[leg + 1] - path[leg]).length() + 1e-6
  })

  var tight = List<Point>()
  for corner in 1..path.size - 1 {
    if is_short[corner - 1] or is_short[corner] { tight.push(points[corner]) }
  }

  tight
}

// The path mustn't have a tight corner.
pub fn lay(points: [Point], radius: F64) -> List<Stretch> {
  path = points.map(point => spot_of(point))
  var stretches = List<Stretch>(), position = path[0]
  for corner in 1..path.size - 1 {
    turn = turn_at(path, corner)
    start = bearing(path[corner - 1], path[corner]) - turn.sign() * pi / 2.0
    center = path[corner] - heading(start + turn / 2.0) * (radius / (turn / 2.0).cos())
    bend = Stretch.bent(Arc { center, radius, start, turn })
    stretches.push(:straight(Line { from: position, to: bend.at(0.0) }))
    stretches.push(bend)
    position = bend.at(1.0)
  }

  stretches.push(:straight(Line { from: position, to: path[path.size - 1] }))
  stretches
}

// Returns where the pipe is after this much of it.
pub fn spot_after(stretches: [Stretch], length: F64) -> Spot {
  var left = length
  for stretch in stretches {
    if left < stretch.length() { return stretch.at(left / stretch.length()) }
    left -= stretch.length()
  }

  stretches[stretches.size - 1].at(1.0)
}

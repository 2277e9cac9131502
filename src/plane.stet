// Geometry in floats, for rounded pipe and for distances. All lengths are in millimeters.
import vectors { Vec2, vec2 }
import ./grid { Coordinate, Point }

// Lengths that are this close count as equal, so that rounding never decides a tie.
pub const tolerance = 1e-6

pub type Spot = Vec2<F64>

pub fn spot_of(point: Point) -> Spot { vec2(F64(point.x), F64(point.y)) }

pub fn nearest_point(spot: Spot) -> Point {
  Point { x: nearest_coordinate(spot.x), y: nearest_coordinate(spot.y) }
}

fn nearest_coordinate(value: F64) -> Coordinate {
  value.round().to_int(-grid.max_coordinate, grid.max_coordinate)
    else panic("a spot lies between points of the plan")
}

// An upright rectangle, which includes its edges.
pub data Bounds { low: Spot, high: Spot }

pub fn Bounds.around(a: Spot, b: Spot) -> Bounds { Bounds { low: a.min(b), high: a.max(b) } }

pub fn Bounds.join(self, other: Bounds) -> Bounds {
  Bounds { low: @low.min(other.low), high: @high.max(other.high) }
}

pub fn Bounds.distance_to(self, other: Bounds) -> F64 {
  (@low - other.high).max(other.low - @high).max(Vec2.zero()).length()
}

pub fn Bounds.has(self, spot: Spot) -> Bool {
  @low.x <= spot.x <= @high.x and @low.y <= spot.y <= @high.y
}

pub fn Bounds.sides(self) -> [Line; 4] {
  (low_right, high_left) = (vec2(@high.x, @low.y), vec2(@low.x, @high.y))
  [
    Line { from: @low, to: low_right },
    Line { from: low_right, to: @high },
    Line { from: @high, to: high_left },
    Line { from: high_left, to: @low },
  ]
}

// Returns the parts of the line that are outside. The bounds may have no width or height.
pub fn Bounds.cut_out_of(self, line: Line) -> List<Line> {
  (across, up) = (vec2(1.0, 0.0), vec2(0.0, 1.0))
  borders = [
    Line { from: @low, to: @low + across },
    Line { from: @low, to: @low + up },
    Line { from: @high, to: @high + across },
    Line { from: @high, to: @high + up },
  ]

  line.parts_outside(borders, spot => @distance_to(Bounds.around(spot, spot)) <= tolerance)
}

// A straight stretch. A share of it runs from 0 at `from` to 1 at `to`.
pub data Line { from: Spot, to: Spot }

pub fn Line.step(self) -> Spot { @to - @from }
pub fn Line.length(self) -> F64 { @step().length() }
pub fn Line.at(self, share: F64) -> Spot { @from + @step() * share }
pub fn Line.bounds(self) -> Bounds { Bounds.around(@from, @to) }

// Positive if the spot is to the left. It's exact if all three spots are on whole millimeters.
pub fn Line.side(self, spot: Spot) -> F64 { @step().cross(spot - @from) }

// This too is exact on whole millimeters.
pub fn Line.has(self, spot: Spot) -> Bool { @bounds().has(spot) and @side(spot) == 0.0 }

pub fn Line.nearest_share(self, spot: Spot) -> F64 {
  if @from == @to { return 0.0 }
  ((spot - @from).dot(@step()) / @step().length_squared()).clamp(0.0, 1.0)
}

pub fn Line.distance_to(self, spot: Spot) -> F64 { (@at(@nearest_share(spot)) - spot).length() }

// Returns the share at which this line passes from one side of `other`, made endless, to the other.
pub fn Line.passing_share(self, other: Line) -> F64? {
  before = other.side(@from)
  after = other.side(@to)
  if before * after < 0.0 { before / (before - after) } else { none }
}

// Returns the parts of this line that a shape doesn't cover. The borders, made endless, have to
// include all of the shape's edges.
pub fn Line.parts_outside(self, borders: [Line], is_covered: fn(Spot) -> Bool) -> List<Line> {
  var cuts: List<F64> = [0.0, 1.0]
  cuts.extend(borders.filter_map(border => @passing_share(border)))
  cuts.sort_by(share => share)

  var parts = List<Line>()
  for end in 1..cuts.size {
    part = Line { from: @at(cuts[end - 1]), to: @at(cuts[end]) }
    if is_covered(part.at(0.5)) { continue }
    if edit parts.last() is some(previous) and previous.to == part.from {
      previous.to = part.to
    } else {
      parts.push(part)
    }
  }

  parts
}

// Where one line comes nearest to something, and how near.
pub data Approach { at: Spot, distance: F64 }

// Of spots that are exactly as near, it takes the first that it tries, which needn't be the first
// along the line. nearest.stet says when that places a fault.
pub fn Line.approach(self, other: Line) -> Approach {
  var best = Approach { at: @from, distance: other.distance_to(@from) }
  passing = @passing_share(other) else 0.0
  for share in [passing, @nearest_share(other.from), @nearest_share(other.to), 1.0] {
    distance = other.distance_to(@at(share))
    if distance < best.distance { best = Approach { at: @at(share), distance } }
  }

  best
}

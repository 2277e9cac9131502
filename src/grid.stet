// Exact geometry on whole millimeters. Nothing here rounds, apart from `Segment.point_at`.

// Within this range, products of coordinates are exact both as Ints and as F64s.
pub const max_coordinate = 1_000_000

pub type Coordinate = Int where -max_coordinate <= it <= max_coordinate
pub data Point { x: Coordinate, y: Coordinate }

pub Point is Shown {
  fn text(self) -> Text { "{@x},{@y}" }
}

pub data Segment { from: Point, to: Point } where from != to

pub fn Segment.dx(self) -> Int { @to.x - @from.x }
pub fn Segment.dy(self) -> Int { @to.y - @from.y }

// Positive if `other` heads to the left of this segment, and zero if they're parallel.
pub fn Segment.cross(self, other: Segment) -> Int { @dx() * other.dy() - @dy() * other.dx() }

// Positive if `other` heads within a right angle of this segment's direction.
pub fn Segment.dot(self, other: Segment) -> Int { @dx() * other.dx() + @dy() * other.dy() }

// Positive if the point is to the left of this segment's line, and zero if it's on that line.
pub fn Segment.side(self, point: Point) -> Int {
  @dx() * (point.y - @from.y) - @dy() * (point.x - @from.x)
}

// Returns the whole-millimeter point that's nearest to `part / whole` of the way along.
pub fn Segment.point_at(self, part: Int, whole: Int) -> Point {
  require 0 <= part <= whole, whole > 0
  claim is_rounded(result, self, part, whole)

  Point {
    x: @from.x + (@dx().mul_div(part, whole, :half_even) else panic("the share is at most 1")),
    y: @from.y + (@dy().mul_div(part, whole, :half_even) else panic("the share is at most 1")),
  }
}

// On both axes, the point is within half a millimeter of `part / whole` of the way along.
pub spec fn is_rounded(point: Point, segment: Segment, part: Int, whole: Int) -> Bool {
  x_error = (point.x - segment.from.x) * whole - (segment.to.x - segment.from.x) * part
  y_error = (point.y - segment.from.y) * whole - (segment.to.y - segment.from.y) * part
  -whole <= 2 * x_error <= whole and -whole <= 2 * y_error <= whole
}

// Returns the same path without its repeated points, or those that it goes straight on through.
pub fn straighten(points: [Point]) -> List<Point> {
  var kept = List<Point>()
  for point in points {
    if kept.last() == point { continue }
    if kept is [.., before, last] {
      arriving = Segment { from: before, to: last }
      leaving = Segment { from: last, to: point }
      if arriving.cross(leaving) == 0 and arriving.dot(leaving) > 0 { _ = kept.pop() }
    }

    kept.push(point)
  }

  kept
}

// A place on each of two segments: `first / whole` of the way along one, and `second / whole` of
// the way along the other.
pub data Meeting { first: Int, second: Int, whole: Int }

// Both places are on their segments, and they're the same point.
pub spec fn is_shared(a: Segment, b: Segment, at: Meeting) -> Bool {
  is_on_both(at)
    and agrees(a.from.x, a.to.x, b.from.x, b.to.x, at)
    and agrees(a.from.y, a.to.y, b.from.y, b.to.y, at)
}

spec fn is_on_both(at: Meeting) -> Bool {
  at.whole > 0 and 0 <= at.first <= at.whole and 0 <= at.second <= at.whole
}

// Both places have the same coordinate on one axis.
spec fn agrees(a_from: Int, a_to: Int, b_from: Int, b_to: Int, at: Meeting) -> Bool {
  a_from * at.whole + (a_to - a_from) * at.first == b_from * at.whole + (b_to - b_from) * at.second
}

// Wherever `found` is at a segment's end, `other` is at the same end.
pub spec fn has_same_ends(found: Meeting, other: Meeting) -> Bool {
  (if found.first == 0 { other.first == 0 })
    and (if found.first == found.whole { other.first == other.whole })
    and (if found.second == 0 { other.second == 0 })
    and (if found.second == found.whole { other.second == other.whole })
}

// Returns where two segments meet. If they share a stretch, this is the middle of it, so that an
// end is only returned when they share nothing else.
pub fn meeting(a: Segment, b: Segment) -> Meeting? {
  claim if result is some(found) { is_shared(a, b, found) }
  claim every at: Meeting {
    if is_shared(a, b, at) { result is some(found) and has_same_ends(found, at) }
  }

  if a.cross(b) != 0 { angled_meeting(a, b) } else { parallel_meeting(a, b) }
}

// Solves for the one point that's on both lines, by Cramer's rule.
fn angled_meeting(a: Segment, b: Segment) -> Meeting? {
  require a.cross(b) != 0
  claim if result is some(found) { is_shared(a, b, found) }
  claim every at: Meeting {
    if is_shared(a, b, at) { result is some(found) and has_same_ends(found, at) }
  }

  found = if a.cross(b) > 0 {
    Meeting { first: b.side(a.from), second: -a.side(b.from), whole: a.cross(b) }
  } else {
    Meeting { first: -b.side(a.from), second: a.side(b.from), whole: -a.cross(b) }
  }

  prove every at: Meeting {
    if is_shared(a, b, at) { is_on_both(found) and has_same_ends(found, at) }
  } by {
    // Any shared place is the same two fractions as the one that was found.
    cramers_rule(a, b, at)
    equal_fractions(at.first, at.whole, found.first, found.whole)
    equal_fractions(at.second, at.whole, found.second, found.whole)
  }

  if 0 <= found.first <= found.whole and 0 <= found.second <= found.whole { found } else { none }
}

// Parallel segments only meet if they're on one line, and then one axis decides.
fn parallel_meeting(a: Segment, b: Segment) -> Meeting? {
  require a.cross(b) == 0
  claim if result is some(found) { is_shared(a, b, found) }
  claim every at: Meeting {
    if is_shared(a, b, at) { result is some(found) and has_same_ends(found, at) }
  }

  prove every at: Meeting {
    if is_shared(a, b, at) { a.side(b.from) == 0 }
  } by {
    cramers_rule(a, b, at)
  }

  if a.side(b.from) != 0 { return none }
  found = try if a.dx() != 0 {
    overlap(a.from.x, a.to.x, b.from.x, b.to.x)
  } else {
    overlap(a.from.y, a.to.y, b.from.y, b.to.y)
  }

  proof one_axis_decides(a, b, found)
  found
}

// Returns the middle of what two ranges on one axis share. Each may run in either direction.
fn overlap(a_from: Coordinate, a_to: Coordinate, b_from: Coordinate, b_to: Coordinate) -> Meeting? {
  require a_from != a_to, b_from != b_to
  claim if result is some(found) {
    is_on_both(found) and agrees(a_from, a_to, b_from, b_to, found)
  }

  claim every at: Meeting {
    if is_on_both(at) and agrees(a_from, a_to, b_from, b_to, at) {
      result is some(found) and has_same_ends(found, at)
    }
  }

  low = max(min(a_from, a_to), min(b_from, b_to))
  high = min(max(a_from, a_to), max(b_from, b_to))
  if low > high { return none }

  a_size = (a_to - a_from).abs()
  b_size = (b_to - b_from).abs()
  Meeting {
    first: (low + high - 2 * a_from).abs() * b_size,
    second: (low + high - 2 * b_from).abs() * a_size,
    whole: 2 * a_size * b_size,
  }
}

proof fn cramers_rule(a: Segment, b: Segment, at: Meeting) {
  require is_shared(a, b, at)
  claim at.first * a.cross(b) == b.side(a.from) * at.whole
  claim at.second * a.cross(b) == -a.side(b.from) * at.whole
}

proof fn equal_fractions(part: Int, whole: Int, other_part: Int, other_whole: Int) {
  require 0 <= part <= whole, whole > 0, other_whole > 0, part * other_whole == other_part * whole
  claim 0 <= other_part <= other_whole
  claim if other_part == 0 { part == 0 }
  claim if other_part == other_whole { part == whole }
}

proof fn one_axis_decides(a: Segment, b: Segment, at: Meeting) {
  require a.cross(b) == 0, a.side(b.from) == 0
  claim if a.dx() != 0 and agrees(a.from.x, a.to.x, b.from.x, b.to.x, at) {
    agrees(a.from.y, a.to.y, b.from.y, b.to.y, at)
  }

  claim if a.dx() == 0 { agrees(a.from.x, a.to.x, b.from.x, b.to.x, at) }

  spec x_gap = (a.from.x - b.from.x) * at.whole + a.dx() * at.first - b.dx() * at.second
  spec y_gap = (a.from.y - b.from.y) * at.whole + a.dy() * at.first - b.dy() * at.second

  // Both terms on the right are zero, so the gap on one axis fixes the gap on the other.
  prove a.dy() * x_gap - a.dx() * y_gap == a.side(b.from) * at.whole + a.cross(b) * at.second
  prove a.dy() * x_gap == a.dx() * y_gap
}

// Measures from a spot of floor to the nearest pipe that no wall hides.
import ./line_tree { LineTree }
import ./outline { Outline }
import ./pipe { Piece }
import ./plane { Bounds, Line, Spot, tolerance }

// The walls and the pipe that matter to one room.
pub type Sight { pub readonly walls: List<Line>, pub readonly pieces: List<Piece>, tree: LineTree }

// No spot of this room is inside a smaller one, so the pipe that those enclose is never in sight.
pub fn Sight.new(
  room: Outline,
  all_walls: [Line],
  all_pieces: [Piece],
  smaller: [Outline],
) -> Sight {
  claim identical(result.walls, walls_touching(room, all_walls))
  claim every kept in result.pieces {
    any piece in all_pieces { identical(piece, kept) }
  }

  walls = all_walls.filter(wall => room.touches(wall))
  pieces = all_pieces.filter(piece => {
    room.touches(piece.line) and not smaller.any(inner => inner.encloses(piece.line))
  })

  Sight { walls, tree: LineTree(pieces.map(piece => piece.line)), pieces }
}

pub spec fn walls_touching(room: Outline, all_walls: [Line]) -> [Line] {
  all_walls.filter(wall => room.touches(wall))
}

// Where rooms overlap, the wall may be another room's.
pub fn Sight.is_on_wall(self, spot: Spot) -> Bool { @walls.any(wall => wall.has(spot)) }

// The spot has to be in the room, and not in a smaller one or on a wall. Returns infinity if no
// pipe is in sight.
pub fn Sight.distance_to_pipe(self, spot: Spot) -> F64 {
  claim is_to_visible_pipe(result, spot, @pieces, @walls)

  // The nearest pipe is nearly always in sight, and it's much quicker to find with no walls.
  nearest = @tree.nearest(spot, _ => false, index => @pieces[index].line.distance_to(spot))
    else return F64.infinity()
  piece = @pieces[nearest.line]
  if visible_distance(spot, piece.line, piece.bulge, @walls) == nearest.distance {
    return nearest.distance
  }

  visible = @tree.nearest(
    spot,
    bounds => is_hidden(spot, bounds, @walls),
    index => visible_distance(spot, @pieces[index].line, @pieces[index].bulge, @walls),
  )

  visible?.distance else F64.infinity()
}

// The distance is infinite, or it's the distance to a part of the pipe that's in no wall's shadow.
pub spec fn is_to_visible_pipe(distance: F64, spot: Spot, pieces: [Piece], walls: [Line]) -> Bool {
  distance == F64.infinity() or any piece in pieces {
    is_to_visible_part(distance, spot, piece.line, piece.bulge, walls)
  }
}

spec fn is_to_visible_part(
  distance: F64,
  spot: Spot,
  line: Line,
  bulge: F64,
  walls: [Line],
) -> Bool {
  is_all_visible = every wall in walls { shadow(wall, spot, line, bulge) is none }
  (is_all_visible and distance == line.distance_to(spot)) or any part: Span {
    is_visible(part, spot, line, bulge, walls) and distance == part.of(line).distance_to(spot)
  }
}

spec fn is_visible(part: Span, spot: Spot, line: Line, bulge: F64, walls: [Line]) -> Bool {
  0.0 <= part.low < part.high <= 1.0 and every wall in walls {
    if shadow(wall, spot, line, bulge) is some(hidden) {
      hidden.high <= part.low or part.high <= hidden.low
    }
  }
}

// From outside a rectangle, every line of sight into it passes one of its sides.
fn is_hidden(spot: Spot, bounds: Bounds, walls: [Line]) -> Bool {
  not bounds.has(spot)
    and bounds.sides().all(side => visible_distance(spot, side, 0.0, walls) == F64.infinity())
}

// A part of a line, between two shares of it.
type Span { low: F64, high: F64 }

fn Span.of(self, line: Line) -> Line { Line { from: line.at(@low), to: line.at(@high) } }

// The nearest part of a line may be hidden while another part of it shows past a corner.
fn visible_distance(spot: Spot, line: Line, bulge: F64, walls: [Line]) -> F64 {
  claim if result < F64.infinity() { is_to_visible_part(result, spot, line, bulge, walls) }

  var shadows = walls.filter_map(wall => shadow(wall, spot, line, bulge))
  if shadows.is_empty() { return line.distance_to(spot) }
  shadows.sort_by(span => span.low)
  shadows.push(Span { low: 1.0, high: 1.0 })

  var best = F64.infinity(), hidden_until = 0.0
  prove every span in shadows { 0.0 <= span.low <= span.high <= 1.0 }
  prove every i, a in shadows {
    every j, b in shadows {
      if i <= j { a.low <= b.low }
    }
  }

  for index, span in shadows {
    invariant 0.0 <= hidden_until <= 1.0
    invariant every done in shadows[..index] { done.high <= hidden_until }

    if span.low > hidden_until {
      gap = Span { low: hidden_until, high: span.low }

      // The earlier shadows end before the gap, and since they're sorted, the rest start after it.
      prove is_visible(gap, spot, line, bulge, walls)
      best = min(best, gap.of(line).distance_to(spot))
    }

    hidden_until = max(hidden_until, span.high)
  }

  best
}

// Returns the part of the line that's on or behind the wall, as seen from the spot. A chord can be
// in sight where its bend isn't, so the shadow is widened by the bulge.
fn shadow(wall: Line, spot: Spot, line: Line, bulge: F64) -> Span? {
  claim if result is some(span) { 0.0 <= span.low <= span.high <= 1.0 }

  side = wall.side(spot)
  if side == 0.0 { return none }  // It's seen edge on, so the walls at its ends do the hiding.
  (left, right) = if side > 0.0 { (wall.to, wall.from) } else { (wall.from, wall.to) }

  var span = Span { low: 0.0, high: 1.0 }
  span = try span.left_of(Line { from: left, to: right }, line, bulge)
  span = try span.left_of(Line { from: spot, to: right }, line, bulge)
  span.left_of(Line { from: left, to: spot }, line, bulge)
}

// Keeps what's on the boundary or to its left. The tolerance makes the shadows of two walls overlap
// where they join, so that rounding leaves no crack between them.
fn Span.left_of(self, boundary: Line, line: Line, bulge: F64) -> Span? {
  claim if result is some(kept) and @low <= @high { @low <= kept.low <= kept.high <= @high }

  slack = (bulge + tolerance) * boundary.length()
  at_start = boundary.side(line.from) + slack
  at_end = boundary.side(line.to) + slack
  if at_start < 0.0 and at_end < 0.0 { return none }

  var kept = self
  if at_start < 0.0 { kept.low = max(@low, at_start / (at_start - at_end)) }
  if at_end < 0.0 { kept.high = min(@high, at_start / (at_start - at_end)) }
  if kept.low <= kept.high { kept } else { none }
}

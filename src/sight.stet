// Measures from a spot of floor to the nearest pipe that no wall hides.
import ./line_tree { LineTree }
import ./outline { Outline }
import ./plane { Line, Spot, tolerance }

// The walls and the pipe that matter to one room.
pub type Sight { walls: List<Line>, pipe: List<Line>, tree: LineTree }

pub fn Sight.new(room: Outline, all_walls: [Line], all_pipe: [Line]) -> Sight {
  walls = all_walls.filter(wall => touches(room, wall))
  pipe = all_pipe.filter(line => touches(room, line))
  Sight { walls, tree: LineTree(pipe), pipe }
}

fn touches(room: Outline, line: Line) -> Bool {
  line.bounds().distance_to(room.bounds) <= tolerance and room.approach(line).distance <= tolerance
}

// The spot has to be inside the room, and not on a wall. Returns infinity if no pipe is in sight.
pub fn Sight.distance_to_pipe(self, spot: Spot) -> F64 {
  @tree.least(spot, index => visible_distance(spot, @pipe[index], @walls))
}

// A part of a line, between two shares of it.
type Span { low: F64, high: F64 }

// The nearest part of a line may be hidden while another part of it shows past a corner.
fn visible_distance(spot: Spot, line: Line, walls: [Line]) -> F64 {
  var shadows = walls.filter_map(wall => shadow(wall, spot, line))
  if shadows.is_empty() { return line.distance_to(spot) }
  shadows.sort_by(span => span.low)
  shadows.push(Span { low: 1.0, high: 1.0 })

  var best = F64.infinity(), hidden_until = 0.0
  for span in shadows {
    if span.low > hidden_until {
      best =
        min(best, Line { from: line.at(hidden_until), to: line.at(span.low) }.distance_to(spot))
    }

    hidden_until = max(hidden_until, span.high)
  }

  best
}

// Returns the part of the line that's on or behind the wall, as seen from the spot.
fn shadow(wall: Line, spot: Spot, line: Line) -> Span? {
  side = wall.side(spot)
  if side == 0.0 { return none }  // It's seen edge on, so the walls at its ends do the hiding.
  (left, right) = if side > 0.0 { (wall.to, wall.from) } else { (wall.from, wall.to) }

  var span = Span { low: 0.0, high: 1.0 }
  span = try span.left_of(Line { from: left, to: right }, line)
  span = try span.left_of(Line { from: spot, to: right }, line)
  span.left_of(Line { from: left, to: spot }, line)
}

// Keeps what's on the boundary or to its left. The tolerance makes the shadows of two walls overlap
// where they join, so that rounding leaves no crack between them.
fn Span.left_of(self, boundary: Line, line: Line) -> Span? {
  slack = tolerance * boundary.length()
  at_start = boundary.side(line.from) + slack
  at_end = boundary.side(line.to) + slack
  if at_start < 0.0 and at_end < 0.0 { return none }

  var kept = self
  if at_start < 0.0 { kept.low = max(@low, at_start / (at_start - at_end)) }
  if at_end < 0.0 { kept.high = min(@high, at_start / (at_start - at_end)) }
  if kept.low <= kept.high { kept } else { none }
}

// Works out which parts of the rooms' edges are walls, and where pipe leaves the floor.
import ./line_tree { LineTree }
import ./outline { Outline }
import ./pipe { Piece }
import ./plan { Plan }
import ./plane { Bounds, Line, tolerance }

pub type Walls {
  lines: List<Line>,
  tree: LineTree,
  floors: List<Outline>,  // the rooms and the doors
  floor_tree: LineTree,   // of a diagonal of each one's bounds
  manifold: Bounds,
}

// A wall is any part of a room's edge that neither a door nor the manifold covers.
pub fn Walls.new(plan: Plan) -> Walls {
  lines = plan.rooms
    .flat_map(room => room.outline.edges)
    .flat_map(edge => plan.manifold.cut_out_of(edge))
    .flat_map(edge => uncovered_parts(edge, plan))

  floors = (plan.rooms + plan.doors).map(area => area.outline)
  diagonals = floors.map(outline => Line { from: outline.bounds.low, to: outline.bounds.high })
  Walls {
    tree: LineTree(lines),
    lines,
    floors,
    floor_tree: LineTree(diagonals),
    manifold: plan.manifold,
  }
}

fn uncovered_parts(edge: Line, plan: Plan) -> List<Line> {
  var parts: List<Line> = [edge]
  for door in plan.doors {
    if door.outline.touches(edge) {
      parts = parts.flat_map(part => door.outline.cut_out_of(part))
    }
  }

  parts
}

// Returns the walls that may be the nearest one to some spot on the line, and within the limit of
// it. However wide the limit is, that's only a few.
pub fn Walls.near(self, line: Line, limit: F64) -> List<Line> {
  nearest =
    @tree.nearest(line.from, _ => false, wall => @lines[wall].distance_to(line.from)) else return []

  // All of the line is within this of the wall that's nearest to its start.
  furthest = nearest.distance + line.length()
  @tree.near(line.bounds(), min(limit, furthest) + tolerance).map(wall => @lines[wall])
}

// Returns the parts of the piece where the center line is in no room, no door and not in the
// manifold.
pub fn Walls.off_floor(self, piece: Piece) -> List<Line> {
  parts = @outside_floors(piece.line)
  if not parts.is_empty() or piece.turn == 0.0 { return parts }

  // A bend may leave the floor although its chord doesn't, but then its tangents do too.
  piece.tangents().flat_map(tangent => @outside_floors(tangent))
}

fn Walls.outside_floors(self, line: Line) -> List<Line> {
  var parts = @manifold.cut_out_of(line)
  for floor in @floor_tree.near(line.bounds(), tolerance) {
    parts = parts.flat_map(part => @floors[floor].cut_out_of(part))
  }

  parts
}

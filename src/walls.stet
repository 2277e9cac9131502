// Works out which parts of the rooms' edges are walls.
import ./line_tree { LineTree }
import ./plan { Plan }
import ./plane { Line, tolerance }

pub type Walls { lines: List<Line>, tree: LineTree }

// A wall is any part of a room's edge that neither a door nor the manifold covers.
pub fn Walls.new(plan: Plan) -> Walls {
  lines = plan.rooms
    .flat_map(room => room.outline.edges)
    .flat_map(edge => plan.manifold.cut_out_of(edge))
    .flat_map(edge => uncovered_parts(edge, plan))

  Walls { tree: LineTree(lines), lines }
}

fn uncovered_parts(edge: Line, plan: Plan) -> List<Line> {
  var parts: List<Line> = [edge]
  for door in plan.doors {
    if door.outline.touches(edge) {
      parts = parts.flat_map(part => door.outline.cut_out_of(part))
    }
  }

  parts
}

// Returns the walls that may be the nearest one to some spot on the line, and within the limit of
// it. However wide the limit is, that's only a few.
pub fn Walls.near(self, line: Line, limit: F64) -> List<Line> {
  nearest =
    @tree.nearest(line.from, _ => false, wall => @lines[wall].distance_to(line.from)) else return []

  // All of the line is within this of the wall that's nearest to its start.
  furthest = nearest.distance + line.length()
  @tree.near(line.bounds(), min(limit, furthest) + tolerance).map(wall => @lines[wall])
}

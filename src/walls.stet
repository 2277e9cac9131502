// Finds pipe that comes too near a wall, or leaves the floor.
import ./contacts
import ./faults { Fault, has_fault_in }
import ./line_tree { LineTree }
import ./outline { Outline }
import ./passes { Encounter }
import ./pipe { Piece, Pipe }
import ./plan { Margin, Plan }
import ./plane { Bounds, Line, tolerance }

type Walls {
  lines: List<Line>,
  tree: LineTree,
  floors: List<Outline>,  // the rooms and the doors
  floor_tree: LineTree,   // of a diagonal of each one's bounds
  manifold: Bounds,
}

// Walls are only checked if the plan states a wall-gap.
pub fn find(plan: Plan, pipes: [Pipe]) -> List<Fault> {
  proved require pipes.size == plan.loops.size
  claim every fault in result { fault.problem is :near_wall(_, _) }
  claim result.is_empty() == are_clear_of_walls(pipes, plan)
  claim every pipe in pipes { flags_walls(result, pipe, plan) }

  gap = plan.settings.wall_gap else return []
  walls = Walls(plan)
  var found = List<Fault>()
  for index, pipe in pipes {
    invariant every done in 0..index { flags_walls(found, pipes[done], plan) }

    more = walls.faults_of(plan, plan.loops[index].name, pipe, gap)
    proof faults.joining_keeps_rooms(found, more, plan)
    found.append(more)
  }

  found
}

// All the walls count as one obstacle, so a pass is one fault in a room however many it meets.
fn Walls.faults_of(self, plan: Plan, name: Str, pipe: Pipe, gap: Margin) -> List<Fault> {
  claim every fault in result { fault.problem is :near_wall(_, _) }
  claim result.is_empty() == clears_walls(pipe, self, gap, plan)
  claim every room: Size {
    if nears_wall_in(room, pipe, self, gap, plan) { has_fault_in(room, result, plan) }
  }

  half_diameter = plan.settings.half_diameter()
  margin = half_diameter + F64(gap)
  found = pipe.pieces.filter_map(piece => @encounter(plan, piece, piece.with_doubt(margin)))
  passes.list(
    plan,
    found,
    :rooms_or_nearest,
    distance => :near_wall(name, distance - half_diameter),
  )
}

// Pipe that has left the floor counts as being on a wall.
fn Walls.encounter(self, plan: Plan, piece: Piece, limit: F64) -> Encounter? {
  claim (result is none)
    == (@off_floor(piece).is_empty()
      and every wall in @near(piece.line, limit) { piece.line.approach(wall).distance > limit })

  var found = @near(piece.line, limit)
    .filter_map(wall => contacts.with_line(piece, wall, limit, :first_along_pipe))
  found.append(@off_floor(piece).map(part => contacts.all_along(piece, part)))
  if found.is_empty() { return none }
  Encounter(plan, piece, found, part => {
    @near(part, limit).filter_map(wall => passes.too_near(plan, part, wall, limit))
  })
}

// A wall is any part of a room's edge that neither a door nor the manifold covers.
fn Walls.new(plan: Plan) -> Walls {
  lines = plan.rooms
    .flat_map(room => room.outline.edges)
    .flat_map(edge => plan.manifold.cut_out_of(edge))
    .flat_map(edge => uncovered_parts(edge, plan))

  floors = (plan.rooms + plan.doors).map(area => area.outline)
  diagonals = floors.map(outline => Line { from: outline.bounds.low, to: outline.bounds.high })
  Walls {
    tree: LineTree(lines),
    lines,
    floors,
    floor_tree: LineTree(diagonals),
    manifold: plan.manifold,
  }
}

fn uncovered_parts(edge: Line, plan: Plan) -> List<Line> {
  var parts: List<Line> = [edge]
  for door in plan.doors {
    if door.outline.touches(edge) {
      parts = parts.flat_map(part => door.outline.cut_out_of(part))
    }
  }

  parts
}

// Returns the walls that may be the nearest one to some spot on the line, and within the limit of
// it. However wide the limit is, that's only a few.
fn Walls.near(self, line: Line, limit: F64) -> List<Line> {
  nearest =
    @tree.nearest(line.from, _ => false, wall => @lines[wall].distance_to(line.from)) else return []

  // All of the line is within this of the wall that's nearest to its start.
  furthest = nearest.distance + line.length()
  @tree.near(line.bounds(), min(limit, furthest) + tolerance).map(wall => @lines[wall])
}

// Returns the parts of the piece where the center line is in no room, no door and not in the
// manifold.
fn Walls.off_floor(self, piece: Piece) -> List<Line> {
  parts = @outside_floors(piece.line)
  if not parts.is_empty() or piece.turn == 0.0 { return parts }

  // A bend may leave the floor although its chord doesn't, but then its tangents do too.
  piece.tangents().flat_map(tangent => @outside_floors(tangent))
}

fn Walls.outside_floors(self, line: Line) -> List<Line> {
  var parts = @manifold.cut_out_of(line)
  for floor in @floor_tree.near(line.bounds(), tolerance) {
    parts = parts.flat_map(part => @floors[floor].cut_out_of(part))
  }

  parts
}

// ---- What the claims mean. These spell out each limit again, so that a slip above fails. ----

pub spec fn are_clear_of_walls(pipes: [Pipe], plan: Plan) -> Bool {
  gap = plan.settings.wall_gap else return true
  every pipe in pipes { clears_walls(pipe, Walls(plan), gap, plan) }
}

pub spec fn flags_walls(listed: [Fault], pipe: Pipe, plan: Plan) -> Bool {
  gap = plan.settings.wall_gap else return true
  every room: Size {
    if nears_wall_in(room, pipe, Walls(plan), gap, plan) { has_fault_in(room, listed, plan) }
  }
}

// No piece is off the floor, or could be within the gap of a wall.
spec fn clears_walls(pipe: Pipe, walls: Walls, gap: Margin, plan: Plan) -> Bool {
  every piece in pipe.pieces {
    limit = F64(plan.settings.diameter) / 2.0 + F64(gap) + piece.bulge + tolerance
    walls.off_floor(piece).is_empty()
      and every wall in walls.near(piece.line, limit) { piece.line.approach(wall).distance > limit }
  }
}

// Some piece of the pipe was measured as too near to a wall, inside this room.
spec fn nears_wall_in(room: Size, pipe: Pipe, walls: Walls, gap: Margin, plan: Plan) -> Bool {
  any piece in pipe.pieces {
    limit = F64(plan.settings.diameter) / 2.0 + F64(gap) + piece.bulge + tolerance
    walls.encounter(plan, piece, limit) is some(found) and found.is_in(room)
  }
}

// Divides a room's floor into square patches, measures each, and finds the cold ones.
import ./faults { Fault }
import ./grid { Point }
import ./outline { Outline }
import ./pipe { Piece, Pipe }
import ./plan { Plan }
import ./plane { Line, Spot, nearest_point, spot_of, tolerance }
import ./sight { Sight, is_to_visible_pipe, walls_touching }

// A patch is whatever its middle is. The distance is infinite if no pipe is in sight.
pub type Patch = outside | unheated | cabinet | heated(distance: F64)

pub fn Patch.is_cold(self, reach: Int) -> Bool {
  self is :heated(distance) and distance > F64(reach) + tolerance
}

// The patches run in rows from the lowest corner of the room's bounds. Those in the last row and
// the last column may be cut short.
pub type Floor {
  pub readonly low: Point,
  pub readonly high: Point,
  pub readonly patch_size: Int,
  pub readonly columns: Int,
  pub readonly rows: Int,
  pub readonly patches: List<Patch>,
}

pub fn measure(plan: Plan, pipes: [Pipe]) -> List<Floor> {
  claim are_floors_of(result, plan, pipes)
  claim every floor in result { spares_unheated(floor, plan) }

  walls = plan.rooms.flat_map(room => room.outline.edges)
  pieces = pipes.flat_map(pipe => pipe.pieces)
  List.filled_by(plan.rooms.size, room => {
    outline = plan.rooms[room].outline
    Floor(plan, room, Sight(outline, walls, pieces, smaller_rooms(plan, outline)))
  })
}

// Returns the rooms that may take some of the outline's floor by being smaller.
fn smaller_rooms(plan: Plan, outline: Outline) -> List<Outline> {
  plan.rooms.filter_map(room => {
    may_overlap = room.outline.bounds.distance_to(outline.bounds) <= tolerance
    if may_overlap and room.outline.area < outline.area { room.outline } else { none }
  })
}

// Each room is measured to the pipes, past the walls of every room that touch it.
pub spec fn are_floors_of(floors: [Floor], plan: Plan, pipes: [Pipe]) -> Bool {
  walls = plan.rooms.flat_map(room => room.outline.edges)
  pieces = pipes.flat_map(pipe => pipe.pieces)
  floors.size == plan.rooms.size and every room, floor in floors {
    is_measured(floor, plan, room, pieces, walls_touching(plan.rooms[room].outline, walls))
  }
}

// Just the heated patches have a distance, and none is to pipe that a wall hides.
spec fn is_measured(floor: Floor, plan: Plan, room: Int, pieces: [Piece], walls: [Line]) -> Bool {
  every index, patch in floor.patches {
    spot = spot_of(floor.middle(index))
    (patch is :heated(_)) == is_heated(spot, plan, room, walls)
      and if patch is :heated(distance) { is_to_visible_pipe(distance, spot, pieces, walls) }
  }
}

spec fn is_heated(spot: Spot, plan: Plan, room: Int, walls: [Line]) -> Bool {
  (plan.room_including_walls(spot) is some(found) and found == room)
    and (every wall in walls { not wall.has(spot) })
    and (every area in plan.cabinets { not area.outline.covers(spot) })
    and (every area in plan.unheated { not area.outline.covers(spot) })
}

pub spec fn is_unheated(plan: Plan, point: Point) -> Bool {
  any area in plan.unheated { area.outline.covers(spot_of(point)) }
}

pub spec fn spares_unheated(floor: Floor, plan: Plan) -> Bool {
  every index, patch in floor.patches {
    if patch is :heated(_) { not is_unheated(plan, floor.middle(index)) }
  }
}

fn Floor.new(plan: Plan, room: Size, sight: Sight) -> Floor {
  claim spares_unheated(result, plan)
  claim is_measured(result, plan, room, sight.pieces, sight.walls)

  area = plan.rooms[room]
  (columns, rows) = area.patch_counts(plan.settings.patch_size)
  var floor = Floor {
    low: nearest_point(area.outline.bounds.low),
    high: nearest_point(area.outline.bounds.high),
    patch_size: plan.settings.patch_size,
    columns,
    rows,
    patches: [],
  }

  floor.patches = List.filled_by(columns * rows, index => {
    patch_at(plan, room, sight, spot_of(floor.middle(index)))
  })

  floor
}

fn patch_at(plan: Plan, room: Size, sight: Sight, spot: Spot) -> Patch {
  claim (result is :heated(_)) == is_heated(spot, plan, room, sight.walls)
  claim if result is :heated(distance) {
    is_to_visible_pipe(distance, spot, sight.pieces, sight.walls)
  }

  if plan.room_including_walls(spot) != room or sight.is_on_wall(spot) { return :outside }
  if plan.cabinets.any(area => area.outline.covers(spot)) { return :cabinet }
  if plan.unheated.any(area => area.outline.covers(spot)) { return :unheated }
  :heated(sight.distance_to_pipe(spot))
}

// Returns a patch's lowest and highest corners.
fn Floor.corners(self, index: Int) -> (Point, Point) {
  x = @low.x + index % @columns * @patch_size
  y = @low.y + index / @columns * @patch_size
  (Point { x, y }, Point { x: min(x + @patch_size, @high.x), y: min(y + @patch_size, @high.y) })
}

// This is on whole millimeters, so which outlines cover it is decided exactly.
fn Floor.middle(self, index: Int) -> Point {
  (low, high) = @corners(index)
  Point { x: (low.x + high.x).floor_div(2), y: (low.y + high.y).floor_div(2) }
}

fn Floor.patch_area(self, index: Int) -> Int {
  claim result == @area_at(index)

  (low, high) = @corners(index)
  (high.x - low.x) * (high.y - low.y)
}

pub fn Floor.heated_area(self) -> Int {
  var area = 0
  for index, patch in @patches {
    if patch is :heated(_) { area += @patch_area(index) }
  }

  area
}

// Returns the greatest distance from heated floor to a pipe, or none if there's no heated floor.
pub fn Floor.furthest(self) -> F64? {
  var furthest: F64? = none
  for patch in @patches {
    if patch is :heated(distance) { furthest = max(furthest else distance, distance) }
  }

  furthest
}

// Returns a fault for each group of cold patches that share sides, at its patch that's furthest
// from a pipe.
pub fn Floor.cold_faults(self, reach: Int) -> List<Fault> {
  claim every fault in result { is_cold_patch(fault, self, reach) }
  claim result.is_empty() == every patch in @patches { not patch.is_cold(reach) }

  // Every cold patch is counted once, and no other floor is.
  claim result.sum(fault => cold_area(fault))
    == @area_of(@patches.map(patch => patch.is_cold(reach)))

  var ungrouped = @patches.map(patch => patch.is_cold(reach)), found = List<Fault>()
  for index in 0..@patches.size {
    invariant ungrouped.size == @patches.size
    invariant every at, is_left in ungrouped {
      if is_left { at >= index and @patches[at].is_cold(reach) }
    }

    invariant every fault in found { is_cold_patch(fault, self, reach) }
    invariant if found.is_empty() {
      every at, patch in @patches { ungrouped[at] == patch.is_cold(reach) }
    }

    invariant found.sum(fault => cold_area(fault)) + @area_of(ungrouped)
      == @area_of(@patches.map(patch => patch.is_cold(reach)))

    if not ungrouped[index] { continue }
    group = @take_group(index, edit ungrouped)
    worst = group.max_by(member => @distance(member)) else panic("a group has its first patch")
    area = group.sum(member => @patch_area(member))
    found.push(Fault { at: @middle(worst), problem: :cold(area, @distance(worst)) })
  }

  found
}

// The fault is at the middle of a cold patch, and gives that patch's distance.
pub spec fn is_cold_patch(fault: Fault, floor: Floor, reach: Int) -> Bool {
  fault.problem is :cold(_, distance) and any index, patch in floor.patches {
    patch.is_cold(reach) and identical(patch, :heated(distance)) and fault.at == floor.middle(index)
  }
}

spec fn cold_area(fault: Fault) -> Int {
  if fault.problem is :cold(area, _) { area } else { 0 }
}

spec fn Floor.area_of(self, is_chosen: [Bool]) -> Int {
  range_list(0, is_chosen.size).sum(index => if is_chosen[index] { @area_at(index) } else { 0 })
}

spec fn Floor.area_at(self, index: Int) -> Int {
  opaque
  if @columns == 0 { return 0 }
  width = min(@patch_size, @high.x - @low.x - index % @columns * @patch_size)
  height = min(@patch_size, @high.y - @low.y - index / @columns * @patch_size)
  width * height
}

fn Floor.distance(self, index: Int) -> F64 {
  :heated(distance) = @patches[index] else panic("only heated floor is measured")
  distance
}

fn Floor.take_group(self, first: Int, edit ungrouped: List<Bool>) -> List<Int> {
  proved require 0 <= first < ungrouped.size and ungrouped[first]
  claim ungrouped.size == (old ungrouped).size and not ungrouped[first]
  claim every at, is_left in ungrouped {
    if is_left { (old ungrouped)[at] }
  }

  claim every member in result { 0 <= member < ungrouped.size and (old ungrouped)[member] }
  claim result.sum(member => @area_at(member)) + @area_of(ungrouped) == @area_of(old ungrouped)

  var group: List<Int> = [first], visited = 0
  ungrouped[first] = false
  while visited < group.size {
    invariant group.sum(member => @area_at(member)) + @area_of(ungrouped) == @area_of(old ungrouped)

    index = group[visited]
    visited += 1
    for (across, up) in [(-1, 0), (1, 0), (0, -1), (0, 1)] {
      column = index % @columns + across
      row = index / @columns + up
      if 0 <= column < @columns and 0 <= row < @rows and ungrouped[row * @columns + column] {
        proof area_without(self, ungrouped, row * @columns + column)
        ungrouped[row * @columns + column] = false
        group.push(row * @columns + column)
      }
    }
  }

  group
}

proof fn area_without(floor: Floor, is_chosen: [Bool], index: Int) {
  require 0 <= index < is_chosen.size, is_chosen[index]
  claim floor.area_of(is_chosen.with_item_at(index, false))
    == floor.area_of(is_chosen) - floor.area_at(index)
}

// What the installer supplies. All lengths are in millimeters.
import ./grid { Point }
import ./outline { Outline }
import ./plane { Bounds, Line, Spot, nearest_point, spot_of, tolerance }

pub type Length = Int where 1 <= it <= grid.max_coordinate
pub type Margin = Int where 0 <= it <= grid.max_coordinate

pub data Settings {
  diameter: Length,     // of the pipe's outside
  bend_radius: Length,  // the tightest that the pipe's center line may bend
  max_length: Length,   // of one loop
  reach: Length,        // floor that's further than this from a pipe's center line is cold
  clearance: Margin,    // between the pipe's outside and a drilling zone
  patch_size: Length,   // the side of the squares in which floor is measured
  wall_gap: Margin?,    // between the pipe's outside and a wall, or none if walls aren't checked
}

// Gaps are stated from the pipe's outside, which is this far from its center line.
pub fn Settings.half_diameter(self) -> F64 { F64(@diameter) / 2.0 }

// Pipe whose center line is within this of a drilling zone is too near it.
pub fn Settings.zone_margin(self) -> F64 { @half_diameter() + F64(@clearance) }

pub data Area { name: Text, outline: Outline }

// Returns how many columns and rows of patches it takes to cover the area's bounds.
pub fn Area.patch_counts(self, patch_size: Length) -> (Int, Int) {
  low = nearest_point(@outline.bounds.low)
  high = nearest_point(@outline.bounds.high)
  ((high.x - low.x).ceil_div(patch_size), (high.y - low.y).ceil_div(patch_size))
}

// A line across the floor. A loop's points are its two ends and the corners between them.
pub data Route { name: Text, points: List<Point> }

pub fn Route.lines(self) -> List<Line> {
  List.filled_by(@points.size - 1, at => Line {
    from: spot_of(@points[at]),
    to: spot_of(@points[at + 1]),
  })
}

pub data Plan {
  settings: Settings,
  manifold: Bounds,
  rooms: List<Area>,
  doors: List<Area>,
  cabinets: List<Area>,
  drilling_zones: List<Area>,
  unheated: List<Area>,
  sleeves: List<Area>,
  joints: List<Route>,
  loops: List<Route>,
}

pub fn Plan.paths(self) -> List<List<Point>> { @loops.map(route => route.points) }

// Returns the position of the smallest room that covers the spot, so that one room may be drawn
// inside another. Of two that are as small, it's the first. Faults and patches go by this.
pub fn Plan.room_including_walls(self, spot: Spot) -> Size? {
  @smallest_room(outline => outline.covers(spot))
}

// The same room, but none if the spot is on that room's wall, allowing for rounding.
pub fn Plan.room_excluding_walls(self, spot: Spot) -> Size? {
  room = try @smallest_room(outline => outline.covers(spot) or outline.is_on_edge(spot))
  if @rooms[room].outline.is_on_edge(spot) { none } else { room }
}

fn Plan.smallest_room(self, is_wanted: fn(Outline) -> Bool) -> Size? {
  var found: Size? = none
  for index, room in @rooms {
    if not is_wanted(room.outline) { continue }
    if found is some(other) and @rooms[other].outline.area <= room.outline.area { continue }
    found = index
  }

  found
}

// Cuts the line wherever it meets or leaves a wall, and returns the parts in order.
pub fn Plan.cut_at_walls(self, line: Line) -> List<Line> {
  var cuts: List<F64> = [0.0, 1.0]
  for room in @rooms {
    if line.bounds().distance_to(room.outline.bounds) > tolerance { continue }
    for wall in room.outline.edges {
      share = line.passing_share(wall) else continue
      if line.approach(wall).distance <= tolerance { cuts.push(share) }
    }
  }

  cuts.sort_by(share => share)
  List.filled_by(cuts.size - 1, at => Line { from: line.at(cuts[at]), to: line.at(cuts[at + 1]) })
}

// Takes a part that `cut_at_walls` returned, and returns the room that it runs through. It's all in
// one room, or along one wall, so its middle decides. This tries every room, so ask it last.
pub fn Plan.room_of_part(self, part: Line) -> Size? { @room_excluding_walls(part.at(0.5)) }

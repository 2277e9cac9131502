// What the installer supplies. All lengths are in millimeters.
import ./grid { Point }
import ./outline { Outline }
import ./plane { Bounds, Line, Spot, nearest_point, spot_of }

pub type Length = Int where 1 <= it <= grid.max_coordinate
pub type Margin = Int where 0 <= it <= grid.max_coordinate

pub data Settings {
  diameter: Length,     // of the pipe's outside
  bend_radius: Length,  // the tightest that the pipe's center line may bend
  max_length: Length,   // of one loop
  reach: Length,        // floor that's further than this from a pipe's center line is cold
  clearance: Margin,    // between the pipe's outside and a drilling zone
  patch_size: Length,   // the side of the squares in which floor is measured
}

pub data Area { name: Text, outline: Outline }

// Returns how many columns and rows of patches it takes to cover the area's bounds.
pub fn Area.patch_counts(self, patch_size: Length) -> (Int, Int) {
  low = nearest_point(@outline.bounds.low)
  high = nearest_point(@outline.bounds.high)
  ((high.x - low.x).ceil_div(patch_size), (high.y - low.y).ceil_div(patch_size))
}

// A line across the floor. A loop's points are its two ends and the corners between them.
pub data Route { name: Text, points: List<Point> }

pub fn Route.lines(self) -> List<Line> {
  List.filled_by(@points.size - 1, at => Line {
    from: spot_of(@points[at]),
    to: spot_of(@points[at + 1]),
  })
}

pub data Plan {
  settings: Settings,
  manifold: Bounds,
  rooms: List<Area>,
  cabinets: List<Area>,
  drilling_zones: List<Area>,
  unheated: List<Area>,
  sleeves: List<Area>,
  joints: List<Route>,
  loops: List<Route>,
}

pub fn Plan.paths(self) -> List<List<Point>> { @loops.map(route => route.points) }

// Returns the position of the smallest room that covers the spot, so that one room may be drawn
// inside another. Of two that are as small, it's the first.
pub fn Plan.room_at(self, spot: Spot) -> Size? {
  var found: Size? = none
  for index, room in @rooms {
    if not room.outline.covers(spot) { continue }
    if found is some(other) and @rooms[other].outline.area <= room.outline.area { continue }
    found = index
  }

  found
}

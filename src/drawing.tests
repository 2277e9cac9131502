// Helpers that let tests write geometry the way a plan does.
import ./grid { Point, Segment }
import ./plane { Line, Spot, spot_of }

// Reads points such as "0,0 100,0".
pub fn points(text: Str) -> List<Point> {
  text.words().map(word => {
    (x, some(y)) = word.cut(',') else panic("a point has a comma")
    Point { x: x.to_int() else panic("x is a number"), y: y.to_int() else panic("y is a number") }
  })
}

pub fn written(path: [Point]) -> Text { path.map(each => "{each}").join(" ") }

pub fn point(text: Str) -> Point { points(text)[0] }

pub fn segment(text: Str) -> Segment { Segment { from: points(text)[0], to: points(text)[1] } }

pub fn spot(text: Str) -> Spot { spot_of(point(text)) }

pub fn line(text: Str) -> Line { Line { from: spot(text), to: spot_of(points(text)[1]) } }

// A coordinate in hundreds of millimeters. There are so few that generated lines often meet.
pub type Hundreds = Int where 0 <= it <= 12

// A rectangle that tests generate. There are so few places that edges often meet each other, a pipe
// along y = 0 and the ends of a fault.
pub data Block { left: Column, width: Column, bottom: Row, height: Row }

pub type Column = Int where 0 <= it <= 6
pub type Row = Int where 0 <= it <= 3

// Returns two opposite corners, on a grid of 5 mm.
pub fn Block.fine_corners(self) -> List<Point> {
  low = Point { x: 10 + 5 * @left, y: 5 * (@bottom - 2) }
  [low, Point { x: low.x + 5 * (@width + 1), y: low.y + 5 * (@height + 1) }]
}

// The same, on a grid of 10 by 8 mm. With no extra size, the block may be a line or a point.
pub fn Block.coarse_corners(self, extra: Int) -> List<Point> {
  low = Point { x: 10 * @left, y: 8 * (@bottom - 3) }
  [low, Point { x: low.x + 10 * (@width + extra), y: low.y + 8 * (2 * @height + extra) }]
}

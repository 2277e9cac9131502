// Helpers that let tests write geometry the way a plan does.
import ./grid { Point, Segment }
import ./plane { Line, Spot, spot_of }

// Reads points such as "0,0 100,0".
pub fn points(text: Str) -> List<Point> {
  text.words().map(word => {
    (x, some(y)) = word.cut(',') else panic("a point has a comma")
    Point { x: x.to_int() else panic("x is a number"), y: y.to_int() else panic("y is a number") }
  })
}

pub fn written(path: [Point]) -> Text { path.map(each => "{each}").join(" ") }

pub fn point(text: Str) -> Point { points(text)[0] }

pub fn segment(text: Str) -> Segment { Segment { from: points(text)[0], to: points(text)[1] } }

pub fn spot(text: Str) -> Spot { spot_of(point(text)) }

pub fn line(text: Str) -> Line { Line { from: spot(text), to: spot_of(points(text)[1]) } }

// A coordinate in hundreds of millimeters. There are so few that generated lines often meet.
pub type Hundreds = Int where 0 <= it <= 12

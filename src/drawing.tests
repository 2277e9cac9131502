// Helpers that let tests write geometry the way a plan does.
import ./grid { Point, Segment }

// Reads points such as "0,0 100,0".
pub fn points(text: Str) -> List<Point> {
  text.words().map(word => {
    (x, some(y)) = word.cut(',') else panic("a point has a comma")
    Point { x: x.to_int() else panic("x is a number"), y: y.to_int() else panic("y is a number") }
  })
}

pub fn point(text: Str) -> Point { points(text)[0] }

pub fn segment(text: Str) -> Segment { Segment { from: points(text)[0], to: points(text)[1] } }

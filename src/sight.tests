import ./drawing { line, points, spot }
import ./grid { Point, Segment }
import ./plane { spot_of }

const square = "0,0 1000,1000"

// A room with a partition 20 mm thick, which runs from the top wall to the middle.
const divided = "0,0 1000,0 1000,1000 520,1000 520,500 500,500 500,1000 0,1000"

fn straight(run: Line) -> Piece {
  Piece { line: run, leg: 0, start: 0.0, length: run.length(), bulge: 0.0 }
}

fn distance(room: Str, pipe: Str, from: Str) -> F64 {
  shape = Outline(points(room))
  Sight(shape, shape.edges, [straight(line(pipe))]).distance_to_pipe(spot(from)).round_to(3)
}

test "pipe in the room is measured straight" {
  expect distance(square, "-500,100 1500,100", "300,250") == 150.0
}

test "pipe outside the room, or in its wall, is out of sight" {
  pipe = each("-500,-1 1500,-1", "-500,0 1500,0", "-50,50 50,-50", "0,0 -50,-50")
  expect distance(square, pipe, "25,25") == F64.infinity()
}

test "only the part of a pipe that's inside the room counts" {
  expect distance(square, "-100,0 100,800", "10,100") == F64(10).hypot(300.0).round_to(3)
}

test "a wall hides pipe in the same room, apart from what shows past its end" {
  expect distance(divided, "540,600 540,900", "480,800") == F64.infinity()
  expect distance(divided, "600,0 600,900", "400,600") == F64(200).hypot(200.0).round_to(3)
}

type Place = Int where -2 <= it <= 22

// The model steps along the pipe, and tests each line of sight with the exact, proved geometry.
test "it matches trying every millimeter of the pipe" (
  eye: (Place, Place),
  start: (Place, Place),
  step: (i8, i8),
) {
  corners = points(each(divided, "0,0 1000,100 900,1000 500,300 450,900 300,350 100,1000"))
  shape = Outline(corners)
  from = Point { x: eye.0 * 50 + 1, y: eye.1 * 50 + 2 }
  if not shape.covers(spot_of(from)) or shape.has_on_edge(spot_of(from)) { return }

  along = List.filled_by(1001, at => Point {
    x: start.0 * 50 + at * (Int(step.0) % 2),
    y: start.1 * 50 + at * (Int(step.1) % 2),
  })

  walls = List.filled_by(corners.size, at => {
    Segment { from: corners[at], to: corners[(at + 1) % corners.size] }
  })

  visible = along.filter(to => {
    to == from or walls.all(wall => grid.meeting(Segment { from, to }, wall) is none)
  })

  pipe = straight(Line { from: spot_of(along[0]), to: spot_of(along[1000]) })
  found = Sight(shape, shape.edges, [pipe]).distance_to_pipe(spot_of(from))
  match visible.map(to => (spot_of(to) - spot_of(from)).length()).min_by(length => length) {
    some(expected) => expect expected - 1.5 <= found <= expected + 0.001
    none => expect found == F64.infinity()
  }
}

test "among many pipes, the search matches measuring them all" (
  eye: (Place, Place),
  ends: List<[Place; 4]>,
) {
  shape = Outline(points(divided))
  from = spot("{eye.0 * 50 + 1},{eye.1 * 50 + 2}")
  if not shape.covers(from) { return }

  pipes = ends.map(end => {
    (x, y) = (end[0] * 50, end[1] * 50)
    straight(line("{x},{y} {x + end[2] * 9},{y - end[3] * 9}"))
  })

  found = Sight(shape, shape.edges, pipes).distance_to_pipe(from)
  expected = pipes.map(pipe => visible_distance(from, pipe, shape.edges)).min_by(length => length)
    else F64.infinity()
  expect found == expected or found.is_near(expected, tolerance)
}

import math { pi }
import ./drawing { point, points, spot }

fn laid(path: Str) -> Pipe { Pipe(points(path), 80.0) }

fn tight_bends(path: Str) -> Text {
  laid(path).tight_bends.map(bend => "{bend.at} r{bend.radius.round_to(3)}").join(" ")
}

test "a right angle is a quarter circle, to the left or to the right" {
  side = each(1, -1)
  pipe = laid("0,0 1000,0 1000,{side * 500}")
  expect pipe.length().is_near(920.0 + 40.0 * pi + 420.0, tolerance)
  center = spot("920,{side * 80}")
  for piece in pipe.pieces[1..pipe.pieces.size - 1] {
    expect (piece.line.to - center).length().is_near(80.0, tolerance)
    expect piece.line.distance_to(center) >= 80.0 - piece.bulge
  }
}

test "a U-turn fits in exactly twice the radius, at any angle, and not in less" {
  expect tight_bends("0,0 1000,0 1000,160 0,160") == ""
  expect tight_bends("0,0 800,600 704,728 -96,128") == ""
  expect tight_bends("0,0 1000,0 1000,159 0,159") == "1000,0 r79.5 1000,159 r79.5"
}

test "a first or last leg only needs room for one bend" {
  expect tight_bends("0,0 80,0 80,500 0,500") == ""
  expect tight_bends("0,0 79,0 79,500 9,500") == "79,0 r79 79,500 r70"
}

test "a sharp corner needs long legs, and doubling back never fits" {
  expect tight_bends("0,0 1000,0 200,600") == ""
  expect tight_bends("0,0 200,0 40,120") == "200,0 r66.667"
  expect tight_bends("0,500 0,0 1000,0 500,0") == "1000,0 r0"
}

test "a tight corner is measured as it was drawn" {
  expect laid("0,0 1000,0 1000,100 0,100").length() == 2100.0
}

test "the spot after a length is only there if the pipe is longer" {
  expect laid("0,0 1000,0").spot_after(250.0) == spot("250,0")
  expect laid("0,0 1000,0").spot_after(1000.0) is none
}

fn drawn_path(corners: [(i8, i8)]) -> List<Point> {
  grid.straighten(
    points("-2000,0")
      + corners.map(((x, y)) => Point { x: 9 * Int(x), y: 9 * Int(y) })
      + points("2000,0")
  )
}

test "the pipe runs unbroken from end to end, and all of it is measured" (corners: List<(i8, i8)>) {
  path = drawn_path(corners)
  pipe = Pipe(path, 80.0)
  var position = spot_of(path[0]), chords = 0.0
  for piece in pipe.pieces {
    expect (piece.line.from - position).length() <= tolerance
    position = piece.line.to
    chords += piece.line.length()
  }

  expect position == spot("2000,0")
  expect chords - tolerance <= pipe.length() <= chords * 1.0005
}

// Over any stretch, a pipe whose radius is never under 80 turns by at most its length / 80.
test "the pipe only turns too sharply at a corner that's reported" (corners: List<(i8, i8)>) {
  pipe = Pipe(drawn_path(corners), 80.0)
  for at in 1..pipe.pieces.size {
    before = pipe.pieces[at - 1]
    after = pipe.pieces[at]
    if pipe.tight_bends.any(bend => spot_of(bend.at) == before.line.to) { continue }
    turn =
      before.line.step().cross(after.line.step()).atan2(before.line.step().dot(after.line.step()))
    bent = [before, after].sum(piece => if piece.bulge > 0.0 { piece.length / 2.0 } else { 0.0 })
    expect turn.abs() <= bent / 80.0 + tolerance
  }
}

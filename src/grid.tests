import ./drawing { point, points, segment }

fn meeting_point(a: Str, b: Str) -> Point? {
  meeting(segment(a), segment(b)).map(at => segment(a).point_at(at.first, at.whole))
}

test "segments meet where they cross, touch or overlap" {
  expect meeting_point("0,0 10,10", "0,10 10,0") == point("5,5")
  expect meeting_point("0,0 10,0", "4,0 4,9") == point("4,0")
  expect meeting_point("0,0 10,0", "10,0 20,0") == point("10,0")
  expect meeting_point("0,0 0,10", "0,20 0,6") == point("0,8")
}

test "segments that miss don't meet" {
  expect meeting_point("0,0 10,0", "4,1 4,9") is none
  expect meeting_point("0,0 10,0", "11,0 20,0") is none
  expect meeting_point("0,0 10,10", "1,0 11,10") is none
}

test "a miss of less than a nanometer is told from a crossing" {
  long = "-1000000,-1000000 1000000,999999"
  expect meeting_point(long, "999999,999998 999999,0") is none
  expect meeting_point(long, "999999,999999 999999,0") == point("999999,999998")
}

test "straightening keeps the ends, the corners and any doubling back" {
  expect straighten(points("0,0 0,0 1,1 5,5 5,5 9,5 7,5 6,5")) == points("0,0 5,5 9,5 6,5")
}

type Small = Int where 0 <= it <= 4

// Lists every whole-millimeter point that the path passes, in order.
fn walk(path: [Point]) -> List<Point> {
  var passed = copy path.first_items(1)
  for end in 1..path.size {
    (from, to) = (path[end - 1], path[end])
    steps = (to.x - from.x).abs().gcd((to.y - from.y).abs())
    for step in 1..=steps {
      x = from.x + (to.x - from.x) / steps * step
      passed.push(Point { x, y: from.y + (to.y - from.y) / steps * step })
    }
  }

  passed
}

test "a straightened path passes the same points, and has none to spare" (
  corners: List<(Small, Small)>,
) {
  drawn = corners.map(((x, y)) => Point { x, y })
  kept = straighten(drawn)
  expect walk(kept) == walk(drawn)
  for spare in 0..kept.size {
    expect walk(kept[..spare] + kept[spare + 1..]) != walk(drawn)
  }
}

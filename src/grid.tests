import ./drawing { point, points, segment }

fn meeting_point(a: Str, b: Str) -> Point? {
  meeting(segment(a), segment(b)).map(at => segment(a).point_at(at.first, at.whole))
}

test "segments meet where they cross, touch or overlap" {
  expect meeting_point("0,0 10,10", "0,10 10,0") == point("5,5")
  expect meeting_point("0,0 10,0", "4,0 4,9") == point("4,0")
  expect meeting_point("0,0 10,0", "10,0 20,0") == point("10,0")
  expect meeting_point("0,0 0,10", "0,20 0,6") == point("0,8")
}

test "segments that miss don't meet" {
  expect meeting_point("0,0 10,0", "4,1 4,9") is none
  expect meeting_point("0,0 10,0", "11,0 20,0") is none
  expect meeting_point("0,0 10,10", "1,0 11,10") is none
}

test "a miss of less than a nanometer is told from a crossing" {
  long = "-1000000,-1000000 1000000,999999"
  expect meeting_point(long, "999999,999998 999999,0") is none
  expect meeting_point(long, "999999,999999 999999,0") == point("999999,999998")
}

test "straightening keeps the ends, the corners and any doubling back" {
  expect straighten(points("0,0 0,0 1,1 5,5 5,5 9,5 7,5 6,5")) == points("0,0 5,5 9,5 6,5")
}

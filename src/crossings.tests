import ./drawing { points }
import ./samples { faults_in }

fn places(paths: [Str]) -> Text {
  found = find(legs_of(paths.map(path => points(path))))
  Set.of(found.map(each => "{each.at}")).keys().join(" ")
}

test "corners, and ends that share the manifold, aren't crossings" {
  expect places(["0,0 100,0 100,100 0,0", "0,0 -100,0 -100,-100 0,0"]) == ""
}

test "a path crosses itself, or another" {
  expect places(["0,0 100,100 100,0 0,100"]) == "50,50"
  expect places(["0,0 100,0", "30,-10 30,10"]) == "30,0"
}

test "touching counts, even at a corner or an end" {
  expect places(["0,0 50,50 100,0", "0,100 50,50 100,100"]) == "50,50"
  expect places(["0,0 100,0", "50,0 50,50"]) == "50,0"
  expect places(["0,0 100,0", "-50,50 0,0 -50,-50"]) == "0,0"
}

test "doubling back counts, and so does leaving the manifold along the same line" {
  expect places(["0,0 100,0 60,0"]) == "80,0"
  expect places(["0,0 100,0", "0,0 40,0"]) == "20,0"
}

type Small = Int where 0 <= it <= 3

// On so small a grid, legs that meet do so a multiple of 1 / whole along both, for some whole up to
// 18. Returns every such place.
fn meetings_by_trial(a: Segment, b: Segment) -> List<(Int, Int, Int)> {
  var found = List<(Int, Int, Int)>()
  for whole in 10..=18 {
    for first in 0..=whole {
      x = a.from.x * (whole - first) + a.to.x * first
      y = a.from.y * (whole - first) + a.to.y * first
      for second in 0..=whole {
        if x == b.from.x * (whole - second) + b.to.x * second
            and y == b.from.y * (whole - second) + b.to.y * second {
          found.push((x, y, whole))
        }
      }
    }
  }

  found
}

test "a path's crossings match a search of every fraction" (corners: [(Small, Small); 5]) {
  var path = corners.map(((x, y)) => Point { x, y })
  path.dedup()
  var expected = List<(Int, Int)>()
  for i in 0..path.size - 1 {
    for j in i + 1..path.size - 1 {
      var allowed = List<Point>()
      if j == i + 1 { allowed.push(path[j]) }
      if i == 0 and j == path.size - 2 and path[0] == path[j + 1] { allowed.push(path[0]) }
      a = Segment { from: path[i], to: path[i + 1] }
      b = Segment { from: path[j], to: path[j + 1] }
      if meetings_by_trial(a, b).any(((x, y, whole)) => {
        not allowed.any(point => point.x * whole == x and point.y * whole == y)
      }) {
        expected.push((i, j))
      }
    }
  }

  expect find(legs_of([path])).map(found => (Int(found.first), Int(found.second))) == expected
}

test "a crossing names its loops, and is listed once even at a corner" {
  expect faults_in("loop A: 0,0 1000,1000 1000,0 0,1000")
    == ["500,500 crossing: loop A meets itself"]
  expect faults_in("loop A: 0,0 500,500 1000,0\nloop B: 0,1000 500,500 1000,1000")
    == ["500,500 crossing: loop A meets loop B"]
}

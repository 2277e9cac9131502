import ./drawing { line, points, spot }

const l_shape = "0,0 40,0 40,20 20,20 20,40 0,40"

test "two points are a rectangle, and the first corner may be repeated" {
  expect Outline(points("30,20 0,0")).area == 600.0
  expect Outline(points("0,0 0,20 30,0 0,0")).area == 300.0
}

test "an outline has to enclose something, without crossing itself" {
  expect Outline(points(each("", "1,1", "0,0 0,9", "0,0 5,5 0,0"))) fails :no_area
  expect Outline(points("0,0 10,10 10,0 0,10")) fails :crosses_itself(Point { x: 5, y: 5 })
  expect Outline(points("0,0 5,0 10,0")) fails :crosses_itself(_)
}

test "an outline covers its inside and its edges, whichever way it's drawn" {
  corners = points(l_shape)
  shape = Outline(if each(false, true) { corners.reversed() } else { corners })
  for x in -1..=41 {
    for y in -1..=41 {
      is_inside = 0 <= x <= 40 and 0 <= y <= 40 and (x <= 20 or y <= 20)
      expect shape.covers(spot("{x},{y}")) == is_inside
    }
  }
}

test "a line touches an outline from inside, through it or at an edge" {
  shape = Outline(points(l_shape))
  expect shape.touches(line(each("5,5 6,6", "-10,10 70,10", "50,30 20,30")))
  expect not shape.touches(line(each("25,30 50,30", "21,30 50,30")))
}

test "an outline encloses a line only if all of it is inside, and clear of the edges" {
  shape = Outline(points(l_shape))
  expect shape.encloses(line("5,30 30,5"))
  expect not shape.encloses(line(each("15,35 35,15", "10,30 30,10", "5,5 40,5", "25,25 30,30")))
}

test "cutting an outline out of a line leaves what's outside" {
  shape = Outline(points(l_shape))
  expect shape.cut_out_of(line("-20,30 60,30")) == [line("-20,30 0,30"), line("20,30 60,30")]
  expect shape.cut_out_of(line("0,0 80,0")) == [line("40,0 80,0")]
  expect shape.cut_out_of(line("0,50 80,50")) == [line("0,50 80,50")]
  expect shape.cut_out_of(line("1,1 9,9")) == []
}

type Small = Int where 0 <= it <= 6

// Adds up the angles that the edges span, which make a full turn from inside and none from outside.
fn is_inside_or_on(corners: [Point], at: Point) -> Bool {
  var turn = 0.0
  for index, from in corners {
    to = corners[(index + 1) % corners.size]
    cross = (from.x - at.x) * (to.y - at.y) - (from.y - at.y) * (to.x - at.x)
    dot = (from.x - at.x) * (to.x - at.x) + (from.y - at.y) * (to.y - at.y)
    if cross == 0 and dot <= 0 { return true }
    turn += F64(cross).atan2(F64(dot))
  }

  turn.abs() > 3.0
}

test "any outline covers just the points that it winds around, at any size" (
  places: [(Small, Small); 5],
) {
  (origin, scale) = each((0, 1), (-999_999, 333_331))
  corners = places.map(((x, y)) => Point { x: origin + x * scale, y: origin + y * scale })
  drawn = corners[..each(3..=5)]
  shape = Outline(drawn) catch _ { return }
  for x in 0..=6 {
    for y in 0..=6 {
      for nudge in [-1, 0, 1] {
        at = Point { x: origin + x * scale + nudge, y: origin + y * scale }
        expect shape.covers(spot_of(at)) == is_inside_or_on(drawn, at)
      }
    }
  }
}

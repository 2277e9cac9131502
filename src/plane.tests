import ./drawing { line, spot }

test "lines come nearest where they cross, or at an end" {
  expect line("0,0 10,0").approach(line("5,-5 5,5")) == Approach { at: spot("5,0"), distance: 0.0 }
  expect line("0,0 10,0").approach(line("5,3 9,9")) == Approach { at: spot("5,0"), distance: 3.0 }
  expect line("0,0 10,0").approach(line("13,4 20,4")).distance == 5.0
  expect line("0,0 10,0").approach(line("12,0 20,0")).distance == 2.0
}

test "no spot on a line is nearer than its approach" (ends: [(i8, i8); 4]) {
  spots = ends.map(((x, y)) => vec2(F64(x), F64(y)))
  a = Line { from: spots[0], to: spots[1] }
  b = Line { from: spots[2], to: spots[3] }
  found = a.approach(b)
  expect a.distance_to(found.at) <= tolerance
  expect b.distance_to(found.at) == found.distance
  for step in 0..=100 {
    expect b.distance_to(a.at(F64(step) / 100.0)) >= found.distance - tolerance
  }
}

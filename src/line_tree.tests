import vectors { vec2 }

fn line_of(ends: [i8; 4]) -> Line {
  Line { from: vec2(F64(ends[0]), F64(ends[1])), to: vec2(F64(ends[2]), F64(ends[3])) }
}

test "it finds the same near lines as trying them all" (
  all: List<[i8; 4]>,
  probe: [i8; 4],
  distance: u8,
) {
  lines = all.map(ends => line_of(ends))
  bounds = line_of(probe).bounds()
  var expected = List<Size>()
  for index, line in lines {
    if line.bounds().distance_to(bounds) <= F64(distance) { expected.push(index) }
  }

  expect LineTree(lines).near(bounds, F64(distance)) == expected
}

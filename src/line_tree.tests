import vectors { vec2 }

fn line_of(ends: [i8; 4]) -> Line {
  Line { from: vec2(F64(ends[0]), F64(ends[1])), to: vec2(F64(ends[2]), F64(ends[3])) }
}

test "it finds the same near lines as trying them all" (
  all: List<[i8; 4]>,
  probe: [i8; 4],
  distance: u8,
) {
  lines = all.map(ends => line_of(ends))
  bounds = line_of(probe).bounds()
  var expected = List<Size>()
  for index, line in lines {
    if line.bounds().distance_to(bounds) <= F64(distance) { expected.push(index) }
  }

  expect LineTree(lines).near(bounds, F64(distance)) == expected
}

test "it finds the same least distance as trying them all" (all: List<[i8; 4]>, x: i8, y: i8) {
  lines = all.map(ends => line_of(ends))
  spot = vec2(F64(x), F64(y))
  found = LineTree(lines).nearest(spot, _ => false, index => lines[index].distance_to(spot))
  match lines.map(line => line.distance_to(spot)).min_by(distance => distance) {
    some(expected) => {
      nearest = found else panic("there are lines")
      expect nearest.distance.is_near(expected, plane.tolerance)
      expect lines[nearest.line].distance_to(spot) == nearest.distance
    }
    none => expect found is none
  }
}

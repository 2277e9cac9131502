// Finds where drawn paths cross or touch, themselves or each other.
import ./grid { Meeting, Point, Segment, is_rounded, is_shared }

// One straight part of a path. `path` says which path, and `start` which of its points, by
// position.
pub data Leg { segment: Segment, path: Size, start: Size, is_first: Bool, is_last: Bool }

// `first` and `second` are positions in the list of legs.
pub data Crossing { first: Size, second: Size, at: Point }

// Returns the legs of each path in turn. No path may repeat a point straight away.
pub fn legs_of(paths: [List<Point>]) -> List<Leg> {
  claim are_legs_of(result, paths)

  var legs = List<Leg>()
  for path, points in paths {
    invariant every done in 0..path { has_legs(legs, done, paths[done].size - 1) }

    for start in 0..points.size - 1 {
      invariant every leg in legs { leg.path <= path and is_drawn(leg, paths) }
      invariant every k, leg in legs {
        if leg.path == path { start - leg.start == legs.size - k }
      }

      invariant are_in_order(legs)

      segment = Segment { from: points[start], to: points[start + 1] }
      legs.push(Leg {
        segment,
        path,
        start,
        is_first: start == 0,
        is_last: start == points.size - 2,
      })
    }
  }

  legs
}

// Each leg of each path is there once, in order, and there's no other.
pub spec fn are_legs_of(legs: [Leg], paths: [List<Point>]) -> Bool {
  (every leg in legs { is_drawn(leg, paths) })
    and (every path, points in paths { has_legs(legs, path, points.size - 1) })
    and are_in_order(legs)
}

spec fn is_drawn(leg: Leg, paths: [List<Point>]) -> Bool {
  points = paths.get(leg.path) else return false
  leg.start + 1 < points.size
    and leg.segment.from == points[leg.start]
    and leg.segment.to == points[leg.start + 1]
    and leg.is_first == (leg.start == 0)
    and leg.is_last == (leg.start + 2 == points.size)
}

spec fn has_legs(legs: [Leg], path: Int, count: Int) -> Bool {
  every start in 0..count { has_leg(legs, path, start) }
}

spec fn has_leg(legs: [Leg], path: Int, start: Int) -> Bool {
  any leg in legs { leg.path == path and leg.start == start }
}

spec fn are_in_order(legs: [Leg]) -> Bool {
  every first, a in legs {
    every second, b in legs {
      if first < second {
        a.path <= b.path
          and (if a.path == b.path { b.start - a.start == second - first })
          and (if second == first + 1 and not a.is_last { a.path == b.path })
      }
    }
  }
}

fn Leg.is_path_end(self, part: Int, whole: Int) -> Bool {
  (@is_first and part == 0) or (@is_last and part == whole)
}

// Two legs may share the corner that joins them, or a point where both of their paths end.
fn is_connection(a: Leg, b: Leg, are_neighbors: Bool, at: Meeting) -> Bool {
  is_corner = are_neighbors and not a.is_last and at.first == at.whole and at.second == 0
  is_corner or (a.is_path_end(at.first, at.whole) and b.is_path_end(at.second, at.whole))
}

// This spells out what's excused without `is_connection`, so that a slip there fails the proof.
spec fn crosses_at(a: Leg, b: Leg, are_neighbors: Bool, at: Meeting) -> Bool {
  a_starts = at.first == 0
  a_stops = at.first == at.whole
  b_starts = at.second == 0
  b_stops = at.second == at.whole
  is_shared(a.segment, b.segment, at)
    and not (a_stops and b_starts and are_neighbors and not a.is_last)
    and not (a_starts and a.is_first and b_starts and b.is_first)
    and not (a_starts and a.is_first and b_stops and b.is_last)
    and not (a_stops and a.is_last and b_starts and b.is_first)
    and not (a_stops and a.is_last and b_stops and b.is_last)
}

// The legs cross at a place that rounds to this point.
spec fn crosses_near(a: Leg, b: Leg, are_neighbors: Bool, point: Point) -> Bool {
  any at: Meeting {
    crosses_at(a, b, are_neighbors, at) and is_rounded(point, a.segment, at.first, at.whole)
  }
}

spec fn is_real(legs: [Leg], found: Crossing) -> Bool {
  found.first < found.second < legs.size
    and crosses_near(
      legs[found.first],
      legs[found.second],
      found.second == found.first + 1,
      found.at,
    )
}

spec fn cross(legs: [Leg], first: Int, second: Int) -> Bool {
  0 <= first < second < legs.size and any at: Meeting {
    crosses_at(legs[first], legs[second], second == first + 1, at)
  }
}

fn crossing(a: Leg, b: Leg, are_neighbors: Bool) -> Point? {
  claim (result is not none) == any at: Meeting { crosses_at(a, b, are_neighbors, at) }
  claim if result is some(point) { crosses_near(a, b, are_neighbors, point) }

  // Nothing excuses a meeting that's partway along either leg.
  claim every at: Meeting {
    if is_shared(a.segment, b.segment, at)
        and (0 < at.first < at.whole or 0 < at.second < at.whole) {
      result is not none
    }
  }

  found = try grid.meeting(a.segment, b.segment)
  if is_connection(a, b, are_neighbors, found) { return none }
  a.segment.point_at(found.first, found.whole)
}

// Every pair of legs that cross is listed, at a place where they do, and no other pair is.
pub spec fn are_crossings_of(crossings: [Crossing], legs: [Leg]) -> Bool {
  (every found in crossings { is_real(legs, found) }) and every first in 0..legs.size {
    every second in 0..legs.size {
      if cross(legs, first, second) { is_listed(crossings, first, second) }
    }
  }
}

// Tries every pair of legs, which takes a second or two for 20,000 of them.
pub fn find(legs: [Leg]) -> List<Crossing> {
  claim are_crossings_of(result, legs)

  var crossings = List<Crossing>()
  for first in 0..legs.size { crossings.append(find_after(legs, first)) }

  crossings
}

fn find_after(legs: [Leg], first: Size) -> List<Crossing> {
  require first < legs.size
  claim every found in result { is_real(legs, found) }
  claim every second in 0..legs.size {
    if cross(legs, first, second) { is_listed(result, first, second) }
  }

  var crossings = List<Crossing>()
  for second in first + 1..legs.size {
    if crossing(legs[first], legs[second], second == first + 1) is some(at) {
      crossings.push(Crossing { first, second, at })
    }
  }

  crossings
}

spec fn is_listed(crossings: [Crossing], first: Int, second: Int) -> Bool {
  any found in crossings { found.first == first and found.second == second }
}

// A leg of one path, and a later leg of that path or a later one. Each is given by its first point.
pub data LegPair { path: Size, start: Size, other_path: Size, other_start: Size }

spec fn pair_of(a: Leg, b: Leg) -> LegPair {
  LegPair { path: a.path, start: a.start, other_path: b.path, other_start: b.start }
}

// What a crossing is, in terms of the paths' points alone.
pub spec fn paths_cross_at(paths: [List<Point>], pair: LegPair, at: Meeting) -> Bool {
  if (pair.path, pair.start) >= (pair.other_path, pair.other_start) { return false }
  a = segment_of(paths, pair.path, pair.start) else return false
  b = segment_of(paths, pair.other_path, pair.other_start) else return false
  are_in_a_row = pair.other_path == pair.path and pair.other_start == pair.start + 1
  is_shared(a, b, at)
    and not (are_in_a_row and at.first == at.whole and at.second == 0)
    and not (is_end(paths[pair.path], pair.start, at.first, at.whole)
      and is_end(paths[pair.other_path], pair.other_start, at.second, at.whole))
}

pub spec fn paths_cross_near(paths: [List<Point>], pair: LegPair, point: Point) -> Bool {
  segment = segment_of(paths, pair.path, pair.start) else return false
  any at: Meeting {
    paths_cross_at(paths, pair, at) and is_rounded(point, segment, at.first, at.whole)
  }
}

spec fn segment_of(paths: [List<Point>], path: Int, start: Int) -> Segment? {
  points = try paths.get(path)
  (from, to) = (try points.get(start), try points.get(start + 1))
  if from != to { Segment { from, to } } else { none }
}

spec fn is_end(points: [Point], start: Int, part: Int, whole: Int) -> Bool {
  (start == 0 and part == 0) or (start + 2 == points.size and part == whole)
}

// Searching the paths' legs finds the paths' crossings, and nothing else.
pub proof fn search_is_exact(paths: [List<Point>], legs: [Leg], crossings: [Crossing]) {
  require are_legs_of(legs, paths), are_crossings_of(crossings, legs)
  claim every found in crossings {
    found.first < found.second < legs.size
      and paths_cross_near(paths, pair_of(legs[found.first], legs[found.second]), found.at)
  }

  claim every pair: LegPair {
    every at: Meeting {
      if paths_cross_at(paths, pair, at) {
        any found in crossings { pair_of(legs[found.first], legs[found.second]) == pair }
      }
    }
  }

  prove every found in crossings {
    paths_cross_near(paths, pair_of(legs[found.first], legs[found.second]), found.at)
  } by {
    legs_cross_as_paths_do(paths, legs, found.first, found.second)
  }

  prove every pair: LegPair {
    every at: Meeting {
      if paths_cross_at(paths, pair, at) {
        any found in crossings { pair_of(legs[found.first], legs[found.second]) == pair }
      }
    }
  } by {
    // Both legs are in the list, in the same order, so the search has tried them.
    prove has_leg(legs, pair.path, pair.start) and has_leg(legs, pair.other_path, pair.other_start)
    if legs.find_where(leg => leg.path == pair.path and leg.start == pair.start) is some(first)
        and legs.find_where(leg => leg.path == pair.other_path and leg.start == pair.other_start)
          is some(second) {
      prove cross(legs, first, second)
    }
  }
}

proof fn legs_cross_as_paths_do(paths: [List<Point>], legs: [Leg], first: Int, second: Int) {
  require are_legs_of(legs, paths), 0 <= first < second < legs.size
  claim segment_of(paths, legs[first].path, legs[first].start) == legs[first].segment
  claim every at: Meeting {
    crosses_at(legs[first], legs[second], second == first + 1, at)
      == paths_cross_at(paths, pair_of(legs[first], legs[second]), at)
  }
}

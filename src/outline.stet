// The closed shape of a room or a zone.
import ./crossings
import ./grid { Point }
import ./plane { Bounds, Line, Spot, spot_of, tolerance }

// The edges never cross or touch, apart from at their corners.
pub type Outline {
  pub readonly edges: List<Line>,
  pub readonly bounds: Bounds,
  pub readonly area: F64,  // in square millimeters
}

pub type Flaw = no_area | crosses_itself(Point)

// Takes the corners in either direction, or two opposite corners of an upright rectangle.
pub fn Outline.new(points: [Point]) -> Outline {
  var ring = if points is [a, b] {
    copy [a, Point { x: b.x, y: a.y }, b, Point { x: a.x, y: b.y }][..]
  } else {
    copy points
  }

  ring.push(points.first() else fail Flaw.no_area)
  ring.dedup()
  if ring.size < 4 { fail Flaw.no_area }
  legs = crossings.legs_of([ring])
  if crossings.find(legs).first() is some(found) { fail Flaw.crosses_itself(found.at) }

  edges = legs.map(leg => Line { from: spot_of(leg.segment.from), to: spot_of(leg.segment.to) })
  var bounds = edges[0].bounds()
  for edge in edges { bounds = bounds.join(edge.bounds()) }
  Outline { edges, bounds, area: edges.sum(edge => edge.from.cross(edge.to)).abs() / 2.0 }
}

// Whether the spot is inside, or on an edge. It's exact for a spot on whole millimeters.
pub fn Outline.covers(self, spot: Spot) -> Bool {
  if not @bounds.has(spot) { return false }

  // From inside, a ray to the right passes an odd number of edges.
  passed = @edges.count(edge => {
    is_rising = edge.to.y > spot.y
    (edge.from.y > spot.y) != is_rising and (edge.side(spot) > 0.0) == is_rising
  })

  passed % 2 == 1 or @edges.any(edge => edge.has(spot))
}

// Whether the spot is on an edge, allowing for rounding.
pub fn Outline.is_on_edge(self, spot: Spot) -> Bool {
  Bounds.around(spot, spot).distance_to(@bounds) <= tolerance
    and @edges.any(edge => edge.distance_to(spot) <= tolerance)
}

// Whether any of the line is inside, or on an edge.
pub fn Outline.touches(self, line: Line) -> Bool {
  if line.bounds().distance_to(@bounds) > tolerance { return false }
  @covers(line.from) or @edges.any(edge => line.approach(edge).distance <= tolerance)
}

// Whether all of the line is inside, and clear of the edges.
pub fn Outline.encloses(self, line: Line) -> Bool {
  @covers(line.from) and @edges.all(edge => line.approach(edge).distance > tolerance)
}

pub fn Outline.touches_edge_of(self, other: Outline) -> Bool {
  other.edges.any(edge => @touches(edge))
}

// Returns the parts of the line that this outline doesn't cover.
pub fn Outline.cut_out_of(self, line: Line) -> List<Line> {
  line.parts_outside(@edges, spot => @touches(Line { from: spot, to: spot }))
}

// Finds the parts of a pipe that are too near to something. One piece of pipe may have several, and
// one may run on over many pieces, so they're measured along the pipe.
import ./nearest { NearSpot, Tie }
import ./outline { Outline }
import ./pipe { Piece, max_bulge }
import ./plane { Approach, Line, Spot, tolerance }

// An unbroken part of a pipe. `from` and `to` say how much pipe comes before its two ends.
pub data Contact { from: F64, to: F64, nearest: NearSpot }

// Returns the part of the piece that's within the limit of the line. There can only be one.
pub fn with_line(piece: Piece, other: Line, limit: F64, tie: Tie = :as_line_is_drawn) -> Contact? {
  claim (result is none) == (piece.line.approach(other).distance > limit)

  approach = piece.line.approach(other)
  if approach.distance > limit { return none }

  // A contact only ends where a bend would be clear too, or the doubt on a bend could split it.
  clear = limit + 2.0 * max_bulge
  share = piece.line.nearest_share(approach.at)
  Contact {
    from: piece.length_to(last_share_within(piece.line, other, clear, share, 0.0)),
    to: piece.length_to(last_share_within(piece.line, other, clear, share, 1.0)),
    nearest: nearest.on_piece(piece, other, approach, tie),
  }
}

// Goes from the nearest share toward an end. The distance only grows on the way, so halving works.
fn last_share_within(line: Line, other: Line, limit: F64, start: F64, end: F64) -> F64 {
  if other.distance_to(line.at(end)) <= limit { return end }

  var within = start, beyond = end
  while (beyond - within).abs() * line.length() > tolerance {
    middle = (within + beyond) / 2.0
    if other.distance_to(line.at(middle)) <= limit { within = middle } else { beyond = middle }
  }

  within
}

// Returns the parts of the piece that are inside the outline, or within the limit of it. Every
// piece is tried against every zone, cabinet and door, and a call would cost as much as the test of
// their bounds that rules most of them out. So this is inline, as is `passes.near_outline`.
pub inline fn with_outline(piece: Piece, outline: Outline, limit: F64) -> List<Contact> {
  claim result.is_empty()
    == (piece.line.bounds().distance_to(outline.bounds) > limit
      or (not outline.covers(piece.line.from)
        and every edge in outline.edges { piece.line.approach(edge).distance > limit }))

  if piece.line.bounds().distance_to(outline.bounds) > limit { return [] }
  at_edges = join(outline.edges.filter_map(edge => with_line(piece, edge, limit)))

  // Each part that's clear of the edges is all inside or all outside, so its start decides.
  var found = copy at_edges, from = piece.start, at = piece.line.from
  for contact in at_edges {
    if outline.covers(at) { found.push(inside(from, contact.from, at)) }
    from = contact.to
    at = piece.line.at((from - piece.start) / piece.length)
  }

  if outline.covers(at) { found.push(inside(from, piece.length_to(1.0), at)) }
  found
}

// Returns a part of the piece as a contact that's at no distance all the way.
pub fn all_along(piece: Piece, part: Line) -> Contact {
  (from, to) = (piece.line.nearest_share(part.from), piece.line.nearest_share(part.to))
  inside(piece.length_to(from), piece.length_to(to), piece.line.at(from))
}

fn inside(from: F64, to: F64, start: Spot) -> Contact {
  Contact {
    from,
    to,
    nearest: NearSpot { approach: Approach { at: start, distance: 0.0 }, after: from },
  }
}

// Makes one of each run of contacts that meet or overlap, and returns them in the pipe's order.
pub fn join(contacts: [Contact]) -> List<Contact> {
  claim result.is_empty() == contacts.is_empty()

  var joined = List<Contact>()
  for contact in contacts.sorted_by(each => each.from) {
    if edit joined.last() is some(run) and contact.from <= run.to + tolerance {
      run.to = max(run.to, contact.to)
      run.nearest = nearest.nearer(run.nearest, contact.nearest)
    } else {
      joined.push(contact)
    }
  }

  joined
}

// Makes one of all the contacts, even if there are gaps between them.
pub fn spanning(contacts: [Contact]) -> Contact? {
  last = try contacts.max_by(contact => contact.to)
  join(contacts.map(contact => Contact { ..contact, to: last.to }))[0]
}

// Nested boxes around a list of lines, for finding those near something without trying them all.
import ./plane { Bounds, Line, Spot }

// The root is last.
pub type LineTree { nodes: List<Node> }

type Node { bounds: Bounds, content: Content }
type Content = line(Size) | pair(Size, Size)
type Entry { bounds: Bounds, line: Size }

pub fn LineTree.new(lines: [Line]) -> LineTree {
  var tree = LineTree { nodes: [] }
  var entries = List.filled_by(lines.size, line => Entry { bounds: lines[line].bounds(), line })
  if not entries.is_empty() { _ = tree.add(edit entries[..]) }
  tree
}

// Splits the entries in half across their longer side, and returns the position of their node.
fn LineTree.add(edit self, edit entries: [Entry]) -> Size {
  var bounds = entries[0].bounds
  for entry in entries { bounds = bounds.join(entry.bounds) }

  var content = Content.line(entries[0].line)
  if entries.size > 1 {
    size = bounds.high - bounds.low
    axis = if size.x >= size.y { 0 } else { 1 }
    entries.sort_by(entry => (entry.bounds.low + entry.bounds.high).component(axis))
    half = entries.size / 2
    first = @add(edit entries[..half])
    content = :pair(first, @add(edit entries[half..]))
  }

  @nodes.push(Node { bounds, content })
  @nodes.size - 1
}

// Returns, in order, the positions of the lines whose bounds are within the distance of these.
pub fn LineTree.near(self, bounds: Bounds, distance: F64) -> List<Size> {
  var found = List<Size>()
  if not @nodes.is_empty() { @collect(@nodes.size - 1, bounds, distance, edit found) }
  found.sort()
  found
}

fn LineTree.collect(self, node: Size, bounds: Bounds, distance: F64, edit found: List<Size>) {
  if @nodes[node].bounds.distance_to(bounds) > distance { return }
  match @nodes[node].content {
    :line(line) => found.push(line)
    :pair(first, second) => {
      @collect(first, bounds, distance, edit found)
      @collect(second, bounds, distance, edit found)
    }
  }
}

pub data Nearest { line: Size, distance: F64 }

// Returns the line for which `measure` gives the least finite distance. That must never be less
// than the line's plain distance from the spot. Lines in bounds that are ruled out aren't measured.
pub fn LineTree.nearest(
  self,
  spot: Spot,
  is_ruled_out: fn(Bounds) -> Bool,
  measure: fn(Size) -> F64,
) -> Nearest? {
  claim if result is some(found) { found.distance == measure(found.line) }

  if @nodes.is_empty() { return none }
  from = Bounds.around(spot, spot)
  var best = Nearest { line: 0, distance: F64.infinity() }
  var waiting: List<(F64, Size)> = [(0.0, @nodes.size - 1)]
  while waiting.pop() is some((at_least, node)) {
    invariant best.distance == F64.infinity() or best.distance == measure(best.line)

    if at_least >= best.distance or is_ruled_out(@nodes[node].bounds) { continue }
    match @nodes[node].content {
      :line(line) => {
        distance = measure(line)
        if distance < best.distance { best = Nearest { line, distance } }
      }
      :pair(first, second) => {
        a = (@nodes[first].bounds.distance_to(from), first)
        b = (@nodes[second].bounds.distance_to(from), second)
        waiting.extend(if a.0 <= b.0 { [b, a] } else { [a, b] })  // The nearer is tried first.
      }
    }
  }

  if best.distance.is_finite() { best } else { none }
}

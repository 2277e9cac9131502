// Draws a small text map of one room, with x to the right and y upward.
import vectors { vec2 }
import ./floor { Floor, Patch }
import ./pipe { Piece, Pipe }
import ./plan { Area, Plan }
import ./plane { Bounds, Line, Spot, spot_of }

const max_columns = 60
const max_rows = 20

// A cell shows the last of these that's anywhere in it.
table Mark | symbol: Str {
  nothing  | " "
  warm     | "."
  unheated | "~"
  cabinet  | "="
  joint    | ":"
  across   | "-"
  upright  | "|"
  rising   | "/"
  falling  | "\\"
  turning  | "+"
  drilling | "x"
  cold     | "#"
}

// What a map shows on warm floor: the pipe and what's near it, or how far away the pipe is.
pub type View = layout | distances

pub fn View.legend(self) -> Text {
  shown = match self {
    :layout => "-|/\\+ pipe   . warm   x drilling   : joint"
    :distances => "0-9 furthest from a pipe, in tenths of the reach"
  }

  "Map key:  {shown}\n"
    + "          # cold   ~ unheated   = cabinet   A-Z fault   ! several, or one after Z\n"
}

// A cell is `scale` patches wide, and twice as tall, as a character is. Rows run from the bottom.
pub type RoomMap {
  bounds: Bounds,
  patch_size: Int,
  scale: Int,
  columns: Int,
  rows: Int,
  marks: List<Mark>,
  digits: Map<Int, Int> = Map(),
  labels: Map<Int, Text> = Map(),
}

pub fn RoomMap.new(plan: Plan, floor: Floor, pipes: [Pipe], view: View) -> RoomMap {
  scale = max(floor.columns.ceil_div(max_columns), floor.rows.ceil_div(2 * max_rows))
  columns = floor.columns.ceil_div(scale)
  rows = floor.rows.ceil_div(2 * scale)
  var map = RoomMap {
    bounds: Bounds.around(spot_of(floor.low), spot_of(floor.high)),
    patch_size: floor.patch_size,
    scale,
    columns,
    rows,
    marks: List.filled(columns * rows, Mark.nothing),
  }

  reach = plan.settings.reach
  for index, patch in floor.patches {
    cell = map.cell_of_patch(index % floor.columns, index / floor.columns)
    map.marks[cell] = stronger(map.marks[cell], floor_mark(patch, reach))
    if view is :distances and patch is :heated(distance) {
      edit digit = map.digits.get_or_insert(cell, 0)
      digit = max(digit, (10.0 * distance / F64(reach)).to_int_clamped(0, 9))
    }
  }

  if view is :layout { map.draw_layout(plan, pipes) }
  map
}

fn RoomMap.draw_layout(edit self, plan: Plan, pipes: [Pipe]) {
  for joint in plan.joints {
    for line in joint.lines() { @draw_line(line, :joint) }
  }

  for pipe in pipes {
    for piece in pipe.pieces { @draw_line(piece.line, pipe_mark(piece)) }
  }

  for zone in plan.drilling_zones { @draw_area(zone, :drilling) }
}

pub fn RoomMap.label(edit self, spot: Spot, label: Str) {
  cell = @cell_at(spot)
  @labels[cell] = if @labels.has(cell) { "!" } else { label }
}

pub fn RoomMap.render(self) -> Text {
  width = @scale * @patch_size
  border = "═".repeat(@columns)
  var text = "  ╔{border}╗\n"
  for row in reverse 0..@rows {
    text.add("  ║")
    for cell in row * @columns..(row + 1) * @columns { text.add(@symbol(cell)) }

    text.add("║\n")
  }

  corner = plane.nearest_point(@bounds.low)
  "{text}  ╚{border}╝\n  Bottom left is {corner}. A character is {width} x {2 * width} mm.\n"
}

fn RoomMap.symbol(self, cell: Int) -> Text {
  if @labels.get(cell) is some(label) { return label }
  if @marks[cell] != :cold and @digits.get(cell) is some(digit) { return "{digit}" }
  @marks[cell].symbol
}

fn floor_mark(patch: Patch, reach: Int) -> Mark {
  match patch {
    :outside => :nothing
    :unheated => :unheated
    :cabinet => :cabinet
    :heated(_) => if patch.is_cold(reach) { :cold } else { :warm }
  }
}

fn pipe_mark(piece: Piece) -> Mark {
  step = piece.line.step()
  if piece.bulge > 0.0 { return :turning }
  if step.x.abs() > 2.0 * step.y.abs() { return :across }
  if step.y.abs() > 2.0 * step.x.abs() { return :upright }
  if step.x * step.y > 0.0 { :rising } else { :falling }
}

fn stronger(a: Mark, b: Mark) -> Mark {
  if Int(b) > Int(a) { b } else { a }
}

fn RoomMap.cell_of_patch(self, column: Int, row: Int) -> Int {
  row / (2 * @scale) * @columns + column / @scale
}

fn RoomMap.cell_size(self) -> Spot { vec2(1.0, 2.0) * F64(@scale * @patch_size) }

// A spot on the top or the right wall belongs to the last cell.
fn RoomMap.cell_at(self, spot: Spot) -> Int {
  place = (spot - @bounds.low) / @cell_size()
  place.y.to_int_clamped(0, @rows - 1) * @columns + place.x.to_int_clamped(0, @columns - 1)
}

// Nothing is drawn where the room has no floor, so that its shape shows.
fn RoomMap.draw(edit self, cell: Int, mark: Mark) {
  if @marks[cell] != :nothing { @marks[cell] = stronger(@marks[cell], mark) }
}

fn RoomMap.draw_line(edit self, line: Line, mark: Mark) {
  if line.bounds().distance_to(@bounds) > 0.0 { return }
  steps = 1 + ((4.0 * line.length() / @cell_size().x).to_int() else panic("a line is finite"))
  for step in 0..=steps {
    spot = line.at(F64(step) / F64(steps))
    if @bounds.has(spot) { @draw(@cell_at(spot), mark) }
  }
}

// The edges are drawn too, so that an area that's smaller than a cell still shows.
fn RoomMap.draw_area(edit self, area: Area, mark: Mark) {
  if area.outline.bounds.distance_to(@bounds) > 0.0 { return }
  for edge in area.outline.edges { @draw_line(edge, mark) }
  for cell in 0..@marks.size {
    place = vec2(F64(cell % @columns), F64(cell / @columns)) + 0.5
    if area.outline.covers(@bounds.low + place * @cell_size()) { @draw(cell, mark) }
  }
}

// Turns a plan's text into a Plan. Whatever it doesn't fully understand, it refuses.
import ./grid
import ./outline { Outline }
import ./plan { Area, Length, Plan, Route, Settings }
import ./plane { Bounds, spot_of }
import ./statements { Invalid, Statement }

const default_patch_size = 50

// Every patch is held in memory. At the default size, this many cover 50,000 square meters.
const max_patches = 20_000_000

// These are stated once, with no name.
const single_keywords: List<Text> = [
  "diameter", "bend-radius", "max-length", "reach", "clearance", "wall-gap", "patch-size",
  "manifold",
]

const named_keywords: List<Text> = [
  "room", "door", "cabinet", "drill", "unheated", "sleeve", "joint", "loop",
]

pub fn read(text: Str) -> Plan {
  // A loop that left out its run to or from the room would be measured too short.
  claim if succeeds {
    every route in result.loops { is_connected(route, result.manifold) }
  }

  // The search for touching pipes relies on this, to tell a pipe from itself further on.
  claim if succeeds { result.settings.bend_radius >= result.settings.diameter }

  // A patch is judged by its middle, so one that's wider than the reach could hide cold floor.
  claim if succeeds and statements.split(text) returns given {
    if given.any(statement => statement.keyword == "patch-size") {
      result.settings.patch_size <= result.settings.reach
    }
  }

  // Stating a wall-gap, even as 0, turns the check of walls on, and a door needs that.
  claim if succeeds and statements.split(text) returns given {
    (result.settings.wall_gap is not none)
      == given.any(statement => statement.keyword == "wall-gap")
  }

  claim if succeeds and statements.split(text) returns given {
    if given.any(statement => statement.keyword == "door") { result.settings.wall_gap is not none }
  }

  // No statement is ignored.
  claim if succeeds and statements.split(text) returns given {
    every statement in given { is_in_plan(statement, result) }
  }

  all = statements.split(text)
  check_headings(all)
  settings = read_settings(all)
  manifold = read_manifold(required(all, "manifold"))
  _ = required(all, "room")
  rooms = read_areas(all, "room")
  check_patch_count(rooms, settings)

  loops = read_loops(all, manifold)
  doors = read_doors(all, rooms, settings)

  Plan {
    settings,
    manifold,
    rooms,
    doors,
    cabinets: read_areas(all, "cabinet"),
    drilling_zones: read_areas(all, "drill"),
    unheated: read_areas(all, "unheated"),
    sleeves: read_areas(all, "sleeve"),
    joints: read_joints(all),
    loops,
  }
}

fn check_headings(all: [Statement]) {
  claim if succeeds {
    every statement in all {
      single_keywords.has(statement.keyword) or named_keywords.has(statement.keyword)
    }
  }

  var first_lines = Map<(Text, Text), Int>()
  for statement in all {
    if single_keywords.has(statement.keyword) {
      if not statement.name.is_empty() { fail statement.invalid("this takes no name") }
    } else if named_keywords.has(statement.keyword) {
      if statement.name.is_empty() { fail statement.invalid("expected a name before the colon") }
    } else {
      known = (single_keywords + named_keywords).join(", ")
      fail statement.invalid("unknown keyword; expected one of {known}")
    }

    first_line = first_lines.get_or_insert((statement.keyword, statement.name), statement.line)
    if first_line != statement.line { fail statement.invalid("already given on line {first_line}") }
  }
}

fn having(all: [Statement], keyword: Str) -> List<Statement> {
  all.filter(statement => statement.keyword == keyword)
}

fn optional(all: [Statement], keyword: Str) -> Statement? {
  all.first_where(statement => statement.keyword == keyword)
}

fn required(all: [Statement], keyword: Str) -> Statement {
  optional(all, keyword)
    else fail Invalid { line: none, reason: "the plan has no '{keyword}' line" }
}

fn read_settings(all: [Statement]) -> Settings {
  diameter = required(all, "diameter").millimeters(1)
  bend_radius = required(all, "bend-radius").millimeters(diameter)
  max_length = required(all, "max-length").millimeters(1)
  reach = required(all, "reach").millimeters(1)
  Settings {
    diameter,
    bend_radius,
    max_length,
    reach,
    clearance: optional(all, "clearance").map(given => given.millimeters(0)) else 0,
    patch_size: optional(all, "patch-size").map(given => read_patch_size(given, reach))
      else default_patch_size,
    wall_gap: optional(all, "wall-gap").map(given => given.millimeters(0)),
  }
}

fn read_patch_size(given: Statement, reach: Length) -> Length {
  size = given.millimeters(1)
  if size > reach {
    fail given.invalid("{size} mm is larger than the reach of {reach} mm")
  }

  size
}

fn check_patch_count(rooms: [Area], settings: Settings) {
  var patches = 0
  for room in rooms {
    (columns, rows) = room.patch_counts(settings.patch_size)
    patches += columns * rows
    if patches > max_patches {
      reason = "the rooms need over {max_patches.with_commas()} patches; give a larger patch-size"
      fail Invalid { line: none, reason }
    }
  }
}

// Each door is read and tried against the rooms before the next, which decides the first refusal.
fn read_doors(all: [Statement], rooms: [Area], settings: Settings) -> List<Area> {
  claim if succeeds and settings.wall_gap is none {
    every statement in all { statement.keyword != "door" }
  }

  claim if succeeds {
    every statement in all {
      if statement.keyword == "door" { has_area(result, statement) }
    }
  }

  if optional(all, "door") is some(first) and settings.wall_gap is none {
    fail first.invalid("a 'wall-gap' line is needed in a plan that has doors")
  }

  having(all, "door").map(statement => read_door(statement, rooms))
}

fn read_door(statement: Statement, rooms: [Area]) -> Area {
  claim if succeeds { is_area_of(result, statement) }

  door = read_area(statement)
  if not rooms.any(room => door.outline.touches_edge_of(room.outline)) {
    fail statement.invalid("it touches no room's edge")
  }

  door
}

fn read_manifold(statement: Statement) -> Bounds {
  match statement.points() {
    [only] => Bounds.around(spot_of(only), spot_of(only))
    [a, b] => Bounds.around(spot_of(a), spot_of(b))
    else => fail statement.invalid("expected one point, or two opposite corners")
  }
}

fn read_areas(all: [Statement], keyword: Str) -> List<Area> {
  claim if succeeds {
    every statement in all {
      if statement.keyword == keyword { has_area(result, statement) }
    }
  }

  having(all, keyword).map(statement => read_area(statement))
}

fn read_area(statement: Statement) -> Area {
  Area { name: statement.name, outline: read_outline(statement) }
}

fn read_outline(statement: Statement) -> Outline {
  points = statement.points()
  Outline(points) catch flaw {
    fail statement.invalid(match flaw {
      :no_area => "expected two opposite corners of a rectangle, or three or more corners"
      :crosses_itself(at) => "the outline crosses or touches itself at {at}"
    })
  }
}

fn read_joints(all: [Statement]) -> List<Route> {
  claim if succeeds {
    every statement in all {
      if statement.keyword == "joint" { has_route(result, statement) }
    }
  }

  having(all, "joint").map(statement => read_route(statement))
}

fn read_loops(all: [Statement], manifold: Bounds) -> List<Route> {
  claim if succeeds {
    every route in result { is_connected(route, manifold) }
  }

  claim if succeeds {
    every statement in all {
      if statement.keyword == "loop" { has_route(result, statement) }
    }
  }

  having(all, "loop").map(statement => read_loop(statement, manifold))
}

fn read_route(statement: Statement) -> Route {
  claim if succeeds { is_route_of(result, statement) }

  points = grid.straighten(statement.points())
  if points.size < 2 {
    fail statement.invalid("expected at least two different points")
  }

  Route { name: statement.name, points }
}

fn read_loop(statement: Statement, manifold: Bounds) -> Route {
  claim if succeeds {
    is_route_of(result, statement) and is_connected(result, manifold)
  }

  route = read_route(statement)
  for (end, verb) in [(route.points[0], "starts"), (route.points[route.points.size - 1], "ends")] {
    if not manifold.has(spot_of(end)) {
      fail statement.invalid("it {verb} at {end}, which isn't at the manifold")
    }
  }

  route
}

spec fn is_connected(route: Route, manifold: Bounds) -> Bool {
  route.points.size >= 2
    and manifold.has(spot_of(route.points[0]))
    and manifold.has(spot_of(route.points[route.points.size - 1]))
}

spec fn is_in_plan(statement: Statement, plan: Plan) -> Bool {
  match statement.keyword {
    "room" => has_area(plan.rooms, statement)
    "door" => has_area(plan.doors, statement)
    "cabinet" => has_area(plan.cabinets, statement)
    "drill" => has_area(plan.drilling_zones, statement)
    "unheated" => has_area(plan.unheated, statement)
    "sleeve" => has_area(plan.sleeves, statement)
    "joint" => has_route(plan.joints, statement)
    "loop" => has_route(plan.loops, statement)
    else => single_keywords.has(statement.keyword)
  }
}

spec fn has_area(areas: [Area], statement: Statement) -> Bool {
  any area in areas { is_area_of(area, statement) }
}

spec fn is_area_of(area: Area, statement: Statement) -> Bool {
  area.name == statement.name
    and read_outline(statement) returns drawn
    and identical(area.outline, drawn)
}

spec fn has_route(routes: [Route], statement: Statement) -> Bool {
  any route in routes { is_route_of(route, statement) }
}

spec fn is_route_of(route: Route, statement: Statement) -> Bool {
  route.name == statement.name
    and statement.points() returns drawn
    and route.points == grid.straighten(drawn)
}

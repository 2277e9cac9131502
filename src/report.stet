// Writes the findings out for the installer, room by room.
import unicode
import ./checker { Findings }
import ./faults { Fault, meters, round_up, square_meters }
import ./floor { Floor }
import ./plan { Plan, Settings }
import ./plane { spot_of }
import ./room_map { RoomMap, View }
import ./sheet { Sheet }

const letters = "ABCDEFGHIJKLMNOPQRSTUVWXYZ"

// Every sheet has all of the faults, and the verdict on the whole plan.
pub fn write(plan: Plan, findings: Findings, view: View = :layout, sheet: Sheet = :whole) -> Text {
  // Whichever rooms are shown, it never says that a plan with a fault has passed.
  claim result.ends_with("\nPASSED: no faults\n") == findings.faults.is_empty()

  // A room that's shown has its whole section and map, which don't depend on the sheet.
  claim every index in 0..plan.rooms.size {
    if sheet.shows_room(index) {
      result.contains(room_section(plan, findings, faults_by_room(plan, findings), index, view))
    }
  }

  var sections: List<Text> = [
    settings_section(plan.settings) + sheet_line(plan, sheet),
    loops_section(plan, findings, sheet),
  ]

  if doors_section(plan, findings, sheet) is some(doors) { sections.push(doors) }
  by_room = faults_by_room(plan, findings)
  for index in 0..plan.rooms.size {
    invariant every done in 0..index {
      if sheet.shows_room(done) {
        sections.has(room_section(plan, findings, by_room, done, view))
      }
    }

    if sheet.shows_room(index) {
      sections.push(room_section(plan, findings, by_room, index, view))
    }
  }

  if other_rooms_section(plan, by_room, sheet) is some(others) { sections.push(others) }
  if by_room.get(none) is some(found) {
    sections.push("Outside the rooms: {count(found)}\n{fault_list(found, _ => "-")}")
  }

  sections.push(view.legend())
  with_verdict(sections.join("\n"), findings.faults)
}

fn with_verdict(body: Str, found: [Fault]) -> Text {
  claim result.starts_with(body)
  claim result.ends_with("\nPASSED: no faults\n") == found.is_empty()

  verdict = if found.is_empty() { "PASSED" } else { "FAILED" }
  "{body}\n{verdict}: {count(found)}\n"
}

fn settings_section(settings: Settings) -> Text {
  walls = if settings.wall_gap is some(gap) { "Walls: gap {gap} mm\n" } else { "" }
  "Pipe: {settings.diameter} mm, bend radius {settings.bend_radius} mm, "
    + "loops up to {meters(F64(settings.max_length))}\n"
    + "Floor: reach {settings.reach} mm, patches {settings.patch_size} mm, "
    + "drilling clearance {settings.clearance} mm\n{walls}"
}

fn sheet_line(plan: Plan, sheet: Sheet) -> Text {
  :chosen(rooms) = sheet else return ""
  "Sheet for: {rooms.map(room => plan.rooms[room].name).join(", ")}\n"
}

fn loops_section(plan: Plan, findings: Findings, sheet: Sheet) -> Text {
  var rows = List<List<Text>>()
  for index, route in plan.loops {
    pipe = findings.pipes[index]
    if sheet.shows_loop(plan, pipe) { rows.push(["", route.name, meters(pipe.length())]) }
  }

  heading = rows.size.with_noun("loop", "loops")
  "{heading}\n{unicode.format_table(rows, [:left, :left, :right])}"
}

fn doors_section(plan: Plan, findings: Findings, sheet: Sheet) -> Text? {
  var rows = List<List<Text>>()
  for index, door in plan.doors {
    if not sheet.shows_door(plan, door) { continue }
    names = findings.below_doors[index].map(position => plan.loops[position].name)
    below = if names.is_empty() { "no pipe" } else { "pipe below: {names.join(", ")}" }
    rows.push(["", door.name, below])
  }

  if rows.is_empty() { return none }
  heading = rows.size.with_noun("door", "doors")
  "{heading}\n{unicode.format_table(rows, [:left, :left, :left])}"
}

type FaultsByRoom = Map<Size?, List<Fault>>

fn faults_by_room(plan: Plan, findings: Findings) -> FaultsByRoom {
  findings.faults.sorted_by(fault => (fault.at.x, fault.at.y)).group_by(fault => fault.room(plan))
}

fn room_section(
  plan: Plan,
  findings: Findings,
  by_room: FaultsByRoom,
  index: Size,
  view: View,
) -> Text {
  found = by_room.get(index) else []
  floor = findings.floors[index]
  var map = RoomMap(plan, floor, findings.pipes, view)
  for position, fault in found { map.label(spot_of(fault.at), label(position)) }
  heading = "{plan.rooms[index].name}: {count(found)}\n  {floor_summary(floor)}\n"
  "{heading}{fault_list(found, position => label(position))}\n{map.render()}"
}

fn other_rooms_section(plan: Plan, by_room: FaultsByRoom, sheet: Sheet) -> Text? {
  var rows = List<List<Text>>()
  for index, room in plan.rooms {
    if sheet.shows_room(index) { continue }
    for fault in by_room.get(index) else [] {
      rows.push(["", room.name, "{fault.at}", fault.problem.describe()])
    }
  }

  if rows.is_empty() { return none }
  heading = "In other rooms: {rows.size.with_noun("fault", "faults")}"
  "{heading}\n{unicode.format_table(rows, [:left, :left, :left, :left])}"
}

fn floor_summary(floor: Floor) -> Text {
  furthest = floor.furthest() else return "No heated floor was found."
  area = square_meters(floor.heated_area())
  if not furthest.is_finite() { return "{area} of heated floor, not all in sight of a pipe." }
  "{area} of heated floor, with patches up to {round_up(furthest)} mm from a pipe."
}

fn count(found: [Fault]) -> Text {
  if found.is_empty() { "no faults" } else { found.size.with_noun("fault", "faults") }
}

fn label(position: Size) -> Str {
  if position < letters.size { letters[position..position + 1] } else { "!" }
}

fn fault_list(found: [Fault], bullet: fn(Size) -> Text) -> Text {
  var rows = List<List<Text>>()
  for position, fault in found {
    rows.push(["", bullet(position), "{fault.at}", fault.problem.describe()])
  }

  unicode.format_table(rows, [:left, :left, :left, :left])
}

// Writes the findings out for the installer, room by room.
import unicode
import ./checker { Findings }
import ./faults { Fault, meters }
import ./plan { Plan, Settings }
import ./plane { spot_of }

pub fn write(plan: Plan, findings: Findings) -> Text {
  var sections: List<Text> = [settings_section(plan.settings), loops_section(plan, findings)]
  in_order = findings.faults.sorted_by(fault => (fault.at.x, fault.at.y))
  by_room = in_order.group_by(fault => plan.room_at(spot_of(fault.at)))
  for index, room in plan.rooms {
    found = by_room.get(index) else []
    sections.push("{room.name}: {count(found)}\n{fault_list(found)}")
  }

  if by_room.get(none) is some(found) {
    sections.push("Outside the rooms: {count(found)}\n{fault_list(found)}")
  }

  sections.push(
    "{if findings.faults.is_empty() { "PASSED" } else { "FAILED" }}: {count(findings.faults)}\n"
  )
  sections.join("\n")
}

fn settings_section(settings: Settings) -> Text {
  "Pipe: {settings.diameter} mm, bend radius {settings.bend_radius} mm, "
    + "loops up to {meters(F64(settings.max_length))}\n"
    + "Floor: reach {settings.reach} mm, patches {settings.patch_size} mm, "
    + "drilling clearance {settings.clearance} mm\n"
}

fn loops_section(plan: Plan, findings: Findings) -> Text {
  var rows = List<List<Text>>()
  for index, route in plan.loops {
    rows.push(["", route.name, meters(findings.pipes[index].length())])
  }

  "{plan.loops.size.with_noun("loop", "loops")}\n{unicode.format_table(rows, [:left, :left, :right])}"
}

fn count(found: [Fault]) -> Text {
  if found.is_empty() { "no faults" } else { found.size.with_noun("fault", "faults") }
}

fn fault_list(found: [Fault]) -> Text {
  rows = found.map(fault => copy ["", "{fault.at}", fault.problem.describe()][..])
  unicode.format_table(rows, [:left, :left, :left])
}

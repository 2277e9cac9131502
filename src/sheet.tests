// These tests read the printed sheet, since that's what the crew acts on.
import ./checker
import ./report
import ./room_map { View }
import ./samples { plan_of }

// Returns the parts between blank lines. A room has two: its list of faults, and its map.
fn paragraphs(text: Str, names: [Text], view: View = :layout) -> List<Text> {
  plan = plan_of("manifold: -99999,-99999 99999,99999\n{text}")
  written = report.write(plan, checker.check(plan), view, choose(plan, names))
  written.split_text("\n\n").map(part => "{part}")
}

const three_rooms = """
  room West: 0,0 500,1000
  room Mid hall: 500,0 800,1000
  room East: 900,0 1100,1000

  """

test "the heading ends with the chosen rooms, each once and in the plan's order" {
  walls = each("", "wall-gap: 50")
  whole = paragraphs("{three_rooms}{walls}", [])[0]
  expect not whole.contains("Sheet")
  expect paragraphs("{three_rooms}{walls}", ["East", "West", "East"])[0]
    == "{whole}\nSheet for: West, East"
}

test "a name is spelled as the report prints it, and the first unknown one is refused" {
  plan = plan_of("manifold: 0,0\nroom  Mid \t hall : 0,0 9,9\ndrill Tray: 0,0 9,9")
  expect choose(plan, ["Mid hall"]) == :chosen([0])
  name = each("mid hall", "Mid", "Mid  hall", "Mid hall ", "", "Tray", "Outside the rooms")
  expect choose(plan, ["Mid hall", name, "Attic"]) fails Invalid {
    line: none,
    reason: "no room named {name}",
  }
}

type Place = Int where 0 <= it <= 12

test "a sheet's rooms, faults in no room, map key and verdict are the whole report's" (
  corners: [(Place, Place); 5],
  is_chosen: [Bool; 3],
  view: View,
) {
  path = corners.map(((x, y)) => "{100 * x},{100 * y}").join(" ")
  plan = "{three_rooms}drill Z: 350,350 950,650\nloop A: -500,0 {path}"
  whole = paragraphs(plan, [], view)

  // The heading and the list of loops come before the rooms.
  var names = List<Text>(), expected = List<Text>()
  for index, name in ["West", "Mid hall", "East"] {
    if not is_chosen[index] { continue }
    names.push(name)
    expected.extend(whole[2 + 2 * index..4 + 2 * index])
  }

  if names.is_empty() { return }
  expected.extend(whole[8..])
  expect paragraphs(plan, names.reversed(), view)[2..] == expected
}

// These tests read the printed sheet, since that's what the crew acts on.
import ./checker
import ./report
import ./room_map { View }
import ./samples { plan_of }

// Returns the parts between blank lines. A room has two: its list of faults, and its map.
fn paragraphs(text: Str, names: [Text], view: View = :layout) -> List<Text> {
  plan = plan_of("manifold: -99999,-99999 99999,99999\n{text}")
  written = report.write(plan, checker.check(plan), view, choose(plan, names))
  written.split_text("\n\n").map(part => "{part}")
}

const three_rooms = """
  room West: 0,0 500,1000
  room Mid hall: 500,0 800,1000
  room East: 900,0 1100,1000

  """

test "the heading ends with the chosen rooms, each once and in the plan's order" {
  walls = each("", "wall-gap: 50")
  whole = paragraphs("{three_rooms}{walls}", [])[0]
  expect not whole.contains("Sheet")
  expect paragraphs("{three_rooms}{walls}", ["East", "West", "East"])[0]
    == "{whole}\nSheet for: West, East"
}

test "a name is spelled as the report prints it, and the first unknown one is refused" {
  plan = plan_of("manifold: 0,0\nroom  Mid \t hall : 0,0 9,9\ndrill Tray: 0,0 9,9")
  expect choose(plan, ["Mid hall"]) == :chosen([0])
  name = each("mid hall", "Mid", "Mid  hall", "Mid hall ", "", "Tray", "Outside the rooms")
  expect choose(plan, ["Mid hall", name, "Attic"]) fails Invalid {
    line: none,
    reason: "no room named {name}",
  }
}

type Place = Int where 0 <= it <= 12

test "a sheet's rooms, faults in no room, map key and verdict are the whole report's" (
  corners: [(Place, Place); 5],
  is_chosen: [Bool; 3],
  view: View,
) {
  path = corners.map(((x, y)) => "{100 * x},{100 * y}").join(" ")
  plan = "{three_rooms}drill Z: 350,350 950,650\nloop A: -500,0 {path}"
  whole = paragraphs(plan, [], view)

  // The heading and the list of loops come before the rooms.
  var names = List<Text>(), expected = List<Text>()
  for index, name in ["West", "Mid hall", "East"] {
    if not is_chosen[index] { continue }
    names.push(name)
    expected.extend(whole[2 + 2 * index..4 + 2 * index])
  }

  if names.is_empty() { return }
  expected.extend(whole[8..])
  sheet = paragraphs(plan, names.reversed(), view)
  expect sheet[2..].filter(part => not part.starts_with("In other rooms: ")) == expected
}

const two_rooms = "room Hall: 0,0 1000,400\nroom Study: 1000,0 2000,400\n"

fn lists_loop(rooms: Str, path: Str, name: Str) -> Bool {
  paragraphs("{rooms}loop A: {path}", [name])[1] != "0 loops"
}

test "the list of loops keeps its order, and counts and aligns just the rows that it shows" {
  loops = """
    loop Z: 1100,100 1900,100
    loop A long way round: 900,200 -20000,200
    loop Both: 100,300 1900,300
    loop Outside: 0,900 2000,900
    """

  expect paragraphs("{two_rooms}{loops}", ["Study"])[1]
    == "2 loops\n  Z     0.800 m\n  Both  1.800 m"
  expect paragraphs("{two_rooms}{loops}", ["Study", "Hall"])[1] == """
    3 loops
      Z                  0.800 m
      A long way round  20.900 m
      Both               1.800 m
    """
}

test "pipe that only reaches a wall, lies along it or meets its corner isn't in the room" {
  path = each("100,100 1000,100", "1000,-99 1000,999", "1900,500 2100,300", "1100,401 1900,401")
  expect not lists_loop(two_rooms, path, "Study")
}

test "pipe that's just past a wall, or crosses a room with no corner there, is in it" {
  path = each("100,100 1001,100", "1001,-99 1001,999", "1899,500 2099,300", "1500,-99 1500,9999")
  expect lists_loop(two_rooms, path, "Study")
}

test "it's the rounded pipe that runs through a room, and not the drawn line" {
  expect not lists_loop(two_rooms, "1300,600 1500,390 1700,600", "Study")
  expect lists_loop(two_rooms, "1000,405 2005,405 2005,0", "Study")
}

test "pipe that's only in a smaller room, or on its wall, isn't in the one around it" {
  rooms = "room Hall: 0,0 2000,400\nroom Closet: 500,0 1000,300\n"
  expect lists_loop(rooms, "600,-99 600,200", "Closet")
  expect not lists_loop(rooms, each("600,-99 600,200", "500,-99 500,200"), "Hall")
  expect lists_loop(rooms, "600,-99 600,301", "Hall")
}

// The loop starts outside the rooms, so that's where its fault is first placed.
test "a sheet lists a loop just if a drilling zone over everything would list it in that room" (
  corners: [(Place, Place); 4],
  tip: (Place, Place),
) {
  path = corners.map(((x, y)) => "{100 * x},{100 * y}").join(" ")
  point = "room Point: {100 * tip.0},{100 + 100 * tip.1} 300,0 700,0"
  plan = "{three_rooms}{point}\nloop A: -500,0 {path}\n"
  drilled = paragraphs("{plan}drill All: -999,-999 9999,9999", [])
  for index, name in ["West", "Mid hall", "East", "Point"] {
    expect paragraphs(plan, [name])[1].starts_with("1 loop\n  A  ")
      == drilled[2 + 2 * index].contains("drilling: loop A")
  }
}

fn door_list(text: Str, names: [Text]) -> Text? {
  paragraphs("wall-gap: 0\n{two_rooms}{text}", names)
    .first_where(part => { part.lines()[0].contains(" door") })
}

test "the list of doors keeps its order, and counts and aligns just the rows that it shows" {
  doors = "door Z: 2000,0 2100,400\ndoor Front porch: -99,0 0,400\ndoor Both: 990,0 1010,400"
  expect door_list(doors, ["Study"]) == "2 doors\n  Z     no pipe\n  Both  no pipe"
  expect door_list(doors, ["Study", "Hall"])
    == "3 doors\n  Z            no pipe\n  Front porch  no pipe\n  Both         no pipe"
}

test "a door is listed just if it touches a chosen room's edge, even at one point" {
  expect door_list("door D: 500,400 1000,500", ["Study"]) == "1 door\n  D  no pipe"
  expect door_list("door D: 500,400 999,500", ["Study"]) is none

  closet = "room Closet: 200,100 500,300\ndoor D: 490,150 510,250"
  expect door_list(closet, ["Closet"]) == "1 door\n  D  no pipe"
  expect door_list(closet, ["Hall"]) is none
}

test "a door still names a loop below it that the sheet doesn't list" {
  plan = "wall-gap: 0\n{two_rooms}door D: 900,0 1000,400\nloop A: 100,100 950,100"
  expect paragraphs(plan, ["Study"])[1..3].join("|") == "0 loops|1 door\n  D  pipe below: A"
}

// Returns each row of a fault as its room, place and words, under whichever heading it's listed.
fn faults_told(parts: [Text]) -> List<Text> {
  parts.flat_map(part => {
    (heading, _) = part.cut(':')
    part.lines()[1..].filter_map(line => {
      cells = line.split_text("  ").map(cell => cell.trim()).filter(cell => not cell.is_empty())
      [first, at, words] = cells else return none
      if not words.contains(": ") { return none }
      "{if heading == "In other rooms" { first } else { heading }}|{at}|{words}"
    })
  })
}

test "a sheet tells of every fault that its last line counts, once each" (
  corners: [(Place, Place); 5],
  is_chosen: [Bool; 4],
) {
  path = corners.map(((x, y)) => "{100 * x},{100 * y}").join(" ")
  plan = "{three_rooms}room Bay: 100,100 400,400\ndrill Z: 350,350 950,650\nloop A: -500,0 {path}"
  rooms: List<Text> = ["West", "Mid hall", "East", "Bay"]
  names = rooms.filter(name => rooms.find(name) is some(index) and is_chosen[index])
  sheet = paragraphs(plan, names)
  told = faults_told(sheet)
  expect sheet.last() == "FAILED: {told.size.with_noun("fault", "faults")}\n"

  // The chosen rooms lead, and the rest are as in the whole report.
  whole = faults_told(paragraphs(plan, []))
  expect told == whole.sorted_by(fault => not names.has("{fault.cut('|').0}"))

  others =
    whole.count(fault => rooms.has("{fault.cut('|').0}") and not names.has("{fault.cut('|').0}"))
  heading =
    sheet.first_where(part => part.starts_with("In other rooms")).map(part => "{part.lines()[0]}")
  expect heading
    == if names.is_empty() or others == 0 {
      none
    } else {
      "In other rooms: {others.with_noun("fault", "faults")}"
    }
}

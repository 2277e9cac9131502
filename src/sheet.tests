// These tests read the printed sheet, since that's what the crew acts on.
import server/scenarios { run_command }
import ./checker
import ./drawing { Hundreds }
import ./listed { read_faults }
import ./main { expect_report, refused, with_tool }
import ./report
import ./room_map { View }
import ./samples { plan_of, two_rooms }

// Returns the parts between blank lines. A room has two: its list of faults, and its map.
fn paragraphs(text: Str, names: [Text], view: View = :layout) -> List<Text> {
  plan = plan_of("manifold: -99999,-99999 99999,99999\n{text}")
  written = report.write(plan, checker.check(plan), view, choose(plan, names))
  written.split_text("\n\n").map(part => "{part}")
}

const three_rooms = """
  room West: 0,0 500,1000
  room Mid hall: 500,0 800,1000
  room East: 900,0 1100,1000

  """

test "the heading ends with the chosen rooms, each once and in the plan's order" {
  walls = each("", "wall-gap: 50")
  whole = paragraphs("{three_rooms}{walls}", [])[0]
  expect not whole.contains("Sheet")
  expect paragraphs("{three_rooms}{walls}", ["East", "West", "East"])[0]
    == "{whole}\nSheet for: West, East"
}

test "a name is spelled as the report prints it, and the first unknown one is refused" {
  plan = plan_of("manifold: 0,0\nroom  Mid \t hall : 0,0 9,9\ndrill Tray: 0,0 9,9")
  expect choose(plan, ["Mid hall"]) == :chosen([0])
  name = each("mid hall", "Mid", "Mid  hall", "Mid hall ", "", "Tray", "Outside the rooms")
  expect choose(plan, ["Mid hall", name, "Attic"]) fails Invalid {
    line: none,
    reason: "no room named {name}",
  }
}

test "a sheet's rooms, faults in no room, map key and verdict are the whole report's" (
  corners: [(Hundreds, Hundreds); 5],
  is_chosen: [Bool; 3],
  view: View,
) {
  path = corners.map(((x, y)) => "{100 * x},{100 * y}").join(" ")
  plan = "{three_rooms}drill Z: 350,350 950,650\nloop A: -500,0 {path}"
  whole = paragraphs(plan, [], view)

  // The heading and the list of loops come before the rooms.
  var names = List<Text>(), expected = List<Text>()
  for index, name in ["West", "Mid hall", "East"] {
    if not is_chosen[index] { continue }
    names.push(name)
    expected.extend(whole[2 + 2 * index..4 + 2 * index])
  }

  if names.is_empty() { return }
  expected.extend(whole[8..])
  sheet = paragraphs(plan, names.reversed(), view)
  expect sheet[2..].filter(part => not part.starts_with("In other rooms: ")) == expected
}

fn lists_loop(rooms: Str, path: Str, name: Str) -> Bool {
  paragraphs("{rooms}loop A: {path}", [name])[1] != "0 loops"
}

test "the list of loops keeps its order, and counts and aligns just the rows that it shows" {
  loops = """
    loop Z: 1100,100 1900,100
    loop A long way round: 900,200 -20000,200
    loop Both: 100,300 1900,300
    loop Outside: 0,900 2000,900
    """

  expect paragraphs("{two_rooms}{loops}", ["Study"])[1]
    == "2 loops\n  Z     0.800 m\n  Both  1.800 m"
  expect paragraphs("{two_rooms}{loops}", ["Study", "Hall"])[1] == """
    3 loops
      Z                  0.800 m
      A long way round  20.900 m
      Both               1.800 m
    """
}

test "pipe that only reaches a wall, lies along it or meets its corner isn't in the room" {
  path = each("100,100 1000,100", "1000,-99 1000,999", "1900,500 2100,300", "1100,401 1900,401")
  expect not lists_loop(two_rooms, path, "Study")
}

test "pipe that's just past a wall, or crosses a room with no corner there, is in it" {
  path = each("100,100 1001,100", "1001,-99 1001,999", "1899,500 2099,300", "1500,-99 1500,9999")
  expect lists_loop(two_rooms, path, "Study")
}

test "it's the rounded pipe that runs through a room, and not the drawn line" {
  expect not lists_loop(two_rooms, "1300,600 1500,390 1700,600", "Study")
  expect lists_loop(two_rooms, "1000,405 2005,405 2005,0", "Study")
}

test "pipe that's only in a smaller room, or on its wall, isn't in the one around it" {
  rooms = "room Hall: 0,0 2000,400\nroom Closet: 500,0 1000,300\n"
  expect lists_loop(rooms, "600,-99 600,200", "Closet")
  expect not lists_loop(rooms, each("600,-99 600,200", "500,-99 500,200"), "Hall")
  expect lists_loop(rooms, "600,-99 600,301", "Hall")
}

// The loop starts outside the rooms, so that's where its fault is first placed.
test "a sheet lists a loop just if a drilling zone over everything would list it in that room" (
  corners: [(Hundreds, Hundreds); 4],
  tip: (Hundreds, Hundreds),
) {
  path = corners.map(((x, y)) => "{100 * x},{100 * y}").join(" ")
  point = "room Point: {100 * tip.0},{100 + 100 * tip.1} 300,0 700,0"
  plan = "{three_rooms}{point}\nloop A: -500,0 {path}\n"
  drilled = paragraphs("{plan}drill All: -999,-999 9999,9999", [])
  for index, name in ["West", "Mid hall", "East", "Point"] {
    expect paragraphs(plan, [name])[1].starts_with("1 loop\n  A  ")
      == drilled[2 + 2 * index].contains("drilling: loop A")
  }
}

fn door_list(text: Str, names: [Text]) -> Text? {
  paragraphs("wall-gap: 0\n{two_rooms}{text}", names)
    .first_where(part => { part.lines()[0].contains(" door") })
}

test "the list of doors keeps its order, and counts and aligns just the rows that it shows" {
  doors = "door Z: 2000,0 2100,400\ndoor Front porch: -99,0 0,400\ndoor Both: 990,0 1010,400"
  expect door_list(doors, ["Study"]) == "2 doors\n  Z     no pipe\n  Both  no pipe"
  expect door_list(doors, ["Study", "Hall"])
    == "3 doors\n  Z            no pipe\n  Front porch  no pipe\n  Both         no pipe"
}

test "a door is listed just if it touches a chosen room's edge, even at one point" {
  expect door_list("door D: 500,400 1000,500", ["Study"]) == "1 door\n  D  no pipe"
  expect door_list("door D: 500,400 999,500", ["Study"]) is none

  closet = "room Closet: 200,100 500,300\ndoor D: 490,150 510,250"
  expect door_list(closet, ["Closet"]) == "1 door\n  D  no pipe"
  expect door_list(closet, ["Hall"]) is none
}

test "a door still names a loop below it that the sheet doesn't list" {
  plan = "wall-gap: 0\n{two_rooms}door D: 900,0 1000,400\nloop A: 100,100 950,100"
  expect paragraphs(plan, ["Study"])[1..3].join("|") == "0 loops|1 door\n  D  pipe below: A"
}

test "a sheet tells of every fault that its last line counts, once each" (
  corners: [(Hundreds, Hundreds); 5],
  is_chosen: [Bool; 4],
) {
  path = corners.map(((x, y)) => "{100 * x},{100 * y}").join(" ")
  plan = "{three_rooms}room Bay: 100,100 400,400\ndrill Z: 350,350 950,650\nloop A: -500,0 {path}"
  rooms: List<Text> = ["West", "Mid hall", "East", "Bay"]
  names = rooms.filter(name => rooms.find(name) is some(index) and is_chosen[index])
  sheet = paragraphs(plan, names)
  told = read_faults(sheet.join("\n\n"))
  expect sheet.last() == "FAILED: {told.size.with_noun("fault", "faults")}\n"

  // The chosen rooms lead, and the rest are as in the whole report.
  whole = read_faults(paragraphs(plan, []).join("\n\n"))
  expect told == whole.sorted_by(fault => not names.has(fault.room))

  others = whole.count(fault => rooms.has(fault.room) and not names.has(fault.room))
  heading =
    sheet.first_where(part => part.starts_with("In other rooms")).map(part => "{part.lines()[0]}")
  expect heading
    == if names.is_empty() or others == 0 {
      none
    } else {
      "In other rooms: {others.with_noun("fault", "faults")}"
    }
}

// The rest run the whole command.

const house = samples.settings + """
  wall-gap: 50
  manifold: 100,100 1400,100
  room Hall: 0,0 3200,600
  room Study: 0,700 1000,1100
  room Shower room: 1100,700 2100,1100
  room Store: 2200,700 3200,1100
  unheated Hall: 0,0 3200,600
  unheated Store: 2200,700 3200,1100
  door Front: 3200,100 3300,500
  door Study: 0,600 400,700
  door Shower: 1100,600 1500,700
  loop Shower room: 1200,100 1200,1000 2000,1000 2000,800 1400,800 1400,100
  loop Study: 100,100 100,1000 900,1000 900,800 300,800 300,100

  """

const tray = "drill Tray: 1600,950 1700,1050"

test "a room that the plan doesn't have gets no sheet" with scenarios {
  with_tool(() => {
    expect run_command("--room Hall --room study", input: house) == refused("no room named study")
    expect run_command("--room Hall,Study", input: house) == refused("no room named Hall,Study")
    expect run_command("--room Hall", input: "") == refused("the plan has no 'diameter' line")
  })
}

test "a room can be chosen whatever its name is" with scenarios {
  name = each("-North", "Küche", "Bed, bath")
  with_tool(() => {
    ran = run_command("--room '{name}'", input: "{house}room {name}: 0,0 99,99")
    expect ran.stdout.contains("\nSheet for: {name}\n")
  })
}

test "a sheet of clear rooms doesn't pass a plan that has a fault in another" with scenarios {
  with_tool(() => {
    ran = run_command("--room Study", input: "{house}{tray}")
    expect (ran.exit_code, ran.stderr) == (1, "")
    expect ran.stdout.contains("\nStudy: no faults\n") and ran.stdout.count("Tray") == 1
    expect ran.stdout.contains(
      "\nIn other rooms: 1 fault\n"
        + "  Shower room  1600,1000  drilling: loop Shower room runs in zone Tray\n"
    )
    expect ran.stdout.ends_with("\nFAILED: 1 fault\n")
  })
}

test "a sheet lists a fault in a doorway, which is in no room" with scenarios {
  with_tool(() => {
    ran = run_command("--room Study", input: "{house}drill Sill: 90,640 110,660")
    expect ran.exit_code == 1
    expect ran.stdout.contains(
      "\nOutside the rooms: 1 fault\n  -  100,640  drilling: loop Study runs in zone Sill\n"
    )
  })
}

test "a sheet has one room, with its own loop and door" with scenarios {
  body = """
    Pipe: 16 mm, bend radius 80 mm, loops up to 100.000 m
    Floor: reach 150 mm, patches 50 mm, drilling clearance 0 mm
    Walls: gap 50 mm
    Sheet for: Study

    1 loop
      Study  3.063 m

    1 door
      Study  pipe below: Study

    Study: no faults
      0.400 m2 of heated floor, with patches up to 140 mm from a pipe.

      ╔════════════════════╗
      ║...+------------+...║
      ║..++............+++.║
      ║..|....+--------+++.║
      ║..|...++............║
      ╚════════════════════╝
      Bottom left is 0,700. A character is 50 x 100 mm.
    """

  expect_report(house, 0, "PASSED: no faults", body, "--room Study")
}

test "a sheet for a hall has the loops that pass through it, and all its doors" with scenarios {
  body = """
    Pipe: 16 mm, bend radius 80 mm, loops up to 100.000 m
    Floor: reach 150 mm, patches 50 mm, drilling clearance 0 mm
    Walls: gap 50 mm
    Sheet for: Hall

    2 loops
      Shower room  3.063 m
      Study        3.063 m

    3 doors
      Front   no pipe
      Study   pipe below: Study
      Shower  pipe below: Shower room

    Hall: no faults
      No heated floor was found.

      ╔════════════════════════════════╗
      ║~|~|~~~~~~~~|~|~~~~~~~~~~~~~~~~~║
      ║~|~|~~~~~~~~|~|~~~~~~~~~~~~~~~~~║
      ║~|~|~~~~~~~~|~|~~~~~~~~~~~~~~~~~║
      ╚════════════════════════════════╝
      Bottom left is 0,0. A character is 100 x 200 mm.
    """

  expect_report(house, 0, "PASSED: no faults", body, "--room Hall")
}

test "a sheet's rooms are in the plan's order, and one that's named twice counts once"
    with scenarios {
  body = """
    Pipe: 16 mm, bend radius 80 mm, loops up to 100.000 m
    Floor: reach 150 mm, patches 50 mm, drilling clearance 0 mm
    Walls: gap 50 mm
    Sheet for: Study, Shower room

    2 loops
      Shower room  3.063 m
      Study        3.063 m

    2 doors
      Study   pipe below: Study
      Shower  pipe below: Shower room

    Study: no faults
      0.400 m2 of heated floor, with patches up to 140 mm from a pipe.

      ╔════════════════════╗
      ║...+------------+...║
      ║..++............+++.║
      ║..|....+--------+++.║
      ║..|...++............║
      ╚════════════════════╝
      Bottom left is 0,700. A character is 50 x 100 mm.

    Shower room: no faults
      0.400 m2 of heated floor, with patches up to 140 mm from a pipe.

      ╔════════════════════╗
      ║...+------------+...║
      ║..++............+++.║
      ║..|....+--------+++.║
      ║..|...++............║
      ╚════════════════════╝
      Bottom left is 1100,700. A character is 50 x 100 mm.
    """

  expect_report(
    house,
    0,
    "PASSED: no faults",
    body,
    "--room 'Shower room' --room Study --room 'Shower room'",
  )
}

test "a sheet for a room with no pipe and no door has 0 loops and no list of doors" with scenarios {
  body = """
    Pipe: 16 mm, bend radius 80 mm, loops up to 100.000 m
    Floor: reach 150 mm, patches 50 mm, drilling clearance 0 mm
    Walls: gap 50 mm
    Sheet for: Store

    0 loops

    Store: no faults
      No heated floor was found.

      ╔════════════════════╗
      ║~~~~~~~~~~~~~~~~~~~~║
      ║~~~~~~~~~~~~~~~~~~~~║
      ║~~~~~~~~~~~~~~~~~~~~║
      ║~~~~~~~~~~~~~~~~~~~~║
      ╚════════════════════╝
      Bottom left is 2200,700. A character is 50 x 100 mm.
    """

  expect_report(house, 0, "PASSED: no faults", body, "--room Store")
}

test "a sheet lists and maps its room's faults" with scenarios {
  body = """
    Pipe: 16 mm, bend radius 80 mm, loops up to 100.000 m
    Floor: reach 150 mm, patches 50 mm, drilling clearance 0 mm
    Walls: gap 50 mm
    Sheet for: Shower room

    1 loop
      Shower room  3.063 m

    1 door
      Shower  pipe below: Shower room

    Shower room: 1 fault
      0.400 m2 of heated floor, with patches up to 140 mm from a pipe.
      A  1600,1000  drilling: loop Shower room runs in zone Tray

      ╔════════════════════╗
      ║...+------Axx---+...║
      ║..++......xxx...+++.║
      ║..|....+--------+++.║
      ║..|...++............║
      ╚════════════════════╝
      Bottom left is 1100,700. A character is 50 x 100 mm.
    """

  expect_report("{house}{tray}", 1, "FAILED: 1 fault", body, "--room 'Shower room'")
}

test "a sheet can map distances" with scenarios {
  body = """
    Pipe: 16 mm, bend radius 80 mm, loops up to 100.000 m
    Floor: reach 150 mm, patches 50 mm, drilling clearance 0 mm
    Walls: gap 50 mm
    Sheet for: Study

    1 loop
      Study  3.063 m

    1 door
      Study  pipe below: Study

    Study: no faults
      0.400 m2 of heated floor, with patches up to 140 mm from a pipe.

      ╔════════════════════╗
      ║97555555555555555579║
      ║52145555555555554125║
      ║51158755555555554125║
      ║51155214555555555579║
      ╚════════════════════╝
      Bottom left is 0,700. A character is 50 x 100 mm.
    """

  expect_report(house, 0, "PASSED: no faults", body, "--distances --room Study")
}

test "a sheet leaves out a loop that only lies along its room's wall" with scenarios {
  plan = samples.settings + """
    manifold: 100,100 300,100
    room Hall: 0,0 1000,600
    room Store: 0,600 1000,1000
    unheated All: 0,0 1000,1000
    loop Hall: 100,100 100,600 900,600 900,300 300,300 300,100
    """

  body = """
    Pipe: 16 mm, bend radius 80 mm, loops up to 100.000 m
    Floor: reach 150 mm, patches 50 mm, drilling clearance 0 mm
    Sheet for: Store

    0 loops

    Store: no faults
      No heated floor was found.

      ╔════════════════════╗
      ║~~~~~~~~~~~~~~~~~~~~║
      ║~~~~~~~~~~~~~~~~~~~~║
      ║~~~~~~~~~~~~~~~~~~~~║
      ║~~~+------------+~~~║
      ╚════════════════════╝
      Bottom left is 0,600. A character is 50 x 100 mm.
    """

  expect_report(plan, 0, "PASSED: no faults", body, "--room Store")
}

test "a sheet tells of its own loop's fault that's listed in another room" with scenarios {
  plan = """
    diameter: 16
    bend-radius: 80
    max-length: 3300
    reach: 400
    wall-gap: 20
    manifold: 100,100 100,900
    room Hall: 0,0 1000,1000
    room Study: 1100,0 2000,1000
    unheated H: 0,0 1000,1000
    door S: 1000,100 1100,900
    loop Study: 100,300 1800,300 1800,700 100,700
    """

  body = """
    Pipe: 16 mm, bend radius 80 mm, loops up to 3.300 m
    Floor: reach 400 mm, patches 50 mm, drilling clearance 0 mm
    Walls: gap 20 mm
    Sheet for: Study

    1 loop
      Study  3.732 m

    1 door
      S  pipe below: Study

    Study: no faults
      0.900 m2 of heated floor, with patches up to 358 mm from a pipe.

      ╔══════════════════╗
      ║..................║
      ║..................║
      ║------------+.....║
      ║............+++...║
      ║..............|...║
      ║..............|...║
      ║------------+++...║
      ║..................║
      ║..................║
      ║..................║
      ╚══════════════════╝
      Bottom left is 1100,0. A character is 50 x 100 mm.

    In other rooms: 1 fault
      Hall  531,700  too long: loop Study is 3.732 m, and passes the limit here
    """

  expect_report(plan, 1, "FAILED: 1 fault", body, "--room Study")
}

test "a sheet lists the other rooms' faults in order, before those that are in no room"
    with scenarios {
  plan = samples.settings + """
    manifold: 100,100 100,300
    room Hall: 0,0 2000,400
    room Shower room: 2100,0 3100,400
    room Bay: 600,0 1200,400
    drill Post: 800,50 900,150
    drill Tray: 2500,250 2600,350
    drill Screen: 2300,50 2350,150
    joint Sill: 2050,0 2050,200
    loop A: 100,100 3050,100 3050,300 100,300
    """

  body = """
    Pipe: 16 mm, bend radius 80 mm, loops up to 100.000 m
    Floor: reach 150 mm, patches 50 mm, drilling clearance 0 mm
    Sheet for: Hall

    1 loop
      A  6.032 m

    Hall: no faults
      0.560 m2 of heated floor, with patches up to 107 mm from a pipe.

      ╔════════════════════════════════════════╗
      ║..----------            ----------------║
      ║............            ................║
      ║..----------            ----------------║
      ║............            ................║
      ╚════════════════════════════════════════╝
      Bottom left is 0,0. A character is 50 x 100 mm.

    In other rooms: 3 faults
      Shower room  2300,100  drilling: loop A runs in zone Screen
      Shower room  2600,300  drilling: loop A runs in zone Tray
      Bay          800,100   drilling: loop A runs in zone Post

    Outside the rooms: 1 fault
      -  2050,100  joint: loop A meets Sill with no sleeve
    """

  expect_report(plan, 1, "FAILED: 4 faults", body, "--room Hall")
}

test "a sheet tells of a touch that another room gained" with scenarios {
  plan = samples.settings + """
    manifold: 100,100 100,500
    room Hall: 0,0 2000,600
    room Study: 2100,0 5000,600
    unheated All: 0,0 5000,600
    loop A: 100,440 4100,444 100,450
    """

  body = """
    Pipe: 16 mm, bend radius 80 mm, loops up to 100.000 m
    Floor: reach 150 mm, patches 50 mm, drilling clearance 0 mm
    Sheet for: Study

    1 loop
      A  8.001 m

    Study: 1 fault
      No heated floor was found.
      A  4100,444  tight bend: loop A only has room for a radius of 5 mm

      ╔══════════════════════════════════════════════════════════╗
      ║~~~~~~~~~~~~~~~~~~~~~~~~~~~~~~~~~~~~~~~~~~~~~~~~~~~~~~~~~~║
      ║----------------------------------------A~~~~~~~~~~~~~~~~~║
      ║~~~~~~~~~~~~~~~~~~~~~~~~~~~~~~~~~~~~~~~~~~~~~~~~~~~~~~~~~~║
      ║~~~~~~~~~~~~~~~~~~~~~~~~~~~~~~~~~~~~~~~~~~~~~~~~~~~~~~~~~~║
      ║~~~~~~~~~~~~~~~~~~~~~~~~~~~~~~~~~~~~~~~~~~~~~~~~~~~~~~~~~~║
      ║~~~~~~~~~~~~~~~~~~~~~~~~~~~~~~~~~~~~~~~~~~~~~~~~~~~~~~~~~~║
      ╚══════════════════════════════════════════════════════════╝
      Bottom left is 2100,0. A character is 50 x 100 mm.

    In other rooms: 1 fault
      Hall  2000,442  touching: once laid, loop A touches itself
    """

  expect_report(plan, 1, "FAILED: 2 faults", body, "--room Study")
}

test "a sheet of distances tells of a joint on its wall under the other room" with scenarios {
  plan = samples.settings + """
    manifold: 100,100 100,300
    room Hall: 0,0 1000,400
    room Study: 1000,0 2100,400
    sleeve Flow: 950,91 1050,109
    sleeve Return: 950,292 1050,350
    joint Door: 1000,0 1000,400
    loop A: 100,100 2050,100 2050,300 100,300
    """

  body = """
    Pipe: 16 mm, bend radius 80 mm, loops up to 100.000 m
    Floor: reach 150 mm, patches 50 mm, drilling clearance 0 mm
    Sheet for: Study

    1 loop
      A  4.032 m

    Study: no faults
      0.440 m2 of heated floor, with patches up to 108 mm from a pipe.

      ╔══════════════════════╗
      ║5555555555555555555557║
      ║5555555555555555555412║
      ║5555555555555555555412║
      ║5555555555555555555557║
      ╚══════════════════════╝
      Bottom left is 1000,0. A character is 50 x 100 mm.

    In other rooms: 1 fault
      Hall  1000,300  joint: loop A meets Door with no sleeve
    """

  expect_report(plan, 1, "FAILED: 1 fault", body, "--distances --room Study")
}

import server/scenarios { run_command }
import ./drawing { points, spot }
import ./main { expect_report, refused, with_tool }
import ./samples { plan_of }

// The text starts on line 7.
fn refusal(text: Str) -> Text {
  _ = plan_of("manifold: 0,0 100,0\nroom Hall: 0,0 900,900\n{text}") catch e {
    return "{e.line else 0}: {e.reason}"
  }

  "accepted"
}

test "every kind of statement is read" {
  found = plan_of("""
    clearance: 30
    wall-gap: 40
    manifold: 0,0
    room Back hall: 0,0 900,900
    cabinet Sink: 0,0 1,1
    drill Door stop: 0,0 2,1
    unheated Hearth: 0,0 3,1
    sleeve Door: 0,0 4,1
    door Door: 0,0 5,1
    joint Door: 0,0 5,0
    loop One: 0,0 250,0 500,0
      500,500 0,0
    """)

  expect found.settings == Settings {
    diameter: 16,
    bend_radius: 80,
    max_length: 100000,
    reach: 150,
    clearance: 30,
    patch_size: 50,
    wall_gap: 40,
  }

  expect found.rooms.map(room => room.name) == ["Back hall"]
  zones = found.cabinets + found.drilling_zones + found.unheated + found.sleeves + found.doors
  expect zones.map(zone => zone.outline.area) == [1.0, 2.0, 3.0, 4.0, 5.0]
  expect found.joints == [Route { name: "Door", points: points("0,0 5,0") }]
  expect found.loops == [Route { name: "One", points: points("0,0 500,0 500,500 0,0") }]
}

test "a loop has to run from the manifold and back" {
  expect refusal("loop A: 0,0 0,500 100,500 100,0") == "accepted"
  expect refusal("loop A: 0,1 0,500 100,500 100,0")
    == "7: loop A: it starts at 0,1, which isn't at the manifold"
  expect refusal("loop A: 0,0 0,500 101,0")
    == "7: loop A: it ends at 101,0, which isn't at the manifold"
  expect refusal("loop A: 0,0 0,0") == "7: loop A: expected at least two different points"
}

test "a statement that would be ignored, or is unclear, is refused" {
  expect refusal("dril Door: 0,0 5,5").starts_with("7: dril Door: unknown keyword")
  expect refusal("drill: 0,0 5,5") == "7: drill: expected a name before the colon"
  expect refusal("reach Hall: 200") == "7: reach Hall: this takes no name"
  expect refusal("reach: 200") == "7: reach: already given on line 4"
  expect refusal("room Hall: 0,0 5,5") == "7: room Hall: already given on line 6"
  expect refusal("drill A: 0,0 10,10 10,0 0,10")
    == "7: drill A: the outline crosses or touches itself at 5,5"
}

test "a plan can't leave out the pipe's limits, the manifold or the rooms" {
  lines = "{samples.settings}manifold: 0,0\nroom Hall: 0,0 9,9".lines()
  missing = lines[each(0..6)]
  expect read(lines.filter(line => line != missing).join("\n")) fails Invalid { line: none, .. }
}

test "a plan with more patches than fit in memory is refused" {
  expect refusal("room Field: -1000000,-1000000 1000000,1000000")
    == "0: the rooms need over 20,000,000 patches; give a larger patch-size"
  coarse = samples.settings.replace("reach: 150", "reach: 500\npatch-size: 500")
  expect read("{coarse}manifold: 0,0\nroom Field: -1000000,-1000000 1000000,1000000").rooms.size
    == 1
}

fn settings_with(keyword: Str, value: Int) -> Settings {
  others = samples.settings.lines().filter(line => not line.starts_with(keyword)).join("\n")
  read("{keyword}: {value}\n{others}\nmanifold: 0,0\nroom Hall: 0,0 9,9").settings
}

test "a bend radius can't be less than the diameter" {
  expect settings_with("bend-radius", 16).bend_radius == 16
  expect settings_with("bend-radius", 15) fails Invalid { line: some(1), .. }
  expect settings_with("diameter", 81) fails Invalid { line: some(2), .. }
}

test "each setting is read down to its least value, and refused below it" {
  expect settings_with("diameter", 1).diameter == 1
  expect settings_with("max-length", 1).max_length == 1
  expect settings_with("reach", 1).reach == 1
  expect settings_with("patch-size", 1).patch_size == 1
  expect settings_with("clearance", 0).clearance == 0
  expect settings_with(each("diameter", "max-length", "reach", "patch-size"), 0) fails Invalid {
    ..,
  }

  expect settings_with("clearance", -1) fails Invalid { .. }
}

test "a manifold is a point or a box, whichever corners are given" {
  expect plan_of("manifold: 9,0 0,5\nroom A: 0,0 9,9").manifold
    == Bounds { low: spot("0,0"), high: spot("9,5") }
  expect plan_of("manifold: {each("", "0,0 9,0 9,9")}\nroom A: 0,0 9,9") fails Invalid { .. }
}

test "the limit on patches is for all the rooms together" {
  rooms = "room Wide: 0,0 4000,4000\npatch-size: 1\nroom Tall: 0,0 1000,"
  expect refusal("{rooms}3190") == "accepted"
  expect refusal("{rooms}3191").starts_with("0: the rooms need over")
}

test "only a stated patch-size is held to the reach, wherever it's stated" {
  expect settings_with("reach", 49).patch_size == 50
  expect settings_with("patch-size", 150).patch_size == 150
  expect settings_with("patch-size", 151) fails Invalid { line: some(1), .. }
  expect refusal("patch-size:\n151") == "7: patch-size: 151 mm is larger than the reach of 150 mm"
}

test "a wall-gap has the same range as a clearance, and 0 isn't the same as none" {
  expect settings_with("clearance", 9).wall_gap is none
  expect settings_with("wall-gap", 0).wall_gap == 0
  expect settings_with("wall-gap", 1_000_000).wall_gap == 1_000_000
  expect settings_with("wall-gap", each(-1, 1_000_001)) fails Invalid { line: some(1), .. }
}

test "a door has to touch a room's edge, if only at a corner" {
  before = "room Bay: 2000,0 2900,0 2000,300\ndoor A: 0,0 9,9\nwall-gap: 0\ndoor B:"
  touching = [
    "900,0 999,99", "900,900 999,999", "800,99 900,199", "-9,-9 999,999", "2300,200 2400,400",
  ]
  for outline in touching { expect refusal("{before} {outline}") == "accepted" }
  for outline in ["901,0 999,99", "1,1 899,899", "2301,200 2400,400"] {
    expect refusal("{before} {outline}") == "10: door B: it touches no room's edge"
  }
}

// The rest run the whole command.

test "a patch-size that's larger than the reach is refused" with scenarios {
  (size, drawing) = each(
    (1000, "room Den: 0,0 2000,2000\nloop Den: 0,500 1700,500 1700,1500 0,1500"),
    (5000, "room L: 0,0 4000,0 4000,1500 1500,1500 1500,4000 0,4000"),
    (151, "room Den: 0,0 2000,2000"),
  )

  plan = "{samples.settings}patch-size: {size}\nmanifold: 0,500 0,1500\n{drawing}"
  with_tool(() => {
    expect run_command("", input: plan)
      == refused("line 5: patch-size: {size} mm is larger than the reach of 150 mm")
  })
}

test "a patch-size that's equal to the reach is accepted" with scenarios {
  plan = samples.settings + """
    patch-size: 150
    manifold: 0,100 0,300
    room Porch: 0,0 1000,400
    loop Porch: 0,100 950,100 950,300 0,300
    """

  body = """
    Pipe: 16 mm, bend radius 80 mm, loops up to 100.000 m
    Floor: reach 150 mm, patches 150 mm, drilling clearance 0 mm

    1 loop
      Porch  2.032 m

    Porch: no faults
      0.400 m2 of heated floor, with patches up to 75 mm from a pipe.

      ╔═══════╗
      ║-----+.║
      ║-----++║
      ╚═══════╝
      Bottom left is 0,0. A character is 150 x 300 mm.
    """

  expect_report(plan, 0, "PASSED: no faults", body)
}

test "a door needs a wall-gap, and a room's edge to touch" with scenarios {
  porch = "manifold: 100,100 100,300\nroom Porch: 0,0 1000,400\n"
  route = "loop Porch: 100,100 920,100 920,300 100,300\n"
  with_tool(() => {
    no_gap = "{samples.settings}{porch}door Front: 1000,0 1300,400\n{route}"
    expect run_command("", input: no_gap)
      == refused("line 7: door Front: a 'wall-gap' line is needed in a plan that has doors")
    adrift = "{samples.settings}wall-gap: 50\n{porch}door Front: 1001,0 1300,400\n{route}"
    expect run_command("", input: adrift)
      == refused("line 8: door Front: it touches no room's edge")
  })
}

test "each door is read and tried against the rooms before the next, and before any cabinet"
    with scenarios {
  plan = samples.settings + """
    wall-gap: 50
    manifold: 100,100 100,300
    room Hall: 0,0 1000,400
    cabinet Sink: 500,0 500,100
    door Back: 1001,0 1100,400
    door Front: 0,0 -100,400 -100,0 0,400
    """

  with_tool(() => {
    expect run_command("", input: plan) == refused("line 9: door Back: it touches no room's edge")
  })
}

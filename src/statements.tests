import server/scenarios { run_command }
import ./drawing
import ./main { expect_report, refused, with_tool }
import ./samples

test "a statement has a keyword, a name and words, which may run over several lines" {
  text = "\u{feff}# note: this is a comment\r\nroom  Bedroom 2 : 0,0 # here too\r\n\r\n\t5,-5\r\n"
  [room] = split(text) else panic("there's one statement")
  expect (room.line, room.keyword, room.name) == (2, "room", "Bedroom 2")
  expect room.points() == drawing.points("0,0 5,-5")
}

test "text that belongs to no statement is refused" {
  expect split(each("0,0", ": 0,0", "room Hall 0,0 5,5")) fails Invalid { line: some(1), .. }
}

test "a control character is refused, even in a comment" {
  expect split(each("room \u{1b}[2J: 0,0", "# old\rdrill Door: 0,0 5,5")) fails Invalid { .. }
}

test "a bad point is refused, with its own line" {
  word = each("1.5,2", "1", "1,2,3", "1,", "x,y", "1000001,0", "0,-99999999999999999999")
  expect split("loop A: 0,0\n  {word}")[0].points() fails Invalid { line: some(2), .. }
}

test "a length is one whole number in its range" {
  expect split("reach: 150")[0].millimeters(1) == 150
  expect split("reach: 1000000")[0].millimeters(1) == 1000000
  value = each("", "0", "1 2", "1,000", "15cm", "1000001")
  expect split("reach: {value}")[0].millimeters(1) fails Invalid { line: some(1), .. }
}

// A statement's lines, each of which may have been commented out.
data Drafted { is_first_kept: Bool, are_rest_kept: [Bool; 2], filler: u8 }

// None of these belongs to a statement. One has a no-break space before its comment.
const fillers: List<Text> = ["", " \t", "# a note", "## 1,2", "\u{a0}# a note"]

test "whichever lines are commented out, no statement gets another's words" (drafts: [Drafted; 3]) {
  var text = "zone First: First\n", expected: List<Text> = ["First First"]
  var is_orphaned = false, refused_line: Int? = none
  for index, draft in drafts {
    name = "Z{index}"
    hidden = ["#", "  # ", "\u{a0}#"][Int(draft.filler) % 3]
    text.add("{if draft.is_first_kept { "" } else { hidden }}zone {name}: {name} # was: 0,0\n")
    is_orphaned = not draft.is_first_kept
    if draft.is_first_kept { expected.push("{name} {name}") }
    for is_kept in draft.are_rest_kept {
      text.add("{fillers[Int(draft.filler) % fillers.size]}\n")
      text.add(if is_kept { "  {name} # was: 0,0\n" } else { "{hidden}{name}\n" })
      if is_kept and is_orphaned { refused_line = refused_line else text.lines().size }
      if is_kept { expected.push("{name} {name}") }
    }
  }

  if refused_line is some(number) {
    expect split(text) fails Invalid { line: some(line), .. } and line == number
  } else {
    expect split(text).flat_map(each => each.words.map(word => "{each.name} {word.text}"))
      == expected
  }
}

// The rest run the whole command.

test "the rest of a statement that's commented out isn't given to the one above" with scenarios {
  plan = samples.settings + """
    manifold: 100,100 100,500
    room Hall: 0,0 2000,400
    loop A: 100,100 1950,100 1950,300 100,300
    drill Bolts: 1900,0 2000,150
    # drill Old: 1950,0 1950,20
      2000,20 2000,0
    """

  reason = "this line could belong to the comment on line 9, which has a colon; "
    + "comment this line out too, or move that comment"
  with_tool(() => {
    expect run_command("", input: plan) == refused("line 10: {reason}")
  })
}

test "other comments are harmless, with or without a colon" with scenarios {
  plan = samples.settings + """
    manifold: 100,100 100,500
    room Hall: 0,0 2000,400
    # loop A: 100,100 1800,100
    loop A: 100,100 1950,100  # flow: along the bottom
      # and back along the top

      1950,300 100,300
    drill Bolts: 1900,0 2000,150
    # drill Old: 1950,0 1950,20
    #   2000,20 2000,0
    """

  body = """
    Pipe: 16 mm, bend radius 80 mm, loops up to 100.000 m
    Floor: reach 150 mm, patches 50 mm, drilling clearance 0 mm

    1 loop
      A  3.832 m

    Hall: 1 fault
      0.800 m2 of heated floor, with patches up to 108 mm from a pipe.
      A  1900,106  drilling: loop A runs in zone Bolts

      ╔════════════════════════════════════════╗
      ║..-----------------------------------+..║
      ║.....................................+++║
      ║..-----------------------------------+Ax║
      ║......................................xx║
      ╚════════════════════════════════════════╝
      Bottom left is 0,0. A character is 50 x 100 mm.
    """

  expect_report(plan, 1, "FAILED: 1 fault", body)
}

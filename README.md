# Before the Floor Is Poured

Once concrete covers an underfloor heating pipe, a mistake in its route is very expensive.
`floorcheck` finds such mistakes first. You describe the rooms and the heating loops in a text file,
and it looks for crossings, tight bends, loops that are too long, cold patches, and pipe that runs
where someone will later drill. It lists the faults by room and coordinate, with a small map. It only
checks geometry, and doesn't work out heat output or flow.

## Checking a plan

This plan, which is in examples/porch.plan, has one room and one loop. The loop starts and ends at the
manifold, and passes through the place where a doorstop will be screwed down.

```
# Lengths are whole millimeters. x runs to the right, and y upward.
diameter: 16
bend-radius: 80
max-length: 100000
reach: 150
manifold: -2000,100 -2000,300

room Porch: 0,0 1000,400
drill Doorstop: 500,80 550,120
loop Porch: -2000,100 950,100
  950,300 -2000,300
```

From this folder, build the program once with Stet, and then give it the plan.

```
stet release -o out/floorcheck
out/floorcheck examples/porch.plan
```

It prints this report. The letter A marks the fault in the list and on the map.

```
Pipe: 16 mm, bend radius 80 mm, loops up to 100.000 m
Floor: reach 150 mm, patches 50 mm, drilling clearance 0 mm

1 loop
  Porch  6.032 m

Porch: 1 fault
  0.400 m2 of heated floor, with patches up to 108 mm from a pipe.
  A  500,100  drilling: loop Porch runs in zone Doorstop

  ╔════════════════════╗
  ║-----------------+..║
  ║.................+++║
  ║----------Ax-----+++║
  ║..........xx........║
  ╚════════════════════╝
  Bottom left is 0,0. A character is 50 x 100 mm.

Map key:  -|/\+ pipe   . warm   x drilling   : joint
          # cold   ~ unheated   = cabinet   A-Z fault   ! several, or one after Z

FAILED: 1 fault
```

With no file, it reads standard input. With `--distances`, the maps show how far the floor is from a
pipe. It exits with 0 if there are no faults, 1 if there are some, 2 if the plan can't be checked or
lacks a room that was named, and 3 if the report couldn't be written.

## Writing a plan

A plan is a list of the statements below. A line with a colon starts one, and a line with no colon
continues the one above. Coordinates run from -1000000 to 1000000. An outline is three or more corners
in order, or two opposite corners of a rectangle.

| Statement | Meaning |
|-|-|
| `diameter: N` | The pipe's outside diameter |
| `bend-radius: N` | The tightest bend of its center line, which is at least the diameter |
| `max-length: N` | The longest that a loop may be |
| `reach: N` | Floor that's further than this from a pipe's center line is cold |
| `clearance: N` | Optional. The gap to keep between pipe and a drilling zone, or else 0 |
| `wall-gap: N` | Optional. The gap to keep between pipe and a wall. Stating it, even as 0, turns the check of walls on |
| `patch-size: N` | Optional. The side of the squares in which floor is measured, up to the reach, or else 50 |
| `manifold: POINTS` | The distribution point: one point, or two opposite corners of a box |
| `room NAME: OUTLINE` | A room, along the inside of its walls and around any partition |
| `door NAME: OUTLINE` | An opening, drawn through the wall's whole thickness. It needs a `wall-gap`, and has to touch a room's edge |
| `cabinet NAME: OUTLINE` | A fixed cabinet. Pipe may not run under it, and its floor is never cold |
| `drill NAME: OUTLINE` | A drilling zone |
| `unheated NAME: OUTLINE` | Floor that's never cold. Pipe may run under it |
| `joint NAME: POINTS` | A line along a floor joint |
| `sleeve NAME: OUTLINE` | A place where pipe is sleeved, and so may cross a joint |
| `loop NAME: POINTS` | A loop's whole path with sharp corners, from the manifold and back |

`#` starts a comment. **A statement can't continue past a line that's only a comment and has a colon
in it,** since that may be the first line of a statement whose other lines weren't commented out. The
plan is refused at the continuing line. Any other comment is harmless.

## Faults

| Fault | When |
|-|-|
| crossing | The drawn lines of two loops, or of one, cross, touch or overlap |
| touching | The pipes meet once they're rounded and have a thickness |
| tight bend | A leg is too short for the bends at its ends |
| too long | A rounded loop is over `max-length`, counting its runs to and from the room |
| drilling | The rounded pipe's outside comes within the clearance of a drilling zone |
| cabinet, joint | The rounded pipe's outside meets a cabinet, or a joint that has no sleeve there |
| wall | The rounded pipe's outside comes within the `wall-gap` of a wall, or its center line leaves the floor |
| cold patch | No pipe is within reach of a patch's middle, in a straight line that meets no wall |

A drilling, cabinet, joint, wall or touching fault that runs on into other rooms is listed in each of
them, and each counts in the last line. A fault that's in no room, such as in a doorway, is listed
after the rooms.

Pipe that's within two diameters of itself, measured along the loop, isn't touching. Straight runs that
end at the same point of the manifold may touch while they're less than 1000 mm from it. NOTES.md has
the finer rules, such as how ties go and exactly where a fault is placed.

## Walls and doors

Walls are only checked in a plan that states a `wall-gap`. Then any part of a room's edge that no door
covers is a wall, and the floor is the rooms and the doors. The manifold counts as a door for both, so
draw it as a box that's no larger than it really is, with room for the gap beside its pipes. A sleeve
opens no wall.

The report lists each door with the loops below it, which are those that would be faults if the door
were a drilling zone, so the `clearance` counts. Pipe below a door is no fault. The list looks like
this:

    2 doors
      Study  pipe below: Study, Bath
      Front  no pipe

## A sheet for the rooms being poured

`--room NAME` prints a sheet for just that room. Give it once for each room, spelled as the report
prints it, with the same capitals. If the plan has no such room, there's no sheet, and it says
`no room named NAME`. A sheet has its rooms in the plan's order, with the loops that run through them
and the doors that touch their edges. It works with `--distances` too.

**The whole plan is still checked, and the verdict and exit code are the whole plan's.** So after the
chosen rooms, a sheet lists the faults of the others in the whole report's order, and then those that
are in no room. examples/flat.plan has a hall and a kitchen, and its whole report is in
examples/flat.report. This command prints a sheet for its hall.

```
out/floorcheck --room Hall examples/flat.plan
```

```
Pipe: 16 mm, bend radius 80 mm, loops up to 80.000 m
Floor: reach 150 mm, patches 50 mm, drilling clearance 30 mm
Sheet for: Hall

2 loops
  Kitchen  33.917 m
  Hall     13.995 m

Hall: 2 faults
  3.360 m2 of heated floor, with patches up to 181 mm from a pipe.
  A  550,300    crossing: loop Kitchen meets loop Hall
  B  1675,1075  cold patch: 0.058 m2, up to 181 mm from a pipe

  ╔════════════════════╗
  ║          .+------++║
  ║          .+----++.|║
  ║          .+----++.|║
  ║          .+----++.|║
  ║          .+----++.|║
  ║          .+----++.|║
  ║          .+----++.|║
  ║.+--------++####B#.|║
  ║.+--------------++.|║
  ║.+--------------++.|║
  ║~|~~~++-----------++║
  ║~|~~+A--------------║
  ║~|~~||~-------------║
  ╚════════════════════╝
  Bottom left is 0,0. A character is 100 x 200 mm.

In other rooms: 4 faults
  Kitchen  2125,775   cold patch: 1.535 m2, up to 449 mm from a pipe
  Kitchen  3720,1200  drilling: loop Kitchen runs in zone Island feet
  Kitchen  4800,1380  tight bend: loop Kitchen only has room for a radius of 60 mm
  Kitchen  4800,1500  tight bend: loop Kitchen only has room for a radius of 60 mm

Outside the rooms: 1 fault
  -  2050,300  joint: loop Kitchen meets Kitchen door with no sleeve

Map key:  -|/\+ pipe   . warm   x drilling   : joint
          # cold   ~ unheated   = cabinet   A-Z fault   ! several, or one after Z

FAILED: 7 faults
```

## What it can miss

**Floor can pass while it's beyond the reach,** because only the middle of each patch is measured. It
can be beyond by as much as its distance from the nearest middle that was measured, in a straight line
that may go through a wall. A middle isn't measured if it's under a cabinet, unheated, on a wall or
outside the room.

| Where the floor is | How far beyond the reach it can pass | With the usual 50 mm patches |
|-|-|-|
| Its own patch's middle is measured | Half a patch's diagonal | 36 mm |
| Its own isn't, as can happen beside a cabinet, but that of a patch at its side or corner is | One and a half diagonals | 107 mm |
| None of those is, as can happen in a strip or a room that's narrower than a patch | There's no limit | There's no limit |

Lower `patch-size` for a finer check. These limits are worth knowing too:
- A map's last row or column can show part of a drilling zone as warm floor. The faults are still
  right.
- A room that's drawn exactly on another says "no faults", because all of its floor and pipe count as
  the first one's.
- A plan that's cut short can pass, because nothing marks a plan's end.
- Pipe may lie along the side of a deep doorway, because a door's own sides aren't walls.

## What's proved

These rules are proved for every input on which the check finishes. They're about what the checker does
with its measurements, so "too near", "too long", "cold" and the like all mean as measured. The
measuring itself is only tested, as the next section says.

- **Passing.** A check only exits with 0 if no fault was found and all of its report or sheet was
  written. Some fault is found if a patch is cold, or if a loop is too long, bends too tightly, touches
  a pipe, or is too near a drilling zone, a cabinet or a joint that has no sleeve. Being too near
  allows for the pipe's thickness, the clearance, and the 0.1 mm to which bends are followed.
- **Crossings.** Any two drawn legs that meet give a crossing, with their loops' names, at the nearest
  millimeter to a point that they share. There's no other crossing. Only a loop's own corners, and
  points where loops' ends meet, are excused.
- **Drilling.** A loop that's too near a drilling zone has a fault that names both, whatever else is
  wrong.
- **Walls.** With a wall-gap, a plan never passes while pipe is off the floor or too near a wall.
  Without one, there are no wall faults.
- **Rooms.** A room has a fault if pipe inside it is too near a drilling zone, a cabinet, a joint that
  has no sleeve or, with a wall-gap, a wall.
- **Doors.** The loops found below a door are just those that would be too near if it were a drilling
  zone, each once and in the plan's order.
- **Cold floor.** A patch is measured just if its middle is in the room, and isn't on a wall, under a
  cabinet or unheated. Each cold fault is at the middle of a cold patch, so never on unheated floor.
  A room's cold faults are all kept, whatever else is wrong, and add up to just the area of its cold
  patches.
- **Warmth past walls.** A patch is never warmed by pipe in the shadow of a wall that touches its room,
  even through a door.
- **Sheets.** Names are accepted just if each is a room's. Just those rooms are chosen, each once and
  in the plan's order. A sheet has their sections and maps as the whole report does, and ends with
  `PASSED: no faults` just if no fault was found in the whole plan.
- **Reading.** No room, door, zone, joint or loop is left out of the plan that's checked. A plan is
  refused if it has an unknown keyword, a loop that doesn't start and end at the manifold, a bend radius
  below its diameter, a stated patch-size above its reach, or a door with no wall-gap. Walls are checked
  just if it states a wall-gap.

## What's only tested

Everything else is only tested, including that a good plan is accepted and passes. Overflow, indexes
and the ranges of coordinates and settings are checked at run time.

- **Measuring.** The tests cover rounding the corners, lengths, gaps, what's inside an outline, and
  which room a piece of pipe is in. They also cover cutting sleeves out of joints and doors out of
  walls, and finding the walls near a pipe.
- **Touching.** Finding the pipes that touch, excusing those near the manifold, and telling of them in
  each room that they overlap in are all only tested.
- **Cold floor.** The tests cover laying out the patches, grouping the cold ones, working out a wall's
  shadow and which walls touch a room, and finding the nearest pipe.
- **Reading.** The tests cover the command line, splitting a plan into statements, and reading its
  numbers, settings, manifold and outlines. They also cover dropping repeated and straight-on points,
  and that a door has to touch a room's edge.
- **Listing.** The tests check that each separate pass has its own fault, where it's placed and how
  it's worded, and that a wall-gap or a door changes no other fault. They check that a report or a
  sheet prints each fault once and under its room, along with its heading, loops, doors and maps.

Many tests compare the program with a separate model of straight runs and true arcs, on generated
plans. Crossings, straightening and what's inside an outline have plain models too.

Scripts run a hall with a curved partition, a hall with 25 rooms inside it, and a building of 400 rooms,
which takes a few seconds whole or as a sheet. Two more check that walls, and four sleeves to a room,
each at most double the time for 400 rooms. Every loop is tried against each bare part of every joint,
so 16 sleeves to a room do about double it.

## Changing the program

`stet prove --thorough` checks the proofs, and `stet test --thorough --scripts` runs the tests and the
scripts in test/. Start reading at src/checker.stet, which calls a module for each kind of fault. A
rule's tests are in the file that's named for its subject, such as src/walls.tests or
src/touching.tests. A .tests file that has no module beside it holds shared helpers or a slow model.

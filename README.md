# Before the Floor Is Poured

`floorcheck` checks drawn underfloor heating loops for crossings, tight bends, cold patches and pipe
running where someone will later drill. It lists the faults by room and coordinate, with a small map.
It can also keep pipe out of the walls, and say which doors it's under.

    stet release -o out/floorcheck
    out/floorcheck examples/flat.plan               # prints examples/flat.report
    out/floorcheck --distances examples/flat.plan   # maps how far the floor is from a pipe
    out/floorcheck --room Hall examples/flat.plan   # prints a sheet for just that room

With no file, it reads standard input. It exits with 0 if there are no faults, 1 if there are some,
2 if the plan can't be checked or lacks a room that was named, and 3 if the report couldn't be
written.

## Writing a plan

```
# Lengths are whole millimeters. x runs to the right, and y upward.
diameter: 16
bend-radius: 80
max-length: 100000
reach: 150
manifold: -2000,100 -2000,300

room Porch: 0,0 1000,400
loop Porch: -2000,100 950,100
  950,300 -2000,300
```

A line with no colon continues the one above. Coordinates run from -1000000 to 1000000.

`#` starts a comment. **A statement can't continue past a line that's only a comment and has a colon
in it,** since that may be the first line of a statement whose other lines weren't commented out. The
plan is refused at the continuing line. Any other comment is harmless.

| Statement | Meaning |
|-|-|
| `diameter: N` | The pipe's outside diameter |
| `bend-radius: N` | The tightest bend of its center line, which is at least the diameter |
| `max-length: N` | The longest that a loop may be |
| `reach: N` | Floor that's further than this from a pipe's center line is cold |
| `clearance: N` | Optional. The gap to keep between pipe and a drilling zone, or else 0 |
| `wall-gap: N` | Optional. The gap to keep between pipe and a wall. Stating it, even as 0, turns the check of walls on |
| `patch-size: N` | Optional. The side of the squares in which floor is measured, up to the reach, or else 50 |
| `manifold: POINTS` | The distribution point: one point, or two opposite corners of a box |
| `room NAME: OUTLINE` | A room, along the inside of its walls and around any partition |
| `door NAME: OUTLINE` | An opening, drawn through the wall's whole thickness. It needs a `wall-gap`, and has to touch a room's edge |
| `cabinet NAME: OUTLINE` | A fixed cabinet. Pipe may not run under it, and its floor is never cold |
| `drill NAME: OUTLINE` | A drilling zone |
| `unheated NAME: OUTLINE` | Floor that's never cold. Pipe may run under it |
| `joint NAME: POINTS` | A line along a floor joint |
| `sleeve NAME: OUTLINE` | A place where pipe is sleeved, and so may cross a joint |
| `loop NAME: POINTS` | A loop's whole path with sharp corners, from the manifold and back |

An outline is three or more corners in order, or two opposite corners of a rectangle.

## Faults

| Fault | When |
|-|-|
| crossing | The drawn lines of two loops, or of one, cross, touch or overlap |
| touching | The pipes meet once they're rounded and have a thickness |
| tight bend | A leg is too short for the bends at its ends |
| too long | A rounded loop is over `max-length`, counting its runs to and from the room |
| drilling | The rounded pipe's outside comes within the clearance of a drilling zone |
| cabinet, joint | The rounded pipe's outside meets a cabinet, or a joint that has no sleeve there |
| wall | The rounded pipe's outside comes within the `wall-gap` of a wall, or its center line leaves the floor |
| cold patch | No pipe is within reach of a patch's middle, in a straight line that meets no wall |

A drilling, cabinet, joint or touching fault that runs on into other rooms is listed in each of them,
and each counts in the last line.

Each unbroken stretch where pipes touch is told of in every room that it runs through. If a room lists
no crossing, touch or tight bend on that stretch, it gets one touching fault, where the run that's
earlier in the plan first comes nearest within that room. If only the later run is in the room, and the
earlier pipe reaches in over the wall, the fault is on the later run.

Pipe that's within two diameters of itself, measured along the loop, isn't touching. Straight runs that
end at the same point of the manifold may touch while they're less than 1000 mm from it.

A patch is judged by its middle, so floor can pass while it's up to half a patch's diagonal beyond
the reach, which is 36 mm at the usual size. A strip that's too thin to have a patch's middle in it
isn't measured at all. Lower `patch-size` for a finer check. A plan that states one that's larger
than its reach is refused.

This is a check of geometry, and doesn't work out heat output or flow.

## Walls and doors

With a `wall-gap`, any part of a room's edge that no door covers is a wall, and the floor is the rooms
and the doors. The manifold counts as a door for both, so draw it as a box that's no larger than it
really is, with room for the gap beside its pipes. A sleeve opens no wall.

Each unbroken part of a loop that's too near is one fault in each room that it runs through, where it
first comes nearest within that room. Only a part that runs through no room is listed by its place.

The report lists each door with the loops below it, which are those that would be faults if the door
were a drilling zone, so the `clearance` counts. That's no fault. Doors carry no heat.

    2 doors
      Study  pipe below: Study, Bath
      Front  no pipe

## A sheet for the rooms being poured

`--room NAME` prints a sheet for just that room. Give it once for each room, spelled as the report
prints it, with the same capitals. It works with `--distances`. If the plan has no such room, there's
no sheet, and it says `no room named NAME`.

    out/floorcheck --room Study --room 'Shower room' house.plan

The heading ends with `Sheet for: Study, Shower room`, in the plan's order. The sheet lists the loops
that run through those rooms and the doors that touch their edges, and has each one's section and map
just as the whole report does.

**The whole plan is still checked, and the verdict and exit code are the whole plan's.** So after the
chosen rooms, a sheet lists any faults of the others, in the whole report's order and with no letters
or map. Faults that are in no room, such as in a doorway, follow those on every sheet.

    In other rooms: 2 faults
      Shower room  2300,100  drilling: loop A runs in zone Screen
      Bay          800,100   drilling: loop A runs in zone Post

## What's proved, and what's tested

The proofs are about what the checker does with its measurements. **The measuring itself is only
tested:** rounding the corners, lengths, gaps, what's inside an outline, and which room a piece of pipe
is in. So "too near", "too long", "cold" and "off the floor" below all mean as measured. It's also only
tested that the report prints each fault that's found, once and under its room.

Proved, for every input on which the check finishes:
- **Passing.** A check only exits with 0 if no fault was found and all of its report or sheet was
  written. Some fault is found if a patch is cold, or if a loop is too long, bends too tightly, touches
  a pipe, or is too near a drilling zone, a cabinet or a joint that has no sleeve. That allows for the
  pipe's thickness, the clearance, and the 0.1 mm to which bends are followed. Finding the pipes that
  touch, excusing those near the manifold, and cutting sleeves out of joints are only tested.
- **Crossings.** Any two drawn legs that meet give a crossing, with their loops' names, at the nearest
  millimeter to a point that they share. There's no other crossing. Only a loop's own corners, and
  points where loops' ends meet, are excused. Dropping repeated and straight-on points beforehand is
  only tested.
- **Drilling.** A loop that's too near a drilling zone has a fault that names both, whatever else is
  wrong. That each separate pass has its own fault is only tested.
- **Walls.** With a wall-gap, a plan never passes while pipe is off the floor or too near a wall.
  Without one, there are no wall faults. Cutting doors out of the walls, finding the walls near a pipe,
  and that a wall-gap or a door changes no other fault, are only tested.
- **Rooms.** A room has a fault if pipe inside it is too near a drilling zone, a cabinet, a joint that
  has no sleeve or, with a wall-gap, a wall. Listing such a fault in more rooms can't change whether a
  plan passes. **That each room tells of the pipes that overlap in it is only tested.**
- **Doors.** The loops found below a door are just those that would be too near if it were a drilling
  zone, each once and in the plan's order.
- **Cold floor.** A patch is measured just if its middle is in the room, and isn't on a wall, under a
  cabinet or unheated. Each cold fault is at the middle of a cold patch, so never on unheated floor.
  A room's cold faults are all kept, whatever else is wrong, and add up to just the area of its cold
  patches. Laying out the patches, and which cold ones belong together, are only tested.
- **Warmth past walls.** A patch is never warmed by pipe in the shadow of a wall that touches its room,
  even through a door. Working out a wall's shadow and which walls touch a room, and that the *nearest*
  pipe is found, are only tested.
- **Sheets.** Names are accepted just if each is a room's. Just those rooms are chosen, each once and
  in the plan's order. A sheet has their sections and maps as the whole report does, and ends with
  `PASSED: no faults` just if no fault was found in the whole plan. Reading the command line, the
  heading, which loops and doors are listed, that it leaves out the other rooms' maps, and that it
  tells of every fault once, are only tested.
- **Reading.** No room, door, zone, joint or loop is left out of the plan that's checked. A plan is
  refused if it has an unknown keyword, a loop that doesn't start and end at the manifold, a bend radius
  below its diameter, a stated patch-size above its reach, or a door with no wall-gap. Walls are checked
  just if it states a wall-gap. Splitting the text into statements, reading numbers, settings and the
  manifold, making an outline from its corners, and that a door touches a room's edge, are only tested.

That a good plan is accepted and passes is only tested. So are the faults' words, the places of those
other than crossings and cold patches, the rest of the report and its maps. Overflow, indexes and the
ranges of coordinates and settings are checked at run time.

Tests compare the measuring with a separate model of straight runs and true arcs, on generated plans.
It covers tight bends, lengths, obstacles and pipes beside a bend, each pass and touch and the rooms
that it runs through, even among crossings and tight bends, wall faults, and distances past walls.
Crossings, straightening and what's inside an outline have plain models too.

Scripts run a hall with a curved partition, a hall with 25 rooms inside it in under 5 seconds, and a
building of 400 rooms, which takes about 3 seconds whole or as a sheet. Two more check that walls, and
four sleeves to a room, each at most double the time for 400 rooms. Every loop is still tried against
each bare part of every joint, so 16 sleeves to a room do about double it.

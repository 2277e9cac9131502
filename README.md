# Before the Floor Is Poured

`floorcheck` checks drawn underfloor heating loops for crossings, tight bends, cold patches and pipe
running where someone will later drill. It lists the faults by room and coordinate, with a small map.
It can also keep pipe out of the walls, and say which doors it's under.

    stet release -o out/floorcheck
    out/floorcheck examples/flat.plan               # prints examples/flat.report
    out/floorcheck --distances examples/flat.plan   # maps how far the floor is from a pipe
    out/floorcheck --room Hall examples/flat.plan   # prints a sheet for just that room

With no file, it reads standard input. It exits with 0 if there are no faults, 1 if there are some,
2 if the plan can't be checked or lacks a room that was named, and 3 if the report couldn't be
written.

## Writing a plan

```
# Lengths are whole millimeters. x runs to the right, and y upward.
diameter: 16
bend-radius: 80
max-length: 100000
reach: 150
manifold: -2000,100 -2000,300

room Porch: 0,0 1000,400
loop Porch: -2000,100 950,100
  950,300 -2000,300
```

A line with no colon continues the one above. Coordinates run from -1000000 to 1000000.

| Statement | Meaning |
|-|-|
| `diameter: N` | The pipe's outside diameter |
| `bend-radius: N` | The tightest bend of its center line, which is at least the diameter |
| `max-length: N` | The longest that a loop may be |
| `reach: N` | Floor that's further than this from a pipe's center line is cold |
| `clearance: N` | Optional. The gap to keep between pipe and a drilling zone, or else 0 |
| `wall-gap: N` | Optional. The gap to keep between pipe and a wall. Stating it, even as 0, turns the check of walls on |
| `patch-size: N` | Optional. The side of the squares in which floor is measured, up to the reach, or else 50 |
| `manifold: POINTS` | The distribution point: one point, or two opposite corners of a box |
| `room NAME: OUTLINE` | A room, along the inside of its walls and around any partition |
| `door NAME: OUTLINE` | An opening, drawn through the wall's whole thickness. It needs a `wall-gap`, and has to touch a room's edge |
| `cabinet NAME: OUTLINE` | A fixed cabinet. Pipe may not run under it, and its floor is never cold |
| `drill NAME: OUTLINE` | A drilling zone |
| `unheated NAME: OUTLINE` | Floor that's never cold. Pipe may run under it |
| `joint NAME: POINTS` | A line along a floor joint |
| `sleeve NAME: OUTLINE` | A place where pipe is sleeved, and so may cross a joint |
| `loop NAME: POINTS` | A loop's whole path with sharp corners, from the manifold and back |

An outline is three or more corners in order, or two opposite corners of a rectangle.

## Faults

| Fault | When |
|-|-|
| crossing | The drawn lines of two loops, or of one, cross, touch or overlap |
| touching | The drawn lines don't meet, but the pipes do once they're rounded and have a thickness |
| tight bend | A leg is too short for the bends at its ends |
| too long | A rounded loop is over `max-length`, counting its runs to and from the room |
| drilling | The rounded pipe's outside comes within the clearance of a drilling zone |
| cabinet, joint | The rounded pipe's outside meets a cabinet, or a joint that has no sleeve there |
| wall | The rounded pipe's outside comes within the `wall-gap` of a wall, or its center line leaves the floor |
| cold patch | No pipe is within reach of a patch's middle, in a straight line that meets no wall |

A drilling, cabinet, joint or touching fault that runs on into other rooms is listed in each of them,
and each counts in the last line.

Straight runs that end at the same point of the manifold may touch while they're less than 1000 mm
from it.

A patch is judged by its middle, so floor can pass while it's up to half a patch's diagonal beyond
the reach, which is 36 mm at the usual size. A strip that's too thin to have a patch's middle in it
isn't measured at all. Lower `patch-size` for a finer check. A plan that states one that's larger
than its reach is refused.

This is a check of geometry, and doesn't work out heat output or flow.

## Walls and doors

With a `wall-gap`, any part of a room's edge that no door covers is a wall, and the floor is the rooms
and the doors. The manifold counts as a door for both, so draw it as a box that's no larger than it
really is, with room for the gap beside its pipes. A sleeve opens no wall.

Each unbroken part of a loop that's too near is one fault in each room that it runs through, where it
first comes nearest within that room. Only a part that runs through no room is listed by its place.

The report lists each door with the loops below it, which are those that would be faults if the door
were a drilling zone, so the `clearance` counts. That's no fault. Doors carry no heat.

    2 doors
      Study  pipe below: Study, Bath
      Front  no pipe

## A sheet for the rooms being poured

`--room NAME` prints a sheet for just that room. Give it once for each room, spelled as the report
prints it, with the same capitals. It works with `--distances`. If the plan has no such room, there's
no sheet, and it says `no room named NAME`.

    out/floorcheck --room Study --room 'Shower room' house.plan

The heading ends with `Sheet for: Study, Shower room`, in the plan's order. The sheet lists the loops
that run through those rooms and the doors that touch their edges, and has each one's section and map
just as the whole report does.

**The whole plan is still checked, and the verdict and exit code are the whole plan's.** So if a
sheet's last line counts more faults than it lists, the rest are in other rooms, and the whole report
has them. Faults that are in no room, such as in a doorway, are on every sheet.

## What's proved, and what's tested

Proved, for every input on which the check finishes:
- **Crossings.** If two legs of the loops share a point, the list of faults has a crossing with
  those loops' names, at the nearest millimeter to a point that they share. It has no other
  crossing. The only points excused are the corner between two legs in a row, and one where loops'
  ends meet. Dropping a loop's repeated and straight-on points beforehand is only tested.
- **Unheated floor.** No cold fault is placed in an area that's marked as unheated. A room's cold
  faults are all listed, are each at a cold patch, and add up to just the area of its cold patches.
  Deciding what's inside an outline, and which cold patches belong together, are only tested.
- **Drilling.** If a loop wasn't measured as clear of a drilling zone, the list has a fault with both
  names, whatever else is wrong. The measuring, and that each pass has its own fault, are only tested.
- **Rooms.** If pipe was measured as too near a drilling zone, a cabinet or an unsleeved joint inside
  a room, the list has a fault for that room. A loop has such faults just if it wasn't measured as
  clear of them, whatever the rooms are, so listing them in more rooms can't change whether a plan
  passes. Cutting pipe at the walls and measuring it there, the place and words of each added fault,
  and following a touch into other rooms, are only tested.
- **Wall faults.** With a wall-gap, the list of faults is only empty if each loop was measured as on
  the floor, and as clear of the walls that were found near it, allowing for the pipe's thickness,
  the gap and the doubt on a bend. A room in which pipe was measured as too near a wall has a fault.
  Without a wall-gap there are no wall faults. Cutting doors out of the walls, finding the walls near
  a pipe, the measuring, each fault's place and words, and that a wall-gap or a door changes no other
  fault, are only tested.
- **Doors.** The loops that are found below a door are just those that weren't measured as clear of
  it as a drilling zone, each once and in the plan's order. The measuring, and printing the list, are
  only tested.
- **Warmth past walls.** A patch's distance is either infinite, or is to a part of the pipe that's
  outside the shadow of each wall that touches its room, doors and all. A patch is measured just if
  its middle is in the room, and isn't on such a wall, under a cabinet or unheated. Working out one
  wall's shadow and which walls touch a room, laying out the patches, and that the *nearest* pipe is
  found, are only tested.
- **Passing.** A check only exits with 0 if its list of faults is empty and its whole report was
  written. That list is only empty if no patch is cold, and each loop, rounded to the plan's radius:
  - has no corner that was found too tight, and wasn't measured as too long;
  - was measured as clear of every drilling zone, allowing for the pipe's thickness, the clearance
    and the doubt on a bend;
  - was measured as clear of every cabinet, and of every part of a joint that has no sleeve;
  - wasn't found to touch a pipe.

  The rounding, the measuring, cutting sleeves out of joints and the search for touching pipes are
  only tested. That includes the meter in which runs from one manifold point may touch.
- **Sheets.** Names are accepted just if each is a room's, and the rooms that are chosen are then
  just those, each once and in the plan's order. A sheet has each chosen room's section and map, as
  the whole report does. It ends with `PASSED: no faults` just if the whole plan has no fault. Reading
  the command line, the heading, which loops and doors are listed, and that the other rooms are left
  out, are only tested.
- **Reading.** Every room, door, zone, joint and loop statement of an accepted plan is in the plan
  that's checked, and it has no unknown keyword. Its loops start and end at the manifold, and its
  bend radius is at least its diameter. If it states a patch-size, its patches are no larger than its
  reach. It has a wall-gap just if it states one, which it does if it has a door. Splitting the text
  into statements, reading numbers, settings and the manifold, making an outline from its corners,
  that a door touches a room's edge, and that a good plan is accepted, are only tested.

So the geometry in floats is tested, and not proved. Generated plans compare it with a separate model
of straight runs and true arcs, for tight bends, lengths, obstacles and pipes beside a bend, each pass
and touch and the rooms that it runs through, wall faults, and distances past walls. Crossings,
straightening and what's inside an outline have plain models too.

The wording of faults, the rest of the report and its maps are only tested, including that the report
lists each fault once, under its room. Scripts run a building of 400 rooms, which takes about 3
seconds whole or as a sheet, and a hall with a curved partition. Another checks that walls at most
double the time for 400 rooms with doors. Overflow, indexes and the ranges of coordinates and settings
are checked at run time.

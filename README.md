# Before the Floor Is Poured

`floorcheck` checks drawn underfloor heating loops for crossings, tight bends, cold patches and pipe
running where someone will later drill. It lists the faults by room and coordinate, with a small map.

    stet release -o out/floorcheck
    out/floorcheck examples/flat.plan               # prints examples/flat.report
    out/floorcheck --distances examples/flat.plan   # maps how far the floor is from a pipe

With no file, it reads standard input. It exits with 0 if there are no faults, 1 if there are some,
2 if the plan can't be checked, and 3 if the report couldn't be written.

## Writing a plan

```
# Lengths are whole millimeters. x runs to the right, and y upward.
diameter: 16
bend-radius: 80
max-length: 100000
reach: 150
manifold: -2000,100 -2000,300

room Porch: 0,0 1000,400
loop Porch: -2000,100 950,100
  950,300 -2000,300
```

A line with no colon continues the one above. Coordinates run from -1000000 to 1000000.

| Statement | Meaning |
|-|-|
| `diameter: N` | The pipe's outside diameter |
| `bend-radius: N` | The tightest bend of its center line, which is at least the diameter |
| `max-length: N` | The longest that a loop may be |
| `reach: N` | Floor that's further than this from a pipe's center line is cold |
| `clearance: N` | Optional. The gap to keep between pipe and a drilling zone, or else 0 |
| `patch-size: N` | Optional. The side of the squares in which floor is measured, or else 50 |
| `manifold: POINTS` | The distribution point: one point, or two opposite corners of a box |
| `room NAME: OUTLINE` | A room, along the inside of its walls and around any partition |
| `cabinet NAME: OUTLINE` | A fixed cabinet. Pipe may not run under it, and its floor is never cold |
| `drill NAME: OUTLINE` | A drilling zone |
| `unheated NAME: OUTLINE` | Floor that's never cold. Pipe may run under it |
| `joint NAME: POINTS` | A line along a floor joint |
| `sleeve NAME: OUTLINE` | A place where pipe is sleeved, and so may cross a joint |
| `loop NAME: POINTS` | A loop's whole path with sharp corners, from the manifold and back |

An outline is three or more corners in order, or two opposite corners of a rectangle.

## Faults

| Fault | When |
|-|-|
| crossing | The drawn lines of two loops, or of one, cross, touch or overlap |
| touching | The drawn lines don't meet, but the pipes do once they're rounded and have a thickness |
| tight bend | A leg is too short for the bends at its ends |
| too long | A rounded loop is over `max-length`, counting its runs to and from the room |
| drilling | The rounded pipe's outside comes within the clearance of a drilling zone |
| cabinet, joint | The rounded pipe's outside meets a cabinet, or a joint that has no sleeve there |
| cold patch | No pipe is within reach of a patch's middle, in a straight line that meets no wall |

A cold strip that's narrower than a patch can be missed, so lower `patch-size` for a finer check.
This is a check of geometry, and doesn't work out heat output or flow.

## What's proved, and what's tested

Proved, for every input:
- Given the loops' straight legs, the search finds every pair that share a point, and no other pair.
  The only points it excuses are the corner between two legs in a row, and one where loops' ends
  meet. Splitting paths into legs, and the place that's printed for a crossing, are only tested.
- Every loop of an accepted plan starts and ends at the manifold.
- A patch whose middle was found to be in an unheated area isn't marked cold. Deciding what's inside
  an outline, and grouping cold patches into faults, are only tested.
- A check only exits with 0 if its list of faults is empty and its report was written. Gathering
  that list from the separate checks is only tested.

Only tested: reading plans, rounding corners, tight bends, lengths, touching pipes, drilling zones,
cabinets, joints, distances, walls that hide pipe, and the report. Crossings, distances past walls
and drilling zones near bends are also compared with slow, plain searches. A script runs a building
of 400 rooms, which takes about 3 seconds. Overflow and indexes are checked at run time.

# Notes

## Open questions
- Should a room gain a touch that only the later run is in? The ticket places it on the earlier run,
  which may be on the room's wall or just beyond it. Rule 16 comes first, so if that pipe's side
  reaches into the room, the fault is placed on the later run. If neither center line is in the room,
  as when both lie along its wall, it gains nothing, though the pipes' sides may be inside.
- Does a third loop that crosses a stretch tell of it? It says nothing of the two that overlap, so here
  it doesn't, and the room gains their touch as well.

## Rules that must always hold
1. Every place where my loops cross or touch, themselves or each other, is reported, however fine
   the miss, and no crossing is reported where there's none.
2. If the pipe, with its corners rounded, runs where someone will drill, I'm told.
3. No bend that's tighter than the pipe allows gets through.
4. A loop's length is all of its pipe, from the manifold and back.
5. Floor that I marked as unheated is never called cold.
6. Pipe beyond a wall never makes cold floor look warm.
7. A plan only passes if all of it was understood and no fault was found.
8. Pipes that overlap a meter or more from the manifold never pass.
9. A room never says "no faults" while pipe inside it is too near a drilling zone, a cabinet or an
   unsleeved joint.
10. Listing a fault in more rooms never changes whether a plan passes.
11. With a wall-gap, a plan never passes while pipe goes through a wall or leaves the floor.
12. A door is never listed as "no pipe" while pipe lies under it.
13. Adding a wall-gap or a door never removes, moves or rewords another kind of fault.
14. A chosen room's section and map are just as they are in the whole report.
15. A sheet's verdict and exit code are the whole report's, whichever rooms are chosen.
16. A room never says "no faults" while pipes overlap inside it, except for the excused runs at the
    manifold.
17. A sheet tells of every fault that its last line counts, once each.

## Other rules
- Pipe that touches a floor joint is a fault, unless the plan marks a sleeve there.
- Pipe under a fixed cabinet is a fault, and a cabinet's floor is never cold.
- Each plan has to state its own reach and longest loop, since they depend on the pipe and the floor.
- Drawn lines that touch, or run along the same line, are a crossing. Only the ends of loops may
  share a point, at the manifold (the spec's distribution point).
- Pipe may pass through a wall or leave the floor only in a plan that states no wall-gap.
- Pipe that exactly touches a zone, its clearance, a wall's gap, a cabinet, a joint or another pipe
  is a fault. A bend, a length or a distance from floor to pipe that's exactly at its limit isn't.
- Bends are followed to within 0.1 mm. Near an obstacle, a wall, the floor's edge or another pipe the
  doubt counts against the plan, so a bend that clears one by less than 0.2 mm (0.4 mm from another
  bend) may be a fault. Floor that's within 0.1 mm of the reach from a bend may count as warm or as
  cold.
- The part of a bend that's within 0.2 mm of being hidden by a wall may not warm a patch.
- A corner that's too tight is left sharp for the other checks, so check again after mending it.
- Repeated points, and points partway along a straight run, aren't corners.
- Straight runs that end at the same point of the manifold may touch, but only where the one that
  comes first in the plan is less than 1000 mm from that point. That includes one loop's two ends.
- A loop that doesn't start and end at the manifold is refused, since its length would be wrong.
- Two statements of one kind can't have the same name, and an outline can't cross or touch itself.
- A manifold in a cabinet makes its pipes faults. Mark that cupboard as unheated instead.
- Where rooms overlap or share a wall, a point belongs to the smallest, and then to the first. The
  walls of every room hide pipe, and pipe that lies exactly on a wall warms neither side.
- Any pipe in sight warms a patch, including a run to another room. Cabinets don't hide pipe.
- A patch is whatever its middle is, to the millimeter below, and one whose middle is on any room's
  wall isn't measured. So a room that's too thin to have a patch's middle in it passes with no pipe,
  and a cold patch's area counts any unheated floor at its edge.
- A plan that states no patch-size gets 50 mm, even if its reach is less.
- Cold patches that share a side are one fault, which is placed at the one that's furthest from a
  pipe. A drilling zone's floor can be cold, unless it's also marked as unheated.
- Each unbroken part of a loop that's too near one zone, cabinet, joint or loop is a fault, which is
  placed where it comes nearest, even outside the rooms. A touch is followed along the loop that
  comes first in the plan. Of places that are as near it's the first, except that beside a parallel
  joint or pipe it may be a later one.
- Each other room that such a part runs through gets one fault too, however often the part comes
  back. That's placed where the part first comes nearest within the room, which may be on its wall,
  and is worded by the gap there. It's listed under that room even if another shares the wall.
- Where pipes touch because their legs cross, or a loop doubles back through a tight bend, that
  crossing or bend is the fault in its own room, and the stretch gains none outside the rooms. A room
  that lists no crossing, touch or tight bend on the stretch gains one touch, placed as above.
- A crossing is on the stretch where its two legs touch, or the nearest if there are several. A tight
  bend of either run is on it if that corner is within a diameter of the other run.
- Beside a tight bend, spots that are between 2 and 2.125 diameters apart along their loop may not
  count as touching.
- Pipe that only reaches a room's wall, or lies along it, isn't in that room, so it neither adds a
  fault there nor places one. Nor is it in a larger room around that one. A bend that passes a wall
  by less than 0.1 mm may count as on either side.
- A wall is any part of a room's edge that no door covers, including its ends beside a door, and a
  room that's drawn inside another. The manifold counts as a door for this, and opens every edge that
  it covers. A sleeve opens none.
- Pipe whose center line is in no room, no door and not in the manifold has left the floor, and is as
  near as pipe whose center is on a wall. Edges count as inside.
- Each unbroken part of a loop that's too near walls or off the floor is one fault in each room that
  it runs through, as above. It's placed where it first comes nearest within that room, and is worded
  by the gap there, even if it goes on to leave the floor. Only a part that runs through no room is
  listed by its place alone.
- A manifold that's one point opens no wall, and one that's a line along a wall opens just its own
  length. So a loop that ends on a wall at such a point, or at that line's end, hits the wall.
- A door's own sides aren't walls. Pipe may run along them, and bend onto them from inside.
- A door needs a wall-gap, and has to touch a room's edge. A joint in it still needs its sleeve.
- A door lists a loop just if that would be a fault were the door a drilling zone. That's no fault.
- Doors carry no heat: a room's whole outline hides pipe, and floor in a doorway isn't measured.
- Checking walls may at most double the time for a building of 400 rooms, each with a door.
- A hall with 25 rooms drawn inside it is checked in under 5 seconds.
- Sleeves may at most double the time for 400 rooms, each with two loops that cross its joint.
- Faults with the same room, place and words are listed once.
- A loop that's too long is listed where it passes the limit, which may be in another room.
- A fault that's in no room, such as in a doorway between two outlines, is listed after the rooms.
- A sheet lists a loop if its rounded center line is in a chosen room, as for drilling. So pipe along
  a wall, or only in a smaller room inside the chosen one, doesn't count.
- A sheet lists a door that touches a chosen room's edge, even at one point. Its row still names
  every loop below it, including those that the sheet doesn't list.
- A plan that can't be read is refused for that, before any `--room` name is looked up.
- Printed lengths, distances and areas are rounded toward the worse side.
- A plan whose rooms' bounds need over 20,000,000 patches is refused, so that memory doesn't run out.

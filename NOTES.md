# Notes

## Open questions
There are none.

## Rules that must always hold
1. Every place where loops cross or touch, themselves or each other, is reported, however fine the
   miss, and no crossing is reported where there's none.
2. A plan never passes while pipes overlap, or while rounded pipe is too near a drilling zone, a
   cabinet or an unsleeved joint. Nor does a room say "no faults" while that happens inside it, to pipe
   that's in it. The only excuse is for runs that overlap less than a meter from the manifold.
3. No bend that's tighter than the pipe allows gets through.
4. A loop's length is all of its pipe, from the manifold and back.
5. Floor that's marked as unheated is never called cold.
6. Pipe beyond a wall never makes cold floor look warm.
7. A plan only passes if all of it was understood and no fault was found, in a room or outside them.
8. With a wall-gap, a plan never passes while pipe goes through a wall or leaves the floor. Adding a
   wall-gap or a door to a plan never removes, moves or rewords another kind of fault.
9. A door is never listed as "no pipe" while pipe lies under it.
10. A sheet agrees with the whole report, whichever rooms are chosen. It has the same verdict and exit
    code, the same section and map for each chosen room, and every fault that it counts, once each.

## Other rules

### Reading a plan
- A plan has to state its diameter, bend radius, longest loop, reach and manifold, and at least one
  room. One that states no patch-size gets 50 mm, even if its reach is less.
- Two statements of one kind can't have the same name, and an outline can't cross or touch itself.
- Repeated points, and points partway along a straight run, aren't corners.
- A plan whose rooms' bounds need over 20,000,000 patches is refused, so that memory doesn't run out.
- A plan that can't be read is refused for that, before any `--room` name is looked up.

### Ties and rounding
- Pipe that exactly touches a zone, its clearance, a wall's gap, a cabinet, a joint or another pipe
  is a fault. A bend, a length or a distance from floor to pipe that's exactly at its limit isn't.
- Bends are followed to within 0.1 mm. Near an obstacle, a wall, the floor's edge or another pipe the
  doubt counts against the plan, so a bend that clears one by less than 0.2 mm (0.4 mm from another
  bend) may be a fault. Floor that's within 0.1 mm of the reach from a bend may count as warm or as
  cold, and the part of a bend that's within 0.2 mm of being hidden by a wall may not warm a patch.
- A corner that's too tight is left sharp for the other checks, so check again after mending it.
- Printed lengths, distances and areas are rounded toward the worse side.

### Which room something is in
- Where rooms overlap or share a wall, a point belongs to the smallest, and then to the first.
- Pipe is in a room if its rounded center line is, and isn't in a smaller room there. Pipe that only
  reaches a room's wall, or lies along it, isn't in that room, nor in a larger one around it. A bend
  that passes a wall by less than 0.1 mm may count as on either side. This decides which rooms gain a
  fault and where, and which loops a sheet lists.

### Where a fault is listed
- Each unbroken part of a loop that's too near one zone, cabinet, joint or loop is a fault, which is
  placed where it comes nearest, even outside the rooms. A touch is followed along the loop that
  comes first in the plan. Of places that are as near it's the first, except that beside a parallel
  joint or pipe it may be a later one.
- Each other room that such a part runs through gets one fault too, however often the part comes
  back. That's placed where the part first comes nearest within the room, which may be on its wall.
  It's listed under that room even if another shares the wall.
- Wall faults get their rooms in that way too, with all the walls as one obstacle. But a part is only
  listed at its own first nearest place if it runs through no room.
- A fault is worded by the gap at its place, even if the pipe goes on to come nearer or leave the
  floor.
- A loop that's too long is listed where it passes the limit, which may be in another room.
- Faults with the same room, place and words are listed once.

### Crossings and touches
- Only the ends of loops may share a point, at the manifold.
- Straight runs that end at the same point of the manifold are excused for 1000 mm along the one that
  comes first in the plan. That includes one loop's two ends.
- Where pipes touch because their legs cross, or a loop doubles back through a tight bend, that
  crossing or bend is the fault in its own room, and the stretch gains none outside the rooms. A room
  that lists no crossing, touch or tight bend on the stretch gains one touch, where the earlier run
  first comes nearest within that room.
- A room that only the later run is in gets its touch on that run, if the earlier pipe's side reaches
  in over the wall. A room that neither center line is in gains nothing, as when both lie along its
  wall.
- A crossing is on the stretch where its two legs touch, or the nearest if there are several. A third
  loop's crossing doesn't tell of a stretch. A tight bend of either run is on it if that corner is
  within a diameter of the other run.
- Beside a tight bend, spots that are between 2 and 2.125 diameters apart along their loop may not
  count as touching.

### Cold floor
- Any pipe in sight warms a patch, including a run to another room. Cabinets don't hide pipe. The
  walls of every room do, and pipe that lies exactly on a wall warms neither side.
- A room's whole outline hides pipe, even at a door, and floor in a doorway isn't measured.
- A patch's middle is taken to the millimeter below. A cold patch's area counts all of the patch,
  including any unheated floor at its edge.
- Cold patches that share a side are one fault, which is placed at the one that's furthest from a
  pipe. A drilling zone's floor can be cold, unless it's also marked as unheated.

### The manifold, walls and doors
- A manifold in a cabinet makes its pipes faults. Mark that cupboard as unheated instead.
- A wall's ends beside a door count as wall, and so do the edges of a room that's drawn inside another.
- Pipe that has left the floor is as near as pipe whose center is on a wall. The edges of a room, a
  door and the manifold count as floor, so pipe may bend onto a door's side from inside.
- The manifold opens every edge that it covers. One that's a point opens no wall, and one that's a
  line along a wall opens just its own length. So a loop that ends on a wall at such a point, or at
  that line's end, hits the wall.
- A joint in a door still needs its sleeve.
- A sheet lists a door that touches a chosen room's edge, even at one point. Its row names every loop
  below it, including those that the sheet doesn't list.

### Speed
- Checking walls may at most double the time for a building of 400 rooms, each with a door.
- Sleeves may at most double the time for 400 rooms, each with two loops that cross its joint.
- A hall with 25 rooms drawn inside it is checked in under 5 seconds.

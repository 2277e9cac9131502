#!/bin/bash
# Checks a row of 400 rooms, each with a door onto a long manifold. Checking its walls may at most
# double the time. The patches are large, since that leaves the least other work to compare with.
set -eu
. "$(dirname "$0")/helpers.sh"

draw_plan '
  print "patch-size: 150"
  print "manifold: -820000,-300 820000,-100"
  for (room = 0; room < 400; room++) {
    x = room * 4100 - 820000
    printf "room R%d: %d,0 %d,4000\n", room, x, x + 4000
    printf "door D%d: %d,-100 %d,0\n", room, x, x + 800
    printf "loop L%d: %d,-200 %d,100\n", room, x + 300, x + 300
    back_and_forth(x, x + 3900, 0)
    printf "  %d,-200\n", x + 100
  }
' > doors

grep -v '^door' doors > plain.plan
{ cat doors; echo 'wall-gap: 50'; } > walls.plan
{ cat doors; echo 'wall-gap: 1000000'; } > widest.plan

# They take turns, so that a busy machine slows both alike.
for _ in 1 2 3; do
  timed plain 0
  timed walls 0
done

grep -qx 'PASSED: no faults' walls.out
[ "$(grep -c '^  D\([0-9]*\)  *pipe below: L\1$' walls.out)" = 400 ]
expect_at_most_double walls plain

# With the widest gap, all of each loop is too near every wall, and is one fault.
timed widest 1 60
grep -qx 'FAILED: 400 faults' widest.out

#!/bin/bash
# Checks a row of 400 rooms, each with two loops, a joint around its edge, and a sleeve for each pipe
# that crosses the joint. The sleeves may at most double the time.
set -eu
. "$(dirname "$0")/helpers.sh"

draw_plan '
  print "manifold: -820000,-200 820000,-200"
  for (room = 0; room < 400; room++) {
    x = room * 4100 - 820000
    printf "room R%d: %d,0 %d,4000\n", room, x, x + 4000
    printf "joint J%d: %d,0 %d,0 %d,4000 %d,4000 %d,0\n", room, x, x + 4000, x + 4000, x, x
    for (left = x; left < x + 4000; left += 2000) {
      printf "loop L%d: %d,-200 %d,100\n", left, left + 300, left + 300
      back_and_forth(left, left + 1900, 0)
      printf "  %d,-200\n", left + 100
      for (at = left + 80; at < left + 300; at += 200) {
        printf "sleeve S%d: %d,-150 %d,150\n", at, at, at + 40
      }
    }
  }
' > sleeved.plan

grep -v '^sleeve' sleeved.plan > bare.plan

# They run side by side, so that a busy machine slows both alike.
timed bare 1 &
bare=$!
timed sleeved 0 &
sleeved=$!
wait "$bare"
wait "$sleeved"

grep -qx 'FAILED: 1,600 faults' bare.out
grep -qx 'PASSED: no faults' sleeved.out
expect_at_most_double sleeved bare

#!/bin/bash
# Checks a row of 400 rooms, each with two loops, a joint around its edge, and a sleeve for each pipe
# that crosses the joint. The sleeves may at most double the time.
set -eu
export LC_ALL=C

awk 'BEGIN {
  print "diameter: 16\nbend-radius: 80\nmax-length: 100000\nreach: 150"
  print "manifold: -820000,-200 820000,-200"
  for (room = 0; room < 400; room++) {
    x = room * 4100 - 820000
    printf "room R%d: %d,0 %d,4000\n", room, x, x + 4000
    printf "joint J%d: %d,0 %d,0 %d,4000 %d,4000 %d,0\n", room, x, x + 4000, x + 4000, x, x
    for (left = x; left < x + 4000; left += 2000) {
      printf "loop L%d: %d,-200 %d,100\n", left, left + 300, left + 300
      for (row = 100; row < 4000; row += 400) {
        printf "  %d,%d %d,%d", left + 1900, row, left + 1900, row + 200
        if (row < 3700) printf " %d,%d %d,%d\n", left + 300, row + 200, left + 300, row + 400
      }
      printf " %d,3900 %d,-200\n", left + 100, left + 100
      for (at = left + 80; at < left + 300; at += 200) {
        printf "sleeve S%d: %d,-150 %d,150\n", at, at, at + 40
      }
    }
  }
}' > sleeved.plan

grep -v '^sleeve' sleeved.plan > bare.plan

# Saves the processor time that checking NAME.plan takes in NAME.time.
timed() {
  TIMEFORMAT=%U
  { time "$PROGRAM" "$1.plan" > "$1.out" || true; } 2> "$1.time"
}

# They run side by side, so that a busy machine slows both alike.
timed bare &
timed sleeved &
wait

grep -qx 'FAILED: 1,600 faults' bare.out
grep -qx 'PASSED: no faults' sleeved.out
awk "BEGIN { exit !($(cat sleeved.time) <= 2 * $(cat bare.time)) }" ||
  { echo "with sleeves it took $(cat sleeved.time) s, against $(cat bare.time) s without"; exit 1; }

#!/bin/bash
# Checks a row of 400 rooms, each with a door onto a long manifold. Checking its walls may at most
# double the time. The patches are large, since that leaves the least other work to compare with.
set -eu
export LC_ALL=C

awk 'BEGIN {
  print "diameter: 16\nbend-radius: 80\nmax-length: 100000\nreach: 150\npatch-size: 150"
  print "manifold: -820000,-300 820000,-100"
  for (room = 0; room < 400; room++) {
    x = room * 4100 - 820000
    printf "room R%d: %d,0 %d,4000\n", room, x, x + 4000
    printf "door D%d: %d,-100 %d,0\n", room, x, x + 800
    printf "loop L%d: %d,-200 %d,100\n", room, x + 300, x + 300
    for (row = 100; row < 4000; row += 400) {
      printf "  %d,%d %d,%d", x + 3900, row, x + 3900, row + 200
      if (row < 3700) printf " %d,%d %d,%d\n", x + 300, row + 200, x + 300, row + 400
    }
    printf " %d,3900 %d,-200\n", x + 100, x + 100
  }
}' > doors

grep -v '^door' doors > plain.plan
{ cat doors; echo 'wall-gap: 50'; } > walls.plan
{ cat doors; echo 'wall-gap: 1000000'; } > widest.plan

# Adds the processor time that checking NAME.plan takes to NAME.times.
timed() {
  TIMEFORMAT=%U
  { time "$PROGRAM" "$1.plan" > "$1.out"; } 2>> "$1.times"
}

# They take turns, so that a busy machine slows both alike.
for _ in 1 2 3; do
  timed plain
  timed walls
done

grep -qx 'PASSED: no faults' walls.out
[ "$(grep -c '^  D\([0-9]*\)  *pipe below: L\1$' walls.out)" = 400 ]

plain=$(awk '{ sum += $1 } END { print sum }' plain.times)
walls=$(awk '{ sum += $1 } END { print sum }' walls.times)
awk "BEGIN { exit !($walls <= 2 * $plain) }" ||
  { echo "checking walls took $walls s, against $plain s without"; exit 1; }

# With the widest gap, all of each loop is too near every wall, and is one fault.
code=0
timeout 60 "$PROGRAM" widest.plan > out || code=$?
[ "$code" = 1 ]
grep -qx 'FAILED: 400 faults' out

#!/bin/bash
# Checks a hall with 25 rooms drawn inside it, each with its loop. With or without a loop in the hall,
# that has to take under 5 seconds of processor time.
set -eu
export LC_ALL=C

awk 'BEGIN {
  print "diameter: 16\nbend-radius: 80\nmax-length: 100000\nreach: 150"
  print "manifold: 0,0 27500,27500\nroom Hall: -1500,-1500 27500,27500"
  for (room = 0; room < 25; room++) {
    x = room % 5 * 5500
    y = int(room / 5) * 5500
    printf "room R%d: %d,%d %d,%d\n", room, x, y, x + 4000, y + 4000
    printf "loop L%d: %d,%d\n", room, x + 100, y + 100
    for (row = 100; row < 4000; row += 400) {
      printf "  %d,%d %d,%d", x + 3900, y + row, x + 3900, y + row + 200
      if (row < 3700) printf " %d,%d %d,%d\n", x + 300, y + row + 200, x + 300, y + row + 400
    }
    printf " %d,%d %d,%d\n", x + 100, y + 3900, x + 100, y + 200
  }
}' > offices.plan

# The plan's only fault has to be this one, in the hall.
expect_fault() {
  TIMEFORMAT=%U
  code=0
  { time timeout 60 "$PROGRAM" offices.plan > out; } 2> seconds || code=$?
  [ "$code" = 1 ] && awk '{ exit !($1 < 5) }' seconds ||
    { echo "expected exit code 1 within 5 s, but got $code after $(cat seconds) s"; exit 1; }
  grep -qxF "  A  $1, with no pipe in sight from here" out
  grep -qx 'FAILED: 1 fault' out
}

expect_fault '-1475,-1475  cold patch: 441.000 m2'

echo 'loop Hall: 100,4500 27000,4500 27000,4700 100,4700' >> offices.plan
expect_fault '-775,-1475  cold patch: 427.430 m2'

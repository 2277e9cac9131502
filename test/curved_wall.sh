#!/bin/sh
# Checks a hall of 25 loops, whose bare wing is behind a curved partition with 200 edges a side.
# That takes a few seconds, and minutes if each patch of the wing has to try every piece of pipe.
set -eu

awk 'function curve(at, offset) {
  printf " %d,%d\n", at * 102, 21500 + at * (200 - at) / 16 + offset
}

BEGIN {
  print "diameter: 16\nbend-radius: 80\nmax-length: 100000\nreach: 150"
  print "manifold: 0,0 20500,20500"
  print "room Hall: 0,0 20500,0 20500,25500 0,25500"
  for (at = 0; at <= 200; at++) curve(at, 100)
  for (at = 200; at >= 0; at--) curve(at, 0)
  for (loop = 0; loop < 25; loop++) {
    x = loop % 5 * 4100
    y = int(loop / 5) * 4100
    printf "loop L%d:\n", loop
    for (row = 100; row < 4000; row += 400) {
      printf "  %d,%d %d,%d", x + 100, y + row, x + 3900, y + row
      printf " %d,%d %d,%d\n", x + 3900, y + row + 200, x + 100, y + row + 200
    }
  }
}' > hall.plan

code=0
timeout 60 "$PROGRAM" hall.plan > out || code=$?
[ "$code" = 1 ] || { echo "expected exit code 1 within a minute, but got $code"; exit 1; }
grep -q 'cold patch: .* with no pipe in sight' out

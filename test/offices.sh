#!/bin/bash
# Checks a hall with 25 rooms drawn inside it, each with its loop. With or without a loop in the hall,
# that has to take under 5 seconds of processor time.
set -eu
. "$(dirname "$0")/helpers.sh"

draw_plan '
  print "manifold: 0,0 27500,27500\nroom Hall: -1500,-1500 27500,27500"
  for (room = 0; room < 25; room++) {
    x = room % 5 * 5500
    y = int(room / 5) * 5500
    printf "room R%d: %d,%d %d,%d\n", room, x, y, x + 4000, y + 4000
    printf "loop L%d: %d,%d\n", room, x + 100, y + 100
    back_and_forth(x, x + 3900, y)
    printf "  %d,%d\n", x + 100, y + 200
  }
' > offices.plan

# NAME.plan's only fault has to be this one, in the hall.
expect_fault() {
  timed "$1" 1 60
  awk "BEGIN { exit !($(seconds "$1") < 5) }" || { echo "$1.plan took $(seconds "$1") s"; exit 1; }
  grep -qxF "  A  $2, with no pipe in sight from here" "$1.out"
  grep -qx 'FAILED: 1 fault' "$1.out"
}

expect_fault offices '-1475,-1475  cold patch: 441.000 m2'

{ cat offices.plan; echo 'loop Hall: 100,4500 27000,4500 27000,4700 100,4700'; } > heated.plan
expect_fault heated '-775,-1475  cold patch: 427.430 m2'

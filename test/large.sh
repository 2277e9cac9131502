#!/bin/bash
# Checks a building of 400 rooms and 6,400 square meters, whose 400 loops have 17,000 legs. It
# passes as drawn, and one small drilling zone in its last room is found.
set -eu
. "$(dirname "$0")/helpers.sh"

draw_plan '
  print "manifold: 0,0 82000,82000"
  for (room = 0; room < 400; room++) {
    x = room % 20 * 4100
    y = int(room / 20) * 4100
    printf "room R%d: %d,%d %d,%d\n", room, x, y, x + 4000, y + 4000
    printf "loop L%d: %d,%d\n", room, x + 100, y + 100
    back_and_forth(x, x + 3900, y)
    printf "  %d,%d\n", x + 100, y + 200
  }
' > building.plan

"$PROGRAM" building.plan > out
grep -qx 'PASSED: no faults' out

echo 'drill Safe: 80000,81790 80010,81810' >> building.plan
code=0
"$PROGRAM" building.plan > out || code=$?
[ "$code" = 1 ]
grep -qx '  A  80010,81800  drilling: loop L399 runs in zone Safe' out
grep -qx 'FAILED: 1 fault' out

# A sheet for the other 399 rooms has just their loops and maps, and one row for that fault.
code=0
"$PROGRAM" $(seq -f '--room R%g' 0 398) building.plan > out || code=$?
[ "$code" = 1 ]
grep -qx '399 loops' out
[ "$(grep -c '^R[0-9]*: no faults$' out)" = 399 ]
[ "$(grep '[LR]399' out)" = '  R399  80010,81800  drilling: loop L399 runs in zone Safe' ]
grep -qx 'FAILED: 1 fault' out

# One zone that covers everything is listed in every room, for a run through a whole row of them.
grep -v '^drill' building.plan > covered.plan
echo 'drill All: 0,0 82000,82000' >> covered.plan
echo 'loop Row: 0,50 82000,50' >> covered.plan
code=0
"$PROGRAM" covered.plan > out || code=$?
[ "$code" = 1 ]
[ "$(grep -c 'drilling: loop Row runs in zone All' out)" = 20 ]
grep -qx 'FAILED: 420 faults' out

# The same loops in one hall, whose long wing is behind a partition and can't see any of them.
grep -v -e '^room' -e '^drill' building.plan > hall.plan
echo 'room Hall: 0,0 82000,0 82000,86000 0,86000 0,83000 81990,83000 81990,82900 0,82900' >> hall.plan
code=0
"$PROGRAM" hall.plan > out || code=$?
[ "$code" = 1 ]
grep -q 'cold patch: 246.* m2, with no pipe in sight' out

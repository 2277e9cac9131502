# What the scripts share. This has no #! line, so it isn't run as a test.
export LC_ALL=C

# Prints the usual settings, and then what the given awk statements draw. They may call
# back_and_forth, which prints the corners of 20 runs that are 200 mm apart, from y + 100 upward. The
# runs turn at right and at left + 300, and the last goes on to left + 100, for the way back down.
draw_plan() {
  awk '
    function back_and_forth(left, right, y,    row) {
      for (row = y + 100; row < y + 4000; row += 400) {
        printf "  %d,%d %d,%d", right, row, right, row + 200
        if (row < y + 3700) printf " %d,%d %d,%d\n", left + 300, row + 200, left + 300, row + 400
      }
      printf " %d,%d\n", left + 100, y + 3900
    }

    BEGIN {
      print "diameter: 16\nbend-radius: 80\nmax-length: 100000\nreach: 150"
      '"$1"'
    }'
}

# Checks NAME.plan, which has to end with the given exit code. The report goes in NAME.out, and the
# processor time is added to NAME.times. A third argument limits the seconds on the clock.
timed() {
  local TIMEFORMAT=%U code=0
  { time timeout "${3:-0}" "$PROGRAM" "$1.plan" > "$1.out" 2>&3 || code=$?; } 3>&2 2>> "$1.times"
  [ "$code" = "$2" ] || { echo "$1.plan: expected exit code $2, but got $code"; return 1; }
}

# Prints the processor time that all the checks of NAME.plan have taken.
seconds() { awk '{ sum += $1 } END { print sum }' "$1.times"; }

# The checks of the first plan may take at most twice as long as those of the second.
expect_at_most_double() {
  awk "BEGIN { exit !($(seconds "$1") <= 2 * $(seconds "$2")) }" ||
    { echo "$1.plan took $(seconds "$1") s, against $(seconds "$2") s for $2.plan"; return 1; }
}

#!/bin/sh
# Tests the output and exit codes of the built program, $PROGRAM. It runs in an empty folder.
set -eu

# Runs a command, saves what it prints in the files out and err, and checks its exit code.
expect_exit() {
  expected_code=$1
  shift
  code=0
  "$@" > out 2> err || code=$?
  if [ "$code" != "$expected_code" ]; then
    echo "$*: expected exit code $expected_code, but got $code: $(cat err)"
    exit 1
  fi
}

expect_text() {
  grep -qF -- "$2" "$1" || { echo "expected '$2' in $1, but got: $(cat "$1")"; exit 1; }
}

cat > porch.plan <<PLAN
diameter: 16
bend-radius: 80
max-length: 100000
reach: 150
manifold: -2000,100 -2000,300
room Porch: 0,0 1000,400
loop Porch: -2000,100 950,100 950,300 -2000,300
PLAN
expect_exit 0 "$PROGRAM" porch.plan
expect_text out 'PASSED: no faults'

sed 's/100000/6000/' porch.plan > short-coil.plan
expect_exit 1 "$PROGRAM" short-coil.plan
expect_text out 'too long: loop Porch is 6.032 m'

expect_exit 2 "$PROGRAM" missing
expect_text err 'no such file or folder'

expect_exit 0 "$PROGRAM" --help
expect_text out usage
expect_text out '--room NAME'

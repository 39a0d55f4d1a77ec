#!/bin/sh
# Tests the output and exit codes of the built program, $PROGRAM. It runs in an empty folder.
set -eu

# Runs a command, saves what it prints in the files out and err, and checks its exit code.
expect_exit() {
  expected_code=$1
  shift
  code=0
  "$@" > out 2> err || code=$?
  if [ "$code" != "$expected_code" ]; then
    echo "$*: expected exit code $expected_code, but got $code: $(cat err)"
    exit 1
  fi
}

expect_text() {
  grep -qF -- "$2" "$1" || { echo "expected '$2' in $1, but got: $(cat "$1")"; exit 1; }
}

cat > pool <<'END'
family Alvarez: Ana
family Brown: Ben
family Chen: Mei
trip 2027-01-04 am Alvarez: Ana, Ben, Mei
END

expect_exit 0 "$PROGRAM" standings pool
expect_text out 'Alvarez  2/3 ahead'

expect_exit 2 "$PROGRAM" standings missing
expect_text err 'no such file or folder'

expect_exit 0 "$PROGRAM" --help
expect_text out usage

expect_exit 2 "$PROGRAM" plan pool --week soon
expect_text err '--week'

echo 'needs Ben: mon am' >> pool
expect_exit 1 "$PROGRAM" plan pool --week 2027-01-11
expect_text out 'No ride on mon 2027-01-11 am for Ben'

printf 'seats Chen: 2\ndrives Chen: mon\n' >> pool
expect_exit 0 "$PROGRAM" plan pool
expect_text out 'Every child has a ride.'

# This time zone has no rules to find.
expect_exit 2 env TZ=Nowhere/Town "$PROGRAM" plan pool
expect_text err 'give --week'

if [ -w /dev/full ]; then
  expect_exit 3 sh -c '"$0" standings pool > /dev/full' "$PROGRAM"

  echo 'needs Ben: tue am' >> pool
  expect_exit 3 sh -c '"$0" plan pool --week 2027-01-11 --as-bookings > /dev/full' "$PROGRAM"
  expect_text err 'No ride on tue 2027-01-12 am for Ben'
fi

#!/bin/sh
# Tests the output and exit codes of the built program, $PROGRAM. It runs in an empty folder.
set -eu

# Runs a command, saves what it prints in the files out and err, and checks its exit code.
expect_exit() {
  expected_code=$1
  shift
  code=0
  "$@" > out 2> err || code=$?
  if [ "$code" != "$expected_code" ]; then
    echo "$*: expected exit code $expected_code, but got $code: $(cat err)"
    exit 1
  fi
}

expect_text() {
  grep -qF -- "$2" "$1" || { echo "expected '$2' in $1, but got: $(cat "$1")"; exit 1; }
}

example=$(dirname "$0")/../example

expect_exit 0 "$PROGRAM" "$example" calendar --today 2027-05-15
expect_text out 'skis with passengers at night    current through 2027-07-03'

expect_exit 0 "$PROGRAM" "$example" practice --today 2027-05-15 --at Bettles
expect_text out '2027-05-26 01:47 to 2027-05-26 02:19, which counts through 2027-08-24'

expect_exit 0 "$PROGRAM" "$example" practice --today 2027-05-26 --now 00:30 --at Bettles
expect_text out '2027-05-26 01:47 to 2027-05-26 02:19, which counts through 2027-08-24'

expect_exit 1 "$PROGRAM" "$example" trip "$example/trip.csv" --today 2027-05-15
expect_text out 'The trip is NOT COVERED'

expect_exit 0 "$PROGRAM" "$example" plan --today 2027-05-15 --through 2027-09-30 --at Bettles \
  --for wheels,passengers,night
expect_text out '2027-08-24 23:05 at Bettles: 3 x landing on wheels'

# What was planned isn't experience.
expect_exit 0 "$PROGRAM" "$example" calendar --today 2027-08-25
expect_text out 'wheels with passengers at night  LAPSED after 2027-07-03'

# Without --today, the date is the local one. These two zones never share a date.
for zone in AAA+12 BBB-13; do
  before=$(TZ=$zone date +%F)
  expect_exit 0 env TZ=$zone "$PROGRAM" "$example" calendar
  grep -qF "On $before" out || expect_text out "On $(TZ=$zone date +%F)"
done

expect_exit 2 "$PROGRAM" missing calendar
expect_text err 'no such file or folder'

# Neither a slip in the arguments nor a lost report may pass for a verdict on a trip.
expect_exit 2 "$PROGRAM" "$example" trip "$example/trip.csv" --today 2027-05-15 --circuit 0
expect_text err '--circuit'

if [ -c /dev/full ]; then
  expect_exit 3 sh -c '"$@" > /dev/full' sh \
    "$PROGRAM" "$example" trip "$example/trip.csv" --today 2027-05-15
  expect_text err 'output was lost'
fi

expect_exit 0 "$PROGRAM" --help
expect_text out usage

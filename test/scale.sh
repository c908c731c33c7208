#!/bin/sh
# Runs each command of the built program, $PROGRAM, on more than a lifetime of flying: 200,000
# entries over 55 years, 20 places with a table for all of that time, and a trip of 2,000 legs.
set -eu

cp "$(dirname "$0")/../example/rules.json" .
awk 'function date(day) { # 28 days to a month, so every date is real
    return sprintf("%04d-%02d-%02d", 1972 + int(day / 336), int(day % 336 / 28) + 1, day % 28 + 1)
  }
  BEGIN {
    days = 55 * 336
    print "place,date,begins,ends" > "darkness.csv"
    for (place = 0; place < 20; place++) for (day = 0; day < days + 336; day++)
      print "P" place "," date(day) "," date(day) " 22:00," date(day) " 24:00" > "darkness.csv"

    print "date,time,place,aircraft,activity,count" > "logbook.csv"
    for (i = 0; i < 200000; i++)
      print date(i % days) ",22:30,P" i % 20 ",wheels," (i < 100000 ? "takeoff" : "landing") ",1" > "logbook.csv"

    # Never five water landings within 45 days, so the search for the last day goes all the way back.
    for (day = 0; day < days; day += 14) print date(day) ",,P0,floats,landing,1" > "logbook.csv"
    for (day = 0; day < days; day += 336) print date(day) ",,P0,wheels,flight review,1" > "logbook.csv"

    print "aircraft,from,departs,to,arrives,passengers,instruments" > "trip.csv"
    for (i = 0; i < 2000; i++) {
      day = date(days + i % 336)
      print "wheels,P" i % 20 "," day " 21:00,P0," day " 23:00,yes,no" > "trip.csv"
    }
  }'

"$PROGRAM" . calendar --today 2027-01-01 > out
grep -q '^wheels with passengers at night  *current through 2027-03-28' out
grep -q '^floats with passengers  *NEVER HELD' out

"$PROGRAM" . practice --today 2027-01-01 > out
grep -q '2027-03-28 22:00 to 2027-03-29 00:00, which counts through 2027-06-26' out

code=0
"$PROGRAM" . trip trip.csv --today 2027-01-01 > out || code=$?
test "$code" = 1
test "$(grep -c '^Leg ' out)" = 2000

# The longest plan runs on after the tables end, so the night rules search in vain for 500 days.
code=0
"$PROGRAM" . plan --today 2027-01-01 --through 2029-09-27 > out || code=$?
test "$code" = 1
grep -q '^2027-03-28 22:00 at P0: 3 x landing on wheels' out
grep -q '^GAP from 2028-03-28 through 2029-09-27: Landplane night landings' out

# With the most spare days, water landings that last 45 days are flown about every 15.
code=0
"$PROGRAM" . plan --today 2027-01-01 --through 2029-09-27 --spare 30 > out || code=$?
test "$code" = 1
grep -q '^2027-02-26 22:00 at P0: 3 x landing on wheels' out
grep -q '^2029-08-19: 5 x landing on floats' out
grep -q '^GAP from 2028-03-28 through 2029-09-27: Landplane night landings' out

# Pilot Currency Calendar

Reads a pilot's logbook against her recent-experience rules. It shows when each privilege lapses,
whether a planned trip is covered, what practice she needs, and the last nights that are dark
enough for it. It's a library, with a small command.

The files in example/ are made up, and their rules and darkness times aren't fit to fly by.

## Run it

Build it with `stet build -o out/currency`. Then:

    out/currency example calendar --today 2027-05-15
    out/currency example practice --today 2027-05-15 --through 2027-08-20 --at Bettles
    out/currency example trip example/trip.csv --today 2027-05-15

The second asks how to stay current across the summer. Part of its answer is:

    Landplane night landings (FAA): current through 2027-07-03
      To meet it on 2027-08-20:
        3 x takeoff at night on wheels or skis: from 2027-05-22 through 2027-07-03
        3 x landing at night on wheels or skis: from 2027-05-22 through 2027-07-03
          Last nights with enough darkness at Bettles:
            2027-05-24 01:36 to 2027-05-24 02:29, which counts through 2027-08-22
            2027-05-25 01:41 to 2027-05-25 02:24, which counts through 2027-08-23
            2027-05-26 01:47 to 2027-05-26 02:19, which counts through 2027-08-24

`--circuit MINUTES` says how long a night takeoff and landing takes (10 by default). Without
`--today` it's the machine's date, and without `--at` every place that has a table is listed. The
exit code is 1 if a trip isn't covered, 2 for bad input and 3 if the output was lost.

## The files

The folder holds the first three. All of their times have to be on the same clock.

- **rules.json** lists the `aircraft` kinds and `activities` that may be named, and the `rules`. A
  rule governs flights in its `aircraft` that have everything in `when`: `passengers`, `night` or
  `instruments`. It's met by `any_of` its ways, and a way by `all_of` its needs. A need is like
  `{"count": 3, "of": ["landing"], "on": ["wheels", "skis"], "at_night": true, "within": "90 days"}`,
  and `within` may also be like `"6 calendar months"`.
- **logbook.csv** has `date,time,place,aircraft,activity,count`. Only night flying needs a time and
  a place.
- **darkness.csv** has `place,date,begins,ends`, with a row for the night that follows the evening of
  each date, as in `Bettles,2027-05-25,2027-05-26 01:47,2027-05-26 02:19`. Leave both times empty if
  it never gets dark.
- **A trip** has `aircraft,from,departs,to,arrives,passengers,instruments`, with a row for each leg.
  The last two are `yes` or `no`.

## The library

No module but src/main.stet reads a file or the clock. src/model.tests uses all of these:

| Call | Gives |
|-|-|
| `Rulebook.parse(json)` | the rules |
| `Logbook.new(sheets.read_logbook(csv, book), sheets.read_darkness(csv))` | the logbook, with its tables |
| `currency.of_privilege(log, book, privilege, today)` | the last day, for each of `book.privileges()` |
| `trip.review(log, book, legs, today)` | whether each leg is covered |
| `practice.to_keep(log, rule, today, through)` | the tasks that meet a rule |
| `nights.outlook(log.darkness, place, today, task, minutes)` | the nights that have room for a task |

## What's proved

For any logbook, rules and tables, once they've been read:

- A privilege holds from today through its reported last day and, without more flying, on no day
  after. One that has lapsed held on the day that's reported and never since.
- An entry counts toward a need only if it's dated today or earlier, is recent enough, and is in an
  aircraft kind that the need allows. It counts as night only inside a window of its own place.
- A trip that isn't refused is covered if, and only if, each rule that applies to a leg is met on
  each date of that leg, and the verdict names just the rules that aren't. A night rule applies
  unless the tables show that it's never night at either end during the leg.
- Practice asks for just what will be missing on its target date, on dates that will still count
  then, and flying a task meets its need. A trip's practice is due before each leg that fails the
  rule, and lasts until that leg has arrived.
- Each night that's found for a task is dark at that place for long enough, within the task's dates.
  They're in order, and none from this evening on is left out.

## What's only tested

- Reading the files, turning clock times into minutes, and listing the privileges.
- The printed reports, including which three nights are shown, the date that each counts through,
  and "Held back by".
- The default target date for practice, that practice is due before its rule lapses, and the night
  on which darkness returns.
- The notes about missing darkness tables and entries that weren't counted.

Standings, trips and practice are also compared with a day-by-day model on random pilots.
test/scale.sh runs each command on 200,000 entries.

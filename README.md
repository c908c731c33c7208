# Pilot Currency Calendar

A pilot may carry passengers, or fly at night or on instruments, only if she has done enough recent
flying. This program reads her logbook against those rules. It shows when each privilege lapses, what
practice she needs, and whether a trip is covered, and it can plan a whole season's flying. It's made for
the far north, where summer has almost no darkness, so it also finds the last nights that are dark enough
for night practice. It's a library, with a small command.

The files in example/ are made up, and their rules and darkness times aren't fit to fly by.

## See when your privileges lapse

Build the command, and give it the folder that has your rules, logbook and darkness tables:

    stet build -o out/currency
    out/currency example calendar --today 2027-05-15

It prints this:

    Privilege                        On 2027-05-15               Held back by
    wheels                           current through 2027-09-30  Flight review (FAA)
    wheels with passengers           current through 2027-08-06  Landplane landings (FAA)
    wheels with passengers at night  current through 2027-07-03  Landplane night landings (FAA)
    wheels on instruments            current through 2027-05-31  Instrument experience (FAA)
    floats                           current through 2027-09-30  Flight review (FAA)
    floats with passengers           current through 2027-06-28  Water landings (insurer)
    floats with passengers at night  NEVER HELD                  Seaplane night landings (FAA)
    floats on instruments            current through 2027-05-31  Instrument experience (FAA)
    skis                             current through 2027-09-30  Flight review (FAA)
    skis with passengers             current through 2027-08-06  Landplane landings (FAA)
    skis with passengers at night    current through 2027-07-03  Landplane night landings (FAA)
    skis on instruments              current through 2027-05-31  Instrument experience (FAA)

    Not counted as night: 1 entry with a time but no darkness table (latest: 2027-04-21 Wild Lake).

A *privilege* is an aircraft kind with the conditions that one of its rules names. It needs every rule for
that kind whose conditions it has, whether the regulator's or the insurer's. It holds through the day
that's shown, and without more flying it fails on the next. The last column names the rules that end it,
or that keep it from holding now.

## Find the practice that you need

This asks how to stay current across the summer, by flying at Bettles:

    out/currency example practice --today 2027-05-15 --through 2027-08-20 --at Bettles

It lists each rule that needs practice, most urgent first. Here is one of them:

    Landplane night landings (FAA): current through 2027-07-03
      To meet it on 2027-08-20:
        3 x takeoff at night on wheels or skis: from 2027-05-22 through 2027-07-03
        3 x landing at night on wheels or skis: from 2027-05-22 through 2027-07-03
          Last nights with enough darkness at Bettles:
            2027-05-24 01:36 to 2027-05-24 02:29, which counts through 2027-08-22
            2027-05-25 01:41 to 2027-05-25 02:24, which counts through 2027-08-23
            2027-05-26 01:47 to 2027-05-26 02:19, which counts through 2027-08-24

The date to meet the rule on is the *target*. Without `--through`, it's the day on which the rule would
lapse, or today if it isn't met now. A *need* is one thing that a rule asks for, such as three night
landings within 90 days. Each line like `3 x landing` is a *task*, which is what a need will lack on the
target.

A task is due by the last day that it can wait. That's the rule's last day, or the last day on which your
logbook meets the task's own need, whichever is later. If flying that early would be too old on the target,
the task is due by the target, and you're warned that the rule may lapse in between. If the rule isn't
met now, its tasks are due by the target, with no warning.

If a task is only part of a need's count, the flying in the logbook may lapse first. The night's line then
ends with the last day on which the two together meet the need, as in `, but is enough only through
2027-07-04`. That date is the need's alone, and the rule's other needs may end sooner.

## Check a trip

    out/currency example trip example/trip.csv --today 2027-05-15

It judges each leg, and then lists any practice that the trip needs. Its answer begins like this:

    Leg 1: Fairbanks 2027-08-05 14:00 to Bettles 2027-08-05 15:30
      wheels with passengers: covered
    Leg 2: Bettles 2027-08-05 22:30 to Fairbanks 2027-08-06 00:10
      wheels with passengers at night: NOT COVERED
      Landplane night landings (FAA): current through 2027-07-03

    The trip is NOT COVERED. It needs this practice:

## Plan a season

This plans the flying that keeps you current for passengers at night on every day through September:

    out/currency example plan --today 2027-05-15 --through 2027-09-30 --at Bettles \
      --for wheels,passengers,night

Each *line* of the plan is an entry that you'd fly and then log:

    Plan from 2027-05-15 through 2027-09-30
    2027-05-26 01:47 at Bettles: 3 x takeoff on wheels
    2027-05-26 01:47 at Bettles: 3 x landing on wheels
    2027-08-24 23:05 at Bettles: 3 x takeoff on wheels
    2027-08-24 23:05 at Bettles: 3 x landing on wheels
    No gaps.
    The first date missing from the table for Bettles is 2027-09-01.

A plan may run up to 1,000 days past today. A *gap* is a run of days on which a rule still fails, and is
shown as `GAP`. `--for` is an aircraft kind and then any conditions, and without it every rule is planned.
`--away 2027-06-20..2027-07-04` dates no flying on those days, ends included. Both may be repeated.
Planned flying counts for the other commands only once it's in the logbook.

A line is added for a *failing day*, which is a day on which a rule would fail without it. Its *start* is
when you begin it: a date, and for night flying also a place and a time. A line takes the latest start
before its failing day that would still count on that day. If there's none, it takes the earliest on the
day itself.

To leave room for weather, add `--spare 5`, and each line is dated five days earlier. It takes 0 through
30, and is 0 by default. Earlier flying lapses sooner, so spare days may mean more outings. If the earlier
date has gone, is one when you're away, or has too little darkness at the line's place, the line moves by
as many days as it can. It stays where it was if there's no such date, or if all five days would make it
too old to count, even though fewer wouldn't.

## Options and exit codes

- `--today DATE` sets the date. Without it, the date is the machine's.
- `--now HH:MM` is the time today on the files' clock, and darkness is offered from then on. Without it,
  the time is noon if `--today` is given, and otherwise the machine's local time.
- `--at PLACE` says where to look for darkness, and may be repeated. Without it, every place that has a
  table is searched.
- `--circuit MINUTES` says how long a *circuit*, one night takeoff and landing, takes. It's 10 by default.

The exit code is 1 if a trip isn't covered or a plan has a gap, 2 for bad input and 3 if the output was
lost.

## The files

Your folder holds the first three of these files, and a trip's file is named on the command line. All of
their times have to be on the same clock.

- **rules.json** lists the `aircraft` kinds and `activities` that may be named, and the `rules`. A
  rule governs flights in its `aircraft` that have everything in `when`: `passengers`, `night` or
  `instruments`. It's met by `any_of` its ways, and a way by `all_of` its needs. A need is like
  `{"count": 3, "of": ["landing"], "on": ["wheels", "skis"], "at_night": true, "within": "90 days"}`,
  and `within` may also be like `"6 calendar months"`.
- **logbook.csv** has `date,time,place,aircraft,activity,count`. Only night flying needs a time and
  a place.
- **darkness.csv** has `place,date,begins,ends`, with a row for the night that follows the evening of
  each date, as in `Bettles,2027-05-25,2027-05-26 01:47,2027-05-26 02:19`. The time from `begins` to
  `ends` is that night's *window*. Leave both times empty if it never gets dark.
- **A trip** has `aircraft,from,departs,to,arrives,passengers,instruments`, with a row for each leg.
  The last two are `yes` or `no`.

Each CSV file begins with a header, and is refused if that lacks one of its columns, even if no row
follows. Blank rows above the header are skipped, however many commas they have, and errors give the
file's own line numbers. A logbook or darkness file may be blank, or have only its header.

## Limits

**Your rules and files**

- Rules can't say that only a check mends a long lapse.
- An entry's time stands for its whole count, so don't put day and night flying in one row.
- Only `calendar` says that an entry wasn't counted.
- Each row of a CSV file must be on one line, the header too. So even an honest remark of several lines
  is refused, since it can't be told from ditto marks (") that hide a row.
- Below the header, a row of only spaces or commas is refused unless it has the header's number of cells.
  An empty line is skipped.
- A window across a clock change is measured as written, so it may be an hour out.
- If your files aren't on the machine's clock, you must give `--today` and `--now`.
- `--now` limits only darkness, so day flying may be planned for a day that's nearly over.
- `calendar` is slow on decades of flying that always falls just short of a rule.

**Practice and trips**

- A task is never spread over two nights.
- A night has room for each task by itself, not for all of them. So two tasks that can't share
  circuits, such as landings on wheels and on skis, may need two nights.
- A trip gets one outing for each rule, so a trip that outlasts a rule's period may get none that you can
  fly.

**Plans**

- On a planned line's date, its rule may be met only once the line is flown.
- A window has room for each planned line by itself, not for all the lines that start in it.
- A plan doesn't consider travel between places.
- A plan doesn't mark the lines that got fewer spare days than were asked for, or none.
- Where nights have room for only part of a line, spare days can open a gap. Try it without them too.

## What's proved

The compiler proves each of the following. They hold for any logbook, rules, tables and trip, once they've
been read. That every row of a file is read is only tested.

**Privileges**

- A privilege holds from today through its reported last day and, without more flying, on no day
  after. One that has lapsed held on the day that's reported and never since. Asking about an
  aircraft kind is refused just when no rule governs it.
- An entry counts toward a need only if it's dated today or earlier, is recent enough, and is in an
  aircraft kind that the need allows. It counts as night only inside a window of its own place.

**Practice.** A rule's practice has a choice for each way to meet the rule on a target date. A choice
has a task for each need that will be short then.

- A task asks for just what will be missing on the target, on dates that will still count then.
- Flying all the tasks of any one choice on their dates, in any number of entries, meets the rule on
  the target.

For the `practice` command:

- Without `--through`, the target is the first day from today on that the rule isn't met.
- A task is due by the last day that it can wait: the last on which the logbook alone meets either the
  rule or the task's need. If the rule isn't current, it's due by the target. It has at least a whole day.
- If flying that early would be too old on the target, the task is due by the target instead. Just the
  choices with such a task warn of a lapse, and name the last day through which all those tasks can wait.
- If the rule is met today and a choice has no such warning, flying it keeps the rule met on each day
  through the target.

**Trips**

- A trip is refused just when it has no legs, or a leg departs before today or before a time logged
  today, or no rule governs a leg's aircraft.
- Any other trip is covered if, and only if, each rule that applies to a leg is met on each date of
  that leg. The verdict names just the rules that aren't. A night rule applies unless the tables show
  that it's never night at either end during the leg.
- A trip has practice for just the rules that it fails. It's due as the first leg that fails the rule
  departs, and lasts until the last such leg arrives. Once a choice for each rule is flown, each leg
  is covered on the day that it departs.

**Nights for a task**

- If she takes off as an offered night begins, each of the task's circuits is at night and within
  the task's dates, down to the last landing.
- The nights are in order, none is repeated, and none begins before the time that's given as now. None
  that the table has from then on, with room for the task, is left out.
- The last three are picked to be shown. Whatever she flies in one counts through its "counts through"
  date, which is the last on which its first minute counts.
- Each is enough through the last day on which the logbook and the task, flown as that night begins, meet
  the need. If she flies the task at any times in that night, the need is met from then through that day.
- If a place has no night for the task, its next is the table's first with room for the whole need, from
  now and the task's first date on. None is skipped, even if it spans the deadline. If the place does have
  nights, the library's `next` is the first from the deadline on.
- A missing row is flagged just when it could fall in the task's dates, or between them and a next night
  that begins at the deadline or later. That's from today's row on, or from yesterday's before noon. If
  either stretch has no time in it, a missing row beside it may be flagged too.

**Plans**

- A plan is refused just when it ends before today or over 1,000 days ahead, or no rule governs a
  kind that's asked for. It's for just the rules that the privileges need, or all if none is given.
- Once a plan's lines are logged, each chosen rule is met on each day of the plan outside its gaps.
  It's met on none inside them, unless the logbook already had entries dated after today. A line
  counts for the whole of its date, even if it starts at 23:59.
- A rule's gaps are within the plan and in order, and no two could be joined.
- Each line is dated from today through the plan's last day. If it has a time, it's dark at its place
  from then through the landing of its last circuit.

Those hold with any spare days. The next three are proved only of the steps that choose the lines. That
those steps are given her `--away`, `--now`, `--at` and `--spare`, and that each line they choose ends up
in the plan, is only tested.

- No line is dated on a day when she's away. One that has a time starts no sooner than now, at a place
  that was searched.
- A line counts in full on the failing day that it's chosen for, whether or not spare days move it. It
  moves by at most that many days, at the same place. It stays if there are no spare days, or if all of
  them would make it too old.
- Otherwise, of the starts with room that were found at its place on those days, it takes the earliest
  date's last. That every start is found is only tested.

Nothing proves that there's time or darkness in which to fly the practice, or all of a plan's lines
together.

The proofs take dates and times of day from Stet's `time`, and cover turning them into minutes. They
stop at the library's answers. Those about flying the practice or a plan are in src/proved.stet, and the
others are beside the code that they're about.

## What's only tested

Tests check these jobs, but nothing proves them:

- Reading the files and the arguments, finding today's date and time, and the exit codes.
- Listing the privileges, and "Held back by".
- Putting the answers into words, including each printed date and warning, and the order of the
  practice list.
- The warning of a lapse in a trip's practice.
- Which lines a plan chooses, their order, and the missing rows that it names. A plan with no flying
  and true gaps would meet the claims.
- That a line keeps its count when it moves for spare days.
- The notes about a leg that lacks a darkness table, and entries that weren't counted.

The command is run on a simulated machine in src/main.tests, src/practice_command.tests,
src/trip_command.tests and src/plan_command.tests. To run all the checks, use `stet prove --thorough` and
then `stet test --thorough --scripts`.

Standings, trips and each line of the three reports are compared with a slow model on random pilots,
in src/model.tests and src/report.tests. Their times cluster at dusk, dawn and midnight, their
tables lack rows, and their trips have up to four legs. They also fly the practice that they're
given. Files with stray quotes, missing columns or blank rows are drawn in src/sheets.tests.
test/scale.sh runs each command on 200,000 entries, with a plan for 1,000 days. Plans are compared with a
slow model of their own, with and without spare days, and flown, in src/season_model.tests.

## The library

Add it to your project with `stet add THIS_FOLDER/src pilot/currency`. Then import `pilot/currency`,
and its other modules by names such as `pilot/currency/trip`. It reads no file and no clock.
test/library.sh has a small program that uses all of these:

| Call | Gives |
|-|-|
| `Rulebook.parse(json)` | the rules |
| `Logbook.new(sheets.read_logbook(csv, book), sheets.read_darkness(csv))` | the logbook, with its tables |
| `currency.of_privilege(log, book, privilege, today)` | the last day of a privilege, such as one of `book.privileges()` |
| `trip.review(log, book, legs, today)` | whether each leg is covered |
| `practice.to_keep(log, rule, today, through)` | the tasks that meet a rule |
| `nights.outlook(log.darkness, place, today, task, minutes, time_today)` | the nights that have room for a task, from that `TimeOfDay` on (noon if it's left out) |
| `outlook.last_offers(log, today, task)` | the last three of those nights, each with its `counts_through` and `enough_through` dates |
| `season.plan(log, book, season.Request { today, through, places, circuit })` | a season's lines, gaps and missing rows. A request may also have `now`, `privileges`, `away` and `spare`, and `log.darkness.places()` gives every place |

`currency.of_privilege` gives a `Standing`. `Standing.covers` is only for today or later, and nothing checks
that: a current standing says yes to any past day.

## What's checked at run time

`practice.to_keep` panics if `through` is before today, and `practice.before` if its deadline is after
its target date. The command refuses such a `--through` first. It's the same for a `season.Request`
whose `spare` isn't 0 through 30. `last_offers` panics if the logbook and the task could never meet the
need together, as may happen with a task from another logbook. Indexes and arithmetic that aren't proved
safe are checked as they run.

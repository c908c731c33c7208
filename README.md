# Pilot Currency Calendar

Reads a pilot's logbook against her recent-experience rules. It shows when each privilege lapses,
whether a planned trip is covered, what practice she needs, and the last nights that are dark
enough for it. It also plans a whole season's flying. It's a library, with a small command.

The files in example/ are made up, and their rules and darkness times aren't fit to fly by.

## Run it

Build it with `stet build -o out/currency`. Then:

    out/currency example calendar --today 2027-05-15
    out/currency example practice --today 2027-05-15 --through 2027-08-20 --at Bettles
    out/currency example trip example/trip.csv --today 2027-05-15
    out/currency example plan --today 2027-05-15 --through 2027-09-30 --at Bettles \
      --for wheels,passengers,night

The second asks how to stay current across the summer. Part of its answer is:

    Landplane night landings (FAA): current through 2027-07-03
      To meet it on 2027-08-20:
        3 x takeoff at night on wheels or skis: from 2027-05-22 through 2027-07-03
        3 x landing at night on wheels or skis: from 2027-05-22 through 2027-07-03
          Last nights with enough darkness at Bettles:
            2027-05-24 01:36 to 2027-05-24 02:29, which counts through 2027-08-22
            2027-05-25 01:41 to 2027-05-25 02:24, which counts through 2027-08-23
            2027-05-26 01:47 to 2027-05-26 02:19, which counts through 2027-08-24

If a task is only part of a need's count, the flying in the logbook may lapse first. The night's line then
ends with the last day on which the two together meet the need, as in `, but is enough only through
2027-07-04`. That date is the need's alone, and the rule's other needs may end sooner.

The last plans the flying that keeps her current on every day through September:

    Plan from 2027-05-15 through 2027-09-30
    2027-05-26 01:47 at Bettles: 3 x takeoff on wheels
    2027-05-26 01:47 at Bettles: 3 x landing on wheels
    2027-08-24 23:05 at Bettles: 3 x takeoff on wheels
    2027-08-24 23:05 at Bettles: 3 x landing on wheels
    No gaps.
    The first date missing from the table for Bettles is 2027-09-01.

A plan may run up to 1,000 days past today. A `GAP` line gives the days on which a rule still fails.
`--for` is an aircraft kind and then any conditions, and without it every rule is planned.
`--away 2027-06-20..2027-07-04` dates no flying on those days, ends included. Both may be repeated.
Planned flying counts for the other commands only once it's in the logbook.

Each line is on the last day that will do. To leave room for weather, add `--spare 5`, and each is
dated five days earlier. It takes 0 through 30, and is 0 by default. Earlier flying lapses sooner, so
spare days may mean more outings. If the earlier date has gone, is a day away, or has too little darkness
at the line's place, the line moves by as many days as it can. It stays where it was if there's no such
date, or if all five days would make it too old to count.

Without `--today` it's the machine's date. Darkness is offered from `--now HH:MM` on, which is the
time today on the files' clock. Without it, that's noon if `--today` is given, and otherwise the
machine's local time. `--circuit MINUTES` says how long a night takeoff and landing takes (10 by
default), and without `--at` every place that has a table is listed. The exit code is 1 if a trip
isn't covered or a plan has a gap, 2 for bad input and 3 if the output was lost.

## The files

The folder holds the first three. All of their times have to be on the same clock.

- **rules.json** lists the `aircraft` kinds and `activities` that may be named, and the `rules`. A
  rule governs flights in its `aircraft` that have everything in `when`: `passengers`, `night` or
  `instruments`. It's met by `any_of` its ways, and a way by `all_of` its needs. A need is like
  `{"count": 3, "of": ["landing"], "on": ["wheels", "skis"], "at_night": true, "within": "90 days"}`,
  and `within` may also be like `"6 calendar months"`.
- **logbook.csv** has `date,time,place,aircraft,activity,count`. Only night flying needs a time and
  a place.
- **darkness.csv** has `place,date,begins,ends`, with a row for the night that follows the evening of
  each date, as in `Bettles,2027-05-25,2027-05-26 01:47,2027-05-26 02:19`. Leave both times empty if
  it never gets dark.
- **A trip** has `aircraft,from,departs,to,arrives,passengers,instruments`, with a row for each leg.
  The last two are `yes` or `no`.

Each CSV file begins with a header, and is refused if that lacks one of its columns, even if no row
follows. Blank rows above the header are skipped, however many commas they have, and errors give the
file's own line numbers. A logbook or darkness file may be blank, or have only its header.

## Limits

- A night has room for each task by itself, not for all of them. So two tasks that can't share
  circuits, such as landings on wheels and on skis, may need two nights.
- An entry's time stands for its whole count, so don't put day and night flying in one row.
- Each row of a CSV file must be on one line, the header too. So even an honest remark of several lines
  is refused, since it can't be told from ditto marks (") that hide a row.
- Rules can't say that only a check mends a long lapse.
- A window across a clock change is measured as written, so it may be an hour out.
- If your files aren't on the machine's clock, you must give `--today` and `--now`.
- On a planned line's date, its rule may be met only once the line is flown.
- A window has room for each planned line by itself, not for all the lines that start in it.
- A plan doesn't consider travel between places.
- A plan doesn't mark the lines that got fewer spare days than were asked for, or none.
- Where nights have room for only part of a line, spare days can open a gap. Try it without them too.

## The library

Add it to your project with `stet add THIS_FOLDER/src pilot/currency`. Then import `pilot/currency`,
and its other modules by names such as `pilot/currency/trip`. It reads no file and no clock.
test/library.sh has a small program that uses all of these:

| Call | Gives |
|-|-|
| `Rulebook.parse(json)` | the rules |
| `Logbook.new(sheets.read_logbook(csv, book), sheets.read_darkness(csv))` | the logbook, with its tables |
| `currency.of_privilege(log, book, privilege, today)` | the last day of a privilege, such as one of `book.privileges()` |
| `trip.review(log, book, legs, today)` | whether each leg is covered |
| `practice.to_keep(log, rule, today, through)` | the tasks that meet a rule |
| `nights.outlook(log.darkness, place, today, task, minutes, time_today)` | the nights that have room for a task, from that `TimeOfDay` on (noon if it's left out) |
| `outlook.last_offers(log, today, task)` | the last three of those nights, each with its `counts_through` and `enough_through` dates |
| `season.plan(log, book, season.Request { today, through, places, circuit })` | a season's lines, gaps and missing rows. A request may also have `now`, `privileges`, `away` and `spare`, and `log.darkness.places()` gives every place |

## What's proved

These hold for any logbook, rules, tables and trip, once they've been read. That every row of a file is
read is only tested.

**Privileges**

- A privilege holds from today through its reported last day and, without more flying, on no day
  after. One that has lapsed held on the day that's reported and never since. Asking about an
  aircraft kind is refused just when no rule governs it.
- An entry counts toward a need only if it's dated today or earlier, is recent enough, and is in an
  aircraft kind that the need allows. It counts as night only inside a window of its own place.

**Practice.** A rule's practice has a choice for each way to meet the rule on a target date. A choice
has a task for each need that will be short then.

- A task asks for just what will be missing on the target, on dates that will still count then.
- Flying all the tasks of any one choice on their dates, in any number of entries, meets the rule on
  the target.

For the `practice` command:

- Without `--through`, the target is the first day from today on that the rule isn't met.
- A task is due by the last day that it can wait: the last on which the logbook alone meets either the
  rule or the task's need. If the rule isn't current, it's due by the target. It has at least a whole day.
- If flying that early would be too old on the target, the task is due by the target instead. Just the
  choices with such a task warn of a lapse, and name the last day through which all those tasks can wait.
- If the rule is met today and a choice has no such warning, flying it keeps the rule met on each day
  through the target.

**Trips**

- A trip is refused just when it has no legs, or a leg departs before today or before a time logged
  today, or no rule governs a leg's aircraft.
- Any other trip is covered if, and only if, each rule that applies to a leg is met on each date of
  that leg. The verdict names just the rules that aren't. A night rule applies unless the tables show
  that it's never night at either end during the leg.
- A trip has practice for just the rules that it fails. It's due as the first leg that fails the rule
  departs, and lasts until the last such leg arrives. Once a choice for each rule is flown, each leg
  is covered on the day that it departs.

**Nights for a task**

- If she takes off as an offered night begins, each of the task's circuits is at night and within
  the task's dates, down to the last landing.
- The nights are in order, none is repeated, and none begins before the time that's given as now. None
  that the table has from then on, with room for the task, is left out.
- The last three are picked to be shown. Whatever she flies in one counts through its "counts through"
  date, which is the last on which its first minute counts.
- Each is enough through the last day on which the logbook and the task, flown as that night begins, meet
  the need. If she flies the task at any times in that night, the need is met from then through that day.
- If a place has no night for the task, its next is the table's first with room for the whole need, from
  now and the task's first date on. None is skipped, even if it spans the deadline. If the place does have
  nights, the library's `next` is the first from the deadline on.
- A missing row is flagged just when it could fall in the task's dates, or between them and a next night
  that begins at the deadline or later. That's from today's row on, or from yesterday's before noon. If
  either stretch has no time in it, a missing row beside it may be flagged too.

**Plans**

- A plan is refused just when it ends before today or over 1,000 days ahead, or no rule governs a
  kind that's asked for. It's for just the rules that the privileges need, or all if none is given.
- Once a plan's lines are logged, each chosen rule is met on each day of the plan outside its gaps.
  It's met on none inside them, unless the logbook already had entries dated after today. A line
  counts for the whole of its date, even if it starts at 23:59.
- A rule's gaps are within the plan and in order, and no two could be joined.
- Each line is dated from today through the plan's last day. If it has a time, it's dark at its place
  from then through the landing of its last circuit.

Those hold with any spare days. The next three are proved only of the steps that choose the lines. That
those steps are given her `--away`, `--now`, `--at` and `--spare`, and that each line they choose ends up
in the plan, is only tested.

- No line is dated on a day when she's away. One that has a time starts no sooner than now, at a place
  that was searched.
- A line counts in full on the failing day that it's chosen for, whether or not spare days move it. It
  moves by at most that many days, at the same place. It stays if there are no spare days, or if all of
  them would make it too old.
- Otherwise, of the starts with room that were found at its place on those days, it takes the earliest
  date's last. That every start is found is only tested.

Nothing proves that there's time or darkness in which to fly the practice, or all of a plan's lines
together.

The proofs take dates and times of day from Stet's `time`, and cover turning them into minutes. They
stop at the library's answers. Those about flying the practice or a plan are in src/proved.stet.

## What's only tested

- Reading the files and the arguments, finding today's date and time, and the exit codes.
- Listing the privileges, and "Held back by".
- Putting the answers into words, including each printed date and warning, and the order of the
  practice list.
- The warning of a lapse in a trip's practice.
- Which lines a plan chooses, their order, and the missing rows that it names. A plan with no flying
  and true gaps would meet the claims.
- That a line keeps its count when it moves for spare days.
- The notes about a leg that lacks a darkness table, and entries that weren't counted.

Standings, trips and each line of the three reports are compared with a slow model on random pilots,
in src/model.tests and src/report.tests. Their times cluster at dusk, dawn and midnight, their
tables have gaps, and their trips have up to four legs. They also fly the practice that they're
given. Files with stray quotes, missing columns or blank rows are drawn in src/sheets.tests.
test/scale.sh runs each command on 200,000 entries, with a plan for 1,000 days. Plans are compared with a
slow model of their own, with and without spare days, and flown, in src/season_model.tests.

## What's checked at run time

`practice.to_keep` panics if `through` is before today, and `practice.before` if its deadline is after
its target date. The command refuses such a `--through` first. It's the same for a `season.Request`
whose `spare` isn't 0 through 30. `last_offers` panics if the logbook and the task could never meet the
need together, as may happen with a task from another logbook. Indexes and arithmetic that aren't proved
safe are checked as they run.

# Reviews

## 2027-01-08, at a0d3fda

A second review of the same code, which looked at `practice`, a trip's practice and the library. One more
bug was found. The ditto bug below is still open. The examples use the files in example/, unless they
say otherwise.

### Bug: `practice` skips tonight's darkness, and says that the next is after the summer

Put the example's rules.json in a folder called camp, with this logbook.csv. Her night landings last
through 25 May.

    date,time,place,aircraft,activity,count
    2027-02-24,22:00,Camp,wheels,takeoff,3
    2027-02-24,22:30,Camp,wheels,landing,3

Its darkness.csv has these rows, and one like `Camp,2027-05-26,,` for each date from 26 May through
17 July. The last night before the summer has 50 minutes, half on each side of midnight.

    place,date,begins,ends
    Camp,2027-02-24,2027-02-24 19:00,2027-02-25 05:00
    Camp,2027-05-25,2027-05-25 23:35,2027-05-26 00:25
    Camp,2027-07-18,2027-07-18 23:35,2027-07-19 00:25

Then run `currency camp practice --today 2027-05-25`, and read "Landplane night landings".

- **Right answer:** name tonight's window, at least as the next with room for 3. Three circuits need
  31 minutes, and flying them from 23:35 keeps the rule met through 23 August. SPEC.md promises "the last
  dates with enough darkness", and `plan --through 2027-07-18 --for wheels,passengers,night` does send
  her out then, with no gaps.
- **What it did:** said "Camp has no night with enough darkness in that time. The next with room for 3 is
  2027-07-18 23:35 to 2027-07-19 00:25", with no warning. If she believes it, she's lapsed for 53 days.

The first sentence is true, since the task ends at midnight, but the second isn't: July's window is no
longer than tonight's. README.md's proved "first after the task's dates" allows this answer. A rule that
isn't current gets it too, as "Seaplane night landings" does in the same report.

It takes a window that's too short on each side of midnight, but long enough as a whole. The example's
short nights are near 02:00, so there it takes a very long circuit: `practice --today 2027-08-04 --at
Fairbanks --circuit 82` skips that evening's 254 minutes.

### For the owner to decide

These aren't counted as bugs, and aren't in the earlier list. Each could hurt a pilot.

- **The least practice can spend the last night and gain one day.** Log just one night takeoff and landing
  at Bettles at 23:30 on each of 4, 5 and 6 April. On 15 May, `practice --at Bettles` asks for one more of
  each, and offers 27 May, "which counts through 2027-08-25". Once that's flown she's current only through
  4 July, and there's no night until 18 July. The date is that landing's, and not the rule's.
- **A task is never spread over two nights.** With `--today 2027-05-24 --at Bettles --circuit 15`,
  `practice` finds no night for three landings, and `plan` has a gap from 4 through 18 July. Two on 25 May
  and one on 26 May would do.
- **Only `calendar` says that an entry wasn't counted as night.** Spell the place of the 4 April landings
  `bettles`, and `practice` says NEVER HELD with no hint why.
- **A darkness row that isn't filled in yet means daylight.** Empty the times in both rows for 5 August,
  between nights of over three hours, and on 15 May the example's trip is "covered", with exit 0.
- **Day flying ignores `--now`.** `plan --today 2027-06-29 --now 23:59 --through 2027-07-15 --for
  floats,passengers` gives five water landings today, and "No gaps". At 18:00, `trip` accepts a leg that
  left at 09:00, and asks for practice before it. Landings logged today with no time then cover it.
- **A plan knows nothing of ice.** A year's plan for `floats,passengers` has water landings on 25 December
  and 8 February, and `--away` can't be given for one aircraft kind.
- **In the library, `Standing.covers` says yes to any past day** if she's current now. From 15 May, floats
  with passengers "covers" 1 March, when they had lapsed. Its comment rules out past days, but nothing
  checks that.

### What else was tried

- The whole text and exit codes of `practice` and `trip` matched a model written for this review, on 3,000
  random pilots. They had windows at midnight and up to 24 hours long, missing rows, several ways to meet
  a rule, periods of 0 days or months, a leap day, and up to five legs in any order. The model cuts windows
  at a task's deadline as the program does, so it shares the bug above.
- The library, from a project of its own. Plans with repeated, misspelled, 300 tied and no places, or with
  every day away, were logged and checked day by day. A need of 200,000 was met by that many entries at one
  minute, and not by one fewer. All of that took 0.1 s.
- Nulls and wrong types in the rules, odd counts and times, blank columns, misplaced options, and the
  machine's own time for `--now`. Each was read rightly or refused. A repeated `--today` or `--spare` takes
  its last value. The example's trip, cut at each byte, is covered only if it ends just after the first leg.
- Many rules and places: 30 aircraft kinds, 150 rules, 300 places with five years of rows, and 100,000
  entries. `calendar`, `practice`, a trip of 1,000 legs and a summer's plan each took under 2 s. A plan of
  993 days took 32 s.

## 2027-01-08, at 14d2100

One bug was found. The examples use the files in example/, unless they say otherwise.

### Bug: ditto marks can still hide a row, so a trip with a lapsed leg is "covered"

Save this as dittos.csv. Each row has all ten cells, and the marks are only in her own columns.

    aircraft,from,departs,to,arrives,passengers,instruments,client,tail,remarks
    wheels,Fairbanks,2027-08-05 09:00,Bettles,2027-08-05 10:30,yes,no,Smith,N123,fishing
    wheels,Bettles,2027-08-05 14:00,Bettles,2027-08-05 15:30,yes,no,",","
    wheels,Bettles,2027-08-05 22:30,Fairbanks,2027-08-06 00:10,yes,no,Jones,",home

Then run `currency example trip dittos.csv --today 2027-05-15`.

- **Right answer:** refuse the file with exit 2, as for ditto marks in one column, or say NOT COVERED
  with exit 1. The third leg carries passengers at night, and her night landings end on 3 July
  (NOTES.md, rule 4). With the word `same` in place of each mark, it does say NOT COVERED.
- **What it did:** listed two legs, said "The trip is covered." and exited 0, with no warning.

A logbook loses a row in the same way. With this one, `calendar --today 2027-05-15` says that wheels
are NEVER HELD, and exits 0. It should refuse the file, or say "current through 2029-05-31".

    date,time,place,aircraft,activity,count,instructor,tail,remarks
    2027-05-08,,Fairbanks,wheels,takeoff,3,none,N123,circuits
    2027-05-08,,Fairbanks,wheels,landing,3,",","
    2027-05-09,,Fairbanks,wheels,flight review,1,Jones,",passed

Two extra columns are enough if a leg leaves off its last cell: one row ends `no,x,"`, the next `no,"`.

### For the owner to decide

These follow the tickets, README.md or NOTES.md, so they aren't counted as bugs. Each could hurt a pilot.

- **Asking for more spare days can give none, with no warning.** With `plan --today 2027-06-24
  --through 2027-07-15 --for floats,passengers`, `--spare 4` puts the water landings on 24 June.
  `--spare 5` puts them on 28 June, her very last day. So does planning in May with 23 June away.
  README.md's Bettles plan with `--spare 12` keeps 26 May, the last night before the summer.
- **Spare days can open a gap** where nights have room for only part of a line. The last test in
  src/main.tests has no gap without them, and one of five days with `--spare 5`. It's shown.
- **"No gaps" can include a day on which she's never current.** `plan --today 2027-08-11 --through
  2027-08-30 --at Bettles --for wheels,passengers,night` starts her circuits at 23:59 and says "No
  gaps". She lapsed after 3 July, and can't make even the first landing until 12 August.
- **A line can be flown almost wholly on a day away.** Planned from 15 May with `--away
  2027-08-12..2027-08-30`, she gets that same 23:59 start.
- **Lines can share a window that can't hold them.** Planned from 25 May at Bettles for both wheels and
  floats at night, she gets 60 minutes of circuits, in two aircraft, in the season's last 32 minutes.
- **A `--for` that leaves out a condition looks like good news.** From 15 May through September,
  `--for floats,night` says "No flying is planned. No gaps.", since the night rule needs `passengers` too.
- **One time stands for a whole count.** Three takeoffs and three landings logged at Bettles at 02:18 on
  26 May, a minute before the window ends, keep her night-current through 24 August.
- **A clock change isn't seen.** A window from 01:50 to 03:10 on 14 March 2027 is 20 real minutes in
  Alaska, and is offered for three 10-minute circuits.
- **Practice alone mends a lapse of years.** In 2031 she's given six approaches and a hold, and no
  instrument check.
- **Flying that hasn't happened can count.** An entry at 23:50 today counts at `--now 08:00`. A row
  that's pasted three times counts three times. Neither is remarked on.
- **A trip that outlasts a rule's period gets no practice that she can fly.** For float legs with
  passengers on 1 July and 20 August, "there's no time" for water landings, though two outings would do.

### What else was tried

- `plan` and the dates in `calendar` matched a model written afresh from the tickets and NOTES.md, on
  2,500 random pilots. They had 0 to 30 spare days, days away, tied places, short and overlapping windows,
  midnights, missing rows, entries after today and a leap day.
- Files that were cut short, given twice, piped in or reached by links. Odd line ends, encodings and
  times, and repeated columns and JSON keys. Each was read rightly or refused. A row of bare commas above
  a good header is refused, but with the misleading "aircraft: there's no column with this name".
- The largest counts, periods and circuits, the calendar's first and last days, bad `--spare` values,
  several time zones and a full disk. Nothing panicked.
- Size. test/scale.sh takes 4 s. But `calendar` is slow on a long logbook that always falls just short of
  a rule. With 30 years of uneven flying that's 4 to 6 s. With exactly three landings a day and a rule of
  94 in 30 days it's 58 s (66,000 entries), and at 205,000 entries it's over four minutes. No pilot flies
  so evenly, so it isn't counted as a bug.

The library was tried only through the command.

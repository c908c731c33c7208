# Notes

## Open questions
None.

## Rules that must always hold
1. My privilege holds through the last day that I'm shown and, without more flying, fails on the
   next.
2. A landing is a night landing only inside the night window that I supplied for that place.
3. My experience counts only in the aircraft kinds that the rule allows, and only once I've flown it.
4. I'm never told that a trip is covered when a rule that governs one of its legs has lapsed.
5. If I fly the practice that I'm given, on the dates that I'm given, it's enough: the rule is met on
   the target. If it's met today and `practice` gave no warning, it's met on every day in between.
6. A night that I'm offered for practice is dark for long enough, and no later one would do.
7. I'm never told that a place has no night when its table has enough darkness still ahead within the
   task's dates, and never offered darkness that has gone.
8. If I log each line of a plan on its date, every chosen rule is met on each day of the plan outside
   its gaps, and on none inside them.
9. A night line is dark at its place through its last circuit, and no line is in the past or on a day
   when I'm away.
10. Planned flying is never experience in `calendar`, `practice` or `trip`.
11. A line that's moved for spare days still counts on the failing day that it was chosen for.
12. Every line after a CSV file's header that isn't blank is read as its own row, or the file is refused.
13. The next night that I'm shown skips none that's still ahead, has room, and would count.
14. If I fly a task on one of its last nights, its need is met from then through the date that ends that
    night's line.

## Other rules
- The flight's day isn't one of the 90, so a landing on 1 January counts through 1 April (31 March in
  a leap year). If an insurer does count it, write the rule as `89 days`.
- Enough darkness is a stretch of one window that outlasts the circuits, one for each missing takeoff
  or landing. So three 10-minute circuits need 31 minutes.
- A leg with a missing table is judged as night.
- Any window on its row's date or the next is accepted, even if rows overlap. Those that overlap are
  offered as separate nights.
- A night window includes the minute at which it begins, and not the one at which it ends.
- A darkness row is refused if it's repeated, ends before it begins, lasts over 24 hours, or doesn't
  fall on its date or the next.
- A CSV file is refused, with the row's first line, if a quoted cell runs past its line's end. A lone
  carriage return inside quotes counts as a line's end, since it could hide a row too.
- A file in the folder is refused if it's a link that leads out of the folder.
- Places match by their exact spelling. An entry at a place or on a date with no table isn't night.
- A night entry also counts toward a need that doesn't ask for night.
- An entry dated after today isn't counted, even by `plan`. So if I leave one in the logbook, it may meet
  a rule inside a gap once its date has come. That's the one exception to rule 8.
- Calendar months run to the end of the last month: a check on 14 November lasts 6 calendar months
  through 31 May. Plain "months" is refused. A period that runs past 9999 ends on 9999-12-31.
- A privilege is an aircraft kind with the conditions that one of its rules names. It needs every
  rule for that kind whose conditions it has, whether the regulator's or the insurer's.
- Without `--through`, practice is the least that meets a rule on the day that it would lapse, or
  today if it has. It's listed most urgent first.
- In `practice`, each task of a current rule has its own day: the rule's last day, or the last day on
  which the logbook meets the task's need, whichever is later. It's due by that day, unless what's
  flown by then would be too old on the target. Then it's due by the target, and its choice has a
  warning that the rule may lapse in between, which names the earliest own day among such tasks.
- In `practice`, the tasks of a rule that isn't current are due by the target, with no warning.
- In `trip`, a choice has that warning if one of its tasks opens after a current rule's last day, and
  the warning names that day.
- Darkness is offered from the minute of `--now` on. A window that has begun is shown from that
  minute, if what's left has room. The time doesn't change which entries count, a task's dates, or
  which trips are covered or refused.
- Tasks in a row share a list of nights only if their lists read the same, down to each "enough only
  through" date.
- If a place has no night for a task, the next is the first window with room for the need's whole count,
  even across the deadline. It's measured and shown from the latest of its beginning, now, and the start
  of the task's first date.
- A missing row is warned of if it could fall in a task's dates, or between them and the next night,
  even in a part of today that has gone. That's from today's row on, or from yesterday's before noon.
  "There may be one sooner" is left out if the next night is shown from before the deadline.
- A stretch of darkness that two rows give is offered once.
- A leg is at night if it's dark at either end at any time from its departure through its arrival.
  To be by day, both ends need rows for its dates and the day before.
- A trip's own legs give no experience.
- A trip is refused if it has no legs, if a leg departs before today or before an entry logged
  today, or if no rule governs a leg's aircraft.
- `plan` settles the rules that have a night need first, for the whole season, and then the others,
  each day by day and in the rules' order. A rule that would fail uses its first way that can be
  completed, and adds nothing if none can.
- Each need that's short gets a line with its whole count, its first activity, and the first of its
  kinds that a `--for` names, or else its first. A line that's already planned is raised to that count.
- A line takes the latest date and time before the failing day that counts on it, or else the
  earliest on that day.
- A night line starts as a window begins, or at midnight or `--now` inside one, and the rest of that
  same window must outlast its circuits. Tied places go in `practice`'s order.
- Only if no start has room for the whole count, even on the failing day, is just what's missing
  added. If that raises a line, the window must have room for the line's new total.
- With `--spare`, a line moves that many days earlier as soon as it's chosen, so later lines go by its
  new date, even if that opens a gap. If I can't fly it then, it moves by the most days, fewer than those,
  that give a date on which I can. With no such date, it stays.
- A line also stays if the whole of `--spare` would make it too old to count on its failing day, even
  though fewer days wouldn't.
- A night line that moves keeps its place, and takes the last start there on its new date that has room.
- A line that moves raises the same line on its new date, as it would have on the old one: to the whole
  count, or by just what's missing. What was already planned on the old date stays as it was.
- A night line is dated by its start, so its circuits may run past midnight into a day when I'm away.
- A plan's lines at the same minute are listed by the place's name. `practice`'s order only decides
  which of two tied places gets a line.
- A plan's gaps are found once all its lines are, so one rule's lines may shorten another's gap.
- A plan runs at most 1,000 days past today. A `--for` whose kind has rules, but none for its
  conditions, is accepted and chooses none. `--away` ranges may overlap, or lie outside the plan.
- If a chosen rule has a night need, `plan` names each searched place's first missing row, from
  today's (yesterday's before noon) through the last day's, even on a day when I'm away.

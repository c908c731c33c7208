# Notes

README.md explains the words that are used here.

## Rules that must always hold
1. My privilege holds through the last day that I'm shown and, without more flying, fails on the
   next.
2. A landing is a night landing only inside the night window that I supplied for that place.
3. My experience counts only in the aircraft kinds that the rule allows, and only once I've flown it. An
   entry dated after today isn't counted, even by `plan`. Planned flying is never experience in
   `calendar`, `practice` or `trip`, and nor are a trip's own legs.
4. I'm never told that a trip is covered when a rule that governs one of its legs has lapsed.
5. If I fly the practice that I'm given, on the dates that I'm given, it's enough: the rule is met on
   the target. If it's met today and `practice` gave no warning, it's met on every day in between.
6. The last nights that I'm offered for a task are dark for long enough, and no later one would do. If I
   fly the task on one, its need is met from then through the date that ends that night's line.
7. I'm never offered darkness that has gone, and never sent past darkness that's still ahead, has room and
   would count. So a place is said to have no night only if its table has none within the task's dates,
   and the next night that I'm shown skips none.
8. If I log each line of a plan on its date, every chosen rule is met on each day of the plan outside
   its gaps, and on none inside them. The one exception is an entry that I'd already dated after today,
   which may meet a rule inside a gap once its date has come.
9. A night line is dark at its place through its last circuit, and no line is in the past or on a day
   when I'm away. A line that's moved for spare days still counts on its failing day.
10. Every line after a CSV file's header that isn't blank is read as its own row, or the file is refused.

## Other rules

### Counting
- The flight's day isn't one of the 90, so a landing on 1 January counts through 1 April (31 March in
  a leap year). If an insurer does count it, write the rule as `89 days`.
- Calendar months run to the end of the last month: a check on 14 November lasts 6 calendar months
  through 31 May. Plain "months" is refused. A period that runs past 9999 ends on 9999-12-31.
- A night entry also counts toward a need that doesn't ask for night.
- Places match by their exact spelling. An entry at a place or on a date with no table isn't night.

### Files
- A file in the folder is refused if it's a link that leads out of the folder.
- If a quoted cell runs past its line's end, the error names the row's first line. A lone carriage return
  inside quotes counts as a line's end, since it could hide a row too.
- A darkness row is refused if it's repeated, ends before it begins, lasts over 24 hours, or doesn't
  fall on its date or the next. Any other is accepted. Windows that overlap are offered as separate
  nights, but a stretch of darkness that two rows give is offered once.

### Darkness
- A window includes the minute at which it begins, and not the one at which it ends. It has room if it
  outlasts the circuits, one for each missing takeoff or landing. So three 10-minute circuits need 31
  minutes.
- A night is measured and shown from the latest of its window's beginning, the minute of `--now`, and the
  beginning of the task's first date.
- Tasks in a row share a list of nights only if their lists read the same, down to each "enough only
  through" date.
- A missing row is warned of even if it could fall only in a part of today that has gone. If a chosen rule
  has a night need, `plan` names each searched place's first missing row, from today's (yesterday's before
  noon) through the last day's, even on a day when I'm away.

### Trips
- A leg is at night if it's dark at either end at any time from its departure through its arrival. It's
  also judged as night unless both ends have rows for its dates and the day before.
- In `trip`, a choice warns that the rule may lapse if one of its tasks opens after a current rule's last
  day, and the warning names that day.

### Plans
- `plan` settles the rules that have a night need first, for the whole season, and then the others,
  each day by day and in the rules' order. A rule that would fail uses its first way that can be
  completed, and adds nothing if none can. Gaps are found once all the lines are, so one rule's lines may
  shorten another's gap.
- Each need that's short gets a line with its whole count, its first activity, and the first of its
  kinds that a `--for` names, or else its first. A line that's already planned is raised to that count.
  Only if no start has room for the whole count, even on the failing day, is just what's missing added.
  If that raises a line, the window must have room for the line's new total.
- A night line starts as a window begins, or at midnight or `--now` inside one, and the rest of that
  same window must have room. It's dated by its start, so its circuits may run past midnight into a day
  when I'm away.
- If places tie for a line, it goes to the one that `practice` lists first. But a plan's lines at the same
  minute are listed by the place's name.
- With `--spare`, a line moves as soon as it's chosen, so later lines go by its new date. There it raises
  the same line as it would have on the old date, to the whole count or by just what's missing. It takes
  with it nothing that was already planned on the old date.
- A `--for` whose kind has rules, but none for its conditions, is accepted and chooses none. `--away`
  ranges may overlap, or lie outside the plan.

# Notes

## Open questions
- **Is the day of the flight one of the 90 days?** We take it that it isn't, so a landing on
  1 January counts through 1 April (31 March in a leap year). If an insurer does count it, write
  the rule as `89 days`.
- **What is "enough darkness"?** We take it to be one unbroken stretch of a night window, with room
  for a circuit for each missing takeoff or landing. The pilot says how long a circuit takes.
- **Is a trip covered if a darkness table is missing?** Only if it would be covered at night.
- **Can a long lapse always be mended by practice?** We take it that it can. The rules have no way
  to say "after six months' lapse only a check will do", as the FAA does for instruments.

## Rules that must always hold
1. My privilege holds through the last day that I'm shown and, without more flying, fails on the
   next.
2. A landing is a night landing only inside the night window that I supplied for that place.
3. My experience counts only in the aircraft kinds that the rule allows, and only once I've flown it.
4. I'm never told that a trip is covered when a rule that governs one of its legs has lapsed.
5. If I fly the practice that I'm given, on the dates that I'm given, it's enough.
6. A night that I'm offered for practice is dark for long enough, and no later one would do.

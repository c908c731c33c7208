// The days of a season on which a rule fails, even with the flying that's planned.
import time { Date }
import ./calendar { Dates }
import ./logbook { Entry, Logbook }
import ./rulebook { Rule, Way }
import ./tally { Tally, planned_credit }

// Whether a rule is met on `day`, if all that she flies from `today` on is `lines`.
pub spec fn is_kept(log: Logbook, lines: [Entry], rule: Rule, today: Date, day: Date) -> Bool {
  any way in rule.any_of { way_is_kept(log, lines, way, today, day) }
}

spec fn way_is_kept(log: Logbook, lines: [Entry], way: Way, today: Date, day: Date) -> Bool {
  every need in way.all_of { planned_credit(log, lines, need, today, day) >= need.count }
}

// `found` has just the season's days on which the rule fails, in runs that can't be joined.
pub spec fn are_the_gaps(
  found: [Dates],
  log: Logbook,
  lines: [Entry],
  rule: Rule,
  season: Dates,
) -> Bool {
  are_apart(found) and every day: Date {
    is_in(found, day) == (season.has(day) and not is_kept(log, lines, rule, season.first, day))
  }
}

pub spec fn is_in(found: [Dates], day: Date) -> Bool {
  any run in found { run.first <= day <= run.last }
}

// They're in order, with at least a day between each and the next.
spec fn are_apart(found: [Dates]) -> Bool {
  every at in 1..found.size {
    found[at - 1].last.day_number() + 1 < found[at].first.day_number()
  }
}

spec fn is_rising(days: [Date]) -> Bool {
  every i in 0..days.size {
    every j in i + 1..days.size { days[i].day_number() < days[j].day_number() }
  }
}

// Each longest run of days on which the rule fails, earliest first.
pub fn of_rule(log: Logbook, lines: [Entry], rule: Rule, season: Dates) -> List<Dates> {
  claim are_the_gaps(result, log, lines, rule, season)

  runs(failing_days(log, lines, rule, season))
}

fn failing_days(log: Logbook, lines: [Entry], rule: Rule, season: Dates) -> List<Date> {
  claim is_rising(result)
  claim every day: Date {
    result.has(day) == (season.has(day) and not is_kept(log, lines, rule, season.first, day))
  }

  var days = season.days()
  for done, way in rule.any_of {
    invariant is_rising(days)
    invariant every day: Date {
      days.has(day)
        == (season.has(day) and every at in 0..done {
          not way_is_kept(log, lines, rule.any_of[at], season.first, day)
        })
    }

    tallies = way.all_of.map(need => Tally.new(log, lines, need, season))
    days.retain(day => tallies.any(each => each.missing(day) > 0))
  }

  days
}

// Joins the days that follow one another.
fn runs(days: [Date]) -> List<Dates> {
  proved require is_rising(days)

  claim are_apart(result)
  claim every day: Date { is_in(result, day) == days.has(day) }

  var found = List<Dates>()
  for at, day in days {
    invariant if at == 0 { found.is_empty() } else { found.last()?.last == days[at - 1] }
    invariant every each: Date { is_in(found, each) == days[..at].has(each) }

    if found.last() is some(run) and run.last.day_number() + 1 == day.day_number() {
      found[found.size - 1] = Dates { first: run.first, last: day }
    } else {
      found.push(Dates { first: day, last: day })
    }
  }

  found
}

// The days of a season on which a rule fails, even with the flying that's planned.
import time { Date }
import ./calendar { Dates }
import ./logbook { Entry, Logbook }
import ./rulebook { Rule }
import ./tally { Tally }

// Each longest run of days on which the rule fails, earliest first.
pub fn of_rule(log: Logbook, lines: [Entry], rule: Rule, season: Dates) -> List<Dates> {
  runs(failing_days(log, lines, rule, season))
}

fn failing_days(log: Logbook, lines: [Entry], rule: Rule, season: Dates) -> List<Date> {
  var days = season.days()
  for way in rule.any_of {
    tallies = way.all_of.map(need => Tally.new(log, lines, need, season))
    days.retain(day => tallies.any(each => each.missing(day) > 0))
  }

  days
}

// Joins the days that follow one another.
fn runs(days: [Date]) -> List<Dates> {
  var found = List<Dates>()
  for day in days {
    if found.last() is some(run) and run.last.day_number() + 1 == day.day_number() {
      found[found.size - 1] = Dates { first: run.first, last: day }
    } else {
      found.push(Dates { first: day, last: day })
    }
  }

  found
}

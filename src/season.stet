// A plan for a whole season: the flying that keeps her current, and the gaps that it leaves.

pub module

import time { Date, TimeOfDay }
import ./availability { Availability }
import ./calendar { Dates }
import ./clock
import ./currency { NoRules }
import ./darkness { Darkness }
import ./gaps
import ./logbook { Entry, Logbook }
import ./nights { CircuitMinutes }
import ./rulebook { Privilege, Rule, Rulebook }
import ./schedule

const max_days_ahead = 1000

pub type SpareDays = Int where 0 <= it <= 30

// What a caller asks for. The planner reads when and where she can fly as an `Availability`.
pub data Request {
  today: Date,
  through: Date,
  places: List<Text>,  // Where to look for darkness. A tie goes to the first.
  circuit: CircuitMinutes,
  now: TimeOfDay = clock.noon,       // The time today, as `--now` gives it.
  privileges: List<Privilege> = [],  // With none, all the rules are planned.
  away: List<Dates> = [],
  spare: SpareDays = 0,  // Each line is dated up to this many days early.
}

pub data Plan {
  dates: Dates,
  lines: List<Entry>,        // Each is as she'd log it. Only a night line has a time and a place.
  coverage: List<Coverage>,  // There's one for each chosen rule, in the rules' order.
  warnings: List<Warning>,
}

// `gaps` has each longest run of days on which the rule still fails, earliest first.
pub data Coverage { rule: Rule, gaps: List<Dates> }

// There may be darkness that the plan couldn't use.
pub type Warning = no_tables | first_missing_row(place: Text, date: Date)

pub fn Plan.has_gaps(self) -> Bool { @coverage.any(each => not each.gaps.is_empty()) }

pub type Problem = ends_before_today | too_far_ahead | no_rules(NoRules)

pub Problem is Shown {
  fn text(self) -> Text {
    match self {
      :ends_before_today => "a plan can't end before today"
      :too_far_ahead => "a plan can't end over {max_days_ahead.with_commas()} days after today"
      :no_rules(reason) => "{reason}"
    }
  }
}

pub fn plan(log: Logbook, book: Rulebook, request: Request) -> Plan fails Problem {
  claim succeeds
    == (0 <= request.through.day_number() - request.today.day_number() <= 1000
      and every privilege in request.privileges {
        any rule in book.rules { rule.aircraft.has(privilege.aircraft) }
      })

  claim if succeeds {
    result.dates.first == request.today and result.dates.last == request.through
  }

  claim if succeeds {
    every rule: Rule {
      (any each in result.coverage { each.rule == rule })
        == (book.rules.has(rule)
          and (request.privileges.is_empty()
            or any privilege in request.privileges { rule.governs(privilege) }))
    }
  }

  claim if succeeds {
    every each in result.coverage {
      gaps.are_the_gaps(each.gaps, log, result.lines, each.rule, result.dates)
    }
  }

  claim if succeeds {
    every line in result.lines { request.availability().can_fly(line, log.darkness) }
  }

  if request.through < request.today { fail :ends_before_today }
  free = request.availability()
  dates = free.season()
  if dates.offset(request.through) > max_days_ahead { fail :too_far_ahead }
  kinds = request.privileges.map(privilege => privilege.aircraft)
  if kinds.first_where(kind => not book.has_rules_for(kind)) is some(aircraft) {
    fail :no_rules(NoRules { aircraft })
  }

  rules = book.rules.filter(rule => request.chooses(rule))
  lines = in_order(schedule.lines(log, rules, free, kinds, request.spare), book)
  Plan {
    dates,
    coverage: rules.map(rule => Coverage { rule, gaps: gaps.of_rule(log, lines, rule, dates) }),
    lines,
    warnings: if rules.any(rule => rule.has_night_need()) {
      warnings(log.darkness, free)
    } else {
      []
    },
  }
}

fn Request.chooses(self, rule: Rule) -> Bool {
  @privileges.is_empty() or @privileges.any(privilege => rule.governs(privilege))
}

fn Request.availability(self) -> Availability {
  require @today <= @through

  // The claim on `plan` measures a line by this, so it mustn't be shorter than her own circuit.
  claim result.circuit == @circuit

  Availability {
    today: @today,
    time_today: @now,
    places: @places,
    circuit: @circuit,
    through: @through,
    away: @away,
  }
}

fn in_order(lines: [Entry], book: Rulebook) -> List<Entry> {
  lines.sorted_by(
    line => (
      line.date,
      line.time?.ms_since_midnight() else -1,  // Untimed lines come first.
      line.place[..],
      position(book.aircraft, line.aircraft),
      position(book.activities, line.activity),
    )
  )
}

// A rulebook that was built in code may use words that it doesn't declare. They come last.
fn position(declared: [Text], word: Str) -> Int { declared.find(word) else declared.size }

fn warnings(tables: Darkness, free: Availability) -> List<Warning> {
  if free.places.is_empty() { return [:no_tables] }

  // The calendar's first day has no yesterday to name.
  first_row = max(darkness.first_needed_row(free.now()), calendar.start_of_calendar.day_number())
  rows = Date.from_day_number(first_row).through(free.through)
  free.places.filter_map(place => {
    date = try rows.first_where(row => tables.night(place, row.day_number()) is none)
    Warning.first_missing_row(place, date)
  })
}

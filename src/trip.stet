// Whether a planned trip is covered, on what has been flown so far.

pub module

import time { Date }
import ./clock { ClockTime }
import ./currency { Standing, is_met }
import ./darkness { Darkness }
import ./logbook { Logbook }
import ./practice { Practice, is_enough }
import ./rulebook { Condition, Privilege, Rule, Rulebook }

pub data Leg {
  aircraft: Text,
  from: Text,
  departs: ClockTime,
  to: Text,
  arrives: ClockTime,
  passengers: Bool,
  instruments: Bool,
} where departs <= arrives, "a leg can't arrive before it departs"

// If it's `unknown`, a darkness table lacks a row, and the leg is judged as if it were at night.
pub type Light = day | night | unknown

pub data RuleStanding { rule: Rule, standing: Standing }

pub data LegVerdict { leg: Leg, light: Light, privilege: Privilege, unmet: List<RuleStanding> }

pub data Verdict { legs: List<LegVerdict> }

pub fn Verdict.is_covered(self) -> Bool { @legs.all(leg => leg.unmet.is_empty()) }

pub type Problem = no_legs | in_the_past(leg_number: Int) | no_rules(leg_number: Int)

pub Problem is Shown {
  fn text(self) -> Text {
    match self {
      :no_legs => "the trip has no legs"
      :in_the_past(number) => "leg {number} departs before today, or before a flight logged today"
      :no_rules(number) => "no rule governs the aircraft of leg {number}"
    }
  }
}

// Whether it's dark at `place` at some moment from the leg's departure through its arrival.
pub spec fn meets_darkness(tables: Darkness, place: Str, leg: Leg) -> Bool {
  any moment: ClockTime {
    leg.departs <= moment <= leg.arrives and tables.is_in_a_window(place, moment)
  }
}

// Whether the table for `place` has each night that could overlap the leg, and none of them does.
pub spec fn is_surely_light(tables: Darkness, place: Str, leg: Leg) -> Bool {
  not meets_darkness(tables, place, leg)
    and every day in leg.departs.day_number() - 1..=leg.arrives.day_number() {
      tables.night(place, day) is not none
    }
}

pub spec fn applies(rule: Rule, leg: Leg, tables: Darkness) -> Bool {
  opaque
  rule.aircraft.has(leg.aircraft)
    and (leg.passengers or not rule.when.has(:passengers))
    and (leg.instruments or not rule.when.has(:instruments))
    and not (rule.when.has(:night)
      and is_surely_light(tables, leg.from, leg)
      and is_surely_light(tables, leg.to, leg))
}

// What it means for a rule to allow a leg: if it applies, it's met on each of the leg's dates.
pub spec fn allows(log: Logbook, rule: Rule, leg: Leg, today: Date) -> Bool {
  opaque
  not applies(rule, leg, log.darkness) or every day: Date {
    if leg.departs.date() <= day <= leg.arrives.date() { is_met(log, rule, today, day) }
  }
}

pub spec fn is_covered(log: Logbook, book: Rulebook, leg: Leg, today: Date) -> Bool {
  every rule in book.rules { allows(log, rule, leg, today) }
}

// Whether `moment` is before today, or before something that was logged today.
pub spec fn is_past(log: Logbook, today: Date, moment: ClockTime) -> Bool {
  moment < clock.start_of(today) or any entry in log.entries {
    entry.date == today and entry.time is some(logged) and moment < clock.at(today, logged)
  }
}

// The trip's own takeoffs and landings count for nothing, since any of them may not be flown.
pub fn review(log: Logbook, book: Rulebook, legs: [Leg], today: Date) -> Verdict fails Problem {
  claim if succeeds {
    result.is_covered() == every leg in legs { is_covered(log, book, leg, today) }
  }

  claim if succeeds {
    result.legs.size == legs.size and every at, each in result.legs {
      each.leg == legs[at] and every rule in book.rules {
        each.is_barred_by(rule) == not allows(log, rule, legs[at], today)
      }
    }
  }

  claim if succeeds {
    every each in result.legs {
      every unmet in each.unmet {
        book.rules.has(unmet.rule) and unmet.standing == currency.of_rule(log, unmet.rule, today)
      }
    }
  }

  claim fails
    == (legs.is_empty() or any leg in legs {
      is_past(log, today, leg.departs)
        or every rule in book.rules { not rule.aircraft.has(leg.aircraft) }
    })

  if legs.is_empty() { fail :no_legs }
  earliest = last_logged(log, today)
  if legs.find_where(leg => leg.departs < earliest) is some(at) { fail :in_the_past(at + 1) }

  // Such a leg would always be covered.
  if legs.find_where(leg => not book.has_rules_for(leg.aircraft)) is some(at) {
    fail :no_rules(at + 1)
  }

  standings =
    book.rules.map(rule => RuleStanding { rule, standing: currency.of_rule(log, rule, today) })
  prove every leg in legs {
    every rule in book.rules {
      review_leg(leg, standings, log.darkness).is_barred_by(rule)
        == not allows(log, rule, leg, today)
    }
  } by {
    // Without this, the search takes minutes.
    arrival_decides(log, standings, rule, leg, today)
  }

  Verdict { legs: legs.map(leg => review_leg(leg, standings, log.darkness)) }
}

// A rule that's met on the day that a leg arrives is met on each of the leg's dates.
proof fn arrival_decides(
  log: Logbook,
  standings: [RuleStanding],
  rule: Rule,
  leg: Leg,
  today: Date,
) {
  require clock.start_of(today) <= leg.departs
  require any each in standings { each.rule == rule }
  require every each in standings {
    every day: Date {
      if day >= today {
        is_met(log, each.rule, today, day) == each.standing.covers(day)
      }
    }
  }

  claim review_leg(leg, standings, log.darkness).is_barred_by(rule)
    == not allows(log, rule, leg, today)

  prove today <= leg.departs.date() <= leg.arrives.date()
}

// The time of today's last entry, or else the start of today. An earlier leg would be given credit
// for flying that came after it.
fn last_logged(log: Logbook, today: Date) -> ClockTime {
  claim result >= clock.start_of(today)
  claim every moment: ClockTime { (moment < result) == is_past(log, today, moment) }

  log.entries
      .filter(entry => entry.date == today)
      .filter_map(entry => clock.at(today, try entry.time))
      .max()
    else clock.start_of(today)
}

fn review_leg(leg: Leg, standings: [RuleStanding], tables: Darkness) -> LegVerdict {
  claim result.unmet.is_empty() == every each in standings {
    if applies(each.rule, leg, tables) { each.standing.covers(leg.arrives.date()) }
  }

  claim result.leg == leg
  claim every each: RuleStanding {
    result.unmet.has(each)
      == (standings.has(each)
        and applies(each.rule, leg, tables)
        and not each.standing.covers(leg.arrives.date()))
  }

  light = light_of(leg, tables)
  privilege = leg.privilege(light)
  unmet = standings.filter(
    each => each.rule.governs(privilege) and not each.standing.covers(leg.arrives.date())
  )
  LegVerdict { leg, light, privilege, unmet }
}

fn Leg.privilege(self, light: Light) -> Privilege {
  claim result.aircraft == @aircraft
  claim result.conditions.has(:passengers) == @passengers
  claim result.conditions.has(:night) == (light != :day)
  claim result.conditions.has(:instruments) == @instruments

  var conditions = List<Condition>()
  if @passengers { conditions.push(:passengers) }
  if light != :day { conditions.push(:night) }
  if @instruments { conditions.push(:instruments) }
  Privilege { aircraft: @aircraft, conditions }
}

// There are no tables for the country in between, so both ends are judged for the whole leg.
fn light_of(leg: Leg, tables: Darkness) -> Light {
  claim (result == :night)
    == (meets_darkness(tables, leg.from, leg) or meets_darkness(tables, leg.to, leg))
  claim (result == :day)
    == (is_surely_light(tables, leg.from, leg) and is_surely_light(tables, leg.to, leg))

  if tables.is_ever_night(leg.from, leg.departs, leg.arrives)
      or tables.is_ever_night(leg.to, leg.departs, leg.arrives) {
    return :night
  }

  first = leg.departs.day_number() - 1
  last = leg.arrives.day_number()
  if tables.has_nights(leg.from, first, last) and tables.has_nights(leg.to, first, last) {
    :day
  } else {
    :unknown
  }
}

// For each rule that the trip fails, the practice to fly before the first leg that fails it, and
// that lasts through the last such leg.
pub fn practice_for(verdict: Verdict, log: Logbook, book: Rulebook, today: Date) -> List<Practice> {
  claim every plan in result { is_enough(log, plan, today) }
  claim every plan in result { plan.standing == currency.of_rule(log, plan.rule, today) }
  claim every plan in result { is_called_for(plan, verdict) }
  claim result.size == book.rules.count(rule => verdict.legs.any(each => each.is_barred_by(rule)))
  claim every rule in book.rules {
    every each in verdict.legs {
      if each.is_barred_by(rule) {
        any plan in result { plan.rule == rule and is_in_time(plan, each.leg) }
      }
    }
  }

  book.rules.filter_map(rule => {
    barred = verdict.legs.filter(each => each.is_barred_by(rule))
    deadline = try barred.map(each => each.leg.departs).min()
    last_arrival = try barred.map(each => each.leg.arrives).max()
    practice.before(log, rule, today, deadline, last_arrival.date())
  })
}

pub fn LegVerdict.is_barred_by(self, rule: Rule) -> Bool { @unmet.any(each => each.rule == rule) }

// The practice is due before the leg departs, and lasts until it has arrived.
pub spec fn is_in_time(plan: Practice, leg: Leg) -> Bool {
  leg.arrives.date() <= plan.target and every choice in plan.choices {
    every task in choice { task.deadline <= leg.departs }
  }
}

// Some leg fails the plan's rule, and both of the plan's dates come from such a leg. So with
// `is_in_time`, it's due no sooner and lasts no longer than it has to.
pub spec fn is_called_for(plan: Practice, verdict: Verdict) -> Bool {
  (any each in verdict.legs {
    each.is_barred_by(plan.rule) and each.leg.arrives.date() == plan.target
  })
    and every choice in plan.choices {
      every task in choice {
        any each in verdict.legs {
          each.is_barred_by(plan.rule) and each.leg.departs == task.deadline
        }
      }
    }
}

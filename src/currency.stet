// When rules are met, and the last day of a privilege.

pub module

import time { Date }
import ./calendar
import ./logbook { Logbook }
import ./rulebook { Privilege, Rule, Rulebook, Way }

pub spec fn way_lasts(log: Logbook, way: Way, as_of: Date, day: Date) -> Bool {
  every need in way.all_of { log.credit(need, as_of, day) >= need.count }
}

pub spec fn rule_lasts(log: Logbook, rule: Rule, as_of: Date, day: Date) -> Bool {
  any way in rule.any_of { way_lasts(log, way, as_of, day) }
}

// What it means to meet a rule on `day`, with no more flying after `today`.
pub spec fn is_met(log: Logbook, rule: Rule, today: Date, day: Date) -> Bool {
  rule_lasts(log, rule, if day < today { day } else { today }, day)
}

pub spec fn are_met(log: Logbook, rules: [Rule], today: Date, day: Date) -> Bool {
  every rule in rules { is_met(log, rule, today, day) }
}

// What it means for a privilege to hold on `day`, with no more flying after `today`.
pub spec fn holds(
  log: Logbook,
  book: Rulebook,
  privilege: Privilege,
  today: Date,
  day: Date,
) -> Bool {
  every rule in book.rules {
    if rule.governs(privilege) { is_met(log, rule, today, day) }
  }
}

pub type Standing =
  | current(last_day: Date)  // It holds from today through this day.
  | lapsed(last_day: Date)   // This is the last day on which it held.
  | never_held

// Whether the standing says that it holds on `day`, which is today or later.
pub fn Standing.covers(self, day: Date) -> Bool { self is :current(last_day) and day <= last_day }

pub fn Standing.current_through(self) -> Date? {
  if self is :current(last_day) { last_day } else { none }
}

pub data NoRules { aircraft: Text }

pub NoRules is Shown {
  fn text(self) -> Text { "no rule governs the aircraft {@aircraft}" }
}

pub fn of_privilege(log: Logbook, book: Rulebook, privilege: Privilege, today: Date) -> Standing
    fails NoRules {
  // She's never told that she's current in an aircraft that the rules say nothing about.
  claim succeeds == any rule in book.rules { rule.aircraft.has(privilege.aircraft) }

  claim if succeeds {
    every day: Date {
      if day >= today {
        holds(log, book, privilege, today, day) == result.covers(day)
      }
    }
  }

  claim if succeeds and result is :current(last_day) { last_day >= today }
  claim if succeeds and result is :lapsed(last_day) {
    last_day < today and holds(log, book, privilege, today, last_day) and every day: Date {
      if day > last_day { not holds(log, book, privilege, today, day) }
    }
  }

  claim if succeeds and result is :never_held {
    every day: Date { not holds(log, book, privilege, today, day) }
  }

  if not book.has_rules_for(privilege.aircraft) { fail NoRules { aircraft: privilege.aircraft } }
  of_rules(log, book.rules_for(privilege), today)
}

pub fn of_rule(log: Logbook, rule: Rule, today: Date) -> Standing {
  claim every day: Date {
    if day >= today { is_met(log, rule, today, day) == result.covers(day) }
  }

  claim if result is :current(last_day) { last_day >= today }
  claim if result is :lapsed(last_day) {
    is_met(log, rule, today, last_day) and every day: Date {
      if day > last_day { not is_met(log, rule, today, day) }
    }
  }

  claim if result is :never_held {
    every day: Date { not is_met(log, rule, today, day) }
  }

  of_rules(log, [rule], today)
}

fn of_rules(log: Logbook, rules: [Rule], today: Date) -> Standing {
  claim every day: Date {
    if day >= today { are_met(log, rules, today, day) == result.covers(day) }
  }

  claim if result is :current(last_day) { last_day >= today }
  claim if result is :lapsed(last_day) {
    last_day < today and are_met(log, rules, today, last_day) and every day: Date {
      if day > last_day { not are_met(log, rules, today, day) }
    }
  }

  claim if result is :never_held {
    every day: Date { not are_met(log, rules, today, day) }
  }

  var last_day = all_last_until(log, rules, today) else return :never_held
  if last_day >= today { return :current(last_day) }

  // That day may rest on flights that came after it: with landings in January, June and July, there
  // were never three within 90 days. So step back until the flights of the time bear the day out.
  loop {
    invariant last_day < today
    invariant every day: Date {
      if day > last_day { not are_met(log, rules, today, day) }
    }

    decreases last_day.day_number() - calendar.start_of_calendar.day_number()

    earlier = all_last_until(log, rules, last_day) else return :never_held
    if earlier >= last_day { return :lapsed(last_day) }
    last_day = earlier
  }
}

fn all_last_until(log: Logbook, rules: [Rule], as_of: Date) -> Date? {
  claim every day: Date {
    (result is some(last) and day <= last)
      == every rule in rules { rule_lasts(log, rule, as_of, day) }
  }

  var soonest = calendar.end_of_calendar
  for rule in rules {
    soonest = min(soonest, try rule_lasts_until(log, rule, as_of))
  }

  soonest
}

fn rule_lasts_until(log: Logbook, rule: Rule, as_of: Date) -> Date? {
  claim every day: Date {
    (result is some(last) and day <= last) == rule_lasts(log, rule, as_of, day)
  }

  rule.any_of.filter_map(way => way_lasts_until(log, way, as_of)).max()
}

fn way_lasts_until(log: Logbook, way: Way, as_of: Date) -> Date? {
  claim every day: Date {
    (result is some(last) and day <= last) == way_lasts(log, way, as_of, day)
  }

  var soonest = calendar.end_of_calendar
  for need in way.all_of { soonest = min(soonest, try log.lasts_until(need, as_of)) }
  soonest
}

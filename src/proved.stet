// Proofs that practice and plans are enough. They compare the logbook that they came from, `log`,
// with the one that has `flights` as well, `later`.
import time { Date, TimeOfDay }
import ./clock
import ./currency { is_met }
import ./darkness { Darkness }
import ./gaps
import ./logbook { Entry, Logbook, worth }
import ./nights { CircuitMinutes, Offer }
import ./practice { Practice, Task, is_enough, is_exact }
import ./rulebook { Need, Rule, Rulebook }
import ./season { Plan, Request }
import ./tally { planned_credit }
import ./trip { Leg, Verdict, allows, is_in_time }

pub spec fn is_logged(flights: [Entry], log: Logbook, later: Logbook) -> Bool {
  is_permutation(later.entries, log.entries + flights) and identical(later.darkness, log.darkness)
}

// A task may be spread over any number of entries and days, and one entry may serve several tasks.
pub spec fn is_flown_by(task: Task, flights: [Entry], tables: Darkness, day: Date) -> Bool {
  flights.sum(flight => progress(flight, task, tables, day)) >= task.missing
}

pub spec fn progress(flight: Entry, task: Task, tables: Darkness, day: Date) -> Int {
  if task.from <= flight.date <= day and flight.suits(task.need, tables) { flight.count } else { 0 }
}

// Each task was flown on the dates that she was given.
pub spec fn is_flown(choice: [Task], flights: [Entry], tables: Darkness) -> Bool {
  every task in choice {
    is_flown_by(task, flights, tables, task.deadline.date_before())
  }
}

// Any one choice meets the rule on its target. If the rule is met today and she isn't warned of a
// lapse, it's met on each day in between too.
pub proof fn practice_keeps_its_rule(
  log: Logbook,
  rule: Rule,
  today: Date,
  through: Date?,
  at: Size,
  flights: [Entry],
  later: Logbook,
  day: Date,
) {
  require (through else today) >= today, is_logged(flights, log, later)

  claim if practice.to_keep(log, rule, today, through) is some(plan)
      and plan.choices.get(at) is some(choice)
      and is_flown(choice, flights, log.darkness)
      and today <= day <= plan.target
      and (day == plan.target
        or is_met(log, rule, today, today) and practice.may_lapse_after(choice) is none) {
    is_met(later, rule, day, day)
  }

  plan = practice.to_keep(log, rule, today, through) else return
  choice = plan.choices.get(at) else return
  if not (is_flown(choice, flights, log.darkness) and today <= day <= plan.target) { return }
  if is_met(log, rule, today, day) {
    flying_keeps_what_was_met(log, rule, today, flights, later, day, day)
  } else if day == plan.target
      or is_met(log, rule, today, today) and practice.may_lapse_after(choice) is none {
    flying_a_choice_meets_its_rule(log, plan, today, at, flights, later, day, day)
  }
}

// Once she has flown a choice from each of a trip's plans, each leg is covered on the day that it
// departs.
pub proof fn practice_covers_its_trip(
  log: Logbook,
  book: Rulebook,
  legs: [Leg],
  today: Date,
  verdict: Verdict,
  flights: [Entry],
  later: Logbook,
) {
  require trip.review(log, book, legs, today) returns found and identical(found, verdict)
  require is_logged(flights, log, later)
  require every plan in trip.practice_for(verdict, log, book, today) {
    any choice in plan.choices { is_flown(choice, flights, log.darkness) }
  }

  claim every leg in legs { trip.is_covered(later, book, leg, leg.departs.date()) }

  prove every at, leg in legs {
    every rule in book.rules { allows(later, rule, leg, leg.departs.date()) }
  } by {
    if verdict.legs[at].is_barred_by(rule) {
      prove every plan in trip.practice_for(verdict, log, book, today) {
        every way, choice in plan.choices {
          if is_in_time(plan, leg) and is_flown(choice, flights, log.darkness) {
            is_met(later, plan.rule, leg.departs.date(), leg.arrives.date())
          }
        }
      } by {
        flying_a_choice_meets_its_rule(
          log,
          plan,
          today,
          way,
          flights,
          later,
          leg.departs.date(),
          leg.arrives.date(),
        )
      }

      met_on_arrival_allows(later, rule, leg)
    } else if trip.applies(rule, leg, log.darkness) {
      flying_keeps_what_was_met(
        log,
        rule,
        today,
        flights,
        later,
        leg.departs.date(),
        leg.arrives.date(),
      )
    }
  }
}

proof fn met_on_arrival_allows(log: Logbook, rule: Rule, leg: Leg) {
  require is_met(log, rule, leg.departs.date(), leg.arrives.date())

  claim allows(log, rule, leg, leg.departs.date())
}

// Whatever she flies in a night that's found for a task is counted toward it, as night and in time.
pub proof fn flying_in_a_chance_counts(
  tables: Darkness,
  today: Date,
  task: Task,
  circuit: CircuitMinutes,
  time_today: TimeOfDay,
  flight: Entry,
) {
  require task.need.on.has(flight.aircraft), task.need.of.has(flight.activity)

  claim every chance in nights.outlook(
    tables, flight.place, today, task, circuit, time_today,
  ).chances {
    if flight.time is some(time_of_day) and chance.has(clock.at(flight.date, time_of_day)) {
      progress(flight, task, tables, task.deadline.date_before()) == flight.count
    }
  }
}

// Once she has flown a task on one of its last nights, its need is met through the date that ends
// that night's line.
pub proof fn a_last_night_is_enough(
  log: Logbook,
  place: Str,
  today: Date,
  task: Task,
  target: Date,
  circuit: CircuitMinutes,
  time_today: TimeOfDay,
  offer: Offer,
  flights: [Entry],
  later: Logbook,
  day: Date,
) {
  require is_exact(log, task, today, target)
  require nights.outlook(log.darkness, place, today, task, circuit, time_today)
    .last_offers(log, today, task)
    .has(offer)
  require is_logged(flights, log, later), flights.sum(flight => flight.count) >= task.missing
  require every flight in flights {
    task.need.on.has(flight.aircraft)
      and task.need.of.has(flight.activity)
      and flight.place == place
      and flight.time is some(time_of_day)
      and offer.window.has(clock.at(flight.date, time_of_day))
      and flight.date <= day
  }

  require today <= day <= offer.enough_through

  claim later.credit(task.need, day, day) >= task.need.count

  prove every flight in flights {
    worth(flight, task.need, log.darkness, day, day) == flight.count
  }

  credit_grows(log, task.need, today, flights, later, day, day)
}

// If a choice is flown on its dates, what's flown by `as_of` meets its rule on `day`, so long as
// the needs of the tasks that aren't yet due are met without them.
pub proof fn flying_a_choice_meets_its_rule(
  log: Logbook,
  plan: Practice,
  today: Date,
  at: Size,
  flights: [Entry],
  later: Logbook,
  as_of: Date,
  day: Date,
) {
  require is_enough(log, plan, today), is_logged(flights, log, later)
  require at < plan.choices.size, is_flown(plan.choices[at], flights, log.darkness)
  require today <= as_of <= day <= plan.target
  require every task in plan.choices[at] {
    task.deadline <= clock.end_of(as_of) or log.credit(task.need, today, day) >= task.need.count
  }

  claim is_met(later, plan.rule, as_of, day)

  prove every task in plan.choices[at] {
    if task.deadline <= clock.end_of(as_of) {
      later.credit(task.need, as_of, plan.target) >= task.need.count
    }
  } by {
    flying_a_task_meets_its_need(log, task, today, plan.target, flights, later, as_of)
  }

  prove every need in plan.rule.any_of[at].all_of {
    later.credit(need, as_of, day) >= need.count
  } by {
    credit_grows(log, need, today, flights, later, as_of, day)
    credit_grows(log, need, today, flights, later, as_of, plan.target)
    credit_fades(later, need, as_of, day, plan.target)
  }
}

pub proof fn flying_a_task_meets_its_need(
  log: Logbook,
  task: Task,
  today: Date,
  target: Date,
  flights: [Entry],
  later: Logbook,
  as_of: Date,
) {
  require is_exact(log, task, today, target), is_logged(flights, log, later)
  require today <= as_of, is_flown_by(task, flights, log.darkness, as_of)

  claim later.credit(task.need, as_of, target) >= task.need.count

  credit_grows(log, task.need, today, flights, later, as_of, target)
}

proof fn flying_keeps_what_was_met(
  log: Logbook,
  rule: Rule,
  today: Date,
  flights: [Entry],
  later: Logbook,
  as_of: Date,
  day: Date,
) {
  require is_logged(flights, log, later), today <= as_of <= day, is_met(log, rule, today, day)

  claim is_met(later, rule, as_of, day)
}

proof fn credit_grows(
  log: Logbook,
  need: Need,
  today: Date,
  flights: [Entry],
  later: Logbook,
  as_of: Date,
  day: Date,
) {
  require is_logged(flights, log, later), today <= as_of

  spec gained = flights.sum(flight => worth(flight, need, log.darkness, as_of, day))

  claim gained >= 0 and later.credit(need, as_of, day) >= log.credit(need, today, day) + gained
}

proof fn credit_fades(log: Logbook, need: Need, today: Date, day: Date, target: Date) {
  require day <= target

  claim log.credit(need, today, target) <= log.credit(need, today, day)
}

// Once she has logged a plan's lines, each chosen rule is met on each of its days that's outside
// the rule's gaps. It's met on none inside them, unless by an entry that was dated after today.
pub proof fn a_plan_fails_just_in_its_gaps(
  log: Logbook,
  book: Rulebook,
  request: Request,
  plan: Plan,
  later: Logbook,
  day: Date,
) {
  require season.plan(log, book, request) returns found and identical(found, plan)
  require is_logged(plan.lines, log, later), request.today <= day <= request.through

  claim every each in plan.coverage {
    gaps.is_in(each.gaps, day) or is_met(later, each.rule, day, day)
  }

  claim if every entry in log.entries { entry.date <= request.today or entry.date > day } {
    every each in plan.coverage {
      not (gaps.is_in(each.gaps, day) and is_met(later, each.rule, day, day))
    }
  }

  prove every need: Need {
    later.credit(need, day, day) >= planned_credit(log, plan.lines, need, request.today, day)
  } by {
    // An entry that's dated after today can only add to what was planned.
    credit_grows(log, need, request.today, plan.lines, later, day, day)
  }

  if every entry in log.entries { entry.date <= request.today or entry.date > day } {
    prove every each in plan.coverage {
      is_met(later, each.rule, day, day)
        == gaps.is_kept(log, plan.lines, each.rule, request.today, day)
    } by {
      only_the_lines_are_new(log, each.rule, request.today, plan.lines, later, day)
    }
  }
}

proof fn only_the_lines_are_new(
  log: Logbook,
  rule: Rule,
  today: Date,
  lines: [Entry],
  later: Logbook,
  day: Date,
) {
  require is_logged(lines, log, later), today <= day
  require every entry in log.entries { entry.date <= today or entry.date > day }

  claim is_met(later, rule, day, day) == gaps.is_kept(log, lines, rule, today, day)

  prove every need: Need {
    later.credit(need, day, day) == planned_credit(log, lines, need, today, day)
  }
}

// The flying that it takes to meet a rule on a given day.

pub module

import time { Date }
import ./calendar { is_recent }
import ./clock { ClockTime }
import ./currency { Standing, is_met }
import ./darkness { Window }
import ./logbook { Logbook }
import ./rulebook { Count, Need, Rule, Way }

// `missing` more of what `need` asks for, to be flown from the start of `from` until `deadline`.
pub data Task {
  need: Need,
  missing: Count,
  from: Date,
  deadline: ClockTime,
  // If its rule is current, putting the task off through this day causes no lapse. In `to_keep`
  // that's the last such day, but in `before` it's just the rule's last day.
  can_wait_through: Date? = none,
}

// It's empty if anything flown by the deadline would be too old on the day that it's wanted for.
pub fn Task.span(self) -> Window {
  claim every moment: ClockTime {
    result.has(moment) == (@from <= moment.date() and moment < @deadline)
  }

  Window { begins: clock.start_of(@from), ends: @deadline }
}

// Doing all the tasks of any one of `choices` meets `rule` on `target`.
pub data Practice { rule: Rule, standing: Standing, target: Date, choices: List<List<Task>> }

// Some tasks can't wait until they'd count on the target. This is the last day through which all of
// those in `choice` can wait, or none if it has no such task.
pub fn may_lapse_after(choice: [Task]) -> Date? {
  claim if result is some(day) {
    any task in choice { task.missed_day() == day }
  }

  claim every task in choice {
    if task.missed_day() is some(day) { result is some(first) and first <= day }
  }

  choice.filter_map(task => task.missed_day()).min()
}

fn Task.missed_day(self) -> Date? {
  if @can_wait_through is some(day) and day < @from { day } else { none }
}

// The practice that keeps a rule met through `through`, or none if it needs none. By default that's
// the first day on which it would fail. Each task is due by the last day through which it can wait,
// if what's flown that early would still count.
pub fn to_keep(log: Logbook, rule: Rule, today: Date, through: Date? = none) -> Practice? {
  require (through else today) >= today

  claim if through is some(day) { (result is none) == is_met(log, rule, today, day) }
  claim if result is some(plan) { is_enough(log, plan, today) and plan.rule == rule }
  claim if result is some(plan) and through is some(day) { plan.target == day }
  claim if through is none {
    every day: Date {
      if day >= today {
        is_met(log, rule, today, day) == not (result is some(plan) and day >= plan.target)
      }
    }
  }

  claim if result is some(plan) {
    plan.target >= today and plan.standing == currency.of_rule(log, rule, today)
  }

  claim if result is some(plan) {
    every choice in plan.choices {
      every task in choice { is_due_before_lapse(log, plan, task, today) }
    }
  }

  claim if result is some(plan) {
    every choice in plan.choices {
      is_the_warning(may_lapse_after(choice), log, rule, choice, today)
    }
  }

  // She always has at least one whole day in which to fly it.
  claim if result is some(plan) {
    every choice in plan.choices {
      every task in choice { task.span().minutes() >= 24 * 60 }
    }
  }

  standing = currency.of_rule(log, rule, today)
  target = through else (try first_failing_day(standing, today))
  if standing.covers(target) { return none }

  choices = rule.any_of.map(way => tasks(log, way, today, target, (need, missing, from) => {
    can_wait_through = last_day_to_wait(need, standing, log, today)
    due = if can_wait_through is some(day) and from <= day { day } else { target }
    Task { need, missing, from, deadline: clock.end_of(due), can_wait_through }
  }))

  plan = Practice { rule, standing, target, choices }
  prove every choice in plan.choices {
    is_the_warning(may_lapse_after(choice), log, rule, choice, today)
  } by {
    waits_give_the_warning(log, plan, choice, today)
  }

  plan
}

proof fn waits_give_the_warning(log: Logbook, plan: Practice, choice: [Task], today: Date) {
  require every task in choice {
    today <= task.from and today <= (task.can_wait_through else today) and every day: Date {
      if day >= today {
        can_wait(log, plan.rule, task, today, day)
          == (task.can_wait_through is some(last) and day <= last)
      }
    }
  }

  claim is_the_warning(may_lapse_after(choice), log, plan.rule, choice, today)
}

// The practice, all of it before `deadline`, that meets a rule from then through `target`.
pub fn before(
  log: Logbook,
  rule: Rule,
  today: Date,
  deadline: ClockTime,
  target: Date,
) -> Practice {
  require deadline <= clock.end_of(target)

  claim is_enough(log, result, today) and result.rule == rule and result.target == target
  claim result.standing == currency.of_rule(log, rule, today)
  claim every choice in result.choices {
    every task in choice { task.deadline == deadline }
  }

  // A trip's warning goes by the rule's last day, however long a task's need is met.
  standing = currency.of_rule(log, rule, today)
  choices = rule.any_of.map(way => tasks(log, way, today, target, (need, missing, from) => {
    Task { need, missing, from, deadline, can_wait_through: standing.current_through() }
  }))

  Practice { rule, standing, target, choices }
}

fn first_failing_day(standing: Standing, today: Date) -> Date? {
  if standing is :current(last_day) { last_day.plus_days(1) } else { today }
}

// The later of a current rule's last day, and the last day on which the logbook meets `need`.
fn last_day_to_wait(need: Need, standing: Standing, log: Logbook, today: Date) -> Date? {
  rule_ends = try standing.current_through()
  if log.lasts_until(need, today) is some(need_ends) {
    max(rule_ends, need_ends)
  } else {
    rule_ends
  }
}

// A task for each need that the logbook won't meet on `target`.
inline fn tasks(
  log: Logbook,
  way: Way,
  today: Date,
  target: Date,
  schedule: pure fn(Need, Count, Date) -> Task,
) -> List<Task> {
  way.all_of.filter_map(need => {
    missing = try Count.of(log.missing(need, today, target))
    from = max(today, need.within.first_day(target))
    schedule(need, missing, from)
  })
}

// A task asks for just what's missing on `target`, on dates that are to come and will count then.
pub spec fn is_exact(log: Logbook, task: Task, today: Date, target: Date) -> Bool {
  log.credit(task.need, today, target) + task.missing == task.need.count
    and task.deadline <= clock.end_of(target)
    and every day: Date {
      (task.from <= day) == (today <= day and is_recent(task.need.within, day, target))
    }
}

// Whether a current rule can do without a task through `day`, which is today or later: the logbook
// alone meets the rule then, or meets the task's need.
pub spec fn can_wait(log: Logbook, rule: Rule, task: Task, today: Date, day: Date) -> Bool {
  is_met(log, rule, today, today)
    and (is_met(log, rule, today, day) or log.credit(task.need, today, day) >= task.need.count)
}

// If a task can wait until it opens, she has just the days through which it can wait. Otherwise she
// has through the target date.
pub spec fn is_due_before_lapse(log: Logbook, plan: Practice, task: Task, today: Date) -> Bool {
  if can_wait(log, plan.rule, task, today, task.from) {
    every day: Date {
      if day < today or can_wait(log, plan.rule, task, today, day) {
        clock.end_of(day) <= task.deadline
      } else {
        task.deadline <= clock.start_of(day)
      }
    }
  } else {
    task.deadline == clock.end_of(plan.target)
  }
}

// She's warned just when a current rule has tasks that can't wait until they open. The warning
// names the last day through which all of those can wait.
pub spec fn is_the_warning(
  warning: Date?,
  log: Logbook,
  rule: Rule,
  choice: [Task],
  today: Date,
) -> Bool {
  (warning is not none)
      == (is_met(log, rule, today, today)
        and any task in choice { not can_wait(log, rule, task, today, task.from) })
    and every day: Date {
      if warning is some(last_day) and day >= today {
        (day <= last_day) == every task in choice {
          can_wait(log, rule, task, today, task.from) or can_wait(log, rule, task, today, day)
        }
      }
    }
}

// Each way to meet the rule has its choice, with a task for each need that isn't met, and no
// others.
pub spec fn is_enough(log: Logbook, plan: Practice, today: Date) -> Bool {
  plan.choices.size == plan.rule.any_of.size and every at, way in plan.rule.any_of {
    (every task in plan.choices[at] {
      way.all_of.has(task.need) and is_exact(log, task, today, plan.target)
    })
      and plan.choices[at].size
        == way.all_of.count(need => log.credit(need, today, plan.target) < need.count)
      and every need in way.all_of {
        log.credit(need, today, plan.target) >= need.count
          or any task in plan.choices[at] { task.need == need }
      }
  }
}

// Puts the library's answers into words for the command.
import time { Date }
import unicode
import ./availability { Availability }
import ./clock
import ./currency { Standing }
import ./darkness { Window }
import ./logbook { Entry, Logbook }
import ./nights { Offer }
import ./practice { Practice, Task }
import ./rulebook { Names, Privilege, Rule, Rulebook }
import ./season { Plan, Warning }
import ./trip { LegVerdict, Verdict }

// A row for each privilege, with its last day and the rules that end it.
pub fn calendar(log: Logbook, book: Rulebook, today: Date) -> Text {
  var rows: List<List<Text>> = [["Privilege", "On {today}", "Held back by"]]
  for privilege in book.privileges() {
    standing = currency.of_privilege(log, book, privilege, today) catch _ {
      panic("each listed privilege comes from a rule")
    }

    limits = book.rules_for(privilege)
      .filter(rule => is_limit(currency.of_rule(log, rule, today), standing))
    rows.push(["{privilege}", describe(standing), limits.map(rule => title(rule)).join(", ")])
  }

  unicode.format_table(rows, []) + describe_uncounted(log, today)
}

// The entries that the pilot may think were counted, but weren't.
fn describe_uncounted(log: Logbook, today: Date) -> Text {
  var text = Text()
  ahead = log.entries.count(entry => entry.date > today)
  if ahead > 0 {
    text.add("Not counted: {ahead.with_noun("entry", "entries")} dated after today.\n")
  }

  unjudged = log.entries.filter(entry => entry.date <= today and entry.lacks_a_table(log.darkness))
  if unjudged.first() is some(latest) {
    text.add(
      "Not counted as night: {unjudged.size.with_noun("entry", "entries")} with a time but no"
    )
    text.add(" darkness table (latest: {latest.date} {latest.place}).\n")
  }

  if text.is_empty() { text } else { "\n{text}" }
}

// Whether a rule is one of those that end a privilege, or that keep it from holding now.
fn is_limit(rule: Standing, privilege: Standing) -> Bool {
  if privilege is :current(_) { rule == privilege } else { rule is not :current(_) }
}

fn describe(standing: Standing) -> Text {
  match standing {
    :current(last_day) => "current through {last_day}"
    :lapsed(last_day) => "LAPSED after {last_day}"
    :never_held => "NEVER HELD"
  }
}

fn title(rule: Rule) -> Text { "{rule.name} ({rule.source})" }

// The practice for each rule that needs some, most urgent first.
pub fn practice_list(log: Logbook, book: Rulebook, free: Availability, through: Date?) -> Text {
  require (through else free.today) >= free.today

  plans = book.rules.filter_map(rule => practice.to_keep(log, rule, free.today, through))
  if plans.is_empty() { return "No practice is needed.\n" }

  plans
    .sorted_by(plan => days_left(plan.standing, free.today))
    .map(plan => describe_practice(plan, log, free))
    .join("\n")
}

// Today is one of them.
fn days_left(standing: Standing, today: Date) -> Int {
  if standing is :current(last_day) { last_day.day_number() - today.day_number() + 1 } else { 0 }
}

fn describe_practice(plan: Practice, log: Logbook, free: Availability) -> Text {
  var text = "{title(plan.rule)}: {describe(plan.standing)}\n  To meet it on {plan.target}:\n"
  for at, tasks in plan.choices {
    if at > 0 { text.add("  or else:\n") }
    text.add(describe_tasks(tasks, log, free))
    if practice.may_lapse_after(tasks) is some(last_day) {
      text.add("    It may lapse in between, since what's flown by {last_day} would be too old.\n")
    }
  }

  text
}

// Takeoffs and landings usually have the same nights, which are then given once, after both.
fn describe_tasks(tasks: [Task], log: Logbook, free: Availability) -> Text {
  offers = tasks.map(task => describe_nights(task, log, free))
  var text = Text()
  for at, task in tasks {
    text.add("    {describe_task(task)}\n")
    if offers.get(at + 1) != offers[at] { text.add(offers[at]) }
  }

  text
}

fn describe_task(task: Task) -> Text {
  light = if task.need.at_night { " at night" } else { "" }
  last = task.deadline.date_before()
  dates = if task.span().minutes() <= 0 {
    "there's no time before {task.deadline} at which it would count"
  } else if task.deadline != clock.end_of(last) {
    "from {task.from} until {task.deadline}"
  } else if task.from == last {
    "on {last}"
  } else {
    "from {task.from} through {last}"
  }

  "{task.missing} x {either(task.need.of)}{light} on {either(task.need.on)}: {dates}"
}

fn either(words: Names) -> Text {
  last = words.size - 1
  if last == 0 { words[0] } else { "{words[..last].join(", ")} or {words[last]}" }
}

fn describe_nights(task: Task, log: Logbook, free: Availability) -> Text {
  if not task.need.at_night { return "" }
  if free.places.is_empty() { return "      There are no darkness tables.\n" }

  var text = Text()
  for place in free.places {
    outlook = nights.outlook(log.darkness, place, free.today, task, free.circuit, free.time_today)
    if outlook.chances.is_empty() {
      text.add("      {place} has no night with enough darkness in that time.\n")
      if outlook.next is some(next) {
        text.add("        The next with room for {task.need.count} is {describe_window(next)}.\n")
        if outlook.lacks_rows_before_next {
          text.add("        There may be one sooner, on a date that's missing from its table.\n")
        }
      }
    } else {
      text.add("      Last nights with enough darkness at {place}:\n")
      for offer in outlook.last_offers(log, free.today, task) {
        text.add("        {describe_offer(offer)}\n")
      }
    }

    if outlook.lacks_rows {
      text.add("        Some of those dates are missing from its table.\n")
    }
  }

  text
}

fn describe_offer(offer: Offer) -> Text {
  var text = "{describe_window(offer.window)}, which counts through {offer.counts_through}"
  if offer.enough_through < offer.counts_through {
    text.add(", but is enough only through {offer.enough_through}")
  }

  text
}

fn describe_window(window: Window) -> Text { "{window.begins} to {window.ends}" }

// Each leg with the rules that it fails, and then the practice that would cover the trip.
pub fn trip_verdict(verdict: Verdict, log: Logbook, book: Rulebook, free: Availability) -> Text {
  var text = Text()
  for at, leg in verdict.legs { text.add("Leg {at + 1}: {describe_leg(leg)}") }
  if verdict.is_covered() { return text + "\nThe trip is covered.\n" }

  text.add("\nThe trip is NOT COVERED. It needs this practice:\n")
  for plan in trip.practice_for(verdict, log, book, free.today) {
    text.add("\n{describe_practice(plan, log, free)}")
  }

  text
}

fn describe_leg(verdict: LegVerdict) -> Text {
  leg = verdict.leg
  answer = if verdict.unmet.is_empty() { "covered" } else { "NOT COVERED" }
  var text = "{leg.from} {leg.departs} to {leg.to} {leg.arrives}\n  {verdict.privilege}: {answer}\n"
  if verdict.light == :unknown {
    text.add("  It's judged as night, since a darkness table lacks its date or the day before.\n")
  }

  for each in verdict.unmet {
    text.add("  {title(each.rule)}: {describe(each.standing)}\n")
  }

  text
}

// The planned lines, then the gaps that they leave, and then what the darkness tables lack.
pub fn season_plan(plan: Plan) -> Text {
  var text = "Plan from {plan.dates.first} through {plan.dates.last}\n"
  for line in plan.lines { text.add("{describe_line(line)}\n") }
  if plan.lines.is_empty() { text.add("No flying is planned.\n") }

  for each in plan.coverage {
    for gap in each.gaps {
      text.add("GAP from {gap.first} through {gap.last}: {title(each.rule)}\n")
    }
  }

  if not plan.has_gaps() { text.add("No gaps.\n") }
  for warning in plan.warnings { text.add("{describe_warning(warning)}\n") }
  text
}

fn describe_line(line: Entry) -> Text {
  when = if line.time is some(start) {
    "{clock.at(line.date, start)} at {line.place}"
  } else {
    "{line.date}"
  }

  "{when}: {line.count} x {line.activity} on {line.aircraft}"
}

fn describe_warning(warning: Warning) -> Text {
  match warning {
    :no_tables => "There are no darkness tables."
    :first_missing_row(place, date) =>
      "The first date missing from the table for {place} is {date}."
  }
}

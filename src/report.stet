// Puts the library's answers into words for the command.
import time { Date }
import unicode
import ./currency { Standing }
import ./logbook { Logbook }
import ./rulebook { Privilege, Rule, Rulebook }

// A row for each privilege, with its last day and the rules that end it.
pub fn calendar(log: Logbook, book: Rulebook, today: Date) -> Text {
  var rows: List<List<Text>> = [["Privilege", "On {today}", "Held back by"]]
  for privilege in book.privileges() {
    standing = currency.of_privilege(log, book, privilege, today)
    limits = book.rules_for(privilege)
      .filter(rule => is_limit(currency.of_rule(log, rule, today), standing))
    rows.push(["{privilege}", describe(standing), limits.map(rule => title(rule)).join(", ")])
  }

  unicode.format_table(rows, [])
}

// Whether a rule is one of those that end a privilege, or that keep it from holding now.
fn is_limit(rule: Standing, privilege: Standing) -> Bool {
  if privilege is :current(_) { rule == privilege } else { rule is not :current(_) }
}

fn describe(standing: Standing) -> Text {
  match standing {
    :current(last_day) => "current through {last_day}"
    :lapsed(last_day) => "LAPSED after {last_day}"
    :never_held => "NEVER HELD"
  }
}

fn title(rule: Rule) -> Text { "{rule.name} ({rule.source})" }

// The recent-experience rules of a regulator or an insurer, and the privileges that they govern.

pub module

import json { Json }
import ./calendar { Period }

pub type Count = Int where it >= 1
pub type Names = List<Text> where not it.is_empty(), "can't be empty"

// Some recent experience, such as three landings on floats within 90 days.
pub data Need {
  count: Count,
  of: Names,  // The activities that count.
  on: Names,  // The aircraft kinds in which they count.
  at_night: Bool = false,
  within: Period,
}

// One way to meet a rule.
pub data Way { all_of: List<Need> } where not all_of.is_empty(), "all_of can't be empty"

// Something about a flight that brings more rules into force.
pub table Condition | phrase: Str {
  passengers        | "with passengers"
  night             | "at night"
  instruments       | "on instruments"
}

pub data Rule {
  name: Text,
  source: Text,           // Whose rule it is.
  aircraft: Names,        // The aircraft kinds that it governs.
  when: List<Condition>,  // It governs the flights that have all of these.
  any_of: List<Way>,
} where not any_of.is_empty(), "any_of can't be empty"

Rule is Json

pub fn Rule.has_night_need(self) -> Bool {
  @any_of.any(way => way.all_of.any(need => need.at_night))
}

// A kind of flying, such as floats with passengers at night.
pub data Privilege { aircraft: Text, conditions: List<Condition> }

pub Privilege is Shown {
  fn text(self) -> Text {
    var words = copy @aircraft
    for condition in @conditions { words.add(" {condition.phrase}") }
    words
  }
}

pub fn Rule.governs(self, privilege: Privilege) -> Bool {
  claim result
    == (@aircraft.has(privilege.aircraft)
      and every condition in @when { privilege.conditions.has(condition) })

  @aircraft.has(privilege.aircraft) and @when.all(condition => privilege.conditions.has(condition))
}

// `aircraft` and `activities` list the words that the rules and the logbook may use, so that a
// misspelling can't switch a rule off.
pub data Rulebook { aircraft: Names, activities: Names, rules: List<Rule> }

Rulebook is Json

pub data UnknownWord { word: Text, list: Text }

pub UnknownWord is Shown {
  fn text(self) -> Text { "{json.quote(@word)} isn't in the rules' list of {@list}" }
}

// Reads a rules file. A field that isn't known is refused, since it may be a misspelled `at_night`.
pub fn Rulebook.parse(source: [u8]) -> Rulebook fails json.Error | UnknownWord {
  book = json.decode_strict<Rulebook>(source)
  for rule in book.rules {
    for kind in rule.aircraft { book.check_aircraft(kind) }
    for need in rule.any_of.flat_map(way => way.all_of) {
      for kind in need.on { book.check_aircraft(kind) }
      for activity in need.of { book.check_activity(activity) }
    }
  }

  book
}

pub fn Rulebook.check_aircraft(self, kind: Str) fails UnknownWord {
  if not @aircraft.has(kind) { fail UnknownWord { word: kind, list: "aircraft" } }
}

pub fn Rulebook.check_activity(self, activity: Str) fails UnknownWord {
  if not @activities.has(activity) { fail UnknownWord { word: activity, list: "activities" } }
}

pub fn Rulebook.has_rules_for(self, aircraft: Str) -> Bool {
  @rules.any(rule => rule.aircraft.has(aircraft))
}

// The rules that all have to be met for a privilege to hold.
pub fn Rulebook.rules_for(self, privilege: Privilege) -> List<Rule> {
  claim every rule in @rules {
    if rule.governs(privilege) { result.has(rule) }
  }

  claim every rule in result { rule.governs(privilege) and @rules.has(rule) }

  @rules.filter(rule => rule.governs(privilege))
}

// For each aircraft kind, each set of conditions that one of its rules names.
pub fn Rulebook.privileges(self) -> List<Privilege> {
  var privileges = List<Privilege>()
  for aircraft in @aircraft {
    for rule in @rules {
      if not rule.aircraft.has(aircraft) { continue }
      conditions = Condition.all.filter(condition => rule.when.has(condition))
      privileges.push_unique(Privilege { aircraft, conditions })
    }
  }

  privileges
}

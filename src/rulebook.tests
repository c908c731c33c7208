import ./samples { example_rules, rules_file }

fn rule_names(aircraft: Str, conditions: List<Condition>) -> List<Text> {
  example_rules().rules_for(Privilege { aircraft, conditions }).map(rule => rule.name)
}

test "a privilege needs every rule for its aircraft and conditions, from either source" {
  expect rule_names("floats", []) == ["Flight review"]
  expect rule_names("floats", [:night]) == ["Flight review"]
  expect rule_names("floats", [:passengers, :night])
    == ["Flight review", "Seaplane landings", "Seaplane night landings", "Water landings"]
  expect rule_names("skis", [:instruments, :passengers])
    == ["Flight review", "Landplane landings", "Instrument experience", "Ski check"]
}

test "each privilege is listed once" {
  privileges = example_rules().privileges().map(privilege => "{privilege}")
  expect privileges.size == 12
  expect privileges[4..8] == [
    "floats",
    "floats with passengers",
    "floats with passengers at night",
    "floats on instruments",
  ]
}

fn with_slip(right: Str, wrong: Str) -> Rulebook {
  Rulebook.parse(rules_file.replace(right, wrong))
}

test "a misspelled word can't switch a rule off" {
  expect with_slip(`"aircraft": ["skis"]`, `"aircraft": ["ski"]`) fails UnknownWord {
    word: "ski",
    ..,
  }

  expect with_slip(`"on": ["skis"]`, `"on": ["ski"]`) fails UnknownWord { word: "ski", .. }
  expect with_slip(`["hold"]`, `["holds"]`) fails UnknownWord { word: "holds", .. }
  expect with_slip("at_night", "at_nite") fails json.Error { .. }
  expect with_slip(`["instruments"]`, `["ifr"]`) fails json.Error { .. }
}

test "a rule that asks for nothing is refused" {
  ski_need = `{"count": 1, "of": ["ski check"], "on": ["skis"], "within": "12 calendar months"}`
  expect with_slip(ski_need, "") fails json.Error { .. }
  expect with_slip(`"count": 5`, `"count": 0`) fails json.Error { .. }
  expect with_slip(`"aircraft": ["skis"]`, `"aircraft": []`) fails json.Error { .. }
}

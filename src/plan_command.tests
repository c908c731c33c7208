// These tests run `plan` on a simulated machine.
import server/scenarios { CommandResult, run_command }
import ./main { refusal, with_example }
import ./pilot_files {
  drop_darkness_rows, light_rows, need, night_landings_rule, night_takeoffs_and_landings_rule, rule,
  takeoff_and_landing_rows, write_darkness, write_logbook, write_pilot_current_on_floats,
  write_pilot_with_two_float_rules, write_rules,
}

// Lines and gaps.

test "a plan chains the last night of spring to one in August" with scenarios {
  with_example(() => {
    drop_darkness_rows("Fairbanks")
    command = "me plan --through 2027-09-30 --today 2027-05-15 "
      + "--at Bettles --for wheels,passengers,night --for floats,passengers"
    expect run_command(command) == CommandResult {
      stdout: """
        Plan from 2027-05-15 through 2027-09-30
        2027-05-26 01:47 at Bettles: 3 x takeoff on wheels
        2027-05-26 01:47 at Bettles: 3 x landing on wheels
        2027-06-28: 5 x landing on floats
        2027-08-12: 3 x takeoff on floats
        2027-08-12: 5 x landing on floats
        2027-08-24 23:05 at Bettles: 3 x takeoff on wheels
        2027-08-24 23:05 at Bettles: 3 x landing on wheels
        2027-09-26: 5 x landing on floats
        No gaps.
        The first date missing from the table for Bettles is 2027-09-01.

        """,
    }
  })
}

test "a plan may need no flying" with scenarios {
  with_example(() => {
    write_pilot_with_two_float_rules()
    expect run_command("me plan --through 2027-05-31 --today 2027-05-15") == CommandResult {
      stdout: """
        Plan from 2027-05-15 through 2027-05-31
        No flying is planned.
        No gaps.

        """,
    }
  })
}

test "being away leaves gaps, which come by rule and exit with 1" with scenarios {
  with_example(() => {
    drop_darkness_rows("Fairbanks")
    command = "me plan --through 2027-08-20 --today 2027-05-15 "
      + "--for wheels,passengers,night,instruments --away 2027-05-15..2027-06-01"
    expect run_command(command) == CommandResult {
      exit_code: 1,
      stdout: """
        Plan from 2027-05-15 through 2027-08-20
        2027-06-02: 6 x approach on wheels
        2027-07-18 01:54 at Bettles: 3 x takeoff on wheels
        2027-07-18 01:54 at Bettles: 3 x landing on wheels
        GAP from 2027-07-04 through 2027-07-17: Landplane night landings (FAA)
        GAP from 2027-06-01 through 2027-06-01: Instrument experience (FAA)

        """,
    }
  })
}

test "two rules share a line, which comes before she leaves" with scenarios {
  with_example(() => {
    write_pilot_with_two_float_rules()
    command = "me plan --through 2027-07-10 --today 2027-05-15 "
      + "--away 2027-05-30..2027-05-31 --away 2027-07-01..2027-07-01"
    expect run_command(command) == CommandResult {
      stdout: """
        Plan from 2027-05-15 through 2027-07-10
        2027-05-29: 5 x landing on floats
        2027-06-28: 5 x landing on floats
        No gaps.

        """,
    }
  })
}

test "a short night gets just what's missing" with scenarios {
  with_example(() => {
    write_rules([night_landings_rule("90 days")])
    write_logbook([
      "2027-03-01,22:00,Bettles,skis,landing,1", "2027-04-20,01:00,Bettles,skis,landing,2",
    ])
    rows: List<Text> = [
      "Bettles,2027-03-01,2027-03-01 19:30,2027-03-02 07:00",
      "Bettles,2027-04-19,2027-04-19 23:30,2027-04-20 04:30",
      "Bettles,2027-05-26,2027-05-27 01:53,2027-05-27 02:13",
    ]
    write_darkness(rows + light_rows("Bettles", "2027-05-27", "2027-06-02"))
    expect run_command("me plan --through 2027-06-02 --today 2027-05-26") == CommandResult {
      stdout: """
        Plan from 2027-05-26 through 2027-06-02
        2027-05-27 01:53 at Bettles: 1 x landing on wheels
        No gaps.

        """,
    }
  })
}

test "a night line may start now or at midnight, at the first place named" with scenarios {
  with_example(() => {
    write_rules([night_landings_rule("1 days")])
    write_logbook([])
    rows: List<Text> = [
      "Bettles,2027-05-19,2027-05-19 23:20,2027-05-20 00:55",
      "Bettles,2027-05-20,2027-05-20 23:30,2027-05-21 00:45",
      "Coldfoot,2027-05-19,2027-05-19 23:20,2027-05-20 00:55",
      "Coldfoot,2027-05-20,2027-05-20 23:30,2027-05-21 00:45",
    ]
    write_darkness(rows + light_rows("Coldfoot", "2027-05-21", "2027-06-02"))
    command = "me plan --through 2027-06-02 --today 2027-05-20 "
      + "--now 00:10 --for skis,night,passengers --at Coldfoot --at Bettles"
    expect run_command(command) == CommandResult {
      exit_code: 1,
      stdout: """
        Plan from 2027-05-20 through 2027-06-02
        2027-05-20 00:10 at Coldfoot: 3 x landing on skis
        2027-05-21 00:00 at Coldfoot: 3 x landing on skis
        GAP from 2027-05-23 through 2027-06-02: Night landings (FAA)
        The first date missing from the table for Bettles is 2027-05-21.

        """,
    }
  })
}

test "before noon, a plan names yesterday's row if it's missing" with scenarios {
  with_example(() => {
    write_rules([night_landings_rule("90 days", on: ["wheels"])])
    write_logbook(["2027-04-04,22:15,Bettles,wheels,landing,3"])
    write_darkness([
      "Bettles,2027-04-04,2027-04-04 22:15,2027-04-05 06:01",
      "Bettles,2027-07-15,,",
      "Bettles,2027-07-17,2027-07-18 02:00,2027-07-18 02:30",
      "Bettles,2027-07-18,2027-07-19 01:50,2027-07-19 02:21",
    ])
    expect run_command("me plan --today 2027-07-15 --now 11:59 --through 2027-07-19")
      == CommandResult {
        exit_code: 1,
        stdout: """
          Plan from 2027-07-15 through 2027-07-19
          2027-07-19 01:50 at Bettles: 3 x landing on wheels
          GAP from 2027-07-15 through 2027-07-18: Night landings (FAA)
          The first date missing from the table for Bettles is 2027-07-14.

          """,
      }
  })
}

test "with no darkness tables, a plan uses the way that needs none" with scenarios {
  with_example(() => {
    ways: List<List<Text>> = [
      [need(2, "approach", "90 days"), need(3, "landing", "90 days", at_night: true)],
      [need(1, "check", "1 calendar months", on: ["simulator", "wheels"])],
    ]
    write_rules([rule("Night proficiency", "insurer", ["wheels"], ["night"], ways)])
    write_logbook([])
    write_darkness([])
    expect run_command("me plan --through 2027-08-01 --today 2027-05-15") == CommandResult {
      stdout: """
        Plan from 2027-05-15 through 2027-08-01
        2027-05-15: 1 x check on simulator
        2027-06-30: 1 x check on simulator
        2027-07-31: 1 x check on simulator
        No gaps.
        There are no darkness tables.

        """,
    }
  })
}

// Spare days.

test "spare days date each line earlier, and may mean more outings" with scenarios {
  with_example(() => {
    write_pilot_current_on_floats()
    command = "me plan --today 2027-05-15 --through 2027-09-26"
    expect run_command("{command} --spare 5") == CommandResult {
      stdout: """
        Plan from 2027-05-15 through 2027-09-26
        2027-06-23: 5 x landing on floats
        2027-08-02: 5 x landing on floats
        2027-09-11: 5 x landing on floats
        No gaps.

        """,
    }

    expect run_command("{command} --spare 0") == CommandResult {
      stdout: """
        Plan from 2027-05-15 through 2027-09-26
        2027-06-28: 5 x landing on floats
        2027-08-12: 5 x landing on floats
        No gaps.

        """,
    }

    expect run_command(command) == run_command("{command} --spare 0")
  })
}

test "thirty spare days may stay within a calendar month" with scenarios {
  with_example(() => {
    approaches = need(6, "approach", "6 calendar months")
    write_rules([rule("Approaches", "insurer", ["wheels"], ["instruments"], [[approaches]])])
    write_logbook(["2027-01-14,,,wheels,approach,6"])
    expect run_command("me plan --today 2027-05-15 --through 2028-02-01 --spare 30")
      == CommandResult {
        stdout: """
          Plan from 2027-05-15 through 2028-02-01
          2027-07-01: 6 x approach on wheels
          2028-01-01: 6 x approach on wheels
          No gaps.

          """,
      }
  })
}

test "spare days put no line in the past or on a day away" with scenarios {
  with_example(() => {
    write_pilot_current_on_floats()
    for (options, expected) in [
      ("--today 2027-06-23", "2027-06-23"),
      ("--today 2027-06-24", "2027-06-24"),
      ("--today 2027-05-15 --away 2027-06-23..2027-06-23", "2027-06-24"),
      ("--today 2027-05-15 --away 2027-06-23..2027-06-27", "2027-06-28"),
      ("--today 2027-05-15 --away 2027-06-24..2027-06-27", "2027-06-23"),
      ("--today 2027-05-15 --away 2027-06-26..2027-06-30", "2027-06-20"),
    ] {
      reply = run_command("me plan --through 2027-07-10 --spare 5 {options}")
      expect reply.exit_code == 0
      expect reply.stdout.lines()[1..].join("\n") == "{expected}: 5 x landing on floats\nNo gaps."
    }
  })
}

test "a line that can't have all its spare days gets as many as it can" with scenarios {
  with_example(() => {
    write_pilot_current_on_floats()
    command =
      "me plan --today 2027-06-24 --through 2027-08-15 --spare 5 " + "--away 2027-08-01..2027-08-04"
    expect run_command(command) == CommandResult {
      stdout: """
        Plan from 2027-06-24 through 2027-08-15
        2027-06-24: 5 x landing on floats
        2027-08-05: 5 x landing on floats
        No gaps.

        """,
    }
  })
}

test "a line doesn't move to a date that's too old for its failing day" with scenarios {
  with_example(() => {
    on_floats = need(1, "landing", "9 days", on: ["floats"])
    write_rules([
      rule("Ten days", "insurer", ["wheels"], [], [[need(1, "landing", "10 days")]]),
      rule("Nine days", "insurer", ["floats"], [], [[on_floats]]),
    ])
    write_logbook(["2027-05-15,,,wheels,landing,1", "2027-05-15,,,floats,landing,1"])
    expect run_command("me plan --today 2027-05-15 --through 2027-05-26 --spare 9")
      == CommandResult {
        stdout: """
          Plan from 2027-05-15 through 2027-05-26
          2027-05-16: 1 x landing on wheels
          2027-05-24: 1 x landing on floats
          No gaps.

          """,
      }
  })
}

test "a night line takes the last start on its earlier date" with scenarios {
  with_example(() => {
    drop_darkness_rows("Fairbanks")
    command = "me plan --today 2027-05-15 --through 2027-08-31 --spare 3 "
      + "--for wheels,passengers,night --at Bettles"
    expect run_command(command) == CommandResult {
      stdout: """
        Plan from 2027-05-15 through 2027-08-31
        2027-05-23 01:30 at Bettles: 3 x takeoff on wheels
        2027-05-23 01:30 at Bettles: 3 x landing on wheels
        2027-08-18 23:29 at Bettles: 3 x takeoff on wheels
        2027-08-18 23:29 at Bettles: 3 x landing on wheels
        No gaps.

        """,
    }
  })
}

test "a night line moves to the first night that hasn't gone" with scenarios {
  with_example(() => {
    drop_darkness_rows("Fairbanks")
    write_rules([night_takeoffs_and_landings_rule()])
    write_logbook(takeoff_and_landing_rows("2027-04-04,23:30,Bettles", 3))
    expect run_command("me plan --today 2027-05-15 --through 2027-07-10 --spare 12")
      == CommandResult {
        stdout: """
          Plan from 2027-05-15 through 2027-07-10
          2027-05-16 00:56 at Bettles: 3 x takeoff on wheels
          2027-05-16 00:56 at Bettles: 3 x landing on wheels
          No gaps.

          """,
      }
  })
}

test "the last night of spring is still used, once the line that moved from it is too old"
    with scenarios {
  with_example(() => {
    drop_darkness_rows("Fairbanks")
    write_rules([night_landings_rule("45 days")])
    write_logbook(["2027-04-21,00:30,Bettles,wheels,landing,3"])
    expect run_command("me plan --today 2027-05-15 --through 2027-07-12 --spare 3")
      == CommandResult {
        exit_code: 1,
        stdout: """
          Plan from 2027-05-15 through 2027-07-12
          2027-05-23 01:30 at Bettles: 3 x landing on wheels
          2027-05-26 01:47 at Bettles: 3 x landing on wheels
          GAP from 2027-07-11 through 2027-07-12: Night landings (FAA)

          """,
      }
  })
}

test "on short nights, a line that moves may leave a gap, which is shown" with scenarios {
  with_example(() => {
    landings = need(2, "landing", "30 days", at_night: true)
    write_rules([rule("Night landings", "FAA", ["wheels"], ["night"], [[landings]])])
    write_logbook([
      "2027-04-10,01:00,Nome,wheels,landing,1", "2027-05-05,01:00,Nome,wheels,landing,1",
    ])

    // Each night has room for one circuit. Once moved, the first line lapses with the logged one.
    rows = ["04-10", "05-05", "05-10", "05-30"].map(
      day => "Nome,2027-{day},2027-{day} 01:00,2027-{day} 01:11"
    )
    write_darkness(rows)
    command = "me plan --today 2027-05-05 --now 00:00 --through 2027-06-09"
    expect run_command(command).exit_code == 0
    expect run_command("{command} --spare 5") == CommandResult {
      exit_code: 1,
      stdout: """
        Plan from 2027-05-05 through 2027-06-09
        2027-05-05 01:00 at Nome: 1 x landing on wheels
        GAP from 2027-06-05 through 2027-06-09: Night landings (FAA)
        The first date missing from the table for Nome is 2027-05-04.

        """,
    }
  })
}

// Refusals.

test "a plan is refused for a kind with no rules, or a date out of range" with scenarios {
  with_example(() => {
    write_pilot_with_two_float_rules()
    expect run_command("me plan --through 2027-07-10 --today 2027-05-15 --for simulator,passengers")
      == refusal("no rule governs the aircraft simulator")
    expect run_command("me plan --through 2027-05-14 --today 2027-05-15")
      == refusal("a plan can't end before today")
    expect run_command("me plan --through 2030-02-09 --today 2027-05-15")
      == refusal("a plan can't end over 1,000 days after today")
  })
}

test "a plan's option that's missing or malformed is named" with scenarios {
  with_example(() => {
    for (options, named) in [
      ("--for floats", "--through"),
      ("--through 2027-07-10 --for floats,cargo", "--for"),
      ("--through 2027-07-10 --for floats,", "--for"),
      ("--through 2027-07-10 --away 2027-06-20", "--away"),
      ("--through 2027-07-10 --away 2027-06-20..2027-06-19", "--away"),
      ("--through 2027-07-10 --at Nowhere", "--at"),
    ] {
      reply = run_command("me plan --today 2027-05-15 {options}")
      expect reply.exit_code == 2 and reply.stdout == "" and reply.stderr.lines()[0].contains(named)
    }
  })
}

test "spare days that aren't a whole number from 0 through 30 are refused" with scenarios {
  with_example(() => {
    for days in ["31", "-1", "1.5", "5d", "five", "99999999999999999999", "''", ""] {
      reply = run_command("me plan --today 2027-05-15 --through 2027-09-26 --spare {days}")
      expect reply.exit_code == 2 and reply.stdout == ""
      expect reply.stderr.lines()[0].contains("--spare")
    }
  })
}

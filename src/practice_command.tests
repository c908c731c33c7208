// These tests run `practice` on a simulated machine.
import time
import server/scenarios { CommandResult, run_command, write_file }
import ./main { refusal, with_example }
import ./pilot_files {
  drop_darkness_rows, float_landings_rule, need, night_landings_rule,
  night_takeoffs_and_landings_rule, rule, takeoff_and_landing_rows, write_camp_darkness,
  write_darkness, write_logbook, write_pilot_current_at_night, write_rules,
}
import ./samples { rules_file }

// The season's last night at Bettles is from 01:47 to 02:19 on 26 May, in the row for 25 May.
fn summer_practice(when: Str) -> CommandResult {
  run_command("me practice {when} --through 2027-08-20 --at Bettles")
}

fn landings_with(nights: Str) -> CommandResult {
  CommandResult {
    stdout: "Night (insurer): current through 2027-07-03\n  To meet it on 2027-08-20:\n"
      + "    3 x landing at night on wheels: from 2027-05-26 through 2027-07-03\n{nights}",
  }
}

fn last_night_from(begins: Str) -> Text {
  "      Last nights with enough darkness at Bettles:\n"
    + "        2027-05-26 {begins} to 2027-05-26 02:19, which counts through 2027-08-24\n"
}

const no_night: Text = "      Bettles has no night with enough darkness in that time.\n"
  + "        The next with room for 3 is 2027-07-18 01:54 to 2027-07-18 02:32.\n"

// Tasks and their dates.

test "practice comes most urgent first, with the last nights that are dark enough" with scenarios {
  with_example(() => {
    expect run_command("me practice --today 2027-05-15 --through 2027-08-20 --at Bettles").stdout
      .contains("""
        Water landings (insurer): current through 2027-06-28
          To meet it on 2027-08-20:
            5 x landing on floats: from 2027-07-06 through 2027-08-20
            It may lapse in between, since what's flown by 2027-06-28 would be too old.

        Landplane night landings (FAA): current through 2027-07-03
          To meet it on 2027-08-20:
            3 x takeoff at night on wheels or skis: from 2027-05-22 through 2027-07-03
            3 x landing at night on wheels or skis: from 2027-05-22 through 2027-07-03
              Last nights with enough darkness at Bettles:
                2027-05-24 01:36 to 2027-05-24 02:29, which counts through 2027-08-22
                2027-05-25 01:41 to 2027-05-25 02:24, which counts through 2027-08-23
                2027-05-26 01:47 to 2027-05-26 02:19, which counts through 2027-08-24

        Landplane landings (FAA): current through 2027-08-06
        """)
  })
}

test "practice says when none is needed" with scenarios {
  with_example(() => {
    write_file(
      "me/rules.json",
      rules_file.replace(`"count": 3`, `"count": 1`).replace(`"at_night": true,`, ""),
    )
    expect run_command("me practice --today 2027-05-15 --through 2027-05-31")
      == CommandResult { stdout: "No practice is needed.\n" }
  })
}

test "no practice is needed through a rule's last day" with scenarios {
  with_example(() => {
    write_rules([
      night_landings_rule("90 days", on: ["wheels"]),
      float_landings_rule("Water landings", "insurer", 5, "45 days"),
    ])
    write_logbook(["2027-04-04,22:15,Bettles,wheels,landing,3", "2027-05-14,,,floats,landing,5"])
    write_darkness(["Bettles,2027-04-04,2027-04-04 22:15,2027-04-05 06:01"])
    expect run_command("me practice --today 2027-05-15 --through 2027-06-28") == CommandResult {
      stdout: """
        No practice is needed.

        """,
    }
  })
}

test "practice refuses a date that's past, and a place with no table" with scenarios {
  with_example(() => {
    expect run_command("me practice --today 2027-05-15 --through 2027-05-14")
      == refusal("--through can't be before today, 2027-05-15")
    expect run_command("me practice --at Nome")
      == refusal("--at: there's no darkness table for Nome")
  })
}

test "a check that ends the rule in June doesn't make August's landings due then" with scenarios {
  with_example(() => {
    needs: List<Text> = [
      need(1, "check", "6 calendar months"),
      need(3, "landing", "90 days", at_night: true),
    ]
    write_rules([rule("Night", "insurer", ["wheels"], ["night"], [needs])])
    write_logbook(["2026-12-10,,,wheels,check,1", "2027-05-10,02:00,Bettles,wheels,landing,3"])
    expect run_command("me practice --today 2027-06-10 --through 2027-09-01 --at Bettles")
      == CommandResult {
        stdout: """
          Night (insurer): current through 2027-06-30
            To meet it on 2027-09-01:
              1 x check on wheels: from 2027-06-10 through 2027-06-30
              3 x landing at night on wheels: from 2027-06-10 through 2027-08-08
                Last nights with enough darkness at Bettles:
                  2027-08-06 00:24 to 2027-08-06 04:01, which counts through 2027-11-04
                  2027-08-07 00:20 to 2027-08-07 04:05, which counts through 2027-11-05
                  2027-08-08 00:16 to 2027-08-08 04:09, which counts through 2027-11-06

          """,
      }
  })
}

test "a lapse is warned of only for tasks that can't wait until they'd count" with scenarios {
  with_example(() => {
    ways: List<List<Text>> = [
      [need(1, "check", "6 calendar months")],
      [need(6, "approach", "6 calendar months"), need(1, "hold", "60 days")],
      [
        need(2, "landing", "30 days"),
        need(1, "hold", "45 days"),
        need(5, "approach", "6 calendar months"),
      ],
    ]
    write_rules([rule("Instruments", "insurer", ["wheels"], ["instruments"], ways)])
    write_logbook([
      "2026-12-10,,,wheels,check,1",
      "2027-05-21,,,wheels,approach,4",
      "2027-05-21,,,wheels,hold,1",
      "2027-06-10,,,wheels,landing,2",
    ])
    expect run_command("me practice --today 2027-06-10 --through 2027-09-15") == CommandResult {
      stdout: """
        Instruments (insurer): current through 2027-06-30
          To meet it on 2027-09-15:
            1 x check on wheels: from 2027-06-10 through 2027-06-30
          or else:
            2 x approach on wheels: from 2027-06-10 through 2027-06-30
            1 x hold on wheels: from 2027-07-17 through 2027-07-20
          or else:
            2 x landing on wheels: from 2027-08-16 through 2027-09-15
            1 x hold on wheels: from 2027-08-01 through 2027-09-15
            1 x approach on wheels: from 2027-06-10 through 2027-06-30
            It may lapse in between, since what's flown by 2027-07-05 would be too old.

        """,
    }
  })
}

// The last nights, and the next.

test "a night isn't offered if its last landing would come as the darkness ends" with scenarios {
  with_example(() => {
    // On 30 June it's dark from 01:40 to 02:10, and a landing at 02:10 isn't a night landing.
    expect run_command("me practice --today 2027-05-15 --through 2027-06-30 --at Fairbanks").stdout
      .starts_with("""
        Seaplane night landings (FAA): NEVER HELD
          To meet it on 2027-06-30:
            3 x takeoff at night on floats: from 2027-05-15 through 2027-06-30
            3 x landing at night on floats: from 2027-05-15 through 2027-06-30
              Last nights with enough darkness at Fairbanks:
                2027-06-10 01:31 to 2027-06-10 02:10, which counts through 2027-09-08
                2027-06-11 01:33 to 2027-06-11 02:08, which counts through 2027-09-09
                2027-06-12 01:36 to 2027-06-12 02:07, which counts through 2027-09-10
        """)
  })
}

test "a last night says how long it's enough, if her other landings lapse first" with scenarios {
  with_example(() => {
    write_rules([night_takeoffs_and_landings_rule()])
    write_logbook(
      [4, 5, 6].flat_map(day => takeoff_and_landing_rows("2027-04-0{day},23:30,Bettles", 1))
    )
    expect run_command("me practice --today 2027-05-15 --at Bettles") == CommandResult {
      stdout: """
        Night landings (FAA): current through 2027-07-03
          To meet it on 2027-07-04:
            1 x takeoff at night on wheels: from 2027-05-15 through 2027-07-03
            1 x landing at night on wheels: from 2027-05-15 through 2027-07-03
              Last nights with enough darkness at Bettles:
                2027-05-25 01:41 to 2027-05-25 02:24, which counts through 2027-08-23, but is enough only through 2027-07-04
                2027-05-26 01:47 to 2027-05-26 02:19, which counts through 2027-08-24, but is enough only through 2027-07-04
                2027-05-27 01:53 to 2027-05-27 02:13, which counts through 2027-08-25, but is enough only through 2027-07-04

        """,
    }
  })
}

test "in midsummer, practice says when the darkness returns" with scenarios {
  with_example(() => {
    expect run_command("me practice --today 2027-06-15 --through 2027-06-15 --circuit 12")
      == CommandResult {
        stdout: """
          Seaplane night landings (FAA): NEVER HELD
            To meet it on 2027-06-15:
              3 x takeoff at night on floats: on 2027-06-15
              3 x landing at night on floats: on 2027-06-15
                Bettles has no night with enough darkness in that time.
                  The next with room for 3 is 2027-07-18 01:54 to 2027-07-18 02:32.
                Fairbanks has no night with enough darkness in that time.
                  The next with room for 3 is 2027-07-02 01:37 to 2027-07-02 02:14.

          Instrument experience (FAA): LAPSED after 2027-05-31
            To meet it on 2027-06-15:
              2 x approach on wheels, floats, skis or simulator: on 2027-06-15
            or else:
              1 x instrument check on wheels, floats, skis or simulator: on 2027-06-15

          """,
      }
  })
}

test "the next night may span the midnight at which a task is due" with scenarios {
  with_example(() => {
    write_rules([night_takeoffs_and_landings_rule()])
    write_camp_darkness()
    write_logbook(takeoff_and_landing_rows("2027-02-24,22:00,Camp", 3))
    expect run_command("me practice --today 2027-05-25") == CommandResult {
      stdout: """
        Night landings (FAA): current through 2027-05-25
          To meet it on 2027-05-26:
            3 x takeoff at night on wheels: on 2027-05-25
            3 x landing at night on wheels: on 2027-05-25
              Camp has no night with enough darkness in that time.
                The next with room for 3 is 2027-05-25 23:35 to 2027-05-26 00:25.

        """,
    }
  })
}

test "the next night may be what's left of this one" with scenarios {
  with_example(() => {
    write_rules([night_takeoffs_and_landings_rule()])
    write_camp_darkness()
    write_logbook([])
    expect run_command("me practice --today 2027-05-25 --now 23:50 --circuit 5") == CommandResult {
      stdout: """
        Night landings (FAA): NEVER HELD
          To meet it on 2027-05-25:
            3 x takeoff at night on wheels: on 2027-05-25
            3 x landing at night on wheels: on 2027-05-25
              Camp has no night with enough darkness in that time.
                The next with room for 3 is 2027-05-25 23:50 to 2027-05-26 00:25.

        """,
    }
  })
}

// Rows that are missing from the tables.

test "practice says when the darkness may return sooner than its table shows" with scenarios {
  with_example(() => {
    drop_darkness_rows("Bettles,2027-07")
    expect run_command("me practice --today 2027-06-15 --at Bettles").stdout.contains(
      "        The next with room for 3 is 2027-08-02 00:42 to 2027-08-02 03:44.\n"
        + "        There may be one sooner, on a date that's missing from its table.\n"
    )
  })
}

test "a row that's missing after the task's dates casts doubt only on the next night"
    with scenarios {
  with_example(() => {
    write_rules([night_landings_rule("90 days", on: ["wheels"])])
    write_logbook(["2027-04-04,22:15,Bettles,wheels,landing,3"])
    write_darkness([
      "Bettles,2027-04-04,2027-04-04 22:15,2027-04-05 06:01",
      "Bettles,2027-07-15,,",
      "Bettles,2027-07-17,2027-07-18 02:00,2027-07-18 02:30",
      "Bettles,2027-07-18,2027-07-19 01:50,2027-07-19 02:21",
    ])
    expect run_command("me practice --today 2027-07-15") == CommandResult {
      stdout: """
        Night landings (FAA): LAPSED after 2027-07-03
          To meet it on 2027-07-15:
            3 x landing at night on wheels: on 2027-07-15
              Bettles has no night with enough darkness in that time.
                The next with room for 3 is 2027-07-19 01:50 to 2027-07-19 02:21.
                There may be one sooner, on a date that's missing from its table.

        """,
    }
  })
}

test "practice says when the tables run out" with scenarios {
  with_example(() => {
    expect run_command("me practice --today 2027-09-01").stdout.contains("missing from its table")
    write_darkness([])
    expect run_command("me practice --today 2027-09-01").stdout.contains("no darkness tables")
  })
}

test "before noon, she's warned if yesterday's row is missing" with scenarios {
  with_example(() => {
    write_pilot_current_at_night()
    drop_darkness_rows("Bettles,2027-05-25")
    for now in ["00:00", "00:30", "11:59"] {
      expect summer_practice("--today 2027-05-26 --now {now}")
        == landings_with("{no_night}        Some of those dates are missing from its table.\n")
    }

    for now in ["12:00", "23:59"] {
      expect summer_practice("--today 2027-05-26 --now {now}") == landings_with(no_night)
    }
  })
}

// The time today.

test "this morning's darkness is offered for as long as what's left has room" with scenarios {
  with_example(() => {
    write_pilot_current_at_night()
    expect summer_practice("--today 2027-05-26 --now 00:30")
      == landings_with(last_night_from("01:47"))
    expect summer_practice("--today 2027-05-26 --now 01:48")
      == landings_with(last_night_from("01:48"))
    expect summer_practice("--today 2027-05-26 --now 01:49") == landings_with(no_night)
  })
}

test "the time is the machine's, or noon if only the date is given" with scenarios {
  with_example(() => {
    write_pilot_current_at_night()
    scenarios.move_clock(
      (time.parse("2027-05-26T01:48:40Z") else panic("a bad time")) - Clock.now()
    )
    expect summer_practice("") == landings_with(last_night_from("01:48"))
    expect summer_practice("--now 00:30") == landings_with(last_night_from("01:47"))
    expect summer_practice("--today 2027-05-26") == landings_with(no_night)

    write_darkness(["Bettles,2027-05-26,2027-05-26 00:00,2027-05-26 24:00"])
    expect summer_practice("--today 2027-05-26").stdout
      .contains("2027-05-26 12:00 to 2027-05-27 00:00")
  })
}

test "--now is refused unless it's from 00:00 through 23:59" with scenarios {
  with_example(() => {
    for now in [
      "24:00", "12:60", "1:30", "01:3", "0130", "01:30:00", "+1:30", " 1:30", "01.30", "noon", "",
    ] {
      expect run_command("me practice --today 2027-05-26 --now '{now}'")
        == refusal("--now must be a time from 00:00 through 23:59 (see --help)")
    }
  })
}

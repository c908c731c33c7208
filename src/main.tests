// These tests run the real main on a simulated machine. They cover `calendar`, and the reading of
// the files. The other commands have practice_command.tests, trip_command.tests and
// plan_command.tests.
import server/scenarios { CommandResult, run_command, write_file }
import ./pilot_files {
  check_and_hold_rule, darkness_file, float_landings_rule, logbook_file, need, night_landings_rule,
  rule, trip_file, write_darkness, write_logbook, write_pilot_current_on_floats, write_rules,
}
import ./samples { rules_file }

pub fn with_example(scene: fn()) {
  scenarios.run(
    main,
    autostart: false,
    files: [
      ("me/rules.json", rules_file),
      ("me/logbook.csv", logbook_file),
      ("me/darkness.csv", darkness_file),
      ("trip.csv", trip_file),
    ],
    scene,
  )
}

pub fn refusal(message: Str) -> CommandResult {
  CommandResult { exit_code: 2, stderr: "currency: {message}\n" }
}

fn runs_on(file: Str, line: Int) -> CommandResult {
  refusal("{file}: a quoted cell runs past the end of its line, on line {line}")
}

fn lacks_column(file: Str, column: Str) -> CommandResult {
  refusal("{file}: {column}: there's no column with this name in the header, on line 1")
}

// The calendar.

test "the calendar shows each privilege's last day" with scenarios {
  with_example(() => {
    expect run_command("me calendar --today 2027-06-29") == CommandResult {
      stdout: """
        Privilege                        On 2027-06-29               Held back by
        wheels                           current through 2027-09-30  Flight review (FAA)
        wheels with passengers           current through 2027-08-06  Landplane landings (FAA)
        wheels with passengers at night  current through 2027-07-03  Landplane night landings (FAA)
        wheels on instruments            LAPSED after 2027-05-31     Instrument experience (FAA)
        floats                           current through 2027-09-30  Flight review (FAA)
        floats with passengers           LAPSED after 2027-06-28     Water landings (insurer)
        floats with passengers at night  NEVER HELD                  Seaplane night landings (FAA), Water landings (insurer)
        floats on instruments            LAPSED after 2027-05-31     Instrument experience (FAA)
        skis                             current through 2027-09-30  Flight review (FAA)
        skis with passengers             current through 2027-08-06  Landplane landings (FAA)
        skis with passengers at night    current through 2027-07-03  Landplane night landings (FAA)
        skis on instruments              LAPSED after 2027-05-31     Instrument experience (FAA)

        Not counted as night: 1 entry with a time but no darkness table (latest: 2027-04-21 Wild Lake).

        """,
    }
  })
}

test "the calendar says when entries are dated after today" with scenarios {
  with_example(() => {
    expect run_command("me calendar --today 2027-04-20").stdout
      .ends_with("\n\nNot counted: 5 entries dated after today.\n")
  })
}

test "the calendar tells current from lapsed and never held, and lists what it left out"
    with scenarios {
  with_example(() => {
    review = need(1, "flight review", "24 calendar months")
    write_rules([
      rule("Flight review", "FAA", ["wheels", "floats"], [], [[review]]),
      night_landings_rule("90 days", on: ["wheels"]),
      float_landings_rule("Water landings", "insurer", 5, "45 days"),
      check_and_hold_rule(),
    ])
    write_logbook([
      "2025-09-18,,,wheels,flight review,1",
      "2027-03-01,,,floats,landing,5",
      "2027-04-04,22:15,Bettles,wheels,landing,3",
      "2027-05-01,01:00,Wild Lake,wheels,landing,3",
      "2027-05-16,,,floats,landing,5",
    ])
    write_darkness(["Bettles,2027-04-04,2027-04-04 22:15,2027-04-05 06:01"])
    expect run_command("me calendar --today 2027-05-15") == CommandResult {
      stdout: """
        Privilege                        On 2027-05-15               Held back by
        wheels                           current through 2027-09-30  Flight review (FAA)
        wheels with passengers at night  current through 2027-07-03  Night landings (FAA)
        wheels on instruments            NEVER HELD                  Instruments (insurer)
        floats                           current through 2027-09-30  Flight review (FAA)
        floats with passengers           LAPSED after 2027-04-15     Water landings (insurer)

        Not counted: 1 entry dated after today.
        Not counted as night: 1 entry with a time but no darkness table (latest: 2027-05-01 Wild Lake).

        """,
    }
  })
}

// The files.

test "a file that's missing or wrong is named" with scenarios {
  with_example(() => {
    expect run_command("you calendar") == refusal("you/rules.json: no such file or folder")
    write_darkness([",2027-05-20,,"])
    expect run_command("me calendar")
      == refusal("me/darkness.csv: place: can't be blank, on line 2")
  })
}

test "a file whose only line is a row isn't read as empty" with scenarios {
  with_example(() => {
    write_file("me/darkness.csv", "Bettles,2027-05-25,2027-05-26 01:47,2027-05-26 02:19\n")
    expect run_command("me calendar --today 2027-05-26") == lacks_column("me/darkness.csv", "place")
    write_file("me/logbook.csv", "2027-05-08,,Fairbanks,wheels,flight review,1\n")
    expect run_command("me calendar --today 2027-05-26") == lacks_column("me/logbook.csv", "date")
  })
}

test "a trip with no header is told of a column, though its cells repeat" with scenarios {
  with_example(() => {
    write_file("trip.csv", "wheels,Bettles,2027-07-17 02:00,Bettles,2027-07-17 02:20,no,no\n")
    expect run_command("me trip trip.csv --today 2027-05-26")
      == lacks_column("trip.csv", "aircraft")
  })
}

test "blank rows above a header are skipped" with scenarios {
  with_example(() => {
    write_pilot_current_on_floats()
    write_file(
      "me/logbook.csv",
      ",,,,,\ndate,time,place,aircraft,activity,count\n2027-05-14,,Fairbanks,floats,landing,5\n",
    )
    write_file("me/darkness.csv", ",,,\n\n,,,\nplace,date,begins,ends\n")
    expect run_command("me practice --today 2027-05-15") == CommandResult {
      stdout: """
        Water landings (insurer): current through 2027-06-28
          To meet it on 2027-06-29:
            5 x landing on floats: from 2027-05-15 through 2027-06-28

        """,
    }
  })
}

test "an error's line number counts the blank rows that were skipped" with scenarios {
  with_example(() => {
    write_file(
      "me/darkness.csv",
      ",,,,,,\n\nplace,date,begins,ends\nBettles,2027-04-04,2027-04-04 22:15,2027-04-05 06:01\n"
        + ",,,\nBettles,2027-04-04,,\n",
    )
    expect run_command("me calendar --today 2027-05-15")
      == refusal("me/darkness.csv: this place already has a row for that date, on line 6")
  })
}

test "ditto marks in a trip's remarks can't hide a leg that isn't covered" with scenarios {
  with_example(() => {
    write_file(
      "trip.csv",
      "aircraft,from,departs,to,arrives,passengers,instruments,remarks\n"
        + "wheels,Bettles,2027-08-05 10:00,Fairbanks,2027-08-05 11:30,yes,no,Smith party\n"
        + "wheels,Fairbanks,2027-08-05 14:00,Bettles,2027-08-05 15:30,yes,no,\"\n"
        + "wheels,Bettles,2027-08-05 22:30,Fairbanks,2027-08-06 00:10,yes,no,\"\n",
    )
    expect run_command("me trip trip.csv --today 2027-05-15") == runs_on("trip.csv", 3)
  })
}

test "ditto marks in several columns can't hide a leg either" with scenarios {
  with_example(() => {
    write_file(
      "trip.csv",
      "aircraft,from,departs,to,arrives,passengers,instruments,client,tail,remarks\n"
        + "wheels,Fairbanks,2027-08-05 09:00,Bettles,2027-08-05 10:30,yes,no,Smith,N123,fishing\n"
        + "wheels,Bettles,2027-08-05 14:00,Bettles,2027-08-05 15:30,yes,no,\",\",\"\n"
        + "wheels,Bettles,2027-08-05 22:30,Fairbanks,2027-08-06 00:10,yes,no,Jones,\",home\n",
    )
    expect run_command("me trip trip.csv --today 2027-05-15") == runs_on("trip.csv", 3)
  })
}

test "even an honest remark of two lines is refused" with scenarios {
  with_example(() => {
    write_file(
      "me/logbook.csv",
      "date,time,place,aircraft,activity,count,remarks\n"
        + "2027-05-13,,Fairbanks,floats,landing,2,\"moose, on the bank\"\n"
        + "2027-05-14,,Fairbanks,floats,landing,3,\"ice is out\nat last\"\n",
    )
    expect run_command("me calendar --today 2027-05-15") == runs_on("me/logbook.csv", 3)
  })
}

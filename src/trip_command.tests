// These tests run `trip` on a simulated machine.
import server/scenarios { CommandResult, run_command }
import ./main { refusal, with_example }
import ./pilot_files {
  check_and_hold_rule, night_landings_rule, night_takeoffs_and_landings_rule, write_camp_darkness,
  write_darkness, write_logbook, write_pilot_current_at_night, write_pilot_current_on_floats,
  write_rules, write_trip,
}

// The verdict.

test "a trip that isn't covered exits with 1, and lists the practice for it" with scenarios {
  with_example(() => {
    expect run_command("me trip trip.csv --today 2027-05-15 --at Bettles --at Bettles")
      == CommandResult {
        exit_code: 1,
        stdout: """
          Leg 1: Fairbanks 2027-08-05 14:00 to Bettles 2027-08-05 15:30
            wheels with passengers: covered
          Leg 2: Bettles 2027-08-05 22:30 to Fairbanks 2027-08-06 00:10
            wheels with passengers at night: NOT COVERED
            Landplane night landings (FAA): current through 2027-07-03

          The trip is NOT COVERED. It needs this practice:

          Landplane night landings (FAA): current through 2027-07-03
            To meet it on 2027-08-06:
              3 x takeoff at night on wheels or skis: from 2027-05-15 until 2027-08-05 22:30
              3 x landing at night on wheels or skis: from 2027-05-15 until 2027-08-05 22:30
                Last nights with enough darkness at Bettles:
                  2027-08-03 00:37 to 2027-08-03 03:48, which counts through 2027-11-01
                  2027-08-04 00:33 to 2027-08-04 03:52, which counts through 2027-11-02
                  2027-08-05 00:29 to 2027-08-05 03:57, which counts through 2027-11-03

          """,
      }
  })
}

test "a covered trip exits with 0, and says where it lacks a darkness table" with scenarios {
  with_example(() => {
    write_trip(["skis,Bettles,2027-05-20 09:00,Wild Lake,2027-05-20 09:40,yes,yes"])
    expect run_command("me trip trip.csv --today 2027-05-15") == CommandResult {
      stdout: """
        Leg 1: Bettles 2027-05-20 09:00 to Wild Lake 2027-05-20 09:40
          skis with passengers at night on instruments: covered
          It's judged as night, since a darkness table lacks its date or the day before.

        The trip is covered.

        """,
    }

    expect run_command("me trip trip.csv --today 2027-05-21")
      == refusal("trip.csv: leg 1 departs before today, or before a flight logged today")
  })
}

test "a night rule covers a leg on its last day, and doesn't apply by day after that"
    with scenarios {
  with_example(() => {
    write_rules([night_landings_rule("90 days", on: ["wheels"])])
    write_logbook(["2027-04-04,22:15,Bettles,wheels,landing,3"])
    write_darkness([
      "Bettles,2027-04-04,2027-04-04 22:15,2027-04-05 06:01",
      "Bettles,2027-07-02,,",
      "Bettles,2027-07-03,,",
      "Bettles,2027-07-04,,",
    ])
    write_trip([
      "wheels,Bettles,2027-07-03 23:00,Wild Lake,2027-07-03 23:59,yes,no",
      "wheels,Bettles,2027-07-04 09:00,Bettles,2027-07-04 10:00,yes,no",
    ])
    expect run_command("me trip trip.csv --today 2027-05-15") == CommandResult {
      stdout: """
        Leg 1: Bettles 2027-07-03 23:00 to Wild Lake 2027-07-03 23:59
          wheels with passengers at night: covered
          It's judged as night, since a darkness table lacks its date or the day before.
        Leg 2: Bettles 2027-07-04 09:00 to Bettles 2027-07-04 10:00
          wheels with passengers: covered

        The trip is covered.

        """,
    }
  })
}

test "a trip that's empty, or that no rule governs, is refused" with scenarios {
  with_example(() => {
    write_trip([])
    expect run_command("me trip trip.csv") == refusal("trip.csv: the trip has no legs")
    write_trip(["simulator,Bettles,2027-05-20 09:00,Bettles,2027-05-20 09:40,no,yes"])
    expect run_command("me trip trip.csv --today 2027-05-15")
      == refusal("trip.csv: no rule governs the aircraft of leg 1")
  })
}

test "the time doesn't change which entries count, or a trip's verdict" with scenarios {
  with_example(() => {
    write_pilot_current_at_night()
    write_logbook(["2027-05-26,01:50,Bettles,wheels,landing,3"])
    write_trip(["wheels,Bettles,2027-05-26 02:00,Bettles,2027-05-26 02:10,yes,no"])
    for command in ["calendar", "trip trip.csv"] {
      at_noon = run_command("me {command} --today 2027-05-26")
      expect at_noon.exit_code == 0
      for now in ["00:00", "23:59"] {
        expect run_command("me {command} --today 2027-05-26 --now {now}") == at_noon
      }
    }
  })
}

// The practice for a trip.

test "no practice is offered that would expire during a long trip" with scenarios {
  with_example(() => {
    write_pilot_current_on_floats()
    write_trip([
      "floats,Bettles,2027-07-01 09:00,Bettles,2027-07-01 10:00,yes,no",
      "floats,Bettles,2027-08-20 09:00,Bettles,2027-08-20 10:00,yes,no",
    ])
    expect run_command("me trip trip.csv --today 2027-05-15") == CommandResult {
      exit_code: 1,
      stdout: """
        Leg 1: Bettles 2027-07-01 09:00 to Bettles 2027-07-01 10:00
          floats with passengers: NOT COVERED
          Water landings (insurer): current through 2027-06-28
        Leg 2: Bettles 2027-08-20 09:00 to Bettles 2027-08-20 10:00
          floats with passengers: NOT COVERED
          Water landings (insurer): current through 2027-06-28

        The trip is NOT COVERED. It needs this practice:

        Water landings (insurer): current through 2027-06-28
          To meet it on 2027-08-20:
            5 x landing on floats: there's no time before 2027-07-01 09:00 at which it would count
            It may lapse in between, since what's flown by 2027-06-28 would be too old.

        """,
    }
  })
}

test "a trip's warning names the rule's last day, even if the task's need lasts longer"
    with scenarios {
  with_example(() => {
    write_rules([check_and_hold_rule()])
    write_logbook(["2026-12-10,,,wheels,check,1", "2027-05-21,,,wheels,hold,1"])
    write_darkness([
      "Bettles,2027-09-14,2027-09-14 21:45,2027-09-15 06:20",
      "Bettles,2027-09-15,2027-09-15 21:41,2027-09-16 06:23",
    ])
    write_trip(["wheels,Bettles,2027-09-15 09:00,Bettles,2027-09-15 10:00,no,yes"])
    expect run_command("me trip trip.csv --today 2027-06-10") == CommandResult {
      exit_code: 1,
      stdout: """
        Leg 1: Bettles 2027-09-15 09:00 to Bettles 2027-09-15 10:00
          wheels on instruments: NOT COVERED
          Instruments (insurer): current through 2027-06-30

        The trip is NOT COVERED. It needs this practice:

        Instruments (insurer): current through 2027-06-30
          To meet it on 2027-09-15:
            1 x check on wheels: from 2027-06-10 until 2027-09-15 09:00
            1 x hold on wheels: from 2027-07-17 until 2027-09-15 09:00
            It may lapse in between, since what's flown by 2027-06-30 would be too old.

        """,
    }
  })
}

test "a trip's practice is offered what's left of this morning's darkness" with scenarios {
  with_example(() => {
    write_pilot_current_at_night()
    write_trip(["wheels,Bettles,2027-07-17 02:00,Bettles,2027-07-17 02:20,yes,no"])
    expect run_command("me trip trip.csv --today 2027-05-26 --now 01:48 --at Bettles")
      == CommandResult {
        exit_code: 1,
        stdout: """
          Leg 1: Bettles 2027-07-17 02:00 to Bettles 2027-07-17 02:20
            wheels with passengers at night: NOT COVERED
            Night (insurer): current through 2027-07-03

          The trip is NOT COVERED. It needs this practice:

          Night (insurer): current through 2027-07-03
            To meet it on 2027-07-17:
              3 x landing at night on wheels: from 2027-05-26 until 2027-07-17 02:00
                Last nights with enough darkness at Bettles:
                  2027-05-26 01:48 to 2027-05-26 02:19, which counts through 2027-08-24

          """,
      }
  })
}

test "the next night may span a trip's departure" with scenarios {
  with_example(() => {
    write_rules([night_takeoffs_and_landings_rule()])
    write_camp_darkness()
    write_logbook([])
    write_trip(["wheels,Camp,2027-05-25 23:55,Camp,2027-05-25 23:59,yes,no"])
    reply = run_command("me trip trip.csv --today 2027-05-25")
    expect reply.exit_code == 1
    expect reply.stdout.ends_with(" room for 3 is 2027-05-25 23:35 to 2027-05-26 00:25.\n")
  })
}

test "tasks whose nights are enough through different dates don't share a list" with scenarios {
  with_example(() => {
    write_rules([night_takeoffs_and_landings_rule()])
    write_logbook([
      "2027-04-04,23:30,Bettles,wheels,takeoff,2", "2027-04-06,23:30,Bettles,wheels,landing,2",
    ])
    write_trip(["wheels,Bettles,2027-05-28 02:00,Bettles,2027-05-28 02:05,yes,no"])
    expect run_command("me trip trip.csv --today 2027-05-26 --at Bettles").stdout.ends_with("""
      To meet it on 2027-05-28:
          1 x takeoff at night on wheels: from 2027-05-26 until 2027-05-28 02:00
            Last nights with enough darkness at Bettles:
              2027-05-27 01:53 to 2027-05-27 02:13, which counts through 2027-08-25, but is enough only through 2027-07-03
          1 x landing at night on wheels: from 2027-05-26 until 2027-05-28 02:00
            Last nights with enough darkness at Bettles:
              2027-05-27 01:53 to 2027-05-27 02:13, which counts through 2027-08-25, but is enough only through 2027-07-05

      """)
  })
}

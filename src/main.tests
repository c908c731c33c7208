// These tests run the real main on a simulated machine.
import time
import server/scenarios { CommandResult, run_command, write_file }
import ./samples { rules_file }

const logbook_file: [u8] = embed "../example/logbook.csv"
const darkness_file: [u8] = embed "../example/darkness.csv"
const trip_file: [u8] = embed "../example/trip.csv"

fn with_example(scene: fn()) {
  scenarios.run(
    main,
    autostart: false,
    files: [
      ("me/rules.json", rules_file),
      ("me/logbook.csv", logbook_file),
      ("me/darkness.csv", darkness_file),
      ("trip.csv", trip_file),
    ],
    scene,
  )
}

// A need, as it's written in rules.json.
fn need(
  count: Int,
  activity: Str,
  within: Str,
  at_night: Bool = false,
  on: [Text] = ["wheels"],
) -> Text {
  "\{\"count\": {count}, \"of\": [\"{activity}\"], \"on\": {quoted(on)}, "
    + "\"at_night\": {at_night}, \"within\": \"{within}\"}"
}

// A rule, as it's written in rules.json. It's met by all the needs of any of `ways`.
fn rule(name: Str, source: Str, aircraft: [Text], when: [Text], ways: List<List<Text>>) -> Text {
  any_of = ways.map(needs => "\{\"all_of\": [{needs.join(", ")}]}").join(", ")
  "\{\"name\": \"{name}\", \"source\": \"{source}\", \"aircraft\": {quoted(aircraft)}, "
    + "\"when\": {quoted(when)}, \"any_of\": [{any_of}]}"
}

fn quoted(words: [Text]) -> Text { "[{words.map(word => "\"{word}\"").join(", ")}]" }

fn night_landings_rule(within: Str) -> Text {
  kinds: List<Text> = ["wheels", "skis"]
  landings = need(3, "landing", within, at_night: true, on: kinds)
  rule("Night landings", "FAA", kinds, ["passengers", "night"], [[landings]])
}

fn night_takeoffs_and_landings_rule() -> Text {
  needs = ["takeoff", "landing"].map(activity => need(3, activity, "90 days", at_night: true))
  rule("Night landings", "FAA", ["wheels"], ["passengers", "night"], [needs])
}

fn float_landings_rule(name: Str, source: Str, count: Int, within: Str) -> Text {
  rule(name, source, ["floats"], ["passengers"], [[need(count, "landing", within, on: ["floats"])]])
}

fn write_rules(rules: List<Text>) {
  write_file(
    "me/rules.json",
    `{"aircraft": ["wheels", "floats", "skis", "simulator"], `
      + `"activities": ["takeoff", "landing", "approach", "hold", "check"], `
      + "\"rules\": [{rules.join(", ")}]}",
  )
}

fn write_logbook(rows: List<Text>) {
  write_file("me/logbook.csv", "date,time,place,aircraft,activity,count\n{rows.join("\n")}")
}

// `when_and_where` is a row's date, time and place.
fn takeoff_and_landing_rows(when_and_where: Str, count: Int) -> List<Text> {
  ["takeoff", "landing"].map(activity => "{when_and_where},wheels,{activity},{count}")
}

fn write_trip(rows: List<Text>) {
  write_file(
    "trip.csv",
    "aircraft,from,departs,to,arrives,passengers,instruments\n{rows.join("\n")}",
  )
}

fn write_darkness(rows: List<Text>) {
  write_file("me/darkness.csv", "place,date,begins,ends\n{rows.join("\n")}")
}

// It never gets dark at `place` from `first` through `last`.
fn light_rows(place: Str, first: Str, last: Str) -> List<Text> {
  samples.dates(first, last).days().map(day => "{place},{day},,")
}

// Leaves her with the example's darkness, less the rows that start with `prefix`.
fn drop_darkness_rows(prefix: Str) {
  rows = darkness_file.utf8_lossy().lines().filter(row => not row.starts_with(prefix))
  write_file("me/darkness.csv", rows.join("\n"))
}

// Camp's nights on either side of the summer have 25 minutes on each side of midnight.
fn write_camp_darkness() {
  nights: List<Text> = [
    "Camp,2027-02-24,2027-02-24 19:00,2027-02-25 05:00",
    "Camp,2027-05-25,2027-05-25 23:35,2027-05-26 00:25",
    "Camp,2027-07-18,2027-07-18 23:35,2027-07-19 00:25",
  ]
  write_darkness(nights + light_rows("Camp", "2027-05-26", "2027-07-17"))
}

// She has one rule, and the landings that meet it last through 3 July.
fn write_pilot_current_at_night() {
  landings = need(3, "landing", "90 days", at_night: true)
  write_rules([rule("Night", "insurer", ["wheels"], ["night"], [[landings]])])
  write_logbook(["2027-04-04,23:40,Bettles,wheels,landing,3"])
}

// She has one rule, and the landings that meet it last through 28 June.
fn write_pilot_current_on_floats() {
  write_rules([float_landings_rule("Water landings", "insurer", 5, "45 days")])
  write_logbook(["2027-05-14,,,floats,landing,5"])
}

// The same landings meet both of her rules, through 31 May.
fn write_pilot_with_two_float_rules() {
  write_rules([
    float_landings_rule("Seaplane landings", "FAA", 3, "30 days"),
    float_landings_rule("Water landings", "insurer", 5, "30 days"),
  ])
  write_logbook(["2027-05-01,,Bettles,floats,landing,5"])
}

fn refusal(message: Str) -> CommandResult {
  CommandResult { exit_code: 2, stderr: "currency: {message}\n" }
}

test "the calendar shows each privilege's last day" with scenarios {
  with_example(() => {
    expect run_command("me calendar --today 2027-06-29") == CommandResult {
      stdout: """
        Privilege                        On 2027-06-29               Held back by
        wheels                           current through 2027-09-30  Flight review (FAA)
        wheels with passengers           current through 2027-08-06  Landplane landings (FAA)
        wheels with passengers at night  current through 2027-07-03  Landplane night landings (FAA)
        wheels on instruments            LAPSED after 2027-05-31     Instrument experience (FAA)
        floats                           current through 2027-09-30  Flight review (FAA)
        floats with passengers           LAPSED after 2027-06-28     Water landings (insurer)
        floats with passengers at night  NEVER HELD                  Seaplane night landings (FAA), Water landings (insurer)
        floats on instruments            LAPSED after 2027-05-31     Instrument experience (FAA)
        skis                             current through 2027-09-30  Flight review (FAA)
        skis with passengers             current through 2027-08-06  Landplane landings (FAA)
        skis with passengers at night    current through 2027-07-03  Landplane night landings (FAA)
        skis on instruments              LAPSED after 2027-05-31     Instrument experience (FAA)

        Not counted as night: 1 entry with a time but no darkness table (latest: 2027-04-21 Wild Lake).

        """,
    }
  })
}

test "the calendar says when entries are dated after today" with scenarios {
  with_example(() => {
    expect run_command("me calendar --today 2027-04-20").stdout
      .ends_with("\n\nNot counted: 5 entries dated after today.\n")
  })
}

test "practice comes most urgent first, with the last nights that are dark enough" with scenarios {
  with_example(() => {
    expect run_command("me practice --today 2027-05-15 --through 2027-08-20 --at Bettles").stdout
      .contains("""
        Water landings (insurer): current through 2027-06-28
          To meet it on 2027-08-20:
            5 x landing on floats: from 2027-07-06 through 2027-08-20
            It may lapse in between, since what's flown by 2027-06-28 would be too old.

        Landplane night landings (FAA): current through 2027-07-03
          To meet it on 2027-08-20:
            3 x takeoff at night on wheels or skis: from 2027-05-22 through 2027-07-03
            3 x landing at night on wheels or skis: from 2027-05-22 through 2027-07-03
              Last nights with enough darkness at Bettles:
                2027-05-24 01:36 to 2027-05-24 02:29, which counts through 2027-08-22
                2027-05-25 01:41 to 2027-05-25 02:24, which counts through 2027-08-23
                2027-05-26 01:47 to 2027-05-26 02:19, which counts through 2027-08-24

        Landplane landings (FAA): current through 2027-08-06
        """)
  })
}

test "a check that ends the rule in June doesn't make August's landings due then" with scenarios {
  with_example(() => {
    needs: List<Text> = [
      need(1, "check", "6 calendar months"),
      need(3, "landing", "90 days", at_night: true),
    ]
    write_rules([rule("Night", "insurer", ["wheels"], ["night"], [needs])])
    write_logbook(["2026-12-10,,,wheels,check,1", "2027-05-10,02:00,Bettles,wheels,landing,3"])
    expect run_command("me practice --today 2027-06-10 --through 2027-09-01 --at Bettles")
      == CommandResult {
        stdout: """
          Night (insurer): current through 2027-06-30
            To meet it on 2027-09-01:
              1 x check on wheels: from 2027-06-10 through 2027-06-30
              3 x landing at night on wheels: from 2027-06-10 through 2027-08-08
                Last nights with enough darkness at Bettles:
                  2027-08-06 00:24 to 2027-08-06 04:01, which counts through 2027-11-04
                  2027-08-07 00:20 to 2027-08-07 04:05, which counts through 2027-11-05
                  2027-08-08 00:16 to 2027-08-08 04:09, which counts through 2027-11-06

          """,
      }
  })
}

test "a lapse is warned of only for tasks that can't be flown by their own days" with scenarios {
  with_example(() => {
    ways: List<List<Text>> = [
      [need(1, "check", "6 calendar months")],
      [need(6, "approach", "6 calendar months"), need(1, "hold", "60 days")],
      [
        need(2, "landing", "30 days"),
        need(1, "hold", "45 days"),
        need(5, "approach", "6 calendar months"),
      ],
    ]
    write_rules([rule("Instruments", "insurer", ["wheels"], ["instruments"], ways)])
    write_logbook([
      "2026-12-10,,,wheels,check,1",
      "2027-05-21,,,wheels,approach,4",
      "2027-05-21,,,wheels,hold,1",
      "2027-06-10,,,wheels,landing,2",
    ])
    expect run_command("me practice --today 2027-06-10 --through 2027-09-15") == CommandResult {
      stdout: """
        Instruments (insurer): current through 2027-06-30
          To meet it on 2027-09-15:
            1 x check on wheels: from 2027-06-10 through 2027-06-30
          or else:
            2 x approach on wheels: from 2027-06-10 through 2027-06-30
            1 x hold on wheels: from 2027-07-17 through 2027-07-20
          or else:
            2 x landing on wheels: from 2027-08-16 through 2027-09-15
            1 x hold on wheels: from 2027-08-01 through 2027-09-15
            1 x approach on wheels: from 2027-06-10 through 2027-06-30
            It may lapse in between, since what's flown by 2027-07-05 would be too old.

        """,
    }
  })
}

test "a night isn't offered if its last landing would come as the darkness ends" with scenarios {
  with_example(() => {
    // On 30 June it's dark from 01:40 to 02:10, and a landing at 02:10 isn't a night landing.
    expect run_command("me practice --today 2027-05-15 --through 2027-06-30 --at Fairbanks").stdout
      .starts_with("""
        Seaplane night landings (FAA): NEVER HELD
          To meet it on 2027-06-30:
            3 x takeoff at night on floats: from 2027-05-15 through 2027-06-30
            3 x landing at night on floats: from 2027-05-15 through 2027-06-30
              Last nights with enough darkness at Fairbanks:
                2027-06-10 01:31 to 2027-06-10 02:10, which counts through 2027-09-08
                2027-06-11 01:33 to 2027-06-11 02:08, which counts through 2027-09-09
                2027-06-12 01:36 to 2027-06-12 02:07, which counts through 2027-09-10
        """)
  })
}

test "in midsummer, practice says when the darkness returns" with scenarios {
  with_example(() => {
    expect run_command("me practice --today 2027-06-15 --through 2027-06-15 --circuit 12")
      == CommandResult {
        stdout: """
          Seaplane night landings (FAA): NEVER HELD
            To meet it on 2027-06-15:
              3 x takeoff at night on floats: on 2027-06-15
              3 x landing at night on floats: on 2027-06-15
                Bettles has no night with enough darkness in that time.
                  The next with room for 3 is 2027-07-18 01:54 to 2027-07-18 02:32.
                Fairbanks has no night with enough darkness in that time.
                  The next with room for 3 is 2027-07-02 01:37 to 2027-07-02 02:14.

          Instrument experience (FAA): LAPSED after 2027-05-31
            To meet it on 2027-06-15:
              2 x approach on wheels, floats, skis or simulator: on 2027-06-15
            or else:
              1 x instrument check on wheels, floats, skis or simulator: on 2027-06-15

          """,
      }
  })
}

test "practice says when the darkness may return sooner than its table shows" with scenarios {
  with_example(() => {
    drop_darkness_rows("Bettles,2027-07")
    expect run_command("me practice --today 2027-06-15 --at Bettles").stdout.contains(
      "        The next with room for 3 is 2027-08-02 00:42 to 2027-08-02 03:44.\n"
        + "        There may be one sooner, on a date that's missing from its table.\n"
    )
  })
}

test "practice says when the tables run out" with scenarios {
  with_example(() => {
    expect run_command("me practice --today 2027-09-01").stdout.contains("missing from its table")
    write_darkness([])
    expect run_command("me practice --today 2027-09-01").stdout.contains("no darkness tables")
  })
}

test "practice says when none is needed" with scenarios {
  with_example(() => {
    write_file(
      "me/rules.json",
      rules_file.replace(`"count": 3`, `"count": 1`).replace(`"at_night": true,`, ""),
    )
    expect run_command("me practice --today 2027-05-15 --through 2027-05-31")
      == CommandResult { stdout: "No practice is needed.\n" }
  })
}

test "practice refuses a date that's past, and a place with no table" with scenarios {
  with_example(() => {
    expect run_command("me practice --today 2027-05-15 --through 2027-05-14")
      == refusal("--through can't be before today, 2027-05-15")
    expect run_command("me practice --at Nome")
      == refusal("--at: there's no darkness table for Nome")
  })
}

test "a trip that isn't covered exits with 1, and lists the practice for it" with scenarios {
  with_example(() => {
    expect run_command("me trip trip.csv --today 2027-05-15 --at Bettles --at Bettles")
      == CommandResult {
        exit_code: 1,
        stdout: """
          Leg 1: Fairbanks 2027-08-05 14:00 to Bettles 2027-08-05 15:30
            wheels with passengers: covered
          Leg 2: Bettles 2027-08-05 22:30 to Fairbanks 2027-08-06 00:10
            wheels with passengers at night: NOT COVERED
            Landplane night landings (FAA): current through 2027-07-03

          The trip is NOT COVERED. It needs this practice:

          Landplane night landings (FAA): current through 2027-07-03
            To meet it on 2027-08-06:
              3 x takeoff at night on wheels or skis: from 2027-05-15 until 2027-08-05 22:30
              3 x landing at night on wheels or skis: from 2027-05-15 until 2027-08-05 22:30
                Last nights with enough darkness at Bettles:
                  2027-08-03 00:37 to 2027-08-03 03:48, which counts through 2027-11-01
                  2027-08-04 00:33 to 2027-08-04 03:52, which counts through 2027-11-02
                  2027-08-05 00:29 to 2027-08-05 03:57, which counts through 2027-11-03

          """,
      }
  })
}

test "a covered trip exits with 0, and says where it lacks a darkness table" with scenarios {
  with_example(() => {
    write_trip(["skis,Bettles,2027-05-20 09:00,Wild Lake,2027-05-20 09:40,yes,yes"])
    expect run_command("me trip trip.csv --today 2027-05-15") == CommandResult {
      stdout: """
        Leg 1: Bettles 2027-05-20 09:00 to Wild Lake 2027-05-20 09:40
          skis with passengers at night on instruments: covered
          It's judged as night, since a darkness table lacks its date or the day before.

        The trip is covered.

        """,
    }

    expect run_command("me trip trip.csv --today 2027-05-21")
      == refusal("trip.csv: leg 1 departs before today, or before a flight logged today")
  })
}

test "ditto marks in a trip's remarks can't hide a leg that isn't covered" with scenarios {
  with_example(() => {
    write_file(
      "trip.csv",
      "aircraft,from,departs,to,arrives,passengers,instruments,remarks\n"
        + "wheels,Bettles,2027-08-05 10:00,Fairbanks,2027-08-05 11:30,yes,no,Smith party\n"
        + "wheels,Fairbanks,2027-08-05 14:00,Bettles,2027-08-05 15:30,yes,no,\"\n"
        + "wheels,Bettles,2027-08-05 22:30,Fairbanks,2027-08-06 00:10,yes,no,\"\n",
    )
    expect run_command("me trip trip.csv --today 2027-05-15") == runs_on("trip.csv", 3)
  })
}

fn runs_on(file: Str, line: Int) -> CommandResult {
  refusal("{file}: a quoted cell runs past the end of its line, on line {line}")
}

test "ditto marks in several columns can't hide a leg either" with scenarios {
  with_example(() => {
    write_file(
      "trip.csv",
      "aircraft,from,departs,to,arrives,passengers,instruments,client,tail,remarks\n"
        + "wheels,Fairbanks,2027-08-05 09:00,Bettles,2027-08-05 10:30,yes,no,Smith,N123,fishing\n"
        + "wheels,Bettles,2027-08-05 14:00,Bettles,2027-08-05 15:30,yes,no,\",\",\"\n"
        + "wheels,Bettles,2027-08-05 22:30,Fairbanks,2027-08-06 00:10,yes,no,Jones,\",home\n",
    )
    expect run_command("me trip trip.csv --today 2027-05-15") == runs_on("trip.csv", 3)
  })
}

test "even an honest remark of two lines is refused" with scenarios {
  with_example(() => {
    write_file(
      "me/logbook.csv",
      "date,time,place,aircraft,activity,count,remarks\n"
        + "2027-05-13,,Fairbanks,floats,landing,2,\"moose, on the bank\"\n"
        + "2027-05-14,,Fairbanks,floats,landing,3,\"ice is out\nat last\"\n",
    )
    expect run_command("me calendar --today 2027-05-15") == runs_on("me/logbook.csv", 3)
  })
}

test "a trip that's empty, or that no rule governs, is refused" with scenarios {
  with_example(() => {
    write_trip([])
    expect run_command("me trip trip.csv") == refusal("trip.csv: the trip has no legs")
    write_trip(["simulator,Bettles,2027-05-20 09:00,Bettles,2027-05-20 09:40,no,yes"])
    expect run_command("me trip trip.csv --today 2027-05-15")
      == refusal("trip.csv: no rule governs the aircraft of leg 1")
  })
}

test "no practice is offered that would expire during a long trip" with scenarios {
  with_example(() => {
    write_trip([
      "floats,Bettles,2027-07-01 09:00,Bettles,2027-07-01 10:00,yes,no",
      "floats,Bettles,2027-08-20 09:00,Bettles,2027-08-20 10:00,yes,no",
    ])
    expect run_command("me trip trip.csv --today 2027-05-15").stdout.contains(
      "5 x landing on floats: there's no time before 2027-07-01 09:00 at which it would count"
    )
  })
}

test "a trip's warning names the rule's last day, even if the task's need lasts longer"
    with scenarios {
  with_example(() => {
    needs: List<Text> = [need(1, "check", "6 calendar months"), need(1, "hold", "60 days")]
    write_rules([rule("Instruments", "insurer", ["wheels"], ["instruments"], [needs])])
    write_logbook(["2026-12-10,,,wheels,check,1", "2027-05-21,,,wheels,hold,1"])
    write_trip(["wheels,Bettles,2027-09-15 09:00,Bettles,2027-09-15 10:00,no,yes"])
    expect run_command("me trip trip.csv --today 2027-06-10").stdout.ends_with(
      "    1 x hold on wheels: from 2027-07-17 until 2027-09-15 09:00\n"
        + "    It may lapse in between, since what's flown by 2027-06-30 would be too old.\n"
    )
  })
}

// The season's last night at Bettles is from 01:47 to 02:19 on 26 May, in the row for 25 May.
fn summer_practice(when: Str) -> CommandResult {
  run_command("me practice {when} --through 2027-08-20 --at Bettles")
}

fn landings_with(nights: Str) -> CommandResult {
  CommandResult {
    stdout: "Night (insurer): current through 2027-07-03\n  To meet it on 2027-08-20:\n"
      + "    3 x landing at night on wheels: from 2027-05-26 through 2027-07-03\n{nights}",
  }
}

fn last_night_from(begins: Str) -> Text {
  "      Last nights with enough darkness at Bettles:\n"
    + "        2027-05-26 {begins} to 2027-05-26 02:19, which counts through 2027-08-24\n"
}

const no_night: Text = "      Bettles has no night with enough darkness in that time.\n"
  + "        The next with room for 3 is 2027-07-18 01:54 to 2027-07-18 02:32.\n"

test "this morning's darkness is offered for as long as what's left has room" with scenarios {
  with_example(() => {
    write_pilot_current_at_night()
    expect summer_practice("--today 2027-05-26 --now 00:30")
      == landings_with(last_night_from("01:47"))
    expect summer_practice("--today 2027-05-26 --now 01:48")
      == landings_with(last_night_from("01:48"))
    expect summer_practice("--today 2027-05-26 --now 01:49") == landings_with(no_night)
  })
}

test "the time is the machine's, or noon if only the date is given" with scenarios {
  with_example(() => {
    write_pilot_current_at_night()
    scenarios.move_clock(
      (time.parse("2027-05-26T01:48:40Z") else panic("a bad time")) - Clock.now()
    )
    expect summer_practice("") == landings_with(last_night_from("01:48"))
    expect summer_practice("--now 00:30") == landings_with(last_night_from("01:47"))
    expect summer_practice("--today 2027-05-26") == landings_with(no_night)

    write_darkness(["Bettles,2027-05-26,2027-05-26 00:00,2027-05-26 24:00"])
    expect summer_practice("--today 2027-05-26").stdout
      .contains("2027-05-26 12:00 to 2027-05-27 00:00")
  })
}

test "before noon, she's warned if yesterday's row is missing" with scenarios {
  with_example(() => {
    write_pilot_current_at_night()
    drop_darkness_rows("Bettles,2027-05-25")
    for now in ["00:00", "00:30", "11:59"] {
      expect summer_practice("--today 2027-05-26 --now {now}")
        == landings_with("{no_night}        Some of those dates are missing from its table.\n")
    }

    for now in ["12:00", "23:59"] {
      expect summer_practice("--today 2027-05-26 --now {now}") == landings_with(no_night)
    }
  })
}

test "a trip's practice is offered what's left of this morning's darkness" with scenarios {
  with_example(() => {
    write_pilot_current_at_night()
    write_trip(["wheels,Bettles,2027-07-17 02:00,Bettles,2027-07-17 02:20,yes,no"])
    expect run_command("me trip trip.csv --today 2027-05-26 --now 01:48 --at Bettles")
      == CommandResult {
        exit_code: 1,
        stdout: """
          Leg 1: Bettles 2027-07-17 02:00 to Bettles 2027-07-17 02:20
            wheels with passengers at night: NOT COVERED
            Night (insurer): current through 2027-07-03

          The trip is NOT COVERED. It needs this practice:

          Night (insurer): current through 2027-07-03
            To meet it on 2027-07-17:
              3 x landing at night on wheels: from 2027-05-26 until 2027-07-17 02:00
          {last_night_from("01:48")}
          """,
      }
  })
}

test "--now is refused unless it's from 00:00 through 23:59" with scenarios {
  with_example(() => {
    for now in [
      "24:00", "12:60", "1:30", "01:3", "0130", "01:30:00", "+1:30", " 1:30", "01.30", "noon", "",
    ] {
      expect run_command("me practice --today 2027-05-26 --now '{now}'")
        == refusal("--now must be a time from 00:00 through 23:59 (see --help)")
    }
  })
}

test "the time doesn't change which entries count, or a trip's verdict" with scenarios {
  with_example(() => {
    write_pilot_current_at_night()
    write_logbook(["2027-05-26,01:50,Bettles,wheels,landing,3"])
    write_trip(["wheels,Bettles,2027-05-26 02:00,Bettles,2027-05-26 02:10,yes,no"])
    for command in ["calendar", "trip trip.csv"] {
      at_noon = run_command("me {command} --today 2027-05-26")
      expect at_noon.exit_code == 0
      for now in ["00:00", "23:59"] {
        expect run_command("me {command} --today 2027-05-26 --now {now}") == at_noon
      }
    }
  })
}

fn lacks_column(file: Str, column: Str) -> CommandResult {
  refusal("{file}: {column}: there's no column with this name in the header, on line 1")
}

test "a file whose only line is a row isn't read as empty" with scenarios {
  with_example(() => {
    write_file("me/darkness.csv", "Bettles,2027-05-25,2027-05-26 01:47,2027-05-26 02:19\n")
    expect run_command("me calendar --today 2027-05-26") == lacks_column("me/darkness.csv", "place")
    write_file("me/logbook.csv", "2027-05-08,,Fairbanks,wheels,flight review,1\n")
    expect run_command("me calendar --today 2027-05-26") == lacks_column("me/logbook.csv", "date")
  })
}

test "a trip with no header is told of a column, though its cells repeat" with scenarios {
  with_example(() => {
    write_file("trip.csv", "wheels,Bettles,2027-07-17 02:00,Bettles,2027-07-17 02:20,no,no\n")
    expect run_command("me trip trip.csv --today 2027-05-26")
      == lacks_column("trip.csv", "aircraft")
  })
}

test "blank rows above a header are skipped" with scenarios {
  with_example(() => {
    write_pilot_current_on_floats()
    write_file(
      "me/logbook.csv",
      ",,,,,\ndate,time,place,aircraft,activity,count\n2027-05-14,,Fairbanks,floats,landing,5\n",
    )
    write_file("me/darkness.csv", ",,,\n\n,,,\nplace,date,begins,ends\n")
    expect run_command("me practice --today 2027-05-15") == CommandResult {
      stdout: """
        Water landings (insurer): current through 2027-06-28
          To meet it on 2027-06-29:
            5 x landing on floats: from 2027-05-15 through 2027-06-28

        """,
    }
  })
}

test "a file that's missing or wrong is named" with scenarios {
  with_example(() => {
    expect run_command("you calendar") == refusal("you/rules.json: no such file or folder")
    write_darkness([",2027-05-20,,"])
    expect run_command("me calendar")
      == refusal("me/darkness.csv: place: can't be blank, on line 2")
  })
}

test "a plan chains the last night of spring to one in August" with scenarios {
  with_example(() => {
    drop_darkness_rows("Fairbanks")
    command = "me plan --through 2027-09-30 --today 2027-05-15 "
      + "--at Bettles --for wheels,passengers,night --for floats,passengers"
    expect run_command(command) == CommandResult {
      stdout: """
        Plan from 2027-05-15 through 2027-09-30
        2027-05-26 01:47 at Bettles: 3 x takeoff on wheels
        2027-05-26 01:47 at Bettles: 3 x landing on wheels
        2027-06-28: 5 x landing on floats
        2027-08-12: 3 x takeoff on floats
        2027-08-12: 5 x landing on floats
        2027-08-24 23:05 at Bettles: 3 x takeoff on wheels
        2027-08-24 23:05 at Bettles: 3 x landing on wheels
        2027-09-26: 5 x landing on floats
        No gaps.
        The first date missing from the table for Bettles is 2027-09-01.

        """,
    }
  })
}

test "being away leaves gaps, which come by rule and exit with 1" with scenarios {
  with_example(() => {
    drop_darkness_rows("Fairbanks")
    command = "me plan --through 2027-08-20 --today 2027-05-15 "
      + "--for wheels,passengers,night,instruments --away 2027-05-15..2027-06-01"
    expect run_command(command) == CommandResult {
      exit_code: 1,
      stdout: """
        Plan from 2027-05-15 through 2027-08-20
        2027-06-02: 6 x approach on wheels
        2027-07-18 01:54 at Bettles: 3 x takeoff on wheels
        2027-07-18 01:54 at Bettles: 3 x landing on wheels
        GAP from 2027-07-04 through 2027-07-17: Landplane night landings (FAA)
        GAP from 2027-06-01 through 2027-06-01: Instrument experience (FAA)

        """,
    }
  })
}

test "two rules share a line, which comes before she leaves" with scenarios {
  with_example(() => {
    write_pilot_with_two_float_rules()
    command = "me plan --through 2027-07-10 --today 2027-05-15 "
      + "--away 2027-05-30..2027-05-31 --away 2027-07-01..2027-07-01"
    expect run_command(command) == CommandResult {
      stdout: """
        Plan from 2027-05-15 through 2027-07-10
        2027-05-29: 5 x landing on floats
        2027-06-28: 5 x landing on floats
        No gaps.

        """,
    }
  })
}

test "a short night gets just what's missing" with scenarios {
  with_example(() => {
    write_rules([night_landings_rule("90 days")])
    write_logbook([
      "2027-03-01,22:00,Bettles,skis,landing,1", "2027-04-20,01:00,Bettles,skis,landing,2",
    ])
    rows: List<Text> = [
      "Bettles,2027-03-01,2027-03-01 19:30,2027-03-02 07:00",
      "Bettles,2027-04-19,2027-04-19 23:30,2027-04-20 04:30",
      "Bettles,2027-05-26,2027-05-27 01:53,2027-05-27 02:13",
    ]
    write_darkness(rows + light_rows("Bettles", "2027-05-27", "2027-06-02"))
    expect run_command("me plan --through 2027-06-02 --today 2027-05-26") == CommandResult {
      stdout: """
        Plan from 2027-05-26 through 2027-06-02
        2027-05-27 01:53 at Bettles: 1 x landing on wheels
        No gaps.

        """,
    }
  })
}

test "a night line may start now or at midnight, at the first place named" with scenarios {
  with_example(() => {
    write_rules([night_landings_rule("1 days")])
    write_logbook([])
    rows: List<Text> = [
      "Bettles,2027-05-19,2027-05-19 23:20,2027-05-20 00:55",
      "Bettles,2027-05-20,2027-05-20 23:30,2027-05-21 00:45",
      "Coldfoot,2027-05-19,2027-05-19 23:20,2027-05-20 00:55",
      "Coldfoot,2027-05-20,2027-05-20 23:30,2027-05-21 00:45",
    ]
    write_darkness(rows + light_rows("Coldfoot", "2027-05-21", "2027-06-02"))
    command = "me plan --through 2027-06-02 --today 2027-05-20 "
      + "--now 00:10 --for skis,night,passengers --at Coldfoot --at Bettles"
    expect run_command(command) == CommandResult {
      exit_code: 1,
      stdout: """
        Plan from 2027-05-20 through 2027-06-02
        2027-05-20 00:10 at Coldfoot: 3 x landing on skis
        2027-05-21 00:00 at Coldfoot: 3 x landing on skis
        GAP from 2027-05-23 through 2027-06-02: Night landings (FAA)
        The first date missing from the table for Bettles is 2027-05-21.

        """,
    }
  })
}

test "with no darkness tables, a plan uses the way that needs none" with scenarios {
  with_example(() => {
    ways: List<List<Text>> = [
      [need(2, "approach", "90 days"), need(3, "landing", "90 days", at_night: true)],
      [need(1, "check", "1 calendar months", on: ["simulator", "wheels"])],
    ]
    write_rules([rule("Night proficiency", "insurer", ["wheels"], ["night"], ways)])
    write_logbook([])
    write_darkness([])
    expect run_command("me plan --through 2027-08-01 --today 2027-05-15") == CommandResult {
      stdout: """
        Plan from 2027-05-15 through 2027-08-01
        2027-05-15: 1 x check on simulator
        2027-06-30: 1 x check on simulator
        2027-07-31: 1 x check on simulator
        No gaps.
        There are no darkness tables.

        """,
    }
  })
}

test "a plan may need no flying" with scenarios {
  with_example(() => {
    write_pilot_with_two_float_rules()
    expect run_command("me plan --through 2027-05-31 --today 2027-05-15") == CommandResult {
      stdout: """
        Plan from 2027-05-15 through 2027-05-31
        No flying is planned.
        No gaps.

        """,
    }
  })
}

test "a plan is refused for a kind with no rules, or a date out of range" with scenarios {
  with_example(() => {
    write_pilot_with_two_float_rules()
    expect run_command("me plan --through 2027-07-10 --today 2027-05-15 --for simulator,passengers")
      == refusal("no rule governs the aircraft simulator")
    expect run_command("me plan --through 2027-05-14 --today 2027-05-15")
      == refusal("a plan can't end before today")
    expect run_command("me plan --through 2030-02-09 --today 2027-05-15")
      == refusal("a plan can't end over 1,000 days after today")
  })
}

test "a plan's option that's missing or malformed is named" with scenarios {
  with_example(() => {
    for (options, named) in [
      ("--for floats", "--through"),
      ("--through 2027-07-10 --for floats,cargo", "--for"),
      ("--through 2027-07-10 --for floats,", "--for"),
      ("--through 2027-07-10 --away 2027-06-20", "--away"),
      ("--through 2027-07-10 --away 2027-06-20..2027-06-19", "--away"),
      ("--through 2027-07-10 --at Nowhere", "--at"),
    ] {
      reply = run_command("me plan --today 2027-05-15 {options}")
      expect reply.exit_code == 2 and reply.stdout == "" and reply.stderr.lines()[0].contains(named)
    }
  })
}

test "spare days date each line earlier, and may mean more outings" with scenarios {
  with_example(() => {
    write_pilot_current_on_floats()
    command = "me plan --today 2027-05-15 --through 2027-09-26"
    expect run_command("{command} --spare 5") == CommandResult {
      stdout: """
        Plan from 2027-05-15 through 2027-09-26
        2027-06-23: 5 x landing on floats
        2027-08-02: 5 x landing on floats
        2027-09-11: 5 x landing on floats
        No gaps.

        """,
    }

    expect run_command("{command} --spare 0") == CommandResult {
      stdout: """
        Plan from 2027-05-15 through 2027-09-26
        2027-06-28: 5 x landing on floats
        2027-08-12: 5 x landing on floats
        No gaps.

        """,
    }

    expect run_command(command) == run_command("{command} --spare 0")
  })
}

test "thirty spare days may stay within a calendar month" with scenarios {
  with_example(() => {
    approaches = need(6, "approach", "6 calendar months")
    write_rules([rule("Approaches", "insurer", ["wheels"], ["instruments"], [[approaches]])])
    write_logbook(["2027-01-14,,,wheels,approach,6"])
    expect run_command("me plan --today 2027-05-15 --through 2028-02-01 --spare 30")
      == CommandResult {
        stdout: """
          Plan from 2027-05-15 through 2028-02-01
          2027-07-01: 6 x approach on wheels
          2028-01-01: 6 x approach on wheels
          No gaps.

          """,
      }
  })
}

test "a night line takes the last start on its earlier date" with scenarios {
  with_example(() => {
    drop_darkness_rows("Fairbanks")
    command = "me plan --today 2027-05-15 --through 2027-08-31 --spare 3 "
      + "--for wheels,passengers,night --at Bettles"
    expect run_command(command) == CommandResult {
      stdout: """
        Plan from 2027-05-15 through 2027-08-31
        2027-05-23 01:30 at Bettles: 3 x takeoff on wheels
        2027-05-23 01:30 at Bettles: 3 x landing on wheels
        2027-08-18 23:29 at Bettles: 3 x takeoff on wheels
        2027-08-18 23:29 at Bettles: 3 x landing on wheels
        No gaps.

        """,
    }
  })
}

test "a line doesn't move to a date that's too old for its failing day" with scenarios {
  with_example(() => {
    on_floats = need(1, "landing", "9 days", on: ["floats"])
    write_rules([
      rule("Ten days", "insurer", ["wheels"], [], [[need(1, "landing", "10 days")]]),
      rule("Nine days", "insurer", ["floats"], [], [[on_floats]]),
    ])
    write_logbook(["2027-05-15,,,wheels,landing,1", "2027-05-15,,,floats,landing,1"])
    expect run_command("me plan --today 2027-05-15 --through 2027-05-26 --spare 9")
      == CommandResult {
        stdout: """
          Plan from 2027-05-15 through 2027-05-26
          2027-05-16: 1 x landing on wheels
          2027-05-24: 1 x landing on floats
          No gaps.

          """,
      }
  })
}

test "the last night of spring is still used, once the line that moved from it is too old"
    with scenarios {
  with_example(() => {
    drop_darkness_rows("Fairbanks")
    write_rules([night_landings_rule("45 days")])
    write_logbook(["2027-04-21,00:30,Bettles,wheels,landing,3"])
    expect run_command("me plan --today 2027-05-15 --through 2027-07-12 --spare 3")
      == CommandResult {
        exit_code: 1,
        stdout: """
          Plan from 2027-05-15 through 2027-07-12
          2027-05-23 01:30 at Bettles: 3 x landing on wheels
          2027-05-26 01:47 at Bettles: 3 x landing on wheels
          GAP from 2027-07-11 through 2027-07-12: Night landings (FAA)

          """,
      }
  })
}

test "spare days put no line in the past or on a day away" with scenarios {
  with_example(() => {
    write_pilot_current_on_floats()
    for (options, expected) in [
      ("--today 2027-06-23", "2027-06-23"),
      ("--today 2027-06-24", "2027-06-24"),
      ("--today 2027-05-15 --away 2027-06-23..2027-06-23", "2027-06-24"),
      ("--today 2027-05-15 --away 2027-06-23..2027-06-27", "2027-06-28"),
      ("--today 2027-05-15 --away 2027-06-24..2027-06-27", "2027-06-23"),
      ("--today 2027-05-15 --away 2027-06-26..2027-06-30", "2027-06-20"),
    ] {
      reply = run_command("me plan --through 2027-07-10 --spare 5 {options}")
      expect reply.exit_code == 0
      expect reply.stdout.lines()[1..].join("\n") == "{expected}: 5 x landing on floats\nNo gaps."
    }
  })
}

test "spare days that aren't a whole number from 0 through 30 are refused" with scenarios {
  with_example(() => {
    for days in ["31", "-1", "1.5", "5d", "five", "99999999999999999999", "''", ""] {
      reply = run_command("me plan --today 2027-05-15 --through 2027-09-26 --spare {days}")
      expect reply.exit_code == 2 and reply.stdout == ""
      expect reply.stderr.lines()[0].contains("--spare")
    }
  })
}

test "on short nights, a line that moves may leave a gap, which is shown" with scenarios {
  with_example(() => {
    landings = need(2, "landing", "30 days", at_night: true)
    write_rules([rule("Night landings", "FAA", ["wheels"], ["night"], [[landings]])])
    write_logbook([
      "2027-04-10,01:00,Nome,wheels,landing,1", "2027-05-05,01:00,Nome,wheels,landing,1",
    ])

    // Each night has room for one circuit. Once moved, the first line lapses with the logged one.
    rows = ["04-10", "05-05", "05-10", "05-30"].map(
      day => "Nome,2027-{day},2027-{day} 01:00,2027-{day} 01:11"
    )
    write_darkness(rows)
    command = "me plan --today 2027-05-05 --now 00:00 --through 2027-06-09"
    expect run_command(command).exit_code == 0
    expect run_command("{command} --spare 5") == CommandResult {
      exit_code: 1,
      stdout: """
        Plan from 2027-05-05 through 2027-06-09
        2027-05-05 01:00 at Nome: 1 x landing on wheels
        GAP from 2027-06-05 through 2027-06-09: Night landings (FAA)
        The first date missing from the table for Nome is 2027-05-04.

        """,
    }
  })
}

test "the next night may span the midnight at which a task is due" with scenarios {
  with_example(() => {
    write_rules([night_takeoffs_and_landings_rule()])
    write_camp_darkness()
    write_logbook(takeoff_and_landing_rows("2027-02-24,22:00,Camp", 3))
    expect run_command("me practice --today 2027-05-25") == CommandResult {
      stdout: """
        Night landings (FAA): current through 2027-05-25
          To meet it on 2027-05-26:
            3 x takeoff at night on wheels: on 2027-05-25
            3 x landing at night on wheels: on 2027-05-25
              Camp has no night with enough darkness in that time.
                The next with room for 3 is 2027-05-25 23:35 to 2027-05-26 00:25.

        """,
    }
  })
}

test "the next night may be what's left of this one" with scenarios {
  with_example(() => {
    write_rules([night_takeoffs_and_landings_rule()])
    write_camp_darkness()
    write_logbook([])
    expect run_command("me practice --today 2027-05-25 --now 23:50 --circuit 5") == CommandResult {
      stdout: """
        Night landings (FAA): NEVER HELD
          To meet it on 2027-05-25:
            3 x takeoff at night on wheels: on 2027-05-25
            3 x landing at night on wheels: on 2027-05-25
              Camp has no night with enough darkness in that time.
                The next with room for 3 is 2027-05-25 23:50 to 2027-05-26 00:25.

        """,
    }
  })
}

test "the next night may span a trip's departure" with scenarios {
  with_example(() => {
    write_rules([night_takeoffs_and_landings_rule()])
    write_camp_darkness()
    write_logbook([])
    write_trip(["wheels,Camp,2027-05-25 23:55,Camp,2027-05-25 23:59,yes,no"])
    reply = run_command("me trip trip.csv --today 2027-05-25")
    expect reply.exit_code == 1
    expect reply.stdout.ends_with(" room for 3 is 2027-05-25 23:35 to 2027-05-26 00:25.\n")
  })
}

test "a last night says how long it's enough, if her other landings lapse first" with scenarios {
  with_example(() => {
    write_rules([night_takeoffs_and_landings_rule()])
    write_logbook(
      [4, 5, 6].flat_map(day => takeoff_and_landing_rows("2027-04-0{day},23:30,Bettles", 1))
    )
    expect run_command("me practice --today 2027-05-15 --at Bettles") == CommandResult {
      stdout: """
        Night landings (FAA): current through 2027-07-03
          To meet it on 2027-07-04:
            1 x takeoff at night on wheels: from 2027-05-15 through 2027-07-03
            1 x landing at night on wheels: from 2027-05-15 through 2027-07-03
              Last nights with enough darkness at Bettles:
                2027-05-25 01:41 to 2027-05-25 02:24, which counts through 2027-08-23, but is enough only through 2027-07-04
                2027-05-26 01:47 to 2027-05-26 02:19, which counts through 2027-08-24, but is enough only through 2027-07-04
                2027-05-27 01:53 to 2027-05-27 02:13, which counts through 2027-08-25, but is enough only through 2027-07-04

        """,
    }
  })
}

test "tasks whose nights are enough through different dates don't share a list" with scenarios {
  with_example(() => {
    write_rules([night_takeoffs_and_landings_rule()])
    write_logbook([
      "2027-04-04,23:30,Bettles,wheels,takeoff,2", "2027-04-06,23:30,Bettles,wheels,landing,2",
    ])
    write_trip(["wheels,Bettles,2027-05-28 02:00,Bettles,2027-05-28 02:05,yes,no"])
    expect run_command("me trip trip.csv --today 2027-05-26 --at Bettles").stdout.ends_with("""
      To meet it on 2027-05-28:
          1 x takeoff at night on wheels: from 2027-05-26 until 2027-05-28 02:00
            Last nights with enough darkness at Bettles:
              2027-05-27 01:53 to 2027-05-27 02:13, which counts through 2027-08-25, but is enough only through 2027-07-03
          1 x landing at night on wheels: from 2027-05-26 until 2027-05-28 02:00
            Last nights with enough darkness at Bettles:
              2027-05-27 01:53 to 2027-05-27 02:13, which counts through 2027-08-25, but is enough only through 2027-07-05

      """)
  })
}

test "a line that can't have all its spare days gets as many as it can" with scenarios {
  with_example(() => {
    write_pilot_current_on_floats()
    command =
      "me plan --today 2027-06-24 --through 2027-08-15 --spare 5 " + "--away 2027-08-01..2027-08-04"
    expect run_command(command) == CommandResult {
      stdout: """
        Plan from 2027-06-24 through 2027-08-15
        2027-06-24: 5 x landing on floats
        2027-08-05: 5 x landing on floats
        No gaps.

        """,
    }
  })
}

test "a night line moves to the first night that hasn't gone" with scenarios {
  with_example(() => {
    drop_darkness_rows("Fairbanks")
    write_rules([night_takeoffs_and_landings_rule()])
    write_logbook(takeoff_and_landing_rows("2027-04-04,23:30,Bettles", 3))
    expect run_command("me plan --today 2027-05-15 --through 2027-07-10 --spare 12")
      == CommandResult {
        stdout: """
          Plan from 2027-05-15 through 2027-07-10
          2027-05-16 00:56 at Bettles: 3 x takeoff on wheels
          2027-05-16 00:56 at Bettles: 3 x landing on wheels
          No gaps.

          """,
      }
  })
}

// These tests run the real main on a simulated machine.
import server/scenarios { CommandResult, run_command, write_file }
import ./samples { rules_file }

const logbook_file: [u8] = embed "../example/logbook.csv"
const darkness_file: [u8] = embed "../example/darkness.csv"

fn with_example(scene: fn()) {
  scenarios.run(
    main,
    autostart: false,
    files: [
      ("me/rules.json", rules_file),
      ("me/logbook.csv", logbook_file),
      ("me/darkness.csv", darkness_file),
    ],
    scene,
  )
}

fn refusal(message: Str) -> CommandResult {
  CommandResult { exit_code: 2, stderr: "currency: {message}\n" }
}

test "the calendar shows each privilege's last day" with scenarios {
  with_example(() => {
    expect run_command("me calendar --today 2027-06-29") == CommandResult {
      stdout: """
        Privilege                        On 2027-06-29               Held back by
        wheels                           current through 2027-09-30  Flight review (FAA)
        wheels with passengers           current through 2027-08-06  Landplane landings (FAA)
        wheels with passengers at night  current through 2027-07-03  Landplane night landings (FAA)
        wheels on instruments            LAPSED after 2027-05-31     Instrument experience (FAA)
        floats                           current through 2027-09-30  Flight review (FAA)
        floats with passengers           LAPSED after 2027-06-28     Water landings (insurer)
        floats with passengers at night  NEVER HELD                  Seaplane night landings (FAA), Water landings (insurer)
        floats on instruments            LAPSED after 2027-05-31     Instrument experience (FAA)
        skis                             current through 2027-09-30  Flight review (FAA)
        skis with passengers             current through 2027-08-06  Landplane landings (FAA)
        skis with passengers at night    current through 2027-07-03  Landplane night landings (FAA)
        skis on instruments              LAPSED after 2027-05-31     Instrument experience (FAA)

        """,
    }
  })
}

test "a file that's missing or wrong is named" with scenarios {
  with_example(() => {
    expect run_command("you calendar") == refusal("you/rules.json: no such file or folder")
    write_file("me/darkness.csv", "place,date,begins,ends\n,2027-05-20,,\n")
    expect run_command("me calendar")
      == refusal("me/darkness.csv: place: can't be blank, on line 2")
  })
}

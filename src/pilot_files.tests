// The files that the command's tests give it. The pilot's folder is me/, and her trip is trip.csv.
import server/scenarios { write_file }
import ./samples

pub const logbook_file: [u8] = embed "../example/logbook.csv"
pub const darkness_file: [u8] = embed "../example/darkness.csv"
pub const trip_file: [u8] = embed "../example/trip.csv"

// A need, as it's written in rules.json.
pub fn need(
  count: Int,
  activity: Str,
  within: Str,
  at_night: Bool = false,
  on: [Text] = ["wheels"],
) -> Text {
  "\{\"count\": {count}, \"of\": [\"{activity}\"], \"on\": {quoted(on)}, "
    + "\"at_night\": {at_night}, \"within\": \"{within}\"}"
}

// A rule, as it's written in rules.json. It's met by all the needs of any of `ways`.
pub fn rule(
  name: Str,
  source: Str,
  aircraft: [Text],
  when: [Text],
  ways: List<List<Text>>,
) -> Text {
  any_of = ways.map(needs => "\{\"all_of\": [{needs.join(", ")}]}").join(", ")
  "\{\"name\": \"{name}\", \"source\": \"{source}\", \"aircraft\": {quoted(aircraft)}, "
    + "\"when\": {quoted(when)}, \"any_of\": [{any_of}]}"
}

fn quoted(words: [Text]) -> Text { "[{words.map(word => "\"{word}\"").join(", ")}]" }

pub fn night_landings_rule(within: Str, on: [Text] = ["wheels", "skis"]) -> Text {
  landings = need(3, "landing", within, at_night: true, on: on)
  rule("Night landings", "FAA", on, ["passengers", "night"], [[landings]])
}

pub fn night_takeoffs_and_landings_rule() -> Text {
  needs = ["takeoff", "landing"].map(activity => need(3, activity, "90 days", at_night: true))
  rule("Night landings", "FAA", ["wheels"], ["passengers", "night"], [needs])
}

pub fn float_landings_rule(name: Str, source: Str, count: Int, within: Str) -> Text {
  rule(name, source, ["floats"], ["passengers"], [[need(count, "landing", within, on: ["floats"])]])
}

pub fn check_and_hold_rule() -> Text {
  needs: List<Text> = [need(1, "check", "6 calendar months"), need(1, "hold", "60 days")]
  rule("Instruments", "insurer", ["wheels"], ["instruments"], [needs])
}

pub fn write_rules(rules: List<Text>) {
  write_file(
    "me/rules.json",
    `{"aircraft": ["wheels", "floats", "skis", "simulator"], `
      + `"activities": ["takeoff", "landing", "approach", "hold", "check", "flight review"], `
      + "\"rules\": [{rules.join(", ")}]}",
  )
}

pub fn write_logbook(rows: List<Text>) {
  write_file("me/logbook.csv", "date,time,place,aircraft,activity,count\n{rows.join("\n")}")
}

// `when_and_where` is a row's date, time and place.
pub fn takeoff_and_landing_rows(when_and_where: Str, count: Int) -> List<Text> {
  ["takeoff", "landing"].map(activity => "{when_and_where},wheels,{activity},{count}")
}

pub fn write_trip(rows: List<Text>) {
  write_file(
    "trip.csv",
    "aircraft,from,departs,to,arrives,passengers,instruments\n{rows.join("\n")}",
  )
}

pub fn write_darkness(rows: List<Text>) {
  write_file("me/darkness.csv", "place,date,begins,ends\n{rows.join("\n")}")
}

// It never gets dark at `place` from `first` through `last`.
pub fn light_rows(place: Str, first: Str, last: Str) -> List<Text> {
  samples.dates(first, last).days().map(day => "{place},{day},,")
}

// Leaves her with the example's darkness, less the rows that start with `prefix`.
pub fn drop_darkness_rows(prefix: Str) {
  rows = darkness_file.utf8_lossy().lines().filter(row => not row.starts_with(prefix))
  write_file("me/darkness.csv", rows.join("\n"))
}

// Camp's nights on either side of the summer have 25 minutes on each side of midnight.
pub fn write_camp_darkness() {
  nights: List<Text> = [
    "Camp,2027-02-24,2027-02-24 19:00,2027-02-25 05:00",
    "Camp,2027-05-25,2027-05-25 23:35,2027-05-26 00:25",
    "Camp,2027-07-18,2027-07-18 23:35,2027-07-19 00:25",
  ]
  write_darkness(nights + light_rows("Camp", "2027-05-26", "2027-07-17"))
}

// She has one rule, and the landings that meet it last through 3 July.
pub fn write_pilot_current_at_night() {
  landings = need(3, "landing", "90 days", at_night: true)
  write_rules([rule("Night", "insurer", ["wheels"], ["night"], [[landings]])])
  write_logbook(["2027-04-04,23:40,Bettles,wheels,landing,3"])
}

// She has one rule, and the landings that meet it last through 28 June.
pub fn write_pilot_current_on_floats() {
  write_rules([float_landings_rule("Water landings", "insurer", 5, "45 days")])
  write_logbook(["2027-05-14,,,floats,landing,5"])
}

// The same landings meet both of her rules, through 31 May.
pub fn write_pilot_with_two_float_rules() {
  write_rules([
    float_landings_rule("Seaplane landings", "FAA", 3, "30 days"),
    float_landings_rule("Water landings", "insurer", 5, "30 days"),
  ])
  write_logbook(["2027-05-01,,Bettles,floats,landing,5"])
}

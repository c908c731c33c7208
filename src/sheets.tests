import random { Rng }
import ./model { pick }
import ./samples { dark, date, example_rules, flown }

const logbook_header = "date,time,place,aircraft,activity,count\n"
const darkness_header = "place,date,begins,ends\n"

type Sheet = logbook | darkness | trip

fn Sheet.columns(self) -> Text {
  match self {
    :logbook => "date,time,place,aircraft,activity,count"
    :darkness => "place,date,begins,ends"
    :trip => "aircraft,from,departs,to,arrives,passengers,instruments"
  }
}

fn Sheet.row(self, place: Str) -> Text {
  match self {
    :logbook => "2027-05-20,,{place},skis,landing,1"
    :darkness => "{place},2027-05-20,,"
    :trip => "skis,{place},2027-05-20 09:00,Bettles,2027-05-20 10:00,yes,no"
  }
}

// The place of each row that's read.
fn Sheet.read_places(self, text: Str) -> List<Text> {
  match self {
    :logbook => read_logbook(text, example_rules()).map(entry => entry.place)
    :darkness => read_darkness(text).places()
    :trip => read_trip(text, example_rules()).map(leg => leg.from)
  }
}

// Why the file is refused, or else "accepted".
fn Sheet.error(self, text: Str) -> Text {
  _ = @read_places(text) catch e { return "{e}" }
  "accepted"
}

const runs_on: Str = "a quoted cell runs past the end of its line"

const places: List<Text> = ["Bettles", "Nome", "Kotzebue", "Galena"]

// The header and a row for each of `places`. Each has `remarks` in the same one to three columns.
// A # in a remark becomes its column's number, since two headings can't be the same.
fn Sheet.draw(self, edit rng: Rng, remarks: [Text]) -> List<Text> {
  var rows = ([@columns()] + places.map(place => @row(place))).map(
    row => row.split(',').map(cell => copy cell)
  )
  for number in 0..=rng.below(3) {
    column = if rng.below(2) == 0 { rows[0].size } else { rng.below(rows[0].size) }
    for edit cells in rows {
      cells.insert(column, pick(edit rng, remarks).replace("#", "{number}"))
    }
  }

  rows.map(cells => cells.join(","))
}

fn file_of(edit rng: Rng, rows: [Text]) -> Text {
  ending: Text = if rng.below(2) == 0 { "\n" } else { "\r\n" }
  if rng.below(2) == 0 { rows.join(ending) } else { rows.join(ending) + ending }
}

test "a logbook may come from a spreadsheet, with columns of its own" {
  text = "\u{feff}Date,Time,Place,Aircraft,Activity,Count,Remarks\r\n"
    + "2027-05-21, 01:30, Bettles ,wheels,landing,3,\"moose, on runway\"\r\n"
    + ",,,,,,\r\n"
    + "2027-05-22,,,floats,flight review,1,\r\n"
  expect read_logbook(text, example_rules()) == [
    flown("2027-05-21 01:30", "Bettles", "wheels", "landing", 3),
    flown("2027-05-22", "", "floats", "flight review"),
  ]
}

test "a mistake in the logbook is reported with its line" {
  expect Sheet.logbook.error(logbook_header + "2027-05-21,,Bettles,float,landing,1")
    == `"float" isn't in the rules' list of aircraft, on line 2`
  expect Sheet.logbook.error(logbook_header + "2027-05-21,,Bettles,floats,landings,1")
    == `"landings" isn't in the rules' list of activities, on line 2`
  expect Sheet.logbook.error(logbook_header + "2027-02-30,,Bettles,floats,landing,1")
    == "date: must be a date, such as 2026-01-02, on line 2"
  expect Sheet.logbook.error(logbook_header + "2027-02-03,,Bettles,floats,landing,0")
    == "count: must be at least 1, on line 2"
}

test "a mistake in a darkness table is reported with its line" {
  expect Sheet.darkness.error(darkness_header + "Bettles,2027-05-20,2027-05-21 01:20,")
    == "give both begins and ends, or neither, on line 2"
  expect Sheet.darkness.error(darkness_header + "Bettles,2027-05-20,01:20,02:20")
    == "begins: must be a date and a time, such as 2027-05-20 01:15, on line 2"
  expect Sheet.darkness.error(darkness_header + "Bettles,2027-05-20,,\nBettles,2027-05-20,,")
    == "this place already has a row for that date, on line 3"
}

test "misnamed columns aren't taken for nights with no darkness" {
  expect Sheet.darkness.error("place,date,start,end\nBettles,2027-05-20,,")
    .starts_with("begins: there's no column with this name")
}

test "a darkness table tells a light night from one that wasn't supplied" {
  tables = read_darkness(
    darkness_header + "Bettles,2027-05-20,2027-05-21 01:20,2027-05-21 02:45\nBettles,2027-05-21,,\n"
  )
  day = date("2027-05-20").day_number()
  expect tables.night("Bettles", day) == dark("2027-05-21 01:20", "2027-05-21 02:45")
  expect tables.night("Bettles", day + 1) == :light
  expect tables.night("Bettles", day + 2) is none
}

test "a leg has to say whether it carries passengers, and can't go back in time" {
  columns = "aircraft,from,departs,to,arrives"
  header = "{columns},passengers,instruments\n"
  route = "skis,Bettles,2027-05-20 09:00,Bettles,2027-05-20 10:00"
  expect Sheet.trip.error("{header}{route},yes,no") == "accepted"
  expect Sheet.trip.error("{header}{route},,no")
    == "passengers: is empty, but must be one of the allowed values (yes, no), on line 2"
  expect Sheet.trip.error("{columns},pasengers,instruments\n{route},yes,no").contains("passengers")
  expect Sheet.trip.error("{header}skis,Bettles,2027-05-20 23:00,Bettles,2027-05-20 01:00,yes,no")
    == "a leg can't arrive before it departs, on line 2"
}

test "whatever quotes she types in her remarks, every row is read or the file is refused" (
  sheet: Sheet,
  seed: u64,
) {
  var rng = random.new(seed)
  remarks: List<Text> = ["", "mail #", "fuel #", `"`, `"`, `""`, `"big moose`, `snow 6"`]

  // Most of these files are refused, so it takes many to find one that could lose a row.
  for _ in 0..100 {
    rows = sheet.draw(edit rng, remarks.first_items(4 + rng.below(5)))
    found = sheet.read_places(file_of(edit rng, rows)) catch _ { continue }
    expect found == places
  }
}

test "remarks that a spreadsheet has quoted are accepted, unless one has several lines" (
  sheet: Sheet,
  seed: u64,
) {
  var rng = random.new(seed)
  gap = each(" ", "\n", "\r\n", "\r")
  remarks: List<Text> = [
    `"`,
    "",
    "oil change{gap}2027-06-01, or sooner",
    "Al, Bo, Cy, Di, Ed,{gap}fuel, oil, mail, dogs, sled",
    "Al, Bo, Cy, Di, Ed, Flo, Gus, Hal, 2027-06-01",
  ]
  rows = sheet.draw(edit rng, remarks.map(remark => "\"{remark.replace(`"`, `""`)}#\""))
  text = file_of(edit rng, rows)
  if rows.find_where(row => row.has('\n') or row.has('\r')) is some(at) {
    expect sheet.error(text) == "{runs_on}, on line {at + 1}"
  } else {
    expect sheet.read_places(text) == places
  }
}

test "a quote that's left open is reported on its own line, whatever follows" (sheet: Sheet) {
  rows = [sheet.columns()] + places.map(place => sheet.row(place))
  at = each(0..3)
  rest = each("", "\n", "\n\"", "\n\n\",,", "\nmail\n\"big moose", "\n\",snow 6\"")
  text = rows[..at].map(row => "{row}\n").join("") + "\"{rest}"
  expect sheet.error(text) == "{runs_on}, on line {at + 1}"
}

test "a file is refused just when its header lacks a column, whatever follows" (
  sheet: Sheet,
  seed: u64,
) {
  var rng = random.new(seed)
  columns = sheet.columns().split(',').map(name => copy name)
  slips: List<Text> = ["", " ", "remarks", "2027-05-20"]
  header = columns.map(name => if rng.below(4) == 0 { pick(edit rng, slips) } else { name })
  rows = places.first_items(rng.below(3))
  text = ([header.join(",")] + rows.map(place => sheet.row(place))).join("\n")
  is_blank = rows.is_empty() and header.all(name => name.is_blank())
  if not is_blank and columns.first_where(name => not header.has(name)) is some(missing) {
    expect sheet.error(text).starts_with("{missing}: there's no column with this name")
  } else {
    expect sheet.read_places(text) == rows
  }
}

test "a blank file has no rows, but a blank first line doesn't excuse a header" (sheet: Sheet) {
  blank = each("", "\n\n", " \r\n", "\u{feff}", ",,,\n,,,\n", " , , \n \n")
  expect sheet.read_places(blank).is_empty()
  expect sheet.error(blank + sheet.row("Bettles")).contains("there's no column with this name")
}

test "blank rows above the header change nothing but the line that an error names" (
  sheet: Sheet,
  seed: u64,
) {
  var rng = random.new(seed)
  blanks: List<Text> = ["", "", " ", "\t", `""`]
  above = List.filled_by(
    rng.below(5),
    _ => List.filled_by(1 + rng.below(12), _ => pick(edit rng, blanks)).join(","),
  )
  mark = each("", "\u{feff}")
  rows = sheet.draw(edit rng, ["mail #"])
  expect sheet.read_places(mark + file_of(edit rng, above + rows)) == places

  // Each slip is found at a different stage of reading, in the header or in a row.
  at = rng.below(rows.size)
  slips: List<Text> = ["{rows[at]},\"", "{rows[at]},mail 0", rows[at].replace(",", "x,")]
  for slip in slips {
    damaged = rows[..at] + [slip] + rows[at + 1..]
    error = sheet.error(file_of(edit rng, damaged))
    expect error.contains("on line {at + 1}")
    expect sheet.error(mark + file_of(edit rng, above + damaged))
      == error.replace("on line {at + 1}", "on line {above.size + at + 1}")
  }
}

// Reads the pilot's CSV files. Columns are found by name, and any others are ignored.

pub module

import csv
import time { Date }
import ./clock { ClockTime }
import ./darkness { Darkness, Night, Window }
import ./logbook { Entry }
import ./rulebook { Rulebook }
import ./trip { Leg }

// A row that's well formed, but can't be accepted.
pub data BadRow { line: Int, message: Text }

pub BadRow is Shown {
  fn text(self) -> Text { "{@message}, on line {@line}" }
}

// Passes each row to `handle`, and adds the line's number to its failure.
fn each_row<Row: csv.Csv + Owned, E: Shown>(text: Str, handle: fn(Row) fails E) {
  // This comes first, since `named_reader` would refuse a row in the header's place for any two
  // cells that are the same, and not say what's missing.
  (header, line) = first_filled_row(text) else return
  check_quotes(header, line)
  check_columns(header, csv.column_names<Row>(), line)

  var reader = csv.named_reader(text, ',')
  reader.rename_columns(column_name)
  while reader.next() {
    check_quotes(reader.row, reader.line)
    if is_blank_row(reader.row) { continue }
    row = reader.decode<Row>(csv.RecordOptions { trim_cells: true })
    handle(row) catch e { fail BadRow { line: reader.line, message: "{e}" } }
  }
}

// The first row that isn't blank, and its line. A blank file has none.
fn first_filled_row(text: Str) -> (List<Text>, Int)? {
  var reader = csv.reader(text, ',')
  while reader.next() {
    if not is_blank_row(reader.row) { return (reader.row, reader.line) }
  }

  none
}

// A spreadsheet writes an empty row as commas.
fn is_blank_row(cells: [Text]) -> Bool { cells.all(cell => cell.is_blank()) }

fn column_name(heading: Str) -> Text { heading.trim().lower_ascii() }

fn check_columns(header: [Text], columns: [Text], line: Int) {
  for column in columns {
    if not header.any(heading => column_name(heading) == column) {
      fail BadRow { line, message: "{column}: there's no column with this name in the header" }
    }
  }
}

// Two stray quotes, such as ditto marks, make one cell of all that's between them. A remark may
// fairly run over several lines, so it's refused only if it has a row's commas and a date as well.
fn check_quotes(cells: [Text], line: Int) {
  for cell in cells {
    if cell.has('\n') and cell.count(",") >= cells.size - 1 and has_a_date(cell) {
      fail BadRow { line, message: "a quote isn't closed, and hides the row after it" }
    }
  }
}

fn has_a_date(text: Str) -> Bool {
  text.replace(",", " ").words().any(word => Date.parse(word) is not none)
}

// The columns are date, time, place, aircraft, activity and count.
pub fn read_logbook(text: Str, book: Rulebook) -> List<Entry>
    fails BadRow | csv.ParseError | csv.RecordError {
  var entries = List<Entry>()
  each_row<Entry>(text, entry => {
    book.check_aircraft(entry.aircraft)
    book.check_activity(entry.activity)
    entries.push(entry)
  })

  entries
}

data NightRow { place: Place, date: Date, begins: ClockTime?, ends: ClockTime? }
  where (begins is none) == (ends is none), "give both begins and ends, or neither"

type Place = Text where not it.is_empty(), "can't be blank"

NightRow is csv.Csv

// The columns are place, date, begins and ends. Both times are empty if it never gets dark.
pub fn read_darkness(text: Str) -> Darkness fails BadRow | csv.ParseError | csv.RecordError {
  var tables = Darkness.new()
  each_row<NightRow>(text, row => {
    night: Night = if row.begins is some(begins) and row.ends is some(ends) {
      :dark(Window { begins, ends })
    } else {
      :light
    }

    tables.add(row.place, row.date, night)
  })

  tables
}

data LegRow {
  aircraft: Text,
  from: Place,
  departs: ClockTime,
  to: Place,
  arrives: ClockTime,
  passengers: Answer,
  instruments: Answer,
} where departs <= arrives, "a leg can't arrive before it departs"

// A blank isn't taken for "no", since that would switch rules off.
type Answer = yes | no

LegRow is csv.Csv

// The columns are aircraft, from, departs, to, arrives, passengers and instruments.
pub fn read_trip(text: Str, book: Rulebook) -> List<Leg>
    fails BadRow | csv.ParseError | csv.RecordError {
  var legs = List<Leg>()
  each_row<LegRow>(text, row => {
    book.check_aircraft(row.aircraft)
    legs.push(Leg {
      aircraft: row.aircraft,
      from: row.from,
      departs: row.departs,
      to: row.to,
      arrives: row.arrives,
      passengers: row.passengers == :yes,
      instruments: row.instruments == :yes,
    })
  })

  legs
}

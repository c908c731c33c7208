// Reads the pilot's CSV files. Columns are found by name, and any others are ignored.

pub module

import csv
import system
import time { Date }
import ./clock { ClockTime }
import ./darkness { Darkness, Night, Window }
import ./logbook { Entry }
import ./rulebook { Rulebook }
import ./trip { Leg }

// A row that's well formed, but can't be accepted.
pub data BadRow { line: Int, message: Text }

pub BadRow is Shown {
  fn text(self) -> Text { "{@message}, on line {@line}" }
}

// Passes each row to `handle`, and adds the line's number to its failure.
fn each_row<Row: csv.Csv + Owned, E: Shown>(text: Str, handle: fn(Row) fails E) {
  lines = text.lines()

  // This comes first, since a named reader would refuse a row in the header's place for any two
  // cells that are the same, and not say what's missing.
  (header, header_line) = first_filled_row(lines) else return
  names = header.map(heading => heading.trim().lower_ascii())
  check_columns(names, csv.column_names<Row>(), header_line)

  // The reader would take bare commas for the header. It counts an empty line, but passes over it.
  var reader = csv.named_line_reader_with(csv.Options { max_row_bytes: system.no_limit })
  for _ in 1..header_line { _ = read_row(edit reader, "") }
  _ = read_row(edit reader, line_of(names))
  for line in lines[header_line..] {
    if not read_row(edit reader, line) { continue }
    row = reader.decode<Row>(csv.RecordOptions { trim_cells: true })
    handle(row) catch e { fail BadRow { line: reader.line, message: "{e}" } }
  }
}

// The first row that isn't blank, and its line. A blank file has none.
fn first_filled_row(lines: [Str]) -> (List<Text>, Int)? {
  var reader = csv.line_reader_with(csv.Options { max_row_bytes: system.no_limit })
  for line in lines {
    if read_row(edit reader, line) { return (reader.row, reader.line) }
  }

  none
}

// Reads one line, and returns whether that gave a row that isn't blank. A row can't go on to the
// next line, since two stray quotes, such as ditto marks, make one cell of all that's between them.
fn read_row(edit reader: csv.LineReader, line: Str) -> Bool {
  outcome = reader.add_line(line)
  if outcome is :invalid(kind) { fail csv.ParseError { line: reader.line, kind } }

  // Some programs end a line with just a CR, which the reader allows only inside quotes.
  if reader.is_mid_row() or line.has('\r') {
    fail BadRow { line: reader.line, message: "a quoted cell runs past the end of its line" }
  }

  outcome is :row and not is_blank_row(reader.row)
}

// A spreadsheet writes an empty row as commas.
fn is_blank_row(cells: [Text]) -> Bool { cells.all(cell => cell.is_blank()) }

fn line_of(cells: [Text]) -> Text {
  var line = Text()
  csv.add_exact_row(edit line, cells, ',', line_ending: :lf)
  line
}

fn check_columns(names: [Text], columns: [Text], line: Int) {
  for column in columns {
    if not names.has(column) {
      fail BadRow { line, message: "{column}: there's no column with this name in the header" }
    }
  }
}

// The columns are date, time, place, aircraft, activity and count.
pub fn read_logbook(text: Str, book: Rulebook) -> List<Entry>
    fails BadRow | csv.ParseError | csv.RecordError {
  var entries = List<Entry>()
  each_row<Entry>(text, entry => {
    book.check_aircraft(entry.aircraft)
    book.check_activity(entry.activity)
    entries.push(entry)
  })

  entries
}

data NightRow { place: Place, date: Date, begins: ClockTime?, ends: ClockTime? }
  where (begins is none) == (ends is none), "give both begins and ends, or neither"

type Place = Text where not it.is_empty(), "can't be blank"

NightRow is csv.Csv

// The columns are place, date, begins and ends. Both times are empty if it never gets dark.
pub fn read_darkness(text: Str) -> Darkness fails BadRow | csv.ParseError | csv.RecordError {
  var tables = Darkness.new()
  each_row<NightRow>(text, row => {
    night: Night = if row.begins is some(begins) and row.ends is some(ends) {
      :dark(Window { begins, ends })
    } else {
      :light
    }

    tables.add(row.place, row.date, night)
  })

  tables
}

data LegRow {
  aircraft: Text,
  from: Place,
  departs: ClockTime,
  to: Place,
  arrives: ClockTime,
  passengers: Answer,
  instruments: Answer,
} where departs <= arrives, "a leg can't arrive before it departs"

// A blank isn't taken for "no", since that would switch rules off.
type Answer = yes | no

LegRow is csv.Csv

// The columns are aircraft, from, departs, to, arrives, passengers and instruments.
pub fn read_trip(text: Str, book: Rulebook) -> List<Leg>
    fails BadRow | csv.ParseError | csv.RecordError {
  var legs = List<Leg>()
  each_row<LegRow>(text, row => {
    book.check_aircraft(row.aircraft)
    legs.push(Leg {
      aircraft: row.aircraft,
      from: row.from,
      departs: row.departs,
      to: row.to,
      arrives: row.arrives,
      passengers: row.passengers == :yes,
      instruments: row.instruments == :yes,
    })
  })

  legs
}

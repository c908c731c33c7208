// The command that drives the library. It's the only module that reads files or the clock.
import cli
import io
import system
import time { Date }
import zone
import ./clock
import ./darkness { Darkness }
import ./logbook { Logbook }
import ./nights { CircuitMinutes }
import ./report { Circuits }
import ./rulebook { Rulebook }
import ./sheets
import ./trip

// Shows when a pilot's privileges lapse, from her logbook, darkness tables and rules.
data Options {
  folder: cli.File,              // has rules.json, logbook.csv and darkness.csv
  today: Date?,                  // work as of this date, and not the machine's
  at: List<Text>,                // look for darkness here, and not at every place that has a table
  circuit: CircuitMinutes = 10,  // how long each night takeoff and landing takes
  command: Command,
}

type Command =
  | calendar  // show the last day of each privilege
  | practice(PracticeOptions)  // list the practice that's needed, and the last nights for it
  | trip(file: cli.File)  // say whether the legs in a CSV file are covered, and exit with 1 if not

data PracticeOptions {
  through: Date?,  // meet the rules on this date, and not just on the day that each would lapse
}

PracticeOptions is cli.Cli { through as "--through DATE" }

Options is cli.Cli {
  folder as "FOLDER",
  today as "--today DATE",
  at as "--at PLACE",
  circuit as "--circuit MINUTES",
  command as "COMMAND"
}

data BadInput { message: Text }

// Reads a file, and adds its name to any failure.
fn load<T: Owned, E: Shown>(path: Path, parse: fn(Str) -> T fails E) -> T {
  text = io.read_text(path) catch e { fail BadInput { message: e.unquoted() } }
  parse(text) catch e { fail BadInput { message: "{path}: {e}" } }
}

fn local_date() -> Date {
  here = zone.local(system.time_zone()) catch e {
    fail BadInput { message: "{e}, so give --today" }
  }

  here.to_local(Clock.now()).date
}

fn choose_circuits(options: Options, tables: Darkness) -> Circuits {
  known = tables.places()
  if options.at.first_where(place => not known.has(place)) is some(place) {
    fail BadInput { message: "--at: there's no darkness table for {place}" }
  }

  Circuits {
    places: if options.at.is_empty() { known } else { Set.of(options.at).keys() },
    minutes: options.circuit,
    now: clock.noon,
  }
}

data Reply { text: Text, exit_code: u8 = 0 }

fn run(options: Options) -> Reply {
  folder = options.folder.path()
  book = load("{folder}/rules.json", text => Rulebook.parse(text))
  entries = load("{folder}/logbook.csv", text => sheets.read_logbook(text, book))
  log = Logbook.new(entries, load("{folder}/darkness.csv", text => sheets.read_darkness(text)))
  today = options.today else local_date()
  circuits = choose_circuits(options, log.darkness)

  match options.command {
    :calendar => Reply { text: report.calendar(log, book, today) }
    :practice(wanted) => {
      if (wanted.through else today) < today {
        fail BadInput { message: "--through can't be before today, {today}" }
      }

      Reply { text: report.practice_list(log, book, today, wanted.through, circuits) }
    }
    :trip(file) => {
      verdict =
        load(file.path(), text => trip.review(log, book, sheets.read_trip(text, book), today))
      Reply {
        text: report.trip_verdict(verdict, log, book, today, circuits),
        exit_code: if verdict.is_covered() { 0 } else { 1 },
      }
    }
  }
}

fn main() -> u8 {
  options = cli.read<Options>("currency") catch e { return cli.report(e) }
  reply = run(options) catch e {
    return io.report(2, "currency: {system.unquoted_line(e.message)}")
  }

  io.with_stdout(add => add(reply.text)) catch e {
    return io.report(3, "currency: output was lost: {e}")
  }

  reply.exit_code
}

// The command that drives the library. It's the only module that reads files or the clock.
import cli
import io
import system
import time { Date }
import zone
import ./logbook { Logbook }
import ./report
import ./rulebook { Rulebook }
import ./sheets

// Shows when a pilot's privileges lapse, from her logbook, darkness tables and rules.
data Options {
  folder: cli.File,  // has rules.json, logbook.csv and darkness.csv
  today: Date?,      // work as of this date, and not the machine's
  command: Command,
}

type Command =
  | calendar  // show the last day of each privilege

Options is cli.Cli {
  folder as "FOLDER", today as "--today DATE", command as "COMMAND"
}

data BadInput { message: Text }

// Reads a file, and adds its name to any failure.
fn load<T: Owned, E: Shown>(path: Path, parse: fn(Str) -> T fails E) -> T {
  text = io.read_text(path) catch e { fail BadInput { message: e.unquoted() } }
  parse(text) catch e { fail BadInput { message: "{path}: {e}" } }
}

fn local_date() -> Date {
  here = zone.local(system.time_zone()) catch e {
    fail BadInput { message: "{e}, so give --today" }
  }

  here.to_local(Clock.now()).date
}

fn run(options: Options) -> Text {
  folder = options.folder.path()
  book = load("{folder}/rules.json", text => Rulebook.parse(text))
  entries = load("{folder}/logbook.csv", text => sheets.read_logbook(text, book))
  log = Logbook.new(entries, load("{folder}/darkness.csv", text => sheets.read_darkness(text)))
  today = options.today else local_date()

  match options.command {
    :calendar => report.calendar(log, book, today)
  }
}

fn main() -> u8 {
  options = cli.read<Options>("currency") catch e { return cli.report(e) }
  output = run(options) catch e {
    return io.report(2, "currency: {system.unquoted_line(e.message)}")
  }

  io.with_stdout(add => add(output)) catch e {
    return io.report(3, "currency: output was lost: {e}")
  }

  0
}

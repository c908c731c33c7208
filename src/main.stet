// The command that drives the library. It's the only module that reads files or the clock.
import cli
import io
import system
import time { Date, TimeOfDay }
import zone { LocalTime }
import ./availability { Availability }
import ./calendar { Dates }
import ./clock
import ./darkness { Darkness }
import ./logbook { Logbook }
import ./nights { CircuitMinutes }
import ./report
import ./rulebook { Condition, Privilege, Rulebook }
import ./season { SpareDays }
import ./sheets
import ./trip

// Shows when a pilot's privileges lapse, from her logbook, darkness tables and rules.
data Options {
  folder: cli.File,  // has rules.json, logbook.csv and darkness.csv
  today: Date?,  // work as of this date, and not the machine's
  now: HourAndMinute?,  // offer darkness from this time, and not the machine's (noon with --today)
  at: List<Text>,  // look for darkness here, and not at every place that has a table
  circuit: CircuitMinutes = 10,  // how long each night takeoff and landing takes
  command: Command,
}

type Command =
  | calendar  // show the last day of each privilege
  | practice(PracticeOptions)  // list the practice that's needed, and the last nights for it
  | trip(file: cli.File)  // say whether the legs in a CSV file are covered, and exit with 1 if not
  | plan(PlanOptions)  // plan the flying for a whole season, and exit with 1 if it leaves a gap

data PracticeOptions {
  through: Date?,  // meet the rules on this date, and not just on the day that each would lapse
}

PracticeOptions is cli.Cli { through as "--through DATE" }

data PlanOptions {
  through: Date,  // stay current from today through this date
  privileges: List<KindAndConditions>,  // plan only what this needs, as in floats,passengers,night
  away: List<Dates>,  // plan no flying on these days, as in 2027-06-20..2027-07-04
  spare: SpareDays = 0,  // date each line this many days early, in case of bad weather
}

PlanOptions is cli.Cli {
  through as "--through DATE",
  privileges as "--for PRIVILEGE",
  away as "--away DATES",
  spare as "--spare DAYS"
}

Options is cli.Cli {
  folder as "FOLDER",
  today as "--today DATE",
  now as "--now HH:MM",
  at as "--at PLACE",
  circuit as "--circuit MINUTES",
  command as "COMMAND"
}

data HourAndMinute { time: TimeOfDay }

HourAndMinute is Shown {
  fn text(self) -> Text { "{@time.hour.zero_pad(2)}:{@time.minute.zero_pad(2)}" }
}

HourAndMinute is FromText {
  misfit = "must be a time from 00:00 through 23:59"

  fn read(text: Str) -> HourAndMinute? {
    if text.size != "HH:MM".size { return none }
    HourAndMinute { time: try TimeOfDay.parse(text) }
  }
}

data KindAndConditions { privilege: Privilege }

KindAndConditions is Shown {
  fn text(self) -> Text {
    @privilege.aircraft + @privilege.conditions.map(condition => ",{condition.name}").join("")
  }
}

KindAndConditions is FromText {
  misfit = "must be an aircraft kind, and then any of passengers, night and instruments"

  fn read(text: Str) -> KindAndConditions? {
    words = text.split(',').list()
    var privilege = Privilege { aircraft: try words.first(), conditions: [] }
    for word in words[1..] { privilege.conditions.push(try Condition.from_name(word)) }
    KindAndConditions { privilege }
  }
}

data BadInput { message: Text }

// Reads a file, and adds its name to any failure.
fn load<T: Owned, E: Shown>(path: Path, parse: fn(Str) -> T fails E) -> T {
  text = io.read_text(path) catch e { fail BadInput { message: e.unquoted() } }
  parse(text) catch e { fail BadInput { message: "{path}: {e}" } }
}

fn local_time() -> LocalTime {
  here = zone.local(system.time_zone()) catch e {
    fail BadInput { message: "{e}, so give --today" }
  }

  here.to_local(Clock.now())
}

// The clock is read once, so that the date and the time can't fall on either side of a midnight.
fn choose_date_and_time(options: Options) -> (Date, TimeOfDay) {
  assumed = if options.today is some(date) {
    LocalTime { date, time: clock.noon }
  } else {
    local_time()
  }

  (assumed.date, options.now?.time else assumed.time)
}

fn choose_places(options: Options, tables: Darkness) -> List<Text> {
  known = tables.places()
  if options.at.first_where(place => not known.has(place)) is some(place) {
    fail BadInput { message: "--at: there's no darkness table for {place}" }
  }

  if options.at.is_empty() { known } else { Set.of(options.at).keys() }
}

data Reply { text: Text, exit_code: u8 = 0 }

fn run(options: Options) -> Reply {
  folder = options.folder.path()
  book = load("{folder}/rules.json", text => Rulebook.parse(text))
  entries = load("{folder}/logbook.csv", text => sheets.read_logbook(text, book))
  log = Logbook.new(entries, load("{folder}/darkness.csv", text => sheets.read_darkness(text)))
  (today, time_today) = choose_date_and_time(options)
  places = choose_places(options, log.darkness)
  free = Availability { today, time_today, places, circuit: options.circuit }

  match options.command {
    :calendar => Reply { text: report.calendar(log, book, today) }
    :practice(wanted) => {
      if (wanted.through else today) < today {
        fail BadInput { message: "--through can't be before today, {today}" }
      }

      Reply { text: report.practice_list(log, book, free, wanted.through) }
    }
    :trip(file) => {
      verdict =
        load(file.path(), text => trip.review(log, book, sheets.read_trip(text, book), today))
      Reply {
        text: report.trip_verdict(verdict, log, book, free),
        exit_code: if verdict.is_covered() { 0 } else { 1 },
      }
    }
    :plan(wanted) => {
      request = season.Request {
        today,
        through: wanted.through,
        places,
        circuit: options.circuit,
        now: time_today,
        privileges: wanted.privileges.map(each => each.privilege),
        away: wanted.away,
        spare: wanted.spare,
      }

      plan = season.plan(log, book, request) catch e { fail BadInput { message: "{e}" } }
      Reply { text: report.season_plan(plan), exit_code: if plan.has_gaps() { 1 } else { 0 } }
    }
  }
}

fn main() -> u8 {
  options = cli.read<Options>("currency") catch e { return cli.report(e) }
  reply = run(options) catch e {
    return io.report(2, "currency: {system.unquoted_line(e.message)}")
  }

  io.with_stdout(add => add(reply.text)) catch e {
    return io.report(3, "currency: output was lost: {e}")
  }

  reply.exit_code
}

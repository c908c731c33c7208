// Chooses a season's flying, by adding lines wherever a rule would otherwise fail.
import time { Date, TimeOfDay }
import ./availability { Availability }
import ./calendar { Dates }
import ./darkness { Darkness }
import ./logbook { Entry, Logbook, worth }
import ./rulebook { Count, Need, Rule, Way }
import ./starts { Start }
import ./tally { Tally }

// The lines for `rules`, in no special order. Each is in one of the `preferred` aircraft kinds, if
// its need allows any, and is moved up to `spare` days earlier.
pub fn lines(
  log: Logbook,
  rules: [Rule],
  free: Availability,
  preferred: [Text],
  spare: Size,
) -> List<Entry> {
  claim every line in result { free.can_fly(line, log.darkness) }

  choices = Choices {
    free,
    tables: log.darkness,
    untimed: starts.untimed(free),
    at_night: starts.at_night(free, log.darkness),
    preferred,
    spare,
  }

  // Night rules go first, since their lines count for the others too.
  var draft = Draft.new(log, rules, free.season())
  draft.settle(rules.filter(rule => rule.has_night_need()), choices)
  draft.settle(rules.filter(rule => not rule.has_night_need()), choices)
  draft.lines.values()
}

// What the lines are chosen from.
type Choices {
  free: read Availability,
  tables: read Darkness,
  untimed: List<Start>,
  at_night: List<Start>,
  preferred: List<Text>,
  spare: Size,
}
  claim every start in @untimed { start.is_open(@free, @tables) }
  claim every start in @at_night { start is :night(_, _) and start.is_open(@free, @tables) }
  claim starts.is_latest_first(@untimed) and starts.is_latest_first(@at_night)

spec fn Choices.allow(self, line: Entry) -> Bool { @free.can_fly(line, @tables) }

// All of a line but its count. Lines that share this are the same line.
data Slot { date: Date, time: TimeOfDay?, place: Text, aircraft: Text, activity: Text }

fn slot_of(line: Entry) -> Slot {
  Slot {
    date: line.date,
    time: line.time,
    place: line.place,
    aircraft: line.aircraft,
    activity: line.activity,
  }
}

// A line that's new or raised. `added` is the part of its count that wasn't planned before.
data Addition { line: Entry, added: Count }

// The lines so far, and what each need still lacks with them.
data Draft { lines: Map<Slot, Entry>, tallies: Map<Need, Tally> }

fn Draft.new(log: Logbook, rules: [Rule], season: Dates) -> Draft {
  needs = rules.flat_map(rule => rule.any_of).flat_map(way => way.all_of)
  Draft { lines: Map(), tallies: Map.of(needs, need => (need, Tally.new(log, [], need, season))) }
}

spec fn Draft.can_be_flown(self, choices: Choices) -> Bool {
  every _, line in @lines { choices.allow(line) }
}

fn Draft.settle(edit self, rules: [Rule], choices: Choices) {
  proved require @can_be_flown(choices)

  claim @can_be_flown(choices)

  for day in choices.free.season().days() {
    for rule in rules {
      additions = @additions_for(rule, day, choices)
      for addition in additions { @add(addition, choices) }
    }
  }
}

fn Draft.add(edit self, addition: Addition, choices: Choices) {
  proved require @can_be_flown(choices), choices.allow(addition.line)

  claim @can_be_flown(choices)

  @lines[slot_of(addition.line)] = addition.line
  flight = Entry { ..addition.line, count: addition.added }
  for _, edit each in @tallies { each.add(flight, choices.tables) }
}

fn Draft.missing(self, need: Need, day: Date) -> Int {
  (@tallies.get(need) else panic("each need has a tally")).missing(day)
}

// What completes the first way that can be completed. There's nothing to add if none can, or if
// the rule is already met.
fn Draft.additions_for(self, rule: Rule, day: Date, choices: Choices) -> List<Addition> {
  claim every addition in result { choices.allow(addition.line) }

  if rule.any_of.any(way => way.all_of.all(need => @missing(need, day) == 0)) { return [] }
  for way in rule.any_of {
    if @complete(way, day, choices) is some(additions) { return additions }
  }

  []
}

// The draft isn't changed, since a later need may turn out to have no start.
fn Draft.complete(self, way: Way, day: Date, choices: Choices) -> List<Addition>? {
  claim if result is some(additions) {
    every addition in additions { choices.allow(addition.line) }
  }

  var pending = List<Addition>()
  for need in way.all_of {
    from = need.within.first_day(day)
    var missing = @missing(need, day)
    for earlier in pending {
      if earlier.line.date >= from and earlier.line.suits(need, choices.tables) {
        missing = max(0, missing - earlier.added)
      }
    }

    if missing == 0 { continue }
    whole = @place(need, day, choices, pending, _ => need.count)
    pending.push(whole else (try @place(need, day, choices, pending, planned => planned + missing)))
  }

  pending
}

// A need's line, at the best start that has room for it, after any move for spare days. `total`
// gives its count from the count that's already planned there, which is less than the need's, or
// the need wouldn't be short.
fn Draft.place(
  self,
  need: Need,
  day: Date,
  choices: Choices,
  pending: [Addition],
  total: pure fn(Int) -> Count,
) -> Addition? {
  claim if result is some(addition) { choices.allow(addition.line) }

  // Moved or not, all of the line counts toward its need on the failing day.
  claim if result is some(addition) {
    worth(addition.line, need, choices.tables, day, day) == addition.line.count
  }

  aircraft = need.on.first_where(kind => choices.preferred.has(kind)) else need.on[0]
  candidates: [Start] = if need.at_night { choices.at_night } else { choices.untimed }
  from = need.within.first_day(day)
  start = try starts.choose_with_spare(candidates, from, day, choices.spare, each => {
    // Most starts that are too short can be passed over without looking up their line.
    each.has_room(total(0), choices.free.circuit)
      and each.has_room(
        total(@planned(each.line(aircraft, need.of[0], need.count), pending)),
        choices.free.circuit,
      )
  })

  line = start.line(aircraft, need.of[0], need.count)
  planned = @planned(line, pending)
  Addition { line: Entry { ..line, count: total(planned) }, added: total(planned) - planned }
}

// The count that the same line has so far.
fn Draft.planned(self, line: Entry, pending: [Addition]) -> Int {
  slot = slot_of(line)
  if pending.last_where(each => slot_of(each.line) == slot) is some(last) { return last.line.count }
  @lines.get(slot)?.count else 0
}

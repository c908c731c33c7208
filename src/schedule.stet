// Chooses a season's flying, by adding lines wherever a rule would otherwise fail.
import time { Date }
import ./availability { Availability }
import ./calendar { Dates }
import ./darkness { Darkness }
import ./logbook { Entry, Logbook, worth }
import ./rulebook { Count, Need, Rule, Way }
import ./starts { Slot, Start }
import ./tally { Tally }

// The lines for `rules`, in no special order. Each is in one of the `preferred` aircraft kinds, if
// its need allows any, and is moved up to `spare` days earlier.
pub fn lines(
  log: Logbook,
  rules: [Rule],
  free: Availability,
  preferred: [Text],
  spare: Size,
) -> List<Entry> {
  claim every line in result { free.can_fly(line, log.darkness) }

  choices = Choices {
    free,
    tables: log.darkness,
    untimed: starts.untimed(free),
    at_night: starts.at_night(free, log.darkness),
    preferred,
    spare,
  }

  // Night rules go first, since their lines count for the others too.
  var draft = Draft.new(log, rules, free.season())
  draft.settle(rules.filter(rule => rule.has_night_need()), choices)
  draft.settle(rules.filter(rule => not rule.has_night_need()), choices)
  draft.lines.values()
}

// What the lines are chosen from.
type Choices {
  free: read Availability,
  tables: read Darkness,
  untimed: List<Start>,
  at_night: List<Start>,
  preferred: List<Text>,
  spare: Size,
}
  claim every start in @untimed { start.is_open(@free, @tables) }
  claim every start in @at_night { start is :night(_, _) and start.is_open(@free, @tables) }
  claim starts.is_latest_first(@untimed) and starts.is_latest_first(@at_night)

spec fn Choices.allow(self, line: Entry) -> Bool { @free.can_fly(line, @tables) }

// She can take `start`, and what she flies from it is recent enough, and dark enough, for `need`.
spec fn Choices.may_take(self, start: Start, need: Need, day: Date) -> Bool {
  start.is_open(@free, @tables)
    and (start is :night(_, _) or not need.at_night)
    and need.within.first_day(day) <= start.date() <= day
}

// The best start for a need that's short on `day`, among those that fit, after any move for spare
// days.
fn Choices.best_start(self, need: Need, day: Date, fits: pure fn(Start) -> Bool) -> Start? {
  claim if result is some(start) { fits(start) and @may_take(start, need, day) }

  candidates: [Start] = if need.at_night { @at_night } else { @untimed }
  starts.choose_with_spare(candidates, need.within.first_day(day), day, @spare, fits)
}

fn Choices.slot(self, need: Need, start: Start) -> Slot {
  claim every count: Count {
    if start.is_open(@free, @tables) and start.has_room(count, @free.circuit) {
      @allow(result.line(count))
    }
  }

  claim every count: Count {
    every day: Date {
      if @may_take(start, need, day) and start.has_room(count, @free.circuit) {
        counts_in_full(result.line(count), need, @tables, day)
      }
    }
  }

  aircraft = need.on.first_where(kind => @preferred.has(kind)) else need.on[0]
  start.slot(aircraft, need.of[0])
}

// A line that's new or raised. `added` is the part of its count that wasn't planned before.
data Addition { slot: Slot, count: Count, added: Count }

fn Addition.line(self) -> Entry { @slot.line(@count) }

// The flying that it adds to the plan.
fn Addition.flight(self) -> Entry { @slot.line(@added) }

// The lines so far, and what each need still lacks with them.
data Draft { lines: Map<Slot, Entry>, tallies: Map<Need, Tally> }

fn Draft.new(log: Logbook, rules: [Rule], season: Dates) -> Draft {
  needs = rules.flat_map(rule => rule.any_of).flat_map(way => way.all_of)
  Draft { lines: Map(), tallies: Map.of(needs, need => (need, Tally.new(log, [], need, season))) }
}

spec fn Draft.can_be_flown(self, choices: Choices) -> Bool {
  every _, line in @lines { choices.allow(line) }
}

fn Draft.settle(edit self, rules: [Rule], choices: Choices) {
  proved require @can_be_flown(choices)

  claim @can_be_flown(choices)

  for day in choices.free.season().days() {
    for rule in rules {
      additions = @additions_for(rule, day, choices)
      for addition in additions { @add(addition, choices) }
    }
  }
}

fn Draft.add(edit self, addition: Addition, choices: Choices) {
  proved require @can_be_flown(choices), choices.allow(addition.line())

  claim @can_be_flown(choices)

  @lines[addition.slot] = addition.line()
  flight = addition.flight()
  for _, edit each in @tallies { each.add(flight, choices.tables) }
}

fn Draft.missing(self, need: Need, day: Date) -> Int {
  (@tallies.get(need) else panic("each need has a tally")).missing(day)
}

// What completes the first way that can be completed. There's nothing to add if none can, or if
// the rule is already met.
fn Draft.additions_for(self, rule: Rule, day: Date, choices: Choices) -> List<Addition> {
  claim every addition in result { choices.allow(addition.line()) }

  if rule.any_of.any(way => way.all_of.all(need => @missing(need, day) == 0)) { return [] }
  for way in rule.any_of {
    if @complete(way, day, choices) is some(additions) { return additions }
  }

  []
}

// The draft isn't changed, since a later need may turn out to have no start.
fn Draft.complete(self, way: Way, day: Date, choices: Choices) -> List<Addition>? {
  claim if result is some(additions) {
    every addition in additions { choices.allow(addition.line()) }
  }

  var pending = List<Addition>()
  for need in way.all_of {
    from = need.within.first_day(day)
    var missing = @missing(need, day)
    for earlier in pending {
      if earlier.slot.date >= from and earlier.flight().suits(need, choices.tables) {
        missing = max(0, missing - earlier.added)
      }
    }

    if missing == 0 { continue }
    whole = @whole_line(need, day, choices, pending)
    pending.push(whole else (try @top_up(need, missing, day, choices, pending)))
  }

  pending
}

// A line with a need's whole count. Less than that is planned in its slot, or the need wouldn't be
// short.
fn Draft.whole_line(
  self,
  need: Need,
  day: Date,
  choices: Choices,
  pending: [Addition],
) -> Addition? {
  claim if result is some(addition) { choices.allow(addition.line()) }
  claim if result is some(addition) { counts_in_full(addition.line(), need, choices.tables, day) }

  start = try choices.best_start(need, day, each => each.has_room(need.count, choices.free.circuit))
  slot = choices.slot(need, start)
  Addition { slot, count: need.count, added: need.count - @planned(slot, pending) }
}

// A line with just what's `missing`, on top of what's already planned in its slot.
fn Draft.top_up(
  self,
  need: Need,
  missing: Count,
  day: Date,
  choices: Choices,
  pending: [Addition],
) -> Addition? {
  claim if result is some(addition) { choices.allow(addition.line()) }
  claim if result is some(addition) { counts_in_full(addition.line(), need, choices.tables, day) }

  circuit = choices.free.circuit
  start = try choices.best_start(need, day, each => {
    // Most starts that are too short can be passed over without looking up their slot.
    each.has_room(missing, circuit)
      and each.has_room(@planned(choices.slot(need, each), pending) + missing, circuit)
  })

  slot = choices.slot(need, start)
  Addition { slot, count: @planned(slot, pending) + missing, added: missing }
}

// Moved or not, all of a line counts toward its need on the failing day.
spec fn counts_in_full(line: Entry, need: Need, tables: Darkness, day: Date) -> Bool {
  worth(line, need, tables, day, day) == line.count
}

// The count that a slot has so far.
fn Draft.planned(self, slot: Slot, pending: [Addition]) -> Int {
  if pending.last_where(each => each.slot == slot) is some(last) { return last.count }
  @lines.get(slot)?.count else 0
}

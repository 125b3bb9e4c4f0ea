// Draws a whole campaign file at random, and works out what each command should print by trying the
// days one by one. It calls none of the program's code.
import random { Rng }
import ./model_calendars { Era, Realm, between, day_words, draw_realms, one_of, window_size }

// A condition as it's written, and whether it holds on each day of the window.
pub data Term { text: Text, holds: List<Bool> }

// `story` has the days of an event with more than "when" lines. `excuse` is what the warning about
// one with a leader should say.
pub data Event { title: Text, line: Int, clauses: List<Term>, story: Term?, excuse: Text? }

// The event holds on the days when all of these do.
pub fn Event.terms(self) -> List<Term> {
  if @story is some(days) { [days] } else { @clauses }
}

// An event's "follows" or "foretells" line, and its "gap" if it has one.
data Lead { leader: Event, verb: Text, gap: (Int, Int)?, unit: Text }

data Moon { name: Text, phases: List<Int> }  // Each is an index into `phase_names`.

// Its days count from the start of the window. `starts` ends with the day after the campaign.
pub data Model {
  era: Era,
  file: Text,
  realms: List<Realm>,
  moons: List<Moon> = [],
  cycles: List<Term> = [],
  starts: List<Int> = [],
  events: List<Event> = [],
}

const phase_names: List<Text> = [
  "new", "waxing crescent", "first quarter", "waxing gibbous",
  "full", "waning gibbous", "last quarter", "waning crescent",
]

fn term(text: Str, holds: fn(Int) -> Bool) -> Term {
  Term { text, holds: List.filled_by(window_size, holds) }
}

pub fn all_hold(terms: [Term], at: Int) -> Bool { terms.all(each => each.holds[at]) }

pub fn Model.turn_count(self) -> Int { @starts.size - 1 }

pub fn Model.end(self) -> Int { @starts[@turn_count()] }

// This is 0 before the campaign, and one more than the last turn after it.
fn Model.turn_of(self, at: Int) -> Int { @starts.count(start => start <= at) }

fn Model.add_moon(edit self, edit rng: Rng, name: Text) {
  tenths = between(edit rng, 40, 200)
  known = rng.below(window_size)
  known_phase = one_of(edit rng, [0, 4])
  date = day_words(edit rng, @era, @realms, known)
  period = "{tenths / 10}.{tenths % 10}"
  @file.add("moon {name} every {period} days, {phase_names[known_phase]} on {date}\n")

  // The moments are in 40ths of a day, from many periods before noon on the known day.
  var phases = List<Int>(), moment = known * 40 + 20 - 4 * tenths * window_size, phase = known_phase
  while phases.size < window_size {
    day = moment.floor_div(40)
    moment += tenths
    for at in max(day, 0)..moment.floor_div(40) {
      phases.push(if at == day { phase } else { phase + 1 })
    }

    phase = (phase + 2) % 8
  }

  @moons.push(Moon { name, phases })
}

fn Model.add_cycle(edit self, edit rng: Rng, name: Text) {
  period = between(edit rng, 2, 12)
  length = between(edit rng, 1, period / 2)
  first = rng.below(window_size)
  date = day_words(edit rng, @era, @realms, first)
  @file.add("cycle {name} every {period} days for {length} days from {date}\n")
  @cycles.push(term(name, at => (at - first).floor_mod(period) < length))
}

// Something that one of the calendars says of some day.
fn Model.draw_calendar_term(self, edit rng: Rng) -> Term {
  realm = one_of(edit rng, @realms)
  days = realm.days
  known = one_of(edit rng, days)
  place = "in {realm.name}"
  match (rng.below(6), known.weekday, known.season, known.ruler) {
    (0, some(name), _, _) => term("{name} {place}", at => days[at].weekday == name)
    (1, _, some(name), _) => term("{name} {place}", at => days[at].season == name)
    (2, _, _, some(name)) => term("{name} {place}", at => days[at].ruler == name)
    (3, _, _, _) => term("{known.in_year} {place}", at => days[at].in_year == known.in_year)
    (4, _, _, _) if known.day <= realm.last_monthday => term(
      "monthday {known.day} {place}",
      at => days[at].day == known.day and not days[at].is_festival,
    )
    else => term("{known.month} {place}", at => days[at].month == known.month)
  }
}

fn Model.draw_fixed_term(self, edit rng: Rng) -> Term {
  var first = rng.below(window_size), last = first
  var span = day_words(edit rng, @era, @realms, first)
  if not @starts.is_empty() and rng.below(2) == 0 {
    turn = between(edit rng, 1, @turn_count())
    (span, first, last) = ("turn {turn}", @starts[turn - 1], @starts[turn] - 1)
  }

  match rng.below(3) {
    0 => term("before {span}", at => at < first)
    1 => term("after {span}", at => at > last)
    else => term("on {span}", at => first <= at <= last)
  }
}

fn Model.draw_term(self, edit rng: Rng) -> Term {
  match rng.below(10) {
    0 => {
      inner = @draw_term(edit rng)
      term("not {inner.text}", at => not inner.holds[at])
    }
    1 => {
      parts = List.filled_by(3, _ => @draw_term(edit rng))
      text = "({parts[0].text} or {parts[1].text} and {parts[2].text})"
      term(text, at => parts[0].holds[at] or all_hold(parts[1..], at))
    }
    2 | 3 => {
      moon = one_of(edit rng, @moons)
      phase = rng.below(8)
      is_met = rng.below(3) > 0
      text = "{moon.name} is {if is_met { "" } else { "not " }}{phase_names[phase]}"
      term(text, at => (moon.phases[at] == phase) == is_met)
    }
    4 => one_of(edit rng, @cycles)
    5 => @draw_fixed_term(edit rng)
    else => @draw_calendar_term(edit rng)
  }
}

fn Model.add_campaign(edit self, edit rng: Rng) {
  first = between(edit rng, 30, 70)
  count = between(edit rng, 1, 8)
  opener = @draw_term(edit rng)
  var starts: List<Int> = [first], rule = "starting when {opener.text}"
  for at in first + 1..window_size - 40 {
    if opener.holds[at] and not opener.holds[at - 1] and starts.size <= count { starts.push(at) }
  }

  if starts.size <= count or rng.below(3) == 0 {
    lengths = List.filled_by(between(edit rng, 1, 3), _ => between(edit rng, 1, 16))
    rule = "of {lengths.map(length => "{length}").join(", ")} days"
    starts = [first]
    for turn in 0..count { starts.push(starts[turn] + lengths[turn % lengths.size]) }
  }

  date = day_words(edit rng, @era, @realms, first)
  @file.add("campaign The War\n  start {date}\n  turns {count} {rule}\n")
  @starts = starts
}

// A warning looks ahead for the event, and only the latest window has all the days that follow.
fn Model.can_foresee(self, clauses: [Term]) -> Bool {
  @era == :latest or any at in @starts[0]..window_size { all_hold(clauses, at) }
}

// The file's order isn't the alphabet's.
fn Model.next_title(self) -> Text { "Omen {19 - @events.size}" }

fn Model.add_event(edit self, edit rng: Rng) {
  clauses = List.filled_by(between(edit rng, 1, 3), _ => @draw_term(edit rng))
  if not @can_foresee(clauses) { return }

  title = @next_title()
  @events.push(Event { title, line: @file.count("\n") + 1, clauses, story: none, excuse: none })
  joint = if rng.below(2) == 0 { " and " } else { "\n  when " }
  @file.add("event {title}\n  when {clauses.map(clause => clause.text).join(joint)}\n")
}

fn Model.draw_lead(self, edit rng: Rng) -> Lead {
  (unit, scale) = if rng.below(2) == 0 { ("days", 9) } else { ("turns", 2) }
  least = between(edit rng, 1, scale)
  most = least + one_of(edit rng, [0, 1, scale, 9999])
  Lead {
    leader: one_of(edit rng, @events.last_items(one_of(edit rng, [1, 99]))),
    verb: one_of(edit rng, ["follows", "foretells"]),
    gap: if rng.below(3) == 0 { none } else { (least, most) },
    unit,
  }
}

// Each of the leader's occurrences steps away a day at a time, until a day fits.
fn Model.picks(self, lead: Lead, clauses: [Term]) -> List<Int> {
  var picks = List<Int>()
  for (first, last) in @runs(lead.leader.terms()) {
    (from, step) = if lead.verb == "follows" { (last, 1) } else { (first, -1) }
    var at = from + step
    while @starts[0] <= at < @end() {
      away = if lead.unit == "days" { at - from } else { @turn_of(at) - @turn_of(from) }
      is_in_gap = if lead.gap is some((least, most)) { least <= away.abs() <= most } else { true }
      if is_in_gap and all_hold(clauses, at) {
        picks.push(at)
        break
      }

      at += step
    }
  }

  picks
}

// Adds an event that has a leader, a limit or both, with its lines in any order.
fn Model.add_story(edit self, edit rng: Rng) {
  has_leader = not @events.is_empty() and rng.below(4) > 0
  clauses = List.filled_by(rng.below(2) + Int(not has_leader), _ => @draw_term(edit rng))
  if not has_leader and not @can_foresee(clauses) { return }

  var lines = clauses.map(clause => "when {clause.text}"), runs = @runs(clauses)
  var excuse: Text? = none
  if has_leader {
    lead = @draw_lead(edit rng)
    lines.push("{lead.verb} {lead.leader.title}")
    if lead.gap is some((least, most)) {
      lines.push("gap {least}{if most > least { " to {most}" } else { "" }} {lead.unit}")
    }

    picks = @picks(lead, clauses)
    runs = @runs([term("", at => picks.has(at))])
    is_led = @occurs(lead.leader.terms())
    cause = if is_led { "does occur, but no day fits" } else { "never occurs" }
    excuse = "  It {lead.verb} \"{lead.leader.title}\", which {cause}."
  }

  if not has_leader or rng.below(3) == 0 {
    limit = between(edit rng, 1, 5)
    lines.push("at most {limit.with_noun("time")}")
    runs.truncate(limit)
  }

  title = @next_title()
  story = term(title, at => runs.any(((first, last)) => first <= at <= last))
  @events.push(Event { title, line: @file.count("\n") + 1, clauses, story, excuse })
  rng.shuffle(edit lines)
  @file.add("event {title}\n{lines.map(line => "  {line}\n").join("")}")
}

pub fn draw_model(edit rng: Rng, era: Era) -> Model {
  realms = draw_realms(edit rng, era)
  var model = Model { era, file: realms.map(realm => realm.block).join(""), realms }
  for name in ["Pale", "Red Eye"] { model.add_moon(edit rng, name) }
  for name in ["Fair", "Comet"] { model.add_cycle(edit rng, name) }
  model.add_campaign(edit rng)
  for _ in 0..rng.below(10) { model.add_event(edit rng) }
  for _ in 0..rng.below(10) { model.add_story(edit rng) }
  model
}

fn table_text(rows: [(Text, Text)]) -> Text {
  width = rows.map(row => row.0.size).max() else 0
  rows.map(((name, value)) => "  {name.pad_end(width)}  {value}\n").join("")
}

pub fn Model.date_output(self, at: Int) -> Text {
  var rows = @realms.map(realm => {
    known = realm.days[at]
    var notes = List<Text>()
    if known.reign is not none { notes.push("the year {known.year}") }
    if known.season is some(season) { notes.push(season) }
    if known.is_festival and not realm.week.is_empty() { notes.push("outside the week") }
    (realm.name, known.text() + if notes.is_empty() { "" } else { " ({notes.join(", ")})" })
  })

  for moon in @moons { rows.push((moon.name, phase_names[moon.phases[at]])) }
  for cycle in @cycles.filter(cycle => cycle.holds[at]) { rows.push((cycle.text, "today")) }
  for event in @events {
    if all_hold(event.terms(), at) { rows.push(("Event", event.title)) }
  }

  place = match @turn_of(at) {
    0 => "before the campaign"
    turn if turn <= @turn_count() => "in turn {turn}"
    else => "after the campaign"
  }

  "Day {@era.first_day + at}, {place}\n{table_text(rows)}"
}

// The first and last days of each run of matching days in the campaign.
fn Model.runs(self, clauses: [Term]) -> List<(Int, Int)> {
  var runs = List<(Int, Int)>()
  for at in @starts[0]..@end() {
    if not all_hold(clauses, at) { continue }
    if runs.last()?.1 == at - 1 { runs[runs.size - 1].1 = at } else { runs.push((at, at)) }
  }

  runs
}

pub fn Model.occurs(self, clauses: [Term]) -> Bool { not @runs(clauses).is_empty() }

fn Model.run_text(self, home: Realm, first: Int, last: Int) -> Text {
  onward = if @turn_of(last) > @turn_of(first) { ", into turn {@turn_of(last)}" } else { "" }
  home.days[first].text() + if first == last { "" } else { " ({last - first + 1} days{onward})" }
}

pub fn Model.find_output(self, home: Realm, clauses: [Term]) -> Text {
  @runs(clauses)
    .map(((first, last)) => "Turn {@turn_of(first)}: {@run_text(home, first, last)}\n")
    .join("")
}

fn moon_text(moon: Moon, home: Realm, first: Int, last: Int) -> Text {
  var marks = List<Text>()
  for at in first..=last {
    phase = phase_names[moon.phases[at]]
    if phase is "new" | "full" { marks.push("{phase} on {home.days[at].in_year}") }
  }

  if not marks.is_empty() { return marks.join(", ") }
  if moon.phases[last] is 1..=3 { "waxing" } else { "waning" }
}

fn Model.page(self, home: Realm, turn: Int) -> Text {
  (first, last) = (@starts[turn - 1], @starts[turn] - 1)
  var rows = @realms.map(realm => {
    ends = if first == last { [first][..] } else { [first, last][..] }
    (realm.name, ends.map(at => realm.days[at].text()).join(" to "))
  })

  for moon in @moons { rows.push((moon.name, moon_text(moon, home, first, last))) }

  var page = "Turn {turn} ({(last - first + 1).with_noun("day")})\n{table_text(rows)}"
  for at in first..=last {
    for event in @events {
      (_, end) = @runs(event.terms()).first_where(run => run.0 == at) else continue
      page.add("  * {event.title}: {@run_text(home, at, end)}\n")
    }
  }

  page
}

pub fn Model.almanac_output(self, home: Realm, first: Int, last: Int) -> Text {
  var output = "The War\n"
  for turn in first..=last { output.add("\n{@page(home, turn)}") }
  output
}

pub fn Model.check_output(self) -> Text {
  rows = @events.map(event => {
    turns = @runs(event.terms()).map(run => @turn_of(run.0))
    [first, ..] = turns else return (event.title, "never")
    last = turns[turns.size - 1]
    span = if first == last { "in turn {first}" } else { "from turn {first} to turn {last}" }
    (event.title, "{turns.size.with_noun("time")}, {span}")
  })

  days = @end() - @starts[0]
  "The War ({@turn_count().with_noun("turn")}, {days.with_noun("day")})\n{table_text(rows)}"
}

fn Event.warning_size(self) -> Int {
  if @excuse is none { 3 } else { 2 }
}

// Several explanations may be true, so this checks the one that's given. `lines` are a warning's.
pub fn Model.expect_warning(self, home: Realm, name: Str, event: Event, lines: [Str]) {
  expect lines.size == event.warning_size()
  expect lines[0] == "warning: \"{name}\" never occurs during the campaign"
  if event.excuse is some(excuse) {
    expect lines[1] == excuse
    return
  }

  clauses = event.clauses
  (cause, listed) = lines[1].cut_text(" in that time: ")
  conflict = (listed else "").split_text("; ").map(text => {
    clauses.first_where(clause => clause.text == text) else panic("{text} isn't the event's")
  })

  expect cause
    == if conflict.size == 1 { "  This never holds" } else { "  These never hold together" }
  expect not @occurs(conflict)

  for at in @end()..window_size {
    if not all_hold(clauses, at) { continue }
    wait = (at - @end() + 1).with_noun("day")
    expect lines[2] == "  It next occurs {wait} after the campaign, on {home.days[at].text()}."
    return
  }

  if lines[2].strip_prefix("  It can never occur, as the cycles repeat every ") is some(rest) {
    period = rest.cut(' ').0.to_int() else panic("the period is a small number")
    expect rest == "{period.with_noun("day")}." and @starts[0] + period <= window_size
    expect every at in 0..window_size { not all_hold(conflict, at) }
    expect conflict.all(clause => clause.holds[period..] == clause.holds[..window_size - period])
  } else {
    days = (window_size - @end()).with_noun("day")
    expect lines[2] == "  Nor does it occur within {days} after the campaign."
  }
}

// There has to be a warning for each event that never occurs, and for no other.
pub fn Model.expect_warnings(self, home: Realm, file_name: Str, stderr: Str) {
  missed = @events.filter(event => not @occurs(event.terms()))
  lines = stderr.lines()
  expect lines.size == missed.sum(event => event.warning_size())

  var at = 0
  for event in missed {
    (place, heading) = lines[at].cut(' ')
    expect place == "{file_name}:{event.line}:"
    rest = lines[at + 1..at + event.warning_size()]
    @expect_warning(home, event.title, event, [heading else ""] + rest)
    at += event.warning_size()
  }
}

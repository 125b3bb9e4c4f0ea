// Draws a whole campaign file at random, and works out what each command should print by trying the
// days one by one. It calls none of the program's code.
import random { Rng }
import ./model_calendars { Era, Realm, between, day_words, draw_realms, one_of, window_size }

// A condition as it's written, and whether it holds on each day of the window.
pub data Term { text: Text, holds: List<Bool> }

pub data Event { title: Text, line: Int, clauses: List<Term> }
data Moon { name: Text, phases: List<Int> }  // Each is an index into `phase_names`.

// Its days count from the start of the window. `starts` ends with the day after the campaign.
pub data Model {
  era: Era,
  file: Text,
  realms: List<Realm>,
  moons: List<Moon> = [],
  cycles: List<Term> = [],
  starts: List<Int> = [],
  events: List<Event> = [],
}

const phase_names: List<Text> = [
  "new", "waxing crescent", "first quarter", "waxing gibbous",
  "full", "waning gibbous", "last quarter", "waning crescent",
]

fn term(text: Str, holds: fn(Int) -> Bool) -> Term {
  Term { text, holds: List.filled_by(window_size, holds) }
}

pub fn all_hold(terms: [Term], at: Int) -> Bool { terms.all(each => each.holds[at]) }

pub fn Model.turn_count(self) -> Int { @starts.size - 1 }

pub fn Model.end(self) -> Int { @starts[@turn_count()] }

// This is 0 before the campaign, and one more than the last turn after it.
fn Model.turn_of(self, at: Int) -> Int { @starts.count(start => start <= at) }

fn Model.add_moon(edit self, edit rng: Rng, name: Text) {
  tenths = between(edit rng, 40, 200)
  known = rng.below(window_size)
  known_phase = one_of(edit rng, [0, 4])
  date = day_words(edit rng, @era, @realms, known)
  period = "{tenths / 10}.{tenths % 10}"
  @file.add("moon {name} every {period} days, {phase_names[known_phase]} on {date}\n")

  // The moments are in 40ths of a day, from many periods before noon on the known day.
  var phases = List<Int>(), moment = known * 40 + 20 - 4 * tenths * window_size, phase = known_phase
  while phases.size < window_size {
    day = moment.floor_div(40)
    moment += tenths
    for at in max(day, 0)..moment.floor_div(40) {
      phases.push(if at == day { phase } else { phase + 1 })
    }

    phase = (phase + 2) % 8
  }

  @moons.push(Moon { name, phases })
}

fn Model.add_cycle(edit self, edit rng: Rng, name: Text) {
  period = between(edit rng, 2, 12)
  length = between(edit rng, 1, period / 2)
  first = rng.below(window_size)
  date = day_words(edit rng, @era, @realms, first)
  @file.add("cycle {name} every {period} days for {length} days from {date}\n")
  @cycles.push(term(name, at => (at - first).floor_mod(period) < length))
}

// Something that one of the calendars says of some day.
fn Model.draw_calendar_term(self, edit rng: Rng) -> Term {
  realm = one_of(edit rng, @realms)
  days = realm.days
  known = one_of(edit rng, days)
  place = "in {realm.name}"
  match (rng.below(6), known.weekday, known.season, known.reign) {
    (0, some(name), _, _) => term("{name} {place}", at => days[at].weekday == name)
    (1, _, some(name), _) => term("{name} {place}", at => days[at].season == name)
    (2, _, _, some((name, _))) => term("{name} {place}", at => days[at].reign?.0 == name)
    (3, _, _, _) => term("{known.in_year} {place}", at => days[at].in_year == known.in_year)
    (4, _, _, _) if known.day <= realm.last_monthday => term(
      "monthday {known.day} {place}",
      at => days[at].day == known.day and not days[at].is_festival,
    )
    else => term("{known.month} {place}", at => days[at].month == known.month)
  }
}

fn Model.draw_fixed_term(self, edit rng: Rng) -> Term {
  var first = rng.below(window_size), last = first
  var span = day_words(edit rng, @era, @realms, first)
  if not @starts.is_empty() and rng.below(2) == 0 {
    turn = between(edit rng, 1, @turn_count())
    (span, first, last) = ("turn {turn}", @starts[turn - 1], @starts[turn] - 1)
  }

  match rng.below(3) {
    0 => term("before {span}", at => at < first)
    1 => term("after {span}", at => at > last)
    else => term("on {span}", at => first <= at <= last)
  }
}

fn Model.draw_term(self, edit rng: Rng) -> Term {
  match rng.below(10) {
    0 => {
      inner = @draw_term(edit rng)
      term("not {inner.text}", at => not inner.holds[at])
    }
    1 => {
      parts = List.filled_by(3, _ => @draw_term(edit rng))
      text = "({parts[0].text} or {parts[1].text} and {parts[2].text})"
      term(text, at => parts[0].holds[at] or all_hold(parts[1..], at))
    }
    2 | 3 => {
      moon = one_of(edit rng, @moons)
      phase = rng.below(8)
      is_met = rng.below(3) > 0
      text = "{moon.name} is {if is_met { "" } else { "not " }}{phase_names[phase]}"
      term(text, at => (moon.phases[at] == phase) == is_met)
    }
    4 => one_of(edit rng, @cycles)
    5 => @draw_fixed_term(edit rng)
    else => @draw_calendar_term(edit rng)
  }
}

fn Model.add_campaign(edit self, edit rng: Rng) {
  first = between(edit rng, 30, 70)
  count = between(edit rng, 1, 8)
  opener = @draw_term(edit rng)
  var starts: List<Int> = [first], rule = "starting when {opener.text}"
  for at in first + 1..window_size - 40 {
    if opener.holds[at] and not opener.holds[at - 1] and starts.size <= count { starts.push(at) }
  }

  if starts.size <= count or rng.below(3) == 0 {
    lengths = List.filled_by(between(edit rng, 1, 3), _ => between(edit rng, 1, 16))
    rule = "of {lengths.map(length => "{length}").join(", ")} days"
    starts = [first]
    for turn in 0..count { starts.push(starts[turn] + lengths[turn % lengths.size]) }
  }

  date = day_words(edit rng, @era, @realms, first)
  @file.add("campaign The War\n  start {date}\n  turns {count} {rule}\n")
  @starts = starts
}

fn Model.add_event(edit self, edit rng: Rng) {
  clauses = List.filled_by(between(edit rng, 1, 3), _ => @draw_term(edit rng))

  // A warning looks ahead for the event, and only the latest window has all the days that follow.
  if @era != :latest and not (any at in @starts[0]..window_size { all_hold(clauses, at) }) {
    return
  }

  title = "Omen {9 - @events.size}"  // The file's order isn't the alphabet's.
  @events.push(Event { title, line: @file.count("\n") + 1, clauses })
  joint = if rng.below(2) == 0 { " and " } else { "\n  when " }
  @file.add("event {title}\n  when {clauses.map(clause => clause.text).join(joint)}\n")
}

pub fn draw_model(edit rng: Rng, era: Era) -> Model {
  realms = draw_realms(edit rng, era)
  var model = Model { era, file: realms.map(realm => realm.block).join(""), realms }
  for name in ["Pale", "Red Eye"] { model.add_moon(edit rng, name) }
  for name in ["Fair", "Comet"] { model.add_cycle(edit rng, name) }
  model.add_campaign(edit rng)
  for _ in 0..rng.below(10) { model.add_event(edit rng) }
  model
}

fn table_text(rows: [(Text, Text)]) -> Text {
  width = rows.map(row => row.0.size).max() else 0
  rows.map(((name, value)) => "  {name.pad_end(width)}  {value}\n").join("")
}

pub fn Model.date_output(self, at: Int) -> Text {
  var rows = @realms.map(realm => {
    known = realm.days[at]
    var notes = List<Text>()
    if known.reign is not none { notes.push("the year {known.year}") }
    if known.season is some(season) { notes.push(season) }
    if known.is_festival and not realm.week.is_empty() { notes.push("outside the week") }
    (realm.name, known.text() + if notes.is_empty() { "" } else { " ({notes.join(", ")})" })
  })

  for moon in @moons { rows.push((moon.name, phase_names[moon.phases[at]])) }
  for cycle in @cycles.filter(cycle => cycle.holds[at]) { rows.push((cycle.text, "today")) }
  for event in @events {
    if all_hold(event.clauses, at) { rows.push(("Event", event.title)) }
  }

  place = match @turn_of(at) {
    0 => "before the campaign"
    turn if turn <= @turn_count() => "in turn {turn}"
    else => "after the campaign"
  }

  "Day {@era.first_day + at}, {place}\n{table_text(rows)}"
}

// The first and last days of each run of matching days in the campaign.
fn Model.runs(self, clauses: [Term]) -> List<(Int, Int)> {
  var runs = List<(Int, Int)>()
  for at in @starts[0]..@end() {
    if not all_hold(clauses, at) { continue }
    if runs.last()?.1 == at - 1 { runs[runs.size - 1].1 = at } else { runs.push((at, at)) }
  }

  runs
}

pub fn Model.occurs(self, clauses: [Term]) -> Bool { not @runs(clauses).is_empty() }

fn Model.run_text(self, home: Realm, first: Int, last: Int) -> Text {
  onward = if @turn_of(last) > @turn_of(first) { ", into turn {@turn_of(last)}" } else { "" }
  home.days[first].text() + if first == last { "" } else { " ({last - first + 1} days{onward})" }
}

pub fn Model.find_output(self, home: Realm, clauses: [Term]) -> Text {
  @runs(clauses)
    .map(((first, last)) => "Turn {@turn_of(first)}: {@run_text(home, first, last)}\n")
    .join("")
}

fn moon_text(moon: Moon, home: Realm, first: Int, last: Int) -> Text {
  var marks = List<Text>()
  for at in first..=last {
    phase = phase_names[moon.phases[at]]
    if phase is "new" | "full" { marks.push("{phase} on {home.days[at].in_year}") }
  }

  if not marks.is_empty() { return marks.join(", ") }
  if moon.phases[last] is 1..=3 { "waxing" } else { "waning" }
}

fn Model.page(self, home: Realm, turn: Int) -> Text {
  (first, last) = (@starts[turn - 1], @starts[turn] - 1)
  var rows = @realms.map(realm => {
    ends = if first == last { [first][..] } else { [first, last][..] }
    (realm.name, ends.map(at => realm.days[at].text()).join(" to "))
  })

  for moon in @moons { rows.push((moon.name, moon_text(moon, home, first, last))) }

  var page = "Turn {turn} ({(last - first + 1).with_noun("day")})\n{table_text(rows)}"
  for at in first..=last {
    for event in @events {
      (_, end) = @runs(event.clauses).first_where(run => run.0 == at) else continue
      page.add("  * {event.title}: {@run_text(home, at, end)}\n")
    }
  }

  page
}

pub fn Model.almanac_output(self, home: Realm, first: Int, last: Int) -> Text {
  var output = "The War\n"
  for turn in first..=last { output.add("\n{@page(home, turn)}") }
  output
}

pub fn Model.check_output(self) -> Text {
  rows = @events.map(event => {
    turns = @runs(event.clauses).map(run => @turn_of(run.0))
    [first, ..] = turns else return (event.title, "never")
    last = turns[turns.size - 1]
    span = if first == last { "in turn {first}" } else { "from turn {first} to turn {last}" }
    (event.title, "{turns.size.with_noun("time")}, {span}")
  })

  days = @end() - @starts[0]
  "The War ({@turn_count().with_noun("turn")}, {days.with_noun("day")})\n{table_text(rows)}"
}

// Several explanations may be true, so this checks the one that's given. `lines` are a warning's.
pub fn Model.expect_warning(self, home: Realm, name: Str, clauses: [Term], lines: [Str]) {
  expect lines.size == 3
  expect lines[0] == "warning: \"{name}\" never occurs during the campaign"

  (cause, listed) = lines[1].cut_text(" in that time: ")
  conflict = (listed else "").split_text("; ").map(text => {
    clauses.first_where(clause => clause.text == text) else panic("{text} isn't the event's")
  })

  expect cause
    == if conflict.size == 1 { "  This never holds" } else { "  These never hold together" }
  expect not @occurs(conflict)

  for at in @end()..window_size {
    if not all_hold(clauses, at) { continue }
    wait = (at - @end() + 1).with_noun("day")
    expect lines[2] == "  It next occurs {wait} after the campaign, on {home.days[at].text()}."
    return
  }

  if lines[2].strip_prefix("  It can never occur, as the cycles repeat every ") is some(rest) {
    period = rest.cut(' ').0.to_int() else panic("the period is a small number")
    expect rest == "{period.with_noun("day")}." and @starts[0] + period <= window_size
    expect every at in 0..window_size { not all_hold(conflict, at) }
    expect conflict.all(clause => clause.holds[period..] == clause.holds[..window_size - period])
  } else {
    days = (window_size - @end()).with_noun("day")
    expect lines[2] == "  Nor does it occur within {days} after the campaign."
  }
}

// There has to be a warning for each event that never occurs, and for no other.
pub fn Model.expect_warnings(self, home: Realm, file_name: Str, stderr: Str) {
  missed = @events.filter(event => not @occurs(event.clauses))
  lines = stderr.lines()
  expect lines.size == 3 * missed.size
  for at, event in missed {
    (place, heading) = lines[3 * at].cut(' ')
    expect place == "{file_name}:{event.line}:"
    @expect_warning(home, event.title, event.clauses, [
      heading else "",
      lines[3 * at + 1],
      lines[3 * at + 2],
    ])
  }
}

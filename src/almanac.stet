// What happens in each turn of a campaign, as text.
import ./condition { Clause, Condition }
import ./days { Day }
import ./diagnosis { diagnose }
import ./kingdom { Kingdom }
import ./layout { indented_table }
import ./moon { Moon, Phase }
import ./schedule { Occurrence, Walk, all_beginnings, begins, is_due, is_whole, occurrences }
import ./story { Timing }
import ./tokens { problem }
import ./world { Campaign, Event, World }

// `home` is the kingdom in whose calendar events are dated.
pub data Almanac { world: read World, campaign: read Campaign, home: read Kingdom }

// With no name, events are dated in the file's first calendar.
pub fn Almanac.new(world: World, calendar_name: Text?) -> Almanac {
  campaign = world.campaign else fail problem("the file has no campaign")
  home = if calendar_name is some(name) { world.kingdom(name) } else { world.first_kingdom() }
  Almanac { world, campaign, home }
}

// Passes on a line for each occurrence.
pub fn Almanac.list<E>(self, event: Condition, add: fn(Str) fails E) {
  // The lines are for the campaign's occurrences, each once and in order, with its own turn.
  claim before Almanac.add_line(_, turn, found, _) {
    is_due(event, @campaign.turns, Almanac.add_line.calls.size, turn, found)
  }

  claim if succeeds {
    Almanac.add_line.calls.size == all_beginnings(event, @campaign.turns).size
  }

  var walk = Walk(event, @campaign.turns)
  while walk.next() is some(found) {
    invariant walk.count() == Almanac.add_line.calls.size

    @add_line(@turn_of(found.first), found, add)
  }
}

fn Almanac.turn_of(self, day: Day) -> Int {
  @campaign.turns.turn_of(day) else panic("an occurrence is in the campaign")
}

// A claim can't name the calls of a callback, so they all go through here.
fn Almanac.add_line<E>(self, turn: Int, found: Occurrence, add: fn(Str) fails E) {
  add("Turn {turn}: {@when(found, turn)}\n")
}

// An occurrence of the event that has this key in the world's events.
data Omen { key: Str, title: Str, found: Occurrence }

spec fn Almanac.is_omen(self, omen: Omen, turn: Int) -> Bool {
  @world.events.get(omen.key) is some(event)
    and omen.title == event.title
    and is_whole(event.timing.condition(), @campaign.turns, omen.found)
    and @campaign.turns.has(turn, omen.found.first)
}

spec fn has_no_repeat(omens: [Omen]) -> Bool {
  every i in 0..omens.size {
    every j in i + 1..omens.size {
      omens[i].key != omens[j].key or omens[i].found.first != omens[j].found.first
    }
  }
}

// The occurrences of all the events that belong to a turn, in order of date.
fn Almanac.omens(self, turn: Int) -> List<Omen> {
  claim every omen in result { @is_omen(omen, turn) }
  claim every key, event in @world.events {
    every day: Day {
      if @campaign.turns.has(turn, day) and begins(event.timing.condition(), @campaign.turns, day) {
        any omen in result { omen.key == key and omen.found.first == day }
      }
    }
  }

  claim has_no_repeat(result)
  claim every i in 1..result.size { result[i - 1].found.first <= result[i].found.first }

  var omens = List<Omen>()
  for key, event in @world.events {
    invariant has_no_repeat(omens) and every omen in omens { not _rest.has(omen.key) }

    listed = occurrences(event.timing.condition(), @campaign.turns, turn)
    spec earlier = omens
    for at, found in listed {
      invariant omens.size == earlier.size + at
      invariant every i in 0..earlier.size { identical(omens[i], earlier[i]) }

      omens.push(Omen { key, title: event.title, found })
    }
  }

  omens.sort_by(omen => omen.found.first)
  omens
}

fn Almanac.omen_line(self, omen: Omen, turn: Int) -> Text {
  "  * {omen.title}: {@when(omen.found, turn)}\n"
}

// Passes on the campaign's title, and then the pages of the turns from `first` to `last`.
pub fn Almanac.pages<E>(self, first: Int, last: Int, add: fn(Str) fails E) {
  require 1 <= first <= last <= @campaign.turns.count()
  claim before Almanac.add_page(_, turn, _) { turn == first + Almanac.add_page.calls.size }
  claim if succeeds { Almanac.add_page.calls.size == last - first + 1 }

  add("{@campaign.title}\n")
  for turn in first..last + 1 { @add_page(turn, add) }
}

fn Almanac.add_page<E>(self, turn: Int, add: fn(Str) fails E) { add("\n{@page(turn)}") }

// A turn's dates in every calendar, its new and full moons, and then its events in order of date.
fn Almanac.page(self, turn: Int) -> Text {
  claim every omen in @omens(turn) { result.contains(@omen_line(omen, turn)) }

  var page = @heading(turn)
  omens = @omens(turn)
  for at, omen in omens {
    invariant every done in omens[..at] { page.contains(@omen_line(done, turn)) }

    page.add(@omen_line(omen, turn))
  }

  page
}

fn Almanac.heading(self, turn: Int) -> Text {
  first = @campaign.turns.first_day_of(turn)
  last = @campaign.turns.last_day_of(turn)
  var rows = @world.kingdoms.map((_, realm) => dates_row(realm, first, last))
  for _, moon in @world.moons { rows.push([moon.name, @moon_summary(moon, turn)]) }

  "Turn {turn} ({(last - first + 1).with_noun("day")})\n{indented_table(rows)}"
}

fn dates_row(realm: Kingdom, first: Day, last: Day) -> List<Text> {
  onward = if first == last { "" } else { " to {realm.date_text(last)}" }
  [realm.name, "{realm.date_text(first)}{onward}"]
}

// In a turn with no new or full moon, this says which way the moon is going.
fn Almanac.moon_summary(self, moon: Moon, turn: Int) -> Text {
  var marks = List<(Day, Text)>()
  for phase in [Phase.new, Phase.full] {
    for found in occurrences(:fact(:beat(moon.beat(phase))), @campaign.turns, turn) {
      marks.push((found.first, "{phase.label} on {@home.day_and_month(found.first)}"))
    }
  }

  if marks.is_empty() {
    is_waxing = moon.phase_on(@campaign.turns.first_day_of(turn)).quarter < Phase.full.quarter
    return if is_waxing { "waxing" } else { "waning" }
  }

  marks.sorted_by(mark => mark.0).map(mark => mark.1).join(", ")
}

fn Almanac.when(self, found: Occurrence, turn: Int) -> Text {
  date = @home.date_text(found.first)
  if found.first == found.last { return date }

  last_turn = @turn_of(found.last)
  onward = if last_turn == turn { "" } else { ", into turn {last_turn}" }
  "{date} ({(found.last - found.first + 1).with_noun("day")}{onward})"
}

// A table of how often each event occurs, and in which turns it first and last does.
pub fn Almanac.summary(self) -> Text {
  rows = @world.events.map((_, event) => @summary_row(event))
  days = @campaign.turns.last_day() - @campaign.turns.first_day() + 1
  length = "{@campaign.turns.count().with_noun("turn")}, {days.with_noun("day")}"
  "{@campaign.title} ({length})\n{indented_table(rows)}"
}

data Tally { count: Int, first_turn: Int, last_turn: Int }

fn Almanac.tally(self, event: Condition) -> Tally {
  spec turns = @campaign.turns
  spec days = all_beginnings(event, turns)
  claim result.count == days.size
  claim if days.size > 0 {
    turns.has(result.first_turn, days[0]) and turns.has(result.last_turn, days[days.size - 1])
  }

  var walk = Walk(event, @campaign.turns), count = 0
  var first = @campaign.turns.first_day(), last = first
  while walk.next() is some(found) {
    invariant count == walk.count() and 0 <= count <= days.size
    invariant if count > 0 { first == days[0] and last == days[count - 1] }

    if count == 0 { first = found.first }
    last = found.first
    count += 1
  }

  Tally { count, first_turn: @turn_of(first), last_turn: @turn_of(last) }
}

fn Almanac.summary_row(self, event: Event) -> List<Text> {
  Tally { count, first_turn, last_turn } = @tally(event.timing.condition())
  if count == 0 { return [event.title, "never"] }

  span = if first_turn == last_turn {
    "in turn {first_turn}"
  } else {
    "from turn {first_turn} to turn {last_turn}"
  }

  [event.title, "{count.with_noun("time")}, {span}"]
}

pub spec fn Almanac.misses(self, event: Timing) -> Bool {
  every day: Day {
    if @campaign.turns.first_day() <= day <= @campaign.turns.last_day() { not event.holds(day) }
  }
}

// Returns none if the event occurs during the campaign. `name` is what the warning calls it.
pub fn Almanac.warning(self, name: Str, event: Timing) -> Text? {
  claim (result is not none) == @misses(event)
  claim if result is some(text) { text.starts_with("warning: \"{name}\" never occurs") }

  reason = try @why_missed(event)
  "warning: \"{name}\" never occurs during the campaign\n  {reason}"
}

fn Almanac.why_missed(self, event: Timing) -> Text? {
  story = event.story else return @why_never_met(event.clauses)
  if @occurs(story.days) { return none }

  leader = story.leader else {
    return @why_never_met(event.clauses) else panic("a limit keeps the first occurrence")
  }

  cause = if @occurs(leader.days) { "does occur, but no day fits" } else { "never occurs" }
  "It {leader.link.direction.name} \"{leader.title}\", which {cause}."
}

fn Almanac.occurs(self, event: Condition) -> Bool {
  event.find(true, @campaign.turns.first_day(), @campaign.turns.last_day()) is not none
}

fn Almanac.why_never_met(self, clauses: [Clause]) -> Text? {
  found = try diagnose(clauses, @campaign.turns)
  cause = if found.conflict.size == 1 { "This never holds" } else { "These never hold together" }
  outlook = match found.outlook {
    :next_on(day) => {
      wait = day - @campaign.turns.last_day()
      "It next occurs {wait.with_noun("day")} after the campaign, on {@home.date_text(day)}."
    }
    :impossible(period) =>
      "It can never occur, as the cycles repeat every {period.with_noun("day")}."
    :not_within(days) => "Nor does it occur within {days.with_noun("day")} after the campaign."
  }

  "{cause} in that time: {found.conflict.join("; ")}\n  {outlook}"
}

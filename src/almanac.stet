// What happens in each turn of a campaign, as text.
import ./condition { Clause, Condition, all_of }
import ./days { Day }
import ./diagnosis { diagnose }
import ./kingdom { Kingdom }
import ./moon { Moon, Phase }
import ./reports
import ./schedule { Occurrence, next_matching_turn, occurrences }
import ./tokens { problem }
import ./world { Campaign, Event, World }

// `home` is the kingdom in whose calendar events are dated.
pub data Almanac { world: read World, campaign: read Campaign, home: read Kingdom }

// With no name, events are dated in the file's first calendar.
pub fn Almanac.new(world: World, calendar_name: Text?) -> Almanac {
  campaign = world.campaign else fail problem("the file has no campaign")
  home = if calendar_name is some(name) { world.kingdom(name) } else { world.first_kingdom() }
  Almanac { world, campaign, home }
}

// Visits each occurrence in the campaign, in order, with the turn that it belongs to.
fn Almanac.each_occurrence<E>(self, event: Condition, visit: fn(Int, Occurrence) fails E) {
  var turn = 0
  while next_matching_turn(event, @campaign.turns, turn) is some(next) {
    turn = next
    for found in occurrences(event, @campaign.turns, turn) { visit(turn, found) }
  }
}

// Passes on a line for each occurrence.
pub fn Almanac.list<E>(self, event: Condition, add: fn(Str) fails E) {
  @each_occurrence(event, (turn, found) => add("Turn {turn}: {@when(found, turn)}\n"))
}

// A turn's dates in every calendar, its new and full moons, and then its events in order of date.
pub fn Almanac.page(self, turn: Int) -> Text {
  first = @campaign.turns.first_day_of(turn)
  last = @campaign.turns.last_day_of(turn)
  var rows = @world.kingdoms.map((_, realm) => dates_row(realm, first, last))
  for _, moon in @world.moons { rows.push([moon.name, @moon_summary(moon, turn)]) }

  var omens = List<(Day, Text)>()
  for _, event in @world.events {
    for found in occurrences(all_of(event.clauses), @campaign.turns, turn) {
      omens.push((found.first, "  * {event.title}: {@when(found, turn)}\n"))
    }
  }

  omens.sort_by(omen => omen.0)
  heading = "Turn {turn} ({(last - first + 1).with_noun("day")})"
  "{heading}\n{reports.indented_table(rows)}{omens.map(omen => omen.1).join("")}"
}

fn dates_row(realm: Kingdom, first: Day, last: Day) -> List<Text> {
  onward = if first == last { "" } else { " to {realm.date_text(last)}" }
  [realm.name, "{realm.date_text(first)}{onward}"]
}

// In a turn with no new or full moon, this says which way the moon is going.
fn Almanac.moon_summary(self, moon: Moon, turn: Int) -> Text {
  var marks = List<(Day, Text)>()
  for phase in [Phase.new, Phase.full] {
    for found in occurrences(:fact(:beat(moon.beat(phase))), @campaign.turns, turn) {
      marks.push((found.first, "{phase.label} on {@home.day_and_month(found.first)}"))
    }
  }

  if marks.is_empty() {
    is_waxing = moon.phase_on(@campaign.turns.first_day_of(turn)).quarter < Phase.full.quarter
    return if is_waxing { "waxing" } else { "waning" }
  }

  marks.sorted_by(mark => mark.0).map(mark => mark.1).join(", ")
}

fn Almanac.when(self, found: Occurrence, turn: Int) -> Text {
  date = @home.date_text(found.first)
  if found.first == found.last { return date }

  last_turn = @campaign.turns.turn_of(found.last) else panic("an occurrence is in the campaign")
  onward = if last_turn == turn { "" } else { ", into turn {last_turn}" }
  "{date} ({(found.last - found.first + 1).with_noun("day")}{onward})"
}

// A table of how often each event occurs, and in which turns it first and last does.
pub fn Almanac.summary(self) -> Text {
  rows = @world.events.map((_, event) => @summary_row(event))
  days = @campaign.turns.last_day() - @campaign.turns.first_day() + 1
  length = "{@campaign.turns.count().with_noun("turn")}, {days.with_noun("day")}"
  "{@campaign.title} ({length})\n{reports.indented_table(rows)}"
}

fn Almanac.summary_row(self, event: Event) -> List<Text> {
  var count = 0, first_turn = 0, last_turn = 0
  @each_occurrence(all_of(event.clauses), (turn, _) => {
    if count == 0 { first_turn = turn }
    last_turn = turn
    count += 1
  })

  if count == 0 { return [event.title, "never"] }

  span = if first_turn == last_turn {
    "in turn {first_turn}"
  } else {
    "from turn {first_turn} to turn {last_turn}"
  }

  [event.title, "{count.with_noun("time")}, {span}"]
}

// Returns none if the event occurs during the campaign. `name` is what the warning calls it.
pub fn Almanac.warning(self, name: Str, clauses: [Clause]) -> Text? {
  found = try diagnose(clauses, @campaign.turns)
  cause = if found.conflict.size == 1 { "This never holds" } else { "These never hold together" }
  outlook = match found.outlook {
    :next_on(day) => {
      wait = day - @campaign.turns.last_day()
      "It next occurs {wait.with_noun("day")} after the campaign, on {@home.date_text(day)}."
    }
    :impossible(period) =>
      "It can never occur, as the cycles repeat every {period.with_noun("day")}."
    :not_within(days) => "Nor does it occur within {days.with_noun("day")} after the campaign."
  }

  """
    warning: "{name}" never occurs during the campaign
      {cause} in that time: {found.conflict.join("; ")}
      {outlook}
    """
}

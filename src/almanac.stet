// What happens in each turn of a campaign, as text.
import ./condition { Condition, all_of }
import ./days { Day }
import ./kingdom { Kingdom }
import ./moon { Moon, Phase }
import ./reports
import ./schedule { Occurrence, occurrences }
import ./tokens { problem }
import ./world { Campaign, World }

// `home` is the kingdom in whose calendar events are dated.
pub data Almanac { world: read World, campaign: read Campaign, home: read Kingdom }

// With no name, events are dated in the file's first calendar.
pub fn Almanac.new(world: World, calendar_name: Text?) -> Almanac {
  campaign = world.campaign else fail problem("the file has no campaign")
  home = if calendar_name is some(name) { world.kingdom(name) } else { world.first_kingdom() }
  Almanac { world, campaign, home }
}

// A line for each occurrence that belongs to the turn.
pub fn Almanac.matches(self, event: Condition, turn: Int) -> List<Text> {
  occurrences(event, @campaign.turns, turn).map(found => "Turn {turn}: {@when(found, turn)}\n")
}

// A turn's dates in every calendar, its new and full moons, and then its events in order of date.
pub fn Almanac.page(self, turn: Int) -> Text {
  first = @campaign.turns.first_day_of(turn)
  last = @campaign.turns.last_day_of(turn)
  var rows = @world.kingdoms.map((_, realm) => dates_row(realm, first, last))
  for _, moon in @world.moons { rows.push([moon.name, @moon_summary(moon, turn)]) }

  var omens = List<(Day, Text)>()
  for _, event in @world.events {
    for found in occurrences(all_of(event.clauses), @campaign.turns, turn) {
      omens.push((found.first, "  * {event.title}: {@when(found, turn)}\n"))
    }
  }

  omens.sort_by(omen => omen.0)
  heading = "Turn {turn} ({(last - first + 1).with_noun("day")})"
  "{heading}\n{reports.indented_table(rows)}{omens.map(omen => omen.1).join("")}"
}

fn dates_row(realm: Kingdom, first: Day, last: Day) -> List<Text> {
  onward = if first == last { "" } else { " to {realm.date_text(last)}" }
  [realm.name, "{realm.date_text(first)}{onward}"]
}

// In a turn with no new or full moon, this says which way the moon is going.
fn Almanac.moon_summary(self, moon: Moon, turn: Int) -> Text {
  var marks = List<(Day, Text)>()
  for phase in [Phase.new, Phase.full] {
    for found in occurrences(:fact(:beat(moon.beat(phase))), @campaign.turns, turn) {
      marks.push((found.first, "{phase.label} on {@home.day_and_month(found.first)}"))
    }
  }

  if marks.is_empty() {
    is_waxing = moon.phase_on(@campaign.turns.first_day_of(turn)).quarter < Phase.full.quarter
    return if is_waxing { "waxing" } else { "waning" }
  }

  marks.sorted_by(mark => mark.0).map(mark => mark.1).join(", ")
}

fn Almanac.when(self, found: Occurrence, turn: Int) -> Text {
  date = @home.date_text(found.first)
  if found.first == found.last { return date }

  last_turn = @campaign.turns.turn_of(found.last) else panic("an occurrence is in the campaign")
  onward = if last_turn == turn { "" } else { ", into turn {last_turn}" }
  "{date} ({(found.last - found.first + 1).with_noun("day")}{onward})"
}

// What happens in each turn of a campaign, as text.
import ./condition { Condition }
import ./kingdom { Kingdom }
import ./schedule { Occurrence, occurrences }
import ./tokens { problem }
import ./turns { Turns }
import ./world { Campaign, World }

// `home` is the kingdom in whose calendar events are dated.
pub data Almanac { world: read World, campaign: read Campaign, home: read Kingdom }

// With no name, events are dated in the file's first calendar.
pub fn Almanac.new(world: World, calendar_name: Text?) -> Almanac {
  campaign = world.campaign else fail problem("the file has no campaign")
  home = if calendar_name is some(name) { world.kingdom(name) } else { world.first_kingdom() }
  Almanac { world, campaign, home }
}

// A line for each occurrence that belongs to the turn.
pub fn Almanac.matches(self, event: Condition, turn: Int) -> List<Text> {
  occurrences(event, @campaign.turns, turn).map(found => "Turn {turn}: {@when(found, turn)}\n")
}

fn Almanac.when(self, found: Occurrence, turn: Int) -> Text {
  date = @home.date_text(found.first)
  if found.first == found.last { return date }

  last_turn = @campaign.turns.turn_of(found.last) else panic("an occurrence is in the campaign")
  onward = if last_turn == turn { "" } else { ", into turn {last_turn}" }
  "{date} ({(found.last - found.first + 1).with_noun("day")}{onward})"
}

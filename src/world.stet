// All that a campaign file defines.
import ./beat { Beat }
import ./days { Day, last_day }
import ./kingdom { Kingdom, read_date }
import ./moon { Moon }
import ./story { Timing }
import ./tokens { Tokens, name_key, problem }
import ./turns { Turns }

// Something other than a moon that comes round every so many days, such as a fair or a comet.
pub data Cycle { name: Text, beat: Beat }

pub data Event { title: Text, line: Int, timing: Timing }
pub data Campaign { title: Text, turns: Turns }

// Each map's key is the `name_key` of a name.
pub data World {
  kingdoms: Map<Text, Kingdom> = Map(),
  moons: Map<Text, Moon> = Map(),
  cycles: Map<Text, Cycle> = Map(),
  events: Map<Text, Event> = Map(),
  campaign: Campaign? = none,
}

pub fn World.kingdom(self, name: Str) -> read Kingdom {
  @kingdoms.get(name_key(name)) else fail problem("there's no calendar called \"{name}\"")
}

pub fn World.first_kingdom(self) -> read Kingdom {
  for _, realm in @kingdoms { return realm }
  fail problem("the file has no calendar")
}

// Every name that a date or a condition can have, as it's defined.
pub fn World.names(self) -> List<Text> {
  var names = List<Text>()
  for _, realm in @kingdoms {
    names.push(realm.name)
    for month in realm.calendar.months { names.push(month.name) }
    if realm.week is some(week) { names.extend(week.names) }
    for season in realm.seasons { names.push(season.name) }
    for ruler in realm.reigns.rulers { names.push(ruler.name) }
  }

  names + @moons.map((_, moon) => moon.name) + @cycles.map((_, cycle) => cycle.name)
}

// Reads "in Averon", and returns the kingdom whose calendar that is.
pub fn World.read_in_calendar(self, edit words: Tokens) -> read Kingdom {
  if not words.eat("in") { fail words.unexpected("\"in\" and a calendar's name") }

  @kingdom(words.name("a calendar"))
}

// Reads "day 17", "3 Thaw 412 in Averon" or "turn 5", and returns its first and last days.
pub fn World.read_span(self, edit words: Tokens) -> (Day, Day) {
  if words.eat_opening(:turn) {
    campaign = @campaign else fail problem("there are no turns until the campaign has been defined")
    turn = words.number("a turn", 1, campaign.turns.count())
    return (campaign.turns.first_day_of(turn), campaign.turns.last_day_of(turn))
  }

  day = if words.eat_opening(:day) {
    Day(words.number("a day", -last_day, last_day))
  } else {
    written = read_date(edit words)
    @read_in_calendar(edit words).day_of(written)
  }

  (day, day)
}

// Where one day is needed, a turn stands for its first.
pub fn World.read_day(self, edit words: Tokens) -> Day { @read_span(edit words).0 }

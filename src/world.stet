// All that a campaign file defines.
import unicode
import ./beat { Beat }
import ./days { Day, last_day }
import ./kingdom { Kingdom, read_date }
import ./moon { Moon }
import ./tokens { Tokens, problem }

// Something other than a moon that comes round every so many days, such as a fair or a comet.
pub data Cycle { name: Text, beat: Beat }

// Each map's key is the `name_key` of a name.
pub data World {
  kingdoms: Map<Text, Kingdom> = Map(),
  moons: Map<Text, Moon> = Map(),
  cycles: Map<Text, Cycle> = Map(),
}

pub fn World.kingdom(self, name: Str) -> read Kingdom {
  @kingdoms.get(unicode.name_key(name)) else fail problem("there's no calendar called \"{name}\"")
}

// Reads "in Averon".
pub fn World.read_kingdom(self, edit words: Tokens) -> read Kingdom {
  if not words.eat("in") { fail words.unexpected("\"in\" and a calendar's name") }

  @kingdom(words.name("a calendar"))
}

// Reads "day 17" or "3 Thaw 412 in Averon".
pub fn World.read_day(self, edit words: Tokens) -> Day {
  if words.eat("day") { return words.number("a day", -last_day, last_day) }

  written = read_date(edit words)
  @read_kingdom(edit words).day_of(written)
}

// Reads a day, and returns its first and last days.
pub fn World.read_span(self, edit words: Tokens) -> (Day, Day) {
  day = @read_day(edit words)
  (day, day)
}

// Draws calendars at random, writes them as a designer would, and works out their dates by walking
// through the years. It's the model for other tests, so it calls none of the program's code.
import random { Rng }

// The model knows this many days in a row, which are its window.
pub const window_size = 240

// Where the window is. Only the middle one has day 0, so only there can a calendar have no anchor.
pub table Era | first_day: Int {
  earliest    | -1_000_000_000
  middle      | -60
  latest      | 1_000_000_001 - window_size
}

// What a calendar calls one day.
pub data Known {
  year: Int,
  month: Text,
  day: Int,
  in_year: Text,  // "3 Frost", or just the name of a festival that never has a second day
  is_festival: Bool,
  season: Text?,
  weekday: Text? = none,
  ruler: Text? = none,
  reign: (Text, Int)? = none,  // the ruler and their year, if the date is written with those
}

pub fn Known.plain_text(self) -> Text { "{@in_year} {@year}" }

pub fn Known.text(self) -> Text {
  weekday = if @weekday is some(name) { "{name}, " } else { "" }
  match @reign {
    some((ruler, year)) => "{weekday}{@in_year}, year {year} of {ruler}"
    none => "{weekday}{@plain_text()}"
  }
}

// `block` is its part of the file, and `days` has an item for each day of the window. `longest` has
// the most days that each month has in any year.
pub data Realm {
  name: Text,
  block: Text,
  week: List<Text>,
  days: List<Known>,
  longest: Map<Text, Int>,
  last_monthday: Int,  // the most days of any month that isn't a festival
}

pub fn between(edit rng: Rng, low: Int, high: Int) -> Int { low + rng.below(high - low + 1) }

pub fn one_of<T: Copy>(edit rng: Rng, items: [T]) -> T { items[rng.below(items.size)] }

// From `least` to `most` of the names, in any order.
pub fn some_of(edit rng: Rng, names: [Text], least: Int, most: Int) -> List<Text> {
  var chosen = copy names
  rng.shuffle(edit chosen)
  chosen.truncate(between(edit rng, least, most))
  chosen
}

// Some of these look like keywords or numbers, or begin like one another.
const month_names: List<Text> = ["Frost", "Frost End", "Feast of Lamps", "7th Día", "Day", "Year"]
const weekday_names: List<Text> = ["Work", "Market day", "Rest", "Turn", "Œil"]
const season_names: List<Text> = ["Winter", "High Summer", "Rains"]
const ruler_names: List<Text> = ["Ann", "Ann II", "Bo of Cleves", "Of"]

type Rule = multiples(List<Int>) | listed(years: List<Int>, cycle: Int)
data Leap { days: Int, rule: Rule }
data Month { name: Text, days: Int, leaps: List<Leap>, is_festival: Bool }
data Season { name: Text, month: Text, day: Int }

fn Rule.has(self, year: Int) -> Bool {
  match self {
    :multiples(intervals) => {
      var is_leap = false
      for interval in intervals {
        if year % interval != 0 { break }
        is_leap = not is_leap
      }

      is_leap
    }
    :listed(years, cycle) => years.any(listed => (year - listed) % cycle == 0)
  }
}

fn Rule.text(self) -> Text {
  match self {
    :multiples(intervals) => {
      var text = "every {intervals[0]} years"
      if intervals.get(1) is some(second) { text.add(", except every {second}") }
      if intervals.get(2) is some(third) { text.add(", unless every {third}") }
      text
    }
    :listed(years, cycle) => "in years {years.map(year => "{year}").join(", ")} of {cycle}"
  }
}

fn draw_leap(edit rng: Rng) -> Leap {
  cycle = between(edit rng, 1, 5)
  count = between(edit rng, 1, 3)
  numbers = List.filled_by(count, _ => between(edit rng, 1, cycle))
  rule: Rule = if rng.below(2) == 0 { :multiples(numbers) } else { :listed(numbers, cycle) }
  Leap { days: between(edit rng, 1, 2), rule }
}

fn draw_months(edit rng: Rng) -> List<Month> {
  var months = some_of(edit rng, month_names, 1, 5).map(name => {
    leap_count = rng.below(3)
    leaps = List.filled_by(leap_count, _ => draw_leap(edit rng))
    Month { name, days: rng.below(4), leaps, is_festival: rng.below(2) == 0 }
  })

  // Every calendar needs a month that has a day in every year.
  at = rng.below(months.size)
  if months[at].least_days() == 0 { months[at].days += 1 }
  months[at].is_festival = false
  months
}

fn Month.length(self, year: Int) -> Int {
  @days + @leaps.sum(leap => if leap.rule.has(year) { leap.days } else { 0 })
}

// Its lengths in 60 years, after which any drawn rules repeat, from the shortest to the longest.
fn Month.lengths(self) -> List<Int> { List.filled_by(60, year => @length(year)).sorted() }

fn Month.least_days(self) -> Int { @lengths()[0] }

fn Month.most_days(self) -> Int { @lengths()[59] }

fn Month.lines(self) -> Text {
  leaps = @leaps.map(leap => "  leap {leap.days} days in {@name} {leap.rule.text()}\n")
  "  {if @is_festival { "festival" } else { "month" }} {@name} {@days} days\n{leaps.join("")}"
}

fn draw_seasons(edit rng: Rng, months: [Month]) -> List<Season> {
  var dates = months.flat_map(month => List.filled_by(month.most_days(), at => (month, at + 1)))
  rng.shuffle(edit dates)
  some_of(edit rng, season_names, 0, min(3, dates.size)).map(name => {
    (month, day) = dates.remove(0)
    Season { name, month: month.name, day }
  })
}

// Every day from the start of year `first` to the end of year `last`.
fn walk(months: [Month], seasons: [Season], first: Int, last: Int) -> List<Known> {
  var days = List<Known>(), season: Text? = none

  longest = months.map(month => month.most_days())

  // The year before is walked just to learn the season.
  for year in first - 1..=last {
    for at, month in months {
      length = month.length(year)
      is_festival = month.is_festival
      for day in 1..=longest[at] {
        for each in seasons {
          if each.month == month.name and each.day == day { season = each.name }
        }

        if year < first or day > length { continue }
        is_bare = is_festival and longest[at] == 1
        in_year = if is_bare { month.name } else { "{day} {month.name}" }
        days.push(Known { year, month: month.name, day, in_year, is_festival, season })
      }
    }
  }

  days
}

// Gives each day in the week its name, so that the day at `known` has `week[weekday]`.
fn name_weekdays(edit days: List<Known>, week: [Text], known: Int, weekday: Int) {
  var next = (weekday - days[..known].count(day => not day.is_festival)).floor_mod(week.size)
  for edit day in days {
    if day.is_festival { continue }
    day.weekday = week[next]
    next = (next + 1) % week.size
  }
}

// A day of the window, by its number or by its date in one of `realms`.
pub fn day_words(edit rng: Rng, era: Era, realms: [Realm], at: Int) -> Text {
  if realms.is_empty() or rng.below(4) == 0 { return "day {era.first_day + at}" }

  realm = realms[rng.below(realms.size)]
  known = realm.days[at]
  "{if rng.below(2) == 0 { known.text() } else { known.plain_text() }} in {realm.name}"
}

// The last accession is more than a year before the window ends.
fn draw_reigns(edit rng: Rng, edit realm: Realm) {
  rulers = some_of(edit rng, ruler_names, 1, 4)
  longest = one_of(edit rng, [3, 20, 20])
  var first = rng.below(60), accessions = List<(Text, Known)>()
  for _ in 0..rng.below(one_of(edit rng, [5, 40])) {
    if first >= window_size - 45 { break }

    drawn = one_of(edit rng, rulers)
    is_vacant = rng.below(4) == 0 or realm.days[first].ruler == drawn
    has_reigned = realm.days.any(day => day.ruler == drawn)
    name = if has_reigned and rng.below(2) == 0 { drawn.lower_ascii() } else { drawn }
    heading = if is_vacant { "interregnum" } else { "reign {name}" }
    accessions.push((heading, realm.days[first]))
    for edit day in realm.days[first..] {
      day.ruler = if is_vacant { none } else { drawn }
    }

    count_years(edit realm.days)
    first += between(edit rng, 1, longest)
  }

  // A line has the outgoing ruler's year, unless another day or line has the same date.
  dated = realm.days + accessions.map(accession => accession.1)
  for (heading, known) in accessions {
    uses = dated.count(other => other.reign == known.reign and other.in_year == known.in_year)
    date = Known { ..known, reign: if uses > 1 { none } else { known.reign } }
    realm.block.add("  {heading} from {date.text()}\n")
  }
}

// A ruler's year goes up at each new year that they see in on the throne. A day is written in that
// year unless an earlier one already was.
fn count_years(edit days: List<Known>) {
  var years = Map<Text, Int>(), used = Set<(Text, Int, Text)>()
  for at in 0..days.size {
    days[at].reign = none
    ruler = days[at].ruler else continue
    is_new_year = at > 0 and days[at - 1].ruler == ruler and days[at - 1].year != days[at].year
    year = (years.get(ruler) else 1) + Int(is_new_year)
    years[ruler] = year

    date = (ruler, year, days[at].in_year)
    if not used.has(date) { days[at].reign = (ruler, year) }
    used.add(date)
  }
}

// Its anchor may name a calendar in `above`.
fn draw_realm(edit rng: Rng, era: Era, above: [Realm], name: Text) -> Realm {
  months = draw_months(edit rng)
  seasons = draw_seasons(edit rng, months)
  week = some_of(edit rng, weekday_names, 0, 5)
  var block = "calendar {name}\n{months.map(month => month.lines()).join("")}"
  if not week.is_empty() { block.add("  week {week.join(", ")}\n") }
  for season in seasons {
    block.add("  season {season.name} from {season.day} {season.month}\n")
  }

  years = window_size / months.sum(month => month.least_days()) + 2
  var days = walk(months, seasons, -years, years)
  new_year = days.find_where(day => day.year == 1) else panic("the walk has year 1")

  // The walk's day at `anchor` is at `place` in the window, and its day at `known` has `weekday`.
  var anchor = new_year, place = -era.first_day, known = new_year, weekday = 0
  if era != :middle or rng.below(4) > 0 {
    anchor = new_year + between(edit rng, -50, 50)
    place = between(edit rng, 50, 150)
    var date = days[anchor].plain_text()
    if not week.is_empty() and not days[anchor].is_festival and rng.below(3) > 0 {
      known = anchor
      weekday = rng.below(week.size)
      date = "{week[weekday]}, {date}"
    }

    block.add("  anchor {date} is {day_words(edit rng, era, above, place)}\n")
  }

  if not week.is_empty() { name_weekdays(edit days, week, known, weekday) }

  longest = Map.of(months, month => (month.name, month.most_days()))
  lengths = months.filter(month => not month.is_festival).map(month => month.most_days())
  last_monthday = lengths.max() else panic("a calendar has a month")
  window = copy days[anchor - place..][..window_size]
  var realm = Realm { name, block, week, days: window, longest, last_monthday }
  draw_reigns(edit rng, edit realm)
  realm
}

pub fn draw_realms(edit rng: Rng, era: Era) -> List<Realm> {
  var realms = List<Realm>()
  for name in some_of(edit rng, ["Vale", "Salt Isles", "Marches of Ys"], 2, 3) {
    realm = draw_realm(edit rng, era, realms, name)
    realms.push(realm)
  }

  realms
}

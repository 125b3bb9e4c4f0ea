// A kingdom's whole way of naming days, and how its dates are written and read.
import ./calendar { Calendar, Date }
import ./days { Day }
import ./reigns { RegnalDate, Reigns }
import ./seasons { Season }
import ./tokens { Problem, Tokens, name_key, problem }
import ./week { Week }

// What a name stands for in a kingdom, as an index into the list of those things.
pub type Meaning = month(Int) | weekday(Int) | season(Int) | ruler(Int)

// The names that a kingdom has defined, whatever their case.
pub type Names { meanings: Map<Text, Meaning> }

pub fn Names.new() -> Names { Names { meanings: Map() } }

pub fn Names.define(edit self, name: Str, meaning: Meaning) {
  claim if succeeds { @get(name) == meaning }
  claim every other: Text {
    if (old self).get(other) is some(had) { @get(other) == had }
  }

  key = name_key(name)
  if @meanings.has(key) {
    fail problem("this calendar already has the name \"{name}\"")
  }

  @meanings[key] = meaning
}

pub fn Names.get(self, name: Str) -> Meaning? { @meanings.get(name_key(name)) }

pub spec fn Names.has_months(self, months: [calendar.Month]) -> Bool {
  every at, month in months { @get(month.name) == :month(at) }
}

pub data Kingdom {
  name: Text,
  names: Names,
  calendar: Frozen<Calendar>,
  week: Week? = none,
  seasons: List<Season> = [],
  reigns: Frozen<Reigns> = Frozen.of(Reigns()),
}

// A date as it's written, before its names are looked up.
pub data WrittenDate { weekday: Text?, day: Int?, month: Text, year: Int, ruler: Text? }

// Reads a date such as "3 Thaw 412", "Midwinter 412" or "Moonday, 3 Thaw, year 13 of Aldric".
pub fn read_date(edit tokens: Tokens) -> WrittenDate {
  var weekday: Text? = none
  var (day, month) = read_day_and_month(edit tokens)
  var says_year = tokens.eat(", year") or tokens.eat("year")
  if day is none and not says_year and tokens.eat(",") {
    weekday = month
    (day, month) = read_day_and_month(edit tokens)
    says_year = tokens.eat(", year") or tokens.eat("year")
  }

  year = tokens.number("a year", -max_written_year, max_written_year)
  ruler: Text? = if says_year and tokens.eat("of") { tokens.name("a ruler") } else { none }
  WrittenDate { weekday, day, month, year, ruler }
}

// No day is this late, even in a calendar whose years last one day.
const max_written_year = 10_000_000_000

pub fn read_day_and_month(edit tokens: Tokens) -> (Int?, Text) {
  var day: Int? = none
  if tokens.is_at_number() { day = tokens.number("a day", 1, calendar.max_year_days) }
  (day, tokens.name("a month or a festival"))
}

// A festival that never has a second day is written with no number.
fn Kingdom.is_single_day(self, month: Int) -> Bool {
  @calendar.months[month].is_festival and @calendar.most_days(month) == 1
}

// Looks up a day and a month that some year may have.
pub fn Kingdom.anniversary(self, day: Int?, name: Str) -> seasons.Anniversary {
  claim if succeeds { @calendar.ever_has(result.month, result.day) }

  some(:month(index)) =
    @names.get(name) else fail problem("{@name} has no month or festival called \"{name}\"")

  month = @calendar.months[index]
  if day is none and not @is_single_day(index) {
    fail problem("say which day of {month.name}, as in \"1 {month.name}\"")
  }

  number = day else 1
  if number > @calendar.most_days(index) { fail problem("{month.name} never has a day {number}") }
  seasons.Anniversary { month: index, day: number }
}

// Looks up the day and the month. The year stays as it's written, so it may be a ruler's.
pub fn Kingdom.numbered(self, written: WrittenDate) -> Date {
  place = @anniversary(written.day, written.month)
  Date { year: written.year, month: place.month, day: place.day }
}

pub fn Kingdom.weekday_named(self, name: Str) -> Int {
  some(:weekday(index)) =
    @names.get(name) else fail problem("{@name} has no weekday called \"{name}\"")

  index
}

// Returns none on a day outside the week, and in a kingdom that has no week.
pub fn Kingdom.weekday_name(self, day: Day) -> Text? {
  own = try @week
  own.names[try own.weekday(@calendar, day)]
}

fn Kingdom.plain_day(self, date: Date) -> Day {
  claim if succeeds { @calendar.date_of(result) == date }
  claim every day: Day {
    if @calendar.date_of(day) == date { succeeds and result == day }
  }

  prove every day: Day {
    if @calendar.date_of(day) == date { @calendar.day_of(date) == day }
  } by {
    calendar.day_converts_back(@calendar, day)
  }

  proof calendar.date_converts_back(@calendar, date)
  if @calendar.day_of(date) is some(day) { return day }

  if @calendar.has_year(date.year) {
    length = @calendar.month_days(date.year, date.month)
    name = @calendar.months[date.month].name
    if length == 0 {
      fail problem("{@name} has no {name} in the year {date.year}")
    }

    if length < date.day {
      fail problem("{name} has only {length.with_noun("day")} in the year {date.year}")
    }
  }

  fail problem("that date is more than {days.last_day.with_commas()} days from day 0")
}

// Returns the first day that has this date in one of the ruler's reigns.
pub fn Kingdom.regnal_day(self, ruler: Str, date: Date) -> Day {
  claim if succeeds {
    @reigns.court_date(@calendar, result) is some(regnal)
      and @names.get(ruler) == :ruler(regnal.ruler)
      and regnal.date == date
      and @calendar.date_of(result).month == date.month
      and @calendar.date_of(result).day == date.day
  }

  claim every day: Day {
    if @reigns.court_date(@calendar, day) is some(regnal)
        and @names.get(ruler) == :ruler(regnal.ruler)
        and regnal.date == date
        and @reigns.counts_years(@calendar)
        and not @reigns.is_repeat(@calendar, day) {
      succeeds and result == day
    }
  }

  some(:ruler(index)) =
    @names.get(ruler) else fail problem("{@name} has no ruler called \"{ruler}\"")

  if @reigns.day_of(@calendar, RegnalDate { ruler: index, date }) is some(day) { return day }

  // A ruler who reigns once has one count of years, so the refusal can carry that on and say which
  // day the date would be. One who returns has a count for each reign, and any could be meant.
  named = @reigns.rulers[index]
  [reign] = named.reigns else fail problem("that date isn't in any reign of {named.name}")
  day = @plain_day(@reigns.plain_date(reign, date) else panic("a written year is small"))
  fail problem("that date isn't in the reign of {ruler}. It's {@date_text(day)}")
}

// Whether every part that was written is true of `day`.
pub spec fn Kingdom.is_date_of(self, written: WrittenDate, day: Day) -> Bool {
  date = @calendar.date_of(day)
  is_year_right = match written.ruler {
    some(ruler) => @reigns.court_date(@calendar, day) is some(regnal)
      and @names.get(ruler) == :ruler(regnal.ruler)
      and regnal.date.year == written.year
    none => date.year == written.year
  }

  is_weekday_right = match written.weekday {
    some(name) => @week is some(own)
      and not @calendar.is_outside_week(day)
      and @names.get(name) is some(:weekday(index))
      and index == own.position(@calendar, day)
    none => true
  }

  @names.get(written.month) == :month(date.month)
    and date.day == (written.day else 1)
    and is_year_right
    and is_weekday_right
}

// Only a festival that never has a second day can do without the day's number.
spec fn Kingdom.is_complete(self, written: WrittenDate) -> Bool {
  written.day is not none
    or (@names.get(written.month) is some(:month(index))
      and @calendar.months.get(index) is some(month)
      and month.is_festival
      and not @calendar.ever_has(index, 2))
}

// Whether it's a whole date of `day`, and of no earlier one.
spec fn Kingdom.means(self, written: WrittenDate, day: Day) -> Bool {
  @is_date_of(written, day)
    and @is_complete(written)
    and (written.ruler is none
      or (@reigns.counts_years(@calendar) and not @reigns.is_repeat(@calendar, day)))
}

// Fails unless the date exists, and falls on the weekday that was written, if any.
pub fn Kingdom.day_of(self, written: WrittenDate) -> Day {
  claim if succeeds { @is_date_of(written, result) and @is_complete(written) }
  claim every day: Day {
    if @means(written, day) { succeeds and result == day }
  }

  prove every day: Day {
    @calendar.date_of(day).day <= @calendar.most_days(@calendar.date_of(day).month)
  } by {
    calendar.day_is_in_its_month(@calendar, day)
  }

  @day_by(written, (ruler, date) => @regnal_day(ruler, date))
}

// Like `day_of`, but `regnal_day` says which day is meant by a ruler's name and a date of theirs.
pub fn Kingdom.day_by(
  self,
  written: WrittenDate,
  regnal_day: fn(Str, Date) -> Day fails Problem,
) -> Day {
  date = @numbered(written)
  day = if written.ruler is some(ruler) { regnal_day(ruler, date) } else { @plain_day(date) }
  if written.weekday is some(name) { @need_weekday(name, day) }

  day
}

fn Kingdom.need_weekday(self, name: Str, day: Day) {
  weekday = @weekday_named(name)
  if @week?.weekday(@calendar, day) != weekday {
    fail problem("that date doesn't fall on {name}. It's {@date_text(day)}")
  }
}

// Returns none if the day is written with the calendar's own year.
pub fn Kingdom.regnal_date(self, day: Day) -> RegnalDate? { @reigns.date_of(@calendar, day) }

// A day's date in full, with its weekday and its ruler if it has them.
fn Kingdom.written(self, day: Day) -> WrittenDate {
  claim if @is_well_formed() { @means(result, day) }
  claim if @is_well_formed() {
    (result.ruler is none)
      == (@reigns.court_date(@calendar, day) is none or @reigns.is_repeat(@calendar, day))
  }

  proof calendar.day_is_in_its_month(@calendar, day)
  date = @calendar.date_of(day)
  regnal = @regnal_date(day)
  WrittenDate {
    weekday: @weekday_name(day),
    day: @written_day(date),
    month: @calendar.months[date.month].name,
    year: regnal?.date.year else date.year,
    ruler: if regnal is some(own) { @reigns.rulers[own.ruler].name } else { none },
  }
}

fn Kingdom.written_day(self, date: Date) -> Int? {
  if @is_single_day(date.month) { none } else { date.day }
}

fn day_and_month_text(day: Int?, month: Str) -> Text {
  if day is some(number) { "{number} {month}" } else { month }
}

pub fn Kingdom.day_and_month(self, day: Day) -> Text {
  date = @calendar.date_of(day)
  day_and_month_text(@written_day(date), @calendar.months[date.month].name)
}

// Writes a date in the form that `read_date` reads.
pub fn Kingdom.date_text(self, day: Day) -> Text {
  date = @written(day)
  weekday = if date.weekday is some(name) { "{name}, " } else { "" }
  year = if date.ruler is some(ruler) { ", year {date.year} of {ruler}" } else { " {date.year}" }
  "{weekday}{day_and_month_text(date.day, date.month)}{year}"
}

// Each name that a date can have stands for the month, the weekday or the ruler that it names, and
// the rulers' years follow their rule.
pub spec fn Kingdom.is_well_formed(self) -> Bool {
  @names.has_months(@calendar.months)
    and @reigns.counts_years(@calendar)
    and (if @week is some(own) {
      every at, name in own.names { @names.get(name) == :weekday(at) }
    })
    and every at, ruler in @reigns.rulers { @names.get(ruler.name) == :ruler(at) }
}

// The date that's written for any day is accepted, and is taken for that same day. This is only
// here for its claim, which a lemma couldn't make without showing that `day_of` never panics.
pub fn written_date_converts_back(realm: Kingdom, day: Day) -> Bool {
  claim if realm.is_well_formed() { succeeds and result }

  realm.day_of(realm.written(day)) == day
}

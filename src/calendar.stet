// Converts between days and the dates of one calendar.
import ./days { Day, last_day }
import ./leap { LeapYears }
import ./periods { common_period, whole_periods_vanish }
import ./tiling { Length, Tiling }

pub const max_year_days = 1_000_000

pub data Leap { days: Length, years: LeapYears }

// A month, or a festival, which is like a month but stands outside the week.
pub data Month { name: Text, days: Length, leaps: List<Leap> = [], is_festival: Bool = false }

// `month` is an index into the calendar's months, and `day` counts from 1.
pub data Date { year: Int, month: Int, day: Int }

pub table Flaw | message: Str {
  no_days      | "needs a month that has at least one day in every year"
  long_year    | "has a year of more than 1,000,000 days"
  long_cycle   | "has leap rules that take more than 5,000,000 months to repeat"
}

// `days` has a tile for each month of each year, and `epoch` is the first day of year 1.
// `week_days` has the same tiles, but those of festivals are empty. `fullest` has each month's
// longest tile.
pub type Calendar {
  pub readonly months: List<Month>,
  days: Tiling,
  week_days: Tiling,
  fullest: List<Int>,
  epoch: Day,
}
  claim @months.size > 0 and @days.count() % @months.size == 0
  claim @week_days.count() == @days.count()
  claim every at in 0..@days.count() {
    @week_days.length(at)
      == if @months[at % @months.size].is_festival { 0 } else { @days.length(at) }
  }
  claim @fullest.size == @months.size
  claim every month, at in @fullest { 0 <= at < @days.count() and at % @months.size == month }
  claim every at in 0..@days.count() {
    @days.length(at) <= @days.length(@fullest[at % @months.size])
  }

fn Month.days_in(self, year: Int) -> Int {
  @days + @leaps.sum(leap => if leap.years.has(year) { Int(leap.days) } else { 0 })
}

// The number of years after which all the leap rules repeat.
fn leap_cycle(months: [Month]) -> Int {
  var years = 1
  for leap in months.flat_map(month => month.leaps) {
    for interval in leap.years.intervals() {
      years = common_period(years, interval) else fail Flaw.long_cycle
    }
  }

  if years > tiling.max_tiles / months.size { fail Flaw.long_cycle }
  years
}

// The length of each month in each year of the leap cycle. Leap rules may or may not fall in the
// same year, so the limits are checked on these, and not on the rules.
fn month_lengths(months: [Month]) -> List<Length> {
  claim if succeeds {
    0 < months.size <= result.size and result.size % months.size == 0
  }

  if months.is_empty() { fail Flaw.no_days }

  lengths = List.filled_by(leap_cycle(months) * months.size, tile => {
    days = months[tile % months.size].days_in(tile / months.size + 1)
    Length.of(days) else fail Flaw.long_year
  })

  var is_steady = months.map(month => not month.is_festival)
  for year in lengths.chunks(months.size) {
    if year.sum(length => Int(length)) > max_year_days { fail Flaw.long_year }
    for month, length in year {
      if length == 0 { is_steady[month] = false }
    }
  }

  if not is_steady.has(true) { fail Flaw.no_days }
  lengths
}

// For each of `count` months, where `lengths` has it at its longest.
fn fullest_tiles(lengths: [Length], count: Int) -> List<Int> {
  require 0 < count <= lengths.size
  claim result.size == count
  claim every month, at in result { 0 <= at < lengths.size and at % count == month }
  claim every at in 0..lengths.size { lengths[at] <= lengths[result[at % count]] }

  var fullest = List.filled_by(count, month => month)
  for tile, length in lengths {
    if length > lengths[fullest[tile % count]] { fullest[tile % count] = tile }
  }

  fullest
}

// Makes a calendar whose year 1 begins on day 0.
pub fn Calendar.new(take months: List<Month>) -> Calendar {
  claim if succeeds { identical(result.months, old months) }

  lengths = month_lengths(months)
  fullest = fullest_tiles(lengths, months.size)
  week_lengths = List.filled_by(lengths.size, tile => if months[tile % months.size].is_festival {
    Length(0)
  } else {
    lengths[tile]
  })

  days = Tiling.of(lengths) else panic("a month has days")
  week_days = Tiling.of(week_lengths) else panic("a month in the week has days")
  Calendar { months, days, week_days, fullest, epoch: 0 }
}

// Moves the calendar so that `date`, if it exists, falls on `day`. Returns none if year 1 would
// then begin outside the range of days.
pub fn Calendar.anchored(self, date: Date, day: Day) -> Calendar? {
  claim if result is some(moved) {
    identical(moved.months, @months) and every other: Day {
      if moved.date_of(other) == date { other == day }
    }
  }

  since_epoch = @days.start(@tile(date.year, date.month)) + date.day - 1
  Calendar { ..self, epoch: try Day.of(day - since_epoch) }
}

fn Calendar.tile(self, year: Int, month: Int) -> Int { (year - 1) * @months.size + month }

// Whether any of the year is within the range of days.
pub fn Calendar.has_year(self, year: Int) -> Bool {
  @date_of(-last_day).year <= year <= @date_of(last_day).year
}

// How many days the month has in a year that the calendar has.
pub fn Calendar.month_days(self, year: Int, month: Int) -> Int {
  tile = @tile(year, month)
  @days.start(tile + 1) - @days.start(tile)
}

// Whether the month has so many days in some year. One leap cycle has all of its lengths.
pub spec fn Calendar.ever_has(self, month: Int, day: Int) -> Bool {
  any at in 0..@days.count() { at % @months.size == month and day <= @days.length(at) }
}

// The most days that the month has in any year.
pub fn Calendar.most_days(self, month: Int) -> Int {
  require 0 <= month < @months.size
  claim every day: Int { (day <= result) == @ever_has(month, day) }

  tile = @fullest[month]
  proof tiling.lengths_repeat(@days, tile)
  @days.start(tile + 1) - @days.start(tile)
}

pub fn Calendar.date_of(self, day: Day) -> Date {
  claim 0 <= result.month < @months.size and result.day >= 1
  claim -(1 << 61) < result.year < 1 << 61
  claim never panics

  tile = @days.tile_at(day - @epoch)
  Date {
    year: tile.floor_div(@months.size) + 1,
    month: tile.floor_mod(@months.size),
    day: @days.offset_at(day - @epoch) + 1,
  }
}

// Returns none if the calendar has no such date, or if it's outside the range of days.
pub fn Calendar.day_of(self, date: Date) -> Day? {
  if not (@has_year(date.year) and 0 <= date.month < @months.size) { return none }
  if not (1 <= date.day <= @month_days(date.year, date.month)) { return none }

  Day.of(@epoch + @days.start(@tile(date.year, date.month)) + date.day - 1)
}

pub fn Calendar.is_outside_week(self, day: Day) -> Bool { @months[@date_of(day).month].is_festival }

// How many days in the week there are from the start of year 1 until `day`, leaving out `day`.
pub fn Calendar.week_days_before(self, day: Day) -> Int {
  claim result == @week_count(day)

  in_month = if @is_outside_week(day) { 0 } else { @days.offset_at(day - @epoch) }
  @week_days.start(@days.tile_at(day - @epoch)) + in_month
}

// The same count for proofs, in arithmetic that can't overflow.
pub spec fn Calendar.week_count(self, day: Day) -> Int {
  in_month = if @is_outside_week(day) { 0 } else { @days.offset_at(day - @epoch) }
  @week_days.exact_start(@days.tile_at(day - @epoch)) + in_month
}

// The first day after the month or festival that `day` is in.
pub fn Calendar.month_end(self, day: Day) -> Int {
  claim result > day
  claim every later: Day {
    if day <= later < result {
      @date_of(later).month == @date_of(day).month
        and @date_of(later).day == @date_of(day).day + later - day
        and (@is_outside_week(day) or @week_count(later) == @week_count(day) + later - day)
    }
  }

  end = day - @days.offset_at(day - @epoch) + @days.length_at(day - @epoch)
  prove every later: Day {
    if day <= later < end { @days.tile_at(later - @epoch) == @days.tile_at(day - @epoch) }
  } by {
    tiling.only_one_covers(@days, @days.tile_at(day - @epoch), later - @epoch)
  }

  end
}

// The number of days after which the months and their lengths repeat.
pub fn Calendar.period(self) -> Int { @days.period() }

// How many of those days are in the week.
pub fn Calendar.week_days_per_period(self) -> Int { @week_days.period() }

pub fn Date.is_before(self, other: Date) -> Bool {
  (@year, @month, @day) < (other.year, other.month, other.day)
}

// A later day has a later date, so no two days share one.
pub proof fn dates_are_in_order(calendar: Calendar, earlier: Day, later: Day) {
  claim calendar.date_of(earlier).is_before(calendar.date_of(later)) == (earlier < later)

  tiling.tiles_are_in_order(calendar.days, earlier - calendar.epoch, later - calendar.epoch)
  tiling.tiles_are_in_order(calendar.days, later - calendar.epoch, earlier - calendar.epoch)
}

// Every day converts to the calendar and back unchanged.
pub proof fn day_converts_back(calendar: Calendar, day: Day) {
  claim calendar.day_of(calendar.date_of(day)) == day

  dates_are_in_order(calendar, day, -last_day)
  dates_are_in_order(calendar, last_day, day)
}

// A date is never taken for a day that has another date.
pub proof fn date_converts_back(calendar: Calendar, date: Date) {
  claim if calendar.day_of(date) is some(day) { calendar.date_of(day) == date }

  if calendar.day_of(date) is some(day) {
    tiling.only_one_covers(
      calendar.days,
      calendar.tile(date.year, date.month),
      day - calendar.epoch,
    )
  }
}

pub proof fn day_is_in_its_month(calendar: Calendar, day: Day) {
  claim calendar.date_of(day).day <= calendar.most_days(calendar.date_of(day).month)

  tile = calendar.days.tile_at(day - calendar.epoch)
  tiling.lengths_repeat(calendar.days, tile)
}

// The months and their lengths repeat, and each period has the same number of days in the week.
pub proof fn dates_repeat(calendar: Calendar, a: Day, b: Day, times: Int) {
  require b == a + times * calendar.period()
  claim calendar.date_of(b).month == calendar.date_of(a).month
  claim calendar.date_of(b).day == calendar.date_of(a).day
  claim calendar.week_count(b) == calendar.week_count(a) + times * calendar.week_days_per_period()

  tile = calendar.days.tile_at(a - calendar.epoch)
  tiling.pattern_repeats(calendar.days, tile, times)
  tiling.pattern_repeats(calendar.days, tile + 1, times)
  tiling.pattern_repeats(calendar.week_days, tile, times)
  tiling.only_one_covers(calendar.days, tile + times * calendar.days.count(), b - calendar.epoch)
  years = calendar.days.count() / calendar.months.size
  prove times * calendar.days.count() == times * years * calendar.months.size
  whole_periods_vanish(tile, times * years, calendar.months.size)
}

// The count passes over the days outside the week, and over no others.
pub proof fn week_days_are_counted(calendar: Calendar, day: Day) {
  require day < last_day
  claim calendar.week_count(day + 1) - calendar.week_count(day)
    == if calendar.is_outside_week(day) { 0 } else { 1 }

  today = calendar.days.tile_at(day - calendar.epoch)
  tomorrow = calendar.days.tile_at(day + 1 - calendar.epoch)
  tiling.tiles_are_in_order(calendar.days, day - calendar.epoch, day + 1 - calendar.epoch)
  festivals_are_empty(calendar, today)
  if today < tomorrow {
    tiling.starts_are_in_order(calendar.days, today + 1, tomorrow)
    empty_months_add_nothing(calendar, today + 1, tomorrow)
  }
}

proof fn festivals_are_empty(calendar: Calendar, tile: Int) {
  claim calendar.week_days.exact_start(tile + 1) - calendar.week_days.exact_start(tile)
    == if calendar.months[tile.floor_mod(calendar.months.size)].is_festival {
      0
    } else {
      calendar.days.exact_start(tile + 1) - calendar.days.exact_start(tile)
    }

  tiling.lengths_repeat(calendar.days, tile)
  prove tile.floor_mod(calendar.days.count()) % calendar.months.size
    == tile.floor_mod(calendar.months.size)
}

proof fn empty_months_add_nothing(calendar: Calendar, first: Int, end: Int) {
  require first <= end, calendar.days.exact_start(first) == calendar.days.exact_start(end)
  claim calendar.week_days.exact_start(first) == calendar.week_days.exact_start(end)
  decreases end - first

  if first < end {
    tiling.starts_are_in_order(calendar.days, first, first + 1)
    tiling.starts_are_in_order(calendar.days, first + 1, end)
    festivals_are_empty(calendar, first)
    empty_months_add_nothing(calendar, first + 1, end)
  }
}

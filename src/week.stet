// The week, which pauses during a calendar's festivals.
import ./calendar { Calendar }
import ./days { Day }

// `first` is the weekday, as an index into `names`, of the first day in year 1 that has one.
pub data Week { names: List<Text>, first: Int = 0 } where 0 <= first < names.size

// Returns an index into `names`, or none on a day outside the week.
pub fn Week.weekday(self, calendar: Calendar, day: Day) -> Int? {
  claim (result is none) == calendar.is_outside_week(day)
  claim if result is some(weekday) { weekday == @position(calendar, day) }

  if calendar.is_outside_week(day) { return none }
  (calendar.week_days_before(day) + @first).floor_mod(@names.size)
}

// The weekday of a day in the week, for proofs.
pub spec fn Week.position(self, calendar: Calendar, day: Day) -> Int {
  (calendar.week_count(day) + @first).floor_mod(@names.size)
}

// Returns the week in which `day` falls on `weekday`, or none if that day is outside the week.
pub fn Week.aligned(self, calendar: Calendar, day: Day, weekday: Int) -> Week? {
  require 0 <= weekday < @names.size
  claim (result is none) == calendar.is_outside_week(day)
  claim if result is some(week) {
    week.position(calendar, day) == weekday and week.names == @names
  }

  if calendar.is_outside_week(day) { return none }

  // Without this step, the proof takes a long search.
  proof shift_cancels(weekday, calendar.week_count(day), @names.size)
  Week { names: @names, first: (weekday - calendar.week_days_before(day)).floor_mod(@names.size) }
}

proof fn shift_cancels(weekday: Int, count: Int, size: Int) {
  require 0 <= weekday < size
  claim (count + (weekday - count).floor_mod(size)).floor_mod(size) == weekday
}

// A day outside the week never advances the weekday: however many of them come between two days in
// the week, even none, the later day has the very next weekday.
pub proof fn festivals_pause_the_week(week: Week, calendar: Calendar, before: Day, after: Day) {
  require before < after, every day in before + 1..after { calendar.is_outside_week(day) }
  claim if week.weekday(calendar, before) is some(was)
      and week.weekday(calendar, after) is some(now) {
    now == (was + 1) % week.names.size
  }

  if not calendar.is_outside_week(before) { count_is_paused(calendar, before, after) }
}

proof fn count_is_paused(counter: Calendar, before: Day, after: Day) {
  require before < after, not counter.is_outside_week(before)
  require every day in before + 1..after { counter.is_outside_week(day) }
  claim counter.week_count(after) == counter.week_count(before) + 1
  decreases after - before

  calendar.week_days_are_counted(counter, after - 1)
  if before + 1 < after { count_is_paused(counter, before, after - 1) }
}

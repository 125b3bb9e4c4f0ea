// Searches one range of days after another for the nearest that meets a condition. The ranges may
// overlap a great deal, so it remembers the days that it has just ruled out. Otherwise a condition
// that seldom holds would have the whole campaign searched for each range.
import ./condition { Condition }
import ./days { Day }

// The condition holds on no day from `first` until just before `end`.
pub type Nearest { pub readonly when: read Condition, first: Day = 0, end: Day = 0 }
  claim every day: Day {
    if @first <= day < @end { not @when.holds(day) }
  }

pub fn Nearest.new(when: Condition) -> Nearest {
  claim identical(result.when, when)

  Nearest { when }
}

// Returns the first matching day from `first` until just before `end`.
pub fn Nearest.earliest(edit self, first: Day, end: Day) -> Day? {
  claim identical(@when, old @when)
  claim if result is some(found) { first <= found < end and @when.holds(found) }
  claim every day: Day {
    if first <= day < (result else end) { not @when.holds(day) }
  }

  start = if @first <= first { max(first, @end) } else { first }
  if start >= end { return none }

  found = @when.find(true, start, end - 1)
  @first = first
  @end = found else end
  found
}

// Returns the last matching day from `first` until just before `end`.
pub fn Nearest.latest(edit self, first: Day, end: Day) -> Day? {
  claim identical(@when, old @when)
  claim if result is some(found) { first <= found < end and @when.holds(found) }
  claim every day: Day {
    if (result else first - 1) < day < end { not @when.holds(day) }
  }

  found = if first <= @end <= end {
    @when.find_last(@end, end) else @when.find_last(first, min(@first, @end))
  } else {
    @when.find_last(first, end)
  }

  @first = if found is some(day) { day + 1 } else { first }
  @end = end
  found
}

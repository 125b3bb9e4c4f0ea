// The rules that say which years are leap years.

pub type Interval = Int where 1 <= it <= 1_000_000

pub type LeapYears =
  // Each interval is an exception to the one before it, so the Gregorian rule is [4, 100, 400].
  | multiples(List<Interval>)
  // These years of each cycle. Year 1 is the first year of a cycle.
  | listed(years: Set<Int>, cycle: Interval)

pub fn LeapYears.has(self, year: Int) -> Bool {
  match self {
    :multiples(intervals) => {
      applying = intervals.find_where(interval => year % interval != 0) else intervals.size
      applying % 2 == 1
    }
    :listed(years, cycle) => years.has((year - 1).floor_mod(cycle) + 1)
  }
}

// The rule repeats after any number of years that's a multiple of all of these.
pub fn LeapYears.intervals(self) -> List<Interval> {
  match self {
    :multiples(intervals) => intervals
    :listed(_, cycle) => [cycle]
  }
}

test "each interval is an exception to the one before it" {
  gregorian = LeapYears.multiples([4, 100, 400])
  expect [1900, 1996, 1999, 2000, 0, -4, -100].filter(year => gregorian.has(year))
    == [1996, 2000, 0, -4]
}

test "listed years count from year 1" {
  rule = LeapYears.listed(Set.of([3, 19]), 19)
  expect [0, 1, 3, 19, 22, -16, -3].filter(year => rule.has(year)) == [0, 3, 19, 22, -16]
}

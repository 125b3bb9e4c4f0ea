// A set of days that has been worked out in advance, kept as runs of days in a row.
import ./days { Day, last_day }

// Matching days in a row. It's cut off at the ends of the campaign, but not at the end of a turn.
pub data Occurrence { first: Day, last: Day }

// The runs are in order, with at least one day between any two.
pub type Runs { pub readonly all: List<Occurrence> = [] }
  claim every run in @all { run.first <= run.last }
  claim every i in 0..@all.size {
    every j in i + 1..@all.size { @all[i].last + 1 < @all[j].first }
  }

pub fn Runs.new() -> Runs { Runs {} }

pub spec fn Runs.has(self, day: Int) -> Bool {
  any run in @all { run.first <= day <= run.last }
}

// Adds the days from `first` to `last`. They join the latest run if they touch it.
pub fn Runs.add(edit self, first: Day, last: Day) {
  proved require first <= last and every run in @all { run.last <= first }
  claim every day: Day { @has(day) == ((old self).has(day) or first <= day <= last) }

  if @all.last() is some(latest) and first <= latest.last + 1 {
    @all[@all.size - 1].last = last
  } else {
    @all.push(Occurrence { first, last })
  }
}

// Keeps just the first `count` runs.
pub fn Runs.truncate(edit self, count: Size) {
  claim @all == (old @all).first_items(count)

  @all.truncate(count)
}

// Whether it has a day, and the first later day of which that isn't so.
pub fn Runs.stretch(self, day: Day) -> (Bool, Int) {
  claim result.1 > day
  claim every later: Day {
    if day <= later < result.1 { @has(later) == result.0 }
  }

  run = @all.get(@all.partition_point(run => run.last < day)) else return (false, last_day + 1)
  if run.first <= day { (true, run.last + 1) } else { (false, run.first) }
}

test "days in a row are one run, and so is a day that's added twice" {
  var runs = Runs()
  for day in [-1, 0, 0, 2, 4] { runs.add(day, day) }
  runs.add(5, 7)
  expect runs.all.map(run => (Int(run.first), Int(run.last))) == [(-1, 0), (2, 2), (4, 7)]
  expect [-2, -1, 0, 1, 2, 5, 8].map(day => runs.stretch(day))
    == [(false, -1), (true, 1), (true, 1), (false, 2), (true, 3), (true, 8), (false, last_day + 1)]
}

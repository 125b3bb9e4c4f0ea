// Calendars that several modules' tests use.
import ./calendar { Calendar, Leap, Month }
import ./leap { LeapYears }

type Few = Int where 0 <= it <= 3
type Often = Int where 1 <= it <= 4

// A month that's small enough for a test to walk through many years of them. It has `leap_days`
// more days in years that are multiples of `interval`, apart from those of `exception`.
pub data Sketch { days: Few, leap_days: Few, interval: Often, exception: Often?, is_festival: Bool }

pub type Sketches = List<Sketch> where it.size <= 5

// Every calendar needs a month with days, so the samples end with this one.
pub fn with_last_month(sketches: [Sketch]) -> List<Sketch> {
  sketches + [Sketch { days: 2, leap_days: 0, interval: 1, exception: none, is_festival: false }]
}

pub fn calendar_of(sketches: [Sketch]) -> Calendar {
  var months = List<Month>()
  for at, sketch in sketches {
    years: LeapYears = match sketch.exception {
      some(exception) => :multiples([sketch.interval, exception])
      none => :multiples([sketch.interval])
    }

    leaps: List<Leap> = [Leap { days: sketch.leap_days, years }]
    months.push(Month { name: "M{at}", days: sketch.days, leaps, is_festival: sketch.is_festival })
  }

  Calendar.new(months)
}

// The slow, obvious model: the year, month and day of each day from year `first` to year `last`.
pub fn walk(sketches: [Sketch], first: Int, last: Int) -> List<(Int, Int, Int)> {
  var dates = List<(Int, Int, Int)>()
  for year in first..=last {
    for month, sketch in sketches {
      is_excepted = sketch.exception is some(exception) and year % exception == 0
      extra = if year % sketch.interval == 0 and not is_excepted { sketch.leap_days } else { 0 }
      for day in 1..=sketch.days + extra { dates.push((year, month, day)) }
    }
  }

  dates
}

// Its day 0 is 1 January of year 1.
pub fn gregorian() -> Calendar {
  names = "January February March April May June July August September October November December"
  lengths = [31, 28, 31, 30, 31, 30, 31, 31, 30, 31, 30, 31]
  var months = List<Month>()
  for at, name in names.words().list() { months.push(Month { name, days: lengths[at] }) }
  months[1].leaps.push(Leap { days: 1, years: :multiples([4, 100, 400]) })
  Calendar.new(months)
}

import time
import ./samples { Sketches }

test "dates match a walk through the years, a day at a time" (drawn: Sketches) {
  sketches = samples.with_last_month(drawn)
  calendar = samples.calendar_of(sketches)
  first = -samples.walk(sketches, -13, 0).size
  for at, (year, month, day) in samples.walk(sketches, -13, 26) {
    expect calendar.date_of(first + at) == Date { year, month, day }
    expect calendar.day_of(Date { year, month, day }) == first + at
  }
}

test "the Gregorian rules give the standard library's dates" {
  new_year = Date { year: 1970, month: 0, day: 1 }
  calendar = samples.gregorian().anchored(new_year, 0) else panic("1970 is in range")
  for day in -150_000..150_000 by 7 {
    expected = time.date(Moment.from_seconds(day * 86_400))
    expect calendar.date_of(day)
      == Date { year: expected.year, month: expected.month - 1, day: expected.day }
  }
}

test "a date that doesn't exist has no day" {
  (year, month, day) = each(
    (1900, 1, 29),
    (2000, 1, 30),
    (2000, 0, 0),
    (2000, 12, 1),
    (2000, -1, 1),
    (2_737_908, 11, 31),
    (Int.max_value(), 0, 1),
    (Int.min_value(), 0, 1),
  )
  expect samples.gregorian().day_of(Date { year, month, day }) is none
}

test "the ends of the range convert back, with the shortest and the longest years" {
  months: List<Month> = [Month { name: "Only", days: each(1, max_year_days) }]
  first = Date { year: 1, month: 0, day: 1 }
  calendar =
    Calendar.new(months).anchored(first, each(-last_day, last_day)) else panic("it's in range")
  day = each(-last_day, last_day)
  expect calendar.day_of(calendar.date_of(day)) == day
}

test "an impossible calendar is refused" {
  long = Month { name: "Long", days: max_year_days }
  even = Leap { days: 1, years: :multiples([2]) }
  rare = Leap { days: 1, years: :multiples([999_983, 999_979]) }
  expect Calendar.new([]) fails :no_days
  expect Calendar.new([Month { name: "Feast", days: 1, is_festival: true }]) fails :no_days
  expect Calendar.new([Month { name: "Leap", days: 0, leaps: [even] }]) fails :no_days
  expect Calendar.new([Month { name: "Leap", days: 0, leaps: [rare] }]) fails :long_cycle
  expect Calendar.new([Month { ..long, leaps: [even] }]) fails :long_year
  expect Calendar.new([long, long]) fails :long_year
  expect Calendar.new([Month { name: "Odd", days: 1, leaps: [rare] }]) fails :long_cycle

  // These repeat together after more years than an Int holds.
  rarer = Leap { days: 1, years: :multiples([999_983, 999_979, 999_961, 999_959]) }
  expect Calendar.new([Month { name: "Odd", days: 1, leaps: [rarer] }]) fails :long_cycle
}

import ./samples { Sketches }

type WeekSize = Int where 1 <= it <= 8

test "weekdays match a count that skips the festivals" (drawn: Sketches, size: WeekSize) {
  sketches = samples.with_last_month(drawn)
  sample = samples.calendar_of(sketches)
  week = Week { names: List.filled(size, "Day") }
  earlier = samples.walk(sketches, -13, 0)
  var next = (-earlier.count(date => not sketches[date.1].is_festival)).floor_mod(size)
  for at, (_, month, _) in samples.walk(sketches, -13, 26) {
    if sketches[month].is_festival {
      expect week.weekday(sample, at - earlier.size) is none
    } else {
      expect week.weekday(sample, at - earlier.size) == next
      next = (next + 1) % size
    }
  }
}

test "one known weekday fixes the rest" {
  earth = samples.gregorian()
  names: List<Text> = ["Sun", "Mon", "Tue", "Wed", "Thu", "Fri", "Sat"]

  // 1 January 1970 was a Thursday, and 1 January of year 1 a Monday.
  week = Week { names }.aligned(earth, 719_162, 4) else panic("no day is outside the week")
  expect week.weekday(earth, 0) == 1
}

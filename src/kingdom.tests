import ./calendar { Leap, Month }
import ./tokens { Problem }

// A common year has 11 days, and an even one 13. Ann reigns from day 12 to day 29.
fn sample() -> Kingdom {
  even: List<Leap> = [Leap { days: 1, years: :multiples([2]) }]
  months: List<Month> = [
    Month { name: "Frost", days: 4, leaps: even },
    Month { name: "Feast of Lamps", days: 1, is_festival: true },
    Month { name: "High Sun", days: 4 },
    Month { name: "Leapday", days: 0, leaps: even, is_festival: true },
    Month { name: "Yule", days: 2, is_festival: true },
  ]
  week = Week { names: ["Work", "Market day", "Rest"] }
  var names = Names(), rulers = Reigns()
  for at, month in months { names.define(month.name, :month(at)) }
  for at, name in week.names { names.define(name, :weekday(at)) }
  counter = Frozen.of(Calendar.new(months))
  ann = rulers.add_ruler("Ann II")
  names.define("Ann II", :ruler(ann))
  rulers.add(counter, ann, 12)
  rulers.add(counter, none, 30)
  Kingdom { name: "Vale", names, calendar: counter, week, reigns: Frozen.of(rulers) }
}

fn day_written(text: Str) -> Day {
  var tokens = Tokens.new(text)
  sample().day_of(tokens.read_all(read_date))
}

test "dates are written with their weekday and their reign" {
  (day, text) = each(
    (-1, "2 Yule 0"),
    (0, "Work, 1 Frost 1"),
    (4, "Feast of Lamps 1"),
    (5, "Market day, 1 High Sun 1"),
    (12, "Work, 2 Frost, year 1 of Ann II"),
    (21, "Leapday, year 1 of Ann II"),
    (29, "Work, 1 High Sun, year 2 of Ann II"),
    (30, "Market day, 2 High Sun 3"),
  )
  expect sample().date_text(day) == text
  expect day_written(text) == day
}

test "any day's date reads back as that day" (day: Day) {
  expect day_written(sample().date_text(day)) == day
}

test "the weekday, the reign and the capitals may be left out" {
  expect day_written(each("2 frost 2", "2 Frost, year 2", "2 FROST year 1 of ann ii")) == 12
}

test "a date that doesn't exist is refused, with the reason" {
  (text, message) = each(
    ("5 Frost 1", "Frost has only 4 days in the year 1"),
    ("6 Frost 2", "Frost never has a day 6"),
    ("Leapday 3", "Vale has no Leapday in the year 3"),
    ("Yule 3", "say which day of Yule, as in \"1 Yule\""),
    ("1 Rest 3", "Vale has no month or festival called \"Rest\""),
    ("1 Frost, year 1 of Bo", "Vale has no ruler called \"Bo\""),
    ("1 Frost, year 1 of Ann II", "that date isn't in the reign of Ann II. It's Rest, 1 Frost 2"),
    ("Rest, 1 Frost 1", "that date doesn't fall on Rest. It's Work, 1 Frost 1"),
    ("Rest, 1 Yule 1", "that date doesn't fall on Rest. It's 1 Yule 1"),
    ("1 Frost 10000000000", "that date is more than 1,000,000,000 days from day 0"),
    ("1 Frost", "expected a year, but found nothing more"),
  )
  expect day_written(text) fails Problem { message }
}

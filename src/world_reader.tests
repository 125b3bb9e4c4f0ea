import ./outline { LineProblem }
import ./tokens { Problem }

const two_kingdoms = """
  calendar Vale
    week Work, Market, Rest
    month Frost 4 days
    festival Lamps
    month Sun 5 days
    leap 1 day in Sun every 2 years, except every 4, unless every 8
    anchor Rest, 1 Sun 10 is day 100
    reign Ann from 2 Frost 10
    interregnum from 1 Sun, year 2 of Ann

  calendar Isles
    anchor 2 Ebb 7 is Lamps 10 in Vale
    leap 3 days in Slack in years 1, 2 of 3
    month Ebb 3 days
    month Slack 0 days
  """

// The date in each calendar, in the file's order.
fn translated(date: Str) -> List<Text> {
  world = read_world(two_kingdoms)
  var words = Tokens.new(date)
  day = world.read_day(edit words)
  world.kingdoms.map((_, realm) => realm.date_text(day))
}

test "anchors link the calendars" {
  expect translated("day 100") == ["Rest, 1 Sun, year 1 of Ann", "3 Ebb 7"]
  expect translated("2 Ebb 7 in Isles") == ["Lamps, year 1 of Ann", "2 Ebb 7"]
  expect translated("6 Sun 10 in Vale") == ["Market, 6 Sun, year 1 of Ann", "2 Ebb 8"]
  expect translated("1 Sun 11 in Vale") == ["Work, 1 Sun 11", "2 Ebb 9"]
}

test "leap rules say which years have the day" {
  expect translated("6 Sun 8 in Vale").size == 2
  expect translated("6 Sun 12 in Vale") fails Problem {
    message: "Sun has only 5 days in the year 12",
  }

  expect translated("6 Sun 9 in Vale") fails Problem {
    message: "Sun has only 5 days in the year 9",
  }

  expect translated("1 Slack 9 in Isles") fails Problem {
    message: "Isles has no Slack in the year 9",
  }
}

test "a mistake in a calendar is reported with its line" {
  (line, message) = each(
    (
      "moth B 3 days",
      "expected one of month, festival, leap, week, anchor, season, reign, interregnum, but found \"moth\"",
    ),
    ("month B", "expected a number of days, but found nothing more"),
    ("month B -1 days", "expected a number of days from 0 to 1,000,000, but found \"-1\""),
    ("month B 3 days long", "expected nothing more, but found \"long\""),
    ("month b 3 days", "the name \"b\" has to begin with a capital"),
    ("season ONE from 2 A", "this calendar already has the name \"ONE\""),
    ("season Wet from 1 A", "Dry begins on the same day"),
    ("week Three", "this is a second \"week\" line"),
    ("leap 1 day in B every 4 years", "there's no month or festival called \"B\""),
    (
      "leap 1 day in A every 0 years",
      "expected a number of years from 1 to 1,000,000, but found \"0\"",
    ),
    ("leap 1 day in A in year 5 of 4", "a cycle of 4 years has no year 5"),
    ("anchor One, F 1 is day 0", "F is outside the week, so it has no weekday"),
    ("anchor 1 A 1 is 1 A 1 in K", "there's no calendar called \"K\""),
    ("anchor 1 A, year 1 of Ann is day 0", "an anchor needs the calendar's own year"),
    (
      "anchor 1 A 2 is day -1000000000",
      "year 1 would begin more than 1,000,000,000 days from day 0",
    ),
    ("reign Bo from 1 A 5", "a reign has to begin after the one above it"),
    ("reign bo from 1 A 6", "the name \"bo\" has to begin with a capital"),
    ("reign A from 1 A 6", "this calendar already has the name \"A\""),
    ("reign F from 1 A 6", "this calendar already has the name \"F\""),
    ("reign TWO from 1 A 6", "this calendar already has the name \"TWO\""),
    ("reign Dry from 1 A 6", "this calendar already has the name \"Dry\""),
    ("season Ann from 2 A", "this calendar already has the name \"Ann\""),
    (
      "reign ANN from 1 A 6",
      "a ruler can't reign twice in a row: put another ruler or an interregnum between",
    ),
  )
  start = "calendar K\n week One, Two\n month A 3 days\n festival F\n season Dry from 1 A\n"
  expect read_world("{start} reign Ann from 1 A 5\n {line}") fails LineProblem { line: 7, message }
}

test "a calendar needs a month, and a name of its own" {
  expect read_world("calendar K\n festival F") fails LineProblem {
    line: 1,
    message: "K needs a month that has at least one day in every year",
  }

  expect read_world("{two_kingdoms}\ncalendar VALE") fails LineProblem {
    line: 16,
    message: "the name \"VALE\" is taken",
  }
}

test "a mistake in a moon or a cycle is reported" {
  (line, message) = each(
    ("moon M every 3.9 days, full on day 0", "a moon's period has to be from 4 to 1,000,000 days"),
    (
      "moon M every 1000000.5 days, full on day 0",
      "a moon's period has to be from 4 to 1,000,000 days",
    ),
    ("moon M every", "expected a number of days, but found nothing more"),
    (
      "moon M every 9.1234567 days, full on day 0",
      "expected a number of days with at most 6 decimal places, but found \"9.1234567\"",
    ),
    ("moon M every 9 days", "expected \"full on\" or \"new on\", but found nothing more"),
    ("moon Fair every 9 days, new on day 0", "the name \"Fair\" is taken"),
    (
      "cycle C every 5 days for 6 days from day 0",
      "expected a number of days from 1 to 5, but found \"6\"",
    ),
    ("  for 3 days", "nothing can be indented below \"cycle\""),
  )
  expect read_world("cycle Fair every 9 days from day 0\n{line}") fails LineProblem {
    line: 2,
    message,
  }
}

test "no two calendars, moons or cycles share a name" {
  blocks = [
    "calendar Pale\n month A 1 day",
    "moon Pale every 9 days, new on day 0\n",
    "cycle Pale every 9 days from day 0\n",
  ]
  expect read_world("{each(blocks)}\n{each(blocks).replace("Pale", "PALE")}") fails LineProblem {
    line: 3,
    message: "the name \"PALE\" is taken",
  }
}

fn turn_starts(rule: Str) -> List<Int> {
  world = read_world("{two_kingdoms}\ncampaign C\n start 2 Sun 10 in Vale\n turns {rule}")
  campaign = world.campaign else panic("the file has a campaign")
  List.filled_by(campaign.turns.count(), at => Int(campaign.turns.first_day_of(at + 1)))
}

test "turns have set lengths, or follow a condition" {
  expect turn_starts("4 of 2, 5 days") == [101, 103, 108, 110]
  expect turn_starts("4 starting when monthday 1 in Vale") == [101, 106, 111, 116]
}

test "a mistake in the campaign or an event is reported" {
  (text, line, message) = each(
    ("campaign", 1, "expected a title, but found nothing more"),
    ("campaign C\n start day 0", 1, "this campaign needs an indented \"turns\" line"),
    (
      "campaign C\n start day 0\n turns 2 starting when on day 5",
      3,
      "turn 2 doesn't end within 10,000,000 days of the start, and before day 1,000,000,000",
    ),
    ("campaign C\n start day 0\n turns 1 of 1 day\ncampaign D", 4, "this is a second campaign"),
    (
      "campaign C\n start day 0\n turns 1 of 1 day\nevent E\n when on turn 2",
      5,
      "expected a turn from 1 to 1, but found \"2\"",
    ),
    ("event E\n when on turn 1", 2, "there are no turns until the campaign has been defined"),
    ("event E", 1, "this event needs an indented \"when\" line"),
    ("event E\n when on day 1\nevent e", 3, "the event on line 1 has the same title"),
  )
  expect read_world(text) fails LineProblem { line, message }
}

const salt_war: Str = embed "../examples/salt-war.txt"

table Damage | text: Str {
  nothing    | ""
  zero       | "0"
  negative   | "-1000000000"
  million    | "1000000"
  billion    | "1000000000"
  huge       | "10000000000"
  fraction   | "-."
  comma      | ","
  bracket    | "("
  line_break | "\n"
  festival   | "Kingsmoot"
  accent     | "é"
}

test "a file with one word replaced is read or refused, and never panics" (
  position: u16,
  damage: Damage,
) {
  var words = salt_war.split(' ').list()
  words[Int(position) % words.size] = damage.text
  _ = read_world(words.join(" ")) catch mistake {
    expect 1 <= mistake.line <= salt_war.lines().size + 1
    return
  }
}

// The Revised Julian rule takes two lines, and no year gets the day from both.
const revised_julian = """
  calendar Rev
    month Feb 28 days
    festival Leapday 0 days
    month Rest 337 days
    leap 1 day in Leapday every 4 years, except every 100
    leap 1 day in Leapday in years 200, 600 of 900
  """

test "a festival that gets its one day from either of two rules has no number" {
  world = read_world(revised_julian)
  var words = Tokens.new("Leapday 4 in Rev")
  expect world.read_day(edit words) == 1123
  expect world.kingdom("Rev").date_text(1123) == "Leapday 4"
}

test "a day that needs two leap rules is refused if they never share a year" {
  line = each("  season Spring from 2 Leapday", "event E\n  when not 2 Leapday in Rev")
  expect read_world("{revised_julian}\n{line}") fails LineProblem {
    message: "Leapday never has a day 2",
    ..,
  }
}

test "a month may get all its days from leap rules that take turns" {
  days = each(30, 1_000_000)
  world = read_world("""
    calendar K
      month A 0 days
      leap {days} days in A in year 1 of 2
      leap {days - 1} days in A in year 2 of 2
    """)
  expect world.kingdom("K").date_text(2 * days - 1) == "1 A 3"
}

test "an anchor on a date that its year lacks is refused" {
  expect read_world("{revised_julian}\n  anchor Leapday 100 is day 0") fails LineProblem {
    line: 7,
    message: "Rev has no Leapday in the year 100",
  }
}

test "an anchor's year may be more than 1,000,000,000 days from year 1" {
  world = read_world("calendar K\n month A 365 days\n anchor 1 A 4000000 is day 900000000")
  expect world.kingdom("K").date_text(900_000_000) == "1 A 4000000"
  expect read_world(
    "calendar K\n month A 365 days\n anchor 1 A 4000000 is day 0"
  ) fails LineProblem {
    line: 3,
    message: "year 1 would begin more than 1,000,000,000 days from day 0",
  }
}

test "only a list of numbers minds what's around a comma" {
  expect turn_starts("4 of 10,10,11 days") == [101, 111, 121, 132]
  expect turn_starts("4 of 120, 120, 125 days") == [101, 221, 341, 466]
  expect turn_starts("4 of 120,120,125 days") fails LineProblem { line: 18, .. }
  expect read_world("event The 1,001 Nights\n when on day 0").events.has("the 1,001 nights")
  expect read_world("calendar K\n month A 1 day\n week D1,100th").kingdom("K").date_text(1)
    == "100th, 1 A 2"
}

// Each N is a place for a number.
const numbered = """
  calendar K
    month A N days
    festival F N days
    leap N days in A every N years, except every N, unless every N
    leap 1 day in F in years N, 2,3, N of N
    anchor N A N is day N
    season Wet from N A
    reign Ann from 1 A N
  moon Pale every N days, full on 1 A, year N of Ann in K
  cycle Fair every N days for N days from day -N
  campaign C
    start day N
    turns N of N, 2,3, N days
  event E
    when monthday N in K or N A in K or on turn N
  """

type Large = Int where 1000 <= it <= 3000

test "a number that's written as the program prints it is refused, wherever it is" (number: Large) {
  expect read_world(numbered.replace("N", "{number}")).events.size == 1

  for at, byte in numbered.bytes {
    if byte != 'N' { continue }
    text = "{numbered[..at]}{number.with_commas()}{numbered[at + 1..]}".replace("N", "{number}")
    line = numbered[..at].count("\n") + 1
    expect read_world(text) fails LineProblem { line, .. }
  }
}

// A comma, and then a number that's padded with zeros to `width` digits.
data Listed { is_spaced_before: Bool, is_spaced_after: Bool, number: Small, width: Width }

type Small = Int where 1 <= it <= 1100
type Width = Int where 1 <= it <= 5
type Listing = List<Listed> where it.size <= 4

test "a list has the numbers that were written, unless two could be one" (
  first: Small,
  rest: Listing,
) {
  var text = "{first}", numbers: List<Int> = [first], is_unclear = false
  for item in rest {
    digits = item.number.zero_pad(item.width)
    text.add(if item.is_spaced_before { " ," } else { "," })
    text.add(if item.is_spaced_after { " {digits}" } else { digits })
    numbers.push(item.number)
    if digits.size == 3 and not item.is_spaced_before and not item.is_spaced_after {
      is_unclear = true
    }
  }

  leaps = "calendar K\n month A 1 day\n leap 1 day in A in years {text} of 1100"
  turns = "campaign C\n start day 0\n turns {numbers.size} of {text} days"
  if is_unclear {
    for file in [leaps, turns] { expect read_world(file) fails LineProblem { line: 3, .. } }

    return
  }

  expect read_world(leaps).kingdom("K").calendar.months[0].leaps[0].years
    == :listed(Set.of(numbers), 1100)
  campaign = read_world(turns).campaign else panic("the file has a campaign")
  for at, number in numbers {
    expect campaign.turns.last_day_of(at + 1) - campaign.turns.first_day_of(at + 1) + 1 == number
  }
}

// A word that could be meant for a length has the advice that it gets at the end of a line.
table Word | text: Str  | advice: Str? {
  three    | "three"    | none
  signed   | "+3"       | how_to_write
  range    | "2-3"      | how_to_write
  joined   | "3days"    | how_to_write
  wide     | "３d"      | how_to_write
  ordinal  | "12th"     | how_to_write
  day      | "day"      | none
  days     | "days"     | "write the number of days in digits"
  capital  | "Days"     | none
  holidays | "holidays" | none
  week     | "week"     | none
}

const how_to_write: Str = "write one after the name, as in \"3 days\" or \"1 day\""

type Phrase = List<Word> where it.size <= 3

test "a festival has the length that's given, and one day only if its last word can't be a length" (
  phrase: Phrase,
  length: u8?,
) {
  name = "Dog{phrase.map(word => " {word.text}").join("")}"
  given = if length is some(days) { "{days} days" } else { "" }
  text = "calendar K\n month A 1 day\n festival {name} {given}"
  if length is none and phrase.last()?.advice is some(advice) {
    expect read_world(text) fails LineProblem {
      line: 3,
      message: "\"{name}\" has no length: {advice}",
    }
  } else {
    festival = read_world(text).kingdom("K").calendar.months[1]
    expect festival.name == name and festival.days == (length else 1)
  }
}

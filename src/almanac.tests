// Compares what `find` prints for a generated campaign file with a slow model. The model walks
// through the days one by one, and calls none of the program's code.
import ./arguments { event_or_condition }
import ./world_reader { read_world }

type Small = Int where 1 <= it <= 4
type Offset = Int where 0 <= it <= 15
type Quarters = Int where 16 <= it <= 40

data Setup {
  lengths: [Small; 3],  // of Frost, Lamps (a festival) and Sun
  leap_years: Small,    // Lamps has another day in multiples of this
  weekdays: Small,
  first_number: Offset,  // the day number of 1 Frost 1
  accession: Offset,     // this and `start` count from 1 Frost 1
  start: Offset,
  moon_quarters: Quarters,  // the moon's period, in quarters of a day
  turn_lengths: [Small; 2],
}

table Term    | text: Str {
  full        | "Pale is full"
  not_full    | "Pale is not full"
  first_day   | "W1 in Vale"
  festival    | "Lamps in Vale"
  winter      | "Winter in Vale"
  summer      | "Summer in Vale"
  reign       | "Ann in Vale"
  second_turn | "on turn 2"
}

const month_names: List<Text> = ["Frost", "Lamps", "Sun"]
const turn_count = 20

fn file_text(setup: Setup) -> Text {
  accession = walk(setup)[setup.accession]
  """
    calendar Vale
      week {List.filled_by(setup.weekdays, at => "W{at + 1}").join(", ")}
      month Frost {setup.lengths[0]} days
      festival Lamps {setup.lengths[1]} days
      month Sun {setup.lengths[2]} days
      leap 1 day in Lamps every {setup.leap_years} years
      anchor W1, 1 Frost 1 is day {setup.first_number}
      season Winter from 1 Sun
      season Summer from 2 Lamps
      reign Ann from {accession.day} {month_names[accession.month]} {accession.year}
    moon Pale every {F64(setup.moon_quarters) / 4.0} days, full on 1 Frost 1 in Vale
    campaign C
      start day {setup.first_number + setup.start}
      turns {turn_count} of {setup.turn_lengths[0]}, {setup.turn_lengths[1]} days
    """
}

data Known {
  year: Int,
  month: Int,
  day: Int,
  weekday: Int?,
  is_full: Bool = false,
  turn: Int? = none,
}

// The days from 1 Frost 1, for long enough to cover any campaign.
fn walk(setup: Setup) -> List<Known> {
  var days = List<Known>(), weekday = 1
  for year in 1..=40 {
    for month, length in setup.lengths {
      extra = if month == 1 and year % setup.leap_years == 0 { 1 } else { 0 }
      for day in 1..=length + extra {
        days.push(Known { year, month, day, weekday: if month == 1 { none } else { weekday } })
        if month != 1 { weekday = weekday % setup.weekdays + 1 }
      }
    }
  }

  var moment = 2  // Noon, in quarters of a day.
  while moment / 4 < days.size {
    days[moment / 4].is_full = true
    moment += setup.moon_quarters
  }

  var at: Int = setup.start
  for turn in 1..=turn_count {
    for _ in 0..setup.turn_lengths[(turn - 1) % 2] {
      days[at].turn = turn
      at += 1
    }
  }

  days
}

fn is_met(term: Term, setup: Setup, at: Int, known: Known) -> Bool {
  is_summer = known.month == 1 and known.day >= 2
  match term {
    :full => known.is_full
    :not_full => not known.is_full
    :first_day => known.weekday == 1
    :festival => known.month == 1
    :winter => not is_summer
    :summer => is_summer
    :reign => at >= setup.accession
    :second_turn => known.turn == 2
  }
}

fn date_text(setup: Setup, days: [Known], at: Int) -> Text {
  known = days[at]
  weekday = if known.weekday is some(number) { "W{number}, " } else { "" }
  year = if at < setup.accession {
    " {known.year}"
  } else {
    ", year {known.year - days[setup.accession].year + 1} of Ann"
  }

  "{weekday}{known.day} {month_names[known.month]}{year}"
}

fn expected_lines(setup: Setup, a: Term, b: Term, c: Term) -> List<Text> {
  days = walk(setup)
  var runs = List<(Int, Int)>()
  for at, known in days {
    met = [a, b, c].map(term => is_met(term, setup, at, known))
    if known.turn is none or not (met[0] and (met[1] or met[2])) { continue }
    if runs.last()?.1 == at - 1 { runs[runs.size - 1].1 = at } else { runs.push((at, at)) }
  }

  runs.map(((first, last)) => {
    turn = days[first].turn else panic("a run is in the campaign")
    last_turn = days[last].turn else panic("a run is in the campaign")
    onward = if last_turn == turn { "" } else { ", into turn {last_turn}" }
    length = if first == last { "" } else { " ({last - first + 1} days{onward})" }
    "Turn {turn}: {date_text(setup, days, first)}{length}\n"
  })
}

test "an event's turns, dates and warning match the model" (
  setup: Setup,
  a: Term,
  b: Term,
  c: Term,
) {
  world = read_world(file_text(setup))
  book = Almanac(world, none)
  event = event_or_condition(world, "{a.text} and ({b.text} or {c.text})")
  var lines = List<Text>()
  book.list(event.condition(), line => lines.push(line))
  expected = expected_lines(setup, a, b, c)
  expect lines == expected
  expect (book.warning("E", event) is not none) == expected.is_empty()
}

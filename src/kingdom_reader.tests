import random { Rng }
import ./model_calendars { between, one_of }
import ./outline { LineProblem }
import ./world_reader { read_world }

const vale = """
  calendar Vale
    week Work, Rest
    month Frost 2 days
    month Sun 3 days
    leap 1 day in Frost every 2 years
  """

// The year, and the day and month, of each day from day 0.
fn vale_days() -> List<(Int, Text)> {
  var dates = List<(Int, Text)>()
  for year in 1..=20 {
    for day in 1..=3 - year % 2 { dates.push((year, "{day} Frost")) }
    for day in 1..=3 { dates.push((year, "{day} Sun")) }
  }

  dates
}

// A date in a ruler's years, and a day that it stands for. It has a line if the ruler falls on it.
data Use { ruler: Text, date: Text, day: Day, line: Int? = none }

// Returns a file, and the court's date for each day of a reign and each line that's dated so.
fn draw_succession(edit rng: Rng) -> (Text, List<Use>) {
  var file: Text = vale, uses = List<Use>(), years = Map<Text, Int>()
  var throne: Text? = none, next = rng.below(6), lines_left = between(edit rng, 2, 10)
  for day, (year, in_year) in vale_days() {
    is_accession = day == next and lines_left > 0
    var date = "{in_year} {year}"
    if throne is some(ruler) {
      own_year = years[ruler] + Int(in_year == "1 Frost")
      use = Use { ruler, date: "{in_year}, year {own_year} of {ruler}", day }
      if not is_accession {
        years[ruler] = own_year
        uses.push(use)
      } else if rng.below(3) > 0 {
        date = one_of(edit rng, [use.date, use.date.lower_ascii()])
        uses.push(Use { ..use, line: file.lines().size + 1 })
      }
    }

    if not is_accession { continue }

    heir: Text = one_of(edit rng, ["Ann", "Bran"])
    throne = if throne == heir { none } else { heir }
    heading = if throne is none { "interregnum" } else { "reign {heir}" }
    weekday = one_of(edit rng, ["", ["Work, ", "Rest, "][day % 2]])
    file.add("\n  {heading} from {weekday}{date}")
    if throne is some(ruler) {
      own_year = years.get_or_insert(ruler, 1)
      uses.push(Use { ruler, date: "{in_year}, year {own_year} of {ruler}", day })
    }

    next += between(edit rng, 1, 8)
    lines_left -= 1
  }

  (file, uses)
}

test "a file is refused just when one date stands for two days, at the first line that has one" (
  seed: u64,
) {
  var rng = random.new(seed)
  (file, uses) = draw_succession(edit rng)
  for use in uses {
    line = use.line else continue
    if uses.any(other => other.date == use.date and other.day != use.day) {
      message = "that date also means another day in the years of {use.ruler}: "
        + "use the calendar's own year"
      expect read_world(file) fails LineProblem { line, message }
      return
    }
  }

  world = read_world(file)
  for use in uses {
    line = use.line else continue
    expect world.kingdom("Vale").reigns.all[line - vale.lines().size - 1].first == use.day
  }
}

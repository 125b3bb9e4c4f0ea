import ./outline { LineProblem }
import ./world_reader { read_world }

const campaign = "campaign C\n start day 0\n turns 3 of 10 days"

// The event's own lines begin on line 7.
fn read_event(lines: Str) -> World {
  read_world("{campaign}\nevent Bell\n when on day 1\nevent Echo\n {lines}")
}

test "a mistake in a limit is reported with its line" {
  range = "expected a number of times from 1 to 10,000,000"
  (lines, line, message) = each(
    ("at most 0 times", 7, "{range}, but found \"0\""),
    ("at most 10000001 times", 7, "{range}, but found \"10000001\""),
    ("at most 1,000 times", 7, "expected \"times\", but found \",\""),
    ("at most 2", 7, "expected \"times\", but found nothing more"),
    ("at least 2 times", 7, "expected \"most\", but found \"least\""),
    ("at most 1 time\n at most 1 time", 8, "this is a second \"at most\" line"),
    ("at most 1 time", 6, "this event needs an indented \"when\" line"),
  )
  expect read_event(lines) fails LineProblem { line, message }
}

test "a limit may be at either end of its range, with either form of its unit" {
  limit = each(1, 10_000_000)
  rest = "most {limit} {each("time", "times")}"
  var words = Tokens.new(rest)
  expect words.read_all(read_limit) == limit

  echo = read_event("when on day 2 or on day 4\n at {rest}").events["echo"].timing.condition()
  expect echo.find_last(0, 30) == if limit == 1 { 2 } else { 4 }
}

test "a story's lines need the campaign above them" {
  line = each("at most 1 time", "follows Bell", "foretells Bell", "gap 1 day")
  events = "event Bell\n when on day 1\nevent Echo\n when on day 2\n {line}"
  expect read_world("{events}\n{each("", campaign)}") fails LineProblem {
    line: 5,
    message: "this line needs the campaign to be defined above the event",
  }
}

test "a mistake in a leader is reported with its line" {
  (lines, line, message) = each(
    ("follows", 7, "expected a title, but found nothing more"),
    ("follows Echo", 7, "no event above has the title \"Echo\""),
    ("follows on day 1", 7, "no event above has the title \"on day 1\""),
    ("follows Bell\n when on day 2\n follows Bell", 9, "this event already has a leader"),
    ("foretells Bell\n follows Bell", 8, "this event already has a leader"),
  )
  expect read_event(lines) fails LineProblem { line, message }
}

test "a leader may have any title, and may be above the campaign" {
  title = "The 1,001 Nights (and a day)"
  world = read_world("event {title}\n when on day 4\n{campaign}\nevent E\n follows {title} # 2")
  expect world.events["e"].timing.condition().find(true, 0, 29) == 5
}

test "a mistake in a gap is reported with its line" {
  range = "expected a gap from 1 to 10,000,000"
  (gap, message) = each(
    ("", "expected a gap, but found nothing more"),
    ("0 days", "{range}, but found \"0\""),
    ("-1 to 2 turns", "{range}, but found \"-1\""),
    ("1 to 10000001 turns", "{range}, but found \"10000001\""),
    ("4 to 3 days", "a gap's smaller number has to come first"),
    ("1,000 days", "expected \"days\" or \"turns\", but found \",\""),
    ("3 weeks", "expected \"days\" or \"turns\", but found \"weeks\""),
    ("1 day to 2 turns", "expected nothing more, but found \"to\""),
  )
  expect read_event("gap {gap}\n follows Bell") fails LineProblem { line: 7, message }
}

test "a gap needs a leader, and an event has only one" {
  expect read_event("gap 1 day{each("", "\n when on day 2")}") fails LineProblem {
    line: 7,
    message: "a gap needs a \"follows\" or \"foretells\" line",
  }

  expect read_event("gap 1 day\n follows Bell\n gap 1 turn") fails LineProblem {
    line: 9,
    message: "this is a second \"gap\" line",
  }
}

test "a gap may be at either end of its range, with either form of its unit" {
  (numbers, least, most) = each(
    ("1", 1, 1),
    ("10000000", 10_000_000, 10_000_000),
    ("3 to 3", 3, 3),
    ("1 to 10000000", 1, 10_000_000),
  )
  unit = each(Unit.all)
  world = read_event("follows Bell\n gap {numbers} {unit.name.trim_suffix(each("s", ""))}")
  expect world.events["echo"].timing.story?.leader?.link.gap == Gap { least, most, unit }
}

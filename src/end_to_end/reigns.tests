// Rulers who return to the throne, and reigns that are dated in the outgoing ruler's years.
import server/scenarios { CommandResult, run_command }
import ../main { printed, refused, with_tool }
import ./vale { Vale }

// The reigns begin on line 7.
const ann_returns = Vale {
  month_days: 30,
  anchor: "anchor Workday, 1 Frost 409 is day 0",
  reigns: """
    reign Ann from 3 Frost 400
    reign Bran from 10 Frost 404
    reign Ann from 20 Sun 409
    """,
  start: "11 Sun 409 in Vale",
  turns: "3 of 10 days",
}

const royal_progress = "event Royal Progress\n  when Ann in Vale"

test "a ruler returns in the year of their last day on the throne" with scenarios {
  with_tool(() => {
    ann_returns.write(royal_progress)
    expect run_command("almanac war.txt") == printed("""
      War

      Turn 1 (10 days)
        Vale  Marketday, 11 Sun, year 6 of Bran to Marketday, 20 Sun, year 5 of Ann
        * Royal Progress: Marketday, 20 Sun, year 5 of Ann (21 days, into turn 3)

      Turn 2 (10 days)
        Vale  Restday, 21 Sun, year 5 of Ann to Restday, 30 Sun, year 5 of Ann

      Turn 3 (10 days)
        Vale  Workday, 1 Frost, year 6 of Ann to Workday, 10 Frost, year 6 of Ann
      """)
  })
}

test "a date may be in any of a ruler's reigns, but not between them" with scenarios {
  with_tool(() => {
    ann_returns.write(royal_progress)
    expect run_command("date war.txt '9 Frost, year 5 of Ann in Vale'") == printed("""
      Day -297, before the campaign
        Vale   Restday, 9 Frost, year 5 of Ann (the year 404)
        Event  Royal Progress
      """)
    expect run_command("date war.txt 'Marketday, 20 Sun, year 5 of Ann in Vale'") == printed("""
      Day 50, in turn 1
        Vale   Marketday, 20 Sun, year 5 of Ann (the year 409)
        Event  Royal Progress
      """)

    date = each("Lamps, year 5 of Ann", "2 Frost, year 1 of ANN", "Lamps, year 10000000000 of Ann")
    expect run_command("date war.txt '{date} in Vale'")
      == refused("that date isn't in any reign of Ann")
  })
}

test "a ruler is written as in their first line, and a condition covers all their reigns"
    with scenarios {
  reigns = """
    reign Old Ann from 3 Frost 400
    interregnum from 1 Sun 401
    reign {each("OLD  ANN", "old ann")} from 5 Sun 401
    reign Bran from 7 Frost 402
    reign Old Ann from 13 Frost 404
    reign Bran from Lamps 405
    """
  with_tool(() => {
    start = "1 Frost, year 2 of Old Ann in Vale"
    Vale { ..ann_returns, reigns, start, turns: "6 of 61 days" }.write()
    expect run_command("find war.txt 'Old Ann in Vale'") == printed("""
      Turn 1: Workday, 1 Frost, year 2 of Old Ann (31 days)
      Turn 1: Marketday, 5 Sun, year 2 of Old Ann (32 days, into turn 2)
      Turn 4: Workday, 13 Frost, year 3 of Old Ann (79 days, into turn 5)
      """)
    expect run_command("find war.txt 'Lamps in Vale'") == printed("""
      Turn 1: Lamps, year 2 of Old Ann
      Turn 2: Lamps, year 1 of Bran
      Turn 3: Lamps, year 2 of Bran
      Turn 4: Lamps, year 3 of Old Ann
      Turn 5: Lamps, year 3 of Bran
      Turn 6: Lamps, year 4 of Bran
      """)
  })
}

test "a story tells one ruler's days from another's" with scenarios {
  with_tool(() => {
    Vale { ..ann_returns, start: "11 Sun, year 6 of Bran in Vale" }.write("""
      event Market
        when Marketday in Vale
      event Tribute
        follows Market
        gap 1 day
        when Bran in Vale
      event Alms
        follows Market
        gap 1 day
        when Ann in Vale
      event Levy
        follows Market
        gap 2 days
        when Bran in Vale
      event Pardon
        follows Market
        gap 2 days
        when Ann in Vale
      event Jubilee
        when on 2 Frost, year 6 of Ann in Vale
      """)
    expect run_command("check war.txt") == printed("""
      War (3 turns, 30 days)
        Market   10 times, from turn 1 to turn 3
        Tribute  3 times, in turn 1
        Alms     7 times, from turn 2 to turn 3
        Levy     3 times, in turn 1
        Pardon   7 times, from turn 2 to turn 3
        Jubilee  1 time, in turn 3
      """)
  })
}

test "two reigns in a row for one ruler are refused" with scenarios {
  with_tool(() => {
    Vale { ..ann_returns, reigns: "{ann_returns.reigns}\nreign Ann from 25 Sun 411" }.write()
    expect run_command("date war.txt 'day 0'") == refused(
      "war.txt:10: a ruler can't reign twice in a row: put another ruler or an interregnum between"
    )
  })
}

test "just the days that would repeat a ruler's date have the calendar's own year" with scenarios {
  with_tool(() => {
    vale = Vale {
      ..ann_returns,
      reigns: ann_returns.reigns.replace("20 Sun", "9 Frost"),
      start: "8 Frost 409 in Vale",
      turns: "3 of 1 day",
    }

    vale.write(royal_progress)
    expect run_command("almanac war.txt") == printed("""
      War

      Turn 1 (1 day)
        Vale  Marketday, 8 Frost, year 6 of Bran

      Turn 2 (1 day)
        Vale  Restday, 9 Frost 409
        * Royal Progress: Restday, 9 Frost 409 (2 days, into turn 3)

      Turn 3 (1 day)
        Vale  Workday, 10 Frost, year 5 of Ann
      """)
    expect run_command("date war.txt 9 Frost, year 5 of Ann in Vale").stdout
      .starts_with("Day -297,")
  })
}

test "repeated dates keep the calendar's own year from one turn into the next" with scenarios {
  reigns = "reign Ann from 3 Frost 1\nreign Bran from 8 Frost 2\nreign Ann from 6 Frost 3"
  with_tool(() => {
    Vale { reigns, start: "5 Frost 3 in Vale", turns: "2 of 2 days" }.write()
    expect run_command("almanac war.txt") == printed("""
      War

      Turn 1 (2 days)
        Vale  Restday, 5 Frost, year 2 of Bran to Workday, 6 Frost 3

      Turn 2 (2 days)
        Vale  Marketday, 7 Frost 3 to Restday, 8 Frost, year 2 of Ann
      """)
  })
}

fn refused_as_two_days(line: Int) -> CommandResult {
  refused(
    "war.txt:{line}: that date also means another day in the years of Ann: "
      + "use the calendar's own year"
  )
}

test "a reign can't begin on a date that the outgoing ruler has after returning" with scenarios {
  reigns = """
    reign Ann from 3 Frost 400
    reign Bran from 20 Sun, year 5 of Ann
    reign Ann from 1 Sun 409
    """
  with_tool(() => {
    Vale { ..ann_returns, reigns }.write("event Coup\n  when on 20 Sun, year 5 of Ann in Vale")
    expect run_command("check war.txt") == refused_as_two_days(8)
  })
}

test "a reign can't begin on a date that the outgoing ruler had before returning" with scenarios {
  reigns = """
    reign Ann from 3 Frost 400
    reign Bran from 20 Sun, year 5 of Ann
    reign Ann from 1 Sun 409
    reign Cara from 10 Sun, year 5 of ANN
    """
  with_tool(() => {
    Vale { ..ann_returns, reigns }.write()
    expect run_command("check war.txt") == refused_as_two_days(10)
  })
}

test "two reigns can't begin on one date of the outgoing ruler's" with scenarios {
  reigns = """
    reign Ann from 3 Frost 400
    interregnum from 20 Sun, year 5 of Ann
    reign Ann from 1 Sun 409
    reign Cara from 20 Sun, year 5 of Ann
    """
  with_tool(() => {
    Vale { ..ann_returns, reigns }.write()
    expect run_command("date war.txt 'day 0'") == refused_as_two_days(8)
  })
}

test "a reign may begin on a date of the outgoing ruler's that means no other day" with scenarios {
  reigns = """
    reign Ann from 3 Frost 400
    reign Bran from 10 Frost, year 5 of Ann
    reign Ann from 11 Frost 409
    """
  with_tool(() => {
    Vale { ..ann_returns, reigns, start: "1 Frost 404 in Vale", turns: "7 of 60 days" }.write()
    expect run_command("find war.txt 'Bran in Vale'")
      == printed("Turn 1: Workday, 10 Frost, year 1 of Bran (306 days, into turn 6)")
  })
}

test "the date on which a ruler falls is refused outside the line that ends their reign"
    with scenarios {
  reigns = "reign Ann from 3 Frost 1\nreign Bran from Workday, 8 Frost, year 2 of Ann"
  with_tool(() => {
    Vale { reigns }.write()
    expect run_command("date war.txt '8 Frost, year 2 of Ann in Vale'")
      == refused("that date isn't in the reign of Ann. It's Workday, 8 Frost, year 1 of Bran")
  })
}

test "a reign's date is checked like any other, and can't be in the new ruler's years"
    with scenarios {
  (date, message) = each(
    (
      "Restday, 8 Frost, year 2 of Ann",
      "that date doesn't fall on Restday. It's Workday, 8 Frost, year 2 of Ann",
    ),
    ("2 Frost, year 1 of Ann", "that date isn't in the reign of Ann. It's Marketday, 2 Frost 1"),
    ("8 Frost, year 1 of Bran", "Vale has no ruler called \"Bran\""),
  )
  with_tool(() => {
    Vale { reigns: "reign Ann from 3 Frost 1\nreign Bran from {date}" }.write()
    expect run_command("date war.txt 'day 0'") == refused("war.txt:7: {message}")
  })
}

// Events that follow or foretell another, or that occur at most so many times.
import server/scenarios { CommandResult, run_command }
import ../main { printed, refused, with_tool }
import ./vale { Vale }

// The campaign is days 0 to 41, and its turns begin on days 0, 5, 14, 19, 28 and 33. The Fair is on
// days 3 to 5, 15 to 17, 27 to 29 and 39 to 41. The events begin on line 10.
const fair_war = Vale {
  other_blocks: "cycle Fair every 12 days for 3 days from day 3",
  turns: "6 of 5, 9 days",
}

const salt_fair = "event Fair of Salt and Wool\n  when Fair\n"

test "an event follows each occurrence of its leader on the nearest day that fits" with scenarios {
  with_tool(() => {
    fair_war.write(
      "{salt_fair}event Riot\n  follows fair of  salt and wool\n  when Restday in Vale"
    )
    expect run_command("find war.txt Riot") == printed("""
      Turn 2: Restday, 9 Frost 1
      Turn 3: Restday, 8 Sun 1
      Turn 5: Restday, 10 Frost 2
      """)
  })
}

test "an event foretells each occurrence of its leader on the nearest day that fits"
    with scenarios {
  with_tool(() => {
    fair_war.write(
      "{salt_fair}event Crows\n  foretells Fair of Salt and Wool\n  when Frost in Vale"
    )
    expect run_command("find war.txt Crows") == printed("""
      Turn 1: Restday, 3 Frost 1
      Turn 2: Workday, 10 Frost 1
      Turn 4: Marketday, 6 Frost 2
      Turn 5: Restday, 10 Frost 2
      """)
  })
}

test "with no gap, the nearest day that fits may be years away" with scenarios {
  with_tool(() => {
    Vale { turns: "60 of 10 days" }.write("""
      event Oath
        when on day 0
      event Revenge
        follows Oath
        when after day 452
        when Lamps in Vale
      """)
    expect run_command("find war.txt Revenge") == printed("Turn 48: Lamps 23")
  })
}

test "a leader has to be above its event" with scenarios {
  with_tool(() => {
    fair_war.write("event Riot\n  follows Famine\nevent Famine\n  when Frost in Vale")
    expect run_command("check war.txt")
      == refused("war.txt:11: no event above has the title \"Famine\"")
  })
}

test "a gap in days includes both its ends" with scenarios {
  lines = "foretells Fair of Salt and Wool\n  gap 3 to 4 days\n  when Marketday in Vale"
  with_tool(() => {
    fair_war.write("{salt_fair}event Red Sky\n  {lines}")
    expect run_command("find war.txt 'Red Sky'") == printed("""
      Turn 2: Marketday, 1 Sun 1
      Turn 4: Marketday, 3 Frost 2
      Turn 6: Marketday, 5 Sun 2
      """)
  })
}

test "a gap of one turn picks the next turn's first day, or the last's last" with scenarios {
  with_tool(() => {
    fair_war.write("""
      {salt_fair}
      event Crows
        foretells Fair of Salt and Wool
        gap 1 turn

      event Tax
        gap 1 turn
        follows Fair of Salt and Wool
      """)
    expect run_command("almanac war.txt") == printed("""
      War

      Turn 1 (5 days)
        Vale  Workday, 1 Frost 1 to Marketday, 5 Frost 1
        * Fair of Salt and Wool: Workday, 4 Frost 1 (3 days, into turn 2)

      Turn 2 (9 days)
        Vale  Restday, 6 Frost 1 to Workday, 3 Sun 1
        * Crows: Workday, 3 Sun 1

      Turn 3 (5 days)
        Vale  Marketday, 4 Sun 1 to Restday, 8 Sun 1
        * Tax: Marketday, 4 Sun 1
        * Fair of Salt and Wool: Restday, 5 Sun 1 (3 days)
        * Crows: Restday, 8 Sun 1

      Turn 4 (9 days)
        Vale  Workday, 9 Sun 1 to Restday, 7 Frost 2
        * Tax: Workday, 9 Sun 1
        * Fair of Salt and Wool: Restday, 7 Frost 2 (3 days, into turn 5)

      Turn 5 (5 days)
        Vale  Workday, 8 Frost 2 to Workday, 1 Sun 2
        * Crows: Workday, 1 Sun 2

      Turn 6 (9 days)
        Vale  Marketday, 2 Sun 2 to Workday, 10 Sun 2
        * Tax: Marketday, 2 Sun 2
        * Fair of Salt and Wool: Marketday, 8 Sun 2 (3 days)
      """)
  })
}

test "at most keeps the first occurrences, each of them whole" with scenarios {
  with_tool(() => {
    fair_war.write("event Fair Days\n  at most 2 times\n  when Fair")
    expect run_command("find war.txt Fair Days") == printed("""
      Turn 1: Workday, 4 Frost 1 (3 days, into turn 2)
      Turn 3: Restday, 5 Sun 1 (3 days)
      """)
    expect run_command("date war.txt day 17").stdout.ends_with("  Event  Fair Days\n")
    expect run_command("date war.txt day 27").stdout.ends_with("  Fair  today\n")
  })
}

test "a day that's picked twice is one occurrence, and only kept ones are followed" with scenarios {
  with_tool(() => {
    fair_war.write("""
      event Bell
        when on day 1 or on day 3 or on day 20 or on day 30
      event Echo
        follows Bell
        when after day 4
        at most 2 times
      event Silence
        follows Echo
      """)
    expect run_command("find war.txt Silence")
      == printed("Turn 2: Workday, 7 Frost 1\nTurn 4: Workday, 2 Frost 2")
  })
}

test "picked days in a row count once toward a limit" with scenarios {
  with_tool(() => {
    fair_war.write("""
      event Bell
        when on day 1 or on day 3 or on day 20 or on day 30
      event Echo
        at most 2 times
        when after day 3
        follows Bell
        gap 2 to 9 days
      """)
    expect run_command("find war.txt Echo") == printed("""
      Turn 1: Marketday, 5 Frost 1 (2 days, into turn 2)
      Turn 4: Workday, 2 Frost 2
      """)
  })
}

test "check counts the events of a chain" with scenarios {
  with_tool(() => {
    fair_war.write("""
      event Fair Days
        when Fair
        at most 2 times
      event Debt
        follows Fair Days
        gap 2 days
      event Trial
        follows Debt
        when Lamps in Vale
      event Market
        when Marketday in Vale
      event Toll
        follows Market
        when Fair
        at most 3 times
      """)
    expect run_command("check war.txt") == printed("""
      War (6 turns, 42 days)
        Fair Days  2 times, from turn 1 to turn 3
        Debt       2 times, from turn 2 to turn 4
        Trial      2 times, from turn 2 to turn 5
        Market     13 times, from turn 1 to turn 6
        Toll       3 times, from turn 1 to turn 3
      """)
  })
}

test "date doesn't show a story's event outside the campaign" with scenarios {
  with_tool(() => {
    fair_war.write("event Crowning\n  when Fair\n  at most 1 time\nevent Fair Days\n  when Fair")
    expect run_command("date war.txt day -8") == printed("""
      Day -8, before the campaign
        Vale   Marketday, 3 Sun 0
        Fair   today
        Event  Fair Days
      """)

    fair_war.write("event Peace\n  when not on day 9\n  at most 9 times")
    expect [-1, 0, 41, 42].map(
      day => run_command("date war.txt day {day}").stdout.contains("Peace")
    ) == [false, true, true, false]
  })
}

test "nothing foretells what's under way when the campaign starts" with scenarios {
  with_tool(() => {
    fair_war.write("event Dawn\n  when before day 9\nevent Dread\n  foretells Dawn")
    expect run_command("find war.txt Dread") == CommandResult {
      exit_code: 1,
      stderr: """
        warning: "Dread" never occurs during the campaign
          It foretells "Dawn", which does occur, but no day fits.

        """,
    }
  })
}

test "neither a picked day nor a leader's occurrence is outside the campaign" with scenarios {
  with_tool(() => {
    fair_war.write("""
      event Lamplight
        when Lamps in Vale
      event Ashes
        follows Lamplight
        gap 32 to 40 days
      event Doom
        when on day 42
      event Dread
        foretells Doom
        gap 3 days
      """)
    expect run_command("check war.txt") == CommandResult {
      exit_code: 1,
      stdout: """
        War (6 turns, 42 days)
          Lamplight  2 times, from turn 2 to turn 5
          Ashes      never
          Doom       never
          Dread      never

        """,
      stderr: """
        war.txt:12: warning: "Ashes" never occurs during the campaign
          It follows "Lamplight", which does occur, but no day fits.
        war.txt:15: warning: "Doom" never occurs during the campaign
          This never holds in that time: on day 42
          It next occurs 1 day after the campaign, on Marketday, 1 Frost 3.
        war.txt:17: warning: "Dread" never occurs during the campaign
          It foretells "Doom", which never occurs.

        """,
    }
  })
}

test "a warning says whether the leader occurs" with scenarios {
  with_tool(() => {
    fair_war.write("""
      event Last Day
        when after day 40
      event Ashes
        follows last day
      event Dust
        follows Ashes
        at most 1 time
      """)
    ashes = """
      warning: "Ashes" never occurs during the campaign
        It follows "Last Day", which does occur, but no day fits.

      """
    dust = """
      warning: "Dust" never occurs during the campaign
        It follows "Ashes", which never occurs.

      """
    expect run_command("find war.txt Ashes") == CommandResult { exit_code: 1, stderr: ashes }
    for (command, exit_code) in [("check", 1), ("almanac", 0)] {
      warned = run_command("{command} war.txt")
      expect warned.exit_code == exit_code
      expect warned.stderr == "war.txt:12: {ashes}war.txt:14: {dust}"
    }
  })
}

test "at most doesn't change a warning" with scenarios {
  event = "event Doom\n  when {each("on day 42", "Fair and not Fair")}"
  command = each("check war.txt", "almanac war.txt", "find war.txt Doom")
  with_tool(() => {
    fair_war.write(event)
    plain = run_command(command)
    expect plain.stderr.contains("warning: \"Doom\" never occurs")

    fair_war.write("{event}\n  at most 1 time")
    expect run_command(command) == plain
  })
}

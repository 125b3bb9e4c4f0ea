// Two calendars and a moon, in cases that are small enough to check by hand.
import server/scenarios { CommandResult, run_command }
import ../main { printed, with_tool }
import ./vale { Vale }

const with_isles = Vale {
  other_blocks: """
    calendar Isles
      month Ebb 7 days
      month Flood 7 days
      leap 1 day in Flood every 2 years
      anchor 3 Ebb 5 is Lamps 1 in Vale
    moon Pale every 8 days, full on day 4
    """,
}

const moon_market = "event Moon Market\n  when Pale is full and Marketday in Vale"

test "a leap day of one calendar is translated into the other" with scenarios {
  with_tool(() => {
    with_isles.write(moon_market)
    expect run_command("date war.txt '8 Flood 6 in Isles'") == printed("""
      Day 36, in turn 4
        Vale   Marketday, 5 Sun 2
        Isles  8 Flood 6
        Pale   full
        Event  Moon Market
      """)
  })
}

test "almanac dates moons and events in the calendar that's asked for" with scenarios {
  with_tool(() => {
    with_isles.write(moon_market)
    expect run_command("almanac war.txt --from 3 --to 3 --in Isles") == printed("""
      War

      Turn 3 (10 days)
        Vale   Marketday, 10 Sun 1 to Marketday, 9 Frost 2
        Isles  6 Flood 5 to 1 Flood 6
        Pale   full on 6 Flood, new on 3 Ebb, full on 7 Ebb
        * Moon Market: 6 Flood 5
      """)
  })
}

test "a festival never falls on a weekday, and the moon isn't blamed for that" with scenarios {
  condition = "Pale is full and Lamps in Vale and Workday in Vale"
  with_tool(() => {
    with_isles.write(moon_market)
    expect run_command("find war.txt '{condition}'") == CommandResult {
      exit_code: 1,
      stderr: """
        warning: "{condition}" never occurs during the campaign
          These never hold together in that time: Lamps in Vale; Workday in Vale
          It can never occur, as the cycles repeat every 63 days.

        """,
    }
  })
}

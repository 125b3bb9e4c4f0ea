// Turns that begin when a condition is met.
import server/scenarios { run_command }
import ../main { printed, refused, with_tool }
import ./vale { Vale }

// Winter runs over the new year.
const seasons = "season Winter from 8 Sun\nseason Summer from 4 Frost"

test "a season begins one turn each year, and none if it's under way at the start" with scenarios {
  vale = Vale { seasons, turns: "3 starting when Winter in Vale" }
  with_tool(() => {
    vale.write("event Lamp Night\n  when Lamps in Vale\n")
    expect run_command("almanac war.txt") == printed("""
      War

      Turn 1 (18 days)
        Vale  Workday, 1 Frost 1 to Marketday, 7 Sun 1
        * Lamp Night: Lamps 1

      Turn 2 (21 days)
        Vale  Restday, 8 Sun 1 to Workday, 7 Sun 2
        * Lamp Night: Lamps 2

      Turn 3 (21 days)
        Vale  Marketday, 8 Sun 2 to Restday, 7 Sun 3
        * Lamp Night: Lamps 3
      """)
  })
}

test "days in a row begin one turn, even if they match for different reasons" with scenarios {
  vale = Vale {
    seasons,
    start: "10 Frost 1 in Vale",
    turns: "3 starting when Lamps in Vale or monthday 1 in Vale",
  }

  with_tool(() => {
    vale.write("event The Cold\n  when Winter in Vale\n")
    expect run_command("almanac war.txt") == printed("""
      War

      Turn 1 (1 day)
        Vale  Workday, 10 Frost 1

      Turn 2 (11 days)
        Vale  Lamps 1 to Marketday, 10 Sun 1
        * The Cold: Restday, 8 Sun 1 (6 days, into turn 3)

      Turn 3 (10 days)
        Vale  Restday, 1 Frost 2 to Restday, 10 Frost 2
      """)
  })
}

test "the seasons' first days give a turn for each season" with scenarios {
  vale = Vale { seasons, turns: "4 starting when 8 Sun in Vale or 4 Frost in Vale" }
  with_tool(() => {
    vale.write()
    expect run_command("find war.txt Winter in Vale") == printed("""
      Turn 1: Workday, 1 Frost 1 (3 days)
      Turn 3: Restday, 8 Sun 1 (6 days)
      """)
    expect run_command("find war.txt Summer in Vale") == printed("""
      Turn 2: Workday, 4 Frost 1 (15 days)
      Turn 4: Restday, 4 Frost 2 (15 days)
      """)
  })
}

test "a condition that holds on every day never ends the first turn" with scenarios {
  with_tool(() => {
    Vale { seasons, turns: "8 starting when Winter in Vale or Summer in Vale" }.write()
    expect run_command("check war.txt") == refused(
      "war.txt:10: turn 1 doesn't end within 10,000,000 days of the start, "
        + "and before day 1,000,000,000"
    )
  })
}

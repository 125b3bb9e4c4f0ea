// Numbers and lengths that are refused, since they can't mean what the designer wanted.
import server/scenarios { run_command, write_file }
import ../main { printed, refused, with_tool }
import ./vale { Vale }

test "a number with a comma isn't taken for a list" with scenarios {
  advice = "leave the comma out of a number, or put a space after it in a list"
  with_tool(() => {
    Vale { turns: "10 of 1,461 days" }.write()
    expect run_command("check war.txt")
      == refused("war.txt:8: \"1,461\" could be one number or two: {advice}")

    leap = "  leap 1 day in Sun in years 1,100 of 400\n"
    write_file("war.txt", "calendar Vale\n  month Sun 10 days\n{leap}")
    expect run_command("date war.txt day 0")
      == refused("war.txt:3: \"1,100\" could be one number or two: {advice}")
  })
}

test "a festival's length in words isn't taken for part of its name" with scenarios {
  with_tool(() => {
    Vale { festivals: "festival Lamps three days" }.write()
    expect run_command("date war.txt day 0") == refused(
      "war.txt:4: \"Lamps three days\" has no length: write the number of days in digits"
    )
  })
}

test "a festival's mistyped length isn't taken for a part of its name" with scenarios {
  name = each("Yule 3days", "Yule 3-day", "Yule 3d", "Leapday 0days", "Yule3")
  with_tool(() => {
    Vale { festivals: "festival {name}" }.write("event Fair\n  when 8 Sun in Vale")
    expect run_command("check war.txt") == refused(
      "war.txt:4: \"{name}\" has no length: write one after the name, as in \"3 days\" or \"1 day\""
    )
  })
}

// Sun has 11 days at the most, since its leap rules never share a year. Only a festival has 12.
const long_feast = """
  calendar Vale
    month Frost 10 days
    festival Long Feast 12 days
    festival Dog Days
    month Sun 9 days
    leap 2 days in Sun in years 1,2 of 4
    leap 1 day in Sun in years 3 of 4
  campaign War
    start 1 Frost 1 in Vale
    turns 4 of 10,11, 100 days
  """

test "a monthday is refused if no month is ever that long" with scenarios {
  reason = "no month of Vale ever has a day 12"
  with_tool(() => {
    write_file("war.txt", long_feast)
    expect run_command("find war.txt 'monthday 11 in Vale'")
      == printed("Turn 3: 11 Sun 1\nTurn 3: 11 Sun 2")
    expect run_command("find war.txt 'monthday 12 in Vale or Dog Days in Vale'")
      == refused("no event has that title, and it isn't a condition: {reason}")

    write_file("war.txt", "{long_feast}\nevent Work\n  when not monthday 12 in Vale\n")
    expect run_command("check war.txt") == refused("war.txt:12: {reason}")
  })
}

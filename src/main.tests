// Runs the real main on a simulated machine, to test each command's output, options and exit codes.
// The tests in end_to_end/ run it too, with a file for each topic.
import server/scenarios { CommandResult, run_command, write_file }

pub const salt_war: Str = embed "../examples/salt-war.txt"

pub fn with_tool(scene: fn()) {
  files = [("war", salt_war), ("typo", "calendar K\n  month A 3 dys\n")]
  scenarios.run(main, autostart: false, files: files.map(x => (x.0, x.1.bytes)), scene)
}

pub fn printed(text: Str) -> CommandResult { CommandResult { stdout: "{text}\n" } }

pub fn refused(message: Str) -> CommandResult {
  CommandResult { exit_code: 2, stderr: "omens: {message}\n" }
}

test "date shows one day in every calendar" with scenarios {
  date = each("day 45", "Midwinter 412 in Averon", "Oar, 11 Drowned Moon 87 in Salt Isles")
  with_tool(() => {
    expect run_command("date war {date}") == printed("""
      Day 45, in turn 2
        Averon      Midwinter, year 13 of Aldric II (the year 412, Winter, outside the week)
        Salt Isles  Oar, 11 Drowned Moon, year 3 of Ysolde (the year 87)
        Selune      full
        Vesh        first quarter
        Great Fair  today
        Event       The King's Peace
      """)
  })
}

test "date places a day in the campaign" with scenarios {
  with_tool(() => {
    expect run_command("date war turn 3").stdout.starts_with("Day 60, in turn 3\n")
    expect run_command("date war day -1").stdout.starts_with("Day -1, before the campaign\n")
    expect run_command("date war day 1440").stdout.starts_with("Day 1440, after the campaign\n")
    write_file("bare", "calendar K\n  month A 3 days\n")
    expect run_command("date bare day 4") == printed("Day 4\n  K  2 A 2")
  })
}

test "mistakes are reported, with exit code 2" with scenarios {
  with_tool(() => {
    expect run_command("date none day 1") == refused("none: no such file or folder")
    expect run_command("date typo day 1") == refused("typo:2: expected \"days\", but found \"dys\"")
    expect run_command("date war Kingsmoot 500 in Averon")
      == refused("Averon has no Kingsmoot in the year 500")
    expect run_command("date war 1 Frost 412")
      == refused("expected \"in\" and a calendar's name, but found nothing more")
    expect run_command("date war day 1 2") == refused("expected nothing more, but found \"2\"")
    expect run_command(each("date war", "almanac war --from 0", "foretell war")).exit_code == 2
  })
}

test "CR alone doesn't end a line, so a comment runs on past it" with scenarios {
  with_tool(() => {
    write_file("unbroken", "# A note\rcalendar K\r  month A 3 days\r")
    expect run_command("date unbroken day 0") == printed("Day 0")
  })
}

test "find lists the turns of an event, or of any condition" with scenarios {
  with_tool(() => {
    expect run_command("find war blood market")
      == printed("Turn 12: Marketday, 23 Dusk, year 13 of Aldric II")
    expect run_command("find war Great Fair and before turn 6 --in 'Salt Isles'") == printed("""
      Turn 2: Hearth, 9 Drowned Moon, year 3 of Ysolde (4 days)
      Turn 5: Net, 11 Herring, year 4 of Ysolde (4 days)
      """)
    expect run_command("find war Frost in Averon and before turn 3")
      == printed("Turn 1: Forgeday, 1 Frost, year 13 of Aldric II (45 days, into turn 2)")
    expect run_command("find war Maud in Averon") == CommandResult {
      exit_code: 1,
      stderr: """
        warning: "Maud in Averon" never occurs during the campaign
          This never holds in that time: Maud in Averon
          Nor does it occur within 10,000,000 days after the campaign.

        """,
    }
  })
}

test "find takes an event's title before a condition" with scenarios {
  with_tool(() => {
    write_file("both", "{salt_war}\nevent Great Fair\n  when on day 0\n")
    expect run_command("find both Great Fair")
      == printed("Turn 1: Forgeday, 1 Frost, year 13 of Aldric II")
  })
}

test "find refuses what it doesn't know" with scenarios {
  with_tool(() => {
    expect run_command("find war Comet --in Oz") == refused("there's no calendar called \"Oz\"")
    expect run_command("find war Oz is full")
      == refused("no event has that title, and it isn't a condition: there's no moon called \"Oz\"")
    write_file("bare", "calendar K\n  month A 3 days\n")
    expect run_command("find bare A in K") == refused("the file has no campaign")
    write_file("bare", "campaign C\n  start day 0\n  turns 1 of 1 day\n")
    expect run_command("find bare on day 0") == refused("the file has no calendar")
  })
}

test "a control character in a date or a condition is refused in the same words" with scenarios {
  with_tool(() => {
    expect run_command("{each("date", "find")} war 'day \u{1b}'")
      == refused("control characters aren't allowed")
  })
}

const short_war = """
  calendar Vale
    week Work, Rest
    month Frost 4 days
    festival Lamps
    reign Ann from 1 Frost 2
  moon Pale every 12 days, new on day 0
  campaign A Short War
    start day 0
    turns 3 of 4, 1, 3 days
  event Thaw
    when 4 Frost in Vale or Lamps in Vale
  event Prayers
    when Rest in Vale and not on turn 3
  """

test "almanac prints each turn, with its events in order of date" with scenarios {
  with_tool(() => {
    write_file("short", short_war)
    expect run_command("almanac short") == printed("""
      A Short War

      Turn 1 (4 days)
        Vale  Work, 1 Frost 1 to Rest, 4 Frost 1
        Pale  new on 1 Frost
        * Prayers: Rest, 2 Frost 1
        * Thaw: Rest, 4 Frost 1 (2 days, into turn 2)
        * Prayers: Rest, 4 Frost 1

      Turn 2 (1 day)
        Vale  Lamps 1
        Pale  waxing

      Turn 3 (3 days)
        Vale  Work, 1 Frost, year 1 of Ann to Work, 3 Frost, year 1 of Ann
        Pale  full on 2 Frost
      """)
  })
}

test "almanac prints just the turns that are asked for" with scenarios {
  with_tool(() => {
    write_file("short", short_war)
    expect run_command("almanac short --from 2 --to 2")
      == printed("A Short War\n\nTurn 2 (1 day)\n  Vale  Lamps 1\n  Pale  waxing")
    expect run_command("almanac short --from 4") == refused("the campaign has only 3 turns")
    expect run_command("almanac short --to 4") == refused("the campaign has only 3 turns")
    expect run_command("almanac short --from 3 --to 2") == refused("--from is after --to")
  })
}

const missed_events = """
  event Late
    when Pale is new and Rest in Vale
  event Never
    when Lamps in Vale and Work in Vale
  """

const warnings = """
  short:14: warning: "Late" never occurs during the campaign
    These never hold together in that time: Pale is new; Rest in Vale
    It next occurs 29 days after the campaign, on Rest, 2 Frost, year 7 of Ann.
  short:16: warning: "Never" never occurs during the campaign
    These never hold together in that time: Lamps in Vale; Work in Vale
    It can never occur, as the cycles repeat every 5 days.

  """

test "check counts the events, and exits with 1 if any never occurs" with scenarios {
  summary = """
    A Short War (3 turns, 8 days)
      Thaw     1 time, in turn 1
      Prayers  2 times, in turn 1
    """
  with_tool(() => {
    write_file("short", short_war)
    expect run_command("check short") == printed(summary)

    write_file("short", "{short_war}\n{missed_events}")
    stdout = "{summary}\n  Late     never\n  Never    never\n"
    expect run_command("check short") == CommandResult { exit_code: 1, stdout, stderr: warnings }
  })
}

test "almanac warns about the whole campaign, whichever turns it prints" with scenarios {
  with_tool(() => {
    write_file("short", short_war)
    stdout = run_command("almanac short --from 2").stdout
    write_file("short", "{short_war}\n{missed_events}")
    expect run_command("almanac short --from 2") == CommandResult { stdout, stderr: warnings }
  })
}

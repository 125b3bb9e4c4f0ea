// Runs the real main on a simulated machine, to test each command's output, options and exit codes.
// The tests in end_to_end/ run it too, with a file for each topic.
import random { Rng }
import unicode
import server/scenarios { CommandResult, run_command, write_file }
import ./end_to_end/vale { Vale }
import ./model { draw_model }
import ./model_calendars { Era, one_of }

const salt_war: Str = embed "../examples/salt-war.txt"

pub fn with_tool(scene: fn()) {
  files = [("war", salt_war), ("typo", "calendar K\n  month A 3 dys\n")]
  scenarios.run(main, autostart: false, files: files.map(x => (x.0, x.1.bytes)), scene)
}

pub fn printed(text: Str) -> CommandResult { CommandResult { stdout: "{text}\n" } }

pub fn refused(message: Str) -> CommandResult {
  CommandResult { exit_code: 2, stderr: "omens: {message}\n" }
}

test "date shows one day in every calendar" with scenarios {
  date = each("day 45", "Midwinter 412 in Averon", "Oar, 11 Drowned Moon 87 in Salt Isles")
  with_tool(() => {
    expect run_command("date war {date}") == printed("""
      Day 45, in turn 2
        Averon      Midwinter, year 13 of Aldric II (the year 412, Winter, outside the week)
        Salt Isles  Oar, 11 Drowned Moon, year 3 of Ysolde (the year 87)
        Selune      full
        Vesh        first quarter
        Great Fair  today
        Event       The King's Peace
      """)
  })
}

test "date places a day in the campaign" with scenarios {
  with_tool(() => {
    expect run_command("date war turn 3").stdout.starts_with("Day 60, in turn 3\n")
    expect run_command("date war day -1").stdout.starts_with("Day -1, before the campaign\n")
    expect run_command("date war day 1440").stdout.starts_with("Day 1440, after the campaign\n")
    write_file("bare", "calendar K\n  month A 3 days\n")
    expect run_command("date bare day 4") == printed("Day 4\n  K  2 A 2")
  })
}

test "mistakes are reported, with exit code 2" with scenarios {
  with_tool(() => {
    expect run_command("date none day 1") == refused("none: no such file or folder")
    expect run_command("date typo day 1") == refused("typo:2: expected \"days\", but found \"dys\"")
    expect run_command("date war Kingsmoot 500 in Averon")
      == refused("Averon has no Kingsmoot in the year 500")
    expect run_command("date war 1 Frost 412")
      == refused("expected \"in\" and a calendar's name, but found nothing more")
    expect run_command("date war day 1 2") == refused("expected nothing more, but found \"2\"")
    expect run_command(each("date war", "almanac war --from 0", "foretell war")).exit_code == 2
  })
}

test "find lists the turns of an event, or of any condition" with scenarios {
  with_tool(() => {
    expect run_command("find war blood market")
      == printed("Turn 12: Marketday, 23 Dusk, year 13 of Aldric II")
    expect run_command("find war Great Fair and before turn 6 --in 'Salt Isles'") == printed("""
      Turn 2: Hearth, 9 Drowned Moon, year 3 of Ysolde (4 days)
      Turn 5: Net, 11 Herring, year 4 of Ysolde (4 days)
      """)
    expect run_command("find war Frost in Averon and before turn 3")
      == printed("Turn 1: Forgeday, 1 Frost, year 13 of Aldric II (45 days, into turn 2)")
    expect run_command("find war Maud in Averon") == CommandResult {
      exit_code: 1,
      stderr: """
        warning: "Maud in Averon" never occurs during the campaign
          This never holds in that time: Maud in Averon
          Nor does it occur within 10,000,000 days after the campaign.

        """,
    }
  })
}

test "find takes an event's title before a condition" with scenarios {
  with_tool(() => {
    write_file("both", "{salt_war}\nevent Great Fair\n  when on day 0\n")
    expect run_command("find both Great Fair")
      == printed("Turn 1: Forgeday, 1 Frost, year 13 of Aldric II")
  })
}

test "a title or a calendar's name can be copied from the file, with its spacing" with scenarios {
  with_tool(() => {
    events = "event Great  Fair\n  when on day 0\nevent Lune\u{a0}: rouge\n  when on day 0\n"
    write_file("spaced", "{salt_war}\n{events}")
    title = each("Great  Fair", "Lune\u{a0}: rouge")
    expect run_command("find spaced '{title}'")
      == printed("Turn 1: Forgeday, 1 Frost, year 13 of Aldric II")
    expect run_command("find spaced '{title}' --in 'Salt  Isles'")
      == printed("Turn 1: Oar, 25 Wrack, year 3 of Ysolde")
  })
}

test "find refuses what it doesn't know" with scenarios {
  with_tool(() => {
    expect run_command("find war Comet --in Oz") == refused("there's no calendar called \"Oz\"")
    expect run_command("find war Oz is full")
      == refused("no event has that title, and it isn't a condition: there's no moon called \"Oz\"")
    write_file("bare", "calendar K\n  month A 3 days\n")
    expect run_command("find bare A in K") == refused("the file has no campaign")
    write_file("bare", "campaign C\n  start day 0\n  turns 1 of 1 day\n")
    expect run_command("find bare on day 0") == refused("the file has no calendar")
  })
}

const short_war = """
  calendar Vale
    week Work, Rest
    month Frost 4 days
    festival Lamps
    reign Ann from 1 Frost 2
  moon Pale every 12 days, new on day 0
  campaign A Short War
    start day 0
    turns 3 of 4, 1, 3 days
  event Thaw
    when 4 Frost in Vale or Lamps in Vale
  event Prayers
    when Rest in Vale and not on turn 3
  """

test "almanac prints each turn, with its events in order of date" with scenarios {
  with_tool(() => {
    write_file("short", short_war)
    expect run_command("almanac short") == printed("""
      A Short War

      Turn 1 (4 days)
        Vale  Work, 1 Frost 1 to Rest, 4 Frost 1
        Pale  new on 1 Frost
        * Prayers: Rest, 2 Frost 1
        * Thaw: Rest, 4 Frost 1 (2 days, into turn 2)
        * Prayers: Rest, 4 Frost 1

      Turn 2 (1 day)
        Vale  Lamps 1
        Pale  waxing

      Turn 3 (3 days)
        Vale  Work, 1 Frost, year 1 of Ann to Work, 3 Frost, year 1 of Ann
        Pale  full on 2 Frost
      """)
  })
}

test "almanac prints just the turns that are asked for" with scenarios {
  with_tool(() => {
    write_file("short", short_war)
    expect run_command("almanac short --from 2 --to 2")
      == printed("A Short War\n\nTurn 2 (1 day)\n  Vale  Lamps 1\n  Pale  waxing")
    expect run_command("almanac short --from 4") == refused("the campaign has only 3 turns")
    expect run_command("almanac short --to 4") == refused("the campaign has only 3 turns")
    expect run_command("almanac short --from 3 --to 2") == refused("--from is after --to")
  })
}

const missed_events = """
  event Late
    when Pale is new and Rest in Vale
  event Never
    when Lamps in Vale and Work in Vale
  """

const warnings = """
  short:14: warning: "Late" never occurs during the campaign
    These never hold together in that time: Pale is new; Rest in Vale
    It next occurs 29 days after the campaign, on Rest, 2 Frost, year 7 of Ann.
  short:16: warning: "Never" never occurs during the campaign
    These never hold together in that time: Lamps in Vale; Work in Vale
    It can never occur, as the cycles repeat every 5 days.

  """

test "check counts the events, and exits with 1 if any never occurs" with scenarios {
  summary = """
    A Short War (3 turns, 8 days)
      Thaw     1 time, in turn 1
      Prayers  2 times, in turn 1
    """
  with_tool(() => {
    write_file("short", short_war)
    expect run_command("check short") == printed(summary)

    write_file("short", "{short_war}\n{missed_events}")
    stdout = "{summary}\n  Late     never\n  Never    never\n"
    expect run_command("check short") == CommandResult { exit_code: 1, stdout, stderr: warnings }
  })
}

test "almanac warns about the whole campaign, whichever turns it prints" with scenarios {
  with_tool(() => {
    write_file("short", short_war)
    stdout = run_command("almanac short --from 2").stdout
    write_file("short", "{short_war}\n{missed_events}")
    expect run_command("almanac short --from 2") == CommandResult { stdout, stderr: warnings }
  })
}

// The same words, with any white space between them and their ASCII letters in any case.
fn retyped(edit rng: Rng, text: Str) -> Text {
  var typed = ""
  for word in text.words() {
    if not typed.is_empty() {
      typed.add(one_of(edit rng, [" ", "  ", "\t", "\u{a0}", " \u{2009}"]))
    }

    typed.add(one_of(edit rng, [Text(word), word.lower_ascii(), word.upper_ascii()]))
  }

  typed
}

test "a title or a calendar is the same however it's spaced or capitalized" (seed: u64, era: Era)
    with scenarios {
  var rng = random.new(seed)
  drawn = draw_model(edit rng, era)
  with_tool(() => {
    write_file("drawn", drawn.file)
    for event in drawn.events.filter(event => drawn.occurs(event.terms())) {
      home = one_of(edit rng, drawn.realms)
      title = retyped(edit rng, event.title)
      expect run_command("find drawn '{title}' --in '{retyped(edit rng, home.name)}'")
        == CommandResult { stdout: drawn.find_output(home, event.terms()) }
    }
  })
}

test "a number with a comma isn't taken for a list" with scenarios {
  advice = "leave the comma out of a number, or put a space after it in a list"
  with_tool(() => {
    Vale { turns: "10 of 1,461 days" }.write()
    expect run_command("check war.txt")
      == refused("war.txt:8: \"1,461\" could be one number or two: {advice}")

    leap = "  leap 1 day in Sun in years 1,100 of 400\n"
    write_file("war.txt", "calendar Vale\n  month Sun 10 days\n{leap}")
    expect run_command("date war.txt day 0")
      == refused("war.txt:3: \"1,100\" could be one number or two: {advice}")
  })
}

test "a festival's length in words isn't taken for part of its name" with scenarios {
  with_tool(() => {
    Vale { festivals: "festival Lamps three days" }.write()
    expect run_command("date war.txt day 0") == refused(
      "war.txt:4: \"Lamps three days\" has no length: write the number of days in digits"
    )
  })
}

// Sun has 11 days at the most, since its leap rules never share a year. Only a festival has 12.
const long_feast = """
  calendar Vale
    month Frost 10 days
    festival Long Feast 12 days
    festival Dog Days
    month Sun 9 days
    leap 2 days in Sun in years 1,2 of 4
    leap 1 day in Sun in years 3 of 4
  campaign War
    start 1 Frost 1 in Vale
    turns 4 of 10,11, 100 days
  """

test "a monthday is refused if no month is ever that long" with scenarios {
  reason = "no month of Vale ever has a day 12"
  with_tool(() => {
    write_file("war.txt", long_feast)
    expect run_command("find war.txt 'monthday 11 in Vale'")
      == printed("Turn 3: 11 Sun 1\nTurn 3: 11 Sun 2")
    expect run_command("find war.txt 'monthday 12 in Vale or Dog Days in Vale'")
      == refused("no event has that title, and it isn't a condition: {reason}")

    write_file("war.txt", "{long_feast}\nevent Work\n  when not monthday 12 in Vale\n")
    expect run_command("check war.txt") == refused("war.txt:12: {reason}")
  })
}

// The festivals begin on line 3.
fn write_festivals(festivals: Str, events: Str) {
  vale = "calendar Vale\n  month Frost 30 days\n{indented(festivals)}  month Sun 30 days"
  campaign = "campaign War\n  start 1 Frost 1 in Vale\n  turns 2 of 40 days"
  write_file("war.txt", "{vale}\n{campaign}\n{events}\n")
}

test "a festival's mistyped length isn't taken for a part of its name" with scenarios {
  name = each("Yule 3days", "Yule 3-day", "Yule 3d", "Leapday 0days", "Yule3")
  with_tool(() => {
    write_festivals("festival {name}", "event Fair\n  when 8 Sun in Vale")
    expect run_command("check war.txt") == refused(
      "war.txt:3: \"{name}\" has no length: write one after the name, as in \"3 days\" or \"1 day\""
    )
  })
}

test "a ruler is restored whichever apostrophe their name has" with scenarios {
  with_tool(() => {
    write_file(
      "war.txt",
      """
        calendar Vale
          month Frost 30 days
          reign Jeanne d'Arc from 1 Frost 1
          reign Bran from 3 Frost 5
          reign Jeanne d’Arc from 9 Frost 9
        """,
    )
    expect run_command("date war.txt '1 Frost 10 in Vale'")
      == printed("Day 270\n  Vale  1 Frost, year 6 of Jeanne d'Arc (the year 10)")
  })
}

test "a title and a festival are found by either apostrophe" with scenarios {
  with_tool(() => {
    write_festivals(
      "festival 12th Night\nfestival Ann’s 25th 1 day",
      "event The Queen's Fair\n  when Ann's 25th in Vale or 9 Sun in Vale",
    )
    expect run_command("find war.txt 'the queen’s fair'")
      == printed("Turn 1: Ann’s 25th 1\nTurn 2: 9 Sun 1")
  })
}

// It has every kind of name and title, and every kind of line that uses one. Each ^ is an
// apostrophe in a definition, and each ~ is one in a later use.
const apostrophes = """
  calendar L^Isle
    week Fool^s, Rest
    month D^Or 4 days
    festival Ann^s Eve
    leap 1 day in D~Or every 2 years
    anchor Fool~s, 2 D~Or 1 is day 0
    season L^Hiver from Ann~s Eve
    reign O^Neil from 1 D~Or 1
    interregnum from 3 D~Or, year 2 of O~Neil
    reign O~Neil from 4 D~Or 3
  calendar Vale
    month Frost 9 days
    anchor 1 Frost 1 is Ann~s Eve 1 in L~Isle
  moon ^Tis Pale every 4 days, full on 2 D~Or, year 1 of O~Neil in L~Isle
  cycle Rock^n^Roll every 2 days from 2 D~Or 1 in L~Isle
  campaign King^s War
    start 2 D~Or 1 in L~Isle
    turns 5 starting when Ann~s Eve in L~Isle
  event Smugglers^ Tide
    when ~Tis Pale is full and Rock~n~Roll and L~Hiver in L~Isle
  event Riot
    follows Smugglers~ Tide
    when O~Neil in L~Isle and (Fool~s in L~Isle or 1 D~Or in L~Isle)
  event Omen
    foretells Smugglers~ Tide
  """

fn with_any_apostrophes(edit rng: Rng, text: Str) -> Text {
  text.char_list().map(c => if c == '~' { one_of(edit rng, ["'", "’"]) } else { "{c}" }).join("")
}

test "swapping apostrophes where names are used changes nothing that's printed" (seed: u64)
    with scenarios {
  var rng = random.new(seed)
  own = one_of(edit rng, ["'", "’"])
  file = apostrophes.replace("^", own)
  with_tool(() => {
    write_file("same", file.replace("~", own))
    write_file("mixed", with_any_apostrophes(edit rng, file))
    for (command, rest) in [
      ("date", `"Fool~s, 2 D~Or, year 1 of O~Neil in L~Isle"`),
      ("find", `"Smugglers~ Tide" --in "L~Isle"`),
      ("find", `"~Tis Pale is new and Rock~n~Roll and O~Neil in L~Isle"`),
      ("almanac", `--in "L~Isle"`),
      ("check", `--in "L~Isle"`),
    ] {
      expected = run_command("{command} same {rest.replace("~", own)}")
      expect expected.exit_code == 0 and expected.stdout.contains(own)
      expect run_command("{command} mixed {with_any_apostrophes(edit rng, rest)}") == expected
    }
  })
}

test "names or titles that differ only in their apostrophes clash" with scenarios {
  (file, message) = each(
    ("calendar K\n month D'Or 1 day\n week D’Or", "this calendar already has the name \"D’Or\""),
    (
      "calendar D’Or\n month A 1 day\ncycle D'Or every 2 days from day 0",
      "the name \"D'Or\" is taken",
    ),
    ("event D'Or\n when on day 0\nevent D’Or", "the event on line 1 has the same title"),
  )
  with_tool(() => {
    write_file("twins", file)
    expect run_command("date twins day 0") == refused("twins:3: {message}")
  })
}

fn capitals_advice(name: Str) -> Text {
  ". If you mean \"{name}\", keep its capitals, as it has a keyword in lower case"
}

test "a name that's refused for its keyword in lower case is given as it's defined" with scenarios {
  no_title = "no event has that title, and it isn't a condition"
  (command, name, reason) = each(
    ("date war.txt 'day of ashes 412 in vale'", "Day of Ashes", "expected a day, but found \"of\""),
    (
      "date war.txt turn of the tide 412 in vale",
      "Turn of the Tide",
      "expected a turn, but found \"of\"",
    ),
    (
      "find war.txt new year in vale",
      "New Year",
      "\"new\" isn't a cycle, so it needs \"in\" and a calendar, or \"is\" and a phase",
    ),
    ("find war.txt after harvest in vale", "After Harvest", "expected a year, but found \"in\""),
  )
  with_tool(() => {
    write_festivals(
      """
        festival Day of Ashes
        festival Turn of the Tide
        festival New Year
        season After Harvest from 1 Sun
        """,
      "",
    )
    opening = if command.starts_with("find") { "{no_title}: " } else { "" }
    expect run_command(command) == refused("{opening}{reason}{capitals_advice(name)}")
  })
}

// Each kind of name, with a command that uses it. N stands for the name.
table Usage    | defined: Str | command: Str | text: Str {
  calendar     | "Vale"       | "date"       | "1 Frost 1 in N"
  month        | "Frost"      | "find"       | "1 N in Vale"
  festival     | "Lamps"      | "date"       | "N 1 in Vale"
  festival_day | "Lamps"      | "find"       | "on N 1 in Vale"
  weekday      | "Work"       | "date"       | "N, 1 Frost 1 in Vale"
  season       | "Dry"        | "find"       | "(N in Vale)"
  ruler        | "Ann"        | "date"       | "1 Frost, year 1 of N in Vale"
  moon         | "Pale"       | "find"       | "N is full"
  cycle        | "Fair"       | "find"       | "Dry in Vale and N"
}

const one_of_each = """
  calendar Vale
    week Work
    month Frost 3 days
    festival Lamps
    season Dry from Lamps
    reign Ann from 1 Frost 1
  moon Pale every 4 days, full on day 0
  cycle Fair every 2 days from day 0
  campaign War
    start day 0
    turns 1 of 4 days
  """

// Every word of a date or a condition, whether or not it can get in a name's way.
const grammar = "and or not is in from every year day turn on before after monthday of new full"

test "a name in any case is understood, or else is given as it's defined" (usage: Usage, seed: u64)
    with scenarios {
  var rng = random.new(seed)
  var words: List<Text> = ["été", "d’or"]
  words.insert(rng.below(3), one_of(edit rng, grammar.words().list()))
  name = unicode.upper(words.join(" "))
  typed = words
    .map(word => if rng.below(4) == 0 { unicode.upper(word) } else { word })
    .join("  ")
    .replace("’", "'")
  with_tool(() => {
    write_file("named", one_of_each.replace(usage.defined, name))
    expected = run_command("{usage.command} named \"{usage.text.replace("N", name)}\"")
    expect expected.exit_code == 0

    ran = run_command("{usage.command} named \"{usage.text.replace("N", typed)}\"")
    if ran != expected {
      expect ran.exit_code == 2 and ran.stdout == ""
      expect ran.stderr.ends_with("{capitals_advice(name)}\n")
    }
  })
}

const readme: Str = embed "../README.md"
const uprising: Str = embed "../examples/uprising.txt"

// As the README shows a file or a command.
fn indented(text: Str) -> Text {
  text.lines().map(line => if line.is_empty() { "\n" } else { "    {line}\n" }).join("")
}

test "the README's chain runs as it's shown" with scenarios {
  file = "examples/uprising.txt"
  command = each("find {file} Prophecy", "find {file} Riot", "check {file}")
  expect readme.contains(indented(uprising))
  with_tool(() => {
    write_file("uprising.txt", uprising)
    ran = run_command(command.replace("examples/", ""))
    shown = "$ omens {command}\n{ran.stdout}{ran.stderr.replace("uprising.txt", file)}"
    expect readme.contains("{indented(shown)}\n")
  })
}

const restored: Str = embed "../examples/restoration.txt"

test "the README's restoration runs as it's shown" with scenarios {
  file = "examples/restoration.txt"
  command = each(
    "find {file} Ann in Vale",
    "date {file} 1 Frost 410 in Vale",
    "date {file} Lamps, year 5 of Ann in Vale",
  )
  expect readme.contains(indented(restored))
  with_tool(() => {
    write_file("restoration.txt", restored)
    ran = run_command(command.replace("examples/", ""))
    expect readme.contains("{indented("$ omens {command}\n{ran.stdout}{ran.stderr}")}\n")
  })
}

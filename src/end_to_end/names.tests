// Names and titles are matched whatever their spacing, their apostrophes and their case.
import random { Rng }
import unicode
import server/scenarios { CommandResult, run_command, write_file }
import ../main { printed, refused, salt_war, with_tool }
import ../model { draw_model }
import ../model_calendars { Era, one_of }
import ./vale { Vale }

test "a title or a calendar's name can be copied from the file, with its spacing" with scenarios {
  with_tool(() => {
    events = "event Great  Fair\n  when on day 0\nevent Lune\u{a0}: rouge\n  when on day 0\n"
    write_file("spaced", "{salt_war}\n{events}")
    title = each("Great  Fair", "Lune\u{a0}: rouge")
    expect run_command("find spaced '{title}'")
      == printed("Turn 1: Forgeday, 1 Frost, year 13 of Aldric II")
    expect run_command("find spaced '{title}' --in 'Salt  Isles'")
      == printed("Turn 1: Oar, 25 Wrack, year 3 of Ysolde")
  })
}

// The same words, with any white space between them and their ASCII letters in any case.
fn retyped(edit rng: Rng, text: Str) -> Text {
  var typed = ""
  for word in text.words() {
    if not typed.is_empty() {
      typed.add(one_of(edit rng, [" ", "  ", "\t", "\u{a0}", " \u{2009}"]))
    }

    typed.add(one_of(edit rng, [Text(word), word.lower_ascii(), word.upper_ascii()]))
  }

  typed
}

test "a title or a calendar is the same however it's spaced or capitalized" (seed: u64, era: Era)
    with scenarios {
  var rng = random.new(seed)
  drawn = draw_model(edit rng, era)
  with_tool(() => {
    write_file("drawn", drawn.file)
    for event in drawn.events.filter(event => drawn.occurs(event.terms())) {
      home = one_of(edit rng, drawn.realms)
      title = retyped(edit rng, event.title)
      expect run_command("find drawn '{title}' --in '{retyped(edit rng, home.name)}'")
        == CommandResult { stdout: drawn.find_output(home, event.terms()) }
    }
  })
}

test "a ruler is restored whichever apostrophe their name has" with scenarios {
  with_tool(() => {
    write_file(
      "war.txt",
      """
        calendar Vale
          month Frost 30 days
          reign Jeanne d'Arc from 1 Frost 1
          reign Bran from 3 Frost 5
          reign Jeanne d’Arc from 9 Frost 9
        """,
    )
    expect run_command("date war.txt '1 Frost 10 in Vale'")
      == printed("Day 270\n  Vale  1 Frost, year 6 of Jeanne d'Arc (the year 10)")
  })
}

test "a title and a festival are found by either apostrophe" with scenarios {
  with_tool(() => {
    vale = Vale {
      festivals: "festival 12th Night\nfestival Ann’s 25th 1 day",
      turns: "2 of 14 days",
    }

    vale.write("event The Queen's Fair\n  when Ann's 25th in Vale or 9 Sun in Vale")
    expect run_command("find war.txt 'the queen’s fair'")
      == printed("Turn 1: Ann’s 25th 1\nTurn 2: Workday, 9 Sun 1")
  })
}

// It has every kind of name and title, and every kind of line that uses one. Each ^ is an
// apostrophe in a definition, and each ~ is one in a later use.
const apostrophes = """
  calendar L^Isle
    week Fool^s, Rest
    month D^Or 4 days
    festival Ann^s Eve
    leap 1 day in D~Or every 2 years
    anchor Fool~s, 2 D~Or 1 is day 0
    season L^Hiver from Ann~s Eve
    reign O^Neil from 1 D~Or 1
    interregnum from 3 D~Or, year 2 of O~Neil
    reign O~Neil from 4 D~Or 3
  calendar Vale
    month Frost 9 days
    anchor 1 Frost 1 is Ann~s Eve 1 in L~Isle
  moon ^Tis Pale every 4 days, full on 2 D~Or, year 1 of O~Neil in L~Isle
  cycle Rock^n^Roll every 2 days from 2 D~Or 1 in L~Isle
  campaign King^s War
    start 2 D~Or 1 in L~Isle
    turns 5 starting when Ann~s Eve in L~Isle
  event Smugglers^ Tide
    when ~Tis Pale is full and Rock~n~Roll and L~Hiver in L~Isle
  event Riot
    follows Smugglers~ Tide
    when O~Neil in L~Isle and (Fool~s in L~Isle or 1 D~Or in L~Isle)
  event Omen
    foretells Smugglers~ Tide
  """

fn with_any_apostrophes(edit rng: Rng, text: Str) -> Text {
  text.char_list().map(c => if c == '~' { one_of(edit rng, ["'", "’"]) } else { "{c}" }).join("")
}

test "swapping apostrophes where names are used changes nothing that's printed" (seed: u64)
    with scenarios {
  var rng = random.new(seed)
  own = one_of(edit rng, ["'", "’"])
  file = apostrophes.replace("^", own)
  with_tool(() => {
    write_file("same", file.replace("~", own))
    write_file("mixed", with_any_apostrophes(edit rng, file))
    for (command, rest) in [
      ("date", `"Fool~s, 2 D~Or, year 1 of O~Neil in L~Isle"`),
      ("find", `"Smugglers~ Tide" --in "L~Isle"`),
      ("find", `"~Tis Pale is new and Rock~n~Roll and O~Neil in L~Isle"`),
      ("almanac", `--in "L~Isle"`),
      ("check", `--in "L~Isle"`),
    ] {
      expected = run_command("{command} same {rest.replace("~", own)}")
      expect expected.exit_code == 0 and expected.stdout.contains(own)
      expect run_command("{command} mixed {with_any_apostrophes(edit rng, rest)}") == expected
    }
  })
}

test "names or titles that differ only in their apostrophes clash" with scenarios {
  (file, message) = each(
    ("calendar K\n month D'Or 1 day\n week D’Or", "this calendar already has the name \"D’Or\""),
    (
      "calendar D’Or\n month A 1 day\ncycle D'Or every 2 days from day 0",
      "the name \"D'Or\" is taken",
    ),
    ("event D'Or\n when on day 0\nevent D’Or", "the event on line 1 has the same title"),
  )
  with_tool(() => {
    write_file("twins", file)
    expect run_command("date twins day 0") == refused("twins:3: {message}")
  })
}

fn capitals_advice(name: Str) -> Text {
  ". If you mean \"{name}\", keep its capitals, as it has a keyword in lower case"
}

test "a name that's refused for its keyword in lower case is given as it's defined" with scenarios {
  no_title = "no event has that title, and it isn't a condition"
  (command, name, reason) = each(
    ("date war.txt 'day of ashes 412 in vale'", "Day of Ashes", "expected a day, but found \"of\""),
    (
      "date war.txt turn of the tide 412 in vale",
      "Turn of the Tide",
      "expected a turn, but found \"of\"",
    ),
    (
      "find war.txt new year in vale",
      "New Year",
      "\"new\" isn't a cycle, so it needs \"in\" and a calendar, or \"is\" and a phase",
    ),
    ("find war.txt after harvest in vale", "After Harvest", "expected a year, but found \"in\""),
  )
  with_tool(() => {
    vale = Vale {
      festivals: "festival Day of Ashes\nfestival Turn of the Tide\nfestival New Year",
      seasons: "season After Harvest from 1 Sun",
    }

    vale.write()
    opening = if command.starts_with("find") { "{no_title}: " } else { "" }
    expect run_command(command) == refused("{opening}{reason}{capitals_advice(name)}")
  })
}

test "each name that lacks its capitals gets a sentence of advice" with scenarios {
  with_tool(() => {
    Vale { festivals: "festival Day of Ashes\nfestival New Year" }.write()
    advice = capitals_advice("Day of Ashes") + capitals_advice("New Year")
    expect run_command("date war.txt day of ashes or new year")
      == refused("expected a day, but found \"of\"{advice}")
  })
}

// Each kind of name, with a command that uses it. N stands for the name.
table Usage    | defined: Str | command: Str | text: Str {
  calendar     | "Vale"       | "date"       | "1 Frost 1 in N"
  month        | "Frost"      | "find"       | "1 N in Vale"
  festival     | "Lamps"      | "date"       | "N 1 in Vale"
  festival_day | "Lamps"      | "find"       | "on N 1 in Vale"
  weekday      | "Work"       | "date"       | "N, 1 Frost 1 in Vale"
  season       | "Dry"        | "find"       | "(N in Vale)"
  ruler        | "Ann"        | "date"       | "1 Frost, year 1 of N in Vale"
  moon         | "Pale"       | "find"       | "N is full"
  cycle        | "Fair"       | "find"       | "Dry in Vale and N"
}

const one_of_each = """
  calendar Vale
    week Work
    month Frost 3 days
    festival Lamps
    season Dry from Lamps
    reign Ann from 1 Frost 1
  moon Pale every 4 days, full on day 0
  cycle Fair every 2 days from day 0
  campaign War
    start day 0
    turns 1 of 4 days
  """

// Every word of a date or a condition, whether or not it can get in a name's way.
const grammar = "and or not is in from every year day turn on before after monthday of new full"

test "a name in any case is understood, or else is given as it's defined" (usage: Usage, seed: u64)
    with scenarios {
  var rng = random.new(seed)
  var words: List<Text> = ["été", "d’or"]
  words.insert(rng.below(3), one_of(edit rng, grammar.words().list()))
  name = unicode.upper(words.join(" "))
  typed = words
    .map(word => if rng.below(4) == 0 { unicode.upper(word) } else { word })
    .join("  ")
    .replace("’", "'")
  with_tool(() => {
    write_file("named", one_of_each.replace(usage.defined, name))
    expected = run_command("{usage.command} named \"{usage.text.replace("N", name)}\"")
    expect expected.exit_code == 0

    ran = run_command("{usage.command} named \"{usage.text.replace("N", typed)}\"")
    if ran != expected {
      expect ran.exit_code == 2 and ran.stdout == ""
      expect ran.stderr.ends_with("{capitals_advice(name)}\n")
    }
  })
}

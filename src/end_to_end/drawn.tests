// All four commands print what the slow model does, for campaigns that it draws.
import random { Rng }
import server/scenarios { CommandResult, run_command, write_file }
import ../main { with_tool }
import ../model { Model, draw_model }
import ../model_calendars { Era, Realm, between, day_words, window_size }

test "date prints what the model does, for a drawn campaign" (seed: u64, era: Era) with scenarios {
  var rng = random.new(seed)
  drawn = draw_model(edit rng, era)
  with_tool(() => {
    write_file("drawn", drawn.file)
    story_days = drawn.events.filter_map(event => event.story?.holds.find(true))
    for at in [0, window_size - 1]
        + drawn.starts
        + drawn.starts.map(start => start - 1)
        + story_days {
      date = day_words(edit rng, era, drawn.realms, at)
      expect run_command("date drawn {date}") == CommandResult { stdout: drawn.date_output(at) }
    }
  })
}

// The calendar that events are dated in, and the option that chooses it, if any.
fn draw_home(edit rng: Rng, drawn: Model) -> (Realm, Text) {
  realm = drawn.realms.get(rng.below(drawn.realms.size + 1)) else return (drawn.realms[0], "")
  (realm, "--in '{realm.name}'")
}

test "find prints what the model does, for a drawn campaign" (seed: u64, era: Era) with scenarios {
  var rng = random.new(seed)
  drawn = draw_model(edit rng, era)
  with_tool(() => {
    write_file("drawn", drawn.file)
    for event in drawn.events {
      (home, option) = draw_home(edit rng, drawn)
      condition = event.clauses.map(clause => clause.text).join(" and ")
      name = if event.story is not none or rng.below(2) == 0 { event.title } else { condition }
      found = run_command("find drawn '{name}' {option}")
      if drawn.occurs(event.terms()) {
        expect found == CommandResult { stdout: drawn.find_output(home, event.terms()) }
      } else {
        expect found.exit_code == 1 and found.stdout == ""
        drawn.expect_warning(home, name, event, found.stderr.lines())
      }
    }
  })
}

test "almanac prints what the model does, for a drawn campaign" (seed: u64, era: Era)
    with scenarios {
  var rng = random.new(seed)
  drawn = draw_model(edit rng, era)
  (home, option) = draw_home(edit rng, drawn)
  from = between(edit rng, 1, drawn.turn_count())
  to = between(edit rng, from, drawn.turn_count())
  with_tool(() => {
    write_file("drawn", drawn.file)
    for (first, last, pages) in [
      (1, drawn.turn_count(), ""),
      (from, to, "--from {from} --to {to}"),
    ] {
      almanac = run_command("almanac drawn {option} {pages}")
      expect almanac.exit_code == 0
      expect almanac.stdout == drawn.almanac_output(home, first, last)
      drawn.expect_warnings(home, "drawn", almanac.stderr)
    }
  })
}

test "check prints what the model does, for a drawn campaign" (seed: u64, era: Era) with scenarios {
  var rng = random.new(seed)
  drawn = draw_model(edit rng, era)
  (home, option) = draw_home(edit rng, drawn)
  with_tool(() => {
    write_file("drawn", drawn.file)
    checked = run_command("check drawn {option}")
    expect checked.exit_code
      == if drawn.events.all(event => drawn.occurs(event.terms())) { 0 } else { 1 }
    expect checked.stdout == drawn.check_output()
    drawn.expect_warnings(home, "drawn", checked.stderr)
  })
}

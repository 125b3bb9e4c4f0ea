// Dates as a user gives and sees them, in drawn calendars that are anchored to each other.
import random
import ./arguments { day_named, event_or_condition }
import ./model_calendars { Era, Known, Realm, draw_realms, one_of, window_size }
import ./outline { LineProblem }
import ./tokens { Problem }
import ./world_reader { read_world }

fn world_of(realms: [Realm]) -> World { read_world(realms.map(realm => realm.block).join("")) }

test "each calendar writes the model's date for a day, and reads it back" (seed: u64, era: Era) {
  var rng = random.new(seed)
  realms = draw_realms(edit rng, era)
  world = world_of(realms)
  for realm in realms {
    for at, known in realm.days {
      day = era.first_day + at
      expect world.kingdom(realm.name).date_text(day) == known.text()
      expect day_named(world, "{known.text()} in {realm.name}") == day
      expect day_named(world, "{known.plain_text()} in {realm.name}") == day
    }
  }
}

test "any day comes back unchanged through each calendar in turn" (seed: u64, era: Era, day: Day) {
  var rng = random.new(seed)
  world = world_of(draw_realms(edit rng, era))
  for _, realm in world.kingdoms {
    expect day_named(world, "{realm.date_text(day)} in {realm.name}") == day
  }
}

test "any day's date can be a calendar's anchor, and gives the same calendar" (
  seed: u64,
  era: Era,
  day: Day,
) {
  var rng = random.new(seed)
  realm = draw_realms(edit rng, era)[0]

  // An anchor has the calendar's own year, and without its reigns the calendar writes that.
  lines =
    realm.block.lines().filter(line => line.words().first() is not some("reign" | "interregnum"))
  drawn = read_world(lines.join("\n"))
  adrift = lines.filter(line => line.words().first() != "anchor").join("\n")
  anchor = "anchor {drawn.first_kingdom().date_text(day)} is day {day}"
  anchored = read_world("{adrift}\n  {anchor}")
  expect anchored.first_kingdom().calendar == drawn.first_kingdom().calendar
  expect anchored.first_kingdom().date_text(day) == drawn.first_kingdom().date_text(day)
}

test "a date with no year is accepted exactly if some year has it" (seed: u64, era: Era) {
  var rng = random.new(seed)
  realms = draw_realms(edit rng, era)
  world = world_of(realms)
  for realm in realms {
    for month, longest in realm.longest {
      for day in 1..=longest {
        expect world.kingdom(realm.name).anniversary(day, month).day == day
      }

      expect world.kingdom(realm.name).anniversary(longest + 1, month) fails Problem {
        message: "{month} never has a day {longest + 1}",
      }
    }
  }
}

test "a monthday is accepted exactly if some month has it in some year" (seed: u64, era: Era) {
  var rng = random.new(seed)
  realms = draw_realms(edit rng, era)
  file = realms.map(realm => realm.block).join("")
  line = file.count("\n") + 2
  realm = one_of(edit rng, realms)
  condition = one_of(edit rng, ["X", "not X", "on day 0 or (X and on day 1)"])
  for number in 1..=realm.last_monthday + 3 {
    text = "{file}event E\n  when {condition.replace("X", "monthday {number} in {realm.name}")}"
    if number <= realm.last_monthday {
      expect read_world(text).events.size == 1
    } else {
      expect read_world(text) fails LineProblem {
        line,
        message: "no month of {realm.name} ever has a day {number}",
      }
    }
  }
}

// Every way of writing each day of the window: with or without its weekday, and its reign.
fn spellings(realm: Realm, era: Era) -> Map<Text, Int> {
  var days = Map<Text, Int>()
  for at, known in realm.days {
    for weekday in [known.weekday, none] {
      for reign in [known.reign, none] {
        days[Known { ..known, weekday, reign }.text()] = era.first_day + at
      }
    }
  }

  days
}

test "a date that's changed in one part is its own day, or is refused" (seed: u64, era: Era) {
  var rng = random.new(seed)
  realms = draw_realms(edit rng, era)
  world = world_of(realms)
  for realm in realms {
    days = spellings(realm, era)

    // These days are more than a year from the window's ends, so it has all that they could mean.
    for known in realm.days[45..window_size - 45] {
      other = realm.days[rng.below(window_size)]
      changed = [
        Known { ..known, in_year: "{known.day + 1} {known.month}", weekday: none },
        Known { ..known, in_year: other.in_year, weekday: none },
        Known { ..known, weekday: other.weekday },
      ]
      for date in changed {
        text = "{date.text()} in {realm.name}"
        match days.get(date.text()) {
          some(day) => expect day_named(world, text) == day
          none => expect day_named(world, text) fails Problem { .. }
        }
      }
    }
  }
}

test "a condition that names a ruler holds on just the days of their reigns" (seed: u64, era: Era) {
  var rng = random.new(seed)
  realms = draw_realms(edit rng, era)
  world = world_of(realms)
  for realm in realms {
    for ruler in Set.of(realm.days.filter_map(known => known.ruler)) {
      reigning = event_or_condition(world, "{ruler} in {realm.name}").condition()
      for at, known in realm.days {
        expect reigning.stretch(era.first_day + at).holds == (known.ruler == ruler)
      }
    }
  }
}

// Reads a campaign file. A block can only use the names that are defined above it.
import ./condition { Clause, all_of }
import ./condition_reader { read_clauses }
import ./days { Day, last_day }
import ./kingdom_reader { read_kingdom }
import ./listings { Listings }
import ./moon { Moon, Period, Phase }
import ./outline { Block }
import ./story { Timing }
import ./story_reader { read_story }
import ./tokens { Tokens, name_key, problem }
import ./turns { Count, Endless, Turns, max_campaign_days }
import ./world { Campaign, Cycle, Event, World }
import ./beat

pub fn read_world(text: Str) -> World {
  claim if succeeds {
    every _, realm in result.kingdoms { realm.is_well_formed() }
  }

  var world = World {}, listings = Listings()
  for block in outline.blocks(text) {
    match block.head.keyword {
      "calendar" => add_kingdom(edit world, block)
      "moon" => add_moon(edit world, block)
      "cycle" => add_cycle(edit world, block)
      "campaign" => add_campaign(edit world, block)
      "event" => add_event(edit world, block, edit listings)
      else => fail block.head.problem(
        "expected calendar, moon, cycle, campaign or event, but found \"{block.head.keyword}\""
      )
    }
  }

  world
}

fn add_kingdom(edit world: World, block: Block) {
  name = block.head.read((edit words) => read_unused_name(edit words, world))
  realm = read_kingdom(world, name, block)
  world.kingdoms[name_key(name)] = realm
}

// "Selune every 29.53 days, full on 15 Thaw 412 in Averon"
fn add_moon(edit world: World, block: Block) {
  block.allow([])
  added = block.head.read((edit words) => {
    name = read_unused_name(edit words, world)
    words.need("every")
    period = words.decimal<Period>("a number of days")
    if not (moon.shortest_period <= period <= moon.longest_period) {
      fail problem("a moon's period has to be from 4 to 1,000,000 days")
    }

    words.need("days")
    _ = words.eat(",")
    known_phase: Phase = if words.eat("full on") {
      :full
    } else if words.eat("new on") {
      :new
    } else {
      fail words.unexpected("\"full on\" or \"new on\"")
    }

    Moon { name, period, known_phase, known_day: world.read_day(edit words) }
  })

  world.moons[name_key(added.name)] = added
}

// "Great Fair every 40 days for 3 days from 1 Seed 412 in Averon"
fn add_cycle(edit world: World, block: Block) {
  block.allow([])
  added = block.head.read((edit words) => {
    name = read_unused_name(edit words, world)
    words.need("every")
    period = words.number("a number of days", 1, 1_000_000)
    words.need_unit("day")
    var length = 1
    if words.eat("for") {
      length = words.number("a number of days", 1, period)
      words.need_unit("day")
    }

    words.need("from")
    Cycle { name, beat: beat.every_so_often(period, length, world.read_day(edit words)) }
  })

  world.cycles[name_key(added.name)] = added
}

fn add_campaign(edit world: World, block: Block) {
  block.allow(["start", "turns"])
  if world.campaign is not none { fail block.head.problem("this is a second campaign") }

  title = block.head.title()
  first = block.required("start").read((edit words) => world.read_day(edit words))
  made = block.required("turns").read((edit words) => read_turns(edit words, world, first))
  world.campaign = Campaign { title, turns: made }
}

// "36 of 10, 10, 11 days", or "24 starting when monthday 1 in Averon".
fn read_turns(edit words: Tokens, world: World, first: Day) -> Turns {
  count = words.number("a number of turns", 1, max_campaign_days)
  {
    if words.eat("of") {
      Turns.repeating(first, count, read_lengths(edit words))
    } else if words.eat("starting when") {
      Turns.starting_when(first, count, all_of(read_clauses(edit words, world)))
    } else {
      fail words.unexpected("\"of\" or \"starting when\"")
    }
  } catch Endless(endless) {
    fail problem(
      "turn {endless.turn} doesn't end within {max_campaign_days.with_commas()} days of the start, "
        + "and before day {last_day.with_commas()}"
    )
  }
}

fn read_lengths(edit words: Tokens) -> List<Count> {
  var lengths = List<Count>()
  loop {
    lengths.push(words.number("a number of days", 1, max_campaign_days))
    if not words.eat_list_comma() { break }
  }

  words.need_unit("day")
  lengths
}

fn add_event(edit world: World, block: Block, edit listings: Listings) {
  block.allow(["when", "follows", "foretells", "gap", "at most"])
  title = block.head.title()
  key = name_key(title)
  if world.events.get(key) is some(other) {
    fail block.head.problem("the event on line {other.line} has the same title")
  }

  var clauses = List<Clause>()
  for line in block.lines("when") {
    clauses.append(line.read((edit words) => read_clauses(edit words, world)))
  }

  story = read_story(world, block, clauses, edit listings)
  if clauses.is_empty() and story?.leader is none { fail block.missing("when") }

  world.events[key] = Event { title, line: block.head.number, timing: Timing { clauses, story } }
}

fn read_unused_name(edit words: Tokens, world: World) -> Text {
  name = words.new_name("a name")
  key = name_key(name)
  if world.kingdoms.has(key) or world.moons.has(key) or world.cycles.has(key) {
    fail problem("the name \"{name}\" is taken")
  }

  name
}

// Reads a campaign file. A block can only use the names that are defined above it.
import unicode
import ./kingdom_reader { read_kingdom }
import ./moon { Moon, Period, Phase }
import ./outline { Block }
import ./tokens { Tokens, problem }
import ./world { Cycle, World }
import ./beat

pub fn read_world(text: Str) -> World {
  var world = World {}
  for block in outline.blocks(text) {
    match block.head.keyword {
      "calendar" => add_kingdom(edit world, block)
      "moon" => add_moon(edit world, block)
      "cycle" => add_cycle(edit world, block)
      else => fail block.head.problem(
        "expected calendar, moon or cycle, but found \"{block.head.keyword}\""
      )
    }
  }

  world
}

fn add_kingdom(edit world: World, block: Block) {
  name = block.head.read((edit words) => read_unused_name(edit words, world))
  realm = read_kingdom(world, name, block)
  world.kingdoms[unicode.name_key(name)] = realm
}

// "Selune every 29.53 days, full on 15 Thaw 412 in Averon"
fn add_moon(edit world: World, block: Block) {
  block.allow([])
  added = block.head.read((edit words) => {
    name = read_unused_name(edit words, world)
    words.need("every")
    period = words.decimal<Period>("a number of days")
    if not (moon.shortest_period <= period <= moon.longest_period) {
      fail problem("a moon's period has to be from 4 to 1,000,000 days")
    }

    words.need("days")
    _ = words.eat(",")
    known_phase: Phase = if words.eat("full on") {
      :full
    } else if words.eat("new on") {
      :new
    } else {
      fail words.unexpected("\"full on\" or \"new on\"")
    }

    Moon { name, period, known_phase, known_day: world.read_day(edit words) }
  })

  world.moons[unicode.name_key(added.name)] = added
}

// "Great Fair every 40 days for 3 days from 1 Seed 412 in Averon"
fn add_cycle(edit world: World, block: Block) {
  block.allow([])
  added = block.head.read((edit words) => {
    name = read_unused_name(edit words, world)
    words.need("every")
    period = words.number("a number of days", 1, 1_000_000)
    words.need_unit("day")
    var length = 1
    if words.eat("for") {
      length = words.number("a number of days", 1, period)
      words.need_unit("day")
    }

    words.need("from")
    Cycle { name, beat: beat.every_so_often(period, length, world.read_day(edit words)) }
  })

  world.cycles[unicode.name_key(added.name)] = added
}

fn read_unused_name(edit words: Tokens, world: World) -> Text {
  name = words.new_name("a name")
  key = unicode.name_key(name)
  if world.kingdoms.has(key) or world.moons.has(key) or world.cycles.has(key) {
    fail problem("the name \"{name}\" is taken")
  }

  name
}

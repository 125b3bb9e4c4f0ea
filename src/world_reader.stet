// Reads a campaign file. A block can only use the names that are defined above it.
import unicode
import ./kingdom_reader { read_kingdom }
import ./outline { Block }
import ./tokens { Tokens, problem }
import ./world { World }

pub fn read_world(text: Str) -> World {
  var world = World {}
  for block in outline.blocks(text) {
    match block.head.keyword {
      "calendar" => add_kingdom(edit world, block)
      else => fail block.head.problem("expected calendar, but found \"{block.head.keyword}\"")
    }
  }

  world
}

fn add_kingdom(edit world: World, block: Block) {
  name = block.head.read((edit words) => read_unused_name(edit words, world))
  realm = read_kingdom(world, name, block)
  world.kingdoms[unicode.name_key(name)] = realm
}

fn read_unused_name(edit words: Tokens, world: World) -> Text {
  name = words.new_name("a name")
  if world.kingdoms.has(unicode.name_key(name)) { fail problem("the name \"{name}\" is taken") }

  name
}

// Reads the days, titles and conditions that are typed on the command line.
import ./condition_reader { read_clauses }
import ./days { Day }
import ./story { Timing }
import ./tokens { Problem, Tokens, name_key, problem }
import ./world { World }

pub fn day_named(world: World, text: Str) -> Day {
  read_argument(world, text, "", (edit words) => world.read_day(edit words))
}

// Returns the timing of the event that has this title, or else reads the text as a condition.
pub fn event_or_condition(world: World, text: Str) -> Timing {
  if world.events.get(name_key(text)) is some(event) { return event.timing }

  preface = "no event has that title, and it isn't a condition: "
  clauses = read_argument(world, text, preface, (edit words) => read_clauses(edit words, world))
  Timing { clauses }
}

// Has `reader` read all of the text. If it can't, the refusal is `preface`, the reason, and then a
// sentence for each of the world's names that may have been taken for a keyword.
fn read_argument<T>(
  world: World,
  text: Str,
  preface: Str,
  reader: fn(edit Tokens) -> T fails Problem,
) -> T {
  var words = Tokens.new(text)
  words.read_all(reader) catch e {
    var sentences: List<Text> = ["{preface}{e.message}"]
    for name in words.names_lacking_capitals(world.names()) {
      sentences.push("If you mean \"{name}\", keep its capitals, as it has a keyword in lower case")
    }

    fail problem(sentences.join(". "))
  }
}

// Reads the lines that make an event part of a story.
import ./condition { Condition }
import ./outline { Block, Line }
import ./story { Story }
import ./tokens { Tokens }
import ./turns { Count, max_campaign_days }
import ./world { World }

// Returns none for an event that has only "when" lines.
pub fn read_story(world: World, block: Block, when: Condition) -> Story? {
  first = try block.body.first_where(line => line.keyword != "when")
  campaign = world.campaign
    else fail first.problem("this line needs the campaign to be defined above the event")

  var limit: Count? = none
  if block.single("at most") is some(line) { limit = line.read(read_limit) }

  Story(when, limit, campaign.turns)
}

// "most 2 times", since the line's keyword is "at".
fn read_limit(edit words: Tokens) -> Count {
  words.need("most")
  limit = words.number("a number of times", 1, max_campaign_days)
  words.need_unit("time")
  limit
}

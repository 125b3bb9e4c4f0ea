// Reads the lines that make an event part of a story.
import ./condition { Clause, all_of }
import ./link { Direction, Gap, Link, Unit, any_gap }
import ./listings { Listings }
import ./outline { Block, Line }
import ./story { Leader, Story }
import ./tokens { Tokens, name_key, problem }
import ./turns { Count, Turns, max_campaign_days }
import ./world { World }

// Returns none for an event that has only "when" lines.
pub fn read_story(
  world: World,
  block: Block,
  clauses: [Clause],
  edit listings: Listings,
) -> Story? {
  first = try block.body.first_where(line => line.keyword != "when")
  campaign = world.campaign
    else fail first.problem("this line needs the campaign to be defined above the event")

  leader = read_leader(world, block, campaign.turns, edit listings)
  var limit: Count? = none
  if block.single("at most") is some(line) { limit = line.read(read_limit) }

  when = match leader {
    some(lead) => listings.when(clauses, lead, campaign.turns)
    none => all_of(clauses)
  }

  Story(when, leader, limit, campaign.turns)
}

// "follows Blood Market", or "foretells Blood Market".
fn read_leader(world: World, block: Block, turns: Turns, edit listings: Listings) -> Leader? {
  lines = block.body.filter(line => Direction.from_name(line.keyword) is not none)
  if lines.get(1) is some(second) { fail second.problem("this event already has a leader") }

  gap_line = block.single("gap")
  line = lines.first() else {
    stray = try gap_line
    fail stray.problem("a gap needs a \"follows\" or \"foretells\" line")
  }

  direction = Direction.from_name(line.keyword) else panic("the line was chosen by its keyword")
  title = line.title()
  event = world.events.get(name_key(title))
    else fail line.problem("no event above has the title \"{title}\"")
  gap = if gap_line is some(given) { given.read(read_gap) } else { any_gap }
  Leader { title: event.title, days: listings.leader(event, turns), link: Link { direction, gap } }
}

// "3 days", or "1 to 3 turns".
fn read_gap(edit words: Tokens) -> Gap {
  least = words.number("a gap", 1, max_campaign_days)
  most = if words.eat("to") { words.number("a gap", 1, max_campaign_days) } else { least }
  if least > most { fail problem("a gap's smaller number has to come first") }

  unit: Unit = if words.eat("day") or words.eat("days") {
    :days
  } else if words.eat("turn") or words.eat("turns") {
    :turns
  } else {
    fail words.unexpected("\"days\" or \"turns\"")
  }

  Gap { least, most, unit }
}

// "most 2 times", since the line's keyword is "at".
fn read_limit(edit words: Tokens) -> Count {
  words.need("most")
  limit = words.number("a number of times", 1, max_campaign_days)
  words.need_unit("time")
  limit
}

// Keeps the days that were listed for one event, so that a long story doesn't go through the same
// cycles again for each of its events. It only saves time, and changes no answer.
import ./condition { Clause, Condition }
import ./schedule { Walk }
import ./story { Leader, listing }
import ./turns { Turns }
import ./world { Event }

// To list a clause costs about as much as to search for it once in every so many days.
const days_per_search = 10

// `leaders` goes by title. The others go by a clause's text, which means the same in any event.
pub type Listings {
  leaders: Map<Text, Condition> = Map(),
  clauses: Map<Text, Condition> = Map(),
  searches: Map<Text, Int> = Map(),
}

pub fn Listings.new() -> Listings { Listings {} }

// A condition that holds on the event's days in the campaign.
pub fn Listings.leader(edit self, event: Event, turns: Turns) -> Condition {
  if event.timing.story is some(story) { return story.days }

  @leaders.get_or_insert_by(event.title, () => listing(event.timing.condition(), turns))
}

// A condition that holds where the clauses do in the campaign, for an event with this leader. Each
// of the leader's occurrences searches once, and a clause is listed when earlier events' searches
// have added up. So one event alone lists nothing, since its clauses leap further together.
pub fn Listings.when(edit self, clauses: [Clause], leader: Leader, turns: Turns) -> Condition {
  if clauses.is_empty() { return :all([]) }

  var walk = Walk(leader.days, turns), count = 0
  while walk.next() is not none { count += 1 }

  parts = clauses.map(clause => {
    earlier = @searches.get(clause.text) else 0
    @searches[clause.text] = earlier + count
    if earlier * days_per_search <= turns.last_day() - turns.first_day() { return clause.condition }

    @clauses.get_or_insert_by(clause.text, () => listing(clause.condition, turns))
  })

  if parts is [only] { only } else { :all(parts) }
}

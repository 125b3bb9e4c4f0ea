// Events whose days depend on what else happens in the campaign. They're worked out as the file is
// read, and from then on are a condition like any other.
import ./condition { Clause, Condition, all_hold, all_of }
import ./days { Day }
import ./link { Link }
import ./runs { Runs }
import ./schedule { Walk }
import ./turns { Count, Turns }

// When an event holds. `clauses` are from its "when" lines, and it has a story if it has any other.
pub data Timing { clauses: List<Clause>, story: Story? = none }

// `days` are all that the event holds on, and `limit` is from its "at most" line.
pub data Story { days: Frozen<Runs>, limit: Count?, leader: Leader? = none }

// The event that another follows or foretells, and its occurrences in the campaign.
pub data Leader { title: Text, days: Frozen<Runs>, link: Link }

pub spec fn Timing.holds(self, day: Day) -> Bool {
  if @story is some(story) { story.days.has(day) } else { all_hold(@clauses, day) }
}

pub fn Timing.condition(self) -> Condition {
  claim every day: Day { result.holds(day) == @holds(day) }

  if @story is some(story) { :fact(:listed(story.days)) } else { all_of(@clauses) }
}

// The event's occurrences in the campaign.
pub fn Timing.runs(self, turns: Turns) -> Frozen<Runs> {
  if @story is some(story) { return story.days }

  Frozen.of(first_runs(all_of(@clauses), none, turns))
}

pub fn Story.new(when: Condition, take leader: Leader?, limit: Count?, turns: Turns) -> Story {
  lead = leader else return Story { days: Frozen.of(first_runs(when, limit, turns)), limit }
  var days = lead.link.picked_days(lead.days, when, turns)
  if limit is some(count) { days.truncate(count) }

  Story { days: Frozen.of(days), limit, leader }
}

// The campaign's occurrences of a condition, up to the limit if there is one.
fn first_runs(event: Condition, limit: Count?, turns: Turns) -> Runs {
  var walk = Walk(event, turns), kept = Runs()
  while kept.all.size != limit and walk.next() is some(found) { kept.add(found.first, found.last) }

  kept
}

// Events whose days depend on what else happens in the campaign. They're worked out as the file is
// read, and from then on are a condition like any other.
import ./condition { Clause, Condition, all_hold, all_of }
import ./day_set { DaySet }
import ./days { Day }
import ./link { Link }
import ./schedule { Walk }
import ./turns { Count, Turns }

// When an event holds. `clauses` are from its "when" lines, and it has a story if it has any other.
pub data Timing { clauses: List<Clause>, story: Story? = none }

// `days` are all that the event holds on, and `limit` is from its "at most" line.
pub data Story { days: Condition, limit: Count?, leader: Leader? = none }

// The event that another follows or foretells, and its occurrences in the campaign.
pub data Leader { title: Text, days: Condition, link: Link }

pub spec fn Timing.holds(self, day: Day) -> Bool {
  if @story is some(story) { story.days.holds(day) } else { all_hold(@clauses, day) }
}

pub fn Timing.condition(self) -> Condition {
  claim every day: Day { result.holds(day) == @holds(day) }

  if @story is some(story) { story.days } else { all_of(@clauses) }
}

pub fn Story.new(when: Condition, take leader: Leader?, limit: Count?, turns: Turns) -> Story {
  lead = leader else return Story { days: listing(when, turns, limit), limit }
  picked = on_days(lead.link.picked_days(lead.days, when, turns))
  Story { days: if limit is none { picked } else { listing(picked, turns, limit) }, limit, leader }
}

// Lists the days of the campaign's occurrences, up to the limit if there is one.
pub fn listing(event: Condition, turns: Turns, limit: Count? = none) -> Condition {
  var walk = Walk(event, turns), kept = DaySet(turns.first_day()), count = 0
  while count != limit and walk.next() is some(found) {
    for day in found.first..found.last + 1 { kept.add(day) }
    count += 1
  }

  on_days(kept)
}

fn on_days(take days: DaySet) -> Condition { :fact(:listed(Frozen.of(days))) }

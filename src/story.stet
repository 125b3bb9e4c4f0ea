// Events whose days depend on what else happens in the campaign. They're worked out as the file is
// read, and from then on are a condition like any other.
import ./condition { Clause, Condition, all_hold, all_of }
import ./day_set { DaySet }
import ./days { Day }
import ./link { Link }
import ./schedule { Walk, all_beginnings, beginnings }
import ./turns { Count, Turns }

// When an event holds. `clauses` are from its "when" lines, and it has a story if it has any other.
pub data Timing { clauses: List<Clause>, story: Story? = none }

// `days` are all that the event holds on.
pub data Story { days: Condition, leader: Leader? = none }

// The event that another follows or foretells, and its occurrences in the campaign.
pub data Leader { title: Text, days: Condition, link: Link }

pub spec fn Timing.holds(self, day: Day) -> Bool {
  if @story is some(story) { story.days.holds(day) } else { all_hold(@clauses, day) }
}

pub fn Timing.condition(self) -> Condition {
  claim every day: Day { result.holds(day) == @holds(day) }

  if @story is some(story) { story.days } else { all_of(@clauses) }
}

// Whether as many occurrences as the limit allows have ended before a day.
spec fn is_used_up(days: Condition, limit: Count?, turns: Turns, day: Day) -> Bool {
  day > turns.first_day()
    and not days.holds(day - 1)
    and beginnings(days, turns, day - 1).size == limit
}

pub fn Story.new(when: Condition, take leader: Leader?, limit: Count?, turns: Turns) -> Story {
  // It holds on just the campaign's days that are picked, or with no leader on those that match,
  // until its limit is used up.
  claim every day: Day {
    result.days.holds(day)
      == (turns.first_day() <= day <= turns.last_day()
        and not is_used_up(result.days, limit, turns, day)
        and if old leader is some(lead) {
          lead.link.is_picked(lead.days, when, turns, day)
        } else {
          when.holds(day)
        })
  }

  // It never occurs more often than its limit allows.
  claim if limit is some(most) { all_beginnings(result.days, turns).size <= most }

  lead = leader else return Story { days: listing(when, turns, limit) }
  picked = on_days(lead.link.picked_days(lead.days, when, turns))
  Story { days: if limit is none { picked } else { listing(picked, turns, limit) }, leader }
}

// Lists the days of the campaign's occurrences, up to the limit if there is one.
pub fn listing(event: Condition, turns: Turns, limit: Count? = none) -> Condition {
  claim every day: Day {
    result.holds(day)
      == (turns.first_day() <= day <= turns.last_day()
        and event.holds(day)
        and not is_used_up(result, limit, turns, day))
  }

  claim if limit is some(most) { all_beginnings(result, turns).size <= most }

  var walk = Walk(event, turns), kept = DaySet(turns.first_day()), count = 0
  while count != limit and walk.next() is some(found) {
    invariant count == walk.count() and if limit is some(most) { count <= most }

    // It has kept all the matching days so far, and the limit allowed each of them.
    invariant every day: Day {
      kept.has(day) == (turns.first_day() <= day < walk.from and event.holds(day))
    }

    invariant every day: Day {
      if turns.first_day() <= day < walk.from and event.holds(day) {
        not is_used_up(event, limit, turns, day)
      }
    }

    spec earlier = kept
    for day in found.first..found.last + 1 {
      invariant every other: Day {
        kept.has(other) == (earlier.has(other) or found.first <= other < day)
      }

      kept.add(day)
    }

    count += 1
  }

  listed = on_days(kept)
  prove every day: Day {
    beginnings(listed, turns, day - 1) == beginnings(event, turns, min(day, walk.from) - 1)
  } by {
    same_beginnings_before(walk.from, listed, event, turns, day - 1)
  }

  proof same_beginnings_before(walk.from, listed, event, turns, turns.last_day())
  listed
}

// If `cut` is an event without its days from `end` on, it begins when that does until then.
proof fn same_beginnings_before(
  end: Day,
  cut: Condition,
  event: Condition,
  turns: Turns,
  last: Int,
) {
  require every day: Day {
    cut.holds(day) == (turns.first_day() <= day < end and event.holds(day))
  }

  claim beginnings(cut, turns, last) == beginnings(event, turns, min(last, end - 1))
  decreases last + days.last_day + 1

  if last >= turns.first_day() { same_beginnings_before(end, cut, event, turns, last - 1) }
}

fn on_days(take days: DaySet) -> Condition { :fact(:listed(Frozen.of(days))) }

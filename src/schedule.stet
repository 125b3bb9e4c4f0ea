// Assigns an event's occurrences to turns.
//
// There are two ways to find them. A `Walk` goes through the whole campaign, for `find`, `check`
// and stories. It leaps from each occurrence to the next, however many turns are between them.
// `occurrences` is for one page of the almanac, which may be any turn. It looks for a beginning
// only within that turn, where a walk might search the rest of the campaign for every page.
import ./condition { Condition }
import ./days { Day }
import ./turns { Turns }

// Matching days in a row. It's cut off at the ends of the campaign, but not at the end of a turn.
pub data Occurrence { first: Day, last: Day }

pub spec fn begins(event: Condition, turns: Turns, day: Day) -> Bool {
  event.holds(day) and (day <= turns.first_day() or not event.holds(day - 1))
}

pub spec fn is_whole(event: Condition, turns: Turns, found: Occurrence) -> Bool {
  turns.first_day() <= found.first <= found.last <= turns.last_day()
    and begins(event, turns, found.first)
    and (every day: Day {
      if found.first <= day <= found.last { event.holds(day) }
    })
    and (found.last == turns.last_day() or not event.holds(found.last + 1))
}

// The days on which the event begins, in order, from the start of the campaign to `last`.
pub spec fn beginnings(event: Condition, turns: Turns, last: Int) -> [Int] {
  claim every day in result { turns.first_day() <= day <= last }
  claim every day: Day {
    result.has(day) == (turns.first_day() <= day <= last and begins(event, turns, day))
  }

  claim every i in 0..result.size {
    every j in i + 1..result.size { result[i] < result[j] }
  }

  decreases last + days.last_day + 1

  if last < turns.first_day() { return [] }

  earlier = beginnings(event, turns, last - 1)
  if last <= days.last_day and begins(event, turns, last) { earlier + [last] } else { earlier }
}

pub proof fn nothing_begins(event: Condition, turns: Turns, after: Int, last: Int) {
  require after <= last
  require every day: Day {
    if after < day <= last and turns.first_day() <= day { not begins(event, turns, day) }
  }

  claim beginnings(event, turns, last) == beginnings(event, turns, after)
  decreases last - after

  if after < last { nothing_begins(event, turns, after, last - 1) }
}

pub proof fn beginnings_grow(event: Condition, turns: Turns, earlier: Int, later: Int) {
  require earlier <= later
  claim beginnings(event, turns, earlier).is_prefix_of(beginnings(event, turns, later))
  decreases later - earlier

  if earlier < later { beginnings_grow(event, turns, earlier, later - 1) }
}

// Returns the occurrences that belong to a turn, which are those that begin in it.
pub fn occurrences(event: Condition, turns: Turns, turn: Int) -> List<Occurrence> {
  require 1 <= turn <= turns.count()
  claim every found in result {
    is_whole(event, turns, found) and turns.has(turn, found.first)
  }

  claim every day: Day {
    if turns.has(turn, day) and begins(event, turns, day) {
      any found in result { found.first == day }
    }
  }

  claim every i in 0..result.size {
    every j in i + 1..result.size { result[i].last < result[j].first }
  }

  claim beginnings(event, turns, turns.last_day_of(turn))
    == beginnings(event, turns, turns.first_day_of(turn) - 1)
      + result.map(found => Int(found.first))

  last = turns.last_day_of(turn)
  spec start = turns.first_day_of(turn)
  spec var done = start - 1
  var listed = List<Occurrence>(), next = turns.first_day_of(turn)

  // An occurrence that's already under way belongs to an earlier turn.
  if turn > 1 {
    next = event.find(false, next - 1, last) else {
      proof nothing_begins(event, turns, done, last)
      return listed
    }
  }

  while event.find(true, next, last) is some(first) {
    // What's listed is right, and is all that begins before `next`.
    invariant every found in listed {
      is_whole(event, turns, found) and turns.has(turn, found.first) and found.last < next
    }

    invariant every day: Day {
      if turns.has(turn, day) and day < next and begins(event, turns, day) {
        any found in listed { found.first == day }
      }
    }

    invariant next >= turns.first_day_of(turn) or not event.holds(next)
    invariant next >= turns.first_day() and next >= turns.first_day_of(turn) - 1
    invariant next == turns.first_day() or next > turns.last_day() or not event.holds(next)
    invariant start - 1 <= done <= last and (done < next or done == start - 1)

    invariant beginnings(event, turns, done)
      == beginnings(event, turns, start - 1) + listed.map(found => Int(found.first))

    proof nothing_begins(event, turns, done, first - 1)
    spec done = first
    next = event.find(false, first, turns.last_day()) else turns.last_day() + 1
    listed.push(Occurrence { first, last: next - 1 })
  }

  proof nothing_begins(event, turns, done, last)
  listed
}

// Goes through a campaign's occurrences. Those that begin before `from` have been given out.
pub type Walk {
  pub readonly event: read Condition,
  pub readonly turns: read Turns,
  pub readonly from: Day,
}
  claim @turns.first_day() <= @from <= @turns.last_day() + 1
  claim @from == @turns.first_day() or @from > @turns.last_day() or not @event.holds(@from)

pub spec fn all_beginnings(event: Condition, turns: Turns) -> [Int] {
  beginnings(event, turns, turns.last_day())
}

// Whether it's the event's occurrence number `count`, from 0, and `turn` is the one it belongs to.
pub spec fn is_due(
  event: Condition,
  turns: Turns,
  count: Int,
  turn: Int,
  found: Occurrence,
) -> Bool {
  all_beginnings(event, turns).get(count) == found.first
    and is_whole(event, turns, found)
    and turns.has(turn, found.first)
}

// How many occurrences it has given out.
pub spec fn Walk.count(self) -> Int { beginnings(@event, @turns, @from - 1).size }

pub fn Walk.new(event: Condition, turns: Turns) -> Walk {
  claim identical(result.event, event) and identical(result.turns, turns) and result.count() == 0
  claim result.from == turns.first_day()

  Walk { event, turns, from: turns.first_day() }
}

// Returns the next occurrence, or none once they've all been given.
pub fn Walk.next(edit self) -> Occurrence? {
  claim identical(@event, old @event) and identical(@turns, old @turns)
  claim if result is some(found) {
    all_beginnings(@event, @turns).get((old self).count()) == found.first
      and is_whole(@event, @turns, found)
      and @count() == (old self).count() + 1
  } else {
    (old self).count() == all_beginnings(@event, @turns).size
  }

  claim if result is some(found) { old @from <= found.first and @from == found.last + 1 }
  claim every day: Day {
    if old @from <= day < (result?.first else @turns.last_day() + 1) { not @event.holds(day) }
  }

  last = @turns.last_day()
  first = @event.find(true, @from, last) else {
    proof nothing_begins(@event, @turns, @from - 1, last)
    return none
  }

  end = @event.find(false, first, last) else last + 1
  proof nothing_begins(@event, @turns, @from - 1, first - 1)
  proof nothing_begins(@event, @turns, first, end - 1)
  proof beginnings_grow(@event, @turns, first, last)
  @from = end
  Occurrence { first, last: end - 1 }
}

// The first day of the occurrence that a matching day is part of.
spec fn beginning(event: Condition, turns: Turns, day: Day) -> Day {
  claim result <= day and (day < turns.first_day() or turns.first_day() <= result)
  claim if event.holds(day) { begins(event, turns, result) }
  claim every other: Day {
    if result <= other < day { event.holds(other) }
  }

  decreases day + days.last_day

  if day <= turns.first_day() or not event.holds(day - 1) {
    day
  } else {
    beginning(event, turns, day - 1)
  }
}

// An event is never lost, and is assigned to exactly one turn: for each matching day of the
// campaign, one turn lists an occurrence that has that day, and no other turn does.
pub proof fn one_turn_has_each_matching_day(event: Condition, turns: Turns, day: Day, turn: Int) {
  require turns.first_day() <= day <= turns.last_day(), event.holds(day), 1 <= turn <= turns.count()
  claim turns.turn_of(beginning(event, turns, day)) is some(owner) and 1 <= owner <= turns.count()
  claim if occurrences(event, turns, turn) returns listed {
    (any found in listed { found.first <= day <= found.last })
      == (turns.turn_of(beginning(event, turns, day)) == turn)
  }
}

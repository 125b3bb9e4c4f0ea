// Assigns an event's occurrences to turns.
import ./condition { Condition }
import ./days { Day }
import ./turns { Turns }

// Matching days in a row. It's cut off at the ends of the campaign, but not at the end of a turn.
pub data Occurrence { first: Day, last: Day }

spec fn begins(event: Condition, turns: Turns, day: Day) -> Bool {
  event.holds(day) and (day <= turns.first_day() or not event.holds(day - 1))
}

spec fn is_whole(event: Condition, turns: Turns, found: Occurrence) -> Bool {
  turns.first_day() <= found.first <= found.last <= turns.last_day()
    and begins(event, turns, found.first)
    and (every day: Day {
      if found.first <= day <= found.last { event.holds(day) }
    })
    and (found.last == turns.last_day() or not event.holds(found.last + 1))
}

// Returns the occurrences that belong to a turn, which are those that begin in it.
pub fn occurrences(event: Condition, turns: Turns, turn: Int) -> List<Occurrence> {
  require 1 <= turn <= turns.count()
  claim every found in result {
    is_whole(event, turns, found) and turns.has(turn, found.first)
  }

  claim every day: Day {
    if turns.has(turn, day) and begins(event, turns, day) {
      any found in result { found.first == day }
    }
  }

  claim every i in 0..result.size {
    every j in i + 1..result.size { result[i].last < result[j].first }
  }

  last = turns.last_day_of(turn)
  var listed = List<Occurrence>(), next = turns.first_day_of(turn)

  // An occurrence that's already under way belongs to an earlier turn.
  if turn > 1 { next = event.find(false, next - 1, last) else return listed }

  while event.find(true, next, last) is some(first) {
    invariant every found in listed {
      is_whole(event, turns, found) and turns.has(turn, found.first) and found.last < next
    }

    invariant every day: Day {
      if turns.has(turn, day) and day < next and begins(event, turns, day) {
        any found in listed { found.first == day }
      }
    }

    invariant next >= turns.first_day_of(turn) or not event.holds(next)
    invariant next >= turns.first_day() and next >= turns.first_day_of(turn) - 1
    invariant next == turns.first_day() or next > turns.last_day() or not event.holds(next)

    next = event.find(false, first, turns.last_day()) else turns.last_day() + 1
    listed.push(Occurrence { first, last: next - 1 })
  }

  listed
}

// Returns the first turn later than `after` that has a matching day, so that a caller can leap over
// the turns between. `after` may be 0.
pub fn next_matching_turn(event: Condition, turns: Turns, after: Int) -> Int? {
  require 0 <= after <= turns.count()
  claim if result is some(next) { after < next <= turns.count() }
  claim every turn in after + 1..(result else turns.count() + 1) {
    every day: Day {
      if turns.has(turn, day) { not event.holds(day) }
    }
  }

  if after == turns.count() { return none }

  turns.turn_of(try event.find(true, turns.first_day_of(after + 1), turns.last_day()))
}

// The first day of the occurrence that a matching day is part of.
spec fn beginning(event: Condition, turns: Turns, day: Day) -> Day {
  claim result <= day and (day < turns.first_day() or turns.first_day() <= result)
  claim if event.holds(day) { begins(event, turns, result) }
  claim every other: Day {
    if result <= other < day { event.holds(other) }
  }

  decreases day + days.last_day

  if day <= turns.first_day() or not event.holds(day - 1) {
    day
  } else {
    beginning(event, turns, day - 1)
  }
}

// An event is never lost, and is assigned to exactly one turn: for each matching day of the
// campaign, one turn lists an occurrence that has that day, and no other turn does.
pub proof fn one_turn_has_each_matching_day(event: Condition, turns: Turns, day: Day, turn: Int) {
  require turns.first_day() <= day <= turns.last_day(), event.holds(day), 1 <= turn <= turns.count()
  claim turns.turn_of(beginning(event, turns, day)) is some(owner) and 1 <= owner <= turns.count()
  claim if occurrences(event, turns, turn) returns listed {
    (any found in listed { found.first <= day <= found.last })
      == (turns.turn_of(beginning(event, turns, day)) == turn)
  }
}

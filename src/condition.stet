// Conditions on a day, and the search for the days that meet them.
//
// The search doesn't try each day. Every cycle says how long it will stay as it is, and the search
// leaps to the first day on which all that have to agree could do so.
import ./days { Day, Stretch, last_day }
import ./facts { Fact }
import ./periods { are_in_step, common_period }

pub type Condition = fact(Fact) | opposite(Condition) | all(List<Condition>) | any(List<Condition>)

// One of the things that an event needs, as the designer wrote it.
pub data Clause { text: Text, condition: Condition }

pub spec fn all_hold(clauses: [Clause], day: Day) -> Bool {
  every clause in clauses { clause.condition.holds(day) }
}

pub fn all_of(clauses: [Clause]) -> Condition {
  claim every day: Day { result.holds(day) == all_hold(clauses, day) }

  :all(clauses.map(clause => clause.condition))
}

pub spec fn Condition.holds(self, day: Day) -> Bool {
  match self {
    :fact(fact) => fact.holds(day)
    :opposite(inner) => not inner.holds(day)
    :all(parts) => every part in parts { part.holds(day) }
    :any(parts) => any part in parts { part.holds(day) }
  }
}

// Whether it's the first of some matching days in a row.
pub spec fn Condition.begins_run(self, day: Day) -> Bool {
  day > -last_day and @holds(day) and not @holds(day - 1)
}

spec fn Condition.stays(self, holds: Bool, day: Int, until: Int) -> Bool {
  every later: Day {
    if day <= later < until { @holds(later) == holds }
  }
}

pub fn Condition.stretch(self, day: Day) -> Stretch {
  claim result.until > day and @stays(result.holds, day, result.until)

  match self {
    :fact(fact) => fact.stretch(day)
    :opposite(inner) => {
      found = inner.stretch(day)
      Stretch { holds: not found.holds, until: found.until }
    }
    :all(parts) => combined(parts, decider: false, day: day)
    :any(parts) => combined(parts, decider: true, day: day)
  }
}

// One part whose answer is `decider` settles the whole, for as long as that part lasts. If there's
// none, the whole has the other answer until some part may change.
fn combined(parts: [Condition], decider: Bool, day: Day) -> Stretch {
  claim result.until > day
  claim if result.holds == decider {
    any part in parts { part.stays(decider, day, result.until) }
  } else {
    every part in parts { part.stays(not decider, day, result.until) }
  }

  var settled_until: Int = day, open_until = last_day + 1
  for part in parts {
    found = part.stretch(day)
    if found.holds == decider {
      settled_until = max(settled_until, found.until)
    } else {
      open_until = min(open_until, found.until)
    }
  }

  if settled_until > day {
    Stretch { holds: decider, until: settled_until }
  } else {
    Stretch { holds: not decider, until: open_until }
  }
}

// Returns the first day from `first` to `last` on which the condition's answer is `wanted`.
pub fn Condition.find(self, wanted: Bool, first: Day, last: Day) -> Day? {
  claim if result is some(found) { first <= found <= last and @holds(found) == wanted }
  claim every day: Day {
    if first <= day < (result else last + 1) { @holds(day) != wanted }
  }

  var next: Int = first
  while next <= last {
    // None of the days that have been leapt over has the wanted answer.
    invariant first <= next and @stays(not wanted, first, next)

    found = @stretch(next)
    if found.holds == wanted { return next }
    next = found.until
  }

  none
}

// Returns the last matching day from `first` until just before `end`. Cycles only look forward, so
// this looks through ever longer spans back from the end, and never much further than it has to.
pub fn Condition.find_last(self, first: Day, end: Day) -> Day? {
  claim if result is some(found) { first <= found < end and @holds(found) }
  claim every day: Day {
    if (result else first - 1) < day < end { not @holds(day) }
  }

  var searched_from = end
  while searched_from > first {
    invariant searched_from <= end and @stays(false, searched_from, end)

    start = max(first, searched_from - (end - searched_from) - 1)
    if @walk_to_last(start, searched_from) is some(found) { return found }
    searched_from = start
  }

  none
}

fn Condition.walk_to_last(self, first: Day, end: Day) -> Day? {
  claim if result is some(found) { first <= found < end and @holds(found) }
  claim @stays(false, (result else first - 1) + 1, end)

  var latest: Day? = none, next: Int = first
  while next < end {
    invariant first <= next and @stays(false, (latest else first - 1) + 1, min(next, end))

    found = @stretch(next)
    next = found.until
    if found.holds { latest = min(next, end) - 1 }
  }

  latest
}

// Returns the first day after `day`, and up to `last`, on which a run of matching days begins.
pub fn Condition.next_run(self, day: Day, last: Day) -> Day? {
  claim if result is some(found) { day < found <= last and @begins_run(found) }
  claim every later: Day {
    if day < later < (result else last + 1) { not @begins_run(later) }
  }

  gap = try @find(false, day, last)
  @find(true, gap, last)
}

pub spec fn Condition.repeats(self, period: Int) -> Bool {
  period > 0 and every a: Day {
    every b: Day {
      if are_in_step(a, b, period) { @holds(a) == @holds(b) }
    }
  }
}

// A number of days after which all the condition's cycles repeat together. Returns none if it names
// a fixed day, or if the number is too large for an Int.
pub fn Condition.period(self) -> Int? {
  claim if result is some(period) { @repeats(period) }

  match self {
    :fact(fact) => {
      period = try fact.period()
      prove every a: Day {
        every b: Day {
          if are_in_step(a, b, period) { fact.holds(a) == fact.holds(b) }
        }
      } by {
        facts.fact_repeats(fact, period, a, b)
      }

      period
    }
    :opposite(inner) => inner.period()
    :all(parts) | :any(parts) => {
      var days = 1
      for at, part in parts {
        invariant days > 0 and every done in parts[..at] { done.repeats(days) }

        days = try common_period(days, try part.period())
      }

      days
    }
  }
}

// A condition that doesn't hold in one whole period never does.
pub proof fn one_period_settles_it(condition: Condition, period: Int, first: Day) {
  require condition.repeats(period), first + period - 1 <= last_day
  require every day: Day {
    if first <= day < first + period { not condition.holds(day) }
  }

  claim every day: Day { not condition.holds(day) }

  prove every day: Day { not condition.holds(day) } by {
    twin = first + (day - first).floor_mod(period)
    prove are_in_step(twin, day, period) and not condition.holds(twin)
  }
}

// Finds a conflict: some of an event's clauses that never meet, with none to spare.
//
// There may be several, so a rule chooses one. Go through the clauses in `sparing_order`, and leave
// out each one if the rest still never meet.
//
// Applying that rule to all the days would take a search for each clause. So `meeting_or_conflict`
// applies it to a small sample of days, and searches once to check that guess. If the guess does
// meet on some day, that day joins the sample, and it guesses again. Only if the guesses run out
// does it fall back on `conflict_by_elimination`. Both ways give the same conflict.
import ./condition { Clause, all_hold }
import ./days { Day }
import ./meeting { first_meeting, never_meet }

pub type Finding = met_on(Day) | conflict(List<Clause>)

// Whether these are some of the clauses, and never meet from `first` to `last`.
pub spec fn is_conflict(chosen: [Clause], clauses: [Clause], first: Day, last: Day) -> Bool {
  never_meet(chosen, first, last) and every clause in chosen {
    any own in clauses { identical(own, clause) }
  }
}

// A few guesses usually do, but cycles that nest in each other can need one for each day.
const most_guesses = 1000

// Finds the first day from `first` to `last` on which all the clauses hold, or else their conflict.
pub fn meeting_or_conflict(clauses: [Clause], first: Day, last: Day) -> Finding {
  proved require first <= last
  claim match result {
    :met_on(day) =>
      first <= day <= last and all_hold(clauses, day) and never_meet(clauses, first, day - 1)
    :conflict(chosen) => is_conflict(chosen, clauses, first, last)
  }

  order = sparing_order(clauses)
  var sample = Sample {}, reached = first
  for _ in 0..most_guesses {
    invariant first <= reached <= last and never_meet(clauses, first, reached - 1)

    // New days are tried first, so that wrong guesses don't all go through the same ones.
    guess = sample.conflict(order).map(at => clauses[at])
    day = first_meeting(guess, reached, min(reached + (reached - first), last))
      else first_meeting(guess, first, last)
      else return :conflict(guess)

    failing = order.filter(at => not clauses[at].condition.stretch(day).holds)
    if failing.is_empty() { return :met_on(day) }

    sample.add(MissedDay { failing })
    reached = max(reached, day)
  }

  match first_meeting(clauses, reached, last) {
    some(day) => :met_on(day)
    none => :conflict(conflict_by_elimination(clauses, first, last))
  }
}

// The clauses' indexes, in the order in which to try leaving them out. Those that don't repeat come
// first, since only a conflict between cycles can be shown to be forever.
fn sparing_order(clauses: [Clause]) -> List<Int> {
  List.filled_by(clauses.size, at => at).sorted_by(at => clauses[at].condition.period() is not none)
}

// A day on which the clauses don't meet. It has the index of each that fails, in `sparing_order`.
data MissedDay { failing: List<Int> } where failing.size > 0

// Each day is filed under the last of its failing clauses, which is the last chance to rule it out.
type Sample { by_last_failing: Map<Int, List<MissedDay>> = Map() }

fn Sample.add(edit self, take day: MissedDay) {
  last_failing = day.failing[day.failing.size - 1]
  @by_last_failing.get_or_insert(last_failing, []).push(day)
}

// The indexes of the clauses that would be the conflict if there were only the sample's days. A
// clause is kept if it's the last chance for a day that no kept clause rules out.
fn Sample.conflict(self, order: [Int]) -> List<Int> {
  var kept = Set<Int>()
  for at in order {
    missed = @by_last_failing.get(at) else continue
    if missed.any(day => not day.failing.any(other => kept.has(other))) { kept.add(at) }
  }

  kept.keys().sorted()
}

// The fallback, which searches from `first` to `last` for each clause that it tries to leave out.
fn conflict_by_elimination(clauses: [Clause], first: Day, last: Day) -> List<Clause> {
  proved require never_meet(clauses, first, last)
  claim is_conflict(result, clauses, first, last)

  var kept = List.filled_by(clauses.size, at => at)
  for spare in sparing_order(clauses) {
    invariant every at in kept { 0 <= at < clauses.size }
    invariant never_meet(kept.map(at => clauses[at]), first, last)

    others = kept.filter(at => at != spare)
    if first_meeting(others.map(at => clauses[at]), first, last) is none { kept = others }
  }

  kept.map(at => clauses[at])
}

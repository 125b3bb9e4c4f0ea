// Finds out whether an event misses the whole campaign, and why.
import ./condition { Clause, all_hold, all_of }
import ./days { Day, last_day }
import ./meeting { first_meeting, never_meet }
import ./turns { Turns }

// How far past the campaign we look for an event's next day.
const days_to_look_ahead = 10_000_000

pub type Outlook =
  | next_on(Day)
  | impossible(period: Int)  // Its cycles repeat together after so many days, and never agree.
  | not_within(days: Int)    // It doesn't occur in so many days after the campaign.

// `conflict` has the text of some clauses that never all hold in the campaign.
pub data Diagnosis { conflict: List<Text>, outlook: Outlook }

// Whether all that a diagnosis says is so, for a campaign from `first` to `last`.
pub spec fn Diagnosis.is_true(self, clauses: [Clause], first: Day, last: Day) -> Bool {
  is_outlook_true = match @outlook {
    :next_on(day) => last < day and all_hold(clauses, day) and never_meet(clauses, first, day - 1)
    :impossible(_) => never_meet(clauses, -last_day, last_day)
    :not_within(days) => never_meet(clauses, first, last + days)
  }

  is_outlook_true
    and (every text in @conflict {
      any clause in clauses { clause.text == text }
    })
    and every day: Day {
      if first <= day <= last {
        any clause in clauses {
          @conflict.has(clause.text) and not clause.condition.holds(day)
        }
      }
    }
}

// Returns none if the event occurs during the campaign.
pub fn diagnose(clauses: [Clause], turns: Turns) -> Diagnosis? {
  claim (result is not none) == every day: Day {
    if turns.first_day() <= day <= turns.last_day() { not all_of(clauses).holds(day) }
  }

  claim if result is some(found) { found.is_true(clauses, turns.first_day(), turns.last_day()) }

  if all_of(clauses).find(true, turns.first_day(), turns.last_day()) is not none { return none }

  explain(clauses, turns.first_day(), turns.last_day())
}

fn explain(clauses: [Clause], first: Day, last: Day) -> Diagnosis {
  proved require first <= last and never_meet(clauses, first, last)
  claim result.is_true(clauses, first, last)

  horizon: Day = min(last + days_to_look_ahead, last_day)
  conflict = match investigate(clauses, first, horizon) {
    :conflict(lasting) => lasting
    :met_on(next) => {
      :conflict(passing) = investigate(clauses, first, last) else panic("it misses the campaign")
      return Diagnosis { conflict: texts(passing), outlook: :next_on(next) }
    }
  }

  outlook: Outlook = match all_of(conflict).period() {
    some(period) if period <= horizon - first + 1 => {
      proof condition.one_period_settles_it(all_of(conflict), period, first)
      :impossible(period)
    }
    else => :not_within(horizon - last)
  }

  Diagnosis { conflict: texts(conflict), outlook }
}

type Finding = met_on(Day) | conflict(List<Clause>)

// Whether these are some of the clauses, and never meet from `first` to `last`.
spec fn is_conflict(chosen: [Clause], clauses: [Clause], first: Day, last: Day) -> Bool {
  never_meet(chosen, first, last) and every clause in chosen {
    any own in clauses { identical(own, clause) }
  }
}

// A few guesses usually do, but cycles that nest in each other can need one for each day.
const most_guesses = 1000

// Finds the first day on which all the clauses hold, or else the conflict that `conflicting` would.
// That searches all the days for each clause that it leaves out. So this guesses its answer from
// a few days, and searches for the guess alone. A day that refutes one guess informs the next.
fn investigate(clauses: [Clause], first: Day, last: Day) -> Finding {
  proved require first <= last
  claim match result {
    :met_on(day) =>
      first <= day <= last and all_hold(clauses, day) and never_meet(clauses, first, day - 1)
    :conflict(chosen) => is_conflict(chosen, clauses, first, last)
  }

  order = sparing_order(clauses)
  var vetoes = Vetoes(), reached = first
  for _ in 0..most_guesses {
    invariant first <= reached <= last and never_meet(clauses, first, reached - 1)

    // New days are tried first, so that wrong guesses don't all go through the same ones.
    guess = needed(order, vetoes).map(at => clauses[at])
    day = first_meeting(guess, reached, min(reached + (reached - first), last))
      else first_meeting(guess, first, last)
      else return :conflict(guess)

    failing = order.filter(at => not clauses[at].condition.stretch(day).holds)
    final = failing.last() else return :met_on(day)
    vetoes.get_or_insert(final, []).push(failing)
    reached = max(reached, day)
  }

  match first_meeting(clauses, reached, last) {
    some(day) => :met_on(day)
    none => :conflict(conflicting(clauses, first, last))
  }
}

// The order in which to try leaving out the clauses. Those that don't repeat come first, since only
// a conflict between cycles can be shown to be forever.
fn sparing_order(clauses: [Clause]) -> List<Int> {
  List.filled_by(clauses.size, at => at).sorted_by(at => clauses[at].condition.period() is not none)
}

// For each of some days, the clauses that fail on it, filed under the last of them in that order.
type Vetoes = Map<Int, List<List<Int>>>

// The clauses that `conflicting` would keep if there were only those days.
fn needed(order: [Int], vetoes: Vetoes) -> List<Int> {
  var kept = Set<Int>()
  for at in order {
    own = vetoes.get(at) else continue
    if own.any(failing => not failing.any(other => kept.has(other))) { kept.add(at) }
  }

  kept.keys().sorted()
}

// Leaves out each clause without which the rest still never hold from `first` to `last`.
fn conflicting(clauses: [Clause], first: Day, last: Day) -> List<Clause> {
  proved require never_meet(clauses, first, last)
  claim is_conflict(result, clauses, first, last)

  var kept = List.filled_by(clauses.size, at => at)
  for spare in sparing_order(clauses) {
    invariant every at in kept { 0 <= at < clauses.size }
    invariant never_meet(kept.map(at => clauses[at]), first, last)

    others = kept.filter(at => at != spare)
    if first_meeting(others.map(at => clauses[at]), first, last) is none { kept = others }
  }

  kept.map(at => clauses[at])
}

fn texts(clauses: [Clause]) -> List<Text> { clauses.map(clause => clause.text) }

// Finds out whether an event misses the whole campaign, and why.
import ./condition { Clause, all_of }
import ./days { Day, last_day }
import ./turns { Turns }

// How far past the campaign we look for an event's next day.
const days_to_look_ahead = 10_000_000

pub type Outlook =
  | next_on(Day)
  | impossible(period: Int)  // Its cycles repeat together after so many days, and never agree.
  | not_within(days: Int)    // It doesn't occur in so many days after the campaign.

// `conflict` has the text of some clauses that never all hold in the campaign.
pub data Diagnosis { conflict: List<Text>, outlook: Outlook }

// Returns none if the event occurs during the campaign.
pub fn diagnose(clauses: [Clause], turns: Turns) -> Diagnosis? {
  claim (result is not none) == every day: Day {
    if turns.first_day() <= day <= turns.last_day() { not all_of(clauses).holds(day) }
  }

  if all_of(clauses).find(true, turns.first_day(), turns.last_day()) is not none { return none }

  explain(clauses, turns.first_day(), turns.last_day())
}

fn explain(clauses: [Clause], first: Day, last: Day) -> Diagnosis {
  horizon: Day = min(last + days_to_look_ahead, last_day)
  if first_match(clauses, last, horizon) is some(next) {
    return Diagnosis { conflict: texts(conflicting(clauses, first, last)), outlook: :next_on(next) }
  }

  conflict = conflicting(clauses, first, horizon)
  outlook: Outlook = match all_of(conflict).period() {
    some(period) if period <= horizon - first + 1 => :impossible(period)
    else => :not_within(horizon - last)
  }

  Diagnosis { conflict: texts(conflict), outlook }
}

// Leaves out each clause without which the rest still never hold from `first` to `last`. Those that
// don't repeat are tried first, since only a conflict between cycles can be shown to be forever.
fn conflicting(clauses: [Clause], first: Day, last: Day) -> List<Clause> {
  var kept = List.filled_by(clauses.size, at => at)
  for spare in kept.sorted_by(at => clauses[at].condition.period() is not none) {
    others = kept.filter(at => at != spare)
    if first_match(others.map(at => clauses[at]), first, last) is none { kept = others }
  }

  kept.map(at => clauses[at])
}

// Cycles that don't meet in one common period never will, so the search can stop there.
fn first_match(clauses: [Clause], first: Day, last: Day) -> Day? {
  condition = all_of(clauses)
  end = match condition.period() {
    some(period) if period <= last - first => Day(first + period - 1)
    else => last
  }

  condition.find(true, first, end)
}

fn texts(clauses: [Clause]) -> List<Text> { clauses.map(clause => clause.text) }

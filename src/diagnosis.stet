// Finds out whether an event misses the whole campaign, and why. It takes three steps:
//
// 1. Search the campaign. Most events occur in it, and need nothing more.
// 2. Search the campaign and the days ahead together, for the event's next day or else a conflict.
// 3. If there's a next day, blame the clauses that conflict in the campaign alone. If there's none,
//    blame that conflict, which lasts forever if one whole period of it has been searched.
//
// conflicts.stet chooses the clauses to blame, and meeting.stet does each of its searches.
import ./condition { Clause, all_hold, all_of }
import ./conflicts { meeting_or_conflict }
import ./days { Day, last_day }
import ./meeting { never_meet }
import ./turns { Turns }

// How far past the campaign we look for an event's next day.
const days_to_look_ahead = 10_000_000

pub type Outlook =
  | next_on(Day)
  | impossible(period: Int)  // Its cycles repeat together after so many days, and never agree.
  | not_within(days: Int)    // It doesn't occur in so many days after the campaign.

// `conflict` has the text of some clauses that never all hold in the campaign.
pub data Diagnosis { conflict: List<Text>, outlook: Outlook }

// Whether all that a diagnosis says is so, for a campaign from `first` to `last`.
pub spec fn Diagnosis.is_true(self, clauses: [Clause], first: Day, last: Day) -> Bool {
  is_outlook_true = match @outlook {
    :next_on(day) => last < day and all_hold(clauses, day) and never_meet(clauses, first, day - 1)
    :impossible(_) => never_meet(clauses, -last_day, last_day)
    :not_within(days) => never_meet(clauses, first, last + days)
  }

  is_outlook_true
    and (every text in @conflict {
      any clause in clauses { clause.text == text }
    })
    and every day: Day {
      if first <= day <= last {
        any clause in clauses {
          @conflict.has(clause.text) and not clause.condition.holds(day)
        }
      }
    }
}

// Returns none if the event occurs during the campaign.
pub fn diagnose(clauses: [Clause], turns: Turns) -> Diagnosis? {
  claim (result is not none) == every day: Day {
    if turns.first_day() <= day <= turns.last_day() { not all_of(clauses).holds(day) }
  }

  claim if result is some(found) { found.is_true(clauses, turns.first_day(), turns.last_day()) }

  (first, last) = (turns.first_day(), turns.last_day())
  if all_of(clauses).find(true, first, last) is not none { return none }

  horizon: Day = min(last + days_to_look_ahead, last_day)
  conflict = match meeting_or_conflict(clauses, first, horizon) {
    :conflict(lasting) => lasting
    :met_on(next) => {
      :conflict(passing) =
        meeting_or_conflict(clauses, first, last) else panic("it misses the campaign")
      return Diagnosis { conflict: texts(passing), outlook: :next_on(next) }
    }
  }

  outlook: Outlook = match all_of(conflict).period() {
    some(period) if period <= horizon - first + 1 => {
      proof condition.one_period_settles_it(all_of(conflict), period, first)
      :impossible(period)
    }
    else => :not_within(horizon - last)
  }

  Diagnosis { conflict: texts(conflict), outlook }
}

fn texts(clauses: [Clause]) -> List<Text> { clauses.map(clause => clause.text) }

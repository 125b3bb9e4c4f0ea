// Finds the first day on which some clauses meet, and uses their periods to give up early.
import ./condition { Clause, all_hold, all_of }
import ./days { Day }
import ./periods { common_period }

// The clauses don't all hold on any day from `first` to `last`.
pub spec fn never_meet(clauses: [Clause], first: Int, last: Int) -> Bool {
  every day: Day {
    if first <= day <= last { not all_hold(clauses, day) }
  }
}

// Returns the first day from `first` to `last` on which all the clauses hold.
//
// One clause that's slow to repeat, or never does, would have the search go through all the days.
// So the clauses that soon repeat together are tried by themselves first, in case they clash.
pub fn first_meeting(clauses: [Clause], first: Day, last: Day) -> Day? {
  claim if result is some(day) { first <= day <= last and all_hold(clauses, day) }
  claim never_meet(clauses, first, if result is some(day) { day - 1 } else { last })

  for period in paired_periods(clauses) {
    if period > last - first { break }
    in_step = clauses.filter(clause => clause.condition.period() is some(own) and period % own == 0)
    if search_one_period(in_step, first, last) is none { return none }
  }

  search_one_period(clauses, first, last)
}

// The numbers of days after which any one or two of the clauses repeat, from the shortest up.
fn paired_periods(clauses: [Clause]) -> List<Int> {
  own = Set.of(clauses.filter_map(clause => clause.condition.period())).keys()
  Set.of(own.flat_map(a => own.filter_map(b => common_period(a, b)))).keys().sorted()
}

// Cycles that don't meet in one common period never will, so the search can stop there. If the
// clauses have no period that ends before `last`, it goes through all the days.
fn search_one_period(clauses: [Clause], first: Day, last: Day) -> Day? {
  claim if result is some(day) { first <= day <= last and all_hold(clauses, day) }
  claim never_meet(clauses, first, if result is some(day) { day - 1 } else { last })

  event = all_of(clauses)
  if event.period() is some(period) and period <= last - first {
    found = event.find(true, first, first + period - 1)
    if found is none {
      proof condition.one_period_settles_it(event, period, first)
    }

    return found
  }

  event.find(true, first, last)
}

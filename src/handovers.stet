// Reigns and interregnums whose first day is written in the outgoing ruler's years. That ruler no
// longer reigns on the day, so one who reigns twice may have the same date on another.
import ./calendar { Date }
import ./days { Day }
import ./kingdom { Kingdom, WrittenDate }
import ./outline { LineProblem }
import ./reigns { RegnalDate }

pub data Handover { line: Int, date: RegnalDate }

// Returns the first day of the next reign or interregnum, and its date if it's a handover.
pub fn accession_day(realm: Kingdom, written: WrittenDate) -> (Day, RegnalDate?) {
  if written.ruler is some(name) and realm.names.get(name) is some(:ruler(ruler)) {
    place = realm.anniversary(written.day, written.month)
    date = Date { year: written.year, month: place.month, day: place.day }
    regnal = RegnalDate { ruler, date }
    if realm.reigns.handover_day(realm.calendar, regnal) is some(day) {
      if written.weekday is some(weekday) { realm.need_weekday(weekday, day) }
      return (day, regnal)
    }
  }

  (realm.day_of(written), none)
}

// Fails at the first handover whose date also means another day. The kingdom needs all its reigns.
pub fn need_one_meaning(realm: Kingdom, handovers: [Handover]) {
  // Most rulers reign once, and so fall once, on a later date than any of theirs.
  rulers = realm.reigns.rulers
  doubtful = handovers.filter(handover => rulers[handover.date.ruler].reigns.size > 1)
  at = first_ambiguous(realm, doubtful) else return
  fail LineProblem {
    line: doubtful[at].line,
    message: "that date also means another day in the years of "
      + "{rulers[doubtful[at].date.ruler].name}: use the calendar's own year",
  }
}

// Whether a handover's date is also that of another handover, or of a day in a reign.
spec fn is_ambiguous(realm: Kingdom, handovers: [Handover], date: RegnalDate) -> Bool {
  handovers.count(handover => handover.date == date) > 1
    or any day: Day { realm.reigns.court_date(realm.calendar, day) == date }
}

fn first_ambiguous(realm: Kingdom, handovers: [Handover]) -> Int? {
  claim if result is some(at) {
    0 <= at < handovers.size and is_ambiguous(realm, handovers, handovers[at].date)
  }

  claim if realm.reigns.counts_years(realm.calendar) {
    every at in 0..(result else handovers.size) {
      not is_ambiguous(realm, handovers, handovers[at].date)
    }
  }

  var uses = Map<RegnalDate, Int>()
  for at, handover in handovers {
    invariant every date: RegnalDate {
      (uses.get(date) else 0) == handovers[..at].count(done => done.date == date)
    }

    uses.increment(handover.date)
  }

  handovers.find_where(handover => {
    uses[handover.date] > 1 or realm.reigns.day_of(realm.calendar, handover.date) is not none
  })
}

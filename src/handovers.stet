// A handover is a reign or an interregnum whose first day is written in the outgoing ruler's years.
// That ruler no longer reigns on the day, so one who reigns twice may have the date on another.
import ./days { Day }
import ./kingdom { Kingdom, WrittenDate }
import ./outline { LineProblem }
import ./reigns { RegnalDate }

data Handover { line: Int, date: RegnalDate }

// A calendar's handovers are kept until its last line has been read, since a later reign can give
// a date its second meaning.
pub type Handovers { all: List<Handover> = [] }

pub fn Handovers.new() -> Handovers { Handovers {} }

// Returns the day on which a line's reign or interregnum begins, and notes it if it's a handover.
pub fn Handovers.accession_day(edit self, realm: Kingdom, written: WrittenDate, line: Int) -> Day {
  realm.day_by(written, (name, date) => {
    if realm.names.get(name) is some(:ruler(ruler)) {
      regnal = RegnalDate { ruler, date }
      if realm.reigns.handover_day(realm.calendar, regnal) is some(day) {
        @all.push(Handover { line, date: regnal })
        return day
      }
    }

    realm.regnal_day(name, date)
  })
}

// Fails at the first handover whose date also means another day. The kingdom needs all its reigns.
pub fn Handovers.need_one_meaning(self, realm: Kingdom) {
  // Most rulers reign once, and so fall once, on a later date than any of theirs.
  rulers = realm.reigns.rulers
  doubtful = @all.filter(handover => rulers[handover.date.ruler].reigns.size > 1)
  at = first_ambiguous(realm, doubtful) else return
  fail LineProblem {
    line: doubtful[at].line,
    message: "that date also means another day in the years of "
      + "{rulers[doubtful[at].date.ruler].name}: use the calendar's own year",
  }
}

// Whether a handover's date is also that of another handover, or of a day in a reign.
spec fn is_ambiguous(realm: Kingdom, handovers: [Handover], date: RegnalDate) -> Bool {
  handovers.count(handover => handover.date == date) > 1
    or any day: Day { realm.reigns.court_date(realm.calendar, day) == date }
}

fn first_ambiguous(realm: Kingdom, handovers: [Handover]) -> Int? {
  claim if result is some(at) {
    0 <= at < handovers.size and is_ambiguous(realm, handovers, handovers[at].date)
  }

  claim if realm.reigns.counts_years(realm.calendar) {
    every at in 0..(result else handovers.size) {
      not is_ambiguous(realm, handovers, handovers[at].date)
    }
  }

  var uses = Map<RegnalDate, Int>()
  for at, handover in handovers {
    invariant every date: RegnalDate {
      (uses.get(date) else 0) == handovers[..at].count(done => done.date == date)
    }

    uses.increment(handover.date)
  }

  handovers.find_where(handover => {
    uses[handover.date] > 1 or realm.reigns.day_of(realm.calendar, handover.date) is not none
  })
}

// Years that are counted by ruler. A ruler's year 1 lasts from the accession to the end of that
// calendar year. One who returns to the throne picks up at the year of their last day on it.
import ./calendar { Calendar, Date }
import ./days { Day, last_day }

// `ruler` is an index into the rulers, and a reign with none is an interregnum. The calendar's year
// is `years_before` more than the ruler's.
pub data Reign { ruler: Int?, first: Day, years_before: Int }

// `reigns` has the index of each of their reigns.
pub data Ruler { name: Text, reigns: List<Int> = [] }

// Each reign lasts until the next one begins, and the last has no end.
pub type Reigns { pub readonly all: List<Reign>, pub readonly rulers: List<Ruler> }
  claim every i in 0..@all.size {
    every j in i + 1..@all.size { @all[i].first < @all[j].first }
  }

// `ruler` is an index into the rulers, and the year in `date` is theirs.
pub data RegnalDate { ruler: Int, date: Date }

pub table Flaw   | message: Str {
  too_early      | "a reign has to begin after the one above it"
  twice_in_a_row | "a ruler can't reign twice in a row: put another ruler or an interregnum between"
}

pub fn Reigns.new() -> Reigns { Reigns { all: [], rulers: [] } }

// Returns the new ruler's index.
pub fn Reigns.add_ruler(edit self, take name: Text) -> Int {
  @rulers.push(Ruler { name })
  @rulers.size - 1
}

// Adds a reign after all the others.
pub fn Reigns.add(edit self, calendar: Calendar, ruler: Int?, first: Day) {
  if @all.last() is some(latest) {
    if first <= latest.first { fail Flaw.too_early }
    if ruler is not none and ruler == latest.ruler { fail Flaw.twice_in_a_row }
  }

  var year = 1
  if ruler is some(crowned) {
    if @rulers[crowned].reigns.last() is some(previous) { year = @last_year(calendar, previous) }
    @rulers[crowned].reigns.push(@all.size)
  }

  @all.push(Reign { ruler, first, years_before: calendar.date_of(first).year - year })
}

pub fn Reigns.last_day_of(self, reign: Int) -> Int {
  if @all.get(reign + 1) is some(next) { next.first - 1 } else { last_day }
}

fn Reigns.first_year(self, calendar: Calendar, reign: Int) -> Int {
  calendar.date_of(@all[reign].first).year - @all[reign].years_before
}

fn Reigns.last_year(self, calendar: Calendar, reign: Int) -> Int {
  calendar.date_of(@last_day_of(reign)).year - @all[reign].years_before
}

// Returns none before the first reign.
fn Reigns.reign_on(self, day: Day) -> Int? {
  claim (result is none) == @all.all(reign => day < reign.first)
  claim if result is some(reign) {
    0 <= reign < @all.size and @all[reign].first <= day <= @last_day_of(reign)
  }

  begun = @all.partition_point(reign => reign.first <= day)
  if begun == 0 { none } else { begun - 1 }
}

pub spec fn Reigns.is_reigning(self, ruler: Int, day: Day) -> Bool {
  any at, reign in @all {
    reign.ruler == ruler and reign.first <= day <= @last_day_of(at)
  }
}

// Whether a ruler reigns on a day, and a later day before which that can't change.
pub fn Reigns.stretch(self, ruler: Int, day: Day) -> (Bool, Int) {
  claim result.1 > day
  claim every later: Day {
    if day <= later < result.1 { @is_reigning(ruler, later) == result.0 }
  }

  own = @rulers[ruler].reigns
  ended = own.partition_point(reign => @last_day_of(reign) < day)
  reign = own.get(ended) else return (false, last_day + 1)
  first = @all[reign].first
  if day < first { (false, first) } else { (true, @last_day_of(reign) + 1) }
}

// The date by the court's count, which may be one that the ruler has had before. Returns none if
// nobody reigns.
fn Reigns.court_date(self, calendar: Calendar, day: Day) -> RegnalDate? {
  reign = @all[try @reign_on(day)]
  ruler = try reign.ruler
  date = calendar.date_of(day)
  RegnalDate { ruler, date: Date { ..date, year: date.year - reign.years_before } }
}

// Returns none if nobody reigns, or if the court's date means an earlier day. That can happen when
// a ruler returns earlier in the year than they fell.
pub fn Reigns.date_of(self, calendar: Calendar, day: Day) -> RegnalDate? {
  regnal = try @court_date(calendar, day)
  is_first_reign = day <= @last_day_of(@rulers[regnal.ruler].reigns[0])
  if is_first_reign or @day_of(calendar, regnal) == day { regnal } else { none }
}

// Returns a reign's date with the calendar's own year, or none if that's too large for an Int.
pub fn Reigns.plain_date(self, reign: Int, date: Date) -> Date? {
  Date { ..date, year: try date.year.checked_add(@all[reign].years_before) }
}

// Returns the first day that has this date by the court's count, or none if no day has.
pub fn Reigns.day_of(self, calendar: Calendar, regnal: RegnalDate) -> Day? {
  own = (try @rulers.get(regnal.ruler)).reigns
  if @day_by(calendar, try own.first(), regnal) is some(day) { return day }

  // A ruler's years never go down, so the reigns that have this one are next to each other.
  var next = own.partition_point(reign => @last_year(calendar, reign) < regnal.date.year)
  while own.get(next) is some(reign) and @first_year(calendar, reign) <= regnal.date.year {
    if @day_by(calendar, reign, regnal) is some(day) { return day }

    // One try does for all the reigns that count their years alike.
    next = own.partition_point(other => @all[other].years_before <= @all[reign].years_before)
  }

  none
}

// Returns the day that has this date, in `reign` or in another whose years are counted alike.
fn Reigns.day_by(self, calendar: Calendar, reign: Int, regnal: RegnalDate) -> Day? {
  day = try calendar.day_of(try @plain_date(reign, regnal.date))
  found = @all[try @reign_on(day)]
  if found.ruler == regnal.ruler and found.years_before == @all[reign].years_before {
    day
  } else {
    none
  }
}

// Every day that's dated in a ruler's years converts back unchanged.
pub proof fn day_converts_back(reigns: Reigns, counter: Calendar, day: Day) {
  claim if reigns.date_of(counter, day) is some(regnal) {
    if reigns.day_of(counter, regnal) returns back { back == day }
  }

  calendar.day_converts_back(counter, day)
}

// A date in a reign is never taken for a day that has another date, or another ruler.
pub proof fn date_converts_back(reigns: Reigns, counter: Calendar, regnal: RegnalDate) {
  claim if reigns.day_of(counter, regnal) is some(day) { reigns.date_of(counter, day) == regnal }

  if reigns.rulers.get(regnal.ruler)?.reigns.first() is some(reign)
      and reigns.plain_date(reign, regnal.date) is some(date) {
    calendar.date_converts_back(counter, date)
  }
}

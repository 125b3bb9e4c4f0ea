// Years that are counted by ruler. A ruler's year 1 lasts from the accession to the end of that
// calendar year.
import ./calendar { Calendar, Date }
import ./days { Day, last_day }

// `ruler` is an index into the rulers, and a reign with none is an interregnum. The calendar's year
// is `years_before` more than the ruler's.
pub data Reign { ruler: Int?, first: Day, years_before: Int }

// `reigns` has the index of each of their reigns.
pub data Ruler { name: Text, reigns: List<Int> = [] }

// Each reign lasts until the next one begins, and the last has no end.
pub type Reigns { pub readonly all: List<Reign>, pub readonly rulers: List<Ruler> }
  claim every i in 0..@all.size {
    every j in i + 1..@all.size { @all[i].first < @all[j].first }
  }

// `ruler` is an index into the rulers, and the year in `date` is theirs.
pub data RegnalDate { ruler: Int, date: Date }

pub fn Reigns.new() -> Reigns { Reigns { all: [], rulers: [] } }

// Returns the new ruler's index.
pub fn Reigns.add_ruler(edit self, take name: Text) -> Int {
  @rulers.push(Ruler { name })
  @rulers.size - 1
}

// Returns false, and adds nothing, unless the reign begins after all the others.
pub fn Reigns.add(edit self, calendar: Calendar, ruler: Int?, first: Day) -> Bool {
  if @all.last() is some(latest) and first <= latest.first { return false }
  if ruler is some(crowned) { @rulers[crowned].reigns.push(@all.size) }
  @all.push(Reign { ruler, first, years_before: calendar.date_of(first).year - 1 })
  true
}

pub fn Reigns.last_day_of(self, reign: Int) -> Int {
  if @all.get(reign + 1) is some(next) { next.first - 1 } else { last_day }
}

// Returns none before the first reign.
fn Reigns.reign_on(self, day: Day) -> Int? {
  claim (result is none) == @all.all(reign => day < reign.first)
  claim if result is some(reign) {
    0 <= reign < @all.size and @all[reign].first <= day <= @last_day_of(reign)
  }

  begun = @all.partition_point(reign => reign.first <= day)
  if begun == 0 { none } else { begun - 1 }
}

pub spec fn Reigns.is_reigning(self, ruler: Int, day: Day) -> Bool {
  any at, reign in @all {
    reign.ruler == ruler and reign.first <= day <= @last_day_of(at)
  }
}

// Whether a ruler reigns on a day, and a later day before which that can't change.
pub fn Reigns.stretch(self, ruler: Int, day: Day) -> (Bool, Int) {
  claim result.1 > day
  claim every later: Day {
    if day <= later < result.1 { @is_reigning(ruler, later) == result.0 }
  }

  own = @rulers[ruler].reigns
  ended = own.partition_point(reign => @last_day_of(reign) < day)
  reign = own.get(ended) else return (false, last_day + 1)
  first = @all[reign].first
  if day < first { (false, first) } else { (true, @last_day_of(reign) + 1) }
}

// Returns none if nobody reigns.
pub fn Reigns.date_of(self, calendar: Calendar, day: Day) -> RegnalDate? {
  reign = @all[try @reign_on(day)]
  ruler = try reign.ruler
  date = calendar.date_of(day)
  RegnalDate { ruler, date: Date { ..date, year: date.year - reign.years_before } }
}

// Returns a reign's date with the calendar's own year, or none if that's too large for an Int.
pub fn Reigns.plain_date(self, reign: Int, date: Date) -> Date? {
  Date { ..date, year: try date.year.checked_add(@all[reign].years_before) }
}

// Returns none if there's no such date, or if that ruler doesn't reign then.
pub fn Reigns.day_of(self, calendar: Calendar, regnal: RegnalDate) -> Day? {
  reign = try (try @rulers.get(regnal.ruler)).reigns.first()
  day = try calendar.day_of(try @plain_date(reign, regnal.date))
  if @all[reign].first <= day <= @last_day_of(reign) { day } else { none }
}

// Every day of a reign converts to the ruler's years and back unchanged.
pub proof fn day_converts_back(reigns: Reigns, counter: Calendar, day: Day) {
  claim if reigns.date_of(counter, day) is some(regnal) {
    if reigns.day_of(counter, regnal) returns back { back == day }
  }

  calendar.day_converts_back(counter, day)
}

// A date in a reign is never taken for a day that has another date, or another ruler.
pub proof fn date_converts_back(reigns: Reigns, counter: Calendar, regnal: RegnalDate) {
  claim if reigns.day_of(counter, regnal) is some(day) { reigns.date_of(counter, day) == regnal }

  if reigns.rulers.get(regnal.ruler)?.reigns.first() is some(reign)
      and reigns.plain_date(reign, regnal.date) is some(date) {
    calendar.date_converts_back(counter, date)
  }
}

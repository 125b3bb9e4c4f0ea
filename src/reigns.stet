// Years that are counted by reign. A reign's year 1 lasts from the accession to the end of that
// calendar year.
import ./calendar { Calendar, Date }
import ./days { Day, last_day }

// A reign with no ruler is an interregnum, whose years are the calendar's own.
pub data Reign { ruler: Text?, first: Day }

// Each reign lasts until the next one begins, and the last has no end.
pub type Reigns { pub readonly all: List<Reign> }
  claim every i in 0..@all.size {
    every j in i + 1..@all.size { @all[i].first < @all[j].first }
  }

// `reign` is an index into the reigns, and the year in `date` counts from the accession.
pub data RegnalDate { reign: Int, date: Date }

pub fn Reigns.new() -> Reigns { Reigns { all: [] } }

// Returns false, and adds nothing, unless the reign begins after all the others.
pub fn Reigns.add(edit self, take reign: Reign) -> Bool {
  if @all.last() is some(latest) and reign.first <= latest.first { return false }
  @all.push(reign)
  true
}

pub fn Reigns.last_day_of(self, reign: Int) -> Int {
  if @all.get(reign + 1) is some(next) { next.first - 1 } else { last_day }
}

fn Reigns.years_before(self, calendar: Calendar, reign: Int) -> Int {
  calendar.date_of(@all[reign].first).year - 1
}

// Returns none before the first reign.
pub fn Reigns.date_of(self, calendar: Calendar, day: Day) -> RegnalDate? {
  claim (result is none) == @all.all(reign => day < reign.first)
  claim if result is some(regnal) {
    0 <= regnal.reign < @all.size and @all[regnal.reign].first <= day <= @last_day_of(regnal.reign)
  }

  begun = @all.partition_point(reign => reign.first <= day)
  if begun == 0 { return none }

  date = calendar.date_of(day)
  year = date.year - @years_before(calendar, begun - 1)
  RegnalDate { reign: begun - 1, date: Date { ..date, year } }
}

// Returns the same date with the calendar's own year, or none if that year is too large for an Int.
pub fn Reigns.plain_date(self, calendar: Calendar, regnal: RegnalDate) -> Date? {
  year = try regnal.date.year.checked_add(@years_before(calendar, regnal.reign))
  Date { ..regnal.date, year }
}

// Returns none if there's no such date, or if it isn't during that reign.
pub fn Reigns.day_of(self, calendar: Calendar, regnal: RegnalDate) -> Day? {
  reign = try @all.get(regnal.reign)
  day = try calendar.day_of(try @plain_date(calendar, regnal))
  if reign.first <= day <= @last_day_of(regnal.reign) { day } else { none }
}

// Every day of a reign converts to that reign's years and back unchanged.
pub proof fn day_converts_back(reigns: Reigns, counter: Calendar, day: Day) {
  claim if reigns.date_of(counter, day) is some(regnal) {
    if reigns.day_of(counter, regnal) returns back { back == day }
  }

  calendar.day_converts_back(counter, day)
}

// A date in a reign is never taken for a day that has another date, or another ruler.
pub proof fn date_converts_back(reigns: Reigns, counter: Calendar, regnal: RegnalDate) {
  claim if reigns.day_of(counter, regnal) is some(day) { reigns.date_of(counter, day) == regnal }

  if 0 <= regnal.reign < reigns.all.size and reigns.plain_date(counter, regnal) is some(date) {
    calendar.date_converts_back(counter, date)
  }
}

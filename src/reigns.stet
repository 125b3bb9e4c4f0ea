// Years that are counted by ruler. A ruler's year 1 lasts from the accession to the end of that
// calendar year. One who returns to the throne picks up at the year of their last day on it.
import ./calendar { Calendar, Date, dates_are_in_order }
import ./days { Day, Stretch, last_day }

// `ruler` is an index into the rulers, and a reign with none is an interregnum. The calendar's year
// is `years_before` more than the ruler's.
pub data Reign { ruler: Int?, first: Day, years_before: Years }

// No calendar comes near this limit, which keeps the arithmetic within 64 bits.
type Years = Int where -(1 << 62) < it < 1 << 62

// `reigns` has the index of each of their reigns.
pub data Ruler { name: Text, reigns: List<Int> = [] }

// Each reign lasts until the next one begins, and the last has no end.
pub type Reigns { pub readonly all: List<Reign>, pub readonly rulers: List<Ruler> }
  claim every i in 0..@all.size {
    every j in i + 1..@all.size { @all[i].first < @all[j].first }
  }
  // Each ruler lists just their own reigns, in order.
  claim every at, ruler in @rulers {
    every reign in ruler.reigns { 0 <= reign < @all.size and @all[reign].ruler == at }
  }
  claim every ruler in @rulers {
    every i in 0..ruler.reigns.size {
      every j in i + 1..ruler.reigns.size { ruler.reigns[i] < ruler.reigns[j] }
    }
  }
  claim every at, reign in @all {
    if reign.ruler is some(ruler) { 0 <= ruler < @rulers.size and @rulers[ruler].reigns.has(at) }
  }

// `ruler` is an index into the rulers, and the year in `date` is theirs.
pub data RegnalDate { ruler: Int, date: Date }

pub table Flaw   | message: Str {
  too_early      | "a reign has to begin after the one above it"
  twice_in_a_row | "a ruler can't reign twice in a row: put another ruler or an interregnum between"
}

pub fn Reigns.new() -> Reigns { Reigns { all: [], rulers: [] } }

// The rule for a ruler's years: the first is 1, and each later reign begins in the year in which
// the one before it ended.
pub spec fn Reigns.counts_years(self, calendar: Calendar) -> Bool {
  every ruler in @rulers {
    every at, reign in ruler.reigns {
      @first_year(calendar, reign)
        == if at == 0 { 1 } else { @last_year(calendar, ruler.reigns[at - 1]) }
    }
  }
}

// Returns the new ruler's index.
pub fn Reigns.add_ruler(edit self, take name: Text) -> Int {
  @rulers.push(Ruler { name })
  @rulers.size - 1
}

// Adds a reign after all the others.
pub fn Reigns.add(edit self, calendar: Calendar, ruler: Int?, first: Day) {
  claim fails
    == ((old @all).last() is some(latest)
      and (first <= latest.first or (ruler is not none and ruler == latest.ruler)))
  claim if succeeds {
    @all.last() is some(added)
      and added.ruler == ruler
      and added.first == first
      and @all == old @all + [added]
  }

  claim if succeeds and (old self).counts_years(calendar) { @counts_years(calendar) }
  claim @rulers.size == (old @rulers).size
    and every at, had in old @rulers { @rulers[at].name == had.name }

  if @all.last() is some(latest) {
    if first <= latest.first { fail Flaw.too_early }
    if ruler is not none and ruler == latest.ruler { fail Flaw.twice_in_a_row }
  }

  var year = 1
  if ruler is some(crowned) {
    if @rulers[crowned].reigns.last() is some(previous) { year = @last_year(calendar, previous) }
    @rulers[crowned].reigns.push(@all.size)
  }

  @all.push(Reign { ruler, first, years_before: calendar.date_of(first).year - year })
}

fn Reigns.last_day_of(self, reign: Int) -> Day {
  require 0 <= reign < @all.size
  claim never panics

  if @all.get(reign + 1) is some(next) { next.first - 1 } else { last_day }
}

fn Reigns.first_year(self, calendar: Calendar, reign: Int) -> Int {
  require 0 <= reign < @all.size
  claim never panics

  calendar.date_of(@all[reign].first).year - @all[reign].years_before
}

fn Reigns.last_year(self, calendar: Calendar, reign: Int) -> Int {
  require 0 <= reign < @all.size
  claim never panics

  calendar.date_of(@last_day_of(reign)).year - @all[reign].years_before
}

// Returns none before the first reign.
fn Reigns.reign_on(self, day: Day) -> Int? {
  claim (result is none) == @all.all(reign => day < reign.first)
  claim if result is some(reign) {
    0 <= reign < @all.size and @all[reign].first <= day <= @last_day_of(reign)
  }

  claim never panics

  begun = @all.partition_point(reign => reign.first <= day)
  if begun == 0 { none } else { begun - 1 }
}

pub spec fn Reigns.is_reigning(self, ruler: Int, day: Day) -> Bool {
  any at, reign in @all {
    reign.ruler == ruler and reign.first <= day <= @last_day_of(at)
  }
}

// Whether a ruler reigns on a day, and a later day before which that can't change.
pub fn Reigns.stretch(self, ruler: Int, day: Day) -> Stretch {
  claim result.until > day
  claim every later: Day {
    if day <= later < result.until { @is_reigning(ruler, later) == result.holds }
  }

  own = @rulers[ruler].reigns
  ended = own.partition_point(reign => @last_day_of(reign) < day)
  reign = own.get(ended) else return Stretch { holds: false, until: last_day + 1 }
  first = @all[reign].first
  if day < first {
    Stretch { holds: false, until: first }
  } else {
    Stretch { holds: true, until: @last_day_of(reign) + 1 }
  }
}

// The date by the court's count, which may be one that the ruler has had before. Returns none if
// nobody reigns.
pub fn Reigns.court_date(self, calendar: Calendar, day: Day) -> RegnalDate? {
  claim every ruler: Int { (result?.ruler == ruler) == @is_reigning(ruler, day) }
  claim never panics

  reign = @all[try @reign_on(day)]
  ruler = try reign.ruler
  date = calendar.date_of(day)
  RegnalDate { ruler, date: Date { ..date, year: date.year - reign.years_before } }
}

// Whether an earlier day has the same date by the court's count. That can happen when a ruler
// returns earlier in the year than they fell.
pub spec fn Reigns.is_repeat(self, calendar: Calendar, day: Day) -> Bool {
  any earlier: Day {
    earlier < day and @court_date(calendar, earlier) == @court_date(calendar, day)
  }
}

// Returns none if nobody reigns, or if the court's date means an earlier day.
pub fn Reigns.date_of(self, calendar: Calendar, day: Day) -> RegnalDate? {
  claim if @counts_years(calendar) {
    result == if @is_repeat(calendar, day) { none } else { @court_date(calendar, day) }
  }

  regnal = try @court_date(calendar, day)
  is_first_reign = day <= @last_day_of(@rulers[regnal.ruler].reigns[0])
  if is_first_reign or @day_of(calendar, regnal) == day { regnal } else { none }
}

// Returns a reign's date with the calendar's own year, or none if that's too large for an Int.
pub fn Reigns.plain_date(self, reign: Int, date: Date) -> Date? {
  Date { ..date, year: try date.year.checked_add(@all[reign].years_before) }
}

// Returns the first day that has this date by the court's count, or none if no day has.
pub fn Reigns.day_of(self, calendar: Calendar, regnal: RegnalDate) -> Day? {
  claim if result is some(day) { @court_date(calendar, day) == regnal }
  claim every day: Day {
    if @counts_years(calendar) and @court_date(calendar, day) == regnal {
      result is some(found) and found <= day
    }
  }

  own = (try @rulers.get(regnal.ruler)).reigns
  year = regnal.date.year

  // The search relies on these: the reigns are in order of year, a day with this date is in one
  // that has its year, and an earlier calendar year has earlier days.
  prove if @counts_years(calendar) {
    every i in 0..own.size {
      every j in i + 1..own.size { @leads_to(calendar, own[i], own[j]) }
    }
  } by {
    prove every i in 0..own.size {
      every j in i + 1..own.size { @leads_to(calendar, own[i], own[j]) }
    } by {
      years_never_go_down(self, calendar, regnal.ruler, i, j)
    }
  }

  prove every day: Day {
    if @court_date(calendar, day) == regnal {
      any reign in own { @has_year(calendar, reign, year, day) }
    }
  } by {
    year_is_in_its_reign(self, calendar, day, regnal)
  }

  prove every a: Day {
    every b: Day {
      calendar.date_of(a).is_before(calendar.date_of(b)) == (a < b)
    }
  } by {
    dates_are_in_order(calendar, a, b)
  }

  // Most rulers reign once, and need no search.
  if own is [only] { return @day_by(calendar, only, regnal) }

  // A ruler's years never go down, so the reigns that have this one are next to each other.
  var next = own.partition_point(reign => @last_year(calendar, reign) < year)
  while own.get(next) is some(reign) and @first_year(calendar, reign) <= year {
    invariant 0 <= next <= own.size
    invariant every day: Day {
      if @counts_years(calendar) and @court_date(calendar, day) == regnal {
        every at in 0..next { not @has_year(calendar, own[at], year, day) }
      }
    }

    if @day_by(calendar, reign, regnal) is some(day) { return day }

    // One try does for all the reigns that count their years alike.
    next = own.partition_point(other => @all[other].years_before <= @all[reign].years_before)
  }

  none
}

// Returns the day that has this date, in `reign` or in another whose years are counted alike.
fn Reigns.day_by(self, counter: Calendar, reign: Int, regnal: RegnalDate) -> Day? {
  proved require 0 <= reign < @all.size and @all[reign].ruler == regnal.ruler
  claim every day: Day {
    (result == day)
      == (@court_date(counter, day) == regnal
        and counter.date_of(day).year == regnal.date.year + @all[reign].years_before)
  }

  date = try @plain_date(reign, regnal.date)
  dated = counter.day_of(date)
  proof calendar.date_converts_back(counter, date)
  prove every day: Day {
    if counter.date_of(day) == date { dated == day }
  } by {
    calendar.day_converts_back(counter, day)
  }

  day = try dated
  if @all[reign].first <= day <= @last_day_of(reign) { return day }

  found = @all[try @reign_on(day)]
  if found.ruler == regnal.ruler and found.years_before == @all[reign].years_before {
    day
  } else {
    none
  }
}

// A reign or an interregnum may be dated in the outgoing ruler's years. This returns the day that
// would have that date if the latest reign went on, or none if no day after its first would.
pub fn Reigns.handover_day(self, calendar: Calendar, regnal: RegnalDate) -> Day? {
  latest = try @all.last()
  day = try calendar.day_of(try @plain_date(@all.size - 1, regnal.date))
  if latest.ruler == regnal.ruler and latest.first < day { day } else { none }
}

// Whether a reign has this year of its ruler's, in the calendar year that `day` is in.
spec fn Reigns.has_year(self, calendar: Calendar, reign: Int, year: Int, day: Day) -> Bool {
  0 <= reign < @all.size
    and @first_year(calendar, reign) <= year <= @last_year(calendar, reign)
    and calendar.date_of(day).year == year + @all[reign].years_before
}

proof fn year_is_in_its_reign(reigns: Reigns, counter: Calendar, day: Day, regnal: RegnalDate) {
  require reigns.court_date(counter, day) == regnal
  claim reigns.rulers.get(regnal.ruler) is some(ruler)
    and any reign in ruler.reigns { reigns.has_year(counter, reign, regnal.date.year, day) }

  if reigns.reign_on(day) is some(reign) {
    dates_are_in_order(counter, day, reigns.all[reign].first)
    dates_are_in_order(counter, reigns.last_day_of(reign), day)
    prove reigns.has_year(counter, reign, regnal.date.year, day)
  }
}

// Neither the ruler's year nor its distance from the calendar's goes down from one reign to the
// other.
spec fn Reigns.leads_to(self, calendar: Calendar, earlier: Int, later: Int) -> Bool {
  0 <= earlier < later < @all.size
    and @first_year(calendar, earlier)
      <= @last_year(calendar, earlier)
      <= @first_year(calendar, later)
      <= @last_year(calendar, later)
    and @all[earlier].years_before <= @all[later].years_before
}

proof fn years_never_go_down(reigns: Reigns, counter: Calendar, ruler: Int, i: Int, j: Int) {
  require reigns.counts_years(counter), 0 <= ruler < reigns.rulers.size
  require 0 <= i < j < reigns.rulers[ruler].reigns.size
  claim reigns.leads_to(counter, reigns.rulers[ruler].reigns[i], reigns.rulers[ruler].reigns[j])
  decreases j

  (previous, reign) = (reigns.rulers[ruler].reigns[j - 1], reigns.rulers[ruler].reigns[j])
  dates_are_in_order(counter, reigns.last_day_of(previous), reigns.all[previous].first)
  dates_are_in_order(counter, reigns.last_day_of(previous), reigns.all[reign].first)
  dates_are_in_order(counter, reigns.last_day_of(reign), reigns.all[reign].first)
  if i < j - 1 { years_never_go_down(reigns, counter, ruler, i, j - 1) }
}

// Every day that's dated in a ruler's years converts back unchanged.
pub proof fn day_converts_back(reigns: Reigns, counter: Calendar, day: Day) {
  claim if reigns.counts_years(counter) and reigns.date_of(counter, day) is some(regnal) {
    if reigns.day_of(counter, regnal) returns back { back == day }
  }
}

// A date in a reign is never taken for a day that has another date, or another ruler.
pub proof fn date_converts_back(reigns: Reigns, counter: Calendar, regnal: RegnalDate) {
  claim if reigns.day_of(counter, regnal) is some(day) { reigns.date_of(counter, day) == regnal }
}

// The simple facts about a day that conditions are made of.
import ./beat { Beat }
import ./calendar { Calendar }
import ./day_set { DaySet }
import ./days { Day, Stretch, last_day }
import ./periods { are_in_step, whole_periods_vanish }
import ./reigns { Reigns }
import ./seasons { Anniversary, anniversary_of }
import ./week { Week }

pub type Fact =
  | since(Int)                              // It's this day or a later one.
  | beat(Beat)                              // The beat is on.
  | reached(Frozen<Calendar>, Anniversary)  // It's this date, or later in the same year.
  | monthday(Frozen<Calendar>, Int)         // It's this day of a month, and not of a festival.
  | weekday(Frozen<Calendar>, Weekday)
  | listed(Frozen<DaySet>)         // It's one of these days.
  | reigning(Frozen<Reigns>, Int)  // This ruler is on the throne.

pub data Weekday { week: Week, index: Int } where 0 <= index < week.names.size

pub spec fn Fact.holds(self, day: Day) -> Bool {
  match self {
    :since(first) => day >= first
    :beat(beat) => beat.is_on(day)
    :reached(calendar, mark) => {
      date = calendar.date_of(day)
      date.month > mark.month or (date.month == mark.month and date.day >= mark.day)
    }
    :monthday(calendar, number) =>
      not calendar.is_outside_week(day) and calendar.date_of(day).day == number
    :weekday(calendar, wanted) =>
      not calendar.is_outside_week(day) and wanted.week.position(calendar, day) == wanted.index
    :listed(listed) => listed.has(day)
    :reigning(reigns, ruler) => reigns.is_reigning(ruler, day)
  }
}

pub fn Fact.stretch(self, day: Day) -> Stretch {
  claim result.until > day and result.holds == @holds(day)
  claim every later: Day {
    if day <= later < result.until { @holds(later) == result.holds }
  }

  match self {
    :since(first) => Stretch {
      holds: day >= first,
      until: if day < first { first } else { last_day + 1 },
    }
    :beat(beat) => Stretch { holds: beat.is_on(day), until: beat.steady_until(day) }
    :reached(calendar, mark) => {
      today = anniversary_of(calendar.date_of(day))
      var until = calendar.month_end(day)
      if today.month == mark.month and today.day < mark.day {
        until = min(until, day + mark.day - today.day)
      }

      Stretch { holds: today >= mark, until }
    }
    :monthday(calendar, number) => {
      is_ahead = not calendar.is_outside_week(day) and calendar.date_of(day).day <= number
      one_day(calendar, day, if is_ahead { number - calendar.date_of(day).day } else { none })
    }
    :weekday(calendar, wanted) => one_day(calendar, day, days_until(calendar, wanted, day))
    :listed(listed) => listed.stretch(day)
    :reigning(reigns, ruler) => reigns.stretch(ruler, day)
  }
}

// The stretch for a fact that holds in `wait` days, unless the month ends first.
fn one_day(calendar: Calendar, day: Day, wait: Int?) -> Stretch {
  match wait {
    some(0) => Stretch { holds: true, until: day + 1 }
    some(days) => Stretch { holds: false, until: min(day + days, calendar.month_end(day)) }
    none => Stretch { holds: false, until: calendar.month_end(day) }
  }
}

// How many days the weekday is away if no festival comes first, or none during a festival.
fn days_until(calendar: Calendar, wanted: Weekday, day: Day) -> Int? {
  today = try wanted.week.weekday(calendar, day)
  if wanted.index >= today {
    wanted.index - today
  } else {
    wanted.index + wanted.week.names.size - today
  }
}

// A number of days after which the fact repeats. Returns none if it doesn't, or not within an Int.
pub fn Fact.period(self) -> Int? {
  claim if result is some(period) { period > 0 }

  match self {
    :since(_) | :listed(_) | :reigning(_, _) => none
    :beat(beat) => beat.repeats_after()
    :reached(calendar, _) | :monthday(calendar, _) => calendar.period()
    :weekday(calendar, wanted) => {
      size = wanted.week.names.size
      calendar.period().checked_mul(size / size.gcd(calendar.week_days_per_period()))
    }
  }
}

pub proof fn fact_repeats(fact: Fact, period: Int, a: Day, b: Day) {
  require fact.period() == period, are_in_step(a, b, period)
  claim fact.holds(a) == fact.holds(b)

  match fact {
    :since(_) | :listed(_) | :reigning(_, _) => {}
    :beat(steady) => beat.beat_repeats(steady, a, b)
    :reached(counter, _) | :monthday(counter, _) =>
      calendar.dates_repeat(counter, a, b, (b - a) / period)
    :weekday(counter, wanted) => {
      size = wanted.week.names.size
      week_days = counter.week_days_per_period()
      common = size.gcd(week_days)
      times = (b - a) / period * (size / common)
      calendar.dates_repeat(counter, a, b, times)
      weeks = (b - a) / period * (week_days / common)
      prove times * week_days == weeks * size
      whole_periods_vanish(counter.week_count(a) + wanted.week.first, weeks, size)
    }
  }
}

// Moons and their phases.
import ./beat { Beat }
import ./days { Day }

// The days from one full moon to the next. With under 4, two quarters could fall on one day.
pub type Period = Decimal(6)

pub const shortest_period: Period = 4
pub const longest_period: Period = 1_000_000

// With this many ticks in a day, a quarter of a period is one tick for each millionth of a day.
const ticks_per_day = 4_000_000

// A quarter's own phase lasts for the one day on which its exact moment falls, and the next phase
// fills the days until the next quarter.
pub table Phase   | label: Str        | quarter: Int | is_one_day: Bool {
  new             | "new"             | 0            | true
  waxing_crescent | "waxing crescent" | 0            | false
  first_quarter   | "first quarter"   | 1            | true
  waxing_gibbous  | "waxing gibbous"  | 1            | false
  full            | "full"            | 2            | true
  waning_gibbous  | "waning gibbous"  | 2            | false
  last_quarter    | "last quarter"    | 3            | true
  waning_crescent | "waning crescent" | 3            | false
}

// The moon is exactly at the start of `known_phase`'s quarter at noon on `known_day`.
pub data Moon { name: Text, period: Period, known_phase: Phase, known_day: Day }
  where shortest_period <= period <= longest_period

// The beat's hand counts the ticks from the start of the phase to the last tick of a day.
pub fn Moon.beat(self, phase: Phase) -> Beat {
  quarter = @period.units
  noon = @known_day * ticks_per_day + ticks_per_day / 2
  moment = noon + (phase.quarter - @known_phase.quarter) * quarter
  start = if phase.is_one_day { moment } else { moment + ticks_per_day }
  Beat {
    per_day: ticks_per_day,
    period: 4 * quarter,
    shift: (ticks_per_day - 1 - start).floor_mod(4 * quarter),
    width: if phase.is_one_day { ticks_per_day } else { quarter - ticks_per_day },
  }
}

pub fn Moon.phase_on(self, day: Day) -> Phase {
  Phase.all.first_where(phase => @beat(phase).is_on(day)) else panic("the phases fill a period")
}

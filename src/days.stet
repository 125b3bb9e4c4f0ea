// The count of days that all the calendars, moons and turns share.

// About 2.7 million Earth years either way. The limit keeps all the arithmetic within 64 bits.
pub const last_day = 1_000_000_000

pub type Day = Int where -last_day <= it <= last_day

// Whether something holds on a day, and a later day before which that can't change.
pub data Stretch { holds: Bool, until: Int }

// Whether two days are a whole number of periods apart.
pub spec fn are_in_step(a: Int, b: Int, period: Int) -> Bool {
  period > 0 and (b - a) % period == 0
}

pub proof fn whole_periods_vanish(number: Int, count: Int, period: Int) {
  require period > 0
  claim (number + count * period).floor_mod(period) == number.floor_mod(period)
  claim (number + count * period).floor_div(period) == number.floor_div(period) + count
}

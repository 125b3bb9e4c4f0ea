// Something that comes round at a steady rate, such as a fair or one phase of a moon.
import ./days { Day }
import ./periods { are_in_step, whole_periods_vanish }

// Time is measured in ticks, so that a period needn't be a whole number of days.
pub type Ticks = Int where 0 <= it <= 4_000_000_000_000
pub type TicksPerDay = Int where 1 <= it <= 4_000_000

// A hand goes round a dial of `period` ticks, and is at `shift` on day 0. The beat is on while the
// hand is in the dial's first `width` ticks.
pub data Beat { per_day: TicksPerDay, period: Ticks, shift: Ticks, width: Ticks } where period > 0

fn Beat.hand(self, day: Day) -> Int { (day * @per_day + @shift).floor_mod(@period) }

pub fn Beat.is_on(self, day: Day) -> Bool { @hand(day) < @width }

// Returns a later day, before which the beat stays as it is on `day`.
pub fn Beat.steady_until(self, day: Day) -> Int {
  claim result > day
  claim every later: Day {
    if day <= later < result { @is_on(later) == @is_on(day) }
  }

  edge = if @is_on(day) { min(@width, @period) } else { @period }
  day + (edge - @hand(day)).ceil_div(@per_day)
}

// The number of whole days after which the beat repeats exactly.
pub fn Beat.repeats_after(self) -> Int {
  claim result > 0 and result * @per_day % @period == 0

  @period / @period.gcd(@per_day)
}

pub proof fn beat_repeats(beat: Beat, a: Day, b: Day) {
  require are_in_step(a, b, beat.repeats_after())
  claim beat.is_on(a) == beat.is_on(b)

  turns = (b - a) / beat.repeats_after() * (beat.repeats_after() * beat.per_day / beat.period)
  prove b * beat.per_day == a * beat.per_day + turns * beat.period
  whole_periods_vanish(a * beat.per_day + beat.shift, turns, beat.period)
}

pub type Days = Int where 1 <= it <= 1_000_000

// A beat that's on for `length` days from `first`, and again every `period` days, before and after.
pub fn every_so_often(period: Days, length: Days, first: Day) -> Beat {
  Beat { per_day: 1, period, shift: (-first).floor_mod(period), width: length }
}

test "a fair comes round before and after its first day" {
  fair = every_so_often(5, 2, first: 3)
  expect List.filled_by(14, at => at - 3).filter(day => fair.is_on(day)) == [-2, -1, 3, 4, 8, 9]
  expect fair.steady_until(0) == 3 and fair.steady_until(3) == 5
  expect fair.repeats_after() == 5
}

// Arithmetic on the periods of things that repeat, whether those are in days or in years.

// The time after which two cycles repeat together, or none if that's too large for an Int.
pub fn common_period(a: Int, b: Int) -> Int? {
  require a > 0, b > 0
  claim if result is some(period) { period > 0 and period % a == 0 and period % b == 0 }

  (a / a.gcd(b)).checked_mul(b)
}

// Whether two days are a whole number of periods apart.
pub spec fn are_in_step(a: Int, b: Int, period: Int) -> Bool {
  period > 0 and (b - a) % period == 0
}

pub proof fn whole_periods_vanish(number: Int, count: Int, period: Int) {
  require period > 0
  claim (number + count * period).floor_mod(period) == number.floor_mod(period)
  claim (number + count * period).floor_div(period) == number.floor_div(period) + count
}

type Hundredths = Int where 400 <= it <= 4000

test "phases match a walk from quarter to quarter" (hundredths: Hundredths, is_new: Bool) {
  known_phase = if is_new { Phase.new } else { Phase.full }
  moon = Moon { name: "M", period: Period.units(hundredths * 10_000), known_phase, known_day: 7 }

  // The moments are in 400ths of a day, from two periods before noon on day 7.
  var moment = 7 * 400 + 200 - 8 * hundredths, at = Int(known_phase)
  for _ in 0..20 {
    day = moment.floor_div(400)
    moment += hundredths
    for later in day..moment.floor_div(400) {
      expected = Phase.all[if later == day { at } else { at + 1 }]
      expect Phase.all.filter(phase => moon.beat(phase).is_on(later)) == [expected]
      expect moon.phase_on(later) == expected
    }

    at = (at + 2) % 8
  }
}

test "a fractional period doesn't drift" {
  moon = Moon { name: "Luna", period: 29.530588, known_phase: :full, known_day: 0 }
  expect moon.phase_on(each(30, 59, 29_530_588, -295_305_880)) == :full
  expect moon.phase_on(29) == :waxing_gibbous
}

test "a moon has one phase on any day" (moon: Moon, day: Day) {
  expect Phase.all.count(phase => moon.beat(phase).is_on(day)) == 1
}

test "phases repeat once a whole number of periods fills a whole number of days" {
  moon = Moon { name: "M", period: 11.25, known_phase: :full, known_day: 0 }
  expect moon.beat(each(Phase.all)).repeats_after() == 45
}

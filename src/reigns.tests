import ./samples

// Ann reigns from 1 February of year 1, and Bo from 1 March of year 3.
fn two_reigns() -> Reigns {
  var reigns = Reigns()
  for (name, first) in [("Ann", 31), ("Bo", 789)] {
    ruler = reigns.add_ruler(name)
    reigns.add(samples.gregorian(), ruler, first)
  }

  reigns
}

fn regnal(ruler: Int, year: Int, month: Int, day: Int) -> RegnalDate {
  RegnalDate { ruler, date: Date { year, month, day } }
}

test "a reign's year 1 ends with the calendar's year" {
  reigns = two_reigns()
  earth = samples.gregorian()
  expect reigns.date_of(earth, 30) is none
  expect reigns.date_of(earth, 31) == regnal(0, 1, 1, 1)
  expect reigns.date_of(earth, 365) == regnal(0, 2, 0, 1)
  expect reigns.date_of(earth, 788) == regnal(0, 3, 1, 28)
  expect reigns.date_of(earth, 789) == regnal(1, 1, 2, 1)
  expect reigns.date_of(earth, 1095) == regnal(1, 2, 0, 1)
}

test "a date outside its reign has no day" {
  date = each(
    regnal(0, 1, 0, 31),
    regnal(0, 3, 2, 1),
    regnal(1, 1, 1, 28),
    regnal(1, Int.max_value(), 0, 1),
    regnal(2, 1, 0, 1),
  )
  expect two_reigns().day_of(samples.gregorian(), date) is none
}

// Ann's first reign is 20 February to 10 March of a common year, and her others are in leap years.
test "a ruler who returns early in the year loses only the dates that they've really had" {
  earth = samples.gregorian()
  var reigns = Reigns()
  ann = reigns.add_ruler("Ann")
  for (year, month, day, is_hers) in [
    (1, 1, 20, true),
    (1, 2, 11, false),
    (4, 0, 5, true),
    (4, 0, 7, false),
    (8, 1, 19, true),
  ] {
    first = earth.day_of(Date { year, month, day }) else panic("the date exists")
    reigns.add(earth, if is_hers { ann } else { none }, first)
  }

  (year, month, day, own_year) = each(
    (4, 0, 5, some(1)),
    (8, 1, 19, some(1)),
    (8, 1, 20, none),
    (8, 1, 28, none),
    (8, 1, 29, some(1)),
    (8, 2, 10, none),
    (8, 2, 11, some(1)),
    (9, 1, 20, some(2)),
  )
  found = earth.day_of(Date { year, month, day }) else panic("the date exists")
  expect reigns.date_of(earth, found) == own_year.map(own => regnal(ann, own, month, day))
  if own_year is some(own) {
    expect reigns.day_of(earth, regnal(ann, own, month, day)) == found
  }
}

test "a reign has to begin after the one before it" {
  var reigns = two_reigns()
  ruler = reigns.add_ruler("Cy")
  expect reigns.add(samples.gregorian(), ruler, each(0, 789)) fails :too_early
}

test "the search leaps to a ruler's accession, and then to the end of their reign" {
  reigns = two_reigns()
  expect reigns.stretch(0, -last_day) == Stretch { holds: false, until: 31 }
  expect reigns.stretch(0, each(31, 788)) == Stretch { holds: true, until: 789 }
  expect reigns.stretch(0, 789) == Stretch { holds: false, until: last_day + 1 }
  expect reigns.stretch(1, each(0, 788)) == Stretch { holds: false, until: 789 }
  expect reigns.stretch(1, each(789, last_day)) == Stretch { holds: true, until: last_day + 1 }
}

// Seasons, and other parts of the year that come round again.
import ./calendar { Date }

// A date with no year. In a year that lacks it, it marks the place between the dates around it.
pub data Anniversary { month: Int, day: Int }

Anniversary is Ordered

pub fn anniversary_of(date: Date) -> Anniversary {
  Anniversary { month: date.month, day: date.day }
}

// A season lasts until another begins, so the year's last one runs on into the next year.
pub data Season { name: Text, first: Anniversary }

// Returns none if there are no seasons.
pub fn season_at(seasons: [Season], date: Date) -> Season? {
  begun = seasons.filter(season => season.first <= anniversary_of(date))
  (if begun.is_empty() { seasons } else { begun[..] }).max_by(season => season.first)
}

// Where the season that begins at `first` ends, which is earlier in the year for the last season.
pub fn next_start(seasons: [Season], first: Anniversary) -> Anniversary {
  require seasons.size > 0

  starts = seasons.map(season => season.first).sorted()
  starts.first_where(start => start > first) else starts[0]
}

test "the last season runs on into the next year" {
  seasons: List<Season> = [
    Season { name: "Winter", first: Anniversary { month: 10, day: 15 } },
    Season { name: "Summer", first: Anniversary { month: 3, day: 1 } },
  ]
  (month, day, name) =
    each((0, 1, "Winter"), (3, 1, "Summer"), (10, 14, "Summer"), (10, 15, "Winter"))
  expect season_at(seasons, Date { year: 1, month, day })?.name == name
  expect season_at([], Date { year: 1, month, day }) is none
}

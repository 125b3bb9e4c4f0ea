import ./beat
import ./day_set { DaySet }

type Near = Int where 0 <= it <= 24

test "each search matches a look at every day, whatever came before it" (
  matches: [Bool; 24],
  ranges: List<(Near, Near, Bool)>,
) {
  var marked = DaySet(0)
  for day, is_match in matches {
    if is_match { marked.add(day) }
  }

  when = Condition.fact(:listed(Frozen.of(marked)))
  var nearest = Nearest(when)
  for (first, end, is_forward) in ranges {
    days = List.filled_by(24, day => day).filter(day => first <= day < end and matches[day])
    if is_forward {
      expect nearest.earliest(first, end) == days.first()
    } else {
      expect nearest.latest(first, end) == days.last()
    }
  }
}

// This runs out of time if each search starts afresh.
test "days that were ruled out aren't searched again" {
  even = Condition.fact(:beat(beat.every_so_often(2, 1, first: 0)))
  never_met = Condition.all([even, :opposite(even)])
  var nearest = Nearest(never_met)
  for day in 0..50_000 { expect nearest.earliest(day, day + 50_000) is none }

  once = Condition.any([never_met, :opposite(:fact(:since(1)))])
  nearest = Nearest(once)
  for day in 1..50_000 { expect nearest.latest(0, day) == 0 }
  for day in 1..50_000 { expect nearest.latest(day, day + 50_000) is none }
}

import ./day_set { DaySet }
import ./turns { Count }

type Short = Int where 1 <= it <= 4
type Lengths = List<Short> where 1 <= it.size <= 8

// A condition that holds on just these days.
fn on_days(days: [Int]) -> Condition {
  :any(days.map(day => Condition.all([:fact(:since(day)), :opposite(:fact(:since(day + 1)))])))
}

fn listed(event: Condition, turns: Turns) -> List<(Int, Int, Int)> {
  var all = List<(Int, Int, Int)>()
  for turn in 1..=turns.count() {
    for found in occurrences(event, turns, turn) { all.push((turn, found.first, found.last)) }
  }

  all
}

test "an occurrence belongs to the turn in which it begins" {
  turns = Turns.repeating(0, 3, [3])
  expect listed(on_days([2, 3, 6]), turns) == [(1, 2, 3), (3, 6, 6)]
  expect listed(on_days([-1, 0, 8, 9]), turns) == [(1, 0, 0), (3, 8, 8)]
  expect listed(on_days([-1, 9]), turns) == []
  expect listed(:all([]), turns) == [(1, 0, 8)]
}

test "matches a walk through the campaign's days" (lengths: Lengths, matches: [Bool; 34]) {
  var days = List<Int>(), expected = List<(Int, Int, Int)>(), day = 0
  for at, is_match in matches {
    if is_match { days.push(at - 1) }
  }

  for at, length in lengths {
    for _ in 0..length {
      if days.has(day) and day > 0 and days.has(day - 1) {
        expected[expected.size - 1].2 = day
      } else if days.has(day) {
        expected.push((at + 1, day, day))
      }

      day += 1
    }
  }

  turns = Turns.repeating(0, lengths.size, lengths.map(length => Count(length)))
  expect listed(on_days(days), turns) == expected

  var marked = DaySet(-1)
  for each_day in days { marked.add(each_day) }
  expect listed(:fact(:listed(Frozen.of(marked))), turns) == expected
}

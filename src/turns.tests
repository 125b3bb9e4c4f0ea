import ./beat

fn spans(turns: Turns) -> List<(Int, Int)> {
  List.filled_by(
    turns.count(),
    at => (Int(turns.first_day_of(at + 1)), Int(turns.last_day_of(at + 1))),
  )
}

test "the lengths of turns repeat" {
  turns = Turns.repeating(-2, 3, [3, 1])
  expect spans(turns) == [(-2, 0), (1, 1), (2, 4)]
  expect [-3, -2, 0, 1, 2, 4, 5].map(day => turns.turn_of(day)) == [none, 1, 1, 2, 3, 3, none]
}

test "turns can follow a cycle, after a first turn that may be short" {
  fair = Condition.fact(:beat(beat.every_so_often(5, 1, first: 0)))
  expect spans(Turns.starting_when(0, 2, fair)) == [(0, 4), (5, 9)]
  expect spans(Turns.starting_when(4, 2, fair)) == [(4, 4), (5, 9)]
}

test "a turn that never ends, or ends too late, is refused" {
  expect Turns.starting_when(0, 1, :opposite(:fact(:since(0)))) fails Endless { turn: 1 }
  expect Turns.repeating(0, 3, [max_campaign_days / 2]) fails Endless { turn: 3 }
  expect Turns.repeating(last_day - 3, 2, [2]) fails Endless { turn: 2 }
}

// It holds on just the days that `matches` marks, from day 0, and after those if `is_held_forever`.
fn marked(matches: [Bool], is_held_forever: Bool) -> Condition {
  var parts = List<Condition>()
  for day, is_match in matches {
    if is_match {
      parts.push(:all([:fact(:since(day)), :opposite(:fact(:since(day + 1)))]))
    }
  }

  if is_held_forever { parts.push(:fact(:since(matches.size))) }
  :any(parts)
}

test "there's a turn for each run that begins after the first day, and no more" (
  matches: List<Bool>,
  is_held_forever: Bool,
) {
  condition = marked(matches, is_held_forever)
  var expected = List<(Int, Int)>(), day = 0
  for run in (matches + [is_held_forever]).chunks_by(is_match => is_match) {
    if run[0] and day > 0 { expected.push(((expected.last()?.1 else -1) + 1, day - 1)) }
    day += run.size
  }

  for count in 1..=expected.size {
    expect spans(Turns.starting_when(0, count, condition)) == expected[..count]
  }

  turn = expected.size + 1
  expect Turns.starting_when(0, turn, condition) fails Endless { turn }
}

import ./beat

fn spans(turns: Turns) -> List<(Int, Int)> {
  List.filled_by(
    turns.count(),
    at => (Int(turns.first_day_of(at + 1)), Int(turns.last_day_of(at + 1))),
  )
}

test "the lengths of turns repeat" {
  turns = Turns.repeating(-2, 3, [3, 1])
  expect spans(turns) == [(-2, 0), (1, 1), (2, 4)]
  expect [-3, -2, 0, 1, 2, 4, 5].map(day => turns.turn_of(day)) == [none, 1, 1, 2, 3, 3, none]
}

test "turns can follow a cycle, after a first turn that may be short" {
  fair = Condition.fact(:beat(beat.every_so_often(5, 1, first: 0)))
  expect spans(Turns.starting_when(0, 2, fair)) == [(0, 4), (5, 9)]
  expect spans(Turns.starting_when(4, 2, fair)) == [(4, 4), (5, 9)]
}

test "a turn that never ends, or ends too late, is refused" {
  expect Turns.starting_when(0, 1, :opposite(:fact(:since(0)))) fails Endless { turn: 1 }
  expect Turns.repeating(0, 3, [max_campaign_days / 2]) fails Endless { turn: 3 }
  expect Turns.repeating(last_day - 3, 2, [2]) fails Endless { turn: 2 }
}

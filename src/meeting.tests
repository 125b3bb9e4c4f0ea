import ./arguments { event_or_condition }
import ./world_reader { read_world }

test "a match on the last day of the common period is found" {
  world = read_world("cycle Fifth every 5 days from day 0\ncycle Seventh every 7 days from day 0")

  // The cycles repeat every 35 days, which are days 36 to 70.
  expect first_meeting(event_or_condition(world, "Fifth and Seventh").clauses, 36, 999) == 70
}

// How the occurrences of one event, the leader, pick the days of another.
import ./condition { Condition }
import ./day_set { DaySet }
import ./days { Day }
import ./nearest { Nearest }
import ./schedule { Occurrence, Walk, is_whole }
import ./turns { Count, Turns, max_campaign_days }

// Each case's name is its keyword in the file.
pub type Direction = follows | foretells

pub type Unit = days | turns

// How far a picked day may be from its occurrence. Both ends are allowed.
pub data Gap { least: Count, most: Count, unit: Unit } where least <= most

// No two days of a campaign are further apart than this.
pub const any_gap = Gap { least: 1, most: max_campaign_days, unit: :days }

pub data Link { direction: Direction, gap: Gap }

// Whether a day is in the campaign, and is within the gap of an occurrence.
spec fn Link.reaches(self, found: Occurrence, turns: Turns, day: Day) -> Bool {
  (earlier, later) = if @direction == :follows { (found.last, day) } else { (day, found.first) }
  earlier_turn = turns.turn_of(earlier) else return false
  later_turn = turns.turn_of(later) else return false
  distance = if @gap.unit == :days { later - earlier } else { later_turn - earlier_turn }
  @gap.least <= distance <= @gap.most
}

// An occurrence picks the nearest day that it reaches and that meets the condition.
spec fn Link.picks(self, found: Occurrence, when: Condition, turns: Turns, day: Day) -> Bool {
  @reaches(found, turns, day) and when.holds(day) and every other: Day {
    if @reaches(found, turns, other) and when.holds(other) {
      if @direction == :follows { day <= other } else { other <= day }
    }
  }
}

pub spec fn Link.is_picked(
  self,
  leader: Condition,
  when: Condition,
  turns: Turns,
  day: Day,
) -> Bool {
  any found: Occurrence {
    is_whole(leader, turns, found) and @picks(found, when, turns, day)
  }
}

// The first day of the campaign that's within the gap, and the day after the last. They're the
// same if there's none.
fn Link.window(self, found: Occurrence, turns: Turns) -> (Day, Day) {
  proved require turns.first_day() <= found.first <= found.last <= turns.last_day()
  claim every day: Day { @reaches(found, turns, day) == (result.0 <= day < result.1) }

  (from, low, high) = match @direction {
    :follows => (found.last, Int(@gap.least), Int(@gap.most))
    :foretells => (found.first, -@gap.most, -@gap.least)
  }

  match @gap.unit {
    :days => (turns.cut_off(from + low), turns.cut_off(from + high + 1))
    :turns => {
      turn = turns.turn_of(from) else panic("an occurrence is in the campaign")
      (turns.boundary(turn + low), turns.boundary(turn + high + 1))
    }
  }
}

// The days that the leader's occurrences pick.
pub fn Link.picked_days(self, leader: Condition, when: Condition, turns: Turns) -> DaySet {
  claim every day: Day { result.has(day) == @is_picked(leader, when, turns, day) }

  var picked = DaySet(turns.first_day()), walk = Walk(leader, turns), nearest = Nearest(when)
  while walk.next() is some(found) {
    // No day is there without its cause, and no pick of an earlier occurrence is missing.
    invariant every day: Day {
      if picked.has(day) { @is_picked(leader, when, turns, day) }
    }

    invariant every done: Occurrence {
      every day: Day {
        if is_whole(leader, turns, done)
            and done.first < walk.from
            and @picks(done, when, turns, day) {
          picked.has(day)
        }
      }
    }

    (first, end) = @window(found, turns)
    pick = match @direction {
      :follows => nearest.earliest(first, end)
      :foretells => nearest.latest(first, end)
    }

    prove every day: Day { @picks(found, when, turns, day) == (pick == day) }

    if pick is some(day) { picked.add(day) }
  }

  picked
}

// How the occurrences of one event, the leader, pick the days of another.
import ./condition { Condition }
import ./day_set { DaySet }
import ./days { Day }
import ./nearest { Nearest }
import ./schedule { Occurrence, Walk }
import ./turns { Count, Turns, max_campaign_days }

// Each case's name is its keyword in the file.
pub type Direction = follows | foretells

pub type Unit = days | turns

// How far a picked day may be from its occurrence. Both ends are allowed.
pub data Gap { least: Count, most: Count, unit: Unit } where least <= most

// No two days of a campaign are further apart than this.
pub const any_gap = Gap { least: 1, most: max_campaign_days, unit: :days }

pub data Link { direction: Direction, gap: Gap }

// The first day of the campaign that's within the gap, and the day after the last. They're the
// same if there's none.
fn Link.window(self, found: Occurrence, turns: Turns) -> (Day, Day) {
  (from, low, high) = match @direction {
    :follows => (found.last, Int(@gap.least), Int(@gap.most))
    :foretells => (found.first, -@gap.most, -@gap.least)
  }

  match @gap.unit {
    :days => (turns.cut_off(from + low), turns.cut_off(from + high + 1))
    :turns => {
      turn = turns.turn_of(from) else panic("an occurrence is in the campaign")
      (turns.boundary(turn + low), turns.boundary(turn + high + 1))
    }
  }
}

// The days that the leader's occurrences pick.
pub fn Link.picked_days(self, leader: Condition, when: Condition, turns: Turns) -> DaySet {
  var picked = DaySet(turns.first_day()), walk = Walk(leader, turns), nearest = Nearest(when)
  while walk.next() is some(found) {
    (first, end) = @window(found, turns)
    pick = match @direction {
      :follows => nearest.earliest(first, end)
      :foretells => nearest.latest(first, end)
    }

    if pick is some(day) { picked.add(day) }
  }

  picked
}

// How the occurrences of one event, the leader, pick the days of another.
import ./condition { Condition }
import ./days { Day }
import ./nearest { Nearest }
import ./runs { Runs }
import ./turns { Turns }

// Each case's name is its keyword in the file.
pub type Direction = follows | foretells

pub data Link { direction: Direction }

// The days that the leader's occurrences pick.
pub fn Link.picked_days(self, leader: Runs, when: Condition, turns: Turns) -> Runs {
  var picked = Runs(), nearest = Nearest(when)
  for found in leader.all {
    pick = match @direction {
      :follows => nearest.earliest(found.last + 1, turns.last_day() + 1)
      :foretells => nearest.latest(turns.first_day(), found.first)
    }

    if pick is some(day) { picked.add(day, day) }
  }

  picked
}

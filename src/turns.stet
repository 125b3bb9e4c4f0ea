// Divides a campaign's days into turns, which count from 1.
import ./condition { Condition }
import ./days { Day, last_day }

// The start of every turn is kept in memory.
pub const max_campaign_days = 10_000_000

pub type Count = Int where 1 <= it <= max_campaign_days

// `starts` has each turn's first day, and then the day after the campaign.
pub type Turns { starts: List<Day> }
  claim @starts.size >= 2
  claim every i in 0..@starts.size {
    every j in i + 1..@starts.size { @starts[i] < @starts[j] }
  }

// The turn that would end too late, or never.
pub data Endless { turn: Int }

// Turns whose lengths go round and round `lengths`.
pub fn Turns.repeating(first: Day, count: Count, lengths: [Count]) -> Turns {
  require lengths.size > 0

  Turns.made(first, count, (turn, start) => Day.of(start + lengths[(turn - 1) % lengths.size]))
}

// After the first, a turn starts with each run of days that meet the condition.
pub fn Turns.starting_when(first: Day, count: Count, condition: Condition) -> Turns {
  claim if succeeds { result.first_day() == first and result.count() == count }

  // Each later turn begins with a run, as does the day after the campaign. No run is passed over.
  claim if succeeds {
    every day: Day {
      if first < day <= result.last_day() + 1 {
        result.starts.has(day) == condition.begins_run(day)
      }
    }
  }

  Turns.made(first, count, (_, start) => condition.next_run(start, latest_end(first)))
}

fn latest_end(first: Day) -> Day { min(first + max_campaign_days, last_day) }

// `end_of` is given a turn and its first day, and returns the next turn's first day.
fn Turns.made(first: Day, count: Count, end_of: fn(Int, Day) -> Day?) -> Turns {
  var starts: List<Day> = [first]
  for turn in 1..count + 1 {
    end = end_of(turn, starts[turn - 1]) else fail Endless { turn }
    if end > latest_end(first) { fail Endless { turn } }
    if end <= starts[turn - 1] { panic("a turn has at least one day") }
    starts.push(end)
  }

  Turns { starts }
}

pub fn Turns.count(self) -> Int { @starts.size - 1 }

pub fn Turns.first_day(self) -> Day { @starts[0] }

pub fn Turns.last_day(self) -> Day { @starts[@count()] - 1 }

pub fn Turns.first_day_of(self, turn: Int) -> Day {
  require 1 <= turn <= @count()

  @starts[turn - 1]
}

pub fn Turns.last_day_of(self, turn: Int) -> Day {
  require 1 <= turn <= @count()

  @starts[turn] - 1
}

// Cuts off one end of a range of days at the campaign's first day, or at the day after its last.
pub fn Turns.cut_off(self, day: Int) -> Day { day.clamp(@first_day(), @last_day() + 1) }

// The day on which a turn begins, cut off in the same way if the campaign has no such turn.
pub fn Turns.boundary(self, turn: Int) -> Day { @starts[turn.clamp(1, @count() + 1) - 1] }

pub spec fn Turns.has(self, turn: Int, day: Int) -> Bool {
  1 <= turn < @starts.size and @starts[turn - 1] <= day < @starts[turn]
}

// Returns none for a day outside the campaign.
pub fn Turns.turn_of(self, day: Day) -> Int? {
  // Each day of the campaign is in exactly one turn.
  claim (result is not none) == (@first_day() <= day <= @last_day())
  claim every turn: Int { @has(turn, day) == (result == turn) }

  begun = @starts.partition_point(start => start <= day)
  if 1 <= begun <= @count() { begun } else { none }
}

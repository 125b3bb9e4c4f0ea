// A set of days that has been worked out in advance. It has a bit for each day, so it takes little
// over a megabyte in the longest campaign, however often its event occurs.
import ./days { Day, Stretch, last_day }

// It can hold no day before `origin`, which has the lowest bit of the first word.
pub type DaySet { pub readonly origin: Day, words: List<u64> = [] }

pub spec fn DaySet.has(self, day: Int) -> Bool {
  at = day - @origin
  at >= 0 and at / 64 < @words.size and has_bit(@words[at / 64], at % 64)
}

pub fn DaySet.new(origin: Day) -> DaySet {
  claim result.origin == origin and every day: Day { not result.has(day) }

  DaySet { origin }
}

pub fn DaySet.add(edit self, day: Day) {
  require day >= @origin
  claim @origin == old @origin
  claim every other: Day { @has(other) == (other == day or (old self).has(other)) }

  at = day - @origin
  @words.grow_to(at / 64 + 1, 0)
  @words[at / 64] |= u64(1) << (at % 64)
}

// This reads only one word, so a search within a turn never pays for the empty days beyond it.
pub fn DaySet.stretch(self, day: Day) -> Stretch {
  claim result.until > day
  claim every later: Day {
    if day <= later < result.until { @has(later) == result.holds }
  }

  at = day - @origin
  if at < 0 { return Stretch { holds: false, until: @origin } }

  word = @words.get(at / 64) else return Stretch { holds: false, until: last_day + 1 }
  (is_set, length) = same_bits(word, at % 64)
  Stretch { holds: is_set, until: day + length }
}

// Whether a bit is set, and how many in a row are the same, from that one up.
fn same_bits(word: u64, bit: Int) -> (Bool, Int) {
  require 0 <= bit < 64
  claim 1 <= result.1 <= 64 - bit
  claim every other in 0..64 {
    if bit <= other < bit + result.1 { has_bit(word, other) == result.0 }
  }

  rest = word >> bit
  is_set = (rest & 1) == 1
  changes = if is_set { ~rest } else { rest }
  (is_set, min(changes.trailing_zeros(), 64 - bit))
}

test "it has just the days that were added, in any order" (origin: i8, offsets: List<u8>) {
  var days = DaySet(Int(origin))
  for offset in offsets { days.add(Int(origin) + offset) }

  var day = -200
  while day < 500 {
    Stretch { holds, until } = days.stretch(day)
    expect until > day
    for same in day..min(until, 500) {
      expect holds == offsets.any(offset => Int(origin) + offset == same)
    }

    day = until
  }
}

// The count of days that all the calendars, moons and turns share.

// About 2.7 million Earth years either way. The limit keeps all the arithmetic within 64 bits.
pub const last_day = 1_000_000_000

pub type Day = Int where -last_day <= it <= last_day

// Whether something holds on a day, and a later day before which that can't change.
pub data Stretch { holds: Bool, until: Int }

import random
import ./condition_reader { event_or_condition }
import ./world_reader { read_world }

const fairs = """
  cycle Even every 2 days from day 0
  cycle Odd every 2 days from day 1
  cycle Fifth every 5 days from day 0
  cycle Seventh every 7 days from day 0
  cycle Rare every 999983 days from day 0
  cycle Rarer every 1000000 days from day 0
  """

// The campaign is from day `first` to 19 days later.
fn diagnosis_of(text: Str, first: Day = 1) -> Diagnosis? {
  diagnose(event_or_condition(read_world(fairs), text).clauses, Turns.repeating(first, 2, [10]))
}

test "an event on the campaign's first or last day gets no warning" {
  expect diagnosis_of(each("on day 1", "on day 20", "Even and Seventh")) is none
}

test "an event that comes too late is given its next day" {
  expect diagnosis_of("on day 21") == Diagnosis { conflict: ["on day 21"], outlook: :next_on(21) }
  expect diagnosis_of("Fifth and Odd and Seventh")
    == Diagnosis { conflict: ["Fifth", "Seventh"], outlook: :next_on(35) }
}

test "cycles that are out of step can never meet" {
  expect diagnosis_of("Even and Fifth and Odd and before day 3")
    == Diagnosis { conflict: ["Even", "Odd"], outlook: :impossible(2) }
}

test "an event isn't called impossible just because it wasn't found" {
  expect diagnosis_of("Rare and Rarer")
    == Diagnosis { conflict: ["Rare", "Rarer"], outlook: :not_within(10_000_000) }
  expect diagnosis_of("Even and on day 0")
    == Diagnosis { conflict: ["on day 0"], outlook: :not_within(10_000_000) }
  expect diagnosis_of("on day 0", first: last_day - 20)
    == Diagnosis { conflict: ["on day 0"], outlook: :not_within(1) }
}

test "an event is called impossible only if a whole period of its cycles was searched" {
  // They repeat every 70 days, and there are that many from the campaign's start to the last day.
  text = "(Even and Fifth and Seventh) and (Odd and Fifth and Seventh)"
  expect diagnosis_of(text, first: last_day - 69)?.outlook == :impossible(70)
  expect diagnosis_of(text, first: last_day - 68)?.outlook == :not_within(49)

  // These two do meet, on day 0.
  expect diagnosis_of("Rare and Seventh", first: last_day - 999)?.outlook == :not_within(980)
}

test "a match on the last day of the common period is found" {
  // The cycles repeat every 35 days, which are days 36 to 70.
  expect first_match(event_or_condition(read_world(fairs), "Fifth and Seventh").clauses, 36, 999)
    == 70
}

const salt_war: Str = embed "../examples/salt-war.txt"

// This runs out of time if the ten million days ahead are searched for each clause.
test "two weekdays at once are soon found to be impossible, whatever else the event needs" {
  text = "Marketday in Averon and Restday in Averon and Sail in Salt Isles and not Selune is full "
    + "and not Vesh is new and not Comet and Aldric II in Averon and not Frost in Averon "
    + List.filled_by(10, day => "and not on day {day}").join(" ")
  clauses = event_or_condition(read_world(salt_war), text).clauses
  expect diagnose(clauses, Turns.repeating(0, 48, [30])) == Diagnosis {
    conflict: ["Marketday in Averon", "Restday in Averon"],
    outlook: :impossible(146_097),
  }
}

// Each pair is on one cycle or calendar, or on two that are in step.
table Clash  | one: Str             | other: Str           | period: Int {
  weekdays   | "Work in Vale"       | "Rest in Vale"       | 18
  monthdays  | "monthday 1 in Vale" | "monthday 2 in Vale" | 9
  months     | "Frost in Vale"      | "Lamps in Vale"      | 9
  phases     | "Pale is full"       | "Pale is new"        | 9
  one_cycle  | "Fifth"              | "not Fifth"          | 5
  two_cycles | "Fourth"             | "Odd Sixth"          | 12
}

// These rule out few days, and either don't repeat or take too long to repeat together.
table Bystander | text: Str {
  reign         | "Ann in Vale"
  fixed_day     | "not on day 7"
  rare          | "not Rare"
  rarer         | "not Rarer"
  slow_moon     | "Slow is not full"
}

const crowded_sky = """
  {fairs}
  cycle Fourth every 4 days from day 0
  cycle Odd Sixth every 6 days from day 1
  moon Pale every 4.5 days, full on day 0
  moon Slow every 999.999999 days, full on day 0
  calendar Vale
    week Work, Rest
    month Frost 7 days
    festival Lamps 2 days
    reign Ann from 1 Frost 1
  """

// This too runs out of time if the days ahead are searched.
test "a clash within two cycles is soon found among any other clauses" (clash: Clash, seed: u64) {
  var rng = random.new(seed)
  var parts = List.filled_by(30, _ => Bystander.all[rng.below(Bystander.all.size)].text)
  at = rng.below(parts.size)
  parts.insert(at, clash.other)
  parts.insert(rng.below(at + 1), clash.one)
  clauses = event_or_condition(read_world(crowded_sky), parts.join(" and ")).clauses
  expect diagnose(clauses, Turns.repeating(1, 2, [10]))
    == Diagnosis { conflict: [clash.one, clash.other], outlook: :impossible(clash.period) }
}

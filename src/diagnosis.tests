import random
import ./arguments { event_or_condition }
import ./model_calendars { between, one_of }
import ./world_reader { read_world }

const fairs = """
  cycle Even every 2 days from day 0
  cycle Odd every 2 days from day 1
  cycle Fifth every 5 days from day 0
  cycle Seventh every 7 days from day 0
  cycle Rare every 999983 days from day 0
  cycle Rarer every 1000000 days from day 0
  """

// The campaign is from day `first` to 19 days later.
fn diagnosis_of(text: Str, first: Day = 1) -> Diagnosis? {
  diagnose(event_or_condition(read_world(fairs), text).clauses, Turns.repeating(first, 2, [10]))
}

test "an event on the campaign's first or last day gets no warning" {
  expect diagnosis_of(each("on day 1", "on day 20", "Even and Seventh")) is none
}

test "an event that comes too late is given its next day" {
  expect diagnosis_of("on day 21") == Diagnosis { conflict: ["on day 21"], outlook: :next_on(21) }
  expect diagnosis_of("Fifth and Odd and Seventh")
    == Diagnosis { conflict: ["Fifth", "Seventh"], outlook: :next_on(35) }
}

test "cycles that are out of step can never meet" {
  expect diagnosis_of("Even and Fifth and Odd and before day 3")
    == Diagnosis { conflict: ["Even", "Odd"], outlook: :impossible(2) }
}

test "an event isn't called impossible just because it wasn't found" {
  expect diagnosis_of("Rare and Rarer")
    == Diagnosis { conflict: ["Rare", "Rarer"], outlook: :not_within(10_000_000) }
  expect diagnosis_of("Even and on day 0")
    == Diagnosis { conflict: ["on day 0"], outlook: :not_within(10_000_000) }
  expect diagnosis_of("on day 0", first: last_day - 20)
    == Diagnosis { conflict: ["on day 0"], outlook: :not_within(1) }
}

test "an event is called impossible only if a whole period of its cycles was searched" {
  // They repeat every 70 days, and there are that many from the campaign's start to the last day.
  text = "(Even and Fifth and Seventh) and (Odd and Fifth and Seventh)"
  expect diagnosis_of(text, first: last_day - 69)?.outlook == :impossible(70)
  expect diagnosis_of(text, first: last_day - 68)?.outlook == :not_within(49)

  // These two do meet, on day 0.
  expect diagnosis_of("Rare and Seventh", first: last_day - 999)?.outlook == :not_within(980)
}

const salt_war: Str = embed "../examples/salt-war.txt"

// This runs out of time if the ten million days ahead are searched for each clause.
test "two weekdays at once are soon found to be impossible, whatever else the event needs" {
  text = "Marketday in Averon and Restday in Averon and Sail in Salt Isles and not Selune is full "
    + "and not Vesh is new and not Comet and Aldric II in Averon and not Frost in Averon "
    + List.filled_by(10, day => "and not on day {day}").join(" ")
  clauses = event_or_condition(read_world(salt_war), text).clauses
  expect diagnose(clauses, Turns.repeating(0, 48, [30])) == Diagnosis {
    conflict: ["Marketday in Averon", "Restday in Averon"],
    outlook: :impossible(146_097),
  }
}

// Each pair is on one cycle or calendar, or on two that are in step.
table Clash  | one: Str             | other: Str           | period: Int {
  weekdays   | "Work in Vale"       | "Rest in Vale"       | 18
  monthdays  | "monthday 1 in Vale" | "monthday 2 in Vale" | 9
  months     | "Frost in Vale"      | "Lamps in Vale"      | 9
  phases     | "Pale is full"       | "Pale is new"        | 9
  one_cycle  | "Fifth"              | "not Fifth"          | 5
  two_cycles | "Fourth"             | "Odd Sixth"          | 12
}

// These rule out few days, and either don't repeat or take too long to repeat together.
table Bystander | text: Str {
  reign         | "Ann in Vale"
  fixed_day     | "not on day 7"
  rare          | "not Rare"
  rarer         | "not Rarer"
  slow_moon     | "Slow is not full"
}

const crowded_sky = """
  {fairs}
  cycle Fourth every 4 days from day 0
  cycle Odd Sixth every 6 days from day 1
  moon Pale every 4.5 days, full on day 0
  moon Slow every 999.999999 days, full on day 0
  calendar Vale
    week Work, Rest
    month Frost 7 days
    festival Lamps 2 days
    reign Ann from 1 Frost 1
  """

// This too runs out of time if the days ahead are searched.
test "a clash within two cycles is soon found among any other clauses" (clash: Clash, seed: u64) {
  var rng = random.new(seed)
  var parts = List.filled_by(30, _ => Bystander.all[rng.below(Bystander.all.size)].text)
  at = rng.below(parts.size)
  parts.insert(at, clash.other)
  parts.insert(rng.below(at + 1), clash.one)
  clauses = event_or_condition(read_world(crowded_sky), parts.join(" and ")).clauses
  expect diagnose(clauses, Turns.repeating(1, 2, [10]))
    == Diagnosis { conflict: [clash.one, clash.other], outlook: :impossible(clash.period) }
}

// These clash too, but they never repeat, or not within the days that are searched.
table SlowClash | one: Str               | other: Str {
  slow_moon     | "Even or Slow is full" | "(Odd and Slow is not full)"
  rare          | "Fourth or Rare"       | "not (Even or Rare)"
  fixed_day     | "Even or on day 7"     | "Odd"
}

// This runs out of time if the days ahead are searched again for each clause.
test "any other clash is searched for just once, among any other clauses" (
  clash: SlowClash,
  seed: u64,
) {
  var rng = random.new(seed)
  var parts = List.filled_by(300, _ => "{one_of(edit rng, Bystander.all).text}")
  conflict: List<Text> = ["({clash.one})", clash.other]
  at = rng.below(parts.size)
  parts.insert(at, conflict[1])
  parts.insert(rng.below(at + 1), conflict[0])
  clauses = event_or_condition(read_world(crowded_sky), parts.join(" and ")).clauses
  expect diagnose(clauses, Turns.repeating(last_day - 20_019, 2, [10]))
    == Diagnosis { conflict, outlook: :not_within(20_000) }
}

test "nested cycles that use up the guesses are still diagnosed" {
  halves = List.filled_by(19, power => 1 << power)
  world = read_world(
    halves
      .map(half => "cycle C{half} every {2 * half} days for {half} days from day {half}\n")
      .join("")
  )
  text = halves.map(half => "C{half}").join(" and ")
  turns = Turns.repeating(0, 2, [10])
  expect diagnose(event_or_condition(world, text).clauses, turns)
    == Diagnosis { conflict: ["C262144"], outlook: :next_on(524_287) }
  expect diagnose(event_or_condition(world, "{text} and on day -2").clauses, turns)
    == Diagnosis { conflict: ["on day -2"], outlook: :not_within(10_000_000) }
}

fn first_day_of(clauses: [Clause], first: Day, last: Day) -> Day? {
  for day in first..=last {
    if clauses.all(clause => clause.condition.stretch(day).holds) { return day }
  }

  none
}

// The slow model leaves out each clause in turn, if the rest still never meet.
fn blamed(clauses: [Clause], first: Day, last: Day) -> List<Clause> {
  var kept = List.filled_by(clauses.size, at => at)
  for repeats in [false, true] {
    for spare, clause in clauses {
      if (clause.condition.period() is not none) != repeats { continue }
      others = kept.filter(at => at != spare)
      if first_day_of(others.map(at => clauses[at]), first, last) is none { kept = others }
    }
  }

  kept.map(at => clauses[at])
}

fn draw_clause(edit rng: random.Rng, first: Day) -> Text {
  day = first + rng.below(200)
  simple = "Even,Odd,Fourth,Fifth,Seventh,Rare,Pale is full,Work in Vale,Lamps in Vale,Ann in Vale,"
    + "on day {day},after day {day}"
  parts = List.filled_by(between(edit rng, 1, 2), _ => {
    "{one_of(edit rng, ["", "not "])}{one_of(edit rng, simple.split(',').list())}"
  })

  "({parts.join(" or ")})"
}

test "a diagnosis is the same as if each clause were left out in turn" (seed: u64) {
  var rng = random.new(seed)
  (first, last) = (last_day - 199, last_day - 180)
  text = List.filled_by(between(edit rng, 2, 12), _ => draw_clause(edit rng, first)).join(" and ")
  clauses = event_or_condition(read_world(crowded_sky), text).clauses
  found = diagnose(clauses, Turns.repeating(first, 2, [10]))
  match first_day_of(clauses, first, last_day) {
    some(day) if day <= last => expect found is none
    some(day) => expect found
      == Diagnosis { conflict: texts(blamed(clauses, first, last)), outlook: :next_on(day) }
    none => {
      conflict = blamed(clauses, first, last_day)
      outlook: Outlook = match all_of(conflict).period() {
        some(period) if period <= 200 => :impossible(period)
        else => :not_within(180)
      }

      expect found == Diagnosis { conflict: texts(conflict), outlook }
    }
  }
}

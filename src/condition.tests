import ./beat
import ./calendar { Calendar }
import ./facts { Weekday }
import ./samples { Sketches }
import ./seasons { Anniversary }
import ./week { Week }

type Small = Int where 0 <= it <= 4

type Drawn =
  | since(Small)
  | every_few(Small)
  | reached(month: Small, day: Small)
  | monthday(Small)
  | weekday(Small)
  | opposite(Drawn)
  | both(Drawn, Drawn)
  | either(Drawn, Drawn)

fn built(drawn: Drawn, calendar: Frozen<Calendar>) -> Condition {
  week = Week { names: List.filled(5, "Day") }
  match drawn {
    :since(n) => :fact(:since(n * 7))
    :every_few(n) => :fact(:beat(beat.every_so_often(n + 3, 2, first: 0)))
    :reached(month, day) => :fact(:reached(calendar, Anniversary { month, day }))
    :monthday(day) => :fact(:monthday(calendar, day))
    :weekday(index) => :fact(:weekday(calendar, Weekday { week, index }))
    :opposite(inner) => :opposite(built(inner, calendar))
    :both(a, b) => :all([built(a, calendar), built(b, calendar)])
    :either(a, b) => :any([built(a, calendar), built(b, calendar)])
  }
}

// What the model knows of a day. A festival has no weekday.
data Known { number: Int, month: Int, day: Int, weekday: Int? }

fn is_met(drawn: Drawn, known: Known) -> Bool {
  match drawn {
    :since(n) => known.number >= n * 7
    :every_few(n) => known.number % (n + 3) < 2
    :reached(month, day) => known.month * 100 + known.day >= month * 100 + day
    :monthday(day) => known.weekday is not none and known.day == day
    :weekday(index) => known.weekday == index
    :opposite(inner) => not is_met(inner, known)
    :both(a, b) => is_met(a, known) and is_met(b, known)
    :either(a, b) => is_met(a, known) or is_met(b, known)
  }
}

test "leaping finds the same days as trying each one" (
  months: Sketches,
  drawn: Drawn,
  wanted: Bool,
) {
  sketches = samples.with_last_month(months)
  condition = built(drawn, Frozen.of(samples.calendar_of(sketches)))
  var answers = List<Bool>(), counted = 0
  for number, (_, month, day) in samples.walk(sketches, 1, 13) {
    weekday: Int? = if sketches[month].is_festival { none } else { counted % 5 }
    if weekday is not none { counted += 1 }
    answers.push(is_met(drawn, Known { number, month, day, weekday }))
  }

  for first in 0..answers.size {
    expect condition.find(wanted, first, answers.size - 1)
      == answers[first..].find(wanted).map(at => first + at)
  }

  for end in 0..=answers.size {
    expect condition.find_last(0, end) == answers[..end].find_last_where(holds => holds)
  }
}

test "three long cycles are combined without trying each day" {
  beats = [997, 991, 983].map(period => beat.every_so_often(period, 1, first: 0))
  condition = Condition.all(beats.map(each => Condition.fact(:beat(each))))
  expect condition.find(true, 1, last_day) == 997 * 991 * 983
}

// This runs out of time if all the days are searched.
test "the last matching day is found from the end" {
  even = Condition.fact(:beat(beat.every_so_often(2, 1, first: 0)))
  expect even.find_last(-last_day, last_day) == last_day - 2
}

test "a condition repeats after its period" (months: Sketches, drawn: Drawn) {
  condition = built(drawn, Frozen.of(samples.calendar_of(samples.with_last_month(months))))
  period = condition.period() else return
  for day in -60..60 {
    expect condition.stretch(day).holds == condition.stretch(day + period).holds
  }
}

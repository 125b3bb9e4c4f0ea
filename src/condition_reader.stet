// Reads conditions such as "Selune is full and (Winter in Averon or not Great Fair)".
import ./calendar { max_year_days }
import ./condition { Clause, Condition, all_of }
import ./facts { Weekday }
import ./kingdom { Kingdom, read_day_and_month }
import ./moon { Phase }
import ./seasons { Anniversary }
import ./tokens { Tokens, name_key, problem }
import ./world { World }

// Reads a condition, as the clauses that all have to hold.
pub fn read_clauses(edit words: Tokens, world: World) -> List<Clause> {
  read_alternatives(edit words, world) catch TooDeep {} {
    fail problem("the condition has more than 100 levels of parentheses")
  }
}

// "and" binds more tightly than "or", so a condition with an outer "or" is one clause.
fn read_alternatives(edit words: Tokens, world: World) -> List<Clause> {
  max_depth 101

  start = words.position()
  var alternatives = List<Condition>()
  loop {
    var clauses = List<Clause>()
    loop {
      clauses.push(read_clause(edit words, world))
      if not words.eat("and") { break }
    }

    is_last = not words.eat("or")
    if is_last and alternatives.is_empty() { return clauses }

    alternatives.push(all_of(clauses))
    if is_last {
      return [Clause { text: words.text_since(start), condition: :any(alternatives) }]
    }
  }
}

fn read_clause(edit words: Tokens, world: World) -> Clause {
  start = words.position()
  var is_negated = false
  while words.eat("not") { is_negated = not is_negated }

  condition = if words.eat("(") {
    inner = all_of(read_alternatives(edit words, world))
    words.need(")")
    inner
  } else {
    read_simple(edit words, world)
  }

  Clause { text: words.text_since(start), condition: negated_if(is_negated, condition) }
}

fn read_simple(edit words: Tokens, world: World) -> Condition {
  if words.eat_opening(:before) { return :opposite(since(world.read_span(edit words).0)) }
  if words.eat_opening(:after) { return since(world.read_span(edit words).1 + 1) }
  if words.eat_opening(:on) {
    (first, last) = world.read_span(edit words)
    return during(first, last)
  }

  if words.eat_opening(:monthday) {
    number = words.number("a day", 1, max_year_days)
    return monthdays(world.read_in_calendar(edit words), number)
  }

  if words.is_at_number() {
    (day, month) = read_day_and_month(edit words)
    realm = world.read_in_calendar(edit words)
    first = realm.anniversary(day, month)
    return between(realm, first, Anniversary { ..first, day: first.day + 1 })
  }

  name = words.name("a condition")
  if words.eat("is") { return read_phase(edit words, world, name) }
  if words.eat("in") {
    return named_days(world.kingdom(words.name("a calendar")), name)
  }

  cycle = world.cycles.get(name_key(name)) else fail problem(
    "\"{name}\" isn't a cycle, so it needs \"in\" and a calendar, or \"is\" and a phase"
  )

  :fact(:beat(cycle.beat))
}

fn read_phase(edit words: Tokens, world: World, name: Str) -> Condition {
  moon = world.moons.get(name_key(name)) else fail problem("there's no moon called \"{name}\"")
  is_negated = words.eat("not")
  for phase in Phase.all {
    if words.eat(phase.label) {
      return negated_if(is_negated, :fact(:beat(moon.beat(phase))))
    }
  }

  fail words.unexpected("a phase ({Phase.all.map(phase => phase.label).join(", ")})")
}

// That day of each month, but not of a festival.
fn monthdays(realm: Kingdom, number: Int) -> Condition {
  require number >= 1
  claim succeeds == any at, month in realm.calendar.months {
    not month.is_festival and realm.calendar.ever_has(at, number)
  }

  for at, month in realm.calendar.months {
    if not month.is_festival and number <= realm.calendar.most_days(at) {
      return :fact(:monthday(realm.calendar, number))
    }
  }

  fail problem("no month of {realm.name} ever has a day {number}")
}

// The days of a month, a festival, a weekday, a season or a ruler.
fn named_days(realm: Kingdom, name: Str) -> Condition {
  meaning = realm.names.get(name) else fail problem("{realm.name} has nothing called \"{name}\"")
  match meaning {
    :month(month) =>
      between(realm, Anniversary { month, day: 1 }, Anniversary { month: month + 1, day: 1 })
    :weekday(index) => {
      week = realm.week else panic("a kingdom with a weekday has a week")
      :fact(:weekday(realm.calendar, Weekday { week, index }))
    }
    :season(index) => {
      first = realm.seasons[index].first
      between(realm, first, seasons.next_start(realm.seasons, first))
    }
    :ruler(index) => :fact(:reigning(realm.reigns, index))
  }
}

// The days from `first` until the next `end`, which may be in the following year.
fn between(realm: Kingdom, first: Anniversary, end: Anniversary) -> Condition {
  limits: List<Condition> = [
    :fact(:reached(realm.calendar, first)),
    :opposite(:fact(:reached(realm.calendar, end))),
  ]
  if first < end { :all(limits) } else { :any(limits) }
}

fn since(first: Int) -> Condition { :fact(:since(first)) }

fn during(first: Int, last: Int) -> Condition { :all([since(first), :opposite(since(last + 1))]) }

fn negated_if(is_negated: Bool, take condition: Condition) -> Condition {
  if is_negated { :opposite(condition) } else { condition }
}

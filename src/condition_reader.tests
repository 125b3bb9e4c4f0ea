import ./tokens { Problem }
import ./world_reader { read_world }

// Year 1 is days 0 to 9, with Lamps on day 4. Year 2 is days 10 to 20, with Lamps on 14 and 15.
const vale = """
  calendar Vale
    week Work, Market, Rest
    month Frost 4 days
    festival Lamps
    month High Sun 5 days
    leap 1 day in Lamps every 2 years
    season Winter from 4 High Sun
    season Summer from 2 Lamps
    reign Ann from 3 Frost 1
    reign Bo from 2 Frost 2
  calendar Waste
    month Dust 3 days
    season Drought from 2 Dust
  moon Pale every 8 days, full on day 1
  cycle Fair every 10 days for 2 days from day 8
  """

fn clauses_of(text: Str) -> List<Clause> {
  world = read_world(vale)
  var tokens = Tokens.new(text)
  tokens.read_all((edit words) => read_clauses(edit words, world))
}

// The matching days in the first two years.
fn days_of(text: Str) -> List<Int> {
  condition = all_of(clauses_of(text))
  List.filled_by(21, day => day).filter(day => condition.stretch(day).holds)
}

test "each kind of condition picks its days" {
  expect days_of("Pale is full") == [1, 9, 17]
  expect days_of("Pale is waning gibbous") == [2, 10, 18]
  expect days_of("Fair") == [8, 9, 18, 19]
  expect days_of("Market in Vale") == [1, 5, 8, 11, 16, 19]
  expect days_of("Frost in Vale") == [0, 1, 2, 3, 10, 11, 12, 13]
  expect days_of("high sun in vale") == [5, 6, 7, 8, 9, 16, 17, 18, 19, 20]
  expect days_of("Lamps in Vale") == [4, 14, 15]
  expect days_of("2 Lamps in Vale") == [15]
  expect days_of("4 Frost in Vale") == [3, 13]
  expect days_of("monthday 1 in Vale") == [0, 5, 10, 16]
  expect days_of("Ann in Vale") == [2, 3, 4, 5, 6, 7, 8, 9, 10]
  expect days_of("not Bo in Vale and not Ann in Vale") == [0, 1]
  expect days_of("on 1 Frost 2 in Vale") == [10]
  expect days_of("after day 2 and before 1 High Sun 1 in Vale") == [3, 4]
}

test "seasons fill the year, even where one begins on a leap day or is the only one" {
  expect days_of("Summer in Vale") == [5, 6, 7, 15, 16, 17, 18]
  expect days_of("not Winter in Vale") == days_of("Summer in Vale")
  expect days_of("not Drought in Waste") == []
}

test "not binds more tightly than and, and that more tightly than or" {
  expect days_of("Lamps in Vale or Fair and Pale is full") == [4, 9, 14, 15]
  expect days_of("(Lamps in Vale or Fair) and Pale is full") == [9]
  expect days_of("not Fair and Pale is full") == [1, 17]
  expect days_of("not not Fair and Pale is not full") == [8, 18, 19]
}

test "clauses keep their text" {
  expect clauses_of("not( Fair or Fair )and Pale is new").map(clause => clause.text)
    == ["not (Fair or Fair)", "Pale is new"]
  expect clauses_of("Fair and Fair or Fair").map(clause => clause.text) == ["Fair and Fair or Fair"]
}

test "a mistake in a condition is refused" {
  (text, message) = each(
    ("Fair and", "expected a condition, but found nothing more"),
    ("(Fair", "expected \")\", but found nothing more"),
    (
      "Winter",
      "\"Winter\" isn't a cycle, so it needs \"in\" and a calendar, or \"is\" and a phase",
    ),
    ("Autumn in Vale", "Vale has nothing called \"Autumn\""),
    ("Fair is full", "there's no moon called \"Fair\""),
    ("5 Frost in Vale", "Frost never has a day 5"),
  )
  expect clauses_of(text) fails Problem { message }
}

test "parentheses can be nested 100 deep" {
  expect days_of("{"(".repeat(100)}Fair{")".repeat(100)}") == days_of("Fair")
  expect clauses_of("{"(".repeat(101)}Fair{")".repeat(101)}") fails Problem {
    message: "the condition has more than 100 levels of parentheses",
  }
}

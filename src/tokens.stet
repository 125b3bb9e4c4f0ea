// Reads the words, numbers and names in one line of a campaign file, or in one argument.
import unicode

// Something that's wrong with what the designer wrote.
pub data Problem { message: Text }

pub fn problem(message: Str) -> Problem { Problem { message } }

// Names and titles are the same if they differ only in their case, their spacing, or ' and ’.
pub fn name_key(name: Str) -> Text {
  key = unicode.name_key(unicode.words(name).join(" "))
  if key.is_ascii() { key } else { key.replace("’", "'") }  // Most names need no second copy.
}

// These words end a name, so no name can have them.
const joining_words: List<Text> = ["and", "or", "not", "is", "in", "from", "every", "year"]

// These begin a day or a condition, so they only get in the way at the start of a name. Readers
// take them by `eat_opening`, so that the advice about capitals knows of each one.
pub type OpeningWord = day | turn | on | before | after | monthday

// `unclear_commas` has the position of each comma that could be part of a number, as in "1,461".
pub type Tokens { all: List<Text>, unclear_commas: Set<Int>, at: Size = 0 }

// Commas and parentheses are tokens of their own, and white space separates the rest.
pub fn Tokens.new(text: Str) -> Tokens {
  spaced = text.replace("(", " ( ").replace(")", " ) ")
  pieces = spaced.split(',').list()
  var all = List<Text>(), unclear_commas = Set<Int>()
  for at, piece in pieces {
    if at > 0 {
      if could_be_one_number(pieces[at - 1], piece) { unclear_commas.add(all.size) }
      all.push(",")
    }

    for word in unicode.words(piece) { all.push(word) }
  }

  if all.any(word => word.char_list().any(c => c.is_unsafe_to_print())) {
    fail problem("control characters aren't allowed")
  }

  Tokens { all, unclear_commas }
}

const digit = ascii_set("0123456789")

// Whether a comma between these has a digit directly before it, and exactly three directly after.
fn could_be_one_number(before: Str, after: Str) -> Bool {
  before.bytes.last() is some(last) and last.is_digit() and after.bytes.skip(0, digit) == 3
}

fn is_number(token: Str) -> Bool {
  digits = token.trim_prefix("-").bytes
  digits.any(byte => byte.is_digit()) and digits.all(byte => byte.is_digit() or byte == '.')
}

fn is_name_word(token: Str) -> Bool {
  not (token is "," | "(" | ")" or is_number(token) or joining_words.has(token))
}

pub fn Tokens.is_at_end(self) -> Bool { @at == @all.size }

pub fn Tokens.is_at_number(self) -> Bool { @all.get(@at) is some(token) and is_number(token) }

pub fn Tokens.position(self) -> Size { @at }

// What has been read since a position, with its spacing tidied.
pub fn Tokens.text_since(self, start: Size) -> Text {
  @all[start..@at].join(" ").replace(" ,", ",").replace("( ", "(").replace(" )", ")")
}

pub fn Tokens.unexpected(self, wanted: Str) -> Problem {
  match @all.get(@at) {
    some(token) => problem("expected {wanted}, but found \"{token}\"")
    none => problem("expected {wanted}, but found nothing more")
  }
}

// Takes the words of `phrase` if they all come next.
pub fn Tokens.eat(edit self, phrase: Str) -> Bool {
  var at = @at
  for word in phrase.words() {
    if not (@all.get(at) is some(token) and token == word) { return false }
    at += 1
  }

  @at = at
  true
}

pub fn Tokens.eat_opening(edit self, word: OpeningWord) -> Bool { @eat(word.name) }

pub fn Tokens.need(edit self, phrase: Str) {
  if not @eat(phrase) { fail @unexpected("\"{phrase}\"") }
}

// Takes the comma after a number in a list, if there is one.
pub fn Tokens.eat_list_comma(edit self) -> Bool {
  if @unclear_commas.has(@at) {
    fail problem(
      "\"{@all[@at - 1]},{@all[@at + 1]}\" could be one number or two: "
        + "leave the comma out of a number, or put a space after it in a list"
    )
  }

  @eat(",")
}

// Takes a unit such as "day", or its plural.
pub fn Tokens.need_unit(edit self, unit: Str) {
  if not @eat(unit) { @need("{unit}s") }
}

// Has `reader` take all that's left, and fails if it leaves anything.
pub fn Tokens.read_all<T>(edit self, reader: fn(edit Tokens) -> T fails Problem) -> T {
  value = reader(edit self)
  if not @is_at_end() { fail @unexpected("nothing more") }

  value
}

// Takes a whole number. `what` names it in a message, as in "a year".
pub fn Tokens.number(edit self, what: Str, low: Int, high: Int) -> Int {
  claim if succeeds { low <= result <= high }

  if not @is_at_number() { fail @unexpected(what) }
  if @all[@at].to_int() is some(number) and low <= number <= high {
    @at += 1
    return number
  }

  fail @unexpected("{what} from {low.with_commas()} to {high.with_commas()}")
}

// Takes a number that may have a fraction.
pub fn Tokens.decimal<D: Decimal>(edit self, what: Str) -> D {
  if not @is_at_number() { fail @unexpected(what) }

  number = D.read(@all[@at]) else fail @unexpected("{what} with at most {D.places} decimal places")
  @at += 1
  number
}

// Takes all that's left, which may be any text.
pub fn Tokens.skip_rest(edit self, what: Str) {
  if @is_at_end() { fail @unexpected(what) }

  @at = @all.size
}

// Takes a name, which may have several words.
pub fn Tokens.name(edit self, what: Str) -> Text {
  first = @at
  while @all.get(@at) is some(token) and is_name_word(token) { @at += 1 }
  if @at == first { fail @unexpected(what) }

  @all[first..@at].join(" ")
}

// Takes a name that's being defined.
pub fn Tokens.new_name(edit self, what: Str) -> Text {
  name = @name(what)
  need_capital(name)
  name
}

// Keywords are in lower case, so a name that passes can't be mistaken for one.
pub fn need_capital(name: Str) {
  if name[0] is 'a'..='z' {
    fail problem("the name \"{name}\" has to begin with a capital")
  }
}

// Those of the names that the text spells out with a keyword in lower case.
pub fn Tokens.names_lacking_capitals(self, names: [Text]) -> List<Text> {
  typed = @all.map(word => name_key(word))
  var spelled = Set<Text>()
  for name in names {
    words = name.words().map(word => name_key(word))
    if not has_keyword(words) { continue }

    for end in words.size..=typed.size {
      start = end - words.size
      if typed[start..end] == words and has_keyword(@all[start..end]) { spelled.add(name) }
    }
  }

  spelled.keys()
}

fn has_keyword(words: [Text]) -> Bool {
  OpeningWord.from_name(words[0]) is not none or words.any(word => joining_words.has(word))
}

test "a name runs until a number, a mark or a joining word" {
  var tokens = Tokens.new("Feast of\tthe Moon 3,7th Día in(x)")
  expect tokens.name("a name") == "Feast of the Moon"
  expect tokens.number("a number", 1, 9) == 3
  expect tokens.eat(",")
  expect tokens.name("a name") == "7th Día"
  expect not tokens.eat("in ( y")
  expect tokens.eat("in ( x )") and tokens.is_at_end()
}

test "a number has to be whole and in range" {
  word = each("0", "10", "2.5", "99999999999999999999")
  var tokens = Tokens.new(word)
  expect tokens.number("a day", 1, 9) fails Problem {
    message: "expected a day from 1 to 9, but found \"{word}\"",
  }
}

expect Tokens.new("red \u{1b}[31m") fails Problem { message: "control characters aren't allowed" }

test "no other mark is taken for an apostrophe, and ı isn't paired with I" {
  expect name_key("d{each("‘", "ʼ", "`", "´", "′")}Arc") != name_key("d'Arc")
  expect name_key("Işık") != name_key("IŞIK")
}

test "advice is for each name that's spelled out whole, with a keyword in lower case" {
  names: List<Text> = ["New Year", "On High", "Market Day", "Year End", "New Year"]
  (text, advised) = each(
    ("(on high or new year) or new year", "New Year,On High"),
    ("new Year or On high or market day", ""),
    ("renew year or on highs", ""),
  )
  expect Tokens.new(text).names_lacking_capitals(names).join(",") == advised
}

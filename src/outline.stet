// Splits a campaign file into blocks: a line at the margin, and the indented lines below it.
import unicode
import ./tokens { Problem, Tokens }

// A problem, and the line of the file that has it.
pub data LineProblem { line: Int, message: Text }

pub data Line { number: Int, keyword: Text, rest: Text }
pub data Block { head: Line, body: List<Line> = [] }

pub fn blocks(text: Str) -> List<Block> {
  var found = List<Block>()
  for index, raw in text.trim_prefix("\u{feff}").lines() {
    content = raw.cut('#').0
    words = unicode.words(content)
    [keyword, ..] = words else continue
    line = Line { number: index + 1, keyword, rest: words[1..].join(" ") }
    if content.starts_with(keyword) {
      found.push(Block { head: line })
    } else {
      if found.is_empty() { fail line.problem("the first line can't be indented") }
      found[found.size - 1].body.push(line)
    }
  }

  found
}

pub fn Line.problem(self, message: Str) -> LineProblem { LineProblem { line: @number, message } }

// Has `reader` read all that follows the keyword, and blames this line for any problem.
pub fn Line.read<T>(self, reader: fn(edit Tokens) -> T fails Problem) -> T {
  {
    var tokens = Tokens.new(@rest)
    tokens.read_all(reader)
  } catch e {
    fail @problem(e.message)
  }
}

// All that follows the keyword, which can't be nothing.
pub fn Line.title(self) -> Text {
  @read((edit words) => words.skip_rest("a title"))
  @rest
}

// A keyword of two words is known by its first, and the line's reader has to take the second.
fn Line.is_any_of(self, keywords: [Str]) -> Bool {
  keywords.any(keyword => keyword.cut(' ').0 == @keyword)
}

// Fails if the body has a line with any other keyword.
pub fn Block.allow(self, keywords: [Str]) {
  stray = @body.first_where(line => not line.is_any_of(keywords)) else return
  if keywords.is_empty() {
    fail stray.problem("nothing can be indented below \"{@head.keyword}\"")
  }

  fail stray.problem("expected one of {keywords.join(", ")}, but found \"{stray.keyword}\"")
}

pub fn Block.lines(self, keyword: Str) -> List<Line> {
  @body.filter(line => line.is_any_of([keyword]))
}

// Returns the line with this keyword, and fails if there are two.
pub fn Block.single(self, keyword: Str) -> Line? {
  lines = @lines(keyword)
  if lines.get(1) is some(second) { fail second.problem("this is a second \"{keyword}\" line") }

  lines.first()
}

pub fn Block.required(self, keyword: Str) -> Line { @single(keyword) else fail @missing(keyword) }

pub fn Block.missing(self, keyword: Str) -> LineProblem {
  @head.problem("this {@head.keyword} needs an indented \"{keyword}\" line")
}

test "comments and blank lines are skipped, and keep their numbers" {
  expect blocks("\u{feff}# note\r\na  b c # d\r\n\r\n\te\r\n") == [
    Block {
      head: Line { number: 2, keyword: "a", rest: "b c" },
      body: [Line { number: 4, keyword: "e", rest: "" }],
    },
  ]
  expect blocks("\n a") fails LineProblem { line: 2, .. }
}

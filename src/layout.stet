// Lines up the tables that `date`, `almanac` and `check` print.
import unicode

pub fn indented_table(rows: [List<Text>]) -> Text {
  unicode.format_table(rows, []).lines().map(line => "  {line}\n").join("")
}

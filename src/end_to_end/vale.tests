// The small kingdom in which most of these tests are set.
import server/scenarios { write_file }

// The parts that a test may choose, in the file's order. Each Text is some of the file's lines,
// apart from `start` and `turns`, which are what follows those keywords.
pub data Vale {
  month_days: Int = 10,
  festivals: Text = "festival Lamps",  // These begin on line 4.
  anchor: Text = "",
  seasons: Text = "",
  reigns: Text = "",
  other_blocks: Text = "",
  start: Text = "day 0",
  turns: Text = "4 of 10 days",
}

// Writes war.txt, with these events at its end. A part that's empty takes up no line.
pub fn Vale.write(self, events: Str = "") {
  file = """
    calendar Vale
      week Workday, Marketday, Restday
      month Frost {@month_days} days
      {in_block(@festivals)}
      month Sun {@month_days} days
      {@anchor}
      {in_block(@seasons)}
      {in_block(@reigns)}
    {@other_blocks}
    campaign War
      start {@start}
      turns {@turns}
    {events}
    """
  write_file("war.txt", file.lines().filter(line => not line.is_blank()).join("\n"))
}

fn in_block(lines: Str) -> Text { lines.replace("\n", "\n  ") }

// Reads a `calendar` block. Its months and its reigns go in order, but the kinds of line may be
// mixed freely.
import unicode
import ./calendar { Calendar, Leap, Month, max_year_days }
import ./days { Day }
import ./handovers { Handovers }
import ./kingdom { Kingdom, Names, WrittenDate, read_date, read_day_and_month }
import ./leap { Interval, LeapYears }
import ./outline { Block, Line }
import ./seasons { Season }
import ./tokens { Tokens, need_capital, problem }
import ./week { Week }
import ./world { World }

// `world` has the calendars above this one, which its anchor may name.
pub fn read_kingdom(world: World, take name: Text, block: Block) -> Kingdom {
  claim if succeeds { result.is_well_formed() }

  block.allow(["month", "festival", "leap", "week", "anchor", "season", "reign", "interregnum"])

  var names = Names()
  months = read_months(block, edit names)
  made = Calendar.new(months) catch flaw { fail block.head.problem("{name} {flaw.message}") }
  var realm = Kingdom { name, names, calendar: Frozen.of(made) }

  if block.single("week") is some(line) {
    line.read((edit words) => read_week(edit words, edit realm))
  }

  if block.single("anchor") is some(line) {
    line.read((edit words) => read_anchor(edit words, world, edit realm))
  }

  var handovers = Handovers()
  for line in block.body {
    invariant realm.is_well_formed()

    match line.keyword {
      "season" => line.read((edit words) => read_season(edit words, edit realm))
      "reign" => line.read((edit words) => read_reign(edit words, line, edit realm, edit handovers))
      "interregnum" => line.read((edit words) => {
        read_accession(edit words, line, none, edit realm, edit handovers)
      })
      else => {}
    }
  }

  handovers.need_one_meaning(realm)
  realm
}

fn read_months(block: Block, edit names: Names) -> List<Month> {
  claim if succeeds { names.has_months(result) }

  var months = List<Month>()
  for line in block.body.filter(line => line.keyword is "month" | "festival") {
    line.read((edit words) => {
      month = read_month(edit words, is_festival: line.keyword == "festival")
      names.define(month.name, :month(months.size))
      months.push(month)
    })
  }

  for line in block.lines("leap") {
    line.read((edit words) => read_leap(edit words, names, edit months))
  }

  months
}

// "Thaw 30 days". A festival lasts one day unless it says otherwise.
fn read_month(edit words: Tokens, is_festival: Bool) -> Month {
  name = words.new_name("a name")
  lacks_length = is_festival and words.is_at_end()
  if lacks_length and mistyped_length_advice(name) is some(advice) {
    fail problem("\"{name}\" has no length: {advice}")
  }

  days = if lacks_length { 1 } else { read_days(edit words, least: 0) }
  Month { name, days, is_festival }
}

// A length such as "three days" or "3days" is read as the end of the name. The festival would then
// last one day, and put every later date out. Returns none if the name doesn't seem to end in one.
fn mistyped_length_advice(name: Str) -> Text? {
  last_word = name.cut_last(' ').1 else name
  if name.ends_with(" days") {
    "write the number of days in digits"
  } else if last_word.char_list().any(unicode.is_digit) {
    "write one after the name, as in \"3 days\" or \"1 day\""
  } else {
    none
  }
}

fn read_days(edit words: Tokens, least: Int) -> Int {
  count = words.number("a number of days", least, max_year_days)
  words.need_unit("day")
  count
}

// "1 day in Thaw every 4 years", or "30 days in Second Seed in years 3, 6, 8 of 19".
fn read_leap(edit words: Tokens, names: Names, edit months: List<Month>) {
  days = read_days(edit words, least: 1)
  words.need("in")
  name = words.name("a month or a festival")
  some(:month(index)) =
    names.get(name) else fail problem("there's no month or festival called \"{name}\"")

  years = if words.eat("every") {
    read_multiples(edit words)
  } else if words.eat("in") {
    read_listed_years(edit words)
  } else {
    fail words.unexpected("\"every\" or \"in years\"")
  }

  months[index].leaps.push(Leap { days, years })
}

fn read_interval(edit words: Tokens) -> Interval { words.number("a number of years", 1, 1_000_000) }

// "4 years, except every 100, unless every 400"
fn read_multiples(edit words: Tokens) -> LeapYears {
  var intervals: List<Interval> = [read_interval(edit words)]
  words.need_unit("year")
  while not words.is_at_end() {
    _ = words.eat(",")
    words.need(if intervals.size % 2 == 1 { "except every" } else { "unless every" })
    intervals.push(read_interval(edit words))
    _ = words.eat("years")
  }

  :multiples(intervals)
}

// "years 3, 6, 8 of 19"
fn read_listed_years(edit words: Tokens) -> LeapYears {
  words.need_unit("year")
  var years: List<Int> = [read_interval(edit words)]
  while words.eat_list_comma() { years.push(read_interval(edit words)) }
  words.need("of")
  cycle = read_interval(edit words)
  if years.first_where(year => year > cycle) is some(late) {
    fail problem("a cycle of {cycle.with_noun("year")} has no year {late}")
  }

  :listed(Set.of(years), cycle)
}

// "Sunday, Moonday, Marketday"
fn read_week(edit words: Tokens, edit realm: Kingdom) {
  claim if succeeds and (old realm).is_well_formed() { realm.is_well_formed() }

  var names: List<Text> = [words.new_name("a weekday")]
  while words.eat(",") { names.push(words.new_name("a weekday")) }
  for at, name in names {
    invariant if (old realm).is_well_formed() { realm.is_well_formed() }

    // Defining one weekday leaves the earlier ones as they were.
    invariant every done in 0..at { realm.names.get(names[done]) == :weekday(done) }

    realm.names.define(name, :weekday(at))
  }

  realm.week = Week { names }
}

// "Moonday, 1 Frost 412 is day 0", or "1 Ebb 88 is 3 Thaw 412 in Averon".
fn read_anchor(edit words: Tokens, world: World, edit realm: Kingdom) {
  proved require realm.reigns.all.is_empty()
  claim if succeeds and (old realm).is_well_formed() { realm.is_well_formed() }

  written = read_date(edit words)
  if written.ruler is not none { fail problem("an anchor needs the calendar's own year") }
  words.need("is")
  anchor(edit realm, written, world.read_day(edit words))
}

// Moves the calendar and its week, so that what's written is the date of `day`.
fn anchor(edit realm: Kingdom, written: WrittenDate, day: Day) {
  require written.ruler is none
  proved require realm.reigns.all.is_empty()  // They would move with the calendar.
  claim if succeeds { realm.is_date_of(written, day) }
  claim if succeeds and (old realm).is_well_formed() { realm.is_well_formed() }

  moved = realm.calendar.anchored(realm.numbered(written), day)
    else fail problem("year 1 would begin more than {days.last_day.with_commas()} days from day 0")

  // The date's year may lack it. That's checked after the move, which brings the year into range.
  realm.calendar = Frozen.of(moved)
  _ = realm.day_of(WrittenDate { ..written, weekday: none })

  if written.weekday is some(name) {
    weekday = realm.weekday_named(name)
    own = realm.week else panic("a kingdom with a weekday has a week")
    realm.week = own.aligned(realm.calendar, day, weekday)
      else fail problem("{written.month} is outside the week, so it has no weekday")
  }
}

// "Winter from 1 Frost"
fn read_season(edit words: Tokens, edit realm: Kingdom) {
  claim if succeeds and (old realm).is_well_formed() { realm.is_well_formed() }

  name = words.new_name("a name")
  words.need("from")
  (day, month) = read_day_and_month(edit words)
  first = realm.anniversary(day, month)
  if realm.seasons.first_where(season => season.first == first) is some(other) {
    fail problem("{other.name} begins on the same day")
  }

  realm.names.define(name, :season(realm.seasons.size))
  realm.seasons.push(Season { name, first })
}

// "Aldric II from 3 Thaw 400"
fn read_reign(edit words: Tokens, line: Line, edit realm: Kingdom, edit handovers: Handovers) {
  claim if succeeds and (old realm).is_well_formed() { realm.is_well_formed() }

  name = words.name("a ruler")
  if realm.names.get(name) is some(:ruler(restored)) {
    read_accession(edit words, line, restored, edit realm, edit handovers)
    return
  }

  need_capital(name)
  ruler = realm.reigns.edit_value(reigns => reigns.add_ruler(name))
  read_accession(edit words, line, ruler, edit realm, edit handovers)

  // A new ruler has no years until their reign has begun. So their name is defined last, and a date
  // on this line that uses it is refused as it would be on any line above.
  realm.names.define(name, :ruler(ruler))
}

// "from 3 Thaw 400". With no ruler, it's an interregnum that begins.
fn read_accession(
  edit words: Tokens,
  line: Line,
  ruler: Int?,
  edit realm: Kingdom,
  edit handovers: Handovers,
) {
  words.need("from")
  first = handovers.accession_day(realm, read_date(edit words), line.number)
  realm.reigns.edit_value(reigns => reigns.add(realm.calendar, ruler, first)) catch flaw {
    fail problem(flaw.message)
  }
}

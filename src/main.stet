// The command line. This is the only module that reads files or prints.
import cli
import io
import system
import ./almanac { Almanac }
import ./arguments { day_named, event_or_condition }
import ./outline { LineProblem }
import ./reports
import ./tokens { Problem, problem }
import ./turns { Count }
import ./world { Event, World }
import ./world_reader { read_world }

// Links invented calendars, moons and reigns to a game's turns.
type Command =
  | date(file: cli.File, date: Words)  // show one day in every calendar
  | find(file: cli.File, event: Words, Dating)  // list the turns of an event or a condition
  | almanac(file: cli.File, Pages)  // print each turn's dates, moons and events
  | check(file: cli.File, Dating)  // count each event, and warn of those that never occur

// A date, a title or a condition may be one argument or several.
type Words = List<Text> where it.size > 0

data Dating {
  calendar: Text?,  // give dates in this calendar, and not the file's first
}

data Pages {
  first: Count = 1,  // the first turn to print
  last: Count?,      // the last turn to print
  calendar: Text?,   // date moons and events in this calendar, and not the file's first
}

Command is cli.Cli
Dating is cli.Cli { calendar as "--in CALENDAR" }

Pages is cli.Cli {
  first as "--from TURN", last as "--to TURN", calendar as "--in CALENDAR"
}

fn load(file: cli.File) -> World {
  read_world(io.read_text(file.path())) catch LineProblem(mistake) {
    fail problem("{file.text()}:{mistake.line}: {mistake.message}")
  }
}

fn show_date(file: cli.File, date: Words) -> u8 {
  world = load(file)
  day = day_named(world, date.join(" "))
  io.write_stdout(reports.day_report(world, day))
  0
}

fn find(file: cli.File, event: Words, options: Dating) -> u8 {
  world = load(file)
  book = Almanac(world, options.calendar)
  name = event.join(" ")
  timing = event_or_condition(world, name)
  if book.warning(name, timing) is some(warning) {
    io.print_error(warning)
    return 1
  }

  io.with_stdout(add => book.list(timing.condition(), line => add(line)))
  0
}

spec fn is_warning(text: [u8], book: Almanac, event: Event) -> Bool {
  book.warning(event.title, event.timing) is some(warning) and text.ends_with(warning)
}

// Warns about each event that never occurs during the campaign, and returns how many there are.
fn warn(book: Almanac, file: cli.File) -> Int {
  claim every _, event in book.world.events {
    if book.misses(event.timing) {
      any io.print_error(text) returned _ { is_warning(text, book, event) }
    }
  }

  claim before io.print_error(text) {
    any _, event in book.world.events {
      book.misses(event.timing) and is_warning(text, book, event)
    }
  }

  claim result >= 0
    and (result > 0) == any _, event in book.world.events { book.misses(event.timing) }

  var count = 0
  for _, event in book.world.events {
    warning = book.warning(event.title, event.timing) else continue
    io.print_error("{file.text()}:{event.line}: {warning}")
    count += 1
  }

  count
}

fn check(file: cli.File, options: Dating) -> u8 {
  claim if succeeds {
    any warn(_, _) returned count { (result == 0) == (count == 0) }
  }

  world = load(file)
  book = Almanac(world, options.calendar)
  io.write_stdout(book.summary())
  if warn(book, file) > 0 { 1 } else { 0 }
}

fn print_almanac(file: cli.File, options: Pages) -> u8 {
  claim if succeeds { warn called }

  world = load(file)
  book = Almanac(world, options.calendar)
  count = book.campaign.turns.count()
  last = options.last else count
  if max(options.first, last) > count {
    fail problem("the campaign has only {count.with_noun("turn")}")
  }

  if options.first > last { fail problem("--from is after --to") }

  io.with_stdout(add => book.pages(options.first, last, text => add(text)))
  _ = warn(book, file)
  0
}

fn run(command: Command) -> u8 {
  match command {
    :date(file, date) => show_date(file, date)
    :find(file, event, options) => find(file, event, options)
    :almanac(file, options) => print_almanac(file, options)
    :check(file, options) => check(file, options)
  }
}

fn main() -> u8 {
  command = cli.read<Command>("omens") catch e { return cli.report(e) }
  run(command) catch e {
    message = match e {
      Problem(mistake) => mistake.message
      io.Error(failure) => "{failure.unquoted()}"
    }

    io.report(2, "omens: {system.unquoted_line(message)}")
  }
}

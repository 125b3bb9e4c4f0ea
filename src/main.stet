// The command line. This is the only module that reads files or prints.
import cli
import io
import system
import ./outline { LineProblem }
import ./reports
import ./tokens { Problem, Tokens }
import ./world { World }
import ./world_reader { read_world }

// Links invented calendars, moons and reigns to a game's turns.
type Command =
  // show a day, such as "3 Thaw 412 in Averon", in every calendar
  | date(file: cli.File, date: Words)

// A date may be one argument or several.
type Words = List<Text> where it.size > 0

Command is cli.Cli

fn load(file: cli.File) -> World {
  read_world(io.read_text(file.path())) catch LineProblem(mistake) {
    fail tokens.problem("{file.text()}:{mistake.line}: {mistake.message}")
  }
}

fn show_date(world: World, date: Words) -> u8 {
  var words = Tokens.new(date.join(" "))
  day = world.read_day(edit words)
  words.need_end()
  io.write_stdout(reports.day_report(world, day))
  0
}

fn run(command: Command) -> u8 {
  match command {
    :date(file, date) => show_date(load(file), date)
  }
}

fn main() -> u8 {
  command = cli.read<Command>("omens") catch e { return cli.report(e) }
  run(command) catch e {
    message = match e {
      Problem(mistake) => mistake.message
      io.Error(failure) => "{failure.unquoted()}"
    }

    io.report(2, "omens: {system.unquoted_line(message)}")
  }
}

// The files and the commands that README.md shows.
import server/scenarios { run_command, write_file }
import ../main { with_tool }

const readme: Str = embed "../../README.md"

const restoration: Str = embed "../../examples/restoration.txt"
const uprising: Str = embed "../../examples/uprising.txt"

fn is_in_readme(text: Str) -> Bool {
  code_block = text.lines().map(line => if line.is_empty() { "\n" } else { "    {line}\n" })
  readme.contains("{code_block.join("")}\n")
}

test "the README shows its small examples whole" {
  expect is_in_readme(each(restoration, uprising))
}

test "the README's commands run as they're shown" with scenarios {
  command = each(
    "find restoration.txt Ann in Vale",
    "date restoration.txt 1 Frost 410 in Vale",
    "date restoration.txt Lamps, year 5 of Ann in Vale",
    "find uprising.txt Prophecy",
    "find uprising.txt Riot",
    "check uprising.txt",
  )
  file = command.words().list()[1]
  with_tool(() => {
    write_file("restoration.txt", restoration)
    write_file("uprising.txt", uprising)
    ran = run_command(command)
    shown = "$ omens {command}\n{ran.stdout}{ran.stderr}"
    expect is_in_readme(shown.replace(file, "examples/{file}"))
  })
}

// The files and the commands that README.md shows.
import server/scenarios { run_command, write_file }
import ../main { salt_war, with_tool }

const readme: Str = embed "../../README.md"

const long_winter: Str = embed "../../examples/long-winter.txt"
const restoration: Str = embed "../../examples/restoration.txt"
const uprising: Str = embed "../../examples/uprising.txt"

fn is_in_readme(text: Str) -> Bool {
  code_block = text.lines().map(line => if line.is_empty() { "\n" } else { "    {line}\n" })
  readme.contains("{code_block.join("")}\n")
}

test "the README shows its small examples whole" {
  expect is_in_readme(each(long_winter, restoration, uprising))
}

test "the README's commands run as they're shown" with scenarios {
  command = each(
    "find long-winter.txt Blood Market",
    "date salt-war.txt Midwinter 412 in Averon",
    `find salt-war.txt "Selune is full and Vesh is full and Winter in Averon"`,
    "check salt-war.txt",
    "find restoration.txt Ann in Vale",
    "date restoration.txt 1 Frost 410 in Vale",
    "date restoration.txt Lamps, year 5 of Ann in Vale",
    "find uprising.txt Prophecy",
    "find uprising.txt Riot",
    "check uprising.txt",
  )
  file = command.words().list()[1]
  with_tool(() => {
    write_file("long-winter.txt", long_winter)
    write_file("salt-war.txt", salt_war)
    write_file("restoration.txt", restoration)
    write_file("uprising.txt", uprising)
    ran = run_command(command)
    shown = "$ omens {command}\n{ran.stdout}{ran.stderr}"
    expect is_in_readme(shown.replace(file, "examples/{file}"))
  })
}

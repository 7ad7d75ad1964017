// The README's examples run as they're shown.
import server/scenarios { CommandResult, read_file, run_command, write_file }
import /src/reading
import ./tool { book_at, example_reach, example_words, make, page_at, with_tool }

const readme: Str = embed "../../README.md"

// Returns the indented blocks of the section with this heading.
fn blocks_under(heading: Str) -> List<Text> {
  section = reading.between(readme, heading, "\n## ")[0]
  section.split_text("\n\n").filter(part => part.starts_with("    ")).map(part => "{part}")
}

// Carries out a section's first block, and expects its second to be what the last command prints.
fn follow(heading: Str) {
  [commands, printed, ..] = blocks_under(heading) else panic("it shows commands and their output")
  var outcome: CommandResult? = none
  for line in commands.lines() {
    match line.words().list() {
      ["stet", "build", "-o", "tmp/boards"] => {}
      ["cp", from, to] =>
        write_file(to, read_file(from) else panic("it copies a file that's there"))
      ["echo", row, ">>", to] => {
        rows = read_file(to) else panic("it adds to a file that's there")
        write_file(to, "{rows}{row.trim_chars("'")}\n")
      }
      ["tmp/boards", ..] => outcome = run_command(line.trim().trim_prefix("tmp/boards "))
      else => panic("the test knows each command that the README gives")
    }
  }

  expect outcome
    == CommandResult { stdout: printed.lines().map(line => "{line.trim()}\n").join("") }
}

test "the README's first run, and the one that adds a word, print what it shows" with scenarios {
  with_tool(() => {
    write_file("example/words.csv", example_words)
    write_file("example/reach.txt", example_reach)
    follow("## Making the books")
    follow("## Adding a word")
  })
}

test "the README's steps take over the board that it shows" with scenarios {
  with_tool(() => {
    [_, drawing, rows] =
      blocks_under("### Taking over") else panic("it shows the board, the reach and the list")
    write_file("reach.txt", drawing)
    write_file("words.csv", rows)
    expect run_command(make).stdout.starts_with("Followed 8 pins\n")
    expect book_at(1, drawing).size == 10
    expect page_at(1, 1, drawing) == ["yes, no, Food page 2", "want, stop"]
    expect page_at(1, 2, drawing) == ["milk, juice, page 1", "apple, stop"]
  })
}

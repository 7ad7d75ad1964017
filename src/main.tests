// First runs of the real main, and how it reads its input. runs/ has the other tests of whole runs,
// in a file for each subject.
import server/scenarios { CommandResult, read_file, run_command, write_file }
import ./binder
import ./runs/tool {
  book_at, example_reach, example_words, list, make, needs_drop, page_at, read_binder, refused,
  report, saved_plan, with_tool,
}

test "writes a book for each stage, and a word finder" with scenarios {
  with_tool(() => {
    summary = """
      stage-1.html: 3 words on 2 pages, within 1 turn
      stage-2.html: 4 words on 2 pages, within 1 turn
      stage-3.html: 5 words on 3 pages, within 1 turn
      word-finder.html: where each word is

      """
    expect run_command(make) == CommandResult { stdout: summary }
    expect book_at(1) == Map.of_pairs([
      ((1, 1, 1), "stop"),
      ((1, 1, 2), "want"),
      ((1, 1, 3), "Food page 2"),
      ((2, 1, 1), "stop"),
      ((2, 1, 2), "tea"),
      ((2, 2, 2), "page 1"),
    ])
    expect book_at(2).get((2, 1, 3)) == "jam"
    expect book_at(3).get((3, 1, 2)) == "ball"
    finder = read_file("books/word-finder.html") else panic("there's a word finder")
    expect finder.contains("<td>jam</td><td>2</td><td>Food</td><td>2</td><td>1</td><td>3</td>")
  })
}

test "the example's books and word finder agree with its list" with scenarios {
  with_tool(() => {
    write_file("words.csv", example_words)
    write_file("reach.txt", example_reach)
    outcome = run_command("words.csv reach.txt --turns 2 --out books")
    (words, papers) = (vocabulary.parse(example_words).words, read_binder(example_reach))
    book = papers.last_book()
    spots = words.map(word => {
      book.keys().first_where(spot => book[spot] == binder.printed(word))
        else panic("the last book has every word")
    })

    expect outcome == CommandResult { stdout: report(papers.check(words, spots, 2)) }
    expect words.size == 80 and spots[..4] == [(1, 3, 3), (1, 3, 4), (1, 3, 5), (1, 4, 3)]
  })
}

test "a mistake in a file is reported with its line" with scenarios {
  with_tool(() => {
    write_file("reach.txt", "1 2\n3\n")
    expect run_command(make)
      == refused("reach.txt: line 2: this row has 1 square, but the first has 2")
    write_file("words.csv", list + "Tea,food,1,1\n")
    expect run_command(make) == refused("words.csv: line 7: \"Tea\" is already on line 4")
    write_file("words.csv", [0xe9])
    expect run_command(make)
      == refused("words.csv isn't UTF-8 text. In a spreadsheet, save it as CSV UTF-8")
  })
}

test "words that don't fit are refused, with what would help" with scenarios {
  with_tool(() => {
    write_file("reach.txt", "1 1 1")
    expect run_command(make) == refused(
      "the words don't fit with any number of turns. They need more squares in reach, or fewer urgent words"
    )
    write_file("reach.txt", "1 1 1 1")
    expect run_command("words.csv reach.txt --turns 0 --out books") == refused(
      "the words don't fit with --turns 0. They need --turns 1, or more squares in reach"
    )
    write_file("reach.txt", "1")
    write_file("words.csv", list + "help,,1,1,yes\n")
    expect run_command(make) == refused("there are 2 urgent words, and only 1 square in reach")
    expect read_file("books/stage-1.html") is none
  })
}

test "a wrong command line or a missing file exits with 2" with scenarios {
  with_tool(() => {
    expect run_command("none.csv reach.txt --turns 1 --out books")
      == CommandResult { exit_code: 2, stderr: "boards: \"none.csv\": no such file or folder\n" }
    expect run_command("words.csv reach.txt --turns=-1 --out books").exit_code == 2
    expect run_command("words.csv reach.txt --out books").exit_code == 2
  })
}

test "ignored columns are named first, once the list has been read" with scenarios {
  with_tool(() => {
    header = "word,topic,stage,frequency,urgent,Picture,pins,, Notes ,\"a\nb\",pins\n"
    ignored =
      ["pins", "Notes", "a\u{fffd}b", "pins"].map(name => "Ignored column: {name}\n").join("")
    write_file("words.csv", header + "yes,,1,9,,👍,R1C2,,ask for a photo")
    summary = report(["stage-1.html: 1 word on 1 page, within 0 turns"])
    expect run_command(make) == CommandResult { stdout: ignored + summary }
    expect run_command(make).stdout == "{ignored}Kept 1 word in place from the last run\n{summary}"

    write_file("words.csv", header + "no,,1,9")
    expect run_command(make) == CommandResult { ..needs_drop(["yes (no topic)"]), stdout: ignored }
    write_file("reach.txt", "1 2\n3\n")
    outcome = run_command(make)
    expect (outcome.exit_code, outcome.stdout) == (1, ignored)
    write_file("words.csv", header + ",,1,9")
    expect run_command(make) == refused("words.csv: line 3: the word is blank")
  })
}

type ColumnName = picture | pin | was | notes
type Slip = exact | capitals | padded | plural | shortened | blank
type Headings = List<(ColumnName, Slip)> where 1 <= it.size <= 4

fn Slip.apply(self, name: Str) -> Text {
  match self {
    :exact => name
    :capitals => name.upper_ascii()
    :padded => " {name} "
    :plural => "{name}s"
    :shortened => name[1..].upper_ascii()
    :blank => " "
  }
}

// This doesn't know which headings the program reads. It finds that out by filling in each column.
test "every column with a heading is either read or named" (drawn: Headings) with scenarios {
  with_tool(() => {
    names = Map.of(drawn, ((column, slip)) => (column.name, slip.apply(column.name))).values()
    header = "word,topic,stage,frequency,urgent,{names.join(",")}\n"
    write_file("words.csv", header + "yes,,1,9")
    printed = run_command("{make} --taught 0").stdout

    var lines = List<Text>()
    for index, name in names {
      write_file("words.csv", header + "yes,,1,9")
      expect run_command("{make} --taught 0").exit_code == 0
      before = saved_plan()
      write_file("words.csv", header + "yes,,1,9,,{",".repeat(index)}R1C2")
      expect run_command("{make} --taught 0").exit_code == 0
      if saved_plan() == before and not name.is_blank() {
        lines.push("Ignored column: {name.trim()}")
      }
    }

    expect printed == report(lines + ["stage-1.html: 1 word on 1 page, within 0 turns"])
  })
}

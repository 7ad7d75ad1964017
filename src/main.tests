// These tests run the real main on a simulated machine.
import server/scenarios { CommandResult, read_file, run_command, write_file }
import ./binder
import ./reading
import ./revisions { row_of }
import ./runs/tool {
  afraid, angry, book_at, example_reach, example_words, folder_contents, grid, happy, headings,
  list, make, needs_drop, one_row, page_at, read_binder, refused, report, run_on, saved_plan,
  try_on, with_tool,
}

test "writes a book for each stage, and a word finder" with scenarios {
  with_tool(() => {
    summary = """
      stage-1.html: 3 words on 2 pages, within 1 turn
      stage-2.html: 4 words on 2 pages, within 1 turn
      stage-3.html: 5 words on 3 pages, within 1 turn
      word-finder.html: where each word is

      """
    expect run_command(make) == CommandResult { stdout: summary }
    expect book_at(1) == Map.of_pairs([
      ((1, 1, 1), "stop"),
      ((1, 1, 2), "want"),
      ((1, 1, 3), "Food page 2"),
      ((2, 1, 1), "stop"),
      ((2, 1, 2), "tea"),
      ((2, 2, 2), "page 1"),
    ])
    expect book_at(2).get((2, 1, 3)) == "jam"
    expect book_at(3).get((3, 1, 2)) == "ball"
    finder = read_file("books/word-finder.html") else panic("there's a word finder")
    expect finder.contains("<td>jam</td><td>2</td><td>Food</td><td>2</td><td>1</td><td>3</td>")
  })
}

test "the example's books and word finder agree with its list" with scenarios {
  with_tool(() => {
    write_file("words.csv", example_words)
    write_file("reach.txt", example_reach)
    outcome = run_command("words.csv reach.txt --turns 2 --out books")
    (words, papers) = (vocabulary.parse(example_words).words, read_binder(example_reach))
    book = papers.last_book()
    spots = words.map(word => {
      book.keys().first_where(spot => book[spot] == binder.printed(word))
        else panic("the last book has every word")
    })

    expect outcome == CommandResult { stdout: report(papers.check(words, spots, 2)) }
    expect words.size == 80 and spots[..4] == [(1, 3, 3), (1, 3, 4), (1, 3, 5), (1, 4, 3)]
  })
}

fn example_up_to(stage: Int) -> Text {
  rows = vocabulary.parse(example_words).words.filter(word => word.stage <= stage)
  headings + rows.map(word => row_of(word)).join("\n")
}

test "an old list is refused, so going back to the full one moves nothing" with scenarios {
  with_tool(() => {
    make_example = "words.csv reach.txt --turns 2 --out books"
    write_file("reach.txt", example_reach)
    for stage in 1..=3 {
      write_file("words.csv", example_up_to(stage))
      expect run_command(make_example).exit_code == 0
    }

    before = folder_contents()
    write_file("words.csv", example_up_to(1))
    expect run_command(make_example) == refused(
      "this list takes 61 taught words out of the books: I (no topic), you (no topic), go (no topic), like (no topic), look (no topic), and 56 more. If you mean that, add --drop"
    )
    expect folder_contents() == before
    write_file("words.csv", example_words)
    expect run_command(make_example).stdout.starts_with("Kept 80 words in place")
    expect folder_contents() == before
  })
}

test "a mistake in a file is reported with its line" with scenarios {
  with_tool(() => {
    write_file("reach.txt", "1 2\n3\n")
    expect run_command(make)
      == refused("reach.txt: line 2: this row has 1 square, but the first has 2")
    write_file("words.csv", list + "Tea,food,1,1\n")
    expect run_command(make) == refused("words.csv: line 7: \"Tea\" is already on line 4")
    write_file("words.csv", [0xe9])
    expect run_command(make)
      == refused("words.csv isn't UTF-8 text. In a spreadsheet, save it as CSV UTF-8")
  })
}

test "words that don't fit are refused, with what would help" with scenarios {
  with_tool(() => {
    write_file("reach.txt", "1 1 1")
    expect run_command(make) == refused(
      "the words don't fit with any number of turns. They need more squares in reach, or fewer urgent words"
    )
    write_file("reach.txt", "1 1 1 1")
    expect run_command("words.csv reach.txt --turns 0 --out books") == refused(
      "the words don't fit with --turns 0. They need --turns 1, or more squares in reach"
    )
    write_file("reach.txt", "1")
    write_file("words.csv", list + "help,,1,1,yes\n")
    expect run_command(make) == refused("there are 2 urgent words, and only 1 square in reach")
    expect read_file("books/stage-1.html") is none
  })
}

test "a wrong command line or a missing file exits with 2" with scenarios {
  with_tool(() => {
    expect run_command("none.csv reach.txt --turns 1 --out books")
      == CommandResult { exit_code: 2, stderr: "boards: \"none.csv\": no such file or folder\n" }
    expect run_command("words.csv reach.txt --turns=-1 --out books").exit_code == 2
    expect run_command("words.csv reach.txt --out books").exit_code == 2
  })
}

test "a second run keeps the places of the first, up to the stage that's been taught"
    with scenarios {
  with_tool(() => {
    expect run_command(make).exit_code == 0
    first = book_at(2)
    write_file("words.csv", list + "cake,Food,2,99\n")
    expect run_command(make).stdout.starts_with("Kept 5 words in place from the last run\n")
    expect first.all((spot, text) => book_at(2).get(spot) == text)
    expect book_at(2).get((2, 2, 1)) == "cake"

    expect run_command("{make} --taught 1").stdout.starts_with("Kept 3 words")
    expect book_at(2).get((2, 1, 2)) == "tea" and book_at(2).get((2, 1, 3)) == "cake"
    expect run_command("{make} --taught 0").stdout.starts_with("stage-1.html")
    expect book_at(2).get((2, 1, 2)) == "cake"
  })
}

test "a change that can't keep the places is refused, and the books stay" with scenarios {
  with_tool(() => {
    expect run_command(make).exit_code == 0
    before = (book_at(3), read_file("books/layout.json"))
    advice = "To let the words move that haven't been taught, give the pupil's stage with --taught"
    write_file("words.csv", list.replace("tea,Food", "tea,Drinks"))
    expect run_command(make) == refused(
      "\"tea\" would move, since its topic or urgency has changed. To start over, use --taught 0"
    )
    write_file("words.csv", list + "help,,1,1,yes\n")
    expect run_command(make)
      == refused("a new urgent word needs a square that's free on every page. {advice}")
    write_file("words.csv", list + "Mum,People,1,1\nred,Colors,1,1\n")
    expect run_command(make) == refused(
      "the words don't fit with --turns 1. They need --turns 2, or more squares in reach. {advice}"
    )
    expect (book_at(3), read_file("books/layout.json")) == before
  })
}

test "a grid or a limit that the earlier books don't fit is refused" with scenarios {
  with_tool(() => {
    expect run_command(make).exit_code == 0
    before = folder_contents()
    expect run_command("words.csv reach.txt --turns 0 --out books")
      == refused("the earlier books need --turns 1. To start over, use --taught 0")
    write_file("reach.txt", each("1 2\n3 4\n5 x", grid + "1 1 1", "1 2 3 4\n1 2 3 4"))
    expect run_command(make)
      == refused("the earlier books have a grid of 2 by 3. To start over, use --taught 0")
    write_file("reach.txt", "1 2 x\n4 5 6")
    expect run_command(make) == refused(
      "the earlier books use row 1, column 3, which is now out of reach. To start over, use --taught 0"
    )
    expect folder_contents() == before
  })
}

test "a taught word that's put off stays, however often the command is run" with scenarios {
  with_tool(() => {
    expect run_on(["go,,1,5,,", "more,,1,4,,"], "--turns 0")
      == report(["stage-1.html: 2 words on 1 page, within 0 turns"])
    expect book_at(1, one_row).get((1, 1, 1)) == "go"

    rows: List<Text> = ["go,,2,5,,", "more,,1,4,,", "want,,2,9,,"]
    stages = report([
      "stage-1.html: 1 word on 1 page, within 0 turns",
      "stage-2.html: 3 words on 1 page, within 0 turns",
    ])
    for _ in 0..3 {
      printed = run_on(rows, "--turns 0 --taught 1")
      expect book_at(1, one_row).values() == ["more"]
      expect book_at(2, one_row).get((1, 1, 1)) == "go"
      expect printed == "Kept 2 words in place from the last run\n{stages}"
    }

    expect run_on(rows, "--turns 0 --taught 0") == stages
    expect book_at(2, one_row)
      == Map.of_pairs([((1, 1, 1), "want"), ((1, 1, 2), "go"), ((1, 1, 3), "more")])
  })
}

test "a word that has gone is reported with the topic that it had" with scenarios {
  with_tool(() => {
    color = "orange,Colors,1,3,,"
    _ = run_on(["orange,Food,1,5,,", color, "go,,1,1,,", "stop,Play,1,1,yes,"], "--turns 1")
    expect run_on([color], "--turns 1 --drop") == report([
      "Kept 1 word in place from the last run",
      "No longer in the books: orange (Food)",
      "No longer in the books: go (no topic)",
      "No longer in the books: stop (no topic)",
      "stage-1.html: 1 word on 2 pages, within 1 turn",
    ])
  })
}

test "the refusal to lose taught words names five at most, even if none would stay" with scenarios {
  with_tool(() => {
    (count, message) = each(
      (1, "1 taught word out of the books: a (Food)"),
      (5, "5 taught words out of the books: a (Food), b (Food), c (Food), d (Food), e (Food)"),
      (
        6,
        "6 taught words out of the books: a (Food), b (Food), c (Food), d (Food), e (Food), and 1 more",
      ),
    )
    rows = ["a", "b", "c", "d", "e", "f"][..count].map(word => "{word},Food,1,1,,")
    _ = run_on(rows, "--turns 1")
    expect try_on([happy], "--turns 1")
      == refused("this list takes {message}. If you mean that, add --drop")
  })
}

test "--drop is only needed for a taught word, and is harmless otherwise" with scenarios {
  with_tool(() => {
    first = run_on([happy, angry, "sad,Feelings,2,1,,"], "--turns 1 --drop")
    before = folder_contents()
    expect run_on([happy, angry, "sad,Feelings,2,1,,"], "--turns 1 --drop")
      == "Kept 3 words in place from the last run\n{first}"
    expect folder_contents() == before

    // A word that's been put off is still a taught one.
    _ = run_on([happy, "angry,Feelings,2,4,,", "sad,Feelings,2,1,,"], "--turns 1")
    expect try_on([happy], "--turns 1 --taught 1") == needs_drop(["angry (Feelings)"])
    expect not run_on([happy, angry], "--turns 1 --taught 1").contains("No longer")
    expect not run_on([afraid], "--turns 1 --taught 0").contains("No longer")
  })
}

test "any other refusal comes before the one for a lost word" with scenarios {
  with_tool(() => {
    _ = run_on([happy, angry], "--turns 1")
    expect try_on([happy], "--turns 0").stderr.contains("the earlier books need --turns 1")
    expect try_on(["happy,Moods,1,5,,"], "--turns 1").stderr.contains("\"happy\" would move")
    crowd: List<Text> = [happy, "a,A,1,1,,", "b,B,1,1,,", "c,C,1,1,,", "d,D,1,1,,"]
    expect try_on(crowd, "--turns 1").stderr.contains("the words don't fit with --turns 1")
  })
}

const readme: Str = embed "../README.md"

test "the README's steps take over the board that it shows" with scenarios {
  with_tool(() => {
    section = reading.between(readme, "### Taking over", "\n## ")[0]
    [_, drawing, rows] = section.split_text("\n\n").filter(part => part.starts_with("    "))
      else panic("it shows the board, the reach and the list")
    write_file("reach.txt", drawing)
    write_file("words.csv", rows)
    expect run_command(make).stdout.starts_with("Followed 8 pins\n")
    expect book_at(1, drawing).size == 10
    expect page_at(1, 1, drawing) == ["yes, no, Food page 2", "want, stop"]
    expect page_at(1, 2, drawing) == ["milk, juice, page 1", "apple, stop"]
  })
}

test "ignored columns are named first, once the list has been read" with scenarios {
  with_tool(() => {
    header = "word,topic,stage,frequency,urgent,Picture,pins,, Notes ,\"a\nb\",pins\n"
    ignored =
      ["pins", "Notes", "a\u{fffd}b", "pins"].map(name => "Ignored column: {name}\n").join("")
    write_file("words.csv", header + "yes,,1,9,,👍,R1C2,,ask for a photo")
    summary = report(["stage-1.html: 1 word on 1 page, within 0 turns"])
    expect run_command(make) == CommandResult { stdout: ignored + summary }
    expect run_command(make).stdout == "{ignored}Kept 1 word in place from the last run\n{summary}"

    write_file("words.csv", header + "no,,1,9")
    expect run_command(make) == CommandResult { ..needs_drop(["yes (no topic)"]), stdout: ignored }
    write_file("reach.txt", "1 2\n3\n")
    outcome = run_command(make)
    expect (outcome.exit_code, outcome.stdout) == (1, ignored)
    write_file("words.csv", header + ",,1,9")
    expect run_command(make) == refused("words.csv: line 3: the word is blank")
  })
}

type ColumnName = picture | pin | was | notes
type Slip = exact | capitals | padded | plural | shortened | blank
type Headings = List<(ColumnName, Slip)> where 1 <= it.size <= 4

fn Slip.apply(self, name: Str) -> Text {
  match self {
    :exact => name
    :capitals => name.upper_ascii()
    :padded => " {name} "
    :plural => "{name}s"
    :shortened => name[1..].upper_ascii()
    :blank => " "
  }
}

// This doesn't know which headings the program reads. It finds that out by filling in each column.
test "every column with a heading is either read or named" (drawn: Headings) with scenarios {
  with_tool(() => {
    names = Map.of(drawn, ((column, slip)) => (column.name, slip.apply(column.name))).values()
    header = "word,topic,stage,frequency,urgent,{names.join(",")}\n"
    write_file("words.csv", header + "yes,,1,9")
    printed = run_command("{make} --taught 0").stdout

    var lines = List<Text>()
    for index, name in names {
      write_file("words.csv", header + "yes,,1,9")
      expect run_command("{make} --taught 0").exit_code == 0
      before = saved_plan()
      write_file("words.csv", header + "yes,,1,9,,{",".repeat(index)}R1C2")
      expect run_command("{make} --taught 0").exit_code == 0
      if saved_plan() == before and not name.is_blank() {
        lines.push("Ignored column: {name.trim()}")
      }
    }

    expect printed == report(lines + ["stage-1.html: 1 word on 1 page, within 0 turns"])
  })
}

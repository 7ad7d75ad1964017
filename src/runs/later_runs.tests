// What a later run keeps, what `--taught` frees, and when it needs `--drop`.
import server/scenarios { CommandResult, read_file, run_command, write_file }
import /src/revisions { row_of }
import /src/vocabulary
import ./tool {
  afraid, angry, book_at, example_reach, example_words, folder_contents, grid, happy, headings,
  list, make, needs_drop, one_row, refused, report, run_on, try_on, with_tool,
}

test "a second run keeps the places of the first, up to the stage that's been taught"
    with scenarios {
  with_tool(() => {
    expect run_command(make).exit_code == 0
    first = book_at(2)
    write_file("words.csv", list + "cake,Food,2,99\n")
    expect run_command(make).stdout.starts_with("Kept 5 words in place from the last run\n")
    expect first.all((spot, text) => book_at(2).get(spot) == text)
    expect book_at(2).get((2, 2, 1)) == "cake"

    expect run_command("{make} --taught 1").stdout.starts_with("Kept 3 words")
    expect book_at(2).get((2, 1, 2)) == "tea" and book_at(2).get((2, 1, 3)) == "cake"
    expect run_command("{make} --taught 0").stdout.starts_with("stage-1.html")
    expect book_at(2).get((2, 1, 2)) == "cake"
  })
}

test "a taught word that's put off stays, however often the command is run" with scenarios {
  with_tool(() => {
    expect run_on(["go,,1,5,,", "more,,1,4,,"], "--turns 0")
      == report(["stage-1.html: 2 words on 1 page, within 0 turns"])
    expect book_at(1, one_row).get((1, 1, 1)) == "go"

    rows: List<Text> = ["go,,2,5,,", "more,,1,4,,", "want,,2,9,,"]
    stages = report([
      "stage-1.html: 1 word on 1 page, within 0 turns",
      "stage-2.html: 3 words on 1 page, within 0 turns",
    ])
    for _ in 0..3 {
      printed = run_on(rows, "--turns 0 --taught 1")
      expect book_at(1, one_row).values() == ["more"]
      expect book_at(2, one_row).get((1, 1, 1)) == "go"
      expect printed == "Kept 2 words in place from the last run\n{stages}"
    }

    expect run_on(rows, "--turns 0 --taught 0") == stages
    expect book_at(2, one_row)
      == Map.of_pairs([((1, 1, 1), "want"), ((1, 1, 2), "go"), ((1, 1, 3), "more")])
  })
}

test "a change that can't keep the places is refused, and the books stay" with scenarios {
  with_tool(() => {
    expect run_command(make).exit_code == 0
    before = (book_at(3), read_file("books/layout.json"))
    advice = "To let the words move that haven't been taught, give the pupil's stage with --taught"
    write_file("words.csv", list.replace("tea,Food", "tea,Drinks"))
    expect run_command(make) == refused(
      "\"tea\" would move, since its topic or urgency has changed. To start over, use --taught 0"
    )
    write_file("words.csv", list + "help,,1,1,yes\n")
    expect run_command(make)
      == refused("a new urgent word needs a square that's free on every page. {advice}")
    write_file("words.csv", list + "Mum,People,1,1\nred,Colors,1,1\n")
    expect run_command(make) == refused(
      "the words don't fit with --turns 1. They need --turns 2, or more squares in reach. {advice}"
    )
    expect (book_at(3), read_file("books/layout.json")) == before
  })
}

test "a grid or a limit that the earlier books don't fit is refused" with scenarios {
  with_tool(() => {
    expect run_command(make).exit_code == 0
    before = folder_contents()
    expect run_command("words.csv reach.txt --turns 0 --out books")
      == refused("the earlier books need --turns 1. To start over, use --taught 0")
    write_file("reach.txt", each("1 2\n3 4\n5 x", grid + "1 1 1", "1 2 3 4\n1 2 3 4"))
    expect run_command(make)
      == refused("the earlier books have a grid of 2 by 3. To start over, use --taught 0")
    write_file("reach.txt", "1 2 x\n4 5 6")
    expect run_command(make) == refused(
      "the earlier books use row 1, column 3, which is now out of reach. To start over, use --taught 0"
    )
    expect folder_contents() == before
  })
}

fn example_up_to(stage: Int) -> Text {
  rows = vocabulary.parse(example_words).words.filter(word => word.stage <= stage)
  headings + rows.map(word => row_of(word)).join("\n")
}

test "an old list is refused, so going back to the full one moves nothing" with scenarios {
  with_tool(() => {
    make_example = "words.csv reach.txt --turns 2 --out books"
    write_file("reach.txt", example_reach)
    for stage in 1..=3 {
      write_file("words.csv", example_up_to(stage))
      expect run_command(make_example).exit_code == 0
    }

    before = folder_contents()
    write_file("words.csv", example_up_to(1))
    expect run_command(make_example) == refused(
      "this list takes 61 taught words out of the books: I (no topic), you (no topic), go (no topic), like (no topic), look (no topic), and 56 more. If you mean that, add --drop"
    )
    expect folder_contents() == before
    write_file("words.csv", example_words)
    expect run_command(make_example).stdout.starts_with("Kept 80 words in place")
    expect folder_contents() == before
  })
}

test "a word that has gone is reported with the topic that it had" with scenarios {
  with_tool(() => {
    color = "orange,Colors,1,3,,"
    _ = run_on(["orange,Food,1,5,,", color, "go,,1,1,,", "stop,Play,1,1,yes,"], "--turns 1")
    expect run_on([color], "--turns 1 --drop") == report([
      "Kept 1 word in place from the last run",
      "No longer in the books: orange (Food)",
      "No longer in the books: go (no topic)",
      "No longer in the books: stop (no topic)",
      "stage-1.html: 1 word on 2 pages, within 1 turn",
    ])
  })
}

test "the refusal to lose taught words names five at most, even if none would stay" with scenarios {
  with_tool(() => {
    (count, message) = each(
      (1, "1 taught word out of the books: a (Food)"),
      (5, "5 taught words out of the books: a (Food), b (Food), c (Food), d (Food), e (Food)"),
      (
        6,
        "6 taught words out of the books: a (Food), b (Food), c (Food), d (Food), e (Food), and 1 more",
      ),
    )
    rows = ["a", "b", "c", "d", "e", "f"][..count].map(word => "{word},Food,1,1,,")
    _ = run_on(rows, "--turns 1")
    expect try_on([happy], "--turns 1")
      == refused("this list takes {message}. If you mean that, add --drop")
  })
}

test "--drop is only needed for a taught word, and is harmless otherwise" with scenarios {
  with_tool(() => {
    first = run_on([happy, angry, "sad,Feelings,2,1,,"], "--turns 1 --drop")
    before = folder_contents()
    expect run_on([happy, angry, "sad,Feelings,2,1,,"], "--turns 1 --drop")
      == "Kept 3 words in place from the last run\n{first}"
    expect folder_contents() == before

    // A word that's been put off is still a taught one.
    _ = run_on([happy, "angry,Feelings,2,4,,", "sad,Feelings,2,1,,"], "--turns 1")
    expect try_on([happy], "--turns 1 --taught 1") == needs_drop(["angry (Feelings)"])
    expect not run_on([happy, angry], "--turns 1 --taught 1").contains("No longer")
    expect not run_on([afraid], "--turns 1 --taught 0").contains("No longer")
  })
}

test "any other refusal comes before the one for a lost word" with scenarios {
  with_tool(() => {
    _ = run_on([happy, angry], "--turns 1")
    expect try_on([happy], "--turns 0").stderr.contains("the earlier books need --turns 1")
    expect try_on(["happy,Moods,1,5,,"], "--turns 1").stderr.contains("\"happy\" would move")
    crowd: List<Text> = [happy, "a,A,1,1,,", "b,B,1,1,,", "c,C,1,1,,", "d,D,1,1,,"]
    expect try_on(crowd, "--turns 1").stderr.contains("the words don't fit with --turns 1")
  })
}

test "a list from a spreadsheet goes through a term's edits and mishaps" with scenarios {
  with_tool(() => {
    rows: List<Text> = [
      "stop,,1,60,yes,hand.gif,", "want,,1,95,,,", "apple,Food,1,22,,,", "milk,Food,1,20,,,",
      "ball,Play,3,25,,,",
    ]
    moved = rows.map(row => row.replace("milk,Food", "milk,Drinks"))
    (drawing, options) = ("1 2 3\n4 5 6\n", "--turns 1 --pictures art")
    saved =
      (["word,topic,stage,frequency,urgent,picture,pin"] + rows).join("\r\n").replace(",", ";")
    write_file("words.csv", "\u{feff}{saved}\r\n")
    write_file("reach.txt", "# Right hand\n{drawing}")
    write_file("art/hand.gif", "GIF89a")
    expect run_command("{make} --pictures art") == CommandResult {
      stdout: report([
        "stage-1.html: 4 words on 2 pages, within 1 turn",
        "stage-3.html: 5 words on 3 pages, within 1 turn",
      ]),
    }

    start_over = "To start over, use --taught 0"
    expect try_on(moved, "{options} --drop", drawing)
      == refused("\"milk\" would move, since its topic or urgency has changed. {start_over}")
    expect try_on(rows, options, "1 2\n3 4\n5 6\n")
      == refused("the earlier books have a grid of 2 by 3. {start_over}")
    expect try_on(rows, options, "1 2 3\n4 5 x\n")
      == refused("the earlier books use row 2, column 3, which is now out of reach. {start_over}")
    expect run_on(rows + ["go,,1,5,,,R2C1"], "{options} --taught 1", drawing) == report([
      "Kept 4 words in place from the last run",
      "Followed 1 pin",
      "stage-1.html: 5 words on 2 pages, within 1 turn",
      "stage-3.html: 6 words on 3 pages, within 1 turn",
    ])

    write_file("books/layout.json", `{"reach": {`)
    expect try_on(rows, "{options} --drop", drawing)
      == refused("layout.json in books is damaged, so words could move. {start_over}")
    expect run_on(moved, "{options} --taught 0", drawing) == report([
      "stage-1.html: 4 words on 3 pages, within 1 turn",
      "stage-3.html: 5 words on 4 pages, within 1 turn",
    ])

    write_file("words.csv", "{headings}{rows[0]}\nhelp,,1,40,yes,,\n")
    write_file("reach.txt", "1 x\n")
    expect run_command("words.csv reach.txt --out new {options}")
      == refused("there are 2 urgent words, and only 1 square in reach")
  })
}

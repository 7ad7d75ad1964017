// The `was` column: what it renames, what the run says of it, and when it's refused.
import server/scenarios { read_file }
import ./tool {
  book_at, grid, needs_drop, one_row, page_at, pin_refusal, refused, report, run_on, taught_rows,
  try_on, with_tool, wrong_was,
}

// Returns the first book's squares in reading order.
fn squares_now() -> List<Text> { book_at(1, one_row).values() }

test "a renamed word keeps its square and its earliest stage, with no --drop" with scenarios {
  with_tool(() => {
    topic = each("", "People")
    _ = run_on(["Mum,{topic},1,35", "Dad,{topic},1,30"], "--turns 0")
    others = ["Dad,{topic},1,30", "Nan,{topic},1,50"]
    for was in ["MUM", "MUM", ""] {
      printed = run_on(["Mummy,{topic},2,3,,,,{was}"] + others, "--turns 0 --taught 1")
      expect printed.starts_with("Kept ")
      expect book_at(2, one_row).values() == ["Mummy", "Dad", "Nan"]
    }
  })
}

test "a renamed word can be pinned to its own square, and no other" with scenarios {
  with_tool(() => {
    _ = run_on(taught_rows, "--turns 2", grid)
    expect pin_refusal(taught_rows[..3] + ["jelly,Food,1,3,,,R2C1,jam"], "--turns 2").starts_with(
      `line 5: "jelly" is pinned to R2C1, but that would move it from page 2, row 1, column 3.`
    )
    _ = run_on(taught_rows[..3] + ["jelly,Food,1,3,,,R1C3,jam"], "--turns 2", grid)
    expect page_at(1, 2) == ["stop, tea, jelly", "blank, page 1"]
  })
}

test "a was does nothing if its topic or the urgent words don't have it" with scenarios {
  with_tool(() => {
    _ = run_on(["Dad,People,1,1", "stop,,1,1,yes"], "--turns 1")
    rows: List<Text> = [
      each("Daddy,Family,1,1,,,,Dad", "Daddy,,1,1,,,,Dad", "Daddy,People,1,1,yes,,,Dad"),
      "halt,,1,1,,,,stop",
    ]
    expect try_on(rows, "--turns 1") == needs_drop(["Dad (People)", "stop (no topic)"])
  })
}

test "a list that swaps or chains spellings moves nothing when it's run again" with scenarios {
  with_tool(() => {
    _ = run_on(["a,,1,2", "b,,1,1"], "--turns 0")
    (rows, expected) =
      each(("a,,1,1,,,,b\nb,,1,1,,,,a", "b a"), ("b,,1,1,,,,a\nc,,1,1,,,,b", "b c"))
    for run in 0..3 {
      expect run_on([copy rows], "--turns 0").contains("Renamed") == (run == 0)
      expect squares_now().join(" ") == expected
    }
  })
}

test "a was that did nothing doesn't act when the run is repeated" with scenarios {
  with_tool(() => {
    for _ in 0..2 {
      _ = run_on(["a,,1,2,,,,b", "b,,1,1,,,,a"], "--turns 0")
      expect squares_now() == ["a", "b"]
    }
  })
}

test "kept words that are renamed are reported, in the order of the rows" with scenarios {
  with_tool(() => {
    drawing = "1 2 3\n4 5 6"
    (want, dad, gran) = ("want,,1,95", "Dad,People,1,30", "Gran,People,2,8")
    first: List<Text> = ["stopp,,1,60,yes", "want,,1,95,,,,need", "Mum,People,1,35", dad, gran]
    four_then_five = "stage-1.html: 4 words on 2 pages, within 1 turn\nstage-2.html: 5 words on 2 pages, within 1 turn"
    expect run_on(first, "--turns 1", drawing) == report([four_then_five])
    var book = book_at(2, drawing)
    expect (book[(1, 1, 1)], book[(2, 1, 2)], book.get((2, 2, 2))) == ("stopp", "Mum", none)

    nan = "Nan,People,1,50"
    second: List<Text> = ["Mummy,People,1,3,,,,mum", "stop,,1,60,yes,,,stopp", want, dad, gran, nan]
    expect run_on(second, "--turns 1", drawing) == report([
      "Kept 5 words in place from the last run",
      "Renamed: Mum to Mummy (People)",
      "Renamed: stopp to stop (no topic)",
      "stage-1.html: 5 words on 2 pages, within 1 turn",
      "stage-2.html: 6 words on 2 pages, within 1 turn",
    ])
    for page in 1..=2 { book[(page, 1, 1)] = "stop" }
    book[(2, 1, 2)] = "Mummy"
    book[(2, 2, 2)] = "Nan"
    expect book_at(2, drawing) == book
    finder = read_file("books/word-finder.html") else panic("there's a word finder")
    expect finder.contains("<td>Mummy</td>") and not finder.contains("<td>Mum</td>")

    settled: List<Text> = ["stop,,1,60,yes", "Mummy,People,1,3", nan]
    daddy = "Daddy,People,1,30,,,,Dad"
    expect try_on(settled + [want, "Daddy,Family,1,30,,,,Dad", gran], "--turns 1", drawing)
      == needs_drop(["Dad (People)"])
    twice = settled + [want, daddy, "Papa,People,1,9,,,,DAD", gran]
    expect try_on(twice, "--turns 1 --drop", drawing)
      == refused(`words.csv: line 7: "Papa" was "DAD", but so was "Daddy" on line 6`)

    last = settled + ["Granny,People,2,8,,,,Gran", daddy]
    expect run_on(last, "--turns 1 --taught 1 --drop", drawing) == report([
      "Kept 4 words in place from the last run",
      "Renamed: Dad to Daddy (People)",
      "No longer in the books: want (no topic)",
      four_then_five,
    ])
  })
}

test "a was is reported if it changes the capitals, and not if it changes nothing" with scenarios {
  with_tool(() => {
    _ = run_on(["mum,People,1,2", "Dad,People,1,1"], "--turns 0")
    expect run_on(["Mum,People,1,2,,,,MUM", "Dad,People,1,1,,,,dad"], "--turns 0") == report([
      "Kept 2 words in place from the last run",
      "Renamed: mum to Mum (People)",
      "stage-1.html: 2 words on 1 page, within 0 turns",
    ])
  })
}

test "swapping two spellings back says that it wasn't done" with scenarios {
  with_tool(() => {
    (drawing, mum, dad) = ("1 2 3\n4 5 6", "Mum,People,1,35", "Dad,People,1,30")
    _ = run_on(["yes,,1,9,,👍", "no,,1,8,,👎", mum, dad], "--turns 1", drawing)
    _ = run_on(["no,,1,9,,👍,,yes", "yes,,1,8,,👎,,no", mum, dad], "--turns 1", drawing)
    back: List<Text> = ["yes,,1,9,,👍,,NO", "Mummy,People,1,35,,,,Mum", "no,,1,8,,👎,,yes", dad]
    expect run_on(back, "--turns 1", drawing) == report([
      "Kept 4 words in place from the last run",
      "Not renamed, as the last run had the same was: no to yes (no topic)",
      "Renamed: Mum to Mummy (People)",
      "Not renamed, as the last run had the same was: yes to no (no topic)",
      "stage-1.html: 4 words on 2 pages, within 1 turn",
    ])
  })
}

test "a was that's passed over isn't reported if it names no other word, or its row is freed"
    with scenarios {
  with_tool(() => {
    rows: List<Text> = ["Mum,,1,4,,,,MUM", "Daddy,,1,3,,,,Dad", "Nan,,2,2,,,,Pop", "Pop,,1,1"]
    _ = run_on(rows, "--turns 0")
    expect run_on(["mum,,1,4,,,,MUM"] + rows[1..], "--turns 0 --taught 1")
      .starts_with("Kept 3 words in place from the last run\nstage-1.html")
  })
}

test "a was on the wrong row is refused, even with --drop" with scenarios {
  with_tool(() => {
    (cells, topic) =
      each(("People,1,5,", "People"), (",1,5,", "no topic"), ("A,1,5,yes", "no topic"))
    (mum, dad) = ("Mum,{cells}", "Dad,{cells}")
    _ = run_on([mum, dad], "--turns 1")
    options = "--turns 1 {each("", "--drop", "--taught 1")}"
    expect try_on([mum, dad, "Nan,{cells},,,MUM"], options) == wrong_was("Mum to Nan ({topic})")
    expect try_on(["{dad},,,Mum"], options) == wrong_was("Mum to Dad ({topic})")
    expect try_on([mum, "{dad},,,Mum"], options) == wrong_was("Mum to Dad ({topic})")
  })
}

test "the first renaming that would move a taught word is named" with scenarios {
  with_tool(() => {
    _ = run_on(["a,,1,4", "b,,1,3", "c,,1,2", "d,,1,1"], "--turns 0")
    expect try_on(["a,,1,1", "c,,1,1,,,,b", "e,,1,1,,,,a"], "--turns 0")
      == wrong_was("b to c (no topic)")
    expect try_on(["f,,1,1,,,,d", "e,,1,1,,,,a", "c,,1,1,,,,b", "a,,1,1"], "--turns 0")
      == wrong_was("a to e (no topic)")
  })
}

test "a was is only refused for a taught word's spelling" with scenarios {
  with_tool(() => {
    _ = run_on(["Dad,,1,2", "Gran,,2,1", "Pop,,2,1"], "--turns 0")
    options = "--turns 0 --taught 1"
    expect try_on(["Dad,,1,2,,,,Gran"], "{options} --drop") == wrong_was("Gran to Dad (no topic)")
    _ = run_on(["Pop,,1,2,,,,Dad", "Gran,,2,1", "Nan,,2,3,,,,Gran"], options)
    expect book_at(2, one_row).values() == ["Pop", "Nan", "Gran"]
  })
}

test "a renamed word's spelling can go to a new word in the next run" with scenarios {
  with_tool(() => {
    _ = run_on(["a,,1,2", "b,,1,1"], "--turns 0")
    rows: List<Text> = ["a,,1,9", "b,,1,1", "c,,1,1,,,,a"]
    expect try_on(rows, "--turns 0") == wrong_was("a to c (no topic)")
    _ = run_on(rows[1..], "--turns 0")
    for _ in 0..3 {
      expect not run_on(rows, "--turns 0").contains("Renamed")
      expect squares_now() == ["c", "b", "a"]
    }
  })
}

test "a taught word's spelling can go to another once it has been dropped" with scenarios {
  with_tool(() => {
    _ = run_on(["Mummy,,1,2", "Mum,,1,1"], "--turns 0")
    expect try_on(["Mummy,,1,2,,,,Mum"], "--turns 0") == wrong_was("Mum to Mummy (no topic)")
    expect run_on(["Mum,,1,1"], "--turns 0 --drop").contains("No longer in the books: Mummy")
    _ = run_on(["Mummy,,1,2,,,,Mum"], "--turns 0")
    expect book_at(1, one_row) == Map.of_pairs([((1, 1, 2), "Mummy")])
  })
}

// Pins in a first run, and what stands in their way in a later one.
import server/scenarios
import ./tool {
  book_at, grid, page_at, pin_refusal, refused, report, run_on, taught_rows, three_squares, try_on,
  with_tool,
}

test "a pin that's badly written, off the grid or out of reach is refused" with scenarios {
  with_tool(() => {
    expect pin_refusal(["tea,Food,1,1,,,B2"])
      == `line 2: the pin for "tea" is "B2", but has to be a row and a column, such as R2C3`
    cell = each("R0C1", "R1C0", "R3C1", "R1C4", "R{Int.max_value()}C1")
    expect pin_refusal(["tea,Food,1,1,,,{cell}"])
      == "line 2: \"tea\" is pinned to {cell}, but that's off the grid of 2 by 3"
    expect pin_refusal(["tea,Food,1,1", ",Food,,,,,r2c3"])
      == `line 3: the link to "Food" is pinned to R2C3, but that's out of reach`
  })
}

test "two pins on one square of one page are refused, whatever their stages" with scenarios {
  with_tool(() => {
    (help, apple) = ("help,,2,9,yes,,R1C1", "apple,Food,1,5,,,R1C1")
    expect pin_refusal([help, apple])
      == `line 3: "apple" is pinned to R1C1, but so is "help" on line 2`
    expect pin_refusal([apple, help])
      == `line 3: "help" is pinned to R1C1, but so is "apple" on line 2`
    expect pin_refusal([apple, "tea,FOOD,3,1,,,r1c1"])
      == `line 3: "tea" is pinned to R1C1, but so is "apple" on line 2`
    expect pin_refusal([",Food,,,,,R1C1", apple, "go,,1,1,,,R1C1"])
      == `line 4: "go" is pinned to R1C1, but so is the link to "Food" on line 2`
    expect pin_refusal([apple, "ball,Play,1,1,,,R1C1"], "--turns 0")
      == `line 3: "ball" is pinned to R1C1, but so is "apple" on line 2`
  })
}

test "a link's pin needs a topic with words, no other pin, and a book with pages" with scenarios {
  with_tool(() => {
    (link, apple) = (",Food,,,,,R1C1", "apple,Food,1,5")
    about = `line 2: the link to "Food" is pinned to R1C1, but`
    expect pin_refusal([link, each("", "stop,Food,1,1,yes")]) == "{about} that topic has no words"
    expect pin_refusal([link, apple, ",FOOD,,,,,R1C2"])
      == `line 4: the link to "FOOD" is pinned to R1C2, but it's already pinned on line 2`
    single = "{about} the book is a single board, which has no links"
    expect pin_refusal([link, apple], "--turns 0") == single
    expect pin_refusal([link, apple, "stop,,1,1,yes"], "--turns 2", "1 2") == single
  })
}

test "an unpinned urgent word and the way home go around the pins" with scenarios {
  with_tool(() => {
    rows: List<Text> = [
      "stop,,1,1,yes", "tea,Food,1,1,,,R1C1", "ball,Play,1,1,,,R2C2", "go,,1,1,,,R1C2",
      "no,,1,1,,,R2C1",
    ]
    _ = run_on(rows, "--turns 1", grid)
    expect page_at(1, 1) == ["Food page 2, go, stop", "no, Play page 3"]
    expect page_at(1, 2) == ["tea, blank, stop", "page 1, blank"]
    expect try_on(rows + ["help,,1,1,yes"], "--turns 1 --taught 0", grid)
      == refused("the pins leave 1 square free on every page, for 2 urgent words with no pin")
  })
}

test "the turns that a refusal suggests work with the pins" with scenarios {
  with_tool(() => {
    rows: List<Text> = [
      "yes,,1,2,,,R1C1", "no,,1,1,,,R1C2", "apple,Food,1,50,,,", "ball,Play,1,40,,,",
    ]
    expect try_on(rows, "--turns 1", three_squares) == refused(
      "the words don't fit with --turns 1. They need --turns 2, or more squares in reach"
    )
    expect run_on(rows, "--turns 2", three_squares)
      == report(["Followed 2 pins", "stage-1.html: 4 words on 4 pages, within 2 turns"])
  })
}

test "the page with a topic's pins has its name, even if another is needed sooner" with scenarios {
  with_tool(() => {
    _ = run_on(
      ["tea,Food,1,9", "jam,Food,2,1,,,R1C2", "egg,Food,2,1,,,R1C1"],
      "--turns 1",
      three_squares,
    )
    expect book_at(2, three_squares).values()
      == ["Food 2 page 3", "Food page 2", "egg", "jam", "page 1", "tea", "page 1"]
  })
}

test "a topic's earliest words join its pins on the first page, if there's room" with scenarios {
  with_tool(() => {
    pin = each(("R1C1", ""), ("", ",Food,,,,,R1C1"))
    rows = ["jam,Food,2,9,,,{pin.0}", "egg,Food,2,8", "tea,Food,1,1", copy pin.1]
    _ = run_on(rows, "--turns 1", three_squares)
    expect book_at(1, three_squares)
      == Map.of_pairs([((1, 1, 1), "Food page 2"), ((2, 1, 2), "tea"), ((2, 1, 3), "page 1")])
  })
}

test "pins are followed, and later runs move only what's free to move" with scenarios {
  with_tool(() => {
    (stop, want) = ("stop,,1,9,yes,,R2C2", "want,,1,90,,,")
    food: List<Text> = [",Food,,,,,R1C3", "apple,Food,1,50,,,R2C1"]
    stages = "stage-1.html: 5 words on 2 pages, within 1 turn\nstage-2.html: 6 words on 2 pages, within 1 turn"
    first = [stop, "yes,,1,1,,,R1C1", "no,,1,1,,,r1c2", want] + food + ["milk,Food,2,40,,,"]
    expect run_on(first, "--turns 1", grid) == report(["Followed 5 pins", stages])
    expect page_at(2, 1) == ["yes, no, Food page 2", "want, stop"]
    expect page_at(2, 2) == ["milk, blank, page 1", "apple, stop"]

    second = [stop, "yes,,1,1,,,", "no,,1,1,,,", want] + food + ["milk,Food,2,40,,,R1C2"]
    expect pin_refusal(second, "--turns 1 --drop").starts_with(
      `line 8: "milk" is pinned to R1C2, but that would move it from page 2, row 1, column 1.`
    )
    kept = "Kept 5 words in place from the last run"
    expect run_on(second, "--turns 1 --taught 1", grid) == report([kept, "Followed 4 pins", stages])
    expect page_at(2, 1) == ["yes, no, Food page 2", "want, stop"]
    expect page_at(2, 2) == ["blank, milk, page 1", "apple, stop"]
    expect page_at(1, 2) == ["blank, blank, page 1", "apple, stop"]

    expect pin_refusal(second + ["egg,Food,2,5,,,R1C3"], "--turns 1 --taught 1")
      .starts_with(`line 9: "egg" is pinned to R1C3, but the way home has to stay`)

    last = second.filter(row => row != want) + [",Play,,,,,R2C1", "ball,Play,2,7,,,"]
    expect pin_refusal(last).ends_with("want (no topic). If you mean that, add --drop")
    expect run_on(last, "--turns 1 --drop", grid) == report([
      kept,
      "No longer in the books: want (no topic)",
      "Followed 5 pins",
      "stage-1.html: 4 words on 2 pages, within 1 turn",
      "stage-2.html: 6 words on 3 pages, within 1 turn",
    ])
    expect page_at(1, 1) == ["yes, no, Food page 2", "blank, stop"]
    expect page_at(2, 1) == ["yes, no, Food page 2", "Play page 3, stop"]
  })
}

// Returns why a pin is refused, when the taught rows have this one in place of its namesake.
fn obstacle_to(row: Str) -> Text {
  others = taught_rows.filter(other => other.cut(',').0 != row.cut(',').0)
  refusal = pin_refusal([copy row] + others, "--turns 2 --drop --taught 1")
  expect refusal.starts_with("line 2: ") and refusal.ends_with(". To start over, use --taught 0")
  refusal.cut_text(", but ").1?.cut('.').0 else panic("it gives a reason")
}

test "a pin can't move a kept word or a link to one, even with --drop" with scenarios {
  with_tool(() => {
    _ = run_on(taught_rows, "--turns 2", grid)
    expect obstacle_to("stop,,1,5,yes,,R2C1")
      == "that would move it from every page, row 1, column 1"
    expect obstacle_to("want,,1,9,,,R2C1") == "that would move it from page 1, row 1, column 2"
    expect obstacle_to("tea,Food,3,4,,,R2C1") == "that would move it from page 2, row 1, column 2"
    expect obstacle_to(",Food,,,,,R2C1") == "that would move it from page 1, row 1, column 3"
  })
}

test "a pin can't take the square of a kept word, a link to one or the way home" with scenarios {
  with_tool(() => {
    _ = run_on(taught_rows, "--turns 2", grid)
    expect obstacle_to("new,{each("", "Food", "Play")},2,1,,,R1C1")
      == `"stop" has to stay on every page, row 1, column 1`
    expect obstacle_to("new,,2,1,{each("", "yes")},,R1C2")
      == `"want" has to stay on page 1, row 1, column 2`
    expect obstacle_to("new,Food,2,1,,,R1C3") == `"jam" has to stay on page 2, row 1, column 3`
    expect obstacle_to("new,,2,1,,,R1C3")
      == "the link to page 2 (Food) has to stay on page 1, row 1, column 3"
    expect obstacle_to("new,{each("Food,2,1,", "Play,2,1,", ",2,1,yes")},,R2C2")
      == "the way home has to stay on every page but the first, row 2, column 2"
  })
}

test "a taught word on a later page can't be pinned, even to its square" with scenarios {
  with_tool(() => {
    topic = each("", "Food")
    rows = ["a,{topic},1,9,,,", "b,{topic},1,8,,,", "c,{topic},1,2,,,", "d,{topic},1,1,,,"]
    _ = run_on(rows, "--turns 1", three_squares)
    page = if topic == "" { 2 } else { 3 }
    expect pin_refusal(rows[..3] + [rows[3] + "R1C2"], "--turns 1", three_squares)
      == "line 5: \"d\" is pinned to R1C2, but that would move it from page {page}, row 1, column 2. To let the words move that haven't been taught, give the pupil's stage with --taught"
  })
}

test "a link to untaught words gives way to a pin, and can be pinned elsewhere" with scenarios {
  with_tool(() => {
    _ = run_on(["ball,Play,1,9", "tea,Food,1,1"], "--turns 1", grid)
    rows: List<Text> = ["kite,Play,2,9", "tea,Food,1,1"]
    _ = run_on(rows, "--turns 1 --drop", grid)
    expect page_at(2, 1) == ["Play page 2, Food page 3, blank", "blank, blank"]
    _ = run_on(rows + [",Play,,,,,R2C2"], "--turns 1 --taught 1", grid)
    expect page_at(2, 1) == ["blank, Food page 3, blank", "blank, Play page 2"]
    _ = run_on(rows + ["go,,1,1,,,R2C2"], "--turns 1 --taught 1", grid)
    expect page_at(2, 1) == ["Play page 4, Food page 3, blank", "blank, go"]
  })
}

test "a link that gives way doesn't pass its topic's pins to a page that's been learned"
    with scenarios {
  with_tool(() => {
    rows: List<Text> = ["tea,Food,1,9", "jam,Food,2,1,,,R1C1", "egg,Food,2,1,,,R1C2"]
    _ = run_on(rows, "--turns 1", three_squares)
    _ = run_on(rows + ["go,,1,1,,,R1C2"], "--turns 1 --taught 1", three_squares)
    expect book_at(2, three_squares).values()
      == ["Food 2 page 3", "go", "Food page 2", "jam", "egg", "page 1", "tea", "page 1"]
  })
}

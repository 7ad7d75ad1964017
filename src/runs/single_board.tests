// Pins on a book that is a single board, or that was one.
import server/scenarios
import ./tool {
  book_at, give_stage, grid, page_at, pin_refusal, report, run_on, three_squares, with_tool,
}

test "pins that leave no way home make a single board, if it all fits on one" with scenarios {
  with_tool(() => {
    rows: List<Text> = ["tea,Food,1,9,,,R1C3", "jam,Food,1,1,,,R1C1", "ball,Play,1,1,,,R1C2"]
    extra = each("go,,1,1", "kite,Play,1,1,,,R1C1", ",Food,,,,,R1C1")
    expect pin_refusal(rows + [extra], "--turns 2", three_squares)
      .contains("don't fit with any number of turns")
    _ = run_on(rows, "--turns 2", three_squares)
    expect book_at(1, three_squares).values() == ["jam", "ball", "tea"]
  })
}

test "a topic whose words are all kept on the home page has no link to pin" with scenarios {
  with_tool(() => {
    _ = run_on(["tea,Food,1,1"], "--turns 0", grid)
    expect pin_refusal([",Food,,,,,R1C2", "tea,Food,1,1"], "--turns 1 --taught 1")
      == `line 2: the link to "Food" is pinned to R1C2, but that topic has no page, since its words are all kept on the home page. To start over, use --taught 0`
  })
}

const take_pin_off = "It was taught on a single board, and the book now needs more pages. Take its pin off, and it will stay where it is"

test "a topic's pins are on the home page while the book is a single board" with scenarios {
  with_tool(() => {
    rows: List<Text> = ["tea,Food,1,1,,,R2C2", "jam,Food,1,9"]
    expect run_on(rows, "--turns 0", grid)
      == report(["Followed 1 pin", "stage-1.html: 2 words on 1 page, within 0 turns"])
    _ = run_on(rows + ["go,,1,1"], "--turns 1", grid)
    expect page_at(1, 1) == ["jam, go, blank", "blank, tea"]

    more = ["go,,1,1", "egg,{each("Food", "Play")},1,1"]
    moves = "but that would move it from page 1, row 2, column 2"
    outgrown = "line 2: \"tea\" is pinned to R2C2, {moves}. {take_pin_off}. {give_stage}"
    expect pin_refusal(rows + more) == outgrown
    _ = run_on(["tea,Food,1,1", "jam,Food,1,9"] + more, "--turns 1", grid)
    expect book_at(1)[(1, 2, 2)] == "tea"

    // The pin can't be put back. One for another square would be a move on a single board too.
    expect pin_refusal(rows + more) == outgrown
    expect pin_refusal(["tea,Food,1,1,,,R2C1", "jam,Food,1,9"] + more)
      == "line 2: \"tea\" is pinned to R2C1, {moves}. {give_stage}"
  })
}

test "a pin that holds the book to a single board is named, even if that's full" with scenarios {
  with_tool(() => {
    (yes, drawing) = ("yes,,1,9,,,R1C1", "1 2 3\n4 5 6")
    expect run_on([yes, "milk,Food,1,5,,,R1C2"], "--turns 0", drawing)
      == report(["Followed 2 pins", "stage-1.html: 2 words on 1 page, within 0 turns"])
    foods = ["apple", "bread", "cake", "egg", "fish"].map(word => "{word},Food,2,3")
    expect pin_refusal([yes, "milk,Food,1,5,,,R1C2"] + foods, "--turns {each(0, 1)}", drawing)
      == "line 3: \"milk\" is pinned to R1C2, but that would move it from page 1, row 1, column 2. {take_pin_off}. {give_stage}"
    _ = run_on([yes, "milk,Food,1,5"] + foods, "--turns 1", drawing)
    expect book_at(1, drawing)[(1, 1, 2)] == "milk"
  })
}

test "pins from a single board are only blamed if the words would fit without them" with scenarios {
  with_tool(() => {
    (tea, jam) = ("tea,Food,1,9,,,R1C1", "jam,Food,1,1,,,R1C2")
    _ = run_on([tea, jam], "--turns 0", three_squares)

    // With ball's, the pins leave no square for the way home.
    play: List<Text> = ["ball,Play,1,1,,,R1C3", "kite,Play,1,1"]
    both = pin_refusal([tea, jam] + play, "--turns 1", three_squares)
    expect both.starts_with(`line 2: "tea"`) and both.contains(take_pin_off)
    one = pin_refusal(["tea,Food,1,9", jam] + play, "--turns 1", three_squares)
    expect one.starts_with(`line 3: "jam"`) and one.contains(take_pin_off)

    // This one leaves no square for a link.
    expect pin_refusal([tea, jam, "go,,1,1,,,R1C3", "ball,Play,1,1"], "--turns 1", three_squares)
      .starts_with("boards: the words don't fit with any number of turns")
    _ = run_on(["tea,Food,1,9", "jam,Food,1,1"] + play, "--turns 1", three_squares)
  })
}

// Topics that come and go, and the titles of their links.
import server/scenarios { run_command, write_file }
import /src/reading { link_to }
import ./tool {
  book_at, example_reach, example_words, first_link, happy, one_row, refused, report, run_on,
  three_squares, try_on, with_tool,
}

const all_year: List<Text> = ["milk,Food,1,4,,", "orange,Colors,1,3,,", "red,Colors,1,2,,"]

// Returns the titles of the first book's links on the home page, in reading order.
fn home_links(drawing: Str) -> List<Text> {
  book_at(1, drawing).filter_map((spot, text) => {
    (title, page) = text.cut_text(" page ")
    if spot.0 == 1 and page is not none { "{title}" } else { none }
  })
}

test "one topic is swapped for another on a full home page, once it's meant" with scenarios {
  with_tool(() => {
    winter = ["snow,Winter,1,9,,", "cold,Winter,1,8,,", "orange,Food,1,5,,"] + all_year
    summer = ["sun,Summer,1,9,,", "hot,Summer,1,8,,"] + all_year
    six_words = "stage-1.html: 6 words on 4 pages, within 1 turn"
    five_words = "stage-1.html: 5 words on 4 pages, within 1 turn"
    expect run_on(winter, "--turns 1", three_squares) == report([six_words])
    expect try_on(summer, "--turns 1", three_squares) == refused(
      "this list takes 3 taught words out of the books: snow (Winter), cold (Winter), orange (Food). If you mean that, add --drop"
    )
    expect run_on(winter, "--turns 1", three_squares)
      == report(["Kept 6 words in place from the last run", six_words])
    expect run_on(summer, "--turns 1 --drop", three_squares) == report([
      "Kept 3 words in place from the last run",
      "No longer in the books: snow (Winter)",
      "No longer in the books: cold (Winter)",
      "No longer in the books: orange (Food)",
      five_words,
    ])
    expect home_links(three_squares) == ["Summer", "Food", "Colors"]
    expect run_on(summer, "--turns 1 --drop", three_squares)
      == report(["Kept 5 words in place from the last run", five_words])
  })
}

test "a new topic gets the square of one that's taken off the example" with scenarios {
  with_tool(() => {
    make_example = "words.csv reach.txt --turns {each(1, 2)} --out books"
    write_file("reach.txt", example_reach)
    write_file("words.csv", example_words)
    expect run_command(make_example).exit_code == 0
    before = book_at(3, example_reach)

    rows = example_words.lines().filter(row => not row.contains(",Places,"))
    write_file("words.csv", rows.join("\n") + "\ncat,Pets,2,9,,\ndog,Pets,2,8,,")
    expect run_command("{make_example} --drop").stderr == ""
    after = book_at(3, example_reach)
    expect after[link_to(before, 6)].starts_with("Pets page ")
    for spot, text in before {
      if spot.0 != 6 and spot != link_to(before, 6) { expect after.get(spot) == text }
    }
  })
}

test "a refusal for lack of room doesn't advise --taught if it was given" with scenarios {
  with_tool(() => {
    summer = ["sun,Summer,1,9,,", "hot,Summer,1,8,,"] + all_year
    _ = run_on(summer, "--turns 1", three_squares)
    expect try_on(summer + ["cat,Pets,2,5,,"], "--turns 1 --taught 1", three_squares) == refused(
      "the words don't fit with any number of turns. They need more squares in reach, or fewer urgent words. To start over, use --taught 0"
    )
    expect try_on(summer + ["stop,,2,5,yes,"], "--turns 1 --taught 1", three_squares) == refused(
      "a new urgent word needs a square that's free on every page. To start over, use --taught 0"
    )
  })
}

test "a topic's capitals can be corrected in a later run" with scenarios {
  with_tool(() => {
    _ = run_on(["happy,fEELINGS,1,5,,😀"], "--turns 1")
    expect run_on([happy], "--turns 1").starts_with("Kept 1 word in place from the last run\nstage")
    expect first_link() == "Feelings 😀 page 2"
  })
}

test "a topic's second page doesn't take the title of another topic" with scenarios {
  with_tool(() => {
    foods: List<Text> = [
      "apple,Food,1,9,,", "milk,Food,1,8,,", "egg,Food,1,7,,", "rice,Food,1,6,,",
      "soup,Food 2,1,5,,",
    ]
    expect run_on(foods + ["go,,1,1,,"], "--turns 1")
      == report(["stage-1.html: 6 words on 4 pages, within 1 turn"])
    expect home_links(one_row) == ["Food", "Food 3", "Food 2"]
    expect run_on(foods, "--turns 1 --drop") == report([
      "Kept 5 words in place from the last run",
      "No longer in the books: go (no topic)",
      "stage-1.html: 5 words on 4 pages, within 1 turn",
    ])
    expect home_links(one_row) == ["Food", "Food 3", "Food 2"]
  })
}

test "the core words' second page doesn't take the title of a topic" with scenarios {
  with_tool(() => {
    _ = run_on(
      ["big,more words,1,9,,", "go,,1,5,,", "up,,1,1,,", "in,,1,1,,"],
      "--turns 1",
      three_squares,
    )
    expect home_links(three_squares) == ["more words", "More words 2"]
  })
}

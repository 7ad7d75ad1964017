import ./planner { Refusal }
import ./reach
import ./reading { Spot, destination, read_book, read_markings, turns_by_page }
import ./samples { Columns, Efforts, Samples, Turns, folded, html_of, reach_of, topic_of, words_of }

test "the printed books keep the rules" (
  samples: Samples,
  efforts: Efforts,
  columns: Columns,
  max_turns: Turns,
) {
  (words, reach) = (words_of(samples), folded(reach_of(efforts), columns))
  layout = planner.lay_out(words, reach, max_turns) catch Refusal(_) { return }
  var earlier = Map<Spot, Text>()
  for stage in layout.stages() {
    squares = read_book(html_of(layout, stage), reach)
    turns = turns_by_page(squares)
    expect earlier.all((spot, text) => squares.get(spot) == text)
    for (page, row, column), text in squares {
      expect turns[page] <= max_turns
      expect reach.efforts[(row - 1) * reach.columns + column - 1] is not none
      if destination(text) is some(next) { expect squares.any((spot, _) => spot.0 == next) }
    }

    for word in words {
      spots = squares.keys().filter(spot => squares[spot] == word.text)
      expect spots.size
        == if word.stage > stage { 0 } else if word.is_urgent { turns.size } else { 1 }
      expect spots.all(((_, row, column)) => (row, column) == (spots[0].1, spots[0].2))
    }

    earlier = squares
  }
}

test "a word is printed as it's written, with its symbol" {
  grid = reach.parse("1")
  layout = planner.lay_out([Word { text: "<b>&", picture: "☺" }], grid, 0)
  expect read_book(html_of(layout, 1), grid).values() == ["&lt;b&gt;&amp; ☺"]
}

test "each word is printed in its own row and column, on a grid of any shape" {
  (rows, columns) = (each(1, 4, 5, 12), each(1, 6, 12))
  grid = reach.parse(("1 ".repeat(columns) + "\n").repeat(rows))
  words =
    List.filled_by(rows * columns, at => Word { text: "{at / columns + 1}-{at % columns + 1}" })
  squares = read_book(html_of(planner.lay_out(words, grid, 0), 1), grid)
  expect squares.size == words.size
  expect squares.all(((page, row, column), text) => page == 1 and text == "{row}-{column}")
}

test "a page is headed by its topic, and the link to it has the same title and color" {
  words = topic_of("Food", 5) + topic_of("Play", 2) + [Word { text: "want" }]
  layout = planner.lay_out(words, reach.parse("1 2 3 4"), 2)
  (headings, links) = read_markings(html_of(layout, 1))
  expect headings.values().map(page => page.title) == ["Home page", "Food", "Food 2", "Play"]
  expect links == Map.of_pairs([2, 3, 4].map(page => (page, headings[page])))
  expect headings[2].color == headings[3].color
  expect Set.of(headings.values().map(page => page.color)).size == 3
}

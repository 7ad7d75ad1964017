import ./planner { Refusal }
import ./reach
import ./reading { between, destination, read_book, read_finder }
import ./samples { Columns, Efforts, Samples, Turns, folded, html_of, reach_of, words_of }
import ./vocabulary { Word }

fn tables(layout: Layout) -> List<List<List<Text>>> {
  read_finder(render(layout, signs.for_pages(layout)).into_text())
}

fn number(text: Str) -> Int { text.to_int() else panic("the finder has a number here") }

test "words are in alphabetical order, whatever their capitals and accents" {
  words = [
    Word { text: "Zoe", topic: "People", stage: 2 },
    Word { text: "stop", is_urgent: true },
    Word { text: "éclair", frequency: 2 },
  ]
  [by_word, by_stage] = tables(planner.lay_out(words, reach.parse("x 4\n1 2\n3 x"), 1))
    else panic("there are two tables")
  expect by_word == [
    ["éclair", "1", "", "1", "2", "2"],
    ["stop", "1", "", "every", "2", "1"],
    ["Zoe", "2", "People", "2", "2", "2"],
  ]
  expect by_stage == [["1", "1", "éclair, stop"], ["2", "1, 2", "Zoe"]]
}

test "its directions lead to each word in the book" (
  samples: Samples,
  efforts: Efforts,
  columns: Columns,
  turns: Turns,
) {
  (words, grid) = (words_of(samples), folded(reach_of(efforts), columns))
  layout = planner.lay_out(words, grid, turns) catch Refusal(_) { return }
  books = Map.of(layout.stages(), stage => (Int(stage), read_book(html_of(layout, stage), grid)))
  rows = tables(layout)[0]
  expect rows.map(cells => cells[0]) == words.map(word => word.text).sorted()
  for cells in rows {
    [word, stage, links, page, row, column] = cells else panic("a row has six cells")
    squares = books[number(stage)]
    var open_page = 1
    for link in links.split_text(" → ").filter(name => name != "") {
      spot = squares.keys()
          .first_where(at => at.0 == open_page and squares[at].starts_with("{link} page "))
        else panic("the link is on the open page")
      open_page = destination(squares[spot]) else panic("a link has a page number")
    }

    expect page == "every" or number(page) == open_page
    expect squares.get((open_page, number(row), number(column))) == word
  }
}

test "the pages to print are just those that differ" (
  samples: Samples,
  efforts: Efforts,
  turns: Turns,
) {
  layout = planner.lay_out(words_of(samples), reach_of(efforts), turns) catch Refusal(_) { return }
  var binder = List<Text>()
  for cells in tables(layout)[1] {
    sheets = between(html_of(layout, number(cells[0])), "<svg class=\"sheet\"", "\n</svg>")
    changed =
      List.filled_by(sheets.size, index => index).filter(index => not binder.has(sheets[index]))
    expect cells[1] == changed.map(index => "{index + 1}").join(", ")
    binder = sheets
  }
}

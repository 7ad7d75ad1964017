// Checks all that a run printed, as an adult would: every stage's book, beside the list and the
// word finder. It never sees a plan.
import ./reading { Spot, destination, gif_named, is_behind, link_to, turns_by_page }
import ./vocabulary { Word }

// `books` has each stage's squares, in order. `finder` has the cells of the word finder's tables.
pub data Binder { books: Map<Int, Map<Spot, Text>>, finder: List<List<List<Text>>> }

pub fn Binder.last_book(self) -> Map<Spot, Text> {
  @books.values().last() else panic("it has a book")
}

pub fn printed_picture(word: Word) -> Text? {
  word.picture.map(name => if name.ends_with(".gif") { gif_named(name) } else { copy name })
}

// What a word's square reads as.
pub fn printed(word: Word) -> Text {
  if printed_picture(word) is some(picture) { "{word.text} {picture}" } else { word.text }
}

// `spots` says where each word is in the last book. Returns the lines that the run should have
// printed about the stages.
pub fn Binder.check(self, words: [Word], spots: [Spot], max_turns: Int) -> List<Text> {
  expect @books.keys() == Set.of(words.map(word => Int(word.stage))).keys().sorted()
  var summary = List<Text>()
  for stage, book in @books {
    expect book == expected_book(@last_book(), words, spots, stage)
    turns = turns_by_page(book)
    expect Set.of(turns.keys()) == pages_in(book)
    most = turns.values().max() else panic("there's a home page")
    expect most <= max_turns
    count = words.count(word => word.stage <= stage).with_noun("word", "words")
    pages = turns.size.with_noun("page", "pages")
    summary.push("stage-{stage}.html: {count} on {pages}, within {most.with_noun("turn", "turns")}")
  }

  @check_directions(words, spots)
  @check_additions(words)
  summary
}

fn pages_in(book: Map<Spot, Text>) -> Set<Int> { Set.of(book.keys().map(spot => spot.0)) }

// A book has the words so far, the links that lead to them and the ways home, just as the last
// book has them, and nothing else.
fn expected_book(
  last: Map<Spot, Text>,
  words: [Word],
  spots: [Spot],
  stage: Int,
) -> Map<Spot, Text> {
  due = List.filled_by(words.size, index => index).filter(index => words[index].stage <= stage)
  pages =
    pages_in(last).keys().filter(page => due.any(index => is_behind(last, spots[index], page)))
  var book = copy last
  book.retain((spot, text) => pages.has(spot.0) and destination(text) is some(to) and pages.has(to))
  for page in pages {
    expect book.count((spot, text) => spot.0 == page and text == "page 1")
      == if page == 1 { 0 } else { 1 }
  }

  for index in due {
    (own_page, row, column) = spots[index]
    for page in pages.filter(page => page == own_page or words[index].is_urgent) {
      expect not book.has((page, row, column))
      book[(page, row, column)] = printed(words[index])
    }
  }

  book
}

// Each word has one row, which leads to its square in the book that the row names.
fn Binder.check_directions(self, words: [Word], spots: [Spot]) {
  expect @finder[0].size == words.size
  for index, word in words {
    (page, row, column) = spots[index]
    square: List<Text> = [if word.is_urgent { "every" } else { "{page}" }, "{row}", "{column}"]
    found = @finder[0].filter(cells => cells[3..] == square)
    expect found.map(cells => (cells[0], cells[1])) == [(word.text, "{word.stage}")]

    book = @books[word.stage]
    var open_page = page
    for title in found[0][2].split_text(" → ").filter(name => name != "").reversed() {
      link = link_to(book, open_page)
      label = book[link].trim_suffix(" page {open_page}")
      expect label == title or words.any(lender => label == printed(Word { ..lender, text: title }))
      open_page = link.0
    }

    expect open_page == 1
  }
}

// Each stage has a row, with the pages that differ from the book before, and its new words.
fn Binder.check_additions(self, words: [Word]) {
  expect @finder[1].map(cells => cells[0]) == @books.keys().map(stage => "{stage}")
  var before = Map<Spot, Text>()
  for number, stage in @books.keys() {
    changed =
      @books[stage].filter_map((spot, text) => if before.get(spot) == text { none } else { spot.0 })
    expect @finder[1][number][1] == Set.of(changed).keys().sorted().map(page => "{page}").join(", ")
    expect @finder[1][number][2].split_text(", ").map(text => "{text}").sorted()
      == words.filter(word => word.stage == stage).map(word => word.text).sorted()
    before = @books[stage]
  }
}

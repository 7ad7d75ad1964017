// What has to stay where it is when the teacher changes the list of a book that's in use.
import unicode
import ./giving_way
import ./layout { Layout, Page, Place, is_single_board }
import ./links { LearnedLink }
import ./matching { KeptWord, Matched }
import ./pinning { Pin }
import ./reach { Reach }
import ./renaming { Rename }
import ./ties { Ties }
import ./vocabulary { Word, WordKey, topic_key }

// The earlier book's pages up to the last that has a kept word, and those words, by the `Word.key`
// that they have now. The default keeps nothing but an empty home page.
pub data Kept {
  pages: List<Page> = [Page { topic: none, link: none }],
  home_square: Size? = none,
  words: Map<WordKey, KeptWord> = Map(),
  links: List<LearnedLink> = [],
  ties: Ties = :by_row,
}

pub type Conflict =
  | grid_changed(rows: Size, columns: Size)
  | out_of_reach(row: Size, column: Size)
  | too_few_turns(needed: Size)
  | word_would_move(Text)
  | misplaced_was(Rename)

pub Conflict is Shown {
  fn text(self) -> Text {
    match self {
      :grid_changed(rows, columns) => "the earlier books have a grid of {rows} by {columns}"
      :out_of_reach(row, column) =>
        "the earlier books use row {row + 1}, column {column + 1}, which is now out of reach"
      :too_few_turns(needed) => "the earlier books need --turns {needed}"
      :word_would_move(word) => "\"{word}\" would move, since its topic or urgency has changed"
      :misplaced_was(rename) => "renaming {rename.text()} would move a taught word"
    }
  }
}

// Keeps the words that stay, and the pages and links that they need. The pins have passed
// `pinning.check`.
pub fn keep(
  earlier: Layout,
  take matched: Matched,
  words: [Word],
  reach: Reach,
  max_turns: u8,
  pins: [Pin] = [],
) -> Kept {
  claim if succeeds { result.words == (old matched).staying }
  claim if succeeds {
    keeps_ways(earlier, words, reach, not pins.is_empty(), result)
  }

  if matched.staying.is_empty() { return Kept { words: take matched.staying } }
  pages = pages_to_keep(earlier.plan.pages, matched.staying, words, pins, reach)
  home_square = if is_single_board(pages) { none } else { earlier.plan.home_square }
  learned = links.learned_in(earlier, pages_with(matched.staying), matched.renames)
  tie_rule = ties.choose(earlier, matched, words, learned)
  kept = Kept { pages, home_square, words: take matched.staying, links: learned, ties: tie_rule }
  refuse_new_limits(earlier, kept, reach, max_turns)
  kept
}

fn pages_with(staying: Map<WordKey, KeptWord>) -> Set<Size> {
  Set.of(staying.values().map(word => word.place.page))
}

// Pages keep their numbers too, so even one that has been emptied stays if a later one does.
fn pages_to_keep(
  earlier: [Page],
  staying: Map<WordKey, KeptWord>,
  words: [Word],
  pins: [Pin],
  reach: Reach,
) -> List<Page> {
  claim keeps_pages(earlier, result, staying, words, not pins.is_empty())
  claim every _, word in staying { word.place.page < result.size }

  word_pages = pages_with(staying)
  last_page = word_pages.keys().max() else panic("a word is kept")
  listed = close_gone_topics(earlier[..last_page + 1], word_pages, words)
  word_places = Set.of(staying.values().map(word => word.place))
  giving_way.to_pins(listed, links.ways_to(earlier, word_pages), word_places, pins, words, reach)
}

// Takes the links from the pages of topics that no row has, which frees their squares. A plan that
// was edited by hand may have something behind such a link, and then it stays.
fn close_gone_topics(earlier: [Page], word_pages: Set<Size>, words: [Word]) -> List<Page> {
  claim result.size == earlier.size
  claim every number, page in result { is_same_or_closed(earlier[number], page, words) }

  topics = Set.of(words.map(word => word.key().topic))
  var pages = copy earlier, needed = copy word_pages
  for number, page in reverse earlier {
    link = page.link else continue
    if needed.has(number) or page.topic is none or topics.has(topic_key(page.topic)) {
      needed.add(link.page)
    } else {
      pages[number].link = none
    }
  }

  pages
}

fn refuse_new_limits(earlier: Layout, kept: Kept, reach: Reach, max_turns: u8) {
  claim if succeeds {
    reach.columns == earlier.plan.reach.columns and reach.rows() == earlier.plan.reach.rows()
  }

  grid = earlier.plan.reach
  if grid.columns != reach.columns or grid.rows() != reach.rows() {
    fail Conflict.grid_changed(grid.rows(), grid.columns)
  }

  for square in kept.squares() {
    (row, column) = grid.position(square)
    if not reach.allows(square) { fail Conflict.out_of_reach(row, column) }
  }

  deepest = List.filled_by(kept.pages.size, page => links.route(kept.pages, page).size).max()
  if deepest is some(turns) and turns > max_turns { fail Conflict.too_few_turns(turns) }
}

// Returns the places of the words and links that stay.
pub fn Kept.taken(self) -> Set<Place> {
  Set.of(@words.values().map(word => word.place) + @pages.filter_map(page => page.link))
}

// Returns the squares that are taken on any page.
pub fn Kept.squares(self) -> Set<Size> {
  var squares = Set.of(@taken().keys().map(place => place.square))
  if @home_square is some(square) { squares.add(square) }
  squares
}

// The grid is kept too, and the pages up to each kept word's, and the way home from there.
pub spec fn keeps_ways(
  earlier: Layout,
  words: [Word],
  reach: Reach,
  has_pins: Bool,
  kept: Kept,
) -> Bool {
  opaque

  kept.words.is_empty()
    or (reach.columns == earlier.plan.reach.columns
      and reach.rows() == earlier.plan.reach.rows()
      and keeps_pages(earlier.plan.pages, kept.pages, kept.words, words, has_pins)
      and every _, word in kept.words {
        word.place.page < kept.pages.size
          and (word.place.page == 0 or kept.home_square == earlier.plan.home_square)
      })
}

// A topic that has gone may lose its links, and pins may change any that lead to no kept word.
spec fn keeps_pages(
  earlier: [Page],
  later: [Page],
  staying: Map<WordKey, KeptWord>,
  words: [Word],
  has_pins: Bool,
) -> Bool {
  later.size <= earlier.size and every number, page in later {
    is_same_or_closed(earlier[number], page, words)
      or (has_pins
        and page.topic == earlier[number].topic
        and every _, word in staying { not links.is_on_way(earlier, number, word.place.page) })
  }
}

spec fn is_same_or_closed(was: Page, now: Page, words: [Word]) -> Bool {
  now == was
    or (now == Page { ..was, link: none }
      and was.topic is some(name)
      and every word in words { word.key().topic != unicode.name_key(name) })
}

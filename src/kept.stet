// What has to stay where it is when the teacher changes the list of a book that's in use.
import unicode
import ./giving_way
import ./layout { Layout, Page, Place, counts_as_taught, is_single_board }
import ./links { LearnedLink }
import ./pinning { Pin }
import ./reach { Reach }
import ./renaming { Outcome, Rename, Renames, is_same_word }
import ./ties { Ties }
import ./vocabulary { Stage, Word, WordKey, topic_key }

pub data KeptWord { place: Place, earliest_stage: Stage }

// The earlier book's first pages, and its taught words, by the `Word.key` that they have now. The
// default keeps nothing but an empty home page.
pub data Kept {
  pages: List<Page> = [Page { topic: none, link: none }],
  home_square: Size? = none,
  words: Map<WordKey, KeptWord> = Map(),
  links: List<LearnedLink> = [],
  ties: Ties = :by_row,
  dropped: List<Word> = [],       // Taught words that the list no longer has.
  renamings: List<Outcome> = [],  // What became of the `was` on each kept word's row.
}

pub type Conflict =
  | grid_changed(rows: Size, columns: Size)
  | out_of_reach(row: Size, column: Size)
  | too_few_turns(needed: Size)
  | word_would_move(Text)
  | misplaced_was(Rename)

pub Conflict is Shown {
  fn text(self) -> Text {
    match self {
      :grid_changed(rows, columns) => "the earlier books have a grid of {rows} by {columns}"
      :out_of_reach(row, column) =>
        "the earlier books use row {row + 1}, column {column + 1}, which is now out of reach"
      :too_few_turns(needed) => "the earlier books need --turns {needed}"
      :word_would_move(word) => "\"{word}\" would move, since its topic or urgency has changed"
      :misplaced_was(rename) => "renaming {rename.text()} would move a taught word"
    }
  }
}

// Keeps each word of `earlier` that has been in a stage up to `taught`, and that's still in
// `words`. The pins have passed `pinning.check`.
pub fn keep(
  earlier: Layout,
  taught: Int,
  words: [Word],
  reach: Reach,
  max_turns: u8,
  pins: [Pin] = [],
) -> Kept {
  proved require vocabulary.are_distinct(words), vocabulary.have_distinct_old_keys(words)
  claim if succeeds { keeps_words(earlier, taught, words, result.words) }
  claim if succeeds {
    keeps_ways(earlier, words, reach, not pins.is_empty(), result)
  }

  claim if succeeds { renaming.keeps_spellings(earlier, taught, words) }

  // A word that hasn't been taught is free to move.
  claim if succeeds {
    every _, word in result.words { word.earliest_stage <= taught }
  }

  // A taught word's change of topic or urgency is refused.
  claim if succeeds {
    every entry in earlier.plan.entries {
      every word in words {
        if counts_as_taught(entry, taught) and word.key().spelling == entry.word.key().spelling {
          (any other in words { is_same_word(earlier, words, entry.word, other) })
            or any other in earlier.plan.entries { is_same_word(earlier, words, other.word, word) }
        }
      }
    }
  }

  // Any taught word that isn't kept is among those that are reported.
  claim if succeeds {
    every entry in earlier.plan.entries {
      if counts_as_taught(entry, taught) {
        result.dropped.has(entry.word) or any word in words {
          is_same_word(earlier, words, entry.word, word) and result.words.has(word.key())
        }
      }
    }
  }

  // So if none is reported, the list has them all.
  claim if succeeds and result.dropped.is_empty() {
    every entry in earlier.plan.entries {
      if counts_as_taught(entry, taught) {
        any word in words { is_same_word(earlier, words, entry.word, word) }
      }
    }
  }

  renames = renaming.find(earlier, words)
  if renames.first_misplaced(earlier, taught, words) is some(rename) {
    fail Conflict.misplaced_was(rename)
  }

  (staying, dropped) = sort_taught(earlier, taught, words, renames)
  known = Set.of(earlier.plan.entries.filter_map(entry => renames.key_now(entry.word)))
  refuse_moves(known, words, dropped)
  prove every key in known {
    any entry in earlier.plan.entries {
      renames.key_now(entry.word) returns _ and renames.key_now(entry.word) == key
    }
  }

  prove every word in words {
    if word.key() returns key and known.has(key) {
      any entry in earlier.plan.entries { is_same_word(earlier, words, entry.word, word) }
    }
  }

  if staying.is_empty() { return Kept { dropped } }

  pages = pages_to_keep(earlier.plan.pages, staying, words, pins, reach)
  home_square = if is_single_board(pages) { none } else { earlier.plan.home_square }
  learned = links.learned_in(earlier, pages_with(staying), renames)
  tie_rule = ties.choose(earlier, words, renames, known, staying, learned)
  renamings = renames.outcomes.filter(outcome => staying.has(outcome.rename.to.key()))
  kept = Kept {
    pages,
    home_square,
    words: staying,
    links: learned,
    ties: tie_rule,
    dropped,
    renamings,
  }

  refuse_new_limits(earlier, kept, reach, max_turns)
  kept
}

// Returns the taught words that are still listed, and those that aren't.
fn sort_taught(
  earlier: Layout,
  taught: Int,
  words: [Word],
  renames: Renames,
) -> (Map<WordKey, KeptWord>, List<Word>) {
  proved require vocabulary.are_distinct(words), renames.agree_with(earlier, words)
  claim keeps_words(earlier, taught, words, result.0)
  claim every _, word in result.0 { word.earliest_stage <= taught }
  claim every entry in earlier.plan.entries {
    if counts_as_taught(entry, taught) {
      result.1.has(entry.word) or any word in words {
        is_same_word(earlier, words, entry.word, word) and result.0.has(word.key())
      }
    }
  }

  listed = Set.of(words.map(word => word.key()))
  var staying = Map<WordKey, KeptWord>(), dropped = List<Word>()
  prove every key in listed {
    any word in words { word.key() == key }
  }

  prove every word in words { word.key() returns _ and listed.has(word.key()) }
  for at, entry in earlier.plan.entries {
    invariant every key, kept in staying {
      any done in earlier.plan.entries[..at] {
        done.place == kept.place
          and done.earliest_stage() == kept.earliest_stage
          and kept.earliest_stage <= taught
          and any word in words {
            word.key() == key and is_same_word(earlier, words, done.word, word)
          }
      }
    }

    invariant every done in earlier.plan.entries[..at] {
      every word in words {
        if counts_as_taught(done, taught) and is_same_word(earlier, words, done.word, word) {
          staying.has(word.key())
        }
      }
    }

    invariant every done in earlier.plan.entries[..at] {
      if counts_as_taught(done, taught) {
        dropped.has(done.word)
          or any word in words { is_same_word(earlier, words, done.word, word) }
      }
    }

    if not entry.is_taught(taught) { continue }
    if renames.key_now(entry.word) is some(key) and listed.has(key) {
      staying[key] = KeptWord { place: entry.place, earliest_stage: entry.earliest_stage() }
    } else {
      dropped.push(entry.word)
    }
  }

  proof renaming.words_stay_apart(earlier, words)
  (staying, dropped)
}

// Each taught word that's still listed is kept, with the place and the earliest stage that it had.
pub spec fn keeps_words(
  earlier: Layout,
  taught: Int,
  words: [Word],
  kept: Map<WordKey, KeptWord>,
) -> Bool {
  opaque

  every entry in earlier.plan.entries {
    every word in words {
      if counts_as_taught(entry, taught) and is_same_word(earlier, words, entry.word, word) {
        kept.get(word.key()) is some(staying)
          and staying.place == entry.place
          and staying.earliest_stage == entry.earliest_stage()
      }
    }
  }
    and every key, staying in kept {
      any entry in earlier.plan.entries {
        entry.place == staying.place
          and entry.earliest_stage() == staying.earliest_stage
          and any word in words {
            word.key() == key and is_same_word(earlier, words, entry.word, word)
          }
      }
    }
}

// The grid is kept too, and the pages up to each kept word's, and the way home from there.
pub spec fn keeps_ways(
  earlier: Layout,
  words: [Word],
  reach: Reach,
  has_pins: Bool,
  kept: Kept,
) -> Bool {
  opaque

  kept.words.is_empty()
    or (reach.columns == earlier.plan.reach.columns
      and reach.rows() == earlier.plan.reach.rows()
      and keeps_pages(earlier.plan.pages, kept.pages, kept.words, words, has_pins)
      and every _, word in kept.words {
        word.place.page < kept.pages.size
          and (word.place.page == 0 or kept.home_square == earlier.plan.home_square)
      })
}

fn pages_with(staying: Map<WordKey, KeptWord>) -> Set<Size> {
  Set.of(staying.values().map(word => word.place.page))
}

// Pages keep their numbers too, so even one that has been emptied stays if a later one does.
fn pages_to_keep(
  earlier: [Page],
  staying: Map<WordKey, KeptWord>,
  words: [Word],
  pins: [Pin],
  reach: Reach,
) -> List<Page> {
  claim keeps_pages(earlier, result, staying, words, not pins.is_empty())
  claim every _, word in staying { word.place.page < result.size }

  word_pages = pages_with(staying)
  last_page = word_pages.keys().max() else panic("a word is kept")
  listed = close_gone_topics(earlier[..last_page + 1], word_pages, words)
  word_places = Set.of(staying.values().map(word => word.place))
  giving_way.to_pins(listed, links.ways_to(earlier, word_pages), word_places, pins, words, reach)
}

// A topic that has gone may lose its links, and pins may change any that lead to no kept word.
spec fn keeps_pages(
  earlier: [Page],
  later: [Page],
  staying: Map<WordKey, KeptWord>,
  words: [Word],
  has_pins: Bool,
) -> Bool {
  later.size <= earlier.size and every number, page in later {
    is_same_or_closed(earlier[number], page, words)
      or (has_pins
        and page.topic == earlier[number].topic
        and every _, word in staying { not links.is_on_way(earlier, number, word.place.page) })
  }
}

spec fn is_same_or_closed(was: Page, now: Page, words: [Word]) -> Bool {
  now == was
    or (now == Page { ..was, link: none }
      and was.topic is some(name)
      and every word in words { word.key().topic != unicode.name_key(name) })
}

// Takes the links from the pages of topics that no row has, which frees their squares. A plan that
// was edited by hand may have something behind such a link, and then it stays.
fn close_gone_topics(earlier: [Page], word_pages: Set<Size>, words: [Word]) -> List<Page> {
  claim result.size == earlier.size
  claim every number, page in result { is_same_or_closed(earlier[number], page, words) }

  topics = Set.of(words.map(word => word.key().topic))
  var pages = copy earlier, needed = copy word_pages
  for number, page in reverse earlier {
    link = page.link else continue
    if needed.has(number) or page.topic is none or topics.has(topic_key(page.topic)) {
      needed.add(link.page)
    } else {
      pages[number].link = none
    }
  }

  pages
}

// A word that's dropped from one topic and new in another is the same word to the pupil. The rows
// that aren't new are `known`.
fn refuse_moves(known: Set<WordKey>, words: [Word], dropped: [Word]) {
  claim if succeeds {
    every gone in dropped {
      every word in words {
        if word.key().spelling == unicode.name_key(gone.text) { known.has(word.key()) }
      }
    }
  }

  spellings = Set.of(dropped.map(gone => unicode.name_key(gone.text)))
  for word in words {
    if spellings.has(word.key().spelling) and not known.has(word.key()) {
      fail Conflict.word_would_move(word.text)
    }
  }
}

fn refuse_new_limits(earlier: Layout, kept: Kept, reach: Reach, max_turns: u8) {
  claim if succeeds {
    reach.columns == earlier.plan.reach.columns and reach.rows() == earlier.plan.reach.rows()
  }

  grid = earlier.plan.reach
  if grid.columns != reach.columns or grid.rows() != reach.rows() {
    fail Conflict.grid_changed(grid.rows(), grid.columns)
  }

  for square in kept.squares() {
    (row, column) = grid.position(square)
    if not reach.allows(square) { fail Conflict.out_of_reach(row, column) }
  }

  deepest = List.filled_by(kept.pages.size, page => links.route(kept.pages, page).size).max()
  if deepest is some(turns) and turns > max_turns { fail Conflict.too_few_turns(turns) }
}

// Returns the places of the words and links that stay.
pub fn Kept.taken(self) -> Set<Place> {
  Set.of(@words.values().map(word => word.place) + @pages.filter_map(page => page.link))
}

// Returns the squares that are taken on any page.
pub fn Kept.squares(self) -> Set<Size> {
  var squares = Set.of(@taken().keys().map(place => place.square))
  if @home_square is some(square) { squares.add(square) }
  squares
}

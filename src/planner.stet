// Lays out the final book. This only proposes a plan, and `Layout.of` checks it.
import unicode
import ./draft { Draft, NewPins }
import ./kept { Kept }
import ./layout { Entry, Layout, Page, Place, Plan, first_pages }
import ./links
import ./matching { KeptWord }
import ./obstacles
import ./outgrown
import ./pinning { Pin }
import ./reach { Reach }
import ./single_board
import ./vocabulary { Word, topic_key }

pub type Refusal = too_many_urgent(words: Size, squares: Size) | no_room

// Fits the words around the pins, and around what's kept of an earlier book. The pins have passed
// `pinning.check`.
pub fn lay_out(
  words: [Word],
  reach: Reach,
  max_turns: u8,
  kept: Kept = Kept {},
  pins: [Pin] = [],
) -> Layout {
  // The book has exactly the teacher's words, and was checked against the teacher's limits.
  claim if succeeds {
    result.plan.reach == reach and result.plan.max_turns == max_turns
  }

  claim if succeeds {
    result.plan.entries.size == words.size
      and every index in 0..words.size { result.plan.entries[index].word == words[index] }
  }

  claim if succeeds {
    every pin in pins { pinning.follows(result.plan, pin) }
  }

  // What's kept doesn't move, and remembers its earliest stage. Any other word starts afresh.
  claim if succeeds {
    every entry in result.plan.entries {
      if kept.words.get(entry.word.key()) is some(before) {
        entry.place == before.place
          and entry.earliest_stage() == min(before.earliest_stage, entry.word.stage)
      } else {
        entry.earliest_stage() == entry.word.stage
      }
    }
  }

  claim if succeeds {
    kept.pages.size <= result.plan.pages.size and result.plan.pages[..kept.pages.size] == kept.pages
  }

  claim if succeeds and kept.home_square is not none { result.plan.home_square == kept.home_square }

  is_forced = single_board.is_forced(words, reach, max_turns)
  obstacles.check(pins, words, reach, kept, is_forced)

  kept_words = words.map(word => kept.words.get(word.key()))
  var places = kept_words.map(word => word?.place)
  squares = place_urgent_words(words, reach, kept, pins, edit places)
  frame = Frame(squares, is_forced, words, reach, kept, pins)
  pages = kept.pages + place_the_rest(words, reach, max_turns, kept, pins, frame, edit places)
  outgrown.check(pins, words, reach, kept, pages)

  entries = entries_of(words, kept_words, places)
  lenders = links.choose_lenders(pages, entries, kept.links)
  plan = Plan { reach, max_turns, home_square: frame.home_square, pages, entries, lenders }
  if pinning.first_ignored(pins, plan) is not none { panic("the plan follows the pins") }
  Layout.of(plan) else panic("the plan keeps the rules")
}

// What's the same on every page: the way home, and the squares that it and the urgent words leave,
// easiest first.
type Frame {
  home_square: Size?,
  on_home_page: List<Size>,
  on_other_pages: List<Size>,
  must_be_single_board: Bool,
}

// `squares` are those that no urgent word has. `is_forced` is `single_board.is_forced`'s answer.
fn Frame.new(
  take squares: List<Size>,
  is_forced: Bool,
  words: [Word],
  reach: Reach,
  kept: Kept,
  pins: [Pin],
) -> Frame {
  home_square = kept.home_square else choose_way_home(squares, pins, words, reach)

  // Without a way home the book has to be a single board, where the pins may not fit.
  if home_square is none and not single_board.has_room_for(pins, words, reach, kept) {
    fail Refusal.no_room
  }

  on_other_pages = squares.filter(square => home_square is some(home) and square != home)
  must_be_single_board = is_forced or home_square is none
  Frame { home_square, on_home_page: squares, on_other_pages, must_be_single_board }
}

// Gives a place to each word that has none yet, and returns the pages that this adds.
fn place_the_rest(
  words: [Word],
  reach: Reach,
  max_turns: u8,
  kept: Kept,
  pins: [Pin],
  frame: Frame,
  edit places: List<Place?>,
) -> List<Page> {
  var taken = kept.taken()
  new_pins = place_pins(pins, words, reach, kept, frame, edit places, edit taken)
  free = List.filled_by(kept.pages.size, page => {
    usable = if page == 0 { frame.on_home_page } else { frame.on_other_pages }
    usable.filter(square => not taken.has(Place { page, square }))
  })

  turns = if frame.must_be_single_board { 0 } else { max_turns }
  var draft = Draft(words, turns, frame.on_other_pages, kept.pages, free, new_pins)
  newcomers = unplaced(words, kept, places)
  (core, topics) = by_topic(words, newcomers)
  if not draft.add(core, topics) { fail Refusal.no_room }
  draft.bring_frequent_words_nearer()
  draft.bring_early_words_first()
  added = draft.finish(edit places)
  kept.ties.restore(words, newcomers, new_pins.words, reach, edit places)
  added
}

fn entries_of(words: [Word], kept_words: [KeptWord?], places: [Place?]) -> List<Entry> {
  List.filled_by(words.size, index => {
    word = words[index]
    if kept_words[index] is some(KeptWord { place, earliest_stage }) {
      put_off_from = if earliest_stage < word.stage { earliest_stage } else { none }
      Entry { word, place, put_off_from }
    } else {
      Entry { word, place: places[index] else panic("every word was given a place") }
    }
  })
}

// The way home takes the hardest square that it can, which leaves the easier ones for words.
fn choose_way_home(squares: [Size], pins: [Pin], words: [Word], reach: Reach) -> Size? {
  of_topics = pins.filter(pin => pin.scope(words) is :first_page(_))
  pinned = Set.of(of_topics.map(pin => pin.square(reach)))
  squares.last_where(square => not pinned.has(square))
}

// Gives the pins their squares on the pages that are kept. Returns those that need a new page.
fn place_pins(
  pins: [Pin],
  words: [Word],
  reach: Reach,
  kept: Kept,
  frame: Frame,
  edit places: List<Place?>,
  edit taken: Set<Place>,
) -> NewPins {
  firsts = first_pages(kept.pages)
  var new_pins = NewPins {}
  for pin in pins {
    square = pin.square(reach)
    page = pin.scope(words, frame.must_be_single_board).page(firsts)
    if page is some(number) { taken.add(Place { page: number, square }) }
    match pin.target {
      :word(index) if places[index] is not none => {}
      :word(index) if page is some(number) => places[index] = Place { page: number, square }
      :word(index) => new_pins.words[index] = square
      :link(name) => {
        topic = unicode.name_key(name)
        if not firsts.has(topic) { new_pins.links[topic] = square }
      }
    }
  }

  new_pins
}

// Returns the lowest limit on page turns, from `least`, that the words fit in, or none if no limit
// would do.
pub fn fewest_turns(
  words: [Word],
  reach: Reach,
  least: u8 = 0,
  kept: Kept = Kept {},
  pins: [Pin] = [],
) -> u8? {
  // A turn that adds room at all doubles it. Once each word could have a page, more won't help.
  var extra = 0
  while extra < 2 or (1 << (extra - 2)) < words.size {
    turns = try u8.of(Int(least) + extra)
    if fits(words, reach, turns, kept, pins) { return turns }
    extra += 1
  }

  none
}

fn fits(
  words: [Word],
  reach: Reach,
  max_turns: u8,
  kept: Kept = Kept {},
  pins: [Pin] = [],
) -> Bool {
  _ = lay_out(words, reach, max_turns, kept, pins) catch _ { return false }
  true
}

// Gives the new urgent words their pins' squares, or else the easiest that are free on every page.
// Returns the squares that no urgent word has, easiest first.
fn place_urgent_words(
  words: [Word],
  reach: Reach,
  kept: Kept,
  pins: [Pin],
  edit places: List<Place?>,
) -> List<Size> {
  var taken = kept.squares()
  for pin in pins {
    square = pin.square(reach)
    taken.add(square)
    if pin.target is :word(index) and words[index].is_urgent {
      places[index] = Place { page: 0, square }
    }
  }

  urgent = unplaced(words, kept, places).filter(index => words[index].is_urgent)
  squares = reach.easiest_first()
  free = squares.filter(square => not taken.has(square))
  if urgent.size > free.size { fail Refusal.too_many_urgent(urgent.size, free.size) }
  for rank, index in urgent { places[index] = Place { page: 0, square: free[rank] } }

  var reserved = Set<Size>()
  for index, word in words {
    if word.is_urgent and places[index] is some(place) { reserved.add(place.square) }
  }

  squares.filter(square => not reserved.has(square))
}

// Returns the words that have no place yet, most frequent first, and then earliest.
fn unplaced(words: [Word], kept: Kept, places: [Place?]) -> List<Size> {
  kept.ties.order(words)
    .filter(index => places[index] is none)
    .sorted_by(index => (-words[index].frequency, words[index].stage))
}

// Sorts the newcomers into the core words and each topic's.
fn by_topic(words: [Word], newcomers: [Size]) -> (List<Size>, List<(Text, List<Size>)>) {
  var core = List<Size>(), topics = Map<Text?, (Text, List<Size>)>()
  for index in newcomers {
    if words[index].topic is some(name) {
      topics.get_or_insert(topic_key(name), (name, [])).1.push(index)
    } else {
      core.push(index)
    }
  }

  (core, topics.values())
}

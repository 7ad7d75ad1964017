// Lays out the final book. This only proposes a plan, and `Layout.of` checks it.
import ./draft { Draft }
import ./layout { Entry, Layout, Place, Plan }
import ./reach { Reach }
import ./vocabulary { Word, topic_key }

pub type Refusal = too_many_urgent(words: Size, squares: Size) | no_room

pub fn lay_out(words: [Word], reach: Reach, max_turns: u8) -> Layout {
  // The book has exactly the teacher's words, and was checked against the teacher's limits.
  claim if succeeds {
    result.plan.reach == reach and result.plan.max_turns == max_turns
  }

  claim if succeeds {
    result.plan.entries.size == words.size
      and every index in 0..words.size { result.plan.entries[index].word == words[index] }
  }

  var places = List<Place?>.filled(words.size, none)
  squares = place_urgent_words(words, reach, edit places)

  // The way home takes the hardest square, which leaves the easier ones for words.
  home_square = squares.last()
  page_squares = squares.filter(square => square != home_square)
  var draft = Draft(words, max_turns, squares, page_squares)
  (core, topics) = by_topic(words, places)
  if not draft.add(core, topics) { fail Refusal.no_room }
  pages = draft.finish(edit places)

  entries = List.filled_by(words.size, index => {
    Entry { word: words[index], place: places[index] else panic("every word was given a place") }
  })

  Layout.of(Plan { reach, max_turns, home_square, pages, entries })
    else panic("the plan keeps the rules")
}

// Returns the lowest limit on page turns that the words fit in, or none if no limit would do.
pub fn fewest_turns(words: [Word], reach: Reach) -> u8? {
  // If a turn adds room at all it doubles it, so once there's a page for each word, more won't
  // help.
  var turns: u8 = 0
  while turns < 2 or (1 << (turns - 2)) < words.size {
    if fits(words, reach, turns) { return turns }
    turns += 1
  }

  none
}

fn fits(words: [Word], reach: Reach, max_turns: u8) -> Bool {
  _ = lay_out(words, reach, max_turns) catch Refusal(_) { return false }
  true
}

// Gives the easiest squares to the urgent words, and returns the rest, easiest first.
fn place_urgent_words(words: [Word], reach: Reach, edit places: List<Place?>) -> List<Size> {
  urgent = unplaced(words, places).filter(index => words[index].is_urgent)
  squares = reach.easiest_first()
  if urgent.size > squares.size { fail Refusal.too_many_urgent(urgent.size, squares.size) }
  for rank, index in urgent { places[index] = Place { page: 0, square: squares[rank] } }
  copy squares[urgent.size..]
}

// Returns the words that have no place yet, most frequent first, and then earliest.
fn unplaced(words: [Word], places: [Place?]) -> List<Size> {
  List<Size>
    .filled_by(words.size, index => index)
    .filter(index => places[index] is none)
    .sorted_by(index => (-words[index].frequency, words[index].stage))
}

// Sorts the words that have no place yet into the core words and each topic's.
fn by_topic(words: [Word], places: [Place?]) -> (List<Size>, List<(Text, List<Size>)>) {
  var core = List<Size>(), topics = Map<Text?, (Text, List<Size>)>()
  for index in unplaced(words, places) {
    if words[index].topic is some(name) {
      topics.get_or_insert(topic_key(name), (name, [])).1.push(index)
    } else {
      core.push(index)
    }
  }

  (core, topics.values())
}

// Small generated classes, in which pages are crowded and frequencies often tie, and the helpers
// that several modules' tests share.
import ./book
import ./kept { Kept }
import ./layout { Cell, Entry, Layout, Page, Place, Plan }
import ./matching
import ./pinning { Pin, Target }
import ./planner
import ./reach { Effort, Reach }
import ./signs
import ./vocabulary { Stage, Word, topic_key }

pub type Few = Int where 1 <= it <= 4
pub type Turns = u8 where it <= 3
pub type Twelfth = Int where 0 <= it < 12

pub table Topic | title: Text? {
  core          | none
  food          | "Food"
  shouted_food  | "FOOD"
  play          | "Play"
  people        | "People"
}

pub data Sample { topic: Topic, stage: Few, frequency: Few, urgency: Twelfth }
pub type Samples = List<Sample> where it.size <= 60
pub type Efforts = List<Effort?> where 1 <= it.size <= 10

pub fn words_of(samples: [Sample], prefix: Str = "w") -> List<Word> {
  List.filled_by(samples.size, index => {
    Sample { topic, stage, frequency, urgency } = samples[index]
    Word {
      text: "{prefix}{index}",
      topic: topic.title,
      stage,
      frequency: frequency.pow(3),
      is_urgent: urgency == 7,
    }
  })
}

// Two rows, of which the second is a mirror of the first.
pub fn reach_of(efforts: Efforts) -> Reach {
  Reach { columns: efforts.size, efforts: efforts + efforts.reversed() }
}

pub type Columns = Int where 1 <= it <= 10

// The same squares in rows of another length, with the last row padded by ones out of reach.
pub fn folded(reach: Reach, columns: Columns) -> Reach {
  var efforts = copy reach.efforts
  efforts.grow_to(efforts.size.round_up(columns), none)
  Reach { columns, efforts }
}

// One u8 picks a word, and the other a square in reach. `for_link` pins its topic's link instead.
pub data Choice { word: u8, square: u8, for_link: Twelfth }
pub type Choices = List<Choice> where it.size <= 12

// No word or link gets two pins, but two of them may get one square.
pub fn pins_of(choices: [Choice], words: [Word], reach: Reach) -> List<Pin> {
  var pins = List<Pin>(), squares = reach.easiest_first()
  if words.is_empty() or squares.is_empty() { return pins }
  for line, choice in choices {
    index = Int(choice.word) % words.size
    target: Target = if choice.for_link % 4 == 3 and words[index].key().topic is some(topic) {
      :link(topic)
    } else {
      :word(index)
    }

    (row, column) = reach.position(squares[Int(choice.square) % squares.size])
    if pins.all(pin => pin.target != target) {
      pins.push(Pin { line, target, row: row + 1, column: column + 1 })
    }
  }

  pins
}

// Words that get rarer, named like Food0, Food1 and so on.
pub fn topic_of(name: Str, count: Size) -> List<Word> {
  List.filled_by(count, index => Word {
    text: "{name}{index}",
    topic: name,
    frequency: count - index,
  })
}

// Of any two of these words that have one topic, the rarer takes at least as many page turns.
pub fn expect_rarer_never_nearer(layout: Layout, entries: [Entry]) {
  ordinary = entries.filter(entry => not entry.word.is_urgent)
  for a in ordinary {
    for b in ordinary.filter(b => b.word.frequency < a.word.frequency) {
      if topic_key(a.word.topic) == topic_key(b.word.topic) {
        expect layout.boards[a.place.page].turns <= layout.boards[b.place.page].turns
      }
    }
  }
}

// A page whose link is on this square of this page.
pub fn linked(topic: Text?, page: Size, square: Size) -> Page {
  Page { topic, link: Place { page, square } }
}

pub fn html_of(layout: Layout, stage: Stage) -> Text {
  book.render(layout, signs.for_pages(layout), Map(), stage).into_text()
}

// How often a cell is pointed at, not counting the urgent words.
pub fn weight(layout: Layout, cell: Cell) -> Int {
  match cell {
    :word(index) if not layout.plan.entries[index].word.is_urgent =>
      layout.plan.entries[index].word.frequency
    :link(page) => layout.boards[page].cells.sum(inner => weight(layout, inner))
    else => 0
  }
}

// What a later run on these words keeps of `earlier`.
pub fn kept_of(
  earlier: Layout,
  taught: Int,
  words: [Word],
  reach: Reach,
  max_turns: u8,
  pins: [Pin] = [],
) -> Kept {
  kept.keep(earlier, matching.find(earlier, taught, words), words, reach, max_turns, pins)
}

// A later run on these words, with the same reach and limit on turns.
pub fn grown(earlier: Layout, taught: Int, words: [Word]) -> Layout {
  Plan { reach, max_turns, .. } = earlier.plan
  planner.lay_out(words, reach, max_turns, kept_of(earlier, taught, words, reach, max_turns))
}

// Generated edits of a teacher's list, and a plain model of what the pupil has learned meanwhile.
// The model goes by the lists and the printed books alone, and never sees a plan.
import ./binder { printed_picture }
import ./reading { Spot, destination, is_behind, link_to }
import ./samples { Few, Sample, words_of }
import ./vocabulary { Word }

// A u8 picks a row.
pub type Change =
  | add(Sample)
  | remove(u8)
  | set_stage(u8, Few)
  | set_frequency(u8, Few)
  | set_picture(u8, Few?)
  | put_all_off
  | move_to_top(u8)
  | reverse_rows

pub type Changes = List<Change> where it.size <= 8
pub type Taught = Int where 0 <= it <= 3
pub data Revision { changes: Changes, taught: Taught? }
pub type Revisions = List<Revision> where 2 <= it.size <= 5
pub type FirstWords = List<Sample> where 3 <= it.size <= 12

// Every picture here has a star, which tells it from a label. About half of them are files.
fn picture_named(name: Str, choice: Int) -> Text {
  if choice % 2 == 0 { "*{name}.gif" } else { "*{name}" }
}

pub fn pictured_words(samples: [Sample], prefix: Str = "w") -> List<Word> {
  var words = words_of(samples, prefix)
  for index, edit word in words { word.picture = picture_named(word.text, index) }
  words
}

pub fn Revision.apply(self, edit words: List<Word>, round: Int) {
  for number, change in @changes {
    count = words.size
    match change {
      :add(sample) => words += pictured_words([sample], "new{round}-{number}-")
      :remove(row) => if count > 1 { _ = words.remove(Int(row) % count) }
      :set_stage(row, stage) => words[Int(row) % count].stage = stage
      :set_frequency(row, frequency) => words[Int(row) % count].frequency = frequency.pow(3)
      :set_picture(row, choice) =>
        words[Int(row) % count].picture = choice.map(n => picture_named("{n}", n))
      :put_all_off => for edit word in words { word.stage += 1 }
      :move_to_top(row) => {
        word = words.remove(Int(row) % count)
        words.insert(0, word)
      }
      :reverse_rows => words.reverse()
    }
  }
}

pub fn row_of(word: Word) -> Text {
  Word { text, topic, stage, frequency, is_urgent, picture } = word
  "{text},{topic else ""},{stage},{frequency},{is_urgent},{picture else ""}"
}

// `stages` are all that the word has had since it was last laid out afresh.
type Known { spot: Spot, stages: List<Int> }

// `lenders` has the word whose picture is on each link, by the page that it leads to.
pub type Pupil { words: Map<Text, Known> = Map(), lenders: Map<Int, Word> = Map() }

pub fn Pupil.new() -> Pupil { Pupil {} }

// Checks a run's last book against what had been learned, and then learns it. Returns the lines
// that the run should have printed before the stages.
pub fn Pupil.receive(
  edit self,
  book: Map<Spot, Text>,
  words: [Word],
  taught: Taught?,
) -> List<Text> {
  var learned = copy @words
  learned.retain((_, known) => taught is not some(last) or known.stages.any(stage => stage <= last))

  @words = Map()
  for word in words {
    var known = Known { spot: spot_of(book, word), stages: [word.stage] }
    if learned.get(word.text) is some(before) {
      expect known.spot == before.spot
      known.stages += before.stages
    }

    @words[word.text] = known
  }

  kept = words.filter(word => learned.has(word.text))
  var lines = List<Text>()
  if not kept.is_empty() {
    lines.push("Kept {kept.size.with_noun("word", "words")} in place from the last run")
  }

  for text, _ in learned {
    if not @words.has(text) { lines.push("No longer in the books: {text}") }
  }

  learned_lenders = replace(edit @lenders, Map())
  for page in book.values().filter_map(text => destination(text)).filter(n => n > 1).sorted() {
    behind = words.filter(word => is_behind(book, spot_of(book, word), page))
    is_learned = behind.any(word => learned.has(word.text))
    before = learned_lenders.get(page)
    pictured = behind.filter(word => word.picture is not none)
    lender = pictured.first_where(word => is_learned and word.text == before?.text)
      else pictured.first_where(word => behind.all(other => word.stage <= other.stage))
    expect picture_on(book[link_to(book, page)])
      == (if lender is some(word) { printed_picture(word) } else { none })
    if lender is some(word) { @lenders[page] = word }
    if is_learned and lender?.picture != before?.picture {
      lines.push("The picture on the link to page {page} has changed")
    }
  }

  lines
}

// Returns where each word was in the last book that was received, in the order of its list.
pub fn Pupil.spots(self) -> List<Spot> { @words.values().map(known => known.spot) }

fn picture_on(square: Str) -> Text? { square.words().first_where(part => part.contains("*")) }

fn spot_of(book: Map<Spot, Text>, word: Word) -> Spot {
  book.keys().first_where(spot => book[spot].cut(' ').0 == word.text)
    else panic("the last book has every word")
}

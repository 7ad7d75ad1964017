// Generated edits of a teacher's list, and a plain model of what the pupil has learned meanwhile.
// The model goes by the lists and the printed books alone, and never sees a plan.
import ./binder { printed, printed_picture }
import ./reading { Spot, destination, is_behind, link_to }
import ./samples { Few, Sample, Topic, words_of }
import ./vocabulary { Word }

// A u8 picks a row.
pub type Change =
  | add(Sample)
  | add_namesake(u8, Sample)
  | remove(u8)
  | replace_word(u8)
  | remove_topic(u8)
  | set_topic(u8, Topic)
  | flip_urgency(u8)
  | flip_capitals(u8)
  | set_stage(u8, Few)
  | set_frequency(u8, Few)
  | set_picture(u8, Few?)
  | put_all_off
  | move_to_top(u8)
  | reverse_rows
  | rename(u8)
  | rename_and_reuse(u8)
  | swap_spellings(u8, u8)
  | replace_other(u8, u8)
  | set_was(u8, u8?)

pub type Changes = List<Change> where it.size <= 8
pub type Taught = Int where 0 <= it <= 3
pub data Revision { changes: Changes, taught: Taught?, is_repeated: Bool }
pub type Revisions = List<Revision> where 2 <= it.size <= 5
pub type FirstWords = List<Sample> where 3 <= it.size <= 12

// Every picture here has a star, which tells it from a label. About half of them are files.
fn picture_named(name: Str, choice: Int) -> Text {
  if choice % 2 == 0 { "*{name}.gif" } else { "*{name}" }
}

pub fn pictured_words(samples: [Sample], prefix: Str = "w") -> List<Word> {
  var words = words_of(samples, prefix)
  for index, edit word in words { word.picture = picture_named(word.text, index) }
  words
}

// A change that would list a word twice, or look for an old one twice, is left out, since such a
// list is refused as it's read.
pub fn Revision.apply(self, edit words: List<Word>, round: Int) {
  for number, change in @changes {
    before = copy words
    count = words.size
    match change {
      :add(sample) => words += pictured_words([sample], "new{round}-{number}-")
      :add_namesake(row, sample) => {
        added = pictured_words([sample], "new{round}-{number}-")[0]
        words.push(Word { ..added, text: words[Int(row) % count].text })
      }
      :remove(row) => if count > 1 { _ = words.remove(Int(row) % count) }
      :replace_word(row) => {
        gone = words.remove(Int(row) % count)
        words.push(Word { ..gone, text: "for{round}-{number}", was: none })
      }
      :remove_topic(row) => {
        others = words.filter(word => identity(word).1 != identity(words[Int(row) % count]).1)
        if not others.is_empty() { words = others }
      }
      :set_topic(row, topic) => words[Int(row) % count].topic = topic.title
      :flip_urgency(row) => {
        edit word = words[Int(row) % count]
        word.is_urgent = not word.is_urgent
      }
      :flip_capitals(row) => {
        edit word = words[Int(row) % count]
        word.text = flipped(word.text)
        word.topic = word.topic.map(name => flipped(name))
      }
      :set_stage(row, stage) => words[Int(row) % count].stage = stage
      :set_frequency(row, frequency) => words[Int(row) % count].frequency = frequency.pow(3)
      :set_picture(row, choice) =>
        words[Int(row) % count].picture = choice.map(n => picture_named("{n}", n))
      :put_all_off => for edit word in words { word.stage += 1 }
      :move_to_top(row) => {
        word = words.remove(Int(row) % count)
        words.insert(0, word)
      }
      :reverse_rows => words.reverse()
      :rename(row) => reword(edit words[Int(row) % count], "re{round}-{number}")
      :rename_and_reuse(row) => {
        reword(edit words[Int(row) % count], "re{round}-{number}")
        words.push(before[Int(row) % count])
      }
      :swap_spellings(row, other) => {
        reword(edit words[Int(row) % count], before[Int(other) % count].text)
        reword(edit words[Int(other) % count], before[Int(row) % count].text)
      }
      :replace_other(row, other) => if count > 1 {
        reword(edit words[Int(row) % count], before[Int(other) % count].text)
        _ = words.remove(Int(other) % count)
      }
      :set_was(row, other) =>
        words[Int(row) % count].was = other.map(at => flipped(before[Int(at) % count].text))
    }

    olds = words.filter_map(word => sought(word))
    if words.any(word => words.count(other => is_repeat(word, other)) > 1)
        or Set.of(olds).size < olds.size {
      words = before
    }
  }
}

fn reword(edit word: Word, text: Str) { word.was = replace(edit word.text, copy text) }

fn flipped(text: Str) -> Text {
  if text == text.upper_ascii() { text.lower_ascii() } else { text.upper_ascii() }
}

// A word's spelling, and the pages that it belongs on. This stands in for `Word.key`.
type Identity = (Text, Text)

fn identity(word: Word) -> Identity {
  (
    word.text.lower_ascii(),
    if word.is_urgent { "every page" } else { (word.topic else "").lower_ascii() },
  )
}

// The old word that a row looks for.
fn sought(word: Word) -> Identity? { ((try word.was).lower_ascii(), identity(word).1) }

fn is_repeat(word: Word, other: Word) -> Bool {
  identity(word).0 == identity(other).0
    and (word.is_urgent or other.is_urgent or identity(word) == identity(other))
}

fn with_topic(word: Word) -> Text {
  if word.topic is some(name) and not word.is_urgent { return "{word.text} ({name})" }
  "{word.text} (no topic)"
}

pub fn row_of(word: Word) -> Text {
  Word { text, topic, stage, frequency, is_urgent, picture, .. } = word
  "{text},{topic else ""},{stage},{frequency},{is_urgent},{picture else ""}"
}

// `stages` are all that the word has had since it was last laid out afresh.
type Known { word: Word, spot: Spot, stages: List<Int> }

fn Known.is_taught(self, taught: Taught?) -> Bool {
  taught is not some(last) or @stages.any(stage => stage <= last)
}

// `lenders` has the word whose picture is on each link, by the page that it leads to.
pub type Pupil { words: Map<Identity, Known> = Map(), lenders: Map<Int, Word> = Map() }

pub fn Pupil.new() -> Pupil { Pupil {} }

// Returns the word that this row renames. A cell that was in the last list has had its effect.
fn Pupil.renamed_by(self, row: Word) -> Identity? {
  if @words.get(identity(row)) is some(last) and sought(last.word) == sought(row) { return none }
  old_word = try sought(row)
  if @words.has(old_word) { old_word } else { none }
}

// What a word of the last list is in this one. No row is a word whose spelling was given to
// another.
fn Pupil.identity_in(self, words: [Word], before: Word) -> Identity {
  own = identity(before)
  if words.first_where(row => @renamed_by(row) == own) is some(row) { return identity(row) }
  is_replaced = words.any(row => identity(row) == own and @renamed_by(row) is not none)
  if is_replaced { (own.0, "replaced on {own.1}") } else { own }
}

fn Pupil.known_in(self, words: [Word]) -> Map<Identity, Known> {
  Map.of(@words.values(), known => (@identity_in(words, known.word), known))
}

fn Pupil.learned(self, words: [Word], taught: Taught?) -> Map<Identity, Known> {
  var learned = @known_in(words)
  learned.retain((_, known) => known.is_taught(taught))
  learned
}

// Returns the first row that's new, and has the spelling of a learned word whose own row has gone.
pub fn Pupil.moved_row(self, words: [Word], taught: Taught?) -> Size? {
  old_words = @known_in(words)
  gone =
    @learned(words, taught).keys().filter(known => not words.any(word => identity(word) == known))
  words.find_where(word => {
    not old_words.has(identity(word)) and gone.any(known => known.0 == identity(word).0)
  })
}

// Returns the first row whose renaming would move a learned word's spelling, and words the
// renaming.
pub fn Pupil.wrong_was(self, words: [Word], taught: Taught?) -> (Size, Text)? {
  var culprits = List<Size>()
  for row, word in words {
    own = identity(word)
    if @words.get(own) is not some(known) or not known.is_taught(taught) { continue }
    renamer = words.find_where(other => @renamed_by(other) == own)
    if renamer is some(other) and @renamed_by(word) is none { culprits.push(other) }
    if renamer is none and @renamed_by(word) is not none { culprits.push(row) }
  }

  first = try culprits.min()
  old_word = @words[try sought(words[first])].word
  (first, "{old_word.text} to {with_topic(words[first])}")
}

pub fn Pupil.keeps_any(self, words: [Word], taught: Taught?) -> Bool {
  learned = @learned(words, taught)
  words.any(word => learned.has(identity(word)))
}

// Names the learned words that the list no longer has.
pub fn Pupil.lost(self, words: [Word], taught: Taught?) -> List<Text> {
  @learned(words, taught).filter_map((key, known) => {
    if words.any(word => identity(word) == key) { none } else { with_topic(known.word) }
  })
}

// On a kept word's row, a `was` that names another word of the last list always gets a line,
// whether or not it acts. One that names the word itself only does if it changes the capitals.
fn Pupil.line_about_was(self, row: Word) -> Text? {
  named = (try @words.get(try sought(row))).word
  change = "{named.text} to {with_topic(row)}"
  if @renamed_by(row) is none {
    if identity(named) == identity(row) { return none }
    return "Not renamed, as the last run had the same was: {change}"
  }

  if named.text == row.text { none } else { "Renamed: {change}" }
}

// Checks a run's last book against what had been learned, and then learns it. Returns the lines
// that the run should have printed before the stages.
pub fn Pupil.receive(
  edit self,
  book: Map<Spot, Text>,
  words: [Word],
  taught: Taught?,
) -> List<Text> {
  (learned, lost) = (@learned(words, taught), @lost(words, taught))
  kept = words.filter(word => learned.has(identity(word)))
  taken = kept.map(word => learned[identity(word)].spot)
  renamings = kept.filter_map(word => @line_about_was(word))
  lenders_now = Map.of(@lenders.keys(), page => (page, @identity_in(words, @lenders[page])))
  @words = Map()
  for word in words {
    @words[identity(word)] = if learned.get(identity(word)) is some(before) {
      expect book.get(before.spot) == printed(word)
      Known { word, spot: before.spot, stages: before.stages + [word.stage] }
    } else {
      Known { word, spot: new_spot(book, word, taken), stages: [word.stage] }
    }
  }

  var lines = List<Text>()
  if not kept.is_empty() {
    lines.push("Kept {kept.size.with_noun("word", "words")} in place from the last run")
  }

  lines += renamings
  for name in lost { lines.push("No longer in the books: {name}") }

  learned_lenders = replace(edit @lenders, Map())
  for page in book.values().filter_map(text => destination(text)).filter(n => n > 1).sorted() {
    behind = words.filter(word => is_behind(book, @words[identity(word)].spot, page))
    is_learned = behind.any(word => learned.has(identity(word)))
    before = learned_lenders.get(page)
    pictured = behind.filter(word => word.picture is not none)
    earliest = pictured.filter(word => behind.all(other => word.stage <= other.stage))
    lender = pictured.first_where(word => is_learned and identity(word) == lenders_now.get(page))
      else earliest.first_where(word => is_learned and word.picture == before?.picture)
      else earliest.first()
    expect picture_on(book[link_to(book, page)])
      == (if lender is some(word) { printed_picture(word) } else { none })
    if lender is some(word) { @lenders[page] = word }
    if is_learned and lender?.picture != before?.picture {
      lines.push("The picture on the link to page {page} has changed")
    }
  }

  lines
}

// Returns where each word was in the last book that was received, in the order of its list.
pub fn Pupil.spots(self) -> List<Spot> { @words.values().map(known => known.spot) }

fn picture_on(square: Str) -> Text? { square.words().first_where(part => part.contains("*")) }

// Finds a word that has just been laid out. It's on a page of its topic, which tells it from a
// namesake, unless the book is a single board.
fn new_spot(book: Map<Spot, Text>, word: Word, taken: [Spot]) -> Spot {
  is_single_board = book.all((spot, _) => spot.0 == 1)
  spots = book.keys().filter(spot => {
    is_on_its_page = if word.is_urgent or is_single_board {
      spot.0 == 1
    } else {
      topic_of_page(book, spot.0) == identity(word).1
    }

    book[spot] == printed(word) and is_on_its_page and not taken.has(spot)
  })

  expect spots.size == 1
  spots[0]
}

fn topic_of_page(book: Map<Spot, Text>, page: Int) -> Text {
  if page == 1 { return "" }
  title = book[link_to(book, page)]
  if title.starts_with("More words") { "" } else { title.cut(' ').0.lower_ascii() }
}

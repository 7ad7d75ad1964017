// The teacher's word list, which is a CSV file from a spreadsheet.
import csv
import unicode
import ./pictures
import ./pinning { Pin, Target }

pub type Stage = Int where it >= 1

// How often a word is needed, on any scale. The upper bound keeps totals from overflowing.
pub type Frequency = Int where 1 <= it <= 1_000_000_000

// A word with no topic is a core word, which belongs on the home page.
pub data Word {
  text: Text,
  topic: Text? = none,
  stage: Stage = 1,
  frequency: Frequency = 1,
  is_urgent: Bool = false,
  picture: Text? = none,
  was: Text? = none,  // Its old spelling, if the teacher is renaming it.
}

// Topics are the same whatever their capitals.
pub fn topic_key(topic: Str?) -> Text? { topic.map(name => unicode.name_key(name)) }

// What makes two words the same one. A spelling may be in two topics, as orange is a fruit and a
// color. An urgent word is on every page, whatever its topic.
pub data WordKey { spelling: Text, topic: Text?, is_urgent: Bool }

pub fn Word.key(self) -> WordKey {
  // The claims about later runs go by this, so it mustn't depend on what a teacher may change
  // freely, such as the stage, the frequency or the picture.
  claim result.spelling == unicode.name_key(@text) and result.is_urgent == @is_urgent
  claim if @topic is some(name) and not @is_urgent {
    result.topic == unicode.name_key(name)
  } else {
    result.topic is none
  }

  topic = if @is_urgent { none } else { topic_key(@topic) }
  WordKey { spelling: unicode.name_key(@text), topic, is_urgent: @is_urgent }
}

// Returns the key that the word had under its old spelling, in the row's own topic and urgency.
pub fn Word.old_key(self) -> WordKey? {
  claim if @was is some(name) {
    result == WordKey { ..@key(), spelling: unicode.name_key(name) }
  } else {
    result is none
  }

  spelling = unicode.name_key(try @was)
  WordKey { ..@key(), spelling }
}

// Names the word for the teacher, in a way that tells it from a namesake.
pub fn Word.with_topic(self) -> Text {
  if @topic is some(name) and not @is_urgent { "{@text} ({name})" } else { "{@text} (no topic)" }
}

// The pins are in the order of their rows. `ignored` has the headings that aren't known, as
// written.
pub data WordList { words: List<Word>, pins: List<Pin>, ignored: List<Text> }

pub type Mistake =
  | not_csv(Text)
  | missing_column(Text)
  | repeated_column(Text)
  | extra_cells
  | blank_word
  | bad_stage(Text)
  | bad_frequency(Text)
  | bad_urgent(Text)
  | bad_pin(name: Text, cell: Text)
  | crowded_link(topic: Text)
  | repeated_word(word: Text, first_line: Int)
  | shared_was(word: Text, was: Text, other: Text, other_line: Int)
  | no_words

pub data ListError { line: Int, mistake: Mistake }

pub ListError is Shown {
  fn text(self) -> Text {
    problem = match @mistake {
      :not_csv(reason) => copy reason
      :missing_column(name) => "there's no column headed \"{name}\""
      :repeated_column(name) => "two columns are headed \"{name}\""
      :extra_cells =>
        "there are more cells than headings. Put quotes around a cell that has a comma"
      :blank_word => "the word is blank"
      :bad_stage(cell) => "the stage is \"{cell}\", but has to be a whole number from 1"
      :bad_frequency(cell) =>
        "the frequency is \"{cell}\", but has to be a whole number from 1 to a billion"
      :bad_urgent(cell) => "urgent is \"{cell}\", but has to be yes, no or blank"
      :bad_pin(name, cell) =>
        "the pin for \"{name}\" is \"{cell}\", but has to be a row and a column, such as R2C3"
      :crowded_link(topic) =>
        "the word is blank. To pin the link to \"{topic}\", give only the topic and the pin"
      :repeated_word(word, first_line) => "\"{word}\" is already on line {first_line}"
      :shared_was(word, was, other, other_line) =>
        "\"{word}\" was \"{was}\", but so was \"{other}\" on line {other_line}"
      :no_words => "there are no words"
    }

    "line {@line}: {problem}"
  }
}

// Urgent is among these so that a misspelled heading can't quietly take "stop" off the pages.
const required_columns: List<Text> = ["word", "topic", "stage", "frequency", "urgent"]
const known_columns: List<Text> = required_columns + ["picture", "pin", "was"]

type Row { line: Int, cells: List<Text> }

fn Row.error(self, take mistake: Mistake) -> ListError { ListError { line: @line, mistake } }

// Returns the cell under this heading, or none if it's blank or was left off the end of the row.
fn Row.exact_cell(self, headings: [Text], name: Str) -> Text? {
  cell = try @cells.get(try headings.find_where(heading => heading == name))
  if cell.is_empty() { none } else { cell }
}

// The same, with one plain space between its words.
fn Row.cell(self, headings: [Text], name: Str) -> Text? {
  @exact_cell(headings, name).map(cell => unicode.words(cell).join(" "))
}

// With other spaces, a file's name would be that of another file.
fn Row.picture(self, headings: [Text]) -> Text? {
  exact = try @exact_cell(headings, "picture")
  if pictures.is_file_name(exact) { exact } else { @cell(headings, "picture") }
}

// `name` is the word or the topic that's pinned.
fn Row.pin(self, headings: [Text], name: Str, take target: Target) -> Pin? {
  cell = try @cell(headings, "pin")
  pin = pinning.parse(cell, @line, target) else fail @error(:bad_pin(name, cell))
  pin
}

// Returns the pin of a row that has a topic and no word.
fn Row.link_pin(self, headings: [Text]) -> Pin? {
  if @exact_cell(headings, "word") is not none { return none }
  topic = try @cell(headings, "topic")
  pin = try @pin(headings, topic, :link(topic))
  if ["stage", "frequency", "urgent", "picture", "was"].any(
    name => @cell(headings, name) is not none
  ) {
    fail @error(:crowded_link(topic))
  }

  pin
}

pub spec fn are_distinct(words: [Word]) -> Bool {
  every later in 0..words.size {
    every first in 0..later {
      if words[first].key() returns key and words[later].key() returns other { key != other }
    }
  }
}

pub spec fn have_distinct_old_keys(words: [Word]) -> Bool {
  every later in 0..words.size {
    every first in 0..later {
      if words[first].old_key() returns key and words[later].old_key() returns other {
        key is none or key != other
      }
    }
  }
}

pub fn parse(text: Str) -> WordList {
  // A layout can't have a word twice, so the list has to be refused before it gets that far.
  claim if succeeds { are_distinct(result.words) }

  // Nor can two words both have an old one's square.
  claim if succeeds { have_distinct_old_keys(result.words) }

  rows = read_rows(text)
  header = rows.first() else fail ListError { line: 1, mistake: :no_words }
  headings = parse_headings(header)
  if rows.size == 1 { fail header.error(:no_words) }

  var words = List<Word>(), pins = List<Pin>(), earlier = Map<Text, List<(Word, Int)>>()
  var seekers = Map<WordKey, (Text, Int)>()
  for row in rows[1..] {
    invariant every listed in words {
      if listed.key() returns key {
        earlier.get(key.spelling) is some(group) and any pair in group { pair.0 == listed }
      }
    }

    invariant every listed in words {
      if listed.old_key() returns key { key is not some(old_key) or seekers.has(old_key) }
    }

    if row.cells.size > headings.size and row.cells[headings.size..].any(cell => cell != "") {
      fail row.error(:extra_cells)
    }

    if row.link_pin(headings) is some(pin) {
      pins.push(pin)
      continue
    }

    word = parse_word(row, headings)
    if row.pin(headings, word.text, :word(words.size)) is some(pin) { pins.push(pin) }
    edit namesakes = earlier.get_or_insert(unicode.name_key(word.text), [])
    for (other, line) in namesakes {
      if is_repeat(word, other) { fail row.error(:repeated_word(word.text, line)) }
    }

    prove every pair in namesakes {
      if pair.0.key() returns key and word.key() returns other { key != other }
    }

    prove every listed in words {
      if listed.key() returns key and word.key() returns other { key != other }
    }

    if word.was is some(was) and word.old_key() is some(old_key) {
      if seekers.get(old_key) is some((other, line)) {
        fail row.error(:shared_was(word.text, was, other, line))
      }

      seekers[old_key] = (word.text, row.line)
    }

    namesakes.push((word, row.line))
    words.push(word)
  }

  ignored = header.cells.filter(cell => cell != "" and not known_columns.has(cell.lower_ascii()))
  WordList { words, pins, ignored }
}

// An urgent word is on every page, so it repeats the same spelling in any topic.
fn is_repeat(word: Word, namesake: Word) -> Bool {
  word.is_urgent or namesake.is_urgent or word.key() == namesake.key()
}

// Returns the rows that aren't blank, without the spaces around their cells.
fn read_rows(text: Str) -> List<Row> {
  separator = csv.guess_separator(text)
  repaired =
    csv.repair(text, separator, csv.Leniency { trim_around_quotes: true, allow_lone_cr: true })
  var reader = csv.reader(repaired, separator), rows = List<Row>()
  loop {
    has_row = reader.next() catch e {
      fail ListError { line: e.line, mistake: :not_csv("{e.kind.message()}") }
    }

    if not has_row { return rows }
    cells = reader.row.map(cell => copy unicode.trim(cell))
    if cells.any(cell => not cell.is_empty()) { rows.push(Row { line: reader.line, cells }) }
  }
}

fn parse_headings(header: Row) -> List<Text> {
  headings = header.cells.map(cell => cell.lower_ascii())
  for name in required_columns {
    if not headings.has(name) { fail header.error(:missing_column(name)) }
  }

  for name in known_columns {
    if headings.count(heading => heading == name) > 1 { fail header.error(:repeated_column(name)) }
  }

  headings
}

fn parse_word(row: Row, headings: [Text]) -> Word {
  text = row.cell(headings, "word") else fail row.error(:blank_word)
  stage_cell = row.cell(headings, "stage") else ""
  stage = parse_stage(stage_cell) else fail row.error(:bad_stage(stage_cell))
  frequency_cell = row.cell(headings, "frequency") else ""
  frequency = parse_frequency(frequency_cell) else fail row.error(:bad_frequency(frequency_cell))
  urgent_cell = row.cell(headings, "urgent") else ""
  is_urgent = match urgent_cell.lower_ascii() {
    "yes" | "y" | "true" => true
    "no" | "n" | "false" | "" => false
    else => fail row.error(:bad_urgent(urgent_cell))
  }

  topic = row.cell(headings, "topic")
  was = row.cell(headings, "was")
  Word { text, topic, stage, frequency, is_urgent, picture: row.picture(headings), was }
}

fn parse_stage(cell: Str) -> Stage? { Stage.of(try cell.to_int()) }

fn parse_frequency(cell: Str) -> Frequency? { Frequency.of(try cell.to_int()) }

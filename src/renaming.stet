// Which word of the list each of the last run's words now is, given the `was` column.
import ./layout { Layout, counts_as_taught }
import ./vocabulary { Word, WordKey, are_distinct, have_distinct_old_keys }

// Whether the last run had this row with the same `was`. The old spelling may be another word's by
// now, so acting on the cell again would move a taught word.
spec fn is_repeated(earlier: Layout, row: Word) -> Bool {
  any entry in earlier.plan.entries {
    entry.word.key() == row.key() and entry.word.old_key() == row.old_key()
  }
}

// Whether this row renames a word of the last run.
pub spec fn renames_word(earlier: Layout, row: Word) -> Bool {
  opaque

  not is_repeated(earlier, row)
    and any entry in earlier.plan.entries { row.old_key() == entry.word.key() }
}

// Whether this row of `words` is this word of the last run.
pub spec fn is_same_word(earlier: Layout, words: [Word], before: Word, row: Word) -> Bool {
  opaque

  if row.is_urgent != before.is_urgent { return false }
  if renames_word(earlier, row) { return row.old_key() == before.key() }
  row.key() == before.key() and not any other in words {
    renames_word(earlier, other) and other.old_key() == before.key()
  }
}

// Whether this row's spelling passes from one word to another, as in a swap or a chain. One row
// renames the word that had it, and this row renames another.
pub spec fn is_passed_on(earlier: Layout, words: [Word], row: Word) -> Bool {
  renames_word(earlier, row) and row.old_key() != row.key() and any other in words {
    renames_word(earlier, other) and other.old_key() == row.key()
  }
}

// Whether each row with a taught word's spelling is that word, unless the spelling is passed on.
pub spec fn keeps_spellings(earlier: Layout, taught: Int, words: [Word]) -> Bool {
  every entry in earlier.plan.entries {
    every row in words {
      if counts_as_taught(entry, taught) and row.key() == entry.word.key() {
        is_same_word(earlier, words, entry.word, row) or is_passed_on(earlier, words, row)
      }
    }
  }
}

// Two words of the last run never come to have the same key.
pub proof fn words_stay_apart(earlier: Layout, words: [Word]) {
  require are_distinct(words)
  claim every first in earlier.plan.entries {
    every second in earlier.plan.entries {
      every row in words {
        every other in words {
          if is_same_word(earlier, words, first.word, row)
              and is_same_word(earlier, words, second.word, other)
              and row.key() == other.key() {
            first == second
          }
        }
      }
    }
  }
}

// `from` is the spelling that the last run had.
pub data Rename { from: Text, to: Word }

pub fn Rename.text(self) -> Text { "{@from} to {@to.with_topic()}" }

// What became of a `was`. It's passed over if the last run had the same one.
pub data Outcome { rename: Rename, is_passed_over: Bool }

pub type Renames {
  by_old_key: Map<WordKey, Rename> = Map(),  // In the order of the rows.
  new_keys: Set<WordKey> = Set(),
  // Those that the teacher should hear of, in the same order: each `was` that changes how a word is
  // written, and each that names another word and is passed over.
  pub readonly outcomes: List<Outcome> = [],
}

// Whether each word of the last run gets the key of the row that it now is.
pub spec fn Renames.agree_with(self, earlier: Layout, words: [Word]) -> Bool {
  every entry in earlier.plan.entries {
    every row in words {
      if @key_now(entry.word) returns now and row.key() returns key {
        (now == key) == is_same_word(earlier, words, entry.word, row)
      }
    }
  }
}

// Whether these are just the renamings that these rows ask for.
pub spec fn Renames.are_those_of(self, earlier: Layout, rows: [Word]) -> Bool {
  every row in rows {
    if renames_word(earlier, row) {
      @new_keys.has(row.key()) and row.old_key() is some(key) and @by_old_key.get(key)?.to == row
    }
  }
    and every key, rename in @by_old_key {
      rows.has(rename.to) and renames_word(earlier, rename.to) and rename.to.old_key() == key
    }
    and every key in @new_keys {
      any row in rows { renames_word(earlier, row) and row.key() == key }
    }
}

pub fn find(earlier: Layout, words: [Word]) -> Renames {
  proved require are_distinct(words), have_distinct_old_keys(words)
  claim result.agree_with(earlier, words)
  claim result.are_those_of(earlier, words)

  var renames = Renames {}
  if words.all(word => word.was is none) { return renames }
  known = by_key(earlier)
  for at, word in words {
    invariant renames.are_those_of(earlier, words[..at])

    (old_key, outcome) = outcome_of(word, known) else continue
    if is_news(outcome, old_key) { renames.outcomes.push(outcome) }
    if outcome.is_passed_over { continue }
    renames.by_old_key[old_key] = outcome.rename
    renames.new_keys.add(word.key())
  }

  renames
}

spec fn are_words_of(known: Map<WordKey, Word>, earlier: Layout) -> Bool {
  opaque

  every entry in earlier.plan.entries { known.get(entry.word.key()) == entry.word }
    and every key, word in known {
      any entry in earlier.plan.entries { entry.word == word and entry.word.key() == key }
    }
}

fn by_key(earlier: Layout) -> Map<WordKey, Word> {
  claim are_words_of(result, earlier)

  Map.of(earlier.plan.entries, entry => (entry.word.key(), entry.word))
}

// If this row's `was` names one of the last run's words, returns its key, and what comes of that.
fn outcome_of(row: Word, known: Map<WordKey, Word>) -> (WordKey, Outcome)? {
  claim every earlier: Layout {
    if are_words_of(known, earlier) {
      (result is some((_, outcome)) and not outcome.is_passed_over) == renames_word(earlier, row)
    }
  }

  claim if result is some((key, outcome)) { row.old_key() == key and outcome.rename.to == row }

  old_key = try row.old_key()
  from = (try known.get(old_key)).text
  is_passed_over = known.get(row.key())?.old_key() == old_key
  (old_key, Outcome { rename: Rename { from, to: row }, is_passed_over })
}

// There's nothing to say if the spelling stays, or if a `was` that's passed over names its own
// word.
fn is_news(outcome: Outcome, old_key: WordKey) -> Bool {
  Rename { from, to } = outcome.rename
  from != to.text and not (outcome.is_passed_over and old_key == to.key())
}

// Returns the key that a word of the last run goes by now, whether or not it's still listed. It has
// none if another word has been renamed to its spelling.
pub fn Renames.key_now(self, before: Word) -> WordKey? {
  key = before.key()
  if @by_old_key.get(key) is some(rename) { return rename.to.key() }
  if @new_keys.has(key) { none } else { key }
}

// Returns the first renaming, in the order of the rows, that would move a taught spelling which
// isn't being passed on. Its `was` is likely to be on the wrong row.
pub fn Renames.first_misplaced(self, earlier: Layout, taught: Int, words: [Word]) -> Rename? {
  proved require are_distinct(words), @are_those_of(earlier, words)
  claim if result is none { keeps_spellings(earlier, taught, words) }

  in_use = taught_and_listed(earlier, taught, words)
  for old_key, rename in @by_old_key {
    // "Nan, was Mum" beside a plain row for Mum. Nan would get Mum's square, and Mum another.
    moves_old_spelling = in_use.has(old_key) and not @new_keys.has(old_key)

    // "Dad, was Mum" when Dad is taught, and no row renames him. Dad would move to Mum's square.
    new_key = rename.to.key()
    moves_new_spelling = in_use.has(new_key) and not @by_old_key.has(new_key)
    if moves_old_spelling or moves_new_spelling { return copy rename }
  }

  prove every row in words {
    if in_use.has(row.key()) { @by_old_key.has(row.key()) == renames_word(earlier, row) }
  }

  none
}

// Returns the keys of the taught words whose spellings are still in their topics.
fn taught_and_listed(earlier: Layout, taught: Int, words: [Word]) -> Set<WordKey> {
  claim every entry in earlier.plan.entries {
    every row in words {
      if counts_as_taught(entry, taught) and row.key() == entry.word.key() { result.has(row.key()) }
    }
  }

  learned = earlier.plan.entries.filter(entry => entry.is_taught(taught))
  Set.of(learned.map(entry => entry.word.key())).intersection(Set.of(words.map(word => word.key())))
}

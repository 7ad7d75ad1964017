// Which word of the list each of the last run's words now is, given the `was` column.
import ./layout { Layout }
import ./vocabulary { Word, WordKey, are_distinct, have_distinct_old_keys }

// Whether the last run had this row with the same `was`. The old spelling may be another word's by
// now, so acting on the cell again would move a taught word.
spec fn is_repeated(earlier: Layout, row: Word) -> Bool {
  any entry in earlier.plan.entries {
    entry.word.key() == row.key() and entry.word.old_key() == row.old_key()
  }
}

// Whether this row renames a word of the last run.
pub spec fn renames_word(earlier: Layout, row: Word) -> Bool {
  opaque

  not is_repeated(earlier, row)
    and any entry in earlier.plan.entries { row.old_key() == entry.word.key() }
}

// Whether this row of `words` is this word of the last run.
pub spec fn is_same_word(earlier: Layout, words: [Word], before: Word, row: Word) -> Bool {
  opaque

  if row.is_urgent != before.is_urgent { return false }
  if renames_word(earlier, row) { return row.old_key() == before.key() }
  row.key() == before.key() and not any other in words {
    renames_word(earlier, other) and other.old_key() == before.key()
  }
}

// Whether this row's spelling passes from one word to another, as in a swap or a chain. One row
// renames the word that had it, and this row renames another.
pub spec fn is_passed_on(earlier: Layout, words: [Word], row: Word) -> Bool {
  renames_word(earlier, row) and row.old_key() != row.key() and any other in words {
    renames_word(earlier, other) and other.old_key() == row.key()
  }
}

// Two words of the last run never come to have the same key.
pub proof fn words_stay_apart(earlier: Layout, words: [Word]) {
  require are_distinct(words)
  claim every first in earlier.plan.entries {
    every second in earlier.plan.entries {
      every row in words {
        every other in words {
          if is_same_word(earlier, words, first.word, row)
              and is_same_word(earlier, words, second.word, other)
              and row.key() == other.key() {
            first == second
          }
        }
      }
    }
  }
}

// `from` is the spelling that the last run had.
pub data Rename { from: Text, to: Word }

// `by_old_key` is in the order of the rows.
pub type Renames { by_old_key: Map<WordKey, Rename>, new_keys: Set<WordKey> }

// Whether each word of the last run gets the key of the row that it now is.
pub spec fn Renames.agree_with(self, earlier: Layout, words: [Word]) -> Bool {
  every entry in earlier.plan.entries {
    every row in words {
      if @key_now(entry.word) returns now and row.key() returns key {
        (now == key) == is_same_word(earlier, words, entry.word, row)
      }
    }
  }
}

pub fn find(earlier: Layout, words: [Word]) -> Renames {
  proved require are_distinct(words), have_distinct_old_keys(words)
  claim result.agree_with(earlier, words)

  var renames = Renames { by_old_key: Map(), new_keys: Set() }
  if words.all(word => word.was is none) { return renames }
  known = by_key(earlier)
  for at, word in words {
    invariant every row in words[..at] {
      if renames_word(earlier, row) {
        renames.new_keys.has(row.key())
          and row.old_key() is some(key)
          and renames.by_old_key.get(key)?.to == row
      }
    }

    invariant every key, rename in renames.by_old_key {
      words[..at].has(rename.to) and renames_word(earlier, rename.to) and rename.to.old_key() == key
    }

    invariant every key in renames.new_keys {
      any row in words[..at] { renames_word(earlier, row) and row.key() == key }
    }

    (old_key, from) = renamed_by(word, known) else continue
    renames.by_old_key[old_key] = Rename { from, to: word }
    renames.new_keys.add(word.key())
  }

  renames
}

spec fn are_words_of(known: Map<WordKey, Word>, earlier: Layout) -> Bool {
  opaque

  every entry in earlier.plan.entries { known.get(entry.word.key()) == entry.word }
    and every key, word in known {
      any entry in earlier.plan.entries { entry.word == word and entry.word.key() == key }
    }
}

fn by_key(earlier: Layout) -> Map<WordKey, Word> {
  claim are_words_of(result, earlier)

  Map.of(earlier.plan.entries, entry => (entry.word.key(), entry.word))
}

// Returns the key and the spelling of the word that this row renames, among the last run's.
fn renamed_by(row: Word, known: Map<WordKey, Word>) -> (WordKey, Text)? {
  claim every earlier: Layout {
    if are_words_of(known, earlier) { (result is not none) == renames_word(earlier, row) }
  }

  claim if result is some((key, _)) { row.old_key() == key }

  old_key = try row.old_key()
  if known.get(row.key())?.old_key() == old_key { return none }
  (old_key, (try known.get(old_key)).text)
}

// Returns the key that a word of the last run goes by now, whether or not it's still listed. It has
// none if another word has been renamed to its spelling.
pub fn Renames.key_now(self, before: Word) -> WordKey? {
  key = before.key()
  if @by_old_key.get(key) is some(rename) { return rename.to.key() }
  if @new_keys.has(key) { none } else { key }
}

// Returns those that change how a word is written, in the order of the rows.
pub fn Renames.changes(self) -> List<Rename> {
  @by_old_key.values().filter(rename => rename.from != rename.to.text)
}

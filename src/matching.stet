// Matches the last run's words with the rows of the list, to find which taught words stay and which
// have gone.
import unicode
import ./kept { Conflict }
import ./layout { Layout, Place, counts_as_taught }
import ./renaming { Renames, is_same_word }
import ./vocabulary { Stage, Word, WordKey }

pub data KeptWord { place: Place, earliest_stage: Stage }

// The keys are those that the words have now.
pub data Matched {
  staying: Map<WordKey, KeptWord>,  // The taught words that the list still has.
  dropped: List<Word>,              // The taught words that it doesn't.
  known: Set<WordKey>,              // All of the last run's words, taught or not.
  renames: Renames,
}

// A word is taught if it has been in a stage up to `taught`. Refuses a list that would move one.
pub fn find(earlier: Layout, taught: Int, words: [Word]) -> Matched {
  proved require vocabulary.are_distinct(words), vocabulary.have_distinct_old_keys(words)
  claim if succeeds { keeps_words(earlier, taught, words, result.staying) }
  claim if succeeds { keeps_only_taught(taught, result.staying) }
  claim if succeeds {
    accounts_for_taught(earlier, taught, words, result.staying, result.dropped)
  }

  claim if succeeds { changes_no_topic(earlier, taught, words) }
  claim if succeeds { renaming.keeps_spellings(earlier, taught, words) }

  renames = renaming.find(earlier, words)
  if renames.first_misplaced(earlier, taught, words) is some(rename) {
    fail Conflict.misplaced_was(rename)
  }

  (staying, dropped) = sort_taught(earlier, taught, words, renames)
  known = keys_now(earlier, renames)
  refuse_moves(known, words, dropped)
  Matched { staying, dropped, known, renames }
}

// Returns the taught words that are still listed, and those that aren't.
fn sort_taught(
  earlier: Layout,
  taught: Int,
  words: [Word],
  renames: Renames,
) -> (Map<WordKey, KeptWord>, List<Word>) {
  proved require vocabulary.are_distinct(words), renames.agree_with(earlier, words)
  claim keeps_words(earlier, taught, words, result.0)
  claim keeps_only_taught(taught, result.0)
  claim accounts_for_taught(earlier, taught, words, result.0, result.1)

  listed = Set.of(words.map(word => word.key()))
  var staying = Map<WordKey, KeptWord>(), dropped = List<Word>()
  prove every key in listed {
    any word in words { word.key() == key }
  }

  prove every word in words { word.key() returns _ and listed.has(word.key()) }
  for at, entry in earlier.plan.entries {
    invariant every key, kept in staying {
      any done in earlier.plan.entries[..at] {
        done.place == kept.place
          and done.earliest_stage() == kept.earliest_stage
          and kept.earliest_stage <= taught
          and any word in words {
            word.key() == key and is_same_word(earlier, words, done.word, word)
          }
      }
    }

    invariant every done in earlier.plan.entries[..at] {
      every word in words {
        if counts_as_taught(done, taught) and is_same_word(earlier, words, done.word, word) {
          staying.has(word.key())
        }
      }
    }

    invariant every done in earlier.plan.entries[..at] {
      if counts_as_taught(done, taught) {
        dropped.has(done.word)
          or any word in words { is_same_word(earlier, words, done.word, word) }
      }
    }

    if not entry.is_taught(taught) { continue }
    if renames.key_now(entry.word) is some(key) and listed.has(key) {
      staying[key] = KeptWord { place: entry.place, earliest_stage: entry.earliest_stage() }
    } else {
      dropped.push(entry.word)
    }
  }

  proof renaming.words_stay_apart(earlier, words)
  (staying, dropped)
}

// Returns the keys that the last run's words now go by.
fn keys_now(earlier: Layout, renames: Renames) -> Set<WordKey> {
  claim every words: [Word] {
    every word in words {
      if renames.agree_with(earlier, words) and word.key() returns key and result.has(key) {
        any entry in earlier.plan.entries { is_same_word(earlier, words, entry.word, word) }
      }
    }
  }

  Set.of(earlier.plan.entries.filter_map(entry => renames.key_now(entry.word)))
}

// A word that's dropped from one topic and new in another is the same word to the pupil. The rows
// that aren't new are `known`.
fn refuse_moves(known: Set<WordKey>, words: [Word], dropped: [Word]) {
  claim if succeeds {
    every gone in dropped {
      every word in words {
        if word.key().spelling == unicode.name_key(gone.text) { known.has(word.key()) }
      }
    }
  }

  spellings = Set.of(dropped.map(gone => unicode.name_key(gone.text)))
  for word in words {
    if spellings.has(word.key().spelling) and not known.has(word.key()) {
      fail Conflict.word_would_move(word.text)
    }
  }
}

// Each taught word that's still listed is kept, with the place and the earliest stage that it had.
pub spec fn keeps_words(
  earlier: Layout,
  taught: Int,
  words: [Word],
  kept: Map<WordKey, KeptWord>,
) -> Bool {
  opaque

  every entry in earlier.plan.entries {
    every word in words {
      if counts_as_taught(entry, taught) and is_same_word(earlier, words, entry.word, word) {
        kept.get(word.key()) is some(staying)
          and staying.place == entry.place
          and staying.earliest_stage == entry.earliest_stage()
      }
    }
  }
    and every key, staying in kept {
      any entry in earlier.plan.entries {
        entry.place == staying.place
          and entry.earliest_stage() == staying.earliest_stage
          and any word in words {
            word.key() == key and is_same_word(earlier, words, entry.word, word)
          }
      }
    }
}

// A word that hasn't been taught is free to move.
spec fn keeps_only_taught(taught: Int, staying: Map<WordKey, KeptWord>) -> Bool {
  every _, word in staying { word.earliest_stage <= taught }
}

// Any taught word that doesn't stay is among those that are dropped.
spec fn accounts_for_taught(
  earlier: Layout,
  taught: Int,
  words: [Word],
  staying: Map<WordKey, KeptWord>,
  dropped: [Word],
) -> Bool {
  every entry in earlier.plan.entries {
    if counts_as_taught(entry, taught) {
      dropped.has(entry.word) or any word in words {
        is_same_word(earlier, words, entry.word, word) and staying.has(word.key())
      }
    }
  }
}

// No taught word leaves its topic or its urgency, and turns up as a new word with another.
spec fn changes_no_topic(earlier: Layout, taught: Int, words: [Word]) -> Bool {
  every entry in earlier.plan.entries {
    every word in words {
      if counts_as_taught(entry, taught) and word.key().spelling == entry.word.key().spelling {
        (any other in words { is_same_word(earlier, words, entry.word, other) })
          or any other in earlier.plan.entries { is_same_word(earlier, words, other.word, word) }
      }
    }
  }
}

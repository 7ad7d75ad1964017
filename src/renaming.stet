// Which word of the list each of the last run's words now is, given the `was` column.
import ./layout { Layout }
import ./vocabulary { Word, WordKey }

// `from` is the spelling that the last run had.
pub data Rename { from: Text, to: Word }

// `by_old_key` is in the order of the rows.
pub type Renames { by_old_key: Map<WordKey, Rename>, new_keys: Set<WordKey> }

// No two of the `words` have the same old key.
pub fn find(earlier: Layout, words: [Word]) -> Renames {
  var renames = Renames { by_old_key: Map(), new_keys: Set() }
  if words.all(word => word.was is none) { return renames }
  known = Map.of(earlier.plan.entries, entry => (entry.word.key(), entry.word))
  for word in words {
    old_key = word.old_key() else continue
    before = known.get(old_key) else continue

    // The last run has acted on this cell, so the old spelling is now another word's.
    if known.get(word.key())?.old_key() == old_key { continue }
    renames.by_old_key[old_key] = Rename { from: before.text, to: word }
    renames.new_keys.add(word.key())
  }

  renames
}

// Returns the key that a word of the last run goes by now, whether or not it's still listed. It has
// none if another word has been renamed to its spelling.
pub fn Renames.key_now(self, before: Word) -> WordKey? {
  key = before.key()
  if @by_old_key.get(key) is some(rename) { return rename.to.key() }
  if @new_keys.has(key) { none } else { key }
}

// Returns those that change how a word is written, in the order of the rows.
pub fn Renames.changes(self) -> List<Rename> {
  @by_old_key.values().filter(rename => rename.from != rename.to.text)
}

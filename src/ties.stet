// How a tie for a place is settled, among words that have the same frequency and stage.
//
// It's usually by the order of the rows. But `--taught` can free a word that a learned link borrows
// its picture from, and then just sorting the rows could push that word from behind the link. So:
// 1. `choose` sees whether a tie could decide such a picture, and if so ranks the words by where
//    the last run put them.
// 2. The planner places tied words in that order, which `Ties.order` gives.
// 3. The planner doesn't fill places in the order that they're ranked by, so tied words could still
//    trade places from run to run. `Ties.restore` then deals their places out again by rank.
import ./layout { Layout, Place }
import ./links { LearnedLink }
import ./matching { KeptWord, Matched }
import ./reach { Reach }
import ./vocabulary { Word, WordKey, topic_key }

pub type Ties = by_row | by_last_place(ranks: Map<WordKey, Size>)

pub fn choose(earlier: Layout, matched: Matched, words: [Word], learned: [LearnedLink]) -> Ties {
  Matched { staying, known, renames, .. } = matched
  freed = words.filter(word => known.has(word.key()) and not staying.has(word.key()))
  if not may_change_picture(freed, words, staying, learned) { return :by_row }
  ranked = earlier.plan.entries.sorted_by(entry => entry.place.order(earlier.plan.reach))
  var ranks = Map<WordKey, Size>()
  for rank, key in ranked.filter_map(entry => renames.key_now(entry.word)) { ranks[key] = rank }
  :by_last_place(ranks)
}

// Whether a tie among the words that `--taught` frees could decide a learned link's picture.
fn may_change_picture(
  freed: [Word],
  words: [Word],
  staying: Map<WordKey, KeptWord>,
  learned: [LearnedLink],
) -> Bool {
  lenders = Set.of(learned.filter_map(link => link.lender))
  if freed.any(word => lenders.has(word.key())) { return true }

  // A link with no picture chooses among the earliest words behind it. A freed word can only be one
  // of those if it's as early as a kept word.
  last_kept_stage = words.filter(word => staying.has(word.key())).map(word => word.stage).max()
  learned.any(link => link.picture is none)
    and words.any(word => word.picture is not none)
    and last_kept_stage is some(stage)
    and freed.any(word => word.stage <= stage)
}

// Returns the positions in `words`, in the order that settles a tie. Words that had no place in the
// last run come last, by their spellings.
pub fn Ties.order(self, words: [Word]) -> List<Size> {
  rows = List<Size>.filled_by(words.size, index => index)
  :by_last_place(ranks) = self else return rows
  keys = words.map(word => {
    key = word.key()
    (ranks.get(key) else ranks.size, key.spelling, key.topic else "")
  })

  rows.sorted_by(index => keys[index])
}

// Words that tie can trade places without changing anything else. So if they have the same places
// as last time between them, this gives each its own back. The `newcomers` are the words that were
// just placed, in the order that they were, and the `pinned` ones among them are left alone.
pub fn Ties.restore(
  self,
  words: [Word],
  newcomers: [Size],
  pinned: Map<Size, Size>,
  reach: Reach,
  edit places: List<Place?>,
) {
  if self is :by_row { return }
  groups = newcomers.filter(index => not pinned.has(index)).group_by(index => {
    word = words[index]
    (topic_key(word.topic), word.frequency, word.stage)
  })

  for _, tied in groups {
    dealt = tied
      .map(index => places[index] else panic("every word was given a place"))
      .sorted_by(place => place.order(reach))
    for rank, index in tied { places[index] = dealt[rank] }
  }
}

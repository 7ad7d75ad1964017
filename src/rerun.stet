// What a pupil can count on when the same command is run twice. Nothing calls this.
import ./kept
import ./layout { Layout }
import ./planner
import ./reach { Reach }
import ./vocabulary { Word }

// The second run moves no word that the first one kept, and none that the list has in a taught
// stage.
pub fn moves_no_taught_word(
  earlier: Layout,
  taught: Int,
  words: [Word],
  reach: Reach,
  turns: u8,
  index: Size,
) -> Bool {
  require index < words.size
  require every other in 0..words.size {
    other == index or words[other].key() != words[index].key()
  }

  claim if succeeds { result }

  staying = kept.keep(earlier, taught, words, reach, turns)
  first = planner.lay_out(words, reach, turns, staying)
  second = planner.lay_out(words, reach, turns, kept.keep(first, taught, words, reach, turns))
  is_taught = staying.places.has(words[index].key()) or words[index].stage <= taught
  not is_taught or second.plan.entries[index].place == first.plan.entries[index].place
}

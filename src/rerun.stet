// What a pupil can count on from one run to the next.
import ./kept
import ./layout { Layout }
import ./planner
import ./reach { Reach }
import ./vocabulary { Word, WordKey }

// `main.run` claims this of the layout that it loads and the one that it saves.
pub spec fn keeps_to(earlier: Layout, later: Layout, taught: Int) -> Bool {
  keeps_places(earlier, later, taught) and keeps_topics(earlier, later, taught)
}

spec fn keeps_places(earlier: Layout, later: Layout, taught: Int) -> Bool {
  every was in earlier.plan.entries {
    every now in later.plan.entries {
      if was.earliest_stage() <= taught and now.word.key() == was.word.key() {
        now.place == was.place
          and now.earliest_stage() <= was.earliest_stage()
          and has_same_way_to(earlier, later, was.place.page)
      }
    }
  }
}

// A taught word can't get around that by turning up under a new key. Its spelling only gains a
// topic or an urgency if the taught word is still there too.
spec fn keeps_topics(earlier: Layout, later: Layout, taught: Int) -> Bool {
  every was in earlier.plan.entries {
    every now in later.plan.entries {
      if was.earliest_stage() <= taught and now.word.key().spelling == was.word.key().spelling {
        has_key(later, was.word.key()) or has_key(earlier, now.word.key())
      }
    }
  }
}

spec fn has_key(layout: Layout, key: WordKey) -> Bool {
  any entry in layout.plan.entries { entry.word.key() == key }
}

// A square's number only means the same on the same grid. The pages up to this one have their
// topics and their links, and the way back from it is where it was.
spec fn has_same_way_to(earlier: Layout, later: Layout, page: Size) -> Bool {
  later.plan.reach.columns == earlier.plan.reach.columns
    and later.plan.reach.rows() == earlier.plan.reach.rows()
    and page < earlier.plan.pages.size
    and page < later.plan.pages.size
    and every number in 0..=page { later.plan.pages[number] == earlier.plan.pages[number] }
    and (page == 0 or later.plan.home_square == earlier.plan.home_square)
}

// The second run moves no word that the first one kept, and none that the list has in a taught
// stage.
pub fn moves_no_taught_word(
  earlier: Layout,
  taught: Int,
  words: [Word],
  reach: Reach,
  turns: u8,
  index: Size,
) -> Bool {
  require index < words.size
  require every other in 0..words.size {
    other == index or words[other].key() != words[index].key()
  }

  claim if succeeds { result }

  staying = kept.keep(earlier, taught, words, reach, turns)
  first = planner.lay_out(words, reach, turns, staying)
  key = words[index].key()
  if not staying.words.has(key) and words[index].stage > taught { return true }

  entry = first.plan.entries[index]
  prove entry.word.key() == key
  again = kept.keep(first, taught, words, reach, turns)
  second = planner.lay_out(words, reach, turns, again)
  second.plan.entries[index].place == entry.place
}

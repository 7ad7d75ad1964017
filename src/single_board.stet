// A single board is a book with no page to turn to, so its topics' pins are for the home page.
//
// Two questions about that are meant to differ. Whether a book has to be one is asked before it's
// laid out: `is_forced` says so from the limits, and `planner.Frame` adds the case of pins that
// leave no square for the way home. Whether a book is one is asked of its pages, by
// `layout.is_single_board`. A book that could have had more pages is one too, if its words didn't
// need them.
import ./kept { Kept }
import ./pinning { Pin }
import ./reach { Reach }
import ./vocabulary { Word }

// Whether no page could be turned, whatever is pinned. A second page needs a square for a word and
// one for the way home.
pub fn is_forced(words: [Word], reach: Reach, max_turns: u8) -> Bool {
  max_turns == 0 or reach.easiest_first().size - words.count(word => word.is_urgent) < 2
}

// Whether these pins can all be on the home page, beside the kept words. They've passed
// `obstacles.check`, so a kept word's pin is for the square that it has.
pub fn has_room_for(pins: [Pin], words: [Word], reach: Reach, kept: Kept) -> Bool {
  var taken = kept.squares()
  for pin in pins {
    :word(index) = pin.target else return false
    if not kept.words.has(words[index].key()) and not taken.add(pin.square(reach)) { return false }
  }

  true
}

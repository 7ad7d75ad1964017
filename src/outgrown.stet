// The pin that a book has outgrown.
//
// A topic's word that was taught on a single board stays on the home page. But in a book with more
// pages its pin means the topic's first page, so the pin holds the book back, and has to come off.
// It's refused as soon as the book is known to need more pages, which is at one of three times:
// - An earlier run gave it them. `obstacles.check` calls `check` with the kept pages.
// - This run gives it them. `planner.lay_out` calls `check` with the new pages too.
// - This run finds no room at all, but would without the pin. `pin_to_blame` tries that.
import ./kept { Kept }
import ./layout { Page, Place, is_single_board }
import ./pinning { Pin, PinError }
import ./planner
import ./reach { Reach }
import ./vocabulary { Word }

// Whether the pin has a topic's word where it was taught on a single board.
pub fn holds_back(pin: Pin, words: [Word], reach: Reach, kept: Kept) -> Bool {
  :word(index) = pin.target else return false
  key = words[index].key()
  key.topic is not none and kept.words.get(key)?.place == place_at_home(pin, reach)
}

// Refuses the first such pin, unless these pages are still a single board.
pub fn check(pins: [Pin], words: [Word], reach: Reach, kept: Kept, pages: [Page]) {
  if is_single_board(pages) { return }
  if pins.first_where(pin => holds_back(pin, words, reach, kept)) is some(pin) {
    fail refusal_of(pin, words, reach)
  }
}

// For words that no limit on turns from `least` would do for. Returns the refusal of the first such
// pin, if they'd fit without those pins.
pub fn pin_to_blame(words: [Word], reach: Reach, least: u8, kept: Kept, pins: [Pin]) -> PinError? {
  first = try pins.first_where(pin => holds_back(pin, words, reach, kept))
  others = pins.filter(pin => not holds_back(pin, words, reach, kept))
  if planner.fewest_turns(words, reach, least, kept, others) is none { return none }
  refusal_of(first, words, reach)
}

fn refusal_of(pin: Pin, words: [Word], reach: Reach) -> PinError {
  pin.error(words, :outgrown(place_at_home(pin, reach).describe(reach)))
}

fn place_at_home(pin: Pin, reach: Reach) -> Place { Place { page: 0, square: pin.square(reach) } }

// What a pupil can count on from one run to the next.
import unicode
import ./kept { Kept, keeps_ways }
import ./layout { Entry, Layout, Page, counts_as_taught, is_open }
import ./links
import ./matching
import ./renaming
import ./vocabulary { Stage, Word }

// Whether these entries are of one word, under its old spelling or a new one.
spec fn is_same_entry(earlier: Layout, later: Layout, was: Entry, now: Entry) -> Bool {
  renaming.is_same_word(earlier, words_of(later), was.word, now.word)
}

spec fn words_of(layout: Layout) -> [Word] { layout.plan.entries.map(entry => entry.word) }

// `main.run` claims this of the layout that it loads and the one that it saves.
pub spec fn keeps_to(earlier: Layout, later: Layout, taught: Int, has_pins: Bool) -> Bool {
  keeps_places(earlier, later, taught, has_pins) and keeps_topics(earlier, later, taught)
}

pub spec fn keeps_places(earlier: Layout, later: Layout, taught: Int, has_pins: Bool) -> Bool {
  opaque

  every was in earlier.plan.entries {
    every now in later.plan.entries {
      if counts_as_taught(was, taught) and is_same_entry(earlier, later, was, now) {
        now.place == was.place
          and now.earliest_stage() <= was.earliest_stage()
          and has_same_way_to(earlier, later, was.place.page, has_pins)
      }
    }
  }
}

// A taught word can't get around that by turning up under a new key. Its spelling only gains a
// topic or an urgency if the taught word is still there too.
spec fn keeps_topics(earlier: Layout, later: Layout, taught: Int) -> Bool {
  every was in earlier.plan.entries {
    every now in later.plan.entries {
      if counts_as_taught(was, taught) and now.word.key().spelling == was.word.key().spelling {
        is_listed(earlier, later, was)
          or any other in earlier.plan.entries { is_same_entry(earlier, later, other, now) }
      }
    }
  }
}

// `main.run` claims this too. Whichever word it's taken for, a taught spelling that's still in its
// topic stays on its square, unless the teacher has asked for the move on both rows.
pub spec fn spellings_stay_put(earlier: Layout, later: Layout, taught: Int) -> Bool {
  every was in earlier.plan.entries {
    every now in later.plan.entries {
      if counts_as_taught(was, taught) and now.word.key() == was.word.key() {
        now.place == was.place or renaming.is_passed_on(earlier, words_of(later), now.word)
      }
    }
  }
}

// And this, unless it's given `--drop`.
pub spec fn has_taught_words(earlier: Layout, later: Layout, taught: Int) -> Bool {
  every was in earlier.plan.entries {
    if counts_as_taught(was, taught) { is_listed(earlier, later, was) }
  }
}

spec fn is_listed(earlier: Layout, later: Layout, was: Entry) -> Bool {
  any now in later.plan.entries { is_same_entry(earlier, later, was, now) }
}

// A square's number only means the same on the same grid. The pages up to this one have their
// topics, and the way back from it is where it was. They have their links too, unless the topic has
// gone, or there are pins and the link doesn't lead here.
spec fn has_same_way_to(earlier: Layout, later: Layout, page: Size, has_pins: Bool) -> Bool {
  later.plan.reach.columns == earlier.plan.reach.columns
    and later.plan.reach.rows() == earlier.plan.reach.rows()
    and page < earlier.plan.pages.size
    and page < later.plan.pages.size
    and (page == 0 or later.plan.home_square == earlier.plan.home_square)
    and every number in 0..=page {
      keeps_page(earlier.plan.pages[number], later.plan.pages[number], later)
        or (has_pins
          and later.plan.pages[number].topic == earlier.plan.pages[number].topic
          and not links.is_on_way(earlier.plan.pages, number, page))
    }
}

spec fn keeps_page(was: Page, now: Page, later: Layout) -> Bool {
  now == was
    or (now == Page { ..was, link: none }
      and was.topic is some(name)
      and every entry in later.plan.entries { entry.word.key().topic != unicode.name_key(name) })
}

// This joins what `matching.find` and `kept.keep` claim to what `planner.lay_out` does.
pub proof fn kept_words_stay(
  later: Layout,
  kept: Kept,
  taught: Int,
  words: [Word],
  has_pins: Bool,
) {
  require kept.pages.size <= later.plan.pages.size
  require later.plan.pages[..kept.pages.size] == kept.pages
  require kept.home_square is none or later.plan.home_square == kept.home_square
  require later.plan.entries.size == words.size
  require every index in 0..words.size { later.plan.entries[index].word == words[index] }
  require every entry in later.plan.entries {
    if kept.words.get(entry.word.key()) is some(before) {
      entry.place == before.place and entry.earliest_stage() <= before.earliest_stage
    }
  }

  claim words_of(later) == words
  claim every earlier: Layout {
    if matching.keeps_words(earlier, taught, words, kept.words)
        and keeps_ways(earlier, words, later.plan.reach, has_pins, kept) {
      keeps_places(earlier, later, taught, has_pins)
    }
  }
}

// Whether the same squares of the same pages lead from the home page to this one.
spec fn has_same_links_to(earlier: Layout, later: Layout, page: Size) -> Bool {
  decreases page

  page == 0
    or (earlier.plan.pages.get(page)?.link is some(link)
      and later.plan.pages.get(page)?.link == link
      and link.page < page
      and has_same_links_to(earlier, later, link.page))
}

// Whichever topics come and go, and whatever is pinned, the links that led to a taught word still
// do.
pub proof fn learned_links_stay(
  earlier: Layout,
  later: Layout,
  taught: Int,
  has_pins: Bool,
  was: Size,
  now: Size,
) {
  require keeps_to(earlier, later, taught, has_pins)
  require was < earlier.plan.entries.size, now < later.plan.entries.size

  spec entry = earlier.plan.entries[was]

  require counts_as_taught(entry, taught),
    is_same_entry(earlier, later, entry, later.plan.entries[now])

  claim later.plan.entries[now].place == entry.place
  claim has_same_links_to(earlier, later, entry.place.page)

  open_pages_keep_links(earlier, later, entry.place.page, has_pins)
}

// The square that led home from a taught word's page still does, in every book that has the word.
pub proof fn way_home_stays(
  earlier: Layout,
  later: Layout,
  taught: Int,
  has_pins: Bool,
  was: Size,
  now: Size,
  stage: Stage,
) {
  require keeps_to(earlier, later, taught, has_pins)
  require was < earlier.plan.entries.size, now < later.plan.entries.size

  spec entry = earlier.plan.entries[was]

  require counts_as_taught(entry, taught),
    is_same_entry(earlier, later, entry, later.plan.entries[now])
  require entry.place.page > 0, later.plan.entries[now].word.stage <= stage

  claim earlier.plan.home_square is some(square)
    and earlier.shown(entry.word.stage, entry.place.page, square) == :home
    and later.shown(stage, entry.place.page, square) == :home

  prove later.plan.entries[now].place == entry.place
  prove later.plan.home_square == earlier.plan.home_square
  prove earlier.has_page(entry.word.stage, entry.place.page)
  prove later.has_page(stage, entry.place.page)
}

// A page with a word on it or behind it can't be closed.
proof fn open_pages_keep_links(earlier: Layout, later: Layout, page: Size, has_pins: Bool) {
  require has_same_way_to(earlier, later, page, has_pins), is_open(earlier.plan.pages, page)
  require later.boards[page].first_stage is not none
  claim has_same_links_to(earlier, later, page)
  decreases page

  if later.plan.pages[page].link is some(link) {
    open_pages_keep_links(earlier, later, link.page, has_pins)
  }
}

// A word that a taught book showed on a square is on that square of the new books, from the stage
// that it now has. An urgent word may have fewer pages to be on.
pub proof fn learned_words_stay(
  earlier: Layout,
  later: Layout,
  taught: Stage,
  has_pins: Bool,
  page: Size,
  square: Size,
) {
  require keeps_to(earlier, later, taught, has_pins)

  claim if earlier.shown(taught, page, square) is :word(was) {
    every now, entry in later.plan.entries {
      every stage: Stage {
        if is_same_entry(earlier, later, earlier.plan.entries[was], entry)
            and entry.word.stage <= stage
            and (not entry.word.is_urgent or later.has_page(stage, page)) {
          later.shown(stage, page, square) == :word(now)
        }
      }
    }
  }
}

// A taught word that the teacher renames has the page and square that it had under its old
// spelling. That's unless the last run had this row with the same `was`, and so has seen to it
// already.
pub proof fn renamed_words_stay(
  earlier: Layout,
  later: Layout,
  taught: Int,
  has_pins: Bool,
  was: Entry,
  now: Entry,
) {
  require keeps_to(earlier, later, taught, has_pins)
  require earlier.plan.entries.has(was), later.plan.entries.has(now)
  require counts_as_taught(was, taught), now.word.old_key() == was.word.key()
  require every entry in earlier.plan.entries {
    entry.word.key() != now.word.key() or entry.word.old_key() != was.word.key()
  }

  claim now.place == was.place
}

// A word is known by its spelling, unless its own row has a `was`, or another's names it.
pub proof fn other_words_go_by_spelling(earlier: Layout, later: Layout, was: Entry, now: Entry) {
  require now.word.was is none
  require every entry in later.plan.entries { entry.word.old_key() != was.word.key() }
  claim is_same_entry(earlier, later, was, now) == (now.word.key() == was.word.key())
}

// When the same command is run twice, the second run moves no word that the first one kept, and
// none that the list has in a taught stage.
pub proof fn moves_no_taught_word(
  earlier: Layout,
  first: Layout,
  second: Layout,
  taught: Int,
  has_pins: Bool,
  index: Size,
) {
  require keeps_to(earlier, first, taught, has_pins), keeps_to(first, second, taught, has_pins)
  require words_of(second) == words_of(first), index < first.plan.entries.size

  spec entry = first.plan.entries[index]

  require entry.word.stage <= taught or any was in earlier.plan.entries {
    counts_as_taught(was, taught) and is_same_entry(earlier, first, was, entry)
  }

  claim second.plan.entries[index].place == entry.place
}

// What a pupil can count on in the books of any Layout, stated by what their squares show.
import unicode
import ./layout { Layout, Place, is_first_page }
import ./pinning { Pin }
import ./vocabulary { Stage }

// Whatever a square shows, be it a word or a link, it shows in every later book.
pub proof fn nothing_moves(layout: Layout, stage: Stage, later: Stage, page: Size, square: Size) {
  require stage <= later, layout.shown(stage, page, square) != :blank
  claim layout.shown(later, page, square) == layout.shown(stage, page, square)
}

// A book shows a word in its place from the word's stage on.
pub proof fn words_arrive(layout: Layout, stage: Stage, index: Size) {
  require index < layout.plan.entries.size, layout.plan.entries[index].word.stage <= stage

  spec place = layout.plan.entries[index].place
  claim layout.shown(stage, place.page, place.square) == :word(index)
}

// A word is never shown early or in a second place, but for an urgent one on the other pages.
pub proof fn words_never_stray(layout: Layout, stage: Stage, page: Size, square: Size) {
  claim if layout.shown(stage, page, square) is :word(index) {
    entry = layout.plan.entries[index]
    entry.word.stage <= stage
      and entry.place.square == square
      and (entry.word.is_urgent or entry.place.page == page)
  }
}

// Nor is a word there under two entries, as it would be with other capitals.
pub proof fn words_are_listed_once(layout: Layout, first: Size, later: Size) {
  require first < later < layout.plan.entries.size
  claim layout.plan.entries[first].word.key() != layout.plan.entries[later].word.key()
}

// A page has one link to it. The way home is on one square, and never on the home page.
pub proof fn links_never_stray(layout: Layout, stage: Stage, page: Size, square: Size) {
  claim if layout.shown(stage, page, square) is :link(target) {
    layout.plan.pages[target].link == Place { page, square }
  }

  claim if layout.shown(stage, page, square) == :home {
    page > 0 and layout.plan.home_square == square
  }
}

pub proof fn urgent_words_are_on_every_page(layout: Layout, stage: Stage, index: Size, page: Size) {
  require index < layout.plan.entries.size, layout.has_page(stage, page)

  spec entry = layout.plan.entries[index]

  require entry.word.is_urgent, entry.word.stage <= stage

  claim layout.shown(stage, page, entry.place.square) == :word(index)
}

// Whatever is pinned is on that page and square, in every book that shows it.
pub proof fn pins_hold(layout: Layout, pin: Pin, stage: Stage, page: Size, square: Size) {
  require pinning.follows(layout.plan, pin)

  spec is_on_pin = pin.is_at(Place { page, square }, layout.plan.reach)

  claim if pin.target is :word(index) and layout.shown(stage, page, square) == :word(index) {
    word = layout.plan.entries[index].word
    is_on_pin and (word.is_urgent or pinning.is_page_for(layout.plan, word, page))
  }

  claim if pin.target is :link(topic) and layout.shown(stage, page, square) is :link(target) {
    if is_first_page(layout.plan.pages, unicode.name_key(topic), target) { is_on_pin and page == 0 }
  }
}

pub proof fn all_is_in_reach(layout: Layout, stage: Stage, page: Size, square: Size) {
  require layout.shown(stage, page, square) != :blank
  claim layout.plan.reach.efforts[square] is not none
}

// No link leads to a page that's missing from the book, and every page has a way back.
pub proof fn no_dead_ends(layout: Layout, stage: Stage, page: Size, square: Size) {
  claim if layout.shown(stage, page, square) is :link(target) { layout.has_page(stage, target) }
  claim if page > 0 and layout.has_page(stage, page) {
    layout.plan.home_square is some(home) and layout.shown(stage, page, home) == :home
  }
}

// Whether pointing at no more than `turns` links of this book leads from the home page to `page`.
spec fn can_turn_to(layout: Layout, stage: Stage, page: Size, turns: Int) -> Bool {
  decreases page

  if page == 0 { return turns >= 0 }
  any from in 0..page {
    can_turn_to(layout, stage, from, turns - 1)
      and any square: Size { layout.shown(stage, from, square) == :link(page) }
  }
}

pub proof fn words_are_within_the_limit(layout: Layout, stage: Stage, index: Size) {
  require index < layout.plan.entries.size, layout.plan.entries[index].word.stage <= stage

  spec place = layout.plan.entries[index].place
  claim layout.shown(stage, place.page, place.square) == :word(index)
  claim can_turn_to(layout, stage, place.page, layout.plan.max_turns)

  links_lead_to(layout, stage, place.page, layout.plan.max_turns)
}

proof fn links_lead_to(layout: Layout, stage: Stage, page: Size, turns: Int) {
  require layout.has_page(stage, page), layout.boards[page].turns <= turns
  claim can_turn_to(layout, stage, page, turns)

  if layout.plan.pages[page].link is some(link) {
    links_lead_to(layout, stage, link.page, turns - 1)
  }
}

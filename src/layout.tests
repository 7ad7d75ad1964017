import ./reach

fn entry(take word: Word, page: Size, square: Size) -> Entry {
  Entry { word, place: Place { page, square } }
}

// The home page leads to Food, which leads to more of it.
fn sample() -> Plan {
  Plan {
    reach: reach.parse("1 1 1 1 x"),
    max_turns: 2,
    home_square: 3,
    pages: [
      Page { topic: none, link: none },
      Page { topic: "Food", link: Place { page: 0, square: 2 } },
      Page { topic: "Food", link: Place { page: 1, square: 2 } },
    ],
    entries: [
      entry(Word { text: "stop", is_urgent: true }, 0, 0),
      entry(Word { text: "want", stage: 2 }, 0, 1),
      entry(Word { text: "tea", topic: "Food", stage: 5, picture: "T" }, 1, 1),
      entry(Word { text: "jam", topic: "Food", stage: 2, picture: "J" }, 2, 1),
    ],
  }
}

fn Layout.row(self, stage: Stage, page: Size) -> List<Cell> {
  List.filled_by(4, square => @shown(stage, page, square))
}

test "each stage shows more of the same book" {
  layout = Layout.of(sample()) else panic("the sample is sound")
  expect layout.stages() == [1, 2, 5]
  expect layout.row(1, 0) == [:word(0), :blank, :blank, :blank]
  expect not layout.has_page(1, 1) and not layout.has_page(1, 2)
  expect layout.row(2, 0) == [:word(0), :word(1), :link(1), :blank]
  expect layout.row(2, 1) == [:word(0), :blank, :link(2), :home]
  expect layout.row(2, 2) == [:word(0), :word(3), :blank, :home]
  expect layout.row(5, 1) == [:word(0), :word(2), :link(2), :home]
}

test "a word can't have a square that's taken, out of reach or missing" {
  var plan = sample()
  plan.entries[2].place = each(
    Place { page: 1, square: 0 },
    Place { page: 1, square: 2 },
    Place { page: 1, square: 3 },
    Place { page: 2, square: 1 },
    Place { page: 1, square: 4 },
    Place { page: 1, square: 5 },
    Place { page: 3, square: 1 },
  )
  expect Layout.of(plan) is none
}

test "every page with words needs a link from an earlier one" {
  var plan = sample()
  plan.pages[1].link = each(none, Place { page: 1, square: 1 }, Place { page: 2, square: 2 })
  expect Layout.of(plan) is none
}

test "a closed page is in no book, and nothing can be on it or behind it" {
  var plan = sample()
  plan.pages += [Page { topic: "Winter", link: none }]
  layout = Layout.of(plan) else panic("an empty page needs no link")
  expect layout.pages_at(5) == [0, 1, 2]

  behind = Page { topic: "Winter", link: Place { page: 3, square: 1 } }
  expect Layout.of(Plan { ..plan, pages: plan.pages + [behind] }) is none
  plan.entries[3].place.page = 3
  expect Layout.of(plan) is none
}

test "a plan needs a home page, a way back to it and few enough turns" {
  expect Layout.of(Plan { ..sample(), pages: [], entries: [] }) is none
  expect Layout.of(Plan { ..sample(), home_square: each(none, 0, 4) }) is none
  expect Layout.of(Plan { ..sample(), max_turns: 1 }) is none
}

test "a plan's lenders have to be among its words, with one or none for each page" {
  expect Layout.of(Plan { ..sample(), lenders: [none, 3, 3] }) is not none
  expect Layout.of(Plan { ..sample(), lenders: [none, 3, 4] }) is none
  expect Layout.of(Plan { ..sample(), lenders: [none, 3] }) is none
}

test "a lender has to be behind its link, and have a picture" {
  var plan = Plan { ..sample(), lenders: [none, 2, 3] }
  for edit pictured in plan.entries { pictured.word.picture = "P" }
  expect Layout.of(plan) is not none
  expect Layout.of(Plan { ..plan, lenders: [none, 2, each(0, 1, 2)] }) is none
  expect Layout.of(Plan { ..plan, lenders: [each(1, 2), 2, 3] }) is none
  plan.entries[3].word.picture = none
  expect Layout.of(plan) is none
}

test "a plan can have a spelling in two topics, but not twice in one" {
  var plan = sample()
  plan.entries[1].word.text = "tea"
  expect Layout.of(plan) is not none
  plan.entries[3].word = Word { text: each("tea", "TEA"), topic: each("Food", "food"), stage: 2 }
  expect Layout.of(plan) is none
}

// `--taught` goes by the earliest stage, so it would free a word that's in a taught book.
test "a word can't have been put off from a later stage" {
  var plan = sample()
  plan.entries[1].put_off_from = 1
  expect Layout.of(plan) is not none
  plan.entries[1].put_off_from = 3
  expect Layout.of(plan) is none
}

test "an urgent word's place is on the home page" {
  var plan = sample()
  plan.entries[0].place.page = 1
  expect Layout.of(plan) is none
}

// `draw` never makes these boards, but the promises rest on the check alone.
test "a link or a way home can't be on a second square" {
  plan = sample()
  var boards = draw(plan) else panic("the sample can be drawn")
  expect is_sound(plan, boards)
  (page, square) = each((0, 3), (2, 2))
  expect boards[page].cells[square] == :blank
  boards[page].cells[square] = each(Cell.home, :link(0), :link(1), :link(2))
  expect not is_sound(plan, boards)
}

import ./reach

fn entry(take word: Word, page: Size, square: Size) -> Entry {
  Entry { word, place: Place { page, square } }
}

// The home page leads to Food, which leads to more of it.
fn sample() -> Plan {
  Plan {
    reach: reach.parse("1 1 1 1 x"),
    max_turns: 2,
    home_square: 3,
    pages: [
      Page { topic: none, link: none },
      Page { topic: "Food", link: Place { page: 0, square: 2 } },
      Page { topic: "Food", link: Place { page: 1, square: 2 } },
    ],
    entries: [
      entry(Word { text: "stop", is_urgent: true }, 0, 0),
      entry(Word { text: "want", stage: 2 }, 0, 1),
      entry(Word { text: "tea", topic: "Food", stage: 5 }, 1, 1),
      entry(Word { text: "jam", topic: "Food", stage: 2 }, 2, 1),
    ],
  }
}

fn Layout.row(self, stage: Stage, page: Size) -> List<Cell> {
  List.filled_by(4, square => @shown(stage, page, square))
}

test "each stage shows more of the same book" {
  layout = Layout.of(sample()) else panic("the sample is sound")
  expect layout.stages() == [1, 2, 5]
  expect layout.row(1, 0) == [:word(0), :blank, :blank, :blank]
  expect not layout.has_page(1, 1) and not layout.has_page(1, 2)
  expect layout.row(2, 0) == [:word(0), :word(1), :link(1), :blank]
  expect layout.row(2, 1) == [:word(0), :blank, :link(2), :home]
  expect layout.row(2, 2) == [:word(0), :word(3), :blank, :home]
  expect layout.row(5, 1) == [:word(0), :word(2), :link(2), :home]
}

test "a word can't have a square that's taken, out of reach or missing" {
  var plan = sample()
  plan.entries[2].place = each(
    Place { page: 1, square: 0 },
    Place { page: 1, square: 2 },
    Place { page: 1, square: 3 },
    Place { page: 2, square: 1 },
    Place { page: 1, square: 4 },
    Place { page: 1, square: 5 },
    Place { page: 3, square: 1 },
  )
  expect Layout.of(plan) is none
}

test "every page needs a link from an earlier one" {
  var plan = sample()
  plan.pages[1].link = each(none, Place { page: 1, square: 1 }, Place { page: 2, square: 2 })
  expect Layout.of(plan) is none
}

test "a plan needs a home page, a way back to it and few enough turns" {
  expect Layout.of(Plan { ..sample(), pages: [], entries: [] }) is none
  expect Layout.of(Plan { ..sample(), home_square: each(none, 0, 4) }) is none
  expect Layout.of(Plan { ..sample(), max_turns: 1 }) is none
}

test "a plan's lenders have to be among its words, with one or none for each page" {
  expect Layout.of(Plan { ..sample(), lenders: [none, 3, 3] }) is not none
  expect Layout.of(Plan { ..sample(), lenders: [none, 3, 4] }) is none
  expect Layout.of(Plan { ..sample(), lenders: [none, 3] }) is none
}

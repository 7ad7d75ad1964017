import ./layout { Place }
import ./samples { linked }

fn orange_on(page: Size, topic: Text, picture: Text) -> Entry {
  Entry { word: Word { text: "orange", topic, picture }, place: Place { page, square: 0 } }
}

test "a link keeps its lender, and doesn't take a namesake from another topic" {
  // Both topics are behind "More words".
  pages = [
    Page { topic: none, link: none },
    linked(none, 0, 0),
    linked("Food", 1, 0),
    linked("Colors", 1, 1),
  ]
  (fruit, color) = (orange_on(2, "Food", "🍊"), orange_on(3, "Colors", "🟠"))
  learned = [LearnedLink { page: 1, picture: fruit.word.picture, lender: fruit.word.key() }]
  expect choose_lenders(pages, [color, fruit], []) == [none, 0, 1, 0]
  expect choose_lenders(pages, [color, fruit], learned) == [none, 1, 1, 0]
}

import ./planner
import ./reach
import ./samples { topic_of }
import ./vocabulary { Word }

test "a topic's pages are numbered, and share its color" {
  words = topic_of("Food", 3) + List.filled_by(3, n => Word { text: "core{n}" })
  layout = planner.lay_out(words, reach.parse("1 2 3"), 2)
  expect for_pages(layout).map(sign => (sign.title, sign.topic_number))
    == [("Home page", 0), ("Food", 1), ("Food 2", 1), ("More words", 0)]
  expect links.route(layout.plan.pages, 2) == [1, 2] and links.route(layout.plan.pages, 0) == []
}

test "a link has the first picture of the earliest stage behind it" {
  words = [
    Word { text: "cake", topic: "Food", stage: 2, frequency: 9, picture: "C" },
    Word { text: "rice", topic: "Food" },
    Word { text: "apple", topic: "Food", picture: "A" },
    Word { text: "bread", topic: "Food", frequency: 5, picture: "B" },
  ]
  expect for_pages(planner.lay_out(words, reach.parse("1 1 1 1 1"), 1))[1].picture == "A"
}

// links.tests has the tests that shuffle the rows, and look at what becomes of the pictures.

test "where the rows can't settle a tie, new namesakes go by their topics" {
  words = [Word { text: "orange", topic: "Food" }, Word { text: "orange", topic: "Colors" }]
  rule = Ties.by_last_place(Map())
  expect rule.order(words) == [1, 0]
  expect rule.order(words.reversed()) == [0, 1]
}

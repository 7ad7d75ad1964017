import ./kept
import ./planner { Refusal }
import ./reach
import ./samples { Efforts, Few, Samples, reach_of, topic_of, words_of }
import ./vocabulary { Word }

test "a topic's pages are numbered, and share its color" {
  words = topic_of("Food", 3) + List.filled_by(3, n => Word { text: "core{n}" })
  layout = planner.lay_out(words, reach.parse("1 2 3"), 2)
  expect for_pages(layout).map(sign => (sign.title, sign.topic_number))
    == [("Home page", 0), ("Food", 1), ("Food 2", 1), ("More words", 0)]
  expect links.route(layout.plan.pages, 2) == [1, 2] and links.route(layout.plan.pages, 0) == []
}

// Returns the title and the color of each page of the first book after a later run on these words.
fn signs_after(edit layout: Layout, words: [Word]) -> List<(Text, Size)> {
  (grid, turns) = (layout.plan.reach, layout.plan.max_turns)
  layout = planner.lay_out(words, grid, turns, kept.keep(layout, 1, words, grid, turns))
  signs = for_pages(layout)
  layout.pages_at(1).map(page => (signs[page].title, signs[page].topic_number))
}

test "a topic that goes leaves the others their colors, and has its name if it comes back" {
  (winter, food) = (topic_of("Winter", 2), topic_of("Food", 1))
  var layout = planner.lay_out(winter + food, reach.parse("1 2 3"), 1)
  expect signs_after(edit layout, food) == [("Home page", 0), ("Food", 2)]
  expect signs_after(edit layout, winter + food) == [("Home page", 0), ("Food", 2), ("Winter", 1)]
}

test "a link has the first picture of the earliest stage behind it" {
  words = [
    Word { text: "cake", topic: "Food", stage: 2, frequency: 9, picture: "C" },
    Word { text: "rice", topic: "Food" },
    Word { text: "apple", topic: "Food", picture: "A" },
    Word { text: "bread", topic: "Food", frequency: 5, picture: "B" },
  ]
  expect for_pages(planner.lay_out(words, reach.parse("1 1 1 1 1"), 1))[1].picture == "A"
}

test "after a later run, a topic's pages spell it as the list now does" (
  samples: Samples,
  efforts: Efforts,
  taught: Few,
  respelled: Few,
) {
  var words = words_of(samples), grid = reach_of(efforts)
  earlier = planner.lay_out(words, grid, 2) catch Refusal(_) { return }
  for index, edit word in words {
    if index % respelled == 0 { word.topic = word.topic.map(name => name.lower_ascii()) }
  }

  staying = kept.keep(earlier, taught, words, grid, 2)
  layout = planner.lay_out(words, grid, 2, staying) catch Refusal(_) { return }
  page_signs = for_pages(layout)
  for entry in layout.plan.entries {
    if entry.place.page == 0 or entry.word.topic is none { continue }
    name = page_signs[entry.place.page].title.cut(' ').0
    expect topic_key(name) == topic_key(entry.word.topic)
    expect words.any(word => word.topic == name and not word.is_urgent)
  }
}

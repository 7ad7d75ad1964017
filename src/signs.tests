import ./book
import ./kept
import ./planner { Refusal }
import ./reach
import ./reading { read_markings }
import ./samples { Efforts, Few, Samples, kept_of, reach_of, topic_of, words_of }
import ./vocabulary { Word }

test "a topic's pages are numbered, and share its color" {
  words = topic_of("Food", 3) + List.filled_by(3, n => Word { text: "core{n}" })
  layout = planner.lay_out(words, reach.parse("1 2 3"), 2)
  expect for_pages(layout).map(sign => (sign.title, sign.topic_number))
    == [("Home page", 0), ("Food", 1), ("Food 2", 1), ("More words", 0)]
  expect links.route(layout.plan.pages, 2) == [1, 2] and links.route(layout.plan.pages, 0) == []
}

test "a page that skips a number takes the ones after it along, and the topic's first page stays" {
  layout = planner.lay_out(topic_of("Food", 9) + topic_of("food 2", 1), reach.parse("1 2 3 4"), 1)
  expect for_pages(layout).map(sign => sign.title)
    == ["Home page", "Food", "Food 3", "Food 4", "food 2"]
}

// Returns the title and the color of each page of the first book after a later run on these words.
fn signs_after(edit layout: Layout, words: [Word]) -> List<(Text, Size)> {
  (grid, turns) = (layout.plan.reach, layout.plan.max_turns)
  layout = planner.lay_out(words, grid, turns, kept_of(layout, 1, words, grid, turns))
  signs = for_pages(layout)
  layout.pages_at(1).map(page => (signs[page].title, signs[page].topic_number))
}

test "a topic that goes leaves the others their colors, and has its name if it comes back" {
  (winter, food) = (topic_of("Winter", 2), topic_of("Food", 1))
  var layout = planner.lay_out(winter + food, reach.parse("1 2 3"), 1)
  expect signs_after(edit layout, food) == [("Home page", 0), ("Food", 2)]
  expect signs_after(edit layout, winter + food) == [("Home page", 0), ("Food", 2), ("Winter", 1)]
}

test "a link has the first picture of the earliest stage behind it" {
  words = [
    Word { text: "cake", topic: "Food", stage: 2, frequency: 9, picture: "C" },
    Word { text: "rice", topic: "Food" },
    Word { text: "apple", topic: "Food", picture: "A" },
    Word { text: "bread", topic: "Food", frequency: 5, picture: "B" },
  ]
  expect for_pages(planner.lay_out(words, reach.parse("1 1 1 1 1"), 1))[1].picture == "A"
}

test "after a later run, a topic's pages spell it as the list now does" (
  samples: Samples,
  efforts: Efforts,
  taught: Few,
  respelled: Few,
) {
  var words = words_of(samples), grid = reach_of(efforts)
  earlier = planner.lay_out(words, grid, 2) catch Refusal(_) { return }
  for index, edit word in words {
    if index % respelled == 0 { word.topic = word.topic.map(name => name.lower_ascii()) }
  }

  staying = kept_of(earlier, taught, words, grid, 2)
  layout = planner.lay_out(words, grid, 2, staying) catch Refusal(_) { return }
  page_signs = for_pages(layout)
  for entry in layout.plan.entries {
    if entry.place.page == 0 or entry.word.topic is none { continue }
    name = page_signs[entry.place.page].title.cut(' ').0
    expect topic_key(name) == topic_key(entry.word.topic)
    expect words.any(word => word.topic == name and not word.is_urgent)
  }
}

table Clashing | topic: Text? {
  core         | none
  food         | "Food"
  food_2       | "FOOD 2"
  food_3       | "food 3"
  food_2_2     | "Food 2 2"
  more         | "more Words"
  more_2       | "More words 2"
  home         | "Home page"
}

type Counts = List<(Clashing, Few)> where 1 <= it.size <= 6
type Lists = List<Counts> where 1 <= it.size <= 3

// A topic's first page has its name. Any other skips to the next number whose title no topic or
// earlier page has, which this finds by trying each against them all.
fn plain_titles(layout: Layout) -> Map<Int, Text> {
  topics = layout.plan.entries.filter_map(entry => entry.word.topic)
  var titles = Map<Int, Text>()
  for number, page in layout.plan.pages {
    if page.link is none { continue }
    name = page.topic else "More words"
    is_first =
      layout.plan.pages[..number].all(other => other.link is none or other.topic != page.topic)
    var title = copy name, count = 1
    if page.topic is none or not is_first {
      while (topics + titles.values()).any(other => other.equals_no_case_ascii(title)) {
        count += 1
        title = "{name} {count}"
      }
    }

    titles[number + 1] = title
  }

  titles
}

test "no two links are printed with one title, as topics with clashing names come and go" (
  lists: Lists,
) {
  grid = reach.parse("1 2 3")
  var earlier: Layout? = none
  for counts in lists {
    var words = List<Word>()
    for (kind, count) in counts {
      for _ in 0..count {
        text = "{kind.name}-{words.count(word => word.topic == kind.topic)}"
        words.push(Word { text, topic: kind.topic })
      }
    }

    staying = if earlier is some(last) { kept_of(last, 1, words, grid, 4) } else { kept.Kept {} }
    layout = planner.lay_out(words, grid, 4, staying) catch Refusal(_) { continue }
    (_, printed) = read_markings(book.render(layout, for_pages(layout), Map(), 1).into_text())
    expect Set.of(printed.values().map(link => link.title.lower_ascii())).size == printed.size
    titles = plain_titles(layout)
    for page, link in printed { expect link.title == titles[page] }
    earlier = layout
  }
}

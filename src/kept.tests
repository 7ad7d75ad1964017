import ./planner { Refusal, lay_out }
import ./reach
import ./samples {
  Efforts, Few, Sample, Samples, Turns, expect_rarer_never_nearer, grown, kept_of, reach_of,
  topic_of, words_of,
}

fn grid() -> Reach { reach.parse("1 2 3 4") }

fn places(layout: Layout) -> List<(Int, Int)> {
  layout.plan.entries.map(entry => (entry.place.page, entry.place.square))
}

test "new words take what's free, however frequent they are" {
  food = topic_of("Food", 2)
  earlier = lay_out(food, grid(), 2)
  kiwi = Word { text: "kiwi", topic: "food", frequency: 99 }
  expect places(grown(earlier, 1, food + [kiwi])) == [(1, 0), (1, 1), (1, 2)]
  expect places(grown(earlier, 1, food + [kiwi, Word { ..kiwi, text: "lime" }]))
    == [(1, 0), (1, 1), (2, 0), (2, 1)]
  expect places(grown(earlier, 0, food + [kiwi])) == [(1, 1), (1, 2), (1, 0)]
}

test "a topic whose pages are full gets another link" {
  food = topic_of("Food", 4)
  layout = grown(lay_out(food[..3], grid(), 1), 1, food)
  expect places(layout) == [(1, 0), (1, 1), (1, 2), (2, 0)]
  expect layout.plan.pages[2].link == Place { page: 0, square: 1 }
}

test "a new urgent word needs a square that's free on every page" {
  food = topic_of("Food", 3)
  stop = Word { text: "stop", is_urgent: true }
  expect places(grown(lay_out(food[..2], grid(), 1), 1, food[..2] + [stop]))[2] == (0, 2)
  expect grown(lay_out(food, grid(), 1), 1, food + [stop]) fails Refusal.too_many_urgent(1, 0)
}

test "a change that would move a taught word is refused" {
  tea = Word { text: "tea", topic: "Food" }
  earlier = lay_out([tea], grid(), 1)
  changed = each(
    Word { ..tea, topic: "Drinks" },
    Word { ..tea, topic: none },
    Word { ..tea, is_urgent: true },
    Word { ..tea, text: "TEA", topic: "Drinks" },
  )
  expect kept_of(earlier, 1, [changed], grid(), 1) fails :word_would_move(changed.text)
  expect kept_of(earlier, 0, [changed], reach.parse("1"), 0) == Kept {}
  expect kept_of(earlier, 1, [tea], reach.parse("1 2\n3 4"), 1) fails :grid_changed(1, 4)
  expect kept_of(earlier, 1, [tea], reach.parse("x 2 3 4"), 1) fails :out_of_reach(0, 0)
  expect kept_of(earlier, 1, [tea], reach.parse("1 2 3 x"), 1) fails :out_of_reach(0, 3)
  expect kept_of(earlier, 1, [tea], grid(), 0) fails :too_few_turns(1)
}

test "a word that's left out is reported, and frees its square" {
  earlier = lay_out([Word { text: "tee" }, Word { text: "jam" }], grid(), 0)
  words = [Word { text: "JAM", frequency: 9 }, Word { text: "tea" }]
  expect matching.find(earlier, 1, words).dropped == [Word { text: "tee" }]
  expect places(grown(earlier, 1, words)) == [(0, 1), (0, 0)]
}

test "a topic that has gone holds back no urgent word, no square of the reach and no turn" {
  words = [
    Word { text: "milk", topic: "Food", stage: 2, frequency: 99 },
    Word { text: "go", frequency: 50 },
  ]
  earlier = lay_out(words + topic_of("Winter", 4), grid(), 2)
  expect earlier.boards.map(board => board.turns) == [0, 1, 2, 1]
  expect earlier.boards[0].cells[2] == :link(1)

  // An urgent word's topic is ignored, so it doesn't keep Winter on the list.
  stop = Word { text: "stop", topic: "Winter", is_urgent: true }
  expect places(grown(earlier, 2, words + [stop])) == [(3, 0), (0, 1), (0, 2)]
  narrower = reach.parse("1 2 x 4")
  expect places(lay_out(words, narrower, 1, kept_of(earlier, 2, words, narrower, 1)))
    == [(3, 0), (0, 1)]
}

test "a topic keeps its link while it has a row, even one that hasn't been taught" {
  milk = Word { text: "milk", topic: "Food" }
  earlier = lay_out(topic_of("Winter", 2) + [milk], grid(), 1)
  words = [milk, Word { text: "ice", topic: "WINTER", stage: 2 }, Word { text: "go", frequency: 9 }]
  expect places(grown(earlier, 1, words)) == [(2, 0), (1, 0), (0, 2)]
}

type Additions = List<Sample> where it.size <= 8
type Edit { added: Additions, removed: List<u8>, taught: Few, turns: Turns, shuffle: u8 }
type Edits = List<Edit> where it.size <= 4

test "no taught word or link moves, whatever the teacher edits" (
  samples: Samples,
  efforts: Efforts,
  edits: Edits,
) {
  var words = words_of(samples), grid = reach_of(efforts)
  var earlier = lay_out(words, grid, 3) catch Refusal(_) { return }
  for round, Edit { added, removed, taught, turns, shuffle } in edits {
    for at in removed.first_items(3) {
      if not words.is_empty() { _ = words.remove(Int(at) % words.size) }
    }

    words += words_of(added, "new{round}-")
    for index, edit word in words { word.frequency = index * shuffle % 7 + 1 }
    if shuffle % 4 == 0 { grid.efforts[Int(shuffle) / 4 % grid.efforts.size] = none }
    if shuffle % 4 == 1 { grid.efforts[Int(shuffle) / 4 % grid.efforts.size] = 1 }
    layout = lay_out(words, grid, turns, kept_of(earlier, taught, words, grid, turns)) catch _ {
      continue
    }

    for before in earlier.plan.entries.filter(entry => entry.word.stage <= taught) {
      after =
        layout.plan.entries.first_where(entry => entry.word.text == before.word.text) else continue
      expect after.place == before.place
      way = links.route(earlier.plan.pages, before.place.page)
      for number, page in earlier.plan.pages[..after.place.page + 1] {
        is_listed =
          words.any(word => not word.is_urgent and topic_key(word.topic) == topic_key(page.topic))
        stays = way.has(number) or page.topic is none or is_listed
        expect layout.plan.pages[number] == if stays { page } else { Page { ..page, link: none } }
      }

      expect after.place.page == 0 or layout.plan.home_square == earlier.plan.home_square
    }

    earlier = layout
  }
}

test "an unchanged list gives the same book" (samples: Samples, efforts: Efforts, turns: Turns) {
  words = words_of(samples)
  earlier = lay_out(words, reach_of(efforts), turns) catch Refusal(_) { return }
  expect grown(earlier, 4, words).plan == earlier.plan
}

// The test above is often refused early. This one has the room to keep growing.
test "a book grows a few words at a time, and none of them moves" (batches: List<Additions>) {
  var words = topic_of("Food", 9), layout = lay_out(words, reach.parse("3 1 2 4 2 5"), 6)
  for round, batch in batches.first_items(8) {
    words += words_of(batch, "new{round}-").filter(word => not word.is_urgent)
    earlier = layout
    layout = grown(earlier, 4, words) catch Refusal.no_room { return }
    expect layout.plan.entries[..earlier.plan.entries.size] == earlier.plan.entries
    expect layout.plan.pages[..earlier.plan.pages.size] == earlier.plan.pages
  }
}

// The proofs would hold if every later run were refused.
test "a run that has worked can be repeated, and moves no taught word" (
  samples: Samples,
  added: Additions,
  efforts: Efforts,
  turns: Turns,
  taught: Few,
) {
  earlier = lay_out(words_of(samples), reach_of(efforts), turns) catch Refusal(_) { return }
  words = words_of(added, "new") + words_of(samples)
  first = grown(earlier, taught, words) catch Refusal(_) { return }
  second = grown(first, taught, words)
  for index, word in words {
    if word.stage <= taught { expect places(second)[index] == places(first)[index] }
  }
}

// Returns how often each thing that isn't kept is pointed at, from the page's easiest square to
// its hardest. A blank counts as never.
fn new_demands(layout: Layout, kept: Kept, page: Size) -> List<Int> {
  entries = layout.plan.entries
  layout.plan.reach.easiest_first().filter_map(square => match layout.boards[page].cells[square] {
    :blank => 0
    :word(index)
      if not entries[index].word.is_urgent and not kept.words.has(entries[index].word.key()) =>
        Int(entries[index].word.frequency)
    :link(target) if target >= kept.pages.size => entries
      .filter(entry => links.route(layout.plan.pages, entry.place.page).has(target))
      .sum(entry => Int(entry.word.frequency))
    else => none
  })
}

test "in a later run, what's needed more has the easier of the squares that were free" (
  samples: Samples,
  added: Additions,
  efforts: Efforts,
  taught: Few,
) {
  (words, reach) = (words_of(added, "new") + words_of(samples), reach_of(efforts))
  earlier = lay_out(words[added.size..], reach, 2) catch Refusal(_) { return }
  kept = kept_of(earlier, taught, words, reach, 3)
  layout = lay_out(words, reach, 3, kept) catch Refusal(_) { return }
  for page in 0..layout.boards.size {
    expect new_demands(layout, kept, page).reversed().is_sorted()
  }
}

type FoodCount = Int where 1 <= it <= 30

// Narrow pages and a single topic make for several links, each with pages behind it.
test "in any run, a topic's rarer new words are never nearer" (
  first: FoodCount,
  added: FoodCount,
  squares: Few,
  turns: Turns,
) {
  row = reach.parse("1 ".repeat(squares + 2))
  words = topic_of("Food", first + added)
  earlier = lay_out(words[added..], row, turns) catch Refusal(_) { return }
  expect_rarer_never_nearer(earlier, earlier.plan.entries)
  layout = grown(earlier, 1, words) catch Refusal(_) { return }
  expect_rarer_never_nearer(layout, layout.plan.entries[..added])
}

test "in a later run, a topic's rarer words are never nearer than others that were free to move" (
  samples: Samples,
  added: Additions,
  efforts: Efforts,
  taught: Few,
) {
  (words, reach) = (words_of(added, "new") + words_of(samples), reach_of(efforts))
  earlier = lay_out(words[added.size..], reach, 2) catch Refusal(_) { return }
  kept = kept_of(earlier, taught, words, reach, 2)
  layout = lay_out(words, reach, 2, kept) catch Refusal(_) { return }
  free = layout.plan.entries.filter(entry => not kept.words.has(entry.word.key()))
  expect_rarer_never_nearer(layout, free)
}

type Swap { gone: Few, is_own_run: Bool, core_words: Few, returns: Bool }
type Swaps = List<Swap> where it.size <= 6
type TopicSizes = List<Few> where 2 <= it.size <= 6

// Returns the home page's squares that the pupil sees blank, but for any that's held for "More
// words".
fn blank_at_home(layout: Layout) -> List<Size> {
  layout.plan.reach.easiest_first().filter(square => {
    layout.shown(1, 0, square) == :blank
      and (layout.boards[0].cells[square] is not :link(page)
        or layout.plan.pages[page].topic is not none)
  })
}

// Returns the squares to point at for each word, from the word back to the home page.
fn ways_to_words(layout: Layout) -> Map<Text, List<Place>> {
  Map.of(layout.plan.entries, entry => {
    var way: List<Place> = [entry.place]
    while layout.plan.pages[way[way.size - 1].page].link is some(link) { way.push(link) }
    (entry.word.text, way)
  })
}

test "as topics come and go, newcomers can have each blank square, and nothing else moves" (
  sizes: TopicSizes,
  swaps: Swaps,
  turns: Turns,
) {
  var words = List.filled_by(sizes.size, at => topic_of("t{at}-", sizes[at])).join([])
  var earlier = lay_out(words, grid(), turns) catch Refusal(_) { return }
  for round, Swap { gone, is_own_run, core_words, returns } in swaps {
    topic = words[gone * 5 % words.size].topic else continue
    words.retain(word => word.topic != topic)
    if words.is_empty() { return }
    without = grown(earlier, 1, words)
    blank = blank_at_home(without)
    for at in 0..blank.size {
      name: Text = if returns and is_own_run and at == 0 { topic } else { "new{round}-{at}" }
      is_core = at + core_words > blank.size
      words.push(Word { text: "w{round}-{at}", topic: if is_core { none } else { name } })
    }

    layout = grown(if is_own_run { without } else { earlier }, 1, words)
    expect blank.all(square => layout.shown(1, 0, square) != :blank)
    ways = ways_to_words(earlier)
    for text, way in ways_to_words(layout) {
      if ways.get(text) is some(before) { expect way == before }
    }

    earlier = layout
  }
}

import ./reach
import ./samples {
  Efforts, Samples, Turns, expect_rarer_never_nearer, reach_of, topic_of, weight, words_of,
}

fn pages_of(layout: Layout) -> List<Text> {
  layout.boards.map(
    board => board.cells
      .map(cell => match cell {
        :blank => "."
        :home => "home"
        :link(page) => ">{page}"
        :word(index) => copy layout.plan.entries[index].word.text
      })
      .join(" ")
  )
}

const stop = Word { text: "stop", is_urgent: true }

// The link to page 2 outranks f0, since the three words behind it add up to more.
test "a crowded topic goes on to a linked page" {
  words = [stop, Word { text: "want", frequency: 50 }] + topic_of("f", 5) + topic_of("p", 1)
  expect pages_of(lay_out(words, reach.parse("3 2 1 x 4 5"), 2))
    == [">1 want stop . >3 .", "f0 >2 stop . f1 home", "f3 f2 stop . f4 home", ". p0 stop . . home"]
}

test "a topic that's too deep for the limit gets several links" {
  expect pages_of(lay_out(topic_of("f", 3), reach.parse("1 2 3"), 1))
    == [">1 >2 .", "f0 f1 home", "f2 . home"]
}

test "a topic with several links has its most frequent words nearest" {
  layout = lay_out(topic_of("f", 13), reach.parse("1 2 3 4"), 2)
  turns = layout.plan.entries.map(entry => layout.boards[entry.place.page].turns)
  expect turns == [1, 1, 2, 2, 2, 2, 2, 2, 2, 2, 2, 2, 2]
}

test "with no turns, every topic is on the one page" {
  expect pages_of(lay_out(topic_of("f", 2) + [stop], reach.parse("1 2 3"), 0)) == ["stop f0 f1"]
}

test "what doesn't fit is refused" {
  expect lay_out(
    [stop, Word { ..stop, text: "help" }],
    reach.parse("1 x"),
    9,
  ) fails :too_many_urgent(2, 1)
  expect lay_out(topic_of("f", 7), reach.parse("1 2 3"), 1) fails :no_room
  expect fewest_turns(topic_of("f", 7), reach.parse("1 2 3")) == 2
  expect fewest_turns(topic_of("f", 3), reach.parse("1 2")) is none
}

// Counts the squares one turn short of the limit. Each can lead to one page, of one topic.
fn can_fit(words: [Word], squares: Int, max_turns: Int) -> Bool {
  others = words.filter(word => not word.is_urgent)
  on_home_page = squares - (words.size - others.size)
  if others.size <= on_home_page { return true }
  if max_turns == 0 or on_home_page < 2 { return false }
  per_page = on_home_page - 1
  var sizes = Map<Text?, Int>()
  for word in others { sizes.increment(word.topic.map(name => name.lower_ascii())) }
  sizes.values().sum(size => size.ceil_div(per_page)) <= on_home_page * per_page.pow(max_turns - 1)
}

test "words are only refused if they can't fit" (samples: Samples, efforts: Efforts, turns: Turns) {
  (words, reach) = (words_of(samples), reach_of(efforts))
  squares = reach.efforts.count(effort => effort is not none)
  expect fits(words, reach, turns) == can_fit(words, squares, turns)
  expect fewest_turns(words, reach)
    == [u8(0), 1, 2, 3, 4, 5, 6, 7, 8, 9].first_where(limit => { can_fit(words, squares, limit) })
}

test "what's needed more has the easier square" (samples: Samples, efforts: Efforts, turns: Turns) {
  (words, reach) = (words_of(samples), reach_of(efforts))
  layout = lay_out(words, reach, turns) catch Refusal(_) { return }
  for board in layout.boards {
    ranks = reach.easiest_first().map(square => {
      cell = board.cells[square]
      if cell is :word(index) and words[index].is_urgent {
        (0, -words[index].frequency)
      } else {
        (1, -weight(layout, cell))
      }
    })

    expect ranks.is_sorted()
  }
}

test "in a topic, rarer words are never nearer" (samples: Samples, efforts: Efforts, turns: Turns) {
  layout = lay_out(words_of(samples), reach_of(efforts), turns) catch Refusal(_) { return }
  expect_rarer_never_nearer(layout, layout.plan.entries)
}

test "pages keep to a topic, and are added at the back" (
  samples: Samples,
  efforts: Efforts,
  turns: Turns,
) {
  layout = lay_out(words_of(samples), reach_of(efforts), turns) catch Refusal(_) { return }
  expect layout.boards.map(board => board.first_stage else panic("no page is empty")).is_sorted()
  if layout.boards.size == 1 { return }
  for Entry { word, place, .. } in layout.plan.entries {
    expect word.is_urgent or topic_key(word.topic) == topic_key(layout.plan.pages[place.page].topic)
  }
}

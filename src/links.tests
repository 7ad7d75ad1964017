import random
import ./layout { Place, Plan }
import ./planner { Refusal, lay_out }
import ./reach
import ./samples { Few, Twelfth, grown, kept_of, linked }

fn orange_on(page: Size, topic: Text, picture: Text) -> Entry {
  Entry { word: Word { text: "orange", topic, picture }, place: Place { page, square: 0 } }
}

test "a link keeps its lender, and doesn't take a namesake from another topic" {
  // Both topics are behind "More words".
  pages = [
    Page { topic: none, link: none },
    linked(none, 0, 0),
    linked("Food", 1, 0),
    linked("Colors", 1, 1),
  ]
  (fruit, color) = (orange_on(2, "Food", "🍊"), orange_on(3, "Colors", "🟠"))
  learned = [LearnedLink { page: 1, picture: fruit.word.picture, lender: fruit.word.key() }]
  expect choose_lenders(pages, [color, fruit], []) == [none, 0, 1, 0]
  expect choose_lenders(pages, [color, fruit], learned) == [none, 1, 1, 0]
}

// Returns, for each learned link, whether it still borrows from the same word.
fn lenders_stay(earlier: Layout, words: [Word]) -> List<Bool> {
  Plan { reach, max_turns, .. } = earlier.plan
  kept = kept_of(earlier, 1, words, reach, max_turns)
  by_page = lenders(lay_out(words, reach, max_turns, kept))
  kept.links.map(link => by_page[link.page]?.key() == link.lender)
}

type Tied { topic: Twelfth?, is_taught: Bool }
type TiedWords = List<Tied> where 5 <= it.size <= 16

// The lenders are chosen before any word is brought forward, so many of them are left untaught.
test "whether a link keeps its lender doesn't depend on the order of the rows" (
  tied: TiedWords,
  seed: u64,
) {
  var words = List.filled_by(tied.size, index => {
    Word { text: "w{index}", topic: tied[index].topic.map(n => "t{n}"), stage: 2, picture: "*" }
  })

  first = lay_out(words, reach.parse("1 2 3 4"), 3)
  for index, edit word in words {
    if tied[index].is_taught { word.stage = 1 }
  }

  earlier = grown(first, 2, words)
  var shuffled = copy words, rng = random.new(seed)
  rng.shuffle(edit shuffled)
  expect lenders_stay(earlier, shuffled) == lenders_stay(earlier, words)
}

// Returns the pages whose links a run with `--taught 1` would report, or none if it's refused.
fn changed_pictures(earlier: Layout, words: [Word]) -> List<Size>? {
  Plan { reach, max_turns, .. } = earlier.plan
  kept = kept_of(earlier, 1, words, reach, max_turns)
  layout = lay_out(words, reach, max_turns, kept) catch Refusal(_) { return none }
  with_changed_pictures(layout, kept.links).map(link => link.page)
}

test "a repeated run leaves the pictures, where a topic goes on from a kept page and a new link" {
  var words = [
    Word { text: "want", stage: 2, picture: "W" },
    Word { text: "rice", topic: "Food", stage: 2 },
    Word { text: "soup", topic: "Food", stage: 2 },
    Word { text: "cake", topic: "Food", stage: 2, picture: "C" },
    Word { text: "kite", topic: "Play", stage: 2 },
    Word { text: "fish", topic: "Food", stage: 2 },
    Word { text: "milk", topic: "Food" },
    Word { text: "ball", topic: "Play" },
  ]
  earlier = lay_out(words, reach.parse("1 2 3"), 2)
  for edit word in words { word.stage = 2 }
  expect changed_pictures(grown(earlier, 1, words), words) == some([])
}

type Restaged { is_core: Bool, has_picture: Bool, was: Few, now: Few }
type RestagedWords = List<Restaged> where 5 <= it.size <= 16

// Some links have no picture, and words are both put off and brought forward.
test "which links' pictures change doesn't depend on the order of the rows" (
  restaged: RestagedWords,
  seed: u64,
) {
  var words = List.filled_by(restaged.size, index => Word {
    text: "w{index}",
    topic: if restaged[index].is_core { none } else { "Food" },
    stage: min(restaged[index].was, 2),
    picture: if restaged[index].has_picture { "*{index}" } else { none },
  })

  earlier = lay_out(words, reach.parse("1 2 3 4"), 3)
  for index, edit word in words { word.stage = restaged[index].now }

  var shuffled = copy words, rng = random.new(seed)
  for _ in 0..4 {
    rng.shuffle(edit shuffled)
    expect changed_pictures(earlier, shuffled) == changed_pictures(earlier, words)
  }
}

// The picture and the stage of a row. The first choice is no picture.
type Version { picture: Few, is_late: Bool }
type Revised { is_core: Bool, before: Version?, after: Version? }
type RevisedWords = List<Revised> where 4 <= it.size <= 14

// No two words have the same frequency, so there's no tie for a place.
fn list_of(revised: [Revised], is_after: Bool) -> List<Word> {
  List.filled_by(revised.size, index => index).filter_map(index => {
    version = try (if is_after { revised[index].after } else { revised[index].before })
    Word {
      text: "w{index}",
      topic: if revised[index].is_core { none } else { "Food" },
      stage: if version.is_late { 2 } else { 1 },
      frequency: index + 1,
      picture: if version.picture == 1 { none } else { "*{version.picture}" },
    }
  })
}

// Words come and go and change their pictures, and many of them share one.
test "without a tie for a place, the order of the rows never decides if a picture changes" (
  revised: RevisedWords,
  seed: u64,
) {
  earlier = lay_out(list_of(revised, is_after: false), reach.parse("1 2 3 4"), 3)
  words = list_of(revised, is_after: true)
  var shuffled = copy words, rng = random.new(seed)
  for _ in 0..4 {
    rng.shuffle(edit shuffled)
    expect changed_pictures(earlier, shuffled) == changed_pictures(earlier, words)
  }
}

type Crowded { topic: Few, has_picture: Bool }
type CrowdedWords = List<Crowded> where 6 <= it.size <= 12

// Every word ends up in one stage, so they all tie, and any of them can become a lender.
test "a repeated run changes no picture, whatever the order of the rows" (
  crowded: CrowdedWords,
  seed: u64,
) {
  var words = List.filled_by(crowded.size, index => Word {
    text: "w{index}",
    topic: if crowded[index].topic == 4 { "Play" } else { "Food" },
    picture: if crowded[index].has_picture { "*{index}" } else { none },
  })

  var rng = random.new(seed), row = reach.parse(each("1 2 3", "1 2 3 4"))
  for taught in 1..=3 {
    for index, edit word in words {
      word.stage = if index < taught { 1 } else { 2 }
    }

    earlier = lay_out(words, row, 2) catch Refusal(_) { return }
    for edit word in words { word.stage = 2 }
    first = grown(earlier, 1, words) catch Refusal(_) { return }
    rng.shuffle(edit words)
    expect changed_pictures(first, words) == some([])
  }
}

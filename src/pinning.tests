// Generated pins, against a plain model of where they go and when they're refused.
import ./layout { Cell, Layout }
import ./links
import ./planner { Refusal, fewest_turns, lay_out }
import ./samples {
  Choices, Efforts, Few, Sample, Samples, Turns, expect_rarer_never_nearer, kept_of, pins_of,
  reach_of, weight, words_of,
}
import ./signs
import ./single_board

// The pages that a pin is for in a book that has several: "every", "home" or a topic.
fn Pin.pages(self, words: [Word]) -> Text {
  :word(index) = @target else return "home"
  if words[index].is_urgent { "every" } else { (words[index].topic else "home").lower_ascii() }
}

fn Pin.spot(self) -> (Int, Int) { (@row, @column) }

fn clashes(pin: Pin, others: [Pin], words: [Word], is_single: Bool) -> Bool {
  (is_single and pin.target is :link(_)) or others.any(other => {
    pages = [pin.pages(words), other.pages(words)]
    pin.spot() == other.spot() and (is_single or pages[0] == pages[1] or pages.has("every"))
  })
}

fn without_clashes(pins: [Pin], words: [Word], is_single: Bool) -> List<Pin> {
  var chosen = List<Pin>()
  for pin in pins {
    if not clashes(pin, chosen, words, is_single) { chosen.push(pin) }
  }

  chosen
}

fn usable_pins(choices: Choices, words: [Word], reach: Reach, turns: u8) -> List<Pin> {
  without_clashes(
    pins_of(choices, words, reach),
    words,
    single_board.is_forced(words, reach, turns),
  )
}

test "pins are refused just when two share a square of a page" (
  samples: Samples,
  efforts: Efforts,
  choices: Choices,
  is_single: Bool,
) {
  (words, reach) = (words_of(samples), reach_of(efforts))
  pins = pins_of(choices, words, reach)
  if without_clashes(pins, words, is_single) == pins {
    check(pins, words, reach, is_single)
  } else {
    expect check(pins, words, reach, is_single) fails PinError { .. }
  }
}

// Counts the squares one turn short of the limit. Each can lead to one page, of one topic.
fn can_fit(words: [Word], pins: [Pin], reach: Reach, turns: Int) -> Bool {
  squares = reach.easiest_first().size
  urgent = words.count(word => word.is_urgent)
  pinned_on = pins.map(pin => pin.pages(words))
  if urgent - pinned_on.count(page => page == "every")
      > squares - Set.of(pins.map(pin => pin.spot())).size {
    return false
  }

  of_topics = pins.filter(pin => pin.pages(words) is not "every" | "home")
  per_page = squares - urgent - 1
  if turns == 0 or per_page < max(Set.of(of_topics.map(pin => pin.spot())).size, 1) {
    return words.size <= squares and without_clashes(pins, words, true) == pins
  }

  var sizes = Map<Text, Int>(), fan_out = per_page.pow(turns - 1)
  for word in words.filter(word => not word.is_urgent) {
    sizes.increment((word.topic else "home").lower_ascii())
  }

  for pin in pins {
    if pin.target is :link(topic) {
      pinned = pinned_on.count(page => page == topic)
      sizes[topic] = max(sizes[topic] - pinned - (per_page - pinned) * fan_out, 0)
    } else if pin.pages(words) == "home" {
      sizes["home"] -= 1
    }
  }

  sizes.values().sum(size => size.ceil_div(per_page))
    <= (per_page + 1 - pinned_on.count(page => page == "home")) * fan_out
}

test "words are only refused if they can't fit around the pins" (
  samples: Samples,
  efforts: Efforts,
  choices: Choices,
  turns: Turns,
) {
  (words, reach) = (words_of(samples), reach_of(efforts))
  pins = usable_pins(choices, words, reach, turns)
  needed = [u8(0), 1, 2, 3, 4, 5, 6, 7, 8, 9].first_where(
    limit => limit >= turns and can_fit(words, pins, reach, limit)
  )
  expect fewest_turns(words, reach, turns, pins: pins) == needed
  if needed != turns {
    expect lay_out(words, reach, turns, pins: pins) fails Refusal(_)
  }
}

fn page_titled(layout: Layout, topic: Str) -> Size? {
  titles = signs.for_pages(layout).map(sign => sign.title.lower_ascii())
  List<Size>
    .filled_by(titles.size, page => page)
    .first_where(page => titles[page] == topic and layout.plan.pages[page].link is not none)
}

fn expect_followed(layout: Layout, pins: [Pin], words: [Word]) {
  for pin in pins {
    cell: Cell = match pin.target {
      :word(index) => :word(index)
      :link(topic) => :link(page_titled(layout, topic) else panic("the topic has a page"))
    }

    on = pin.pages(words)
    page: Size? = if on is "every" | "home" or layout.boards.size == 1 {
      0
    } else {
      page_titled(layout, on)
    }

    square = (pin.row - 1) * layout.plan.reach.columns + pin.column - 1
    expect layout.boards[page else panic("the topic has a page")].cells[square] == cell
  }
}

test "pins are followed, and the rest goes around them by the usual rules" (
  samples: Samples,
  efforts: Efforts,
  choices: Choices,
  turns: Turns,
) {
  (words, reach) = (words_of(samples), reach_of(efforts))
  pins = usable_pins(choices, words, reach, turns)
  layout = lay_out(words, reach, turns, pins: pins) catch Refusal(_) { return }
  expect_followed(layout, pins, words)

  entries = layout.plan.entries
  pinned = pins.map(pin => match pin.target {
    :word(index) => Cell.word(index)
    :link(topic) => Cell.link(page_titled(layout, topic) else panic("the topic has a page"))
  })

  loose = List<Size>
    .filled_by(words.size, index => index)
    .filter(index => not pinned.has(:word(index)))
    .map(index => entries[index])
  expect_rarer_never_nearer(layout, loose)

  urgent = loose
    .filter(entry => entry.word.is_urgent)
    .sorted_by(entry => (-entry.word.frequency, entry.word.stage))
  unpinned = reach.easiest_first().filter(square => pins.all(pin => pin.square(reach) != square))
  expect urgent.map(entry => entry.place.square) == unpinned[..urgent.size]

  ordinary = reach.easiest_first().filter(
    square => entries.all(entry => not entry.word.is_urgent or entry.place.square != square)
  )
  expect layout.plan.home_square == ordinary.last_where(
    square => pins.all(pin => pin.pages(words) == "home" or pin.square(reach) != square)
  )
  for board in layout.boards {
    cells = ordinary
      .map(square => board.cells[square])
      .filter(cell => cell != :home and not pinned.has(cell))
    expect cells.map(cell => -weight(layout, cell)).is_sorted()
  }
}

// Returns the squares to point at for a word, from the word back to the home page.
fn way_to(layout: Layout, place: Place) -> List<Place> {
  [place] + links.route(layout.plan.pages, place.page)
    .reversed()
    .filter_map(page => layout.plan.pages[page].link)
}

// Whether following the pin would disturb the way to or from a word at one of these places. It's
// none where that depends on whether the topic's first page stays open.
fn disturbs(pin: Pin, words: [Word], earlier: Layout, learned: Map<Text, Place>) -> Bool? {
  (on, square) = (pin.pages(words), pin.square(earlier.plan.reach))
  ways = learned.values().flat_map(place => way_to(earlier, place))
  page: Size? = if on is "every" | "home" { 0 } else { page_titled(earlier, on) }
  if not ways.any(place => place.page == page)
      and ways.any(place => earlier.plan.pages[place.page].topic?.lower_ascii() == on) {
    return none
  }

  own: Place? = match pin.target {
    :word(index) => learned.get(words[index].text)
    :link(topic) => page_titled(earlier, topic)
      .map(first => earlier.plan.pages[first].link else panic("it's open"))
  }

  if own is some(place) and ways.has(place) { return place.page != page or place.square != square }
  (on != "home" and earlier.plan.home_square == square and ways.any(place => place.page > 0))
    or words.any(word => word.is_urgent and learned.get(word.text)?.square == square)
    or ways.any(place => place.square == square and (on == "every" or place.page == page))
}

type Additions = List<Sample> where it.size <= 4
type Edit { added: Additions, removed: List<u8>, choices: Choices, keeps_pins: Bool, taught: Few }
type Edits = List<Edit> where 2 <= it.size <= 5
type FirstWords = List<Sample> where 4 <= it.size <= 20

test "a pin in a later run is refused just when it would disturb what's been learned" (
  first: FirstWords,
  edits: Edits,
  squares: Few,
) {
  grid = reach_of(List<reach.Effort?>.filled(squares + 1, 1))
  var words = words_of(first), choices: Choices = []
  var earlier = lay_out(words, grid, 3) catch Refusal(_) { return }
  for round, change in edits {
    for at in change.removed.first_items(3) {
      if words.size > 1 { _ = words.remove(Int(at) % words.size) }
    }

    words += words_of(change.added, "new{round}-")
    if not change.keeps_pins { choices = change.choices }
    taught = if round == 0 { 0 } else { change.taught }
    staying =
      earlier.plan.entries.filter(entry => entry.word.stage <= taught and words.has(entry.word))
    learned = Map.of(staying, entry => (entry.word.text, entry.place))
    if single_board.is_forced(words, grid, 3)
        or staying.any(entry => entry.place.page == 0 and entry.word.key().topic is not none) {
      return
    }

    // The teacher takes off each pin that's refused.
    var pins = usable_pins(choices, words, grid, 3), outcome: Layout? = none
    loop {
      outcome = lay_out(
        words,
        grid,
        3,
        kept_of(earlier, taught, words, grid, 3, pins),
        pins,
      ) catch e {
        PinError(mistake) = e else break
        expect disturbs(mistake.pin, words, earlier, learned) != false
        pins.retain(pin => pin != mistake.pin)
        continue
      }

      break
    }

    layout = outcome else continue
    expect_followed(layout, pins, words)
    for entry in layout.plan.entries {
      before = learned.get(entry.word.text) else continue
      expect way_to(layout, entry.place) == way_to(earlier, before)
      expect before.page == 0 or layout.plan.home_square == earlier.plan.home_square
    }

    // The run can be repeated, and once all is taught, the pins make no difference.
    expect_followed(
      lay_out(words, grid, 3, kept_of(layout, taught, words, grid, 3, pins), pins),
      pins,
      words,
    )
    expect lay_out(words, grid, 3, kept_of(layout, 4, words, grid, 3, pins), pins).boards
      == layout.boards
    expect lay_out(words, grid, 3, kept_of(layout, 4, words, grid, 3)).boards == layout.boards
    earlier = layout
  }
}

import ./layout { Place }
import ./planner { Refusal }
import ./samples { Efforts, Few, Samples, Topic, Turns, Twelfth, kept_of, reach_of, words_of }

test "a saved layout reads back the same, whatever its words are" (
  samples: Samples,
  efforts: Efforts,
  turns: Turns,
  odd: Text,
) {
  var words = words_of(samples, "{odd}-"), grid = reach_of(efforts)
  for edit word in words { word.picture = odd }
  first = planner.lay_out(words, grid, turns) catch Refusal(_) { return }
  expect decode(encode(first)) == some(first)

  for edit word in words { word.stage = Int.max_value() }
  put_off = planner.lay_out(words, grid, turns, kept_of(first, 4, words, grid, turns))
  expect decode("\u{feff}{encode(put_off)}") == some(put_off)
}

// A u8 picks an entry or a page.
type Damage =
  | move_word(u8, Twelfth, Twelfth)
  | set_word_topic(u8, Topic)
  | flip_urgency(u8)
  | set_put_off_from(u8, Few?)
  | remove_entry(u8)
  | move_link(u8, Twelfth, Twelfth)
  | set_page_topic(u8, Topic)
  | set_lender(u8, Twelfth?)
  | set_home_square(Twelfth?)
  | forget_lenders

fn Damage.apply(self, edit plan: Plan) {
  (entries, pages) = (plan.entries.size, plan.pages.size)
  if entries == 0 { return }
  match self {
    :move_word(at, page, square) => plan.entries[Int(at) % entries].place = Place {
      page: page % pages,
      square,
    }
    :set_word_topic(at, topic) => plan.entries[Int(at) % entries].word.topic = topic.title
    :flip_urgency(at) => {
      edit word = plan.entries[Int(at) % entries].word
      word.is_urgent = not word.is_urgent
    }
    :set_put_off_from(at, stage) =>
      plan.entries[Int(at) % entries].put_off_from = stage.map(n => Stage(n))
    :remove_entry(at) => _ = plan.entries.remove(Int(at) % entries)
    :move_link(at, page, square) => plan.pages[Int(at) % pages].link = Place {
      page: page % pages,
      square,
    }
    :set_page_topic(at, topic) => plan.pages[Int(at) % pages].topic = topic.title
    :set_lender(at, index) => if edit plan.lenders is some(lenders) {
      lenders[Int(at) % pages] = index.map(n => Size(n))
    }
    :set_home_square(square) => plan.home_square = square.map(n => Size(n))
    :forget_lenders => plan.lenders = none
  }
}

type Damages = List<Damage> where 1 <= it.size <= 2

// Damage that leaves a sound plan can't be told from a real one, so the next run goes by it.
test "a plan that was edited by hand is called damaged, or else kept to" (
  samples: Samples,
  efforts: Efforts,
  damages: Damages,
  taught: Few,
) {
  var words = words_of(samples), grid = reach_of(efforts)
  for edit word in words { word.picture = "*" }
  var plan = (planner.lay_out(words, grid, 3) catch Refusal(_) { return }).plan
  for damage in damages { damage.apply(edit plan) }

  earlier = decode(json.encode(plan)) else return
  later = planner.lay_out(words, grid, 3, kept_of(earlier, taught, words, grid, 3)) catch _ {
    return
  }

  for before in earlier.plan.entries.filter(entry => entry.word.stage <= taught) {
    after = later.plan.entries.first_where(entry => entry.word.text == before.word.text)
    expect after?.place == before.place
  }
}

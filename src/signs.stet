// How each page is known to the people who use it, on the page and on the link that leads there.
import ./layout { Layout }
import ./vocabulary { topic_key }

// `topic_number` counts the topics in the order of their first pages, from the core words at 0.
pub data Sign { title: Text, topic_number: Size, picture: Text? = none }

pub fn for_pages(layout: Layout) -> List<Sign> {
  var signs = List<Sign>(), topics = Map<Text?, (Size, Int)>()
  for page in layout.plan.pages {
    next_number = topics.size
    edit seen = topics.get_or_insert(topic_key(page.topic), (next_number, 0))
    seen.1 += 1
    signs.push(Sign { title: title(page.topic, seen.1), topic_number: seen.0 })
  }

  // A link borrows its picture from a word that's behind it from the start, so it never changes.
  for entry in layout.plan.entries {
    if entry.word.picture is none { continue }
    for page in route(layout, entry.place.page) {
      if signs[page].picture is none and layout.boards[page].first_stage == entry.word.stage {
        signs[page].picture = entry.word.picture
      }
    }
  }

  signs
}

// `count` is 1 for a topic's first page.
fn title(topic: Str?, count: Int) -> Text {
  match (topic, count) {
    (none, 1) => "Home page"
    (none, 2) => "More words"
    (none, _) => "More words {count - 1}"
    (some(name), 1) => name
    (some(name), _) => "{name} {count}"
  }
}

// Returns the pages to turn to, in order, to get from the home page to this one.
pub fn route(layout: Layout, page: Size) -> List<Size> {
  link = layout.plan.pages[page].link else return []
  route(layout, link.page) + [page]
}

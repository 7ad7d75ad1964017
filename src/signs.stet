// How each page is known to the people who use it, on the page and on the link that leads there.
import ./layout { Layout }
import ./links
import ./vocabulary { topic_key }

// `topic_number` counts the topics in the order of their first pages, from the core words at 0.
pub data Sign { title: Text, topic_number: Size, picture: Text? }

pub fn for_pages(layout: Layout) -> List<Sign> {
  lenders = links.lenders(layout)
  var signs = List<Sign>(), topics = Map<Text?, (Size, Int)>()
  for number, page in layout.plan.pages {
    next_number = topics.size
    edit seen = topics.get_or_insert(topic_key(page.topic), (next_number, 0))
    seen.1 += 1
    picture = lenders[number]?.picture
    signs.push(Sign { title: title(page.topic, seen.1), topic_number: seen.0, picture })
  }

  signs
}

// `count` is 1 for a topic's first page.
fn title(topic: Str?, count: Int) -> Text {
  match (topic, count) {
    (none, 1) => "Home page"
    (none, 2) => "More words"
    (none, _) => "More words {count - 1}"
    (some(name), 1) => name
    (some(name), _) => "{name} {count}"
  }
}

// How each page is known to the people who use it, on the page and on the link that leads there.
import unicode
import ./layout { Entry, Layout, is_open }
import ./links
import ./vocabulary { topic_key }

// `topic_number` counts the topics in the order of their first pages, from the core words at 0.
pub data Sign { title: Text, topic_number: Size, picture: Text? }

pub fn for_pages(layout: Layout) -> List<Sign> {
  // No two links have the same title, whatever the capitals.
  claim result.size == layout.plan.pages.size
  claim every later in 0..result.size {
    every first in 0..later {
      if layout.plan.pages[first].link is not none and layout.plan.pages[later].link is not none {
        unicode.name_key(result[first].title) != unicode.name_key(result[later].title)
      }
    }
  }

  lenders = links.lenders(layout)
  spellings = spellings_by_topic(layout)
  var signs = List<Sign>(), topics = Map<Text?, (Size, Int)>()
  for number, page in layout.plan.pages {
    next_number = topics.size
    edit seen = topics.get_or_insert(topic_key(page.topic), (next_number, 0))
    if is_open(layout.plan.pages, number) { seen.1 += 1 }
    picture = lenders[number]?.picture
    topic = page.topic.map(name => as_listed(name, spellings))
    signs.push(Sign { title: title(topic, seen.1), topic_number: seen.0, picture })
  }

  signs
}

// The ways that the list writes each topic, by `topic_key`.
type Spellings = Map<Text?, List<Text>>

fn spellings_by_topic(layout: Layout) -> Spellings {
  var spellings: Spellings = Map()
  for Entry { word, .. } in layout.plan.entries {
    if not word.is_urgent and word.topic is some(name) {
      spellings.get_or_insert(topic_key(name), []).push_unique(name)
    }
  }

  spellings
}

// A kept page has its topic as an earlier list wrote it. That stays unless no row has it now.
fn as_listed(name: Str, spellings: Spellings) -> Text {
  listed = spellings.get(topic_key(name)) else return name
  if listed.any(spelling => spelling == name) { name } else { listed[0] }
}

// `count` is 1 for a topic's first page.
fn title(topic: Str?, count: Int) -> Text {
  match (topic, count) {
    (none, 1) => "Home page"
    (none, 2) => "More words"
    (none, _) => "More words {count - 1}"
    (some(name), 1) => name
    (some(name), _) => "{name} {count}"
  }
}

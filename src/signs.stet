// How each page is known to the people who use it, on the page and on the link that leads there.
import unicode
import ./layout { Entry, Layout }
import ./links
import ./vocabulary { topic_key }

// `topic_number` counts the topics in the order of their first pages, from the core words at 0.
pub data Sign { title: Text, topic_number: Size, picture: Text? }

// `titles` are those of the pages so far, or of them all.
spec fn are_distinct_on_links(layout: Layout, titles: [Text]) -> Bool {
  every later in 0..titles.size {
    every first in 0..later {
      if layout.plan.pages.get(first)?.link is not none
          and layout.plan.pages.get(later)?.link is not none {
        unicode.name_key(titles[first]) != unicode.name_key(titles[later])
      }
    }
  }
}

pub fn for_pages(layout: Layout) -> List<Sign> {
  // No two links have the same title, whatever the capitals.
  claim result.size == layout.plan.pages.size
  claim are_distinct_on_links(layout, result.map(sign => sign.title))

  lenders = links.lenders(layout)
  titles = page_titles(layout)
  var signs = List<Sign>(), topics = Map<Text?, Size>()
  for number, page in layout.plan.pages {
    invariant signs.map(sign => sign.title) == titles[..number]

    next_number = topics.size
    topic_number = topics.get_or_insert(topic_key(page.topic), next_number)
    signs.push(Sign { title: titles[number], topic_number, picture: lenders[number]?.picture })
  }

  signs
}

// A topic's first page has its name. Any other has the next number that gives a title of its own.
fn page_titles(layout: Layout) -> List<Text> {
  claim result.size == layout.plan.pages.size and are_distinct_on_links(layout, result)

  spellings = spellings_by_topic(layout)
  var titles = List<Text>(), used = Set<Text>(), counts = Map<Text?, Int>()
  for number, page in layout.plan.pages {
    invariant titles.size == number and are_distinct_on_links(layout, titles)
    invariant every before, title in titles {
      layout.plan.pages[before].link is none or used.has(unicode.name_key(title))
    }

    topic = page.topic.map(name => as_listed(name, spellings))
    if page.link is none {
      titles.push(topic else "Home page")
      continue
    }

    edit count = counts.get_or_insert(topic_key(topic), 0)
    loop {
      count += 1
      title = numbered(topic else "More words", count)
      key = unicode.name_key(title)
      is_own_name = topic is not none and count == 1
      if (is_own_name or not spellings.has(key)) and used.add(key) {
        titles.push(title)
        break
      }
    }
  }

  titles
}

fn numbered(name: Str, count: Int) -> Text {
  if count == 1 { name } else { "{name} {count}" }
}

// The ways that the list writes each topic, by `topic_key`.
type Spellings = Map<Text?, List<Text>>

fn spellings_by_topic(layout: Layout) -> Spellings {
  var spellings: Spellings = Map()
  for Entry { word, .. } in layout.plan.entries {
    if not word.is_urgent and word.topic is some(name) {
      spellings.get_or_insert(topic_key(name), []).push_unique(name)
    }
  }

  spellings
}

// A kept page has its topic as an earlier list wrote it. That stays unless no row has it now.
fn as_listed(name: Str, spellings: Spellings) -> Text {
  listed = spellings.get(topic_key(name)) else return name
  if listed.any(spelling => spelling == name) { name } else { listed[0] }
}

// A link with no kept word behind it gives way to a pin, and can itself be pinned elsewhere.
import unicode
import ./layout { Page, Place, first_pages, is_open }
import ./pinning { Pin, Scope }
import ./reach { Reach }
import ./vocabulary { Word, topic_key }

// Where the pins are. `links` has the squares of the pinned links, by `topic_key`.
type Wanted { squares: Set<(Scope, Size)>, links: Map<Text?, Size> }

fn Wanted.new(pins: [Pin], words: [Word], reach: Reach) -> Wanted {
  var squares = Set<(Scope, Size)>(), links = Map<Text?, Size>()
  for pin in pins {
    squares.add((pin.scope(words), pin.square(reach)))
    if pin.target is :link(name) { links[unicode.name_key(name)] = pin.square(reach) }
  }

  Wanted { squares, links }
}

// `scope` is none on a page that only the urgent words' pins are for.
fn Wanted.has(self, scope: Scope?, square: Size) -> Bool {
  @squares.has((:every_page, square)) or (scope is some(own) and @squares.has((own, square)))
}

// Returns the pages as the pins leave them. A link that gives way closes its page and those behind
// it. The links to the `learned` pages stay, as do the words in `word_places`.
pub fn to_pins(
  earlier: [Page],
  learned: Set<Size>,
  word_places: Set<Place>,
  pins: [Pin],
  words: [Word],
  reach: Reach,
) -> List<Page> {
  claim result.size == earlier.size
  claim every number, page in result {
    page == earlier[number]
      or (not pins.is_empty() and not learned.has(number) and page.topic == earlier[number].topic)
  }

  var pages = copy earlier
  if pins.is_empty() { return pages }
  wanted = Wanted(pins, words, reach)
  anchored = anchored_topics(earlier, learned, wanted)
  var spare = spare_at_home(earlier, word_places, wanted, reach)
  var scopes = Map<Size, Scope>.of_pairs([(0, :home_page)]), named = Set<Text?>()
  for number, page in earlier {
    link = page.link else continue
    topic = topic_key(page.topic)
    if not learned.has(number) {
      if not named.has(topic) and wanted.links.get(topic) is some(square) {
        pages[number].link = Place { page: 0, square }
      } else if not is_open(pages, link.page) or wanted.has(scopes.get(link.page), link.square) {
        pages[number].link = none
        if named.has(topic) or not anchored.has(topic) { continue }
        pages[number].link = Place { page: 0, square: spare.pop() else continue }
      }
    }

    if named.add(topic) and topic is some(key) { scopes[number] = :first_page(key) }
  }

  pages
}

// Returns the topics that have pinned words and a learned page. Their first pages are kept open if
// they can be, or the pins would pass with the name to a page that the pupil already knows.
fn anchored_topics(pages: [Page], learned: Set<Size>, wanted: Wanted) -> Set<Text?> {
  pinned = wanted.squares.filter_map(((scope, _)) => if scope is :first_page(topic) {
    copy topic
  } else {
    none
  })

  topics = Set.of(learned.keys().map(page => topic_key(pages[page].topic)))
  Set<Text?>.of(pinned.map(topic => some(topic))).intersection(topics)
}

// Returns the home page's squares that nothing has or wants. The hardest comes last, and is taken
// first, since a new urgent word may need an easy one.
fn spare_at_home(
  pages: [Page],
  word_places: Set<Place>,
  wanted: Wanted,
  reach: Reach,
) -> List<Size> {
  var taken = copy word_places
  taken.extend(pages.filter_map(page => page.link))
  for topic, first in first_pages(pages) {
    if wanted.links.has(topic) and pages[first].link is some(link) { _ = taken.swap_remove(link) }
  }

  reach.easiest_first().filter(
    square => not taken.has(Place { page: 0, square }) and not wanted.has(:home_page, square)
  )
}

// A link with no kept word behind it gives way to a pin, and can itself be pinned elsewhere.
import unicode
import ./layout { Page, Place, is_open }
import ./pinning { Pin, Sheet }
import ./reach { Reach }
import ./vocabulary { Word, topic_key }

// Where the pins are. `links` has the squares of the pinned links, by `topic_key`.
type Wanted { squares: Set<(Sheet, Size)>, links: Map<Text?, Size> }

fn Wanted.new(pins: [Pin], words: [Word], reach: Reach) -> Wanted {
  var squares = Set<(Sheet, Size)>(), links = Map<Text?, Size>()
  for pin in pins {
    squares.add((pin.sheet(words), pin.square(reach)))
    if pin.target is :link(name) { links[unicode.name_key(name)] = pin.square(reach) }
  }

  Wanted { squares, links }
}

// `sheet` is none on a page that only the urgent words' pins are for.
fn Wanted.has(self, sheet: Sheet?, square: Size) -> Bool {
  @squares.has((:every_page, square)) or (sheet is some(own) and @squares.has((own, square)))
}

// Returns the pages as the pins leave them. A link that gives way closes its page and those behind
// it. The links to the `learned` pages stay.
pub fn to_pins(
  earlier: [Page],
  learned: Set<Size>,
  pins: [Pin],
  words: [Word],
  reach: Reach,
) -> List<Page> {
  var pages = copy earlier
  if pins.is_empty() { return pages }
  wanted = Wanted(pins, words, reach)
  var sheets = Map<Size, Sheet>.of_pairs([(0, :home_page)]), named = Set<Text?>()
  for number, page in earlier {
    link = page.link else continue
    topic = topic_key(page.topic)
    if not learned.has(number) {
      if not named.has(topic) and wanted.links.get(topic) is some(square) {
        pages[number].link = Place { page: 0, square }
      } else if not is_open(pages, link.page) or wanted.has(sheets.get(link.page), link.square) {
        pages[number].link = none
        continue
      }
    }

    if named.add(topic) and topic is some(key) { sheets[number] = :first_page(key) }
  }

  pages
}

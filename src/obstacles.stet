// What a pin can't disturb: a kept word, a link that leads to one, and the way home from one.
import unicode
import ./kept { Kept }
import ./layout { Place, first_pages }
import ./outgrown
import ./pinning { Pin }
import ./reach { Reach }
import ./vocabulary { Word }

type Obstacle { name: Text, place: Place, is_urgent: Bool = false }

// Refuses the first pin that would move such a thing or take its square. The pins have passed
// `pinning.check`.
pub fn check(pins: [Pin], words: [Word], reach: Reach, kept: Kept, must_be_single_board: Bool) {
  if pins.is_empty() { return }
  obstacles = by_square(words, kept)
  firsts = first_pages(kept.pages)
  learned = Set.of(kept.links.map(link => link.page))
  growing =
    Set.of(words.filter(word => not kept.words.has(word.key())).map(word => word.key().topic))
  for pin in pins {
    square = pin.square(reach)
    scope = pin.scope(words, must_be_single_board)
    page = scope.page(firsts)
    own_place: Place? = match pin.target {
      :word(index) => kept.words.get(words[index].key())?.place
      :link(name) => {
        topic = unicode.name_key(name)
        if not firsts.has(topic) and not growing.has(topic) { fail pin.error(words, :no_page) }
        if firsts.get(topic) is some(first) and learned.has(first) {
          kept.pages[first].link
        } else {
          none
        }
      }
    }

    if own_place is some(place) {
      if place.square == square and place.page == page { continue }
      if outgrown.holds_back(pin, words, reach, kept) {
        outgrown.check([pin], words, reach, kept, kept.pages)
        continue
      }

      is_urgent = scope == :every_page
      fail pin.error(words, :would_move(place.describe(reach, is_urgent)))
    }

    if scope != :home_page and kept.home_square == square {
      fail pin.error(
        words,
        :taken("the way home", "every page but the first, {reach.describe(square)}"),
      )
    }

    on_square = obstacles.get(square) else continue
    other = on_square.first_where(
      other => scope == :every_page or other.is_urgent or other.place.page == page
    ) else continue
    fail pin.error(words, :taken(other.name, other.place.describe(reach, other.is_urgent)))
  }
}

fn by_square(words: [Word], kept: Kept) -> Map<Size, List<Obstacle>> {
  of_words = words.filter_map(word => {
    place = (try kept.words.get(word.key())).place
    Obstacle { name: "\"{word.text}\"", place, is_urgent: word.is_urgent }
  })

  of_links = kept.links.map(link => {
    page = kept.pages[link.page]
    place = page.link else panic("a learned link stays")
    Obstacle { name: "the link to page {link.page + 1} ({page.topic else "More words"})", place }
  })

  (of_words + of_links).group_by(obstacle => obstacle.place.square)
}

import ./reach
import ./samples { linked }
import ./vocabulary

// Play is behind "More words", and has a second page behind its first. Only Food has been learned.
const pages: List<Page> = [
  Page { topic: none, link: none },
  linked(none, 0, 0),
  linked("Play", 1, 1),
  linked("Play", 2, 2),
  linked("Food", 0, 3),
]

// Returns the page and the square of each link, once this row has been pinned.
fn links_after(row: Str) -> List<Text> {
  list = vocabulary.parse("word,topic,stage,frequency,urgent,pin\n{row}")
  after = to_pins(pages, Set<Size>.of([4]), Set(), list.pins, list.words, reach.parse("1 2 3 4 5"))
  after[1..].map(page => if page.link is some(link) {
    "{link.page}:{link.square}"
  } else {
    "closed"
  })
}

test "a link gives way to a pin on its own page, and so does all that's behind it" {
  expect links_after(each("go,,1,1,,R1C1", ",Pets,,,,R1C1"))
    == ["closed", "closed", "closed", "0:3"]
  expect links_after("stop,,1,1,yes,R1C2") == ["0:0", "closed", "closed", "0:3"]
  expect links_after("ball,PLAY,1,1,,R1C3") == ["0:0", "1:1", "closed", "0:3"]
}

test "a link stays if the pin is for another page, or if a kept word is behind it" {
  row = each(
    "go,,1,1,,R1C2",
    "ball,Play,1,1,,R1C1",
    "tea,Food,1,1,,R1C3",
    "go,,1,1,,R1C4",
    ",Food,,,,R1C5",
  )
  expect links_after(row) == ["0:0", "1:1", "2:2", "0:3"]
}

test "a link that's pinned elsewhere keeps its pages, even if the way to it closes" {
  expect links_after(",play,,,,R1C5") == ["0:0", "0:4", "2:2", "0:3"]
  expect links_after(",Play,,,,R1C1") == ["closed", "0:0", "2:2", "0:3"]
}

// Reads a book back from its HTML, by what's printed on it and where.
import codec
import ./reach { Reach }

// A page's number, and a square's row and column, all from 1.
pub type Spot = (Int, Int, Int)

// Returns the text between each `start` and the next `end`.
pub fn between(text: Str, start: Str, end: Str) -> List<Text> {
  text.split_text(start).list()[1..].map(part => "{part.cut_text(end).0}")
}

// Returns the labels and pictures in the order that they're drawn. A picture file reads as its
// contents, which `files` has by their ids.
fn contents_of(svg: Str, files: Map<Text, Text>) -> Text {
  parts = between(svg, "<", "<").filter_map(element => {
    (tag, text) = element.cut('>')
    if tag.starts_with("text ") { return text.map(label => "{label}") }
    id = try attribute(tag, "href")
    files.get(id) else panic("the book has each picture that it shows")
  })

  parts.join(" ")
}

fn picture_files(html: Str) -> Map<Text, Text> {
  var files = Map<Text, Text>()
  for symbol in between(html, "<symbol", "</symbol>") {
    id = "#{attribute(symbol, "id") else ""}"
    expect not files.has(id)
    encoded = between(symbol, ";base64,", "\"")[0]
    files[id] = codec.from_base64(encoded)?.into_text() else panic("the tests' pictures are text")
  }

  files
}

// What the tests put in a picture file, so that the books show which one it is.
pub fn gif_named(name: Str) -> Text { "GIF89a:{name}" }

fn number(text: Str?) -> Int { text?.to_int() else panic("the book has a number here") }

fn attribute(tag: Str, name: Str) -> Text? { between(tag, " {name}=\"", "\"").first() }

// Returns the text on each square that has any. Each sheet has to be a whole grid, with every
// square that's in reach drawn once, and no other.
pub fn read_book(html: Str, reach: Reach) -> Map<Spot, Text> {
  rows = reach.efforts.size / reach.columns
  (width, height) = (2560 / reach.columns, 1750 / rows)
  in_reach =
    List.filled_by(reach.efforts.size, at => at).filter(at => reach.efforts[at] is not none)

  files = picture_files(html)
  var squares = Map<Spot, Text>(), last_page = 0
  for sheet in html.split_text("<svg class=\"sheet\" viewBox=\"0 0 2560 1860\"").list()[1..] {
    page = number(contents_of(sheet.cut_text("<g ").0, files).cut_last(' ').1)
    expect page > last_page
    last_page = page

    drawings = between(sheet, "<g transform=\"translate(", "</g>")
    expect drawings.size == in_reach.size
    for index, drawing in drawings {
      (row, column) = (in_reach[index] / reach.columns, in_reach[index] % reach.columns)
      expect drawing.cut(')').0 == "{column * width} {110 + row * height}"
      expect_inside(drawing, width, height)
      text = contents_of(drawing, files)
      if text != "" { squares[(page, row + 1, column + 1)] = text }
    }
  }

  squares
}

// How a page is known: by its title and its color.
pub data Marking { title: Text, color: Text }

// Returns the page that this heading or link names, with what it says of it.
fn marking(svg: Str) -> (Int, Marking)? {
  text = contents_of(svg, Map())
  page = try text.cut_last(' ').1?.to_int()
  color = between(svg, " stroke=\"", "\"")[0]
  (page, Marking { title: text.trim_suffix(" page {page}"), color })
}

// Returns the marking on each sheet, and on each link but the ways home, by their pages. The book
// mustn't have picture files.
pub fn read_markings(html: Str) -> (Map<Int, Marking>, Map<Int, Marking>) {
  headings = between(html, "<svg class=\"sheet\"", "<g ").filter_map(svg => marking(svg))
  links = between(html, "<g ", "</g>").filter_map(svg => marking(svg))
  (Map.of_pairs(headings), Map.of_pairs(links.filter(((page, _)) => page > 1)))
}

// Nothing that's drawn for a square may stray onto another. A label only has its middle checked.
fn expect_inside(drawing: Str, width: Int, height: Int) {
  for tag in between(drawing, "<", ">") {
    x = number(attribute(tag, "x") else continue)
    y = number(attribute(tag, "y"))
    expect 0 <= x <= x + number(attribute(tag, "width") else "0") <= width
    expect 0 <= y <= y + number(attribute(tag, "height") else "0") <= height
  }
}

// Returns the page that a square with this text leads to, or none if it's a word.
pub fn destination(text: Str) -> Int? { (try text.cut_text("page ").1).to_int() }

// Follows the printed links from page 1, and returns the fewest turns to each page that they reach.
pub fn turns_by_page(squares: Map<Spot, Text>) -> Map<Int, Int> {
  var turns = Map.of_pairs([(1, 0)]), pages: List<Int> = [1], at = 0
  while at < pages.size {
    for (page, _, _), text in squares {
      if page == pages[at] and destination(text) is some(next) and not turns.has(next) {
        turns[next] = turns[page] + 1
        pages.push(next)
      }
    }

    at += 1
  }

  turns
}

pub fn link_to(book: Map<Spot, Text>, page: Int) -> Spot {
  book.keys().first_where(spot => destination(book[spot]) == page) else panic("a link leads there")
}

// Whether the way from page 1 to this spot has the page on it.
pub fn is_behind(book: Map<Spot, Text>, spot: Spot, page: Int) -> Bool {
  spot.0 == page or (spot.0 > 1 and is_behind(book, link_to(book, spot.0), page))
}

// Returns the cells of the word finder's table of words, and of its table of stages.
pub fn read_finder(html: Str) -> List<List<List<Text>>> {
  between(html, "</thead>", "</table>").map(body => {
    between(body, "<tr>", "</tr>").map(row => between(row, "<td>", "</td>"))
  })
}

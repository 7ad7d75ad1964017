// Reads a book back from its HTML, by what's printed on it and where.
import ./reach { Reach }

// A page's number, and a square's row and column, all from 1.
pub type Spot = (Int, Int, Int)

// Returns the text between each `start` and the next `end`.
pub fn between(text: Str, start: Str, end: Str) -> List<Text> {
  text.split_text(start).list()[1..].map(part => "{part.cut_text(end).0}")
}

fn lettering_in(svg: Str) -> Text {
  between(svg, "<text ", "</text>").map(text => "{text.cut('>').1 else ""}").join(" ")
}

fn number(text: Str?) -> Int { text?.to_int() else panic("the book has a number here") }

// Returns the text on each square that has any.
pub fn read_book(html: Str, reach: Reach) -> Map<Spot, Text> {
  var squares = Map<Spot, Text>()
  for sheet in html.split_text("<svg class=\"sheet\"").list()[1..] {
    page = number(lettering_in(sheet.cut_text("<g ").0).cut_last(' ').1)
    for square in between(sheet, "<g transform=\"translate(", "</g>") {
      (x, y) = square.cut(')').0.cut(' ')
      row = (number(y) - 110) / (1750 / reach.rows()) + 1
      spot = (page, row, number(x) / (2560 / reach.columns) + 1)
      if squares.has(spot) { panic("two things are printed on one square") }
      if lettering_in(square) != "" { squares[spot] = lettering_in(square) }
    }
  }

  squares
}

// Returns the page that a square with this text leads to, or none if it's a word.
pub fn destination(text: Str) -> Int? { (try text.cut_text("page ").1).to_int() }

// Follows the printed links from page 1, and returns the fewest turns to each page that they reach.
pub fn turns_by_page(squares: Map<Spot, Text>) -> Map<Int, Int> {
  var turns = Map.of_pairs([(1, 0)]), pages: List<Int> = [1], at = 0
  while at < pages.size {
    for (page, _, _), text in squares {
      if page == pages[at] and destination(text) is some(next) and not turns.has(next) {
        turns[next] = turns[page] + 1
        pages.push(next)
      }
    }

    at += 1
  }

  turns
}

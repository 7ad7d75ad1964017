// The grid of a page, and how easily the pupil can point at each of its squares.
import unicode

// 1 is the easiest.
pub type Effort = Int where 1 <= it <= 9

// Squares are numbered from 0 in reading order. One that's out of reach has no effort.
pub data Reach { columns: Size, efforts: List<Effort?> } where columns > 0

pub type ReachError =
  | bad_mark(line: Int, mark: Text)
  | uneven_row(line: Int, found: Int, expected: Int)
  | nothing_in_reach

pub ReachError is Shown {
  fn text(self) -> Text {
    match self {
      :bad_mark(line, mark) =>
        "line {line}: \"{mark}\" isn't a square. Use 1 (easiest) to 9, or x for out of reach"
      :uneven_row(line, found, expected) => "line {line}: this row has {found.with_noun("square", "squares")}, but the first has {expected}"
      :nothing_in_reach => "no square is in reach"
    }
  }
}

// Reads a drawing of the grid, with a line for each row and a mark for each square.
pub fn parse(text: Str) -> Reach {
  var columns: Size = 0, efforts = List<Effort?>()
  plain = text.trim_prefix("\u{feff}").replace("\r\n", "\n")
  for index, line in unicode.split_where(plain, c => is_line_break(c)) {
    (drawing, _) = line.cut('#')
    marks = unicode.words(drawing)
    if marks.is_empty() { continue }
    if columns == 0 { columns = marks.size }
    if marks.size != columns { fail ReachError.uneven_row(index + 1, marks.size, columns) }
    for mark in marks { efforts.push(parse_mark(mark, index + 1)) }
  }

  if efforts.all(effort => effort is none) { fail ReachError.nothing_in_reach }
  Reach { columns, efforts }
}

// `Str.lines` only splits at LF, and the others would then pass for spaces within one row.
fn is_line_break(c: Char) -> Bool { c is '\n'..='\r' | '\u{85}' | '\u{2028}' | '\u{2029}' }

fn parse_mark(mark: Str, line: Int) -> Effort? {
  if mark is "x" | "X" { return none }
  number = mark.to_int() else fail ReachError.bad_mark(line, mark)
  effort = Effort.of(number) else fail ReachError.bad_mark(line, mark)
  effort
}

pub fn Reach.rows(self) -> Size { @efforts.size / @columns }

// Returns a square's row and column, from 0.
pub fn Reach.position(self, square: Size) -> (Size, Size) { (square / @columns, square % @columns) }

// Says where a square is, as the word finder would.
pub fn Reach.describe(self, square: Size) -> Text {
  (row, column) = @position(square)
  "row {row + 1}, column {column + 1}"
}

// Returns the square at this row and column, which count from 1, or none if it's off the grid.
pub fn Reach.square_at(self, row: Int, column: Int) -> Size? {
  if 1 <= row <= @rows() and 1 <= column <= @columns {
    (row - 1) * @columns + column - 1
  } else {
    none
  }
}

pub fn Reach.allows(self, square: Size) -> Bool {
  square < @efforts.size and @efforts[square] is not none
}

// Returns the squares that are in reach, easiest first, and in reading order where they tie.
pub fn Reach.easiest_first(self) -> List<Size> {
  var ranked = List<(Effort, Size)>()
  for square, effort in @efforts {
    if effort is some(known) { ranked.push((known, square)) }
  }

  ranked.sorted().map(((_, square)) => square)
}

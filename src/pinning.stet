// The squares that the teacher has chosen for words and links.

// A word is a position in the list, and a link is the one to a topic's first page.
pub type Target = word(Size) | link(topic: Text)

// The row and the column count from 1, as in the word finder. `line` is the list's.
pub data Pin { line: Int, target: Target, row: Int, column: Int }

// Reads a cell such as R2C3.
pub fn parse(cell: Str, line: Int, take target: Target) -> Pin? {
  lowered = cell.lower_ascii()
  (row, column) = (try lowered.strip_prefix("r")).cut('c')
  Pin { line, target, row: try parse_number(row), column: try parse_number(try column) }
}

fn parse_number(digits: Str) -> Int? { Int.of(try digits.parse_digits(10)) }

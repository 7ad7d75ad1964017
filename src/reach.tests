test "a drawing gives the grid and the order of its squares" {
  reach = parse("\u{feff}# Left hand\r\nx 3 2\r\n\r\n2 1 X  # nearest row\r\n")
  expect reach.rows() == 2 and reach.columns == 3
  expect reach.easiest_first() == [4, 2, 3, 1]
  expect reach.allows(1) and not reach.allows(0) and not reach.allows(6)
}

test "a mistake is refused with its line" {
  expect parse("1 2\n\n1") fails :uneven_row(3, 1, 2)
  expect parse("1 0") fails :bad_mark(1, "0")
  expect parse("1\n12") fails :bad_mark(2, "12")
  expect parse("1 easy") fails :bad_mark(1, "easy")
  expect parse(each("", "# nothing", "x x\nx x")) fails :nothing_in_reach
}

test "a drawing that was saved with an old Mac's line endings keeps its rows" {
  expect parse("1 2\r3 4\r") == Reach { columns: 2, efforts: [1, 2, 3, 4] }
}

// All that an editor may show as the end of a line.
table LineEnd         | text: Str {
  lf                  | "\n"
  cr_lf               | "\r\n"
  cr                  | "\r"
  vertical_tab        | "\u{b}"
  form_feed           | "\u{c}"
  next_line           | "\u{85}"
  line_separator      | "\u{2028}"
  paragraph_separator | "\u{2029}"
}

type DrawnRow { left: Effort, right: Effort?, has_comment: Bool, end: LineEnd }
type DrawnRows = List<DrawnRow> where 1 <= it.size <= 6

test "each line is a row, however it ends" (rows: DrawnRows) {
  var drawing = "", efforts = List<Effort?>()
  for DrawnRow { left, right, has_comment, end } in rows {
    mark = if right is some(effort) { "{effort}" } else { "x" }
    drawing.add("{left} {mark}{if has_comment { " # note" } else { "" }}{end.text}")
    efforts.push(left)
    efforts.push(right)
  }

  expect parse(drawing) == Reach { columns: 2, efforts }
  expect parse(drawing + "1") fails :uneven_row(rows.size + 1, 1, 2)
}

test "a drawing gives the grid and the order of its squares" {
  reach = parse("\u{feff}# Left hand\r\nx 3 2\r\n\r\n2 1 X  # nearest row\r\n")
  expect reach.rows() == 2 and reach.columns == 3
  expect reach.easiest_first() == [4, 2, 3, 1]
  expect reach.allows(1) and not reach.allows(0) and not reach.allows(6)
}

test "a mistake is refused with its line" {
  expect parse("1 2\n\n1") fails :uneven_row(3, 1, 2)
  expect parse("1 0") fails :bad_mark(1, "0")
  expect parse("1\n12") fails :bad_mark(2, "12")
  expect parse("1 easy") fails :bad_mark(1, "easy")
  expect parse(each("", "# nothing", "x x\nx x")) fails :nothing_in_reach
}

test "a drawing that was saved with an old Mac's line endings keeps its rows" {
  expect parse("1 2\r3 4\r") == Reach { columns: 2, efforts: [1, 2, 3, 4] }
}

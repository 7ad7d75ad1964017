fn words(weights: [Int]) -> List<Item> { weights.map(weight => Item { weight, turns_after: 0 }) }

// Returns each level's number of items and links.
fn shape(levels: List<Level>?) -> List<(Int, Int)> {
  (levels else []).map(level => (level.items.size, level.links))
}

test "what fits on one page needs no link" {
  expect shape(divide(words([3, 2, 1]), [3, 0, 0], 3)) == [(3, 0)]
}

test "even weights spread out, and uneven ones keep the heavy words in front" {
  expect shape(divide(words([1; 7]), [3, 0, 0], 3)) == [(1, 2), (6, 0)]
  expect shape(divide(words([90, 80, 1, 1, 1, 1, 1]), [3, 0, 0], 3)) == [(2, 1), (2, 1), (3, 0)]
  expect shape(divide(words([90, 80, 1, 1, 1, 1, 1]), [3, 0], 3)) == [(1, 2), (6, 0)]
}

test "a large topic goes in front of heavier words if it needs the turns" {
  items = words([9, 8, 7]) + [Item { weight: 1, turns_after: 1 }]
  expect divide(items, [3, 0], 3)
    == some([Level { items: [3, 0], links: 1 }, Level { items: [1, 2], links: 0 }])
}

type Few = Int where 0 <= it <= 3
type PerPage = Int where 1 <= it <= 3
type Levels = List<Few> where 1 <= it.size <= 4
type Drawn = List<(u8, Few)> where it.size <= 12

// Tries every number of links on every level. Those that need the most turns always go first.
fn fits_somehow(turns_after: [Size], free: [Size], added: Int, per_page: Int) -> Bool {
  if turns_after.is_empty() { return true }
  if turns_after[0] >= free.size { return false }
  room = free[0] + added
  for links in 0..=room {
    left = turns_after[min(room - links, turns_after.size)..]
    if fits_somehow(left, free[1..], links * per_page, per_page) { return true }
  }

  false
}

test "items get a square each whenever they can" (drawn: Drawn, counts: Levels, per_page: PerPage) {
  free = counts.map(count => Size(count))
  items =
    drawn.sorted().reversed().map(((weight, turns)) => Item { weight, turns_after: turns / 2 })
  fits = fits_somehow(items.map(item => item.turns_after).sorted().reversed(), free, 0, per_page)
  levels = divide(items, free, per_page) else {
    expect not fits
    return
  }

  expect fits
  expect levels.flat_map(level => level.items).sorted() == List<Size>.filled_by(items.size, i => i)
  var added = 0
  for turns, level in levels {
    expect level.items.size + level.links <= free[turns] + added
    expect level.items.all(index => turns + items[index].turns_after < free.size)
    added = level.links * per_page
  }

  expect added == 0
}

test "capacity is the most words that fit" (counts: Levels, per_page: PerPage) {
  free = counts.map(count => Size(count))
  most = capacity(free, per_page, 1000)
  expect divide(words(List.filled(most, 1)), free, per_page) is not none
  expect divide(words(List.filled(most + 1, 1)), free, per_page) is none
}

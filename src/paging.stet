// Decides how many page turns it takes to get to each of more things than one page can hold.
//
// A level is all the pages that are the same number of turns from the home page. A link uses up a
// square on its own level, and adds a page of squares to the next.

// A word, or a link to a topic. `turns_after` is how many more turns its farthest word takes.
pub data Item { weight: Int, turns_after: Size }

// The items on one level, by their positions, and how many links lead from it to new pages.
pub data Level { items: List<Size>, links: Size }

// Shares out `items`, which come heaviest first. `free` counts the squares that each level already
// has, and ends at the last level allowed. Returns none only if there's no way to fit them.
pub fn divide(items: [Item], free: [Size], per_page: Size) -> List<Level>? {
  require per_page > 0 or free.size <= 1

  // Going deeper keeps more of the heavy items in front, but pushes the light ones further back.
  // So start shallow, and go deeper for as long as that saves turns.
  var best: List<Level>? = none
  for depth in 1..=free.size {
    levels = fill(items, free[..depth], per_page) else continue
    if best is some(shallower) and total_turns(items, shallower) <= total_turns(items, levels) {
      break
    }

    best = levels
  }

  best
}

// Returns how many words fit in the `free` squares and the pages behind them, up to `wanted`.
pub fn capacity(free: [Size], per_page: Size, wanted: Size) -> Size {
  var squares = 0
  for count in free { squares = min(squares * per_page + count, wanted) }
  squares
}

fn total_turns(items: [Item], levels: [Level]) -> Int {
  var total = 0
  for turns, level in levels {
    total += turns * level.items.sum(index => items[index].weight)
  }

  total
}

// Gives each level in turn the heaviest items that are left, and the fewest links that leave room
// for the rest.
fn fill(items: [Item], free: [Size], per_page: Size) -> List<Level>? {
  if items.any(item => item.turns_after >= free.size) { return none }
  last_levels = items.map(item => free.size - 1 - item.turns_after)

  // For each level, how many of the items without a square can't go any deeper than it.
  var due = List.filled(free.size, 0)
  for last in last_levels { due[last] += 1 }

  var levels = List<Level>(), waiting = List<Size>.filled_by(items.size, index => index), links = 0
  for turns, existing in free {
    forced = waiting.filter(index => last_levels[index] == turns)
    optional = waiting.filter(index => last_levels[index] > turns)
    room = existing + links * per_page - forced.size
    if room < 0 { return none }

    var seated = min(optional.size, room)
    for index in optional[..seated] { due[last_levels[index]] -= 1 }
    links = 0
    while squares_lacking(due[turns + 1..], free[turns + 1..], per_page) > links * per_page {
      if links == room { return none }
      links += 1
      if seated + links > room {
        seated -= 1
        due[last_levels[optional[seated]]] += 1
      }
    }

    levels.push(Level { items: forced + optional[..seated], links })
    waiting = copy optional[seated..]
  }

  levels
}

// Returns how many more squares the first of these levels needs, for all that's due to fit.
fn squares_lacking(due: [Int], free: [Size], per_page: Size) -> Int {
  var lacking = 0
  for level in reverse 0..due.size {
    lacking = max(lacking.ceil_div(per_page) + due[level] - free[level], 0)
  }

  lacking
}

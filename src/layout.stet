// The final book, checked against the rules, and what each stage's book shows of it.
//
// A stage is never laid out by itself. Its book is the final one with later words left blank.
import json { Json }
import unicode
import ./reach { Reach }
import ./vocabulary { Stage, Word, WordKey, topic_key }

// Pages are numbered from 0, which is the home page.
pub data Place { page: Size, square: Size }

// Sorts places by page, and then from the easiest square.
pub fn Place.order(self, reach: Reach) -> (Size, Int, Size) {
  (@page, reach.efforts[@square] else panic("words are only put in reach"), @square)
}

// Says where a place is, as the word finder would.
pub fn Place.describe(self, reach: Reach, is_urgent: Bool = false) -> Text {
  page = if is_urgent { "every page" } else { "page {@page + 1}" }
  "{page}, {reach.describe(@square)}"
}

// `link` is the square on an earlier page that leads here. The home page has none, and nor has a
// closed page. That's an empty one whose topic has gone, or whose link gave way to a pin, or that's
// behind such a page. It stays so that the later pages keep their numbers and colors.
pub data Page { topic: Text?, link: Place? }

pub fn is_open(pages: [Page], page: Size) -> Bool { page == 0 or pages.get(page)?.link is not none }

// Whether the home page is the only one. See single_board.stet.
pub fn is_single_board(pages: [Page]) -> Bool { pages.size <= 1 }

spec fn is_topic_page(page: Page, topic: Text) -> Bool {
  page.link is not none and page.topic is some(name) and unicode.name_key(name) == topic
}

pub spec fn is_first_page(pages: [Page], topic: Text, number: Size) -> Bool {
  number < pages.size
    and is_topic_page(pages[number], topic)
    and every before in 0..number { not is_topic_page(pages[before], topic) }
}

// Returns each topic's first page, which is the one with its name, by `topic_key`.
pub fn first_pages(pages: [Page]) -> Map<Text, Size> {
  claim every topic, number in result { is_first_page(pages, topic, number) }

  var firsts = Map<Text, Size>()
  for number, page in pages {
    invariant every topic, first in firsts { is_first_page(pages, topic, first) }
    invariant every before in 0..number {
      if pages[before].link is not none and pages[before].topic is some(name) {
        firsts.has(unicode.name_key(name))
      }
    }

    topic = topic_key(page.topic) else continue
    if page.link is not none and not firsts.has(topic) { firsts[topic] = number }
  }

  firsts
}

// An urgent word's place is on the home page, and it has that square on the others too.
pub data Entry {
  word: Word,
  place: Place,
  // The earliest stage that the word had here, if it's now in a later one.
  put_off_from: Stage? = none,
}

// Returns the earliest stage that the word has had since it was last laid out afresh.
pub fn Entry.earliest_stage(self) -> Stage { @put_off_from else @word.stage }

// Whether a pupil who has used the books up to stage `taught` may have learned this word's place.
pub fn Entry.is_taught(self, taught: Int) -> Bool { @earliest_stage() <= taught }

// The same, for claims. They don't use `Entry.is_taught`, so that a slip there breaks them.
pub spec fn counts_as_taught(entry: Entry, taught: Int) -> Bool { entry.earliest_stage() <= taught }

// Where everything is meant to go. Nothing is printed from it until it has become a Layout.
pub data Plan {
  reach: Reach,
  max_turns: u8,
  home_square: Size?,  // On every page but the home page, this square leads back there.
  pages: List<Page>,
  entries: List<Entry>,
  // For each page, the entry whose picture is on the link to it. Old plans were saved without this.
  lenders: List<Size?>? = none,
  editions: List<Text> = [],  // See editions.stet. Old plans have none.
}

pub Plan is Json { is_saved = true }

// A word is a position in the plan's entries, and a link is one in its pages.
pub type Cell = blank | word(Size) | link(Size) | home

// A page of the final book. One with no words on it or behind it has no first stage.
pub data Board { cells: List<Cell>, turns: Size, first_stage: Stage? }

pub type Layout { pub readonly plan: Plan, pub readonly boards: List<Board> }
  claim is_sound(@plan, @boards)
  claim draw(@plan) == some(@boards)  // So the plan is all that has to be saved.

// Returns none if the plan breaks a rule.
pub fn Layout.of(take plan: Plan) -> Layout? {
  claim if result is some(layout) { layout.plan == old plan }
  claim every layout: Layout {
    if layout.plan == old plan { result == some(layout) }
  }

  boards = try draw(plan)
  if is_sound(plan, boards) { Layout { plan, boards } } else { none }
}

pub fn Layout.set_editions(edit self, take editions: List<Text>) {
  claim @plan == Plan { ..old @plan, editions: old editions }

  @plan.editions = editions
}

pub fn Layout.has_page(self, stage: Stage, page: Size) -> Bool {
  page < @boards.size and is_due(@boards[page].first_stage, stage)
}

pub fn Layout.pages_at(self, stage: Stage) -> List<Size> {
  List<Size>.filled_by(@boards.size, page => page).filter(page => @has_page(stage, page))
}

// Returns what this stage's book shows on a square.
pub fn Layout.shown(self, stage: Stage, page: Size, square: Size) -> Cell {
  if not @has_page(stage, page) or square >= @boards[page].cells.size { return :blank }
  match @boards[page].cells[square] {
    :word(index) if @plan.entries[index].word.stage > stage => :blank
    :link(target) if not @has_page(stage, target) => :blank
    cell => cell
  }
}

// Returns the stages that introduce a word, in order.
pub fn Layout.stages(self) -> List<Stage> {
  Set.of(@plan.entries.map(entry => entry.word.stage)).keys().sorted()
}

fn is_due(first_stage: Stage?, stage: Stage) -> Bool {
  first_stage is some(first) and first <= stage
}

pub fn earliest(first: Stage?, second: Stage?) -> Stage? {
  if first is some(a) and second is some(b) { min(a, b) } else { first else second }
}

// Returns none if the plan names a square that doesn't exist. Where two things have one square,
// the last one gets it, and `is_sound` then misses the other.
fn draw(plan: Plan) -> List<Board>? {
  var boards = List<Board>()
  for number, page in plan.pages {
    cells = List.filled(plan.reach.efforts.size, Cell.blank)
    var board = Board { cells, turns: 0, first_stage: if number == 0 { 1 } else { none } }
    if page.link is some(link) {
      try put(edit boards, link, :link(number))
      board.turns = boards[link.page].turns + 1
    }

    boards.push(board)
    if number > 0 {
      try put(edit boards, Place { page: number, square: try plan.home_square }, :home)
    }
  }

  for index, Entry { word, place, .. } in plan.entries {
    try put(edit boards, place, :word(index))
    boards[place.page].first_stage = earliest(boards[place.page].first_stage, word.stage)
    if word.is_urgent {
      for edit board in boards { board.cells[place.square] = :word(index) }
    }
  }

  for number, page in reverse plan.pages {
    link = page.link else continue
    boards[link.page].first_stage =
      earliest(boards[link.page].first_stage, boards[number].first_stage)
  }

  boards
}

fn put(edit boards: List<Board>, place: Place, cell: Cell) -> ()? {
  edit board = boards.get(place.page) else return none
  edit square = board.cells.get(place.square) else return none
  square = cell
  some(())
}

fn is_sound(plan: Plan, boards: [Board]) -> Bool {
  boards.size == plan.pages.size
    and boards.size > 0
    and boards[0].first_stage == 1
    and every page in 0..boards.size { is_page_sound(plan, boards, page) }
    and every index in 0..plan.entries.size { is_entry_sound(plan.entries[index], index, boards) }
    and every page, board in boards {
      every square, cell in board.cells { is_cell_sound(plan, Place { page, square }, cell) }
    }
    and has_no_repeats(plan.entries)
    and has_sound_lenders(plan)
}

// A later run finds a word's place by its key, so two entries can't have the same one.
fn has_no_repeats(entries: [Entry]) -> Bool {
  claim result == every later in 0..entries.size {
    every first in 0..later { entries[first].word.key() != entries[later].word.key() }
  }

  var seen = Set<WordKey>()
  for entry in entries {
    if not seen.add(entry.word.key()) { return false }
  }

  true
}

fn has_sound_lenders(plan: Plan) -> Bool {
  lenders = plan.lenders else return true
  lenders.size == plan.pages.size
    and every page, lender in lenders { lender is not some(index) or can_lend(plan, index, page) }
}

fn can_lend(plan: Plan, index: Size, page: Size) -> Bool {
  entry = plan.entries.get(index) else return false
  page > 0 and entry.word.picture is not none and is_behind(plan.pages, entry.place.page, page)
}

// Whether `page` is `target`, or the way to it from the home page goes through `target`.
fn is_behind(pages: [Page], page: Size, target: Size) -> Bool {
  claim never panics
  claim terminates

  var at = page
  while at > target {
    link = pages.get(at)?.link else return false
    if link.page >= at { return false }
    at = link.page
  }

  at == target
}

fn holds(boards: [Board], place: Place, cell: Cell) -> Bool {
  place.page < boards.size
    and place.square < boards[place.page].cells.size
    and boards[place.page].cells[place.square] == cell
}

fn is_page_sound(plan: Plan, boards: [Board], page: Size) -> Bool {
  board = boards[page]
  if board.turns > plan.max_turns { return false }
  link = plan.pages[page].link else return page == 0 or board.first_stage is none
  home_square = plan.home_square else return false
  link.page < page
    and is_open(plan.pages, link.page)
    and holds(boards, link, :link(page))
    and holds(boards, Place { page, square: home_square }, :home)
    and board.turns > boards[link.page].turns
    and (board.first_stage is not some(first) or is_due(boards[link.page].first_stage, first))
}

fn is_entry_sound(entry: Entry, index: Size, boards: [Board]) -> Bool {
  holds(boards, entry.place, :word(index))
    and is_due(boards[entry.place.page].first_stage, entry.word.stage)
    and entry.earliest_stage() <= entry.word.stage
    and (not entry.word.is_urgent or entry.place.page == 0)
    and (not entry.word.is_urgent or every page in 0..boards.size {
      holds(boards, Place { page, square: entry.place.square }, :word(index))
    })
}

fn is_cell_sound(plan: Plan, place: Place, cell: Cell) -> Bool {
  match cell {
    :blank => true
    :home => plan.reach.allows(place.square) and place.page > 0 and plan.home_square == place.square
    :link(target) => plan.reach.allows(place.square) and plan.pages.get(target)?.link == place
    :word(index) => plan.reach.allows(place.square)
      and plan.entries.get(index) is some(entry)
      and entry.place.square == place.square
      and (entry.word.is_urgent or entry.place.page == place.page)
  }
}

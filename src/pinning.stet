// The squares that the teacher has chosen for words and links.
import unicode
import ./layout { Place, Plan, first_pages, is_first_page }
import ./reach { Reach }
import ./vocabulary { Word }

// A word is a position in the list, and a link is the one to a topic's first page.
pub type Target = word(Size) | link(topic: Text)

// The row and the column count from 1, as in the word finder. `line` is the list's.
pub data Pin { line: Int, target: Target, row: Int, column: Int }

// Reads a cell such as R2C3.
pub fn parse(cell: Str, line: Int, take target: Target) -> Pin? {
  lowered = cell.lower_ascii()
  (row, column) = (try lowered.strip_prefix("r")).cut('c')
  Pin { line, target, row: try parse_number(row), column: try parse_number(try column) }
}

fn parse_number(digits: Str) -> Int? { Int.of(try digits.parse_digits(10)) }

pub fn Pin.square(self, reach: Reach) -> Size {
  reach.square_at(@row, @column) else panic("a pin that's off the grid has been refused")
}

// The page or pages that a pin is for. A topic is known by its `topic_key`.
pub type Scope = every_page | home_page | first_page(topic: Text)

pub fn Pin.scope(self, words: [Word], must_be_single_board: Bool = false) -> Scope {
  :word(index) = @target else return :home_page
  key = words[index].key()
  if key.is_urgent { return :every_page }
  if key.topic is some(topic) and not must_be_single_board {
    :first_page(topic)
  } else {
    :home_page
  }
}

// Returns none if the page isn't among `first_pages`. An urgent word's place is on the home page.
pub fn Scope.page(self, first_pages: Map<Text, Size>) -> Size? {
  if self is :first_page(topic) { first_pages.get(topic) } else { 0 }
}

fn Pin.name(self, words: [Word]) -> Text {
  match @target {
    :word(index) => "\"{words[index].text}\""
    :link(topic) => "the link to \"{topic}\""
  }
}

pub type Fault =
  | off_grid(rows: Size, columns: Size)
  | out_of_reach
  | shared_square(other: Text, line: Int)
  | empty_topic
  | repeated_link(line: Int)
  | single_board
  | no_page
  | would_move(from: Text)
  | outgrown(place: Text)
  | taken(by: Text, place: Text)

pub data PinError { pin: Pin, name: Text, fault: Fault }

pub fn Pin.error(self, words: [Word], take fault: Fault) -> PinError {
  PinError { pin: self, name: @name(words), fault }
}

pub PinError is Shown {
  fn text(self) -> Text {
    problem: Text = match @fault {
      :off_grid(rows, columns) => "that's off the grid of {rows} by {columns}"
      :out_of_reach => "that's out of reach"
      :shared_square(other, line) => "so is {other} on line {line}"
      :empty_topic => "that topic has no words"
      :repeated_link(line) => "it's already pinned on line {line}"
      :single_board => "the book is a single board, which has no links"
      :no_page => "that topic has no page, since its words are all kept on the home page"
      :would_move(from) => "that would move it from {from}"
      :outgrown(place) => "that would move it from {place}. It was taught on a single board, and the book now needs more pages. Take its pin off, and it will stay where it is"
      :taken(by, place) => "{by} has to stay on {place}"
    }

    "line {@pin.line}: {@name} is pinned to R{@pin.row}C{@pin.column}, but {problem}"
  }
}

// Refuses the first pin that couldn't be followed even in a new book.
pub fn check(pins: [Pin], words: [Word], reach: Reach, must_be_single_board: Bool) {
  if pins.is_empty() { return }
  topics = Set.of(words.filter_map(word => word.key().topic))
  var link_lines = Map<Text, Int>(), by_square = Map<Size, Map<Scope, Pin>>()
  for pin in pins {
    square = reach.square_at(pin.row, pin.column)
      else fail pin.error(words, :off_grid(reach.rows(), reach.columns))
    if not reach.allows(square) { fail pin.error(words, :out_of_reach) }
    if pin.target is :link(name) {
      topic = unicode.name_key(name)
      if not topics.has(topic) { fail pin.error(words, :empty_topic) }
      if link_lines.get(topic) is some(line) { fail pin.error(words, :repeated_link(line)) }
      if must_be_single_board { fail pin.error(words, :single_board) }
      link_lines[topic] = pin.line
    }

    scope = pin.scope(words, must_be_single_board)
    edit sharers = by_square.get_or_insert(square, Map())
    rival: Pin? = if scope == :every_page {
      sharers.values().first()
    } else {
      sharers.get(scope) else sharers.get(:every_page)
    }

    if rival is some(other) {
      fail pin.error(words, :shared_square(other.name(words), other.line))
    }

    sharers[scope] = pin
  }
}

// Whether a word or a link is on the page and the square that it's pinned to.
pub spec fn follows(plan: Plan, pin: Pin) -> Bool {
  match pin.target {
    :word(index) => plan.entries.get(index) is some(entry)
      and is_page_for(plan, entry.word, entry.place.page)
      and pin.is_at(entry.place, plan.reach)
    :link(topic) => any number, page in plan.pages {
      is_first_page(plan.pages, unicode.name_key(topic), number)
        and page.link is some(link)
        and link.page == 0
        and pin.is_at(link, plan.reach)
    }
  }
}

pub spec fn is_page_for(plan: Plan, word: Word, page: Size) -> Bool {
  if word.topic is some(name) and not word.is_urgent and plan.pages.size > 1 {
    is_first_page(plan.pages, unicode.name_key(name), page)
  } else {
    page == 0
  }
}

// Returns the first pin whose word or link isn't on its page and square.
pub fn first_ignored(pins: [Pin], plan: Plan) -> Pin? {
  claim if result is none {
    every pin in pins { follows(plan, pin) }
  }

  firsts = first_pages(plan.pages)
  pins.first_where(pin => not is_followed(pin, plan, firsts))
}

fn is_followed(pin: Pin, plan: Plan, firsts: Map<Text, Size>) -> Bool {
  match pin.target {
    :word(index) => {
      entry = plan.entries[index]
      page: Size? = if entry.word.key().topic is some(topic)
          and not layout.is_single_board(plan.pages) {
        firsts.get(topic)
      } else {
        0
      }

      entry.place.page == page and pin.is_at(entry.place, plan.reach)
    }
    :link(name) => firsts.get(unicode.name_key(name)) is some(page)
      and plan.pages[page].link is some(link)
      and link.page == 0
      and pin.is_at(link, plan.reach)
  }
}

pub fn Pin.is_at(self, place: Place, reach: Reach) -> Bool {
  claim result
    == (@row == place.square / reach.columns + 1 and @column == place.square % reach.columns + 1)

  (row, column) = reach.position(place.square)
  @row == row + 1 and @column == column + 1
}

// The pages of a book while they're being filled. Things are first given pages, and only get their
// squares at the end, since a link ranks by all the words that end up behind it.
import ./layout { Page, Place, earliest, is_open }
import ./paging { Item, Level }
import ./vocabulary { Stage, Word, topic_key }

// A word is a position in the word list, and a link is one in the draft's pages.
type Thing = word(Size) | link(Size)

type DraftPage {
  topic: Text?,
  parent: Size?,
  turns: Size,
  free: List<Size>,  // Easiest first. The things below will take some of these.
  things: List<Thing> = [],
  pinned: List<(Thing, Size)> = [],  // These have their squares already.
}

// The squares that are pinned for the topics whose first page is new. The words are by their
// positions, and the links by `topic_key`. No link's square is among the home page's free ones.
pub data NewPins { words: Map<Size, Size> = Map(), links: Map<Text?, Size> = Map() }

// Some of a topic's words that get a page of their own. The `pinned` ones go on that page, and the
// other `words`, which come heaviest first, may go behind it.
type Piece { name: Text, pinned: List<Size> = [], words: List<Size> }

type Tenant = word(Size) | topic(Piece)

pub type Draft {
  words: [Word],
  max_turns: u8,             // This is 0 if the book has to be a single board.
  page_squares: List<Size>,  // The squares that a new page has free, easiest first.
  pages: List<DraftPage>,
  kept_pages: Size,  // This many are from an earlier book, and already have their links.
  kept_by_topic: Map<Text?, List<Size>>,
  pins: NewPins,
  pinned_firsts: Map<Text?, Size> = Map(),  // The new pages that a pin makes their topics' first.
}

// `free` has the squares that are left on each of the `kept` pages, easiest first.
pub fn Draft.new(
  words: [Word],
  max_turns: u8,
  take page_squares: List<Size>,
  kept: [Page],
  free: [List<Size>],
  take pins: NewPins,
) -> Draft {
  var pages = List<DraftPage>(), kept_by_topic = Map<Text?, List<Size>>()
  for number, page in kept {
    turns = if page.link is some(link) { pages[link.page].turns + 1 } else { 0 }
    pages.push(DraftPage { topic: page.topic, parent: page.link?.page, turns, free: free[number] })
    if is_open(kept, number) {
      kept_by_topic.get_or_insert(topic_key(page.topic), []).push(number)
    }
  }

  Draft { words, max_turns, page_squares, pages, kept_pages: kept.size, kept_by_topic, pins }
}

// Gives a page to the core words and to every topic's, or returns false if they can't all fit.
pub fn Draft.add(edit self, core: [Size], topics: [(Text, List<Size>)]) -> Bool {
  if @max_turns == 0 {
    everything = core + topics.flat_map(((_, words)) => copy words)
    return @settle(none, [0], everything.map(word => Tenant.word(word)))
  }

  overflow = topics.filter_map(((name, words)) => @start_topic(name, words))

  // A topic is best behind one link. But shallower pieces of it, each with a link of its own, waste
  // fewer squares.
  for depth in reverse 1..=Size(@max_turns) {
    var tenants = core.map(word => Tenant.word(word))
    for rest in overflow {
      for piece in @split(rest, depth) { tenants.push(:topic(piece)) }
    }

    if @settle(none, @kept_pages_of(none), tenants) { return true }
  }

  false
}

// Adds as many of the words as fit behind the topic's kept links, or its pinned one. Returns those
// that need another link.
fn Draft.start_topic(edit self, name: Str, words: [Size]) -> Piece? {
  var pinned = words.filter(word => @pins.words.has(word)), pages = @kept_pages_of(name)
  if @pins.links.get(topic_key(name)) is some(square) {
    first_page = @new_page(0, name)
    @pages[0].pinned.push((:link(first_page), square))
    @pin_words(first_page, replace(edit pinned, []))
    pages = [first_page]
  }

  loose = words.filter(word => not @pins.words.has(word))
  count = paging.capacity(@free_by_level(pages), @page_squares.size, loose.size)
  fits = @settle(name, pages, loose[..count].map(word => Tenant.word(word)))
  if not fits { panic("these pages have the capacity") }
  if pinned.is_empty() and count == loose.size { return none }
  Piece { name, pinned, words: loose[count..] }
}

// Makes a new page its topic's first, and puts the topic's pinned words on it.
fn Draft.pin_words(edit self, number: Size, words: [Size]) {
  edit page = @pages[number]
  @pinned_firsts[topic_key(page.topic)] = number
  for word in words {
    square = @pins.words[word]
    page.pinned.push((:word(word), square))
    page.free.retain(other => other != square)
  }
}

fn Draft.kept_pages_of(self, topic: Str?) -> List<Size> {
  @kept_by_topic.get(topic_key(topic)) else []
}

// Cuts a topic into the fewest pieces that are each at most `depth` pages deep. The shallowest
// comes first, so that it gets the heaviest words, and it has the pinned ones.
fn Draft.split(self, whole: Piece, depth: Size) -> List<Piece> {
  Piece { name, pinned, words } = whole
  if words.is_empty() { return [copy whole] }
  full = @piece_capacity(0, depth, words.size)
  others = (words.size - @piece_capacity(pinned.size, depth, words.size)).ceil_div(full)
  first_depth = @depth_for(pinned.size, max(words.size - others * full, 0))
  first = @piece_capacity(pinned.size, first_depth, words.size)
  [Piece { name, pinned, words: words[..first] }]
    + words[first..].chunks(full).map(chunk => Piece { name, words: chunk })
}

// Returns how many words fit beside the `pinned` ones, up to `wanted`.
fn Draft.piece_capacity(self, pinned: Size, depth: Size, wanted: Size) -> Size {
  var free = List<Size>.filled(depth, 0)
  free[0] = @page_squares.size - pinned
  paging.capacity(free, @page_squares.size, wanted)
}

fn Draft.depth_for(self, pinned: Size, count: Size) -> Size {
  var depth = 1
  while @piece_capacity(pinned, depth, count) < count { depth += 1 }
  depth
}

// Puts the tenants on these pages, and on new ones behind them. Returns false, with nothing
// changed, if they don't fit.
fn Draft.settle(edit self, topic: Text?, pages: [Size], tenants: [Tenant]) -> Bool {
  ranked = tenants.sorted_by(tenant => (-@item(tenant).weight, @first_stage(tenant)))
  items = ranked.map(tenant => @item(tenant))
  levels = paging.divide(items, @free_by_level(pages), @page_squares.size) else return false

  var open = copy pages
  for turns, level in levels {
    vacancies = open
      .filter(page => @pages[page].turns == turns)
      .flat_map(page => List.filled(@pages[page].free.size, page))

    // A level's pages all take as many turns. Filling them by stage keeps the early books thin.
    arrivals = level.items.sorted_by(index => (@first_stage(ranked[index]), index))
    for at, index in arrivals { @put(vacancies[at], ranked[index]) }
    for page in vacancies[arrivals.size..arrivals.size + level.links] {
      open.push(@add_page(page, topic))
    }
  }

  true
}

fn Draft.put(edit self, page: Size, tenant: Tenant) {
  match tenant {
    :word(word) => @pages[page].things.push(:word(word))
    :topic(Piece { name, pinned, words }) => {
      first_page = @add_page(page, name)
      if not pinned.is_empty() { @pin_words(first_page, pinned) }
      fits = @settle(name, [first_page], words.map(word => Tenant.word(word)))
      if not fits {
        panic("a topic's link is put where it has the turns that it needs")
      }
    }
  }
}

fn Draft.add_page(edit self, parent: Size, take topic: Text?) -> Size {
  page = @new_page(parent, topic)
  @pages[parent].things.push(:link(page))
  page
}

// The caller has to put the page's link on `parent`.
fn Draft.new_page(edit self, parent: Size, take topic: Text?) -> Size {
  @pages.push(DraftPage { topic, parent, turns: @pages[parent].turns + 1, free: @page_squares })
  @pages.size - 1
}

fn Draft.free_by_level(self, pages: [Size]) -> List<Size> {
  var free = List<Size>.filled(Int(@max_turns) + 1, 0)
  for page in pages { free[@pages[page].turns] += @pages[page].free.size }
  free
}

fn Draft.item(self, tenant: Tenant) -> Item {
  match tenant {
    :word(word) => Item { weight: @words[word].frequency, turns_after: 0 }
    :topic(Piece { pinned, words, .. }) => Item {
      weight: (pinned + words).sum(word => Int(@words[word].frequency)),
      turns_after: @depth_for(pinned.size, words.size),
    }
  }
}

fn Draft.first_stage(self, tenant: Tenant) -> Stage {
  match tenant {
    :word(word) => @words[word].stage
    :topic(Piece { pinned, words, .. }) =>
      (pinned + words).map(word => @words[word].stage).min() else panic("a topic has words")
  }
}

// Where a word is in the draft. `at` is its position in the page's things.
type Seat { word: Size, turns: Size, page: Size, at: Size }

// A topic with several links is settled one link at a time, which can leave a rare word nearer
// than a frequent one. This has such words trade pages, and leaves the rest where they are.
pub fn Draft.bring_frequent_words_nearer(edit self) {
  for _, seats in @seats_by_topic() {
    nearest = seats.sorted_by(seat => seat.turns)
    heaviest = nearest.sorted_by(seat => -@words[seat.word].frequency)
    var misplaced = List<Seat>()
    for rank, seat in heaviest {
      if seat.turns != nearest[rank].turns { misplaced.push(seat) }
    }

    for rank, seat in misplaced.sorted_by(seat => (seat.turns, seat.page, seat.at)) {
      @pages[seat.page].things[seat.at] = :word(misplaced[rank].word)
    }
  }
}

// A topic's first page is the one that's needed first, unless pins have chosen it. If it then lacks
// the earliest words, this deals them out again among the pages that take as many turns.
pub fn Draft.bring_early_words_first(edit self) {
  if @pinned_firsts.is_empty() { return }
  (by_page, by_topic) = (@demand_by_page(), @seats_by_topic())
  for topic, first in @pinned_firsts {
    seats = by_topic[topic]
      .filter(seat => seat.turns == @pages[first].turns)
      .sorted_by(seat => seat.page != first)
    by_stage = seats.map(seat => seat.word).sorted_by(word => @words[word].stage)
    soonest = by_stage.first() else continue
    if by_page[first].first_stage is some(stage) and stage <= @words[soonest].stage { continue }
    for rank, seat in seats { @pages[seat.page].things[seat.at] = :word(by_stage[rank]) }
  }
}

fn Draft.seats_by_topic(self) -> Map<Text?, List<Seat>> {
  var by_topic = Map<Text?, List<Seat>>()
  for number, page in @pages {
    edit seats = by_topic.get_or_insert(topic_key(page.topic), [])
    for at, thing in page.things {
      if thing is :word(word) {
        seats.push(Seat { word, turns: page.turns, page: number, at })
      }
    }
  }

  by_topic
}

// How often a thing is pointed at, and from which stage.
type Demand { weight: Int = 0, first_stage: Stage? = none }

fn Draft.demand(self, thing: Thing, by_page: [Demand]) -> Demand {
  match thing {
    :word(word) => Demand { weight: @words[word].frequency, first_stage: @words[word].stage }
    :link(page) => by_page[page]
  }
}

fn Draft.demand_by_page(self) -> List<Demand> {
  var by_page = List.filled(@pages.size, Demand {})
  for number, page in reverse @pages {
    for thing in page.things + page.pinned.map(((thing, _)) => thing) {
      demand = @demand(thing, by_page)
      by_page[number].weight += demand.weight
      by_page[number].first_stage = earliest(by_page[number].first_stage, demand.first_stage)
    }
  }

  by_page
}

// Returns the new pages in the order that they're needed, so that a book only grows at the back.
// But a topic's name goes to its first page, so the one that's pinned comes before the others.
fn Draft.new_pages_in_order(self, by_page: [Demand]) -> List<Size> {
  numbers = List<Size>.filled_by(@pages.size, page => page)
  by_stage = numbers[@kept_pages..].sorted_by(
    page => by_page[page].first_stage else panic("a new page leads to a word")
  )
  var ordered = Set<Size>()
  for page in by_stage {
    if @pinned_firsts.get(topic_key(@pages[page].topic)) is some(first) {
      ordered.extend(@new_pages_to(first))
    }

    ordered.add(page)
  }

  ordered.keys()
}

// Returns the new pages on the way from the home page to this one.
fn Draft.new_pages_to(self, page: Size) -> List<Size> {
  if page < @kept_pages { return [] }
  @new_pages_to(@pages[page].parent else panic("a new page has a link")) + [page]
}

// Gives each page's easiest free squares to its heaviest things, and records the words' in
// `places`. Returns the new pages.
pub fn Draft.finish(self, edit places: List<Place?>) -> List<Page> {
  by_page = @demand_by_page()
  added = @new_pages_in_order(by_page)
  var links = List<Place?>.filled(@pages.size, none)
  for number, page in List<Size>.filled_by(@kept_pages, page => page) + added {
    ranked = @pages[page].things.sorted_by(thing => -@demand(thing, by_page).weight)
    seated = List.filled_by(ranked.size, rank => (ranked[rank], @pages[page].free[rank]))
    for (thing, square) in seated + @pages[page].pinned {
      place = Place { page: number, square }
      match thing {
        :word(word) => places[word] = place
        :link(target) => links[target] = place
      }
    }
  }

  added.map(page => Page { topic: @pages[page].topic, link: links[page] })
}

// The pages of a book while they're being filled. Things are first given pages, and only get their
// squares at the end, since a link ranks by all the words that end up behind it.
import ./layout { Page, Place, earliest, is_open }
import ./paging { Item, Level }
import ./vocabulary { Stage, Word, topic_key }

// A word is a position in the word list, and a link is one in the draft's pages.
type Thing = word(Size) | link(Size)

type DraftPage {
  topic: Text?,
  turns: Size,
  free: List<Size>,  // Easiest first. The things below will take some of these.
  things: List<Thing> = [],
}

// One word, or some of a topic's words that get a page of their own. Those come heaviest first.
pub type Tenant = word(Size) | topic(name: Text, words: List<Size>)

pub type Draft {
  words: [Word],
  max_turns: u8,
  page_squares: List<Size>,  // The squares that a new page has free, easiest first.
  pages: List<DraftPage>,
  kept_pages: Size,  // This many are from an earlier book, and already have their links.
  kept_by_topic: Map<Text?, List<Size>>,
}

// `free` has the squares that are left on each of the `kept` pages, easiest first.
pub fn Draft.new(
  words: [Word],
  max_turns: u8,
  take page_squares: List<Size>,
  kept: [Page],
  free: [List<Size>],
) -> Draft {
  var pages = List<DraftPage>(), kept_by_topic = Map<Text?, List<Size>>()
  for number, page in kept {
    turns = if page.link is some(link) { pages[link.page].turns + 1 } else { 0 }
    pages.push(DraftPage { topic: page.topic, turns, free: free[number] })
    if is_open(kept, number) {
      kept_by_topic.get_or_insert(topic_key(page.topic), []).push(number)
    }
  }

  usable_turns = if page_squares.is_empty() { 0 } else { max_turns }
  Draft {
    words,
    max_turns: usable_turns,
    page_squares,
    pages,
    kept_pages: kept.size,
    kept_by_topic,
  }
}

// Gives a page to the core words and to every topic's, or returns false if they can't all fit.
pub fn Draft.add(edit self, core: [Size], topics: [(Text, List<Size>)]) -> Bool {
  if @max_turns == 0 {
    everything = core + topics.flat_map(((_, words)) => copy words)
    return @settle(none, [0], everything.map(word => Tenant.word(word)))
  }

  var overflow = List<(Text, List<Size>)>()
  for (name, words) in topics {
    added = @add_to_kept_pages(name, words)
    if added < words.size { overflow.push((name, copy words[added..])) }
  }

  // A topic is best behind one link. But shallower pieces of it, each with a link of its own, waste
  // fewer squares.
  for depth in reverse 1..=Size(@max_turns) {
    var tenants = core.map(word => Tenant.word(word))
    for (name, words) in overflow {
      for piece in @split(words, depth) { tenants.push(:topic(name, piece)) }
    }

    if @settle(none, @kept_pages_of(none), tenants) { return true }
  }

  false
}

// Adds as many of the words as fit on and behind the pages that their topic already has, and
// returns how many that is.
fn Draft.add_to_kept_pages(edit self, name: Str, words: [Size]) -> Size {
  pages = @kept_pages_of(name)
  count = paging.capacity(@free_by_level(pages), @page_squares.size, words.size)
  fits = @settle(name, pages, words[..count].map(word => Tenant.word(word)))
  if not fits { panic("these pages have the capacity") }
  count
}

fn Draft.kept_pages_of(self, topic: Str?) -> List<Size> {
  @kept_by_topic.get(topic_key(topic)) else []
}

// Cuts a topic into the fewest pieces that are each at most `depth` pages deep. The shallowest
// comes first, so that it gets the heaviest words.
fn Draft.split(self, words: [Size], depth: Size) -> List<List<Size>> {
  full = @piece_capacity(depth, words.size)
  left_over = words.size % full
  first = if left_over == 0 { full } else { @piece_capacity(@depth_for(left_over), words.size) }
  [copy words[..first]] + words[first..].chunks(full).map(piece => copy piece)
}

fn Draft.piece_capacity(self, depth: Size, wanted: Size) -> Size {
  var free = List<Size>.filled(depth, 0)
  free[0] = @page_squares.size
  paging.capacity(free, @page_squares.size, wanted)
}

fn Draft.depth_for(self, count: Size) -> Size {
  var depth = 1
  while @piece_capacity(depth, count) < count { depth += 1 }
  depth
}

// Puts the tenants on these pages, and on new ones behind them. Returns false, with nothing
// changed, if they don't fit.
fn Draft.settle(edit self, topic: Text?, pages: [Size], tenants: [Tenant]) -> Bool {
  ranked = tenants.sorted_by(tenant => (-@item(tenant).weight, @first_stage(tenant)))
  items = ranked.map(tenant => @item(tenant))
  levels = paging.divide(items, @free_by_level(pages), @page_squares.size) else return false

  var open = copy pages
  for turns, level in levels {
    vacancies = open
      .filter(page => @pages[page].turns == turns)
      .flat_map(page => List.filled(@pages[page].free.size, page))

    // A level's pages all take as many turns. Filling them by stage keeps the early books thin.
    arrivals = level.items.sorted_by(index => (@first_stage(ranked[index]), index))
    for at, index in arrivals { @put(vacancies[at], ranked[index]) }
    for page in vacancies[arrivals.size..arrivals.size + level.links] {
      open.push(@add_page(page, topic))
    }
  }

  true
}

fn Draft.put(edit self, page: Size, tenant: Tenant) {
  match tenant {
    :word(word) => @pages[page].things.push(:word(word))
    :topic(name, words) => {
      first_page = @add_page(page, name)
      fits = @settle(name, [first_page], words.map(word => Tenant.word(word)))
      if not fits {
        panic("a topic's link is put where it has the turns that it needs")
      }
    }
  }
}

fn Draft.add_page(edit self, parent: Size, take topic: Text?) -> Size {
  page = @pages.size
  @pages.push(DraftPage { topic, turns: @pages[parent].turns + 1, free: @page_squares })
  @pages[parent].things.push(:link(page))
  page
}

fn Draft.free_by_level(self, pages: [Size]) -> List<Size> {
  var free = List<Size>.filled(Int(@max_turns) + 1, 0)
  for page in pages { free[@pages[page].turns] += @pages[page].free.size }
  free
}

fn Draft.item(self, tenant: Tenant) -> Item {
  match tenant {
    :word(word) => Item { weight: @words[word].frequency, turns_after: 0 }
    :topic(_, words) => Item {
      weight: words.sum(word => Int(@words[word].frequency)),
      turns_after: @depth_for(words.size),
    }
  }
}

fn Draft.first_stage(self, tenant: Tenant) -> Stage {
  match tenant {
    :word(word) => @words[word].stage
    :topic(_, words) => words.map(word => @words[word].stage).min() else panic("a topic has words")
  }
}

// Where a word is in the draft. `at` is its position in the page's things.
type Seat { word: Size, turns: Size, page: Size, at: Size }

// A topic with several links is settled one link at a time, which can leave a rare word nearer
// than a frequent one. This has such words trade pages, and leaves the rest where they are.
pub fn Draft.bring_frequent_words_nearer(edit self) {
  for seats in @seats_by_topic() {
    nearest = seats.sorted_by(seat => seat.turns)
    heaviest = nearest.sorted_by(seat => -@words[seat.word].frequency)
    var misplaced = List<Seat>()
    for rank, seat in heaviest {
      if seat.turns != nearest[rank].turns { misplaced.push(seat) }
    }

    for rank, seat in misplaced.sorted_by(seat => (seat.turns, seat.page, seat.at)) {
      @pages[seat.page].things[seat.at] = :word(misplaced[rank].word)
    }
  }
}

fn Draft.seats_by_topic(self) -> List<List<Seat>> {
  var by_topic = Map<Text?, List<Seat>>()
  for number, page in @pages {
    edit seats = by_topic.get_or_insert(topic_key(page.topic), [])
    for at, thing in page.things {
      if thing is :word(word) {
        seats.push(Seat { word, turns: page.turns, page: number, at })
      }
    }
  }

  by_topic.values()
}

// How often a thing is pointed at, and from which stage.
type Demand { weight: Int = 0, first_stage: Stage? = none }

fn Draft.demand(self, thing: Thing, by_page: [Demand]) -> Demand {
  match thing {
    :word(word) => Demand { weight: @words[word].frequency, first_stage: @words[word].stage }
    :link(page) => by_page[page]
  }
}

fn Draft.demand_by_page(self) -> List<Demand> {
  var by_page = List.filled(@pages.size, Demand {})
  for number, page in reverse @pages {
    for thing in page.things {
      demand = @demand(thing, by_page)
      by_page[number].weight += demand.weight
      by_page[number].first_stage = earliest(by_page[number].first_stage, demand.first_stage)
    }
  }

  by_page
}

// Gives each page's easiest squares to its heaviest things, and records the words' in `places`.
// Returns the new pages in the order that they're needed, so that a book only grows at the back.
pub fn Draft.finish(self, edit places: List<Place?>) -> List<Page> {
  by_page = @demand_by_page()
  numbers = List<Size>.filled_by(@pages.size, page => page)
  added = numbers[@kept_pages..].sorted_by(
    page => by_page[page].first_stage else panic("a new page leads to a word")
  )
  var links = List<Place?>.filled(@pages.size, none)
  for number, page in numbers[..@kept_pages] + added {
    ranked = @pages[page].things.sorted_by(thing => -@demand(thing, by_page).weight)
    for rank, thing in ranked {
      place = Place { page: number, square: @pages[page].free[rank] }
      match thing {
        :word(word) => places[word] = place
        :link(target) => links[target] = place
      }
    }
  }

  added.map(page => Page { topic: @pages[page].topic, link: links[page] })
}

// The links between pages, and their pictures. A link borrows its picture from a word behind it,
// which is its lender. A pupil who can't read knows the link by that picture.
import ./layout { Entry, Layout, Page }
import ./renaming { Renames }
import ./vocabulary { Word, WordKey }

// The link to a page, with a kept word behind it. `picture` is as the last run had it, and `lender`
// is the key that the word it came from has now.
pub data LearnedLink { page: Size, picture: Text?, lender: WordKey? }

// Whether the link to `target` is among those that lead from the home page to `page`.
pub spec fn is_on_way(pages: [Page], target: Size, page: Size) -> Bool {
  decreases page

  pages.get(page)?.link is some(link)
    and (page == target or (link.page < page and is_on_way(pages, target, link.page)))
}

// Returns the pages to turn to, in order, to get from the home page to this one.
pub fn route(pages: [Page], page: Size) -> List<Size> {
  claim every target: Size {
    if is_on_way(pages, target, page) { result.has(target) }
  }

  link = pages[page].link else return []
  route(pages, link.page) + [page]
}

// Returns the lender for the link to each page, as a position in `entries`.
pub fn choose_lenders(pages: [Page], entries: [Entry], learned: [LearnedLink]) -> List<Size?> {
  var behind = List.filled(pages.size, List<Size>())
  for index, entry in entries {
    for page in route(pages, entry.place.page) { behind[page].push(index) }
  }

  var chosen = behind.map(indexes => new_lender(entries, indexes, none))
  for link in learned {
    indexes = behind[link.page]
    chosen[link.page] =
      same_lender(entries, indexes, link.lender) else new_lender(entries, indexes, link.picture)
  }

  chosen
}

// Chooses among the earliest words behind a link, and prefers one with the picture that it `had`.
fn new_lender(entries: [Entry], behind: [Size], had: Text?) -> Size? {
  first_stage = try behind.map(index => entries[index].word.stage).min()
  choices = behind.filter(index => {
    word = entries[index].word
    word.picture is not none and word.stage == first_stage
  })

  choices.first_where(index => entries[index].word.picture == had) else choices.first()
}

fn same_lender(entries: [Entry], behind: [Size], lender: WordKey?) -> Size? {
  behind.first_where(index => {
    word = entries[index].word
    word.picture is not none and word.key() == lender
  })
}

// Returns the lender for the link to each page.
pub fn lenders(layout: Layout) -> List<Word?> {
  plan = layout.plan

  // An old plan's entries are in the order of its rows, so they give the lenders that it had.
  chosen = plan.lenders else choose_lenders(plan.pages, plan.entries, [])
  chosen.map(lender => lender.map(index => plan.entries[index].word))
}

// Returns the pages that are turned to on the way to any of the `ends`.
pub fn ways_to(pages: [Page], ends: Set<Size>) -> Set<Size> {
  claim every end in ends {
    every target: Size {
      if is_on_way(pages, target, end) { result.has(target) }
    }
  }

  Set.of(ends.keys().flat_map(page => route(pages, page)))
}

// Returns the links on the way to the pages that have kept words, in page order.
pub fn learned_in(earlier: Layout, kept_pages: Set<Size>, renames: Renames) -> List<LearnedLink> {
  pages = ways_to(earlier.plan.pages, kept_pages)
  by_page = lenders(earlier)
  pages.keys().sorted().map(page => {
    lender = by_page[page] else return LearnedLink { page, picture: none, lender: none }
    LearnedLink { page, picture: lender.picture, lender: renames.key_now(lender) }
  })
}

// Returns the links that no longer have the picture that they were learned with.
pub fn with_changed_pictures(layout: Layout, learned: [LearnedLink]) -> List<LearnedLink> {
  by_page = lenders(layout)
  learned.filter(link => by_page[link.page]?.picture != link.picture)
}

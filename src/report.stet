// What a run prints when it isn't refused.
import io
import printf
import ./kept { Kept }
import ./layout { Layout }
import ./links
import ./matching { Matched }
import ./renaming { Outcome }
import ./shelf
import ./vocabulary { Word }

// What the list does to the taught words.
pub data Changes {
  renamings: List<Outcome> = [],  // What became of the `was` on each kept word's row.
  dropped: List<Word> = [],
}

pub fn Changes.new(matched: Matched) -> Changes {
  renamings =
    matched.renames.outcomes.filter(outcome => matched.staying.has(outcome.rename.to.key()))
  Changes { renamings, dropped: matched.dropped }
}

// This isn't buffered, so it comes before a refusal too.
pub fn print_ignored(headings: [Text]) {
  for heading in headings {
    io.write_stdout("Ignored column: {printf.replace_control_chars(heading)}\n")
  }
}

pub fn print_changes(layout: Layout, kept: Kept, changes: Changes) {
  claim if succeeds { io.write_stdout returned _ }

  var lines = ""
  if not kept.words.is_empty() {
    lines.add("Kept {kept.words.size.with_noun("word", "words")} in place from the last run\n")
  }

  for outcome in changes.renamings {
    verdict = if outcome.is_passed_over {
      "Not renamed, as the last run had the same was"
    } else {
      "Renamed"
    }

    lines.add("{verdict}: {printf.replace_control_chars(outcome.rename.text())}\n")
  }

  for word in changes.dropped {
    lines.add("No longer in the books: {printf.replace_control_chars(word.with_topic())}\n")
  }

  for link in links.with_changed_pictures(layout, kept.links) {
    lines.add("The picture on the link to page {link.page + 1} has changed\n")
  }

  io.write_stdout(lines)  // This isn't buffered, so a kill can't lose it.
}

pub fn print_summary(layout: Layout, pin_count: Size) {
  if pin_count > 0 {
    Console.print("Followed {pin_count.with_noun("pin", "pins")}")
  }

  for stage in layout.stages() {
    words = layout.plan.entries.count(entry => entry.word.stage <= stage)
    pages = layout.pages_at(stage)
    turns = pages.map(page => layout.boards[page].turns).max() else panic("there's a home page")
    counts = "{words.with_noun("word", "words")} on {pages.size.with_noun("page", "pages")}"
    Console.print("{shelf.book_name(stage)}: {counts}, within {turns.with_noun("turn", "turns")}")
  }

  Console.print("{shelf.finder_name}: where each word is")
}

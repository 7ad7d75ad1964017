// The word finder for adults: where each word is, and what each stage adds.
import markup
import text_search
import ./layout { Entry, Layout }
import ./links
import ./signs { Sign }
import ./vocabulary { Stage }

const style: Html = embed "finder_style.html"

pub fn render(layout: Layout, page_signs: [Sign]) -> Html {
  entries =
    layout.plan.entries.sorted_by(entry => (text_search.fold(entry.word.text), entry.place.page))
  word_rows = entries.map(entry => word_row(layout, page_signs, entry))
  stages = layout.stages()
  stage_rows = List.filled_by(
    stages.size,
    index => stage_row(layout, entries, stages[index], stages[..index].last()),
  )
  """
    <!doctype html>
    <meta charset="utf-8">
    <title>Word finder</title>
    {style}<h1>Word finder</h1>
    <p>Start on page 1, and point at each link in turn. Rows count from the top and columns from the
    left, including any that are out of reach. A word is in the book for its stage, and in all the later ones.</p>
    <table>
    <thead><tr><th>Word</th><th>Stage</th><th>Links to follow</th><th>Page</th><th>Row</th><th>Column</th></tr></thead>
    {word_rows}</table>
    <h2>What each stage adds</h2>
    <p>To move up one stage, only the pages listed here have to be printed.</p>
    <table>
    <thead><tr><th>Stage</th><th>Pages to print</th><th>New words</th></tr></thead>
    {stage_rows}</table>

    """
}

fn word_row(layout: Layout, page_signs: [Sign], entry: Entry) -> Html {
  Entry { word, place, .. } = entry
  route = links.route(layout.plan.pages, place.page).map(page => page_signs[page].title).join(" → ")
  page = if word.is_urgent { "every" } else { "{place.page + 1}" }
  (row, column) = layout.plan.reach.position(place.square)
  table_row([word.text, "{word.stage}", route, page, "{row + 1}", "{column + 1}"])
}

fn stage_row(layout: Layout, entries: [Entry], stage: Stage, previous: Stage?) -> Html {
  pages = layout.pages_at(stage).filter(page => {
    previous is not some(before) or has_changed(layout, page, before, stage)
  })

  words =
    entries.filter_map(entry => if entry.word.stage == stage { entry.word.text } else { none })
  table_row(["{stage}", pages.map(page => "{page + 1}").join(", "), words.join(", ")])
}

fn has_changed(layout: Layout, page: Size, before: Stage, after: Stage) -> Bool {
  any square in 0..layout.plan.reach.efforts.size {
    layout.shown(before, page, square) != layout.shown(after, page, square)
  }
}

fn table_row(texts: [Text]) -> Html {
  var cells = List<Html>()
  for text in texts { cells.push("<td>{text}</td>") }
  "<tr>{cells}</tr>\n"
}

// Draws one stage's book, as an HTML file with an SVG sheet for each page.
import markup
import ./layout { Layout }
import ./lettering
import ./pictures { Pictures }
import ./signs { Sign }
import ./vocabulary { Stage, Word }

const style: Html = embed "book_style.html"

// Lengths are in tenths of a millimeter.
const sheet_width = 2560
const sheet_height = 1860
const heading_height = 110
const largest_label = 110

type Colors { edge: Text, fill: Text }

const core_colors = Colors { edge: "#55606e", fill: "#e8ebef" }
const urgent_colors = Colors { edge: "#d01818", fill: "#ffe9e7" }

// None of these is red, which is kept for urgent words.
const topic_colors: List<Colors> = [
  Colors { edge: "#b88a00", fill: "#fff1b8" },
  Colors { edge: "#2e8b3d", fill: "#d6f2d5" },
  Colors { edge: "#1f6fc4", fill: "#d6e9ff" },
  Colors { edge: "#d9730d", fill: "#ffe0bf" },
  Colors { edge: "#8348b8", fill: "#ebdcf9" },
  Colors { edge: "#0f8b8d", fill: "#cdf1ef" },
  Colors { edge: "#c2458f", fill: "#fcdcee" },
  Colors { edge: "#8a5a33", fill: "#eedfcf" },
  Colors { edge: "#6f8a12", fill: "#ebf4c0" },
  Colors { edge: "#3f48b5", fill: "#dfe1fb" },
]

fn colors_of(sign: Sign) -> Colors {
  if sign.topic_number == 0 { return core_colors }
  topic_colors[(sign.topic_number - 1) % topic_colors.size]
}

type Area { x: Int, y: Int, width: Int, height: Int }

fn Area.inset(self, by: Int) -> Area {
  Area { x: @x + by, y: @y + by, width: @width - 2 * by, height: @height - 2 * by }
}

fn Area.top(self, height: Int) -> Area { Area { ..self, height } }

fn Area.below(self, skipped: Int) -> Area {
  Area { ..self, y: @y + skipped, height: @height - skipped }
}

fn Area.side(self) -> Int { min(@width, @height) }

// The width of a square's outline, by which its margins are measured too.
fn Area.line(self) -> Int { @side() / 50 + 1 }

type Printer { layout: read Layout, signs: [Sign], stage: Stage, picture_ids: Map<Text, Size> }

pub fn render(layout: Layout, signs: [Sign], files: Pictures, stage: Stage) -> Html {
  // Each picture is written once, though an urgent word's is on every page.
  var picture_ids = Map<Text, Size>(), symbols = List<Html>()
  for name in pictures_at(layout, signs, stage) {
    url = files.get(name) else continue
    if picture_ids.has(name) { continue }
    picture_ids[name] = symbols.size
    symbols.push("""
      <symbol id="picture-{symbols.size}" viewBox="0 0 4 3"><image href="{url}" width="4" height="3"/></symbol>
      """)
  }

  printer = Printer { layout, signs, stage, picture_ids }
  sheets = layout.pages_at(stage).map(page => printer.sheet(page))
  edition = layout.plan.editions.last() else ""
  """
    <!doctype html>
    <meta charset="utf-8">
    <meta name="generator" content="boards, edition {edition}">
    <title>Stage {stage}</title>
    {style}<svg class="pictures" width="0" height="0">{symbols}</svg>
    {sheets}
    """
}

// A book names its edition within this many bytes of its start.
pub const head_size = 1024

// Returns none for a book that was drawn before there were editions.
pub fn edition_in(head: [u8]) -> Text? {
  rest = try head.cut_bytes(`content="boards, edition `).1
  (edition, some(_)) = rest.cut('"') else return none
  edition.utf8_lossy()
}

// A link may have the picture of a word from a later stage.
fn pictures_at(layout: Layout, signs: [Sign], stage: Stage) -> List<Text> {
  of_words = layout.plan.entries.filter_map(entry => {
    if entry.word.stage <= stage { entry.word.picture } else { none }
  })

  of_words + layout.pages_at(stage).filter_map(page => signs[page].picture)
}

// The stage isn't printed, so a sheet that gains nothing can stay in the binder.
fn Printer.sheet(self, page: Size) -> Html {
  reach = @layout.plan.reach
  width = sheet_width / reach.columns
  height = (sheet_height - heading_height) / reach.rows()
  var squares = List<Html>()
  for square in 0..reach.efforts.size {
    if not reach.allows(square) { continue }
    (row, column) = reach.position(square)
    (x, y) = (column * width, heading_height + row * height)
    area = Area { x: 0, y: 0, width, height }
    drawing = @square(page, square, area.inset(area.side() / 25))
    squares.push("<g transform=\"translate({x} {y})\">{drawing}</g>\n")
  }

  colors = colors_of(@signs[page])
  band = Area { x: 10, y: 5, width: sheet_width - 20, height: heading_height - 20 }
  title = label(@signs[page].title, Area { ..band, x: 400, width: sheet_width - 800 }, 64)
  number = label("page {page + 1}", Area { ..band, x: sheet_width - 380, width: 360 }, 64)
  """
    <svg class="sheet" viewBox="0 0 {sheet_width} {sheet_height}" font-family="Verdana, sans-serif" text-anchor="middle">
    {rectangle(band, colors.fill, colors.edge, 3)}{title}{number}
    {squares}</svg>

    """
}

fn Printer.square(self, page: Size, square: Size, area: Area) -> Html {
  match @layout.shown(@stage, page, square) {
    :blank => rectangle(area, "none", "#e2e2e2", 2)
    :word(index) => @word(@layout.plan.entries[index].word, colors_of(@signs[page]), area)
    :link(target) => @link(target, area)
    :home => way_home(area)
  }
}

fn Printer.word(self, word: Word, colors: Colors, area: Area) -> Html {
  frame = if word.is_urgent {
    rectangle(area, urgent_colors.fill, urgent_colors.edge, area.line() * 2)
  } else {
    rectangle(area, "white", colors.edge, area.line())
  }

  "{frame}{@pictured(word.text, word.picture, area.inset(area.line() * 2))}"
}

// A link is a colored folder, whose tab says where it leads.
fn Printer.link(self, target: Size, area: Area) -> Html {
  sign = @signs[target]
  colors = colors_of(sign)
  tab = Area { ..area, width: area.width * 3 / 5, height: area.height / 6 }
  body = area.below(tab.height)
  back = rectangle(tab.top(tab.height * 2), colors.edge, colors.edge, area.line())
  front = rectangle(body, colors.fill, colors.edge, area.line())
  destination = label("page {target + 1}", tab, largest_label, "white")
  "{back}{front}{@pictured(sign.title, sign.picture, body.inset(area.line() * 2))}{destination}"
}

fn way_home(area: Area) -> Html {
  inside = area.inset(area.line() * 2)
  caption = inside.top(inside.height * 3 / 10)
  Area { x, y, width, height } = inside.below(caption.height)
  house: Html = """
    <svg x="{x}" y="{y}" width="{width}" height="{height}" viewBox="-1 -1 12 12"><path d="M5 0.5 10 5H8.5V9.5H6V6.5H4V9.5H1.5V5H0Z" fill="{core_colors.edge}"/></svg>
    """
  frame = rectangle(area, core_colors.fill, core_colors.edge, area.line())
  "{frame}{label("page 1", caption, largest_label)}{house}"
}

// The label goes above the picture, where a pointing hand doesn't hide it.
fn Printer.pictured(self, text: Str, picture: Text?, area: Area) -> Html {
  name = picture else return label(text, area, min(area.height / 3, largest_label))
  caption = area.top(area.height * 3 / 10)
  words = label(text, caption, min(caption.height * 3 / 4, largest_label))
  "{words}{@picture(name, area.below(caption.height))}"
}

fn Printer.picture(self, name: Str, area: Area) -> Html {
  id = @picture_ids.get(name) else return label(name, area, area.height)
  Area { x, y, width, height } = area
  "<use href=\"#picture-{id}\" x=\"{x}\" y=\"{y}\" width=\"{width}\" height=\"{height}\"/>"
}

fn rectangle(area: Area, fill: Str, edge: Str, line: Int) -> Html {
  Area { x, y, width, height } = area
  """
    <rect x="{x}" y="{y}" width="{width}" height="{height}" rx="{area.side() / 14}" fill="{fill}" stroke="{edge}" stroke-width="{line}"/>
    """
}

// Centers the text in the area.
fn label(text: Str, area: Area, largest: Int, color: Str = "black") -> Html {
  fitted = lettering.fit(text, area.width, area.height, largest)
  step = lettering.line_height(fitted.font_size)
  x = area.x + area.width / 2
  var y = area.y + (area.height - step * fitted.lines.size) / 2 + fitted.font_size * 19 / 20
  var lines = List<Html>()
  for line in fitted.lines {
    lines.push(
      "<text x=\"{x}\" y=\"{y}\" font-size=\"{fitted.font_size}\" fill=\"{color}\">{line}</text>"
    )
    y += step
  }

  Html.join(lines)
}

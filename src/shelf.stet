// The output folder: the books, the word finder, and the plan that the next run has to keep to.
import io
import json
import ./book
import ./editions
import ./finder
import ./layout { Layout, Plan }
import ./pictures { Pictures }
import ./signs
import ./vocabulary { Stage }

pub const plan_name = "layout.json"
pub const finder_name = "word-finder.html"

pub fn book_name(stage: Stage) -> Text { "stage-{stage}.html" }

fn is_book_name(name: Str) -> Bool {
  digits = name.trim_prefix("stage-").trim_suffix(".html")
  digits.to_int() is some(number) and Stage.of(number) is some(stage) and name == book_name(stage)
}

// The folder has had books, but there's no telling where their words are.
pub table LostPlan | state: Str {
  missing          | "missing"
  damaged          | "damaged"
  older            | "older than the books"
}

fn plan_path(folder: Path) -> Path { "{folder}/{plan_name}" }

// Whether these are the contents of a file that has this layout's plan.
pub spec fn records(contents: [u8], layout: Layout) -> Bool {
  text = json.unmarked(contents)
  is_utf8(text) and json.means_as_saved(text, layout.plan)
}

// Returns the layout of the last run, or none if there hasn't been one.
pub fn load(folder: Path) -> Layout? {
  claim never uses files except [files.read]
  claim before io.read(path, _) { path == plan_path(folder) }

  // A layout that was saved reads back the same. It's never missed, or taken for a damaged one.
  claim every io.read(_, _) returned contents {
    every layout: Layout {
      if records(contents, layout) { succeeds and result == some(layout) }
    }
  }

  claim if succeeds {
    (result is none) == io.read failed io.Error { reason: :missing, .. }
  }

  claim io.read called

  saved = io.read(plan_path(folder)) catch io.Error { reason: :missing, .. } {
    if io.list_names(folder).any(name => is_book_name(name)) { fail LostPlan.missing }
    return none
  }

  decode(saved) else fail LostPlan.damaged
}

// Returns the editions that the folder's books were drawn from.
pub fn editions_of_books(folder: Path) -> List<Text> {
  claim never uses files except [files.read]

  var drawn = List<Text>(), head: [u8; book.head_size] = [0; book.head_size]
  for name in io.list_names(folder) {
    if not is_book_name(name) or io.stat("{folder}/{name}")?.kind != :file { continue }
    size = io.open("{folder}/{name}").read_at(0, edit head)
    if book.edition_in(head[..size]) is some(edition) { drawn.push(edition) }
  }

  drawn
}

// Refuses a layout that doesn't list the editions that the books were `drawn` from.
pub fn check_up_to_date(layout: Layout, drawn: [Text]) {
  if not editions.cover(layout.plan.editions, drawn) { fail LostPlan.older }
}

// Returns none if the file is damaged.
fn decode(contents: [u8]) -> Layout? {
  claim every layout: Layout {
    if records(contents, layout) { result == some(layout) }
  }

  plan = json.decode_saved<Plan>(contents) catch json.Error(_) { return none }
  Layout.of(plan)
}

fn encode(layout: Layout) -> Text {
  claim records(result, layout)

  json.pretty(json.encode(layout.plan)) + "\n"
}

pub fn save(folder: Path, layout: Layout, files: Pictures) {
  // However a run ends, no book has places that the next run doesn't know about.
  claim before save_books(_, printed, _) { save_plan(layout: printed) returned _ }
  claim before save_plan(to, saved) { to == folder and saved == layout }
  claim if succeeds {
    save_books(folder: folder, layout: layout, files: files) returned _
  }

  save_plan(folder, layout)
  save_books(folder, layout, files)
}

fn save_plan(folder: Path, layout: Layout) {
  claim if succeeds {
    any io.save(path, contents, _) returned _ {
      path == plan_path(folder) and records(contents, layout)
    }
  }

  io.save(plan_path(folder), encode(layout))
}

fn save_books(folder: Path, layout: Layout, files: Pictures) {
  // A book for a stage that has gone might disagree with the new ones.
  names = Set.of(layout.stages().map(stage => book_name(stage)))
  for name in io.list_names(folder) {
    if is_book_name(name) and not names.has(name) { io.remove("{folder}/{name}") }
  }

  page_signs = signs.for_pages(layout)
  for stage in layout.stages() {
    io.save("{folder}/{book_name(stage)}", book.render(layout, page_signs, files, stage).text())
  }

  io.save("{folder}/{finder_name}", finder.render(layout, page_signs).text())
}

expect is_book_name("stage-12.html")

expect not ["12", "stage-0.html", "stage-01.html", "stage-1 copy.html"].any(
  name => is_book_name(name)
)

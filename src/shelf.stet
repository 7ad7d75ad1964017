// The output folder: the books, the word finder, and the plan that the next run has to keep to.
import io
import json
import ./book
import ./finder
import ./layout { Layout, Plan }
import ./pictures { Pictures }
import ./signs
import ./vocabulary { Stage }

pub const plan_name = "layout.json"
pub const finder_name = "word-finder.html"

pub fn book_name(stage: Stage) -> Text { "stage-{stage}.html" }

fn is_book_name(name: Str) -> Bool {
  digits = name.trim_prefix("stage-").trim_suffix(".html")
  digits.to_int() is some(number) and Stage.of(number) is some(stage) and name == book_name(stage)
}

// The folder has had books, but there's no telling where their words are.
pub type LostPlan = missing | damaged

// Returns the layout of the last run, or none if there hasn't been one.
pub fn load(folder: Path) -> Layout? {
  saved = io.read("{folder}/{plan_name}") catch io.Error { reason: :missing, .. } {
    if io.list_names(folder).any(name => is_book_name(name)) { fail LostPlan.missing }
    return none
  }

  plan = json.decode_saved<Plan>(saved) catch json.Error(_) { fail LostPlan.damaged }
  Layout.of(plan) else fail LostPlan.damaged
}

pub fn save(folder: Path, layout: Layout, files: Pictures) {
  // However a run ends, no book has places that the next run doesn't know about.
  claim before save_books(_, printed, _) { save_plan(layout: printed) returned _ }

  save_plan(folder, layout)
  save_books(folder, layout, files)
}

fn save_plan(folder: Path, layout: Layout) {
  io.save("{folder}/{plan_name}", json.pretty(json.encode(layout.plan)) + "\n")
}

fn save_books(folder: Path, layout: Layout, files: Pictures) {
  // A book for a stage that has gone might disagree with the new ones.
  names = Set.of(layout.stages().map(stage => book_name(stage)))
  for name in io.list_names(folder) {
    if is_book_name(name) and not names.has(name) { io.remove("{folder}/{name}") }
  }

  page_signs = signs.for_pages(layout)
  for stage in layout.stages() {
    io.save("{folder}/{book_name(stage)}", book.render(layout, page_signs, files, stage).text())
  }

  io.save("{folder}/{finder_name}", finder.render(layout, page_signs).text())
}

expect is_book_name("stage-12.html")

expect not ["12", "stage-0.html", "stage-01.html", "stage-1 copy.html"].any(
  name => is_book_name(name)
)

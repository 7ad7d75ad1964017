// What the tests of whole runs share: sample files, ways to run the real main on a simulated
// machine and read its books back, and the wording of what it prints.
import server/scenarios { CommandResult, read_file, run_command, write_file }
import /src/binder { Binder }
import /src/main
import /src/reach
import /src/reading { Spot, read_book, read_finder }

pub const list = """
  word,topic,stage,frequency,urgent,picture
  stop,,1,5,yes
  want,,1,9
  tea,Food,1,4
  jam,Food,2,3
  ball,Play,3,2

  """

pub const grid = "1 2 3\n4 5 x\n"
pub const make = "words.csv reach.txt --turns 1 --out books"

// The rows that `try_on` takes go under these headings.
pub const headings = "word,topic,stage,frequency,urgent,picture,pin,was\n"

pub const one_row = "1 2 3 4"
pub const three_squares = "1 2 3"

pub const happy = "happy,Feelings,1,5,,😀"
pub const angry = "angry,Feelings,1,4,,😠"
pub const afraid = "afraid,Feelings,1,9,,😨"

// The home page is "stop, want, Food", and Food's is "stop, tea, jam" with the way home at R2C2.
pub const taught_rows: List<Text> = [
  "stop,,1,5,yes,,", "want,,1,9,,,", "tea,Food,1,4,,,", "jam,Food,1,3,,,",
]

pub const example_words: Str = embed "../../example/words.csv"
pub const example_reach: Str = embed "../../example/reach.txt"

pub fn with_tool(scene: fn()) {
  scenarios.run(
    main.main,
    autostart: false,
    files: [("words.csv", list), ("reach.txt", grid)],
    scene,
  )
}

// No test has a later stage than this.
const last_stage = 50

pub fn folder_contents() -> List<Text?> {
  names = List.filled_by(last_stage, index => "stage-{index + 1}.html")
  (names + ["layout.json", "word-finder.html"]).map(name => read_file("books/{name}"))
}

pub fn saved_plan() -> Text {
  read_file("books/layout.json") else panic("the plan was saved")
}

// Runs the command on these rows. If it's refused, it has to leave the folder as it was.
pub fn try_on(rows: [Text], options: Str, drawing: Str = one_row) -> CommandResult {
  write_file("words.csv", headings + rows.join("\n"))
  write_file("reach.txt", drawing)
  before = folder_contents()
  outcome = run_command("words.csv reach.txt --out books {options}")
  if outcome.exit_code != 0 { expect folder_contents() == before }
  outcome
}

// Makes the books of these rows, and returns what the run printed.
pub fn run_on(rows: [Text], options: Str, drawing: Str = one_row) -> Text {
  outcome = try_on(rows, options, drawing)
  expect (outcome.exit_code, outcome.stderr) == (0, "")
  outcome.stdout
}

// Returns why these rows are refused, on the usual grid.
pub fn pin_refusal(rows: [Text], options: Str = "--turns 1", drawing: Str = grid) -> Text {
  outcome = try_on(rows, options, drawing)
  expect (outcome.exit_code, outcome.stdout) == (1, "")
  outcome.stderr.trim_prefix("boards: words.csv: ").trim_end()
}

pub fn book_at(stage: Int, drawing: Str = grid) -> Map<Spot, Text> {
  read_book(read_file("books/stage-{stage}.html") else panic("no such book"), reach.parse(drawing))
}

pub fn read_binder(drawing: Str) -> Binder {
  var books = Map<Int, Map<Spot, Text>>()
  for stage in 1..=last_stage {
    if read_file("books/stage-{stage}.html") is not none { books[stage] = book_at(stage, drawing) }
  }

  finder = read_file("books/word-finder.html") else panic("there's a word finder")
  Binder { books, finder: read_finder(finder) }
}

// Returns the squares of a page that the usual grid has in reach, a row at a time.
pub fn page_at(stage: Int, page: Int, drawing: Str = grid) -> List<Text> {
  book = book_at(stage, drawing)
  [(1, 3), (2, 2)].map(((row, columns)) => {
    List.filled_by(columns, column => book.get((page, row, column + 1)) else "blank").join(", ")
  })
}

pub fn first_link() -> Text? { book_at(1, one_row).get((1, 1, 1)) }

// What a run prints, given the lines before the word finder's.
pub fn report(lines: [Str]) -> Text { "{lines.join("\n")}\nword-finder.html: where each word is\n" }

pub fn refused(message: Str) -> CommandResult {
  CommandResult { exit_code: 1, stderr: "boards: {message}\n" }
}

pub fn needs_drop(lost: [Text]) -> CommandResult {
  count = if lost.size == 1 { "1 taught word" } else { "{lost.size} taught words" }
  names = if lost.size <= 5 {
    lost.join(", ")
  } else {
    "{lost[..5].join(", ")}, and {lost.size - 5} more"
  }

  refused("this list takes {count} out of the books: {names}. If you mean that, add --drop")
}

pub fn wrong_was(renaming: Str) -> CommandResult {
  refused("renaming {renaming} would move a taught word. Check its was cell")
}

pub const picture_changed = "The picture on the link to page 2 has changed"

pub const give_stage =
  "To let the words move that haven't been taught, give the pupil's stage with --taught"

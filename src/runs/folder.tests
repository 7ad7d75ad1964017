// The output folder: runs that are cut short or overlap, and a layout.json that's lost, damaged,
// older than the books or from an older version.
import server/scenarios {
  check_all_or_nothing, check_concurrent, read_file, remove_file, run_command, write_file,
}
import ./tool {
  afraid, angry, book_at, folder_contents, happy, list, make, one_row, picture_changed, refused,
  run_on, saved_plan, three_squares, try_on, with_tool,
}

test "a stage that has gone loses its book, and other files are left alone" with scenarios {
  with_tool(() => {
    expect run_command(make).exit_code == 0
    write_file("books/stage-3 notes.html", "mine")
    write_file("words.csv", list.replace("ball,Play,3,2", ""))
    expect run_command("{make} --drop").stdout.contains("No longer in the books: ball (Play)\n")
    expect read_file("books/stage-3.html") is none
    expect read_file("books/stage-3 notes.html") == "mine"
  })
}

// No command only reads the folder, so this compares the files once the work has been finished.
test "a run that's cut short is finished by running it again" with scenarios {
  with_tool(() => {
    expect run_command(make).exit_code == 0
    write_file("words.csv", list.replace("ball,Play,3,2", "cake,Food,1,99"))
    check_all_or_nothing("{make} --drop", reads: ["--help"])
  })
}

test "two runs at once act as if one ran after the other" with scenarios {
  with_tool(() => {
    write_file("more.csv", list + "cake,Food,4,99\n")

    // If this goes second, it takes cake out of the books, or is refused.
    shorter = each(make, "{make} --drop")
    check_concurrent(shorter, "more.csv reach.txt --turns 1 --out books")
  })
}

test "books whose plan is lost are only replaced on request" with scenarios {
  with_tool(() => {
    expect run_command("{make} --taught 1")
      == refused("--taught needs the earlier books, but books has none")
    write_file("books/stage-1.html", "an old book")
    expect run_command(make) == refused(
      "layout.json in books is missing, so words could move. To start over, use --taught 0"
    )
    expect run_command("{make} --taught 0").exit_code == 0
    saved = read_file("books/layout.json") else panic("the plan was saved")
    write_file(
      "books/layout.json",
      each(saved[..40], saved.replace("\"square\": 1", "\"square\": 0")),
    )
    expect run_command(make) == refused(
      "layout.json in books is damaged, so words could move. To start over, use --taught 0"
    )
    expect run_command("{make} --taught 0").exit_code == 0
    expect read_file("books/layout.json") == saved
  })
}

test "a plan with a word twice, or a lender that isn't behind its link, is damaged" with scenarios {
  with_tool(() => {
    _ = run_on([happy, angry, "want,,1,9,,🤲"], "--turns 1")
    saved = read_file("books/layout.json") else panic("the plan was saved")
    damaged =
      each(saved.replace("angry", "Happy"), saved.replace("null,\n    0\n", "null,\n    2\n"))
    write_file("books/layout.json", damaged)
    before = folder_contents()
    expect run_command(make) == refused(
      "layout.json in books is damaged, so words could move. To start over, use --taught 0"
    )
    expect folder_contents() == before
  })
}

const older_plan =
  "layout.json in books is older than the books, so words could move. To start over, use --taught 0"

// An older version saved this, for a list with only "yes".
const plan_of_yes = `{"reach": {"columns": 4, "efforts": [1, 2, 3, 4]}, "max_turns": 1,`
  + `"home_square": 3, "pages": [{}], "entries": [{"word": {"text": "yes", "stage": 1,`
  + `"frequency": 9, "is_urgent": false}, "place": {"page": 0, "square": 0}}], "lenders": [null]}`

test "a layout.json that's older than the books is refused" with scenarios {
  with_tool(() => {
    rows: List<Text> = ["yes,,1,9", "no,,1,5", "go,,1,7"]
    _ = run_on(rows[..1], "--turns 1")
    older: Text = each(saved_plan(), plan_of_yes)
    _ = run_on(rows[..2], "--turns 1")
    write_file("books/layout.json", older)
    expect try_on(rows, "--turns 1 {each("", "--drop", "--taught 1")}") == refused(older_plan)
    _ = run_on(rows, "--turns 1 --taught 0")
    expect run_on(rows, "--turns 1").starts_with("Kept 3 words")
  })
}

test "a folder goes on from an older copy once its books are removed, and can't go back"
    with scenarios {
  with_tool(() => {
    rows: List<Text> = ["yes,,1,9", "no,,1,5", "up,,1,1"]
    copies = [1, 2, 3].map(count => {
      _ = run_on(rows[..count], "--turns 0")
      saved_plan()
    })

    write_file("books/layout.json", copies[0])
    remove_file("books/stage-1.html")
    expect run_on([rows[0], "go,,1,7"], "--turns 0").starts_with("Kept 1 word")
    write_file("books/layout.json", copies[each(0..3)])
    expect try_on(rows + ["go,,1,7"], "--turns 0") == refused(older_plan)
  })
}

test "a layout.json that's edited by hand is kept to, and the copy from before is then older"
    with scenarios {
  with_tool(() => {
    _ = run_on(["yes,,1,9"], "--turns 0")
    unedited = saved_plan()
    write_file(
      "books/layout.json",
      unedited.replace(`"square": 0`, `"square": 2`).replace("\n", "\r\n"),
    )
    _ = run_on(["yes,,1,9"], "--turns 0")
    expect book_at(1, one_row).keys() == [(1, 1, 3)]
    write_file("books/layout.json", unedited)
    expect try_on(["yes,,1,9"], "--turns 0") == refused(older_plan)
  })
}

test "an old book isn't taken for a newer one, even after starting over" with scenarios {
  with_tool(() => {
    _ = run_on(["yes,,1,9"], "--turns 0")
    old_book = read_file("books/stage-1.html") else panic("there's a book")
    _ = run_on(["yes,,1,9", "no,,1,5"], "--turns 0")
    _ = run_on(["yes,,1,9", "go,,1,7"], "--turns 0 {each("--drop", "--taught 0")}")
    write_file("books/stage-1.html", old_book)
    expect run_on(["yes,,1,9", "go,,1,7"], "--turns 0").starts_with("Kept 2 words")
  })
}

// A u8's bits pick the rows of a list, or the books that a run didn't get to. `put_back`'s picks an
// earlier layout.json.
type Event = run(u8) | start_over(u8) | cut_short(u8, u8) | put_back(u8) | remove_books
type Events = List<Event> where 4 <= it.size <= 12

fn is_picked(bits: u8, index: Int) -> Bool { (bits >> index) & 1 == 1 }

test "an older layout.json is always refused, and the last run's never is" (events: Events)
    with scenarios {
  with_tool(() => {
    // Each layout.json, from the oldest, and the one that each book was drawn from.
    var copies = List<Text>(), drawn_from = Map<Text, Size>(), last = 0, current = 0
    var has_every_book = true
    for event in [Event.run(0)] + events + [Event.run(7)] {
      (picked, flag, undone): (u8, Str, u8) = match event {
        :run(rows) => (rows, "--drop", 0)
        :start_over(rows) => (rows, "--taught 0", 0)
        :cut_short(rows, books) => (rows, if rows > 200 { "--taught 0" } else { "--drop" }, books)
        :put_back(which) => {
          current = Int(which) % copies.size
          write_file("books/layout.json", copies[current])
          continue
        }
        :remove_books => {
          for path in replace(edit drawn_from, Map()).keys() { remove_file(path) }
          has_every_book = false
          continue
        }
      }

      var rows: List<Text> = ["yes,,1,5"]
      for index, row in ["no,,1,4", "go,,1,9", "up,,2,7"] {
        if is_picked(picked, index) { rows.push(row) }
      }

      paths: List<Text> = ["books/stage-1.html", "books/stage-2.html"]
      before = paths.map(path => read_file(path))
      outcome = try_on(rows, "--turns 0 {flag}")
      if flag == "--taught 0" or current == last or drawn_from.all((_, from) => from == current) {
        expect outcome.exit_code == 0
      } else if has_every_book or drawn_from.any((_, from) => from > current) {
        expect outcome == refused(older_plan)
      }

      if outcome.exit_code != 0 { continue }
      copies.push_unique(saved_plan())
      last = copies.find(saved_plan()) else panic("it was just added")
      current = last
      for index, path in paths {
        if is_picked(undone, index) {
          if before[index] is some(book) { write_file(path, book) } else { remove_file(path) }
          has_every_book = false
        } else if read_file(path) is none {
          _ = drawn_from.swap_remove(path)
        } else {
          drawn_from[path] = last
        }
      }
    }
  })
}

// This was saved before plans had lenders or earliest stages.
const old_plan = `{"reach": {"columns": 4, "efforts": [1, 2, 3, 4]}, "max_turns": 1,`
  + `"home_square": 3, "pages": [{}, {"topic": "Feelings", "link": {"page": 0, "square": 0}}],`
  + `"entries": [{"word": {"text": "angry", "topic": "Feelings", "stage": 1, "frequency": 4,`
  + `"is_urgent": false, "picture": "😠"}, "place": {"page": 1, "square": 1}},`
  + `{"word": {"text": "happy", "topic": "Feelings", "stage": 1, "frequency": 5,`
  + `"is_urgent": false, "picture": "😀"}, "place": {"page": 1, "square": 0}}]}`

fn write_old_folder() {
  write_file("books/layout.json", old_plan)
  write_file(
    "books/stage-1.html",
    "<!doctype html>\n<meta charset=\"utf-8\">\n<title>Stage 1</title>",
  )
  remove_file("books/stage-2.html")
}

test "an old folder keeps its places and its link pictures" with scenarios {
  with_tool(() => {
    write_old_folder()
    for count in [2, 3] {
      printed = run_on([afraid, happy, "ANGRY,feelings,2,4,,😠"], "--turns 1 --taught 1")
      expect printed.starts_with("Kept {count} words in place from the last run\nstage-1.html")
      expect book_at(2, one_row).values()
        == ["Feelings 😠 page 2", "happy 😀", "ANGRY 😠", "afraid 😨", "page 1"]
    }

    write_old_folder()
    expect run_on([happy], "--turns 1 --drop").contains(picture_changed)
  })
}

// This was saved when a topic that had gone still kept its link, as Winter does here.
const plan_with_gone_topic = `{"reach": {"columns": 3, "efforts": [1, 2, 3]}, "max_turns": 1,`
  + `"home_square": 2, "pages": [{}, {"topic": "Winter", "link": {"page": 0, "square": 0}},`
  + `{"topic": "Food", "link": {"page": 0, "square": 1}}],`
  + `"entries": [{"word": {"text": "milk", "topic": "Food", "stage": 1, "frequency": 4,`
  + `"is_urgent": false}, "place": {"page": 2, "square": 0}}], "lenders": [null, null, null]}`

test "a topic that went in an older version's run frees its square too" with scenarios {
  with_tool(() => {
    write_file("books/layout.json", plan_with_gone_topic)
    _ = run_on(["milk,Food,1,4,,", "go,,1,1,,"], "--turns 1", three_squares)
    expect book_at(1, three_squares) == Map.of_pairs([
      ((1, 1, 1), "go"),
      ((1, 1, 2), "Food page 3"),
      ((3, 1, 1), "milk"),
      ((3, 1, 3), "page 1"),
    ])
  })
}

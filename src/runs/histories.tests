// Generated histories of one folder, against the model of what the pupil has learned.
import server/scenarios { CommandResult, write_file }
import /src/binder
import /src/pinning { Pin }
import /src/reach
import /src/reading { Spot, gif_named, link_to }
import /src/revisions { Changes, FirstWords, Pupil, Revision, Revisions, pictured_words, row_of }
import /src/samples { Choices, pins_of }
import /src/vocabulary { Word }
import ./tool { needs_drop, read_binder, refused, report, try_on, with_tool, wrong_was }

table SmallGrid | drawing: Str {
  square        | "2 1\n3 2"
  tall          | "x 2\n1 x\n3 x\n2 4"
}

// Runs the command on these words and pins, with a file for each picture that needs one.
fn make_books(
  words: [Word],
  small: SmallGrid,
  taught: Int?,
  flag: Str = "",
  pins: [Pin] = [],
) -> CommandResult {
  var cells = List<Text>.filled(words.size, ""), link_rows = List<Text>()
  for pin in pins {
    match pin.target {
      :word(index) => cells[index] = "R{pin.row}C{pin.column}"
      :link(topic) => link_rows.push(",{topic},,,,,R{pin.row}C{pin.column}")
    }
  }

  rows = List.filled_by(words.size, at => "{row_of(words[at])},{cells[at]},{words[at].was else ""}")
  for name in words.filter_map(word => word.picture).filter(name => name.ends_with(".gif")) {
    write_file("art/{name}", gif_named(name))
  }

  option = if taught is some(stage) { "--taught {stage}" } else { "" }
  try_on(rows + link_rows, "--turns 3 --pictures art {option} {flag}", small.drawing)
}

fn check_run(
  outcome: CommandResult,
  edit pupil: Pupil,
  words: [Word],
  taught: revisions.Taught?,
  small: SmallGrid,
  pin_count: Int = 0,
) {
  expect (outcome.exit_code, outcome.stderr) == (0, "")
  papers = read_binder(small.drawing)
  var changes = pupil.receive(papers.last_book(), words, taught)
  if pin_count > 0 {
    changes.push("Followed {pin_count.with_noun("pin", "pins")}")
  }

  expect outcome.stdout == report(changes + papers.check(words, pupil.spots(), 3))
}

// The advice is the next step that would free some words, and there's none if all are free.
fn expect_advice(outcome: CommandResult, keeps_any: Bool, taught: Int?) {
  expected: Str? = match (keeps_any, taught) {
    (false, _) => none
    (true, none) =>
      "let the words move that haven't been taught, give the pupil's stage with --taught\n"
    (true, some(_)) => "start over, use --taught 0\n"
  }

  expect outcome.stderr.cut_text(". To ").1 == expected
}

test "later runs keep all that the pupil has learned, and nothing else" (
  first: FirstWords,
  first_changes: Changes,
  later: Revisions,
  small: SmallGrid,
) with scenarios {
  with_tool(() => {
    var words = pictured_words(first), pupil = Pupil()
    for round, revision in [Revision { changes: first_changes, taught: 0, is_repeated: false }]
        + later {
      revision.apply(edit words, round)

      // The teacher gets past these refusals by clearing the was, or spelling the word another way.
      loop {
        if pupil.wrong_was(words, revision.taught) is some((row, renaming)) {
          expect make_books(words, small, revision.taught, "--drop") == wrong_was(renaming)
          words[row].was = none
          continue
        }

        row = pupil.moved_row(words, revision.taught) else break
        expect make_books(words, small, revision.taught) == refused(
          "\"{words[row].text}\" would move, since its topic or urgency has changed. To start over, use --taught 0"
        )
        words[row].text.add("r{round}")
      }

      // A run that would lose a learned word needs --drop, but any other refusal comes first.
      var outcome = make_books(words, small, revision.taught)
      lost = pupil.lost(words, revision.taught)
      flag = if lost.is_empty() { "" } else { "--drop" }
      if not lost.is_empty() {
        unasked = replace(edit outcome, make_books(words, small, revision.taught, flag))
        expect unasked == if outcome.exit_code == 0 { needs_drop(lost) } else { outcome }
      }

      if outcome.exit_code != 0 {
        expect outcome.exit_code == 1
        expect ["the words don't fit", "urgent word"].any(reason => outcome.stderr.contains(reason))
        expect_advice(outcome, pupil.keeps_any(words, revision.taught), revision.taught)
        if round == 0 { break }
        continue
      }

      check_run(outcome, edit pupil, words, revision.taught, small)

      // A command that has worked once can't be refused the second time.
      if revision.is_repeated {
        spots = pupil.spots()
        check_run(
          make_books(words, small, revision.taught, flag),
          edit pupil,
          words,
          revision.taught,
          small,
        )

        // This doesn't rest on the model's rule for which cells rename a word.
        for row, word in words {
          if revision.taught is not some(last) or word.stage <= last {
            expect pupil.spots()[row] == spots[row]
          }
        }
      }
    }
  })
}

// Returns the page that has just this topic's name on its link.
fn page_named(book: Map<Spot, Text>, topic: Str) -> Int {
  link = book.values().first_where(text => {
    text.words()
        .filter(part => not part.contains("*"))
        .first_items(2)
        .map(part => part.lower_ascii())
      == [topic.lower_ascii(), "page"]
  })

  reading.destination(link else panic("the topic has a link")) else panic("a link has a page")
}

// `Binder.check` sees that each earlier book has a thing where the last one does, or not at all.
fn expect_pinned(book: Map<Spot, Text>, pin: Pin, words: [Word]) {
  match pin.target {
    :link(topic) => expect link_to(book, page_named(book, topic)) == (1, pin.row, pin.column)
    :word(index) => {
      word = words[index]
      page = if word.topic is some(topic)
          and not word.is_urgent
          and book.any((spot, _) => spot.0 > 1) {
        page_named(book, topic)
      } else {
        1
      }

      expect book.get((page, pin.row, pin.column)) == binder.printed(word)
    }
  }
}

type Rounds = List<(Revision, Choices)> where 2 <= it.size <= 4

test "the books show what's pinned, and keep all that the pupil has learned" (
  first: FirstWords,
  rounds: Rounds,
  small: SmallGrid,
) with scenarios {
  with_tool(() => {
    var words = pictured_words(first), pupil = Pupil(), has_books = false
    for round, (revision, choices) in rounds {
      revision.apply(edit words, round)
      taught: revisions.Taught? = if has_books { revision.taught } else { 0 }

      // The teacher takes pins off until the run goes through.
      var pins = pins_of(choices.first_items(3), words, reach.parse(small.drawing))
      var outcome = make_books(words, small, taught, "--drop", pins)
      while outcome.exit_code != 0 {
        expect (outcome.exit_code, outcome.stdout) == (1, "")
        if pins.pop() is none { break }
        outcome = make_books(words, small, taught, "--drop", pins)
      }

      if outcome.exit_code != 0 { continue }
      check_run(outcome, edit pupil, words, taught, small, pins.size)
      book = read_binder(small.drawing).last_book()
      for pin in pins { expect_pinned(book, pin, words) }
      has_books = true
    }
  })
}

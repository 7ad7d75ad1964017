// The wording of refusals, and the advice that goes with them.
import cli
import ./kept { Conflict, Kept }
import ./options { Options }
import ./outgrown
import ./pinning { PinError }
import ./planner { Refusal }
import ./reach { Reach }
import ./shelf { LostPlan }
import ./vocabulary { Word, WordList }

// Something that the teacher has to change before there can be any books.
pub data Problem { message: Text }

const start_over = "To start over, use --taught 0"

pub fn in_file(file: cli.File, mistake: Str) -> Problem {
  Problem { message: "{file.text()}: {mistake}" }
}

// A mistake in the pin itself is found before anything is kept, and so gets no advice.
pub fn of_pin(mistake: PinError, options: Options, kept: Kept = Kept {}) -> Problem {
  with_advice(in_file(options.words, mistake.text()).message, options, kept)
}

pub fn of_lost_plan(lost: LostPlan, options: Options) -> Problem {
  Problem {
    message: "{shelf.plan_name} in {options.out.text()} is {lost.state}, so words could move. {start_over}",
  }
}

pub fn of_first_run_with_taught(options: Options) -> Problem {
  Problem { message: "--taught needs the earlier books, but {options.out.text()} has none" }
}

pub fn of_conflict(conflict: Conflict) -> Problem {
  advice = if conflict is :misplaced_was(_) { "Check its was cell" } else { start_over }
  Problem { message: "{conflict.text()}. {advice}" }
}

// When the words don't fit, this tries other limits to find what would help.
pub fn of_room(
  refusal: Refusal,
  list: WordList,
  grid: Reach,
  options: Options,
  kept: Kept,
) -> Problem {
  max_turns = options.turns
  is_first = kept.words.is_empty()
  problem: Text = match refusal {
    :too_many_urgent(count, squares) if is_first and not list.pins.is_empty() => "the pins leave {squares.with_noun("square", "squares")} free on every page, for {count.with_noun("urgent word", "urgent words")} with no pin"
    :too_many_urgent(count, squares) if is_first =>
      "there are {count} urgent words, and only {squares.with_noun("square", "squares")} in reach"
    :too_many_urgent(_, _) => "a new urgent word needs a square that's free on every page"
    :no_room => if planner.fewest_turns(list.words, grid, max_turns, kept, list.pins)
        is some(needed) {
      "the words don't fit with --turns {max_turns}. They need --turns {needed}, or more squares in reach"
    } else if outgrown.pin_to_blame(list.words, grid, max_turns, kept, list.pins) is some(mistake) {
      return of_pin(mistake, options, kept)
    } else {
      "the words don't fit with any number of turns. They need more squares in reach, or fewer urgent words"
    }
  }

  with_advice(problem, options, kept)
}

// The advice is the next step that would free some of the kept words.
fn with_advice(problem: Str, options: Options, kept: Kept) -> Problem {
  if kept.words.is_empty() { return Problem { message: problem } }
  advice = if options.taught is none {
    "To let the words move that haven't been taught, give the pupil's stage with --taught"
  } else {
    start_over
  }

  Problem { message: "{problem}. {advice}" }
}

const most_named = 5

pub fn of_loss(dropped: [Word]) -> Problem {
  count = dropped.size.with_noun("taught word", "taught words")
  var names = dropped.first_items(most_named).map(word => word.with_topic()).join(", ")
  if dropped.size > most_named {
    names.add(", and {(dropped.size - most_named).with_commas()} more")
  }

  Problem {
    message: "this list takes {count} out of the books: {names}. If you mean that, add --drop",
  }
}

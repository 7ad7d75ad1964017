// boards WORDS REACH --turns N --out FOLDER [--pictures FOLDER] [--taught STAGE] [--drop]
import cli
import io
import system
import ./editions
import ./inputs
import ./kept { Conflict, Kept }
import ./layout { Layout }
import ./matching
import ./options { Options }
import ./pinning { PinError }
import ./planner { Refusal }
import ./reach { Reach }
import ./refusals { Problem }
import ./report { Changes }
import ./rerun
import ./shelf { LostPlan }
import ./single_board
import ./vocabulary { WordList }

// So the claims of `run` cover all that's ever written.
claim never uses files except [files.read, run]

fn check_pins(options: Options, list: WordList, grid: Reach) {
  must_be_single_board = single_board.is_forced(list.words, grid, options.turns)
  pinning.check(list.pins, list.words, grid, must_be_single_board) catch PinError(e) {
    fail refusals.of_pin(e, options)
  }
}

// `drawn` are the editions of the folder's books. Starting over doesn't need a usable layout.
fn read_last_layout(options: Options, drawn: [Text]) -> Layout? {
  folder = options.out.path()
  if options.starts_over() {
    return shelf.load(folder) catch LostPlan(_) { none }
  }

  {
    last = try shelf.load(folder)
    shelf.check_up_to_date(last, drawn)
    some(last)
  } catch LostPlan(lost) {
    fail refusals.of_lost_plan(lost, options)
  }
}

fn choose_kept(options: Options, last: Layout?, list: WordList, grid: Reach) -> (Kept, Changes) {
  proved require vocabulary.are_distinct(list.words), vocabulary.have_distinct_old_keys(list.words)

  if options.starts_over() { return (Kept {}, Changes {}) }
  earlier = last else {
    if options.taught is none { return (Kept {}, Changes {}) }
    fail refusals.of_first_run_with_taught(options)
  }

  {
    matched = matching.find(earlier, options.last_taught_stage(), list.words)
    changes = Changes(matched)
    (kept.keep(earlier, matched, list.words, grid, options.turns, list.pins), changes)
  } catch Conflict(conflict) {
    fail refusals.of_conflict(conflict)
  }
}

// What --taught means to the claims below. They don't use the methods of Options, so that a slip
// there breaks them.
spec fn taught_stage(options: Options) -> Int { options.taught else Int.max_value() }

// Whether the run has loaded this layout, and isn't starting over.
spec fn goes_on_from(earlier: Layout, options: Options) -> Bool {
  options.taught != 0 and any shelf.load(_) returned found { found == some(earlier) }
}

fn run(options: Options) {
  // Once the plan is saved, no later run can tell what this one changed.
  claim before shelf.save(_, saved, _) { report.print_changes(layout: saved) returned _ }

  // A run that succeeds has saved one layout, in the teacher's folder, and in no other way.
  claim never uses files except [files.read, io.make_folders, io.lock, shelf.save]
  claim shelf.save.calls.size <= 1
  claim before shelf.save(to, _, _) { to == options.out.path() }
  claim if succeeds { shelf.save returned _ }

  // It has the teacher's words, and was checked against the teacher's limits.
  claim before shelf.save(_, saved, _) {
    saved.plan.max_turns == options.turns
      and inputs.read_reach(options.reach) returned saved.plan.reach
      and any inputs.read_words(file) returned listed {
        file == options.words
          and saved.plan.entries.size == listed.words.size
          and every index in 0..listed.words.size {
            saved.plan.entries[index].word == listed.words[index]
          }
      }
  }

  // It follows every pin in that list.
  claim before shelf.save(_, saved, _) {
    any inputs.read_words(file) returned listed {
      file == options.words and every pin in listed.pins { pinning.follows(saved.plan, pin) }
    }
  }

  // Unless the teacher starts over, it has looked for the last run's layout in that folder.
  claim before shelf.save(to, _, _) { options.taught == 0 or shelf.load(to) returned _ }

  // It keeps to that layout.
  claim before shelf.save(_, saved, _) {
    every earlier: Layout {
      every inputs.read_words(_) returned listed {
        if goes_on_from(earlier, options) {
          rerun.keeps_to(earlier, saved, taught_stage(options), not listed.pins.is_empty())
        }
      }
    }
  }

  // A `was` on one row alone can't move a taught spelling.
  claim before shelf.save(_, saved, _) {
    every earlier: Layout {
      if goes_on_from(earlier, options) {
        rerun.spellings_stay_put(earlier, saved, taught_stage(options))
      }
    }
  }

  // No taught word goes out of the books unless the teacher says so.
  claim before shelf.save(_, saved, _) {
    every earlier: Layout {
      if goes_on_from(earlier, options) and not options.drop {
        rerun.has_taught_words(earlier, saved, taught_stage(options))
      }
    }
  }

  // That layout lists the edition of every book there. So does the new one, even in starting over.
  claim before shelf.save(to, saved, _) {
    any shelf.editions_of_books(from) returned drawn {
      from == to and every edition in drawn {
        saved.plan.editions.has(edition) and every earlier: Layout {
          if goes_on_from(earlier, options) { earlier.plan.editions.has(edition) }
        }
      }
    }
  }

  list = inputs.read_words(options.words)
  report.print_ignored(list.ignored)
  words = list.words
  grid = inputs.read_reach(options.reach)
  check_pins(options, list, grid)
  files = inputs.read_pictures(words, options.pictures)

  folder = options.out.path()
  io.make_folders(folder)
  _lock = io.lock("{folder}/")
  drawn = shelf.editions_of_books(folder)
  last = read_last_layout(options, drawn)
  (kept, changes) = choose_kept(options, last, list, grid)
  var layout = planner.lay_out(words, grid, options.turns, kept, list.pins) catch e {
    fail match e {
      Refusal(refusal) => refusals.of_room(refusal, list, grid, options, kept)
      PinError(mistake) => refusals.of_pin(mistake, options, kept)
    }
  }

  layout.set_editions(editions.following(layout.plan, last?.plan.editions else [], drawn))
  proof rerun.kept_words_stay(
    layout,
    kept,
    options.last_taught_stage(),
    words,
    not list.pins.is_empty(),
  )

  if not options.drop and not changes.dropped.is_empty() { fail refusals.of_loss(changes.dropped) }

  report.print_changes(layout, kept, changes)
  shelf.save(folder, layout, files)
  report.print_summary(layout, list.pins.size)
}

fn main() -> u8 {
  options = cli.read<Options>("boards") catch e { return cli.report(e) }
  run(options) catch e {
    return match e {
      Problem(problem) => io.report(1, "boards: {system.unquoted_line(problem.message)}")
      io.Error(failure) => io.report(2, "boards: {failure}")
    }
  }

  0
}

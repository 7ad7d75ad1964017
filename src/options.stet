// The command line.
import cli

// Makes a printable communication book for each teaching stage, in which no word ever moves.
pub data Options {
  // a CSV file with the columns word, topic, stage, frequency, urgent, picture, pin and was
  words: cli.File,
  // the grid, a row to a line: 1 (easiest) to 9 for each square, or x if out of reach
  reach: cli.File,
  turns: u8,            // the most page turns from the home page to any word
  out: cli.File,        // where to write the books
  pictures: cli.File?,  // the folder of the picture files that WORDS names
  // the last stage that the pupil has used. Later words may move from where the last run put them
  taught: Taught?,
  drop: Bool,  // let taught words that WORDS no longer has go out of the books
}

pub type Taught = Int where it >= 0

pub Options is cli.Cli {
  words as "WORDS",
  reach as "REACH",
  turns as "--turns N",
  out as "--out FOLDER",
  pictures as "--pictures FOLDER",
  taught as "--taught STAGE"
}

// Whether to lay everything out afresh, whatever the folder has.
pub fn Options.starts_over(self) -> Bool { @taught == 0 }

// Without --taught, any of the earlier books may be in use.
pub fn Options.last_taught_stage(self) -> Int { @taught else Int.max_value() }

// Reads the teacher's files.
import cli
import io
import ./pictures { Pictures }
import ./reach { Reach, ReachError }
import ./refusals { Problem }
import ./vocabulary { ListError, Word, WordList }

pub fn read_words(file: cli.File) -> WordList {
  vocabulary.parse(read_text(file)) catch ListError(e) { fail refusals.in_file(file, e.text()) }
}

pub fn read_reach(file: cli.File) -> Reach {
  reach.parse(read_text(file)) catch ReachError(e) { fail refusals.in_file(file, e.text()) }
}

pub fn read_pictures(words: [Word], folder: cli.File?) -> Pictures {
  var files: Pictures = Map()
  for word in words {
    name = word.picture else continue
    if not pictures.is_file_name(name) or files.has(name) { continue }
    about = "the picture for \"{word.text}\", {name},"
    named = folder
      else fail Problem { message: "{about} is a file. Name its folder with --pictures" }
    path = named.path().inside(name)
      else fail Problem { message: "{about} has to be inside {named.text()}" }
    files[name] = pictures.data_url(io.read(path))
      else fail Problem { message: "{about} isn't a PNG, JPEG, GIF or WebP file" }
  }

  files
}

fn read_text(file: cli.File) -> Text {
  io.read_text(file.path()) catch io.Error { reason: :not_utf8, .. } {
    fail Problem {
      message: "{file.text()} isn't UTF-8 text. In a spreadsheet, save it as CSV UTF-8",
    }
  }
}

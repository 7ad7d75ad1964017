// A word's picture is either the name of a file, or a symbol such as an emoji that's printed large.
import codec

// Picture files by name, as data URLs, so that a book is whole in one file.
pub type Pictures = Map<Text, Url>

// Any extension counts, so that a file which can't be used is refused and not printed as a symbol.
pub fn is_file_name(picture: Str) -> Bool {
  (_, some(extension)) = picture.cut_last('.') else return false
  extension.size >= 3 and extension.bytes.all(byte => byte.is_letter())
}

// Returns none unless the file starts as a PNG, JPEG, GIF or WebP picture does.
pub fn data_url(contents: [u8]) -> Url? {
  Url.picture("data:image/{try format_of(contents)};base64,{codec.base64(contents)}")
}

fn format_of(contents: [u8]) -> Str? {
  match contents {
    [0x89, 'P', 'N', 'G', ..] => "png"
    [0xff, 0xd8, 0xff, ..] => "jpeg"
    ['G', 'I', 'F', '8', ..] => "gif"
    ['R', 'I', 'F', 'F', _, _, _, _, 'W', 'E', 'B', 'P', ..] => "webp"
    else => none
  }
}

expect ["apple.png", "family/Mum.JPEG", "cup.svg"].all(name => is_file_name(name))
expect not ["🍎", "?", "...", "1.500", "a.m"].any(name => is_file_name(name))
expect format_of([0x89, 'P', 'N', 'G', 13]) == "png" and format_of([0xff, 0xd8, 0xff]) == "jpeg"
expect format_of("GIF89a") == "gif" and format_of("RIFF0000WEBPVP8") == "webp"
expect ["", "<svg/>", "RIFF0000WAVE"].all(contents => data_url(contents) is none)

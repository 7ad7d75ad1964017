// Fits a label in a box. The printer's font isn't known, so widths are generous estimates.
import unicode

pub data Lettering { lines: List<Text>, font_size: Int }

pub fn line_height(font_size: Int) -> Int { font_size * 6 / 5 }

// Breaks the label at its spaces, in the largest size up to `largest` that fits, or else in size 1.
pub fn fit(label: Str, width: Int, height: Int, largest: Int) -> Lettering {
  var font_size = max(largest, 1)
  loop {
    lines = wrap(label, width * 100 / font_size)
    fits = lines.size * line_height(font_size) <= height
      and lines.all(line => width_of(line) * font_size <= width * 100)
    if fits or font_size == 1 { return Lettering { lines, font_size } }
    font_size -= font_size.ceil_div(25)
  }
}

fn wrap(label: Str, width: Int) -> List<Text> {
  var lines = List<Text>()
  for word in unicode.words(label) {
    if lines.last() is some(line) and width_of("{line} {word}") <= width {
      lines[lines.size - 1].add(" {word}")
    } else {
      lines.push(word)
    }
  }

  lines
}

// In hundredths of the font size.
fn width_of(text: Str) -> Int {
  unicode.graphemes(text)
    .map(letter => {
      if letter.size > 1 and unicode.display_width(letter) > 1 { 125 } else { narrow_width(letter) }
    })
    .sum()
}

table narrow_width(letter: Str) -> Int {
  "i" or "j" or "l" or "I" or "'" or "." or "," or " " => 32
  "f" or "r" or "t"        => 42
  "m" or "w" or "M" or "W" => 98
  else                     => if letter.chars.any(c => unicode.is_upper(c)) { 78 } else { 64 }
}

expect fit("go", 400, 100, 60) == Lettering { lines: ["go"], font_size: 60 }
expect fit("I need a break", 300, 200, 60).lines == ["I need a", "break"]
expect fit("grandmother", 300, 100, 60).font_size < 45

test "no part of a label is lost" (label: Text, width: u8, height: u8) {
  lettering = fit(label, width, height, 60)
  expect lettering.lines.join(" ") == unicode.words(label).join(" ")
}

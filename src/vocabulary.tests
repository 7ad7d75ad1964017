import ./samples { Topic }

const header = "word,topic,stage,frequency,urgent\n"

test "reads each column" {
  expect parse(
    "word,topic,stage,frequency,urgent,picture\nstop,,1,9,yes,✋\ntea,Drinks,2,3,no,\n"
  ).words
    == [
      Word { text: "stop", frequency: 9, is_urgent: true, picture: "✋" },
      Word { text: "tea", topic: "Drinks", stage: 2, frequency: 3 },
    ]
}

test "reads what spreadsheets and people write" {
  ice_cream = Word { text: "ice cream", topic: "Food", stage: 2, frequency: 7 }
  expect parse(
    each(
      "\u{feff}Topic;Word;Notes;Stage;Frequency;Urgent\r\n;;;;;\r\nFood;ice cream;loves it;2;7;FALSE\r\n",
      "word, topic, stage, frequency, urgent\n ice   cream , \"Food\", 2, 7\n",
      "word\ttopic\tstage\tfrequency\turgent\n\"ice\ncream\"\tFood\t2\t7\t\t\n",
    )
  ).words == [ice_cream]
}

test "a word may be in two topics, but not twice on a page" {
  expect parse(header + "orange,Food,1,1\norange,Colors,1,1").words.size == 2
  expect parse(
    header + each(
      "tea,Food,1,1\nTea,food,2,2",
      "Tea,,1,1,yes\nTea,Food,1,1",
      "tea,Food,1,1\nTea,,1,1,yes",
    )
  ) fails ListError { line: 3, mistake: :repeated_word("Tea", 2) }
}

test "a mistake in a row is refused with its line" {
  expect parse(header + "\n,Food,1,1") fails ListError { line: 3, mistake: :blank_word }
  expect parse(header + "a,,{each("0", "", "one")},1") fails ListError {
    line: 2,
    mistake: :bad_stage(_),
  }

  expect parse(header + "a,,1,{each("0", "1.5", "1000000001")}") fails ListError {
    line: 2,
    mistake: :bad_frequency(_),
  }
}

test "a list that can't be understood is refused" {
  expect parse(header + "a,,1,1,very") fails ListError { line: 2, mistake: :bad_urgent("very") }
  expect parse(header + "a,,1,1,no,b") fails ListError { line: 2, mistake: :extra_cells }
  expect parse(header + "\"a,,1,1") fails ListError { line: 2, mistake: :not_csv(_) }
  expect parse(each("", header)) fails ListError { line: 1, mistake: :no_words }
  expect parse("word,topic,stage,frequency,urgnet\nstop,,1,1,yes") fails ListError {
    line: 1,
    mistake: :missing_column("urgent"),
  }

  expect parse("word,topic,stage,frequency,urgent,Stage\na,,1,1") fails ListError {
    line: 1,
    mistake: :repeated_column("stage"),
  }
}

test "a damaged list is read or refused, and never crashes" (position: u8, damage: Text) {
  rows = "stop,,1,9,yes\n\"tea\",Drinks,2,3,no\n"
  at = Int(position) % rows.size
  list = parse(header + rows[..at] + damage + rows[at..]) catch ListError(_) { return }
  expect list.words.all(word => not word.text.is_blank())
}

table Spelling | cell: Str {
  tea          | "tea"
  shouted_tea  | " TEA"
  jam          | "jam"
}

type Rows = List<(Spelling, Topic, Bool)> where 1 <= it.size <= 4

test "a list is refused just when a page could get a word twice" (rows: Rows) {
  var text = copy header, has_repeat = false
  for at, (spelling, topic, is_urgent) in rows {
    text.add("{spelling.cell},{topic.title else ""},1,1,{is_urgent}\n")
    for (other, other_topic, is_other_urgent) in rows[..at] {
      is_same_topic = topic.title?.lower_ascii() == other_topic.title?.lower_ascii()
      if (spelling == :jam) == (other == :jam) and (is_urgent or is_other_urgent or is_same_topic) {
        has_repeat = true
      }
    }
  }

  if has_repeat {
    expect parse(text) fails ListError { mistake: :repeated_word(_, _), .. }
  } else {
    expect parse(text).words.size == rows.size
  }
}

table NamePart   | text: Str {
  letter         | "é"
  capital        | "A"
  space          | " "
  tab            | "\t"
  no_break_space | "\u{a0}"
  narrow_space   | "\u{202f}"
  wide_space     | "\u{3000}"
  comma          | ","
  quote          | "\""
  dot            | "."
}

test "a picture file's name is read just as it's written" (parts: List<NamePart>) {
  name = "a{parts.map(part => part.text).join("")}.png"
  list = "word,topic,stage,frequency,urgent,picture\ncup,,1,1,,\" {name.replace("\"", "\"\"")} \""
  expect parse(list).words[0].picture == name
}

const pin_header = "word,topic,stage,frequency,urgent,picture,Pin,notes\n"

test "reads the pins of words and links, and a link isn't a word" {
  list = parse(
    pin_header + "yes,,1,1,,,r12C3\n,Food,,,,, R1c2 ,as at home\nno,,1,1\ntea,Food,1,1,,,R2C1"
  )
  expect list.words.map(word => word.text) == ["yes", "no", "tea"]
  expect list.pins == [
    Pin { line: 2, target: :word(0), row: 12, column: 3 },
    Pin { line: 3, target: :link("Food"), row: 1, column: 2 },
    Pin { line: 5, target: :word(2), row: 2, column: 1 },
  ]
}

test "a pin that's badly written is refused with its word or topic" {
  cell = each(
    "2 3",
    "R2",
    "RC",
    "R2C",
    "C3R2",
    "R2 C3",
    "R+2C3",
    "R2C-3",
    "R2C3C4",
    "R1C{"9".repeat(19)}",
  )
  expect parse(pin_header + "tea,Food,1,1,,,{cell}") fails ListError {
    line: 2,
    mistake: :bad_pin("tea", cell),
  }

  expect parse(pin_header + ",Food,,,,,{cell}") fails ListError {
    line: 2,
    mistake: :bad_pin("Food", cell),
  }
}

test "a row with no word is only a link's if it has just a topic and a pin" {
  expect parse(pin_header + each(",,,,,,R1C1", ",Food")) fails ListError {
    line: 2,
    mistake: :blank_word,
  }

  expect parse(pin_header + ",Food,{each("1,,,", ",1,,", ",,no,", ",,,*")},R1C1") fails ListError {
    line: 2,
    mistake: :crowded_link("Food"),
  }

  expect parse(pin_header + ",Food,,,,,R1C1,,more") fails ListError {
    line: 2,
    mistake: :extra_cells,
  }

  expect parse("pin,{pin_header},a,,1,1") fails ListError {
    line: 1,
    mistake: :repeated_column("pin"),
  }
}

const was_header = "word,topic,stage,frequency,urgent,pin,Was\n"

test "reads a word's old spelling as it does the new one" {
  words = parse(was_header + "lolly,Food,1,1,,, Ice   cream \ntea,Food,1,1,,,\njam,Food,1,1").words
  expect words.map(word => word.was) == ["Ice cream", none, none]
  expect parse("was,{was_header},a,,1,1") fails ListError {
    line: 1,
    mistake: :repeated_column("was"),
  }
}

test "two rows can't look for the same old word" {
  rows = each(
    "Daddy,People,1,1,,,Dad\nPapa,PEOPLE,1,1,,,DAD",
    "Daddy,,1,1,,,Dad\nPapa,,1,1,,,DAD",
    "Daddy,People,1,1,yes,,Dad\nPapa,Family,1,1,yes,,DAD",
  )
  expect parse(was_header + rows) fails ListError {
    line: 3,
    mistake: :shared_was("Papa", "DAD", "Daddy", 2),
  }
}

test "an old spelling is another word in another topic, or among the urgent words" {
  other = each("Papa,Family,1,1,,,Dad", "Papa,,1,1,,,Dad", "Papa,People,1,1,yes,,Dad")
  expect parse(was_header + "Daddy,People,1,1,,,Dad\n{other}").words.size == 2
}

test "a link has no old spelling" {
  expect parse(was_header + ",Meals,,,,R1C1,Food") fails ListError {
    line: 2,
    mistake: :crowded_link("Meals"),
  }

  expect parse(was_header + ",Meals,,,,,Food") fails ListError { line: 2, mistake: :blank_word }
}

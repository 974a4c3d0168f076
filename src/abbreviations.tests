fn shortened(file: Str, text: Str) -> Text { parse(file).shorten(layout.phrase(text)).text }

test "only whole words are replaced, in any case" {
  expect shortened("room = Rm", "Room 12") == "Rm 12"
  expect shortened("Ana = A", "ANA Anabel") == "A Anabel"
  expect shortened("ZOË = Z", "Zoë") == "Z"
}

test "the longest match wins, and a short form isn't shortened again" {
  file = "min = m\nmin left = ml\nml = x"
  expect shortened(file, "5 min left") == "5 ml"
  expect shortened(file, "60 min") == "60 m"
}

test "punctuation after a word is kept" {
  expect shortened("Ana Silva = AS\nmin = m", "Ana Silva: 5 min,") == "AS: 5 m,"
  expect shortened("Check file = CF", "Check file.") == "CF."
}

test "comments, blank lines and a byte-order mark are skipped" {
  expect shortened("\u{feff}# ours\r\n\r\n  Mrs   Lee=ML \r\n", "Mrs Lee") == "ML"
}

test "a room number stays whole after it's shortened" {
  expect parse("Room = R").shorten(Phrase { text: "Room 12", kind: :room_number })
    == Phrase { text: "R 12", kind: :room_number }
}

test "a mistake is refused with its line number" {
  expect parse("a = b\n{each("Room", "Room =", "= R")}") fails BadLine {
    number: 2,
    mistake: :malformed,
  }

  expect parse(each("10:30 = half ten", "Room 12 = R1")) fails BadLine {
    number: 1,
    mistake: :has_number,
  }

  expect parse("Room = R\n\nroom = Rm") fails BadLine { number: 3, mistake: :repeated }
}

test "no abbreviation changes a time" (pairs: List<(Text, Text)>) {
  var table = Abbreviations.new()
  for (long, short) in pairs {
    table.add(plain.tidy("{long}={short}")) catch _ {}
  }

  expect table.shorten(layout.phrase("was 10:30")).text.ends_with(" 10:30")
}

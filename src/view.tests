fn drawn(line: Str, columns: Size) -> tui.Frame {
  var frame = tui.Frame.new((columns, 4))
  draw(edit frame, line)
  frame
}

test "the line is on the first row, under the cursor" {
  frame = drawn("Room 2 ends 10:30", 80)
  expect frame.text().trim_end() == "Room 2 ends 10:30" and frame.cursor == (0, 0)
}

test "a terminal that's too narrow doesn't cut a time" {
  expect drawn("Room 2 ends 10:30", 15).text().trim_end() == "Room 2 ends\n10:30"
}

test "a terminal that's too narrow doesn't cut a room number where a paragraph could be broken" {
  expect drawn("Done Room 12号室", 12).text().trim_end() == "Done Room\n12号室"
}

test "a word that's wider than the terminal isn't lost" {
  expect drawn("Room Annex2C1204", 8).text().trim_end() == "Room\nAnnex2C1\n204"
}

table Word | text: Str {
  plain    | "Room"
  time     | "10:30"
  lettered | "12-B"
  floor    | "B-12"
  slashed  | "12/B"
  chinese  | "12号室"
  aside    | "(by-11:30)"
}

type Words = List<Word> where it.size <= 8
type Columns = Size where 10 <= it <= 40

test "a line that's too wide continues between its words" (words: Words, columns: Columns) {
  line = words.map(word => word.text).join(" ")
  var frame = tui.Frame.new((columns, 8))
  draw(edit frame, line)
  expect frame.text().words().list().join(" ") == line
}

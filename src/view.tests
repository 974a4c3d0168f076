fn drawn(line: Str, columns: Size) -> tui.Frame {
  var frame = tui.Frame.new((columns, 4))
  draw(edit frame, line)
  frame
}

test "the line is on the first row, under the cursor" {
  frame = drawn("Room 2 ends 10:30", 80)
  expect frame.text().trim_end() == "Room 2 ends 10:30" and frame.cursor == (0, 0)
}

test "a terminal that's too narrow doesn't cut a time" {
  expect drawn("Room 2 ends 10:30", 15).text().trim_end() == "Room 2 ends\n10:30"
}

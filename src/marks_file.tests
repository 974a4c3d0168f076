import system { FakeDisk }
import ./samples { at, example_day, file_of, header }

with Fs, Disk, FileInfo, FileControl = FakeDisk.new()

fn january(day: Int) -> Date { Date.of(2027, 1, day) else panic("there's no such day") }

fn sample() -> MarksFile {
  var made = Marks.new()
  row = file_of(`1,10:00,60,2,Ana,"Zoë ""Z"" Lee",`).appointments[0]
  for action in [marks.Action.arrive, :start, :finish] { made.record(action, row, at("10:07")) }
  MarksFile { date: january(7), marks: made }
}

test "marks are read back on their own date, and ignored on any other" {
  sample().save("marks")
  other = january(each(6, 8))
  expect open("marks", other) == MarksFile { date: other, marks: Marks.new() }
  expect open("marks", january(7)) == sample()
}

test "a missing file is created, and an empty one has no marks" {
  if each(true, false) { io.save("marks", "") }
  for _ in 0..2 {
    expect open("marks", january(7)).marks == Marks.new() and io.exists("marks")
  }
}

test "a file that holds anything but marks is refused, and left as it is" {
  whole = json.encode(sample())
  for contents in ["{header}{example_day}", "\{}", whole.trim_suffix("}"), "{whole}\nhello"] {
    io.save("marks", contents)
    expect open("marks", january(8)) fails NotMarks {}
    expect io.read_text("marks") == contents
  }
}

test "a folder, or a file that can't be created, is refused as the marks file" {
  io.make_folders("folder")
  expect open("folder", january(7)) fails NotMarks {}
  expect open("nowhere/marks", january(7)) fails io.Error { reason: :missing, .. }
}

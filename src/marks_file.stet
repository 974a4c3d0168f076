// The board's own file, which holds one date's marks as JSON.
import io
import json { Json }
import time { Date }
import ./marks { Marks }

pub data MarksFile { date: Date, marks: Marks }

pub MarksFile is Json { is_saved = true }

pub data NotMarks {}

// Returns today's marks, and creates the file if it's missing. One that's there isn't touched.
pub fn open(path: Path, today: Date) -> MarksFile {
  unmarked = MarksFile { date: today, marks: Marks.new() }
  found = io.stat(path) else {
    unmarked.save(path)
    return unmarked
  }

  // Reading a pipe or a device might never end.
  if found.kind is not :file { fail NotMarks {} }
  contents = io.read(path)
  if contents.is_empty() { return unmarked }
  saved = json.decode_saved<MarksFile>(contents) catch _ { fail NotMarks {} }
  if saved.date == today { saved } else { unmarked }
}

// A kill leaves the old file or the new one, and never a part.
pub fn MarksFile.save(self, path: Path) { io.save(path, json.encode(self)) }

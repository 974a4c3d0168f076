// All that --marks turns on: opening the marks file, saving to it, and ending the marks with their
// date. Without that option, there's no keeper.
import io
import time { Date }
import zone { Zone }
import ./board { Board }
import ./marks_file { MarksFile, NotMarks }
import ./saver { Saving }
import ./wording

// How long quitting waits for the disk.
const time_to_save = 3s

// The view copies this at each event, and can share what's frozen.
pub type Keeper {
  path: Path,
  // Marks go by the computer's calendar, even in practice.
  calendar: Frozen<Zone>,
  // The date that the board's marks belong to.
  date: Date,
  // What the file held for that date at the start.
  pub readonly found: Frozen<MarksFile>,
}

pub fn open(path: Path, appointments: Path, take calendar: Zone) -> Keeper {
  date = today(calendar)

  // An appointment file that's empty would pass for a new marks file.
  if io.is_same_file(path, appointments) { fail NotMarks {} }
  found = marks_file.open(path, date)
  Keeper { path, calendar: Frozen.of(calendar), date, found: Frozen.of(found) }
}

fn today(calendar: Zone) -> Date { calendar.to_local(Clock.now()).date }

pub fn Keeper.follow_date(edit self, edit board: Board) {
  date = today(@calendar.value)
  if date != @date {
    board.forget_marks()
    @date = date
  }
}

// Leaves the board's marks for `keep_saving`, which saves them if they've changed.
pub fn Keeper.offer(self, board: Board) {
  Saving.offer(MarksFile { date: @date, marks: board.newsroom.marks })
}

// Runs until it's canceled.
pub fn Keeper.keep_saving(self) { saver.keep_saving(@path) }

pub fn Keeper.save_last(self, board: Board) {
  @offer(board)
  if not saver.save_waiting(@path, time_to_save) { Console.print(wording.not_saved) }
}

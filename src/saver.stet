// Saves the marks from a task of its own, so that a disk that hangs holds up neither the timers nor
// the keys.
import cores
import tasks
import ./marks_file { MarksFile }

const try_interval = 100ms
const shortest_patience = 2s

// The board's latest marks, and how saving them is going.
pub shared port Saving = Outbox { offer, waiting, note_saved, note_failure, is_stuck }

pub data Outbox { latest: MarksFile?, is_saved: Bool = true, has_failed: Bool = false }

pub fn Outbox.offer(edit self, current: MarksFile) {
  if @latest != current { (@latest, @is_saved) = (current, false) }
}

pub fn Outbox.is_stuck(self) -> Bool { @has_failed }

fn Outbox.waiting(self) -> MarksFile? {
  if @is_saved { none } else { @latest }
}

// Another mark may have been made during the save.
fn Outbox.note_saved(edit self, saved: MarksFile) {
  @is_saved = @latest == saved
  @has_failed = false
}

fn Outbox.note_failure(edit self) { @has_failed = true }

// Runs until it's canceled.
pub fn keep_saving(path: Path) {
  var patience = shortest_patience
  while tasks.sleep(try_interval) is :woke {
    began = Clock.monotonic()
    is_saved = save_waiting(path, patience)

    // As in the watcher, a slow disk gets more time, and a dead one is asked less and less often.
    patience = max(shortest_patience, if is_saved { 0s } else { (Clock.monotonic() - began) * 2 })
  }
}

// Returns false if what was waiting may not have been saved.
pub fn save_waiting(path: Path, patience: Duration) -> Bool {
  waiting = Saving.waiting() else return true
  tasks.limit_waits(patience, () => cores.without_blocking(() => waiting.save(path))) catch _ {
    Saving.note_failure()
    return false
  }

  Saving.note_saved(waiting)
  true
}

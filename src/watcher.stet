// Looks at the appointment file from a task of its own, so that a disk that hangs holds up neither
// the timers nor the keys.
import cores
import io
import tasks
import ./day_file { Reading }
import ./follower { Follower, Look }

const look_interval = 250ms
const shortest_patience = 2s

// The file's latest change, until the board collects it.
pub shared port Changes = Tray { leave, collect }

pub data Tray { reading: Reading? = none }

fn Tray.leave(edit self, take reading: Reading) { @reading = reading }

pub fn Tray.collect(edit self) -> Reading? { @reading.take() }

// Runs until it's canceled. `first` is what the file held at the start.
pub fn watch(path: Path, first: [u8]) {
  var follower = Follower.new(:contents(first)), patience = shortest_patience
  while tasks.sleep(look_interval) is :woke {
    began = Clock.monotonic()
    if follower.observe(look_at(path, patience)) is some(reading) { Changes.leave(reading) }

    // A disk that's only slow gets time to answer. One that's dead is asked less and less often,
    // since each read that's given up keeps a thread.
    patience = max(shortest_patience, (Clock.monotonic() - began) * 2)
  }
}

fn look_at(path: Path, patience: Duration) -> Look {
  contents = tasks.limit_waits(
    patience,
    () => cores.without_blocking(() => io.read(path)),
  ) catch e {
    return match e {
      io.Error(error) => :unreadable("{error.reason}")
      cores.Interrupted(_) => :unreadable("the disk isn't answering")
    }
  }

  :contents(contents)
}

// Drives a board as main does, for the tests that need no terminal.
import ./abbreviations
import ./appointment { Minute }
import ./board { Board, Command }
import ./day_file
import ./layout { Width }
import ./newsroom { Newsroom }
import ./readout { unread_words, without_count }
import ./samples { at, file_of, header }
import ./view

// A board with a clock, which is followed every second.
pub data Desk { board: Board, opened: Minute, now: Duration = 0s }

pub fn open(rows: Str, time: Str, width: Width = 40, short_forms: Str = "") -> Desk {
  newsroom = Newsroom.new(file_of(rows), at(time))
  Desk {
    board: Board.new(newsroom, abbreviations.parse(short_forms), width, takes_marks: true),
    opened: at(time),
  }
}

pub fn told(desk: Desk) -> List<Text> { unread_words(desk.board.newsroom) }

pub fn Desk.text(self) -> Str { @board.line.text() }

pub fn Desk.time_of_day(self) -> Minute { (@opened + @now.seconds() / 60) % 1440 }

pub fn Desk.save(edit self, rows: Str) { @save_file("{header}{rows}") }

pub fn Desk.save_file(edit self, contents: [u8]) {
  @board.follow(day_file.parse(contents), @time_of_day(), @now)
}

pub fn Desk.wait(edit self, time: Duration) {
  for _ in 0..time.seconds() {
    @now += 1s
    @board.follow(none, @time_of_day(), @now)
  }
}

pub fn Desk.press(edit self, command: Command) -> ignorable Bool { @board.obey(command, @now) }

// Presses each key after two seconds. Returns what the last one put on the line, without the count
// of other notices, or "bell" if it was refused.
pub fn Desk.keys(edit self, keys: Str) -> ignorable Text {
  var answer = ""
  for key in keys.chars {
    @wait(2s)
    command = view.command_for(if key == '\r' { :enter } else { :char(key) })
    is_obeyed = @press(command else panic("{key} isn't a key"))
    answer = if is_obeyed { without_count(@text()) } else { "bell" }
  }

  answer
}

// Turns to the last page, and returns each one on the way.
pub fn Desk.read_pages(edit self) -> List<Text> {
  var pages: List<Text> = [@text()]
  while @press(:turn_page(:forward)) { pages.push(@text()) }
  pages
}

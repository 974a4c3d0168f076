// session-board FILE
//
// Follows the day's appointment file, and shows its news on one line of plain text, for a braille
// display.
import cli
import io
import screen_io { ScreenIo }
import system
import tasks
import terminal
import time { Date }
import zone { Zone }
import extra/term_ui as ui
import ./abbreviations { Abbreviations }
import ./appointment { Minute, minutes_per_day }
import ./board { Board }
import ./day_file
import ./layout { Width }
import ./marks { Marks }
import ./marks_file { MarksFile }
import ./newsroom { Newsroom }
import ./saver { Outbox, Saving }
import ./view
import ./watcher { Changes, Tray }
import ./wording

// Shows room timers and arriving clients on one short line. Press ? there for the keys.
data Options {
  file: cli.File,            // the day's appointments, as CSV
  width: Width = 40,         // the number of cells on the braille display
  abbreviations: cli.File?,  // a file of lines such as "Room = Rm"
  marks: cli.File?,          // the board's own file, for what the keys a, s, d and u record
  clock: PracticeTime?,      // start the board's clock at this time, for practice
}

Options is cli.Cli {
  file as "FILE",
  width as "-w --width CELLS",
  abbreviations as "-a --abbreviations FILE",
  marks as "--marks FILE",
  clock as "--clock HH:MM"
}

// This is written as the appointment file writes its times.
data PracticeTime { minute: Minute }

PracticeTime is Shown {
  fn text(self) -> Text { appointment.time_text(@minute) }
}

PracticeTime is FromText {
  misfit = "must be a time of day, such as 9:30"

  fn read(text: Str) -> PracticeTime? { PracticeTime { minute: try appointment.parse_time(text) } }
}

const tick_interval = 250ms

// How long the program has to finish after a signal such as SIGTERM.
const time_to_stop = 5s

// How long quitting waits for the disk.
const time_to_save = 3s

type Failure { message: LogLine }

// `date` is the one that the marks belong to, or none if there's no file for them.
type State { board: Board, started: MonotonicTime, date: Date? }

// `ui.elapsed` won't do, since it stands still while the view is busy. A notice would then seem to
// have been on the line all that while, and a key typed meanwhile could dismiss it.
fn State.elapsed(self) -> Duration { Clock.monotonic() - @started }

fn State.offer_marks(self) {
  if @date is some(date) {
    Saving.offer(MarksFile { date, marks: @board.newsroom.marks })
  }
}

fn local_zone() -> Zone {
  zone.local(system.time_zone()) catch e { fail Failure { message: "{e}" } }
}

// Marks go by the computer's calendar even in practice. Without them, there's no need for one.
fn today(calendar: Zone?) -> Date? { calendar.map(here => here.to_local(Clock.now()).date) }

type BoardClock = local(Zone) | practice(from: Minute, since: MonotonicTime)

fn BoardClock.new(practice_time: PracticeTime?) -> BoardClock {
  if practice_time is some(from) { return :practice(from.minute, Clock.monotonic()) }
  :local(local_zone())
}

fn BoardClock.time_of_day(self) -> Minute {
  match self {
    :local(here) => appointment.minute_of(here.to_local(Clock.now()).time)
    :practice(from, since) => (from + (Clock.monotonic() - since).seconds() / 60) % minutes_per_day
  }
}

fn load_abbreviations(file: cli.File?) -> Abbreviations {
  named = file else return Abbreviations.new()
  abbreviations.parse(io.read_text(named.path())) catch e {
    reason: LogLine = match e {
      io.Error(error) => "{error}"
      abbreviations.BadLine(bad) => "line {bad.number}: {bad.mistake.message}"
    }

    fail Failure { message: "can't use the abbreviations: {reason}" }
  }
}

fn load_marks(file: cli.File?, appointments: Path, calendar: Zone?) -> MarksFile? {
  named = file else return none
  path = named.path()
  date = try today(calendar)
  {
    // An appointment file that's empty would pass for a new marks file.
    if io.is_same_file(path, appointments) { fail marks_file.NotMarks {} }
    marks_file.open(path, date)
  } catch e {
    reason: LogLine = match e {
      io.Error(error) => "{error}"
      marks_file.NotMarks(_) => "that isn't a marks file"
    }

    fail Failure { message: "can't use the marks: {reason}" }
  }
}

// The braille display can only show what the terminal has room for.
fn line_width(cells: Width) -> Width {
  :ok(columns, _) = Terminal.size(:output) else return cells
  columns.clamp(layout.min_width, cells)
}

fn load(contents: [u8], saved: MarksFile?, options: Options, clock: BoardClock) -> State {
  newsroom =
    Newsroom.new(day_file.parse(contents), clock.time_of_day(), saved?.marks else Marks.new())
  State {
    board: Board.new(
      newsroom,
      load_abbreviations(options.abbreviations),
      line_width(options.width),
      takes_marks: saved is not none,
    ),
    started: Clock.monotonic(),
    date: saved?.date,
  }
}

fn follow(edit state: State, cells: Width, clock: BoardClock, calendar: Zone?) {
  if ui.every("tick", tick_interval) {
    state.board.set_width(line_width(cells))
    state.board.follow_saving(Saving.is_stuck())
    state.board.follow(Changes.collect(), clock.time_of_day(), state.elapsed())

    date = today(calendar)
    if date != state.date {
      state.board.forget_marks()
      state.date = date
    }
  }
}

fn show_board(edit state: State, cells: Width, clock: BoardClock, calendar: Zone?) -> ui.Ending {
  // No key or timer is handled while the view waits, and a disk may never answer.
  claim never uses files

  // Without `uses_alt`, Alt and a letter would arrive as Escape, which lets go of a hold.
  settings = ui.Options { uses_mouse: false, uses_alt: true }
  ui.run(edit state, settings, (edit draft, edit provider) => with ui.View = edit provider {
    follow(edit draft, cells, clock, calendar)
    view.show(edit draft.board, draft.elapsed())
    draft.offer_marks()
  })
}

fn print_unread_overruns(desk: Board) {
  for news in desk.newsroom.inbox.ranked() {
    if news.is_overrun() {
      Console.print("Unread: {layout.joined(wording.describe(news))}")
    }
  }
}

fn keep_saving(file: cli.File?) {
  if file is some(named) { saver.keep_saving(named.path()) }
}

fn save_last_marks(state: State, file: cli.File?) {
  named = file else return
  state.offer_marks()
  if not saver.save_waiting(named.path(), time_to_save) { Console.print(wording.not_saved) }
}

fn run(options: Options) -> ui.Ending {
  clock = BoardClock.new(options.clock)
  path = options.file.path()
  contents = io.read(path) catch e { fail Failure { message: "can't read the appointments: {e}" } }
  calendar = if options.marks is none { none } else { local_zone() }
  saved = load_marks(options.marks, path, calendar)
  var state = load(contents, saved, options, clock)

  (ending, received) = with Saving = Outbox { latest: saved } {
    outcome = terminal.full_screen(time_to_stop, screen => {
      with ScreenIo = screen.io(), Changes = Tray {} {
        tasks.cancel_when(
          () => show_board(edit state, options.width, clock, calendar),
          () => _ =
            tasks.all(() => watcher.watch(path, contents), () => keep_saving(options.marks)),
        )
      }
    }) catch e {
      fail Failure { message: "can't use the terminal: {e}" }
    }

    save_last_marks(state, options.marks)
    outcome
  }

  print_unread_overruns(state.board)

  // This takes effect when main returns.
  if received is some(signal) { Signals.exit_with_signal(signal) }
  ending
}

fn main() -> u8 {
  options = cli.read<Options>("session-board") catch e { return cli.report(e) }
  ending = run(options) catch failure { return io.report(1, "session-board: {failure.message}") }
  match ending {
    :quit => 0
    :interrupted => 130  // as a shell reports Ctrl-C
  }
}

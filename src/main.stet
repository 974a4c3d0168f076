// session-board FILE
//
// Follows the day's appointment file, and shows its news on one line of plain text, for a braille
// display.
import cli
import io
import screen_io { ScreenIo }
import system
import tasks
import terminal
import zone { Zone }
import extra/term_ui as ui
import ./abbreviations { Abbreviations }
import ./appointment { Minute, minutes_per_day }
import ./board { Board }
import ./day_file
import ./keeper { Keeper }
import ./layout { Width }
import ./marks { Marks }
import ./marks_file
import ./newsroom { Newsroom }
import ./saver { Outbox, Saving }
import ./view
import ./watcher { Changes, Tray }
import ./wording

// Shows room timers and arriving clients on one short line. Press ? there for the keys.
data Options {
  file: cli.File,            // the day's appointments, as CSV
  width: Width = 40,         // the number of cells on the braille display
  abbreviations: cli.File?,  // a file of lines such as "Room = Rm"
  marks: cli.File?,          // the board's own file, for what the keys a, s, d and u record
  clock: PracticeTime?,      // start the board's clock at this time, for practice
}

Options is cli.Cli {
  file as "FILE",
  width as "-w --width CELLS",
  abbreviations as "-a --abbreviations FILE",
  marks as "--marks FILE",
  clock as "--clock HH:MM"
}

// This is written as the appointment file writes its times.
data PracticeTime { minute: Minute }

PracticeTime is Shown {
  fn text(self) -> Text { appointment.time_text(@minute) }
}

PracticeTime is FromText {
  misfit = "must be a time of day, such as 9:30"

  fn read(text: Str) -> PracticeTime? { PracticeTime { minute: try appointment.parse_time(text) } }
}

const tick_interval = 250ms

// How long the program has to finish after a signal such as SIGTERM.
const time_to_stop = 5s

type Failure { message: LogLine }

type State { board: Board, started: MonotonicTime, keeper: Keeper? }

// `ui.elapsed` won't do, since it stands still while the view is busy. A notice would then seem to
// have been on the line all that while, and a key typed meanwhile could dismiss it.
fn State.elapsed(self) -> Duration { Clock.monotonic() - @started }

fn local_zone() -> Zone {
  zone.local(system.time_zone()) catch e { fail Failure { message: "{e}" } }
}

type BoardClock = local(Zone) | practice(from: Minute, since: MonotonicTime)

fn BoardClock.new(practice_time: PracticeTime?) -> BoardClock {
  if practice_time is some(from) { return :practice(from.minute, Clock.monotonic()) }
  :local(local_zone())
}

fn BoardClock.time_of_day(self) -> Minute {
  match self {
    :local(here) => appointment.minute_of(here.to_local(Clock.now()).time)
    :practice(from, since) => (from + (Clock.monotonic() - since).seconds() / 60) % minutes_per_day
  }
}

fn load_abbreviations(file: cli.File?) -> Abbreviations {
  named = file else return Abbreviations.new()
  abbreviations.parse(io.read_text(named.path())) catch e {
    reason: LogLine = match e {
      io.Error(error) => "{error}"
      abbreviations.BadLine(bad) => "line {bad.number}: {bad.mistake.message}"
    }

    fail Failure { message: "can't use the abbreviations: {reason}" }
  }
}

fn open_keeper(path: Path, appointments: Path) -> Keeper {
  calendar = local_zone()
  keeper.open(path, appointments, calendar) catch e {
    reason: LogLine = match e {
      io.Error(error) => "{error}"
      marks_file.NotMarks(_) => "that isn't a marks file"
    }

    fail Failure { message: "can't use the marks: {reason}" }
  }
}

// The braille display can only show what the terminal has room for.
fn line_width(cells: Width) -> Width {
  :ok(columns, _) = Terminal.size(:output) else return cells
  columns.clamp(layout.min_width, cells)
}

fn load(contents: [u8], options: Options, clock: BoardClock) -> State {
  keeper = options.marks.map(file => open_keeper(file.path(), options.file.path()))
  saved = keeper?.found.value.marks else Marks.new()
  State {
    board: Board.new(
      Newsroom.new(day_file.parse(contents), clock.time_of_day(), saved),
      load_abbreviations(options.abbreviations),
      line_width(options.width),
      takes_marks: keeper is not none,
    ),
    started: Clock.monotonic(),
    keeper,
  }
}

fn follow(edit state: State, cells: Width, clock: BoardClock) {
  if ui.every("tick", tick_interval) {
    state.board.set_width(line_width(cells))
    state.board.follow_saving(Saving.is_stuck())
    state.board.follow(Changes.collect(), clock.time_of_day(), state.elapsed())
    state.keeper?.follow_date(edit state.board)
  }
}

fn show_board(edit state: State, cells: Width, clock: BoardClock) -> ui.Ending {
  // No key or timer is handled while the view waits, and a disk may never answer.
  claim never uses files

  // Without `uses_alt`, Alt and a letter would arrive as Escape, which lets go of a hold.
  settings = ui.Options { uses_mouse: false, uses_alt: true }
  ui.run(edit state, settings, (edit draft, edit provider) => with ui.View = edit provider {
    follow(edit draft, cells, clock)
    view.show(edit draft.board, draft.elapsed())
    draft.keeper?.offer(draft.board)
  })
}

fn print_unread_overruns(board: Board) {
  for news in board.newsroom.inbox.ranked() {
    if news.is_overrun() {
      Console.print("Unread: {layout.joined(wording.describe(news))}")
    }
  }
}

fn run(options: Options) -> ui.Ending {
  clock = BoardClock.new(options.clock)
  path = options.file.path()
  contents = io.read(path) catch e { fail Failure { message: "can't read the appointments: {e}" } }
  var state = load(contents, options, clock)

  // The saving task needs a copy, since the view is editing the state.
  keeper = state.keeper
  (ending, received) = with Saving = Outbox { latest: keeper?.found.value } {
    outcome = terminal.full_screen(time_to_stop, screen => {
      with ScreenIo = screen.io(), Changes = Tray {} {
        tasks.cancel_when(
          () => show_board(edit state, options.width, clock),
          () => _ = tasks.all(() => watcher.watch(path, contents), () => keeper?.keep_saving()),
        )
      }
    }) catch e {
      fail Failure { message: "can't use the terminal: {e}" }
    }

    state.keeper?.save_last(state.board)
    outcome
  }

  print_unread_overruns(state.board)

  // This takes effect when main returns.
  if received is some(signal) { Signals.exit_with_signal(signal) }
  ending
}

fn main() -> u8 {
  options = cli.read<Options>("session-board") catch e { return cli.report(e) }
  ending = run(options) catch failure { return io.report(1, "session-board: {failure.message}") }
  match ending {
    :quit => 0
    :interrupted => 130  // as a shell reports Ctrl-C
  }
}

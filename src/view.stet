// Draws the line, and says what each key does.
import screen_io { ScreenIo }
import unicode
import extra/term_ui as ui
import extra/tui
import ./board { Board, Command }

const reminder_interval = 30s

// A capital letter is a therapist's initial, and so is a letter of a script that has no capitals.
pub fn command_for(key: tui.Key) -> Command? {
  if key is :char(letter) and unicode.is_letter(letter) and not unicode.is_lower(letter) {
    return :show_next_hour(letter)
  }

  fixed_command(key)
}

// The arrows have stand-ins, for a braille keyboard.
table fixed_command(key: tui.Key) -> Command? {
  :char(' ')           => :hold
  :enter or :escape    => :release
  :right or :char('.') => :turn_page(:forward)
  :left or :char(',')  => :turn_page(:back)
  :down or :char('n')  => :step(:forward)
  :up or :char('p')    => :step(:back)
  :char('j')           => :browse(:forward)
  :char('k')           => :browse(:back)
  :char('r')           => :dismiss
  :char('c')           => :clear
  :char('a')           => :mark(:arrive)
  :char('s')           => :mark(:start)
  :char('d')           => :mark(:finish)
  :char('u')           => :mark(:undo)
  :char('t')           => :show_timers
  :tab                 => :show_next_hour(none)
  :char('?')           => :show_help
  else                 => none
}

// This runs again after every key or timer, so change the state only inside a handler.
pub fn show(edit board: Board, now: Duration) {
  if ui.is_pressed(:char('q')) { ui.quit() }
  ui.on_event(event => {
    :key(key, :plain) = event else return false
    command = command_for(key) else return false
    if not board.obey(command, now) { ring_bell() }
    true
  })

  if board.is_hiding_overrun() and ui.every("reminder", reminder_interval) { ring_bell() }
  ui.canvas((edit frame) => draw(edit frame, board.line.text()))
}

// The bell is the only way to answer without changing the line.
fn ring_bell() { ScreenIo.write("\x07") }

fn draw(edit frame: tui.Frame, line: Str) {
  // The line takes one row, unless the terminal is too narrow for it. Clipping it there could leave
  // half a time.
  rows =
    fill_rows(line, frame.columns).flat_map(text => tui.wrap([tui.Run { text }], frame.columns))
  for row, runs in rows { frame.put_row(0, row, runs) }

  // A screen reader keeps the braille display on the cursor.
  frame.cursor = (0, 0)
}

// Breaks only at spaces, since `tui.wrap` would also break inside some room numbers. That's left to
// deal with a word that's wider than the terminal.
fn fill_rows(line: Str, columns: Size) -> List<Text> {
  var rows = List<Text>()
  for word in line.words() {
    if edit rows.last() is some(last) and tui.display_width("{last} {word}") <= columns {
      last.add(" {word}")
    } else {
      rows.push(word)
    }
  }

  rows
}

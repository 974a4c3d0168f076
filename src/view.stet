// Draws the line, and says what each key does.
import extra/term_ui as ui
import extra/tui

// This runs again after every key or timer, so change the state only inside a handler.
pub fn show(line: Str) {
  if ui.is_pressed(:char('q')) { ui.quit() }
  ui.canvas((edit frame) => draw(edit frame, line))
}

fn draw(edit frame: tui.Frame, line: Str) {
  // The line takes one row, unless the terminal is too narrow for it. Clipping it there could leave
  // half a time.
  for row, runs in tui.wrap([tui.Run { text: line }], frame.columns) { frame.put_row(0, row, runs) }

  // A screen reader keeps the braille display on the cursor.
  frame.cursor = (0, 0)
}

// Types into the built program, PROGRAM, on a terminal of its own, and checks what it draws.
//
// The day is far larger than any real one.
import exec
import io
import net
import settings
import system
import tasks
import time
import zone
import extra/tui

// Plays the program's output on `screen`, which is a terminal emulator, until that shows `text`.
fn wait_for(terminal: net.Conn, edit screen: tui.Pane, text: Str) {
  while not screen.frame(0).text().contains(text) {
    output = tasks.limit_waits(30s, () => terminal.next()) catch _ { none }
    _ = screen.push(output else panic("it didn't show {text}, but {screen.frame(0).text()}"))
    if screen.frame(0).runs().any(row => row.any(run => run.style != tui.Style {})) {
      panic("it used a color or another style")
    }
  }
}

const appointment_count = 20_000
const header = "id,start,minutes,room,therapist,client,status"

fn time_ago(how_long: Duration) -> Text {
  zone.local(system.time_zone()).format("%H:%M", Clock.now() - how_long)
}

// Saves a day on which every room has an hour's session running, and the last began at this time.
fn save_day(last_began: Str) {
  start = time_ago(10m)
  var text: Text = header
  for id in 1..=appointment_count { text.add("\n{id},{start},60,{id},Ana,Client {id},started") }
  io.save("day.csv", "{text} {last_began}\n")
}

// Saves a day on which every room has the same hour's appointment.
fn save_all_alike(start: Str, therapist: Str, status: Str) {
  var text: Text = header
  for id in 1..=appointment_count {
    text.add("\n{id},{start},60,{id},{therapist},Client {id},{status}")
  }

  io.save("day.csv", text)
}

fn on_terminal() -> exec.Start {
  exec.Start {
    input: :terminal,
    output: :terminal,
    rows: 24,
    columns: 80,
    input_permit: exec.any_input(),
  }
}

fn follow_the_desk() {
  program = settings.program("PROGRAM") else panic("PROGRAM isn't set")
  save_day(time_ago(10m))
  :started(child) = exec.start("{program} day.csv", on_terminal()) else panic("it didn't start")
  terminal = Exec.stream(child, :input) else panic("it has no terminal")
  var screen = tui.Pane.new(80, 24, 0)
  wait_for(terminal, edit screen, "Room 1: ")
  save_day(time_ago(90m))
  wait_for(terminal, edit screen, "min Room 20000 Ana >")
  terminal.add("A".bytes)
  wait_for(terminal, edit screen, "Ana: Room 1 ends")

  // Every session overruns, and then one save corrects them all. The first to overrun stays first.
  terminal.add("\r".bytes)
  for therapist in ["Ben", "Cat"] {
    save_all_alike(time_ago(90m), therapist, "started")
    wait_for(terminal, edit screen, "min Room 20000 {therapist} >")
  }

  terminal.add("q".bytes)

  // Read to the end, since it can't end while the terminal's buffer is full.
  while tasks.limit_waits(30s, () => terminal.next()) is not none {}
  if not exec.wait_for_end(child) is :exited(0) { panic("it didn't end cleanly") }
}

// Runs the board with a marks file, and kills it at the end.
fn with_marks<E>(time_zone: Setting, scene: fn(net.Conn, edit tui.Pane) fails E) {
  io.make_folders("own")

  // A command with options has to be written out whole, so the program needs a fixed name.
  io.copy_file(settings.path("PROGRAM") else panic("PROGRAM isn't set"), "board")
  options = exec.Start { ..on_terminal(), settings: [exec.EnvVar { name: "TZ", value: time_zone }] }
  :started(child) = exec.start("./board day.csv --clock 11:02 --marks own/marks.json", options)
    else panic("it didn't start")
  terminal = Exec.stream(child, :input) else panic("it has no terminal")
  var screen = tui.Pane.new(80, 24, 0)
  scene(terminal, edit screen)
  if Exec.signal(child, :kill, false) is not :done { panic("it couldn't be killed") }
  _ = exec.wait_for_end(child)
}

fn mark_while_the_folder_is_away() {
  // It's daytime in this zone, so the date can't change during the run.
  time_zone: system.Setting = if time.time_of_day(Clock.now()).hour is 6..=17 {
    "UTC0"
  } else {
    "FAR-12"
  }

  save_all_alike("11:15", "Ana", "")
  with_marks(time_zone, (terminal, edit screen) => {
    wait_for(terminal, edit screen, "No sessions running")
    io.rename("own", "away")
    io.save("own", "")
    terminal.add("jk".bytes)
    wait_for(terminal, edit screen, "Room 20000 Client 20000 booked")
    _ = tasks.sleep(1100ms)
    terminal.add("s\r".bytes)
    wait_for(terminal, edit screen, "Marks not saved")
    io.remove("own")
    io.rename("away", "own")
    wait_for(terminal, edit screen, "Room 20000: ")
  })

  with_marks(time_zone, (terminal, edit screen) => wait_for(terminal, edit screen, "Room 20000: "))
}

fn clear_every_arrival() {
  save_all_alike("11:15", "Ana", "arrived")
  with_marks("UTC0", (terminal, edit screen) => {
    wait_for(terminal, edit screen, "Arrived Ana 11:15 Room 1 ")
    _ = tasks.sleep(1100ms)
    terminal.add("cn".bytes)
    wait_for(terminal, edit screen, "No unread notices")
  })
}

// Every row but the last has a quote that isn't closed, and all are in Windows-1252.
fn read_past_every_quote() {
  var contents = concat([header])
  for id in 1..appointment_count {
    contents.extend(concat(["\n{id},11:15,60,{id},Ana,\"Zo", [0xeb], ","]))
  }

  io.save("day.csv", concat([contents, "\n0,10:00,60,2,Ana,Zo", [0xeb], ",started"]))
  with_marks("UTC0", (terminal, edit screen) => {
    wait_for(terminal, edit screen, "Overrun 2 min Room 2 Ana Zoë +1")
    _ = tasks.sleep(1100ms)
    terminal.add("c".bytes)
    wait_for(terminal, edit screen, "File problem: line 2: ")
  })
}

fn main() {
  follow_the_desk()
  mark_while_the_folder_is_away()
  clear_every_arrival()
  read_past_every_quote()
}

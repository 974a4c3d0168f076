// These tests run the real main on a simulated machine, where waiting takes no time.
import time
import extra/tui
import server/scenarios { HostProcess, becomes_true, consistently, remove_file, run_command }
import server/scenarios { move_clock, read_file, set_disk_fault, start_command, wait, write_file }
import ./readout { without_count }
import ./samples { example_day, header, lee, lee_overrun, piled_up_day }

const example_file: [u8] = embed "../example/day.csv"
const example_abbreviations: [u8] = embed "../example/abbreviations.txt"

fn save(rows: Str) { write_file("day.csv", "{header}{rows}") }

fn start(options: Str) -> HostProcess { start_command("day.csv {options}", has_terminal: true) }

// Everything on the screen.
fn screen(app: HostProcess) -> Text {
  var pane = tui.Pane.new(80, 24, 0)
  _ = pane.push(app.terminal_output().bytes)
  pane.frame(0).text().trim_end()
}

fn expect_line(app: HostProcess, text: Str, within: Duration = 1s) {
  _ = becomes_true(within, () => screen(app) == text)
  expect screen(app) == text
}

// The only commands allowed are those that move the cursor, erase, set a mode or end any style.
fn expect_no_style(output: Str) {
  for number, part in output.split('\x1b').list() {
    var text = part
    if number > 0 {
      expect part.starts_with("[")
      size = part.skip(1, ascii_set("0123456789;?>=")) + 1
      command = part[..size]
      expect command is "[0m" | "[>4m" | "[=0;1u" or part[size - 1] is 'H' | 'J' | 'K' | 'h' | 'l'
      text = part[size..]
    }

    expect text
      .replace("\x07", "")
      .replace("\r\n", "").chars
      .all(char => not char.is_unsafe_to_print())
  }
}

// Every scene that ends this way also checks all that was sent to the terminal.
fn quit(app: HostProcess) {
  app.type_text("q")
  expect app.wait_for_exit(1s) == 0
  expect_no_style(app.terminal_output())
}

test "the line follows the file and the clock" with scenarios {
  scenarios.run(main, autostart: false, () => {
    save("{lee},")
    app = start("--clock 10:00")
    expect_line(app, "No sessions running")
    save("{lee},arrived")
    expect_line(app, "Arrived Ana 10:00 Room 2 Mrs Lee", 6s)
    save("{lee},started 9:01")
    expect_line(app, "1 min left Room 2 Ana Mrs Lee", 6s)
    expect_line(app, "Time up Room 2 Ana Mrs Lee", 1m)
    quit(app)
  })
}

test "nothing is sent to the terminal while the line is held, but a bell for a key" with scenarios {
  scenarios.run(main, autostart: false, () => {
    save("{lee},arrived")
    write_file("short.txt", "Arrived = Arr\nRoom = R")
    app = start("--clock 10:00 --width 14 --abbreviations short.txt")
    expect_line(app, "Arr Ana >")
    app.type_text(".")
    expect_line(app, "10:00 R 2 >")
    app.type_text(" ")
    wait(1s)
    before = app.terminal_output()
    save("{lee},started")
    wait(20s)
    app.type_text(".")
    wait(1s)
    expect app.terminal_output() == "{before}\x07"
    app.type_text("\r")
    expect_line(app, "Started R 2 >", 4s)
    quit(app)
  })
}

test "Alt with a letter doesn't let go of a held line" with scenarios {
  scenarios.run(main, autostart: false, () => {
    save("{lee},arrived")
    app = start("--clock 10:00")
    expect_line(app, "Arrived Ana 10:00 Room 2 Mrs Lee")
    app.type_text(" ")
    wait(1s)
    app.type_text("\x1bt")
    wait(1s)
    expect screen(app) == "Arrived Ana 10:00 Room 2 Mrs Lee"
    quit(app)
  })
}

// What a terminal sends for each key, alone and with Alt. Enter, Escape and the keys that quit or
// suspend the board are only sent with Alt.
fn keys_that_keep_a_hold() -> List<Text> {
  var keys: List<Text> = ["\x1b\r", "\x1bq"]
  for code in 0..128 {
    key = "{Char(u8(code))}"
    if key is not "\r" | "\n" | "\x1b" | "q" | "\x03" | "\x1a" { keys.extend([key, "\x1b{key}"]) }
  }

  for name in ["A", "B", "C", "D", "H", "F", "Z", "1;3C", "1;5B", "3~", "5~", "15~"] {
    keys.push("\x1b[{name}")
  }

  keys + ["é", "\x1bé", "\x1b[200~\rt\x1b[201~"]
}

test "no key but Enter or Escape lets go of a held line" with scenarios {
  scenarios.run(main, autostart: false, () => {
    save("{lee},arrived")
    app = start("--clock 10:00")
    expect_line(app, "Arrived Ana 10:00 Room 2 Mrs Lee")
    app.type_text(" ")
    for key in keys_that_keep_a_hold() {
      wait(600ms)
      app.type_text(key)
      wait(600ms)
      app.type_text("t")
      wait(100ms)
      expect (key, screen(app)) == (key, "Arrived Ana 10:00 Room 2 Mrs Lee")
    }

    app.type_text(each("\r", "\x1b"))
    wait(1s)
    app.type_text("t")
    expect_line(app, "No sessions running")
    quit(app)
  })
}

test "a file that goes missing is reported until it's back" with scenarios {
  scenarios.run(main, autostart: false, () => {
    save("{lee},started")
    app = start("--clock 10:20")
    expect_line(app, "Room 2: 40 min")
    remove_file("day.csv")
    expect_line(app, "File problem: no such file or folder", 6s)
    save("{lee},started")
    expect_line(app, "Room 2: 40 min", 6s)
    quit(app)
  })
}

test "a session overruns on time while its file is missing or mistyped" with scenarios {
  scenarios.run(main, autostart: false, () => {
    save("{lee},started")
    app = start("--clock 11:00")
    expect_line(app, "Time up Room 2 Ana Mrs Lee")
    if each(true, false) { remove_file("day.csv") } else { save("{lee},strated") }
    expect_line(app, "Overrun 1 min Room 2 Ana Mrs Lee +1", 61s)
    save("{lee},started")
    expect_line(app, "Overrun 1 min Room 2 Ana Mrs Lee", 6s)
    quit(app)
  })
}

test "Ctrl-C isn't a success" with scenarios {
  scenarios.run(main, autostart: false, () => {
    save("")
    app = start("")
    expect_line(app, "No sessions running")
    app.type_text("\x03")
    expect app.wait_for_exit(1s) == 130
  })
}

test "the board says why it can't start" with scenarios {
  scenarios.run(main, autostart: false, () => {
    save("{lee},")
    write_file("short.txt", "Room = R\n10:30 = half")
    for (arguments, code, message) in [
      ("other.csv", 1, "can't read the appointments"),
      ("day.csv -a missing.txt", 1, "can't use the abbreviations"),
      ("day.csv -a short.txt", 1, "line 2: times and numbers can't be abbreviated"),
      ("day.csv --width 11", 2, "--width"),
      ("day.csv --clock 24:00", 2, "such as 9:30"),
      ("day.csv", 1, "can't use the terminal"),
    ] {
      result = run_command(arguments)
      expect result.exit_code == code and result.stderr.contains(message)
    }
  })
}

test "each key does its job" with scenarios {
  scenarios.run(main, autostart: false, () => {
    save("{lee},started\n2,11:00,30,1,Ben,Bo,arrived\n3,10:50,30,3,Cat,Cy,")
    app = start("--clock 11:02")
    expect_line(app, "Overrun 2 min Room 2 Ana Mrs Lee +2")
    for (key, text) in [
      ("n", "Arrived Ben 11:00 Room 1 Bo +2"),
      ("\x1b[B", "Late Cat 10:50 Room 3 Cy +2"),
      ("p", "Arrived Ben 11:00 Room 1 Bo +2"),
      ("\x1b[A", "Overrun 2 min Room 2 Ana Mrs Lee +2"),
      ("r", "Arrived Ben 11:00 Room 1 Bo +1"),
      ("B", "Ben: 11:00 Room 1 Bo here"),
      ("\t", "Cat: 10:50 Room 3 Cy late"),
      ("t", "Room 2: 2 min over"),
      ("?", "Right: more, Left: back, Space: hold, >"),
      ("\x1b[C", "Enter: let go, n: next, p: previous, >"),
      (".", "r: mark read, c: clear, t: timers, >"),
      (",", "Enter: let go, n: next, p: previous, >"),
      ("\x1b[D", "Right: more, Left: back, Space: hold, >"),
      ("\x1b", "Arrived Ben 11:00 Room 1 Bo +1"),
    ] {
      app.type_text(key)
      wait(1500ms)
      expect screen(app) == text
    }

    quit(app)
  })
}

test "an unread overrun is printed however the board is stopped" with scenarios {
  scenarios.run(main, autostart: false, () => {
    save("{lee},started")
    app = start("--clock 11:07")
    expect_line(app, "Overrun 7 min Room 2 Ana Mrs Lee")
    save("{lee},done")
    expect_line(app, "Overran 7 min Room 2 Ana Mrs Lee +1", 6s)
    (typed, exit_code) = each((some("q"), 0), (some("\x03"), 130), (none, 143))
    if typed is some(key) { app.type_text(key) } else { app.signal(:term) }
    expect app.wait_for_exit(1s) == exit_code

    // The board's own screen has been put away.
    expect screen(app) == "Unread: Overran 7 min Room 2 Ana Mrs Lee"
  })
}

test "an overrun that was corrected is printed once" with scenarios {
  scenarios.run(main, autostart: false, () => {
    save("1,10:00,60,2,Ana,Mrs Le,started")
    app = start("--clock 11:07 --width 80")
    expect_line(app, "Overrun 7 min Room 2 Ana Mrs Le")
    save("{lee},started")
    wait(2s)
    save("{lee},started 10:03")
    expect_line(app, "Overrun 4 min Room 2 Ana Mrs Lee was Mrs Le", 6s)
    quit(app)
    expect screen(app) == "Unread: Overrun 4 min Room 2 Ana Mrs Lee was Mrs Le"
  })
}

test "the bell rings while a hold keeps an overrun off the line" with scenarios {
  scenarios.run(main, autostart: false, () => {
    save("{lee},started")
    app = start("--clock 11:00")
    expect_line(app, "Time up Room 2 Ana Mrs Lee")
    app.type_text(" ")
    before = app.terminal_output()
    wait(85s)
    expect app.terminal_output() == before
    wait(40s)
    expect app.terminal_output() == "{before}\x07\x07"
    quit(app)
  })
}

test "a terminal that's narrower than the display gets shorter pages" with scenarios {
  scenarios.run(main, autostart: false, () => {
    save("{lee},arrived")
    app = start("--clock 10:00")
    expect_line(app, "Arrived Ana 10:00 Room 2 Mrs Lee")
    app.resize(22, 24)
    expect_line(app, "Arrived Ana 10:00 >", 6s)
    quit(app)
  })
}

test "the practice clock can be written with one digit for the hour" with scenarios {
  scenarios.run(main, autostart: false, () => {
    save("{lee},started 9:00")
    app = start("--clock 9:30")
    expect_line(app, "Room 2: 30 min")
    quit(app)
  })
}

test "without a practice clock, it goes by local time" with scenarios {
  scenarios.run(main, autostart: false, settings: ["TZ=JST-9"], () => {
    began = appointment.minute_of(time.time_of_day(Clock.now() + 9h - 20m))
    save("{lee},started {appointment.time_text(began)}")
    app = start("")
    expect_line(app, "Room 2: 40 min")
    quit(app)
  })
}

test "while the disk hangs, the board says so, and its timers and keys go on" with scenarios {
  scenarios.run(main, autostart: false, () => {
    save("{lee},started")
    app = start("--clock 11:00")
    expect_line(app, "Time up Room 2 Ana Mrs Lee")
    set_disk_fault(:stalled("day.csv"))
    expect_line(app, "File problem: the disk isn't answering", 10s)
    expect_line(app, "Overrun 1 min Room 2 Ana Mrs Lee +1", 61s)
    app.type_text("t")
    expect_line(app, "Check file. Room 2: 1 min over")
    if each(true, false) {
      set_disk_fault(:ok)
      save("{lee},done")
      expect_line(app, "Overran 1 min Room 2 Ana Mrs Lee +1", 16s)
    }

    quit(app)
  })
}

test "a disk that takes five seconds over every read is still followed" with scenarios {
  scenarios.run(main, autostart: false, () => {
    save("{lee},started")
    app = start("--clock 10:20")
    expect_line(app, "Room 2: 40 min")
    for round in 0..6 {
      set_disk_fault(:stalled("day.csv"))
      wait(5s)
      set_disk_fault(:ok)
      if round == 0 { save("{lee},done") }
      wait(10ms)
      expect not screen(app).contains("File problem")
    }

    expect screen(app) == "Done Room 2 Ana Mrs Lee"
    quit(app)
  })
}

test "r, typed while the disk hangs, doesn't dismiss the overrun that comes next" with scenarios {
  scenarios.run(main, autostart: false, () => {
    save("{lee},started")
    app = start("--clock 11:00")
    expect_line(app, "Time up Room 2 Ana Mrs Lee")
    wait(50s)
    set_disk_fault(:stalled("day.csv"))
    wait(2s)
    app.type_text("r")
    wait(18s)
    set_disk_fault(:ok)
    wait(10s)
    expect screen(app) == "Overrun 1 min Room 2 Ana Mrs Lee"
    quit(app)
  })
}

test "every kind of line is plain text on the first row, whatever the files hold" with scenarios {
  colorful: List<Text> = ["TERM=xterm-256color", "COLORTERM=truecolor", "FORCE_COLOR=1"]
  scenarios.run(main, autostart: false, settings: colorful, () => {
    rows = [
      "1,10:00,60,\x1b[7m2,Ana,\x1b[31mLee,started",
      "2,10:05,60,1,B\u{9b}1men,\"Bo\r\nOde\",started",
      "3,11:00,30,3,Cat,\x1b]8;;x\x07Cy,arrived",
      "4,10:50,30,4,Cat,\u{202e}Di\x0e,",
      "5,oops,,,,,",
    ]
    save(rows.join("\n"))
    write_file("short.txt", "Overrun = \x1b[5mOver")
    app = start("--clock 11:02 --abbreviations short.txt")
    expect_line(app, "?[5mOver 2 min Room ?[7m2 Ana ?[31mLee")
    for key in "n.nnnnt.ABC.?. r\r\rZnr".chars {
      app.type_text("{key}")
      wait(1500ms)
      expect screen(app).lines().size == 1
    }

    quit(app)
    expect screen(app) == "Unread: Overrun 2 min Room ?[7m2 Ana ?[31mLee"
  })
}

const diaz_started = "Carla 11:00 Room 3 Mr Diaz ends 11:32"

fn start_marking(clock: Str = "11:02") -> HostProcess {
  write_file("own/other", "")  // This makes the folder, which a test can stall by itself.
  start("--clock {clock} --width 80 --marks own/marks.json")
}

// Types each key after two seconds, and returns the line at once, without its count.
fn keys(app: HostProcess, typed: Str) -> ignorable Text {
  for key in typed.chars {
    wait(2s)
    app.type_text("{key}")
  }

  wait(10ms)
  without_count(screen(app))
}

fn kill(app: HostProcess) {
  app.signal(:kill)
  _ = app.wait_for_exit(1s)
}

test "without a marks file, j and k work, and the marking keys only ring the bell" with scenarios {
  scenarios.run(main, autostart: false, () => {
    save(example_day)
    app = start("--clock 11:02 --width 80")
    expect keys(app, "jd") == "Ana 10:00 Room 2 Mrs Lee 2 min over"
    expect keys(app, "kkasu") == "Ben 13:00 Room 1 Mrs Novak booked"
    expect app.terminal_output().count("\x07") == 4
    quit(app)
  })
}

test "a letter of a script with no capitals is an initial, and a small one isn't" with scenarios {
  scenarios.run(main, autostart: false, () => {
    save(piled_up_day.replace("Carla", "山田"))
    app = start_marking("11:16")
    expect keys(app, "山") == "山田: 11:00 Room 3 Mr Diaz here"
    before = app.terminal_output()
    for key in ["田", "x"] {
      keys(app, key)
      expect app.terminal_output() == "{before}\x07"
    }

    quit(app)
  })
}

test "the example day reads as README.md shows, in full and abbreviated" with scenarios {
  scenarios.run(main, autostart: false, () => {
    write_file("day.csv", example_file)
    write_file("short.txt", example_abbreviations)
    var app = start("--clock 11:02")
    expect_line(app, "{lee_overrun} +1")
    expect keys(app, "n") == "Arrived Carla 11:00 Room 3 Mr Diaz" and screen(app).ends_with(" +1")
    expect keys(app, "t") == "Room 2: 2 min over, Room 1: 18 min"
    quit(app)
    app = start("--clock 11:02 --width 20 --abbreviations short.txt")
    expect_line(app, "ovr 2 m r 2 Ana Lee")
    expect keys(app, "n") == "arr Ca 11:00 r 3 >"
    quit(app)
  })
}

test "a marks file in the saved format is read, and its marks can be taken back" with scenarios {
  scenarios.run(main, autostart: false, settings: ["TZ=UTC0"], () => {
    save(piled_up_day)
    shah = `{"made":["arrived",{"started":672}],"client":"Dr Shah","start":670,"is_row_done":false}`
    today = time.date(Clock.now())
    write_file("own/marks.json", "\{\"date\":\"{today}\",\"marks\":\{\"by_id\":\{\"4\":{shah}}}}")
    app = start_marking("11:16")
    expect keys(app, "Aj") == "Ana 11:10 Room 2 Dr Shah ends 12:12"
    expect keys(app, "u") == "Ana 11:10 Room 2 Dr Shah here"
    expect keys(app, "u") == "Ana 11:10 Room 2 Dr Shah late"
    before = app.terminal_output()
    keys(app, "u")
    expect app.terminal_output() == "{before}\x07"
    quit(app)
  })
}

test "c clears the notices with or without a marks file, and then rings the bell" with scenarios {
  scenarios.run(main, autostart: false, () => {
    save(piled_up_day)
    app = if each(true, false) { start_marking("11:16") } else { start("--clock 11:16 --width 80") }
    expect keys(app, "c") == "Room 1: 4 min" and keys(app, "n") == "No unread notices"
    before = app.terminal_output()
    keys(app, "c")
    expect app.terminal_output() == "{before}\x07"
    quit(app)
  })
}

test "clearing changes neither file" with scenarios {
  scenarios.run(main, autostart: false, () => {
    save(piled_up_day)
    app = start_marking("11:16")
    expect keys(app, "ns") == "Carla 11:00 Room 3 Mr Diaz ends 11:46"
    wait(1s)
    saved = read_file("own/marks.json") else panic("the mark wasn't saved")
    expect keys(app, "c") == "Room 1: 4 min, Room 3: 30 min"
    wait(2s)
    expect read_file("own/marks.json") == saved and read_file("day.csv") == "{header}{piled_up_day}"
    expect keys(app, "Cju") == "Carla 11:00 Room 3 Mr Diaz here"
    quit(app)
  })
}

test "a save that stalls in the middle of a name erases no mark" with scenarios {
  scenarios.run(main, autostart: false, () => {
    save(piled_up_day)
    app = start_marking("11:16")
    expect keys(app, "Ajsd") == "Ana 11:10 Room 2 Dr Shah done"
    save("{piled_up_day.cut_text("Dr Shah").0}Dr Sh")
    wait(1s)
    save(piled_up_day)
    expect keys(app, "Ajk") == "Ana 11:10 Room 2 Dr Shah done"
    expect keys(app, "n") == "4 min left Room 1 Ben Ms Varga" and screen(app).ends_with(" +1")
    expect keys(app, "n") == "Arrived Carla 11:00 Room 3 Mr Diaz"
    quit(app)
  })
}

test "a mark or an undo survives a kill a second later" with scenarios {
  scenarios.run(main, autostart: false, () => {
    save(example_day)
    var app = start_marking()
    expect keys(app, "ns") == diaz_started
    wait(1s)
    kill(app)
    app = start_marking("11:10")
    expect keys(app, "t") == "Room 2: 10 min over, Room 1: 10 min, Room 3: 22 min"
    expect keys(app, "Cju") == "Carla 11:00 Room 3 Mr Diaz here"
    wait(1s)
    kill(app)
    app = start_marking("11:10")
    expect keys(app, "Cj") == "Carla 11:00 Room 3 Mr Diaz here"
    quit(app)
    expect read_file("day.csv") == "{header}{example_day}"
  })
}

test "marks that a save has ended don't come back at a restart" with scenarios {
  scenarios.run(main, autostart: false, () => {
    save(example_day)
    var app = start_marking()
    keys(app, "d\rs")
    save("2,15:00,60,2,Ana,Mrs Lee,\n4,11:30,30,3,Carla,Ms Bo,")
    wait(2s)
    kill(app)
    is_put_back = each(false, true)
    if is_put_back { save(example_day) }
    app = start_marking()
    expect keys(app, "Aj").ends_with(if is_put_back { "2 min over" } else { "Mrs Lee booked" })
    expect keys(app, "Cj").ends_with(if is_put_back { "here" } else { "Ms Bo booked" })
    quit(app)
  })
}

test "marks that two corrections have kept are there after a restart" with scenarios {
  scenarios.run(main, autostart: false, () => {
    save(example_day)
    var app = start_marking()
    keys(app, "ns")
    for booked in ["11:00", "11:05"] {
      save("4,{booked},30,3,Carla,Mr Dias,")
      wait(2s)
    }

    kill(app)
    app = start_marking()
    expect keys(app, "j") == "Carla 11:05 Room 3 Mr Dias ends 11:32"
    quit(app)
  })
}

test "while saving fails or hangs, the board says so, goes on and keeps trying" with scenarios {
  scenarios.run(main, autostart: false, () => {
    save(example_day)
    var app = start_marking()
    keys(app, "n")
    set_disk_fault(each(:full, :error, :stalled("own")))
    expect keys(app, "s") == diaz_started
    expect keys(app, "n") == lee_overrun and keys(app, "n") == "Marks not saved"
    expect keys(app, "n") == lee_overrun
    expect keys(app, "Ajja") == "Ana 11:15 Room 2 Dr Shah here"
    wait(1m)
    expect keys(app, "t") == "Room 2: 3 min over, Room 1: 17 min, Room 3: 29 min"
    set_disk_fault(:ok)
    expect keys(app, "nn") == "Arrived Ana 11:15 Room 2 Dr Shah"
    kill(app)
    app = start_marking()
    expect keys(app, "Cj") == diaz_started and keys(app, "Ajj").ends_with("Dr Shah here")
    quit(app)
  })
}

test "a mark that's made during a save is saved too" with scenarios {
  scenarios.run(main, autostart: false, () => {
    save(example_day)
    var app = start_marking()
    keys(app, "n")
    set_disk_fault(:stalled("own"))
    keys(app, "s")
    wait(1200ms)
    app.type_text("d")
    wait(100ms)
    set_disk_fault(:ok)
    wait(900ms)
    kill(app)
    app = start_marking()
    expect keys(app, "Cj") == "Carla 11:00 Room 3 Mr Diaz done"
    quit(app)
  })
}

test "however the board is stopped, it saves the marks that are waiting" with scenarios {
  scenarios.run(main, autostart: false, () => {
    save(example_day)
    var app = start_marking()
    keys(app, "n")
    set_disk_fault(:full)
    keys(app, "st")
    set_disk_fault(:ok)
    (typed, exit_code) = each((some("q"), 0), (some("\x03"), 130), (none, 143))
    if typed is some(key) { app.type_text(key) } else { app.signal(:term) }
    expect app.wait_for_exit(1s) == exit_code and screen(app) == "Unread: {lee_overrun}"
    app = start_marking()
    expect keys(app, "Cj") == diaz_started
    quit(app)
  })
}

test "quitting says so if the waiting marks can't be saved" with scenarios {
  scenarios.run(main, autostart: false, () => {
    save(example_day)
    app = start_marking()
    keys(app, "n")
    set_disk_fault(each(:full, :stalled("own")))
    keys(app, "sq")
    expect app.wait_for_exit(4s) == 0 and screen(app) == "Marks not saved\nUnread: {lee_overrun}"
  })
}

test "the board won't start with an unusable marks file, or write the desk's" with scenarios {
  scenarios.run(main, autostart: false, () => {
    contents: Text = each("{header}{example_day}", "")
    write_file("day.csv", contents)
    write_file("notes.txt", "hello")
    for name in ["day.csv", "./day.csv", "notes.txt", "nowhere/marks.json"] {
      result = run_command("day.csv --marks {name}")
      expect result.exit_code == 1 and result.stderr.contains("can't use the marks")
    }

    expect read_file("day.csv") == contents and read_file("notes.txt") == "hello"
  })
}

test "marks end with the local date, and later ones belong to the next" with scenarios {
  scenarios.run(main, autostart: false, settings: ["TZ=JST-9"], () => {
    save(example_day)
    now = appointment.minute_of(time.time_of_day(Clock.now() + 9h))
    var app = start_marking()
    keys(app, "ns")
    move_clock(1m * (minutes_per_day - 2 - now))
    is_restarted = each(true, false)
    for entry in [diaz_started, "Carla 11:00 Room 3 Mr Diaz here"] {
      if is_restarted {
        quit(app)
        app = start_marking()
      }

      expect keys(app, "Cj") == entry
      move_clock(2m)
    }

    keys(app, "Ajja")
    quit(app)
    app = start_marking()
    expect keys(app, "Cj").ends_with("Mr Diaz here") and keys(app, "Ajj").ends_with("Dr Shah here")
    quit(app)
  })
}

test "no kill, power cut or bad disk during a save spoils an earlier mark" with scenarios {
  scenarios.run(main, autostart: false, () => {
    save(example_day)
    var app = start_marking()
    keys(app, "nsAjj")
    wait(2s)
    simulate(() => {
      app.type_text("a")
      wait(1s)
    })

    kill(app)
    app = start_marking()
    expect keys(app, "Cj") == diaz_started
    quit(app)
  })
}

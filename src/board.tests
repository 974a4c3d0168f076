import ./front_desk { open, told }
import ./samples { DisplayWidth, example_day, lee, piled_up_day }

test "with no news, the line shows the timers" {
  var desk = open("{lee},started", "10:20")
  expect desk.text() == "Room 2: 40 min"
  desk.wait(1m)
  expect desk.text() == "Room 2: 39 min"
}

test "even an overrun waits until the line has been still for five seconds" {
  var desk = open("{lee},arrived", "11:10")
  desk.save("{lee},started")
  desk.wait(4s)
  expect desk.text() == "Arrived Ana 10:00 Room 2 Mrs Lee"
  desk.wait(1s)
  expect desk.text() == "Overrun 10 min Room 2 Ana Mrs Lee"
}

test "news is shown at once on a line that has long been still" {
  var desk = open("{lee},", "9:50")
  desk.wait(21s)
  desk.save("{lee},arrived")
  expect desk.text() == "Arrived Ana 10:00 Room 2 Mrs Lee"
}

test "a held line outlasts news, time and keys, and catches up once it's let go" {
  var desk = open("{lee},arrived", "10:00", 20)
  desk.press(:hold)
  desk.save("{lee},started")
  desk.wait(62m)
  expect desk.press(:hold) and not desk.press(:turn_page(:forward))
  desk.press(:release)
  desk.wait(2s)
  expect desk.text() == "Arrived Ana 10:00 >"
  desk.wait(1s)
  expect desk.text() == "Overrun 2 min >"
}

test "a later page stays for a while, and then the notice starts again" {
  var desk = open("{lee},arrived", "10:00", 20)
  desk.press(:turn_page(:forward))
  desk.wait(14s)
  expect desk.text() == "Room 2 Mrs Lee"
  if each(true, false) { desk.wait(1s) } else { desk.press(:release) }
  expect desk.text() == "Arrived Ana 10:00 >"
}

test "abbreviations bring a notice onto one short line" {
  desk = open("{lee},arrived", "10:00", 20, "arrived = arr\nAna = A\nRoom = r\nMrs Lee = ML")
  expect desk.text() == "arr A 10:00 r 2 ML"
}

test "the end of a short display doesn't turn Suite 101 into Suite 1" {
  var desk = open("1,10:00,60,Suite 101,Ana,Lee,started", "10:20", 12)
  expect desk.read_pages() == ["Room >", "Suite 101: >", "40 min"]
}

test "a room with no digit stays whole if it fits on a page" {
  var desk = open("1,11:00,60,Suite B,Ana,Bo,arrived", "11:16", 12)
  expect desk.read_pages() == ["Arrived >", "Ana 11:00 >", "Room >", "Suite B Bo"]
}

test "a room's name that ends a notice needs no cells for the >" {
  room = each("Lotus Garden", "Rosengarten")
  var desk = open("1,12:00,60,{room},Ana,Bo,", "11:16", 12)
  desk.save("1,12:00,60,2,Ana,Bo,")
  desk.press(:release)
  expect desk.read_pages().last_items(2) == ["was Room >", room]
}

test "a room's name that's too wide for a page is divided between its words" {
  var desk = open("1,11:00,60,Lavender Garden Suite,Ana,Bo,arrived", "11:16", 12)
  expect desk.read_pages()[2..] == ["Room >", "Lavender >", "Garden >", "Suite Bo"]
}

test "a timer's minutes aren't parted from their unit" {
  var desk = open("{lee},started\n2,11:00,30,1,Ben,Bo,started", "11:12", 12)
  expect desk.read_pages()[..2] == ["Overrun >", "12 min >"]
  desk.press(:show_timers)
  expect desk.read_pages()[..3] == ["Room 2: >", "12 min >", "over, >"]
}

const busy = "{lee},started\n2,11:00,30,1,Ben,Bo,arrived\n3,10:50,30,3,Cat,Cy,"

test "stepping goes round the unread notices by rank, and leaves them unread" {
  var desk = open(busy, "11:02")
  for (direction, text) in [
    (Direction.forward, "Arrived Ben 11:00 Room 1 Bo +2"),
    (Direction.forward, "Late Cat 10:50 Room 3 Cy +2"),
    (Direction.forward, "Overrun 2 min Room 2 Ana Mrs Lee +2"),
    (Direction.back, "Late Cat 10:50 Room 3 Cy +2"),
  ] {
    desk.press(:step(direction))
    expect desk.text() == text
  }

  desk.wait(15s)
  expect desk.text() == "Overrun 2 min Room 2 Ana Mrs Lee +2"
}

test "the count of other notices never takes a page of its own" {
  expect open(busy, "11:02", 35).text() == "Overrun 2 min Room 2 Ana Mrs Lee +2"
  expect open(busy, "11:02", 34).text() == "Overrun 2 min Room 2 Ana Mrs Lee"
}

test "dismissing a notice brings up the next, and in the end the timers" {
  var desk = open(busy, "11:02")
  for text in ["Arrived Ben 11:00 Room 1 Bo +1", "Late Cat 10:50 Room 3 Cy", "Room 2: 2 min over"] {
    desk.wait(1s)
    expect desk.press(:dismiss) and desk.text() == text
  }

  desk.wait(1s)
  expect not desk.press(:dismiss)
  expect desk.press(:step(:forward)) and desk.text() == "No unread notices"
}

test "a key that was meant for the last notice doesn't dismiss an overrun" {
  var desk = open("{lee},arrived", "11:10")
  desk.save("{lee},started")
  desk.wait(5s)

  // Nor does the key's repeating, however long it's held down.
  for _ in 0..100 {
    expect not desk.press(:dismiss)
    desk.now += 100ms
  }

  expect desk.text() == "Overrun 10 min Room 2 Ana Mrs Lee"
}

test "r doesn't dismiss an overrun whose room has never been on the line" {
  var desk = open("{lee},started\n2,10:00,60,3,Ben,Bo,started", "11:02", 20)

  // Both begin alike, so it seems that the first press did nothing.
  for _ in 0..2 {
    desk.wait(1s)
    expect desk.text() == "Overrun 2 min >"
    desk.press(:dismiss)
  }

  expect desk.board.newsroom.inbox.unread.size == 2
  desk.wait(1s)
  expect desk.read_pages() == ["Overrun 2 min >", "Room 2 Ana Mrs Lee"]
  expect desk.press(:dismiss) and desk.read_pages() == ["Overrun 2 min >", "Room 3 Ben Bo"]
}

test "r on what was held doesn't dismiss the overrun that came meanwhile" {
  var desk = open("{lee},started", "10:58")
  desk.press(:hold)
  desk.wait(4m)
  expect not desk.press(:dismiss)
  desk.press(:release)
  expect desk.text() == "2 min left Room 2 Ana Mrs Lee"
  expect desk.press(:dismiss) and desk.text() == "Overrun 2 min Room 2 Ana Mrs Lee"
}

test "r on what was held doesn't dismiss a change that was made and undone meanwhile" {
  var desk = open("{lee},arrived", "10:00", 80)
  desk.press(:hold)
  desk.save("1,10:00,60,3,Ana,Mrs Lee,arrived")
  desk.save("{lee},arrived")
  desk.wait(1s)
  desk.press(:release)
  expect desk.press(:dismiss) and desk.text() == "Arrived Ana 10:00 Room 2 Mrs Lee was Room 3"
}

test "r on an overrun's old wording leaves its correction unread" {
  var desk = open("{lee},started", "11:07", 80)
  (row, corrected) = each(
    ("1,10:00,60,3,Ana,Mrs Lee,started", "Overrun 7 min Room 3 Ana Mrs Lee was Room 2"),
    ("{lee},started 10:01", "Overrun 6 min Room 2 Ana Mrs Lee"),
  )
  desk.press(:hold)
  desk.save(row)
  desk.wait(10s)
  desk.press(:release)
  expect desk.text() == "Overrun 7 min Room 2 Ana Mrs Lee"
  expect desk.press(:dismiss) and desk.text() == corrected
  expect desk.board.newsroom.inbox.unread.size == 1
}

test "the notice that's dismissed is the one on the line, even if the last one read the same" {
  var desk = open("{lee},arrived", "10:00", 32)
  desk.save("2,10:00,60,2,Ana,Mrs Lee,arrived")
  desk.wait(10s)
  expect desk.text() == "Arrived Ana 10:00 Room 2 Mrs Lee"
  expect desk.press(:dismiss) and desk.text() == "Removed Ana 10:00 Room 2 Mrs Lee"
}

test "the timers can be asked for, and warn of a problem with the file" {
  var desk = open("{lee},started\n2,oops,,,,,", "10:20")
  expect desk.text() == "File problem: line 3: bad start"
  desk.press(:show_timers)
  expect desk.text() == "Check file. Room 2: 40 min"
}

test "at midnight, a late session's timer runs on, and a morning one's starts again" {
  var desk = open("{lee},started\n2,23:30,60,1,Ben,Bo,started", "23:59", 80)
  expect desk.keys("t") == "Room 2: 779 min over, Room 1: 31 min"
  desk.wait(1m)
  expect told(desk)
    == ["Overran 779 min Room 2 Ana Mrs Lee", "Started Room 2 Ana Mrs Lee ends 11:00"]
  expect desk.keys("t") == "Room 1: 30 min, Room 2: 660 min"
}

test "pressing an initial again goes round the therapists who share it" {
  var desk = open("{lee},arrived\n2,12:00,30,1,Ben,Bo,\n3,9:00,30,3,Amir,Cy,done", "9:55")
  for text in [
    "Amir: nothing more today",
    "Ana: 10:00 Room 2 Mrs Lee here",
    "Amir: nothing more today",
  ] {
    expect desk.press(:show_next_hour('A')) and desk.text() == text
  }

  expect not desk.press(:show_next_hour('Z')) and desk.text() == "Amir: nothing more today"
  desk.press(:show_next_hour(none))
  desk.press(:show_next_hour(none))
  expect desk.text() == "Ben: free until 12:00"
  desk.wait(15s)
  expect desk.text() == "Arrived Ana 10:00 Room 2 Mrs Lee"
}

test "j goes round the appointments, from the first that isn't over" {
  var desk = open(example_day, "11:02", 80)
  for entry in [
    "Ana 10:00 Room 2 Mrs Lee 2 min over",
    "Ben 10:30 Room 1 Ms Varga ends 11:20",
    "Carla 11:00 Room 3 Mr Diaz here",
    "Ana 11:15 Room 2 Dr Shah booked",
    "Ben 13:00 Room 1 Mrs Novak booked",
    "Ben 9:00 Room 1 Mr Okafor done",
  ] {
    expect desk.keys("j") == entry
  }

  expect desk.keys("k") == "Ben 13:00 Room 1 Mrs Novak booked"
  expect desk.keys(each("tk", "nnk", "nnj")) == "Ana 10:00 Room 2 Mrs Lee 2 min over"
}

test "from a next hour, j and k keep to that therapist" {
  var desk = open(example_day.replace("Ben,Mrs", "BEN,Mrs"), "11:02", 80)
  expect desk.keys("Bj") == "Ben 10:30 Room 1 Ms Varga ends 11:20"
  expect desk.keys("j") == "BEN 13:00 Room 1 Mrs Novak booked"
  expect desk.keys("k") == "Ben 10:30 Room 1 Ms Varga ends 11:20"
  expect desk.keys("k") == "Ben 9:00 Room 1 Mr Okafor done"
}

test "entries go by booked start and then by the file, from the very first if all are over" {
  var desk =
    open("3,9:00,30,1,Ben,Cy,\n2,9:00,30,1,Ben,Bo,cancelled\n1,8:00,30,1,Ben,Al,done", "9:30")
  expect desk.keys(each("j", "k")) == "Ben 8:00 Room 1 Al done"
  expect desk.keys("j") == "Ben 9:00 Room 1 Cy missed"
  expect desk.keys("j") == "Ben 9:00 Room 1 Bo cancelled"
}

test "j begins afresh if the entry's row has gone, and is refused if they all have" {
  var desk = open(busy, "11:02")
  expect desk.keys("jj") == "Cat 10:50 Room 3 Cy late"
  desk.save("{lee},started 10:02")
  expect desk.keys("j") == "Ana 10:00 Room 2 Mrs Lee ends 11:02"
  desk.save("")
  expect desk.keys("j") == "bell"
}

test "j begins afresh if the entry's row has left the therapist that it keeps to" {
  var desk = open(piled_up_day, "11:16", 80)
  expect desk.keys("Bjj") == "Ben 13:00 Room 1 Mrs Novak booked"
  desk.save(piled_up_day.replace("Ben,Mrs Novak", "Ana,Mrs Novak"))
  for _ in 0..2 {
    expect desk.keys("j") == "Ben 10:30 Room 1 Ms Varga ends 11:20"
  }
}

test "among equal starts, a row that can't be read comes last" {
  rows = "1,12:00,60,2,Ana,Al,\n2,12:00,60,1,Ben,Bo,"
  var desk = open(rows, "11:16", 80)
  desk.save(rows.replace("Al,", "Al,oops"))
  expect desk.keys("j") == "Check file. Ben 12:00 Room 1 Bo booked"
  expect desk.keys("j") == "Check file. Ana 12:00 Room 2 Al booked"
}

test "an entry warns of a problem, stays for its pause and gives way, like any report" {
  var desk = open("{lee},\n2,oops,,,,,", "10:00", 80)
  desk.keys("j")
  desk.save("{lee},arrived")
  desk.wait(14s)
  expect desk.text() == "Check file. Ana 10:00 Room 2 Mrs Lee booked"
  desk.wait(1s)
  expect desk.text() == "Arrived Ana 10:00 Room 2 Mrs Lee"
}

// The words of the notices and reports on a busy day with a bad row, without punctuation.
fn words_written(short_forms: Str) -> Set<Text> {
  var desk = open("{busy}\n4,oops,,,,,", "11:02", 200, short_forms), words = Set<Text>()
  commands = [Command.show_timers]
    + List.filled(4, Command.step(:forward))
    + List.filled(3, Command.browse(:forward))
    + List.filled(3, Command.show_next_hour(none))
  for command in commands {
    desk.press(command)
    for word in desk.text().split_in(ascii_set_where(byte => not byte.is_letter())) {
      if not word.is_empty() { words.add(word) }
    }
  }

  words
}

test "every word of a notice or a report can be abbreviated" {
  for word in words_written("") { expect not words_written("{word} = #").has(word) }
}

fn help_pages(width: Width, short_forms: Str) -> List<Text> {
  var desk = open(piled_up_day, "11:16", width, short_forms)
  desk.press(:show_help)
  desk.read_pages()
}

test "abbreviations don't rename the keys in the help" {
  short_forms = "left = l\nr = x"
  expect open(piled_up_day, "11:16", 80, short_forms).text() == "4 min l Room 1 Ben Ms Varga +2"
  expect help_pages(80, short_forms) == help_pages(80, "")
}

test "the help reads the same, even if all its words have abbreviations" (width: DisplayWidth) {
  words = help_pages(1000, "")[0].split_in(ascii_set(" :,")).filter(word => not word.is_empty())
  short_forms = Set.of(words.map(word => "{word.lower_ascii()} = #")).keys().join("\n")
  expect help_pages(width, short_forms) == help_pages(width, "")
}

// The key that clears the notices.
import ./front_desk { Desk, open, told }
import ./layout { Width }
import ./samples { diaz_arrival, example_day, lee_overrun, piled_up_day }

const timers = "Room 1: 4 min"

const pile: List<Text> = [
  "4 min left Room 1 Ben Ms Varga",
  diaz_arrival,
  "Late Ana 11:10 Room 2 Dr Shah",
]

fn piled_up(width: Width = 80) -> Desk { open(piled_up_day, "11:16", width) }

test "c clears the notices, and is refused once there are none" {
  var desk = piled_up()
  expect told(desk) == pile
  expect desk.keys("c") == timers and desk.keys("n") == "No unread notices"
  expect desk.keys("c") == "bell" and desk.text() == "No unread notices"
}

test "c works from any line" {
  var desk = piled_up()
  expect desk.keys(each("nnc", "tc", "jc", "Bc", "?c")) == timers and told(desk).is_empty()
}

test "c works from any page" {
  var desk = piled_up(20)
  expect desk.text() == "4 min left Room 1 >"
  expect desk.keys(each("c", ".c")) == timers and told(desk).is_empty()
}

test "a cleared notice doesn't come back as its timer ticks, but its successor is told" {
  var desk = piled_up()
  desk.keys("c")
  desk.wait(1m)
  expect desk.text() == "Room 1: 3 min" and told(desk).is_empty()
  desk.wait(3m)
  expect desk.text() == "Time up Room 1 Ben Ms Varga" and told(desk) == [desk.text()]
}

test "a change after clearing tells only of what has changed since" {
  var desk = piled_up()
  desk.save(piled_up_day.replace("13:00,90,1", "13:30,90,1"))
  expect told(desk).size == 4 and desk.keys("c") == timers
  desk.save(piled_up_day.replace("13:00,90,1", "13:30,90,3"))
  expect told(desk) == ["Changed Ben 13:30 Room 3 Mrs Novak was Room 1"]
}

test "a cleared notice doesn't keep its place in the order" {
  var desk = piled_up()
  desk.keys("c")
  shah_here = piled_up_day.replace("Dr Shah,", "Dr Shah,arrived")
  desk.save(shah_here)
  desk.save(shah_here.replace("30,3", "30,4"))
  expect told(desk)
    == ["Arrived Ana 11:10 Room 2 Dr Shah", "Arrived Carla 11:00 Room 4 Mr Diaz was Room 3"]
}

test "u after c takes back the last mark, and not the clearing" {
  var desk = piled_up()
  expect desk.keys("ns") == "Carla 11:00 Room 3 Mr Diaz ends 11:46"
  expect desk.keys("c") == "Room 1: 4 min, Room 3: 30 min" and desk.keys("u") == "bell"
  expect desk.keys("Cju") == "Carla 11:00 Room 3 Mr Diaz here" and told(desk) == [diaz_arrival]
}

test "c is refused in the line's first second, and C is still an initial" {
  var desk = piled_up()
  desk.keys("n")
  desk.now += 500ms
  expect not desk.press(:clear) and desk.text() == "{diaz_arrival} +2"
  expect desk.keys("C") == "Carla: 11:00 Room 3 Mr Diaz here" and told(desk) == pile
}

test "c is refused on a held line" {
  var desk = piled_up()
  expect desk.keys(" c") == "bell" and told(desk) == pile
}

test "c that's held down doesn't clear the news that comes meanwhile" {
  var desk = piled_up()
  desk.keys(each("c", "ctc"))
  for repeat in 0..30 {
    desk.now += 100ms
    if repeat == 20 {
      desk.save(piled_up_day.replace("Dr Shah,", "Dr Shah,arrived"))
    }

    expect not desk.press(:clear)
  }

  expect told(desk) == ["Arrived Ana 11:10 Room 2 Dr Shah"]
}

test "warnings and missed bookings are cleared as if they'd been read" {
  var desk = open("1,9:00,30,1,Ben,Bo,\n2,oops,,,,,", "10:00")
  desk.board.follow_saving(true)
  expect told(desk).size == 3 and desk.keys("ccc") == "Check file. No sessions running"
  desk.board.follow_saving(true)
  desk.wait(1m)
  expect told(desk).is_empty()
  desk.save("1,9:00,30,1,Ben,Bo,\n\n2,oops,,,,,")
  desk.keys("ja")
  expect told(desk)
    == ["File problem: line 4: bad start", "Marks not saved", "Arrived Ben 9:00 Room 1 Bo"]
}

test "c leaves a file problem and a missed booking until each is on the line" {
  var desk = piled_up()
  desk.keys("ct")
  added = "6,2:00,60,1,Ben,Mr Ito,\n7,oops,60,1,Ben,Mr Oz,"
  desk.save("{piled_up_day.replace("Shah,", "Shah,arrived")}\n{added}")
  (problem, missed) = ("File problem: line 8: bad start", "Missed Ben 2:00 Room 1 Mr Ito")
  expect desk.keys("c") == problem and told(desk) == [problem, missed]
  expect desk.keys("tc") == "bell" and told(desk) == [problem, missed]
  expect desk.keys("\rc") == missed
  expect desk.keys("c") == "Check file. {timers}" and told(desk).is_empty()
}

test "c leaves a failure to save until it's on the line" {
  var desk = piled_up()
  expect desk.keys("ns") == "Carla 11:00 Room 3 Mr Diaz ends 11:46"
  desk.board.follow_saving(true)
  expect desk.keys("c") == "Marks not saved" and told(desk) == [desk.text()]
}

test "c leaves a problem or a missed booking that has replaced the notice on the line" {
  (row, changed, latest) = each(
    ("1,9:50,11,1,Ben,Bo,", "1,9:50,10,1,Ben,Bo,", "Missed"),
    ("1,9:00,30,1,Ben,Bo,", "1,9:00,30,2,Ben,Bo,", "Missed"),
    ("1,oops,30,1,Ben,Bo,", "1,9:00,oops,1,Ben,Bo,", "File problem"),
  )
  var desk = open(row, "10:00", 80)
  desk.save(changed)
  expect desk.keys("c") == "bell" and told(desk)[0].starts_with(latest)
}

test "like r, c takes a file problem or a missed booking from any of its pages" {
  var desk = open(each("1,oops,30,1,Ben,Bo,", "1,9:00,30,1,Ben,Bo,"), "10:00", 12)
  expect desk.keys(each("c", ".c")) != "bell" and told(desk).is_empty()
}

test "the help has c after r" {
  var desk = piled_up(300)
  expect desk.keys("?").contains(" r: mark read, c: clear, ")
}

test "c leaves an overrun that isn't on the line, and that's then the news" {
  var desk = open(example_day, "11:02", 80)
  expect desk.keys(each("nc", "tc", "jc", "Ac", "?c")) == lee_overrun
    and told(desk) == [lee_overrun]
  expect desk.keys("tc") == "bell" and told(desk) == [lee_overrun]
}

test "c leaves an Overran until it's on the line" {
  var desk = open(example_day, "11:02", 80)
  expect desk.keys("jdc") == "Overran 2 min Room 2 Ana Mrs Lee" and told(desk) == [desk.text()]
  expect desk.keys("c") == "Room 1: 18 min" and told(desk).is_empty()
}

test "c takes an overrun only from its last page, and it's back at its fifth minute" {
  var desk = open(example_day, "11:02", 20)
  expect desk.keys("c") == "Overrun 2 min >" and told(desk) == [lee_overrun]
  expect desk.keys("c") == "bell" and told(desk) == [lee_overrun]
  expect desk.keys(".c") != "bell" and told(desk).is_empty()
  desk.wait(3m)
  expect told(desk) == ["Overrun 5 min Room 2 Ana Mrs Lee"]
}

test "c takes no overrun but the one on the line, even if it's held down" {
  var desk = open("{example_day}\n7,10:00,60,4,Di,Bo,started", "11:02", 80)
  expect desk.keys("c") == "Overrun 2 min Room 4 Di Bo"
  for _ in 0..30 {
    desk.now += 100ms
    expect not desk.press(:clear)
  }

  expect told(desk) == ["Overrun 2 min Room 4 Di Bo"]
}

test "c on an overrun's old wording leaves the new one unread" {
  var desk = open(example_day, "11:02", 80)
  is_alone = each(false, true)
  if is_alone { desk.keys("tc") }
  desk.keys(" ")
  (time, room, latest) = each(
    (3m, "2", "Overrun 5 min Room 2 Ana Mrs Lee"),
    (1s, "4", "Overrun 2 min Room 4 Ana Mrs Lee was Room 2"),
  )
  desk.wait(time)
  desk.save(example_day.replace("10:00,60,2", "10:00,60,{room}"))
  expect desk.keys("\rc") == (if is_alone { "bell" } else { latest }) and told(desk) == [latest]
}

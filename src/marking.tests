// The marking keys, on the example day.
import ./front_desk { Desk, open, told }
import ./layout { Width }
import ./samples { diaz_arrival, example_day, lee_overrun, piled_up_day }

const overran = "Overran 2 min Room 2 Ana Mrs Lee"
const diaz = "4,11:00,30,3,Carla,Mr Diaz,arrived"

fn example(width: Width = 80) -> Desk { open(example_day, "11:02", width) }

test "an arrival is marked, and taken back" {
  var desk = example()
  expect desk.keys("Ajja") == "Ana 11:15 Room 2 Dr Shah here"
  expect told(desk) == [lee_overrun, diaz_arrival, "Arrived Ana 11:15 Room 2 Dr Shah"]
  expect desk.keys("a") == "bell" and desk.keys("d") == "bell"
  expect desk.keys("u") == "Ana 11:15 Room 2 Dr Shah booked"
  expect told(desk) == [lee_overrun, diaz_arrival, "Booked Ana 11:15 Room 2 Dr Shah"]
  expect desk.keys("u") == "bell"

  // It still keeps to Ana.
  expect desk.keys("j") == "Ana 10:00 Room 2 Mrs Lee 2 min over"
}

test "a session is started from its client's arrival" {
  var desk = example()
  expect desk.keys("ns") == "Carla 11:00 Room 3 Mr Diaz ends 11:32"
  expect told(desk) == [lee_overrun]
  expect desk.keys("C") == "Carla: Room 3 ends 11:32"
}

test "a client who's late or has missed it can still arrive, and gets the full length" {
  (now, end) = each(("10:10", "11:10"), ("12:00", "13:00"))
  var desk = open("1,10:00,60,2,Ana,Mrs Lee,", now)
  expect desk.keys(each("s", "as")) == "Ana 10:00 Room 2 Mrs Lee ends {end}"
}

test "d on an overrun's last page dismisses it" {
  var desk = example()
  expect desk.keys("d") == "Ana 10:00 Room 2 Mrs Lee done" and told(desk) == [diaz_arrival]
  desk.keys("u")
  expect told(desk) == [lee_overrun, diaz_arrival]
}

test "d on an overrunning session's entry leaves its overrun unread" {
  var desk = example(each(80, 20))
  desk.keys("jd")
  expect told(desk) == [overran, diaz_arrival]
  desk.keys("u")
  expect told(desk) == [lee_overrun, diaz_arrival]
}

test "d on an overrun's wording from before its fifth minute leaves it unread" {
  var desk = example()
  desk.keys(" ")
  desk.wait(3m)
  expect desk.keys("\rd") == "Ana 10:00 Room 2 Mrs Lee done"
  expect told(desk) == ["Overran 5 min Room 2 Ana Mrs Lee", diaz_arrival]
}

test "a marked start lasts through corrections, until the desk gives a real one" {
  var desk = example()
  desk.keys("ns")
  for (row, entry) in [
    ("4,11:00,30,3,Carla,Mr Diaz,started", "Carla 11:00 Room 3 Mr Diaz ends 11:32"),
    ("4,11:00,30,3,Carla,Mr Dias,started", "Carla 11:00 Room 3 Mr Dias ends 11:32"),
    ("4,11:05,30,3,Carla,Mr Dias,started", "Carla 11:05 Room 3 Mr Dias ends 11:32"),
    ("4,11:05,30,3,Carla,Mr Dias,started 11:01", "Carla 11:05 Room 3 Mr Dias ends 11:31"),
    ("4,11:05,30,3,Carla,Mr Dias,cancelled", "Carla 11:05 Room 3 Mr Dias cancelled"),
  ] {
    desk.save(example_day.replace(diaz, row))
    expect desk.keys("Cj") == entry
  }
}

test "u takes back a mark that a cancellation outranks" {
  var desk = open(piled_up_day, "11:16", 80)
  desk.keys("ns")
  desk.save(piled_up_day.replace("Diaz,arrived", "Diaz,cancelled"))
  for keys in ["Cj", "u"] {
    expect desk.keys(keys) == "Carla 11:00 Room 3 Mr Diaz cancelled"
  }

  expect desk.keys("u") == "bell"
  desk.save(piled_up_day)
  expect desk.keys("Cj") == "Carla 11:00 Room 3 Mr Diaz here"
}

test "rows that are used again lose their marks" {
  var desk = example()
  desk.keys("d\rs")
  rebooked = example_day.replace("2,10:00,60,2,Ana,Mrs Lee,started", "2,15:00,60,2,Ana,Mrs Lee,")
  desk.save(rebooked.replace(diaz, "4,11:30,30,3,Carla,Ms Bo,"))
  expect desk.keys("Ajj") == "Ana 15:00 Room 2 Mrs Lee booked"
  expect desk.keys("Cj") == "Carla 11:30 Room 3 Ms Bo booked"
  expect told(desk)
    == ["Booked Ana 15:00 Room 2 Mrs Lee", "Changed Carla 11:30 Room 3 Ms Bo was at 11:00 Mr Diaz"]
}

test "a key doesn't mark a held line, or wording that a save has overtaken" {
  var desk = example()
  desk.keys("Ajj ")
  expect desk.keys("a") == "bell"
  desk.save(example_day.replace("Dr Shah", "Mr Ito"))
  expect desk.keys("a") == "bell" and desk.keys("\ra") == "bell"
  expect desk.text() == "Ana 11:15 Room 2 Dr Shah booked"
  expect desk.keys("Ajj") == "Ana 11:15 Room 2 Mr Ito booked"
}

test "a key doesn't mark a row that has gone or has another status, even if it's put back" {
  var desk = example()
  desk.keys(each("n", "Cj"))
  desk.save(example_day.replace(diaz, each("", "4,11:00,30,3,Carla,Mr Diaz,")))
  if each(true, false) { desk.save(example_day) }
  expect desk.keys("s") == "bell"
}

test "a change to another row doesn't stop a marking key" {
  var desk = example()
  desk.keys("n")
  desk.save("0,8:00,30,3,Carla,Al,\n{example_day}")
  expect desk.keys("s") == "Carla 11:00 Room 3 Mr Diaz ends 11:32"
}

test "a notice that a save has left as it was can be marked once its pause is over" {
  var desk = open("1,10:00,60,2,Ana,Mrs Lee,", "10:00")
  expect desk.keys("ja\r") == "Arrived Ana 10:00 Room 2 Mrs Lee"
  desk.save("1,10:00,60,2,Ana,Mrs Lee,arrived")
  expect desk.keys("s") == "bell"
  desk.wait(5s)
  expect desk.keys("s") == "Ana 10:00 Room 2 Mrs Lee ends 11:00"
}

test "no key marks an Overran, or a line that isn't about one appointment" {
  var desk = example()
  expect desk.keys("jd\r") == overran
  desk.keys(each("", "t", "C", "?"))
  expect desk.keys(each("a", "s", "d", "u")) == "bell"
}

test "a session that's finished while another row has its id can be brought back" {
  var desk = example()
  desk.save("2,15:00,30,1,Ben,Bo,\n{example_day}")
  expect desk.keys("d") == "Check file. Ana 10:00 Room 2 Mrs Lee done"
  expect desk.keys("u") == "Check file. Ana 10:00 Room 2 Mrs Lee 2 min over"
}

test "u that's held down takes back only one mark" {
  var desk = example()
  expect desk.keys("Ajjasu") == "Ana 11:15 Room 2 Dr Shah here"
  for _ in 0..100 {
    desk.now += 100ms
    expect not desk.press(:mark(:undo))
  }

  desk.now += 1s
  expect desk.press(:mark(:undo))
}

test "the help lists the keys that browse and mark" {
  var desk = example(300)
  expect desk.keys("?").contains(" {each("j", "k", "a", "s", "d", "u")}: ")
}

const overruns_alike = "1,10:00,60,2,Ana,Mrs Lee,started\n2,10:00,60,1,Ben,Ms Varga,started"

test "d on a first page doesn't end the session of a colleague whose notice begins alike" {
  var desk = open(overruns_alike, "11:02", 20)
  expect desk.keys("n") == "Overrun 2 min >"
  expect desk.keys(".") == "Room 1 Ben Ms Varga"
  expect desk.keys(",") == "Overrun 2 min >"
  desk.wait(each(0s, 15s))
  expect desk.keys("d") == "bell" and desk.text() == "Overrun 2 min >"
  expect desk.board.newsroom.appointments.all(current => current.status is :started(_))
}

test "s on a first page doesn't start another client whose notice begins alike" {
  var desk = open(overruns_alike.replace("started", "arrived"), "10:00", 12)
  expect desk.keys("n.,") == "Arrived >"
  desk.wait(15s)
  expect desk.keys("s") == "bell" and desk.board.newsroom.marks.by_id.is_empty()
}

test "a notice is marked from its last page, and an entry from any" {
  var desk = open(overruns_alike, "11:02", 20)
  (keys, line, timer) = each(
    ("n.", "Room 1 Ben Ms Varga", "Room 2: 2 min over"),
    ("j", "Ana 10:00 Room 2 >", "Room 1: 2 min over"),
  )
  expect desk.keys(keys) == line
  expect desk.keys("d") != "bell" and desk.keys("t") == timer
}

test "a key that's refused on an earlier page doesn't start the guarding second again" {
  var desk = example(20)
  expect desk.keys("d") == "bell" and told(desk) == [lee_overrun, diaz_arrival]
  expect desk.press(:turn_page(:forward)) and desk.press(:mark(:finish))
}

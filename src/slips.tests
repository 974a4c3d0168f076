// Slips at the desk, which mustn't cost a timer, a mark or another row.
import ./front_desk { open, told }
import ./samples { piled_up_day }

const varga = "2,10:30,45,1,Ben,Ms Varga,started 10:35"

fn with_lost_comma() -> Text {
  piled_up_day.replace(
    varga,
    each("2,10:30,45,1,Ben,Ms Varga started 10:35", "2,10:30,451,Ben,Ms Varga,started 10:35"),
  )
}

test "a lost comma is reported, and doesn't stop its row's timer" {
  var desk = open(piled_up_day, "11:20", 80)
  desk.keys("c")
  desk.save(with_lost_comma())
  expect told(desk) == ["File problem: line 3: too few cells"]
  expect desk.keys("t") == "Check file. Room 1: 0 min"
  desk.wait(1m)
  expect told(desk)[0] == "Overrun 1 min Room 1 Ben Ms Varga"
}

test "nor erase its mark" {
  var desk = open(piled_up_day, "11:26", 80)
  desk.keys("d")
  desk.save(with_lost_comma())
  desk.save(piled_up_day)
  expect desk.keys("Bjk") == "Ben 10:30 Room 1 Ms Varga done"
}

test "a row needs all its cells, even an empty status" {
  var desk = open(piled_up_day, "11:16", 80)
  desk.keys("c")
  desk.save("{piled_up_day}\n6,14:00,60,1,Ben,Mr Ito")
  expect told(desk) == ["File problem: line 7: too few cells"]
  desk.save("{piled_up_day}\n6,14:00,60,1,Ben,Mr Ito,")
  expect told(desk) == ["Booked Ben 14:00 Room 1 Mr Ito"]
}

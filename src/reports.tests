import ./layout { joined }
import ./samples { at, file_of }

const day = """
  1,10:00,60,2,Ana,Mrs Lee,started 10:05
  2,9:30,45,1,Ben,Bo,started
  3,11:15,30,3,Ana,Cy,arrived
  4,9:00,30,3,Ana,Di,done
  """

test "timers are listed by when they're due" {
  expect joined(timers(file_of(day).appointments, at("10:20")))
    == "Room 1: 5 min over, Room 2: 45 min"
  expect joined(timers([], at("10:20"))) == "No sessions running"
}

fn hour(rows: Str, therapist: Str, now: Str) -> Text {
  joined(next_hour(file_of(rows).appointments, therapist, at(now)))
}

test "the next hour has the running session, and those due up to sixty minutes from now" {
  expect hour(day, "Ana", "10:14") == "Ana: Room 2 ends 11:05"
  expect hour(day, "Ana", "10:15") == "Ana: Room 2 ends 11:05, 11:15 Room 3 Cy here"
  expect hour(day, "Ben", "10:20") == "Ben: Room 1: 5 min over"
}

test "the next hour is in order, without what's cancelled or missed" {
  rows = """
    1,10:45,30,1,Ana,Al,
    2,10:30,15,1,Ana,Bo,cancelled
    3,9:50,30,1,ANA,Cy,
    4,9:00,30,1,Ana,Di,
    5,14:00,30,1,Ana,Ed,
    6,13:00,30,1,Ana,Flo,cancelled
    """
  expect hour(rows, "Ana", "10:00") == "Ana: 9:50 Room 1 Cy late, 10:45 Room 1 Al"
  expect hour(rows, "Ana", "11:15") == "Ana: free until 14:00"
  expect hour(rows, "Ana", "14:30") == "Ana: nothing more today"
}

test "therapists are found by their initial, whatever its case or accent" {
  names = ["Eve", "Ben", "Émile", "eve"]
  rows = names.map(name => "{name},9:00,30,1,{name},Bo,").join("\n")
  expect therapists(file_of(rows).appointments, 'E') == ["Eve", "Émile"]
  expect therapists(file_of(rows).appointments, 'É') == ["Émile"]
  expect therapists(file_of(rows).appointments, none) == ["Ben", "Eve", "Émile"]
}

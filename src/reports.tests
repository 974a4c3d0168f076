import ./samples { at, file_of, joined }

const day = """
  1,10:00,60,2,Ana,Mrs Lee,started 10:05
  2,9:30,45,1,Ben,Bo,started
  3,11:15,30,3,Ana,Cy,arrived
  4,9:00,30,3,Ana,Di,done
  """

test "timers are listed by when they're due" {
  expect joined(timers(file_of(day).appointments, at("10:20")))
    == "Room 1: 5 min over, Room 2: 45 min"
  expect joined(timers([], at("10:20"))) == "No sessions running"
}

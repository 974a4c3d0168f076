import ./samples { at, file_of, lee }

fn row_of(text: Str) -> Appointment { file_of(text).appointments[0] }

// Mrs Lee's marks, all made at 10:07.
fn marked(actions: [Action]) -> Marks {
  var marks = Marks.new()
  for action in actions { marks.record(action, row_of("{lee},"), at("10:07")) }
  marks
}

// Takes in a save, and returns the status of its first row.
fn Marks.save(edit self, rows: Str) -> ignorable Status {
  @follow(file_of(rows))
  @applied_to(row_of(rows)).status
}

test "whichever is further along counts, but a cancellation or a real start in the file wins" {
  (by_key, on_time) = (Status.started(at("10:07")), Status.started(at("10:00")))
  for (typed, expected) in [
    ("", [Status.arrived, by_key, :done]),
    ("arrived", [Status.arrived, by_key, :done]),
    ("started", [on_time, by_key, :done]),
    ("started 10:00", [on_time, on_time, :done]),
    ("done", [Status.done, :done, :done]),
    ("cancelled", [Status.cancelled, :cancelled, :cancelled]),
  ] {
    for last, status in expected {
      marks = marked([Action.arrive, :start, :finish][..last + 1])
      expect marks.applied_to(row_of("{lee},{typed}")).status == status
    }
  }
}

fn Marks.allowed(self, row: Str) -> List<Action> {
  Action.all.filter(action => @allows(action, row_of(row)))
}

test "a mark has to move the appointment on, and an undo needs a mark" {
  expect marked([]).allowed("{lee},") == [Action.arrive, :start]
  expect marked([]).allowed("{lee},arrived") == [Action.start]
  expect marked([]).allowed("{lee},started") == [Action.finish]
  expect marked([]).allowed("{lee},{each("done", "cancelled")}").is_empty()
  expect marked([:start]).allowed("{lee},") == [Action.finish, :undo]
  expect marked([:start]).allowed("{lee},cancelled") == [Action.undo]
}

test "marks are taken back one at a time, latest first" {
  expect marked([:arrive, :start, :finish, :undo]) == marked([:arrive, :start])
  expect marked([:start, :finish, :undo, :undo]) == Marks.new()
}

test "marks stay through corrections, even of the client and then the start" {
  var marks = marked([:arrive])
  expect marks.save("1,10:00,30,3,Ben,Mrs Lee,") == :arrived
  expect marks.save("1,10:00,30,3,Ben,Bo,") == :arrived
  expect marks.save("1,12:00,30,3,Ben,Bo,") == :arrived
}

test "marks end for good when the client and the start change at once, even after an absence" {
  var marks = marked([:arrive])
  if each(true, false) { marks.follow(file_of("")) }
  expect marks == marked([:arrive])
  expect marks.save("1,12:00,60,2,Ana,Bo,") == :booked
  expect marks.save("{lee},") == :booked
}

test "a done appointment's marks end when its client or its start changes" {
  typed = each("done", "", "cancelled")
  var marks = if typed == "done" { marked([:start]) } else { marked([:start, :finish]) }
  marks.save("1,10:00,30,3,Ben,Mrs Lee,{typed}")
  expect marks.by_id.size == 1
  expect marks.save(each("1,12:00,60,2,Ana,Mrs Lee,", "1,10:00,60,2,Ana,Bo,")) == :booked
}

test "a row that repeats a marked id neither gets, ends nor replaces its marks" {
  var marks = marked([:start, :finish])
  other = each("1,12:00,30,1,Ben,Bo,", "1,12:00,60,2,Ana,Mrs Lee,")
  expect marks.save("{other}\n{lee},") == :booked and marks.allowed(other).is_empty()
  expect marks.save("{lee},") == :done
}

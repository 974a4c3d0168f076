import ./appointment { Status }
import ./samples { at, lee_booking }

fn stage(status: Status, now: Str) -> Stage {
  stage_of(Appointment { booking: lee_booking(), status }, at(now))
}

test "a client is late after five minutes, and has missed it when it would have ended" {
  expect stage(:booked, "10:04") == :booked
  expect stage(:booked, each("10:05", "10:59")) == :late
  expect stage(:booked, "11:00") == :missed
  expect stage(:arrived, "10:30") == :arrived
}

test "the timer runs from when the session really started" {
  started = Status.started(at("10:10"))
  expect stage(started, each("10:08", "11:04")) == :started(at("11:10"))
  expect stage(started, "11:05") == :ending(5)
  expect stage(started, "11:09") == :ending(1)
  expect stage(started, "11:10") == :time_up
  expect stage(started, "11:11") == :overrun(1)
  expect stage(started, "23:59") == :overrun(769)
}

test "a timer runs through midnight" {
  started = Status.started(at("23:30"))
  expect stage(started, each("23:59", "0:00")) == :started(at("0:30"))
  expect stage(started, "0:33") == :overrun(3)
}

fn about(current: Stage) -> Notice { :update(Update { stage: current, booking: lee_booking() }) }

test "overruns come first, and routine news last" {
  notices = [
    about(:overrun(1)),
    about(:overran(9)),
    Notice.trouble("it's empty"),
    about(:ending(5)),
    about(:arrived),
    about(:late),
    about(:cancelled),
    about(:booked),
    about(:done),
  ]
  for i in 1..notices.size { expect notices[i - 1].rank() < notices[i].rank() }
}

test "time up, unsaved marks, a removal and routine news each rank with their like" {
  expect about(:time_up).rank() == about(:ending(5)).rank()
  expect Notice.unsaved.rank() == Notice.trouble("it's empty").rank()
  expect about(:removed).rank() == about(:cancelled).rank()

  routine = each(Stage.missed, Stage.started(at("11:00")), Stage.done)
  changed = Notice.update(Update { stage: routine, booking: lee_booking(), was: lee_booking() })
  expect about(routine).rank() == about(:done).rank() and changed.rank() == about(:booked).rank()
}

test "a tick isn't news, but five more minutes of overrun are" {
  expect about(:ending(5)).is_same_news(about(:ending(1)))
  expect not about(:ending(1)).is_same_news(about(:time_up))
  expect about(:overrun(1)).is_same_news(about(:overrun(4)))
  expect not about(:overrun(4)).is_same_news(about(:overrun(5)))
  expect not about(:overrun(4)).is_same_news(about(:overran(4)))
}

import random
import ./appointment { Booking }
import ./readout { unread_words }
import ./samples { at, file_of, lee }

fn opened(rows: Str, now: Str) -> Newsroom { Newsroom.new(file_of(rows), at(now)) }

fn Newsroom.told(self) -> List<Text> { unread_words(self) }

fn Newsroom.save(edit self, rows: Str) { @follow(file_of(rows), @now) }

fn Newsroom.wait_until(edit self, now: Str) { @follow(none, at(now)) }

fn Newsroom.read_all(edit self) {
  for news in @inbox.ranked() { @dismiss(news) }
}

test "at the start, only what needs someone is news" {
  rows = [
    "1,8:00,30,1,Ana,Al,done",
    "2,8:30,30,1,Ana,Bo,",
    "3,9:00,30,1,Ana,Cy,cancelled",
    "4,9:50,30,1,Ana,Di,",
    "5,10:15,30,2,Ben,Ed,arrived",
    "6,9:00,58,2,Ben,Flo,started",
    "7,9:30,60,3,Cat,Gus,started",
    "8,14:00,60,3,Cat,Hal,",
  ]
  expect opened(rows.join("\n"), "10:00").told() == [
    "Overrun 2 min Room 2 Ben Flo",
    "Arrived Ben 10:15 Room 2 Ed",
    "Late Ana 9:50 Room 1 Di",
    "Missed Ana 8:30 Room 1 Bo",
  ]
}

test "each step of a visit replaces the one before" {
  var newsroom = opened("{lee},", "10:00")
  newsroom.wait_until("10:05")
  expect newsroom.told() == ["Late Ana 10:00 Room 2 Mrs Lee"]
  newsroom.save("{lee},arrived")
  expect newsroom.told() == ["Arrived Ana 10:00 Room 2 Mrs Lee"]
  newsroom.save("{lee},started 10:05")
  expect newsroom.told() == ["Started Room 2 Ana Mrs Lee ends 11:05"]
  newsroom.wait_until("11:00")
  newsroom.wait_until("11:02")
  expect newsroom.told() == ["3 min left Room 2 Ana Mrs Lee"]
  newsroom.wait_until("11:06")
  expect newsroom.told() == ["Overrun 1 min Room 2 Ana Mrs Lee"]
}

test "an unread overrun outlasts whatever happens to its row" {
  var newsroom = opened("{lee},started", "11:07")
  (row, successor) = each(
    ("{lee},done", "Done Room 2 Ana Mrs Lee"),
    ("{lee},cancelled", "Cancelled Ana 10:00 Room 2 Mrs Lee"),
    ("", "Removed Ana 10:00 Room 2 Mrs Lee"),
    ("{lee},started 10:30", "Started Room 2 Ana Mrs Lee ends 11:30"),
    ("1,12:00,60,2,Ana,Bo,", "Changed Ana 12:00 Room 2 Bo was at 10:00 Mrs Lee"),
  )
  newsroom.save(row)
  newsroom.wait_until("11:20")
  expect newsroom.told() == ["Overran 7 min Room 2 Ana Mrs Lee", successor]
}

test "another session's overrun under the same id doesn't replace an unread one" {
  var newsroom = opened("{lee},started", "11:07")
  newsroom.save("{lee},done")
  (row, other) = each(
    ("1,10:00,65,1,Ben,Bo,started", "Overrun 2 min Room 1 Ben Bo"),
    ("1,10:00,65,3,Ben,Mrs Lee,started", "Overrun 2 min Room 3 Ben Mrs Lee"),
    ("1,10:00,60,3,Ana,Mrs Lee,started", "Overrun 7 min Room 3 Ana Mrs Lee"),
    ("1,10:00,60,2,Ben,Mrs Lee,started", "Overrun 7 min Room 2 Ben Mrs Lee"),
    ("{lee},started 10:05", "Overrun 2 min Room 2 Ana Mrs Lee"),
  )
  newsroom.save(row)
  expect newsroom.told() == [other, "Overran 7 min Room 2 Ana Mrs Lee"]
}

test "an overrun isn't replaced when one save changes both its client and its booked start" {
  var newsroom = opened("{lee},started", "11:07")
  newsroom.save("1,10:30,30,2,Ana,Dr Shah,started 10:35")
  expect newsroom.told() == [
    "Overrun 2 min Room 2 Ana Dr Shah 30 min was at 10:00 Mrs Lee 60 min",
    "Overran 7 min Room 2 Ana Mrs Lee",
  ]
}

test "a row that keeps its client or its booked start at each save is the same session" {
  var newsroom = opened("{lee},started", "11:07")
  newsroom.save("1,10:00,60,3,Ben,Mrs Lee,started")
  expect newsroom.told() == ["Overrun 7 min Room 3 Ben Mrs Lee was Ana Room 2"]
  newsroom.save("1,10:00,60,3,Ben,Bo,started")
  newsroom.save("1,10:05,60,3,Ben,Bo,started")
  expect newsroom.told() == ["Overrun 2 min Room 3 Ben Bo was Ana at 10:00 Room 2 Mrs Lee"]
}

test "correcting an overrun leaves one notice, and one in the past tense if that ends it" {
  var newsroom = opened("1,10:00,60,2,Ana,Mrs Le,started", "11:07")
  newsroom.save("{lee},started")
  newsroom.save("{lee},started 10:03")
  expect newsroom.told() == ["Overrun 4 min Room 2 Ana Mrs Lee was Mrs Le"]
  newsroom.save("1,10:00,90,2,Ana,Mrs Lee,started 10:03")
  expect newsroom.told() == [
    "Overran 4 min Room 2 Ana Mrs Lee was Mrs Le",
    "Started Room 2 Ana Mrs Lee ends 11:33 90 min was 60 min",
  ]
}

const bo = "2,10:00,60,1,Ben,Bo"

test "a corrected overrun keeps its place, and its changes merge" {
  var newsroom = opened("{lee},started\n{bo},started", "11:07")
  newsroom.save("1,10:00,60,3,Ana,Mrs Lee,started\n{bo},started")
  newsroom.save("1,10:00,60,3,Carla,Mrs Lee,started\n{bo},started")
  expect newsroom.told()
    == ["Overrun 7 min Room 3 Carla Mrs Lee was Ana Room 2", "Overrun 7 min Room 1 Ben Bo"]
}

test "an overrun that was read is unread again once it's corrected" {
  var newsroom = opened("{lee},started", "11:07")
  newsroom.read_all()
  (row, corrected) = each(
    ("1,10:00,60,3,Ana,Mrs Lee,started", "Overrun 7 min Room 3 Ana Mrs Lee was Room 2"),
    ("{lee},started 10:01", "Overrun 6 min Room 2 Ana Mrs Lee"),
  )
  newsroom.save(row)
  expect newsroom.told() == [corrected]
}

test "an overrun that has ended is only replaced once it's corrected back to just what it was" {
  var newsroom = opened("1,10:00,60,2,Ana,Mrs Le,started", "11:07")
  for length in [60, 90, 62] { newsroom.save("1,10:00,{length},2,Ana,Mrs Lee,started") }
  expect newsroom.told() == [
    "Overrun 5 min Room 2 Ana Mrs Lee 62 min was 60 min",
    "Overran 7 min Room 2 Ana Mrs Lee was Mrs Le",
  ]
  newsroom.save("{lee},started")
  expect newsroom.told() == ["Overrun 7 min Room 2 Ana Mrs Lee was Mrs Le"]
}

test "a row that repeats an overrun's id isn't taken for a correction" {
  var newsroom = opened("{lee},started", "11:07")
  newsroom.save("1,10:00,60,3,Ana,Mrs Lee,started\n{lee},started")
  expect newsroom.told()
    == ["Overrun 7 min Room 2 Ana Mrs Lee", "File problem: line 3: id used twice"]
}

test "a session that was marked done by mistake goes on with the overrun that it had" {
  var newsroom = opened("{lee},started", "11:07")
  newsroom.save("{lee},done")
  newsroom.wait_until("11:09")
  newsroom.save("{lee},started")
  expect newsroom.told() == ["Overrun 9 min Room 2 Ana Mrs Lee"]
}

test "a row that's deleted and comes back as an overrun is no longer said to be gone" {
  var newsroom = opened("{lee},", "11:07")
  newsroom.save(each("{lee},cancelled", "{lee},arrived"))
  newsroom.save("")
  newsroom.save("{lee},started")
  expect newsroom.told() == ["Overrun 7 min Room 2 Ana Mrs Lee"]
}

test "an overrun that was read comes back every five minutes, until it's done" {
  var newsroom = opened("{lee},started", "11:01")
  newsroom.read_all()
  newsroom.wait_until("11:04")
  expect newsroom.told().is_empty()
  newsroom.wait_until("11:05")
  expect newsroom.told() == ["Overrun 5 min Room 2 Ana Mrs Lee"]
  newsroom.read_all()
  newsroom.save("{lee},done")
  expect newsroom.told() == ["Done Room 2 Ana Mrs Lee"]
}

test "unread changes merge with each other, and with an arrival" {
  var newsroom = opened("{lee},", "9:00")
  newsroom.save("1,10:30,60,2,Ana,Mrs Lee,")
  newsroom.save("1,11:00,60,2,Ben,Mrs Lee,")
  expect newsroom.told() == ["Changed Ben 11:00 Room 2 Mrs Lee was Ana at 10:00"]
  newsroom.save("1,11:00,60,2,Ben,Mrs Lee,arrived")
  expect newsroom.told() == ["Arrived Ben 11:00 Room 2 Mrs Lee was Ana at 10:00"]
}

test "an unread removal isn't lost when its id is used again" {
  var newsroom = opened("{lee},", "9:00")
  newsroom.save("")
  newsroom.save("1,12:00,60,2,Ben,Bo,")
  expect newsroom.told() == ["Changed Ben 12:00 Room 2 Bo was Ana at 10:00 Mrs Lee"]
}

test "a change after one that was undone still says who had the appointment" {
  var newsroom = opened("{lee},", "9:00")
  for therapist in ["Ben", "Ana", "Cat"] { newsroom.save("1,10:00,60,2,{therapist},Mrs Lee,") }
  expect newsroom.told() == ["Changed Cat 10:00 Room 2 Mrs Lee was Ana"]
}

test "a finished session's unread change isn't passed on to the next use of its row" {
  var newsroom = opened("{lee},", "9:00")
  newsroom.save("1,10:00,60,3,Ana,Mrs Lee,done")
  newsroom.save("1,12:00,60,1,Ben,Bo,")
  expect newsroom.told() == ["Booked Ben 12:00 Room 1 Bo"]
}

test "a new booking is news, and tidying the file isn't" {
  var newsroom = opened("{lee},started\n2,12:00,30,1,Ben,Bo,", "10:30")
  newsroom.save("{lee},done\n2,12:00,30,1,Ben,Bo,cancelled")
  newsroom.save("3,13:00,30,1,Ben,Cy,")
  expect newsroom.told() == ["Cancelled Ben 12:00 Room 1 Bo", "Booked Ben 13:00 Room 1 Cy"]
}

test "a booking that's typed in the past is told, unless it's done or cancelled" {
  var newsroom = opened("", "13:30")
  others = "3,9:00,60,1,Ben,Bo,done\n4,10:00,60,1,Ben,Di,cancelled"
  newsroom.save("2,2:00,60,1,Ana,Dr Shah,\n{others}")
  expect newsroom.told() == ["Missed Ana 2:00 Room 1 Dr Shah"]
  newsroom.save("2,14:00,60,1,Ana,Dr Shah,\n{others}")
  expect newsroom.told() == ["Changed Ana 14:00 Room 1 Dr Shah was at 2:00"]
}

test "a booking that's missed at the start is told, and only again if its row changes" {
  rows = "1,2:00,60,1,Ana,Dr Shah,\n2,8:45,60,2,Ben,Bo,arrived"
  var newsroom = opened(rows, "8:30")
  expect newsroom.told() == ["Arrived Ben 8:45 Room 2 Bo", "Missed Ana 2:00 Room 1 Dr Shah"]
  newsroom.read_all()
  newsroom.wait_until("8:40")
  newsroom.save(rows)
  expect newsroom.told().is_empty()
  newsroom.save(rows.replace("2:00", "3:00"))
  expect newsroom.told() == ["Missed Ana 3:00 Room 1 Dr Shah was at 2:00"]
}

test "a mistyped row is reported until it's mended, and its timer keeps running" {
  var newsroom = opened("{lee},started", "10:30")
  newsroom.save("{lee},strated")
  newsroom.wait_until("11:01")
  expect newsroom.told() == ["Overrun 1 min Room 2 Ana Mrs Lee", "File problem: line 2: bad status"]
  newsroom.save("{lee},started")
  expect newsroom.told() == ["Overrun 1 min Room 2 Ana Mrs Lee"]
}

test "a second mistake is reported, though the first was read and left as it is" {
  var newsroom = opened("9,oops,,,,,\n{lee},", "10:00")
  newsroom.read_all()
  newsroom.save("9,oops,,,,,\n{lee},arived")
  expect newsroom.told() == ["File problem: line 2: bad start, line 3: bad status"]
}

test "a row that repeats a running session's id doesn't stop its timer" {
  var newsroom = opened("{lee},started", "10:30")
  other = each("1,9:00,30,1,Ben,Bo,done", "1,10:30,90,1,Ben,Bo,started", "{lee},")
  newsroom.save(each("{other}\n{lee},started", "{lee},started\n{other}", "{other}\n{lee},strated"))
  newsroom.wait_until("11:01")
  [first, second] = newsroom.told() else panic("expected two notices")
  expect first == "Overrun 1 min Room 2 Ana Mrs Lee" and second.starts_with("File problem: line 3")
}

test "a repeated id doesn't stop a timer whose own row has lost a comma or has a stray quote" {
  var newsroom = opened("{lee},started", "10:30")
  other = "1,9:00,30,1,Ben,Bo,done"
  own = each("{lee} started", "\"{lee},started", "{lee},\"start\"ed")
  newsroom.save(each("{other}\n{own}", "{own}\n{other}"))
  newsroom.wait_until("11:01")
  expect newsroom.told()[0] == "Overrun 1 min Room 2 Ana Mrs Lee"
}

test "a running session's own row can end it while its id is repeated" {
  var newsroom = opened("{lee},started", "10:30")
  newsroom.save("{lee},done\n1,12:00,30,1,Ben,Bo,")
  expect newsroom.told() == ["File problem: line 3: id used twice", "Done Room 2 Ana Mrs Lee"]
}

test "two stray quotes don't swallow the running session between them" {
  var newsroom = opened("2,12:00,30,1,Ben,Bo,\n{lee},started\n3,13:00,30,1,Ben,Cy,", "10:30")
  newsroom.save("2,12:00,30,1,Ben,\"Bo,\n{lee},started\n3,13:00,30,1,Ben,Cy\",")
  newsroom.wait_until("11:01")
  expect newsroom.told() == [
    "Overrun 1 min Room 2 Ana Mrs Lee",
    "File problem: line 2: a quote isn't closed, line 4: a quote isn't closed",
  ]
}

test "midnight doesn't announce yesterday's bookings again" {
  var newsroom = opened("{lee},", "23:59")
  newsroom.read_all()
  newsroom.wait_until("0:00")
  expect newsroom.told().is_empty()
}

fn Newsroom.mark_first(edit self, action: Action) { @mark(action, @rows.value[0]) }

test "a mark makes the file's notices, but its own Started and Done count as read" {
  var newsroom = opened("{lee},", "10:07")
  newsroom.mark_first(:arrive)
  expect newsroom.told() == ["Arrived Ana 10:00 Room 2 Mrs Lee"]
  for action in [Action.start, :finish] {
    newsroom.mark_first(action)
    expect newsroom.told().is_empty()
  }

  newsroom.mark_first(:undo)
  expect newsroom.told() == ["Started Room 2 Ana Mrs Lee ends 11:07"]
  newsroom.wait_until("11:08")
  expect newsroom.told() == ["Overrun 1 min Room 2 Ana Mrs Lee"]
  newsroom.mark_first(:undo)
  expect newsroom.told() == ["Overran 1 min Room 2 Ana Mrs Lee", "Arrived Ana 10:00 Room 2 Mrs Lee"]
}

test "a mark's own Started and Done stay unread if they tell of a change" {
  var newsroom = opened("{lee},", "10:00")
  newsroom.save("1,10:00,60,3,Ana,Mrs Lee,")
  newsroom.mark_first(:start)
  expect newsroom.told() == ["Started Room 3 Ana Mrs Lee ends 11:00 was Room 2"]
  newsroom.mark_first(:finish)
  expect newsroom.told() == ["Done Room 3 Ana Mrs Lee was Room 2"]
}

test "s leaves the warning unread for a session that's nearly over as it starts" {
  var newsroom = opened("1,10:00,5,2,Ana,Mrs Lee,", "10:00")
  newsroom.mark_first(:start)
  expect newsroom.told() == ["5 min left Room 2 Ana Mrs Lee"]
}

test "the desk's catching up with a mark isn't news" {
  var newsroom = opened("{lee},", "10:07")
  newsroom.mark_first(:start)
  newsroom.save("{lee},{each("arrived", "started", "started 10:07")}")
  expect newsroom.told().is_empty()
}

test "no mistake in the file stops a timer that a mark started" {
  var newsroom = opened("{lee},", "10:07")
  newsroom.mark_first(:start)
  newsroom.save(each("{lee},strated", "1,9:00,30,1,Ben,Bo,done\n{lee},", "{lee},\n{lee},"))
  newsroom.wait_until("11:08")
  expect newsroom.told()[0] == "Overrun 1 min Room 2 Ana Mrs Lee"
  newsroom.save("{lee},")
  expect newsroom.told() == ["Overrun 1 min Room 2 Ana Mrs Lee"]
}

test "at the start, all that has changed since the marks were saved counts as one save" {
  var newsroom = opened("{lee},", "10:00")
  newsroom.mark_first(:arrive)
  expect Newsroom.new(file_of("1,10:00,60,2,Ana,Bo,"), newsroom.now, newsroom.marks).told()
    == ["Arrived Ana 10:00 Room 2 Bo"]
  expect Newsroom.new(file_of("1,12:00,60,2,Ana,Bo,"), newsroom.now, newsroom.marks).marks
    == Marks.new()
}

test "marks outlast a start at which another row has their id" {
  var before = opened("{lee},", "10:00")
  before.mark_first(:arrive)
  var newsroom = Newsroom.new(file_of("1,12:00,60,2,Ana,Bo,\n{lee},"), before.now, before.marks)
  newsroom.follow(Reading.unreadable("it's missing"), newsroom.now)
  newsroom.save("{lee},")
  expect newsroom.appointments[0].status == :arrived
}

test "marks that aren't saved are told once, and again with the next mark, until they are" {
  var newsroom = opened("{lee},", "10:00")
  newsroom.mark_first(:start)
  newsroom.follow_saving(is_stuck: true)
  expect newsroom.told() == ["Marks not saved"]
  newsroom.read_all()
  newsroom.follow_saving(is_stuck: true)
  newsroom.save("{lee},\n2,oops,,,,,")
  expect newsroom.told() == ["File problem: line 3: bad start"]
  newsroom.mark_first(:finish)
  expect newsroom.told() == ["File problem: line 3: bad start", "Marks not saved"]
  newsroom.follow_saving(is_stuck: false)
  expect newsroom.told() == ["File problem: line 3: bad start"]
}

// One row is rewritten and deleted, and its news is sometimes read. In the end it overruns.
test "a notice says what its appointment was when its news was last read" (seed: u64) {
  var rng = random.new(seed), newsroom = opened("", "9:00")

  // The booking that the therapists have in mind, and the one that's in the file or last was.
  var believed: Booking? = none, latest: Booking? = none, is_done = false
  for step in 0..=30 {
    is_last = step == 30
    if not is_last and rng.below(5) == 0 {
      newsroom.read_all()
      believed = if newsroom.appointments.is_empty() { none } else { latest }
      continue
    }

    if not is_last and rng.below(4) == 0 {
      newsroom.save("")
      if newsroom.inbox.unread.is_empty() { believed = none }
    } else {
      therapist = ["Ana", "Ben", "Cat"][rng.below(3)]
      statuses = ["", "arrived", "started", "done", "cancelled"]
      status = if is_last { "started 7:00" } else { statuses[rng.below(5)] }
      newsroom.save("1,10:00,60,2,{therapist},Mrs Lee,{status}")

      // A finished session's row can be used again, but that's another appointment.
      booking = newsroom.appointments[0].booking
      if believed is none or (is_done and latest != booking) { believed = booking }
      (latest, is_done) = (booking, status == "done")
    }

    if believed != latest and believed is not none {
      [:update(told)] = newsroom.inbox.ranked() else panic("a change should have one notice")
      expect told.was == believed
    }

    // A change that was undone may be told too, but "was" never repeats what's so now.
    for news in newsroom.inbox.ranked() {
      expect news is :update(told) and told.booking == latest and told.was != latest
    }
  }
}

test "an overrun that's corrected again and again has one notice, which says what was last read" (
  seed: u64,
) {
  var rng = random.new(seed), newsroom = opened("{lee},started", "12:00")
  var believed = newsroom.appointments[0].booking
  for _ in 0..30 {
    room = 2 + rng.below(2)
    client = ["Mrs Lee", "Mrs Le", "Bo"][rng.below(3)]
    row = "1,10:00,60,{room},Ana,{client},started 10:0{rng.below(2)}"
    newsroom.follow(file_of(row), newsroom.now + rng.below(2))

    latest = newsroom.appointments[0].booking
    expect newsroom.told().size <= 1
    if believed != latest {
      expect newsroom.inbox.ranked() is [:update(told)] and told.was == believed
    }

    if rng.below(5) == 0 {
      newsroom.read_all()
      believed = latest
    }
  }
}

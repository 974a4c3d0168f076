import ./appointment { Booking }
import ./notice { Stage }
import ./samples { lee_booking }

fn about(id: Str, stage: Stage) -> Notice {
  :update(Update { stage, booking: Booking { ..lee_booking(), id } })
}

fn moved(from: Str, to: Str) -> Notice {
  :update(Update {
    stage: :booked,
    booking: Booking { ..lee_booking(), room: to },
    was: Booking { ..lee_booking(), room: from },
  })
}

fn inbox_of(notices: [Notice]) -> Inbox {
  var inbox = Inbox.new()
  for news in notices { inbox.post(news) }
  inbox
}

test "a successor replaces its own topic's notice, and no other" {
  inbox = inbox_of([about("1", :late), about("2", :late), about("1", :arrived)])
  expect inbox.ranked() == [about("1", :arrived), about("2", :late)]
}

test "notices of one rank keep their order" {
  var inbox = inbox_of(["3", "1", "2"].map(id => about(id, :arrived)))
  inbox.dismiss(about("3", :arrived))
  expect inbox.ranked() == [about("1", :arrived), about("2", :arrived)]
  expect inbox.most_urgent() == about("1", :arrived)
}

test "two changes merge into one" {
  expect inbox_of([moved("1", "2"), moved("2", "3")]).ranked() == [moved("1", "3")]
}

test "a change that's undone is still told" {
  :update(back) = moved("2", "1") else panic("it's an update")
  expect inbox_of([moved("1", "2"), moved("2", "1")]).ranked()
    == [Notice.update(Update { ..back, is_undone: true })]
}

test "closing a topic drops any notice but an overrun" {
  notices = [about("1", :overrun(7)), about("1", :late), Notice.trouble("it's empty")]
  var inbox = inbox_of(notices)
  for news in notices { inbox.close(news.topic()) }
  expect inbox.ranked() == [about("1", :overran(7))]
}

test "reading a notice doesn't count as reading its successor" {
  var inbox = inbox_of([about("1", :overrun(1)), about("1", :overrun(6))])
  inbox.dismiss(about("1", :overrun(1)))
  expect inbox.ranked() == [about("1", :overrun(6))]
  inbox.dismiss(about("1", :overrun(5)))
  expect inbox.most_urgent() is none
}

import ./notice { Stage }
import ./readout { words_of }
import ./samples { at, lee_booking }

fn said(stage: Stage, was: Booking? = none) -> Text {
  words_of(:update(Update { stage, booking: lee_booking(), was }))
}

test "each stage has its words" {
  expect said(:booked) == "Booked Ana 10:00 Room 2 Mrs Lee"
  expect said(:late) == "Late Ana 10:00 Room 2 Mrs Lee"
  expect said(:missed) == "Missed Ana 10:00 Room 2 Mrs Lee"
  expect said(:arrived) == "Arrived Ana 10:00 Room 2 Mrs Lee"
  expect said(:cancelled) == "Cancelled Ana 10:00 Room 2 Mrs Lee"
  expect said(:removed) == "Removed Ana 10:00 Room 2 Mrs Lee"
  expect said(:started(at("11:00"))) == "Started Room 2 Ana Mrs Lee ends 11:00"
  expect said(:ending(4)) == "4 min left Room 2 Ana Mrs Lee"
  expect said(:time_up) == "Time up Room 2 Ana Mrs Lee"
  expect said(:overrun(3)) == "Overrun 3 min Room 2 Ana Mrs Lee"
  expect said(:overran(7)) == "Overran 7 min Room 2 Ana Mrs Lee"
  expect said(:done) == "Done Room 2 Ana Mrs Lee"
}

test "a change gives the old value of just what changed" {
  expect said(:booked, Booking { ..lee_booking(), start: at("9:30"), room: "1" })
    == "Changed Ana 10:00 Room 2 Mrs Lee was at 9:30 Room 1"
  expect said(:arrived, Booking { ..lee_booking(), therapist: "Ben", client: "Mr Lee" })
    == "Arrived Ana 10:00 Room 2 Mrs Lee was Ben Mr Lee"
  expect said(:booked, Booking { ..lee_booking(), length: 30 })
    == "Changed Ana 10:00 Room 2 Mrs Lee 60 min was 30 min"
}

test "a room number of several words stays on one page, but a name that's too wide is divided" {
  expect layout.lay_out([room(Booking { ..lee_booking(), room: "East 12 B" })], 12)
    == ["Room >", "East 12 B"]
  expect layout.lay_out([room(Booking { ..lee_booking(), room: "１２０４５" })], 12)
    == ["Room >", "１２０４５"]
  expect layout.lay_out([room(Booking { ..lee_booking(), room: "Lotus Gardens" })], 12)
    == ["Room Lotus >", "Gardens"]
}

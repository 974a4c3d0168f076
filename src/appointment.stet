// An appointment, and the times of day that it's made of.
import time

pub const minutes_per_day = 24 * 60

// A time of day, in minutes since midnight.
pub type Minute = Int where 0 <= it < minutes_per_day
pub type Length = Int where 1 <= it <= minutes_per_day

pub data Booking {
  id: Text,
  start: Minute,
  length: Length,
  room: Text,
  therapist: Text,
  client: Text,
}

pub type Status = booked | arrived | started(at: Minute) | done | cancelled

pub data Appointment {
  booking: Booking,
  status: Status,
  has_real_start: Bool = false,  // its row gives a time, as in "started 10:07"
}

pub fn minute_of(time_of_day: time.TimeOfDay) -> Minute {
  time_of_day.hour * 60 + time_of_day.minute
}

// Reads 9:30 or 09:30, or 09:30:00 as a spreadsheet may save it.
pub fn parse_time(text: Str) -> Minute? {
  minute_of(try time.TimeOfDay.parse(if text.find(':') == 1 { "0{text}" } else { text }))
}

pub fn time_text(minute: Minute) -> Text { "{minute / 60}:{(minute % 60).zero_pad(2)}" }

test "every time of day reads back" (minute: Minute) {
  expect parse_time(time_text(minute)) == minute
}

expect time_text(9 * 60 + 5) == "9:05"
expect parse_time("09:30:00") == 9 * 60 + 30
expect parse_time(each("", "24:00", "9:60", "9:5", "9", "2:30 PM", "-1:00")) is none

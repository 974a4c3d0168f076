// What there is to tell, and how urgent it is.
import ./appointment { Appointment, Booking, Minute, minutes_per_day }

const warning_minutes = 5
const late_after_minutes = 5
const reminder_minutes = 5

// Where an appointment stands. `overran` is an overrun that has ended, and `removed` is an
// appointment whose row has gone from the file.
pub type Stage =
  | booked
  | late
  | missed
  | arrived
  | started(ends: Minute)
  | ending(minutes_left: Int)
  | time_up
  | overrun(minutes: Int)
  | overran(minutes: Int)
  | done
  | cancelled
  | removed

pub data Update {
  stage: Stage,
  booking: Booking,
  began: Minute? = none,    // when the session really started, if it has a timer
  was: Booking? = none,     // the booking before a change that nobody has read yet
  is_undone: Bool = false,  // the unread changes have undone each other, and `was` is from the last
}

pub type Notice = update(Update) | trouble(problem: Text) | unsaved

// A notice's successor is the next one with the same topic. Each session's overrun has a topic of
// its own, so that no other news replaces it, even if the desk uses its row for another session.
// Correcting the row of a running overrun moves its notice to the new topic.
pub type Topic = file | saving | appointment(id: Text) | overrun(Booking, began: Minute?)

pub fn Update.of(current: Appointment, now: Minute) -> Update {
  began = if current.status is :started(at) { at } else { none }
  Update { stage: stage_of(current, now), booking: current.booking, began }
}

// The booking as it was before all of its unread changes.
pub fn Update.origin(self) -> Booking {
  if @was is some(first) and not @is_undone { first } else { @booking }
}

// The reader has missed the earlier update, so this one tells of both changes. If they undo each
// other, it tells of the last, since someone may have read the first without dismissing it.
pub fn Update.merged_with(self, earlier: Update) -> Update {
  claim result == Update { ..self, was: result.was, is_undone: result.is_undone }
  claim earlier.stage is :done or result.origin() == earlier.origin()

  if earlier.stage is :done and earlier.booking != @booking { return self }
  if earlier.origin() != @booking {
    return Update { ..self, was: earlier.origin(), is_undone: false }
  }

  was = if earlier.booking != @booking { earlier.booking } else { @was else earlier.was }
  Update { ..self, was, is_undone: was is not none }
}

pub fn Update.topic(self) -> Topic {
  if @stage is :overrun(_) | :overran(_) { return :overrun(@booking, @began) }
  :appointment(@booking.id)
}

pub fn Notice.topic(self) -> Topic {
  match self {
    :update(update) => update.topic()
    :trouble(_) => :file
    :unsaved => :saving
  }
}

pub fn Notice.is_overrun(self) -> Bool {
  claim result == (self is :update(update) and update.stage is :overrun(_) | :overran(_))

  @topic() is :overrun(_, _)
}

// Whether it has to have been on the line before it can be cleared.
pub fn Notice.must_be_seen(self) -> Bool {
  :update(update) = self else return true
  update.stage is :overrun(_) | :overran(_) | :missed
}

// The lowest rank is the most urgent.
pub fn Notice.rank(self) -> Int {
  :update(update) = self else return 2
  match update.stage {
    :overrun(_) => 0
    :overran(_) => 1
    :time_up | :ending(_) => 3
    :arrived => 4
    :late => 5
    :cancelled | :removed => 6
    :booked => 7
    :missed | :started(_) | :done => if update.was is none { 8 } else { 7 }
  }
}

// A timer that has only ticked isn't news, so that it doesn't come back each minute after it's
// been read. An overrun does come back, every few minutes.
pub fn Update.is_same_news(self, other: Update) -> Bool {
  @topic() == other.topic() and @booking == other.booking and match (@stage, other.stage) {
    (:ending(_), :ending(_)) => true
    (:overrun(a), :overrun(b)) => a / reminder_minutes == b / reminder_minutes
    else => @stage == other.stage
  }
}

pub fn Notice.is_same_news(self, other: Notice) -> Bool {
  if self is :update(mine) and other is :update(theirs) { return mine.is_same_news(theirs) }
  self == other
}

// Whether someone who has read this notice would learn nothing from `latest`.
pub fn Notice.covers(self, latest: Notice) -> Bool {
  if self is :update(mine) and latest is :update(theirs) and mine.was != theirs.was { return false }
  @is_same_news(latest)
}

pub fn stage_of(current: Appointment, now: Minute) -> Stage {
  // A session that began earlier today is an overrun exactly when it has passed its length.
  claim if current.status is :started(at) and at <= now {
    (result == :overrun(now - at - current.booking.length)) == (now - at > current.booking.length)
  }

  // Nobody is accused of an overrun who isn't in a session.
  claim if result is :overrun(minutes) { current.status is :started(_) and minutes > 0 }

  booking = current.booking
  match current.status {
    :booked if now >= booking.start + booking.length => :missed
    :booked if now >= booking.start + late_after_minutes => :late
    :booked => :booked
    :arrived => :arrived
    :started(at) => match minutes_left(at, booking, now) {
      0 => :time_up
      left if left < 0 => :overrun(-left)
      left if left <= warning_minutes => :ending(left)
      else => :started(end_time(at, booking))
    }
    :done => :done
    :cancelled => :cancelled
  }
}

pub fn end_time(started: Minute, booking: Booking) -> Minute {
  (started + booking.length) % minutes_per_day
}

// This is negative for an overrun. A session that seems to start over half a day from now began
// before midnight.
pub fn minutes_left(started: Minute, booking: Booking, now: Minute) -> Int {
  began = if started - now > minutes_per_day / 2 { started - minutes_per_day } else { started }
  began + booking.length - now
}

// Puts a notice into words. What has happened comes first, where a reader's fingers start.
import ./appointment { Booking, Minute, time_text }
import ./layout { Phrase, phrase }
import ./notice { Notice, Update }

pub const not_saved = "Marks not saved"

pub fn describe(news: Notice) -> List<Phrase> {
  claim if news is :update(update) { result.has(room(update.booking)) }

  match news {
    :update(update) => describe_stage(update) + describe_change(update)
    :trouble(problem) => [phrase("File problem:"), phrase(problem)]
    :unsaved => [phrase(not_saved)]
  }
}

pub fn room(booking: Booking) -> Phrase {
  Phrase {
    text: "Room {booking.room}",
    kind: if layout.has_digit(booking.room) { :room_number } else { :room_name },
  }
}

pub fn ends(at: Minute) -> Phrase { phrase("ends {time_text(at)}") }

fn describe_stage(update: Update) -> List<Phrase> {
  booking = update.booking
  match update.stage {
    :booked => about_visit(if update.was is none { "Booked" } else { "Changed" }, booking)
    :late => about_visit("Late", booking)
    :missed => about_visit("Missed", booking)
    :arrived => about_visit("Arrived", booking)
    :cancelled => about_visit("Cancelled", booking)
    :removed => about_visit("Removed", booking)
    :started(end) => about_room("Started", booking) + [ends(end)]
    :ending(left) => about_room("{left} min left", booking)
    :time_up => about_room("Time up", booking)
    :overrun(minutes) => about_room("Overrun {minutes} min", booking)
    :overran(minutes) => about_room("Overran {minutes} min", booking)
    :done => about_room("Done", booking)
  }
}

fn about_visit(headline: Str, booking: Booking) -> List<Phrase> {
  [phrase(headline)] + visit(booking)
}

pub fn visit(booking: Booking) -> List<Phrase> {
  [
    phrase(booking.therapist),
    phrase(time_text(booking.start)),
    room(booking),
    phrase(booking.client),
  ]
}

fn about_room(headline: Str, booking: Booking) -> List<Phrase> {
  [phrase(headline), room(booking), phrase(booking.therapist), phrase(booking.client)]
}

// Lists the old value of whatever has changed.
fn describe_change(update: Update) -> List<Phrase> {
  before = update.was else return []
  after = update.booking

  var change: List<Phrase> = [phrase("was")]
  if before.therapist != after.therapist { change.push(phrase(before.therapist)) }
  if before.start != after.start { change.push(phrase("at {time_text(before.start)}")) }
  if before.room != after.room { change.push(room(before)) }
  if before.client != after.client { change.push(phrase(before.client)) }
  if before.length == after.length { return change }

  // No notice gives the length otherwise.
  [phrase("{after.length} min")] + change + [phrase("{before.length} min")]
}

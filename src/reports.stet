// Summaries of how things stand, for when there's no news or someone asks.
import ./appointment { Appointment, Minute }
import ./layout { Phrase, phrase }
import ./notice { minutes_left }
import ./wording

// Every running session, with the one that's due to end first at the front.
pub fn timers(appointments: [Appointment], now: Minute) -> List<Phrase> {
  running = appointments.filter_map(current => {
    :started(at) = current.status else return none
    (minutes_left(at, current.booking, now), copy current.booking)
  })

  if running.is_empty() { return [phrase("No sessions running")] }

  listed(running.sorted_by(((left, _)) => left).map(((left, booking)) => timer(booking, left)))
}

fn timer(booking: appointment.Booking, left: Int) -> List<Phrase> {
  room = wording.room(booking)
  [
    Phrase { ..room, text: "{room.text}:" },
    phrase(if left < 0 { "{-left} min over" } else { "{left} min" }),
  ]
}

// Joins the items, with a comma after each but the last.
fn listed(items: [List<Phrase>]) -> List<Phrase> {
  var message = List<Phrase>()
  for item in items {
    if edit message.last() is some(last) { last.text.add(",") }
    message.extend(item)
  }

  message
}

// Summaries of how things stand, for when there's no news or someone asks.
import unicode
import ./appointment { Appointment, Booking, Minute, time_text }
import ./layout { Phrase, phrase }
import ./notice { end_time, minutes_left, stage_of }
import ./wording

const minutes_ahead = 60

// Every running session, with the one that's due to end first at the front.
pub fn timers(appointments: [Appointment], now: Minute) -> List<Phrase> {
  running = appointments.filter_map(current => {
    :started(at) = current.status else return none
    (minutes_left(at, current.booking, now), copy current.booking)
  })

  if running.is_empty() { return [phrase("No sessions running")] }

  listed(running.sorted_by(((left, _)) => left).map(((left, booking)) => timer(booking, left)))
}

fn timer(booking: Booking, left: Int) -> List<Phrase> {
  room = wording.room(booking)
  [
    Phrase { ..room, text: "{room.text}:" },
    phrase(if left < 0 { "{-left} min over" } else { "{left} min" }),
  ]
}

// The therapists in the file, in alphabetical order, or just those with this initial. E finds
// Émile.
pub fn therapists(appointments: [Appointment], initial: Char?) -> List<Text> {
  prefix = if initial is some(letter) { sort_key("{letter}") } else { "" }
  var names = appointments.map(current => copy current.booking.therapist)
  names.retain(name => sort_key(name).starts_with(prefix))
  names.sort_by(name => sort_key(name))
  names.dedup_by(name => sort_key(name))
  names
}

pub fn is_same_name(a: Str, b: Str) -> Bool { sort_key(a) == sort_key(b) }

fn sort_key(name: Str) -> Text { unicode.nfd(unicode.name_key(name)) }

// What the therapist is doing now, and then who's due within the hour.
pub fn next_hour(appointments: [Appointment], therapist: Str, now: Minute) -> List<Phrase> {
  var own = appointments.filter(current => is_same_name(current.booking.therapist, therapist))
  own.sort_by(current => (current.status is not :started(_), current.booking.start))

  var items = own.filter_map(current => next_hour_item(current, now))
  if items.is_empty() {
    next = own.first_where(
      current => current.status is :booked | :arrived and current.booking.start > now
    )
    items.push(
      if next is some(later) {
        [phrase("free until {time_text(later.booking.start)}")]
      } else {
        [phrase("nothing more today")]
      }
    )
  }

  [phrase("{therapist}:")] + listed(items)
}

fn next_hour_item(current: Appointment, now: Minute) -> List<Phrase>? {
  booking = current.booking
  if current.status is :started(at) {
    left = minutes_left(at, booking, now)
    if left < 0 { return timer(booking, left) }
    return [wording.room(booking), wording.ends(end_time(at, booking))]
  }

  if booking.start > now + minutes_ahead { return none }
  visit = [phrase(time_text(booking.start)), wording.room(booking), phrase(booking.client)]
  match stage_of(current, now) {
    :booked => visit
    :late => visit + [phrase("late")]
    :arrived => visit + [phrase("here")]
    else => none
  }
}

// Everyone's appointments or one therapist's, by booked start and then in the file's order.
pub fn in_order(appointments: [Appointment], therapist: Text?) -> List<Appointment> {
  var chosen = appointments.filter(current => if therapist is some(name) {
    is_same_name(current.booking.therapist, name)
  } else {
    true
  })

  chosen.sort_by(current => current.booking.start)
  chosen
}

// One appointment, and where it stands.
pub fn entry(current: Appointment, now: Minute) -> List<Phrase> {
  booking = current.booking
  wording.visit(booking) + [
    match current.status {
      :booked => match stage_of(current, now) {
        :late => phrase("late")
        :missed => phrase("missed")
        else => phrase("booked")
      }
      :arrived => phrase("here")
      :started(at) => match stage_of(current, now) {
        :overrun(minutes) => phrase("{minutes} min over")
        else => wording.ends(end_time(at, booking))
      }
      :done => phrase("done")
      :cancelled => phrase("cancelled")
    },
  ]
}

// Joins the items, with a comma after each but the last.
fn listed(items: [List<Phrase>]) -> List<Phrase> {
  var message = List<Phrase>()
  for item in items {
    if edit message.last() is some(last) { last.text.add(",") }
    message.extend(item)
  }

  message
}

// What the line can be about, and which subject comes next when a key asks for another.
import ./appointment { Appointment }
import ./line { Direction }
import ./newsroom { Newsroom }
import ./notice { Notice, stage_of }
import ./reports

// An entry has the therapist that browsing keeps to, if there is one.
pub type Subject =
  | notice(Notice)
  | no_notices
  | timers
  | next_hour(therapist: Text)
  | entry(Appointment, therapist: Text?)
  | help

pub fn most_urgent(newsroom: Newsroom) -> Subject {
  if newsroom.inbox.most_urgent() is some(news) { :notice(news) } else { :timers }
}

pub fn Subject.therapist(self) -> Text? {
  match self {
    :next_hour(name) => name
    :entry(_, name) => name
    else => none
  }
}

pub fn Subject.tells(self, news: Notice) -> Bool {
  self is :notice(seen) and seen.is_same_news(news)
}

// The unread notice after or before this one, going round at the ends. From anything else, it's the
// most urgent.
pub fn Subject.next_notice(self, direction: Direction, newsroom: Newsroom) -> Subject {
  ranked = newsroom.inbox.ranked()
  if ranked.is_empty() { return :no_notices }
  position = ranked.find_where(news => @tells(news)) else return :notice(ranked[0])
  :notice(ranked[step_round(position, direction, ranked.size)])
}

// The appointment after or before this entry's. From anything else, it's the first that isn't over.
pub fn Subject.next_appointment(self, direction: Direction, newsroom: Newsroom) -> Appointment? {
  day = reports.in_order(newsroom.appointments, @therapist())
  if self is :entry(seen, _)
      and day.find_where(current => current.booking.id == seen.booking.id) is some(position) {
    return day[step_round(position, direction, day.size)]
  }

  day.first_where(current => stage_of(current, newsroom.now) is not :done | :cancelled | :missed)
    else day.first()
}

// Asking again moves on to the next therapist who has that initial.
pub fn Subject.next_therapist(self, initial: Char?, newsroom: Newsroom) -> Text? {
  names = reports.therapists(newsroom.appointments, initial)
  position = names.find_where(name => self is :next_hour(last) and reports.is_same_name(name, last))
    else return names.first()
  names[(position + 1) % names.size]
}

fn step_round(position: Size, direction: Direction, count: Size) -> Size {
  require position < count

  (position + if direction is :forward { 1 } else { -1 }).floor_mod(count)
}

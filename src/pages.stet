// Makes the pages of whatever the line is about: its words, abbreviated and then laid out.
import ./abbreviations { Abbreviations }
import ./appointment { Appointment, Minute }
import ./layout { Phrase, Width, phrase }
import ./newsroom { Newsroom }
import ./notice { Notice }
import ./reports
import ./subject { Subject }
import ./wording

const key_help: List<Text> = [
  "Right: more,",
  "Left: back,",
  "Space: hold,",
  "Enter: let go,",
  "n: next,",
  "p: previous,",
  "r: mark read,",
  "c: clear,",
  "t: timers,",
  "Tab or capital initial: next hour,",
  "j: next appointment,",
  "k: previous appointment,",
  "a: arrived,",
  "s: start,",
  "d: done,",
  "u: undo,",
  "q: quit",
]

pub fn of(
  subject: Subject,
  newsroom: Newsroom,
  abbreviations: Abbreviations,
  width: Width,
) -> List<Text> {
  message = match subject {
    :notice(news) => return of_notice(news, newsroom.inbox.unread.size, abbreviations, width)
    :entry(current, _) =>
      return of_entry(current, newsroom.now, newsroom.problem, abbreviations, width)
    // An abbreviation would rename a key.
    :help => return layout.lay_out(key_help.map(text => phrase(text)), width)
    :no_notices => [phrase("No unread notices")]
    :timers => with_warning(newsroom.problem, reports.timers(newsroom.appointments, newsroom.now))
    :next_hour(name) =>
      with_warning(newsroom.problem, reports.next_hour(newsroom.appointments, name, newsroom.now))
  }

  fit(message, abbreviations, width)
}

// The room's title may be on the page before.
spec fn is_room_on_one_page(room: Phrase, pages: [Text]) -> Bool {
  layout.is_on_one_line(room.text, pages) or layout.is_on_one_line(room.without_title(), pages)
}

pub fn of_notice(
  news: Notice,
  unread: Size,
  abbreviations: Abbreviations,
  width: Width,
) -> List<Text> {
  // The room number, as the abbreviations leave it, is on one page.
  claim if news is :update(update) and layout.is_number(update.booking.room) {
    is_room_on_one_page(abbreviations.shorten(wording.room(update.booking)), result)
  }

  var pages = fit(wording.describe(news), abbreviations, width)
  if unread > 1 { layout.add_if_it_fits(edit pages, "+{unread - 1}", width) }
  pages
}

pub fn of_entry(
  current: Appointment,
  now: Minute,
  problem: Text?,
  abbreviations: Abbreviations,
  width: Width,
) -> List<Text> {
  fit(with_warning(problem, reports.entry(current, now)), abbreviations, width)
}

fn fit(message: [Phrase], abbreviations: Abbreviations, width: Width) -> List<Text> {
  claim every part in message {
    if part.kind is :room_number { is_room_on_one_page(abbreviations.shorten(part), result) }
  }

  layout.lay_out(message.map(part => abbreviations.shorten(part)), width)
}

// A report may be out of date for as long as the file has a problem, even if its notice was read.
fn with_warning(problem: Text?, report: [Phrase]) -> List<Phrase> {
  if problem is none { report } else { [phrase("Check file.")] + report }
}

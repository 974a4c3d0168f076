// Chooses what's on the line, as news comes in and keys are pressed.
import ./abbreviations { Abbreviations }
import ./appointment { Minute }
import ./day_file { Reading }
import ./layout { Phrase, Width, phrase }
import ./line { Direction, Line, news_pause }
import ./newsroom { Newsroom }
import ./notice { Notice }
import ./reports
import ./wording

pub type Board {
  pub readonly newsroom: Newsroom,
  pub readonly line: Line = Line.new(),
  abbreviations: Abbreviations,
  width: Width,
}

pub type Command = hold | release | turn_page(Direction)

// What a line can be about.
type Subject = notice(Notice) | timers

pub fn Board.new(newsroom: Newsroom, abbreviations: Abbreviations, width: Width) -> Board {
  var board = Board { newsroom, abbreviations, width }
  board.show_news(0s)
  board
}

// Takes in the time of day, and the file if it has changed. The line follows once it's free to.
pub fn Board.follow(edit self, reading: Reading?, time_of_day: Minute, now: Duration) {
  @newsroom.follow(reading, time_of_day)
  if @line.is_free(now) and not @line.is_at_start_of(@pages_for(@top_subject())) { @show_news(now) }
}

// Returns false if the command was refused.
pub fn Board.obey(edit self, command: Command, now: Duration) -> Bool {
  match command {
    :hold => @line.hold()
    :release if @line.is_held => @line.release(now)
    _ if @line.is_held => return false
    :release => @show_news(now)
    :turn_page(direction) => return @line.turn_page(direction, now)
  }

  true
}

fn Board.top_subject(self) -> Subject {
  if @newsroom.inbox.most_urgent() is some(news) { :notice(news) } else { :timers }
}

fn Board.show_news(edit self, now: Duration) { @show(@top_subject(), now + news_pause) }

fn Board.show(edit self, subject: Subject, still_until: Duration) {
  @line.show(@pages_for(subject), still_until)
}

fn Board.pages_for(self, subject: Subject) -> List<Text> {
  message = match subject {
    :notice(news) => wording.describe(news)
    :timers => @with_warning(reports.timers(@newsroom.appointments, @newsroom.now))
  }

  layout.lay_out(message.map(part => @abbreviations.shorten(part)), @width)
}

// A report may be out of date for as long as the file has a problem, even if its notice was read.
fn Board.with_warning(self, report: [Phrase]) -> List<Phrase> {
  if @newsroom.problem is none { report } else { [phrase("Check file.")] + report }
}

// Changes the line as news comes in and keys are pressed.
part board_terms

import ./abbreviations { Abbreviations }
import ./appointment { Appointment, Minute }
import ./day_file { Reading }
import ./inbox { has_only_ticked, keeps_overrun, keeps_overruns }
import ./layout { Width }
import ./line { Direction, Line, key_pause, news_pause }
import ./marks { Action, Mark }
import ./newsroom { Newsroom }
import ./notice { Notice, Topic }
import ./pages
import ./subject { Subject }

// Nobody can have read a notice that has been on the line for less than this. A key that comes
// sooner was meant for the one before, or is repeating because it's held down.
const shortest_reading = 1s

pub type Board {
  pub readonly newsroom: Newsroom,
  pub readonly line: Line = Line.new(),
  abbreviations: Abbreviations,
  width: Width,
  takes_marks: Bool,
  shown: Subject = :timers,
  // What a marking key would act on. It's none once that has changed, even if it changes back.
  target: Target? = none,
  // The end of the guarding second, before which no key dismisses, clears or marks.
  guarded_until: Duration = 0s,
  // The number of unread notices, and the width, when the line was last written.
  shown_with: ProofOnly<(Size, Width)> = proof_only((0, layout.min_width)),
  // The time of day, and the file's problem, at that moment.
  shown_at: ProofOnly<(Minute, Text?)> = proof_only((0, none)),
}
  // The notice that's recorded as shown is the one whose words are on the line.
  claim if @shown is :notice(seen) {
    @line.pages == pages.of_notice(seen, @shown_with.0, @abbreviations, @shown_with.1)
  }
  claim if @shown is :entry(seen, _) {
    @line.pages == pages.of_entry(seen, @shown_at.0, @shown_at.1, @abbreviations, @shown_with.1)
  }
  claim if @target is some(target) {
    @newsroom.rows.value.has(target.row) and is_about(@shown, target.row)
  }
  // These also cover any method that's added later.
  claim every method {
    if (old self).line.is_held { @line.text() == (old self).line.text() }
  }
  claim every method except [follow, obey, dismiss, clear, mark, forget_marks] {
    keeps_overruns((old self).newsroom.inbox, @newsroom.inbox)
  }

pub type Command =
  | hold
  | release
  | turn_page(Direction)
  | step(Direction)
  | browse(Direction)
  | dismiss
  | clear
  | mark(Action)
  | show_timers
  | show_next_hour(initial: Char?)
  | show_help

// The marks are here so that a change to them makes it another target.
type Target { row: Appointment, marks: List<Mark> }

fn Target.of(shown: Subject, newsroom: Newsroom) -> Target? {
  booking = match shown {
    :entry(seen, _) => seen.booking
    :notice(:update(told)) if told.stage is not :overran(_) => told.booking
    else => return none
  }

  row = try newsroom.rows.value.first_where(known => known.booking == booking)
  Target { row, marks: newsroom.marks.on(row) }
}

pub fn Board.new(
  newsroom: Newsroom,
  abbreviations: Abbreviations,
  width: Width,
  takes_marks: Bool,
) -> Board {
  claim result.shows_most_urgent()

  var board = Board { newsroom, abbreviations, width, takes_marks }
  board.show_news(0s)
  board
}

// Takes in the time of day, and the file if it has changed. The line follows once it's free to.
pub fn Board.follow(edit self, reading: Reading?, time_of_day: Minute, now: Duration) {
  claim if old @line.is_held { @line.is_held and @line.text() == (old @line).text() }
  claim if now < old @line.still_until { @line.text() == (old @line).text() }
  claim @newsroom.drops_no_overrun(old @newsroom.inbox)
  claim if not old @line.is_held and now >= old @line.still_until { @shows_most_urgent() }
  claim @gives_time_to_read(old self, now)

  // The clock and the file are followed even while the line can't change.
  claim @newsroom.now == time_of_day
  claim if reading is some(changed) {
    @newsroom.problem == changed.problem
      and @newsroom.marks.outlast(old @newsroom.marks, changed)
      and if changed.problem is none { @newsroom.rows.value == changed.appointments }
  }

  @newsroom.follow(reading, time_of_day)
  if @target != Target.of(@shown, @newsroom) { @target = none }
  if not @line.is_free(now) { return }

  // Two notices can read the same, so the subject counts as well as the text.
  top = subject.most_urgent(@newsroom)
  if @shown != top or not @line.is_at_start_of(@pages_of(top)) { return @show_news(now) }

  // A change that left the notice as it was mustn't stop the marking keys for as long as it's
  // shown.
  @target = Target.of(top, @newsroom)
}

pub fn Board.follow_saving(edit self, is_stuck: Bool) { @newsroom.follow_saving(is_stuck) }

pub fn Board.forget_marks(edit self) {
  claim @newsroom.drops_no_overrun(old @newsroom.inbox)

  @newsroom.forget_marks()
  @target = none
}

// What's on the line keeps its pages until the line next changes.
pub fn Board.set_width(edit self, width: Width) { @width = width }

// Returns false if the command was refused.
pub fn Board.obey(edit self, command: Command, now: Duration) -> Bool {
  // These hold whatever the key.
  claim if old @line.is_held { @line.text() == (old @line).text() }
  claim @line.is_held == (command is :hold or (old @line.is_held and command is not :release))
  claim @gives_time_to_read(old self, now)
  claim @spares_unread_overruns(old self, command, now)

  // What each key promises is written out in board_terms.
  claim match command {
    :release => @answers_release(old self)
    :dismiss => @answers_dismiss(old self, now, is_accepted: result)
    :clear => @answers_clear(old self, now, is_accepted: result)
    :mark(action) => @answers_mark(old self, action, now, is_accepted: result)
    else => @keeps_notices_and_marks(old self)
  }

  match command {
    :hold => @line.hold()
    :release if @line.is_held => @line.release(now)
    _ if @line.is_held => return false
    _ if @trips_guard(command, now) => {
      @start_guard(now)
      return false
    }
    :release => @show_news(now)
    :turn_page(direction) => return @line.turn_page(direction, now)
    :step(direction) => @show(@shown.next_notice(direction, @newsroom), now, key_pause)
    :browse(direction) => {
      next = @shown.next_appointment(direction, @newsroom) else return false
      @show(:entry(next, @shown.therapist()), now, key_pause)
    }
    :dismiss => return @dismiss(now)
    :clear => @clear(now)
    :mark(action) => return @mark(action, now)
    :show_timers => @show(:timers, now, key_pause)
    :show_help => @show(:help, now, key_pause)
    :show_next_hour(initial) => {
      therapist = @shown.next_therapist(initial, @newsroom) else return false
      @show(:next_hour(therapist), now, key_pause)
    }
  }

  true
}

// Whether a hold, which someone may have walked away from, is keeping an overrun off the line.
pub fn Board.is_hiding_overrun(self) -> Bool {
  @line.is_held
    and @newsroom.inbox.unread.any((_, news) => news.is_overrun() and not @shown.tells(news))
}

// Whether the key is refused in a way that starts the guarding second again, so that holding it
// down never gets it through.
fn Board.trips_guard(self, command: Command, now: Duration) -> Bool {
  is_too_soon = now < @guarded_until
  match command {
    :dismiss => @shown is :notice(_) and (is_too_soon or @notice_to_dismiss() is none)
    :clear => is_too_soon or not @has_notices_to_clear()
    :mark(_) => @takes_marks and is_too_soon
    else => false
  }
}

fn Board.start_guard(edit self, now: Duration) { @guarded_until = now + shortest_reading }

fn Board.dismiss(edit self, now: Duration) -> Bool {
  proved require not @line.is_held

  seen = @notice_to_dismiss() else return false
  @newsroom.dismiss(seen)
  @show_news(now)
  true
}

// Of the notices that must be seen, it takes only the one that r would.
fn Board.clear(edit self, now: Duration) {
  proved require not @line.is_held

  if @notice_to_dismiss() is some(seen) { @newsroom.dismiss(seen) }
  @newsroom.clear()
  @show_news(now)
}

fn Board.has_notices_to_clear(self) -> Bool {
  on_line = @notice_to_dismiss()
  @newsroom.inbox.unread.any(
    (_, news) => not news.must_be_seen() or (on_line is some(seen) and seen.covers(news))
  )
}

// An overrun's first page may not even say which room it's in.
fn Board.notice_to_dismiss(self) -> Notice? {
  :notice(seen) = @shown else return none
  if seen.is_overrun() and @line.has_more() { none } else { seen }
}

fn Board.mark(edit self, action: Action, now: Duration) -> Bool {
  proved require not @line.is_held

  if not @takes_marks { return false }

  // Two notices can have the same first page, so that nobody can tell when the board switches.
  if @shown is :notice(_) and @line.has_more() { return false }

  row = @target?.row else return false
  if not @newsroom.marks.allows(action, row) { return false }

  if action is :finish and @shown is :notice(seen) and seen.is_overrun() { @newsroom.dismiss(seen) }

  @newsroom.mark(action, row)
  @target = none
  @show(:entry(@newsroom.marks.applied_to(row), @shown.therapist()), now, key_pause)
  true
}

fn Board.show_news(edit self, now: Duration) {
  proved require not @line.is_held

  @show(subject.most_urgent(@newsroom), now, news_pause)
}

fn Board.show(edit self, next: Subject, now: Duration, pause: Duration) {
  proved require not @line.is_held

  @line.show(@pages_of(next), now + pause)
  @shown = next
  @target = Target.of(next, @newsroom)
  @shown_with = proof_only((@newsroom.inbox.unread.size, @width))
  @shown_at = proof_only((@newsroom.now, @newsroom.problem))
  @start_guard(now)
}

fn Board.pages_of(self, next: Subject) -> List<Text> {
  pages.of(next, @newsroom, @abbreviations, @width)
}

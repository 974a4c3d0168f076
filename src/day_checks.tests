// Plays a day's steps on the board and on the model, and checks the rules in NOTES.md after each.
import ./board { Command }
import ./day_model { Detail, Id, Mishap, Model, Therapist, TypedStatus, Typo, Visit }
import ./day_model { urgency, without_minutes }
import ./follower { Follower }
import ./front_desk { Desk, open }
import ./marks { Action }
import ./notice { Notice }
import ./readout { unread_words, without_count, without_sign, words_of }
import ./samples { DisplayWidth, header }

pub type Seconds = Size where it <= 400

// `correct` copies one detail from the visit into the row. `type_status` is the desk's doing,
// and `find_and_press` is a therapist's marking.
pub type Step =
  | write(Id, Visit)
  | correct(Id, Detail, Visit)
  | type_status(Id, TypedStatus)
  | delete(Id)
  | mistype(Id, Typo)
  | spoil(Mishap)
  | mend
  | wait(Seconds)
  | press(Command)
  | find_and_press(Id, Action)
  | read_it
  | resize(DisplayWidth)

fn unread(desk: Desk) -> List<Notice> { desk.board.newsroom.inbox.ranked() }

// All the pages of what's on the line, without the count of other notices.
fn whole_line(desk: Desk) -> Text {
  without_count(desk.board.line.pages.map(page => without_sign(page)).join(" "))
}

fn is_about(news: Notice, id: Id) -> Bool { news is :update(told) and told.booking.id == "{id}" }

fn is_overrun_of(news: Notice, id: Id, visit: Visit) -> Bool {
  news is :update(told)
    and told.stage is :overrun(_) | :overran(_)
    and told.booking == visit.booking(id)
    and told.began == 600 + visit.began()
}

type Day {
  desk: Desk,
  follower: Follower = Follower.new(:contents(copy header.bytes)),
  model: Model = Model {},
  is_held: Bool = false,
  // The overruns that nobody has read, in the order that they came.
  owed: List<(Id, Visit)> = [],
  // The rows whose missed bookings nobody has read.
  owed_missed: Set<Id> = Set(),
  // The row whose "Started" or "Done" has just counted as read.
  self_told: Id? = none,
  mistakes: Size = 0,
  is_problem_owed: Bool = false,
}

fn Day.act(edit self, step: Step) {
  match step {
    :write(id, visit) => @model.rows[id] = visit
    :correct(id, detail, right) => if @model.rows.has(id) { @model.rows[id].correct(detail, right) }
    :type_status(id, status) => if edit @model.rows.get(id) is some(visit) { visit.status = status }
    :delete(id) => {
      @model.rows.swap_remove(id)
      @model.typos.swap_remove(id)
    }
    :mistype(id, typo) => if @model.rows.has(id) { @model.typos[id] = typo }
    :spoil(mishap) => @model.mishap = mishap
    :mend => (@model.typos, @model.mishap) = (Map(), none)
    :wait(seconds) => @desk.now += Duration.from_seconds(seconds)
    :press(command) => @press(command)
    :find_and_press(id, action) => @find_and_press(id, action)
    :read_it => @press(:dismiss)
    :resize(width) => @desk.board.set_width(width)
  }
}

// Rule 2: a key only takes away a notice whose words are on the line, and an overrun only at its
// end.
fn Day.press(edit self, command: Command) {
  if command is :mark(action) {
    _ = @press_mark(action)
    return
  }

  if command is :clear { return @press_clear() }

  before = unread(@desk)
  line = whole_line(@desk)
  has_more = @desk.text().ends_with(" >")
  is_obeyed = @desk.press(command)
  after = unread(@desk)
  gone = before.filter(news => not after.has(news))
  expect gone.size <= if command is :dismiss { 1 } else { 0 }
  for news in gone { @expect_read(news, line, has_more) }

  if is_obeyed and not @is_held and command is :dismiss | :release { @expect_most_urgent() }
  if command is :hold | :release { @is_held = command is :hold }
}

// The notice has gone, so its words must have been on the line, and it's no longer owed.
fn Day.expect_read(edit self, news: Notice, line: Str, has_more: Bool) {
  expect without_minutes(words_of(news)) == without_minutes(line)
  expect not (has_more and line.starts_with("Over"))
  if news is :trouble(_) { @is_problem_owed = false }
  @owed.retain(((id, visit)) => not is_overrun_of(news, id, visit))
  if line.starts_with("Missed") { @owed_missed.retain(id => not is_about(news, id)) }
}

fn must_be_seen(news: Notice) -> Bool {
  words_of(news).cut(' ').0 is "Overrun" | "Overran" | "File" | "Missed"
}

// Rules 2 and 12: c takes every other notice, but one of those only if its words are on the line.
// The look that follows checks the rest of rule 12, since the model's rows and marks stay as they
// were.
fn Day.press_clear(edit self) {
  before = unread(@desk)
  (line, page) = (whole_line(@desk), "{@desk.text()}")
  is_obeyed = @desk.press(:clear)
  after = unread(@desk)
  if not is_obeyed {
    expect after == before and @desk.text() == page
    return
  }

  expect not @is_held and after.size < before.size
  expect after.all(news => before.has(news) and must_be_seen(news))
  gone = before.filter(news => must_be_seen(news) and not after.has(news))
  expect gone.size <= 1
  for news in gone { @expect_read(news, line, has_more: page.ends_with(" >")) }
  @expect_most_urgent()
}

// Every appointment can be found, and takes just the keys that it should.
fn Day.find_and_press(edit self, id: Id, action: Action) {
  if @is_held or not @model.known.has(id) { return }
  wanted = @model.known[id].entry_text(@model.now)
  @press(:show_timers)  // Otherwise the search might keep to one therapist.
  for _ in 0..3 {
    @press(:browse(:forward))
    if whole_line(@desk).ends_with(wanted) { break }
  }

  expect whole_line(@desk).trim_prefix("Check file. ") == wanted

  // If two entries read alike, this may be the other one.
  has_twin = @model.known.count((_, visit) => visit.entry_text(@model.now) == wanted) > 1
  @desk.now += 1s
  @look()
  is_allowed = @model.allows(id, action)
  expect @press_mark(action) == is_allowed or has_twin
}

// Rules 2 and 9: only the appointment whose words are on the line is marked, by a notice only at
// its end, and an overrun is only read by d.
fn Day.press_mark(edit self, action: Action) -> Bool {
  (before, marks_before) = (unread(@desk), copy @desk.board.newsroom.marks.by_id)
  line = whole_line(@desk)
  has_more = @desk.text().ends_with(" >")
  is_obeyed = @desk.press(:mark(action))
  ids: List<Id> = [0, 1, 2]
  changed =
    ids.filter(row => @desk.board.newsroom.marks.by_id.get("{row}") != marks_before.get("{row}"))
  expect changed.size == if is_obeyed { 1 } else { 0 }
  id = changed.first() else return false

  visit = @model.known[id]
  expect not @is_held and not line.starts_with("Overran") and @model.allows(id, action)
  expect [visit.therapist.text, visit.client.text, visit.room.text].all(word => line.contains(word))
  is_entry = Therapist.all.any(who => line.trim_prefix("Check file. ").starts_with(who.text))
  expect is_entry or not has_more
  @model.record(id, action)

  has_was = before.any(
    news => is_about(news, id) and not news.is_overrun() and words_of(news).contains(" was ")
  )
  if action is :start | :finish and not has_was { @self_told = id }
  if action is :finish
      and line.starts_with("Overrun")
      and not unread(@desk).any(news => is_overrun_of(news, id, visit)) {
    @owed.retain(overrun => overrun != (id, visit))
  }

  true
}

// Rule 7: each mistake is unread from when it appears until someone reads it, and goes once it's
// mended.
fn Day.expect_problem_told(edit self) {
  mistakes = @model.count_mistakes()
  @is_problem_owed = mistakes > 0 and (@is_problem_owed or mistakes > @mistakes)
  @mistakes = mistakes
  told = unread_words(@desk.board.newsroom).filter(text => text.starts_with("File problem:"))
  expect if told.is_empty() { not @is_problem_owed } else { @model.has_problem() }
  if @model.can_read_rows() { expect told.all(text => text.count(" line ") == mistakes) }
}

// Lets the board look at the file and the clock.
fn Day.look(edit self) {
  was_free = not @is_held and @desk.now >= @desk.board.line.still_until
  (before, then) = (copy @model.known, @model.now)
  expect @follower.observe(@model.file()) is none
  @desk.board.follow(@follower.observe(@model.file()), @desk.time_of_day(), @desk.now)
  @model.look(@desk.now.seconds() / 60)

  expect @desk.board.newsroom.appointments.size == @model.known.size
  @expect_problem_told()

  // Overruns that begin at one look come in the order of their rows.
  ids: List<Id> = [0, 1, 2]
  in_file = @desk.board.newsroom.appointments.map(row => copy row.booking.id)
  for id in ids.sorted_by(row => in_file.find("{row}") else in_file.size) {
    @expect_news(id, before.get(id), then)
  }

  @self_told = none
  @expect_overruns()
  if was_free { @expect_most_urgent() }
}

// Rule 2: the unread overruns are just those that are owed, in order, with any that have ended
// last.
fn Day.expect_overruns(self) {
  told = unread(@desk).filter(news => words_of(news).starts_with("Over"))
  expect told.size == @owed.size
  for place, (id, visit) in @owed.sorted_by(((row, session)) => @model.known.get(row) != session) {
    expect is_overrun_of(told[place], id, visit)
  }
}

// Rule 4: a row has at most one notice besides its past overruns. That's true now, and is there if
// the row has moved on since the last look.
fn Day.expect_news(edit self, id: Id, before: Visit?, then: Int) {
  told = unread(@desk)
    .filter(news => is_about(news, id))
    .map(news => words_of(news).replace("Changed", "Booked"))
    .filter(text => not text.starts_with("Overran"))
  expect told.size <= 1
  visit = @model.known.get(id) else {
    expect told.all(text => text.starts_with("Removed") or text.starts_with("Cancelled"))
    return
  }

  expect told.all(text => text.starts_with(visit.news(@model.now)))
  is_news = if before is some(last) {
    without_minutes(last.news(then)) != without_minutes(visit.news(@model.now))
  } else {
    visit.headline(@model.now) is not "Done" | "Cancelled"
  }

  if @self_told == id and visit.headline(@model.now) is "Started" | "Done" {
    expect told.is_empty()
  } else if is_news {
    expect told.size == 1
  }

  // Rule 8: a missed booking is unread until someone reads it, and then only if its row changes.
  if visit.headline(@model.now) == "Missed" {
    if is_news or before != visit { @owed_missed.add(id) }
    expect (told.size == 1) == @owed_missed.has(id)
  }

  if visit.is_overrunning(@model.now) {
    if before is some(last) and last != visit { @follow_correction(id, last, then) }
    if is_news
        or before != visit
        or -visit.minutes_left(@model.now) / 5 != -visit.minutes_left(then) / 5 {
      @owed.push_unique((id, visit))
    }
  }
}

// A row has been rewritten, and is overrunning. Unless it has both another client and another
// booked start, that takes the place of the overrun that it had.
fn Day.follow_correction(edit self, id: Id, last: Visit, then: Int) {
  visit = @model.known[id]
  is_reused = visit.client != last.client and visit.start != last.start
  if is_reused or not last.is_overrunning(then) or not @owed.has((id, last)) { return }

  @owed.retain(overrun => overrun != (id, visit))
  for edit overrun in @owed {
    if overrun == (id, last) { overrun = (id, visit) }
  }
}

// Rule 5.
fn Day.expect_most_urgent(self) {
  told = unread_words(@desk.board.newsroom)
  line = whole_line(@desk)
  expect @desk.board.line.page == 0
  if not told.is_empty() {
    expect told.has(line) and told.all(text => urgency(line) <= urgency(text))
    return
  }

  running = @model.known.values().filter(visit => visit.is_running())
  expect line.starts_with("Check file.") == @model.has_problem()
  expect line.count("Room") == running.size
  for visit in running {
    left = visit.minutes_left(@model.now)
    expect line.contains(
      "Room {visit.room.text}: {left.abs()} min{if left < 0 { " over" } else { "" }}"
    )
  }
}

pub fn play(steps: [Step], width: DisplayWidth) {
  var day = Day { desk: open("", "10:00", width) }
  for step in steps {
    (was_held, before) = (day.is_held, "{day.desk.text()}")
    day.act(step)
    day.look()
    if was_held { expect day.desk.text() == before }
  }
}

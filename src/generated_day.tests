// A generated day at the desk, where three rows are edited and mistyped while keys are pressed. The
// board is compared with a model that's written from README.md and NOTES.md.
import random
import ./appointment { Booking }
import ./board { Command }
import ./follower { Follower, Look }
import ./front_desk { Desk, open }
import ./marks { Action }
import ./notice { Notice }
import ./readout { unread_words, without_count, without_sign, words_of }
import ./samples { DisplayWidth, header }

type Id = Size where it < 3
type Seconds = Size where it <= 400

// The day opens at 10:00.
table Start | text: Str | minute: Int {
  earlier   | "9:55"    | -5
  opening   | "10:00"   | 0
  later     | "10:09"   | 9
}

table TypedStatus | text: Str {
  booked          | ""
  arrived         | "arrived"
  started         | "started"
  started_late    | "started 10:02"
  done            | "done"
  cancelled       | "cancelled"
}

table Room | text: Str {
  first    | "1"
  second   | "12-B"
}

table Therapist | text: Str {
  ana           | "Ana"
  ben           | "Ben"
}

table Client | text: Str {
  xu         | "Xu"
  lee        | "Mrs Lee"
}

type Visit {
  start: Start,
  is_long: Bool,
  room: Room,
  therapist: Therapist,
  client: Client,
  status: TypedStatus,
  keyed_start: Int? = none,  // only `Day.with_marks` gives this a meaning
}

// `id_taken` puts another row above, with the same id.
type Typo = bad_start | bad_status | cut_short | lost_comma | stray_quote | id_taken(Visit)
type Mishap = missing | emptied | bad_header | stray_quotes
type Detail = start | length | room | therapist | client | real_start

// `correct` copies one detail from the visit into the row. `type_status` is the desk's doing,
// and `find_and_press` is a therapist's marking.
type Step =
  | write(Id, Visit)
  | correct(Id, Detail, Visit)
  | type_status(Id, TypedStatus)
  | delete(Id)
  | mistype(Id, Typo)
  | spoil(Mishap)
  | mend
  | wait(Seconds)
  | press(Command)
  | find_and_press(Id, Action)
  | read_it
  | resize(DisplayWidth)

fn Visit.minutes(self) -> Int {
  if @is_long { 8 } else { 1 }
}

fn Visit.is_running(self) -> Bool { @status is :started | :started_late }

fn Visit.began(self) -> Int {
  if @status is :started_late { 2 } else { @keyed_start else @start.minute }
}

fn Visit.minutes_left(self, now: Int) -> Int { @began() + @minutes() - now }

fn Visit.is_overrunning(self, now: Int) -> Bool { @is_running() and @minutes_left(now) < 0 }

fn Visit.correct(edit self, detail: Detail, right: Visit) {
  match detail {
    :start => @start = right.start
    :length => @is_long = right.is_long
    :room => @room = right.room
    :therapist => @therapist = right.therapist
    :client => @client = right.client
    :real_start => @status = if right.status is :started_late { :started_late } else { :started }
  }
}

fn Visit.row(self, id: Id) -> Text {
  "{id},{@start.text},{@minutes()},{@room.text},{@therapist.text},{@client.text},{@status.text}\n"
}

fn Visit.booking(self, id: Id) -> Booking {
  Booking {
    id: "{id}",
    start: 600 + @start.minute,
    length: @minutes(),
    room: @room.text,
    therapist: @therapist.text,
    client: @client.text,
  }
}

fn Visit.headline(self, now: Int) -> Text {
  left = @minutes_left(now)
  match @status {
    :booked if left <= 0 => "Missed"
    :booked if now >= @start.minute + 5 => "Late"
    :booked => "Booked"
    :arrived => "Arrived"
    :done => "Done"
    :cancelled => "Cancelled"
    _ if left < 0 => "Overrun {-left} min"
    _ if left == 0 => "Time up"
    _ if left <= 5 => "{left} min left"
    else => "Started"
  }
}

// How a notice about this visit has to begin. "Changed" counts as "Booked".
fn Visit.news(self, now: Int) -> Text {
  details = if @is_running() or @status is :done {
    "Room {@room.text} {@therapist.text}"
  } else {
    "{@therapist.text} {@start.text} Room {@room.text}"
  }

  "{@headline(now)} {details} {@client.text}"
}

fn Visit.entry_text(self, now: Int) -> Text {
  end = 600 + @began() + @minutes()
  standing: Text = match @status {
    :arrived => "here"
    _ if @is_overrunning(now) => "{-@minutes_left(now)} min over"
    _ if @is_running() => "ends {end / 60}:{(end % 60).zero_pad(2)}"
    else => @headline(now).lower_ascii()
  }

  "{@therapist.text} {@start.text} Room {@room.text} {@client.text} {standing}"
}

// Leaves out the numbers of minutes, which may have ticked.
fn without_minutes(text: Str) -> Text {
  var words = List<Str>()
  for word in text.words() {
    if word == "min" { _ = words.pop() }
    words.push(word)
  }

  words.join(" ")
}

// The order in README.md, from the words alone.
fn urgency(text: Str) -> Int {
  match without_minutes(text).cut(' ').0 {
    "Overrun" => 0
    "Overran" => 1
    "File" => 2
    "min" | "Time" => 3
    "Arrived" => 4
    "Late" => 5
    "Cancelled" | "Removed" => 6
    "Booked" | "Changed" => 7
    else => if text.contains(" was ") { 7 } else { 8 }
  }
}

fn unread(desk: Desk) -> List<Notice> { desk.board.newsroom.inbox.ranked() }

// All the pages of what's on the line, without the count of other notices.
fn whole_line(desk: Desk) -> Text {
  without_count(desk.board.line.pages.map(page => without_sign(page)).join(" "))
}

fn is_about(news: Notice, id: Id) -> Bool { news is :update(told) and told.booking.id == "{id}" }

fn is_overrun_of(news: Notice, id: Id, visit: Visit) -> Bool {
  news is :update(told)
    and told.stage is :overrun(_) | :overran(_)
    and told.booking == visit.booking(id)
    and told.began == 600 + visit.began()
}

type Day {
  desk: Desk,
  follower: Follower = Follower.new(:contents(copy header.bytes)),
  rows: Map<Id, Visit> = Map(),
  typos: Map<Id, Typo> = Map(),
  mishap: Mishap? = none,
  last_save: Look? = none,
  // Each row's remaining marks with their minutes, and the row that they last went with.
  marks: Map<Id, (List<(Action, Int)>, Visit)> = Map(),
  // What the board should take the rows to be, without their marks and with them, and the minute at
  // which it last looked.
  filed: Map<Id, Visit> = Map(),
  known: Map<Id, Visit> = Map(),
  now: Int = 0,
  is_held: Bool = false,
  // The overruns that nobody has read, in the order that they came.
  owed: List<(Id, Visit)> = [],
  // The rows whose missed bookings nobody has read.
  owed_missed: Set<Id> = Set(),
  // The row whose "Started" or "Done" has just counted as read.
  self_told: Id? = none,
  mistakes: Size = 0,
  is_problem_owed: Bool = false,
}

fn Day.act(edit self, step: Step) {
  match step {
    :write(id, visit) => @rows[id] = visit
    :correct(id, detail, right) => if @rows.has(id) { @rows[id].correct(detail, right) }
    :type_status(id, status) => if edit @rows.get(id) is some(visit) { visit.status = status }
    :delete(id) => {
      @rows.swap_remove(id)
      @typos.swap_remove(id)
    }
    :mistype(id, typo) => if @rows.has(id) { @typos[id] = typo }
    :spoil(mishap) => @mishap = mishap
    :mend => (@typos, @mishap) = (Map(), none)
    :wait(seconds) => @desk.now += Duration.from_seconds(seconds)
    :press(command) => @press(command)
    :find_and_press(id, action) => @find_and_press(id, action)
    :read_it => @press(:dismiss)
    :resize(width) => @desk.board.set_width(width)
  }
}

// Rule 2: a key only takes away a notice whose words are on the line, and an overrun only at its
// end.
fn Day.press(edit self, command: Command) {
  if command is :mark(action) {
    _ = @press_mark(action)
    return
  }

  if command is :clear { return @press_clear() }

  before = unread(@desk)
  line = whole_line(@desk)
  has_more = @desk.text().ends_with(" >")
  is_obeyed = @desk.press(command)
  after = unread(@desk)
  gone = before.filter(news => not after.has(news))
  expect gone.size <= if command is :dismiss { 1 } else { 0 }
  for news in gone { @expect_read(news, line, has_more) }

  if is_obeyed and not @is_held and command is :dismiss | :release { @expect_most_urgent() }
  if command is :hold | :release { @is_held = command is :hold }
}

// The notice has gone, so its words must have been on the line, and it's no longer owed.
fn Day.expect_read(edit self, news: Notice, line: Str, has_more: Bool) {
  expect without_minutes(words_of(news)) == without_minutes(line)
  expect not (has_more and line.starts_with("Over"))
  if news is :trouble(_) { @is_problem_owed = false }
  @owed.retain(((id, visit)) => not is_overrun_of(news, id, visit))
  if line.starts_with("Missed") { @owed_missed.retain(id => not is_about(news, id)) }
}

fn must_be_seen(news: Notice) -> Bool {
  words_of(news).cut(' ').0 is "Overrun" | "Overran" | "File" | "Missed"
}

// Rules 2 and 16: c takes every other notice, but one of those only if its words are on the line.
// The look that follows checks rules 14 and 15, since the model's rows and marks stay as they were.
fn Day.press_clear(edit self) {
  before = unread(@desk)
  (line, page) = (whole_line(@desk), "{@desk.text()}")
  is_obeyed = @desk.press(:clear)
  after = unread(@desk)
  if not is_obeyed {
    expect after == before and @desk.text() == page
    return
  }

  expect not @is_held and after.size < before.size
  expect after.all(news => before.has(news) and must_be_seen(news))
  gone = before.filter(news => must_be_seen(news) and not after.has(news))
  expect gone.size <= 1
  for news in gone { @expect_read(news, line, has_more: page.ends_with(" >")) }
  @expect_most_urgent()
}

// Whether the id has marks that are waiting for another row.
fn Day.is_stranger(self, id: Id) -> Bool {
  (_, owner) = @marks.get(id) else return false
  (owner.client, owner.start) != (@filed[id].client, @filed[id].start)
}

fn Day.with_marks(self, id: Id) -> Visit {
  var visit = Visit { ..@filed[id], keyed_start: none }
  if not @marks.has(id) or @is_stranger(id) { return visit }
  for (action, minute) in @marks[id].0 {
    match (action, visit.status) {
      (:arrive, :booked) => visit.status = :arrived

      // Sessions that began at the same minute have to be equal.
      (:start, :booked | :arrived | :started) => {
        visit.status = if minute == 2 { :started_late } else { :started }
        if visit.began() != minute { visit.keyed_start = minute }
      }
      (:finish, _) if visit.status is not :cancelled =>
        (visit.status, visit.keyed_start) = (:done, none)
      else => {}
    }
  }

  visit
}

fn Day.allows(self, id: Id, action: Action) -> Bool {
  not @is_stranger(id) and match action {
    :arrive => @known[id].headline(@now) is "Booked" | "Late" | "Missed"
    :start => @known[id].headline(@now) is "Booked" | "Late" | "Missed" | "Arrived"
    :finish => @known[id].is_running()
    :undo => @marks.has(id)
  }
}

// Every appointment can be found, and takes just the keys that it should.
fn Day.find_and_press(edit self, id: Id, action: Action) {
  if @is_held or not @known.has(id) { return }
  wanted = @known[id].entry_text(@now)
  @press(:show_timers)  // Otherwise the search might keep to one therapist.
  for _ in 0..3 {
    @press(:browse(:forward))
    if whole_line(@desk).ends_with(wanted) { break }
  }

  expect whole_line(@desk).trim_prefix("Check file. ") == wanted

  // If two entries read alike, this may be the other one.
  has_twin = @known.count((_, visit) => visit.entry_text(@now) == wanted) > 1
  @desk.now += 1s
  @look()
  is_allowed = @allows(id, action)
  expect @press_mark(action) == is_allowed or has_twin
}

// Rules 10 and 12: only the appointment whose words are on the line is marked, by a notice only at
// its end, and an overrun is only read by d.
fn Day.press_mark(edit self, action: Action) -> Bool {
  (before, marks_before) = (unread(@desk), copy @desk.board.newsroom.marks.by_id)
  line = whole_line(@desk)
  has_more = @desk.text().ends_with(" >")
  is_obeyed = @desk.press(:mark(action))
  ids: List<Id> = [0, 1, 2]
  changed =
    ids.filter(row => @desk.board.newsroom.marks.by_id.get("{row}") != marks_before.get("{row}"))
  expect changed.size == if is_obeyed { 1 } else { 0 }
  id = changed.first() else return false

  visit = @known[id]
  expect not @is_held and not line.starts_with("Overran") and @allows(id, action)
  expect [visit.therapist.text, visit.client.text, visit.room.text].all(word => line.contains(word))
  is_entry = Therapist.all.any(who => line.trim_prefix("Check file. ").starts_with(who.text))
  expect is_entry or not has_more
  edit made = @marks.get_or_insert(id, ([], @filed[id])).0
  if action is :undo { _ = made.pop() } else { made.push((action, @now)) }
  if made.is_empty() { @marks.swap_remove(id) }

  has_was = before.any(
    news => is_about(news, id) and not news.is_overrun() and words_of(news).contains(" was ")
  )
  if action is :start | :finish and not has_was { @self_told = id }
  if action is :finish
      and line.starts_with("Overrun")
      and not unread(@desk).any(news => is_overrun_of(news, id, visit)) {
    @owed.retain(overrun => overrun != (id, visit))
  }

  true
}

// Rule 11: marks only end when their own row is reused.
fn Day.follow_marks(edit self, id: Id, visit: Visit) {
  (made, last) = @marks.get(id) else return
  changes = [visit.client != last.client, visit.start != last.start].count(differs => differs)
  was_done = last.status is :done or made.any(((action, _)) => action is :finish)
  if changes >= if was_done { 1 } else { 2 } {
    @marks.swap_remove(id)
  } else {
    @marks[id].1 = visit
  }
}

fn Day.file(self) -> Look {
  rows = @rows
    .map((id, visit) => match @typos.get(id) {
      none => visit.row(id)
      some(:bad_start) => visit.row(id).replace(":", ".")
      some(:bad_status) => visit.row(id).replace("\n", "?\n")
      some(:cut_short) => "{id},{visit.start.text}\n"
      some(:lost_comma) => visit.row(id).replace("{visit.client.text},", visit.client.text)
      some(:stray_quote) => visit.row(id).replace(visit.client.text, "\"{visit.client.text}")
      some(:id_taken(other)) => other.row(id) + visit.row(id)
    })
    .join("")

  text: Text = match @mishap {
    none => "{header}{rows}"
    some(:missing) => return :unreadable("no such file")
    some(:emptied) => ""
    some(:bad_header) => header.replace("room", "rooom") + rows
    some(:stray_quotes) => "{header}8,9:00,30,1,Ben,\"Bo,\n{rows}9,9:30,30,1,Ben,Cy\",\n"
  }

  :contents(text.into_bytes())
}

fn Day.has_problem(self) -> Bool { @mishap is not none or not @typos.is_empty() }

fn Day.can_read_rows(self) -> Bool { @mishap is none | some(:stray_quotes) }

// Rule 7: good rows count, and the rest stay as they were.
fn Day.take_in_rows(edit self) {
  if @last_save == @file() { return }
  @last_save = @file()
  if not @has_problem() { @filed.clear() }
  if not @can_read_rows() { return }
  for id, visit in copy @rows {
    match (@typos.get(id), @known.get(id)) {
      (none, _) => {
        @filed[id] = visit
        @follow_marks(id, visit)
      }
      (some(:id_taken(other)), some(last)) if last.is_running() => if other.booking(id)
            == last.booking(id)
          and other.status is not :booked | :arrived {
        @filed[id] = other
      }
      (some(:id_taken(other)), _) => @filed[id] = other
      else => {}
    }
  }
}

// Rule 7: each mistake is unread from when it appears until someone reads it, and goes once it's
// mended.
fn Day.expect_problem_told(edit self) {
  mistakes = match @mishap {
    none => @typos.size
    some(:stray_quotes) => @typos.size + 2
    else => 1
  }

  @is_problem_owed = mistakes > 0 and (@is_problem_owed or mistakes > @mistakes)
  @mistakes = mistakes
  told = unread_words(@desk.board.newsroom).filter(text => text.starts_with("File problem:"))
  expect if told.is_empty() { not @is_problem_owed } else { @has_problem() }
  if @can_read_rows() { expect told.all(text => text.count(" line ") == mistakes) }
}

// Lets the board look at the file and the clock.
fn Day.look(edit self) {
  was_free = not @is_held and @desk.now >= @desk.board.line.still_until
  (before, then) = (copy @known, @now)
  expect @follower.observe(@file()) is none
  @desk.board.follow(@follower.observe(@file()), @desk.time_of_day(), @desk.now)
  @take_in_rows()
  @known = Map.of(@filed.keys(), id => (id, @with_marks(id)))
  @now = @desk.now.seconds() / 60

  expect @desk.board.newsroom.appointments.size == @known.size
  @expect_problem_told()

  // Overruns that begin at one look come in the order of their rows.
  ids: List<Id> = [0, 1, 2]
  in_file = @desk.board.newsroom.appointments.map(row => copy row.booking.id)
  for id in ids.sorted_by(row => in_file.find("{row}") else in_file.size) {
    @expect_news(id, before.get(id), then)
  }

  @self_told = none
  @expect_overruns()
  if was_free { @expect_most_urgent() }
}

// Rule 2: the unread overruns are just those that are owed, in order, with any that have ended
// last.
fn Day.expect_overruns(self) {
  told = unread(@desk).filter(news => words_of(news).starts_with("Over"))
  expect told.size == @owed.size
  for place, (id, visit) in @owed.sorted_by(((row, session)) => @known.get(row) != session) {
    expect is_overrun_of(told[place], id, visit)
  }
}

// Rule 4: a row has at most one notice besides its past overruns. That's true now, and is there if
// the row has moved on since the last look.
fn Day.expect_news(edit self, id: Id, before: Visit?, then: Int) {
  told = unread(@desk)
    .filter(news => is_about(news, id))
    .map(news => words_of(news).replace("Changed", "Booked"))
    .filter(text => not text.starts_with("Overran"))
  expect told.size <= 1
  visit = @known.get(id) else {
    expect told.all(text => text.starts_with("Removed") or text.starts_with("Cancelled"))
    return
  }

  expect told.all(text => text.starts_with(visit.news(@now)))
  is_news = if before is some(last) {
    without_minutes(last.news(then)) != without_minutes(visit.news(@now))
  } else {
    visit.headline(@now) is not "Done" | "Cancelled"
  }

  if @self_told == id and visit.headline(@now) is "Started" | "Done" {
    expect told.is_empty()
  } else if is_news {
    expect told.size == 1
  }

  // Rule 9: a missed booking is unread until someone reads it, and then only if its row changes.
  if visit.headline(@now) == "Missed" {
    if is_news or before != visit { @owed_missed.add(id) }
    expect (told.size == 1) == @owed_missed.has(id)
  }

  if visit.is_overrunning(@now) {
    if before is some(last) and last != visit { @follow_correction(id, last, then) }
    if is_news
        or before != visit
        or -visit.minutes_left(@now) / 5 != -visit.minutes_left(then) / 5 {
      @owed.push_unique((id, visit))
    }
  }
}

// A row has been rewritten, and is overrunning. Unless it has both another client and another
// booked start, that takes the place of the overrun that it had.
fn Day.follow_correction(edit self, id: Id, last: Visit, then: Int) {
  visit = @known[id]
  is_reused = visit.client != last.client and visit.start != last.start
  if is_reused or not last.is_overrunning(then) or not @owed.has((id, last)) { return }

  @owed.retain(overrun => overrun != (id, visit))
  for edit overrun in @owed {
    if overrun == (id, last) { overrun = (id, visit) }
  }
}

// Rule 5.
fn Day.expect_most_urgent(self) {
  told = unread_words(@desk.board.newsroom)
  line = whole_line(@desk)
  expect @desk.board.line.page == 0
  if not told.is_empty() {
    expect told.has(line) and told.all(text => urgency(line) <= urgency(text))
    return
  }

  running = @known.values().filter(visit => visit.is_running())
  expect line.starts_with("Check file.") == @has_problem()
  expect line.count("Room") == running.size
  for visit in running {
    left = visit.minutes_left(@now)
    expect line.contains(
      "Room {visit.room.text}: {left.abs()} min{if left < 0 { " over" } else { "" }}"
    )
  }
}

fn play(steps: [Step], width: DisplayWidth) {
  var day = Day { desk: open("", "10:00", width) }
  for step in steps {
    (was_held, before) = (day.is_held, "{day.desk.text()}")
    day.act(step)
    day.look()
    if was_held { expect day.desk.text() == before }
  }
}

test "on any day, holds hold, no notice is stale and no overrun goes unread" (
  steps: List<Step>,
  width: DisplayWidth,
) {
  play(steps.first_items(100), width)
}

fn random_visit(edit rng: random.Rng) -> Visit {
  Visit {
    start: Start.all[rng.below(3)],
    is_long: rng.below(2) == 0,
    room: Room.all[rng.below(2)],
    therapist: Therapist.all[rng.below(2)],
    client: Client.all[rng.below(2)],
    status: TypedStatus.all[rng.below(6)],
  }
}

// Generated lists tend to be short, and it takes many steps to reach an overrun and then disturb
// it.
fn random_step(edit rng: random.Rng) -> Step {
  id = rng.below(3)
  visit = random_visit(edit rng)
  match rng.below(20) {
    0..=2 => :write(id, visit)
    3..=5 => :type_status(id, visit.status)
    6 => :delete(id)
    7 => :mistype(
      id,
      [
        Typo.bad_start,
        :bad_status,
        :cut_short,
        :lost_comma,
        :stray_quote,
        :id_taken(visit),
      ][rng.below(6)],
    )
    8 => :spoil(Mishap.all[rng.below(4)])
    9..=10 => :mend
    11..=14 => :wait([1, 6, 20, 200][rng.below(4)])
    15..=16 => :read_it
    17..=18 => :press(
      [
        Command.hold,
        :release,
        :release,
        :step(:forward),
        :turn_page(:forward),
        :show_timers,
      ][rng.below(6)]
    )
    else => :resize(12 + rng.below(69))
  }
}

test "the board follows the model on a long day" (seed: u64) {
  var rng = random.new(seed), steps = List<Step>()
  for _ in 0..150 { steps.push(random_step(edit rng)) }
  play(steps, 40)
}

test "the board follows the model while the desk keeps correcting overruns" (seed: u64) {
  var rng = random.new(seed), steps: List<Step> = [:wait(240)]
  for _ in 0..50 {
    id = rng.below(3)
    visit = Visit {
      ..random_visit(edit rng),
      status: [TypedStatus.started, :started_late][rng.below(2)],
    }

    detail = Detail.all[rng.below(6)]
    steps.push(if rng.below(4) == 0 { :write(id, visit) } else { :correct(id, detail, visit) })
    steps.push(random_step(edit rng))
  }

  play(steps, 80)
}

test "the board follows the model while the therapists mark and the desk edits" (
  seed: u64,
  width: DisplayWidth,
) {
  var rng = random.new(seed), steps = List<Step>()
  for _ in 0..30 {
    (id, action) = (rng.below(3), Action.all[rng.below(4)])
    steps.push(random_step(edit rng))
    steps.push(match rng.below(4) {
      0 => :write(id, random_visit(edit rng))
      1 => :correct(id, Detail.all[rng.below(6)], random_visit(edit rng))
      else => :wait([1, 20, 200][rng.below(3)])
    })

    steps.push(:wait(1))
    steps.push(if rng.below(2) == 0 { :press(:mark(action)) } else { :find_and_press(id, action) })
  }

  play(steps, width)
}

test "the board follows the model while the therapists keep clearing" (
  seed: u64,
  width: DisplayWidth,
) {
  var rng = random.new(seed), steps = List<Step>()
  for _ in 0..30 {
    for _ in 0..3 { steps.push(random_step(edit rng)) }
    if rng.below(4) == 0 {
      steps.push(:find_and_press(rng.below(3), Action.all[rng.below(4)]))
    }

    steps.extend([Step.wait(1), :press(:clear)])
  }

  play(steps, width)
}

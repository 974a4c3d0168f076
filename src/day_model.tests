// A model of a day on which three rows are edited, mistyped and marked. It's written from README.md
// and NOTES.md, and never asks the board.
import ./appointment { Booking }
import ./follower { Look }
import ./marks { Action }
import ./samples { header }

pub type Id = Size where it < 3

// The day opens at 10:00.
pub table Start | text: Str | minute: Int {
  earlier       | "9:55"    | -5
  opening       | "10:00"   | 0
  later         | "10:09"   | 9
}

pub table TypedStatus | text: Str {
  booked              | ""
  arrived             | "arrived"
  started             | "started"
  started_late        | "started 10:02"
  done                | "done"
  cancelled           | "cancelled"
}

pub table Room | text: Str {
  first        | "1"
  second       | "12-B"
}

pub table Therapist | text: Str {
  ana               | "Ana"
  ben               | "Ben"
}

pub table Client | text: Str {
  xu             | "Xu"
  lee            | "Mrs Lee"
}

pub data Visit {
  start: Start,
  is_long: Bool,
  room: Room,
  therapist: Therapist,
  client: Client,
  status: TypedStatus,
  keyed_start: Int? = none,  // only `Model.with_marks` gives this a meaning
}

// `id_taken` puts another row above, with the same id.
pub type Typo = bad_start | bad_status | cut_short | lost_comma | stray_quote | id_taken(Visit)
pub type Mishap = missing | emptied | bad_header | stray_quotes
pub type Detail = start | length | room | therapist | client | real_start

fn Visit.minutes(self) -> Int {
  if @is_long { 8 } else { 1 }
}

pub fn Visit.is_running(self) -> Bool { @status is :started | :started_late }

pub fn Visit.began(self) -> Int {
  if @status is :started_late { 2 } else { @keyed_start else @start.minute }
}

pub fn Visit.minutes_left(self, now: Int) -> Int { @began() + @minutes() - now }

pub fn Visit.is_overrunning(self, now: Int) -> Bool { @is_running() and @minutes_left(now) < 0 }

pub fn Visit.correct(edit self, detail: Detail, right: Visit) {
  match detail {
    :start => @start = right.start
    :length => @is_long = right.is_long
    :room => @room = right.room
    :therapist => @therapist = right.therapist
    :client => @client = right.client
    :real_start => @status = if right.status is :started_late { :started_late } else { :started }
  }
}

fn Visit.row(self, id: Id) -> Text {
  "{id},{@start.text},{@minutes()},{@room.text},{@therapist.text},{@client.text},{@status.text}\n"
}

pub fn Visit.booking(self, id: Id) -> Booking {
  Booking {
    id: "{id}",
    start: 600 + @start.minute,
    length: @minutes(),
    room: @room.text,
    therapist: @therapist.text,
    client: @client.text,
  }
}

pub fn Visit.headline(self, now: Int) -> Text {
  left = @minutes_left(now)
  match @status {
    :booked if left <= 0 => "Missed"
    :booked if now >= @start.minute + 5 => "Late"
    :booked => "Booked"
    :arrived => "Arrived"
    :done => "Done"
    :cancelled => "Cancelled"
    _ if left < 0 => "Overrun {-left} min"
    _ if left == 0 => "Time up"
    _ if left <= 5 => "{left} min left"
    else => "Started"
  }
}

// How a notice about this visit has to begin. "Changed" counts as "Booked".
pub fn Visit.news(self, now: Int) -> Text {
  details = if @is_running() or @status is :done {
    "Room {@room.text} {@therapist.text}"
  } else {
    "{@therapist.text} {@start.text} Room {@room.text}"
  }

  "{@headline(now)} {details} {@client.text}"
}

pub fn Visit.entry_text(self, now: Int) -> Text {
  end = 600 + @began() + @minutes()
  standing: Text = match @status {
    :arrived => "here"
    _ if @is_overrunning(now) => "{-@minutes_left(now)} min over"
    _ if @is_running() => "ends {end / 60}:{(end % 60).zero_pad(2)}"
    else => @headline(now).lower_ascii()
  }

  "{@therapist.text} {@start.text} Room {@room.text} {@client.text} {standing}"
}

// Leaves out the numbers of minutes, which may have ticked.
pub fn without_minutes(text: Str) -> Text {
  var words = List<Str>()
  for word in text.words() {
    if word == "min" { _ = words.pop() }
    words.push(word)
  }

  words.join(" ")
}

// The order in README.md, from the words alone.
pub fn urgency(text: Str) -> Int {
  match without_minutes(text).cut(' ').0 {
    "Overrun" => 0
    "Overran" => 1
    "File" => 2
    "min" | "Time" => 3
    "Arrived" => 4
    "Late" => 5
    "Cancelled" | "Removed" => 6
    "Booked" | "Changed" => 7
    else => if text.contains(" was ") { 7 } else { 8 }
  }
}

pub data Model {
  // What the desk has typed.
  rows: Map<Id, Visit> = Map(),
  typos: Map<Id, Typo> = Map(),
  mishap: Mishap? = none,
  last_save: Look? = none,
  // Each row's remaining marks with their minutes, and the row that they last went with.
  marks: Map<Id, (List<(Action, Int)>, Visit)> = Map(),
  // What the board should take the rows to be, without their marks and with them, and the minute at
  // which it last looked.
  filed: Map<Id, Visit> = Map(),
  known: Map<Id, Visit> = Map(),
  now: Int = 0,
}

// Takes in the file, the marks and the clock.
pub fn Model.look(edit self, now: Int) {
  @take_in_rows()
  @known = Map.of(@filed.keys(), id => (id, @with_marks(id)))
  @now = now
}

pub fn Model.record(edit self, id: Id, action: Action) {
  edit made = @marks.get_or_insert(id, ([], @filed[id])).0
  if action is :undo { _ = made.pop() } else { made.push((action, @now)) }
  if made.is_empty() { @marks.swap_remove(id) }
}

// Whether the id has marks that are waiting for another row.
fn Model.is_stranger(self, id: Id) -> Bool {
  (_, owner) = @marks.get(id) else return false
  (owner.client, owner.start) != (@filed[id].client, @filed[id].start)
}

fn Model.with_marks(self, id: Id) -> Visit {
  var visit = Visit { ..@filed[id], keyed_start: none }
  if not @marks.has(id) or @is_stranger(id) { return visit }
  for (action, minute) in @marks[id].0 {
    match (action, visit.status) {
      (:arrive, :booked) => visit.status = :arrived

      // Sessions that began at the same minute have to be equal.
      (:start, :booked | :arrived | :started) => {
        visit.status = if minute == 2 { :started_late } else { :started }
        if visit.began() != minute { visit.keyed_start = minute }
      }
      (:finish, _) if visit.status is not :cancelled =>
        (visit.status, visit.keyed_start) = (:done, none)
      else => {}
    }
  }

  visit
}

pub fn Model.allows(self, id: Id, action: Action) -> Bool {
  not @is_stranger(id) and match action {
    :arrive => @known[id].headline(@now) is "Booked" | "Late" | "Missed"
    :start => @known[id].headline(@now) is "Booked" | "Late" | "Missed" | "Arrived"
    :finish => @known[id].is_running()
    :undo => @marks.has(id)
  }
}

// Rule 10: marks only end when their own row is reused.
fn Model.follow_marks(edit self, id: Id, visit: Visit) {
  (made, last) = @marks.get(id) else return
  changes = [visit.client != last.client, visit.start != last.start].count(differs => differs)
  was_done = last.status is :done or made.any(((action, _)) => action is :finish)
  if changes >= if was_done { 1 } else { 2 } {
    @marks.swap_remove(id)
  } else {
    @marks[id].1 = visit
  }
}

pub fn Model.file(self) -> Look {
  rows = @rows
    .map((id, visit) => match @typos.get(id) {
      none => visit.row(id)
      some(:bad_start) => visit.row(id).replace(":", ".")
      some(:bad_status) => visit.row(id).replace("\n", "?\n")
      some(:cut_short) => "{id},{visit.start.text}\n"
      some(:lost_comma) => visit.row(id).replace("{visit.client.text},", visit.client.text)
      some(:stray_quote) => visit.row(id).replace(visit.client.text, "\"{visit.client.text}")
      some(:id_taken(other)) => other.row(id) + visit.row(id)
    })
    .join("")

  text: Text = match @mishap {
    none => "{header}{rows}"
    some(:missing) => return :unreadable("no such file")
    some(:emptied) => ""
    some(:bad_header) => header.replace("room", "rooom") + rows
    some(:stray_quotes) => "{header}8,9:00,30,1,Ben,\"Bo,\n{rows}9,9:30,30,1,Ben,Cy\",\n"
  }

  :contents(text.into_bytes())
}

pub fn Model.has_problem(self) -> Bool { @mishap is not none or not @typos.is_empty() }

pub fn Model.count_mistakes(self) -> Size {
  match @mishap {
    none => @typos.size
    some(:stray_quotes) => @typos.size + 2
    else => 1
  }
}

pub fn Model.can_read_rows(self) -> Bool { @mishap is none | some(:stray_quotes) }

// Rule 7: good rows count, and the rest stay as they were.
fn Model.take_in_rows(edit self) {
  if @last_save == @file() { return }
  @last_save = @file()
  if not @has_problem() { @filed.clear() }
  if not @can_read_rows() { return }
  for id, visit in copy @rows {
    match (@typos.get(id), @known.get(id)) {
      (none, _) => {
        @filed[id] = visit
        @follow_marks(id, visit)
      }
      (some(:id_taken(other)), some(last)) if last.is_running() => if other.booking(id)
            == last.booking(id)
          and other.status is not :booked | :arrived {
        @filed[id] = other
      }
      (some(:id_taken(other)), _) => @filed[id] = other
      else => {}
    }
  }
}

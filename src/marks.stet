// What the keys have recorded of each appointment, and how that combines with the desk's file.
import json { Json }
import ./appointment { Appointment, Minute, Status }
import ./day_file { Reading }

pub type Mark = arrived | started(at: Minute) | done
pub type Action = arrive | start | finish | undo

// One appointment's marks, oldest first, and enough of its row, as that last stood, to tell a
// correction from a reuse.
pub data Marked { made: List<Mark>, client: Text, start: Minute, is_row_done: Bool }

pub type Marks { pub readonly by_id: Map<Text, Marked> }

pub Marks is Json

spec fn progress(status: Status) -> Int {
  match status {
    :booked => 0
    :arrived => 1
    :started(_) => 2
    :done => 3
    :cancelled => 4
  }
}

// The row's marks have gained the action's, or lost their latest, and no other id's have changed.
pub spec fn Marks.has_recorded(
  self,
  before: Marks,
  action: Action,
  row: Appointment,
  now: Minute,
) -> Bool {
  (had, has) = (before.on(row), @on(row))
  (every id: Text {
    id == row.booking.id or @by_id.get(id) == before.by_id.get(id)
  })
    and match action {
      :arrive => has == had + [Mark.arrived]
      :start => has == had + [Mark.started(now)]
      :finish => has == had + [Mark.done]
      :undo => had.size > 0 and has == had[..had.size - 1]
    }
}

// A save only touches the marks of an id that has one good row, and keeps those too if the row has
// the client and booked start that it had.
pub spec fn Marks.outlast(self, before: Marks, reading: Reading) -> Bool {
  (every id: Text {
    @by_id.get(id) == before.by_id.get(id)
      or (not reading.repeated_ids.has(id)
        and any row in reading.appointments { row.booking.id == id })
  })
    and every row in reading.appointments {
      before.on(row).is_empty() or @on(row) == before.on(row)
    }
}

pub fn Marks.new() -> Marks { Marks { by_id: Map() } }

// Another row can have a marked appointment's id by mistake, and doesn't get its marks.
pub fn Marks.on(self, row: Appointment) -> List<Mark> {
  marked = @by_id.get(row.booking.id) else return []
  if marked.is_of(row) { marked.made } else { [] }
}

// Returns the appointment as the board takes it to be.
pub fn Marks.applied_to(self, row: Appointment) -> Appointment {
  claim result.booking == row.booking

  // No mark sets an appointment back, overrides a cancellation or moves a real start.
  claim progress(result.status) >= progress(row.status)
  claim if row.status is :started(_) and row.has_real_start {
    result.status == row.status or result.status is :done
  }

  claim match @on(row).last() {
    none => result == row
    some(:arrived) => result.status == if row.status is :booked { :arrived } else { row.status }
    some(:started(at)) => progress(result.status) == max(progress(row.status), 2)
      and if progress(row.status) <= 2 and not row.has_real_start { result.status == :started(at) }
    some(:done) => progress(result.status) == max(progress(row.status), 3)
  }

  // A mark is only allowed if it goes further than those before it.
  furthest = @on(row).last() else return row
  Appointment { ..row, status: further_along(row, furthest) }
}

pub fn Marks.applied_to_all(self, rows: [Appointment]) -> List<Appointment> {
  rows.map(row => @applied_to(row))
}

fn further_along(row: Appointment, mark: Mark) -> Status {
  match (row.status, mark) {
    (:cancelled | :done, _) => row.status
    (_, :done) => :done
    (:started(_), :started(_)) if row.has_real_start => row.status
    (_, :started(at)) => :started(at)
    (:started(_), :arrived) => row.status
    (:booked | :arrived, :arrived) => :arrived
  }
}

pub fn Marks.allows(self, action: Action, row: Appointment) -> Bool {
  if @by_id.get(row.booking.id) is some(marked) and not marked.is_of(row) { return false }

  status = @applied_to(row).status
  match action {
    :arrive => status is :booked
    :start => status is :booked | :arrived
    :finish => status is :started(_)
    :undo => not @on(row).is_empty()
  }
}

pub fn Marks.record(edit self, action: Action, row: Appointment, now: Minute) {
  proved require @allows(action, row)
  claim @has_recorded(old self, action, row, now)

  var made = @on(row)
  match action {
    :arrive => made.push(:arrived)
    :start => made.push(:started(now))
    :finish => made.push(:done)
    :undo => _ = made.pop()
  }

  if made.is_empty() {
    @by_id.swap_remove(row.booking.id)
  } else {
    @by_id[row.booking.id] = Marked.of(row, made)
  }
}

// Takes in a save. Marks wait while their row is absent, and while rows share their id, since it
// isn't clear which is theirs.
pub fn Marks.follow(edit self, reading: Reading) {
  claim @outlast(old self, reading)

  for row in reading.appointments {
    if not reading.repeated_ids.has(row.booking.id) { @follow_row(row) }
  }
}

fn Marks.follow_row(edit self, row: Appointment) {
  marked = @by_id.get(row.booking.id) else return
  if marked.is_ended_by(row) {
    @by_id.swap_remove(row.booking.id)
  } else {
    @by_id[row.booking.id] = Marked.of(row, copy marked.made)
  }
}

fn Marked.of(row: Appointment, take made: List<Mark>) -> Marked {
  Marked {
    made,
    client: row.booking.client,
    start: row.booking.start,
    is_row_done: row.status is :done,
  }
}

fn Marked.is_of(self, row: Appointment) -> Bool {
  @client == row.booking.client and @start == row.booking.start
}

// Whether the desk has used the row for another appointment.
fn Marked.is_ended_by(self, row: Appointment) -> Bool {
  if @is_row_done or @made.has(:done) { return not @is_of(row) }
  @client != row.booking.client and @start != row.booking.start
}

// Reads the day's appointment file. The desk edits it while the board runs, so a mistake in one row
// mustn't cost the others.
import ./appointment { Appointment, Booking, Length, Status, parse_time }
import ./plain
import ./records { BadQuote, Landmark, Row, RowShape }

// The rows that could be read, and what was wrong with each one that couldn't.
pub type Reading {
  pub readonly appointments: List<Appointment> = [],
  pub readonly problem: Text? = none,
  // The ids that more than one row has, whether or not those rows are good.
  pub readonly repeated_ids: Set<Text> = Set(),
}
  claim has_distinct_ids(@appointments)

pub spec fn has_distinct_ids(appointments: [Appointment]) -> Bool {
  every j in 0..appointments.size {
    every i in 0..j { appointments[i].booking.id != appointments[j].booking.id }
  }
}

// The session is as it was, or else its own row was good and has been followed. Where rows share
// its id, its own is one with the very same booking, that doesn't say that it has yet to start.
pub spec fn Reading.spares(self, session: Appointment, after: [Appointment]) -> Bool {
  after.has(session) or any row in @appointments {
    after.has(row)
      and row.booking.id == session.booking.id
      and if @repeated_ids.has(row.booking.id) {
        row.booking == session.booking and row.status is :started(_) | :done | :cancelled
      }
  }
}

pub fn Reading.unreadable(problem: Text) -> Reading { Reading { problem } }

type Column = id | start | minutes | room | therapist | client | status

type Mistake { message: Text }

const separators: [Ascii; 4] = [',', ';', '\t', '|']

pub fn parse(contents: [u8]) -> Reading {
  var reading = Reading {}
  reading.read_rows(records.lines_of(contents)) catch mistake { reading.note(mistake.message) }
  reading
}

// The header alone decides the separator, so that nothing in the rows can change how it's read.
fn finds_id_column(lines: [Text], separator: Ascii) -> Bool {
  names = records.first(lines, separator) catch _ { return false }
  names.cells.any(name => column_name(name) == Column.id.name)
}

fn column_name(heading: Str) -> Text { plain.tidy(heading).lower_ascii() }

// Returns the day's appointments, given those that were known before. While the file has a problem,
// one that's missing may only be mistyped, so it's kept as it was. A row needn't say that its
// session is running, since a mark may have started it.
pub fn Reading.applied_to(self, before: [Appointment], running: Set<Booking>) -> List<Appointment> {
  proved require has_distinct_ids(before)
  proved require every booking in running {
    any known in before { known.booking == booking }
  }

  claim has_distinct_ids(result)
  claim if @problem is none { result == @appointments }
  claim every known in before {
    if @problem is not none and running.has(known.booking) { @spares(known, result) }
  }

  // A mistake in one row doesn't hold up the others.
  claim every row in @appointments { @repeated_ids.has(row.booking.id) or result.has(row) }

  if @problem is none { return @appointments }
  running_ids = Set.of(running.map(booking => copy booking.id))

  // A row that has taken a running session's id mustn't stop its timer.
  trusted = @appointments.filter(found => {
    is_contested = @repeated_ids.has(found.booking.id) and running_ids.has(found.booking.id)
    not is_contested or (running.has(found.booking) and found.status is not :booked | :arrived)
  })

  prove every known in before {
    every row in trusted {
      if running.has(known.booking)
          and row.booking.id == known.booking.id
          and @repeated_ids.has(row.booking.id) {
        row.booking == known.booking and row.status is :started(_) | :done | :cancelled
      }
    }
  }

  ids = Set.of(trusted.map(found => copy found.booking.id))
  kept = before.filter(known => not ids.has(known.booking.id))
  prove every row in trusted { @appointments.has(row) and (trusted + kept).has(row) }

  trusted + kept
}

fn Reading.note(edit self, problem: Str) {
  if edit @problem is some(earlier) { earlier.add(", {problem}") } else { @problem = problem }
}

fn Reading.read_rows(edit self, lines: [Text]) {
  proved require @appointments.is_empty()

  top = lines.find_where(line => not line.is_empty()) else fail Mistake { message: "it's empty" }
  separator = separators.first_where(candidate => finds_id_column(lines[top..], candidate)) else ','
  header = Header.read(lines[top..], separator) catch BadQuote(quote) {
    fail Mistake { message: "line {top + 1}: {quote.message}" }
  }

  shape = header.row_shape()
  var ids = Set<Text>(), written_ids = Set<Text>(), next = top + header.line_count
  while next < lines.size {
    invariant every known in @appointments { ids.has(known.booking.id) }

    number = next + 1
    (row, line_count) = records.first_row(lines[next..], separator, shape)
    next += line_count
    if row is :whole(cells) and cells.all(cell => cell.is_empty()) { continue }
    id = header.id_of(row)
    if not written_ids.add(id) { @repeated_ids.add(id) }

    found = header.appointment_in(row) catch mistake {
      @note("line {number}: {mistake.message}")
      continue
    }

    if ids.add(found.booking.id) {
      @appointments.push(found)
    } else {
      @note("line {number}: id used twice")
    }
  }
}

type Header { names: List<Text>, line_count: Size }

fn Header.read(lines: [Text], separator: Ascii) -> Header {
  record = records.first(lines, separator)
  names = record.cells.map(name => column_name(name))
  for column in Column.all {
    if names.count(name => name == column.name) != 1 {
      fail Mistake { message: "needs one {column.name} column" }
    }
  }

  header = Header { names, line_count: record.line_count }
  records.check_header(record, separator, header.row_shape())
  header
}

fn Header.position(self, column: Column) -> Size {
  @names.find_where(name => name == column.name) else panic("the header was checked")
}

// A row fills every column but the status, and is known by its good start and length.
fn Header.row_shape(self) -> RowShape {
  RowShape {
    filled_cells: Column.all.size - 1,
    landmarks: [
      Landmark { position: @position(:start), is_in: is_time },
      Landmark { position: @position(:minutes), is_in: is_length },
    ],
  }
}

// Even a row with a mistake has an id, since it may be a running session's own. It's empty if the
// row doesn't reach that far.
fn Header.id_of(self, row: Row) -> Text {
  match row {
    :whole(cells) | :broken(_, cells) => cells.get(@position(:id)) else ""
  }
}

fn Header.appointment_in(self, row: Row) -> Appointment {
  cells = match row {
    :whole(found) => found
    :broken(quote, _) => fail Mistake { message: quote.message }
  }

  // Even an empty status can't be left off, since a row that has lost a comma would look the same.
  if cells.size < @names.size { fail Mistake { message: "too few cells" } }
  if cells.size > @names.size { fail Mistake { message: "too many cells" } }
  booking = Booking {
    id: @required(cells, :id),
    start: parse_time(@required(cells, :start)) else fail Mistake { message: "bad start" },
    length: parse_length(@required(cells, :minutes)) else fail Mistake { message: "bad minutes" },
    room: without_room_word(@required(cells, :room)),
    therapist: @required(cells, :therapist),
    client: @required(cells, :client),
  }

  typed = cells[@position(:status)]
  status = parse_status(typed, booking) else fail Mistake { message: "bad status" }
  Appointment { booking, status, has_real_start: typed.words().count() == 2 }
}

fn Header.required(self, cells: [Text], column: Column) -> Text {
  cell = cells[@position(column)]
  if cell.is_empty() { fail Mistake { message: "no {column.name}" } }
  cell
}

fn is_time(text: Str) -> Bool { parse_time(text) is not none }

fn is_length(text: Str) -> Bool { parse_length(text) is not none }

fn parse_length(text: Str) -> Length? { Length.of(try text.to_int()) }

// The board says "Room" itself.
fn without_room_word(room: Str) -> Text {
  if room.cut(' ') is (first, some(rest)) and first.equals_no_case_ascii("room") { return rest }
  room
}

fn parse_status(text: Str, booking: Booking) -> Status? {
  match text.lower_ascii().words().list() {
    [] | ["booked"] => :booked
    ["arrived"] => :arrived
    ["started"] => :started(booking.start)
    ["started", at] => :started(try parse_time(at))
    ["done"] => :done
    ["cancelled"] | ["canceled"] => :cancelled
    else => none
  }
}

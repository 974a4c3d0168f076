// Reads the day's appointment file. The desk edits it while the board runs, so a mistake in one row
// mustn't cost the others.
import ./appointment { Appointment, Booking, Length, Status, parse_time }
import ./plain
import ./records { BadQuote }

// The rows that could be read, and what was wrong with each one that couldn't.
pub type Reading {
  pub readonly appointments: List<Appointment> = [],
  pub readonly problem: Text? = none,
  // The ids that more than one row has, whether or not those rows are good.
  pub readonly repeated_ids: Set<Text> = Set(),
}
  claim has_distinct_ids(@appointments)

pub spec fn has_distinct_ids(appointments: [Appointment]) -> Bool {
  every j in 0..appointments.size {
    every i in 0..j { appointments[i].booking.id != appointments[j].booking.id }
  }
}

// The session is as it was, or else its own row was good and has been followed. Where rows share
// its id, its own is one with the very same booking, that doesn't say that it has yet to start.
pub spec fn Reading.spares(self, session: Appointment, after: [Appointment]) -> Bool {
  after.has(session) or any row in @appointments {
    after.has(row)
      and row.booking.id == session.booking.id
      and if @repeated_ids.has(row.booking.id) {
        row.booking == session.booking and row.status is :started(_) | :done | :cancelled
      }
  }
}

pub fn Reading.unreadable(problem: Text) -> Reading { Reading { problem } }

type Column = id | start | minutes | room | therapist | client | status

const filled_cells = 6  // all but the status, which may be empty

type Mistake { message: Text }

const separators: [Ascii; 4] = [',', ';', '\t', '|']
const line_breaks = ascii_set("\r\n")

pub fn parse(contents: [u8]) -> Reading {
  var reading = Reading {}
  reading.read_rows(records.lines_of(contents)) catch mistake { reading.note(mistake.message) }
  reading
}

// The header alone decides the separator, so that nothing in the rows can change how it's read.
fn finds_id_column(lines: [Text], separator: Ascii) -> Bool {
  names = records.first(lines, separator) catch _ { return false }
  names.cells.any(name => column_name(name) == Column.id.name)
}

fn column_name(heading: Str) -> Text { plain.tidy(heading).lower_ascii() }

// Returns the day's appointments, given those that were known before. While the file has a problem,
// one that's missing may only be mistyped, so it's kept as it was. A row needn't say that its
// session is running, since a mark may have started it.
pub fn Reading.applied_to(self, before: [Appointment], running: Set<Booking>) -> List<Appointment> {
  proved require has_distinct_ids(before)
  proved require every booking in running {
    any known in before { known.booking == booking }
  }

  claim has_distinct_ids(result)
  claim if @problem is none { result == @appointments }
  claim every known in before {
    if @problem is not none and running.has(known.booking) { @spares(known, result) }
  }

  // A mistake in one row doesn't hold up the others.
  claim every row in @appointments { @repeated_ids.has(row.booking.id) or result.has(row) }

  if @problem is none { return @appointments }
  running_ids = Set.of(running.map(booking => copy booking.id))

  // A row that has taken a running session's id mustn't stop its timer.
  trusted = @appointments.filter(found => {
    is_contested = @repeated_ids.has(found.booking.id) and running_ids.has(found.booking.id)
    not is_contested or (running.has(found.booking) and found.status is not :booked | :arrived)
  })

  prove every known in before {
    every row in trusted {
      if running.has(known.booking)
          and row.booking.id == known.booking.id
          and @repeated_ids.has(row.booking.id) {
        row.booking == known.booking and row.status is :started(_) | :done | :cancelled
      }
    }
  }

  ids = Set.of(trusted.map(found => copy found.booking.id))
  kept = before.filter(known => not ids.has(known.booking.id))
  prove every row in trusted { @appointments.has(row) and (trusted + kept).has(row) }

  trusted + kept
}

fn Reading.note(edit self, problem: Str) {
  if edit @problem is some(earlier) { earlier.add(", {problem}") } else { @problem = problem }
}

fn Reading.read_rows(edit self, lines: [Text]) {
  proved require @appointments.is_empty()

  top = lines.find_where(line => not line.is_empty()) else fail Mistake { message: "it's empty" }
  separator = separators.first_where(candidate => finds_id_column(lines[top..], candidate)) else ','
  (header, header_lines) = read_header(lines[top..], separator) catch BadQuote(quote) {
    fail Mistake { message: "line {top + 1}: {quote.message}" }
  }

  var ids = Set<Text>(), written_ids = Set<Text>(), next = top + header_lines
  while next < lines.size {
    invariant every known in @appointments { ids.has(known.booking.id) }

    number = next + 1
    (row, line_count) = read_row(lines[next..], header, separator)
    next += line_count
    if row.is_blank() { continue }
    if not written_ids.add(row.cell(:id)) { @repeated_ids.add(row.cell(:id)) }

    found = row.to_appointment() catch mistake {
      @note("line {number}: {mistake.message}")
      continue
    }

    if ids.add(found.booking.id) {
      @appointments.push(found)
    } else {
      @note("line {number}: id used twice")
    }
  }
}

// Returns the columns' names, and how many lines they take.
fn read_header(lines: [Text], separator: Ascii) -> (List<Text>, Size) {
  record = records.first(lines, separator)
  header = record.cells.map(name => column_name(name))
  for column in Column.all {
    if header.count(name => name == column.name) != 1 {
      fail Mistake { message: "needs one {column.name} column" }
    }
  }

  if count_rows_in_lines(record.cells, header, separator) > 0 { fail BadQuote.unclosed }
  (header, record.line_count)
}

// Returns the row that the lines begin with, and how many it takes. One with a bad quote takes just
// its first, so that it hides no other row. It still has cells, since it may share its id.
fn read_row(lines: [Text], header: [Text], separator: Ascii) -> (Row, Size) {
  {
    record = records.first(lines, separator)
    if count_rows_in_lines(record.cells, header, separator) > 1 { fail BadQuote.unclosed }
    (Row { header, cells: record.cells.map(cell => plain.tidy(cell)) }, record.line_count)
  } catch bad_quote {
    (Row { header, cells: split_cells(lines[0].replace("\"", ""), separator), bad_quote }, 1)
  }
}

// Two stray quotes make one cell of all the rows between them, which is still valid CSV. So if the
// cells take several lines, this counts the lines that could each be a row.
fn count_rows_in_lines(cells: [Text], header: [Text], separator: Ascii) -> Size {
  if cells.all(cell => cell.find_in(line_breaks) is none) { return 0 }

  between = "{Char(separator)}"
  quoted_separators = cells.sum(cell => cell.count(between))
  cells.join(between).split_in(line_breaks).list().count(line => {
    row = Row { header, cells: split_cells(line, separator) }

    // A cell such as "Ode, Bo" is now two, which shifts the columns after it.
    shift = (row.cells.size - filled_cells).clamp(0, quoted_separators)
    row.cells_from(:start, shift + 1).any(cell => parse_time(cell) is not none)
      and row.cells_from(:minutes, shift + 1).any(cell => parse_length(cell) is not none)
  })
}

// Divides a line at every separator, whatever its quotes.
fn split_cells(line: Str, separator: Ascii) -> List<Text> {
  line.split(separator).map(cell => plain.tidy(cell))
}

type Row { header: [Text], cells: List<Text>, bad_quote: BadQuote? = none }

fn Row.is_blank(self) -> Bool { @bad_quote is none and @cells.all(cell => cell.is_empty()) }

// A row with a mistake may not reach that far.
fn Row.cells_from(self, column: Column, count: Size) -> [Text] {
  position = @header.find_where(name => name == column.name) else panic("the header was checked")
  @cells[min(position, @cells.size)..].first_items(count)
}

fn Row.cell(self, column: Column) -> Str { @cells_from(column, 1).first() else "" }

fn Row.required(self, column: Column) -> Text {
  if @cell(column).is_empty() { fail Mistake { message: "no {column.name}" } }
  @cell(column)
}

fn Row.to_appointment(self) -> Appointment {
  if @bad_quote is some(quote) { fail Mistake { message: quote.message } }

  // Even an empty status can't be left off, since a row that has lost a comma would look the same.
  if @cells.size < @header.size { fail Mistake { message: "too few cells" } }
  if @cells.size > @header.size { fail Mistake { message: "too many cells" } }
  booking = Booking {
    id: @required(:id),
    start: parse_time(@required(:start)) else fail Mistake { message: "bad start" },
    length: parse_length(@required(:minutes)) else fail Mistake { message: "bad minutes" },
    room: without_room_word(@required(:room)),
    therapist: @required(:therapist),
    client: @required(:client),
  }

  status = parse_status(@cell(:status), booking) else fail Mistake { message: "bad status" }
  Appointment { booking, status, has_real_start: @cell(:status).words().count() == 2 }
}

fn parse_length(text: Str) -> Length? { Length.of(try text.to_int()) }

// The board says "Room" itself.
fn without_room_word(room: Str) -> Text {
  if room.cut(' ') is (first, some(rest)) and first.equals_no_case_ascii("room") { return rest }
  room
}

fn parse_status(text: Str, booking: Booking) -> Status? {
  match text.lower_ascii().words().list() {
    [] | ["booked"] => :booked
    ["arrived"] => :arrived
    ["started"] => :started(booking.start)
    ["started", at] => :started(try parse_time(at))
    ["done"] => :done
    ["cancelled"] | ["canceled"] => :cancelled
    else => none
  }
}

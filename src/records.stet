// Divides a CSV file into lines, and lines into cells, and deals with every bad quote. The csv
// library's readers won't do: the lenient ones can't go on after a quote that isn't closed, and
// take a lone quote for part of a name.
import ./encoding
import ./plain

// One row's cells, which take several lines if a quoted one has line breaks.
pub data Record { cells: List<Text>, line_count: Size }

pub table BadQuote | message: Str {
  unclosed         | "a quote isn't closed"
  misplaced        | "misplaced quote"
}

// A row's text is tidied. One with a bad quote has no cells, but only guesses from its separators.
pub type Row = whole(cells: List<Text>) | broken(BadQuote, guesses: List<Text>)

// How to know a row by sight: it fills at least so many cells, and has all of the landmarks.
pub data RowShape { filled_cells: Size, landmarks: List<Landmark> }
pub data Landmark { position: Size, is_in: fn(Str) -> Bool }

const line_breaks = ascii_set("\r\n")

pub fn lines_of(contents: [u8]) -> List<Text> {
  var text = encoding.decode(contents).replace("\r\n", "\n")
  if ends_lines_with_cr(text) { text = text.replace("\r", "\n") }
  text.lines().map(line => "{line}")
}

// A lone carriage return only ends lines if the header ends with one, as on old Macs.
fn ends_lines_with_cr(text: Str) -> Bool {
  var is_quoted = false
  for byte in text.bytes {
    if byte == '"' { is_quoted = not is_quoted }
    if not is_quoted and byte is '\r' | '\n' { return byte == '\r' }
  }

  false
}

// Returns the row that the lines begin with, and how many it takes. A broken one takes just its
// first, so that it hides no other row.
pub fn first_row(lines: [Text], separator: Ascii, shape: RowShape) -> (Row, Size) {
  {
    record = first(lines, separator)

    // One line may look like a row, since this is one. If two do, a quote has swallowed a row.
    if record.count_row_like_lines(separator, shape) > 1 { fail BadQuote.unclosed }
    (:whole(record.cells.map(cell => plain.tidy(cell))), record.line_count)
  } catch quote {
    (:broken(quote, split_blindly(lines[0].replace("\"", ""), separator)), 1)
  }
}

// A header isn't a row, so any of its lines that looks like one has been swallowed.
pub fn check_header(header: Record, separator: Ascii, shape: RowShape) {
  if header.count_row_like_lines(separator, shape) > 0 { fail BadQuote.unclosed }
}

// Two stray quotes make one cell of all the rows between them, which is still valid CSV. So if the
// record takes several lines, this tries each of them as a row.
fn Record.count_row_like_lines(self, separator: Ascii, shape: RowShape) -> Size {
  if @cells.all(cell => cell.find_in(line_breaks) is none) { return 0 }

  between = "{Char(separator)}"
  quoted_separators = @cells.sum(cell => cell.count(between))
  @cells.join(between).split_in(line_breaks).list().count(line => {
    pieces = split_blindly(line, separator)

    // A cell such as "Ode, Bo" is now two pieces, which shifts the columns after it.
    shift = (pieces.size - shape.filled_cells).clamp(0, quoted_separators)
    shape.landmarks.all(landmark => {
      nearby = pieces[min(landmark.position, pieces.size)..].first_items(shift + 1)
      nearby.any(piece => landmark.is_in(piece))
    })
  })
}

// Divides a line at every separator, whatever its quotes.
fn split_blindly(line: Str, separator: Ascii) -> List<Text> {
  line.split(separator).map(piece => plain.tidy(piece))
}

// Reads the record that the lines begin with.
pub fn first(lines: [Text], separator: Ascii) -> Record {
  line_count = count_to_close(lines)
  pieces = lines[..line_count].join("\n").split(separator).map(piece => "{piece}")

  var cells = List<Text>(), from = 0
  while from < pieces.size {
    count = count_to_close(pieces[from..])
    cells.push(unquoted(pieces[from..from + count].join("{Char(separator)}"), separator))
    from += count
  }

  Record { cells, line_count }
}

// How many of the pieces it takes for every quote to have its pair.
fn count_to_close(pieces: [Text]) -> Size {
  var quotes = 0
  for index, piece in pieces {
    quotes += piece.count("\"")
    if quotes % 2 == 0 { return index + 1 }
  }

  fail BadQuote.unclosed
}

fn unquoted(cell: Str, separator: Ascii) -> Text {
  opened = cell.trim().strip_prefix("\"") else {
    // Quotes further in are only text, as in Cy "Doc" Ode, so they can't join cells or lines.
    if cell.has(separator) or cell.has('\n') { fail BadQuote.misplaced }
    return cell
  }

  inside = opened.strip_suffix("\"") else fail BadQuote.misplaced
  if inside.replace("\"\"", "").has('"') { fail BadQuote.misplaced }
  inside.replace("\"\"", "\"")
}

// Divides a CSV file into lines, and lines into cells. The csv library's readers won't do: the
// lenient ones can't go on after a quote that isn't closed, and take a lone quote for part of a
// name.
import ./encoding

// One row's cells, which take several lines if a quoted one has line breaks.
pub data Record { cells: List<Text>, line_count: Size }

pub table BadQuote | message: Str {
  unclosed         | "a quote isn't closed"
  misplaced        | "misplaced quote"
}

pub fn lines_of(contents: [u8]) -> List<Text> {
  var text = encoding.decode(contents).replace("\r\n", "\n")
  if ends_lines_with_cr(text) { text = text.replace("\r", "\n") }
  text.lines().map(line => "{line}")
}

// A lone carriage return only ends lines if the header ends with one, as on old Macs.
fn ends_lines_with_cr(text: Str) -> Bool {
  var is_quoted = false
  for byte in text.bytes {
    if byte == '"' { is_quoted = not is_quoted }
    if not is_quoted and byte is '\r' | '\n' { return byte == '\r' }
  }

  false
}

// Reads the record that the lines begin with.
pub fn first(lines: [Text], separator: Ascii) -> Record {
  line_count = count_to_close(lines)
  pieces = lines[..line_count].join("\n").split(separator).map(piece => "{piece}")

  var cells = List<Text>(), from = 0
  while from < pieces.size {
    count = count_to_close(pieces[from..])
    cells.push(unquoted(pieces[from..from + count].join("{Char(separator)}"), separator))
    from += count
  }

  Record { cells, line_count }
}

// How many of the pieces it takes for every quote to have its pair.
fn count_to_close(pieces: [Text]) -> Size {
  var quotes = 0
  for index, piece in pieces {
    quotes += piece.count("\"")
    if quotes % 2 == 0 { return index + 1 }
  }

  fail BadQuote.unclosed
}

fn unquoted(cell: Str, separator: Ascii) -> Text {
  opened = cell.trim().strip_prefix("\"") else {
    // Quotes further in are only text, as in Cy "Doc" Ode, so they can't join cells or lines.
    if cell.has(separator) or cell.has('\n') { fail BadQuote.misplaced }
    return cell
  }

  inside = opened.strip_suffix("\"") else fail BadQuote.misplaced
  if inside.replace("\"\"", "").has('"') { fail BadQuote.misplaced }
  inside.replace("\"\"", "\"")
}

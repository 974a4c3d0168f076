// Fits a message to the braille display. What doesn't fit goes on a further page, so nothing is
// ever cut off.
import unicode
import extra/tui

// The shortest braille displays have 12 cells.
pub const min_width = 12

pub type Width = Int where it >= min_width

// Words that belong together, such as a name or "5 min left". They share a page if they fit on one.
pub data Phrase { text: Text, kind: Kind = :words }

// A room's phrase begins with a title, as in "Room Suite B", which may go on the page before. The
// words of a room number, which has a digit, share a page even if they don't fit.
pub type Kind = words | room_name | room_number

pub fn phrase(text: Str) -> Phrase { Phrase { text } }

pub spec fn Phrase.without_title(self) -> Str { @text.cut(' ').1 else @text }

pub fn joined(message: [Phrase]) -> Text { message.map(part => copy part.text).join(" ") }

// The pieces of text on one page. A piece is never divided.
type Page = List<Text>

spec fn pieces_of(pages: [Page]) -> List<Text> { pages.flat_map(page => page) }

const more_sign = " >"

// A digit of any script counts. The first test is the common case, and the one that claims rely on.
pub fn has_digit(text: Str) -> Bool {
  text.bytes.any(byte => byte.is_digit()) or text.chars.any(char => unicode.is_digit(char))
}

// A word with a digit in it may be a time or a room number, even in the middle of a client's name.
pub spec fn is_number(word: [u8]) -> Bool {
  any byte in word { '0' <= byte <= '9' }
}

pub spec fn is_on_one_line(text: [u8], lines: [Text]) -> Bool {
  any line in lines { line.bytes.contains(text) }
}

// The phrase's room number, or each of its words that has a digit, is within one piece.
spec fn has_numbers_whole(pieces: [Text], part: Phrase) -> Bool {
  if part.kind is :room_number {
    return pieces.has(part.text) or pieces.has(part.without_title())
  }

  every word in part.text.word_list() {
    if is_number(word) {
      any piece in pieces { piece.contains(word) or piece == part.text }
    }
  }
}

proof fn join_has_each(pieces: [Text]) {
  claim every piece in pieces { pieces.join(" ").contains(piece) }
}

// Returns the text of each page. All but the last end in a sign that says there's more.
pub fn lay_out(message: [Phrase], width: Width) -> List<Text> {
  // Each number is within one piece, and each piece is on one line.
  spec pieces = pieces_of(paginate(message, width))
  claim every part in message { has_numbers_whole(pieces, part) }
  claim every piece in pieces { is_on_one_line(piece, result) }

  pages = paginate(message, width)
  var lines = List<Text>()
  for number, page in pages {
    invariant lines.size == number
    invariant every i in 0..number {
      every piece in pages[i] { lines[i].contains(piece) }
    }

    proof join_has_each(page)
    lines.push(page.join(" ") + if number + 1 < pages.size { more_sign } else { "" })
  }

  lines
}

// Adds a word that isn't worth a page of its own to the last one.
pub fn add_if_it_fits(edit pages: List<Text>, word: Str, width: Width) {
  claim pages.size == old pages.size
  claim every number, page in old pages { pages[number].starts_with(page) }

  if edit pages.last() is some(last) and tui.display_width("{last} {word}") <= width {
    last.add(" {word}")
  }
}

fn paginate(message: [Phrase], width: Width) -> List<Page> {
  claim every part in message { has_numbers_whole(pieces_of(result), part) }
  claim every number, page in result { fits(page, number + 1 == result.size, width) }

  texts = message.map(part => copy part.text)
  if width_of(texts) <= width { return [texts] }
  pack(split_message(message, width), width)
}

fn split_message(message: [Phrase], width: Width) -> List<Text> {
  claim every part in message { has_numbers_whole(result, part) }

  var pieces = List<Text>()
  for index, part in message {
    pieces.append(split_phrase(part, width, is_last: index + 1 == message.size))
  }

  pieces
}

// How many cells the pieces take, with a space between each two.
fn width_of(pieces: [Text]) -> Size { tui.display_width(pieces.join(" ")) }

// How many cells a page has for its pieces. The last needs none for the sign.
fn capacity(width: Width, is_last: Bool) -> Int {
  if is_last { width } else { width - more_sign.size }
}

fn split_phrase(part: Phrase, width: Width, is_last: Bool) -> List<Text> {
  claim has_numbers_whole(result, part)

  cells = capacity(width, is_last: false)
  if tui.display_width(part.text) <= cells { return [part.text] }
  if part.keeps_room_whole(capacity(width, is_last)) { return split_off_title(part, cells) }
  join_units(part.text.words().list().flat_map(word => split_word(word, cells)), cells)
}

// A room's number always stays whole, and its name does if it fits in these cells.
fn Phrase.keeps_room_whole(self, cells: Int) -> Bool {
  match @kind {
    :words => false
    :room_name => @text.cut(' ').1 is some(name) and tui.display_width(name) <= cells
    :room_number => true
  }
}

fn split_off_title(part: Phrase, cells: Int) -> List<Text> {
  (title, some(room)) = part.text.cut(' ') else return [part.text]
  split_word(title, cells) + [room]
}

// Makes one piece of a count and the word after it, such as "12 min", if they fit on a page.
fn join_units(words: [Text], cells: Int) -> List<Text> {
  claim every word in words {
    any piece in result { piece.contains(word) }
  }

  var pieces = List<Text>()
  for word in words {
    if edit pieces.last() is some(last)
        and last.to_int() is not none
        and tui.display_width("{last} {word}") <= cells {
      last.add(" {word}")
    } else {
      pieces.push(word)
    }
  }

  pieces
}

fn split_word(word: Str, cells: Int) -> List<Text> {
  claim if is_number(word) { result == [word] }

  if has_digit(word) or tui.display_width(word) <= cells { return [word] }

  var pieces = List<Text>(), piece = ""
  for letter in unicode.graphemes(word) {
    if not piece.is_empty() and tui.display_width("{piece}{letter}-") > cells {
      pieces.push("{piece}-")
      piece.clear()
    }

    piece.add(letter)
  }

  pieces + [piece]
}

// Only a piece that's alone on its page may reach past the display's last cell.
spec fn fits(page: [Text], is_last: Bool, width: Width) -> Bool {
  page.size == 1 or width_of(page) + (if is_last { 0 } else { more_sign.size }) <= width
}

fn pack(pieces: [Text], width: Width) -> List<Page> {
  claim pieces_of(result) == pieces
  claim every number, page in result { fits(page, number + 1 == result.size, width) }

  var pages = List<Page>(), from = 0
  while from < pieces.size {
    invariant every number, page in pages {
      fits(page, number + 1 == pages.size and from == pieces.size, width)
    }

    count = first_page_size(pieces[from..], width)
    pages.push(copy pieces[from..from + count])
    from += count
  }

  pages
}

// Returns how many pieces go on the first page. One that's too wide gets a page to itself.
fn first_page_size(pieces: [Text], width: Width) -> Size {
  require not pieces.is_empty()
  claim 1 <= result <= pieces.size and fits(pieces[..result], result == pieces.size, width)

  var fitting = 1
  for count in 2..=pieces.size {
    used = width_of(pieces[..count])
    if used > width { break }
    if used <= capacity(width, is_last: count == pieces.size) { fitting = count }
  }

  fitting
}

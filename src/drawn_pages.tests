// Rule 3, from the file to the line: drawn appointments go through the wording, the abbreviations
// and the pages together, and every notice and report is read to its end.
import unicode
import extra/tui
import ./appointment { Length, Minute }
import ./board { Command }
import ./front_desk { open }
import ./readout { letters_of, without_count, without_sign }
import ./samples { DisplayWidth }

table Room  | text: Str {
  short     | "2"
  long      | "1204"
  lettered  | "12-B"
  spaced    | "East 12 B"
  too_wide  | "Annex-2/1204-C"
  wide_font | "１２０４５"
  arabic    | "الطابق ١٢٠٤"
  named     | "Suite B"
  snug      | "Lotus Hall"
  one_word  | "Rosengarten"
  shortened | "East Wing C"
  long_name | "Lavender Garden Suite"
}

table Person | text: Str {
  short      | "Ana"
  two_words  | "Mrs Lee"
  long       | "Dr Wolfeschlegelstein"
  accented   | "Zoë Müller-Lüdenscheidt"
  wide_font  | "山田太郎山田太郎"
  with_time  | "Bo (leaves-by-11:30)"
}

// No long form here is part of another word, so a plain `replace` can stand in for the real thing.
table Shorthand | long: Str | short: Str {
  room          | "Room"    | "r"
  unit          | "min"     | "m"
  in_room       | "East"    | "E"
  name          | "Mrs Lee" | "ML"
  headline      | "Overrun" | "ov er"
  by_time       | "ends"    | "→"
  longer        | "Arrived" | "Hasjustcomethroughthedoor"
}

type TypedStatus = booked | arrived | started | started_at(Minute) | done | cancelled

type Visit {
  start: Minute,
  length: Length,
  room: Room,
  therapist: Person,
  client: Person,
  status: TypedStatus,
}

type Visits = List<Visit> where it.size <= 3
type NarrowWidth = DisplayWidth where it <= 44

fn clock_text(minute: Minute) -> Text { "{minute / 60}:{(minute % 60).zero_pad(2)}" }

fn rows_of(visits: [Visit]) -> Text {
  var rows = ""
  for id, visit in visits {
    status = if visit.status is :started_at(at) {
      "started {clock_text(at)}"
    } else {
      "{visit.status}"
    }

    rows.add("{id},{clock_text(visit.start)},{visit.length},{visit.room.text},")
    rows.add("{visit.therapist.text},{visit.client.text},{status.trim_prefix(":")}\n")
  }

  rows
}

fn shortened(text: Str, shorthands: [Shorthand]) -> Text {
  var short = "{text}"
  for shorthand in shorthands { short = short.replace(shorthand.long, shorthand.short) }
  short
}

// The words that may be a time or a room number.
fn numbers_in(text: Str) -> List<Text> {
  text.words().filter(word => word.chars.any(char => unicode.is_digit(char))).map(word => "{word}")
}

fn count_room(room: Str, text: Str) -> Int { " {text.replace(":", "")} ".count(" {room} ") }

// Each length of time, such as "12 min".
fn durations_in(text: Str) -> List<Text> {
  words = text.replace(",", "").words().map(word => "{word}")
  var durations = List<Text>()
  for at in 1..words.size {
    if words[at] is "min" | "m" { durations.push("{words[at - 1]} {words[at]}") }
  }

  durations
}

// A room's name needs two more cells for the >, unless it ends the message.
fn expect_whole_if_it_fits(name: Str, contents: [Text], message: Str, width: NarrowWidth) {
  if tui.display_width("{name} >") <= width {
    expect contents.sum(page => " {page} ".count(" {name} ")) == " {message} ".count(" {name} ")
  } else if tui.display_width(name) <= width and message.ends_with(name) {
    expect contents[contents.size - 1].ends_with(name)
  }
}

// `whole` is the message as one unshortened line.
fn expect_nothing_split(pages: [Text], whole: Str, shorthands: [Shorthand], width: NarrowWidth) {
  expected = without_count(shortened(whole, shorthands))
  contents = pages.map(page => without_count(without_sign(page)))
  expect letters_of(contents.join("")) == letters_of(expected)
  expect numbers_in(contents.join(" ")) == numbers_in(expected)
  expect contents.flat_map(page => durations_in(page)) == durations_in(expected)

  // A room has the word before it, wherever the two fit with the punctuation and the >.
  rooms = Room.all.map(room => shortened(room.text, shorthands))
  for room in rooms {
    titled = shortened("Room {room}", shorthands)
    if tui.display_width("{titled}: >") <= width {
      expect contents.sum(page => count_room(titled, page)) == count_room(titled, expected)
    } else if not numbers_in(room).is_empty() {
      expect contents.sum(page => count_room(room, page)) == count_room(room, expected)
    } else {
      for name in [room, "{room}:"] { expect_whole_if_it_fits(name, contents, expected, width) }
    }
  }

  for number, page in pages {
    expect page.ends_with(" >") == (number + 1 < pages.size)

    // Only a number that's too wide by itself may run past the display.
    if tui.display_width(page) > width {
      alone = without_sign(page).trim_chars(ascii_set(":,"))
      expect (rooms.has(alone) and not numbers_in(alone).is_empty()) or numbers_in(alone) == [alone]
    }
  }
}

test "no notice or report loses a letter, or splits a time, a room number or a room that fits" (
  before: Visits,
  after: Visits,
  now: Minute,
  width: NarrowWidth,
  chosen: Set<Shorthand>,
) {
  shorthands = chosen.keys()
  file = shorthands.map(shorthand => "{shorthand.long} = {shorthand.short}").join("\n")
  var narrow = open(rows_of(before), clock_text(now), width, file)
  var wide = open(rows_of(before), clock_text(now), 1000)
  narrow.save(rows_of(after))
  wide.save(rows_of(after))

  commands = List.filled(narrow.board.newsroom.inbox.unread.size, Command.step(:forward))
    + List.filled(after.size, Command.show_next_hour(none))
    + [Command.show_timers]
    + List.filled(after.size, Command.browse(:forward))
  for command in commands {
    expect narrow.press(command) and wide.press(command)
    expect_nothing_split(narrow.read_pages(), wide.text(), shorthands, width)
  }
}

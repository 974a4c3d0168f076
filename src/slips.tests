// Slips at the desk, which mustn't cost a timer, a mark or another row.
import random
import ./appointment { Appointment }
import ./day_file
import ./front_desk { open, told }
import ./marks { Action }
import ./newsroom { Newsroom }
import ./samples { at, header, piled_up_day }

const varga = "2,10:30,45,1,Ben,Ms Varga,started 10:35"

fn with_lost_comma() -> Text {
  piled_up_day.replace(
    varga,
    each("2,10:30,45,1,Ben,Ms Varga started 10:35", "2,10:30,451,Ben,Ms Varga,started 10:35"),
  )
}

test "a lost comma is reported, and doesn't stop its row's timer" {
  var desk = open(piled_up_day, "11:20", 80)
  desk.keys("c")
  desk.save(with_lost_comma())
  expect told(desk) == ["File problem: line 3: too few cells"]
  expect desk.keys("t") == "Check file. Room 1: 0 min"
  desk.wait(1m)
  expect told(desk)[0] == "Overrun 1 min Room 1 Ben Ms Varga"
}

test "a lost comma doesn't erase its row's mark" {
  var desk = open(piled_up_day, "11:26", 80)
  desk.keys("d")
  desk.save(with_lost_comma())
  desk.save(piled_up_day)
  expect desk.keys("Bjk") == "Ben 10:30 Room 1 Ms Varga done"
}

test "a row needs all its cells, even an empty status" {
  var desk = open(piled_up_day, "11:16", 80)
  desk.keys("c")
  desk.save("{piled_up_day}\n6,14:00,60,1,Ben,Mr Ito")
  expect told(desk) == ["File problem: line 7: too few cells"]
  desk.save("{piled_up_day}\n6,14:00,60,1,Ben,Mr Ito,")
  expect told(desk) == ["Booked Ben 14:00 Room 1 Mr Ito"]
}

test "one notice names each row's missing cell" {
  var desk = open(piled_up_day, "11:16", 80)
  desk.keys("c")
  desk.save("{piled_up_day}\n6,,60,1,Ben,Bo,\n7,15:00,,1,Ben,Bo,\n8,16:00,60,1,Ben,,")
  expect told(desk) == ["File problem: line 7: no start, line 8: no minutes, line 9: no client"]
}

test "a second room column, or a save as UTF-16, is reported and stops no timer" {
  var desk = open(piled_up_day, "11:16", 80)
  desk.keys("c")
  two_rooms = concat(["{header.trim()},Room\n{piled_up_day.replace("\n", ",9\n")},9"])
  in_utf16 = concat([[0xff, 0xfe], concat([header, piled_up_day]).flat_map(byte => [byte, 0])])
  for (contents, column) in [(two_rooms, "room"), (in_utf16, "id")] {
    desk.save_file(contents)
    expect told(desk) == ["File problem: needs one {column} column"]
    expect desk.keys("t") == "Check file. Room 1: 4 min"
  }

  desk.save(piled_up_day)
  expect told(desk).is_empty() and desk.keys("t") == "Room 1: 4 min"
}

test "a misplaced quote doesn't hide the rows below it" {
  var desk = open(piled_up_day, "11:16", 80)
  desk.keys("c")
  (client, mistake) = each((`"Bo" Lee`, "misplaced quote"), (`"Mrs Lee`, "a quote isn't closed"))
  desk.save(
    piled_up_day
      .replace("Mrs Lee", client)
      .replace("Diaz,arrived", "Diaz,started 10:40")
      .replace("Shah,", "Shah,arrived")
      .replace("13:00", "25:00")
  )
  expect told(desk) == [
    "Overrun 6 min Room 3 Carla Mr Diaz",
    "File problem: line 2: {mistake}, line 6: bad start",
    "Arrived Ana 11:10 Room 2 Dr Shah",
  ]
}

test "a properly quoted cell further down doesn't close an unclosed quote" {
  rows = piled_up_day.replace("Mrs Lee", `"Mrs Lee`).replace("Dr Shah", `"Shah, Dr"`)
  expect told(open(rows, "11:26", 80)) == [
    "Overrun 6 min Room 1 Ben Ms Varga",
    "File problem: line 2: a quote isn't closed",
    "Arrived Carla 11:00 Room 3 Mr Diaz",
    "Late Ana 11:10 Room 2 Shah, Dr",
  ]
}

test "a stray quote in a name, or a comma lost before a quoted one, doesn't erase its mark" {
  var desk = open(piled_up_day.replace("Ms Varga", `"Varga, Ms"`), "11:26", 80)
  desk.keys("d")
  desk.save(piled_up_day.replace("Ben,Ms Varga", each(`Ben,Ms Varga"`, `Ben"Varga, Ms"`)))
  expect told(desk)[0].starts_with("File problem: line 3: ")
  expect desk.keys("Bjk") == "Check file. Ben 10:30 Room 1 Varga, Ms done"
}

test "saving the same rows as Windows-1252 erases no mark, and hides no therapist" {
  rows = piled_up_day.replace("Ms Varga", "Frau Müller").replace("Carla", "Émile")
  var desk = open(rows, "11:26", 80)
  desk.keys("dc")
  in_utf8 = concat([header, rows])
  for contents in [in_utf8.replace("ü", [0xfc]).replace("É", [0xc9]), in_utf8] {
    desk.save_file(contents)
    expect told(desk).is_empty() and desk.keys("t") == "No sessions running"
    expect desk.keys("E") == "Émile: 11:00 Room 3 Mr Diaz here"
  }
}

// A file as the desk might lay it out. Its first row is the header.
type Sheet { rows: List<Text>, separator: Text, line_ending: Text }

fn Sheet.text(self) -> Text { @rows.join(@line_ending) }

// The numbers of the lines that a row takes.
fn Sheet.lines_of(self, place: Size) -> List<Int> {
  first = 1 + @rows[..place].sum(row => 1 + row.count("\n"))
  List.filled_by(1 + @rows[place].count("\n"), line => first + line)
}

// Returns a day of four rows, with the columns in any order, and the same day when some of its rows
// have moved on. The row at `steady` hasn't.
fn draw_sheets(edit rng: random.Rng, steady: Size) -> (Sheet, Sheet) {
  separator = [",", ";", "\t", "|"][rng.below(4)]
  line_ending = ["\n", "\r\n", "\r"][rng.below(3)]
  names: List<Text> = ["id", "start", "minutes", "room", "therapist", "client", "status", "notes"]
  var order = List.filled_by(7 + rng.below(2), column => column)
  rng.shuffle(edit order)

  statuses = ["", "arrived", "started 10:35", "done"]
  var before = Sheet { rows: [row_of(names, order, separator)], separator, line_ending }
  var after = before
  for id in 1..=4 {
    client = ["Lee", "Ms Varga", `Cy "Doc" Ode`, " \"Ode{separator} Bo\""][rng.below(4)]
    long_note = "\"oil{separator}{["\n", " warm\nback\n"][rng.below(2)]}neck\""
    notes = ["", "oil", `"6"" roll"`, long_note][rng.below(4)]
    progress = rng.below(3)
    var cells: List<Text> = [
      "{id}",
      "10:30",
      "45",
      "{1 + rng.below(4)}",
      "Ben",
      client,
      statuses[progress],
      notes,
    ]
    before.rows.push(row_of(cells, order, separator))
    if id != steady { cells[6] = statuses[progress + rng.below(2)] }
    after.rows.push(row_of(cells, order, separator))
  }

  (before, after)
}

fn row_of(cells: [Text], order: [Int], separator: Str) -> Text {
  order.map(column => copy cells[column]).join(separator)
}

fn marked_day(edit rng: random.Rng, sheet: Sheet) -> Newsroom {
  var newsroom = Newsroom.new(day_file.parse(sheet.text()), at("11:00"))
  expect newsroom.problem is none and newsroom.appointments.size == 4
  for row in copy newsroom.rows.value {
    for action in [Action.arrive, :start, :finish] {
      if rng.below(2) == 0 and newsroom.marks.allows(action, row) { newsroom.mark(action, row) }
    }
  }

  newsroom
}

fn by_id(newsroom: Newsroom) -> List<Appointment> {
  newsroom.appointments.sorted_by(current => copy current.booking.id)
}

// A slip in a cell with a line break can leave a first line that's a good row, but not the same
// one. That's just what an edited row with a broken one below it looks like, so it has to count.
fn begins_with_other_row(slip: Str, row: Str, names: Str) -> Bool {
  (first_line, some(_)) = slip.cut('\n') else return false
  reading = day_file.parse("{names}\n{first_line}")
  reading.problem is none
    and not reading.appointments.is_empty()
    and reading != day_file.parse("{names}\n{row}")
}

// Draws a day, and saves it with each slip that `slips_of` makes of one row. That row alone has to
// be reported, and all else has to be as it would without the slip, both then and once it's mended.
fn expect_slips_cost_nothing(seed: u64, slips_of: fn(Str, Str) -> List<Text>) {
  var rng = random.new(seed)
  place = 1 + rng.below(4)
  (before, after) = draw_sheets(edit rng, place)
  start = marked_day(edit rng, before)
  var right = copy start
  right.follow(day_file.parse(after.text()), at("11:30"))

  for slip in slips_of(after.rows[place], after.separator) {
    var newsroom = copy start, slipped = copy after
    slipped.rows[place] = slip
    newsroom.follow(day_file.parse(slipped.text()), at("11:30"))
    problem = newsroom.problem else panic("nothing is reported for '{slip}'")
    reported = slipped.lines_of(place).count(line => problem.contains("line {line}: "))
    expect reported > 0 and reported == problem.count("line ")
    if begins_with_other_row(slip, after.rows[place], after.rows[0]) { continue }

    expect by_id(newsroom) == by_id(right)
    newsroom.follow(day_file.parse(after.text()), at("11:30"))
    expect by_id(newsroom) == by_id(right) and newsroom.marks == right.marks
  }
}

fn places_of(character: Str, row: Str) -> List<Int> {
  List.filled_by(row.size, at => at).filter(at => row[at..].starts_with(character))
}

fn between_cells(separator: Str, row: Str) -> List<Int> {
  places_of(separator, row).filter(at => row[..at].count("\"") % 2 == 0)
}

test "whichever separator a row loses, that's reported and costs nothing" (seed: u64) {
  expect_slips_cost_nothing(
    seed,
    (row, separator) => between_cells(separator, row).map(at => "{row[..at]}{row[at + 1..]}"),
  )
}

test "wherever a row is cut short before its last cell, that's reported and costs nothing" (
  seed: u64,
) {
  expect_slips_cost_nothing(seed, (row, separator) => {
    cuts = List.filled_by(between_cells(separator, row).max() else 0, at => "{row[..at + 1]}")

    // Separators and spaces alone make a blank row.
    cuts.filter(cut => not cut.replace(separator, "").is_blank())
  })
}

test "wherever a row gains or loses a quote, that's reported and costs nothing" (seed: u64) {
  expect_slips_cost_nothing(seed, (row, _) => {
    gained = List.filled_by(row.size + 1, at => "{row[..at]}\"{row[at..]}")
    gained + places_of("\"", row).map(at => "{row[..at]}{row[at + 1..]}")
  })
}

import csv
import random
import ./samples { at, header, lee, lee_booking }

fn only(status: Status, has_real_start: Bool = false) -> Reading {
  Reading { appointments: [Appointment { booking: lee_booking(), status, has_real_start }] }
}

test "each status is read" {
  (text, status) = each(
    (",", Status.booked),
    (",booked", Status.booked),
    (", Arrived ", Status.arrived),
    (",started", Status.started(at("10:00"))),
    (",started 10:07", Status.started(at("10:07"))),
    (",done", Status.done),
    (",cancelled", Status.cancelled),
    (",canceled", Status.cancelled),
  )
  expect parse("{header}1,10:00,60,2,Ana,Mrs Lee{text}") == only(status, text.contains(":"))
}

test "a spreadsheet's file is read, with its own order and extra columns" {
  text = "\u{feff}Client;Phone;Status;Therapist;Room;Minutes;Start;ID\r\n"
    + ";;;;;;;\r\n"
    + "\"Mrs\r\nLee\";555;done;Ana;Room 2;60;10:00:00;1\r\n"
  expect parse(text) == only(:done)
}

test "the header decides the separator, whatever the cells hold" {
  separator = each(",", ";", "\t", "|")
  rows = "id,start,minutes,room,therapist,client,status,notes\n1,10:00,60,2,Ana,Mrs Lee,done,"
  notes = "oil; warm\nneck; back\nno feet; no face".replace(";", each(";", ",", "\t"))
  expect parse("{rows.replace(",", separator)}\"{notes}\"\n") == only(:done)
}

test "a bad row is reported, and the rows around it are kept" {
  (row, problem) = each(
    (",11:00,60,2,Ana,Bo,", "no id"),
    ("1,11:00,60,2,Ana,Bo,", "id used twice"),
    ("2,25:00,60,2,Ana,Bo,", "bad start"),
    ("2,11:00,0,2,Ana,Bo,", "bad minutes"),
    ("2,11:00,1441,2,Ana,Bo,", "bad minutes"),
    ("2,11:00,60,,Ana,Bo,", "no room"),
    ("2,11:00,60,2,,,", "no therapist"),
    ("2,11:00,60,2", "too few cells"),
    ("2,11:00,60,2,Ana,Bo", "too few cells"),
    ("2,11:00,60,2,Ana,Bo,here", "bad status"),
    ("2,11:00,60,2,Ana,Bo,started soon", "bad status"),
    ("2,11:00,60,2,Ana,Bo, Jr,done", "too many cells"),
    (`2,11:00,60,2,Ana,"Bo,`, "a quote isn't closed"),
    (`2,11:00,60,2,Ana,Bo",`, "a quote isn't closed"),
    (`"`, "a quote isn't closed"),
    (`2,11:00,60,2,Ana,"Bo" Ode,`, "misplaced quote"),
    (`2,11:00,60,2,Ana,"Bo "B" Ode",`, "misplaced quote"),
    (`2,11:00,60,2,Ana"Ode, Bo",`, "misplaced quote"),
  )
  reading = parse("{header}1,10:00,60,2,Ana,Mrs Lee,\n{row}\n3,12:00,30,1,Ben,Cy \"Doc\" Ode,\n")
  expect reading.problem == "line 3: {problem}"
  expect reading.appointments.map(found => copy found.booking.client) == ["Mrs Lee", `Cy "Doc" Ode`]
}

test "a lone carriage return ends a line only if it ends the header" {
  row = "1,10:00,60,2,Ana,Mrs Lee,"
  expect parse("{header.trim()},\"more\nnotes\"\r{row},\r") == only(:booked)
  expect parse("\n{header}{row.replace(" ", "\r")}\r\r\n") == only(:booked)
}

test "a blank row is ignored, however few cells it has" {
  expect parse("{header}{each("", " ", ",,", `""`)}\n1,10:00,60,2,Ana,Mrs Lee,") == only(:booked)
}

test "a file that can't be followed to its end says why" {
  expect parse("").problem == "it's empty"
  expect parse("id,start,room\n").problem == "needs one minutes column"
  expect parse("{header}1,10:00,60,2,Ana,Mrs Lee,\n2,\"11:00")
    == Reading { ..only(:booked), problem: "line 3: a quote isn't closed" }
}

const both_unclosed = "line 2: a quote isn't closed, line 3: a quote isn't closed"

test "a cell with another row in it is a stray quote, even in a column that's ignored" {
  for text in [
    "{header.trim()},notes\n{lee},done,\"\n2,11:00,30,1,Ben,Bo,,\"\n",
    "notes,{header}\",{lee},done\r\n\",2,11:00,30,1,Ben,Bo,\r\n",
    "{header}1,10:00,60,2,Ana,\"Mrs Lee\n,0:00,6\",\n",
  ] {
    expect parse(text) == Reading { problem: both_unclosed }
  }
}

test "a good row counts, even if the bad quote below it could have been part of it" {
  names = "id,start,minutes,room,therapist,client,notes,status\n"
  expect parse("{names}1,10:00,60,2,Ana,Mrs Lee,\"oil\",\nneck\",started")
    == Reading { ..only(:booked), problem: "line 3: a quote isn't closed" }
}

test "a whole row between two stray quotes counts" {
  reading = parse("{header}2,11:00,30,1,Ben,\"Bo,\n1,10:00,60,2,Ana,Mrs Lee,\n\",")
  expect reading.appointments == only(:booked).appointments
}

test "a quote is stray if it's only closed by the end of a quoted cell" {
  names = "start,therapist,client,room,status,id,notes,minutes\n"
  expect parse("{names}9:00,Ben,Bo,1,,2,\",30\n10:00,Ana,Lee,2,started,1,\"\"oil, warm\",60\n")
    == Reading { problem: both_unclosed }
}

test "a later line that could be a row with a quoted comma is refused, even if it's only a cell" {
  expect parse("{header}1,10:00,60,\"2\n\",\"x,0:00,6,,,\",Bo,").problem == both_unclosed
}

test "a note of several lines isn't taken for a row because of the columns after it" {
  names = "{header.trim()},notes,phone,came,price\n"
  expect parse("{names}1,10:00,60,2,Ana,Mrs Lee,done,\"oil\nneck, back\",555,9:55,80\n")
    == only(:done)
}

test "two ditto marks after a name with a comma are stray quotes, and so is one in the header" {
  by_client = "id,client,start,minutes,room,therapist,status\n"
  expect parse("{by_client}2,\"Ode, Bo\",12:00,30,1,\",\n1,Lee,10:00,60,2,\",started\n")
    == Reading { problem: both_unclosed }
  expect parse("{header.trim()},\"notes\n1,10:00,60,2,Ana,Mrs Lee,started,\"\n")
    == Reading { problem: "line 1: a quote isn't closed" }
}

// A header and three good rows, with the columns in any order and some cells that need quotes.
fn random_cells(edit rng: random.Rng, separator: Str) -> List<List<Text>> {
  var rows: List<List<Text>> = [
    ["id", "start", "minutes", "room", "therapist", "client", "status", "notes"],
  ]
  for id in 1..=3 {
    client: Text = if rng.below(2) == 0 { "Lee" } else { "\"Ode{separator} Bo\"" }
    notes: Text = if rng.below(2) == 0 { "" } else { "\"oil{separator} warm\"" }
    rows.push(["{id}", "10:00", "60", "2", "Ana", client, "started", notes])
  }

  var order = List.filled_by(8, column => column)
  rng.shuffle(edit order)
  rows.map(cells => order.map(column => copy cells[column]))
}

test "wherever two quotes are added, no row goes without a problem being reported" (seed: u64) {
  var rng = random.new(seed)
  separator = each(",", ";", "\t", "|")
  good = random_cells(edit rng, separator)
  for _ in 0..50 {
    var rows = copy good
    column = rng.below(8)
    rows[rng.below(4)][column].insert(0, "\"")
    rows[rng.below(4)][if rng.below(2) == 0 { column } else { rng.below(8) }].add("\"")
    reading = parse(rows.map(cells => cells.join(separator)).join("\n"))
    expect reading.problem is not none or reading.appointments.size == 3
  }

  expect parse(good.map(cells => cells.join(separator)).join("\n")).problem is none
}

table Piece | text: Str {
  word      | "Bo"
  space     | " "
  comma     | ","
  semicolon | ";"
  quote     | "\""
  line_feed | "\n"
  cr        | "\r"
}

test "whatever a spreadsheet quotes is read back" (client: List<Piece>, notes: List<Piece>) {
  separator: csv.Separator = each(',', ';')
  name: Text = "Lee{client.map(piece => piece.text).join("")}"
  note = notes.map(piece => piece.text).join("")
  var writer = csv.Writer.for_programs(separator, each(:crlf, :lf))
  writer.write_row(["notes", "id", "start", "minutes", "room", "therapist", "status", "client"])
  for id in 1..=2 {
    writer.write_row([note, "{id}", "10:00", "60", "2", "Ana", "", name])
  }

  reading = parse(writer.take_text())
  expect reading.problem is none
  expect reading.appointments.map(found => copy found.booking.client)
    == List.filled(2, plain.tidy(name))
}

table Name | text: Str | in_1252: List<u8> {
  ascii    | "Bo"      | ['B', 'o']
  last     | "Zoë"     | ['Z', 'o', 0xeb]
  first    | "Éva"     | [0xc9, 'v', 'a']
  caron    | "Aleš"    | ['A', 'l', 'e', 0x9a]
  curly    | "D’Or"    | ['D', 0x92, 'O', 'r']
  euro     | "€Ÿ"      | [0x80, 0x9f]
}

type Encoding = utf8 | windows_1252

test "each line is read in its own encoding" (rows: List<(Name, Name, Encoding)>) {
  line_ending = each("\n", "\r\n", "\r")
  var contents = concat([each("", "\u{feff}"), "id,start,minutes,room,status,therapist,client"])
  for id, (therapist, client, encoding) in rows {
    contents.extend("{line_ending}{id},10:00,60,2,,")
    match encoding {
      :utf8 => contents.extend("{therapist.text},{client.text}")
      :windows_1252 => contents.extend(concat([therapist.in_1252, ",", client.in_1252]))
    }
  }

  expect parse(contents).appointments.map(row => "{row.booking.therapist} {row.booking.client}")
    == rows.map(((therapist, client, _)) => "{therapist.text} {client.text}")
}

test "a save that stalls inside a letter of a note doesn't change the names before it" {
  whole = "{header.trim()},notes\n1,10:00,60,2,Émile,Zoë,,Öl für 5 €"
  expect parse(whole.bytes[..whole.size - each(0..14)]) == parse(whole)
}

test "a byte-order mark isn't taken for Windows-1252" {
  contents = concat(["\u{feff}{header.trim()},", [0xd6], "l\n1,10:00,60,2,Ana,Mrs Lee,,"])
  expect parse(contents) == only(:booked)
}

test "an appointment is only taken away by a file with no problems" {
  before = only(:started(at("10:00"))).appointments
  running = Set.of([lee_booking()])
  expect parse(each("", "{header}1,10:00,60,2,Ana,Mrs Lee,dnoe")).applied_to(before, running)
    == before
  expect parse("{header}1,10:00,60,2,Ana,Mrs Lee,done\n2").applied_to(before, running)
    == only(:done).appointments
  expect parse(header).applied_to(before, running).is_empty()
}

test "no cell can bring a control character onto the line" (cell: Text) {
  quoted = "\"\x1b{cell.replace("\"", "\"\"")}\""
  reading = parse("{header}1,10:00,60,{quoted},{quoted},{quoted},")

  // The cells may only be refused if a later line of them could be a row. It's then read as one.
  cells = cell.repeat(3)
  later_lines = cells.split_in(ascii_set("\r\n")).list()[1..]
  is_refused = (reading.problem else "").starts_with("line 2: a quote isn't closed")
    and later_lines.any(line => line.has(',') and line.has(':'))
  own = reading.appointments.count(found => found.booking.client == plain.tidy("\x1b{cell}"))
  expect if is_refused { own == 0 } else { own == 1 and reading.appointments.size == 1 }
  for found in reading.appointments {
    text = found.booking.room + found.booking.therapist + found.booking.client
    expect text.chars.all(char => not char.is_unsafe_to_print())
  }
}

test "any bytes can be read" (contents: List<u8>) {
  _ = parse(concat([each("", header), contents]))
}

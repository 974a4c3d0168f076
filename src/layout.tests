import ./readout { letters_of, without_sign }
import ./samples { DisplayWidth }

fn whole(text: Str) -> Phrase { Phrase { text, kind: :room_number } }

fn arrival() -> List<Phrase> {
  [phrase("Arrived"), phrase("Mrs Lee"), phrase("10:30"), whole("Room 12")]
}

test "a message that just fits has one page" {
  expect lay_out(arrival(), 29) == ["Arrived Mrs Lee 10:30 Room 12"]
}

test "pages end between phrases" {
  expect lay_out(arrival(), 28) == ["Arrived Mrs Lee 10:30 >", "Room 12"]
  expect lay_out(arrival(), 12) == ["Arrived >", "Mrs Lee >", "10:30 >", "Room 12"]
}

test "the last page needs no cells for the >" {
  expect lay_out([phrase("Cancelled"), phrase("9:30"), whole("Room 12")], 12)
    == ["Cancelled >", "9:30 Room 12"]
}

test "a long phrase is divided between words, and a long word with a hyphen" {
  expect lay_out([phrase("Mr Wolfeschlegelstein at 11:30")], 12)
    == ["Mr >", "Wolfeschl- >", "egelstein >", "at 11:30"]
}

test "a room number or a word with a time stays whole even if it's too wide" {
  expect lay_out([whole("Room East Wing 12 B"), phrase("Lee (leaves-at-11:30)")], 12)
    == ["Room >", "East Wing 12 B >", "Lee >", "(leaves-at-11:30)"]
}

test "accents take no cells, and wide characters take two" {
  expect lay_out([phrase("Zoe\u{308}"), phrase("Mu\u{308}llerin")], 12).size == 1
  expect lay_out([phrase("山田太郎山田太郎")], 12) == ["山田太郎- >", "山田太郎"]
}

type Sample = name(letters: Letters) | time(hour: Hour) | room(number: u16)
type Letters = Size where 1 <= it <= 50
type Hour = Size where it < 24

fn Sample.to_phrase(self) -> Phrase {
  match self {
    :name(letters) => phrase("Mr {"a".repeat(letters)}")
    :time(hour) => phrase("ends {hour}:45")
    :room(number) => whole("Room {number}")
  }
}

test "every page fits, and nothing is lost or split" (samples: List<Sample>, width: DisplayWidth) {
  message = samples.map(sample => sample.to_phrase())
  lines = lay_out(message, width)
  expect lines.all(line => line.size <= width)
  expect letters_of(lines.map(line => without_sign(line)).join(""))
    == letters_of(message.map(part => copy part.text).join(""))
  for sample in samples {
    match sample {
      :name(_) => {}
      :time(hour) => expect lines.any(line => " {line} ".contains(" {hour}:45 "))
      :room(number) => expect lines.any(line => " {line} ".contains(" Room {number} "))
    }
  }
}

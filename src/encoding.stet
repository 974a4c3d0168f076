// Reads a file's bytes as text. Each line is UTF-8 if it can be, and otherwise Windows-1252.

// The bytes 0x80 to 0x9f in Windows-1252, five of which mean nothing. The rest are as in Unicode.
const windows_extras: List<Char> = "€?‚ƒ„…†‡ˆ‰Š‹Œ?Ž??‘’“”•–—˜™š›œ?žŸ".char_list()

pub fn decode(contents: [u8]) -> Text {
  written = (contents.strip_prefix("\u{feff}") else contents).split_inclusive('\n')
  written.flat_map(part => part.split_inclusive('\r').map(line => decode_line(line))).join("")
}

fn decode_line(line: [u8]) -> Text {
  if line.utf8() is some(valid) { return valid }

  // A save may have stalled inside a letter, which mustn't change the accents before it.
  whole = line.trim_partial_char()
  if not whole.is_ascii() and whole.utf8() is not none { return line.utf8_lossy() }

  var text = ""
  for byte in line {
    text.push_char(if 0x80 <= byte <= 0x9f { windows_extras[byte - 0x80] } else { Char(byte) })
  }

  text
}

// Makes text from a file fit to go on the line.
import unicode

// Returns the words with one space between each two. A character that could command the terminal
// becomes a question mark.
pub fn tidy(text: Str) -> Text {
  claim every char in result.chars { not char.is_unsafe_to_print() }

  var tidied = ""
  for char in unicode.words(unicode.nfc(text)).join(" ").chars {
    tidied.push_char(if char.is_unsafe_to_print() { '?' } else { char })
  }

  tidied
}

expect tidy("  Mrs\r\n\tLee\u{a0}") == "Mrs Lee"
expect tidy("\x1b[31mRed") == "?[31mRed"
expect tidy("Zoe\u{308}") == "Zoë"

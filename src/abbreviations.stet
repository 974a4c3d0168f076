// The therapists' own abbreviations, which come from a file of lines such as "Mrs Lee = ML".
import unicode
import ./layout { Phrase, has_digit }
import ./plain

pub type Abbreviations {
  // Each key is the `unicode.name_key` of one or more words.
  short_forms: Map<Text, Text> = Map(),
  most_words: Size = 0,
}

pub table Mistake | message: LogLine {
  malformed       | "expected a line such as: Room = Rm"
  has_number      | "times and numbers can't be abbreviated"
  repeated        | "those words already have an abbreviation"
}

pub data BadLine { number: Int, mistake: Mistake }

pub fn Abbreviations.new() -> Abbreviations { Abbreviations {} }

pub fn parse(text: Str) -> Abbreviations {
  var table = Abbreviations {}
  for index, written in text.trim_prefix("\u{feff}").lines() {
    line = plain.tidy(written)
    if line.is_empty() or line.starts_with("#") { continue }
    table.add(line) catch mistake { fail BadLine { number: index + 1, mistake } }
  }

  table
}

fn Abbreviations.add(edit self, line: Str) {
  (long, some(short)) = line.cut('=') else fail Mistake.malformed
  if long.is_blank() or short.is_blank() { fail Mistake.malformed }
  if has_digit(long) { fail Mistake.has_number }

  key = unicode.name_key(long)
  if @short_forms.has(key) { fail Mistake.repeated }
  @most_words = max(@most_words, long.words().count())
  @short_forms[key] = short.trim()
}

// Replaces whole words, whatever their case. Where several abbreviations start at one word, the one
// that covers the most words wins.
pub fn Abbreviations.shorten(self, original: Phrase) -> Phrase {
  claim result.kind == original.kind

  words = original.text.words().list()
  var shortened = List<Text>(), from = 0
  while from < words.size {
    (short, count) = @longest_match(words[from..]) else (words[from], 1)
    shortened.push(short)
    from += count
  }

  Phrase { ..original, text: shortened.join(" ") }
}

// Returns the short form of the first few words, and how many words it stands for.
fn Abbreviations.longest_match(self, words: [Str]) -> (Text, Size)? {
  for count in reverse 1..min(@most_words, words.size) + 1 {
    if @short_form(words[..count].join(" ")) is some(short) { return (short, count) }
  }

  none
}

// A comma, a colon or a full stop after the words doesn't hide them.
fn Abbreviations.short_form(self, long: Str) -> Text? {
  if @short_forms.get(unicode.name_key(long)) is some(short) { return short }
  (bare, punctuation) = unicode.split_suffix_where(long, char => char is ',' | ':' | '.')
  "{try @short_forms.get(unicode.name_key(bare))}{punctuation}"
}

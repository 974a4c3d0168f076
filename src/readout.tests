// Reads notices and lines back as text, for the tests to compare.
import ./layout
import ./newsroom { Newsroom }
import ./notice { Notice }
import ./wording

pub fn words_of(news: Notice) -> Text { layout.joined(wording.describe(news)) }

// The unread notices, in order.
pub fn unread_words(newsroom: Newsroom) -> List<Text> {
  newsroom.inbox.ranked().map(news => words_of(news))
}

// Leaves out the count of other notices, such as "+2", which a line only has if it fits.
pub fn without_count(text: Str) -> Text { text.cut_text(" +").0 }

// Leaves out the > that says there's another page.
pub fn without_sign(page: Str) -> Text { page.trim_suffix(" >") }

// What's left of a text however it's divided into pages.
pub fn letters_of(text: Str) -> Text { text.replace(" ", "").replace("-", "") }

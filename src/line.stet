// The one line, and when it may change. Times here are how long the program has been running, so
// setting the computer's clock doesn't affect them.

// How long the line stays still after it changes by itself, after a key has changed it, and after
// a hold. The last leaves time to turn the page, or to dismiss what was held.
pub const news_pause = 5s
pub const key_pause = 15s
pub const release_pause = 3s

pub type Line {
  pub readonly pages: List<Text> = [""],
  pub readonly page: Size = 0,
  pub readonly is_held: Bool = false,
  pub readonly still_until: Duration = 0s,
} where page < pages.size
  // Nothing changes a held line, and nor does letting it go.
  claim every method {
    if (old self).is_held { @text() == (old self).text() }
  }

pub type Direction = forward | back

pub fn Line.new() -> Line { Line {} }

pub fn Line.text(self) -> Str { @pages[@page] }

// Whether the line may change without anyone asking.
pub fn Line.is_free(self, now: Duration) -> Bool { not @is_held and now >= @still_until }

pub fn Line.is_at_start_of(self, pages: [Text]) -> Bool { @page == 0 and @pages == pages }

pub fn Line.has_more(self) -> Bool { @page + 1 < @pages.size }

pub fn Line.show(edit self, take pages: List<Text>, still_until: Duration) {
  proved require not @is_held
  require not pages.is_empty()

  self = Line { pages, still_until }
}

// Returns false if there's no such page.
pub fn Line.turn_page(edit self, direction: Direction, now: Duration) -> Bool {
  proved require not @is_held

  page = if direction is :forward { @page + 1 } else { @page - 1 }
  if not 0 <= page < @pages.size { return false }
  @page = page
  @still_until = now + key_pause
  true
}

pub fn Line.hold(edit self) { @is_held = true }

pub fn Line.release(edit self, now: Duration) {
  @is_held = false
  @still_until = now + release_pause
}

test "pages turn both ways, and stop at each end" {
  var line = Line.new()
  line.show(["one >", "two"], 5s)
  expect not line.turn_page(:back, 1s) and line.text() == "one >"
  expect line.turn_page(:forward, 2s) and line.text() == "two"
  expect not line.turn_page(:forward, 3s) and line.text() == "two"
  expect not line.is_free(16s) and line.is_free(17s)
  expect line.turn_page(:back, 20s) and line.text() == "one >"
}

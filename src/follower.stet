// Decides when a change to the appointment file is complete. An editor may empty the file and then
// write it in pieces, and a look in between would make appointments seem to have been removed.
import ./day_file { Reading }
import ./plain

// What one look at the file found.
pub type Look = contents(List<u8>) | unreadable(reason: Text)

pub type Follower { accepted: Look, last: Look }

pub fn Follower.new(first: Look) -> Follower { Follower { accepted: first, last: first } }

// Returns the file's new state, once two looks in a row have agreed on it.
pub fn Follower.observe(edit self, look: Look) -> Reading? {
  is_settled = look == @last
  @last = look
  if not is_settled or look == @accepted { return none }

  @accepted = look
  match look {
    :contents(bytes) => day_file.parse(bytes)
    :unreadable(reason) => Reading.unreadable(plain.tidy(reason))
  }
}

// Remembers which edits have been replaced. A copy of the file that's still being written may end
// between an edit and the one that replaced it, and that mustn't bring the older text back.
import xxh
import ./event { Event }

pub type Standing = current | replaced

// An edit is known by a hash of its post, its text and its place among the file's events. Without
// the place, a new edit that goes back to an earlier text would be taken for the old one.
pub type EditLog {
  // The latest edit of each post that has had one, in this reading of the file.
  latest: Map<Text, u64> = Map(),
  // The edits that a later one has followed, in any reading.
  replaced: Set<u64> = Set(),
}

pub fn EditLog.new() -> EditLog { EditLog {} }

// The file is about to be read again from its top.
pub fn EditLog.start_again(edit self) { @latest = Map() }

// Records the file's event of this number, and says whether it's an edit that was seen replaced.
pub fn EditLog.record(edit self, found: Event, number: Size) -> Standing {
  :edited(id, text) = found else return :current
  known_as = xxh.xxh64(text, seed: xxh.xxh64(id, seed: u64(number)))
  if @latest.get(id) is some(earlier) { @replaced.add(earlier) }
  @latest[id] = known_as
  if @replaced.has(known_as) { :replaced } else { :current }
}

// Follows a file that another program is adding lines to, or replacing with new copies.
import io
import xxh
import ./event { Event }
import ./feed_edits { EditLog }
import ./feed_identity
import ./feed_lines { BadLines, Lines }

// The most new bytes that one poll parses, so that a burst doesn't hold up the keyboard.
const batch_bytes = 4 << 20

// A part of the file that has been read, of about a batch's size.
data Stretch { at: Size, size: Size = 0, hash: xxh.Xxh64 = xxh.Xxh64.new() }

// How far one reading of the file has got.
data Progress {
  offset: Size = 0,
  // How much more the file had when it was last looked at.
  unread: Size = 0,
  // Whether all of that is read at once. That takes memory, but then no new copy can interrupt it.
  reads_ahead: Bool = false,
  // What has been read, and not yet parsed.
  batches: Deque<List<u8>> = Deque(),
  // The last batch's worth of what was read. It's compared with the file, to notice a rewrite.
  overlap: List<u8> = [],
  // All that was read. These are compared in turn, for a change that doesn't move the overlap.
  stretches: List<Stretch> = [],
  last_compared: Size = 0,
  lines: Lines = Lines.new(),
  event_count: Size = 0,
  // When the file is read again, its events are held until the end. A part of them could show
  // words that a later one replaces or deletes.
  is_again: Bool = false,
  held_events: List<Event> = [],
}

pub type Feed {
  path: Path,
  // A hash of the file's first event, which tells one conversation from another.
  pub readonly identity: Text?,
  // Whether the last poll left more to read.
  pub readonly is_behind: Bool = false,
  progress: Progress = Progress {},
  edits: EditLog = EditLog.new(),
  // Tests make this small.
  batch_size: Size = batch_bytes,
}

pub fn Feed.new(take path: Path, take identity: Text? = none) -> Feed { Feed { path, identity } }

pub fn Feed.bad_lines(self) -> BadLines? { @progress.lines.bad }

// Returns the events that have been added since the last poll. If the file has been rewritten, it
// starts again from the top, since a thread ignores a post that it already has. No event is lost by
// a poll that fails.
pub fn Feed.poll(edit self) -> List<Event> {
  @is_behind = false
  if @progress.batches.is_empty() { @read_more() }
  added = @progress.batches.pop_front() else List<u8>()
  @is_behind = @progress.unread > 0 or not @progress.batches.is_empty()
  var events = replace(edit @progress.held_events, [])
  @take_bytes(added, edit events) catch e {
    @start_again(reads_ahead: false)
    fail e
  }

  if not (@is_behind and @progress.is_again) { return events }
  @progress.held_events = events
  []
}

fn Feed.start_again(edit self, reads_ahead: Bool) {
  @progress = Progress { reads_ahead, is_again: true }
  @edits.start_again()
}

fn Feed.read_more(edit self) {
  // It's opened each time, because the name may have been given to a new file.
  file = io.open(@path)
  stat = file.stat()
  if stat.kind is :folder { fail file.error(:is_folder) }
  if stat.kind is not :file { fail file.error(:not_file) }

  // If this copy came before the last was read to its end, the next may well do the same.
  if not @progress.is_continued_by(file) {
    @start_again(reads_ahead: @progress.reads_ahead or @progress.unread > 0)
  }

  @progress.unread = max(stat.size - @progress.offset, 0)
  while @progress.unread > 0 {
    @progress.read_batch(file, @batch_size)
    if not @progress.reads_ahead { break }
  }
}

// Returns false if the file is found not to begin with what has been read. Comparing all of it at
// once would hold up the keyboard.
fn Progress.is_continued_by(edit self, file: io.File) -> Bool {
  if file.read_exact(@offset - @overlap.size, @overlap.size) != @overlap { return false }
  if @unread > 0 or @offset == @overlap.size { return true }

  @last_compared = (@last_compared - 1).floor_mod(@stretches.size)
  stretch = @stretches[@last_compared]
  file.read_exact(stretch.at, stretch.size) is some(bytes)
    and xxh.xxh64(bytes) == stretch.hash.digest()
}

fn Progress.read_batch(edit self, file: io.File, batch_size: Size) {
  wanted = min(@unread, batch_size)
  var batch = List.filled(wanted, u8(0))
  batch.truncate(file.read_at(@offset, edit batch))
  if not (@stretches.last() is some(last) and last.size < batch_size) {
    @stretches.push(Stretch { at: @offset })
  }

  edit stretch = @stretches[@stretches.size - 1]
  stretch.size += batch.size
  stretch.hash.add(batch)
  @offset += batch.size
  @unread = if batch.size < wanted { 0 } else { @unread - wanted }
  @overlap.extend(batch)
  @overlap.remove_range(0, max(@overlap.size - batch_size, 0))
  @batches.push_back(batch)
}

fn Feed.take_bytes(edit self, added: [u8], edit events: List<Event>) {
  @progress.lines.add(added, (take found, source) => {
    if @progress.event_count == 0 { @identity = feed_identity.confirm(@identity, found, source) }
    @progress.event_count += 1
    if @edits.record(found, @progress.event_count) is :current { events.push(found) }
  })
}

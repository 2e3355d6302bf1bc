// Follows a file that another program is adding lines to, or replacing with new copies. This module
// reads it in batches, and decides when to start again and when to hand over the events.
import io
import ./event { Event }
import ./feed_edits { EditLog }
import ./feed_identity
import ./feed_lines { BadLines, Lines }
import ./feed_rewrites { Fingerprint }

// The most new bytes that one poll parses, so that a burst doesn't hold up the keyboard.
const batch_bytes = 4 << 20

type Mode =
  // The file hasn't been rewritten, and each batch's events are handed over at once.
  | first
  // It has been, so events are held until its end. A part of them could show words that a later one
  // replaces or deletes.
  | again
  // The same, but copies come faster than they can be read, so all that the file has is taken in at
  // once. That takes memory, but then no new copy can interrupt it.
  | outrun

// One reading of the file, from its top. Each rewrite starts another.
data Reading {
  mode: Mode,
  fingerprint: Fingerprint = Fingerprint.new(),
  // How many more bytes the file had when it was last looked at.
  unread: Size = 0,
  // What has been read, and not yet parsed.
  batches: Deque<List<u8>> = Deque(),
  lines: Lines = Lines.new(),
  event_count: Size = 0,
  // What has been parsed, and not yet handed over.
  events: List<Event> = [],
}

pub type Feed {
  path: Path,
  // A hash of the file's first event, which tells one conversation from another.
  pub readonly identity: Text?,
  // Whether the last poll left more to read.
  pub readonly is_behind: Bool = false,
  reading: Reading = Reading { mode: :first },
  edits: EditLog = EditLog.new(),
  // Tests make this small.
  batch_size: Size = batch_bytes,
}

pub fn Feed.new(take path: Path, take identity: Text? = none) -> Feed { Feed { path, identity } }

pub fn Feed.bad_lines(self) -> BadLines? { @reading.lines.bad }

// Returns the events that have been added since the last poll. If the file has been rewritten, it
// starts again from the top, since a thread ignores a post that it already has. No event is lost by
// a poll that fails.
pub fn Feed.poll(edit self) -> List<Event> {
  @is_behind = false
  if @reading.batches.is_empty() { @read_more() }
  batch = @reading.batches.pop_front() else List<u8>()
  @is_behind = @reading.unread > 0 or not @reading.batches.is_empty()
  @parse(batch) catch e {
    @start_again(:again)
    fail e
  }

  if @is_behind and @reading.mode is :again | :outrun { return [] }
  replace(edit @reading.events, [])
}

fn Feed.start_again(edit self, mode: Mode) {
  @reading = Reading { mode }
  @edits.start_again()
}

fn Feed.read_more(edit self) {
  // It's opened each time, because the name may have been given to a new file.
  file = io.open(@path)
  stat = file.stat()
  if stat.kind is :folder { fail file.error(:is_folder) }
  if stat.kind is not :file { fail file.error(:not_file) }

  @start_again_if_rewritten(file)
  @reading.unread = max(stat.size - @reading.fingerprint.size, 0)
  while @reading.unread > 0 {
    @reading.read_batch(file, @batch_size)
    if @reading.mode is not :outrun { break }
  }
}

fn Feed.start_again_if_rewritten(edit self, file: io.File) {
  // The slow search for a change waits until the reading has reached the file's end.
  is_unfinished = @reading.unread > 0
  is_same = @reading.fingerprint.compare_end(file) is :same
    and (is_unfinished or @reading.fingerprint.compare_next_stretch(file) is :same)
  if is_same { return }

  // If this copy came before the last was read to its end, later ones may well do the same.
  @start_again(if is_unfinished or @reading.mode is :outrun { :outrun } else { :again })
}

fn Reading.read_batch(edit self, file: io.File, batch_size: Size) {
  wanted = min(@unread, batch_size)
  var batch = List.filled(wanted, u8(0))
  batch.truncate(file.read_at(@fingerprint.size, edit batch))
  @unread = if batch.size < wanted { 0 } else { @unread - wanted }
  @fingerprint.add(batch, batch_size)
  @batches.push_back(batch)
}

fn Feed.parse(edit self, batch: [u8]) {
  @reading.lines.add(batch, (take found, source) => {
    if @reading.event_count == 0 { @identity = feed_identity.confirm(@identity, found, source) }
    @reading.event_count += 1
    if @edits.record(found, @reading.event_count) is :current { @reading.events.push(found) }
  })
}

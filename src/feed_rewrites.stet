// Notices when a file no longer begins with what has been read from it. Comparing all of that at
// once would hold up the keyboard, so each comparison is of about one batch.
import io
import xxh

pub type Comparison = same | rewritten

data Stretch { at: Size, size: Size = 0, hash: xxh.Xxh64 = xxh.Xxh64.new() }

// What's kept of the bytes that have been read.
pub type Fingerprint {
  pub readonly size: Size = 0,
  // The last batch's worth.
  end: List<u8> = [],
  // All of them, in parts of about a batch's size.
  stretches: List<Stretch> = [],
  last_compared: Size = 0,
}

pub fn Fingerprint.new() -> Fingerprint { Fingerprint {} }

pub fn Fingerprint.add(edit self, bytes: [u8], batch_size: Size) {
  if not (@stretches.last() is some(last) and last.size < batch_size) {
    @stretches.push(Stretch { at: @size })
  }

  edit stretch = @stretches[@stretches.size - 1]
  stretch.size += bytes.size
  stretch.hash.add(bytes)
  @size += bytes.size
  @end.extend(bytes)
  @end.remove_range(0, max(@end.size - batch_size, 0))
}

// This finds most rewrites at once, since a change of length anywhere moves the end.
pub fn Fingerprint.compare_end(self, file: io.File) -> Comparison {
  if file.read_exact(@size - @end.size, @end.size) == @end { :same } else { :rewritten }
}

// Each call moves on to another stretch, so in time this finds a change that leaves the end alone.
pub fn Fingerprint.compare_next_stretch(edit self, file: io.File) -> Comparison {
  if @size == @end.size { return :same }

  // It goes backward, away from where stretches are added. Going forward, it could follow a growing
  // file's end and never come round to its start.
  @last_compared = (@last_compared - 1).floor_mod(@stretches.size)
  stretch = @stretches[@last_compared]
  bytes = file.read_exact(stretch.at, stretch.size) else return :rewritten
  if xxh.xxh64(bytes) == stretch.hash.digest() { :same } else { :rewritten }
}

// Keeps the reader's place in each feed, in the user's state folder. The feed itself is only read.
import codec
import io
import json { Json }
import settings
import sha256
import ./place { Place }

// `conversation` is the identity of the feed that the place belongs to.
pub data Saved { conversation: Text?, place: Place }

pub Saved is Json { is_saved = true }

pub type PlaceFile {
  pub readonly path: Path,
  // Two viewers of one feed would overwrite each other's place.
  _lock: io.Lock,
  // What the file is known to hold.
  contents: Saved? = none,
}

pub data InUse {}

fn state_folder() -> Path {
  folder = settings.path("XDG_STATE_HOME/calm-thread")
    else settings.path("HOME/.local/state/calm-thread")
    else fail settings.invalid("HOME", "it isn't set")
  io.make_private_folders(folder)
  folder
}

// `feed` is the feed's real path, so that every way of naming it leads to the same place.
pub fn PlaceFile.open(feed: Str) -> PlaceFile {
  folder = state_folder()
  name = codec.hex(sha256.sha256(feed)[..16])
  lock = io.lock("{folder}/{name}.lock", 0s) catch io.Error { reason: :busy, .. } { fail InUse {} }
  PlaceFile { path: "{folder}/{name}.json", _lock: lock }
}

// Returns none if this feed hasn't been read before.
pub fn PlaceFile.load(edit self) -> Saved? {
  bytes = io.read(@path) catch io.Error { reason: :missing, .. } { return none }
  @contents = json.decode_saved<Saved>(bytes)
  @contents
}

pub fn PlaceFile.save(edit self, take saved: Saved) {
  if @contents == saved { return }

  // A save that fails may still have replaced the file.
  @contents = none
  io.save(@path, json.encode(saved))
  @contents = saved
}

pub proof fn place_reads_back(saved: Saved) {
  claim json.decode_saved<Saved>(json.encode(saved)) == saved
}

// What's kept of a reading from one day to the next. Posts are named by their ids, and none of
// their text is kept, so a deletion leaves nothing behind here.
import json { Json }
import ./pace { Speed }

pub type SavedBranch = lone_replies | headed_by(Text)

pub type SavedSkip = branch(SavedBranch) | catch_up(List<Text>)

pub data Place {
  // In the order that they were shown.
  shown: List<Text> = [],
  skipped: List<Text> = [],
  // Which of `shown` is being read, or 0 if there are none.
  entry: Size = 0,
  favorite: SavedBranch? = none,
  last_skip: SavedSkip? = none,
  speed: Speed = pace.usual_speed,
  is_paused: Bool = false,
}

pub Place is Json {
  version = 2

  fn upgrade(take old: PlaceV1) -> Place {
    Place {
      shown: old.shown,
      skipped: old.skipped,
      entry: old.entry,
      favorite: old.favorite.map(id => SavedBranch.headed_by(id)),
      last_skip: old.last_skipped.map(id => SavedSkip.branch(:headed_by(id))),
      speed: old.speed,
      is_paused: old.is_paused,
    }
  }
}

// A place as it was saved when every branch had a head.
data PlaceV1 {
  shown: List<Text> = [],
  skipped: List<Text> = [],
  entry: Size = 0,
  favorite: Text? = none,
  last_skipped: Text? = none,
  speed: Speed = pace.usual_speed,
  is_paused: Bool = false,
}

pub PlaceV1 is Json

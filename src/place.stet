// What's kept of a reading from one day to the next. Posts are named by their ids, and none of
// their text is kept, so a deletion leaves nothing behind here.
import json { Json }
import ./pace { Speed }

pub data Place {
  // In the order that they were shown.
  shown: List<Text> = [],
  skipped: List<Text> = [],
  // Which of `shown` is being read, or 0 if there are none.
  entry: Size = 0,
  favorite: Text? = none,
  last_skipped: Text? = none,
  speed: Speed = pace.usual_speed,
  is_paused: Bool = false,
}

pub Place is Json

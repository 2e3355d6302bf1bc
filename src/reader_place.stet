// Turns a reading into the place that's saved, and back. Posts go by their ids there, since their
// indexes may differ on another day.
part of reader

// Returns none if the place contradicts itself. The feed has to be received again from its start.
pub fn Reader.resumed(place: Place) -> Reader? {
  claim if result is some(reader) { reader.is_at(place) }
  claim if is_consistent(place) { result is not none }

  var thread = try Thread.resumed(place.shown, place.skipped)
  if place.entry >= max(place.shown.size, 1) { return none }
  favorite = place.favorite.map(saved => recall_branch(edit thread, saved))
  last_skip = place.last_skip.map(saved => recall_skip(edit thread, saved))
  Reader {
    branches: Branches.of(thread),
    thread,
    position: if place.shown.is_empty() { none } else { Position { entry: place.entry } },
    is_paused: place.is_paused,
    speed: place.speed,
    favorite,
    last_skip,
  }
}

fn recall_branch(edit thread: Thread, saved: SavedBranch) -> Branch {
  claim is_saved_branch(thread.posts, result, saved) and only_mentions(old thread, thread)

  match saved {
    :lone_replies => :lone_replies
    :headed_by(id) => :headed_by(thread.mention(id))
  }
}

fn recall_skip(edit thread: Thread, saved: SavedSkip) -> Skip {
  claim is_saved_skip(thread.posts, result, saved) and only_mentions(old thread, thread)

  match saved {
    :branch(branch) => :branch(recall_branch(edit thread, branch))
    :catch_up(ids) => {
      var posts = List<Size>()
      for done, id in ids {
        invariant posts.size == done and only_mentions(old thread, thread)
        invariant every entry, at in posts { thread.posts.get(at)?.id == ids[entry] }

        posts.push(thread.mention(id))
      }

      :catch_up(posts)
    }
  }
}

fn saved_branch(thread: Thread, branch: Branch) -> SavedBranch {
  match branch {
    :lone_replies => :lone_replies
    :headed_by(head) => :headed_by(thread.posts[head].id)
  }
}

fn saved_skip(thread: Thread, skip: Skip) -> SavedSkip {
  match skip {
    :branch(branch) => :branch(saved_branch(thread, branch))
    :catch_up(posts) => :catch_up(posts.map(at => thread.posts[at].id))
  }
}

pub fn Reader.place(self) -> Place {
  claim @is_at(result) and is_consistent(result)

  (shown, skipped) = @thread.marked_ids()
  Place {
    shown,
    skipped,
    entry: @position?.entry else 0,
    favorite: @favorite.map(branch => saved_branch(@thread, branch)),
    last_skip: @last_skip.map(skip => saved_skip(@thread, skip)),
    speed: @speed,
    is_paused: @is_paused,
  }
}

// A reader's own place is never refused, and whoever resumes from it has the same reading.
// Receiving the feed again and sizing the page then keep that place, whatever the feed now holds.
pub proof fn resumes_where_it_stopped(saver: Reader) {
  claim if saver.place() returns place {
    if Reader.resumed(place) returns resumed {
      resumed is some(resumer) and is_same_reading(saver, resumer)
    }
  }
}

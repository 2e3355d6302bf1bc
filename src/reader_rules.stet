// The terms that the reader's claims are written in. None of this runs.
part of reader

// One post at most is released, and that's a fair turn among the branches as they stand.
spec fn takes_turns(before: Reader, after: Reader) -> Bool {
  if after.thread.history == before.thread.history { return true }
  chosen = after.thread.history.last() else return false
  by_post = before.branches.by_post
  favorite = if before.favorite is some(:headed_by(at)) { by_post.get(at) } else { before.favorite }
  after.thread.history == before.thread.history + [chosen]
    and turns.is_fair_turn(before.thread, by_post, favorite, after.now, chosen)
}

// The reader hasn't moved, and the page has just the time that it had.
spec fn stays_put(before: Reader, after: Reader) -> Bool {
  keeps_position(before, after)
    and keeps_time(before, after)
    and after.page_length == before.page_length
}

// The reader is on the same row of the same post.
spec fn keeps_position(before: Reader, after: Reader) -> Bool {
  after.position == before.position
    and after.thread.history == before.thread.history
    and after.page == before.page
    and every at, post in before.thread.posts { after.thread.posts.get(at)?.id == post.id }
}

// The reader has spent the same time on the page, and has no less of it left.
spec fn keeps_time(before: Reader, after: Reader) -> Bool {
  after.time_on_page == before.time_on_page
    and after.has_finished_post == before.has_finished_post
    and after.page_length >= before.page_length
}

// A page that has just appeared has all of its time, which goes by its own length.
spec fn times_new_page(before: Reader, after: Reader) -> Bool {
  (some(page), some(position)) = (after.page, after.position) else return true
  if before.page == page and before.position == position and not has_returned(before, after) {
    return true
  }

  after.time_on_page == 0s
    and not after.has_finished_post
    and after.page_length == length_on_screen(after)
}

// Whether the post that was being read was missing from the file, and now has words to read.
spec fn has_returned(before: Reader, after: Reader) -> Bool {
  before.position is some(position)
    and before.thread.history.get(position.entry) is some(at)
    and (before.thread.posts.get(at), after.thread.posts.get(at)) is (some(was), some(post))
    and was.arrival is none
    and post.arrival is not none
    and not post.is_deleted
}

spec fn length_on_screen(reader: Reader) -> Int {
  (some(page), some(position)) = (reader.page, reader.position) else return 0
  reader.card(position.entry, page.columns).length(position.row, page.rows)
}

// Whether a post's first page has grown longer before its time ran out.
spec fn grows_in_time(before: Reader, after: Reader) -> Bool {
  before.position?.row == 0
    and not before.has_finished_post
    and before.time_on_page < before.page_time()
    and length_on_screen(after) > length_on_screen(before)
}

// Whether this is the post that's being read, or a skipped parent that's quoted above it.
spec fn is_being_read(reader: Reader, at: Int) -> Bool {
  reader.position is some(position)
    and reader.thread.history.get(position.entry) is some(own)
    and reader.thread.posts.get(own) is some(post)
    and (at == own
      or (post.parent is :post(parent)
        and at == parent
        and reader.thread.posts.get(at) is some(quoted)
        and quoted.status() is :skipped))
}

// However an unfinished page's words came to be longer, it has time for all of them.
spec fn has_time_for_new_words(before: Reader, after: Reader) -> Bool {
  every at, was in before.thread.posts {
    if grows_in_time(before, after)
        and is_being_read(before, at)
        and was.arrival is not none
        and after.thread.posts.get(at) is some(post)
        and post != was
        and not post.is_deleted {
      after.page_length >= length_on_screen(after)
    }
  }
}

// A page's time only ever rises, to what it would get if it appeared now, and only for an edit to
// words that are still there to read.
spec fn adds_time_only_for_edits(before: Reader, after: Reader, events: [Event]) -> Bool {
  if after.page_length == before.page_length { return true }
  grows_in_time(before, after)
    and after.page_length > before.page_length
    and after.page_length == length_on_screen(after)
    and any at, post in after.thread.posts {
      is_being_read(after, at) and not post.is_deleted and has_edit_of(events, post.id)
    }
}

spec fn has_edit_of(events: [Event], id: Str) -> Bool {
  any event in events { event is :edited(edited, _) and edited == id }
}

// The next page starts just below this one, and the post isn't left while it has rows there.
spec fn goes_on_a_page(before: Reader, after: Reader) -> Bool {
  if (before.page, before.position) is (some(page), some(was))
      and was.row + page.rows < before.card(was.entry, page.columns).body.size {
    after.position is some(now) and now.entry == was.entry and now.row == was.row + page.rows
  } else {
    goes_on_a_post(before, after)
  }
}

// The reader goes to the top of the very next post, unless there's no room or none to go to.
spec fn goes_on_a_post(before: Reader, after: Reader) -> Bool {
  next = if before.position is some(was) { was.entry + 1 } else { 0 }
  has_next = next < before.thread.history.size
    or any at in 0..before.thread.posts.size { before.thread.is_ready(at, after.now) }
  if before.page is none or not has_next { return after.position == before.position }
  after.position is some(now) and now.entry == next and now.row == 0
}

// The reader pauses on the page above, or else at the top of the post before, if there is one. A
// deleted post has no page above its notice.
spec fn goes_back_a_page(before: Reader, after: Reader) -> Bool {
  (some(page), some(was)) = (before.page, before.position) else return stays_put(before, after)
  now = after.position else return false
  has_page_above = was.row > 0
    and before.thread.history.get(was.entry) is some(at)
    and before.thread.posts.get(at) is some(post)
    and not post.is_deleted
  after.is_paused
    and after.thread.history == before.thread.history
    and if has_page_above {
      now.entry == was.entry and now.row == max(was.row - page.rows, 0)
    } else {
      now.entry == max(was.entry - 1, 0) and now.row == 0
    }
}

// Whether a post is waiting in the picked branch as that is now, and no edit of it is held back.
spec fn is_waiting_in_pick(reader: Reader, at: Size) -> Bool {
  by_post = reader.branches.by_post
  picked = if reader.picked is some(:headed_by(head)) { by_post.get(head) } else { reader.picked }
  (reader.thread.posts.get(at), by_post.get(at)) is (some(post), some(branch))
    and post.status() is :waiting
    and picked == branch
    and reader.latest_post(at) == post
}

// A previewed reply has a notice, with the true reason, just when its parent isn't there to be
// read. It's never ahead of a parent that's waiting.
spec fn follows_parent_or_notice(thread: Thread, glimpse: Preview) -> Bool {
  post = thread.posts.get(glimpse.post) else return false
  match post.parent {
    :nothing => glimpse.notice is none
    :circular => glimpse.notice is some(:missing)
    :post(at) => thread.posts.get(at) is some(parent)
      and parent.status() is not :waiting
      and if parent.is_deleted or parent.arrival is none {
        glimpse.notice is some(:missing)
      } else if thread.history.has(at) {
        glimpse.notice is none
      } else {
        glimpse.notice is some(:skipped)
      }
  }
}

spec fn keeps_skips(before: [Post], after: [Post]) -> Bool {
  after.size >= before.size and every at, post in after {
    (post.mark is :skipped) == (at < before.size and before[at].mark is :skipped)
  }
}

// This skip's posts that had the status `from` now have the mark `to`. No other post has changed.
spec fn marks_posts(before: Reader, after: [Post], skip: Skip?, from: Status, to: Mark) -> Bool {
  after.size == before.thread.posts.size and every at, post in before.thread.posts {
    is_covered = match skip {
      some(:branch(branch)) => branch == before.branches.by_post[at]
      some(:catch_up(posts)) => posts.has(at)
      none => false
    }

    after[at] == if is_covered and post.status() == from { Post { ..post, mark: to } } else { post }
  }
}

// The same, for a list of posts.
spec fn marks_listed(
  before: [Post],
  after: [Post],
  listed: [Size],
  from: Status,
  to: Mark,
) -> Bool {
  after.size == before.size and every at, post in before {
    after[at]
      == if listed.has(at) and post.status() == from { Post { ..post, mark: to } } else { post }
  }
}

spec fn loses_nothing(before: Reader, caught_up: [Post], undone: [Post]) -> Bool {
  caught_up.size == before.thread.posts.size and every at, post in before.thread.posts {
    if caught_up[at] != post {
      post.status() is :waiting
        and before.favorite_branch() != before.branches.by_post[at]
        and undone == before.thread.posts
    }
  }
}

spec fn Skip.is_within(self, post_count: Int) -> Bool {
  match self {
    :branch(branch) => branch.is_within(post_count)
    :catch_up(posts) => every at in posts { at < post_count }
  }
}

// For as long as the reader is past a post's first page, only a deletion changes that post.
spec fn keeps_text(before: Reader, after: Reader) -> Bool {
  (some(was), some(now)) = (before.position, after.position) else return true
  at = before.thread.history.get(was.entry) else return true
  if was.row == 0 or now.row == 0 { return true }
  after.thread.history.get(now.entry) == at and keeps_post(before.thread, after.thread, at)
}

spec fn keeps_post(before: Thread, after: Thread, at: Size) -> Bool {
  before.posts.get(at) is some(was)
    and after.posts.get(at) is some(post)
    and (was.status() is :absent or post.is_deleted or post == was)
}

// A post as the feed now has it, which is with its waiting edit if it's the one that's `held`.
spec fn latest(post: Post, at: Int, held: Size?, waiting_edit: Text?) -> Post {
  if held == at and waiting_edit is some(text) {
    Post { ..post, text, is_edited: true }
  } else {
    post
  }
}

spec fn Reader.latest_post(self, at: Int) -> Post? {
  latest(try @thread.posts.get(at), at, @held_post(), @waiting_edit)
}

spec fn keeps_edits(before: Reader, after: Reader) -> Bool {
  every at in 0..before.thread.posts.size {
    (before.latest_post(at), after.latest_post(at)) is (some(was), some(post))
      and post == Post { ..was, mark: post.mark }
  }
}

// Every edit is applied or is waiting, and the last one wins.
spec fn applies_every_edit(before: Reader, after: Reader, events: [Event]) -> Bool {
  every at in 0..before.thread.posts.size {
    if before.latest_post(at) is some(post) and post.arrival is not none {
      after.latest_post(at) == after_all(post, events)
    }
  }
}

// No post is dropped, and no deletion waits.
spec fn has_posts_and_deletions(thread: Thread, events: [Event]) -> Bool {
  every event in events {
    match event {
      :post(new) => thread.has_received(new.id)
      :deleted(id) => thread.has_deleted(id)
      :edited(_, _) => true
    }
  }
}

// Whether a thread and its waiting edit have changed just as these events say.
spec fn has_taken_in(
  before: Thread,
  edit_before: Text?,
  after: Thread,
  edit_after: Text?,
  held: Size?,
  events: [Event],
) -> Bool {
  keeps_marks(before, after)
    and may_wait(edit_after, held, after)
    and (if held is some(at) { keeps_post(before, after, at) })
    and has_posts_and_deletions(after, events)
    and every at, post in before.posts {
      if post.arrival is not none {
        after.posts[at].arrival is not none
          and latest(after.posts[at], at, held, edit_after)
            == after_all(latest(post, at, held, edit_before), events)
      }
    }
}

// The same posts have been shown and skipped, and each still has its index.
spec fn keeps_marks(before: Thread, after: Thread) -> Bool {
  after.history == before.history
    and keeps_skips(before.posts, after.posts)
    and every at, post in before.posts {
      after.posts[at].id == post.id and after.posts[at].mark == post.mark
    }
}

proof fn fits_the_same_places(before: Thread, after: Thread) {
  require keeps_marks(before, after)
  claim every place: Place {
    if before.has_marks(place.shown, place.skipped) { after.has_marks(place.shown, place.skipped) }
  }
}

spec fn after_all(post: Post, events: [Event]) -> Post {
  claim result.id == post.id and result.parent == post.parent and result.arrival == post.arrival
  claim if not result.is_deleted {
    not post.is_deleted and (result == post or has_edit_of(events, post.id))
  }

  last = events.last() else return post
  after_all(post, events[..events.size - 1]).after(last)
}

spec fn may_wait(text: Text?, held: Size?, thread: Thread) -> Bool {
  text is none or (held is some(at) and thread.posts.get(at) is some(post) and not post.is_deleted)
}

spec fn Reader.is_at(self, place: Place) -> Bool {
  @thread.has_marks(place.shown, place.skipped)
    and (@position?.entry else 0) == place.entry
    and @has_choices(place)
    and @speed == place.speed
    and @is_paused == place.is_paused
}

spec fn is_consistent(place: Place) -> Bool {
  thread.are_distinct(place.shown, place.skipped)
    and (place.entry == 0 or place.entry < place.shown.size)
}

spec fn keeps_place(before: Reader, after: Reader) -> Bool {
  every place: Place {
    if before.is_at(place) { after.is_at(place) }
  }
}

// This goes by ids, since a post's index may differ from one day to the next.
spec fn is_same_reading(one: Reader, other: Reader) -> Bool {
  one.position?.entry == other.position?.entry
    and one.thread.history.size == other.thread.history.size
    and (every entry, at in one.thread.history {
      one.thread.posts[at].id == other.thread.posts[other.thread.history[entry]].id
    })
    and one.speed == other.speed
    and one.is_paused == other.is_paused
    and (any place: Place { one.has_choices(place) and other.has_choices(place) })
    and every id: Text { has_skipped(one.thread, id) == has_skipped(other.thread, id) }
}

// Whether the place names this reader's favorite and last skip.
spec fn Reader.has_choices(self, place: Place) -> Bool {
  is_saved_branch(@thread.posts, @favorite, place.favorite)
    and is_saved_skip(@thread.posts, @last_skip, place.last_skip)
}

spec fn is_saved_branch(posts: [Post], branch: Branch?, saved: SavedBranch?) -> Bool {
  match (branch, saved) {
    (none, none) | (some(:lone_replies), some(:lone_replies)) => true
    (some(:headed_by(head)), some(:headed_by(id))) => posts.get(head)?.id == id
    else => false
  }
}

spec fn is_saved_skip(posts: [Post], skip: Skip?, saved: SavedSkip?) -> Bool {
  match (skip, saved) {
    (none, none) => true
    (some(:branch(branch)), some(:branch(named))) => is_saved_branch(posts, branch, named)
    (some(:catch_up(skipped)), some(:catch_up(ids))) => skipped.size == ids.size
      and every entry, at in skipped { posts.get(at)?.id == ids[entry] }
    else => false
  }
}

// The posts that were there are as they were, and any new ones are unread.
spec fn only_mentions(before: Thread, after: Thread) -> Bool {
  after.history == before.history
    and after.posts.size >= before.posts.size
    and every at, post in after.posts {
      if at < before.posts.size { post == before.posts[at] } else { post.mark is :unread }
    }
}

spec fn has_skipped(thread: Thread, id: Str) -> Bool {
  any post in thread.posts { post.id == id and post.mark is :skipped }
}

proof fn has_its_places_skips(reader: Reader, place: Place, id: Str) {
  about reader.is_at(place), has_skipped(reader.thread, id)

  require reader.is_at(place)

  claim has_skipped(reader.thread, id) == place.skipped.has(id)
}

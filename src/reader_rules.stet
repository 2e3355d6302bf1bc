// The terms that the reader's claims are written in. None of this runs.
part of reader

// One post at most is released, and that's a fair turn among the branches as they stand.
spec fn takes_turns(before: Reader, after: Reader) -> Bool {
  if after.thread.history == before.thread.history { return true }
  chosen = after.thread.history.last() else return false
  heads = before.branches.heads
  favorite = if before.favorite is some(post) { heads.get(post) } else { none }
  after.thread.history == before.thread.history + [chosen]
    and turns.is_fair_turn(before.thread, heads, favorite, after.now, chosen)
}

// The reader is on the same row of the same post, and its clock hasn't been touched.
spec fn stays_put(before: Reader, after: Reader) -> Bool {
  after.position == before.position
    and after.thread.history == before.thread.history
    and after.page == before.page
    and after.page_length == before.page_length
    and after.time_on_page == before.time_on_page
    and every at, post in before.thread.posts { after.thread.posts.get(at)?.id == post.id }
}

spec fn keeps_skips(before: [Post], after: [Post]) -> Bool {
  after.size >= before.size and every at, post in after {
    (post.mark is :skipped) == (at < before.size and before[at].mark is :skipped)
  }
}

// This branch's posts that had the status `from` now have the mark `to`. No other post has changed.
spec fn marks_branch(before: Reader, after: [Post], head: Size?, from: Status, to: Mark) -> Bool {
  after.size == before.thread.posts.size and every at, post in before.thread.posts {
    is_marked = head == before.branches.heads[at] and post.status() == from
    after[at] == if is_marked { Post { ..post, mark: to } } else { post }
  }
}

// For as long as the reader is past a post's first page, only a deletion changes that post.
spec fn keeps_text(before: Reader, after: Reader) -> Bool {
  (some(was), some(now)) = (before.position, after.position) else return true
  at = before.thread.history.get(was.entry) else return true
  if was.row == 0 or now.row == 0 { return true }
  after.thread.history.get(now.entry) == at and keeps_post(before.thread, after.thread, at)
}

spec fn keeps_post(before: Thread, after: Thread, at: Size) -> Bool {
  before.posts.get(at) is some(was)
    and after.posts.get(at) is some(post)
    and (was.status() is :absent or post.is_deleted or post == was)
}

// A post as the feed now has it, which is with its waiting edit if it's the one that's `held`.
spec fn latest(post: Post, at: Int, held: Size?, waiting_edit: Text?) -> Post {
  if held == at and waiting_edit is some(text) {
    Post { ..post, text, is_edited: true }
  } else {
    post
  }
}

spec fn Reader.latest_post(self, at: Int) -> Post? {
  latest(try @thread.posts.get(at), at, @held_post(), @waiting_edit)
}

spec fn keeps_edits(before: Reader, after: Reader) -> Bool {
  every at in 0..before.thread.posts.size {
    (before.latest_post(at), after.latest_post(at)) is (some(was), some(post))
      and post == Post { ..was, mark: post.mark }
  }
}

spec fn after_all(post: Post, events: [Event]) -> Post {
  last = events.last() else return post
  after_all(post, events[..events.size - 1]).after(last)
}

spec fn may_wait(text: Text?, held: Size?, thread: Thread) -> Bool {
  text is none or (held is some(at) and thread.posts.get(at) is some(post) and not post.is_deleted)
}

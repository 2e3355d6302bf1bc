// Takes in the feed's events, and holds back an edit that would move the words being read.
part of reader

pub fn Reader.receive(edit self, events: [Event]) {
  // Nothing that arrives moves the reader, changes which post is there or hurries them on.
  claim @position == old @position and @thread.history == old @thread.history
  claim every at, post in old @thread.posts { @thread.posts[at].id == post.id }
  claim keeps_time(old self, self) or has_returned(old self, self)
  claim @speed == old @speed and @is_paused == old @is_paused
  claim keeps_place(old self, self)

  // An unfinished page has the time of its longest text, and no more.
  claim has_time_for_new_words(old self, self)
  claim adds_time_only_for_edits(old self, self, events) or has_returned(old self, self)

  // Every edit is applied or is waiting, and the last one wins.
  claim every at in 0..old @thread.posts.size {
    if (old self).latest_post(at) is some(post) and post.arrival is not none {
      @latest_post(at) == after_all(post, events)
    }
  }

  // No post is dropped.
  claim every event in events {
    if event is :post(new) { @thread.has_received(new.id) }
  }

  // A deletion never waits.
  claim every event in events {
    if event is :deleted(id) { @thread.has_deleted(id) }
  }

  if events.is_empty() { return }
  held = @held_post()
  was_absent = @status_of_post() == :absent
  length_before = @length_if_edited(events)
  for index, event in events {
    invariant keeps_skips(old @thread.posts, @thread.posts)
    invariant may_wait(@waiting_edit, held, @thread)
    invariant if held is some(at) { keeps_post(old @thread, @thread, at) }
    invariant every at, post in old @thread.posts {
      if post.arrival is not none {
        @thread.posts[at].arrival is not none
          and latest(@thread.posts[at], at, held, @waiting_edit)
            == after_all(latest(post, at, held, old @waiting_edit), events[..index])
      }
    }

    invariant every done in events[..index] {
      if done is :post(new) { @thread.has_received(new.id) }
    }

    invariant every done in events[..index] {
      if done is :deleted(id) { @thread.has_deleted(id) }
    }

    receive_one(edit @thread, edit @waiting_edit, held, event, @now)
  }

  @branches = Branches.of(@thread)
  prove keeps_place(old self, self)

  // Only its notice has been timed so far.
  if was_absent and @status_of_post() == :shown { return @start_clock() }
  if (length_before, @length_if_edited(events)) is (some(before), some(after)) and after > before {
    @page_length = max(@page_length, after)
  }
}

// Returns the post whose edits have to wait, since the reader is past its first page.
fn Reader.held_post(self) -> Size? {
  position = try @position
  if position.row > 0 { @thread.history[position.entry] } else { none }
}

// This can't be a method, since the branches are out of date until a whole batch has been received.
fn receive_one(
  edit thread: Thread,
  edit waiting_edit: Text?,
  held: Size?,
  event: Event,
  now: Duration,
) {
  proved require may_wait(waiting_edit, held, thread)
  claim may_wait(waiting_edit, held, thread)
  claim if held is some(at) { keeps_post(old thread, thread, at) }
  claim if event is :post(new) { thread.has_received(new.id) }
  claim if event is :deleted(id) { thread.has_deleted(id) }
  claim every at, post in old thread.posts {
    if post.arrival is not none {
      latest(thread.posts[at], at, held, waiting_edit)
        == latest(post, at, held, old waiting_edit).after(event)
    }
  }

  claim every id: Text {
    if (old thread).has_received(id) { thread.has_received(id) }
  }

  claim every id: Text {
    if (old thread).has_deleted(id) { thread.has_deleted(id) }
  }

  if held is some(at) {
    post = thread.posts[at]
    match event {
      :edited(id, text) if id == post.id and not post.is_deleted => {
        // A file that's rewritten repeats its old edits, and those are no news.
        waiting_edit = if post.is_edited and post.text == text { none } else { text }
        return
      }
      :deleted(id) if id == post.id => waiting_edit = none
      else => {}
    }
  }

  thread.receive(event, now)
}

fn Reader.apply_waiting_edit(edit self) {
  (some(position), some(text)) = (@position, @waiting_edit.take()) else return
  @thread.receive(:edited(@post_at(position).id, text), @now)
}

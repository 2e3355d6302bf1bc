// Takes in the feed's events, and holds back an edit that would move the words being read.
part of reader

// The claims on Reader say that nothing that arrives moves the reader or hurries them on.
pub fn Reader.receive(edit self, events: [Event]) {
  claim applies_every_edit(old self, self, events)
  claim has_posts_and_deletions(@thread, events)
  claim keeps_place(old self, self) by { fits_the_same_places(old @thread, @thread) }

  // An unfinished page has the time of its longest text, and no more.
  claim has_time_for_new_words(old self, self)
  claim adds_time_only_for_edits(old self, self, events) or has_returned(old self, self)

  if events.is_empty() { return }
  page_before = @page_before(events)
  receive_all(edit @thread, edit @waiting_edit, @held_post(), events, @now)
  @branches = Branches.of(@thread)
  match @retiming(page_before, events) {
    :keep => {}
    :restart => @start_clock()
    :lengthen(length) => @page_length = length
  }
}

// Returns the post whose edits have to wait, since the reader is past its first page.
fn Reader.held_post(self) -> Size? {
  position = try @position
  if position.row > 0 { @thread.history[position.entry] } else { none }
}

// This can't be a method, since the branches are out of date until a whole batch has been received.
fn receive_all(
  edit thread: Thread,
  edit waiting_edit: Text?,
  held: Size?,
  events: [Event],
  now: Duration,
) {
  proved require may_wait(waiting_edit, held, thread)
  proved require if held is some(at) { at < thread.posts.size }
  claim has_taken_in(old thread, old waiting_edit, thread, waiting_edit, held, events)

  for done, event in events {
    invariant has_taken_in(old thread, old waiting_edit, thread, waiting_edit, held, events[..done])

    receive_one(edit thread, edit waiting_edit, held, event, now)
  }
}

fn receive_one(
  edit thread: Thread,
  edit waiting_edit: Text?,
  held: Size?,
  event: Event,
  now: Duration,
) {
  proved require may_wait(waiting_edit, held, thread)
  claim may_wait(waiting_edit, held, thread)
  claim if held is some(at) { keeps_post(old thread, thread, at) }
  claim if event is :post(new) { thread.has_received(new.id) }
  claim if event is :deleted(id) { thread.has_deleted(id) }
  claim every at, post in old thread.posts {
    if post.arrival is not none {
      latest(thread.posts[at], at, held, waiting_edit)
        == latest(post, at, held, old waiting_edit).after(event)
    }
  }

  claim every id: Text {
    if (old thread).has_received(id) { thread.has_received(id) }
  }

  claim every id: Text {
    if (old thread).has_deleted(id) { thread.has_deleted(id) }
  }

  if held is some(at) {
    post = thread.posts[at]
    match event {
      :edited(id, text) if id == post.id and not post.is_deleted => {
        // A file that's rewritten repeats its old edits, and those are no news.
        waiting_edit = if post.is_edited and post.text == text { none } else { text }
        return
      }
      :deleted(id) if id == post.id => waiting_edit = none
      else => {}
    }
  }

  thread.receive(event, now)
}

fn Reader.apply_waiting_edit(edit self) {
  (some(position), some(text)) = (@position, @waiting_edit.take()) else return
  @thread.receive(:edited(@post_at(position).id, text), @now)
}

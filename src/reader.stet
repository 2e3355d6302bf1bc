// One person's reading of a thread: where they are, and when they move on. The time and the size of
// the page are passed in, so this module knows nothing about the terminal or the file.
import ./branches { Branch, Branches }
import ./card { Card }
import ./catch_up
import ./context { Context }
import ./event { Event }
import ./pace { Speed }
import ./place { Place, SavedBranch, SavedSkip }
import ./preview { Preview }
import ./thread { Mark, Post, Status, Thread }
import ./turns

part reader_choices, reader_place, reader_rules, reader_skips

// A place in the thread's history, and the row of that post's body that's at the top of the page.
pub data Position { entry: Size, row: Size = 0 }

// The room for the post that's being read. A longer post is read a page at a time.
pub data Page { columns: Size, rows: Size } where columns > 0 and rows > 0

pub type Reader {
  pub readonly thread: Thread,
  pub readonly branches: Branches,
  // This is none until a post has been shown.
  pub readonly position: Position? = none,
  // The latest text of the post that's being read, if an edit came after its first page. It's kept
  // out of the thread, so that the post's pages, their times and any quote of it all agree.
  pub readonly waiting_edit: Text? = none,
  pub readonly is_paused: Bool = false,
  pub readonly speed: Speed = pace.usual_speed,
  // These three have branches as they were when they were chosen. `follow` gives what they are now.
  favorite: Branch? = none,
  picked: Branch? = none,
  last_skip: Skip? = none,
  // This is none while there's no room to read, and then nothing is released.
  page: Page? = none,
  // How much there was to read when the page appeared, or after the edit that made it longest. It
  // never falls, or a shorter text would turn the page early.
  page_length: Size = 0,
  time_on_page: Duration = 0s,
  // Whether the page's time ran out with nothing to go on to, so that the reader is just waiting.
  has_finished_post: Bool = false,
  now: Duration = 0s,
}
  // The reader is on one of the posts that have been shown, as soon as there is one.
  claim if @position is some(position) {
    position.entry < @thread.history.size
  } else {
    @thread.history.is_empty()
  }
  // A post that's missing from the file has no page but its first, so it returns at its top.
  claim if @position is some(position) and position.row > 0 {
    @thread.history.get(position.entry) is some(at) and @thread.posts[at].arrival is not none
  }
  claim if @favorite is some(branch) { branch.is_within(@thread.posts.size) }
  claim if @last_skip is some(skip) { skip.is_within(@thread.posts.size) }
  // The branches and their backlogs are never out of date.
  claim @branches.describe(@thread.posts)
  claim every method { takes_turns(old self, self) }
  // Only the clock, a resize and the keys that scroll can move the reader, or hurry them on.
  claim every pub method except [tick, resize, forward, next_post, back, go_to_newest] {
    keeps_position(old self, self) and (keeps_time(old self, self) or has_returned(old self, self))
  }
  // Besides those, only what arrives can hold the reader for longer.
  claim every pub method except [tick, resize, forward, next_post, back, go_to_newest, receive] {
    stays_put(old self, self)
  }
  claim every pub method { times_new_page(old self, self) }
  claim every pub method except [toggle_pause, back] { @is_paused == old @is_paused }
  claim every pub method except [change_speed] { @speed == old @speed }
  claim every pub method except [toggle_favorite] { @favorite == old @favorite }
  claim every pub method except [skip_backlog, catch_up, undo_skip] { @last_skip == old @last_skip }
  // Nothing else skips a post, or brings one back.
  claim every method except [skip_backlog, catch_up, undo_skip] {
    keeps_skips(old @thread.posts, @thread.posts)
  }
  claim every pub method { keeps_text(old self, self) }
  // No edit is lost: one that stops waiting has been applied to its own post.
  claim every method except [receive] { keeps_edits(old self, self) }
  // An edit waits only past a post's first page, and doesn't outlast a deletion.
  claim if @waiting_edit is not none {
    @position is some(position)
      and position.row > 0
      and @thread.history.get(position.entry) is some(at)
      and not @thread.posts[at].is_deleted
  }

pub fn Reader.new() -> Reader {
  thread = Thread.new()
  Reader { branches: Branches.of(thread), thread }
}

pub fn Reader.receive(edit self, events: [Event]) {
  // Nothing that arrives moves the reader, changes which post is there or hurries them on.
  claim @position == old @position and @thread.history == old @thread.history
  claim every at, post in old @thread.posts { @thread.posts[at].id == post.id }
  claim keeps_time(old self, self) or has_returned(old self, self)
  claim @speed == old @speed and @is_paused == old @is_paused
  claim keeps_place(old self, self)

  // An unfinished page has the time of its longest text, and no more.
  claim has_time_for_new_words(old self, self)
  claim adds_time_only_for_edits(old self, self, events) or has_returned(old self, self)

  // Every edit is applied or is waiting, and the last one wins.
  claim every at in 0..old @thread.posts.size {
    if (old self).latest_post(at) is some(post) and post.arrival is not none {
      @latest_post(at) == after_all(post, events)
    }
  }

  // No post is dropped.
  claim every event in events {
    if event is :post(new) { @thread.has_received(new.id) }
  }

  // A deletion never waits.
  claim every event in events {
    if event is :deleted(id) { @thread.has_deleted(id) }
  }

  if events.is_empty() { return }
  held = @held_post()
  was_absent = @status_of_post() == :absent
  length_before = @length_if_edited(events)
  for index, event in events {
    invariant keeps_skips(old @thread.posts, @thread.posts)
    invariant may_wait(@waiting_edit, held, @thread)
    invariant if held is some(at) { keeps_post(old @thread, @thread, at) }
    invariant every at, post in old @thread.posts {
      if post.arrival is not none {
        @thread.posts[at].arrival is not none
          and latest(@thread.posts[at], at, held, @waiting_edit)
            == after_all(latest(post, at, held, old @waiting_edit), events[..index])
      }
    }

    invariant every done in events[..index] {
      if done is :post(new) { @thread.has_received(new.id) }
    }

    invariant every done in events[..index] {
      if done is :deleted(id) { @thread.has_deleted(id) }
    }

    receive_one(edit @thread, edit @waiting_edit, held, event, @now)
  }

  @branches = Branches.of(@thread)
  prove keeps_place(old self, self)

  // Only its notice has been timed so far.
  if was_absent and @status_of_post() == :shown { return @start_clock() }
  if (length_before, @length_if_edited(events)) is (some(before), some(after)) and after > before {
    @page_length = max(@page_length, after)
  }
}

// Measures the page as it stands, if it's an unfinished first page that these events edit.
fn Reader.length_if_edited(self, events: [Event]) -> Size? {
  (some(page), some(position)) = (@page, @position) else return none
  if position.row > 0 or @has_finished_post or @time_on_page >= @page_time() { return none }

  post = @post_at(position)
  is_quote_edited = Context.of(@thread, post).unread_parent() is some(parent)
    and is_edited_by(@thread.posts[parent], events)
  if not is_quote_edited and not is_edited_by(post, events) { return none }
  @card(position.entry, page.columns).length(position.row, page.rows)
}

fn is_edited_by(post: Post, events: [Event]) -> Bool {
  not post.is_deleted and events.any(event => event is :edited(id, _) and id == post.id)
}

// Returns the post whose edits have to wait, since the reader is past its first page.
fn Reader.held_post(self) -> Size? {
  position = try @position
  if position.row > 0 { @thread.history[position.entry] } else { none }
}

// This can't be a method, since the branches are out of date until a whole batch has been received.
fn receive_one(
  edit thread: Thread,
  edit waiting_edit: Text?,
  held: Size?,
  event: Event,
  now: Duration,
) {
  proved require may_wait(waiting_edit, held, thread)
  claim may_wait(waiting_edit, held, thread)
  claim if held is some(at) { keeps_post(old thread, thread, at) }
  claim if event is :post(new) { thread.has_received(new.id) }
  claim if event is :deleted(id) { thread.has_deleted(id) }
  claim every at, post in old thread.posts {
    if post.arrival is not none {
      latest(thread.posts[at], at, held, waiting_edit)
        == latest(post, at, held, old waiting_edit).after(event)
    }
  }

  claim every id: Text {
    if (old thread).has_received(id) { thread.has_received(id) }
  }

  claim every id: Text {
    if (old thread).has_deleted(id) { thread.has_deleted(id) }
  }

  if held is some(at) {
    post = thread.posts[at]
    match event {
      :edited(id, text) if id == post.id and not post.is_deleted => {
        // A file that's rewritten repeats its old edits, and those are no news.
        waiting_edit = if post.is_edited and post.text == text { none } else { text }
        return
      }
      :deleted(id) if id == post.id => waiting_edit = none
      else => {}
    }
  }

  thread.receive(event, now)
}

fn Reader.post_at(self, position: Position) -> read Post {
  @thread.posts[@thread.history[position.entry]]
}

fn Reader.status_of_post(self) -> Status? { @post_at(try @position).status() }

// Rows differ at another size, so the post is started again, and none of it is passed over.
pub fn Reader.resize(edit self, page: Page?) {
  claim keeps_place(old self, self) and @page == page
  claim if page == old @page { stays_put(old self, self) } else { (@position?.row else 0) == 0 }

  if page == @page { return }
  @page = page
  if @position is some(position) { @go_to(Position { entry: position.entry }) }
}

// Lets time pass. However much that is, it moves on by one page at most.
pub fn Reader.tick(edit self, elapsed: Duration) {
  claim if old @is_paused
      or (old @position is not none and old @time_on_page + elapsed < (old self).page_time()) {
    @position == old @position and @thread.history == old @thread.history
  }

  // Otherwise it goes on, but not to pages that an edit has added to a post that was finished.
  claim if not @is_paused
      and (old @position is none or old @time_on_page + elapsed >= (old self).page_time()) {
    if old @has_finished_post {
      goes_on_a_post(old self, self)
    } else {
      goes_on_a_page(old self, self)
    }
  }

  // A page is charged just the time that has passed, and none of a pause.
  claim if @position == old @position {
    @time_on_page == if @is_paused { old @time_on_page } else { old @time_on_page + elapsed }
  }

  // The wait for a missing parent runs on, even in a pause.
  claim @now == old @now + elapsed

  @now += elapsed
  if @is_paused { return }
  @time_on_page += elapsed
  if @position is not none and @time_on_page < @page_time() { return }
  if @has_finished_post { return @next_post() }
  before = @position
  @forward()
  @has_finished_post = @position == before
}

fn Reader.page_time(self) -> Duration { pace.reading_time(@page_length, @speed) }

pub fn Reader.card(self, entry: Size, columns: Size) -> Card {
  Card.of(@thread, @branches.firsts, entry, columns)
}

fn Reader.go_to(edit self, position: Position) {
  proved require position.entry < @thread.history.size
  proved require position.row == 0 or @post_at(position).arrival is not none

  if position.row == 0 or @position?.entry != position.entry { @apply_waiting_edit() }
  @position = position
  @start_clock()
}

fn Reader.start_clock(edit self) {
  @time_on_page = 0s
  @has_finished_post = false
  if (@page, @position) is (some(page), some(position)) {
    @page_length = @card(position.entry, page.columns).length(position.row, page.rows)
  }
}

fn Reader.apply_waiting_edit(edit self) {
  (some(position), some(text)) = (@position, @waiting_edit.take()) else return
  @thread.receive(:edited(@post_at(position).id, text), @now)
}

// Moves to the rest of this post, or to the next post if there's no more.
pub fn Reader.forward(edit self) {
  claim goes_on_a_page(old self, self)

  if (@page, @position) is (some(page), some(position)) {
    next_row = position.row + page.rows
    if next_row < @card(position.entry, page.columns).body.size {
      return @go_to(Position { ..position, row: next_row })
    }
  }

  @next_post()
}

// Moves to the next post that's been shown, or else releases a new one.
pub fn Reader.next_post(edit self) {
  claim goes_on_a_post(old self, self)

  if @page is none { return }
  if @position is some(position) and @posts_ahead() > 0 {
    @go_to(Position { entry: position.entry + 1 })
  } else {
    @release()
  }
}

fn Reader.release(edit self) {
  if @thread.counts.waiting == 0 { return }
  at = turns.next_post(@thread, @branches.by_post, @favorite_branch(), @now) else return
  @apply_waiting_edit()
  @thread.show(at, @now)
  @branches = Branches.of(@thread)
  @position = Position { entry: @thread.history.size - 1 }
  @start_clock()
}

// Looking back pauses, so that the page isn't taken away again.
pub fn Reader.back(edit self) {
  claim goes_back_a_page(old self, self)

  (some(page), some(position)) = (@page, @position) else return
  @is_paused = true
  above = if position.row > 0 and not @post_at(position).is_deleted {
    Position { ..position, row: max(position.row - page.rows, 0) }
  } else {
    Position { entry: max(position.entry - 1, 0) }
  }

  if above != position { @go_to(above) }
}

pub fn Reader.go_to_newest(edit self) {
  claim @thread.history == old @thread.history
  claim if @position is some(now) {
    now.entry == @thread.history.size - 1
      and if (old @position)?.entry == now.entry { stays_put(old self, self) } else { now.row == 0 }
  }

  if @posts_ahead() > 0 { @go_to(Position { entry: @thread.history.size - 1 }) }
}

// Returns how many posts have been shown after the one that's being read.
pub fn Reader.posts_ahead(self) -> Int {
  if @position is some(position) { @thread.history.size - 1 - position.entry } else { 0 }
}

pub fn Reader.toggle_pause(edit self) { @is_paused = not @is_paused }

// Does nothing at either end of the range of speeds.
pub fn Reader.change_speed(edit self, steps: i8) {
  if Speed.of(@speed + Int(steps) * pace.speed_step) is some(speed) { @speed = speed }
}

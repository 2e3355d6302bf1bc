// One person's reading of a thread: where they are, and when they move on. The time and the size of
// the page are passed in, so this module knows nothing about the terminal or the file.
//
// This file has the state, the rules that every method keeps, and moving from page to page. Each of
// the other jobs is in one of the parts below.
import ./branches { Branch, Branches }
import ./card { Card }
import ./catch_up
import ./context { Context }
import ./event { Event }
import ./pace { Speed }
import ./place { Place, SavedBranch, SavedSkip }
import ./preview { Preview }
import ./thread { Mark, Post, Status, Thread }
import ./turns

part reader_arrivals, reader_choices, reader_clock, reader_place, reader_rules, reader_skips

// A place in the thread's history, and the row of that post's body that's at the top of the page.
pub data Position { entry: Size, row: Size = 0 }

// The room for the post that's being read. A longer post is read a page at a time.
pub data Page { columns: Size, rows: Size } where columns > 0 and rows > 0

pub type Reader {
  pub readonly thread: Thread,
  pub readonly branches: Branches,
  // This is none until a post has been shown.
  pub readonly position: Position? = none,
  // The latest text of the post that's being read, if an edit came after its first page. It's kept
  // out of the thread, so that the post's pages, their times and any quote of it all agree.
  pub readonly waiting_edit: Text? = none,
  pub readonly is_paused: Bool = false,
  pub readonly speed: Speed = pace.usual_speed,
  // These three have branches as they were when they were chosen. `follow` gives what they are now.
  favorite: Branch? = none,
  picked: Branch? = none,
  last_skip: Skip? = none,
  // This is none while there's no room to read, and then nothing is released.
  page: Page? = none,
  // How much there was to read when the page appeared, or after the edit that made it longest. It
  // never falls, or a shorter text would turn the page early.
  page_length: Size = 0,
  time_on_page: Duration = 0s,
  // Whether the page's time ran out with nothing to go on to, so that the reader is just waiting.
  has_finished_post: Bool = false,
  now: Duration = 0s,
}
  // The reader is on one of the posts that have been shown, as soon as there is one.
  claim if @position is some(position) {
    position.entry < @thread.history.size
  } else {
    @thread.history.is_empty()
  }
  // A post that's missing from the file has no page but its first, so it returns at its top.
  claim if @position is some(position) and position.row > 0 {
    @thread.history.get(position.entry) is some(at) and @thread.posts[at].arrival is not none
  }
  claim if @favorite is some(branch) { branch.is_within(@thread.posts.size) }
  claim if @last_skip is some(skip) { skip.is_within(@thread.posts.size) }
  // The branches and their backlogs are never out of date.
  claim @branches.describe(@thread.posts)
  claim every method { takes_turns(old self, self) }
  // Only the clock, a resize and the keys that scroll can move the reader, or hurry them on.
  claim every pub method except [tick, resize, forward, next_post, back, go_to_newest] {
    keeps_position(old self, self) and (keeps_time(old self, self) or has_returned(old self, self))
  }
  // Besides those, only what arrives can hold the reader for longer.
  claim every pub method except [tick, resize, forward, next_post, back, go_to_newest, receive] {
    stays_put(old self, self)
  }
  claim every pub method { times_new_page(old self, self) }
  claim every pub method except [toggle_pause, back] { @is_paused == old @is_paused }
  claim every pub method except [change_speed] { @speed == old @speed }
  claim every pub method except [toggle_favorite] { @favorite == old @favorite }
  claim every pub method except [skip_backlog, catch_up, undo_skip] { @last_skip == old @last_skip }
  // Nothing else skips a post, or brings one back.
  claim every method except [skip_backlog, catch_up, undo_skip] {
    keeps_skips(old @thread.posts, @thread.posts)
  }
  claim every pub method { keeps_text(old self, self) }
  // No edit is lost: one that stops waiting has been applied to its own post.
  claim every method except [receive] { keeps_edits(old self, self) }
  // An edit waits only past a post's first page, and doesn't outlast a deletion.
  claim if @waiting_edit is not none {
    @position is some(position)
      and position.row > 0
      and @thread.history.get(position.entry) is some(at)
      and not @thread.posts[at].is_deleted
  }

pub fn Reader.new() -> Reader {
  thread = Thread.new()
  Reader { branches: Branches.of(thread), thread }
}

fn Reader.post_at(self, position: Position) -> read Post {
  @thread.posts[@thread.history[position.entry]]
}

// Rows differ at another size, so the post is started again, and none of it is passed over.
pub fn Reader.resize(edit self, page: Page?) {
  claim keeps_place(old self, self) and @page == page
  claim if page == old @page { stays_put(old self, self) } else { (@position?.row else 0) == 0 }

  if page == @page { return }
  @page = page
  if @position is some(position) { @go_to(Position { entry: position.entry }) }
}

pub fn Reader.card(self, entry: Size, columns: Size) -> Card {
  Card.of(@thread, @branches.firsts, entry, columns)
}

fn Reader.go_to(edit self, position: Position) {
  proved require position.entry < @thread.history.size
  proved require position.row == 0 or @post_at(position).arrival is not none

  if position.row == 0 or @position?.entry != position.entry { @apply_waiting_edit() }
  @position = position
  @start_clock()
}

// Moves to the rest of this post, or to the next post if there's no more.
pub fn Reader.forward(edit self) {
  claim goes_on_a_page(old self, self)

  if (@page, @position) is (some(page), some(position)) {
    next_row = position.row + page.rows
    if next_row < @card(position.entry, page.columns).body.size {
      return @go_to(Position { ..position, row: next_row })
    }
  }

  @next_post()
}

// Moves to the next post that's been shown, or else releases a new one.
pub fn Reader.next_post(edit self) {
  claim goes_on_a_post(old self, self)

  if @page is none { return }
  if @position is some(position) and @posts_ahead() > 0 {
    @go_to(Position { entry: position.entry + 1 })
  } else {
    @release()
  }
}

fn Reader.release(edit self) {
  if @thread.counts.waiting == 0 { return }
  at = turns.next_post(@thread, @branches.by_post, @favorite_branch(), @now) else return
  @apply_waiting_edit()
  @thread.show(at, @now)
  @branches = Branches.of(@thread)
  @position = Position { entry: @thread.history.size - 1 }
  @start_clock()
}

// Looking back pauses, so that the page isn't taken away again.
pub fn Reader.back(edit self) {
  claim goes_back_a_page(old self, self)

  (some(page), some(position)) = (@page, @position) else return
  @is_paused = true
  above = if position.row > 0 and not @post_at(position).is_deleted {
    Position { ..position, row: max(position.row - page.rows, 0) }
  } else {
    Position { entry: max(position.entry - 1, 0) }
  }

  if above != position { @go_to(above) }
}

pub fn Reader.go_to_newest(edit self) {
  claim @thread.history == old @thread.history
  claim if @position is some(now) {
    now.entry == @thread.history.size - 1
      and if (old @position)?.entry == now.entry { stays_put(old self, self) } else { now.row == 0 }
  }

  if @posts_ahead() > 0 { @go_to(Position { entry: @thread.history.size - 1 }) }
}

// Returns how many posts have been shown after the one that's being read.
pub fn Reader.posts_ahead(self) -> Int {
  if @position is some(position) { @thread.history.size - 1 - position.entry } else { 0 }
}

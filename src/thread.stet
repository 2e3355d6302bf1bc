// The conversation, rebuilt from a feed's events, and what the reader has seen of it.
import ./ancestry { Ancestry }
import ./event { Event, NewPost }

// How long a reply waits for a parent that hasn't arrived, before it may be shown without it.
pub const patience = 5s

// A post is `absent` if it's been mentioned, as a parent for example, but not received.
pub type Status = absent | waiting | shown | skipped | deleted

pub type Parent =
  // The post opens the conversation, or hasn't been received.
  | nothing
  | post(Size)
  // The parent that it named is the post itself, or one of the replies below it.
  | circular

// `number` is how many posts were received before this one, and `turn` is how many had been shown.
pub data Arrival { number: Size, turn: Size, time: Duration }

// What the reader has done with a post.
pub type Mark = unread | shown | skipped

pub data Post {
  id: Text,
  arrival: Arrival? = none,
  parent: Parent = :nothing,
  author: Text = "",
  text: Text = "",
  is_edited: Bool = false,
  is_deleted: Bool = false,
  mark: Mark = :unread,
}

pub fn Post.status(self) -> Status {
  if @arrival is none { return :absent }
  if @is_deleted { return :deleted }
  match @mark {
    :unread => :waiting
    :shown => :shown
    :skipped => :skipped
  }
}

// A post that was mentioned before it arrived has an earlier index than its arrival would give it.
pub fn Post.arrival_number(self) -> Size { (@arrival else panic("the post hasn't arrived")).number }

// What a post that has been received should be after an event. Sending it again changes nothing.
pub spec fn Post.after(self, event: Event) -> Post {
  match event {
    :edited(id, text) if id == @id and not @is_deleted => Post { ..self, text, is_edited: true }
    :deleted(id) if id == @id => Post {
      ..self,
      author: "",
      text: "",
      is_edited: false,
      is_deleted: true,
    }
    else => self
  }
}

pub data Counts { shown: Int = 0, waiting: Int = 0, skipped: Int = 0, deleted: Int = 0 }

fn Counts.add(edit self, status: Status, change: Int) {
  match status {
    :absent => {}
    :waiting => @waiting += change
    :shown => @shown += change
    :skipped => @skipped += change
    :deleted => @deleted += change
  }
}

fn Counts.transfer(edit self, from: Status, to: Status) {
  @add(from, -1)
  @add(to, 1)
}

// A post is known by its index in `posts`, which never changes.
pub type Thread {
  pub readonly posts: List<Post> = [],
  // The posts that have been shown, in order. One that's deleted later keeps its place here.
  pub readonly history: List<Size> = [],
  pub readonly received: Size = 0,
  pub readonly counts: Counts = Counts {},
  indexes: Map<Text, Size> = Map(),
  ancestry: Ancestry = Ancestry.new(),
}
  // Every post that was received is counted once.
  claim @counts.shown + @counts.waiting + @counts.skipped + @counts.deleted == @received
  claim @received == @posts.count(post => post.arrival is not none)
  claim @counts.shown == @posts.count(post => post.status() is :shown)
  claim @counts.waiting == @posts.count(post => post.status() is :waiting)
  claim @counts.skipped == @posts.count(post => post.status() is :skipped)
  claim @counts.deleted == @posts.count(post => post.status() is :deleted)
  // No two posts have the same id.
  claim every at, post in @posts { @indexes.get(post.id) == at }
  claim every id, at in @indexes { at < @posts.size and @posts[at].id == id }
  claim every post in @posts {
    if post.parent is :post(parent) { parent < @posts.size }
  }
  // A reply is deeper than its parent, so no replies form a loop.
  claim every at, post in @posts {
    if post.parent is :post(parent) {
      post.arrival is not none
        and @ancestry.depth(at) > @ancestry.depth(parent)
        and @ancestry.top(at) == @ancestry.top(parent)
    }
  }
  claim every at: Size {
    if at >= @posts.size or @posts[at].parent is not :post(_) { @ancestry.top(at) == at }
  }
  // Nothing is kept of what a deleted post said.
  claim every post in @posts {
    if post.is_deleted { post.author.is_empty() and post.text.is_empty() }
  }
  // The history has just the posts that have been shown, and has none twice.
  claim every at in @history { at < @posts.size and @posts[at].mark is :shown }
  claim every at, post in @posts {
    if post.mark is :shown { @history.has(at) }
  }
  claim every later in 0..@history.size {
    every earlier in 0..later { @history[earlier] != @history[later] }
  }

pub spec fn Thread.depth(self, at: Int) -> Int { @ancestry.depth(at) }

pub fn Thread.new() -> Thread { Thread {} }

// Whether these are the ids of the posts that have been shown, in order, and of those skipped.
pub spec fn Thread.has_marks(self, shown: [Text], skipped: [Text]) -> Bool {
  @history.size == shown.size
    and (every entry, at in @history { @posts[at].id == shown[entry] })
    and (every post in @posts { (post.mark is :skipped) == skipped.has(post.id) })
    and (every id in skipped { @indexes.has(id) })
}

pub spec fn are_distinct(shown: [Text], skipped: [Text]) -> Bool {
  has_no_repeats(shown) and has_no_repeats(skipped) and every id in skipped { not shown.has(id) }
}

spec fn has_no_repeats(ids: [Text]) -> Bool {
  every later in 0..ids.size {
    every earlier in 0..later { ids[earlier] != ids[later] }
  }
}

// Returns the ids of the posts that have been shown, in order, and of those that are skipped.
pub fn Thread.marked_ids(self) -> (List<Text>, List<Text>) {
  claim @has_marks(result.0, result.1) and are_distinct(result.0, result.1)

  shown = @history.map(at => @posts[at].id)
  (shown, @posts.filter_map(post => if post.mark is :skipped { post.id } else { none }))
}

// Starts a thread with what the reader did on an earlier day. Those posts are absent until the feed
// is read, and then they arrive as shown or skipped. Returns none if an id is listed twice.
pub fn Thread.resumed(shown: [Text], skipped: [Text]) -> Thread? {
  claim if result is some(thread) { thread.has_marks(shown, skipped) }
  claim if are_distinct(shown, skipped) { result is not none }

  var thread = Thread.new()
  for entry, id in shown {
    invariant thread.has_marks(shown[..entry], [])
    invariant every post in thread.posts { shown[..entry].has(post.id) }

    if not thread.recall(id, :shown) { return none }
  }

  for done, id in skipped {
    invariant thread.has_marks(shown, skipped[..done])
    invariant every post in thread.posts { shown.has(post.id) or skipped[..done].has(post.id) }

    if not thread.recall(id, :skipped) { return none }
  }

  thread
}

fn Thread.recall(edit self, id: Str, mark: Mark) -> Bool {
  if @indexes.has(id) { return false }
  at = @posts.size
  @indexes[id] = at
  @posts.push(Post { id, mark })
  if mark is :shown { @history.push(at) }
  true
}

pub fn Thread.find(self, id: Str) -> Size? { @indexes.get(id) }

// Returns the index of the post with this id, which is added as absent if it's new.
pub fn Thread.mention(edit self, id: Str) -> Size {
  claim result < @posts.size and @posts[result].id == id

  if @indexes.get(id) is some(known) { return known }
  at = @posts.size
  @indexes[id] = at
  @posts.push(Post { id })
  at
}

// An edit or a deletion may come before its post, and is then kept until the post arrives.
pub fn Thread.receive(edit self, event: Event, now: Duration) {
  claim @history == old @history
  claim @posts.size >= old @posts.size
  claim every at, post in old @posts { @posts[at].id == post.id and @posts[at].mark == post.mark }
  claim every at, post in old @posts {
    if post.is_deleted { @posts[at].is_deleted }
  }

  claim every at, post in old @posts {
    if post.arrival is not none { @posts[at] == post.after(event) }
  }

  claim if event is :post(new) { @has_received(new.id) }
  claim if event is :deleted(id) { @has_deleted(id) }

  match event {
    :post(new) => @add(new, now)
    :edited(id, text) => @change_text(id, text)
    :deleted(id) => @delete(id)
  }
}

fn Thread.add(edit self, new: NewPost, now: Duration) {
  // The post is counted, unless its id has been counted already.
  claim @find(new.id) is some(at) and @posts[at].arrival is not none
  claim @received == old @received + if (old self).has_received(new.id) { 0 } else { 1 }

  // It's linked to the parent that it names, and takes its place in the queue as of now.
  claim if not (old self).has_received(new.id) and @find(new.id) is some(at) {
    @posts[at].arrival is some(arrival)
      and arrival.number == old @received
      and arrival.turn == @history.size
      and arrival.time == now
      and match @posts[at].parent {
        :nothing => new.parent is none
        :post(parent) => new.parent == @posts[parent].id
        :circular =>
          new.parent is some(id) and @find(id) is some(parent) and @ancestry.top(parent) == at
      }
  }

  at = @mention(new.id)
  if @posts[at].arrival is not none { return }

  var parent = Parent.nothing
  if new.parent is some(parent_id) {
    parent_at = @mention(parent_id)
    parent = if @ancestry.link(at, parent_at) { :post(parent_at) } else { :circular }
  }

  edit post = @posts[at]
  post.arrival = Arrival { number: @received, turn: @history.size, time: now }
  post.parent = parent
  if not post.is_deleted {
    post.author = new.author
    if not post.is_edited { post.text = new.text }
  }

  @counts.add(post.status(), 1)
  @received += 1
}

pub spec fn Thread.has_received(self, id: Str) -> Bool {
  @indexes.get(id) is some(at) and @posts.get(at) is some(post) and post.arrival is not none
}

pub spec fn Thread.has_deleted(self, id: Str) -> Bool {
  @indexes.get(id) is some(at) and @posts.get(at) is some(post) and post.is_deleted
}

fn Thread.change_text(edit self, id: Str, text: Str) {
  at = @mention(id)
  edit post = @posts[at]
  if post.is_deleted { return }
  post.text = text
  post.is_edited = true
}

// A deleted post keeps its place in the conversation, but nothing of what it said.
fn Thread.delete(edit self, id: Str) {
  at = @mention(id)
  edit post = @posts[at]
  before = post.status()
  post.is_deleted = true
  post.is_edited = false
  post.author = ""
  post.text = ""
  @counts.transfer(before, post.status())
}

// Returns whether it's all right to show this post now. A parent that was skipped or deleted will
// never have a turn, so there's nothing to wait for.
pub fn Thread.is_ready(self, at: Size, now: Duration) -> Bool {
  claim if result { @posts[at].status() is :waiting }

  // Only a parent that's unread or missing holds a post back.
  claim if @posts[at].status() is :waiting and not result {
    @posts[at].parent is :post(parent) and @posts[parent].status() is :waiting | :absent
  }

  // A reply waits five seconds for a parent that's missing, and no longer.
  claim if @posts[at].status() is :waiting
      and @posts[at].parent is :post(parent)
      and @posts[parent].arrival is none {
    result == (@posts[at].arrival is some(arrival) and now - arrival.time >= 5s)
  }

  post = @posts[at]
  if post.status() is not :waiting { return false }
  :post(parent) = post.parent else return true
  match @posts[parent].status() {
    :shown | :skipped | :deleted => true
    :waiting => false
    :absent => post.arrival is some(arrival) and now - arrival.time >= patience
  }
}

// No post is held up for good. Once the wait for missing parents is over, any post that's waiting
// is ready itself, or is below one that is.
pub proof fn never_stalls(thread: Thread, at: Size, now: Duration) {
  require at < thread.posts.size and thread.posts[at].status() is :waiting
  require every post in thread.posts {
    if post.arrival is some(arrival) { now - arrival.time >= 5s }
  }

  claim any ready in 0..thread.posts.size { thread.is_ready(ready, now) }
  decreases thread.depth(at)

  if thread.posts[at].parent is :post(parent) and thread.posts[parent].status() is :waiting {
    never_stalls(thread, parent, now)
  }
}

pub fn Thread.show(edit self, at: Size, now: Duration) {
  proved require at < @posts.size and @is_ready(at, now)
  claim @history == old @history + [at]
  claim @posts[at].status() is :shown
  claim @posts == (old @posts).with_item_at(at, Post { ..(old @posts)[at], mark: :shown })

  // A reply never gets ahead of a parent that's there to be read.
  claim if @posts[at].parent is :post(parent) and @posts[parent].arrival is not none {
    (old @history).has(parent) or @posts[parent].mark is :skipped or @posts[parent].is_deleted
  }

  @posts[at].mark = :shown
  @counts.transfer(:waiting, :shown)
  @history.push(at)
}

// Returns false, and changes nothing, unless the post was waiting.
pub fn Thread.skip(edit self, at: Size) -> Bool {
  claim result == ((old @posts)[at].status() is :waiting)
  claim @history == old @history

  if @posts[at].status() is not :waiting { return false }
  @posts[at].mark = :skipped
  @counts.transfer(:waiting, :skipped)
  true
}

// Returns false, and changes nothing, unless the post was skipped.
pub fn Thread.unskip(edit self, at: Size) -> Bool {
  claim result == ((old @posts)[at].status() is :skipped)
  claim @history == old @history

  if @posts[at].status() is not :skipped { return false }
  @posts[at].mark = :unread
  @counts.transfer(:skipped, :waiting)
  true
}

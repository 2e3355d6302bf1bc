// A slow, plain model of a reading, written from README.md and NOTES.md. It knows posts by their
// ids, and shares no logic with the program.
import ./event { Event }
import ./reader { Page }

pub type State = missing | waiting | shown | skipped | deleted

// `has_waited` is whether its wait for a missing parent is over.
pub data Arrived { parent: Text?, closes_loop: Bool, has_waited: Bool = false }

pub type Skip = branch(Text) | catch_up(List<Text>)

pub const deleted_rows: List<Text> = ["[This post was deleted]"]

pub data Model {
  page: Page?,
  posts: Map<Text, Arrived> = Map(),
  // Each post's heading and lines, as the file now has them. Its author is "@" and its id.
  latest: Map<Text, List<Text>> = Map(),
  history: List<Text> = [],
  skipped: Set<Text> = Set(),
  // These three have branches as they were when they were chosen.
  favorite: Text? = none,
  picked: Text? = none,
  last_skip: Skip? = none,
  entry: Size = 0,
  row: Size = 0,
  // The heading and lines of the post that's being read, as the reader should see them.
  reading: List<Text> = [],
  is_paused: Bool = false,
  // Whether the time has run out with nothing to go on to.
  has_finished: Bool = true,
}

pub fn Model.is_deleted(self, id: Str) -> Bool { @latest.get(id) == deleted_rows }

pub fn Model.state(self, id: Str) -> State {
  if not @posts.has(id) { return :missing }
  if @is_deleted(id) { return :deleted }
  if @history.has(id) { :shown } else if @skipped.has(id) { :skipped } else { :waiting }
}

pub fn Model.count(self, state: State) -> Int { @posts.count((id, _) => @state(id) == state) }

// Returns a post, its parent, and so on up to one that has none or is missing.
fn Model.chain(self, id: Str) -> List<Text> {
  var chain: List<Text> = [id]
  if @posts.get(id) is some(post) and post.parent is some(parent) { chain.append(@chain(parent)) }
  chain
}

fn Arrived.is_reply(self) -> Bool { @parent is not none or @closes_loop }

// Returns the first reply on the way down to a post, if that's above its parent.
pub fn Model.first_reply(self, id: Str) -> Text? {
  chain = @chain(id)
  chain[min(2, chain.size)..].last_where(up => @posts.get(up) is some(post) and post.is_reply())
}

fn Model.is_lone(self, id: Str) -> Bool {
  @posts.get(id)?.parent is some(parent)
    and @posts.get(parent) is some(above)
    and not above.is_reply()
    and not @posts.any((_, post) => post.parent == id)
}

// A branch goes by the id of its head, or by "lone". This returns the one that a post is in, or
// that a branch has become.
pub fn Model.head(self, id: Str) -> Text {
  if id == "lone" or @is_lone(id) { return "lone" }
  has_opening = @posts.any((_, post) => not post.is_reply())
  @chain(id).last_where(up => {
    if @posts.get(up) is some(post) { post.is_reply() } else { has_opening }
  }) else id
}

fn Model.is_ready(self, id: Str) -> Bool {
  if @state(id) is not :waiting { return false }
  parent = @posts[id].parent else return true
  if @state(parent) is :missing { @posts[id].has_waited } else { @state(parent) is not :waiting }
}

// Returns the id of the post that's previewed.
pub fn Model.previewed(self) -> Text? {
  head = @head(try @picked)
  @posts.keys().last_where(id => @head(id) == head and @is_ready(id))
}

fn rows_of(take heading: Text, text: Str) -> List<Text> {
  [heading] + text.lines().map(line => copy line)
}

pub fn Model.receive(edit self, event: Event) {
  match event {
    :post(new) => if not @posts.has(new.id) {
      closes_loop = new.parent is some(parent) and @chain(parent).has(new.id)
      @posts[new.id] = Arrived { parent: if closes_loop { none } else { new.parent }, closes_loop }
      _ = @latest.get_or_insert(new.id, rows_of("@{new.id}", new.text))
    }
    :edited(id, text) => if not @is_deleted(id) { @latest[id] = rows_of("@{id} (edited)", text) }
    :deleted(id) => @latest[id] = deleted_rows
  }

  if @history.get(@entry) is some(id) and (@row == 0 or @is_deleted(id)) { @reading = @latest[id] }
}

fn Model.go_to(edit self, entry: Size, row: Size) {
  id = @history.get(entry) else return
  if row == 0 { @reading = @latest[id] }
  @entry = entry
  @row = row
  @has_finished = false
}

// The model says when a post is released. Which one is the program's choice, `chosen`.
pub fn Model.next_post(edit self, chosen: Text?) {
  if @page is none { return }
  if @entry + 1 < @history.size { return @go_to(@entry + 1, 0) }
  if not @posts.any((id, _) => @is_ready(id)) { return }
  id = chosen else panic("a post is ready, and none was released")
  expect @is_ready(id)
  @history.push(id)
  @go_to(@history.size - 1, 0)
}

pub fn Model.forward(edit self, chosen: Text?) {
  page = @page else return
  if @row + page.rows < @reading.size {
    @go_to(@entry, @row + page.rows)
  } else {
    @next_post(chosen)
  }
}

pub fn Model.back(edit self) {
  page = @page else return
  if @history.is_empty() { return }
  @is_paused = true
  if @row > 0 and @reading == deleted_rows { @go_to(@entry, 0) }
  if @row > 0 { @go_to(@entry, @row - page.rows) } else if @entry > 0 { @go_to(@entry - 1, 0) }
}

pub fn Model.go_to_newest(edit self) {
  if @entry + 1 < @history.size { @go_to(@history.size - 1, 0) }
}

// A long wait outlasts any page and any wait for a parent, and a short one outlasts none.
pub fn Model.wait(edit self, is_long: Bool, chosen: Text?) {
  for _, edit post in @posts { post.has_waited = post.has_waited or is_long }
  if @is_paused { return }
  if @has_finished { return @next_post(chosen) }
  if not is_long { return }
  @has_finished = true
  @forward(chosen)
}

pub fn Model.resize(edit self, page: Page?) {
  if replace(edit @page, page) != page { @go_to(@entry, 0) }
}

pub fn Model.next_day(edit self) {
  for _, edit post in @posts { post.has_waited = false }
  @picked = none
  @go_to(@entry, 0)
}

pub fn Model.favor(edit self) {
  head = @head(@picked.take() else @history.get(@entry) else return)
  @favorite = if @is_favorite(head) { none } else { head }
}

fn Model.is_favorite(self, head: Str) -> Bool { @favorite is some(id) and @head(id) == head }

pub fn Model.skip(edit self) {
  head = @head(@picked.take() else @history.get(@entry) else return)
  for id in @posts.keys() {
    if @state(id) is not :waiting or @head(id) != head { continue }
    @skipped.add(id)
    @last_skip = :branch(head)
  }
}

pub fn Model.catch_up(edit self) {
  @picked = none
  var kept = Map<Text, Int>(), skipped = List<Text>()
  for id in @posts.keys().reversed() {
    head = @head(id)
    if @state(id) is not :waiting or @is_favorite(head) or not @posts[id].is_reply() { continue }
    is_full = kept.get(head) == 3 or kept.values().sum() == 20
    if is_full { skipped.push(id) } else { kept.increment(head) }
  }

  @skipped.extend(skipped)
  if not skipped.is_empty() { @last_skip = :catch_up(skipped) }
}

pub fn Model.unskip(edit self) {
  skip = if @picked.take() is some(head) { Skip.branch(head) } else { @last_skip.take() }
  undone = match skip else :branch(@history.get(@entry) else return) {
    :branch(head) => @skipped.keys().filter(id => @head(id) == @head(head))
    :catch_up(ids) => ids
  }

  @skipped.retain(id => not undone.has(id))
}

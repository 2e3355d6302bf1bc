// Plays drawn feeds, keys, waits, resizes and new days, and holds every screen to the model.
import ./branches { Branch }
import ./event { Event, NewPost }
import ./layout { Layout }
import ./model { Model, deleted_rows }
import ./reader { Page }
import ./samples { name_of }
import ./screen { Screen, Snapshot, end, escape, left, right, smallest }

// There are few ids, so that steps often name the same post.
type Id = a | b | c | d | e | f | g | h | i | j | k | l | m
type LineCount = Int where 1 <= it <= 30

type Line = post(Id, parent: Id?, LineCount) | rewrite(Id, LineCount) | delete(Id)

// Each line of text names its post and its version, as "<a7:2>" does, so it's known wherever it's
// seen.
fn text_of(id: Str, version: Size, count: Size) -> Text {
  List.filled_by(count, line => "<{id}{version}:{line}>").join("\n")
}

fn Line.event(self, version: Size) -> Event {
  match self {
    :post(id, parent, count) => :post(NewPost {
      id: id.name,
      parent: parent.map(named => "{named.name}"),
      author: "@{id.name}",
      text: text_of(id.name, version, count),
    })
    :rewrite(id, count) => :edited(id.name, text_of(id.name, version, count))
    :delete(id) => :deleted(id.name)
  }
}

table Key  | typed: Str {
  pause    | " "
  back     | "k"
  newest   | end
  right    | right
  left     | left
  unpick   | escape
  favor    | "f"
  skip     | "s"
  catch_up | "c"
  unskip   | "u"
  faster   | "+"
  slower   | "-"
}

// The least of each is too small for reading.
type Columns = Int where 43 <= it <= 150
type Rows = Int where 13 <= it <= 64

type Step =
  | arrive(List<Line>)
  | rewrite_current(LineCount)
  | press(Key)
  | forward
  | next_post
  | wait(is_long: Bool)
  | resize(Columns, Rows)
  | next_day

fn page_at(size: (Int, Int)) -> Page? { Layout.of(size.0, size.1).map(layout => layout.page()) }

// The program and the model, side by side.
type Pair { screen: Screen, model: Model }

fn Pair.new(size: (Int, Int)) -> Pair {
  Pair { screen: Screen.of("", size), model: Model { page: page_at(size) } }
}

fn Pair.receive(edit self, events: [Event]) {
  _ = @screen.receive(events)
  for event in events { @model.receive(event) }
}

fn Pair.name_of(self, branch: Branch?) -> Text? { name_of(@screen.reader.thread, try branch) }

fn Pair.newest_id(self) -> Text? {
  thread = @screen.reader.thread
  thread.posts[try thread.history.last()].id
}

fn Pair.press(edit self, key: Key) {
  _ = @screen.press(key.typed)
  match key {
    :pause => @model.is_paused = not @model.is_paused
    :back => @model.back()
    :newest => @model.go_to_newest()
    // The order of the list is the program's choice, and with no list the pick stays as it was.
    :right | :left => if not @screen.reader.branches.backlogs.is_empty() {
      @model.picked = @name_of(@screen.reader.picked_branch())
    }
    :unpick => @model.picked = none
    :favor => @model.favor()
    :skip => @model.skip()
    :catch_up => @model.catch_up()
    :unskip => @model.unskip()
    :faster | :slower => {}
  }
}

fn Pair.apply(edit self, step: Step) {
  version = @screen.file.size
  match step {
    :arrive(lines) => @receive(List.filled_by(lines.size, at => lines[at].event(version + at)))
    :rewrite_current(count) => if @model.history.get(@model.entry) is some(id) {
      @receive([:edited(id, text_of(id, version, count))])
    }
    :press(key) => @press(key)
    :forward => {
      _ = @screen.press("j")
      @model.forward(@newest_id())
    }
    :next_post => {
      _ = @screen.press("n")
      @model.next_post(@newest_id())
    }
    :wait(is_long) => {
      @screen.reader.tick(if is_long { 1h } else { 1us })
      @model.wait(is_long, @newest_id())
    }
    :resize(columns, rows) => {
      _ = @screen.resize((columns, rows))
      @model.resize(page_at((columns, rows)))
    }
    :next_day => {
      @screen.start_again()
      @model.next_day()
    }
  }
}

fn check_counts(model: Model, screen: Snapshot) {
  expect screen.contains("\n{model.count(:waiting)} waiting · {model.count(:shown)} shown")
  rest = "{model.count(:skipped)} skipped · {model.count(:deleted)} deleted\n"
  expect screen.contains("shown · {rest}") or screen.contains("shown\n{rest}")
}

fn check_page(model: Model, screen: Snapshot) {
  rest = if model.reading == deleted_rows { deleted_rows[..] } else { model.reading[model.row..] }
  expect model.page is some(page) and screen.page() == rest.first_items(page.rows)
  expect screen.contains("PAUSED") == model.is_paused

  id = model.history.get(model.entry) else return
  is_edit_waiting = model.reading != model.latest[id]
  expect screen.contains("edit waiting") == is_edit_waiting
  expect not (is_edit_waiting and screen.contains(model.latest[id][1]))
}

fn check_preview(model: Model, screen: Snapshot) {
  id = model.previewed() else {
    expect not screen.contains("preview")
    return
  }

  is_skipped = model.posts[id].parent is some(parent) and model.state(parent) is :skipped
  reason = if is_skipped { "skipped" } else { "missing" }
  notice = if notice_for(model, id) is none { "" } else { "[Parent {reason}] " }
  whole = "preview {notice}@{id}: {model.latest[id][1..].join(" ")}"
  room = screen.columns - 4
  expect screen.hint() == if whole.size <= room { whole } else { "{whole[..room - 1]}…" }
}

fn check_nothing_is_given_away(model: Model, screen: Snapshot) {
  // A preview's row has to be just what `check_preview` says.
  var rows = screen.lines()
  if model.previewed() is not none { _ = rows.remove(screen.layout().hint_row()) }
  rest = rows.join("\n")
  for id, _ in model.latest {
    if model.is_deleted(id) { expect not screen.contains("@{id}") }
    if model.state(id) is not :shown | :skipped { expect not rest.contains("<{id}") }
  }
}

// Returns what has to be above a reply whose parent hasn't been shown.
fn notice_for(model: Model, id: Str) -> Text? {
  if model.posts[id].closes_loop { return "[Parent missing: the replies form a loop]" }
  parent = try model.posts[id].parent
  match model.state(parent) {
    :missing if not model.is_deleted(parent) => "[Parent missing: it hasn't arrived]"
    :missing | :deleted => "[Parent missing: it was deleted]"
    :waiting => "[Parent missing: it's waiting its turn]"
    :skipped if notice_for(model, parent) is none => "↱ (skipped) @{parent}: <{parent}"
    :skipped => "[Earlier posts are missing from view]\n┆ ↱ (skipped) @{parent}: <{parent}"
    :shown => none
  }
}

// Returns how each row starts that should quote the first post of a reply's branch.
fn first_post_rows(model: Model, id: Str) -> List<Text> {
  first = model.first_reply(id) else return []
  match model.state(first) {
    :shown => ["┆ ⋮ @{first}: <{first}"]
    :skipped if notice_for(model, first) is none => ["┆ ⋮ (skipped) @{first}: <{first}"]
    :skipped => ["┆ [Earlier posts are missing from view]", "┆ ⋮ (skipped) @{first}: <{first}"]
    :missing | :waiting | :deleted => []
  }
}

// Those rows come just above the parent's, if there's room for all of them, and else none does.
fn check_first_post(model: Model, id: Str, above: [Text]) {
  gap = (above.find_last_where(row => row.is_empty()) else -1) + 1
  parent_row =
    above[gap..].find_where(row => row.contains("↱") or row.contains("[Parent")) else return
  has_notice = notice_for(model, id) is some(notice) and notice.starts_with("[Earlier")
  room = gap + parent_row - if has_notice { 1 } else { 0 }
  wanted = first_post_rows(model, id)
  drawn = above[gap..room]
  expect drawn.size == if wanted.size <= room { wanted.size } else { 0 }
  for at, row in drawn { expect row.starts_with(wanted[at]) }
}

// `above` is the pane's rows above this post's heading. The top of the pane may cut off the context
// of a post that the reader has passed the start of, but of no other.
fn check_parent(model: Model, id: Str, above: [Text]) {
  entry = model.history.find(id) else panic("{id} is on the screen, and was never released")
  is_passed = (entry, 0) < (model.entry, model.row)
  gap = above.find_last_where(row => row.is_empty()) else 0
  if is_passed and gap == 0 { return }

  check_first_post(model, id, above)
  context = above[gap..].join("\n")
  if notice_for(model, id) is some(notice) {
    expect context.contains(notice)
  } else if model.posts[id].parent is some(parent) {
    if model.history.get(entry - 1) == parent {
      expect above[above.size - 2].contains(" <{parent}")
    } else {
      expect context.contains("↱ @{parent}: <{parent}")
    }
  }
}

fn Pair.check_branches(self) {
  for at, post in @screen.reader.thread.posts {
    expect @name_of(@screen.reader.branches.by_post[at]) == @model.head(post.id)
    expect (post.status() is :skipped) == (@model.state(post.id) is :skipped)
  }

  expect @name_of(@screen.reader.favorite_branch()) == @model.favorite.map(id => @model.head(id))
  expect @name_of(@screen.reader.picked_branch()) == @model.picked.map(id => @model.head(id))
}

fn Pair.check(edit self) {
  screen = @screen.look()
  if @model.page is none {
    expect screen.text.trim() == "Needs 44×14 to read"
    return
  }

  @check_branches()
  check_counts(@model, screen)
  check_page(@model, screen)
  check_preview(@model, screen)
  check_nothing_is_given_away(@model, screen)
  pane = screen.pane()
  for at, row in pane {
    heading = row.strip_prefix("┃ @") else row.strip_prefix("│ @") else continue
    check_parent(@model, heading.cut(' ').0, pane[..at])
  }
}

fn Pair.play(edit self, steps: [Step]) {
  for step in steps {
    @apply(step)
    @check()
  }
}

fn play(size: (Int, Int), steps: [Step]) {
  var pair = Pair.new(size)
  pair.play(steps)
}

// A deep branch of long posts, two lone replies, a reply to a missing post and a loop.
const conversation = Step.arrive([
  :post(:a, none, 12),
  :post(:b, :a, 25),
  :post(:c, :b, 25),
  :post(:d, :c, 25),
  :post(:e, :a, 1),
  :post(:f, :l, 4),
  :post(:g, :g, 2),
  :post(:i, :a, 1),
])

// More than a catch-up keeps, in the deep branch and among the lone replies.
const flood = Step.arrive([:post(:h, :b, 1), :post(:j, :a, 1), :post(:k, :a, 1), :post(:m, :a, 1)])

// Replies at the far end of the deep branch, under a skipped parent and under a shown one.
const afterthoughts = Step.arrive([:post(:h, :d, 1), :post(:j, :h, 1), :post(:k, :h, 1)])

// These let even a short run of drawn steps start somewhere hard.
type Start =
  | empty
  | unread
  | edit_waiting
  | after_skip
  | first_skipped
  | looking_back
  | flooded
  | caught_up
  | previewing

table steps_to(start: Start) -> List<Step> {
  :empty         => []
  :unread        => [conversation]
  :edit_waiting  => [conversation, :next_post, :next_post, :forward, :rewrite_current(9)]
  :after_skip    => [conversation, :next_post, :next_post, :press(:skip), :arrive([:post(:h, :d, 9)])]
  :first_skipped => [conversation, :next_post, :press(:right), :press(:skip), afterthoughts]
  :looking_back  => [conversation, :next_post, :next_post, :next_post, :press(:back), :forward]
  :flooded       => [conversation, flood, :next_post]
  :caught_up     => [conversation, flood, :next_post, :press(:catch_up)]
  :previewing    => [conversation, flood, :next_post, :next_post, :press(:right), :press(:right)]
}

test "whatever happens, the screen keeps the rules" (
  start: Start,
  columns: Columns,
  rows: Rows,
  steps: List<Step>,
) {
  // Then read to the end, to see each post that the steps have left waiting.
  play(
    (columns, rows),
    steps_to(start) + steps + [:wait(true)] + List.filled(Id.all.size, Step.next_post),
  )
}

test "every kind of context fits, where the pane is smallest" {
  size = (each(44, 80), each(14, 15, 16))
  to_the_end = [Step.wait(true)] + List.filled(9, Step.next_post)
  late = each(
    Step.press(:unskip),
    :arrive([:post(:l, :e, 1)]),
    :arrive([:delete(:b), :delete(:l)]),
    :next_day,
  )
  play(size, steps_to(:after_skip) + to_the_end + [late] + List.filled(9, Step.press(:back)))
}

test "a skipped first post is quoted wherever there's room, and never without its notice" {
  size = (each(44, 80), each(14..=19))
  early = each(Step.wait(false), :arrive([:delete(:a)]), :arrive([:delete(:b)]), :press(:unskip))
  to_the_end = [Step.wait(true)] + List.filled(10, Step.next_post)
  play(size, steps_to(:first_skipped) + [early] + to_the_end + List.filled(10, Step.press(:back)))
}

test "every branch has the right preview, whatever has become of its parents" {
  around_the_list = List.filled(5, Step.press(:right))
  late = each(Step.wait(true), :arrive([:post(:l, :e, 1)]), :arrive([:delete(:b)]), :next_day)
  play(smallest, steps_to(each(Start.all)) + around_the_list + [late] + around_the_list)
}

// The steps that matter to paging. With so few, and three posts, most edits land on the one that's
// being read.
type PagingStep =
  | rewrite(PagedPost, LineCount)
  | delete(PagedPost)
  | forward
  | back
  | next_post
  | wait
  // How much larger the screen is than the smallest that allows reading.
  | resize(columns: Extra, rows: Extra)

type PagedPost = Id where it is :a | :b | :c
type Extra = Int where 0 <= it <= 50

fn PagingStep.steps(self, is_paused: Bool) -> List<Step> {
  match self {
    :rewrite(id, count) => [:arrive([:rewrite(id, count)])]
    :delete(id) => [:arrive([:delete(id)])]
    :forward => [:forward]
    :back => [:press(:back)]
    :next_post => [:next_post]
    :wait if is_paused => [:press(:pause), :wait(true)]
    :wait => [:wait(true)]
    :resize(columns, rows) => [:resize(44 + columns, 14 + rows)]
  }
}

test "whatever is edited or deleted, each page has the lines that it should" (
  steps: List<PagingStep>,
) {
  var pair = Pair.new(smallest)
  pair.play([:arrive([:post(:a, none, 9), :post(:b, :a, 9), :post(:c, :a, 9)])])

  // Start on the middle post's third page, so that even a short run can make an edit wait.
  pair.play([:next_post, :next_post, :next_post, :press(:back), :forward, :forward])
  expect pair.model.entry == 1 and pair.model.row == 4
  for step in steps { pair.play(step.steps(pair.model.is_paused)) }
}

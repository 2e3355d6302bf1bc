import ./event { NewPost }
import ./samples { Change, Id, come_back, events, name_of }
import ./thread { Counts }

fn reader_of(script: Str) -> Reader {
  var reader = Reader.new()
  reader.change_speed(1)  // At 240 words a minute, 24 columns take a second.
  reader.resize(Page { columns: 48, rows: 3 })
  reader.receive(events(script))
  reader
}

fn Reader.reading(self) -> Text {
  position = @position else return ""
  @thread.posts[@thread.history[position.entry]].id
}

fn Reader.name_of(self, branch: Branch?) -> Text? { name_of(@thread, try branch) }

// There's no screen here to size the page, so it's given the size that it had.
fn Reader.next_day(self, file: [Event]) -> Reader {
  var reader = come_back(self, file)
  reader.resize(@page)
  reader
}

// With its heading, this post has a row more than it has lines.
fn long_post(id: Str, lines: Size) -> Event {
  :post(NewPost { id, parent: none, author: "", text: "{"x".repeat(48)}\n".repeat(lines) })
}

test "a post stays for a time that depends on its length" {
  lines = each(1, 2)
  var reader = reader_of("")
  reader.receive([long_post("r", lines)] + events("a>r"))
  reader.tick(0s)
  reader.tick(1s + 2s * lines - 1ms)
  expect reader.reading() == "r"
  reader.tick(100ms)
  expect reader.reading() == "a"
}

test "each page stays for all of its words, at the speed that's set" {
  (steps, word_time) = each((-10, 1500ms), (0, 250ms), (38, 60ms))
  text = "words ".repeat(8 * 24 - 1) + "words."
  var reader = reader_of("a>r")
  reader.resize(Page { columns: 48, rows: 10 })
  reader.receive([:post(NewPost { id: "r", parent: none, author: "", text })])
  reader.tick(0s)
  reader.change_speed(i8(steps))

  // A line is eight words, and a page has four words' time besides.
  for lines in [9, 10, 5] {
    position = reader.position
    reader.tick(word_time * (8 * lines + 4) - 1ms)
    expect reader.position == position
    reader.tick(1ms)
    expect reader.position != position
  }
}

test "spaces that run off the edge of the page take no time" {
  var reader = reader_of("a>r")
  text = "Hi{" ".repeat(100_000)}there"
  reader.receive([:post(NewPost { id: "r", parent: none, author: "", text })])
  reader.tick(0s)
  reader.tick(2s)
  expect reader.reading() == "a"
}

test "a long post is read a page at a time" {
  var reader = reader_of("")
  reader.receive([long_post("r", 6)] + events("a>r"))
  for (entry, row) in [(0, 0), (0, 3), (0, 6), (1, 0)] {
    reader.tick(1h)
    expect reader.position is some(position) and position.entry == entry and position.row == row
  }
}

test "a quiet spell doesn't save up a burst" {
  var reader = reader_of("r")
  reader.tick(0s)
  reader.tick(1h)
  reader.receive(events("a>r b>r"))
  reader.tick(0s)
  reader.tick(100ms)
  expect reader.reading() == "a"
}

test "a pause stops the clock, and a step still works" {
  var reader = reader_of("r a>r b>r")
  reader.tick(0s)
  reader.toggle_pause()
  reader.tick(1h)
  expect reader.reading() == "r"
  reader.forward()
  reader.tick(1h)
  reader.toggle_pause()
  reader.tick(100ms)
  expect reader.reading() == "a"
}

test "deleting or editing the post that's being read doesn't cut its time short" {
  var reader = reader_of("")
  reader.receive([long_post("r", 6)] + events("a>r"))
  reader.tick(0s)
  reader.forward()
  (change, next) = each(("-r", Position { entry: 1 }), ("~r", Position { entry: 0, row: 6 }))
  reader.receive(events(change))
  reader.tick(6s)
  expect reader.position == Position { entry: 0, row: 3 }
  reader.tick(2s)
  expect reader.position == next and reader.reading() == ["r", "a"][next.entry]
}

// Checks that the page turns after just this much more time.
fn Reader.check_time_left(edit self, left: Duration) {
  if @is_paused { @toggle_pause() }
  position = @position
  if left > 0s {
    @tick(left - 1us)
    expect @position == position
  }

  @tick(1us)
  expect @position != position
}

type LineCount = Int where 0 <= it <= 12
type PageStep = rewrite(LineCount) | delete | wait(u8) | pause

test "an unfinished page has the time of its longest text" (
  first: LineCount,
  steps: List<PageStep>,
) {
  var reader = reader_of("")
  reader.resize(Page { columns: 48, rows: 10 })
  reader.receive([long_post("r", first)])
  reader.tick(0s)

  // Nine lines fit. Each takes 2 s, "(edited)" takes a third of one, and a page has a second
  // besides.
  var longest = 1s + 2s * min(first, 9), spent = 0s, is_deleted = false
  for step in steps {
    match step {
      :rewrite(lines) => {
        reader.receive([:edited("r", "{"y".repeat(48)}\n".repeat(lines))])
        if spent < longest and not is_deleted {
          longest = max(longest, 1s + 1s / 3 + 2s * min(lines, 9))
        }
      }
      :delete => {
        reader.receive(events("-r"))
        is_deleted = true
      }
      :wait(eighths) => {
        reader.tick(125ms * Int(eighths))
        if not reader.is_paused { spent += 125ms * Int(eighths) }
        if spent >= longest and reader.position?.row == 10 { return }
      }
      :pause => reader.toggle_pause()
    }

    expect reader.position == Position { entry: 0 }
  }

  reader.receive(events("a>r"))
  reader.check_time_left(longest - spent)
}

test "an edit to a quoted parent adds time only if I haven't seen that post" {
  var reader = reader_of("r a>r b>r")
  for _ in 0..2 { reader.next_post() }
  reader.pick(is_forward: true)
  reader.skip_backlog()
  reader.receive(events("c>r"))
  reader.next_post()

  // The reply has 11 columns, and its longer quote has 61.
  (parent, columns) = each(("a", 11), ("b", 72))
  reader.receive(events("x>{parent} y>x"))
  reader.next_post()
  reader.receive([:edited(parent, "{"x".repeat(20)} {"x".repeat(24)}")])
  reader.check_time_left(1s + 1s * columns / 24)
}

test "text that's replaced or deleted before it can be drawn adds no time" {
  var reader = reader_of("r a>r")
  reader.receive([:edited("r", "x")])
  reader.tick(0s)
  reader.receive([
    :edited("r", "Much longer than that"),
    each(Event.edited("r", "x"), :deleted("r")),
  ])
  reader.check_time_left(1500ms)
}

test "a post that I've finished gets no time for an edit, even if I've slowed down since" {
  var reader = reader_of("r")
  reader.tick(0s)
  reader.tick(2s)
  reader.change_speed(-10)  // Its 11 columns now take 8.75 s.
  reader.receive(events("~r a>r"))
  reader.check_time_left(6750ms)
}

test "an edit that lengthens a post that I've finished doesn't turn its page" {
  var reader = reader_of("r")
  reader.tick(0s)
  reader.tick(1h)
  reader.receive([:edited("r", "More\n".repeat(9))])
  for elapsed in [100ms, 1h] {
    reader.tick(elapsed)
    expect reader.position == Position { entry: 0 }
  }

  // The next post comes when it would have, unless I choose to read on in this one.
  reads_on = each(false, true)
  if reads_on { reader.forward() }
  reader.receive(events("a>r"))
  reader.tick(if reads_on { 1h } else { 100ms })
  expect reader.position
    == if reads_on { Position { entry: 0, row: 6 } } else { Position { entry: 1 } }
}

test "looking back pauses, and reading on doesn't release anything until it has caught up" {
  var reader = reader_of("r a>r b>r c>r")
  for _ in 0..3 { reader.forward() }
  for _ in 0..5 { reader.back() }
  expect reader.is_paused and reader.reading() == "r" and reader.posts_ahead() == 2
  reader.toggle_pause()
  reader.tick(1h)
  expect reader.reading() == "a" and reader.thread.counts.waiting == 1
  reader.go_to_newest()
  expect reader.reading() == "b"
}

test "a resize starts the post again, and nothing is released while there's no room" {
  var reader = reader_of("")
  reader.receive([long_post("r", 4)] + events("a>r"))
  for _ in 0..2 { reader.forward() }
  reader.resize(none)
  reader.tick(1h)
  expect reader.position == Position { entry: 0, row: 0 } and reader.thread.counts.shown == 1
}

test "the speed stops at its ends" {
  var reader = Reader.new()
  for _ in 0..99 { reader.change_speed(-1) }
  expect reader.speed == 40
  for _ in 0..99 { reader.change_speed(1) }
  expect reader.speed == 1000
}

// Steps forward as far as it can, and returns the ids of the posts that this released.
fn Reader.read_on(edit self) -> Text {
  before = @thread.history.size
  for _ in 0..99 { @forward() }
  @thread.history[before..].map(at => @thread.posts[at].id).join(" ")
}

const loud = "r a>r a1>a a2>a a3>a b>r b1>b c>r"

test "favoring applies to the branch that's being read, and doing it again ends it" {
  var reader = reader_of(loud)
  for _ in 0..2 { reader.forward() }
  reader.toggle_favorite()
  is_ended = each(false, true)
  if is_ended { reader.toggle_favorite() }
  expect reader.read_on() == if is_ended { "b c a1 b1 a2 a3" } else { "a1 b a2 a3 c b1" }
}

test "a favorite stays one when a late parent joins it to another branch" {
  var reader = reader_of("r a>r x>m")
  reader.pick(is_forward: false)
  reader.toggle_favorite()
  reader.receive(events("m>a"))
  expect reader.name_of(reader.favorite_branch()) == "a"
}

test "skipping drops one branch's backlog, and not its later replies" {
  var reader = reader_of(loud)
  reader.forward()
  reader.pick(is_forward: true)
  reader.skip_backlog()
  expect reader.thread.counts == Counts { shown: 1, waiting: 3, skipped: 4 }
  reader.receive(events("a4>a3"))
  expect reader.read_on() == "b c a4 b1"
}

test "a skip can be undone after the page has turned" {
  var reader = reader_of(loud)
  for _ in 0..2 { reader.forward() }
  reader.skip_backlog()
  expect reader.read_on() == "b c b1"
  reader.undo_skip()
  expect reader.read_on() == "a1 a2 a3"
}

test "once the latest skip is undone, an undo is for the branch that's being read" {
  var reader = reader_of(loud)
  for _ in 0..2 { reader.forward() }
  reader.skip_backlog()
  reader.pick(is_forward: true)
  reader.skip_backlog()
  for skipped in [3, 0] {
    reader.undo_skip()
    expect reader.thread.counts.skipped == skipped
  }
}

test "a catch-up drops the pick, and is the last skip only if it skipped something" {
  var reader = reader_of(loud)
  for _ in 0..2 { reader.next_post() }
  reader.skip_backlog()
  reader.pick(is_forward: true)
  reader.catch_up()
  expect reader.picked_branch() is none and reader.read_on() == "b c b1"
  reader.undo_skip()
  expect reader.read_on() == "a1 a2 a3"
}

test "with a pick, an undo is for all of that branch's skipped posts, however they were skipped" {
  var reader = reader_of("r a>r a1>a")
  for _ in 0..2 { reader.next_post() }
  reader.skip_backlog()
  reader.receive(events("a2>a a3>a a4>a a5>a w>r x>r y>r z>r"))
  reader.catch_up()
  reader.pick(is_forward: false)
  reader.undo_skip()
  expect reader.read_on() == "x a1 y a2 z a3 a4 a5"
  reader.undo_skip()
  expect reader.read_on() == "w"
}

test "undoing a catch-up uses it up, even if none of its posts is still skipped" {
  var reader = reader_of("r a>r a1>a")
  for _ in 0..2 { reader.next_post() }
  reader.skip_backlog()
  rest = "w>r x>r y>r z>r"
  reader.receive(events(rest))
  reader.catch_up()
  var resumed = reader.next_day(events("r a>r a1>a {rest} -w"))
  for skipped in [1, 0] {
    resumed.undo_skip()
    expect resumed.thread.counts.skipped == skipped
  }
}

test "a pick stays on its branch when the list is reordered" {
  var reader = reader_of(loud)
  for _ in 0..2 { reader.pick(is_forward: true) }
  reader.receive(events("b2>b b3>b b4>b"))
  expect reader.name_of(reader.target_branch()) == "b"
}

// No screen gives a wider page than this.
type ScreenPage = Page where it.columns <= 90

type Step =
  | arrive(List<Change>)
  // Edits a post, whether or not it has arrived, so that it has several pages.
  | lengthen(Id)
  | wait(u8)
  | resize(ScreenPage?)
  | forward
  | next_post
  | newest
  | back
  | pause
  | pick(Bool)
  | favor
  | skip
  | catch_up
  | unskip

fn Step.events(self) -> List<Event> {
  match self {
    :arrive(changes) => events(changes.map(change => change.script()).join(" "))
    :lengthen(id) => [:edited("p{id}", "On and on\n".repeat(9))]
    else => []
  }
}

fn Reader.apply(edit self, step: Step) {
  match step {
    :arrive(_) | :lengthen(_) => @receive(step.events())
    :wait(tenths) => @tick(100ms * Int(tenths))
    :resize(page) => @resize(page)
    :forward => @forward()
    :next_post => @next_post()
    :newest => @go_to_newest()
    :back => @back()
    :pause => @toggle_pause()
    :pick(is_forward) => @pick(is_forward)
    :favor => @toggle_favorite()
    :skip => @skip_backlog()
    :catch_up => @catch_up()
    :unskip => @undo_skip()
  }
}

// What the feed has said, kept apart from the thread's own records.
data Said { parents: Map<Text, Text?> = Map(), deleted: Set<Text> = Set() }

fn Said.note(edit self, change: Change) {
  match change {
    :opening(id) => _ = @parents.get_or_insert("p{id}", none)
    :reply(id, parent) => _ = @parents.get_or_insert("p{id}", "p{parent}")
    :edited(_) => {}
    :deleted(id) => _ = @deleted.add("p{id}")
  }
}

test "whatever happens, posts are counted once and follow their parent or a notice" (
  steps: List<Step>,
) {
  var reader = reader_of(""), said = Said {}, shown = List<Text>()
  for step in steps {
    if step is :arrive(changes) {
      for change in changes { said.note(change) }
    }

    reader.apply(step)
    if reader.thread.history.size > shown.size {
      id = reader.reading()
      expect not shown.has(id) and not said.deleted.has(id)
      if said.parents[id] is some(parent) and not shown.has(parent) {
        context =
          reader.card(shown.size, 48).context.flat_map(row => row.map(run => run.text)).join("")
        expect context.contains("Parent missing") or context.contains("(skipped) @{parent}:")
        expect not context.contains("waiting")
      }

      shown.push(id)
    }

    counts = reader.thread.counts
    expect counts.deleted == said.parents.count((id, _) => said.deleted.has(id))
    expect counts.shown == shown.count(id => not said.deleted.has(id))
    expect counts.waiting + counts.skipped == said.parents.size - counts.deleted - counts.shown
    expect reader.branches.backlogs.sum(backlog => backlog.waiting) == counts.waiting
  }
}

test "coming back another day doesn't change what's read next" {
  var reader = reader_of(loud)
  for _ in 0..each(0..8) { reader.forward() }
  if each(false, true) { reader.toggle_favorite() }
  if each(false, true) { reader.skip_backlog() }
  var resumed = reader.next_day(events(loud))
  expect resumed.reading() == reader.reading() and resumed.read_on() == reader.read_on()
}

test "a post that has gone from the file keeps its place, and isn't shown again if it returns" {
  var reader = reader_of("r a>r b>r")
  for _ in 0..2 { reader.forward() }
  var resumed = reader.next_day(events("r b>r"))
  expect resumed.reading() == "a" and resumed.thread.counts == Counts { shown: 1, waiting: 1 }
  resumed.receive(events("a>r"))
  expect resumed.read_on() == "b"
}

test "a post that returns gets its whole time, paused or not, unless it has been deleted" {
  var reader = reader_of("")
  reader.receive([long_post("r", 2)])
  reader.tick(0s)
  var resumed = reader.next_day([])
  spent = each(0s, 2s, 1h)
  resumed.tick(spent)
  if each(false, true) { resumed.toggle_pause() }

  // The notice has 36 columns.
  (deletion, left) = each(("", 5s), ("-r", 2500ms - spent))
  resumed.receive([long_post("r", 2)] + events("{deletion} a>r"))
  resumed.check_time_left(left)
}

test "a place that contradicts itself is refused" {
  place = each(
    Place { shown: ["a", "a"] },
    Place { shown: ["a"], skipped: ["a"] },
    Place { shown: ["a"], entry: 1 },
  )
  expect Reader.resumed(place) is none
}

test "whatever happened, the next day starts with the same place and counts" (steps: List<Step>) {
  var reader = reader_of(""), file = List<Event>()
  for step in steps {
    reader.apply(step)
    file.append(step.events())
  }

  resumed = reader.next_day(file)
  expect resumed.place() == reader.place() and resumed.thread.counts == reader.thread.counts
  expect resumed.reading() == reader.reading()
}

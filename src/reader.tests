import ./event { NewPost }
import ./samples { events }

fn reader_of(script: Str) -> Reader {
  var reader = Reader.new()
  reader.change_speed(1)  // At 240 words a minute, 24 columns take a second.
  reader.resize(Page { columns: 48, rows: 3 })
  reader.receive(events(script))
  reader
}

fn Reader.reading(self) -> Text {
  position = @position else return ""
  @thread.posts[@thread.history[position.entry]].id
}

// With its heading, this post has a row more than it has lines.
fn long_post(id: Str, lines: Size) -> Event {
  :post(NewPost { id, parent: none, author: "", text: "{"x".repeat(48)}\n".repeat(lines) })
}

test "a post stays for a time that depends on its length" {
  lines = each(1, 2)
  var reader = reader_of("")
  reader.receive([long_post("r", lines)] + events("a>r"))
  reader.tick(0s)
  reader.tick(1s + 2s * lines - 1ms)
  expect reader.reading() == "r"
  reader.tick(100ms)
  expect reader.reading() == "a"
}

test "a long post is read a page at a time" {
  var reader = reader_of("")
  reader.receive([long_post("r", 6)] + events("a>r"))
  for (entry, row) in [(0, 0), (0, 3), (0, 6), (1, 0)] {
    reader.tick(1h)
    expect reader.position is some(position) and position.entry == entry and position.row == row
  }
}

test "a quiet spell doesn't save up a burst" {
  var reader = reader_of("r")
  reader.tick(0s)
  reader.tick(1h)
  reader.receive(events("a>r b>r"))
  reader.tick(0s)
  reader.tick(100ms)
  expect reader.reading() == "a"
}

test "a pause stops the clock, and a step still works" {
  var reader = reader_of("r a>r b>r")
  reader.tick(0s)
  reader.toggle_pause()
  reader.tick(1h)
  expect reader.reading() == "r"
  reader.forward()
  reader.tick(1h)
  reader.toggle_pause()
  reader.tick(100ms)
  expect reader.reading() == "a"
}

test "deleting or editing the post that's being read doesn't cut its time short" {
  var reader = reader_of("")
  reader.receive([long_post("r", 6)] + events("a>r"))
  reader.tick(0s)
  reader.forward()
  reader.receive(events(each("-r", "~r")))
  reader.tick(6s)
  expect reader.position == Position { entry: 0, row: 3 }
  reader.tick(2s)
  expect reader.reading() == "a"
}

test "looking back pauses, and reading on doesn't release anything until it has caught up" {
  var reader = reader_of("r a>r b>r c>r")
  for _ in 0..3 { reader.forward() }
  for _ in 0..5 { reader.back() }
  expect reader.is_paused and reader.reading() == "r" and reader.posts_ahead() == 2
  reader.toggle_pause()
  reader.tick(1h)
  expect reader.reading() == "a" and reader.thread.counts.waiting == 1
  reader.go_to_newest()
  expect reader.reading() == "b"
}

test "a resize starts the post again, and nothing is released while there's no room" {
  var reader = reader_of("")
  reader.receive([long_post("r", 4)] + events("a>r"))
  for _ in 0..2 { reader.forward() }
  reader.resize(none)
  reader.tick(1h)
  expect reader.position == Position { entry: 0, row: 0 } and reader.thread.counts.shown == 1
}

test "the speed stops at its ends" {
  var reader = Reader.new()
  for _ in 0..99 { reader.change_speed(-1) }
  expect reader.speed == 40
  for _ in 0..99 { reader.change_speed(1) }
  expect reader.speed == 1000
}

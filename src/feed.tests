import system { FakeDisk }
import ./feed_identity { OtherConversation }

with Fs, Disk, FileInfo, FileControl = FakeDisk.new()

const byte_order_mark = "\u{feff}"

fn line(id: Str) -> Text { `{"id":"ID","text":"é {}"}`.replace("ID", id) + "\n" }

fn write(text: Str) { Fs.files["feed"] = copy text.bytes }

fn Feed.new_ids(edit self) -> Text {
  @poll().map(event => if event is :post(post) { copy post.id } else { "?" }).join(" ")
}

test "each event is read once, wherever the writer stops" {
  whole = "{byte_order_mark}{line("a")}\n{line("b").trim()}\r\n{line("c").trim()}"
  cut = each(0..90)
  var feed = Feed.new("feed")
  Fs.files["feed"] = copy whole.bytes.first_items(cut)
  first = feed.new_ids()
  write(whole)
  expect "{first} {feed.new_ids()}".trim() == "a b c"
  write("{whole}\n{line("d")}")
  expect feed.new_ids() == "d" and feed.new_ids() == "" and feed.bad_lines() is none
}

test "a bad line is reported, and the rest are read" {
  write("{line("a")}oops\n{line("b")}\{\"id\":\"c\"}\n{line("d")}")
  var feed = Feed.new("feed")
  expect feed.new_ids() == "a b d"
  expect feed.bad_lines() is some(bad) and bad.count == 2 and bad.last_number == 4
}

test "a line's events are taken up to its first fault, all at once or a byte at a time" {
  braces = `{"id":1,"parent":0,"text":"a}{b"}`
  whole = "{line("0")}{braces} {line("2").trim()}oops{line("3")}{line("4")}"
  var feed = Feed.new("feed"), ids = ""
  for size in each(1, whole.size)..=whole.size {
    Fs.files["feed"] = copy whole.bytes[..size]
    ids.add(" {feed.new_ids()}")
  }

  expect ids.words().list().join(" ") == "0 1 2 4"
  expect feed.bad_lines() is some(bad) and bad.count == 1 and bad.last_number == 2
}

table Piece | text: Str {
  post      | `{"id":"ID","text":"é"}`
  braces    | `{"id":"ID","text":"}{]"}`
  escapes   | `{"id":"ID","text":"\"}\\"}`
  nested    | `{"likes":[{"id":1,"text":""},{}],"type":"delete","id":"ID"}`
  no_text   | `{"id":"ID"}`
  in_list   | `[{"id":"ID","text":""}]`
  start     | `{"id":"ID","text":"`
  end       | `"}`
  close     | `}`
  word      | "oops"
  mark      | byte_order_mark
  spaces    | " \t\r"
  newline   | "\n"
}

// Returns a line's events, by trying each length in turn, and whether anything is then left of it.
fn model_line(text: [u8]) -> (List<Event>, Bool) {
  var events = List<Event>(), rest = (text.strip_prefix(byte_order_mark) else text).trim(), size = 1
  while size <= rest.size and (events.is_empty() or rest[0] == '{') {
    found = event.parse(rest[..size]) catch _ {
      size += 1
      continue
    }

    events.push(found)
    rest = rest[size..].trim()
    size = 1
  }

  (events, not rest.is_empty())
}

// Returns a file's events, and the numbers of its bad lines.
fn model_file(file: [u8]) -> (List<Event>, List<Int>) {
  var events = List<Event>(), bad = List<Int>()
  lines = file.split('\n').list()
  for at, text in lines {
    (found, has_more) = model_line(text)
    events.append(found)
    if has_more and at + 1 < lines.size { bad.push(at + 1) }
  }

  (events, bad)
}

// Writes these many bytes at a time, and then the rest. Each poll has to agree with the model.
fn check_growing_file(pieces: [Piece], writes: [u8]) {
  whole = List.filled_by(pieces.size, at => pieces[at].text.replace("ID", "{at}")).join("")
  var feed = Feed.new("feed"), events = List<Event>(), size = 0
  for added in writes.map(count => Int(count)) + [whole.size] {
    size = min(size + added, whole.size)
    Fs.files["feed"] = copy whole.bytes[..size]
    events.append(feed.poll())
    (expected, bad) = model_file(whole.bytes[..size])
    expect events == expected
    expect (feed.bad_lines()?.count else 0) == bad.size
    expect feed.bad_lines()?.last_number == bad.last()
    if size == whole.size { break }
  }

  var next_day = Feed.new("feed", feed.identity)
  expect next_day.poll() == events and next_day.bad_lines() == feed.bad_lines()
}

test "a file that grows has the same events and bad lines, however it's written" (
  pieces: List<Piece>,
  writes: List<u8>,
) {
  check_growing_file(pieces, writes)
}

test "any two pieces of a line are read the same, whole or a byte at a time" {
  pieces = [each(Piece.all), each(Piece.all), :post, :newline, :post]
  check_growing_file(pieces, List.filled(each(0, 200), u8(1)))
}

test "a file that's rewritten is read again, whether it's shorter or longer" {
  write(line("a") + line("b") + line("c"))
  var feed = Feed.new("feed")
  expect feed.new_ids() == "a b c"
  write(line("a") + line("d"))
  expect feed.new_ids() == "a d"
  write(line("a") + line("e") + line("f"))
  expect feed.new_ids() == "a e f"
}

test "a bad line that's mended is read, though the file keeps its size" {
  rest = line("c").repeat(20)
  write(line("a") + line("b").replace("text", "txet") + rest)
  var feed = Feed.new("feed")
  expect feed.new_ids().starts_with("a c")
  write(line("a") + line("b") + rest)
  expect feed.new_ids().starts_with("a b c") and feed.bad_lines() is none
}

type FileChange = add_lines(u8) | replace_line(u8) | insert_line(u8) | cut_at(u8)

test "however the file changes, a poll leaves none of its events unread" (
  polls: List<List<FileChange>>,
) {
  // Every id has the same length, so that a line can change without moving the others.
  var feed = Feed.new("feed"), ids = List<Int>(), next_id = 1_000_000_000, seen = Set<Text>()
  for changes in polls {
    for change in changes {
      match change {
        :add_lines(count) => ids.append(List.filled_by(count % 32, at => next_id + at))
        :replace_line(at) => if not ids.is_empty() { ids[at % ids.size] = next_id }
        :insert_line(at) => ids.insert(min(Int(at), ids.size), next_id)
        :cut_at(at) => ids.truncate(at)
      }

      next_id += 32
    }

    write(line("first") + ids.map(id => line("{id}")).join(""))
    for id in feed.new_ids().words() { seen.add(id) }
    expect ids.all(id => seen.has("{id}")) and feed.bad_lines() is none
  }
}

test "another conversation isn't mixed in" {
  write(line("a"))
  var feed = Feed.new("feed")
  expect feed.new_ids() == "a"
  write(line("x") + line("y"))
  for _ in 0..2 { expect feed.poll() fails OtherConversation {} }
  write(line("a") + line("b"))
  expect feed.new_ids() == "a b"
}

// The lines in each group are one event, written in different ways.
const spellings: List<List<Text>> = [
  [
    `{"id":1,"text":"é"}`,
    `{"id":"1","text":"\u00e9"}`,
    `{"id":1.0,"text":"é"}`,
    `{ "text": "é", "id": 1, "likes": 3 }`,
    `{"type":"post","id":1,"parent":null,"text":"é"}`,
  ],
  [`{"id":2,"text":"é"}`],
  [`{"id":1,"text":"e"}`],
  [`{"id":1,"text":"é","author":"al"}`],
  [`{"id":1,"text":"é","parent":2}`, `{"id":1,"text":"é","parent":"2"}`],
  [`{"type":"edit","id":1,"text":"é"}`, `{"type":"edit","id":1,"text":"é","author":"al"}`],
  [`{"type":"edit","id":2,"text":"é"}`],
  [`{"type":"edit","id":1,"text":"e"}`],
  [`{"type":"delete","id":1}`, `{"type":"delete","id":1,"text":"é"}`],
  [`{"type":"delete","id":2}`],
]

test "it's another conversation just when the first event differs, however that's written" {
  (before, after) = (each(0..spellings.size), each(0..spellings.size))
  write(each(spellings[before]) + "\n")
  var feed = Feed.new("feed")
  expect feed.poll().size == 1
  write(each(spellings[after]) + "\n" + line("b"))
  if before == after {
    expect feed.new_ids().ends_with("b")
  } else {
    expect feed.poll() fails OtherConversation {}
  }
}

test "the identity in a saved place is still known, whichever version saved it" {
  of_line = "1dc6030dd5427cdecfc66eec6cf42ce53e95e464445679ea5c47f5f22f0913bc"
  of_event = "1a0d37bb843225971846233a8f9170ecf24066fee67782efb12c7a4913b8ba9c"
  write(line("a"))
  var feed = Feed.new("feed", each(of_line, of_event))
  expect feed.new_ids() == "a" and feed.identity == of_event
}

test "it carries on when a missing file comes back" {
  write(line("a"))
  var feed = Feed.new("feed")
  expect feed.new_ids() == "a"
  io.remove("feed")
  expect feed.poll() fails io.Error { reason: :missing, .. }
  write(line("a") + line("b"))
  expect feed.new_ids() == "b"
}

test "a line can be longer than one poll reads" {
  write(line("a") + " ".repeat(batch_bytes) + line("b"))
  var feed = Feed.new("feed")
  expect feed.new_ids() == "a" and feed.is_behind
  expect feed.new_ids() == "b" and not feed.is_behind
}

test "a file that's read again is given whole, wherever its polls end and whatever fails" {
  write(line("a") + line("x"))
  var feed = Feed.new("feed")
  expect feed.new_ids() == "a x"
  if each(false, true) {
    write(line("other"))
    expect feed.poll() fails OtherConversation {}
  }

  padded = ["a", "b", "c"].map(id => " ".repeat(each(0, batch_bytes)) + line(id)).join("")
  is_interrupted = each(false, true)
  loop {
    write(padded)
    ids = feed.new_ids()
    expect ids == if feed.is_behind { "" } else { "a b c" }
    if not feed.is_behind { break }
    if is_interrupted {
      io.remove("feed")
      expect feed.poll() fails io.Error { reason: :missing, .. }
    }
  }

  write(padded + line("d"))
  expect feed.new_ids() == "d"
}

test "a folder is refused as one" {
  io.make_folders("feed")
  var feed = Feed.new("feed")
  expect feed.poll() fails io.Error { reason: :is_folder, .. }
}

// How a copy differs from the one before it. The likes are in a field that's ignored.
type Difference = like(u8) | add_post | add_edit | add_deletion | reword_last_edit
type PollCount = Int where 1 <= it <= 4

// A copy that's written in place may be polled when it has only this many of its bytes.
data NewCopy {
  differences: List<Difference>,
  is_renamed: Bool,
  half_written: u8?,
  polls: PollCount,
}

type NewCopies = List<NewCopy> where 1 <= it.size <= 6 and it.all(new => new.differences.size <= 4)

// What a file says, or what has been heard of it. Each edit of post 0 is a higher number.
data News { posts: Size = 0, deletions: Size = 0, edit_number: Int = 0 }

fn News.hear(edit self, found: Event) {
  match found {
    :post(new) => @posts = max(@posts, 1 + (new.id.to_int() else panic("a torn id")))
    :edited(_, text) => @edit_number = text.to_int() else panic("a torn edit")
    :deleted(id) => @deletions = max(@deletions, id.to_int() else panic("a torn id"))
  }
}

// No poll may leave the post with an edit that had been replaced. But a half-written file may end
// on one that has never been heard, and that can't be told from a new edit.
fn News.hear_poll(edit self, edit feed: Feed, edit edits_heard: Set<Int>, are_whole: Bool) {
  before = @edit_number
  for found in feed.poll() { @hear(found) }
  is_new = edits_heard.add(@edit_number)
  expect @edit_number >= before or (is_new and not are_whole)
  expect feed.bad_lines() is none
}

fn edit_line(number: Int) -> Text { `{"type":"edit","id":0,"text":"` + number.zero_pad(9) + `"}` }

// A program that keeps saving the whole conversation.
data Exporter { lines: List<Text> = [], news: News = News {} }

fn Exporter.change(edit self, difference: Difference) {
  match difference {
    :like(at) => {
      edit liked = @lines[at % @lines.size]
      liked = liked.replace(`"likes":9`, `"likes":99`)
    }
    :add_post => {
      @lines.push(`{"likes":9,"text":"","id":"` + "{@news.posts}\"}")
      @news.posts += 1
    }
    :add_edit | :reword_last_edit => {
      last = @lines.find(edit_line(@news.edit_number))
      @news.edit_number += 1
      if difference is :reword_last_edit and last is some(at) {
        @lines[at] = edit_line(@news.edit_number)
      } else {
        @lines.push(edit_line(@news.edit_number))
      }
    }
    :add_deletion => {
      @news.deletions += 1
      @lines.push(`{"type":"delete","id":` + "{@news.deletions}}")
    }
  }
}

// The exporter's file takes a few of these to read.
const small_batch = 200

fn Exporter.new() -> Exporter {
  var exporter = Exporter {}
  for difference in [Difference.add_post, :add_edit] { exporter.change(difference) }
  for _ in 0..20 { exporter.change(:add_post) }
  exporter
}

fn Exporter.text(self) -> Text { @lines.join("\n") + "\n" }

// There's time to finish one reading of the file, look it over for a change, start a reading that
// the next copy interrupts, and make one that none can.
fn Exporter.polls_allowed(self) -> Int { 4 * @text().size.ceil_div(small_batch) }

test "however often complete copies come, what each one adds is soon read" (copies: NewCopies) {
  var exporter = Exporter.new(), heard = News {}, edits_heard = Set<Int>()
  var feed = Feed { path: "feed", identity: none, batch_size: small_batch }
  are_whole = copies.all(new => new.is_renamed or new.half_written is none)

  var at_each_poll = List<News>()
  for round in 0..30 {
    new = copies[round % copies.size]
    for difference in new.differences { exporter.change(difference) }
    if not new.is_renamed and new.half_written is some(size) {
      write(exporter.text().first_bytes(size))
      heard.hear_poll(edit feed, edit edits_heard, are_whole)
    }

    if new.is_renamed { io.save("feed", exporter.text()) } else { write(exporter.text()) }
    for _ in 0..new.polls {
      at_each_poll.push(exporter.news)
      heard.hear_poll(edit feed, edit edits_heard, are_whole)

      // Unless they're whole, the feed could meet a half-written copy each time that it looks.
      if are_whole and at_each_poll.get(at_each_poll.size - exporter.polls_allowed()) is some(due) {
        expect heard.posts >= due.posts and heard.deletions >= due.deletions
        expect heard.edit_number >= due.edit_number
      }
    }
  }

  for _ in 0..exporter.polls_allowed() { heard.hear_poll(edit feed, edit edits_heard, are_whole) }
  expect heard == exporter.news
}

test "an old edit doesn't come back from a copy that's half written, but a new one does" {
  var feed = Feed.new("feed"), heard = News {}
  for (edits, latest) in [("12", 2), ("1", 2), ("12", 2), ("121", 1), ("3", 3), ("", 3), ("2", 2)] {
    write(line("0") + edits.char_list().map(digit => edit_line(Int(digit) - Int('0'))).join("\n"))
    for found in feed.poll() { heard.hear(found) }
    expect heard.edit_number == latest
  }
}

test "a copy is given whole, even if a poll found the file empty first" {
  var feed = Feed { path: "feed", identity: none, batch_size: line("a").size }
  for (file, polls) in [(line("a"), "a"), ("", ""), (line("a") + line("b"), ",a b")] {
    write(file)
    for ids in polls.split(',') { expect feed.new_ids() == ids }
  }
}

// Runs the view with no terminal, and reads what it draws, for the other tests.
import extra/term_ui as ui
import extra/tui { Frame }
import ./event { Event }
import ./layout { Layout }
import ./reader { Reader }
import ./samples { come_back, events }
import ./view

pub const up = "\x1b[A"
pub const down = "\x1b[B"
pub const right = "\x1b[C"
pub const left = "\x1b[D"
pub const end = "\x1b[F"
pub const escape = "\x1b"

// A screen has the usual size unless a test gives another.
const usual = (80, 24)
pub const smallest = (44, 14)
pub const large = (100, 30)

// `file` has every event that has arrived.
pub data Screen { reader: Reader, session: ui.Session, file: List<Event> = [] }

pub fn Screen.of(script: Str, size: (Int, Int) = usual) -> Screen {
  var screen = Screen { reader: Reader.new(), session: ui.Session.new(size) }
  _ = screen.receive(events(script))
  screen
}

// The reader has paused on the opening post.
pub fn Screen.paused_on(file: [Event], size: (Int, Int) = usual) -> Screen {
  var screen = Screen.of("", size)
  _ = screen.receive(file)
  _ = screen.press("n ")
  screen
}

// Returns the frame with its colors. Most tests need only its text, from `look`.
pub fn Screen.draw(edit self) -> Frame {
  @session.render((edit provider) => with ui.View = edit provider {
    view.show(edit @reader, "feed", "")
  })
}

pub fn Screen.look(edit self) -> Snapshot {
  frame = @draw()
  Snapshot { text: frame.text(), columns: frame.columns, rows: frame.rows }
}

pub fn Screen.press(edit self, keys: Str) -> Snapshot {
  @session.send_keys(keys, uses_alt: false)
  @look()
}

pub fn Screen.receive(edit self, arrived: [Event]) -> Snapshot {
  @reader.receive(arrived)
  @file.extend(arrived)
  @look()
}

pub fn Screen.resize(edit self, size: (Int, Int)) -> Snapshot {
  @session.resize(size)
  @look()
}

// Quits and comes back another day, when the file has gained the events in `meanwhile`.
pub fn Screen.start_again(edit self, meanwhile: Str = "") {
  @file.append(events(meanwhile))
  @reader = come_back(@reader, @file)
  _ = @look()
}

// Presses `n` this many times, and returns the ids of the posts that it gave.
pub fn Screen.read(edit self, count: Size) -> Text {
  var ids = List<Text>()
  for _ in 0..count { ids.push(@press("n").page()[0].trim_prefix("@")) }
  ids.join(" ")
}

// Lets time pass until the page turns, and returns how long that took.
pub fn Screen.wait_for_turn(edit self) -> Duration {
  position = @reader.position
  for ticks in 1..=1000 {
    @reader.tick(100ms)
    if @reader.position != position { return 100ms * ticks }
  }

  panic("the page didn't turn")
}

// What was on the screen at one moment. It knows its size, and so where each part of it is.
pub data Snapshot { text: Text, columns: Size, rows: Size }

pub fn Snapshot.contains(self, text: Str) -> Bool { @text.contains(text) }

pub fn Snapshot.lines(self) -> List<Str> { @text.lines() }

pub fn Snapshot.layout(self) -> Layout { Layout.of(@columns, @rows) else panic("it's too small") }

pub fn Snapshot.row_of(self, text: Str) -> Int? { @lines().find_where(line => line.contains(text)) }

// Returns the row that holds this text, with single spaces between its words.
pub fn Snapshot.line_with(self, text: Str) -> Text {
  single_spaced(@lines()[@row_of(text) else panic("no {text} in {@text}")])
}

// Returns the rows of the list of branches, with single spaces between their words.
pub fn Snapshot.list(self) -> List<Text> {
  @lines().filter_map(line => {
    start = try (line.find_bytes("  ●") else line.find_bytes("  ★"))
    single_spaced(line[start..])
  })
}

// Returns the rows that show the conversation, without the list of branches beside them.
pub fn Snapshot.pane(self) -> List<Text> {
  @lines()[@layout().pane_top..@layout().hint_row()].map(line => copy line.cut_text("  ").0)
}

pub fn Snapshot.pane_contains(self, text: Str) -> Bool { @pane().join("\n").contains(text) }

// Returns the rows of the post that's being read, from the reading line down.
pub fn Snapshot.page(self) -> List<Text> {
  @pane().last_items(@layout().page().rows).filter_map(line => copy (try line.strip_prefix("┃ ")))
}

// Returns the words on the ruled line that's above the branch's name.
pub fn Snapshot.hint(self) -> Text { @lines()[@layout().hint_row()].replace("─", "").trim() }

pub fn single_spaced(text: Str) -> Text { text.words().list().join(" ") }

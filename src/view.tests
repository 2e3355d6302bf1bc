// A Session runs the view with no terminal.
import ./event { NewPost }
import ./samples { events }

const up = "\x1b[A"
const down = "\x1b[B"
const right = "\x1b[C"
const left = "\x1b[D"

type Screen { reader: Reader, session: ui.Session }

fn Screen.of(script: Str, size: (Int, Int) = (80, 24)) -> Screen {
  var screen = Screen { reader: Reader.new(), session: ui.Session.new(size) }
  screen.reader.receive(events(script))
  _ = screen.press("")
  screen
}

// Returns the text on the screen after these keys are typed.
fn Screen.press(edit self, keys: Str) -> Text {
  @session.send_keys(keys, uses_alt: false)
  frame = @session.render((edit provider) => with ui.View = edit provider {
    show(edit @reader, "feed", "")
  })

  frame.text()
}

fn row_of(screen: Str, text: Str) -> Int? { screen.lines().find_where(line => line.contains(text)) }

test "the screen shows the counts, the post and the keys, at its smallest too" {
  var screen = Screen.of("r a>r b>r c>r -c", each((80, 24), (44, 14)))
  text = screen.press(down + down)
  expect text.contains("1 waiting · 2 shown") and text.contains("0 skipped · 1 deleted")
  expect text.contains("┃ Text of a") and text.contains("q quit")
  expect not text.contains("Text of b")
}

test "the keys pause, scroll and change the speed" {
  var screen = Screen.of("r a>r b>r")
  expect screen.press(" ").contains("PAUSED") and screen.press(" ").contains("reading")
  expect screen.press("jjj").contains("caught up")
  text = screen.press(up + "k")
  expect text.contains("┃ Text of r") and text.contains("2 more shown") and text.contains("PAUSED")
  expect screen.press("\x1b[F").contains("┃ Text of b")
  expect screen.press("++-").contains("240 words/min")
}

test "edits and deletions leave the post that's being read on its row" {
  var screen = Screen.of("r a>r b>a c>b d>c")
  row = row_of(screen.press("jjjjjkk"), "┃ @b")
  id = each("r", "a", "b", "c")
  screen.reader.receive([:edited(id, "Much\nlonger\n".repeat(30))])
  expect row is not none and row_of(screen.press(""), "┃ @b") == row

  screen.reader.receive([:deleted(id)])
  text = screen.press("")
  expect row_of(text, if id == "b" { "┃ [This post was deleted]" } else { "┃ @b" }) == row
  expect not text.contains("longer")
}

test "every line of a long post comes into view" {
  var screen = Screen.of("", (44, 14))
  text = List.filled_by(20, line => "<{line}>").join("\n")
  screen.reader.receive([:post(NewPost { id: "r", parent: none, author: "al", text })])
  var seen = screen.press("j")
  expect seen.contains("this post goes on")
  for _ in 0..10 { seen.add(screen.press("j")) }
  expect text.lines().all(line => seen.contains(line))
}

test "n leaves a long post without paging through it" {
  var screen = Screen.of("r a>r")
  screen.reader.receive([:edited("r", "On and on\n".repeat(500))])
  expect screen.press("j").contains("n for the next") and screen.press("n").contains("┃ Text of a")
}

test "a post can't send commands to the terminal" {
  var screen = Screen.of("")
  screen.reader.receive([:post(NewPost { id: "r", parent: none, author: "\x07", text: "\x1b[2J" })])
  expect screen.press("j").contains("┃ ?\n┃ ?[2J")
}

test "nothing is shown on a screen that's too small to read it" {
  var screen = Screen.of("r", each((43, 24), (80, 13)))
  expect screen.press("j").contains("Needs 44×14") and screen.reader.thread.counts.shown == 0
}

test "any text can be drawn on a screen of any size" (columns: u8, rows: u8, text: Text) {
  var screen = Screen.of("a>r b>r", (Int(columns), Int(rows)))
  screen.reader.receive([:post(NewPost { id: "r", parent: none, author: text, text })])
  _ = screen.press("jjjk{right}fsu")
}

// Returns the row that holds this text, with single spaces between its words.
fn line_with(screen: Str, text: Str) -> Text {
  screen.lines()[row_of(screen, text) else panic("no {text} in {screen}")].words().list().join(" ")
}

test "the list shows each branch's backlog, and quotes no post that's still waiting" {
  var screen = Screen.of("r a>r a1>a a2>a b>r")
  text = screen.press("jj")
  expect line_with(text, "● @a") == "● @a: Text of a 2" and line_with(text, "● @b") == "● @b 1"
}

test "a picked branch can be favored, skipped and brought back, on a narrow screen too" {
  var screen = Screen.of("r a>r a1>a a2>a b>r", each((80, 24), (44, 14)))
  expect screen.press("j{right}f{right}").contains("★ @a")
  expect screen.press("s").contains("1 waiting · 1 shown")
  expect line_with(screen.press(left), "0 waiting,") == "★ @a 0 waiting, 3 skipped"
  expect screen.press("u").contains("4 waiting · 1 shown")
  _ = screen.press("{right}\x1b")
  expect screen.reader.picked_head() is none
}

test "a long list scrolls to the picked branch" {
  var screen = Screen.of("r " + List.filled_by(40, n => "p{n}>r").join(" "))
  expect screen.press("j").contains("and 24 more")
  text = screen.press(left)
  expect text.contains("● @p38") and not text.contains("● @p0 ")
}

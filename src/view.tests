// The screen as a whole, and the keys that move through it. The view_*.tests files have the rest.
import ./event { NewPost }
import ./screen { Screen, down, end, right, single_spaced, smallest, up }

test "the screen shows the counts, the post and the keys, at its smallest too" {
  var screen = Screen.of("r a>r b>r c>r -c", each((80, 24), smallest))
  snapshot = screen.press(down + down)
  expect snapshot.contains("1 waiting · 2 shown") and snapshot.contains("0 skipped · 1 deleted")
  expect snapshot.contains("┃ Text of a") and snapshot.contains("q quit")
  expect not snapshot.contains("Text of b")
}

test "the help names every key, at every width" {
  var screen = Screen.of("r", (each(44..=100), each(14, 30)))
  expect single_spaced(screen.look().text)
    .ends_with("space pause ↑↓ scroll ←→ branch f favor s skip c catch up u undo +- speed q quit")
}

test "the keys pause, scroll and change the speed" {
  var screen = Screen.of("r a>r b>r")
  expect screen.press(" ").contains("PAUSED") and screen.press(" ").contains("reading")
  expect screen.press("jjj").contains("caught up")
  snapshot = screen.press(up + "k")
  expect snapshot.contains("┃ Text of r")
    and snapshot.contains("2 more shown")
    and snapshot.contains("PAUSED")
  expect screen.press(each(end, "G")).contains("┃ Text of b")
  expect screen.press("++-").contains("240 words/min")
}

test "edits and deletions leave the post that's being read on its row" {
  var screen = Screen.of("r a>r b>a c>b d>c")
  row = screen.press("jjjjjkk").row_of("┃ @b")
  id = each("r", "a", "b", "c")
  edited = screen.receive([:edited(id, "Much\nlonger\n".repeat(30))])
  expect row is not none and edited.row_of("┃ @b") == row

  snapshot = screen.receive([:deleted(id)])
  expect snapshot.row_of(if id == "b" { "┃ [This post was deleted]" } else { "┃ @b" }) == row
  expect not snapshot.contains("longer")
}

test "every line of a long post comes into view" {
  var screen = Screen.of("", smallest)
  text = List.filled_by(20, line => "<{line}>").join("\n")
  _ = screen.receive([:post(NewPost { id: "r", parent: none, author: "al", text })])
  var seen = screen.press("j").text
  expect seen.contains("this post goes on")
  for _ in 0..10 { seen.add(screen.press("j").text) }
  expect text.lines().all(line => seen.contains(line))
}

test "paging through wrapped text shows each character once, at any width" {
  size = (each(44, 79, 80, 200), each(14, 24))
  filler = each(" word ", "x", "日本語", "👩‍👩‍👧", "e\u{301}", "\t", "\x07", "\r\n")
  text = List.filled_by(300, number => "{number}").join(filler)
  var screen = Screen.of("", size), seen = ""
  _ = screen.receive([:post(NewPost { id: "r", parent: none, author: "al", text })])
  layout = screen.look().layout()
  loop {
    page = screen.press("j")
    for row in page.lines()[..layout.hint_row()].last_items(layout.page().rows) {
      seen.add(row.trim_prefix("┃").replace(" ", ""))
    }

    if not page.contains("this post goes on") { break }
  }

  last_page = screen.look()
  expect screen.press("j") == last_page
  expect seen == "al" + text.words().list().join("").replace("\x07", "?")
}

test "n leaves a long post without paging through it" {
  var screen = Screen.of("r a>r")
  _ = screen.receive([:edited("r", "On and on\n".repeat(500))])
  expect screen.press("j").contains("n for the next") and screen.press("n").contains("┃ Text of a")
}

test "a post can't send commands to the terminal" {
  var screen = Screen.of("")
  _ = screen.receive([:post(NewPost { id: "r", parent: none, author: "\x07", text: "\x1b[2J" })])
  expect screen.press("j").contains("┃ ?\n┃ ?[2J")
}

test "nothing is shown on a screen that's too small to read it" {
  var screen = Screen.of("r", each((43, 24), (80, 13)))
  expect screen.press("j").contains("Needs 44×14") and screen.reader.thread.counts.shown == 0
}

test "any text can be drawn on a screen of any size" (columns: u8, rows: u8, text: Text) {
  var screen = Screen.of("a>r b>r", (Int(columns), Int(rows)))
  _ = screen.receive([:post(NewPost { id: "r", parent: none, author: text, text })])
  _ = screen.press("jjjk{right}fsucu")
}

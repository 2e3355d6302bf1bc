// The preview of a picked branch, as it's drawn.
import ./samples { events, reply_saying, steps, terse_events }
import ./screen { Screen, escape, large, left, right, smallest }

// The reader has paused on a1, with four lone replies and three replies to a1 waiting.
fn Screen.on_a1(size: (Int, Int) = large) -> Screen {
  var screen =
    Screen.paused_on(terse_events("0 r1>0 r2>0 r3>0 r4>0 r5>0 a1>0 a2>a1 a3>a1 a4>a1"), size)
  expect screen.press("nn").page() == ["@a1", "Ta1."]
  screen
}

test "a pick previews its branch, and changes no count and no turn" {
  var screen = Screen.on_a1()
  for (key, hint) in [
    ("", ""),
    (right, "preview @r5: Tr5."),
    (right, "preview @a4: Ta4."),
    (escape, ""),
  ] {
    snapshot = screen.press(key)
    expect snapshot.hint() == hint
      and snapshot.contains("\n7 waiting · 3 shown · 0 skipped · 0 deleted")
  }

  expect screen.read(7) == "r2 a2 r3 a3 r4 a4 r5"
}

test "the preview keeps up with arrivals, edits and deletions, paused or not" {
  var screen = Screen.on_a1()
  _ = screen.press(left + each("", " "))
  expect screen.receive(terse_events("a5>a1")).hint() == "preview @a5: Ta5."
  expect screen.receive([:edited("a5", "Clouds!")]).hint() == "preview @a5: Clouds!"
  expect screen.receive(events("~a2")).hint() == "preview @a5: Clouds!"
  snapshot = screen.receive(events("-a5"))
  expect snapshot.hint() == "preview @a4: Ta4."
  expect snapshot.contains("\n7 waiting · 3 shown · 0 skipped · 1 deleted")
}

test "a post is previewed until it's released" {
  var screen = Screen.on_a1()
  _ = screen.press(left)
  expect screen.read(5) == "r2 a2 r3 a3 r4" and screen.look().hint() == "preview @a4: Ta4."
  expect screen.read(1) == "a4" and screen.look().hint() == ""
  expect screen.press("k").hint() == "↓ 1 more shown · End for the newest"
}

test "a skipped branch has no preview until it's brought back" {
  var screen = Screen.on_a1()
  expect screen.press("{left}s").hint() == ""
  snapshot = screen.press(left)
  expect snapshot.hint() == "" and snapshot.contains("0 waiting, 3 skipped")
  expect screen.press("u{left}").hint() == "preview @a4: Ta4."
}

test "a preview takes the hint's place, and moves nothing else, at any size" {
  size = (each(44, 79, 80, 200), each(14, 15, 30))
  var screen = Screen.on_a1(size)
  _ = screen.receive([
    :edited("a1", steps(1, 20).join("\n")),
    :edited("a4", "one\ntwo" + " more".repeat(100)),
  ])

  before = screen.press("j")
  expect before.hint().contains("this post goes on")
  after = screen.press(left)
  hint = after.hint()
  expect hint.starts_with("preview @a4: one two more") and hint.ends_with("…")
  for row, line in before.lines() {
    expect row == before.layout().hint_row() or after.lines()[row] == line
  }

  expect screen.press(escape) == before
}

test "a preview gives away no reply ahead of its parent, or of a notice" {
  size = each(smallest, large)
  var screen = Screen.on_a1(size)
  _ = screen.press(left)
  expect screen.receive(terse_events("a5>a4")).hint() == "preview @a4: Ta4."
  expect screen.receive(events("-a4")).hint() == "preview [Parent missing] @a5: Ta5."
}

test "the pages turn just when they would have with no preview" {
  var screen = Screen.on_a1(), untouched = Screen.on_a1()
  expect screen.press(" ") == untouched.press(" ")
  for _ in 0..7 {
    screen.reader.tick(500ms)
    untouched.reader.tick(500ms)
    expect screen.press(right).hint().starts_with("preview")
    expect screen.wait_for_turn() == untouched.wait_for_turn()
    expect screen.look().page() == untouched.look().page()
  }
}

test "a preview makes one space of any gap, but a quote keeps no-break spaces" {
  first = reply_saying("a", "0", "one\u{a0}\u{a0}two   three")
  var screen = Screen.paused_on(terse_events("0") + [first] + terse_events("x>0 b>a"))
  expect screen.press(right).hint() == "preview @a: one two three"
  expect screen.read(3) == "a x b"
  expect screen.look().pane_contains("↱ @a: one\u{a0}\u{a0}two three\n┃ @b")
}

// Catching up, undoing that, and the context of the replies that it leaves, as they're drawn.
import ./event { Event, NewPost }
import ./samples { big_event, events, reply_saying, steps, terse_events }
import ./screen { Screen, large, left, right, smallest }
import ./thread { Status }

fn Screen.ids_that_are(self, status: Status) -> Text {
  @reader.thread.posts.filter(post => post.status() == status).map(post => post.id).join(" ")
}

test "catching up keeps the last three of each branch, and quotes a skipped parent" {
  var screen = Screen.paused_on(events(big_event), large)
  snapshot = screen.press("c")
  expect snapshot.contains("PAUSED") and snapshot.page() == ["@0", "Text of 0"]
  expect snapshot.contains("\n8 waiting · 1 shown · 48 skipped · 0 deleted")
  expect screen.read(2) == "r48 a2"
  expect screen.look().pane_contains("(skipped) @a1: Text of a1\n┃ @a2")
  expect screen.read(6) == "b1 r49 a3 b2 r50 a4"
}

test "undoing a catch-up another day brings back just its own posts, wherever they are by then" {
  var screen = Screen.paused_on(events(big_event), large)
  expect screen.press("{left}scc").contains("\n6 waiting · 1 shown · 50 skipped · 0 deleted")
  _ = screen.receive(events("-r5 x>r7"))
  screen.start_again()
  expect screen.press("u").contains("\n54 waiting · 1 shown · 2 skipped · 1 deleted")
  expect screen.ids_that_are(:skipped) == "b1 b2" and screen.look().list().has("● @r7 2")
}

test "undoing a skip brings back what a catch-up had skipped in that branch too" {
  replies = List.filled_by(100, at => "{at + 1}>0").join(" ")
  var screen = Screen.paused_on(terse_events("0 {replies}"))
  expect screen.press("nc").contains("\n3 waiting · 2 shown · 96 skipped · 0 deleted")
  expect screen.press("s").contains("\n0 waiting · 2 shown · 99 skipped · 0 deleted")
  expect screen.press("u").contains("\n99 waiting · 2 shown · 0 skipped · 0 deleted")
}

test "catching up keeps the favorite's posts, and twenty others" {
  var script = "0"
  for letter in "a b c d e f g h i j".words() {
    script.add(" {letter}1>0")
    for number in 2..=5 { script.add(" {letter}{number}>{letter}1") }
  }

  var screen = Screen.paused_on(events(script), large)
  expect screen.press("nfc").contains("\n24 waiting · 2 shown · 25 skipped · 0 deleted")
  expect screen.ids_that_are(:waiting)
    == "a2 a3 a4 a5 d4 d5 e3 e4 e5 f3 f4 f5 g3 g4 g5 h3 h4 h5 i3 i4 i5 j3 j4 j5"
}

test "catching up and undoing it leave my page and a waiting edit alone" {
  opening = NewPost { id: "0", parent: none, author: "@0", text: steps(1, 20).join("\n") }
  var screen = Screen.paused_on([Event.post(opening)] + events(big_event)[1..], smallest)
  expect screen.press("j").page() == steps(2, 3)
  _ = screen.receive(events("~0"))
  for (key, waiting, skipped) in [("c", 8, 48), ("u", 56, 0)] {
    snapshot = screen.press(key)
    expect snapshot.page() == steps(2, 3) and snapshot.contains("edit waiting")
    expect snapshot.contains("c catch up")
    expect snapshot.contains("\n{waiting} waiting · 1 shown\n{skipped} skipped · 0 deleted")
  }
}

// The reader has paused on the opening post and caught up, which skipped a, b and c.
fn Screen.past_the_bridge() -> Screen {
  first = reply_saying("a", "0", "Is the bridge closed?")
  rest = terse_events("b>a c>b d>c e>d f>e x>0 y>0 z>0")
  var screen = Screen.paused_on(terse_events("0") + [first] + rest)
  _ = screen.press("c")
  screen
}

test "a deep reply has a quote of its branch's first post, though that was skipped" {
  var screen = Screen.past_the_bridge()
  about = "\n\n┆ ⋮ (skipped) @a: Is the bridge closed?\n"
  expect screen.press("n")
    .pane_contains("{about}┆ [Earlier posts are missing from view]\n┆ ↱ (skipped) @c: Tc.\n┃ @d")
  snapshot = screen.press("nn")
  expect snapshot.pane_contains("{about}┆ ↱ @d: Td.\n┃ @e")
  expect snapshot.contains("\n3 waiting · 4 shown · 3 skipped · 0 deleted")
  deleted = screen.receive(events("-a"))
  expect not deleted.contains("@a") and not deleted.contains("bridge")
}

test "a preview tells a parent that was skipped from one that's missing" {
  var screen = Screen.past_the_bridge()
  expect screen.press(right + right).hint() == "preview [Parent skipped] @d: Td."
  expect screen.receive(events("-c")).hint() == "preview [Parent missing] @d: Td."
}

test "quotes get reading time only above a reply whose parent was skipped" {
  var screen = Screen.past_the_bridge()
  _ = screen.press(" ")
  _ = screen.wait_for_turn()
  for (heading, time) in [("@d", 5600ms), ("@x", 1400ms), ("@e", 1400ms)] {
    expect screen.look().page()[0] == heading and screen.wait_for_turn() == time
  }
}

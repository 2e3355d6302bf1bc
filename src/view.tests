import ./event { Event, NewPost }
import ./samples { events }
import ./screen { Screen, down, end, escape, large, left, right, single_spaced, smallest, up }
import ./thread { Status }

test "the screen shows the counts, the post and the keys, at its smallest too" {
  var screen = Screen.of("r a>r b>r c>r -c", each((80, 24), smallest))
  snapshot = screen.press(down + down)
  expect snapshot.contains("1 waiting · 2 shown") and snapshot.contains("0 skipped · 1 deleted")
  expect snapshot.contains("┃ Text of a") and snapshot.contains("q quit")
  expect not snapshot.contains("Text of b")
}

test "the help names every key, at every width" {
  var screen = Screen.of("r", (each(44..=100), each(14, 30)))
  expect single_spaced(screen.look().text)
    .ends_with("space pause ↑↓ scroll ←→ branch f favor s skip c catch up u undo +- speed q quit")
}

test "the keys pause, scroll and change the speed" {
  var screen = Screen.of("r a>r b>r")
  expect screen.press(" ").contains("PAUSED") and screen.press(" ").contains("reading")
  expect screen.press("jjj").contains("caught up")
  snapshot = screen.press(up + "k")
  expect snapshot.contains("┃ Text of r")
    and snapshot.contains("2 more shown")
    and snapshot.contains("PAUSED")
  expect screen.press(each(end, "G")).contains("┃ Text of b")
  expect screen.press("++-").contains("240 words/min")
}

test "edits and deletions leave the post that's being read on its row" {
  var screen = Screen.of("r a>r b>a c>b d>c")
  row = screen.press("jjjjjkk").row_of("┃ @b")
  id = each("r", "a", "b", "c")
  edited = screen.receive([:edited(id, "Much\nlonger\n".repeat(30))])
  expect row is not none and edited.row_of("┃ @b") == row

  snapshot = screen.receive([:deleted(id)])
  expect snapshot.row_of(if id == "b" { "┃ [This post was deleted]" } else { "┃ @b" }) == row
  expect not snapshot.contains("longer")
}

test "every line of a long post comes into view" {
  var screen = Screen.of("", smallest)
  text = List.filled_by(20, line => "<{line}>").join("\n")
  _ = screen.receive([:post(NewPost { id: "r", parent: none, author: "al", text })])
  var seen = screen.press("j").text
  expect seen.contains("this post goes on")
  for _ in 0..10 { seen.add(screen.press("j").text) }
  expect text.lines().all(line => seen.contains(line))
}

test "paging through wrapped text shows each character once, at any width" {
  size = (each(44, 79, 80, 200), each(14, 24))
  filler = each(" word ", "x", "日本語", "👩‍👩‍👧", "e\u{301}", "\t", "\x07", "\r\n")
  text = List.filled_by(300, number => "{number}").join(filler)
  var screen = Screen.of("", size), seen = ""
  _ = screen.receive([:post(NewPost { id: "r", parent: none, author: "al", text })])
  layout = screen.look().layout()
  loop {
    page = screen.press("j")
    for row in page.lines()[..layout.hint_row()].last_items(layout.page().rows) {
      seen.add(row.trim_prefix("┃").replace(" ", ""))
    }

    if not page.contains("this post goes on") { break }
  }

  last_page = screen.look()
  expect screen.press("j") == last_page
  expect seen == "al" + text.words().list().join("").replace("\x07", "?")
}

test "n leaves a long post without paging through it" {
  var screen = Screen.of("r a>r")
  _ = screen.receive([:edited("r", "On and on\n".repeat(500))])
  expect screen.press("j").contains("n for the next") and screen.press("n").contains("┃ Text of a")
}

test "a post can't send commands to the terminal" {
  var screen = Screen.of("")
  _ = screen.receive([:post(NewPost { id: "r", parent: none, author: "\x07", text: "\x1b[2J" })])
  expect screen.press("j").contains("┃ ?\n┃ ?[2J")
}

test "nothing is shown on a screen that's too small to read it" {
  var screen = Screen.of("r", each((43, 24), (80, 13)))
  expect screen.press("j").contains("Needs 44×14") and screen.reader.thread.counts.shown == 0
}

test "any text can be drawn on a screen of any size" (columns: u8, rows: u8, text: Text) {
  var screen = Screen.of("a>r b>r", (Int(columns), Int(rows)))
  _ = screen.receive([:post(NewPost { id: "r", parent: none, author: text, text })])
  _ = screen.press("jjjk{right}fsucu")
}

test "the list shows each branch's backlog, and quotes no post that's still waiting" {
  var screen = Screen.of("r a>r a1>a a2>a b>r b1>b -b1")
  snapshot = screen.press("jj")
  expect snapshot.line_with("● @a") == "● @a: Text of a 2"
    and snapshot.line_with("● @b") == "● @b 1"
}

test "a picked branch can be favored, skipped and brought back, on a narrow screen too" {
  var screen = Screen.of("r a>r a1>a a2>a b>r", each((80, 24), smallest))
  expect screen.press("j{right}f{right}").contains("★ @a")
  expect screen.press("s").contains("1 waiting · 1 shown")
  expect screen.press(left).line_with("0 waiting,") == "★ @a 0 waiting, 3 skipped"
  expect screen.press("u").contains("4 waiting · 1 shown")
  _ = screen.press(right + escape)
  expect screen.reader.picked_branch() is none
}

test "a long list scrolls to the picked branch" {
  var screen = Screen.of("r " + List.filled_by(40, n => "p{n}>r q{n}>p{n}").join(" "))
  expect screen.press("j").contains("and 24 more")
  snapshot = screen.press(left)
  expect snapshot.contains("● @p38") and not snapshot.contains("● @p0 ")
}

// A branch of five replies, and fifty replies to a post that never arrived.
const flood =
  "0 a1>0 a2>a1 a3>a1 a4>a1 a5>a1 " + List.filled_by(50, at => "m{at + 1}>lost").join(" ")

// The reader has paused on the opening post, until the wait for the lost one is over.
fn Screen.in_flood() -> Screen {
  var screen = Screen.paused_on(events(flood), large)
  screen.reader.tick(6s)
  screen
}

test "the replies to a lost post share one row and one turn, and each has its notice" {
  var screen = Screen.in_flood()
  expect screen.look().list() == ["● (missing) 50", "● @a1 5"]
  for id in "a1 m1 a2 m2 a3 m3 a4 m4 a5 m5 m6".words() {
    notice = if id.starts_with("m") { "[Parent missing: it hasn't arrived]" } else { "" }
    expect screen.press("n").pane_contains("{notice}\n┃ @{id}\n")
  }
}

test "the replies to a lost post are skipped together, and brought back another day" {
  var screen = Screen.in_flood()
  expect screen.press("nns").contains("\n4 waiting · 3 shown · 49 skipped · 0 deleted")
  screen.start_again()
  expect screen.press("u").contains("\n53 waiting · 3 shown · 0 skipped · 0 deleted")
}

test "the replies to a lost post are favored together, another day and after it arrives" {
  var screen = Screen.in_flood()
  _ = screen.press("nnf")
  screen.start_again()
  screen.reader.tick(6s)
  expect screen.look().list() == ["★ (missing) 49", "● @a1: Text of a1 4"]
  for id in "m2 a2 m3 m4 a3".words() { expect screen.press("n").page()[0] == "@{id}" }
  _ = screen.receive(events("lost>a1"))
  expect screen.look().list() == ["★ @a1: Text of a1 49"]
}

test "the replies to a lost post are a branch each until there's an opening post" {
  var screen = Screen.of("m1>lost m2>lost m3>lost x1>gone x2>gone", large)
  _ = screen.press(" ")
  expect screen.look().list() == ["● @m1 1", "● @m2 1", "● @m3 1", "● @x1 1", "● @x2 1"]
  _ = screen.receive(events("0"))
  expect screen.look().list() == ["● (missing) 3", "● (missing) 2", "● @0 1"]
}

test "a deep reply below a lost post has a quote of the first reply above it" {
  var screen = Screen.paused_on(events("0 m1>lost m2>lost x>m2 y>x z>x"))
  screen.reader.tick(6s)
  expect screen.press("nnnnn").contains("⋮ @m2: Text of m2\n┆ ↱ @x: Text of x\n┃ @z")
}

// Fifty lone replies, a branch of four posts and a branch of two.
const big_event =
  "0 " + List.filled_by(50, at => "r{at + 1}>0").join(" ") + " a1>0 a2>a1 a3>a1 a4>a1 b1>0 b2>b1"

test "the lone replies share one row and one turn" {
  var screen = Screen.paused_on(events(big_event), large)
  expect screen.look().list() == ["● (lone replies) 50", "● @a1 4", "● @b1 2"]
  expect screen.read(11) == "r1 a1 b1 r2 a2 b2 r3 a3 r4 a4 r5"
}

test "the lone replies are skipped together, and one that leaves stays skipped" {
  var screen = Screen.paused_on(events(big_event), large)
  expect screen.press("ns").contains("\n6 waiting · 2 shown · 49 skipped · 0 deleted")
  _ = screen.receive(events("x>r7"))
  screen.start_again()
  expect screen.press("u").contains("\n55 waiting · 2 shown · 1 skipped · 0 deleted")
  expect screen.look().list() == ["● (lone replies) 48", "● @a1 4", "● @b1 2", "● @r7 1"]
}

test "the lone replies keep their star when the one that I was reading leaves" {
  var screen = Screen.paused_on(events(big_event), large)
  _ = screen.press("nf")
  _ = screen.receive(events("x>r1"))
  screen.start_again()
  expect screen.look().list()
    == ["★ (lone replies) 49", "● @a1 4", "● @b1 2", "● @r1: Text of r1 1"]
  expect screen.read(9) == "r2 r3 a1 r4 r5 b1 r6 r7 x"
}

test "replies become lone when their opening post arrives, unless they ever had an answer" {
  replies = "r1>0 r2>0 r3>0 a1>0 a2>a1"
  var screen = Screen.of(replies, large)
  _ = screen.press(" ")
  expect screen.look().list().size == 4
  _ = screen.receive(events("0"))
  expect screen.look().list() == ["● (lone replies) 3", "● @a1 2", "● @0 1"]
  _ = screen.receive(events("-a2"))
  if each(false, true) { screen.start_again() }
  expect screen.look().list().sorted() == ["● (lone replies) 3", "● @0 1", "● @a1 1"]
}

test "a star, a pick and a last skip stay on the lone replies when every one has left" {
  var screen = Screen.paused_on(events("0 r1>0"), large)
  _ = screen.press("{right}f{right}s{right}")
  expect screen.receive(events("x>r1")).line_with("(lone") == "★ (lone replies) 0 waiting"
  screen.start_again(meanwhile: "r2>0")
  expect screen.press("u").contains("\n2 waiting · 1 shown · 1 skipped")
  expect screen.look().list() == ["★ (lone replies) 1", "● @r1 1"]
}

test "a star, a pick and a last skip on a reply's own branch go wherever that reply goes" {
  var screen = Screen.of("r1>0 r2>0", large)
  _ = screen.press(" {right}f{right}s{left}")
  snapshot = screen.receive(events("0"))
  expect snapshot.line_with("waiting,") == "★ (lone replies) 1 waiting, 1 skipped"
  expect screen.receive(events("x>r1")).line_with("waiting,") == "★ @r1 1 waiting, 1 skipped"
  screen.start_again()
  _ = screen.press("u")
  expect screen.look().list() == ["★ @r1 2", "● (lone replies) 1", "● @0 1"]
}

test "catching up keeps the last three of each branch, and quotes a skipped parent" {
  var screen = Screen.paused_on(events(big_event), large)
  snapshot = screen.press("c")
  expect snapshot.contains("PAUSED") and snapshot.page() == ["@0", "Text of 0"]
  expect snapshot.contains("\n8 waiting · 1 shown · 48 skipped · 0 deleted")
  expect screen.read(2) == "r48 a2"
  expect screen.look().pane_contains("(skipped) @a1: Text of a1\n┃ @a2")
  expect screen.read(6) == "b1 r49 a3 b2 r50 a4"
}

fn Screen.ids_that_are(self, status: Status) -> Text {
  @reader.thread.posts.filter(post => post.status() == status).map(post => post.id).join(" ")
}

test "undoing a catch-up another day brings back just its own posts, wherever they are by then" {
  var screen = Screen.paused_on(events(big_event), large)
  expect screen.press("{left}scc").contains("\n6 waiting · 1 shown · 50 skipped · 0 deleted")
  _ = screen.receive(events("-r5 x>r7"))
  screen.start_again()
  expect screen.press("u").contains("\n54 waiting · 1 shown · 2 skipped · 1 deleted")
  expect screen.ids_that_are(:skipped) == "b1 b2" and screen.look().list().has("● @r7 2")
}

test "catching up keeps the favorite's posts, and twenty others" {
  var script = "0"
  for letter in "a b c d e f g h i j".words() {
    script.add(" {letter}1>0")
    for number in 2..=5 { script.add(" {letter}{number}>{letter}1") }
  }

  var screen = Screen.paused_on(events(script), large)
  expect screen.press("nfc").contains("\n24 waiting · 2 shown · 25 skipped · 0 deleted")
  expect screen.ids_that_are(:waiting)
    == "a2 a3 a4 a5 d4 d5 e3 e4 e5 f3 f4 f5 g3 g4 g5 h3 h4 h5 i3 i4 i5 j3 j4 j5"
}

test "catching up and undoing it leave my page and a waiting edit alone" {
  opening = NewPost { id: "0", parent: none, author: "@0", text: steps(1, 20).join("\n") }
  var screen = Screen.paused_on([Event.post(opening)] + events(big_event)[1..], smallest)
  expect screen.press("j").page() == steps(2, 3)
  _ = screen.receive(events("~0"))
  for (key, waiting, skipped) in [("c", 8, 48), ("u", 56, 0)] {
    snapshot = screen.press(key)
    expect snapshot.page() == steps(2, 3) and snapshot.contains("edit waiting")
    expect snapshot.contains("c catch up")
    expect snapshot.contains("\n{waiting} waiting · 1 shown\n{skipped} skipped · 0 deleted")
  }
}

// Post r5 has the text "Tr5." here, and so on.
fn terse_events(script: Str) -> List<Event> {
  events(script).map(event => {
    if event is :post(new) { Event.post(NewPost { ..new, text: "T{new.id}." }) } else { event }
  })
}

// The reader has paused on the opening post and caught up, which skipped a, b and c.
fn Screen.past_the_bridge() -> Screen {
  first = NewPost { id: "a", parent: "0", author: "@a", text: "Is the bridge closed?" }
  var screen =
    Screen.paused_on([Event.post(first)] + terse_events("0 b>a c>b d>c e>d f>e x>0 y>0 z>0"))
  _ = screen.press("c")
  screen
}

test "a deep reply has a quote of its branch's first post, though that was skipped" {
  var screen = Screen.past_the_bridge()
  about = "\n\n┆ ⋮ (skipped) @a: Is the bridge closed?\n"
  expect screen.press("n")
    .pane_contains("{about}┆ [Earlier posts are missing from view]\n┆ ↱ (skipped) @c: Tc.\n┃ @d")
  snapshot = screen.press("nn")
  expect snapshot.pane_contains("{about}┆ ↱ @d: Td.\n┃ @e")
  expect snapshot.contains("\n3 waiting · 4 shown · 3 skipped · 0 deleted")
  deleted = screen.receive(events("-a"))
  expect not deleted.contains("@a") and not deleted.contains("bridge")
}

test "a preview tells a parent that was skipped from one that's missing" {
  var screen = Screen.past_the_bridge()
  expect screen.press(right + right).hint() == "preview [Parent skipped] @d: Td."
  expect screen.receive(events("-c")).hint() == "preview [Parent missing] @d: Td."
}

// The reader has paused on a1, with four lone replies and three replies to a1 waiting.
fn Screen.on_a1(size: (Int, Int) = large) -> Screen {
  var screen =
    Screen.paused_on(terse_events("0 r1>0 r2>0 r3>0 r4>0 r5>0 a1>0 a2>a1 a3>a1 a4>a1"), size)
  expect screen.press("nn").page() == ["@a1", "Ta1."]
  screen
}

test "a pick previews its branch, and changes no count and no turn" {
  var screen = Screen.on_a1()
  for (key, hint) in [
    ("", ""),
    (right, "preview @r5: Tr5."),
    (right, "preview @a4: Ta4."),
    (escape, ""),
  ] {
    snapshot = screen.press(key)
    expect snapshot.hint() == hint
      and snapshot.contains("\n7 waiting · 3 shown · 0 skipped · 0 deleted")
  }

  expect screen.read(7) == "r2 a2 r3 a3 r4 a4 r5"
}

test "the preview keeps up with arrivals, edits and deletions, paused or not" {
  var screen = Screen.on_a1()
  _ = screen.press(left + each("", " "))
  expect screen.receive(terse_events("a5>a1")).hint() == "preview @a5: Ta5."
  expect screen.receive([:edited("a5", "Clouds!")]).hint() == "preview @a5: Clouds!"
  expect screen.receive(events("~a2")).hint() == "preview @a5: Clouds!"
  snapshot = screen.receive(events("-a5"))
  expect snapshot.hint() == "preview @a4: Ta4."
  expect snapshot.contains("\n7 waiting · 3 shown · 0 skipped · 1 deleted")
}

test "a post is previewed until it's released" {
  var screen = Screen.on_a1()
  _ = screen.press(left)
  expect screen.read(5) == "r2 a2 r3 a3 r4" and screen.look().hint() == "preview @a4: Ta4."
  expect screen.read(1) == "a4" and screen.look().hint() == ""
  expect screen.press("k").hint() == "↓ 1 more shown · End for the newest"
}

test "a skipped branch has no preview until it's brought back" {
  var screen = Screen.on_a1()
  expect screen.press("{left}s").hint() == ""
  snapshot = screen.press(left)
  expect snapshot.hint() == "" and snapshot.contains("0 waiting, 3 skipped")
  expect screen.press("u{left}").hint() == "preview @a4: Ta4."
}

test "a preview takes the hint's place, and moves nothing else, at any size" {
  size = (each(44, 79, 80, 200), each(14, 15, 30))
  var screen = Screen.on_a1(size)
  _ = screen.receive([
    :edited("a1", steps(1, 20).join("\n")),
    :edited("a4", "one\ntwo" + " more".repeat(100)),
  ])

  before = screen.press("j")
  expect before.hint().contains("this post goes on")
  after = screen.press(left)
  hint = after.hint()
  expect hint.starts_with("preview @a4: one two more") and hint.ends_with("…")
  for row, line in before.lines() {
    expect row == before.layout().hint_row() or after.lines()[row] == line
  }

  expect screen.press(escape) == before
}

test "a preview gives away no reply ahead of its parent, or of a notice" {
  size = each(smallest, large)
  var screen = Screen.on_a1(size)
  _ = screen.press(left)
  expect screen.receive(terse_events("a5>a4")).hint() == "preview @a4: Ta4."
  expect screen.receive(events("-a4")).hint() == "preview [Parent missing] @a5: Ta5."
}

test "the pages turn just when they would have with no preview" {
  var screen = Screen.on_a1(), untouched = Screen.on_a1()
  expect screen.press(" ") == untouched.press(" ")
  for _ in 0..7 {
    screen.reader.tick(500ms)
    untouched.reader.tick(500ms)
    expect screen.press(right).hint().starts_with("preview")
    expect screen.wait_for_turn() == untouched.wait_for_turn()
    expect screen.look().page() == untouched.look().page()
  }
}

// The lines "step 1", "step 2" and so on, between these two.
fn steps(first: Size, last: Size) -> List<Text> {
  List.filled_by(last - first + 1, offset => "step {first + offset}")
}

const cut_short = Event.edited("1", steps(16, 60).join("\n"))
const updated = Event.edited("1", "UPDATE\n".repeat(5) + steps(1, 60).join("\n"))

// The reader has paused on this page of a post of sixty steps, and a reply to it is waiting.
fn Screen.at_page(number: Size, size: (Int, Int) = (80, 24)) -> Screen {
  var screen = Screen.of("", size)
  _ = screen.receive([
    :post(NewPost { id: "1", parent: none, author: "ann", text: steps(1, 60).join("\n") }),
    :post(NewPost { id: "2", parent: "1", author: "bo", text: "Thanks" }),
  ])

  _ = screen.press(" " + "j".repeat(number))
  screen
}

test "an edit that cuts lines above the page passes over none of the rest" {
  var screen = Screen.at_page(3)
  expect screen.look().page() == steps(16, 23)
  edited = screen.receive([cut_short])
  expect edited.page() == steps(16, 23) and edited.contains("edit waiting")
  for first in 24..=56 by 8 {
    expect screen.press("j").page() == steps(first, min(first + 7, 60))
  }

  next = screen.press("j")
  expect next.page() == ["bo", "Thanks"] and not next.contains("edit waiting")
}

test "a waiting edit appears on going back to the first page" {
  var screen = Screen.at_page(3)
  expect screen.receive([updated]).page() == steps(16, 23)
  second = screen.press("k")
  expect second.page() == steps(8, 15) and second.contains("edit waiting")
  first = screen.press("k")
  expect first.page().join(" ") == "ann (edited) {"UPDATE ".repeat(5)}step 1 step 2"
  expect not first.contains("edit waiting")
}

test "the latest waiting edit appears on going to another post" {
  var screen = Screen.at_page(3)
  for text in ["Wrong.", "Retracted."] {
    expect screen.receive([:edited("1", text)]).page() == steps(16, 23)
  }

  next = screen.press("n")
  expect next.page() == ["bo", "Thanks"] and next.contains("│ ann (edited)\n│ Retracted.\n\n┃ bo")
  expect next.contains("0 waiting · 2 shown") and not next.contains("edit waiting")
}

test "a deletion doesn't wait, and takes a waiting edit with it" {
  var screen = Screen.at_page(3)
  _ = screen.receive([cut_short])
  deleted = screen.receive([:deleted("1")])
  expect deleted.page() == ["[This post was deleted]"]
  expect not ["step", "ann", "edit waiting"].any(gone => deleted.contains(gone))
  expect deleted.contains("1 waiting · 0 shown · 0 skipped · 1 deleted")
  expect screen.receive([updated]) == deleted
  expect screen.press("j").page() == ["bo", "Thanks"]
}

test "going back leaves a deleted post at once, however far into it I was" {
  var screen = Screen.of("r a>r")
  _ = screen.receive([:edited("a", steps(1, 60).join("\n"))])
  expect screen.press("jjjjj").page() == steps(24, 31)
  _ = screen.receive([:deleted("a")])
  expect screen.press("k").page() == ["@r", "Text of r"]
}

test "the pages turn just when they would have with no edit" {
  var screen = Screen.at_page(3), untouched = Screen.at_page(3)
  expect screen.press(" ") == untouched.press(" ")
  screen.reader.tick(2s)
  untouched.reader.tick(2s)
  _ = screen.receive([:edited("1", "Retracted.")])
  for first in 24..=56 by 8 {
    expect screen.wait_for_turn() == untouched.wait_for_turn()
    expect screen.look().page() == steps(first, min(first + 7, 60))
  }

  _ = screen.receive([:deleted("1")])
  expect screen.wait_for_turn() == untouched.wait_for_turn()
  expect screen.look().page() == ["bo", "Thanks"]
}

const five_lines = Event.edited("1", List.filled(5, "words" + " words".repeat(9)).join("\n"))

// Returns how long a post that says "Wow" stays, if each event comes this long after it appears.
fn time_on_wow(changes: [(Duration, Event)]) -> Duration {
  var screen = Screen.of("0", large), spent = 0s
  _ = screen.receive([:post(NewPost { id: "1", parent: "0", author: "@1", text: "Wow" })])
  _ = screen.receive(events("2>0"))
  expect screen.press("nn").page() == ["@1", "Wow"]
  for (time, event) in changes {
    screen.reader.tick(time - replace(edit spent, time))
    _ = screen.receive([event])
  }

  spent += screen.wait_for_turn()
  expect screen.look().page() == ["@2", "Text of 2"]
  spent
}

test "a page that grows gets the time that it would have had as a new post" {
  expect time_on_wow([]) == 1400ms
  expect time_on_wow([(500ms, five_lines)]) == 15s
}

test "a page that grows, shrinks, grows again and is deleted has the time of its longest text" {
  changes: List<(Duration, Event)> = [
    (500ms, five_lines),
    (3s, :edited("1", "Wow")),
    (10s, five_lines),
    (12s, :deleted("1")),
  ]
  expect time_on_wow(changes) == 15s
}

test "a waiting edit appears when a resize starts the post again" {
  var screen = Screen.at_page(3)
  _ = screen.receive([cut_short])
  snapshot = screen.resize(large)
  expect snapshot.contains("┃ ann (edited)\n┃ step 16\n") and not snapshot.contains("edit waiting")
  expect screen.reader.position?.row == 0
}

test "an edit appears at once on the first page" {
  var screen = Screen.at_page(1)
  expect screen.look().page()[0] == "ann"
  snapshot = screen.receive([updated])
  expect snapshot.page()[..2] == ["ann (edited)", "UPDATE"]
    and not snapshot.contains("edit waiting")
}

test "a waiting edit changes only the top row, at any size" {
  size = (each(44, 79, 80, 200), each(14, 15, 24, 60))
  var screen = Screen.at_page(2, size)
  before = screen.press("+".repeat(40) + each("", " ", " {right}s"))
  after = screen.receive([updated])
  expect after.lines()[1..] == before.lines()[1..]

  // Only the file's name gives up any room.
  state = before.lines()[0].trim_prefix("feed").trim()
  expect after.lines()[0].contains("edit waiting") and after.lines()[0].ends_with(state)
}

test "an edit goes on waiting through keys and resizes that leave the page as it is" {
  var screen = Screen.at_page(3)
  _ = screen.receive([cut_short, :deleted("2")])
  _ = screen.resize((80, 25))
  snapshot = screen.press("nG")
  expect snapshot.page() == steps(16, 23) and snapshot.contains("edit waiting")
}

test "edits that are read again from a rewritten file aren't announced" {
  var screen = Screen.at_page(1)
  _ = screen.receive([updated, cut_short])
  before = screen.press("j")
  expect screen.receive([updated, cut_short]) == before
}

test "an edit to another post appears at once, even while one is waiting" {
  var screen = Screen.at_page(1)
  _ = screen.press("nk" + "j".repeat(7))
  snapshot = screen.receive([cut_short, :edited("2", "Many thanks")])
  expect snapshot.contains("┃ step 60\n\n│ bo (edited)\n│ Many thanks")
    and snapshot.contains("edit waiting")
}

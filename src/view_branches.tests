// The list of branches and their turns, with lost posts and lone replies, as they're drawn.
import extra/tui
import ./samples { big_event, events, terse_events }
import ./screen { Screen, escape, large, left, right, smallest }

test "the list shows each branch's backlog, and quotes no post that's still waiting" {
  var screen = Screen.of("r a>r a1>a a2>a b>r b1>b -b1")
  snapshot = screen.press("jj")
  expect snapshot.line_with("● @a") == "● @a: Text of a 2"
    and snapshot.line_with("● @b") == "● @b 1"
}

test "a picked branch can be favored, skipped and brought back, on a narrow screen too" {
  var screen = Screen.of("r a>r a1>a a2>a b>r", each((80, 24), smallest))
  expect screen.press("j{right}f{right}").contains("★ @a")
  expect screen.press("s").contains("1 waiting · 1 shown")
  expect screen.press(left).line_with("0 waiting,") == "★ @a 0 waiting, 3 skipped"
  expect screen.press("u").contains("4 waiting · 1 shown")
  _ = screen.press(right + escape)
  expect screen.reader.picked_branch() is none
}

test "a long list scrolls to the picked branch" {
  var screen = Screen.of("r " + List.filled_by(40, n => "p{n}>r q{n}>p{n}").join(" "))
  expect screen.press("j").contains("and 24 more")
  snapshot = screen.press(left)
  expect snapshot.contains("● @p38") and not snapshot.contains("● @p0 ")
}

// A branch of five replies, and fifty replies to a post that never arrived.
const flood =
  "0 a1>0 a2>a1 a3>a1 a4>a1 a5>a1 " + List.filled_by(50, at => "m{at + 1}>lost").join(" ")

// The reader has paused on the opening post, until the wait for the lost one is over.
fn Screen.in_flood() -> Screen {
  var screen = Screen.paused_on(events(flood), large)
  screen.reader.tick(6s)
  screen
}

test "the replies to a lost post share one row and one turn, and each has its notice" {
  var screen = Screen.in_flood()
  expect screen.look().list() == ["● (missing) 50", "● @a1 5"]
  for id in "a1 m1 a2 m2 a3 m3 a4 m4 a5 m5 m6".words() {
    notice = if id.starts_with("m") { "[Parent missing: it hasn't arrived]" } else { "" }
    expect screen.press("n").pane_contains("{notice}\n┃ @{id}\n")
  }
}

test "the replies to a lost post are skipped together, and brought back another day" {
  var screen = Screen.in_flood()
  expect screen.press("nns").contains("\n4 waiting · 3 shown · 49 skipped · 0 deleted")
  screen.start_again()
  expect screen.press("u").contains("\n53 waiting · 3 shown · 0 skipped · 0 deleted")
}

test "the replies to a lost post are favored together, another day and after it arrives" {
  var screen = Screen.in_flood()
  _ = screen.press("nnf")
  screen.start_again()
  screen.reader.tick(6s)
  expect screen.look().list() == ["★ (missing) 49", "● @a1: Text of a1 4"]
  for id in "m2 a2 m3 m4 a3".words() { expect screen.press("n").page()[0] == "@{id}" }
  _ = screen.receive(events("lost>a1"))
  expect screen.look().list() == ["★ @a1: Text of a1 49"]
}

test "the replies to a lost post are a branch each until there's an opening post" {
  var screen = Screen.of("m1>lost m2>lost m3>lost x1>gone x2>gone", large)
  _ = screen.press(" ")
  expect screen.look().list() == ["● @m1 1", "● @m2 1", "● @m3 1", "● @x1 1", "● @x2 1"]
  _ = screen.receive(events("0"))
  expect screen.look().list() == ["● (missing) 3", "● (missing) 2", "● @0 1"]
}

test "a deep reply below a lost post has a quote of the first reply above it" {
  var screen = Screen.paused_on(events("0 m1>lost m2>lost x>m2 y>x z>x"))
  screen.reader.tick(6s)
  expect screen.press("nnnnn").contains("⋮ @m2: Text of m2\n┆ ↱ @x: Text of x\n┃ @z")
}

test "the lone replies share one row and one turn" {
  var screen = Screen.paused_on(events(big_event), large)
  expect screen.look().list() == ["● (lone replies) 50", "● @a1 4", "● @b1 2"]
  expect screen.read(11) == "r1 a1 b1 r2 a2 b2 r3 a3 r4 a4 r5"
}

test "the lone replies are skipped together, and one that leaves stays skipped" {
  var screen = Screen.paused_on(events(big_event), large)
  expect screen.press("ns").contains("\n6 waiting · 2 shown · 49 skipped · 0 deleted")
  _ = screen.receive(events("x>r7"))
  screen.start_again()
  expect screen.press("u").contains("\n55 waiting · 2 shown · 1 skipped · 0 deleted")
  expect screen.look().list() == ["● (lone replies) 48", "● @a1 4", "● @b1 2", "● @r7 1"]
}

test "the lone replies keep their star when the one that I was reading leaves" {
  var screen = Screen.paused_on(events(big_event), large)
  _ = screen.press("nf")
  _ = screen.receive(events("x>r1"))
  screen.start_again()
  expect screen.look().list()
    == ["★ (lone replies) 49", "● @a1 4", "● @b1 2", "● @r1: Text of r1 1"]
  expect screen.read(9) == "r2 r3 a1 r4 r5 b1 r6 r7 x"
}

test "replies become lone when their opening post arrives, unless they ever had an answer" {
  replies = "r1>0 r2>0 r3>0 a1>0 a2>a1"
  var screen = Screen.of(replies, large)
  _ = screen.press(" ")
  expect screen.look().list().size == 4
  _ = screen.receive(events("0"))
  expect screen.look().list() == ["● (lone replies) 3", "● @a1 2", "● @0 1"]
  _ = screen.receive(events("-a2"))
  if each(false, true) { screen.start_again() }
  expect screen.look().list().sorted() == ["● (lone replies) 3", "● @0 1", "● @a1 1"]
}

test "a star, a pick and a last skip stay on the lone replies when every one has left" {
  var screen = Screen.paused_on(events("0 r1>0"), large)
  _ = screen.press("{right}f{right}s{right}")
  expect screen.receive(events("x>r1")).line_with("(lone") == "★ (lone replies) 0 waiting"
  screen.start_again(meanwhile: "r2>0")
  expect screen.press("u").contains("\n2 waiting · 1 shown · 1 skipped")
  expect screen.look().list() == ["★ (lone replies) 1", "● @r1 1"]
}

test "a star, a pick and a last skip on a reply's own branch go wherever that reply goes" {
  var screen = Screen.of("r1>0 r2>0", large)
  _ = screen.press(" {right}f{right}s{left}")
  snapshot = screen.receive(events("0"))
  expect snapshot.line_with("waiting,") == "★ (lone replies) 1 waiting, 1 skipped"
  expect screen.receive(events("x>r1")).line_with("waiting,") == "★ @r1 1 waiting, 1 skipped"
  screen.start_again()
  _ = screen.press("u")
  expect screen.look().list() == ["★ @r1 2", "● (lone replies) 1", "● @0 1"]
}

test "a branch keeps its row when its first post is deleted, until it has no backlog" {
  var screen = Screen.paused_on(terse_events("0 a>0 b>a c>a"))
  expect screen.press("n").list() == ["● @a: Ta. 2"]
  expect screen.receive(events("-a")).list() == ["● (deleted) 2"]
  expect screen.press("s").list() == ["● (deleted) skipped"]
  expect screen.press("unn").contains("No backlog")
}

// Returns the colors of the marks in the list of branches, from the top down.
fn Screen.mark_colors(edit self) -> List<tui.Color> {
  layout = @look().layout()
  @draw()
    .runs()[..layout.hint_row()]
    .filter_map(row => row.first_where(run => run.text.contains("●"))?.style.color)
}

test "each branch has a color that it keeps another day, and the lone replies have none" {
  var screen = Screen.paused_on(terse_events("0 a>0 b>0 c>a d>b x>0"))
  if each(false, true) { screen.start_again() }
  expect screen.look().list() == ["● @a 2", "● @b 2", "● (lone replies) 1"]
  expect screen.mark_colors() == [:green, :magenta, :usual]
}

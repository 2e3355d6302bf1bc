// What edits and deletions do to the page that's on the screen.
import ./event { Event, NewPost }
import ./samples { events, reply_saying, steps }
import ./screen { Screen, large, right }

const cut_short = Event.edited("1", steps(16, 60).join("\n"))
const updated = Event.edited("1", "UPDATE\n".repeat(5) + steps(1, 60).join("\n"))

// The reader has paused on this page of a post of sixty steps, and a reply to it is waiting.
fn Screen.at_page(number: Size, size: (Int, Int) = (80, 24)) -> Screen {
  var screen = Screen.of("", size)
  _ = screen.receive([
    :post(NewPost { id: "1", parent: none, author: "ann", text: steps(1, 60).join("\n") }),
    :post(NewPost { id: "2", parent: "1", author: "bo", text: "Thanks" }),
  ])

  _ = screen.press(" " + "j".repeat(number))
  screen
}

test "an edit that cuts lines above the page passes over none of the rest" {
  var screen = Screen.at_page(3)
  expect screen.look().page() == steps(16, 23)
  edited = screen.receive([cut_short])
  expect edited.page() == steps(16, 23) and edited.contains("edit waiting")
  for first in 24..=56 by 8 {
    expect screen.press("j").page() == steps(first, min(first + 7, 60))
  }

  next = screen.press("j")
  expect next.page() == ["bo", "Thanks"] and not next.contains("edit waiting")
}

test "a waiting edit appears on going back to the first page" {
  var screen = Screen.at_page(3)
  expect screen.receive([updated]).page() == steps(16, 23)
  second = screen.press("k")
  expect second.page() == steps(8, 15) and second.contains("edit waiting")
  first = screen.press("k")
  expect first.page().join(" ") == "ann (edited) {"UPDATE ".repeat(5)}step 1 step 2"
  expect not first.contains("edit waiting")
}

test "the latest waiting edit appears on going to another post" {
  var screen = Screen.at_page(3)
  for text in ["Wrong.", "Retracted."] {
    expect screen.receive([:edited("1", text)]).page() == steps(16, 23)
  }

  next = screen.press("n")
  expect next.page() == ["bo", "Thanks"] and next.contains("│ ann (edited)\n│ Retracted.\n\n┃ bo")
  expect next.contains("0 waiting · 2 shown") and not next.contains("edit waiting")
}

test "a deletion doesn't wait, and takes a waiting edit with it" {
  var screen = Screen.at_page(3)
  _ = screen.receive([cut_short])
  deleted = screen.receive([:deleted("1")])
  expect deleted.page() == ["[This post was deleted]"]
  expect not ["step", "ann", "edit waiting"].any(gone => deleted.contains(gone))
  expect deleted.contains("1 waiting · 0 shown · 0 skipped · 1 deleted")
  expect screen.receive([updated]) == deleted
  expect screen.press("j").page() == ["bo", "Thanks"]
}

test "going back leaves a deleted post at once, however far into it I was" {
  var screen = Screen.of("r a>r")
  _ = screen.receive([:edited("a", steps(1, 60).join("\n"))])
  expect screen.press("jjjjj").page() == steps(24, 31)
  _ = screen.receive([:deleted("a")])
  expect screen.press("k").page() == ["@r", "Text of r"]
}

test "the pages turn just when they would have with no edit" {
  var screen = Screen.at_page(3), untouched = Screen.at_page(3)
  expect screen.press(" ") == untouched.press(" ")
  screen.reader.tick(2s)
  untouched.reader.tick(2s)
  _ = screen.receive([:edited("1", "Retracted.")])
  for first in 24..=56 by 8 {
    expect screen.wait_for_turn() == untouched.wait_for_turn()
    expect screen.look().page() == steps(first, min(first + 7, 60))
  }

  _ = screen.receive([:deleted("1")])
  expect screen.wait_for_turn() == untouched.wait_for_turn()
  expect screen.look().page() == ["bo", "Thanks"]
}

const five_lines = Event.edited("1", List.filled(5, "words" + " words".repeat(9)).join("\n"))

// Returns how long a post that says "Wow" stays, if each event comes this long after it appears.
fn time_on_wow(changes: [(Duration, Event)]) -> Duration {
  var screen = Screen.of("0", large), spent = 0s
  _ = screen.receive([reply_saying("1", "0", "Wow")])
  _ = screen.receive(events("2>0"))
  expect screen.press("nn").page() == ["@1", "Wow"]
  for (time, event) in changes {
    screen.reader.tick(time - replace(edit spent, time))
    _ = screen.receive([event])
  }

  spent += screen.wait_for_turn()
  expect screen.look().page() == ["@2", "Text of 2"]
  spent
}

test "a page that grows gets the time that it would have had as a new post" {
  expect time_on_wow([]) == 1400ms
  expect time_on_wow([(500ms, five_lines)]) == 15s
}

test "a page that grows, shrinks, grows again and is deleted has the time of its longest text" {
  changes: List<(Duration, Event)> = [
    (500ms, five_lines),
    (3s, :edited("1", "Wow")),
    (10s, five_lines),
    (12s, :deleted("1")),
  ]
  expect time_on_wow(changes) == 15s
}

test "a waiting edit appears when a resize starts the post again" {
  var screen = Screen.at_page(3)
  _ = screen.receive([cut_short])
  snapshot = screen.resize(large)
  expect snapshot.contains("┃ ann (edited)\n┃ step 16\n") and not snapshot.contains("edit waiting")
  expect screen.reader.position?.row == 0
}

test "an edit appears at once on the first page" {
  var screen = Screen.at_page(1)
  expect screen.look().page()[0] == "ann"
  snapshot = screen.receive([updated])
  expect snapshot.page()[..2] == ["ann (edited)", "UPDATE"]
    and not snapshot.contains("edit waiting")
}

test "a waiting edit changes only the top row, at any size" {
  size = (each(44, 79, 80, 200), each(14, 15, 24, 60))
  var screen = Screen.at_page(2, size)
  before = screen.press("+".repeat(40) + each("", " ", " {right}s"))
  after = screen.receive([updated])
  expect after.lines()[1..] == before.lines()[1..]

  // Only the file's name gives up any room.
  state = before.lines()[0].trim_prefix("feed").trim()
  expect after.lines()[0].contains("edit waiting") and after.lines()[0].ends_with(state)
}

test "an edit goes on waiting through keys and resizes that leave the page as it is" {
  var screen = Screen.at_page(3)
  _ = screen.receive([cut_short, :deleted("2")])
  _ = screen.resize((80, 25))
  snapshot = screen.press("nG")
  expect snapshot.page() == steps(16, 23) and snapshot.contains("edit waiting")
}

test "edits that are read again from a rewritten file aren't announced" {
  var screen = Screen.at_page(1)
  _ = screen.receive([updated, cut_short])
  before = screen.press("j")
  expect screen.receive([updated, cut_short]) == before
}

test "an edit to another post appears at once, even while one is waiting" {
  var screen = Screen.at_page(1)
  _ = screen.press("nk" + "j".repeat(7))
  snapshot = screen.receive([cut_short, :edited("2", "Many thanks")])
  expect snapshot.contains("┃ step 60\n\n│ bo (edited)\n│ Many thanks")
    and snapshot.contains("edit waiting")
}

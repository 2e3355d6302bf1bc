import unicode
import ./branches { Branches }
import ./event { NewPost }
import ./samples { add_to, read_so_far, show, thread_of }

fn last_card(thread: Thread) -> Card {
  Card.of(thread, Branches.of(thread).firsts, thread.history.size - 1, 44)
}

fn lines(rows: [Row]) -> List<Text> {
  rows.map(row => copy row.map(run => run.text).join("").trim_end())
}

fn context_after(script: Str, shown: Str) -> List<Text> {
  lines(last_card(read_so_far(script, shown)).context)
}

test "a reply quotes its parent, unless that's just above it" {
  expect context_after("r a>r b>r", "r a b") == ["↱ @r: Text of r"]
  expect context_after("r a>r", "r a").is_empty()
}

test "a deep reply also quotes the start of its branch" {
  expect context_after("r a>r b>a c>b x>r", "r a b x c") == ["⋮ @a: Text of a", "↱ @b: Text of b"]
}

test "a notice says why a parent is missing" {
  expect context_after("a>m", "a") == ["[Parent missing: it hasn't arrived]"]
  expect context_after("a>m -m", "a") == ["[Parent missing: it was deleted]"]
  expect context_after("m a>m -m", "a") == ["[Parent missing: it was deleted]"]
  expect context_after("a>a", "a") == ["[Parent missing: the replies form a loop]"]
}

test "a late parent isn't quoted until it has had its own turn" {
  var thread = read_so_far("a>m", "a")
  add_to(edit thread, "m")
  expect lines(last_card(thread).context) == ["[Parent missing: it's waiting its turn]"]
}

test "a skipped parent is brought along, and counts as something to read" {
  var thread = read_so_far("r a>r b>a c>b", "r")
  expect thread.skip(1) and thread.skip(2)
  show(edit thread, "c")
  card = last_card(thread)
  expect lines(card.context) == [
    "⋮ (skipped) @a: Text of a",
    "[Earlier posts are missing from view]",
    "↱ (skipped) @b: Text of b",
  ]
  expect card.length(0, 9) == 25 + 37 + 25 + 2 + 9 and card.length(1, 9) == 9
}

test "a skipped first post is quoted on one row, and adds no more time than a shown one" {
  var thread = thread_of("r a>r b>a c>b x>r")
  thread.receive(:edited("a", "word ".repeat(30)), 0s)
  show(edit thread, "r")
  expect thread.skip(1)
  show(edit thread, "b x c")
  card = last_card(thread)
  expect lines(card.context) == ["⋮ (skipped) @a: word word word word word wo…", "↱ @b: Text of b"]
  expect card.length(0, 9) == 2 + 9
}

test "a line break takes no column, and a space where a row wraps takes one" {
  (gap, columns) = each(("\n", 0), (" \r\n", 0), ("\u{2028}", 0), (" ", 1))
  var thread = Thread.new()
  text = "x".repeat(30) + gap + "x".repeat(30)
  thread.receive(:post(NewPost { id: "r", parent: none, author: "", text }), 0s)
  show(edit thread, "r")
  expect last_card(thread).body.size == 3 and last_card(thread).length(0, 9) == 60 + columns
}

test "a long post is wrapped whole, and a quote of it is cut short" {
  var thread = thread_of("r")
  text = "word\n".repeat(3) + "word ".repeat(30)
  thread.receive(:post(NewPost { id: "a", parent: "r", author: "al", text }), 0s)
  show(edit thread, "r a")
  expect lines(last_card(thread).body).join(" ") == "al" + " word".repeat(33)

  add_to(edit thread, "x>r b>a")
  show(edit thread, "x b")
  context = lines(last_card(thread).context)
  expect context.size == 2 and context[1].ends_with("…")
}

test "an edit is marked, and a deletion leaves only a notice" {
  var thread = read_so_far("r ~r", "r")
  expect lines(last_card(thread).body) == ["@r (edited)", "New text of r"]
  add_to(edit thread, "-r")
  expect lines(last_card(thread).body) == ["[This post was deleted]"]
}

// Wrapping or drawing treats each of these in its own way.
table Filler | text: Str {
  word       | "word "
  letter     | "x"
  wide       | "語"
  space      | " "
  wide_space | "\u{3000}"
  tab        | "\t"
  line_break | "\r\n"
  invisible  | "\u{200b}"
  direction  | "\u{200f}"
}

test "a page's length is what's drawn on it, and at most a space after each row" (
  stretches: List<(Filler, u8)>,
) {
  text = stretches.map(((filler, count)) => filler.text.repeat(count)).join("") + "."
  var thread = Thread.new()
  thread.receive(:post(NewPost { id: "r", parent: none, author: "al", text }), 0s)
  show(edit thread, "r")
  card = last_card(thread)
  for first_row in 0..card.body.size by 8 {
    var page = tui.Frame.new((44, 8))
    rows = card.body[first_row..].first_items(8)
    for at, row in rows { page.put_row(0, at, row) }
    drawn = page.text()

    // A line break that's followed by a whole row of wide spaces is drawn as "?", which is no word.
    least = unicode.words(drawn.replace("?", " ")).sum(word => tui.display_width(word))
    most = drawn.lines().sum(line => tui.display_width(line)) + rows.size
    expect least <= card.length(first_row, 8) <= most
  }
}

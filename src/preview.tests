import ./branches { Branches }
import ./event { NewPost }
import ./samples { add_to, index_of, read_so_far, thread_of }

// Returns the id of the post that's previewed in the branch of `member`, or "" if there's none.
fn previewed(thread: Thread, member: Str, now: Duration = 0s) -> Text {
  by_post = Branches.of(thread).by_post
  preview = Preview.of(thread, by_post, by_post[index_of(thread, member)], now) else return ""
  thread.posts[preview.post].id
    + if preview.notice is some(why) { ", parent {why.name}" } else { "" }
}

test "the preview is the branch's latest arrival that's waiting" {
  thread = read_so_far("r a>r a1>a a2>a a3>a x>r y>r ~a1 -a3", "r a y")
  expect previewed(thread, "a") == "a2" and previewed(thread, "y") == "x"
  expect previewed(thread, "r") == ""
}

test "a post that was mentioned early counts from when it arrived" {
  expect previewed(read_so_far("r a>r ~a2 a1>a a2>a", "r a"), "a") == "a2"
}

test "an opening post needs no notice" { expect previewed(thread_of("r"), "r") == "r" }

test "no reply is previewed while its parent is waiting" {
  script = "r a>r a1>a a2>a1 a3>a2"
  expect previewed(read_so_far(script, ""), "a") == ""
  expect previewed(read_so_far(script, "r"), "a") == "a"
  expect previewed(read_so_far(script, "r a a1"), "a") == "a2"
}

test "a reply to a lost post is previewed with a notice, once it has waited for it" {
  var thread = read_so_far("r m1>lost", "r")
  add_to(edit thread, "m2>lost", 1s)
  expect previewed(thread, "m1", 5s - 1ms) == ""
  expect previewed(thread, "m1", 5s) == "m1, parent missing"
  expect previewed(thread, "m1", 6s) == "m2, parent missing"
  add_to(edit thread, "lost>r", 6s)
  expect previewed(thread, "m1", 6s) == "lost"
}

test "a reply needs a notice if its parent was skipped or deleted, or would close a loop" {
  var thread = read_so_far("r a>r a1>a b>r b1>b c>c", "r b")
  _ = thread.skip(index_of(thread, "a"))
  add_to(edit thread, "-b")
  (id, why) = each(("a1", "skipped"), ("b1", "missing"), ("c", "missing"))
  expect previewed(thread, id) == "{id}, parent {why}"
}

// The smallest screen has 40 columns for the line.
fn line_for(author: Str, text: Str, notice: Notice? = none) -> Text {
  var thread = Thread.new()
  thread.receive(:post(NewPost { id: "r", parent: none, author, text }), 0s)
  Preview { post: 0, notice }.line(thread, 40)
}

test "every kind of gap becomes one space" {
  gap = each("\n", "\r\n\r\n", " \t ", "\x0b", "\u{85}", "\u{2028}", "\u{a0}\u{3000}", " \u{200b} ")
  expect line_for("al{gap}b", "{gap}one{gap.repeat(100)}two{gap}") == "preview al b: one two"
}

test "a text is cut only if it doesn't fit, and between its characters" {
  (letter, fitting) = each(("x", 28), ("e\u{301}", 28), ("語", 14), ("👩‍👩‍👧", 14))
  expect line_for("al", letter.repeat(fitting) + "\n") == "preview al: {letter.repeat(fitting)}"
  expect line_for("al", letter.repeat(fitting + each(1, 1000)))
    == "preview al: {letter.repeat(fitting - 1)}…"
}

test "a long author leaves room for the notice, the colon and the text" {
  (author, text) = ("a".repeat(28), "x".repeat(100))
  expect line_for(author, "Hi") == "preview {author}: Hi"
  expect line_for(author, text) == "preview aaaaaaaaaaaaaa…: xxxxxxxxxxxxxx…"
  expect line_for(author, text, notice: :missing) == "preview [Parent missing] aaaaaa…: xxxxx…"
}

test "any author and text fit on the line" (author: Text, text: Text, notice: Notice?) {
  line = line_for(author, text, notice)
  expect tui.display_width(line) <= 40 and line.contains(": ")
  expect line.char_list().all(letter => letter == ' ' or not letter.is_space())
}

import ./branches { Branches }
import ./samples { Change, add_to, index_of, thread_of }

// Shows up to `count` posts, and returns their ids.
fn play(edit thread: Thread, count: Int, favorite: Str? = none, now: Duration = 0s) -> Text {
  var ids = List<Text>()
  for _ in 0..count {
    by_post = Branches.of(thread).by_post
    at = next_post(thread, by_post, favorite.map(id => by_post[index_of(thread, id)]), now)
      else break
    thread.show(at, now)
    ids.push(thread.posts[at].id)
  }

  ids.join(" ")
}

const loud = "r a>r a1>a a2>a a3>a a4>a a5>a1 b>r b1>b c>r"

test "branches take turns, and each goes in the order of arrival" {
  var thread = thread_of(loud)
  expect play(edit thread, 99) == "r a b c a1 b1 a2 a3 a4 a5"
}

test "a favorite has two turns in three" {
  var thread = thread_of(loud)
  expect play(edit thread, 99, favorite: "a") == "r a a1 b a2 a3 c a4 a5 b1"
}

test "a quiet branch goes ahead of a backlog as soon as it speaks" {
  var thread = thread_of("r a>r a1>a a2>a a3>a")
  expect play(edit thread, 3) == "r a a1"
  add_to(edit thread, "b>r")
  expect play(edit thread, 99) == "b a2 a3"
}

test "a stream of new branches doesn't starve an old one" {
  var thread = thread_of("r a>r a1>a")
  expect play(edit thread, 2) == "r a"
  add_to(edit thread, "b>r b1>b -b1")
  expect play(edit thread, 1) == "b"
  add_to(edit thread, "c>r c1>c d>r d1>d")
  expect play(edit thread, 99) == "a1 c d c1 d1"
}

test "a past turn counts for the branch that its post is in now" {
  var thread = thread_of("r x>r y>r a>r a1>a")
  expect play(edit thread, 2) == "r x"
  add_to(edit thread, "x1>x")
  expect play(edit thread, 99) == "y a x1 a1"
}

test "a file that's in reverse is shown from the top" {
  var thread = thread_of("c>b b>a a>r r")
  expect play(edit thread, 99) == "r a b c"
}

test "a reply that's held for its parent doesn't hold up the others" {
  var thread = thread_of("r x>m y>x a>r")
  expect play(edit thread, 99) == "r a"
  expect play(edit thread, 99, now: 5s) == "x y"
}

test "every post has its turn in the end" (changes: List<Change>) {
  var thread = Thread.new()
  for change in changes { add_to(edit thread, change.script()) }
  _ = play(edit thread, 99, now: 5s)
  expect thread.counts.waiting == 0
}

import ./samples { add_to, index_of, thread_of }

fn post_in(script: Str, id: Str) -> Post {
  thread = thread_of(script)
  thread.posts[index_of(thread, id)]
}

test "a post that's sent twice counts once, and the first version stays" {
  thread = thread_of("a b>a b>c")
  expect thread.received == 2 and thread.counts == Counts { waiting: 2 }
  expect thread.posts[1].parent == :post(0)
  expect post_in("a ~a a", "a").text == "New text of a"
}

test "a parent that was only mentioned isn't counted" {
  expect thread_of("b>a").counts == Counts { waiting: 1 }
  expect thread_of("b>a a").counts == Counts { waiting: 2 }
}

test "an edit applies whether it comes before or after its post" {
  post = post_in(each("a ~a", "~a a"), "a")
  expect post.text == "New text of a" and post.author == "@a" and post.is_edited
}

test "nothing brings back what a deleted post said" {
  script = each("a -a", "-a a", "a -a -a", "a -a ~a", "a -a a", "~a -a a")
  post = post_in(script, "a")
  expect post.text == "" and post.author == ""
  expect thread_of(script).counts == Counts { deleted: 1 }
}

test "an edit or a deletion isn't a post" {
  thread = thread_of("-a ~b")
  expect thread.received == 0 and thread.counts == Counts {}
}

test "a loop of replies is cut at the post that closes it" {
  expect post_in("a>a", "a").parent is :circular
  expect post_in("a>c b>a c>b", "c").parent is :circular
  expect post_in("a>c b>a c>b", "a").parent is :post(_)
}

test "a reply is ready once its parent has been shown, skipped or deleted" {
  var thread = thread_of("a b>a")
  expect thread.is_ready(0, 0s) and not thread.is_ready(1, 1h)
  match each("show", "skip", "delete") {
    "show" => thread.show(0, 0s)
    "skip" => { expect thread.skip(0) }
    else => thread.receive(:deleted("a"), 0s)
  }

  expect not thread.is_ready(0, 0s) and thread.is_ready(1, 0s)
}

test "a reply waits a while for a parent that's missing, and longer if it then arrives" {
  var thread = Thread.new()
  add_to(edit thread, "b>a", 10s)
  expect not thread.is_ready(0, 14999ms) and thread.is_ready(0, 15s)
  add_to(edit thread, "a", 20s)
  expect not thread.is_ready(0, 20s)
}

test "a post moves from one count to another" {
  var thread = thread_of("a b>a c>a d>a")
  thread.show(0, 0s)
  expect thread.skip(1) and thread.skip(2) and not thread.skip(0) and not thread.unskip(3)
  expect thread.counts == Counts { shown: 1, waiting: 1, skipped: 2 }

  add_to(edit thread, "-a -b")
  expect thread.unskip(2) and not thread.unskip(1)
  expect thread.counts == Counts { waiting: 2, deleted: 2 } and thread.history == [0]
}

import ./samples { Change, add_to, index_of, name_of, thread_of }

// Returns the id of the head of each of these posts' branches.
fn heads_of(script: Str, ids: Str) -> Text {
  thread = thread_of(script)
  branches = Branches.of(thread)
  ids.words().map(id => name_of(thread, branches.by_post[index_of(thread, id)])).join(" ")
}

test "a direct reply with an answer starts a branch, in whatever order the posts arrive" {
  script = each("r a>r b>r c>a d>c", "d>c c>a b>r a>r r", "d>c a>r b>r c>a r")
  expect heads_of(script, "r a b c d") == "r a lone a a"
}

test "a file that lacks the opening post has a branch for each direct reply" {
  expect heads_of("a>r b>r c>a d>c", "a b c d") == "a b a a"
}

test "a late parent joins its replies to its own branch" {
  expect heads_of("r a>r x>m y>m", "x y") == "m m"
  expect heads_of("r a>r x>m y>m m>a", "x y") == "a a"
}

test "a missing post heads a branch once any opening post has been received" {
  replies = "x>m y>m z>y w>n"
  for other in ["r", "r -r", "-r r", "r -m", "r ~m"] {
    expect heads_of(each("{other} {replies}", "{replies} {other}"), "x y z w") == "m m m n"
  }

  for other in ["-r", "~r", "r>r"] { expect heads_of("{other} {replies}", "x y z w") == "x y y w" }
}

test "a missing post that arrives as an opening post lets go of its replies" {
  expect heads_of("r x>m y>m z>y m" + each("", " -m"), "m x y") == "m lone y"
}

test "the lone replies to every opening post are one branch, deleted or not" {
  expect heads_of("r s a>r b>r c>s" + each("", " -r", " -a"), "r s a b c") == "r s lone lone lone"
}

test "only an answer that has been received takes a reply from the lone ones" {
  expect heads_of(each("r a>r x>a", "x>a a>r r", "r a>r x>a -x", "r a>r -x x>a"), "a") == "a"
  expect heads_of(each("r a>r -x", "r a>r ~x", "r a>r x>r x>a"), "a") == "lone"
}

test "a deletion doesn't split a branch" { expect heads_of("r a>r b>a c>b -b -a", "c") == "a" }

test "a loop is one branch" { expect heads_of("a>c b>a c>b", "a b c") == "c c c" }

test "the longest backlog is listed first" {
  var thread = thread_of("r a>r b>r c>b d>b e>a")
  thread.show(0, 0s)
  expect thread.skip(index_of(thread, "e"))
  expect Branches.of(thread).backlogs == [
    Backlog { branch: :headed_by(2), waiting: 3 },
    Backlog { branch: :headed_by(1), waiting: 1, skipped: 1 },
  ]
}

test "a branch is found by climbing to the last reply or lost post" (changes: List<Change>) {
  var thread = Thread.new()
  for change in changes { add_to(edit thread, change.script()) }
  branches = Branches.of(thread)
  has_opening = thread.posts.any(post => post.status() is not :absent and post.parent is :nothing)
  for start, _ in thread.posts {
    var at: Size = start
    while thread.posts[at].parent is :post(up) {
      above = thread.posts[up]
      if above.parent is :nothing and not (has_opening and above.status() is :absent) { break }
      at = up
    }

    is_lone = thread.posts[at].parent is :post(up)
      and thread.posts[up].status() is not :absent
      and not thread.posts.any(post => post.parent == :post(at))
    expect branches.by_post[start] == if is_lone { :lone_replies } else { :headed_by(at) }
  }

  expect branches.backlogs.sum(backlog => backlog.waiting) == thread.counts.waiting
}

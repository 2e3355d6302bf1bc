// Notices a reply that would make a chain of replies into a loop, in which every post would wait
// for another. It's a union-find, so a long chain isn't walked again for each post.

// `above` has an ancestor of each post, or the post itself if it has no known parent.
pub type Ancestry { above: List<Size> = [] }

pub fn Ancestry.new() -> Ancestry { Ancestry {} }

// Records the parent of a post that had none. Returns false, and records nothing, if that would
// make the post its own ancestor.
pub fn Ancestry.link(edit self, post: Size, parent: Size) -> Bool {
  while @above.size <= max(post, parent) { @above.push(@above.size) }

  var top = parent
  while @above[top] != top {
    @above[top] = @above[@above[top]]
    top = @above[top]
  }

  if top == post { return false }
  @above[post] = top
  true
}

test "only the link that would close a loop is refused" {
  var ancestry = Ancestry.new()
  expect ancestry.link(0, 1) and ancestry.link(2, 0) and ancestry.link(3, 2)
  expect not ancestry.link(1, 3)
  expect not ancestry.link(4, 4)
  expect ancestry.link(1, 4)
}

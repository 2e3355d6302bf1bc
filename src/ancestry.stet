// Notices a reply that would make a chain of replies into a loop, in which every post would wait
// for another. It's a union-find, so a long chain isn't walked again for each post.

// Where a post stands: the first post of its chain of replies, and how far below that one it is.
spec data Standing { top: Int, depth: Int } where depth >= 0

// `above` has an ancestor of each post, or the post itself if it has no known parent.
pub type Ancestry { above: List<Size> = [], standings: ProofOnly<List<Standing>> = proof_only([]) }
  claim @standings.size <= @above.size
  claim every post, ancestor in @above {
    ancestor < @above.size
      and if ancestor == post {
        standing(@standings, post).top == post
      } else {
        standing(@standings, post).top == standing(@standings, ancestor).top
          and standing(@standings, post).depth > standing(@standings, ancestor).depth
      }
  }

spec fn standing(standings: [Standing], post: Int) -> Standing {
  standings.get(post) else Standing { top: post, depth: 0 }
}

pub spec fn Ancestry.top(self, post: Int) -> Int { standing(@standings, post).top }

pub spec fn Ancestry.depth(self, post: Int) -> Int { standing(@standings, post).depth }

pub fn Ancestry.new() -> Ancestry { Ancestry {} }

// Records the parent of a post that had none. Returns false, and records nothing, if that would
// make the post its own ancestor.
pub fn Ancestry.link(edit self, post: Size, parent: Size) -> Bool {
  proved require @top(post) == post
  claim terminates
  claim result == ((old self).top(parent) != post)

  // The post and all that's below it go under the parent, and the others stay where they are.
  claim every other: Size {
    if result and (old self).top(other) == post {
      @top(other) == (old self).top(parent)
        and @depth(other) == (old self).depth(parent) + 1 + (old self).depth(other)
    } else {
      @top(other) == (old self).top(other) and @depth(other) == (old self).depth(other)
    }
  }

  while @above.size <= max(post, parent) { @above.push(@above.size) }

  var top = parent
  while @above[top] != top {
    invariant standing(@standings, top).top == standing(@standings, parent).top
    invariant standing(@standings, top).depth <= standing(@standings, parent).depth
    decreases standing(@standings, top).depth

    @above[top] = @above[@above[top]]
    top = @above[top]
  }

  if top == post { return false }
  @above[post] = top
  @standings =
    proof_only(range_list(0, @above.size).map(at => linked(@standings, at, post, parent)))
  true
}

spec fn linked(standings: [Standing], at: Int, post: Int, parent: Int) -> Standing {
  (was, under) = (standing(standings, at), standing(standings, parent))
  if was.top == post { Standing { ..under, depth: under.depth + 1 + was.depth } } else { was }
}

test "only the link that would close a loop is refused" {
  var ancestry = Ancestry.new()
  expect ancestry.link(0, 1) and ancestry.link(2, 0) and ancestry.link(3, 2)
  expect not ancestry.link(1, 3)
  expect not ancestry.link(4, 4)
  expect ancestry.link(1, 4)
}

// Divides a thread into branches. A branch is a direct reply to the opening post, or to a missing
// one, with everything below it. It's known by that first reply, its head. An opening post is a
// branch by itself.
//
// A parent that arrives late can join branches together, so they're worked out afresh after each
// change, in time that's proportional to the number of posts.
import ./thread { Post, Status, Thread }

pub data Backlog { head: Size, waiting: Size = 0, skipped: Size = 0 }

pub type Branches {
  // The head of each post's branch.
  pub readonly heads: List<Size>,
  // The branches that have posts waiting or skipped, with the most waiting first.
  pub readonly backlogs: List<Backlog>,
}

// Whether these are the branches of the posts as they are now.
pub spec fn Branches.describe(self, posts: [Post]) -> Bool {
  are_heads_of(@heads, posts) and are_backlogs_of(@backlogs, posts, @heads)
}

// A reply to a reply is in its parent's branch. Given an opening post, so is a reply to a missing
// one. Any other post is the head of its own.
spec fn are_heads_of(heads: [Size], posts: [Post]) -> Bool {
  heads.size == posts.size and every at, post in posts {
    heads[at] < posts.size
      and if post.parent is :post(parent) and (is_reply(posts, parent) or is_lost(posts, parent)) {
        heads[at] == heads[parent]
      } else {
        heads[at] == at
      }
  }
}

spec fn is_reply(posts: [Post], at: Size) -> Bool {
  at < posts.size and posts[at].parent is not :nothing
}

// Whether a post is missing from a conversation that has been opened.
spec fn is_lost(posts: [Post], at: Size) -> Bool {
  at < posts.size
    and posts[at].arrival is none
    and any post in posts { post.arrival is not none and post.parent is :nothing }
}

// The replies to a lost post share a branch, so they can't multiply their turns, and no reply to
// another missing post or to an opening post is in it.
pub proof fn lost_post_has_one_branch(thread: Thread, branches: Branches, one: Size, other: Size) {
  require branches.describe(thread.posts) and max(one, other) < thread.posts.size

  claim if (thread.posts[one].parent, thread.posts[other].parent) is (:post(lost), :post(parent))
      and is_lost(thread.posts, lost)
      and not is_reply(thread.posts, parent) {
    (branches.heads[one] == branches.heads[other]) == (parent == lost)
  }
}

// Each backlog has its branch's true counts, and no post that's waiting or skipped is left out.
spec fn are_backlogs_of(backlogs: [Backlog], posts: [Post], heads: [Size]) -> Bool {
  are_counted = every backlog in backlogs {
    backlog.head < posts.size
      and backlog.waiting == count_in_branch(posts, heads, backlog.head, :waiting)
      and backlog.skipped == count_in_branch(posts, heads, backlog.head, :skipped)
  }

  are_counted and every at, post in posts {
    if post.status() is :waiting | :skipped {
      any backlog in backlogs { heads.get(at) == backlog.head }
    }
  }
}

spec fn count_in_branch(posts: [Post], heads: [Size], head: Int, status: Status) -> Int {
  range_list(0, posts.size).count(at => heads.get(at) == head and posts[at].status() == status)
}

pub fn Branches.of(thread: Thread) -> Branches {
  claim terminates
  claim result.describe(thread.posts)

  heads = find_heads(thread)
  Branches { backlogs: count_backlogs(thread.posts, heads), heads }
}

pub fn Branches.backlog(self, head: Size) -> Backlog {
  @backlogs.first_where(backlog => backlog.head == head) else Backlog { head }
}

// Returns a post's parent if that's in the same branch, which it is if it's a reply too.
fn parent_in_branch(posts: [Post], at: Size) -> Size? {
  :post(parent) = posts[at].parent else return none
  if posts[parent].parent is :nothing { none } else { parent }
}

// Climbs to a post's head a step at a time.
spec fn head_above(thread: Thread, at: Int) -> Int {
  claim result == at or thread.depth(result) < thread.depth(at)
  decreases thread.depth(at)

  post = thread.posts.get(at) else return at
  if post.parent is :post(parent) and is_reply(thread.posts, parent) {
    head_above(thread, parent)
  } else {
    at
  }
}

// Each post points further up its own branch, unless it's the head.
spec fn lead_to_heads(links: [Size], thread: Thread) -> Bool {
  links.size == thread.posts.size and every at, up in links {
    up < links.size
      and if up == at {
        head_above(thread, at) == at
      } else {
        head_above(thread, up) == head_above(thread, at) and thread.depth(up) < thread.depth(at)
      }
  }
}

fn find_heads(thread: Thread) -> List<Size> {
  claim terminates
  claim result.size == thread.posts.size
  claim every at, head in result { head < result.size and head == head_above(thread, at) }

  posts = thread.posts

  // Each entry starts as one step up, and only a head points at itself.
  var heads = List<Size>.filled_by(posts.size, at => parent_in_branch(posts, at) else at)
  for start in 0..heads.size {
    invariant lead_to_heads(heads, thread)

    var head = start
    while heads[head] != head {
      invariant head_above(thread, head) == head_above(thread, start)
      decreases thread.depth(head)

      head = heads[head]
    }

    // Point the whole path at its head, so that it isn't climbed again.
    var at = start
    while at != head {
      invariant lead_to_heads(heads, thread) and head_above(thread, at) == head
      invariant every done in 0..start { heads[done] == head_above(thread, done) }
      invariant heads[head] == head and (at == start or heads[start] == head)
      decreases thread.depth(at)

      at = replace(edit heads[at], head)
    }
  }

  heads
}

fn count_backlogs(posts: [Post], heads: [Size]) -> List<Backlog> {
  claim are_backlogs_of(result, posts, heads)

  var backlogs = List.filled_by(posts.size, head => Backlog { head })
  for at, post in posts {
    invariant every head, backlog in backlogs {
      backlog.head == head
        and backlog.waiting == count_in_branch(posts[..at], heads, head, :waiting)
        and backlog.skipped == count_in_branch(posts[..at], heads, head, :skipped)
    }

    invariant every done in 0..at {
      if posts[done].status() is :waiting | :skipped {
        heads.get(done) is some(head)
          and backlogs.get(head) is some(backlog)
          and backlog.waiting + backlog.skipped > 0
      }
    }

    match post.status() {
      :waiting => backlogs[heads[at]].waiting += 1
      :skipped => backlogs[heads[at]].skipped += 1
      :absent | :shown | :deleted => {}
    }
  }

  backlogs.retain(backlog => backlog.waiting > 0 or backlog.skipped > 0)
  backlogs.sort_by_int(backlog => -backlog.waiting)
  backlogs
}

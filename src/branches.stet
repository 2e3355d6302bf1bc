// Divides a thread into branches. A branch is a direct reply to the opening post, or to a missing
// one, with everything below it. It's known by that first reply, its head. An opening post is a
// branch by itself.
//
// A parent that arrives late can join branches together, so they're worked out afresh after each
// change, in time that's proportional to the number of posts.
import ./thread { Post, Thread }

pub data Backlog { head: Size, waiting: Size = 0, skipped: Size = 0 }

pub type Branches {
  // The head of each post's branch.
  pub readonly heads: List<Size>,
  // The branches that have posts waiting or skipped, with the most waiting first.
  pub readonly backlogs: List<Backlog>,
}

pub fn Branches.of(thread: Thread) -> Branches {
  heads = find_heads(thread.posts)
  Branches { backlogs: count_backlogs(thread.posts, heads), heads }
}

pub fn Branches.backlog(self, head: Size) -> Backlog {
  @backlogs.first_where(backlog => backlog.head == head) else Backlog { head }
}

// Returns a post's parent if that's in the same branch, which it is if it's a reply too.
fn parent_in_branch(posts: [Post], at: Size) -> Size? {
  :post(parent) = posts[at].parent else return none
  if posts[parent].parent is :nothing { none } else { parent }
}

fn find_heads(posts: [Post]) -> List<Size> {
  // Each entry starts as one step up, and only a head points at itself.
  var heads = List<Size>.filled_by(posts.size, at => parent_in_branch(posts, at) else at)
  for start in 0..heads.size {
    var head = start
    while heads[head] != head { head = heads[head] }

    // Point the whole path at its head, so that it isn't climbed again.
    var at = start
    while at != head { at = replace(edit heads[at], head) }
  }

  heads
}

fn count_backlogs(posts: [Post], heads: [Size]) -> List<Backlog> {
  var backlogs = List.filled_by(posts.size, head => Backlog { head })
  for at, post in posts {
    match post.status() {
      :waiting => backlogs[heads[at]].waiting += 1
      :skipped => backlogs[heads[at]].skipped += 1
      :absent | :shown | :deleted => {}
    }
  }

  backlogs.retain(backlog => backlog.waiting > 0 or backlog.skipped > 0)
  backlogs.sort_by_int(backlog => -backlog.waiting)
  backlogs
}

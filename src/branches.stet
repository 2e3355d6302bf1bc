// Divides a thread into branches. A branch is a direct reply to an opening post, or else a missing
// post, with everything below it. It's known by that post, its head. An opening post is a branch by
// itself. Until there is one, a missing post may be it, so each reply to that heads a branch. The
// direct replies that have no answer are lone replies, and are one branch, which has no head.
//
// A parent that arrives late can join branches together, and an answer can split one, so they're
// worked out afresh after each change, in time that's proportional to the number of posts.
import ./thread { Post, Status, Thread }

pub type Branch = lone_replies | headed_by(Size)

// Its index in a list that has an item for every branch that there could be.
pub fn Branch.slot(self) -> Int {
  match self {
    :lone_replies => 0
    :headed_by(head) => head + 1
  }
}

fn Branch.in_slot(slot: Size) -> Branch {
  if slot == 0 { :lone_replies } else { :headed_by(slot - 1) }
}

pub data Backlog { branch: Branch, waiting: Size = 0, skipped: Size = 0 }

pub type Branches {
  // The branch of each post.
  pub readonly by_post: List<Branch>,
  // The first of the replies that lead to each post. That's its head, if it has one that's a reply.
  pub readonly firsts: List<Size>,
  // The branches that have posts waiting or skipped, with the most waiting first.
  pub readonly backlogs: List<Backlog>,
}

// Whether these are the branches of the posts as they are now.
pub spec fn Branches.describe(self, posts: [Post]) -> Bool {
  are_branches_of(@by_post, posts) and are_backlogs_of(@backlogs, posts, @by_post)
}

// Whether a thread with this many posts could have this branch.
pub spec fn Branch.is_within(self, post_count: Int) -> Bool {
  if self is :headed_by(head) { head < post_count }
}

// A reply to a reply is in its parent's branch. Given an opening post, so is a reply to a missing
// one. The lone replies are together. Any other post is the head of its own.
spec fn are_branches_of(by_post: [Branch], posts: [Post]) -> Bool {
  by_post.size == posts.size and every at, post in posts {
    by_post[at].is_within(posts.size)
      and if post.parent is :post(parent) and (is_reply(posts, parent) or is_lost(posts, parent)) {
        by_post[at] == by_post[parent]
      } else if is_lone(posts, at) {
        by_post[at] is :lone_replies
      } else {
        by_post[at] is :headed_by(head) and head == at
      }
  }
}

spec fn is_reply(posts: [Post], at: Size) -> Bool {
  at < posts.size and posts[at].parent is not :nothing
}

// Whether a post is missing from a conversation that has been opened.
spec fn is_lost(posts: [Post], at: Size) -> Bool {
  at < posts.size
    and posts[at].arrival is none
    and any post in posts { post.arrival is not none and post.parent is :nothing }
}

// Whether a post is a direct reply to an opening post, and has no answer.
pub spec fn is_lone(posts: [Post], at: Int) -> Bool {
  posts.get(at)?.parent is some(:post(parent))
    and posts.get(parent) is some(opening)
    and opening.arrival is not none
    and opening.parent is :nothing
    and not has_answer(posts, at)
}

spec fn has_answer(posts: [Post], at: Int) -> Bool {
  any post in posts { post.parent is :post(parent) and parent == at }
}

// The lone replies' branch has every lone reply, and no other post.
pub proof fn lone_replies_have_one_branch(thread: Thread, branches: Branches, at: Size) {
  require branches.describe(thread.posts) and at < thread.posts.size
  claim (branches.by_post[at] is :lone_replies) == is_lone(thread.posts, at)
  decreases thread.depth(at)

  if thread.posts[at].parent is :post(parent) {
    lone_replies_have_one_branch(thread, branches, parent)
  }
}

// The replies to a lost post share a branch, so they can't multiply their turns, and no reply to
// another missing post or to an opening post is in it.
pub proof fn lost_post_has_one_branch(thread: Thread, branches: Branches, one: Size, other: Size) {
  require branches.describe(thread.posts) and max(one, other) < thread.posts.size

  claim if (thread.posts[one].parent, thread.posts[other].parent) is (:post(lost), :post(parent))
      and is_lost(thread.posts, lost)
      and not is_reply(thread.posts, parent) {
    (branches.by_post[one] == branches.by_post[other]) == (parent == lost)
  }
}

// Each backlog has its branch's true counts, and no post that's waiting or skipped is left out.
spec fn are_backlogs_of(backlogs: [Backlog], posts: [Post], by_post: [Branch]) -> Bool {
  are_counted = every backlog in backlogs {
    backlog.branch.is_within(posts.size)
      and backlog.waiting == count_in_branch(posts, by_post, backlog.branch, :waiting)
      and backlog.skipped == count_in_branch(posts, by_post, backlog.branch, :skipped)
  }

  are_counted and every at, post in posts {
    if post.status() is :waiting | :skipped {
      any backlog in backlogs { by_post.get(at) == backlog.branch }
    }
  }
}

spec fn count_in_branch(posts: [Post], by_post: [Branch], branch: Branch, status: Status) -> Int {
  range_list(0, posts.size).count(at => by_post.get(at) == branch and posts[at].status() == status)
}

pub fn Branches.of(thread: Thread) -> Branches {
  claim terminates
  claim result.describe(thread.posts)

  posts = thread.posts
  firsts = find_firsts(thread)
  has_opening = posts.any(post => post.arrival is not none and post.parent is :nothing)
  is_answered = find_answered(firsts)
  prove every at in 0..posts.size {
    if firsts[at] == at and is_reply(posts, at) { is_answered[at] == has_answer(posts, at) }
  }

  by_post = firsts.map(first => branch_from(posts, first, has_opening, is_answered[first]))
  Branches { backlogs: count_backlogs(posts, by_post), by_post, firsts }
}

// Returns what a branch has become. One that has a head goes wherever that post goes.
pub fn Branches.follow(self, earlier: Branch) -> Branch {
  match earlier {
    :lone_replies => :lone_replies
    :headed_by(head) => @by_post[head]
  }
}

pub fn Branches.backlog(self, branch: Branch) -> Backlog {
  @backlogs.first_where(backlog => backlog.branch == branch) else Backlog { branch }
}

// Returns the branch of the chains of replies that start with `first`.
fn branch_from(posts: [Post], first: Size, has_opening: Bool, is_answered: Bool) -> Branch {
  :post(parent) = posts[first].parent else return :headed_by(first)
  if posts[parent].arrival is none {
    return :headed_by(if has_opening { parent } else { first })
  }

  if is_answered { :headed_by(first) } else { :lone_replies }
}

// Returns whether each post starts a chain that has an answer, whatever has become of that since.
// `firsts` is much quicker to go through than the posts.
fn find_answered(firsts: [Size]) -> List<Bool> {
  claim result.size == firsts.size
  claim every post, is_answered in result {
    is_answered == any at, first in firsts { first == post and at != post }
  }

  var is_answered = List.filled(firsts.size, false)
  for at, first in firsts {
    if first != at { is_answered[first] = true }
  }

  is_answered
}

// Returns a post's parent if that's a reply too.
fn parent_reply(posts: [Post], at: Size) -> Size? {
  :post(parent) = posts[at].parent else return none
  if posts[parent].parent is :nothing { none } else { parent }
}

// Climbs to a post's first reply a step at a time.
spec fn first_above(thread: Thread, at: Int) -> Int {
  claim result == at or thread.depth(result) < thread.depth(at)
  claim result == at or has_answer(thread.posts, result)
  decreases thread.depth(at)

  post = thread.posts.get(at) else return at
  if post.parent is :post(parent) and is_reply(thread.posts, parent) {
    first_above(thread, parent)
  } else {
    at
  }
}

// Each post points further up its own chain of replies, unless it's the first.
spec fn lead_to_firsts(links: [Size], thread: Thread) -> Bool {
  links.size == thread.posts.size and every at, up in links {
    up < links.size
      and if up == at {
        first_above(thread, at) == at
      } else {
        first_above(thread, up) == first_above(thread, at) and thread.depth(up) < thread.depth(at)
      }
  }
}

fn find_firsts(thread: Thread) -> List<Size> {
  claim terminates
  claim result.size == thread.posts.size
  claim every at, first in result { first < result.size and first == first_above(thread, at) }

  posts = thread.posts

  // Each entry starts as one step up, and only a chain's first points at itself.
  var firsts = List<Size>.filled_by(posts.size, at => parent_reply(posts, at) else at)
  for start in 0..firsts.size {
    invariant lead_to_firsts(firsts, thread)

    var first = start
    while firsts[first] != first {
      invariant first_above(thread, first) == first_above(thread, start)
      decreases thread.depth(first)

      first = firsts[first]
    }

    // Point the whole path at its first reply, so that it isn't climbed again.
    var at = start
    while at != first {
      invariant lead_to_firsts(firsts, thread) and first_above(thread, at) == first
      invariant every done in 0..start { firsts[done] == first_above(thread, done) }
      invariant firsts[first] == first and (at == start or firsts[start] == first)
      decreases thread.depth(at)

      at = replace(edit firsts[at], first)
    }
  }

  firsts
}

fn count_backlogs(posts: [Post], by_post: [Branch]) -> List<Backlog> {
  claim are_backlogs_of(result, posts, by_post)

  var backlogs = List.filled_by(posts.size + 1, slot => Backlog { branch: Branch.in_slot(slot) })
  for at, post in posts {
    invariant every slot, backlog in backlogs {
      backlog.branch.slot() == slot
        and backlog.waiting == count_in_branch(posts[..at], by_post, backlog.branch, :waiting)
        and backlog.skipped == count_in_branch(posts[..at], by_post, backlog.branch, :skipped)
    }

    invariant every done in 0..at {
      if posts[done].status() is :waiting | :skipped {
        by_post.get(done) is some(branch)
          and backlogs.get(branch.slot()) is some(backlog)
          and backlog.waiting + backlog.skipped > 0
      }
    }

    match post.status() {
      :waiting => backlogs[by_post[at].slot()].waiting += 1
      :skipped => backlogs[by_post[at].slot()].skipped += 1
      :absent | :shown | :deleted => {}
    }
  }

  backlogs.retain(backlog => backlog.waiting > 0 or backlog.skipped > 0)
  backlogs.sort_by_int(backlog => -backlog.waiting)
  backlogs
}

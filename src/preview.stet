// Chooses the post that gives a glimpse of a branch.
import ./branches { Branch }
import ./thread { Thread }

// `needs_notice` is whether the post is a reply to one that the reader can't see.
pub data Preview { post: Size, needs_notice: Bool }

// A glimpse of a reply mustn't come ahead of its parent either, so this takes the latest arrival
// that could be released now. `by_post` has each post's branch.
pub fn Preview.of(thread: Thread, by_post: [Branch], branch: Branch, now: Duration) -> Preview? {
  require by_post.size == thread.posts.size

  post = try latest_ready(thread, by_post, branch, now)
  Preview { post, needs_notice: thread.has_unseen_parent(thread.posts[post]) }
}

fn latest_ready(thread: Thread, by_post: [Branch], branch: Branch, now: Duration) -> Size? {
  require by_post.size == thread.posts.size

  var latest: Size? = none
  for at, post in thread.posts {
    if by_post[at] != branch or not thread.is_ready(at, now) { continue }
    if latest is some(best) and thread.posts[best].arrival_number() > post.arrival_number() {
      continue
    }

    latest = at
  }

  latest
}

// Chooses what catching up skips, which is the whole backlog but for a little of the newest.
import ./branches { Branch }
import ./thread { Post }

const max_kept = 20
const max_kept_in_branch = 3

// The favorite's posts and the opening posts are always kept, and don't count toward the limits.
fn may_skip(post: Post, branch: Branch, favorite: Branch?) -> Bool {
  post.status() is :waiting and post.parent is not :nothing and favorite != branch
}

// A post that was mentioned before it arrived has an earlier index than its arrival would give it.
fn arrival_number(post: Post) -> Size {
  (post.arrival else panic("a post that's waiting has arrived")).number
}

// `by_post` has each post's branch.
pub fn posts_to_skip(posts: [Post], by_post: [Branch], favorite: Branch?) -> List<Size> {
  require by_post.size == posts.size

  var latest_first = List<Size>()
  for at, post in posts {
    if may_skip(post, by_post[at], favorite) { latest_first.push(at) }
  }

  latest_first.sort_by_int(at => -arrival_number(posts[at]))

  var kept = List<Size>(), skipped = List<Size>()
  for at in latest_first {
    has_room = kept.size < max_kept
      and kept.count(other => by_post[other] == by_post[at]) < max_kept_in_branch
    if has_room { kept.push(at) } else { skipped.push(at) }
  }

  skipped
}

// Chooses what catching up skips, which is the whole backlog but for a little of the newest.
import ./branches { Branch }
import ./thread { Post }

const max_kept = 20
const max_kept_in_branch = 3

// The favorite's posts and the opening posts are always kept, and don't count toward the limits.
fn may_skip(post: Post, branch: Branch, favorite: Branch?) -> Bool {
  post.status() is :waiting and post.parent is not :nothing and favorite != branch
}

// `by_post` has each post's branch.
pub fn posts_to_skip(posts: [Post], by_post: [Branch], favorite: Branch?) -> List<Size> {
  require by_post.size == posts.size
  claim every at in result { is_at_stake(posts, by_post, favorite, at) }
  claim if latest_to_keep(posts, by_post, favorite) returns kept {
    every at in 0..posts.size {
      result.has(at) == (is_at_stake(posts, by_post, favorite, at) and not kept.has(at))
    }
  }

  kept = latest_to_keep(posts, by_post, favorite)
  var skipped = candidates(posts, by_post, favorite)
  skipped.retain(at => not kept.has(at))
  skipped
}

fn candidates(posts: [Post], by_post: [Branch], favorite: Branch?) -> List<Size> {
  require by_post.size == posts.size
  claim every at in result { is_at_stake(posts, by_post, favorite, at) }
  claim every at in 0..posts.size {
    if is_at_stake(posts, by_post, favorite, at) { result.has(at) }
  }

  claim is_distinct(result)

  var found = List<Size>()
  for at, post in posts {
    if may_skip(post, by_post[at], favorite) { found.push(at) }
  }

  found
}

fn latest_to_keep(posts: [Post], by_post: [Branch], favorite: Branch?) -> List<Size> {
  require by_post.size == posts.size
  claim is_within_limits(by_post, result)
  claim every at in result { is_at_stake(posts, by_post, favorite, at) }
  claim every at in 0..posts.size {
    if is_at_stake(posts, by_post, favorite, at) {
      result.has(at) or is_crowded_out(posts, by_post, result, at)
    }
  }

  var latest_first = candidates(posts, by_post, favorite)
  latest_first.sort_by_int(at => -posts[at].arrival_number())
  prove is_distinct(latest_first)

  var kept = List<Size>()
  for done, at in latest_first {
    invariant is_within_limits(by_post, kept)
    invariant every other in kept { latest_first[..done].has(other) }
    invariant every other in latest_first[..done] {
      kept.has(other) or is_crowded_out(posts, by_post, kept, other)
    }

    prove every other in kept { is_as_late(posts, other, at) }
    has_room = kept.size < max_kept
      and kept.count(other => by_post[other] == by_post[at]) < max_kept_in_branch
    if has_room { kept.push(at) }
  }

  kept
}

// Whether a post is waiting, and is neither an opening post nor in the favorite.
spec fn is_at_stake(posts: [Post], by_post: [Branch], favorite: Branch?, at: Int) -> Bool {
  (some(post), some(branch)) = (posts.get(at), by_post.get(at)) else return false
  post.status() is :waiting and post.parent is :post(_) | :circular and favorite != branch
}

// At most twenty posts are kept, and at most three from a branch.
spec fn is_within_limits(by_post: [Branch], kept: [Size]) -> Bool {
  is_distinct(kept) and kept.size <= 20 and every at in kept {
    kept.count(other => by_post.get(other) == by_post.get(at)) <= 3
  }
}

spec fn is_distinct(posts: [Size]) -> Bool {
  every later in 0..posts.size {
    every earlier in 0..later { posts[earlier] != posts[later] }
  }
}

// Whether posts that arrived later have used up the room that this one would need.
spec fn is_crowded_out(posts: [Post], by_post: [Branch], kept: [Size], at: Size) -> Bool {
  (kept.size >= 20 and every other in kept { is_as_late(posts, other, at) })
    or kept.count(other => by_post.get(other) == by_post.get(at) and is_as_late(posts, other, at))
      >= 3
}

spec fn is_as_late(posts: [Post], one: Size, other: Size) -> Bool {
  (posts.get(one)?.arrival, posts.get(other)?.arrival) is (some(own), some(others))
    and own.number >= others.number
}

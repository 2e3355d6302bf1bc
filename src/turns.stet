// Chooses the next post to show. Branches stand in one queue. A branch joins the back of it when a
// reply arrives, and again after each turn. A favorite goes ahead of the queue, two turns in three.
import ./branches { Branch, Branches, is_lone, lone_replies_have_one_branch }
import ./thread { Arrival, Thread }

// The least of these goes first, comparing the fields in order.
data Rank {
  // A favorite is at -1, or at 1 while it rests. Other branches are at 0.
  favor: Int,
  // How many turns there had been when the post's branch joined the queue.
  queued_at: Size,
  last_turn: Size,
  arrival_number: Size,
}

Rank is Ordered

// A favorite rests when it has had its two turns.
data Queue { last_turns: List<Size>, favorite: Branch?, is_resting: Bool }

fn Queue.rank(self, branch: Branch, arrival: Arrival) -> Rank {
  last_turn = @last_turns[branch.slot()]
  Rank {
    favor: if @favorite != branch { 0 } else if @is_resting { 1 } else { -1 },
    queued_at: max(last_turn, arrival.turn),
    last_turn,
    arrival_number: arrival.number,
  }
}

// Returns the number of the latest turn in each branch's slot, counting from 1, or 0 if it has had
// none.
fn last_turns(history: [Size], by_post: [Branch]) -> List<Size> {
  claim result.size == by_post.size + 1
  claim every turn, post in history { turn < result[by_post[post].slot()] }
  claim every slot, turn in result {
    turn == 0 or (turn <= history.size and by_post[history[turn - 1]].slot() == slot)
  }

  var turns = List.filled(by_post.size + 1, Size(0))
  for turn, post in history { turns[by_post[post].slot()] = turn + 1 }
  turns
}

fn had_last_two_turns(history: [Size], by_post: [Branch], branch: Branch) -> Bool {
  history.size >= 2
    and by_post[history[history.size - 1]] == branch
    and by_post[history[history.size - 2]] == branch
}

// Returns the post with the least rank, of those that are ready.
fn first_ready(thread: Thread, by_post: [Branch], queue: Queue, now: Duration) -> Size? {
  claim if result is none {
    every at in 0..thread.posts.size { not thread.is_ready(at, now) }
  }

  claim if result is some(chosen) { chosen < thread.posts.size and thread.is_ready(chosen, now) }
  claim if result is some(chosen) and thread.posts[chosen].arrival is some(first) {
    every other, post in thread.posts {
      if thread.is_ready(other, now) and post.arrival is some(arrival) {
        queue.rank(by_post[chosen], first) <= queue.rank(by_post[other], arrival)
      }
    }
  }

  var best: (Size, Rank)? = none
  for at, post in thread.posts {
    invariant if best is some((chosen, least)) {
      chosen < at
        and thread.is_ready(chosen, now)
        and thread.posts[chosen].arrival is some(arrival)
        and least == queue.rank(by_post[chosen], arrival)
    }

    invariant every other in 0..at {
      if thread.is_ready(other, now) and thread.posts[other].arrival is some(arrival) {
        best is some((_, least)) and least <= queue.rank(by_post[other], arrival)
      }
    }

    if not thread.is_ready(at, now) { continue }
    rank = queue.rank(by_post[at], post.arrival else panic("a post that's ready has arrived"))
    if best is some((_, least)) and least < rank { continue }
    best = (at, rank)
  }

  best.map(((at, _)) => at)
}

// `by_post` has each post's branch, and `favorite` is one of them.
pub fn next_post(thread: Thread, by_post: [Branch], favorite: Branch?, now: Duration) -> Size? {
  require by_post.size == thread.posts.size
  proved require every branch in by_post { branch.is_within(by_post.size) }
  claim if result is some(chosen) { is_fair_turn(thread, by_post, favorite, now, chosen) }
  claim if result is none {
    every at in 0..by_post.size { not thread.is_ready(at, now) }
  }

  is_resting = favorite is some(branch) and had_last_two_turns(thread.history, by_post, branch)
  queue = Queue { last_turns: last_turns(thread.history, by_post), favorite, is_resting }
  first_ready(thread, by_post, queue, now)
}

pub spec fn is_fair_turn(
  thread: Thread,
  by_post: [Branch],
  favorite: Branch?,
  now: Duration,
  chosen: Size,
) -> Bool {
  chosen < by_post.size
    and by_post.size == thread.posts.size
    and thread.is_ready(chosen, now)
    and every other in 0..by_post.size {
      if thread.is_ready(other, now) {
        may_go_ahead(thread, by_post, favorite, chosen, other)
          and waits_in_line(thread, by_post, favorite, chosen, other)
      }
    }
}

// Whether `chosen` may have the turn, when `other` is ready too.
spec fn may_go_ahead(
  thread: Thread,
  by_post: [Branch],
  favorite: Branch?,
  chosen: Size,
  other: Size,
) -> Bool {
  require by_post.size == thread.posts.size and chosen < by_post.size and other < by_post.size

  // A favorite never has a third turn in a row while another branch is ready.
  if favorite == by_post[chosen] {
    return favorite == by_post[other] or not has_had_two_turns(thread, by_post, favorite)
  }

  // Until then, it has every turn that it can use.
  if favorite == by_post[other] { return has_had_two_turns(thread, by_post, favorite) }

  // No other branch has two turns while a reply waits in a branch that has none. If the chosen
  // branch has had a turn since the other reply arrived, so has that reply's branch.
  arrival = thread.posts[other].arrival else return true
  every turn, shown in thread.history {
    if by_post[shown] == by_post[chosen] and arrival.turn <= turn + 1 {
      any later in turn..thread.history.size { by_post[thread.history[later]] == by_post[other] }
    }
  }
}

// Whether `chosen` has waited behind `other` as it should, so that newer posts can't starve that
// one.
spec fn waits_in_line(
  thread: Thread,
  by_post: [Branch],
  favorite: Branch?,
  chosen: Size,
  other: Size,
) -> Bool {
  require by_post.size == thread.posts.size and chosen < by_post.size and other < by_post.size

  (some(own), some(others)) =
    (thread.posts[chosen].arrival, thread.posts[other].arrival) else return false

  // Within a branch, the one that arrived first goes first.
  if by_post[chosen] == by_post[other] {
    return own.turn < others.turn or own.number <= others.number
  }

  if favorite == by_post[chosen] or favorite == by_post[other] { return true }

  // A post that arrived in a later turn goes first only if the other's branch has had one since.
  own.turn <= others.turn or any turn in own.turn - 1..thread.history.size {
    by_post[thread.history[turn]] == by_post[other]
  }
}

spec fn has_had_two_turns(thread: Thread, by_post: [Branch], favorite: Branch?) -> Bool {
  thread.history.size >= 2 and every turn in thread.history.size - 2..thread.history.size {
    by_post.get(thread.history[turn]) == favorite
  }
}

// However many lone replies there are, they have one branch's share. One of them is `chosen` here,
// while some other post is ready too.
pub proof fn lone_replies_have_one_share(
  thread: Thread,
  branches: Branches,
  favorite: Branch?,
  now: Duration,
  chosen: Size,
  other: Size,
) {
  require branches.describe(thread.posts)
  require is_fair_turn(thread, branches.by_post, favorite, now, chosen)
  require is_lone(thread.posts, chosen)
  require other < thread.posts.size and thread.is_ready(other, now)
  require not is_lone(thread.posts, other)

  // As the favorite, they don't have three turns in a row.
  claim if favorite is some(:lone_replies) and thread.history.size >= 2 {
    any turn in thread.history.size - 2..thread.history.size {
      not is_lone(thread.posts, thread.history[turn])
    }
  }

  // Favorites aside, they don't have a second turn before the other post's branch has had one.
  claim if favorite is not some(:lone_replies)
      and favorite != branches.by_post[other]
      and thread.posts[other].arrival is some(arrival) {
    every turn, shown in thread.history {
      if is_lone(thread.posts, shown) and arrival.turn <= turn + 1 {
        any later in turn + 1..thread.history.size {
          branches.by_post[thread.history[later]] == branches.by_post[other]
        }
      }
    }
  }

  prove every at in 0..thread.posts.size {
    (branches.by_post[at] is :lone_replies) == is_lone(thread.posts, at)
  } by {
    lone_replies_have_one_branch(thread, branches, at)
  }
}

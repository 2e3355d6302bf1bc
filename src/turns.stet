// Chooses the next post to show. Branches stand in one queue. A branch joins the back of it when a
// reply arrives, and again after each turn. A favorite goes ahead of the queue, two turns in three.
import ./thread { Arrival, Thread }

// The least of these goes first, comparing the fields in order.
data Rank {
  // A favorite is at -1, or at 1 while it rests. Other branches are at 0.
  favor: Int,
  // How many turns there had been when the post's branch joined the queue.
  queued_at: Size,
  last_turn: Size,
  arrival_number: Size,
}

Rank is Ordered

// A favorite rests when it has had its two turns.
data Queue { last_turns: List<Size>, favorite: Size?, is_resting: Bool }

fn Queue.rank(self, head: Size, arrival: Arrival) -> Rank {
  last_turn = @last_turns[head]
  Rank {
    favor: if @favorite != head { 0 } else if @is_resting { 1 } else { -1 },
    queued_at: max(last_turn, arrival.turn),
    last_turn,
    arrival_number: arrival.number,
  }
}

// Returns the number of each head's latest turn, counting from 1, or 0 if it has had none.
fn last_turns(history: [Size], heads: [Size]) -> List<Size> {
  claim result.size == heads.size
  claim every turn, post in history { turn < result[heads[post]] }
  claim every head, turn in result {
    turn == 0 or (turn <= history.size and heads[history[turn - 1]] == head)
  }

  var turns = List.filled(heads.size, Size(0))
  for turn, post in history { turns[heads[post]] = turn + 1 }
  turns
}

fn had_last_two_turns(history: [Size], heads: [Size], head: Size) -> Bool {
  history.size >= 2
    and heads[history[history.size - 1]] == head
    and heads[history[history.size - 2]] == head
}

// Returns the post with the least rank, of those that are ready.
fn first_ready(thread: Thread, heads: [Size], queue: Queue, now: Duration) -> Size? {
  claim if result is none {
    every at in 0..thread.posts.size { not thread.is_ready(at, now) }
  }

  claim if result is some(chosen) { chosen < thread.posts.size and thread.is_ready(chosen, now) }
  claim if result is some(chosen) and thread.posts[chosen].arrival is some(first) {
    every other, post in thread.posts {
      if thread.is_ready(other, now) and post.arrival is some(arrival) {
        queue.rank(heads[chosen], first) <= queue.rank(heads[other], arrival)
      }
    }
  }

  var best: (Size, Rank)? = none
  for at, post in thread.posts {
    invariant if best is some((chosen, least)) {
      chosen < at
        and thread.is_ready(chosen, now)
        and thread.posts[chosen].arrival is some(arrival)
        and least == queue.rank(heads[chosen], arrival)
    }

    invariant every other in 0..at {
      if thread.is_ready(other, now) and thread.posts[other].arrival is some(arrival) {
        best is some((_, least)) and least <= queue.rank(heads[other], arrival)
      }
    }

    if not thread.is_ready(at, now) { continue }
    rank = queue.rank(heads[at], post.arrival else panic("a post that's ready has arrived"))
    if best is some((_, least)) and least < rank { continue }
    best = (at, rank)
  }

  best.map(((at, _)) => at)
}

// `heads` has the head of each post's branch, and `favorite` is one of them.
pub fn next_post(thread: Thread, heads: [Size], favorite: Size?, now: Duration) -> Size? {
  require heads.size == thread.posts.size
  require every head in heads { head < heads.size }
  claim if result is some(chosen) { is_fair_turn(thread, heads, favorite, now, chosen) }
  claim if result is none {
    every at in 0..heads.size { not thread.is_ready(at, now) }
  }

  is_resting = favorite is some(head) and had_last_two_turns(thread.history, heads, head)
  queue = Queue { last_turns: last_turns(thread.history, heads), favorite, is_resting }
  first_ready(thread, heads, queue, now)
}

pub spec fn is_fair_turn(
  thread: Thread,
  heads: [Size],
  favorite: Size?,
  now: Duration,
  chosen: Size,
) -> Bool {
  chosen < heads.size
    and heads.size == thread.posts.size
    and thread.is_ready(chosen, now)
    and every other in 0..heads.size {
      if thread.is_ready(other, now) {
        may_go_ahead(thread, heads, favorite, chosen, other)
          and waits_in_line(thread, heads, favorite, chosen, other)
      }
    }
}

// Whether `chosen` may have the turn, when `other` is ready too.
spec fn may_go_ahead(
  thread: Thread,
  heads: [Size],
  favorite: Size?,
  chosen: Size,
  other: Size,
) -> Bool {
  require heads.size == thread.posts.size and chosen < heads.size and other < heads.size

  // A favorite never has a third turn in a row while another branch is ready.
  if favorite == heads[chosen] {
    return favorite == heads[other] or not has_had_two_turns(thread, heads, favorite)
  }

  // Until then, it has every turn that it can use.
  if favorite == heads[other] { return has_had_two_turns(thread, heads, favorite) }

  // No other branch has two turns while a reply waits in a branch that has none. If the chosen
  // branch has had a turn since the other reply arrived, so has that reply's branch.
  arrival = thread.posts[other].arrival else return true
  every turn, shown in thread.history {
    if heads[shown] == heads[chosen] and arrival.turn <= turn + 1 {
      any later in turn..thread.history.size { heads[thread.history[later]] == heads[other] }
    }
  }
}

// Whether `chosen` has waited behind `other` as it should, so that newer posts can't starve that
// one.
spec fn waits_in_line(
  thread: Thread,
  heads: [Size],
  favorite: Size?,
  chosen: Size,
  other: Size,
) -> Bool {
  require heads.size == thread.posts.size and chosen < heads.size and other < heads.size

  (some(own), some(others)) =
    (thread.posts[chosen].arrival, thread.posts[other].arrival) else return false

  // Within a branch, the one that arrived first goes first.
  if heads[chosen] == heads[other] { return own.turn < others.turn or own.number <= others.number }
  if favorite == heads[chosen] or favorite == heads[other] { return true }

  // A post that arrived in a later turn goes first only if the other's branch has had one since.
  own.turn <= others.turn
    or any turn in own.turn - 1..thread.history.size { heads[thread.history[turn]] == heads[other] }
}

spec fn has_had_two_turns(thread: Thread, heads: [Size], favorite: Size?) -> Bool {
  thread.history.size >= 2 and every turn in thread.history.size - 2..thread.history.size {
    heads.get(thread.history[turn]) == favorite
  }
}

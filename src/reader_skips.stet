// Skipping a branch, catching up, and undoing either.
part of reader

// What can be undone: a skip of a branch, or a catch-up, which skipped just these posts.
type Skip = branch(Branch) | catch_up(List<Size>)

// Skips what's waiting in the branch now. Replies that arrive later take their turns as usual.
pub fn Reader.skip_backlog(edit self) {
  claim marks_posts(old self, @thread.posts, (old self).target_skip(), :waiting, :skipped)

  // If that skipped anything, it's what the next undo is for.
  claim if @thread.counts != old @thread.counts {
    @last_skip == (old self).target_skip() and @picked is none
  }

  branch = @target_branch() else return
  for at, own in @branches.by_post {
    if own == branch and @thread.skip(at) { @last_skip = :branch(branch) }
  }

  @branches = Branches.of(@thread)
  @picked = none
}

// Skips the backlog of every branch, but for the few posts that a catch-up keeps.
pub fn Reader.catch_up(edit self) {
  claim if catch_up.posts_to_skip(
    old @thread.posts,
    old @branches.by_post,
    (old self).favorite_branch(),
  ) returns posts {
    marks_listed(old @thread.posts, @thread.posts, posts, :waiting, :skipped)
  }

  // If that skipped anything, the next undo is for just what it skipped.
  claim @picked is none
  claim if @thread.posts == old @thread.posts {
    @last_skip == old @last_skip
  } else {
    @last_skip is some(:catch_up(posts))
      and every at, post in old @thread.posts { posts.has(at) == (@thread.posts[at] != post) }
  }

  posts = catch_up.posts_to_skip(@thread.posts, @branches.by_post, @favorite_branch())
  for done, at in posts {
    invariant marks_listed(old @thread.posts, @thread.posts, posts[..done], :waiting, :skipped)

    _ = @thread.skip(at)
  }

  @branches = Branches.of(@thread)
  if not posts.is_empty() { @last_skip = :catch_up(posts) }
  @picked = none
}

fn Reader.target_skip(self) -> Skip? { :branch(try @target_branch()) }

// The page may have turned since a skip, so unless a branch is picked, it's the latest one.
fn Reader.skip_to_undo(self) -> Skip? {
  (none, some(last)) = (@picked, @last_skip) else return @target_skip()
  match last {
    :branch(branch) => :branch(@branches.follow(branch))
    :catch_up(_) => last
  }
}

// Brings back a branch's skipped posts, or those of a catch-up.
pub fn Reader.undo_skip(edit self) {
  claim marks_posts(old self, @thread.posts, (old self).skip_to_undo(), :skipped, :unread)
  claim @last_skip == if old @picked is none { none } else { old @last_skip }

  skip = @skip_to_undo() else return
  if @picked is none { @last_skip = none }
  match skip {
    :branch(branch) => for at, own in @branches.by_post {
      if own == branch { _ = @thread.unskip(at) }
    }
    :catch_up(posts) => for done, at in posts {
      invariant marks_listed(old @thread.posts, @thread.posts, posts[..done], :skipped, :unread)

      _ = @thread.unskip(at)
    }
  }

  @branches = Branches.of(@thread)
  @picked = none
}

// Catching up changes only waiting posts, and never the favorite's. If it changed any, undoing it
// at once leaves every post as it was. This is here to be proved, and nothing calls it.
pub fn catching_up_loses_nothing(before: Reader) -> ProofOnly<Bool> {
  claim result

  var caught_up = copy before
  caught_up.catch_up()
  var undone = copy caught_up
  undone.undo_skip()
  proof_only(loses_nothing(before, caught_up.thread.posts, undone.thread.posts))
}

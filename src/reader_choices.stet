// The branches that the reader has picked and favored.
part of reader

fn Reader.follow(self, chosen: Branch?) -> Branch? { @branches.follow(try chosen) }

pub fn Reader.favorite_branch(self) -> Branch? { @follow(@favorite) }

pub fn Reader.picked_branch(self) -> Branch? { @follow(@picked) }

pub fn Reader.preview(self) -> Preview? {
  claim if result is some(glimpse) {
    is_waiting_in_pick(self, glimpse.post) and follows_parent_or_notice(@thread, glimpse)
  }

  claim if @picked_branch() is some(branch) {
    preview.is_latest_ready(@thread, @branches.by_post, branch, @now, result?.post)
  }

  Preview.of(@thread, @branches.by_post, try @picked_branch(), @now)
}

// The branch that favoring and skipping apply to: the one that's picked, or else that's being read.
pub fn Reader.target_branch(self) -> Branch? {
  @picked_branch()
    else @position.map(position => @branches.by_post[@thread.history[position.entry]])
}

// Picks the next or the previous branch in the list of backlogs, which wraps around.
pub fn Reader.pick(edit self, is_forward: Bool) {
  claim identical(self, Reader { ..old self, picked: @picked })

  backlogs = @branches.backlogs
  if backlogs.is_empty() { return }
  picked = @picked_branch()
  next = match backlogs.find_where(backlog => picked == backlog.branch) {
    some(at) => (at + if is_forward { 1 } else { -1 }).floor_mod(backlogs.size)
    none => if is_forward { 0 } else { backlogs.size - 1 }
  }

  @picked = backlogs[next].branch
}

pub fn Reader.unpick(edit self) {
  claim identical(self, Reader { ..old self, picked: none })

  @picked = none
}

pub fn Reader.toggle_favorite(edit self) {
  branch = @target_branch() else return
  @favorite = if @favorite_branch() == branch { none } else { branch }
  @picked = none
}

// Draws the list of branches, and how much each has waiting.
import extra/tui { Frame, Style }
import ./branches { Backlog, Branch }
import ./conversation_pane { branch_color }
import ./excerpt { squeeze_ascii_gaps }
import ./reader { Reader }
import ./styles { quiet }

// A branch is named for its first post. That's quoted only once it has been shown, or the list
// would give away a reply ahead of its parent.
fn name(reader: Reader, branch: Branch, columns: Size) -> Text {
  :headed_by(head) = branch else return tui.truncate("(lone replies)", columns)
  post = reader.thread.posts[head]
  text = match post.status() {
    :shown => "{squeeze_ascii_gaps(post.author, columns)}: {squeeze_ascii_gaps(post.text, columns)}"
    :waiting | :skipped => squeeze_ascii_gaps(post.author, columns)
    :deleted => "(deleted)"
    :absent => "(missing)"
  }

  tui.truncate(text, columns)
}

// Draws a mark in the branch's color, its name, and `count` at the right edge.
fn draw_line(
  edit frame: Frame,
  reader: Reader,
  branch: Branch,
  row: Size,
  count: Str,
  style: Style,
) {
  mark = if reader.favorite_branch() == branch { "★" } else { "●" }
  frame.put(0, row, mark, Style { color: branch_color(reader, branch) })
  room = max(frame.columns - 3 - tui.display_width(count), 0)
  frame.put(2, row, name(reader, branch, room), style)
  frame.put(frame.columns - tui.display_width(count), row, count, style)
}

fn short_count(backlog: Backlog) -> Text {
  if backlog.waiting > 0 { backlog.waiting.with_commas() } else { "skipped" }
}

pub fn draw(edit frame: Frame, reader: Reader) {
  backlogs = reader.branches.backlogs
  if backlogs.is_empty() { return frame.put(0, 0, "No backlog", quiet) }
  frame.put(0, 0, "Waiting, by branch", quiet)

  // The list scrolls just enough to keep the picked branch in view.
  room = frame.rows - 2
  picked = reader.picked_branch()
  first = max((backlogs.find_where(backlog => picked == backlog.branch) else 0) - room + 1, 0)
  listed = backlogs[first..].first_items(room)
  for row, backlog in listed {
    style = Style {
      reverse: picked == backlog.branch,
      bold: reader.target_branch() == backlog.branch,
      dim: backlog.waiting == 0,
    }

    draw_line(edit frame, reader, backlog.branch, row + 1, short_count(backlog), style)
  }

  unlisted = backlogs.size - listed.size
  if unlisted > 0 {
    frame.put(0, frame.rows - 1, "and {unlisted.with_commas()} more", quiet)
  }
}

// Draws one line about the branch that favoring and skipping would apply to.
pub fn draw_target(edit frame: Frame, reader: Reader, row: Size) {
  branch = reader.target_branch() else return
  backlog = reader.branches.backlog(branch)
  var count = "{backlog.waiting.with_commas()} waiting"
  if backlog.skipped > 0 { count.add(", {backlog.skipped.with_commas()} skipped") }
  draw_line(edit frame, reader, branch, row, count, Style {
    reverse: reader.picked_branch() == branch,
  })
}

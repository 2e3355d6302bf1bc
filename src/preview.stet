// Chooses the post that gives a glimpse of a branch, and puts it on one line.
import extra/tui
import ./branches { Branch }
import ./context { Context }
import ./excerpt { squeeze_all_gaps }
import ./thread { Thread }

// What a preview says of an unseen parent. It has no room for a quote or a reason.
pub type Notice = missing | skipped

pub data Preview { post: Size, notice: Notice? }

// A glimpse of a reply mustn't come ahead of its parent either, so this takes the latest arrival
// that could be released now. `by_post` has each post's branch.
pub fn Preview.of(thread: Thread, by_post: [Branch], branch: Branch, now: Duration) -> Preview? {
  require by_post.size == thread.posts.size

  post = try latest_ready(thread, by_post, branch, now)
  Preview { post, notice: notice_for(Context.of(thread, thread.posts[post])) }
}

table notice_for(context: Context) -> Notice? {
  :no_parent or :shown(_) => none
  :skipped(_)             => :skipped
  :missing(_)             => :missing
}

fn latest_ready(thread: Thread, by_post: [Branch], branch: Branch, now: Duration) -> Size? {
  require by_post.size == thread.posts.size
  claim is_latest_ready(thread, by_post, branch, now, result)

  var latest: Size? = none
  for at, post in thread.posts {
    if by_post[at] != branch or not thread.is_ready(at, now) { continue }
    if latest is some(best) and thread.posts[best].arrival_number() > post.arrival_number() {
      continue
    }

    latest = at
  }

  latest
}

// Whether no post of the branch that's ready arrived after `chosen`, which is one of them. It's
// none only if none is ready.
pub spec fn is_latest_ready(
  thread: Thread,
  by_post: [Branch],
  branch: Branch,
  now: Duration,
  chosen: Size?,
) -> Bool {
  by_post.size == thread.posts.size
    and (if chosen is some(at) { by_post.get(at) == branch and thread.is_ready(at, now) })
    and every other, own in by_post {
      if own == branch and thread.is_ready(other, now) {
        chosen is some(at)
          and (thread.posts[at].arrival, thread.posts[other].arrival)
            is (some(latest), some(others))
          and latest.number >= others.number
      }
    }
}

// The notice comes first, so that it's never what gets cut.
pub fn Preview.line(self, thread: Thread, columns: Size) -> Text {
  post = thread.posts[@post]
  label = if @notice is some(why) { "preview [Parent {why.name}]" } else { "preview" }
  room = columns - tui.display_width("{label} : ")
  text = squeeze_all_gaps(post.text, room)
  author = squeeze_all_gaps(post.author, max(room.ceil_div(2), room - tui.display_width(text)))
  tui.truncate("{label} {author}: {text}", columns)
}

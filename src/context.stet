// What the reader can see of a post's parent. Quotes, notices, previews and reading times all go by
// this.
import ./thread { Post, Thread }

// Why a parent can't be quoted.
pub table Absence | reason: Str {
  not_arrived     | "it hasn't arrived"
  deleted         | "it was deleted"
  // It arrived after its reply was shown, or was skipped then and has been brought back.
  waiting         | "it's waiting its turn"
  circular        | "the replies form a loop"
}

pub type Context = no_parent | shown(parent: Size) | skipped(parent: Size) | missing(Absence)

pub fn Context.of(thread: Thread, post: Post) -> Context {
  match post.parent {
    :nothing => :no_parent
    :circular => :missing(:circular)
    :post(at) => match thread.posts[at].status() {
      :shown => :shown(at)
      :skipped => :skipped(at)
      :waiting => :missing(:waiting)
      :deleted => :missing(:deleted)
      // A deletion can come before its post.
      :absent => :missing(if thread.posts[at].is_deleted { :deleted } else { :not_arrived })
    }
  }
}

pub fn Context.has_unseen_parent(self) -> Bool { self is :skipped(_) | :missing(_) }

// Returns the parent if its quote is new to the reader, and so counts as something to read.
pub fn Context.unread_parent(self) -> Size? {
  if self is :skipped(parent) { parent } else { none }
}

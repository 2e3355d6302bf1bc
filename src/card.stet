// Lays out one post as rows of text, under the context that it needs.
import unicode
import extra/tui { Run, Style }
import ./context { Context }
import ./excerpt { squeeze_ascii_gaps }
import ./styles { quiet }
import ./thread { Post, Thread }

pub type Row = List<Run>

// The most rows that a card needs above its body to show its parent: a quote and a notice.
pub const parent_rows = unread_quote_rows + 1

const unread_quote_rows = 3
const reminder_rows = 2

const notice_style = Style { color: :yellow }

pub data Card {
  context: List<Row>,
  // How many rows at the top of the context are for the first post of the branch.
  first_post_rows: Size,
  // A heading, and then the post's text.
  body: List<Row>,
  // Whether the context quotes a parent that the reader hasn't seen.
  has_unread_context: Bool,
}

// Lays out the post at this place in the thread's history. `firsts` is as in Branches.
pub fn Card.of(thread: Thread, firsts: [Size], entry: Size, columns: Size) -> Card {
  at = thread.history[entry]
  post = thread.posts[at]
  context = Context.of(thread, post)
  var above = List<Row>(), first_post_rows = 0
  if not is_just_above(thread, entry, context) {
    first = firsts[at]
    if first != at and post.parent != :post(first) {
      above = first_post_quote(thread, first, columns)
    }

    first_post_rows = above.size
    above.append(parent_quote_or_notice(thread, context, columns))
  }

  Card {
    context: above,
    first_post_rows,
    body: body_of(post, columns),
    has_unread_context: context.unread_parent() is not none,
  }
}

fn is_just_above(thread: Thread, entry: Size, context: Context) -> Bool {
  context is :shown(parent) and thread.history.get(entry - 1) == parent
}

fn first_post_quote(thread: Thread, at: Size, columns: Size) -> List<Row> {
  first = thread.posts[at]
  match first.status() {
    :shown => quote(first, "⋮", columns, 1)
    :skipped => skipped_quote(thread, first, "⋮", columns, 1)
    :absent | :waiting | :deleted => []
  }
}

fn parent_quote_or_notice(thread: Thread, context: Context, columns: Size) -> List<Row> {
  match context {
    :no_parent => []
    :missing(absence) => [notice("Parent missing: {absence.reason}")]
    :skipped(at) => skipped_quote(thread, thread.posts[at], "↱", columns, unread_quote_rows)
    :shown(at) => {
      // An opening post is quoted above every direct reply, so that quote is the shortest.
      parent = thread.posts[at]
      quote(parent, "↱", columns, if parent.parent is :nothing { 1 } else { reminder_rows })
    }
  }
}

fn skipped_quote(
  thread: Thread,
  post: Post,
  mark: Str,
  columns: Size,
  max_rows: Size,
) -> List<Row> {
  var rows = quote(post, "{mark} (skipped)", columns, max_rows)
  if Context.of(thread, post).has_unseen_parent() {
    rows.insert(0, notice("Earlier posts are missing from view"))
  }

  rows
}

fn notice(text: Str) -> Row { [Run { text: "[{text}]", style: notice_style }] }

fn quote(post: Post, mark: Str, columns: Size, max_rows: Size) -> List<Row> {
  author = squeeze_ascii_gaps(post.author, columns / 3)
  text = "{mark} {author}: {squeeze_ascii_gaps(post.text, columns * max_rows)}"
  var rows = tui.wrap([Run { text, style: quiet }], columns)
  if rows.size > max_rows {
    rest = rows.split_off(max_rows - 1).flat_map(row => row.map(run => run.text)).join("")
    rows.push([Run { text: tui.truncate(rest, columns), style: quiet }])
  }

  rows
}

fn body_of(post: Post, columns: Size) -> List<Row> {
  if post.is_deleted { return [notice("This post was deleted")] }
  if post.status() is :absent { return [notice("This post is no longer in the file")] }

  author = squeeze_ascii_gaps(post.author, columns / 2)
  var heading: Row = [Run { text: author, style: Style { bold: true } }]
  if post.is_edited { heading.push(Run { text: " (edited)", style: quiet }) }
  var rows = tui.wrap([Run { text: post.text.trim_end() }], columns)
  rows.insert(0, heading)
  rows
}

// Returns how many columns of text there are to read in these rows of the body. At the top, that
// includes a context that's new to the reader.
pub fn Card.length(self, first_row: Size, row_count: Size) -> Size {
  shown = @body[min(first_row, @body.size)..].first_items(row_count)
  context = if first_row == 0 and @has_unread_context { width_of(@context) } else { 0 }
  width_of(shown) + context
}

// A gap counts as one column. It takes no reading, and any amount of it may run off the row's edge.
// One that ends in a line break counts as none.
fn width_of(rows: [Row]) -> Size {
  rows.sum(row => {
    text = row.map(run => run.text).join("")
    words = unicode.words(text).filter(word => tui.display_width(word) > 0)
    ends_in_gap = words.last() is some(last) and not text.ends_with(last) and not ends_line(text)
    tui.display_width(words.join(" ")) + if ends_in_gap { 1 } else { 0 }
  })
}

// These are the line breaks that `tui.wrap` knows.
fn ends_line(row: Str) -> Bool {
  ["\n", "\x0b", "\x0c", "\u{85}", "\u{2028}", "\u{2029}"].any(ending => row.ends_with(ending))
}

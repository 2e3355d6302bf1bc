// Draws the posts that have been shown. The page that's being read always starts on the same row,
// the reading line, and the rest is laid out upward and downward from there. So when a post grows
// or shrinks, it pushes other posts away from that line, and never moves what's on it.
import extra/tui { Color, Frame, Style }
import ./branches { Branch }
import ./card { Card, Row }
import ./reader { Page, Reader }
import ./styles { quiet }

// The bar beside each post, and a space.
const margin = 2

// Longer lines are tiring to read.
const max_text_columns = 90

const branch_colors: [Color; 6] = [:cyan, :green, :magenta, :blue, :yellow, :red]

// A post's parent always fits above this row.
fn reading_line(rows: Size) -> Size { max(rows * 3 / 5, card.parent_rows) }

pub fn page_for(columns: Size, rows: Size) -> Page {
  Page { columns: min(columns - margin, max_text_columns), rows: rows - reading_line(rows) }
}

// Goes by the order of arrival, which is the same each time that a file is read.
pub fn branch_color(reader: Reader, branch: Branch) -> Color {
  :headed_by(head) = branch else return :usual
  arrival = reader.thread.posts[head].arrival else return :usual
  branch_colors[arrival.number % branch_colors.size]
}

// Returns whether the post that's being read goes on below the pane.
pub fn draw(edit frame: Frame, reader: Reader) -> Bool {
  line = reading_line(frame.rows)
  position = reader.position else {
    frame.put(margin, line, "Waiting for the first post…", quiet)
    return false
  }

  columns = page_for(frame.columns, frame.rows).columns
  current = reader.card(position.entry, columns)

  // A deletion may have left the post with fewer rows than the reader has passed.
  start = line - min(position.row, current.body.size - 1) - current.context.size
  draw_card(edit frame, reader, position.entry, current, start)

  var top = start
  for entry in reverse 0..position.entry {
    if top <= 0 { break }
    earlier = reader.card(entry, columns)
    top -= height(earlier) + 1
    draw_card(edit frame, reader, entry, earlier, top)
  }

  var bottom = start + height(current)
  for entry in position.entry + 1..reader.thread.history.size {
    if bottom >= frame.rows { break }
    later = reader.card(entry, columns)
    draw_card(edit frame, reader, entry, later, bottom + 1)
    bottom += height(later) + 1
  }

  start + height(current) > frame.rows
}

fn height(shown: Card) -> Size { shown.context.size + shown.body.size }

fn draw_card(edit frame: Frame, reader: Reader, entry: Size, shown: Card, top: Int) {
  color = branch_color(reader, reader.branches.by_post[reader.thread.history[entry]])
  is_current = reader.position?.entry == entry

  // The first post's rows go together, so that the pane's top can't part its quote from its notice.
  left_out = if top < 0 { shown.first_post_rows } else { 0 }
  draw_rows(edit frame, shown.context[left_out..], top + left_out, "┆", color, is_current)
  bar = if is_current { "┃" } else { "│" }
  draw_rows(edit frame, shown.body, top + shown.context.size, bar, color, is_current)
}

fn draw_rows(edit frame: Frame, rows: [Row], top: Int, bar: Str, color: Color, is_current: Bool) {
  for row in max(top, 0)..min(top + rows.size, frame.rows) {
    frame.put(0, row, bar, Style { color, dim: not is_current })
    var runs = copy rows[row - top]
    for edit run in runs { run.style.dim = run.style.dim or not is_current }
    frame.put_row(margin, row, runs)
  }
}

// What the screen shows, and what each key does.
import extra/term_ui as ui
import extra/tui { Frame, Run, Style }
import ./branch_pane
import ./conversation_pane
import ./layout { Layout, min_columns, min_rows }
import ./reader { Reader }
import ./styles { quiet }

const help: List<(Text, Text)> = [
  ("space", "pause"),
  ("↑↓", "scroll"),
  ("←→", "branch"),
  ("f", "favor"),
  ("s", "skip"),
  ("c", "catch up"),
  ("u", "undo"),
  ("+-", "speed"),
  ("q", "quit"),
]

// How many keys are on the first row of the help, when it takes two.
const keys_on_first_row = 4

// This runs again after every key or timer, so the state changes only inside a handler. A resize is
// the exception, since repeating one does nothing.
pub fn show(edit reader: Reader, title: Str, warning: Str) {
  ui.canvas((edit frame) => {
    layout = Layout.of(frame.columns, frame.rows)
    reader.resize(layout.map(fitting => fitting.page()))
    match layout {
      some(fitting) => draw(edit frame, fitting, reader, title, warning)
      none => frame.put(0, 0, "Needs {min_columns}×{min_rows} to read", quiet)
    }
  })

  ui.on_event(event => {
    :key(key, :plain) = event else return false
    handle_key(edit reader, key)
  })
}

// Returns false if the key means nothing here.
fn handle_key(edit reader: Reader, key: tui.Key) -> Bool {
  match key {
    :char(' ') => reader.toggle_pause()
    :up | :char('k') => reader.back()
    :down | :char('j') => reader.forward()
    :char('n') => reader.next_post()
    :end | :char('G') => reader.go_to_newest()
    :right => reader.pick(is_forward: true)
    :left => reader.pick(is_forward: false)
    :escape => reader.unpick()
    :char('f') => reader.toggle_favorite()
    :char('s') => reader.skip_backlog()
    :char('c') => reader.catch_up()
    :char('u') => reader.undo_skip()
    :char('+') | :char('=') => reader.change_speed(1)
    :char('-') => reader.change_speed(-1)
    :char('q') => ui.quit()
    else => return false
  }

  true
}

fn draw(edit frame: Frame, layout: Layout, reader: Reader, title: Str, warning: Str) {
  draw_title(edit frame, reader, title)
  draw_counts(edit frame, reader, layout.is_wide)
  draw_rule(edit frame, layout.pane_top - 1, Run { text: warning, style: Style { color: :red } })

  var pane = Frame.new((layout.pane_columns, layout.pane_rows))
  goes_on = conversation_pane.draw(edit pane, reader)
  frame.put_frame(0, layout.pane_top, pane)
  label = match reader.preview() {
    some(preview) => preview.line(reader.thread, label_columns(frame))
    none => whats_below(reader, goes_on)
  }

  draw_rule(edit frame, layout.hint_row(), Run { text: label })
  branch_pane.draw_target(edit frame, reader, layout.hint_row() + 1)

  if layout.is_wide {
    left = layout.pane_columns + 3
    var list = Frame.new((frame.columns - left, layout.pane_rows))
    branch_pane.draw(edit list, reader)
    frame.put_frame(left, layout.pane_top, list)
    draw_help(edit frame, frame.rows - 1, help)
  } else {
    draw_help(edit frame, frame.rows - 2, help[..keys_on_first_row])
    draw_help(edit frame, frame.rows - 1, help[keys_on_first_row..])
  }
}

// The keys are brighter than their words, since there may be room for only one space between them.
fn draw_help(edit frame: Frame, row: Size, keys: [(Text, Text)]) {
  spread = keys.map(((key, action)) => "{key} {action}").join("  ")
  gap = if tui.display_width(spread) <= frame.columns { "  " } else { " " }
  frame.put_row(0, row, keys.flat_map(((key, action)) => {
    [Run { text: key }, Run { text: " {action}{gap}", style: quiet }]
  }))
}

fn draw_title(edit frame: Frame, reader: Reader, title: Str) {
  state = if reader.is_paused {
    Run { text: " PAUSED ", style: Style { color: :yellow, reverse: true } }
  } else if reader.thread.counts.waiting == 0 and reader.posts_ahead() == 0 {
    Run { text: "caught up", style: Style { color: :green } }
  } else {
    Run { text: "reading", style: Style { color: :green } }
  }

  var runs: List<Run> = [state, Run { text: "  {reader.speed} words/min", style: quiet }]
  if reader.waiting_edit is not none {
    runs.insert(0, Run { text: "edit waiting  ", style: Style { color: :yellow } })
  }

  left = frame.columns - tui.row_width(runs)
  frame.put(0, 0, tui.truncate(title, left - 2), Style { bold: true })
  frame.put_row(left, 0, runs)
}

fn draw_counts(edit frame: Frame, reader: Reader, is_wide: Bool) {
  counts = reader.thread.counts
  frame.put(0, 1, "{counts.waiting.with_commas()} waiting", Style { bold: true })
  frame.append(" · {counts.shown.with_commas()} shown", Style {})
  rest = "{counts.skipped.with_commas()} skipped · {counts.deleted.with_commas()} deleted"
  if is_wide { frame.append(" · {rest}", Style {}) } else { frame.put(0, 2, rest, Style {}) }
}

fn whats_below(reader: Reader, goes_on: Bool) -> Text {
  if goes_on { return "↓ this post goes on · n for the next" }
  if reader.posts_ahead() == 0 { return "" }
  "↓ {reader.posts_ahead().with_commas()} more shown · End for the newest"
}

fn label_columns(frame: Frame) -> Size { frame.columns - 4 }

fn draw_rule(edit frame: Frame, row: Size, label: Run) {
  frame.put(0, row, "─".repeat(frame.columns), quiet)
  if label.text.is_empty() { return }
  frame.put(1, row, " {tui.truncate(label.text, label_columns(frame))} ", label.style)
}

// Where things go. This depends only on the screen's size, so nothing that arrives can shift them.
import ./conversation_pane
import ./reader { Page }

pub const min_columns = 44
pub const min_rows = 14

// Below this, there's no list of branches, and the counts and the help take two rows each.
const wide_columns = 80
const max_list_columns = 44

pub data Layout { is_wide: Bool, pane_top: Size, pane_rows: Size, pane_columns: Size }

// Returns none if the screen is too small to read on.
pub fn Layout.of(columns: Size, rows: Size) -> Layout? {
  if columns < min_columns or rows < min_rows { return none }
  is_wide = columns >= wide_columns
  (above, below) = if is_wide { (3, 3) } else { (4, 4) }
  pane_columns = if is_wide { columns - min(columns / 3, max_list_columns) } else { columns }
  Layout { is_wide, pane_top: above, pane_rows: rows - above - below, pane_columns }
}

pub fn Layout.page(self) -> Page { conversation_pane.page_for(@pane_columns, @pane_rows) }

// The ruled line below the pane, which has a hint or a preview.
pub fn Layout.hint_row(self) -> Size { @pane_top + @pane_rows }

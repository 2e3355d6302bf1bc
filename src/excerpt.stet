// Puts the start of a text on one line, with a single space for each gap, and cuts it to fit. The
// two ways differ in what they take for a gap.
import unicode
import extra/tui

// For quotes, headings and the names of branches. Unicode's other spaces, such as no-break ones,
// are kept as they were written.
pub fn squeeze_ascii_gaps(text: Str, max_columns: Size) -> Text {
  var line = ""
  for word in text.words() {
    if not line.is_empty() { line.add(" ") }
    line.add(word)
    if tui.display_width(line) > max_columns { break }
  }

  tui.truncate(line, max_columns)
}

// For previews. Any of Unicode's spaces is a gap too, and invisible characters between words are
// dropped. It reads no further than it needs to, even in one long word.
pub fn squeeze_all_gaps(text: Str, max_columns: Size) -> Text {
  var line = "", width = 0, rest = text
  while width <= max_columns {
    (blank, after) = unicode.split_prefix_where(rest, is_blank)
    if after.is_empty() { break }

    gap = if width > 0 and blank.chars.any(letter => letter.is_space()) { " " } else { "" }
    grapheme = unicode.first_graphemes(after, 1)
    (ink, _) = unicode.split_prefix_where(grapheme, letter => not letter.is_space())
    line.add("{gap}{ink}")
    width += gap.size + tui.display_width(ink)
    rest = after[ink.size..]
  }

  tui.truncate(line, max_columns)
}

fn is_blank(letter: Char) -> Bool { letter.is_space() or unicode.is_default_ignorable(letter) }

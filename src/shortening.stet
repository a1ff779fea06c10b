// Shortens a line of a label or a note. It has to be spelled out already, since that's how the
// drawing shows it.

import unicode
import ./spelling { spelling_start }

// A smaller limit counts as this one.
const min_limit = 10

const dots = "..."

// A line that's wider than the limit keeps as much of its start as fits with the dots.
pub fn shorten(line: Str, limit: Int) -> Text {
  columns = max(limit, min_limit)
  if unicode.display_width(line) <= columns { return line }
  "{line[..find_cut(line, columns - dots.size)]}{dots}"
}

// The last place to cut a line that leaves at most this many columns before it.
fn find_cut(line: Str, columns: Int) -> Int {
  fitting = unicode.truncate(line, columns, ellipsis: "").size
  unicode.grapheme_start(line, spelling_start(line, fitting))
}

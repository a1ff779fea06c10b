// Shortens a line of a label or a note. It has to be spelled out already, since that's how the
// drawing shows it.

import unicode
import ./spelling { spelling_start }
import ./summary { list_start }

// A smaller limit counts as this one.
const min_limit = 10

const dots = "..."

// A loop never hides a difference, so these stand for text that differs between its rounds.
const differing_dots = `{...}`

// A line that's wider than the limit keeps as much of its start as fits with the dots. If it
// stands for lines that differ, `own` is any one of those. Otherwise it's the line itself.
pub fn shorten(line: Str, own: Str, limit: Int) -> Text {
  columns = max(limit, min_limit)
  if unicode.display_width(line) <= columns { return line }
  cut = find_cut(line, fitting_size(line, columns - dots.size))

  // A list of values ends in a brace, and a round's own value never does. So the two lines end
  // alike just as far back as the last list.
  if own.ends_with(line[cut..]) { return "{line[..cut]}{dots}" }
  earlier_cut = find_cut(line, list_start(line, fitting_size(line, columns - differing_dots.size)))
  "{line[..earlier_cut]}{differing_dots}"
}

// How many bytes of the line's start fit in this many columns.
fn fitting_size(line: Str, columns: Int) -> Int {
  unicode.truncate(line, columns, ellipsis: "").size
}

// The last place to cut, up to this offset, that breaks no spelling and parts no letter from its
// accent.
fn find_cut(line: Str, at: Int) -> Int { unicode.grapheme_start(line, spelling_start(line, at)) }

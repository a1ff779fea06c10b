// Shortens a line of a label or a note. It has to be spelled out already, since that's how the
// drawing shows it.

import unicode
import ./spelling { spelling_start }
import ./summary { list_start }

// A smaller limit counts as this one.
const min_limit = 10

const dots = "..."

// A loop never hides a difference, so these stand for text that differs between its rounds.
const differing_dots = `{...}`

// Whether what's shown for a line keeps to the limit. A line that fits is unchanged, and any other
// is some of its start and then the dots.
pub spec fn is_shortened(shown: Str, line: Str, own: Str, limit: Int) -> Bool {
  unicode.display_width(shown) <= max(limit, 10)
    and if unicode.display_width(line) <= max(limit, 10) {
      shown == line
    } else {
      any cut in 0..=line.size { is_cut_at(shown.bytes, line.bytes, own.bytes, cut) }
    }
}

// Plain dots can only stand for text that `own` ends with too.
spec fn is_cut_at(shown: [u8], line: [u8], own: [u8], cut: Int) -> Bool {
  0 <= cut <= line.size
    and ((shown == line[..cut] + "...".bytes and own.ends_with(line[cut..]))
      or (shown == line[..cut] + `{...}`.bytes and own != line))
}

// A line that's wider than the limit keeps as much of its start as fits with the dots. If it stands
// for lines that differ, `own` is any one of those. Otherwise it's the line itself.
pub fn shorten(line: Str, own: Str, limit: Int) -> Text {
  claim is_shortened(result, line, own, limit)

  columns = max(limit, min_limit)
  if unicode.display_width(line) <= columns { return line }
  var cut = find_cut(line, fitting_size(line, columns - dots.size)), ending = dots

  // A list of values ends in a brace, and a round's own value never does. So the two lines end
  // alike just as far back as the last list.
  if not own.ends_with(line[cut..]) {
    ending = differing_dots
    cut = find_cut(line, list_start(line, fitting_size(line, columns - ending.size)))
  }

  shown = "{line[..cut]}{ending}"
  if unicode.display_width(shown) > columns { panic("the line is still too wide") }
  shown
}

// How many bytes of the line's start fit in this many columns.
fn fitting_size(line: Str, columns: Int) -> Int {
  unicode.truncate(line, columns, ellipsis: "").size
}

// The last place to cut, up to this offset, that breaks no spelling and parts no letter from its
// accent.
fn find_cut(line: Str, at: Int) -> Int { unicode.grapheme_start(line, spelling_start(line, at)) }

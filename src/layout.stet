// Places a drawing's lifelines, as close together as its names, labels and notes allow.

import unicode
import ./direction { isolate }
import ./figures { Arrow, Heading, Lifeline, NoteBox, Picture }

// Each level of frames takes this many columns on either side.
pub const frame_inset = 2

// A box's border and the space inside it take this many columns on either side of its text.
pub const box_margin = 2

// A label starts this far from its sender's lifeline, and ends at least as far from the next.
pub const label_margin = 2

// The least distance between two lifelines, which has room for any arrow.
const min_spacing = 8

// `columns` has each participant's lifeline, from left to right.
pub data Layout { columns: List<Int>, width: Int }

// A name or a heading has only one line.
pub fn one_line(lines: [Text]) -> Text { lines.join(" ") }

pub fn title_of(heading: Heading) -> Text {
  label = isolate(one_line(heading.lines))
  if label.is_empty() { " {heading.keyword} " } else { " {heading.keyword} [{label}] " }
}

pub fn widest(lines: [Text]) -> Int { lines.map(unicode.display_width).max() else 0 }

// The width of the smallest box around some lines. On one lifeline, a box is centered.
pub fn box_width(lines: [Text]) -> Int { widest(lines) + 2 * box_margin }

pub fn Layout.of(picture: Picture) -> Layout {
  var spacing = Spacing.of(picture.names), depth = 0, max_depth = 0
  for figure in picture.figures {
    match figure.shape {
      :arrow(arrow) => spacing.fit_label(arrow)
      :note(note) => spacing.fit_note(note)
      :frame_top(heading) => {
        depth += 1
        max_depth = max(max_depth, depth)
        spacing.fit_heading(heading)
      }
      :divider(heading) => spacing.fit_heading(heading)
      :frame_bottom => depth -= 1
    }
  }

  spacing.solve(margin: max_depth * frame_inset)
}

// The distances that we need between *posts*. Those are the left edge of the space inside all the
// frames, then each lifeline, and then the right edge.
type Spacing {
  // For each post, the least distance from some of the posts to its left.
  needs: List<Map<Int, Int>>,
}

fn post_of(lifeline: Lifeline) -> Int { lifeline + 1 }

fn Spacing.of(names: [List<Text>]) -> Spacing {
  var spacing = Spacing { needs: List.filled(names.size + 2, Map<Int, Int>()) }
  var previous_overhang = 0
  for index, name in names {
    overhang = box_width([one_line(name)]) / 2
    between_boxes = max(previous_overhang + overhang + 2, min_spacing)
    spacing.need(index, index + 1, if index == 0 { overhang } else { between_boxes })
    previous_overhang = overhang
  }

  spacing.need(names.size, names.size + 1, previous_overhang)
  spacing
}

fn Spacing.need(edit self, left: Int, right: Int, distance: Int) {
  edit least = @needs[right].get_or_insert(left, distance)
  least = max(least, distance)
}

// A label goes between its sender's lifeline and the next, so that it hides none.
fn Spacing.fit_label(edit self, arrow: Arrow) {
  from = post_of(arrow.from)
  left = if arrow.to < arrow.from { from - 1 } else { from }
  width = widest(arrow.lines)
  @need(left, left + 1, max(width + 2 * label_margin - 1, min_spacing))
}

fn Spacing.fit_note(edit self, note: NoteBox) {
  left = post_of(min(note.first, note.last))
  right = post_of(max(note.first, note.last))
  width = box_width(note.lines)
  overhang = if left == right { width / 2 } else { box_margin }
  @need(left - 1, left, overhang + 2)
  @need(right, right + 1, overhang + 2)
  if left < right { @need(left, right, width - 2 * overhang - 1) }
}

fn Spacing.fit_heading(edit self, heading: Heading) {
  @need(0, @needs.size - 1, unicode.display_width(title_of(heading)))
}

fn Spacing.solve(self, margin: Int) -> Layout {
  var columns = List.filled(@needs.size, margin)
  for right, needs in @needs {
    for left, distance in needs {
      columns[right] = max(columns[right], columns[left] + distance)
    }
  }

  Layout { columns: columns[1..columns.size - 1], width: columns[columns.size - 1] + 1 + margin }
}

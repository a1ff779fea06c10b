// Says where everything stands in a drawing. The lifelines are as close together as its names,
// labels and notes allow. Each of those is given room and then placed by the same measure.

import unicode
import ./figures { Arrow, Heading, Lifeline, NoteBox, Picture }

// Each level of frames takes this many columns on either side.
const frame_inset = 2

// A box's border and the space inside it take this many columns on either side of its text.
pub const box_margin = 2

// A box's border is at least this far from another box or a lifeline, which leaves a space between.
const box_clearance = 2

// A label starts this far from its sender's lifeline, and ends at least as far from the next.
const label_margin = 2

// An arrow from a participant to itself takes this many columns, to the right of its lifeline.
pub const self_arrow_width = 5

// The least distance between two lifelines, which has room for any arrow.
const min_spacing = 8

// `columns` has each participant's lifeline, from left to right.
pub data Layout { columns: List<Int>, width: Int }

// The columns that a box takes, borders included. Its lines start after `padding` extra spaces,
// which centers them as one block and so keeps their indentation.
pub data BoxPlace { left: Int, width: Int, padding: Int }

// A name or a heading has only one line.
pub fn one_line(lines: [Text]) -> Text { lines.join(" ") }

// What a frame's border shows for a heading.
pub fn title_of(keyword: Str, label: Str) -> Text {
  if label.is_empty() { " {keyword} " } else { " {keyword} [{label}] " }
}

fn widest(lines: [Text]) -> Int { lines.map(unicode.display_width).max() else 0 }

// How far from its sender's lifeline a label's far end is.
fn label_reach(arrow: Arrow) -> Int { label_margin + widest(arrow.lines) - 1 }

// How wide a box has to be for its lines, and how far it sticks out past its outer lifelines.
data BoxMeasure { min_width: Int, left_overhang: Int, right_overhang: Int }

// On one lifeline, a box is centered. Across several, it stretches from the first to the last.
fn BoxMeasure.of(lines: [Text], is_across: Bool) -> BoxMeasure {
  min_width = widest(lines) + 2 * box_margin
  if is_across {
    BoxMeasure { min_width, left_overhang: box_margin, right_overhang: box_margin }
  } else {
    BoxMeasure { min_width, left_overhang: min_width / 2, right_overhang: (min_width - 1) / 2 }
  }
}

fn measure_name(name: [Text]) -> BoxMeasure { BoxMeasure.of([one_line(name)], is_across: false) }

fn measure_note(note: NoteBox) -> BoxMeasure { BoxMeasure.of(note.lines, note.first != note.last) }

// A box gets the same room on both sides, even if it can't be centered exactly.
fn BoxMeasure.room(self) -> Int { max(@left_overhang, @right_overhang) }

// The box's width if its outer lifelines are this far apart.
fn BoxMeasure.width(self, distance: Int) -> Int { @left_overhang + distance + 1 + @right_overhang }

fn BoxMeasure.place(self, first_column: Int, last_column: Int) -> BoxPlace {
  width = @width((last_column - first_column).abs())
  left = min(first_column, last_column) - @left_overhang
  BoxPlace { left, width, padding: (width - @min_width) / 2 }
}

pub fn Layout.place_name(self, lifeline: Lifeline, name: [Text]) -> BoxPlace {
  measure_name(name).place(@columns[lifeline], @columns[lifeline])
}

pub fn Layout.place_note(self, note: NoteBox) -> BoxPlace {
  measure_note(note).place(@columns[note.first], @columns[note.last])
}

// The column in which all the lines of a label start.
pub fn Layout.label_column(self, arrow: Arrow) -> Int {
  @columns[arrow.from] + if arrow.to < arrow.from { -label_reach(arrow) } else { label_margin }
}

// The columns of the sides of a frame that's inside `depth` others.
pub fn Layout.frame_sides(self, depth: Int) -> (Int, Int) {
  (depth * frame_inset, @width - 1 - depth * frame_inset)
}

// The title of such a frame starts where the space inside it does.
pub fn title_column(depth: Int) -> Int { (depth + 1) * frame_inset }

pub fn Layout.of(picture: Picture) -> Layout {
  var spacing = Spacing.of(picture.names), depth = 0, max_depth = 0
  for figure in picture.figures {
    match figure.shape {
      :arrow(arrow) => spacing.fit_label(arrow)
      :note(note) => spacing.fit_note(note)
      :frame_top(heading) => {
        depth += 1
        max_depth = max(max_depth, depth)
        spacing.fit_heading(heading)
      }
      :divider(heading) => spacing.fit_heading(heading)
      :frame_bottom => depth -= 1
    }
  }

  spacing.solve(margin: max_depth * frame_inset)
}

// The distances that we need between *posts*. Those are the left edge of the space inside all the
// frames, then each lifeline, and then the right edge.
type Spacing {
  // For each post, the least distance from some of the posts to its left.
  needs: List<Map<Int, Int>>,
}

fn post_of(lifeline: Lifeline) -> Int { lifeline + 1 }

fn Spacing.of(names: [List<Text>]) -> Spacing {
  var spacing = Spacing { needs: List.filled(names.size + 2, Map<Int, Int>()) }
  var previous_room = 0
  for lifeline, name in names {
    room = measure_name(name).room()
    between_boxes = max(previous_room + box_clearance + room, min_spacing)
    post = post_of(lifeline)
    spacing.need(post - 1, post, if lifeline == 0 { room } else { between_boxes })
    previous_room = room
  }

  spacing.need(names.size, names.size + 1, previous_room)
  spacing
}

fn Spacing.need(edit self, left: Int, right: Int, distance: Int) {
  edit least = @needs[right].get_or_insert(left, distance)
  least = max(least, distance)
}

// A label goes between its sender's lifeline and the next, so that it hides none.
fn Spacing.fit_label(edit self, arrow: Arrow) {
  from = post_of(arrow.from)
  left = if arrow.to < arrow.from { from - 1 } else { from }
  @need(left, left + 1, max(label_reach(arrow) + label_margin, min_spacing))
}

fn Spacing.fit_note(edit self, note: NoteBox) {
  left = post_of(min(note.first, note.last))
  right = post_of(max(note.first, note.last))
  box = measure_note(note)
  @need(left - 1, left, box.room() + box_clearance)
  @need(right, right + 1, box.room() + box_clearance)
  if left < right { @need(left, right, box.min_width - box.width(0)) }
}

// A title has to fit in the space inside all the frames, since it may be the innermost one's.
fn Spacing.fit_heading(edit self, heading: Heading) {
  title = title_of(heading.keyword, one_line(heading.lines))
  @need(0, @needs.size - 1, unicode.display_width(title))
}

fn Spacing.solve(self, margin: Int) -> Layout {
  var columns = List.filled(@needs.size, margin)
  for right, needs in @needs {
    for left, distance in needs {
      columns[right] = max(columns[right], columns[left] + distance)
    }
  }

  Layout { columns: columns[1..columns.size - 1], width: columns[columns.size - 1] + 1 + margin }
}

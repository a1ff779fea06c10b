// Draws a diagram in plain text, with vertical lifelines.

import unicode
import ./direction { isolate }
import ./figures { Arrow, Figure, Heading, LifelineChange, NoteBox, Picture }
import ./layout { Layout, box_margin, frame_inset, label_margin }

const idle: u8 = '|'
const active: u8 = '#'
const frame_side: u8 = ':'

pub fn draw(picture: Picture) -> Text {
  var canvas = Canvas.new(Layout.of(picture))
  canvas.draw_names(picture.names)
  for figure in picture.figures { canvas.draw_figure(figure) }
  canvas.draw_names(picture.names)
  canvas.text
}

// Each row is the background with one piece of text laid over it. The background has the lifelines
// and the frames' sides, and is all ASCII, so that its indexes are columns.
type Canvas { layout: Layout, background: List<u8>, depth: Int = 0, text: Text = "" }

fn Canvas.new(take layout: Layout) -> Canvas {
  var background = List.filled(layout.width, u8(' '))
  for column in layout.columns { background[column] = idle }
  Canvas { layout, background }
}

// Where the background's last mark ends. Outside the frames, one wide line can leave any number of
// blank columns after that, which the other rows mustn't spend time on.
fn Canvas.background_end(self) -> Int {
  if @depth > 0 { @layout.width } else { @layout.columns[@layout.columns.size - 1] + 1 }
}

fn Canvas.add_row(edit self, column: Int, overlay: Str) {
  add_row_over(edit @text, @background, @background_end(), column, overlay)
}

// The background is blank from `end` on.
fn add_row_over(edit text: Text, background: [u8], end: Int, column: Int, overlay: Str) {
  overlay_end = column + unicode.display_width(overlay)
  before = background[..column].utf8_lossy()
  after = background[overlay_end..max(overlay_end, end)].utf8_lossy()
  text.add("{before}{overlay}{after}".trim_end())
  text.push('\n')
}

fn Canvas.draw_figure(edit self, figure: Figure) {
  match figure.shape {
    :arrow(arrow) => @draw_arrow(arrow, figure.changes)
    :note(note) => @draw_note(note)
    :frame_top(heading) => {
      @draw_border('=', heading)
      @set_frame_sides(frame_side)
      @depth += 1
    }
    :divider(heading) => {
      @depth -= 1
      @apply(figure.changes)
      @draw_border('.', heading)
      @depth += 1
    }
    :frame_bottom => {
      @depth -= 1
      @draw_border('=', none)
      @set_frame_sides(' ')
    }
  }
}

fn Canvas.apply(edit self, changes: [LifelineChange]) {
  for change in changes {
    @background[@layout.columns[change.lifeline]] = if change.after > 0 { active } else { idle }
  }
}

fn Canvas.draw_names(edit self, names: [List<Text>]) {
  if names.is_empty() { return }
  var border = "", row = "", drawn_to = 0
  for lifeline, name in names {
    shown = layout.one_line(name)
    width = layout.box_width([shown])
    gap = " ".repeat(@layout.columns[lifeline] - width / 2 - drawn_to)
    border.add(gap + box_border(width))
    row.add(gap + box_row(shown, width))
    drawn_to += gap.size + width
  }

  @text.add("{border}\n{row}\n{border}\n")
}

fn Canvas.draw_note(edit self, note: NoteBox) {
  first = @layout.columns[note.first]
  last = @layout.columns[note.last]
  lines = note.lines
  (left, width) = if first == last {
    (first - layout.box_width(lines) / 2, layout.box_width(lines))
  } else {
    (min(first, last) - box_margin, (last - first).abs() + 2 * box_margin + 1)
  }

  // The lines are centered as one block, which keeps their indentation.
  padding = " ".repeat((width - layout.box_width(lines)) / 2)
  @add_row(left, box_border(width))
  for line in lines { @add_row(left, box_row(padding + line, width)) }
  @add_row(left, box_border(width))
}

fn box_border(width: Int) -> Text { "+{"-".repeat(width - 2)}+" }

fn box_row(text: Str, width: Int) -> Text {
  "| {unicode.pad_end(isolate(text), width - 2 * box_margin)} |"
}

fn Canvas.draw_arrow(edit self, arrow: Arrow, changes: [LifelineChange]) {
  from = @layout.columns[arrow.from]
  to = @layout.columns[arrow.to]
  offset = if to < from { 1 - label_margin - layout.widest(arrow.lines) } else { label_margin }
  for line in arrow.lines { @add_row(from + offset, isolate(line)) }

  if from == to { @add_row(from + 1, "{shaft(arrow, 4)}.") }

  // A callee is shown as active on the row of its call, and still on that of its reply.
  @apply(changes.filter(change => change.after > 0))
  head = if arrow.is_crossed { "x" } else if from < to { ">" } else { "<" }
  if from < to {
    @add_row(from + 1, "{shaft(arrow, to - from - 2)}{head}")
  } else if to < from {
    @add_row(to + 1, "{head}{shaft(arrow, from - to - 2)}")
  } else {
    @add_row(from + 1, "{head}{shaft(arrow, 3)}'")
  }

  @apply(changes)
}

fn shaft(arrow: Arrow, length: Int) -> Text {
  (if arrow.is_dashed { "- " } else { "-" }).repeat(length).first_bytes(length)
}

// The columns of the sides of a frame at the current depth.
fn Canvas.frame_sides(self) -> (Int, Int) {
  (@depth * frame_inset, @layout.width - 1 - @depth * frame_inset)
}

fn Canvas.set_frame_sides(edit self, mark: u8) {
  (left, right) = @frame_sides()
  @background[left] = mark
  @background[right] = mark
}

// Draws a line across a frame. The lifelines show through it, except behind the heading.
fn Canvas.draw_border(edit self, fill: u8, heading: Heading?) {
  (left, right) = @frame_sides()
  var border = copy @background
  for edit mark in border[left..right] {
    if mark == ' ' { mark = fill }
  }

  border[left] = '+'
  border[right] = '+'
  add_row_over(edit @text, border, border.size, left + 2, heading.map(layout.title_of) else "")
}

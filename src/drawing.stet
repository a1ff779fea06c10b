// Draws a diagram in plain text, with vertical lifelines. Each text gets its direction marks here,
// as it's drawn. They take no columns, so the layout measures it without them.

import unicode
import ./direction { isolate }
import ./figures { Arrow, Figure, Heading, LifelineChange, NoteBox, Picture }
import ./layout { BoxPlace, Layout, box_margin, self_arrow_width }

const idle: u8 = '|'
const active: u8 = '#'
const frame_side: u8 = ':'

pub fn draw(picture: Picture) -> Text {
  var canvas = Canvas.new(Layout.of(picture))
  canvas.draw_names(picture.names)
  for figure in picture.figures { canvas.draw_figure(figure) }
  canvas.draw_names(picture.names)
  canvas.text
}

// Each row is the background with one piece of text laid over it. The background has the lifelines
// and the frames' sides, and is all ASCII, so that its indexes are columns.
type Canvas { layout: Layout, background: List<u8>, depth: Int = 0, text: Text = "" }

fn Canvas.new(take layout: Layout) -> Canvas {
  var background = List.filled(layout.width, u8(' '))
  for column in layout.columns { background[column] = idle }
  Canvas { layout, background }
}

// Where the background's last lifeline or frame ends. Outside the frames, one wide line can leave
// any number of blank columns after that, which the other rows mustn't spend time on.
fn Canvas.background_end(self) -> Int {
  if @depth > 0 { @layout.width } else { @layout.columns[@layout.columns.size - 1] + 1 }
}

fn Canvas.add_row(edit self, column: Int, overlay: Str) {
  add_row_over(edit @text, @background, @background_end(), column, overlay)
}

// The background is blank from `end` on.
fn add_row_over(edit text: Text, background: [u8], end: Int, column: Int, overlay: Str) {
  overlay_end = column + unicode.display_width(overlay)
  before = background[..column].utf8_lossy()
  after = background[overlay_end..max(overlay_end, end)].utf8_lossy()
  text.add("{before}{overlay}{after}".trim_end())
  text.push('\n')
}

fn Canvas.draw_figure(edit self, figure: Figure) {
  match figure.shape {
    :arrow(arrow) => @draw_arrow(arrow, figure.changes)
    :note(note) => @draw_note(note)
    :frame_top(heading) => {
      @draw_border('=', heading)
      @set_frame_sides(frame_side)
      @depth += 1
    }
    :divider(heading) => {
      @depth -= 1
      @apply(figure.changes)
      @draw_border('.', heading)
      @depth += 1
    }
    :frame_bottom => {
      @depth -= 1
      @draw_border('=', none)
      @set_frame_sides(' ')
    }
  }
}

fn Canvas.apply(edit self, changes: [LifelineChange]) {
  for change in changes {
    @background[@layout.columns[change.lifeline]] = if change.after > 0 { active } else { idle }
  }
}

fn Canvas.draw_names(edit self, names: [List<Text>]) {
  if names.is_empty() { return }
  var border = "", row = "", drawn_to = 0
  for lifeline, name in names {
    box = @layout.place_name(lifeline, name)
    gap = " ".repeat(box.left - drawn_to)
    border.add(gap + box_border(box))
    row.add(gap + box_row(box, layout.one_line(name)))
    drawn_to = box.left + box.width
  }

  @text.add("{border}\n{row}\n{border}\n")
}

fn Canvas.draw_note(edit self, note: NoteBox) {
  box = @layout.place_note(note)
  @add_row(box.left, box_border(box))
  for line in note.lines { @add_row(box.left, box_row(box, line)) }
  @add_row(box.left, box_border(box))
}

fn box_border(box: BoxPlace) -> Text { "+{"-".repeat(box.width - "++".size)}+" }

fn box_row(box: BoxPlace, line: Str) -> Text {
  padded = " ".repeat(box.padding) + line
  "| {unicode.pad_end(isolate(padded), box.width - 2 * box_margin)} |"
}

fn Canvas.draw_arrow(edit self, arrow: Arrow, changes: [LifelineChange]) {
  label_column = @layout.label_column(arrow)
  for line in arrow.lines { @add_row(label_column, isolate(line)) }

  // An arrow fills the gap between two lifelines, or else turns back to its own on a second row.
  (from, to) = (@layout.columns[arrow.from], @layout.columns[arrow.to])
  start = min(from, to) + 1
  width = if from == to { self_arrow_width } else { max(from, to) - start }
  if from == to { @add_row(start, arrow_row(arrow, "", ".", width)) }

  // A callee is shown as active on the row of its call, and still on that of its reply.
  @apply(changes.filter(change => change.after > 0))
  head = if arrow.is_crossed { "x" } else if from < to { ">" } else { "<" }
  (left_end, right_end) = if from < to {
    ("", head)
  } else if to < from {
    (head, "")
  } else {
    (head, "'")
  }

  @add_row(start, arrow_row(arrow, left_end, right_end, width))
  @apply(changes)
}

// The shaft takes whatever the two ends leave of the width.
fn arrow_row(arrow: Arrow, left_end: Str, right_end: Str, width: Int) -> Text {
  length = width - left_end.size - right_end.size
  shaft = (if arrow.is_dashed { "- " } else { "-" }).repeat(length)
  "{left_end}{shaft.first_bytes(length)}{right_end}"
}

fn Canvas.set_frame_sides(edit self, side: u8) {
  (left, right) = @layout.frame_sides(@depth)
  @background[left] = side
  @background[right] = side
}

// Draws a line across a frame. The lifelines show through it, except behind the heading.
fn Canvas.draw_border(edit self, fill: u8, heading: Heading?) {
  (left, right) = @layout.frame_sides(@depth)
  var border = copy @background
  for edit byte in border[left..right] {
    if byte == ' ' { byte = fill }
  }

  border[left] = '+'
  border[right] = '+'
  title = heading.map(title_text) else ""
  add_row_over(edit @text, border, border.size, layout.title_column(@depth), title)
}

fn title_text(heading: Heading) -> Text {
  layout.title_of(heading.keyword, isolate(layout.one_line(heading.lines)))
}

// What a diagram shows, from top to bottom. Both outputs are written from this.

import ./activity { Activity, Change }
import ./loops { Item, OwnTexts }
import ./shortening { is_shortened, shorten }
import ./spelling { spell_out }
import ./steps { BlockKind, Outcome, Step, text_of }

// `changes` says whose activity the figure changes. A loop's body is followed just once, which
// leaves the same participants active as any number of times would.
pub data Figure { shape: Shape, changes: List<Change> }

pub type Shape = arrow(Arrow) | note(NoteBox) | frame_top(Heading) | divider(Heading) | frame_bottom

// A reply's line is dashed. An arrow ends in a cross if no reply came. The `lines` are its label
// and its mark, ready to print.
pub data Arrow { from: Text, to: Text, lines: List<Text>, is_dashed: Bool, is_crossed: Bool }

pub data NoteBox { first: Text, last: Text, lines: List<Text> }

pub data Heading { keyword: Text, label: Text }

// The limit is in columns, and is for each line of a message's label or of a note.
pub fn list_figures(items: [Item], limit: Int?) -> List<Figure> {
  var figures = List<Figure>(), activity = Activity.new()
  add_figures(edit figures, edit activity, items, Map(), limit)
  figures
}

fn add_figures(
  edit figures: List<Figure>,
  edit activity: Activity,
  items: [Item],
  own_texts: OwnTexts,
  limit: Int?,
) {
  for index, item in items {
    match item {
      :step(step) => {
        own_text = if own_texts.get(index) is some(texts) { texts[0][..] } else { text_of(step) }
        shape = shape_of(step, shown_lines(text_of(step), own_text, limit))
        figures.push(Figure { shape, changes: activity.advance(step) })
      }
      :repeat(repeat) => {
        heading = Heading { keyword: "loop", label: "{repeat.count} times" }
        figures.push(Figure { shape: :frame_top(heading), changes: [] })
        add_figures(edit figures, edit activity, repeat.body, repeat.own_texts, limit)
        figures.push(Figure { shape: :frame_bottom, changes: [] })
      }
    }
  }
}

// In a loop, `own_text` is what one of the rounds has in place of the text. No value holds a line
// break, so the two have the same number of lines.
fn shown_lines(text: Str, own_text: Str, limit: Int?) -> List<Text> {
  claim result.size == printable_lines(text).size
  claim every at, line in printable_lines(text) {
    if limit is some(columns) {
      is_shortened(result[at], line, printable_lines(own_text)[at], columns)
    } else {
      result[at] == line
    }
  }

  lines = printable_lines(text)
  columns = limit else return lines
  own_lines = printable_lines(own_text)
  List.filled_by(lines.size, at => shorten(lines[at], own_lines[at], columns))
}

// The `lines` are those to show for a message's label or a note's text.
fn shape_of(step: Step, take lines: List<Text>) -> Shape {
  match step {
    :call(message, outcome) => :arrow(Arrow {
      from: message.from,
      to: message.to,
      lines: with_mark(lines, message.label, mark_of(outcome)),
      is_dashed: false,
      is_crossed: outcome == :unanswered,
    })
    :reply(message, _) => :arrow(Arrow {
      from: message.from,
      to: message.to,
      lines,
      is_dashed: true,
      is_crossed: false,
    })
    // This is shown as the reply that never arrived.
    :give_up(message, _) => :arrow(Arrow {
      from: message.to,
      to: message.from,
      lines: with_mark(lines, message.label, "(no reply)"),
      is_dashed: true,
      is_crossed: true,
    })
    :note(note) => :note(NoteBox { first: note.first, last: note.last, lines })
    :begin(kind, label) => :frame_top(Heading { keyword: keyword_of(kind), label })
    :branch(kind, label) => {
      :divider(Heading { keyword: if kind == :parallel { "and" } else { "else" }, label })
    }
    :end(_) => :frame_bottom
  }
}

table mark_of(outcome: Outcome) -> Str {
  :answered         => ""
  :unanswered       => "(unanswered)"
  :maybe_unanswered => "(may go unanswered)"
}

table keyword_of(kind: BlockKind) -> Str {
  :optional    => "opt"
  :alternative => "alt"
  :parallel    => "par"
}

// A mark goes where the label ends, which is on a new line if that's after a line break.
fn with_mark(take lines: List<Text>, label: Str, mark: Str) -> List<Text> {
  if mark.is_empty() { return lines }
  if lines.is_empty() or label.ends_with("\n") { lines.push("") }
  lines[lines.size - 1].add(if label.is_empty() { "{mark}" } else { " {mark}" })
  lines
}

// Splits a name or a label into lines, and spells out control characters, as in \u{1b}.
pub fn printable_lines(text: Str) -> List<Text> { text.lines().map(line => spell_out(line)) }

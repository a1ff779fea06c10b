// What a diagram shows, from top to bottom. Both outputs are written from this alone. All of its
// text is already split into lines and spelled out, so an output never spells anything out.

import ./activity { Activity }
import ./loops { Item, OwnTexts }
import ./shortening { is_shortened, shorten }
import ./spelling { spell_out }
import ./steps { BlockKind, Outcome, Step, text_of }

// `names` has the lines of each participant's name, from left to right.
pub data Picture { names: List<List<Text>>, figures: List<Figure> }

// A participant's index in `names`.
pub type Lifeline = Int

// `changes` says whose activity the figure changes. A loop's body is followed just once, which
// leaves the same participants active as any number of times would.
pub data Figure { shape: Shape, changes: List<LifelineChange> }

// How many calls a participant was working on before a figure, and after it.
pub data LifelineChange { lifeline: Lifeline, before: Int, after: Int }

pub type Shape = arrow(Arrow) | note(NoteBox) | frame_top(Heading) | divider(Heading) | frame_bottom

// A reply's line is dashed. An arrow ends in a cross if no reply came. The `lines` are its label
// and its mark.
pub data Arrow {
  from: Lifeline,
  to: Lifeline,
  lines: List<Text>,
  is_dashed: Bool,
  is_crossed: Bool,
}

pub data NoteBox { first: Lifeline, last: Lifeline, lines: List<Text> }

// The `lines` are its label. That `is_blank` if it was written as only white space, which the lines
// don't show once a tab is spelled out.
pub data Heading { keyword: Text, lines: List<Text>, is_blank: Bool }

// The limit is in columns, and is for each line of a message's label or of a note.
pub fn Picture.of(participants: [Text], items: [Item], limit: Int?) -> Picture {
  var lister = Lister { lifelines: Map(), limit }
  for lifeline, name in participants { lister.lifelines[name] = lifeline }
  lister.add_items(items, Map())
  Picture { names: participants.map(name => printable_lines(name)), figures: take lister.figures }
}

type Lister {
  lifelines: Map<Text, Lifeline>,
  limit: Int?,
  activity: Activity = Activity.new(),
  figures: List<Figure> = [],
}

fn Lister.add_items(edit self, items: [Item], own_texts: OwnTexts) {
  for index, item in items {
    match item {
      :step(step) => {
        own_text = if own_texts.get(index) is some(texts) { texts[0][..] } else { text_of(step) }
        @add_step(step, shown_lines(text_of(step), own_text, @limit))
      }
      :repeat(inner) => {
        heading = Heading.of("loop", "{inner.count} times")
        @figures.push(Figure { shape: :frame_top(heading), changes: [] })
        @add_items(inner.body, inner.own_texts)
        @figures.push(Figure { shape: :frame_bottom, changes: [] })
      }
    }
  }
}

// The `lines` are those to show for a message's label or a note's text.
fn Lister.add_step(edit self, step: Step, take lines: List<Text>) {
  changes = @activity.advance(step).map(change => LifelineChange {
    lifeline: @lifelines[change.participant],
    before: change.before,
    after: change.after,
  })

  @figures.push(Figure { shape: shape_of(step, lines, @lifelines), changes })
}

// In a loop, `own_text` is what one of the rounds has in place of the text. No value holds a line
// break, so the two have the same number of lines.
fn shown_lines(text: Str, own_text: Str, limit: Int?) -> List<Text> {
  claim result.size == printable_lines(text).size
  claim every at, line in printable_lines(text) {
    if limit is some(columns) {
      is_shortened(result[at], line, printable_lines(own_text)[at], columns)
    } else {
      result[at] == line
    }
  }

  lines = printable_lines(text)
  columns = limit else return lines
  own_lines = printable_lines(own_text)
  List.filled_by(lines.size, at => shorten(lines[at], own_lines[at], columns))
}

fn shape_of(step: Step, take lines: List<Text>, lifelines: Map<Text, Lifeline>) -> Shape {
  match step {
    :call(message, outcome) => :arrow(Arrow {
      from: lifelines[message.from],
      to: lifelines[message.to],
      lines: with_mark(lines, message.label, mark_of(outcome)),
      is_dashed: false,
      is_crossed: outcome == :unanswered,
    })
    :reply(message, _) => :arrow(Arrow {
      from: lifelines[message.from],
      to: lifelines[message.to],
      lines,
      is_dashed: true,
      is_crossed: false,
    })
    // This is shown as the reply that never arrived.
    :give_up(message, _) => :arrow(Arrow {
      from: lifelines[message.to],
      to: lifelines[message.from],
      lines: with_mark(lines, message.label, "(no reply)"),
      is_dashed: true,
      is_crossed: true,
    })
    :note(note) =>
      :note(NoteBox { first: lifelines[note.first], last: lifelines[note.last], lines })
    :begin(kind, label) => :frame_top(Heading.of(keyword_of(kind), label))
    :branch(kind, label) =>
      :divider(Heading.of(if kind == :parallel { "and" } else { "else" }, label))
    :end(_) => :frame_bottom
  }
}

fn Heading.of(keyword: Str, label: Str) -> Heading {
  Heading { keyword, lines: printable_lines(label), is_blank: label.is_blank() }
}

table mark_of(outcome: Outcome) -> Str {
  :answered         => ""
  :unanswered       => "(unanswered)"
  :maybe_unanswered => "(may go unanswered)"
}

table keyword_of(kind: BlockKind) -> Str {
  :optional    => "opt"
  :alternative => "alt"
  :parallel    => "par"
}

// A mark goes where the label ends, which is on a new line if that's after a line break.
fn with_mark(take lines: List<Text>, label: Str, mark: Str) -> List<Text> {
  if mark.is_empty() { return lines }
  if lines.is_empty() or label.ends_with("\n") { lines.push("") }
  lines[lines.size - 1].add(if label.is_empty() { "{mark}" } else { " {mark}" })
  lines
}

// Splits a name or a label into lines, and spells out control characters, as in \u{1b}.
fn printable_lines(text: Str) -> List<Text> { text.lines().map(line => spell_out(line)) }

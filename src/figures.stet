// What a diagram shows, from top to bottom. Both outputs are written from this.

import ./activity { Activity, Change }
import ./loops { Item }
import ./spelling { spell_out }
import ./steps { BlockKind, Message, Note, Outcome, Step }

// `changes` says whose activity the figure changes. A loop's body is followed just once, which
// leaves the same participants active as any number of times would.
pub data Figure { shape: Shape, changes: List<Change> }

pub type Shape = arrow(Arrow) | note(Note) | frame_top(Heading) | divider(Heading) | frame_bottom

// A reply's line is dashed. An arrow ends in a cross if no reply came.
pub data Arrow { message: Message, is_dashed: Bool, is_crossed: Bool }

pub data Heading { keyword: Text, label: Text }

pub fn list_figures(items: [Item]) -> List<Figure> {
  var figures = List<Figure>(), activity = Activity.new()
  add_figures(edit figures, edit activity, items)
  figures
}

fn add_figures(edit figures: List<Figure>, edit activity: Activity, items: [Item]) {
  for item in items {
    match item {
      :step(step) => figures.push(Figure { shape: shape_of(step), changes: activity.advance(step) })
      :repeat(repeat) => {
        heading = Heading { keyword: "loop", label: "{repeat.count} times" }
        figures.push(Figure { shape: :frame_top(heading), changes: [] })
        add_figures(edit figures, edit activity, repeat.body)
        figures.push(Figure { shape: :frame_bottom, changes: [] })
      }
    }
  }
}

fn shape_of(step: Step) -> Shape {
  match step {
    :call(message, outcome) => {
      marked = Message { ..message, label: with_mark(message.label, mark_of(outcome)) }
      :arrow(Arrow { message: marked, is_dashed: false, is_crossed: outcome == :unanswered })
    }
    :reply(message, _) => :arrow(Arrow { message, is_dashed: true, is_crossed: false })
    :give_up(message, _) => {
      // This is shown as the reply that never arrived.
      label = with_mark(message.label, "(no reply)")
      missing = Message { from: message.to, to: message.from, label }
      :arrow(Arrow { message: missing, is_dashed: true, is_crossed: true })
    }
    :note(note) => :note(note)
    :begin(kind, label) => :frame_top(Heading { keyword: keyword_of(kind), label })
    :branch(kind, label) => {
      :divider(Heading { keyword: if kind == :parallel { "and" } else { "else" }, label })
    }
    :end(_) => :frame_bottom
  }
}

table mark_of(outcome: Outcome) -> Str {
  :answered         => ""
  :unanswered       => "(unanswered)"
  :maybe_unanswered => "(may go unanswered)"
}

table keyword_of(kind: BlockKind) -> Str {
  :optional    => "opt"
  :alternative => "alt"
  :parallel    => "par"
}

fn with_mark(label: Str, mark: Str) -> Text {
  if label.is_empty() or mark.is_empty() { "{label}{mark}" } else { "{label} {mark}" }
}

// Splits a name or a label into lines, and spells out control characters, as in \u{1b}.
pub fn printable_lines(text: Str) -> List<Text> { text.lines().map(line => spell_out(line)) }

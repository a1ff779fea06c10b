// Writes a diagram as a line-based description, in Mermaid's syntax.

import ./figures { Arrow, Figure, Heading, Lifeline, LifelineChange, Picture }

pub fn describe(picture: Picture) -> Text {
  // Statements name participants by ids, since a name may be a keyword or hold an arrow.
  var script = Script { ids: List.filled_by(picture.names.size, lifeline => "p{lifeline + 1}") }
  for lifeline, name in picture.names {
    script.add_line("participant {script.ids[lifeline]} as {escape_lines(name)}")
  }

  for figure in picture.figures { script.add_figure(figure) }

  // Mermaid only draws an activation once it has ended.
  script.deactivate(script.depths.map((lifeline, before) => LifelineChange {
    lifeline,
    before,
    after: 0,
  }))

  script.text
}

type Script {
  ids: List<Text>,
  text: Text = "sequenceDiagram\n",
  nesting: Int = 1,
  depths: Map<Lifeline, Int> = Map(),
}

fn Script.add_line(edit self, statement: Str) { @text.add("{"  ".repeat(@nesting)}{statement}\n") }

fn Script.add_figure(edit self, figure: Figure) {
  match figure.shape {
    :arrow(arrow) => {
      route = "{@ids[arrow.from]}{operator(arrow)}{@ids[arrow.to]}"
      @add_line("{route}: {escape_lines(arrow.lines)}")
      @deactivate(figure.changes)
      @activate(figure.changes)
    }
    :note(note) => {
      others = if note.first == note.last { "" } else { ",{@ids[note.last]}" }
      @add_line("Note over {@ids[note.first]}{others}: {escape_lines(note.lines)}")
    }
    :frame_top(heading) => @open(heading)
    // Mermaid reads activations straight down, so we undo those of the branch above.
    :divider(heading) => {
      @deactivate(figure.changes)
      @nesting -= 1
      @open(heading)
      @activate(figure.changes)
    }
    :frame_bottom => {
      @nesting -= 1
      @add_line("end")
    }
  }
}

fn Script.open(edit self, heading: Heading) {
  label = if heading.is_blank { "" } else { " {escape_lines(heading.lines)}" }
  @add_line("{heading.keyword}{label}")
  @nesting += 1
}

fn Script.activate(edit self, changes: [LifelineChange]) {
  for change in changes {
    for _ in change.before..change.after { @add_line("activate {@ids[change.lifeline]}") }
    @depths[change.lifeline] = change.after
  }
}

fn Script.deactivate(edit self, changes: [LifelineChange]) {
  for change in changes {
    for _ in change.after..change.before { @add_line("deactivate {@ids[change.lifeline]}") }
    @depths[change.lifeline] = change.after
  }
}

fn operator(arrow: Arrow) -> Text {
  "{if arrow.is_dashed { "--" } else { "-" }}{if arrow.is_crossed { "x" } else { ">>" }}"
}

// These would end a statement, or start a comment, an option such as "wrap:", HTML or a formula.
const special = ascii_set("#;%:<>&$")

fn escape_lines(lines: [Text]) -> Text {
  escaped = lines.map(escape_line).join("<br/>")

  // Mermaid needs some text after a colon or an "as".
  if escaped.is_blank() { "#32;" } else { escaped }
}

fn escape_line(line: Text) -> Text {
  var escaped = ""
  for c in line.chars {
    if u8.of(Int(c)) is some(byte) and special.has(byte) {
      escaped.add("#{byte};")
    } else {
      escaped.push_char(c)
    }
  }

  escaped
}

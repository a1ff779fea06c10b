// Reads back the texts that a diagram shows. Each is taken from the description, and has to be in
// the drawing too.

import seqdiagram { Diagram }

// A `frame` is the heading of a loop or an optional block, or the end of either.
type Statement = text(Text) | frame(Text)

fn read_statements(diagram: Diagram, limit: Int?) -> List<Statement> {
  drawing = diagram.to_drawing(limit)
  var statements = List<Statement>()
  for line in diagram.to_mermaid(limit).lines() {
    if line.cut_text(": ").1 is some(text) {
      for part in text.split_text("<br/>") { expect drawing.contains(" {part} ") }
      statements.push(:text(text))
    } else if line.trim().cut(' ') is (keyword, some(label)) and keyword is "loop" | "opt" {
      expect drawing.contains("{keyword} [{label}]")
      statements.push(:frame(line.trim()))
    } else if line.trim() == "end" {
      statements.push(:frame("end"))
    }
  }

  statements
}

// The labels of the messages and the notes, as they're shown with this limit.
pub fn shown_texts(diagram: Diagram, limit: Int = 10) -> List<Text> {
  read_statements(diagram, limit)
    .filter_map(statement => if statement is :text(text) { text } else { none })
}

// The same with no limit, and with the frames around them, as in "loop 2 times | ask | ok | end".
pub fn shown_outline(diagram: Diagram) -> Text {
  read_statements(diagram, none)
    .map(statement => match statement {
      :text(text) | :frame(text) => text
    })
    .join(" | ")
}

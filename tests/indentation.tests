// The lines of a note or a label start in the same column of the drawing.

import seqdiagram { Writer }

const body = "\{\n  \"id\": 7\n}"

// The rows between the names at the top and those at the bottom.
fn middle_rows(writer: Writer, limit: Int? = none) -> List<Text> {
  drawing = writer.finish().to_drawing(limit)
  rows = drawing.lines()
  rows[3..rows.size - 3].map(row => "{row}")
}

test "a note keeps its indentation" {
  var writer = Writer.new()
  writer.note("A", body)
  expect middle_rows(writer) == [
    `  +-----------+`,
    `  | {         |`,
    `  |   "id": 7 |`,
    `  | }         |`,
    `  +-----------+`,
  ]
}

test "so does the label of an arrow that points left" {
  var writer = Writer.new()
  writer.call("A", "B", "go")
  writer.reply("B", "A", body)
  expect middle_rows(writer)[2..]
    == [`  | {         #`, `  |   "id": 7 #`, `  | }         #`, `  |<- - - - - #`]
}

test "a line is measured with its mark" {
  var writer = Writer.new(["A", "B"])
  writer.call("B", "A", body)
  expect middle_rows(writer) == [
    `  | {              |`,
    `  |   "id": 7      |`,
    `  | } (unanswered) |`,
    `  #x---------------|`,
  ]
}

test "and after it's shortened" {
  var writer = Writer.new()
  writer.note("A", "items:\n  - a long first item\n  - b")
  expect middle_rows(writer, 10)[1..4]
    == [`  | items:     |`, `  |   - a l... |`, `  |   - b      |`]
}

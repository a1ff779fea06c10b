// The lines of a note or a label start in the same column of the drawing.

import random
import seqdiagram { Writer }
import unicode
import ./display { RowDirection, displayed }
import ./helpers { random_text }

const body = "\{\n  \"id\": 7\n}"

// The rows between the names at the top and those at the bottom.
fn middle_rows(writer: Writer, limit: Int? = none) -> List<Text> {
  drawing = writer.finish().to_drawing(limit)
  rows = drawing.lines()
  rows[3..rows.size - 3].map(row => "{row}")
}

test "a note keeps its indentation" {
  var writer = Writer.new()
  writer.note("A", body)
  expect middle_rows(writer) == [
    `  +-----------+`,
    `  | {         |`,
    `  |   "id": 7 |`,
    `  | }         |`,
    `  +-----------+`,
  ]
}

test "so does the label of an arrow that points left" {
  var writer = Writer.new()
  writer.call("A", "B", "go")
  writer.reply("B", "A", body)
  expect middle_rows(writer)[2..]
    == [`  | {         #`, `  |   "id": 7 #`, `  | }         #`, `  |<- - - - - #`]
}

test "a line is measured with its mark" {
  var writer = Writer.new(["A", "B"])
  writer.call("B", "A", body)
  expect middle_rows(writer) == [
    `  | {              |`,
    `  |   "id": 7      |`,
    `  | } (unanswered) |`,
    `  #x---------------|`,
  ]
}

test "and after it's shortened" {
  var writer = Writer.new()
  writer.note("A", "items:\n  - a long first item\n  - b")
  expect middle_rows(writer, 10)[1..4]
    == [`  | items:     |`, `  |   - a l... |`, `  |   - b      |`]
}

type Place = note | call | reply | give_up

// The long name makes the gaps wider than most texts need.
const names: List<Text> = ["A", "Billing and invoicing service", "C"]

fn with_text(place: Place, from: Str, to: Str, text: Str) -> Writer {
  var writer = Writer.new([names[0], names[1], names[2]])
  match place {
    :note => writer.note_across(from, to, text)
    :call => writer.call(from, to, text)
    :reply => {
      writer.call(to, from, "")
      writer.reply(from, to, text)
    }
    :give_up => {
      writer.call(to, from, "")
      writer.give_up(to, from, text)
    }
  }

  writer
}

// The column of each @, as the drawing is displayed.
fn marked_columns(writer: Writer, limit: Int?, direction: RowDirection) -> List<Int> {
  displayed(writer.finish().to_drawing(limit), direction)
    .filter_map(row => { row.find('@').map(at => unicode.display_width(row[..at])) })
}

test "in any place, all the lines start where the widest of them would alone" {
  var rng = random.new(33)
  pieces: List<Text> = ["g", "hij", " ", "語", "e\u{301}", "\t", "אב", "١"]
  for _ in 0..1000 {
    indents = List.filled_by(rng.between(2, 4), _ => rng.below(5))
    lines = indents.map(indent => "{" ".repeat(indent)}@{random_text(edit rng, pieces, 0, 7)}")
    (place, from, to) = (Place.all[rng.below(4)], names[rng.below(3)], names[rng.below(3)])
    limit = if rng.below(2) == 0 { some(rng.between(10, 15)) } else { none }
    direction = RowDirection.all[rng.below(2)]
    writer = with_text(place, from, to, lines.join("\n"))

    // The description has the lines as they're shown, shortened and with any mark.
    description = writer.finish().to_mermaid(limit)
    statement = description.lines().first_where(line => line.has('@')) else panic("it's missing")
    shown = (statement.cut_text(": ").1 else panic("it has no text")).split_text("<br/>").list()
    width = shown.map(unicode.display_width).max() else panic("it has no line")

    // A line that's as wide stands in for the widest. On a reply, it gets no further mark.
    alone =
      with_text(if place == :note { :note } else { :reply }, from, to, "@".pad_end(width, 'x'))

    start = marked_columns(alone, none, direction)[0]
    expect marked_columns(writer, limit, direction) == indents.map(indent => start + indent)
  }
}

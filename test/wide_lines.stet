// Draws many short rows beside one very wide one. The time has to follow the size of what's drawn.

import seqdiagram { Writer }

const exchanges = 50_000
const wide = 100_000

fn add_exchanges(edit writer: Writer) {
  for n in 0..exchanges {
    writer.call("A", "B", "{n}")
    writer.reply("B", "A", "ok")
  }
}

fn draw_in_time(name: Str, take writer: Writer) -> Text {
  diagram = writer.finish()
  start = Clock.monotonic()
  drawing = diagram.to_drawing()
  elapsed = Clock.monotonic() - start
  Console.print("{name}: {drawing.size} bytes, {elapsed.ms()} ms")
  if elapsed >= 3s { panic("it took too long") }
  drawing
}

fn wide_label() {
  label = "x".repeat(wide)
  var writer = Writer.new()
  add_exchanges(edit writer)
  writer.call("B", "B", label)

  names = "+---+   +---+\n| A |   | B |\n+---+   +---+\n"
  var expected: Text = names
  for n in 0..exchanges {
    expected.add("  | {"{n}".pad_end(6)}|\n  |------>#\n  |    ok #\n  |<- - - #\n")
  }

  expected.add("  |       | {label} (unanswered)\n  |       |----.\n  |       #x---'\n{names}")
  if draw_in_time("a wide label", writer) != expected { panic("it was drawn wrongly") }
}

// These reach past the last lifeline, and leave the lifelines as close together as they were.
type WidePart = heading | branch_heading | label_in_block | reply_label

fn add_wide_part(edit writer: Writer, part: WidePart) {
  text = "x".repeat(wide)
  match part {
    :heading => {
      writer.begin_optional(text)
      writer.end()
    }
    :branch_heading => {
      writer.begin_parallel("")
      writer.branch(text)
      writer.end()
    }
    :label_in_block => {
      writer.begin_optional("")
      writer.call("B", "B", text)
      writer.reply("B", "B", "")
      writer.end()
    }
    :reply_label => {
      writer.call("B", "B", "")
      writer.reply("B", "B", text + "\nshort".repeat(exchanges))
    }
  }
}

// The short rows are of every kind that can stand outside a frame, above the wide part and below.
fn wide_among_short_rows(part: WidePart) {
  var writer = Writer.new(["A", "B"])
  for n in 0..exchanges {
    if n == exchanges / 2 { add_wide_part(edit writer, part) }
    writer.call("A", "B", "{n}")
    writer.note("B", "hm")
    writer.give_up("A", "B", "")
    writer.call("B", "B", "")
  }

  _ = draw_in_time("a wide {part}", writer)
}

fn main() {
  for part in WidePart.all { wide_among_short_rows(part) }
  wide_label()
}

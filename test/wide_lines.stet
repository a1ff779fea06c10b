// Draws many short rows beside one very wide one. The time has to follow the size of what's drawn.

import seqdiagram { Writer }

const exchanges = 50_000
const wide = 100_000

fn add_exchanges(edit writer: Writer) {
  for n in 0..exchanges {
    writer.call("A", "B", "{n}")
    writer.reply("B", "A", "ok")
  }
}

fn draw_in_time(name: Str, take writer: Writer) -> Text {
  diagram = writer.finish()
  start = Clock.monotonic()
  drawing = diagram.to_drawing()
  elapsed = Clock.monotonic() - start
  Console.print("{name}: {drawing.size} bytes, {elapsed.ms()} ms")
  if elapsed >= 3s { panic("it took too long") }
  drawing
}

fn wide_label() {
  label = "x".repeat(wide)
  var writer = Writer.new()
  add_exchanges(edit writer)
  writer.call("B", "B", label)

  names = "+---+   +---+\n| A |   | B |\n+---+   +---+\n"
  var expected: Text = names
  for n in 0..exchanges {
    expected.add("  | {"{n}".pad_end(6)}|\n  |------>#\n  |    ok #\n  |<- - - #\n")
  }

  expected.add("  |       | {label} (unanswered)\n  |       |----.\n  |       #x---'\n{names}")
  if draw_in_time("a wide label", writer) != expected { panic("it was drawn wrongly") }
}

fn main() { wide_label() }

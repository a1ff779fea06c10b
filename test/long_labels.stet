// Shortens many labels and very long ones, and prints how long each diagram took.

import seqdiagram { Diagram, Writer }

fn queries(count: Int) -> Diagram {
  var writer = Writer.new()
  for id in 0..count {
    writer.call("shop", "stock", "SELECT id, total FROM orders WHERE user_id = {id}")
    writer.reply("stock", "shop", "3 rows")
  }

  writer.finish()
}

fn notes(texts: [Str]) -> Diagram {
  var writer = Writer.new()
  for text in texts { writer.note("A", text) }
  writer.finish().fold_alike()
}

// Both outputs have to show the `expected` text this many times.
fn run(name: Str, diagram: Diagram, limit: Int, expected: Str, count: Int = 1) {
  start = Clock.monotonic()
  for output in [diagram.to_drawing(limit), diagram.to_mermaid(limit)] {
    if output.count(expected) != count { panic("it was shortened wrongly") }
  }

  Console.print("{name}: {(Clock.monotonic() - start).ms()} ms")
}

fn main() {
  many = 250_000
  diagram = queries(many)
  run("queries", diagram, 20, " SELECT id, total ...", many)
  run("queries in a loop", diagram.fold_alike(), 20, ` SELECT id, tota{...}`)

  long = 1_000_000
  run("many lines", notes(["a line of a note\n".repeat(many)]), 10, "a line ...", many)
  run("wide characters", notes(["語".repeat(long)]), long, "語...")
  run("flags", notes(["🇫🇷".repeat(long)]), long, "🇫🇷...")
  run("spellings", notes(["\u{1b}".repeat(long)]), long, `\u{1b}...`)
  run("accents", notes(["e{"\u{301}".repeat(long)} and the rest"]), 10, "\u{301} and t...")
  run("lists", notes(["1 ".repeat(many), "2 ".repeat(many)]), long, `{1, 2} {...}`)
}

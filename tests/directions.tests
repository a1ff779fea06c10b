// Draws text that runs from right to left, and looks at it as it's displayed.

import seqdiagram { Diagram, Writer }
import ./display { RowDirection, displayed, without_marks }

fn exchange(caller: Str, callee: Str, label: Str = "go") -> Diagram {
  var writer = Writer.new()
  writer.call(caller, callee, label)
  writer.reply(callee, caller, "ok")
  writer.finish()
}

test "right-to-left names and Arabic digits stay in their own boxes" {
  (caller, callee, names) = each(
    ("אאא", "בבבבב", "| אאא | | בבבבב |"),
    ("אאא", "42", "| אאא |  | 42 |"),
    ("١", "٢٢", "| ١ |  | ٢٢ |"),
  )

  drawing = exchange(caller, callee).to_drawing()
  rows = displayed(drawing, each(RowDirection.all))
  expect rows[1] == names and rows[8] == names

  // It's the drawing of two other names that are as wide, and only the names' rows have marks.
  (left, right) = ("L".repeat(caller.char_count()), "R".repeat(callee.char_count()))
  plain = exchange(left, right).to_drawing().replace(left, caller).replace(right, callee)
  expect without_marks(drawing) == plain
  expect drawing.lines()[2..8] == plain.lines()[2..8]
}

test "a right-to-left label, heading or note doesn't mirror its row" {
  var writer = Writer.new()
  writer.call("Shop", "Bank", "גגג")
  writer.reply("Bank", "Shop", "ok")
  writer.begin_optional("אא")
  writer.note("Shop", "בב")
  writer.end()
  expect displayed(writer.finish().to_drawing(), each(RowDirection.all)) == [
    `   +------+  +------+`,
    `   | Shop |  | Bank |`,
    `   +------+  +------+`,
    `       | גגג     |`,
    `       |-------->#`,
    `       |      ok #`,
    `       |<- - - - #`,
    `+= opt [אא] =====|=====+`,
    `:   +----+       |     :`,
    `:   | בב |       |     :`,
    `:   +----+       |     :`,
    `+======|=========|=====+`,
    `   +------+  +------+`,
    `   | Shop |  | Bank |`,
    `   +------+  +------+`,
  ]
}

test "a direction mark of my own is spelled out, and the description gets no other" {
  diagram = exchange("Shop", "Bank", "גגג\u{200f}")
  expect diagram.to_drawing().contains(`גגג\u{200f}`)
  expect diagram.to_mermaid().contains("p1->>p2: " + `גגג\u{200f}` + "\n")
}

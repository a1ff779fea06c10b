import random
import seqdiagram { Diagram, Period, Writer }
import unicode
import ./display { without_paired_marks }
import ./helpers { sample }
import ./places { Place, diagram_with_text, places_of }
import ./scripts { random_diagram, random_writer }

test "every kind of step is drawn" {
  expect sample().to_drawing() == """
           +-----+                    +------+  +------+
           | Web |                    | Shop |  | Bank |
           +-----+                    +------+  +------+
              | order (may go unanswered) |         |
              |-------------------------->#         |
    += loop [3 times] ====================#=========|=======+
    :         |                           # poll    |       :
    :         |                           #-------->#       :
    :         |                           #    wait #       :
    :         |                           #<- - - - #       :
    +=========|===========================#=========|=======+
    += par [check] =======================#=========|=======+
    :         |                           # sum     |       :
    :         |                           #----.    |       :
    :         |                           #<---'    |       :
    :         |                           # 12      |       :
    :         |                           #- - .    |       :
    :         |                           #<- -'    |       :
    +. and ...|...........................#.........|.......+
    : += opt [first time] ================#=========|=====+ :
    : :   +-------+                       #         |     : :
    : :   | spins |                       #         |     : :
    : :   +-------+                       #         |     : :
    : +=======|===========================#=========|=====+ :
    +=========|===========================#=========|=======+
    += alt [paid] ========================#=========|=======+
    :         |                        ok #         |       :
    :         |<- - - - - - - - - - - - - #         |       :
    +. else [slow] .......................#.........|.......+
    :         |             5s (no reply) #         |       :
    :         |x- - - - - - - - - - - - - #         |       :
    +=========|===========================|=========|=======+
              | ping (unanswered)         |         |
              |------------------------------------x#
              |                         +-------------+
              |                         |    two      |
              |                         |    lines    |
              |                         +-------------+
           +-----+                    +------+  +------+
           | Web |                    | Shop |  | Bank |
           +-----+                    +------+  +------+

    """
}

expect Writer.new().finish().to_drawing() == ""

test "a block can be drawn with no participants" {
  var writer = Writer.new()
  writer.begin_optional("")
  writer.end()
  expect writer.finish().to_drawing() == "+= opt ==+\n+========+\n"
}

test "wide characters take two columns, and control characters are spelled out" {
  var writer = Writer.new(["名前", "B"])
  writer.call("B", "名前", "日本語です\n\u{1b}")
  writer.reply("名前", "B", "")
  expect writer.finish().to_drawing().lines()[..6] == [
    `+------+       +---+`,
    `| 名前 |       | B |`,
    `+------+       +---+`,
    `    | 日本語です |`,
    `    | \u{1b}     |`,
    `    #<-----------|`,
  ]
}

// Inside a frame, each row has to end exactly at the frame's right side.
fn stays_in_line(diagram: Diagram) -> Bool {
  drawing = diagram.to_drawing()
  rows = drawing.lines()
  bottom = rows.find_last_where(row => row.starts_with("+=")) else return false
  framed = rows[3..bottom + 1]
  width = unicode.display_width(framed[0])
  without_paired_marks(drawing).chars.all(c => c == '\n' or not c.is_unsafe_to_print())
    and framed.all(row => unicode.display_width(row) == width)
    and framed.all(row => row.ends_with(":") or row.ends_with("+"))
}

test "no text pushes the drawing out of line" (text: Text) {
  expect stays_in_line(diagram_with_text(text))
}

// Where the same text is everywhere, the room that one place makes for it would cover for another.
test "nor does a long text in just one place or just the names, which is shown whole" {
  places = each(Place.all.map(place => List.filled(1, place)) + [places_of(:name)])
  for width in 1..80 {
    text = "w".repeat(width)
    diagram = diagram_with_text(text, places)
    expect stays_in_line(diagram) and diagram.to_drawing().contains(text)
  }
}

test "nor does any text of three awkward pieces" {
  visible: List<Text> = ["a", "語", "👩", "🇫", "❤", `\u{1b}`]
  joining: List<Text> = ["\u{200d}", "\u{fe0f}", "\u{301}", "\u{1f3fd}", "\u{600}"]
  blank: List<Text> = ["", " ", "\n", "\r", "\t", "\u{feff}", "\u{202e}"]
  pieces = visible + joining + blank
  for a in pieces {
    for b in pieces {
      for c in pieces { expect stays_in_line(diagram_with_text("{a}{b}{c}")) }
    }
  }
}

// A message's label, and who was active just before it.
data Sighting { label: Text, active: List<Text> }

test "each message is drawn once and in order, among lifelines that show who is active" {
  var rng = random.new(5)
  for _ in 0..500 {
    diagram = random_diagram(edit rng)
    steps = diagram.steps()
    periods = diagram.active_periods()
    var expected = List<Sighting>()
    for position, step in steps {
      if step is :call(message, _) | :reply(message, _) | :give_up(message, _) {
        current = periods.filter(period => period.start < position <= (period.end else steps.size))
        active = current.map(period => period.participant).sorted()
        expected.push(Sighting { label: message.label, active })
      }
    }

    rows = diagram.to_drawing().lines()
    var drawn = List<Sighting>()
    for row in rows {
      label = row.words().first_where(word => word is "ask" | "tell" | "late") else continue
      active = diagram.participants.filter(name => lifeline(rows, row, name) == '#')
      drawn.push(Sighting { label, active: active.sorted() })
    }

    expect drawn == expected
  }
}

// What a row has in a participant's column. The name has to be one letter.
fn lifeline(rows: [Str], row: Str, name: Str) -> u8 {
  row[rows[1].find_bytes(name) else panic("a name is missing")]
}

test "below folded loops, the lifelines still show who is active" {
  var rng = random.new(6)
  for _ in 0..500 {
    var writer = random_writer(edit rng)
    active = writer.active()
    writer.call("Y", "Z", "last")
    diagram = writer.finish().fold_loops()
    drawing = diagram.to_drawing()
    rows = drawing.lines()
    expect diagram.participants.filter(name => lifeline(rows, rows[rows.size - 5], name) == '#')
      == active
  }
}

test "labels hide no lifeline, and notes only those that they're on" {
  names: List<Text> = ["A", "B", "C", "D"]
  for from, sender in names {
    for to, receiver in names {
      for width in 1..30 {
        var writer = Writer.new(["A", "B", "C", "D"])
        writer.begin_optional("")
        writer.note_across(sender, receiver, "n".repeat(width))
        writer.call(sender, receiver, "m".repeat(30 - width))
        writer.reply(receiver, sender, "")
        writer.end()
        drawing = writer.finish().to_drawing()
        rows = drawing.lines()
        expect rows[5].count("n") == width and rows[7].count("m") == 30 - width
        expect rows[5].starts_with(": ") and rows[5].ends_with(" :")
        for at, name in names {
          expect lifeline(rows, rows[7], name) == '|'
          expect (lifeline(rows, rows[4], name) == '|')
            == not (min(from, to) <= at <= max(from, to))
        }
      }
    }
  }
}

test "a mark follows a label's last line, or has a line of its own after a line break" {
  (label, lines) = each(
    ("a\nb", "a<br/>b (unanswered)"),
    ("a\n", "a<br/> (unanswered)"),
    ("a\r\n", "a<br/> (unanswered)"),
    ("\n", "<br/> (unanswered)"),
    ("a\r", `a\u{d} (unanswered)`),
    ("\u{feff}", " (unanswered)"),
  )

  var writer = Writer.new()
  writer.call("A", "B", label)
  diagram = writer.finish()
  expect diagram.to_mermaid().contains("p1-xp2: {lines}\n")
  drawing = diagram.to_drawing()
  for at, line in lines.split_text("<br/>").list() {
    expect drawing.lines()[3 + at].starts_with("  | {line} ")
  }
}

test "a line break in a name or in a block's label is a space, but stays one in the description" {
  var writer = Writer.new()
  writer.begin_optional("cache\nmiss")
  writer.call("Web", "Order\nService", "get")
  writer.reply("Order\nService", "Web", "ok")
  writer.end()
  diagram = writer.finish()
  expect diagram.to_drawing().contains(each("| Order Service |", "opt [cache miss]"))
  expect diagram.to_mermaid()
    .contains(each("\n  participant p2 as Order<br/>Service\n", "\n  opt cache<br/>miss\n"))
}

test "a name or a heading is spelled out just once, in both outputs" {
  var writer = Writer.new(["a\u{1b}"])
  writer.begin_parallel("b\u{1b}")
  writer.branch("c\u{1b}")
  writer.end()
  diagram = writer.finish()
  expect diagram.to_drawing().contains(each(`| a\u{1b} |`, `par [b\u{1b}]`, `and [c\u{1b}]`))
  expect diagram.to_mermaid().lines()[1..4]
    == [`  participant p1 as a\u{1b}`, `  par b\u{1b}`, `  and c\u{1b}`]
}

test "a block's label that's only white space is drawn, and left out of the description" {
  (label, title) = each((" ", "opt [ ]"), ("\t", `opt [\u{9}]`), ("\n\n", "opt [ ]"))
  var writer = Writer.new()
  writer.begin_optional(label)
  writer.end()
  diagram = writer.finish()
  expect diagram.to_drawing().contains(title)
  expect diagram.to_mermaid() == "sequenceDiagram\n  opt\n  end\n"
}

test "in a loop, the lifelines show who is active the first time round" {
  var writer = Writer.new()
  for _ in 0..3 { writer.call("A", "B", "ping") }
  diagram = writer.finish().fold_loops()
  expect diagram.active_periods() == [Period { participant: "B", start: 0, end: none }]
  drawing = diagram.to_drawing()
  rows = drawing.lines()
  expect rows[3..rows.size - 3] == [
    `+= loop [3 times] ======|===+`,
    `:   | ping (unanswered) |   :`,
    `:   |------------------x#   :`,
    `+===|===================#===+`,
  ]

  expect diagram.to_mermaid().lines()[3..] == [
    "  loop 3 times",
    "    p1-xp2: ping (unanswered)",
    "    activate p2",
    "  end",
    "  deactivate p2",
  ]
}

// Draws text that runs from right to left, and looks at it as it's displayed.

import random { Rng }
import seqdiagram { Writer }
import unicode
import ./display { RowDirection, displayed, without_any_marks }
import ./helpers { exchange, random_text }
import ./places { Place, diagram_with_texts, places_of }

test "right-to-left names and Arabic digits stay in their own boxes" {
  (caller, callee, names) = each(
    ("אאא", "בבבבב", "| אאא | | בבבבב |"),
    ("אאא", "42", "| אאא | | 42 |"),
    ("١", "٢٢", "| ١ |  | ٢٢ |"),
  )

  drawing = exchange("go", "ok", caller, callee).to_drawing()
  rows = displayed(drawing, each(RowDirection.all))
  expect rows[1] == names and rows[8] == names

  // It's the drawing of two other names that are as wide, and only the names' rows have marks.
  (left, right) = ("L".repeat(caller.char_count()), "R".repeat(callee.char_count()))
  plain =
    exchange("go", "ok", left, right).to_drawing().replace(left, caller).replace(right, callee)
  expect without_any_marks(drawing) == plain
  expect drawing.lines()[2..8] == plain.lines()[2..8]
}

test "a right-to-left label, heading or note doesn't mirror its row" {
  var writer = Writer.new()
  writer.call("Shop", "Bank", "גגג")
  writer.reply("Bank", "Shop", "ok")
  writer.begin_optional("אא")
  writer.note("Shop", "בב")
  writer.end()
  expect displayed(writer.finish().to_drawing(), each(RowDirection.all)) == [
    `   +------+  +------+`,
    `   | Shop |  | Bank |`,
    `   +------+  +------+`,
    `       | גגג     |`,
    `       |-------->#`,
    `       |      ok #`,
    `       |<- - - - #`,
    `+= opt [אא] =====|=====+`,
    `:   +----+       |     :`,
    `:   | בב |       |     :`,
    `:   +----+       |     :`,
    `+======|=========|=====+`,
    `   +------+  +------+`,
    `   | Shop |  | Bank |`,
    `   +------+  +------+`,
  ]
}

test "a direction mark of my own is spelled out, and the description gets no other" {
  (label, spelled) = each(
    ("גגג\u{200f}", `גגג\u{200f}`),
    ("\u{2066}\u{200e}גגג\u{2069}", `\u{2066}\u{200e}גגג\u{2069}`),
  )

  diagram = exchange(label)
  expect diagram.to_drawing().contains(spelled)
  expect diagram.to_mermaid().contains("p1->>p2: {spelled}\n")
}

test "the dots and the mark of a shortened right-to-left label are displayed on its right" {
  var writer = Writer.new()
  writer.call("A", "B", "אבגדהוזחטיךכ")
  diagram = writer.finish()
  shown = "אבגדהוז... (unanswered)"
  expect diagram.to_mermaid(10).contains("\n  p1-xp2: {shown}\n")
  drawing = diagram.to_drawing(10)
  expect drawing.lines()[3] == "  | \u{2066}\u{200e}{shown}\u{2069} |"
  expect displayed(drawing, each(RowDirection.all))[3] == "  | זוהדגבא... (unanswered) |"
}

test "a row doesn't end in spaces, even if a right-to-left label does" {
  drawing = exchange("אב  ", "ok", "A", "A").to_drawing()
  expect drawing.lines()[3] == "  | \u{2066}\u{200e}אב\u{2069}"
}

// Each of these turns some of the text around it, unless it's kept apart.
const turning: List<Text> = [
  "אב",
  "ג",
  "\u{5be}",
  "\u{7ca}",
  "\u{1e900}",
  "عب",
  "؟",
  "ﻻ",
  "١٢",
  "٫",
]

const others: List<Text> = [
  "go",
  "語",
  "42",
  "۴",
  "،",
  "\u{301}",
  "\u{5b8}",
  " ",
  "  ",
  "!",
  "-",
  "%",
]

const brackets: List<Text> = ["(", ")", "[", "]"]

fn random_line(edit rng: Rng) -> Text {
  pieces = others + brackets + if rng.below(4) == 0 { [] } else { turning }
  random_text(edit rng, pieces, 1, 5)
}

// A line of its own for each place, and two for a reply and a note.
fn random_texts(edit rng: Rng) -> Map<Place, Text> {
  var texts = Map.of(Place.all, place => (place, random_line(edit rng)))
  for place in [Place.reply, :middle_note] { texts[place].add("\n{random_line(edit rng)}") }
  texts
}

fn change_texts(texts: Map<Place, Text>, change: fn(Str) -> Text) -> Map<Place, Text> {
  Map.of(Place.all, place => (place, change(texts[place])))
}

fn has_three_names(texts: Map<Place, Text>) -> Bool {
  Set.of(places_of(:name).map(place => texts[place])).size == 3
}

test "any text is displayed in its own place just as it would be alone, and moves nothing else" {
  var rng = random.new(31)
  for _ in 0..300 {
    texts = random_texts(edit rng)
    alone = change_texts(texts, text => displayed(text, :left_to_right).join("\n"))
    if not has_three_names(alone) { continue }
    drawing = diagram_with_texts(texts).to_drawing()
    expected = without_any_marks(diagram_with_texts(alone).to_drawing())
    for direction in RowDirection.all {
      expect displayed(drawing, direction) == expected.lines().map(row => "{row}")
    }
  }
}

// Puts an x for each character that can turn text.
fn in_latin(text: Str) -> Text {
  turning_chars = turning.join("").char_list()
  text.chars.map(c => if turning_chars.has(c) { "x" } else { "{c}" }).join("")
}

test "marks are all that's added, take no columns, and are only in rows that need them" {
  var rng = random.new(32)
  for _ in 0..300 {
    texts = random_texts(edit rng)
    latin_texts = change_texts(texts, in_latin)
    if not has_three_names(latin_texts) { continue }
    (diagram, latin) = (diagram_with_texts(texts), diagram_with_texts(latin_texts))
    limit = if rng.below(2) == 0 { 10 } else { 100 }
    drawing = diagram.to_drawing(limit)
    expect in_latin(without_any_marks(drawing)) == latin.to_drawing(limit)
    expect in_latin(diagram.to_mermaid(limit)) == latin.to_mermaid(limit)
    for row in drawing.lines() {
      expect unicode.display_width(row) == unicode.display_width(without_any_marks(row))
      expect row == without_any_marks(row) or in_latin(row) != row
    }
  }
}

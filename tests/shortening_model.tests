// Compares shortening with a slow reading of its rules, which tries every place to cut.

import random
import seqdiagram { Diagram }
import unicode
import ./display { without_paired_marks }
import ./helpers { notes, random_text }

// What's shown for one character, or for one place where a loop's two rounds differ.
data Piece { shown: Text, differs: Bool = false }

fn list_pieces(line: Str) -> List<Piece> {
  var pieces = List<Piece>(), rest = line
  for c in line.chars {
    shown = if 0x10fe80 <= Int(c) <= 0x10feff {
      `\x{` + "{(Int(c) - 0x10fe00).hex(2)}}"
    } else if c.is_unsafe_to_print() or rest.starts_with(`\u{`) or rest.starts_with(`\x{`) {
      `\u{` + "{Int(c).hex(1)}}"
    } else {
      "{c}"
    }

    pieces.push(Piece { shown })
    rest = rest[c.utf8_size()..]
  }

  pieces
}

fn joined(pieces: [Piece]) -> Text { pieces.map(piece => piece.shown).join("") }

// How many pieces can be kept, if this ending follows them.
fn most_kept(pieces: [Piece], ending: Str, limit: Int) -> Int {
  for count in reverse 0..pieces.size {
    (kept, lost) = (joined(pieces[..count]), joined(pieces[count..]))
    is_clean = count == 0 or unicode.grapheme_start(kept + lost, kept.size) == kept.size
    if is_clean and unicode.display_width(kept + ending) <= limit { return count }
  }

  panic("there's always room for the dots")
}

fn shorten_slowly(pieces: [Piece], limit: Int) -> Text {
  if unicode.display_width(joined(pieces)) <= limit { return joined(pieces) }
  hides_difference = pieces[most_kept(pieces, "...", limit)..].any(piece => piece.differs)
  ending = if hides_difference { `{...}` } else { "..." }
  joined(pieces[..most_kept(pieces, ending, limit)]) + ending
}

fn unescape(escaped: Str) -> Text {
  parts = escaped.split('#').list()
  var text: Text = parts[0]
  for part in parts[1..] {
    (code, rest) = part.cut(';')
    text.push_char(Char(u8(code.to_int() else panic("there's no code"))))
    text.add(rest else panic("the code has no end"))
  }

  text
}

// The diagram's only note has to show these lines in both outputs, in a box that just holds them.
fn expect_note(diagram: Diagram, limit: Int, lines: [Text]) {
  description = diagram.to_mermaid(limit)
  note = description.cut_text("Note over p1: ").1 else panic("there's no note")
  expect note.cut('\n').0.split_text("<br/>").map(unescape) == lines

  width = lines.map(unicode.display_width).max() else panic("there's no line")
  expect width <= limit
  drawing = without_paired_marks(diagram.to_drawing(limit))
  expect drawing.contains("+{"-".repeat(width + 2)}+")
  for line in lines {
    expect drawing.contains("| {unicode.pad_end(line, width)} |")
  }
}

fn expect_as_the_model_has_it(text: Str, limit: Int) {
  // A first line keeps the note from being blank, which the description has a code for.
  note = "first\n{text}"
  expected = note.lines().map(line => shorten_slowly(list_pieces(line), limit))
  expect_note(notes([note]), limit, expected)
}

const visible: List<Text> = ["g", "hij", " ", ";", "...", "語", "👩", "🇫", "❤", "क", "\u{1100}"]

const joining: List<Text> = [
  "\u{301}",
  "\u{93f}",
  "\u{94d}",
  "\u{200d}",
  "\u{fe0f}",
  "\u{1f3fd}",
  "\u{600}",
  "\u{d4e}",
]

const unseen: List<Text> = ["\t", "\r", "\u{1b}", "\u{202e}", "\u{10fe80}", "\u{200b}", "\u{feff}"]
const like_spellings: List<Text> = [`\`, `\u{`, `\x{`, `\u`]

test "any text is shortened as the rules say" (text: Text, extra: u8) {
  expect_as_the_model_has_it(text, 10 + Int(extra) % 30)
}

test "so is text that's made of awkward pieces" {
  var rng = random.new(21)
  choices = visible + joining + unseen + like_spellings + [`{`, `}`, `{1, 2}`, "\n"]
  for _ in 0..5000 {
    expect_as_the_model_has_it(random_text(edit rng, choices, 0, 20), rng.between(10, 30))
  }
}

test "so is a line in a loop, with awkward text around its values" {
  var rng = random.new(22), with_plain_dots = 0, with_braces = 0
  choices = visible + joining + unseen + like_spellings
  values: List<(Text, Text, Text)> = [
    ("1", "2", `{1, 2}`),
    ("0.5ms", "F3a9", `{0.5ms, F3a9}`),
    ("12345678901", "12345678902", `{2 values}`),
  ]

  for _ in 0..3000 {
    var first = "", second = "", pieces = List<Piece>()
    for place in 0..rng.between(2, 4) {
      if place > 0 {
        (in_first, in_second, shown) = values[rng.below(values.size)]
        first.add(in_first)
        second.add(in_second)
        pieces.push(Piece { shown, differs: true })
      }

      // The slashes keep the values apart from the words around them.
      fixed = "/{random_text(edit rng, choices, 0, 6)}/"
      first.add(fixed)
      second.add(fixed)
      pieces.append(list_pieces(fixed))
    }

    limit = rng.between(10, 60)
    expected = shorten_slowly(pieces, limit)
    expect_note(notes([first, second]).fold_alike(), limit, [expected])
    if expected.ends_with("...") { with_plain_dots += 1 }
    if expected.ends_with(`{...}`) { with_braces += 1 }
  }

  expect with_plain_dots > 100 and with_braces > 100
}

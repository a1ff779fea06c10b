// Shows a row as a browser would, by Unicode's bidirectional rules (UAX 9), whose numbers are in
// the comments. It knows only the characters that the tests use, and doesn't mirror brackets.

// A row is laid out from left to right, or else takes its direction from its first letter.
pub type RowDirection = left_to_right | from_first_letter

// Unicode calls these L, R, AL, EN, AN, ES, ET, CS, NSM, and WS or ON.
type Class =
  | left
  | right
  | arabic_letter
  | digit
  | arabic_digit
  | sign
  | terminator
  | separator
  | accent
  | neutral

fn class_of(c: Char) -> Class {
  match c {
    'a'..='z' | 'A'..='Z' | '語' | '\u{200e}' => :left
    '\u{5d0}'..='\u{5ea}' | '\u{5be}' | '\u{7ca}' | '\u{1e900}' | '\u{200f}' => :right
    '\u{621}'..='\u{64a}' | '\u{61f}' | '\u{fefb}' => :arabic_letter
    '0'..='9' | '\u{6f0}'..='\u{6f9}' => :digit
    '\u{660}'..='\u{669}' | '\u{66b}' => :arabic_digit
    '+' | '-' => :sign
    '#' | '$' | '%' => :terminator
    ',' | '.' | '/' | ':' | '\u{60c}' => :separator
    '\u{301}' | '\u{5b8}' => :accent
    ' '..='~' | '\u{2066}' | '\u{2069}' => :neutral
    else => panic("the model doesn't know this character")
  }
}

fn is_mark(c: Char) -> Bool { c is '\u{200e}' | '\u{200f}' | '\u{2066}' | '\u{2069}' }

// Takes out the marks that a drawing puts around right-to-left text. Any stray one stays, for a
// test to find.
pub fn without_paired_marks(drawing: Str) -> Text {
  parts = drawing.split_text("\u{2066}\u{200e}").list()
  var text: Text = parts[0]
  for part in parts[1..] {
    (isolated, rest) = part.cut_text("\u{2069}")
    text.add("{isolated}{rest else panic("an isolate has no end")}")
  }

  text
}

// Takes out every direction mark, even a stray one.
pub fn without_any_marks(text: Str) -> Text {
  text.char_list().filter(c => not is_mark(c)).map(c => "{c}").join("")
}

// Each row as it's seen from left to right, in which the marks are invisible.
pub fn displayed(text: Str, direction: RowDirection) -> List<Text> {
  text.lines().map(row => {
    first = row.chars.map(class_of).first_where(class => class is :left | :right | :arabic_letter)
    is_mirrored = direction == :from_first_letter and first is some(:right | :arabic_letter)
    without_any_marks(reorder(row, if is_mirrored { :right } else { :left }))
  })
}

// One character, or a whole isolate, which is ordered by itself and is neutral to the rest (X5a).
data Unit { shown: Text, class: Class }

fn split_units(row: Str) -> List<Unit> {
  (before, after) = row.cut_text("\u{2066}")
  units = before.chars.map(c => Unit { shown: "{c}", class: class_of(c) })
  (isolated, rest) = (after else return units).cut_text("\u{2069}")
  units + [Unit { shown: reorder(isolated, :left), class: :neutral }] + split_units(rest else "")
}

fn reorder(row: Str, base: Class) -> Text {
  var units = split_units(row)
  resolve_weak(edit units, base)
  resolve_brackets(edit units, base)

  // N1, N2, I1 and I2
  var placed = List<(Int, Text)>()
  for at, unit in units {
    before = direction_before(units, at, base)
    after = units[at..].filter_map(direction_of).first() else base
    class = if unit.class != :neutral { unit.class } else if before == after { after } else { base }
    level = if class == :right { 1 } else if class == :left and base == :left { 0 } else { 2 }
    placed.push((level, unit.shown))
  }

  // L2
  for level in [2, 1] {
    placed = placed.chunks_by(item => item.0 >= level).list().flat_map(run => {
      if run[0].0 >= level { run.reversed() } else { copy run }
    })
  }

  placed.map(item => item.1).join("")
}

fn letter_before(units: [Unit], at: Int, base: Class) -> Class {
  units[..at].last_where(unit => unit.class is :left | :right | :arabic_letter)?.class else base
}

fn resolve_weak(edit units: [Unit], base: Class) {
  // W1 and W2
  for at in 0..units.size {
    if units[at].class == :accent { units[at].class = units.get(at - 1)?.class else base }
    if units[at].class == :digit and letter_before(units, at, base) == :arabic_letter {
      units[at].class = :arabic_digit
    }
  }

  // W4
  for at in 1..units.size - 1 {
    match (units[at - 1].class, units[at].class, units[at + 1].class) {
      (:digit, :sign | :separator, :digit) => units[at].class = :digit
      (:arabic_digit, :separator, :arabic_digit) => units[at].class = :arabic_digit
      else => {}
    }
  }

  // W5, forward and then backward
  for _ in 0..2 {
    for at in 1..units.size {
      if units[at].class == :terminator and units[at - 1].class == :digit {
        units[at].class = :digit
      }
    }

    units.reverse()
  }

  // W3, W6 and W7
  for at in 0..units.size {
    match units[at].class {
      :arabic_letter => units[at].class = :right
      :sign | :terminator | :separator => units[at].class = :neutral
      :digit if letter_before(units, at, base) == :left => units[at].class = :left
      else => {}
    }
  }
}

// To the neutrals around it, a number counts as right-to-left.
fn direction_of(unit: Unit) -> Class? {
  match unit.class {
    :neutral => none
    :left => :left
    else => :right
  }
}

fn direction_before(units: [Unit], at: Int, base: Class) -> Class {
  units[..at].filter_map(direction_of).last() else base
}

// BD16 and N0
fn resolve_brackets(edit units: [Unit], base: Class) {
  var open = List<Int>(), pairs = List<(Int, Int)>()
  for at, unit in units {
    if unit.shown is "(" | "[" { open.push(at) }
    height =
      open.find_last_where(start => units[start].shown + unit.shown is "()" | "[]") else continue
    pairs.push((open[height], at))
    open.truncate(height)
  }

  for (start, end) in pairs.sorted() {
    inside = units[start..end].filter_map(direction_of)
    if inside.is_empty() { continue }
    class = if inside.has(base) { base } else { direction_before(units, start, base) }
    for at in [start, end] {
      units[at].class = class
      var next = at + 1
      while units.get(next)?.shown is some("\u{301}" | "\u{5b8}") {
        units[next].class = class
        next += 1
      }
    }
  }
}

// These are FriBidi's answers.
expect displayed("| אב | | גד |", :left_to_right) == ["| דג | | בא |"]
expect displayed("| אב | | 42 |", :left_to_right) == ["| 42 | | בא |"]
expect displayed("| ١ | | ٢٣ |", :from_first_letter) == ["| ٢٣ | | ١ |"]
expect displayed("| אב go #", :from_first_letter) == ["# go בא |"]
expect displayed("\u{2066}אב\u{2069} | 42", :left_to_right) == ["בא | 42"]

// Keeps right-to-left text in its own place in a row of the drawing, wherever the row is shown by
// Unicode's bidirectional rules.

import unicode

// What's between these is ordered by itself, and even its brackets pair with none outside. It runs
// from left to right as a whole, which keeps its indentation on the left.
const start_isolate = "\u{2066}"
const end_isolate = "\u{2069}"

// This starts the isolate's text, for viewers that take a direction from the first letter even
// there. HTML's dir="auto" does that for a row, and FriBidi 1.0.8 can for the isolate itself.
const left_to_right_mark = "\u{200e}"

// Puts invisible marks around a line that could move the rest of its row. The line has to be
// spelled out already, so that it has no marks of its own.
pub fn isolate(line: Str) -> Text {
  if not line.chars.any(turns_text) { return line }

  // Spaces stay outside, since a row drops those at its end.
  text = line.trim_end()
  "{start_isolate}{left_to_right_mark}{text}{end_isolate}{line[text.size..]}"
}

// Whether Unicode counts this as a right-to-left letter or an Arabic digit, which are its classes
// R, AL and AN. Some punctuation counts too.
fn turns_text(c: Char) -> Bool {
  is_in_right_to_left_block(c) and not is_neutral(c) and unicode.category(c) != :nonspacing_mark
}

// Unicode reserves these for right-to-left scripts, so they cover those that it adds later.
fn is_in_right_to_left_block(c: Char) -> Bool {
  Int(c) is 0x590..=0x8ff | 0xfb1d..=0xfdcf | 0xfdf0..=0xfdff | 0xfe70..=0xfeff
    or Int(c) is 0x10800..=0x10fff | 0x1e800..=0x1efff
}

// The signs in those blocks that have no direction, and the Persian digits, which act as ASCII's
// do.
fn is_neutral(c: Char) -> Bool {
  match Int(c) {
    0x606 | 0x607 | 0x609 | 0x60a | 0x60c | 0x60e | 0x60f | 0x66a | 0x6de | 0x6e9 => true
    0x6f0..=0x6f9 | 0x7f6..=0x7f9 | 0xfb29 | 0xfd3e..=0xfd4f | 0xfdcf | 0xfdfd..=0xfdff => true
    0xfeff | 0x1091f | 0x10b39..=0x10b3f | 0x1eef0 | 0x1eef1 => true
    else => false
  }
}

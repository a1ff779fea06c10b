// Makes text from outside safe to print. Both outputs and the errors use this.

import error

// Spells out each control character, as in \u{1b}. That includes line breaks, so the result is one
// line. Use it just once on a text, since it also escapes what already looks spelled out.
pub fn spell_out(text: Str) -> Text { error.printable(text, max_bytes: Int.max_value()) }

// Where the spelling starts that a cut at this offset would break, or else the offset itself. In
// text that's spelled out, whatever looks like a spelling is one.
pub fn spelling_start(spelled: [u8], at: Int) -> Int {
  start = spelled[..at].find_last('\\') else return at
  rest = spelled[start..]
  is_spelling = rest.starts_with(`\u{`) or rest.starts_with(`\x{`)
  if is_spelling and not spelled[start..at].has('}') { start } else { at }
}

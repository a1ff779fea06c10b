// Makes text from outside safe to print. Both outputs and the errors use this.

import error

// Spells out each control character, as in \u{1b}. That includes line breaks, so the result is one
// line. Use it just once on a text, since it also escapes what already looks spelled out.
pub fn spell_out(text: Str) -> Text { error.printable(text, max_bytes: Int.max_value()) }

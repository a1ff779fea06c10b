// Finds the *values* in a label or a note, which are the ids and amounts that may differ between
// the rounds of a loop. A *word* is a longest run of ASCII letters, digits, and dots between two
// digits.

// A text that's cut at its values. There's a fixed piece before each value and after the last.
pub data Parts { fixed: List<Str>, values: List<Str> }

// Each of the fillings, after its fixed piece.
pub spec fn interleaved(fixed: [Str], fillings: [Str]) -> [u8] {
  piece = fixed.last() else return []
  filling = fillings.last() else return []
  interleaved(fixed[..fixed.size - 1], fillings[..fillings.size - 1]) + piece.bytes + filling.bytes
}

// Whether the text is these fixed pieces, with one of the fillings between each two.
pub spec fn is_made_of(text: [u8], fixed: [Str], fillings: [Str]) -> Bool {
  fixed.size == fillings.size + 1
    and text == interleaved(fixed[..fillings.size], fillings) + fixed[fillings.size].bytes
}

data Span { start: Int, end: Int }

// A word that comes straight after one of the `prefixes` is a value, whatever it looks like.
pub fn split(text: Str, is_reply: Bool, prefixes: [Str]) -> Parts {
  from text
  claim is_made_of(text.bytes, result.fixed, result.values)

  var fixed = List<Str>(), values = List<Str>(), cut_to = 0
  for span in find_values(text, is_reply, prefixes) {
    fixed.push(text[cut_to..span.start])
    values.push(text[span.start..span.end])
    cut_to = span.end
  }

  fixed.push(text[cut_to..])
  Parts { fixed, values }
}

fn find_values(text: [u8], is_reply: Bool, prefixes: [Str]) -> List<Span> {
  var spans = List<Span>(), at = 0
  while at < text.size {
    decreases text.size - at

    word = word_at(text, at)
    if word.is_empty() {
      at += 1
    } else if uuid_size(text, at) is some(size) {
      spans.push(Span { start: at, end: at + size })
      at += size
    } else {
      is_status = is_reply and at == 0 and is_status_code(word)
      if not is_status and (looks_like_value(word) or ends_with_prefix(text[..at], prefixes)) {
        spans.push(Span { start: at, end: at + word.size })
      }

      at += word.size
    }
  }

  spans
}

// This is empty if no word starts there.
fn word_at(text: [u8], start: Int) -> [u8] {
  from text

  var end = start
  while end < text.size and is_in_word(text, end) { end += 1 }
  text[start..end]
}

fn is_in_word(text: [u8], at: Int) -> Bool {
  if text[at] != '.' { return text[at].is_letter() or text[at].is_digit() }
  0 < at < text.size - 1 and text[at - 1].is_digit() and text[at + 1].is_digit()
}

fn is_hex_digit(byte: u8) -> Bool { byte.to_digit(16) is not none }

fn is_status_code(word: [u8]) -> Bool { word.size == 3 and word.all(byte => byte.is_digit()) }

fn looks_like_value(word: [u8]) -> Bool {
  word[0].is_digit()
    or (word.any(byte => byte.is_digit()) and word.all(byte => is_hex_digit(byte) or byte == '.'))
}

fn ends_with_prefix(before: [u8], prefixes: [Str]) -> Bool {
  prefixes.any(prefix => not prefix.is_empty() and before.ends_with(prefix))
}

// The size of the UUID that starts there, if one does.
fn uuid_size(text: [u8], start: Int) -> Int? {
  var at = start
  for index, digits in [8, 4, 4, 4, 12] {
    if index > 0 {
      if text.get(at) != '-' { return none }
      at += 1
    }

    word = word_at(text, at)
    if word.size != digits or not word.all(is_hex_digit) { return none }
    at += digits
  }

  at - start
}

// Writes the one text that a line in a loop shows for all of its rounds.

import ./values { Parts, interleaved, is_made_of }

// A longer list of values is shown as their number. This counts the braces.
const max_list_size = 24

// What there can be between a list's braces.
const list_bytes =
  ascii_set_where(c => c is 'a'..='z' | 'A'..='Z' | '0'..='9' | '.' | '-' | ',' | ' ')

// Whether what's shown is this text's own fixed pieces, with either its own value or something in
// braces at each place for a value.
pub spec fn is_true_of(shown: [u8], text: Parts) -> Bool {
  any places: [Str] {
    is_made_of(shown, text.fixed, places)
      and places.size == text.values.size
      and every at, place in places { place == text.values[at] or is_in_braces(place) }
  }
}

spec fn is_in_braces(text: Str) -> Bool { text.starts_with(`{`) and text.ends_with(`}`) }

// The texts have to be alike, and there has to be at least one.
pub fn summarize(texts: [Parts]) -> Text {
  proved require every text in texts { text.fixed.size == text.values.size + 1 }
  claim every text in texts { is_true_of(result.bytes, text) }

  fixed = texts[0].fixed
  if texts.any(text => text.fixed != fixed) {
    panic("the texts of a repeat differ in more than their values")
  }

  places = List.filled_by(fixed.size - 1, at => show_place(texts.map(text => text.values[at])))
  fill_in(fixed, places.map(place => place[..]))
}

fn fill_in(fixed: [Str], fillings: [Str]) -> Text {
  proved require fixed.size == fillings.size + 1
  claim is_made_of(result.bytes, fixed, fillings)

  var text = ""
  for at, filling in fillings {
    text.add(fixed[at])
    text.add(filling)
  }

  text.add(fixed[fillings.size])
  text
}

fn show_place(values: [Str]) -> Text {
  claim if every value in values { value == values[0] } {
    result == values[0]
  } else {
    is_in_braces(result)
  }

  first = values[0]
  if values.all(value => value == first) { return first }
  different = Set.of(values).keys()

  // Values are ASCII, so a size in bytes is one in characters.
  list = "\{{different.join(", ")}}"
  if list.size <= max_list_size { list } else { "\{{different.size} values}" }
}

// Where the list starts that a cut at this offset would break, or else the offset itself. Braces in
// the user's own text count too, if they look like a list.
pub fn list_start(shown: [u8], at: Int) -> Int {
  start = shown[..at].find_last('{') else return at
  last = shown.skip(start + 1, list_bytes)
  is_list = shown.get(last) is some('}') and last + 1 - start <= max_list_size
  if is_list and at <= last { start } else { at }
}

// Writes the one text that a line in a loop shows for all of its rounds.

import ./values { Parts }

// A longer list of values is shown as their number. This counts the braces.
const max_list_size = 24

// The texts have to be alike, and there has to be at least one.
pub fn summarize(texts: [Parts]) -> Text {
  fixed = texts[0].fixed
  if texts.any(text => text.fixed != fixed) { panic("the search found a false repeat") }

  var shown: Text = fixed[0]
  for place in 0..fixed.size - 1 {
    shown.add(show_place(texts.map(text => text.values[place])))
    shown.add(fixed[place + 1])
  }

  shown
}

fn show_place(values: [Str]) -> Text {
  different = Set.of(values).keys()
  if different.size == 1 { return values[0] }

  // Values are ASCII, so a size in bytes is one in characters.
  list = "\{{different.join(", ")}}"
  if list.size <= max_list_size { list } else { "\{{different.size} values}" }
}

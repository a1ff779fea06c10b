// A diagram that has a text in every place where a caller can put one.

import seqdiagram { Diagram, Writer }

// A `heading` is the label of a block or a branch. A `label` is a message's, or a note's text.
pub type TextKind = name | heading | label

pub table Place      | kind: TextKind {
  left_name          | :name
  middle_name        | :name
  right_name         | :name
  alternative        | :heading
  else_branch        | :heading
  parallel           | :heading
  and_branch         | :heading
  optional           | :heading
  call               | :label
  reply              | :label
  self_call          | :label
  give_up            | :label
  left_note          | :label
  middle_note        | :label
  note_across_two    | :label
  note_across_three  | :label
  unframed_call      | :label
  unframed_self_call | :label
  unframed_give_up   | :label
}

pub fn places_of(kind: TextKind) -> List<Place> { Place.all.filter(place => place.kind == kind) }

// The three names have to differ. One frame holds all but the last three messages.
pub fn diagram_with_texts(texts: Map<Place, Text>) -> Diagram {
  (left, middle, right) = (texts[:left_name], texts[:middle_name], texts[:right_name])
  var writer = Writer.new([left, middle, right])
  writer.begin_alternative(texts[:alternative])
  writer.call(left, right, texts[:call])
  writer.reply(right, left, texts[:reply])
  writer.branch(texts[:else_branch])
  writer.note(left, texts[:left_note])
  writer.begin_parallel(texts[:parallel])
  writer.note(middle, texts[:middle_note])
  writer.call(right, right, texts[:self_call])
  writer.give_up(right, right, texts[:give_up])
  writer.branch(texts[:and_branch])
  writer.note_across(left, right, texts[:note_across_three])
  writer.begin_optional(texts[:optional])
  writer.note_across(middle, left, texts[:note_across_two])
  for _ in 0..3 { writer.end() }
  writer.call(middle, left, texts[:unframed_call])

  // Nothing stands to the right of these.
  writer.call(right, right, texts[:unframed_self_call])
  writer.give_up(right, right, texts[:unframed_give_up])
  writer.finish()
}

// Has this text in the given places, and an x in the others.
pub fn diagram_with_text(text: Str, places: [Place] = Place.all) -> Diagram {
  var texts = Map.of(Place.all, place => (place, if places.has(place) { "{text}" } else { "x" }))
  texts[:middle_name].insert(0, "other ")
  texts[:right_name].insert(0, "third ")
  diagram_with_texts(texts)
}

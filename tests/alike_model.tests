// Compares `fold_alike` with a slow model that tries every size of exchange at every step.

import random { Rng }
import seqdiagram { Diagram, Item, Loop, Step }
import ./helpers { is_whole, notes, random_text }
import ./plain_values { cut_at_values, fragments }
import ./scripts { random_diagram, varied_diagram }

// A step, with its text taken out of it and cut at its values.
data CutStep { bare: Step, pieces: List<Text> }

// Puts a text into a message or a note, and returns the one that it had.
fn swap_text(edit step: Step, take text: Text) -> Text {
  match edit step {
    :call(message, _) | :reply(message, _) | :give_up(message, _) =>
      replace(edit message.label, text)
    :note(note) => replace(edit note.text, text)
    :begin(_, _) | :branch(_, _) | :end(_) => ""
  }
}

fn cut_step(step: Step, prefixes: [Str]) -> CutStep {
  var bare = copy step
  text = swap_text(edit bare, "")
  CutStep { bare, pieces: cut_at_values(text, step is :reply(_, _), prefixes) }
}

fn are_alike(some_steps: [CutStep], others: [CutStep]) -> Bool {
  if some_steps.size != others.size { return false }
  for at, step in some_steps {
    other = others[at]
    if step.bare != other.bare or step.pieces.size != other.pieces.size { return false }
    for index in 0..step.pieces.size by 2 {
      if step.pieces[index] != other.pieces[index] { return false }
    }
  }

  true
}

fn shown_step(line: [CutStep]) -> Step {
  var text = ""
  for index in 0..line[0].pieces.size {
    var seen = List<Text>()
    for step in line { seen.push_unique(step.pieces[index]) }
    list = `{` + seen.join(", ") + `}`
    if seen.size == 1 {
      text.add(seen[0])
    } else {
      text.add(if list.char_count() > 24 { `{` + "{seen.size} values}" } else { list })
    }
  }

  var shown = copy line[0].bare
  _ = swap_text(edit shown, text)
  shown
}

// Folds the `length` steps from each of the `starts`, which are the rounds of a loop.
fn plain_loop(steps: [CutStep], starts: [Int], length: Int, rounds: Int) -> Loop {
  decreases length

  first = steps[starts[0]..starts[0] + length]
  bare = first.map(step => step.bare)
  var folded = Loop { count: rounds, body: [] }, at = 0
  while at < length {
    var best_size = 0, best_count = 0
    for size in 1..=(length - at) / 2 {
      var count = 0
      while are_alike(first[at + count * size..].first_items(size), first[at..at + size])
          and is_whole(bare, at + count * size, at + (count + 1) * size) {
        count += 1
      }

      if count >= 2 and size * count > best_size * best_count {
        best_size = size
        best_count = count
      }
    }

    if best_count == 0 {
      line = starts.map(start => steps[start + at])
      texts = line.map(step => step.pieces.join(""))
      if texts.any(text => text != texts[0]) { folded.own_texts[folded.body.size] = texts }
      folded.body.push(:step(shown_step(line)))
      at += 1
    } else {
      inner =
        starts.flat_map(start => List.filled_by(best_count, done => start + at + done * best_size))
      folded.body.push(:repeat(plain_loop(steps, inner, best_size, best_count)))
      at += best_size * best_count
    }
  }

  folded
}

fn expect_to_match_model(diagram: Diagram, prefixes: [Str]) -> Diagram {
  steps = diagram.steps()
  folded = diagram.fold_alike(prefixes)
  expect folded.items
    == plain_loop(steps.map(step => cut_step(step, prefixes)), [0], steps.size, 1).body
  expect folded.steps() == steps and folded.active_periods() == diagram.active_periods()
  expect folded.participants == diagram.participants

  // Either way of folding starts from the expanded steps.
  expect folded.fold_loops() == diagram.fold_loops()
  expect folded.fold_alike() == diagram.fold_alike()
  expect diagram.fold_loops().fold_alike(prefixes) == folded
  folded
}

fn has_values_in_inner_loop(items: [Item]) -> Bool {
  items.any(
    item => item is :repeat(outer)
      and outer.body.any(part => part is :repeat(inner) and not inner.own_texts.is_empty())
  )
}

// Texts that are mostly alike. A status code, or a name with no prefix, sets some apart.
fn random_forms(edit rng: Rng) -> List<Text> {
  values: List<Text> = ["1", "2", "01", "3.5", "f3a9", "8ms", "1234567890", "200", "503", "ann"]
  frames: List<Text> = ["* #", "# *", "*/#/#", "#;* id=#", "#"]
  frame = frames[rng.below(frames.size)]
  variety = rng.between(2, values.size)
  List.filled_by(rng.between(2, 8), _ => {
    var form = ""
    for c in frame.chars {
      form.add(if c == '#' { values[rng.below(variety)] } else { "{c}" })
    }

    form
  })
}

test "random diagrams fold as they would by trying everything, and expand to what they were" {
  var rng = random.new(21), nested = 0
  for _ in 0..600 {
    prefixes: List<Str> = if rng.below(2) == 0 { [] } else { ["/", "", "id="] }
    forms = random_forms(edit rng)
    folded = expect_to_match_model(varied_diagram(edit rng, forms), prefixes)
    if has_values_in_inner_loop(folded.items) { nested += 1 }
  }

  expect nested > 60
}

test "a diagram with no values folds the same both ways" {
  var rng = random.new(22)
  for _ in 0..300 {
    diagram = random_diagram(edit rng)
    expect diagram.fold_alike() == diagram.fold_loops()
  }
}

test "no text passes for a value, or hides where one is" {
  texts: List<Text> = [
    "",
    "0",
    "1:",
    "0:",
    "0:0:",
    ":",
    "1 1",
    "1 ",
    " 1",
    `{}`,
    `{0}`,
    `{1, 2}`,
    "*",
    "\u{0}",
    "v1.0",
    "v1.a1",
    "1.a1",
    "a 1:b",
    "a 1b",
    "2:a 1:b",
  ]

  for first in texts {
    for second in texts { _ = expect_to_match_model(notes([first, second]), []) }
  }
}

test "random texts are alike just when the model says so" {
  var rng = random.new(23)
  for _ in 0..300 {
    texts = List.filled_by(12, _ => random_text(edit rng, fragments, 0, 2))
    _ = expect_to_match_model(notes(texts), ["/"])
  }
}

test "so are any texts" (texts: List<Text>, prefix: Text) {
  few = texts.first_items(4)
  _ = expect_to_match_model(notes(few.map(text => "1 {text}") + few.map(text => "2 {text}")), [
    prefix,
  ])
}

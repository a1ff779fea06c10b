// Says which steps one line of a loop may stand for, and what that line shows.

import ./steps { Step, text_of, with_text }
import ./summary { is_true_of, summarize }
import ./values { Parts, split }

// How close the rounds of a loop have to be. Those that are `alike` may differ in their values,
// which include each word that comes straight after one of these prefixes.
pub type Likeness = exact | alike([Str])

fn parts_of(step: Step, prefixes: [Str]) -> Parts {
  from step

  split(text_of(step), step is :reply(_, _), prefixes)
}

// Two steps give the same result exactly when they're alike. Each fixed piece is written after its
// size, since a text could hold any mark that might stand for a value.
pub fn blank_values(step: Step, prefixes: [Str]) -> Step {
  var blanked = ""
  for piece in parts_of(step, prefixes).fixed { blanked.add("{piece.size}:{piece}") }
  with_text(step, blanked)
}

// Whether a line that shows this step hides nothing of one with the text `own`.
pub spec fn may_stand_for(shown: Step, own: Text, likeness: Likeness) -> Bool {
  likeness is :alike(prefixes)
    and split(own, shown is :reply(_, _), prefixes) returns _
    and is_true_of(text_of(shown).bytes, split(own, shown is :reply(_, _), prefixes))
}

// The step that's shown for several that aren't all the same. It panics unless they're alike.
pub fn merge_steps(steps: [Step], likeness: Likeness) -> Step {
  claim every step in steps { with_text(result, text_of(step)) == step }
  claim every step in steps { may_stand_for(result, text_of(step), likeness) }

  :alike(prefixes) = likeness else panic("the rounds of an exact repeat differ")
  shown = with_text(steps[0], summarize(steps.map(step => parts_of(step, prefixes))))
  if steps.any(step => with_text(shown, text_of(step)) != step) {
    panic("the rounds of a repeat differ in more than their texts")
  }

  shown
}

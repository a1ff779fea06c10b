// The items of a diagram, which are its steps and its counted loops.

import ./steps { Step }

pub type Item = step(Step) | repeat(Loop)

// The `body` is what's shown. If a step in it stands for ones whose texts differ, `own_texts` has
// those, under its index in the body. There's one for each round of every loop around it, in order.
// A loop stands for at least twice as many steps as its body, so loops never nest deeply.
pub data Loop { count: Int, body: List<Item>, own_texts: OwnTexts = Map() }

pub type OwnTexts = Map<Int, List<Text>>

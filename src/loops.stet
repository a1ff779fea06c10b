// Folds repeats into counted loops, and expands them again.

import ./exchanges { longest_repeats }
import ./steps { Step }

pub type Item = step(Step) | repeat(Loop)

// A loop stands for at least twice as many steps as its body, so loops never nest deeply.
pub data Loop { count: Int, body: List<Item> }

// The steps that some items stand for.
pub spec fn expanded(items: [Item]) -> [Step] {
  last = items.last() else return []
  expanded(items[..items.size - 1]) + match last {
    :step(step) => [step]
    :repeat(repeat) => repeated(expanded(repeat.body), repeat.count)
  }
}

spec fn repeated(steps: [Step], count: Int) -> [Step] {
  if count <= 0 { [] } else { repeated(steps, count - 1) + steps }
}

pub fn expand(items: [Item]) -> List<Step> {
  claim result == expanded(items)

  var steps = List<Step>()
  for at, item in items {
    match item {
      :step(step) => steps.push(step)
      :repeat(repeat) => {
        body = expand(repeat.body)
        for done in 0..repeat.count {
          invariant steps == expanded(items[..at]) + repeated(body, done)

          steps.extend(body)
        }
      }
    }
  }

  steps
}

// Reads from the top, and at each step takes the longest repeat that starts there.
pub fn fold(steps: [Step]) -> List<Item> {
  claim expanded(result) == steps
  decreases steps.size

  repeats = longest_repeats(steps)
  var items = List<Item>(), at = 0
  while at < steps.size {
    // The items so far stand for exactly the steps that have been read.
    invariant 0 <= at <= steps.size and expanded(items) == steps[..at]
    decreases steps.size - at

    if repeats[at] is some(repeat) {
      body = steps[at..at + repeat.size]
      stretch = steps[at..at + repeat.size * repeat.count]

      // The search isn't proved, so its answer is checked before any step is dropped.
      if not is_repeat_of(stretch, body, repeat.count) { panic("the search found a false repeat") }
      items.push(:repeat(Loop { count: repeat.count, body: fold(body) }))
      at += stretch.size
    } else {
      items.push(:step(steps[at]))
      at += 1
    }
  }

  items
}

fn is_repeat_of(stretch: [Step], body: [Step], count: Int) -> Bool {
  claim if result {
    stretch == repeated(body, count) and 0 < body.size < stretch.size
  }

  if body.is_empty() or count < 2 { return false }
  var at = 0
  for done in 0..count {
    invariant done * body.size == at <= stretch.size and stretch[..at] == repeated(body, done)

    if stretch[at..].first_items(body.size) != body { return false }
    at += body.size
  }

  at == stretch.size
}

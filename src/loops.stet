// Folds repeats into counted loops, and expands them again.

import ./exchanges { Repeat, longest_repeats }
import ./steps { Step }
import ./wholeness { bounds_closers, check_whole, find_last_closers, is_whole }

pub type Item = step(Step) | repeat(Loop)

// A loop stands for at least twice as many steps as its body, so loops never nest deeply.
pub data Loop { count: Int, body: List<Item> }

// The steps that some items stand for.
pub spec fn expanded(items: [Item]) -> [Step] {
  last = items.last() else return []
  expanded(items[..items.size - 1]) + match last {
    :step(step) => [step]
    :repeat(repeat) => repeated(expanded(repeat.body), repeat.count)
  }
}

spec fn repeated(steps: [Step], count: Int) -> [Step] {
  if count <= 0 { [] } else { repeated(steps, count - 1) + steps }
}

// Whether each loop has at least two rounds, and each round is a whole exchange among `steps`,
// which start with those that the items stand for. A loop inside another is whole within that one's
// body.
pub spec fn has_whole_loops(items: [Item], steps: [Step]) -> Bool {
  last = items.last() else return true
  before = items[..items.size - 1]
  has_whole_loops(before, steps) and match last {
    :step(_) => true
    :repeat(repeat) => {
      body = expanded(repeat.body)
      repeat.count >= 2
        and not body.is_empty()
        and has_whole_rounds(steps, expanded(before).size, body.size, repeat.count)
        and has_whole_loops(repeat.body, body)
    }
  }
}

spec fn has_whole_rounds(steps: [Step], start: Int, size: Int, count: Int) -> Bool {
  every round in 0..count {
    is_whole(steps, start + round * size, start + (round + 1) * size)
  }
}

pub fn expand(items: [Item]) -> List<Step> {
  claim result == expanded(items)

  var steps = List<Step>()
  for at, item in items {
    match item {
      :step(step) => steps.push(step)
      :repeat(repeat) => {
        body = expand(repeat.body)
        for done in 0..repeat.count {
          invariant steps == expanded(items[..at]) + repeated(body, done)

          steps.extend(body)
        }
      }
    }
  }

  steps
}

// Reads from the top, and at each step takes the longest repeat that starts there.
pub fn fold(steps: [Step]) -> List<Item> {
  claim expanded(result) == steps
  claim has_whole_loops(result, steps)
  decreases steps.size

  repeats = longest_repeats(steps)
  last_closers = find_last_closers(steps)
  var items = List<Item>(), at = 0
  while at < steps.size {
    // The items so far stand for exactly the steps that have been read.
    invariant 0 <= at <= steps.size and expanded(items) == steps[..at]
    decreases steps.size - at

    if repeats[at] is some(repeat) {
      body = steps[at..at + repeat.size]
      stretch = steps[at..at + repeat.size * repeat.count]

      // The search isn't proved, so its answer is checked before any step is dropped.
      if not is_repeat_of(stretch, body, repeat.count) { panic("the search found a false repeat") }
      if not check_rounds(steps, last_closers, at, repeat) { panic("the search split an exchange") }
      items.push(:repeat(Loop { count: repeat.count, body: fold(body) }))
      at += stretch.size
    } else {
      items.push(:step(steps[at]))
      at += 1
    }
  }

  items
}

fn is_repeat_of(stretch: [Step], body: [Step], count: Int) -> Bool {
  claim if result {
    stretch == repeated(body, count) and count >= 2 and 0 < body.size < stretch.size
  }

  if body.is_empty() or count < 2 { return false }
  var at = 0
  for done in 0..count {
    invariant done * body.size == at <= stretch.size and stretch[..at] == repeated(body, done)

    if stretch[at..].first_items(body.size) != body { return false }
    at += body.size
  }

  at == stretch.size
}

fn check_rounds(steps: [Step], last_closers: [Int], start: Int, repeat: Repeat) -> Bool {
  proved require bounds_closers(last_closers, steps)
  claim if result { has_whole_rounds(steps, start, repeat.size, repeat.count) }

  for round in 0..repeat.count {
    end = start + (round + 1) * repeat.size
    if not check_whole(steps, last_closers, start + round * repeat.size, end) { return false }
  }

  true
}

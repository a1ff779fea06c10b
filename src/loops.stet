// Folds repeats into counted loops, and expands them again.

import ./exchanges { Repeat, longest_repeats }
import ./likeness { Likeness, blank_values, merge_steps }
import ./steps { Step, text_of, with_text }
import ./wholeness { bounds_closers, check_whole, find_last_closers, is_whole }

pub type Item = step(Step) | repeat(Loop)

// The `body` is what's shown. If a step in it stands for ones whose texts differ, `own_texts` has
// those, under its index in the body. There's one for each round of every loop around it, in order.
// A loop stands for at least twice as many steps as its body, so loops never nest deeply.
pub data Loop { count: Int, body: List<Item>, own_texts: OwnTexts = Map() }

pub type OwnTexts = Map<Int, List<Text>>

// The steps that a diagram's items stand for.
pub spec fn expanded(items: [Item]) -> [Step] { expanded_round(items, Map(), 0) }

// The steps that a body stands for in one round. Rounds are counted on through all the times that
// the loop is entered.
spec fn expanded_round(body: [Item], own_texts: OwnTexts, round: Int) -> [Step] {
  last = body.last() else return []
  expanded_round(body[..body.size - 1], own_texts, round) + match last {
    :step(step) => [own_step(step, own_texts, body.size - 1, round)]
    :repeat(repeat) => expanded_rounds(repeat, round * repeat.count, repeat.count)
  }
}

spec fn expanded_rounds(repeat: Loop, first: Int, count: Int) -> [Step] {
  if count <= 0 { return [] }
  expanded_rounds(repeat, first, count - 1)
    + expanded_round(repeat.body, repeat.own_texts, first + count - 1)
}

spec fn own_step(shown: Step, own_texts: OwnTexts, index: Int, round: Int) -> Step {
  texts = own_texts.get(index) else return shown
  if texts.get(round) is some(text) { with_text(shown, text) } else { shown }
}

// Whether each loop has at least two rounds, and each round is a whole exchange among `steps`,
// which start with those that the items stand for. A loop inside another is whole within that one's
// body.
pub spec fn has_whole_loops(items: [Item], steps: [Step]) -> Bool {
  last = items.last() else return true
  before = items[..items.size - 1]
  has_whole_loops(before, steps) and match last {
    :step(_) => true
    :repeat(repeat) => {
      body = expanded_round(repeat.body, repeat.own_texts, 0)
      repeat.count >= 2
        and not body.is_empty()
        and has_whole_rounds(steps, expanded(before).size, body.size, repeat.count)
        and has_whole_loops(repeat.body, body)
    }
  }
}

spec fn has_whole_rounds(steps: [Step], start: Int, size: Int, count: Int) -> Bool {
  every round in 0..count {
    is_whole(steps, start + round * size, start + (round + 1) * size)
  }
}

pub fn expand(items: [Item]) -> List<Step> {
  claim result == expanded(items)

  var steps = List<Step>()
  add_round(edit steps, items, Map(), 0)
  steps
}

fn add_round(edit steps: List<Step>, body: [Item], own_texts: OwnTexts, round: Int) {
  claim steps == old steps + expanded_round(body, own_texts, round)

  for index, item in body {
    match item {
      :step(step) => {
        steps.push(
          if own_texts.get(index) is some(texts) { with_text(step, texts[round]) } else { step }
        )
      }
      :repeat(repeat) => {
        for done in 0..repeat.count {
          add_round(edit steps, repeat.body, repeat.own_texts, round * repeat.count + done)
        }
      }
    }
  }
}

pub fn fold(steps: [Step], likeness: Likeness) -> List<Item> {
  claim expanded(result) == steps
  claim has_whole_loops(result, steps)

  // The whole diagram is folded as the only round of a loop.
  whole = match likeness {
    :exact => fold_rounds([steps], 1, steps, likeness)
    :alike(prefixes) =>
      fold_rounds([steps], 1, steps.map(step => blank_values(step, prefixes)), likeness)
  }

  take whole.body
}

// Makes a loop that stands for these rounds, and goes through `count` of them each time that it's
// entered. To fold its body, this reads from the top, and at each step takes the longest repeat
// that starts there. Repeats are looked for in `pattern`, which is a round without what may differ.
fn fold_rounds(rounds: [[Step]], count: Int, pattern: [Step], likeness: Likeness) -> Loop {
  decreases pattern.size

  first = rounds[0]
  repeats = longest_repeats(pattern)
  last_closers = find_last_closers(first)
  var body = List<Item>(), own_texts = OwnTexts(), at = 0
  while at < pattern.size {
    decreases pattern.size - at

    if repeats[at] is some(repeat) {
      // The search isn't proved, so its answer is checked. `merge_steps` checks that it repeats.
      if repeat.size <= 0 or repeat.count < 2 { panic("the search found a false repeat") }
      if not check_rounds(first, last_closers, at, repeat) { panic("the search split an exchange") }
      inner = cut_rounds(rounds, at, repeat)
      body.push(:repeat(fold_rounds(inner, repeat.count, pattern[at..at + repeat.size], likeness)))
      at += repeat.size * repeat.count
    } else if rounds[1..].all(round => round[at] == first[at]) {
      body.push(:step(first[at]))
      at += 1
    } else {
      line = rounds.map(round => round[at])
      own_texts[body.size] = line.map(step => copy text_of(step))
      body.push(:step(merge_steps(line, likeness)))
      at += 1
    }
  }

  Loop { count, body, own_texts }
}

// The rounds of a repeat that stands at `start` in each of the `outer` rounds.
fn cut_rounds(outer: [[Step]], start: Int, repeat: Repeat) -> List<[Step]> {
  var rounds = List<[Step]>()
  for steps in outer {
    for done in 0..repeat.count {
      rounds.push(steps[start + done * repeat.size..start + (done + 1) * repeat.size])
    }
  }

  rounds
}

fn check_rounds(steps: [Step], last_closers: [Int], start: Int, repeat: Repeat) -> Bool {
  proved require bounds_closers(last_closers, steps)
  claim if result { has_whole_rounds(steps, start, repeat.size, repeat.count) }

  for round in 0..repeat.count {
    end = start + (round + 1) * repeat.size
    if not check_whole(steps, last_closers, start + round * repeat.size, end) { return false }
  }

  true
}

// Folds repeats into counted loops.

part folding_proofs

import ./exchanges { Repeat, longest_repeats }
import ./expanding { expanded, expanded_round, expanded_rounds }
import ./likeness { Likeness, blank_values, may_stand_for, merge_steps }
import ./loops { Item, Loop, OwnTexts }
import ./steps { Step, text_of }
import ./wholeness { bounds_closers, check_whole, find_last_closers, is_whole }

// Whether each loop has at least two rounds, and each round is a whole exchange among `steps`,
// which start with those that the items stand for. A loop inside another is whole within that one's
// body.
pub spec fn has_whole_loops(items: [Item], steps: [Step]) -> Bool {
  last = items.last() else return true
  before = items[..items.size - 1]
  has_whole_loops(before, steps) and match last {
    :step(_) => true
    :repeat(inner) => {
      body = expanded_round(inner.body, inner.own_texts, 0)
      inner.count >= 2
        and not body.is_empty()
        and has_whole_rounds(steps, expanded(before).size, body.size, inner.count)
        and has_whole_loops(inner.body, body)
    }
  }
}

spec fn has_whole_rounds(steps: [Step], start: Int, size: Int, count: Int) -> Bool {
  every round in 0..count {
    is_whole(steps, start + round * size, start + (round + 1) * size)
  }
}

// Whether each line, in loops at any depth, is true of all the texts that it stands for. If the
// likeness is exact, no line may stand for any text but the one that it shows.
pub spec fn hides_nothing(body: [Item], own_texts: OwnTexts, likeness: Likeness) -> Bool {
  every index, item in body {
    match item {
      :step(shown) => if own_texts.get(index) is some(texts) {
        every own in texts { may_stand_for(shown, own, likeness) }
      }
      :repeat(inner) => hides_nothing(inner.body, inner.own_texts, likeness)
    }
  }
}

// Replaces each repeat, whose rounds are as close as `likeness` asks, with a loop.
pub fn fold(steps: [Step], likeness: Likeness) -> List<Item> {
  claim expanded(result) == steps
  claim has_whole_loops(result, steps)
  claim hides_nothing(result, Map(), likeness)

  // The whole diagram is folded as the only round of a loop.
  whole = match likeness {
    :exact => fold_rounds([steps], 1, steps, likeness)
    :alike(prefixes) =>
      fold_rounds([steps], 1, steps.map(step => blank_values(step, prefixes)), likeness)
  }

  proof later_texts_are_unused(whole.body, whole.own_texts, Map(), 0)
  take whole.body
}

// Makes a loop that stands for these rounds, and goes through `count` of them each time that it's
// entered. To fold its body, this reads from the top, and at each step takes the longest repeat
// that starts there. Repeats are looked for in `pattern`, which is a round without what may differ.
fn fold_rounds(rounds: [[Step]], count: Int, pattern: [Step], likeness: Likeness) -> Loop {
  proved require not rounds.is_empty() and every steps in rounds { steps.size == pattern.size }
  claim result.count == count and (rounds.size > 1 or result.own_texts.is_empty())
  claim stands_for(result, rounds, pattern.size)
  claim has_whole_loops(result.body, rounds[0])
  claim hides_nothing(result.body, result.own_texts, likeness)
  decreases pattern.size

  repeats = longest_repeats(pattern)
  last_closers = find_last_closers(rounds[0])
  var folded = Loop { count, body: [] }, at = 0
  while at < pattern.size {
    // In each round, the items so far stand for exactly the steps that have been read.
    invariant stands_for(folded, rounds, at)
    decreases pattern.size - at

    if repeats[at] is some(repeat) {
      // The search isn't proved, so its answer is checked. `add_line` checks that it repeats.
      check_size(repeat, pattern.size - at)
      check_rounds(rounds[0], last_closers, at, repeat)

      inner_rounds = cut_rounds(rounds, at, repeat)
      inner = fold_rounds(inner_rounds, repeat.count, pattern[at..at + repeat.size], likeness)
      proof inner_loop_follows(folded, rounds, at, inner, inner_rounds, repeat.size)
      folded.body.push(:repeat(inner))
      at += repeat.size * repeat.count
    } else {
      add_line(edit folded, rounds, at, likeness)
      at += 1
    }
  }

  folded
}

fn check_size(repeat: Repeat, steps_left: Int) {
  claim repeat.count >= 2 and repeat.size * repeat.count <= steps_left

  // So a loop's body is at most half of what's around it, and folding never recurses deeply.
  claim 0 < repeat.size and 2 * repeat.size <= steps_left

  if repeat.count < 2 or not (0 < repeat.size < repeat.size * repeat.count <= steps_left) {
    panic("the search found a repeat that's too short, or runs past the end")
  }
}

fn check_rounds(steps: [Step], last_closers: [Int], start: Int, repeat: Repeat) {
  proved require bounds_closers(last_closers, steps)
  claim has_whole_rounds(steps, start, repeat.size, repeat.count)

  for round in 0..repeat.count {
    end = start + (round + 1) * repeat.size
    if not check_whole(steps, last_closers, start + round * repeat.size, end) {
      panic("the search split an exchange")
    }
  }
}

// Adds the line that stands for the step at this position in each round.
fn add_line(edit folded: Loop, rounds: [[Step]], at: Int, likeness: Likeness) {
  proved require not rounds.is_empty() and every steps in rounds { at < steps.size }
  proved require stands_for(folded, rounds, at)
  proved require hides_nothing(folded.body, folded.own_texts, likeness)
  proved require every index, _ in folded.own_texts { index < folded.body.size and rounds.size > 1 }
  claim folded.count == old folded.count and stands_for(folded, rounds, at + 1)
  claim hides_nothing(folded.body, folded.own_texts, likeness)
  claim folded.body.last() is some(:step(_))
    and folded.body[..folded.body.size - 1] == old folded.body
  claim every index, _ in folded.own_texts { index < folded.body.size and rounds.size > 1 }

  if rounds[1..].all(steps => steps[at] == rounds[0][at]) {
    return folded.body.push(:step(rounds[0][at]))
  }

  line = rounds.map(steps => steps[at])
  folded.own_texts[folded.body.size] = line.map(step => copy text_of(step))
  proof rounds_ignore_later_texts(folded.body, folded.own_texts, old folded.own_texts, rounds.size)
  folded.body.push(:step(merge_steps(line, likeness)))
}

// The rounds of a repeat that stands at `start` in each of the `outer` rounds.
fn cut_rounds(outer: [[Step]], start: Int, repeat: Repeat) -> List<[Step]> {
  proved require repeat.count >= 2
  claim result.size == outer.size * repeat.count
  claim every steps in result { steps.size == repeat.size }
  claim every round, steps in outer {
    are_rounds_of(result, round * repeat.count, steps, start, repeat.size, repeat.count)
  }

  var rounds = List<[Step]>()
  for steps in outer {
    for done in 0..repeat.count {
      rounds.push(steps[start + done * repeat.size..start + (done + 1) * repeat.size])
    }
  }

  rounds
}

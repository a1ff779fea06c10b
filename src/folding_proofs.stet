// The terms and lemmas that only folding's own proofs use.

part of folding

// Whether each of the loop's rounds stands for the first `size` steps of that one of `rounds`.
spec fn stands_for(folded: Loop, rounds: [[Step]], size: Int) -> Bool {
  every round, steps in rounds {
    0 <= size <= steps.size
      and expanded_round(folded.body, folded.own_texts, round) == steps[..size]
  }
}

// Whether `count` of the rounds, from `first` on, stand back to back at `start` in the steps.
spec fn are_rounds_of(
  rounds: [[Step]],
  first: Int,
  steps: [Step],
  start: Int,
  size: Int,
  count: Int,
) -> Bool {
  0 <= first and first + count <= rounds.size and every done in 0..count {
    0 <= start + done * size <= start + (done + 1) * size <= steps.size
      and rounds[first + done] == steps[start + done * size..start + (done + 1) * size]
  }
}

// A loop that stands for the rounds of a repeat stands for that whole repeat, in each round of the
// loop around it. And it goes where the repeat starts.
proof fn inner_loop_follows(
  outer: Loop,
  rounds: [[Step]],
  start: Int,
  inner: Loop,
  inner_rounds: [[Step]],
  size: Int,
) {
  require not rounds.is_empty() and stands_for(outer, rounds, start)
  require stands_for(inner, inner_rounds, size) and inner.count >= 0 and size >= 0
  require every round, steps in rounds {
    start + size * inner.count <= steps.size
      and are_rounds_of(inner_rounds, round * inner.count, steps, start, size, inner.count)
  }

  claim expanded(outer.body).size == start
  claim every round, steps in rounds {
    expanded_rounds(inner, round * inner.count, inner.count)
      == steps[start..start + size * inner.count]
  } by {
    rounds_join_up(inner, inner_rounds, round * inner.count, steps, start, size, inner.count)
  }

  texts_keep_size(outer.body, outer.own_texts, Map(), 0)
}

proof fn rounds_join_up(
  folded: Loop,
  rounds: [[Step]],
  first: Int,
  steps: [Step],
  start: Int,
  size: Int,
  count: Int,
) {
  require stands_for(folded, rounds, size)
    and are_rounds_of(rounds, first, steps, start, size, count)
  require count >= 0 and size >= 0 and 0 <= start <= start + size * count <= steps.size
  claim expanded_rounds(folded, first, count) == steps[start..start + size * count]

  if count > 0 {
    rounds_join_up(folded, rounds, first, steps, start, size, count - 1)
  }
}

// Texts for a line that's yet to be added change nothing, in any of the first `count` rounds.
proof fn rounds_ignore_later_texts(
  body: [Item],
  some_texts: OwnTexts,
  others: OwnTexts,
  count: Int,
) {
  require every index in 0..body.size { some_texts.get(index) == others.get(index) }
  claim every round in 0..count {
    expanded_round(body, some_texts, round) == expanded_round(body, others, round)
  }
}

proof fn later_texts_are_unused(body: [Item], some_texts: OwnTexts, others: OwnTexts, round: Int) {
  require every index in 0..body.size { some_texts.get(index) == others.get(index) }
  claim expanded_round(body, some_texts, round) == expanded_round(body, others, round)

  if body.size > 0 {
    later_texts_are_unused(body[..body.size - 1], some_texts, others, round)
  }
}

proof fn texts_keep_size(body: [Item], some_texts: OwnTexts, others: OwnTexts, round: Int) {
  claim expanded_round(body, some_texts, round).size == expanded_round(body, others, round).size

  if body.size > 0 {
    texts_keep_size(body[..body.size - 1], some_texts, others, round)
  }
}

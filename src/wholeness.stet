// Says what it means for a stretch of steps to be whole, and checks that of a repeat before it's
// folded. This shares nothing with the search that proposes repeats.

import ./steps { Step }

// Whether this step, which stands at `at`, answers or gives up the call at `position`.
spec fn closes(step: Step, at: Int, position: Int) -> Bool {
  step is :reply(_, calls_back) | :give_up(_, calls_back) and calls_back.has(at - position)
}

// How many blocks are open after these steps.
spec fn nesting(steps: [Step]) -> Int {
  steps.count(step => step is :begin(_, _)) - steps.count(step => step is :end(_))
}

// Whether the steps in start..end part no call from a step that closes it, and cut no block.
pub spec fn is_whole(steps: [Step], start: Int, end: Int) -> Bool {
  opaque

  0 <= start <= end <= steps.size
    and (every at in start..end, position: Int {
      if closes(steps[at], at, position) { position >= start }
    })
    and (every at in end..steps.size, position in start..end {
      not closes(steps[at], at, position)
    })
    and has_whole_blocks(steps[start..end])
}

spec fn has_whole_blocks(steps: [Step]) -> Bool {
  nesting(steps) == 0 and every at, step in steps {
    if step is :branch(_, _) | :end(_) { nesting(steps[..at]) > 0 }
  }
}

// Whether `last_closers` has, for each step, a position after which nothing closes it.
pub spec fn bounds_closers(last_closers: [Int], steps: [Step]) -> Bool {
  last_closers.size == steps.size and every at in 0..steps.size, position in 0..steps.size {
    if closes(steps[at], at, position) { at <= last_closers[position] }
  }
}

// For each step, the position of the last one that closes it, or else 0.
pub fn find_last_closers(steps: [Step]) -> List<Int> {
  claim bounds_closers(result, steps)

  var last_closers = List.filled(steps.size, 0)
  for at, step in steps {
    if step is :reply(_, calls_back) | :give_up(_, calls_back) {
      for distance in calls_back { last_closers[at - distance] = at }
    }
  }

  last_closers
}

pub fn check_whole(steps: [Step], last_closers: [Int], start: Int, end: Int) -> Bool {
  proved require bounds_closers(last_closers, steps)
  claim if result { is_whole(steps, start, end) }

  stretch = steps[start..end]
  var open_blocks = 0
  for at, step in stretch {
    invariant open_blocks == nesting(stretch[..at])

    if last_closers[start + at] >= end { return false }
    match step {
      :reply(_, calls_back) | :give_up(_, calls_back) => {
        if calls_back.any(distance => distance > at) { return false }
      }
      :begin(_, _) => open_blocks += 1
      :branch(_, _) => if open_blocks <= 0 { return false }
      :end(_) => {
        if open_blocks <= 0 { return false }
        open_blocks -= 1
      }
      :call(_, _) | :note(_) => {}
    }
  }

  open_blocks == 0
}

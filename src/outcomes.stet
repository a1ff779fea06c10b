// Marks each call with what became of it.

import ./steps { Outcome, Step }

// Whether this step, which stands at `at`, is a reply to the call at `position`.
spec fn answers(step: Step, at: Int, position: Int) -> Bool {
  step is :reply(_, calls_back) and calls_back.has(at - position)
}

spec fn gives_up(step: Step, at: Int, position: Int) -> Bool {
  step is :give_up(_, calls_back) and calls_back.has(at - position)
}

// Whether `after` has the same steps as `before`, except that each call has its true outcome.
pub spec fn is_marked(before: [Step], after: [Step], still_open: [Int]) -> Bool {
  after.size == before.size and every position, original in before {
    if original is :call(message, _) {
      is_answered = any at, step in before { answers(step, at, position) }
      is_given_up = any at, step in before { gives_up(step, at, position) }
      after[position] is :call(kept, outcome)
        and kept == message
        and (outcome == :unanswered) == (not is_answered)
        and (outcome == :answered)
          == (is_answered and not is_given_up and not still_open.has(position))
    } else {
      after[position] == original
    }
  }
}

// `still_open` has the positions of the calls that, on some way through the blocks, are never
// closed.
pub fn mark_outcomes(edit steps: [Step], still_open: [Int]) {
  claim is_marked(old steps, steps, still_open)

  var answered = Set<Int>(), given_up = Set<Int>()
  for at, step in steps {
    invariant every position: Int {
      answered.has(position) == any i in 0..at { answers(steps[i], i, position) }
    }

    invariant every position: Int {
      given_up.has(position) == any i in 0..at { gives_up(steps[i], i, position) }
    }

    match step {
      :reply(_, calls_back) => add_calls(edit answered, at, calls_back)
      :give_up(_, calls_back) => add_calls(edit given_up, at, calls_back)
      :call(_, _) | :note(_) | :begin(_, _) | :branch(_, _) | :end(_) => {}
    }
  }

  open = Set.of(still_open)
  for position, edit step in steps {
    if edit step is :call(_, outcome) {
      outcome = outcome_of(answered.has(position), given_up.has(position) or open.has(position))
    }
  }
}

fn add_calls(edit positions: Set<Int>, at: Int, calls_back: [Int]) {
  claim every position: Int {
    positions.has(position) == ((old positions).has(position) or calls_back.has(at - position))
  }

  for distance in calls_back { positions.add(at - distance) }
}

table outcome_of(is_ever_answered: Bool, is_ever_missed: Bool) -> Outcome {
  false | _     => :unanswered
  true  | true  => :maybe_unanswered
  true  | false => :answered
}

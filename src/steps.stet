// The steps that a diagram is made of. A step's *position* is its index among all of a diagram's
// steps, counted with the loops expanded.

pub data Message { from: Text, to: Text, label: Text }

// A note covers the lifelines from `first` to `last`, which may be the same participant.
pub data Note { first: Text, last: Text, text: Text }

// A call is `maybe_unanswered` if it gets a reply on some ways through the blocks, but not on all.
pub type Outcome = answered | unanswered | maybe_unanswered

pub type BlockKind = optional | alternative | parallel

// Says which calls a step closes, by how many steps before it each one stands. These are distances
// and not positions, so that two repeats of an exchange are equal. There are several if the ways
// through the blocks made different calls.
pub type CallsBack = List<Int>

pub type Step =
  | call(Message, Outcome)
  | reply(Message, CallsBack)
  // The caller, which is the message's `from`, stops waiting for a reply.
  | give_up(Message, CallsBack)
  | note(Note)
  // A block's first branch starts at its `begin`, and each later one at a `branch`.
  | begin(BlockKind, Text)
  | branch(BlockKind, Text)
  | end(BlockKind)

// A message's label or a note's text. A block's steps have none, since their labels hold no values.
pub fn text_of(step: Step) -> Str {
  match step {
    :call(message, _) | :reply(message, _) | :give_up(message, _) => message.label
    :note(note) => note.text
    :begin(_, _) | :branch(_, _) | :end(_) => ""
  }
}

// The same step, with this text in place of the one that `text_of` gives.
pub fn with_text(step: Step, text: Str) -> Step {
  match step {
    :call(message, outcome) => :call(Message { ..message, label: text }, outcome)
    :reply(message, calls_back) => :reply(Message { ..message, label: text }, calls_back)
    :give_up(message, calls_back) => :give_up(Message { ..message, label: text }, calls_back)
    :note(note) => :note(Note { ..note, text })
    :begin(_, _) | :branch(_, _) | :end(_) => step
  }
}

// The claims about loops rely on these two, so they're held to changing the text and nothing else.
pub proof fn only_the_text_changes(step: Step, text: Str) {
  claim with_text(step, text_of(step)) == step
  claim with_text(with_text(step, text), text_of(step)) == step
  claim if step is :begin(_, _) | :branch(_, _) | :end(_) {
    with_text(step, text) == step
  } else {
    text_of(with_text(step, text)) == text
  }
}

// Whether a call from `caller` to `callee` stands at this position.
pub spec fn is_call_at(steps: [Step], position: Int, caller: Text, callee: Text) -> Bool {
  0 <= position < steps.size
    and steps[position] is :call(message, _)
    and message.from == caller
    and message.to == callee
}

pub spec fn was_called(steps: [Step], name: Text) -> Bool {
  any step in steps { step is :call(message, _) and message.to == name }
}

// Whether each reply points back to calls that went the other way, and each give-up to its
// sender's.
pub spec fn is_paired(steps: [Step]) -> Bool {
  every at, step in steps {
    match step {
      :reply(message, calls_back) => leads_to_calls(steps, at, calls_back, message.to, message.from)
      :give_up(message, calls_back) =>
        leads_to_calls(steps, at, calls_back, message.from, message.to)
      :call(_, _) | :note(_) | :begin(_, _) | :branch(_, _) | :end(_) => true
    }
  }
}

// Whether the step at `at` points back to at least one call from `caller` to `callee`, and nothing
// else.
pub spec fn leads_to_calls(
  steps: [Step],
  at: Int,
  calls_back: [Int],
  caller: Text,
  callee: Text,
) -> Bool {
  not calls_back.is_empty() and every distance in calls_back {
    distance > 0 and is_call_at(steps, at - distance, caller, callee)
  }
}

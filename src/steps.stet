// The steps that a diagram is made of. A step's *position* is its index among all of a diagram's
// steps, counted with the loops expanded.

pub data Message { from: Text, to: Text, label: Text }

// A note covers the lifelines from `first` to `last`, which may be the same participant.
pub data Note { first: Text, last: Text, text: Text }

// A call is `maybe_unanswered` if it gets a reply on some ways through the blocks, but not on all.
pub type Outcome = answered | unanswered | maybe_unanswered

pub type BlockKind = optional | alternative | parallel

// Says which calls a step closes, by how many steps before it each one stands. These are distances
// and not positions, so that two repeats of an exchange are equal. There are several if each branch
// of an alternative made the call.
pub type CallsBack = List<Int>

pub type Step =
  | call(Message, Outcome)
  | reply(Message, CallsBack)
  // The caller, which is the message's `from`, stops waiting for a reply.
  | give_up(Message, CallsBack)
  | note(Note)
  // A block's first branch starts at its `begin`, and each later one at a `branch`.
  | begin(BlockKind, Text)
  | branch(BlockKind, Text)
  | end(BlockKind)

// The steps that a diagram is made of. A step's *position* is its index among all of a diagram's
// steps, counted with the loops expanded.

pub data Message { from: Text, to: Text, label: Text }

// A note covers the lifelines from `first` to `last`, which may be the same participant.
pub data Note { first: Text, last: Text, text: Text }

pub type Outcome = answered | unanswered

// Says which calls a step closes, by how many steps before it each one stands. These are distances
// and not positions, so that two repeats of an exchange are equal.
pub type CallsBack = List<Int>

pub type Step =
  | call(Message, Outcome)
  | reply(Message, CallsBack)
  // The caller, which is the message's `from`, stops waiting for a reply.
  | give_up(Message, CallsBack)
  | note(Note)

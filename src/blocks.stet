// What a block does to the open calls, as each of its branches ends.

import ./open_calls { CallKey, OpenCalls }
import ./refusal { Refusal }
import ./steps { BlockKind, Step, is_call_at }

// A block that was begun and not yet ended.
pub type OpenBlock =
  | optional(on_entry: OpenCalls)
  // `left` is what the finished branches left open, or none during the first branch.
  | alternative(on_entry: OpenCalls, left: OpenCalls?)
  // What the finished branches left open is set aside until the block ends, because it may not have
  // happened yet when another branch runs. `start` is the position of the block's `begin`.
  | parallel(start: Int, set_aside: OpenCalls)

pub fn OpenBlock.kind(self) -> BlockKind {
  match self {
    :optional(_) => :optional
    :alternative(_, _) => :alternative
    :parallel(_, _) => :parallel
  }
}

// Whether the block remembers an open call at this position.
pub spec fn OpenBlock.holds(self, key: CallKey, position: Int) -> Bool {
  match self {
    :optional(calls) | :parallel(_, calls) => calls.holds(key, position)
    :alternative(on_entry, left) =>
      on_entry.holds(key, position) or (left is some(calls) and calls.holds(key, position))
  }
}

pub spec fn OpenBlock.has_calls_among(self, steps: [Step]) -> Bool {
  every key: CallKey, position: Int {
    if @holds(key, position) { is_call_at(steps, position, key.caller, key.callee) }
  }
}

// Whether another branch may follow one that leaves these calls open.
pub spec fn OpenBlock.may_branch(self, open: OpenCalls) -> Bool {
  match self {
    :optional(_) => false
    :alternative(_, some(left)) => open.has_same_counts(left)
    :alternative(_, none) | :parallel(_, _) => true
  }
}

// Whether the block may end with these calls open. An optional block may be skipped, and so may an
// alternative that ends with one branch. That way leaves open what was open on entry.
pub spec fn OpenBlock.may_end(self, open: OpenCalls) -> Bool {
  match self {
    :optional(others) | :alternative(others, none) | :alternative(_, some(others)) =>
      open.has_same_counts(others)
    :parallel(_, _) => true
  }
}

// Whether `after` has just the calls that the last branch or another way through the block leaves
// open. A parallel block's branches all happen, so their calls add up.
pub spec fn OpenBlock.leaves_open(self, current: OpenCalls, after: OpenCalls) -> Bool {
  match self {
    :optional(others) | :alternative(others, none) | :alternative(_, some(others)) =>
      after.is_union(current, others) and after.has_same_counts(current)
    :parallel(_, others) => after.is_union(current, others)
      and every key: CallKey { after.count(key) == current.count(key) + others.count(key) }
  }
}

// Whether `left` has just the calls that an alternative's current branch or any earlier one leaves
// open.
pub spec fn adds_branch(earlier: OpenCalls?, current: OpenCalls, left: OpenCalls) -> Bool {
  left.has_same_counts(current)
    and if earlier is some(others) { left.is_union(current, others) } else { left.is_like(current) }
}

// Ends the current branch, and sets `open` to what the next one starts from.
pub fn OpenBlock.next_branch(edit self, edit open: OpenCalls) fails Refusal {
  claim succeeds == (old self).may_branch(old open)
  claim if fails { identical(self, old self) and identical(open, old open) }

  // No call is forgotten or made up.
  claim every key: CallKey, position: Int {
    (open.holds(key, position) or @holds(key, position))
      == ((old open).holds(key, position) or (old self).holds(key, position))
  }

  // The next branch starts afresh, and will be held to what this one left.
  claim if succeeds and old self is :alternative(on_entry, earlier) {
    open.is_like(on_entry)
      and self is :alternative(kept, some(left))
      and identical(kept, on_entry)
      and adds_branch(earlier, old open, left)
  }

  // The next branch of a parallel block can answer calls from before the block, and no others.
  claim if old self is :parallel(start, earlier) {
    self is :parallel(kept, set_aside)
      and kept == start
      and open.are_before(start)
      and open.keeps_older_calls(old open, start)
      and open.has_moved_calls(set_aside, old open, earlier)
  }

  match edit self {
    :optional(_) => fail :branch_in_optional
    :alternative(on_entry, left) => {
      if left is some(earlier) { merge(edit open, earlier) }
      left = open.rewind(on_entry)
    }
    :parallel(start, set_aside) => open.end_parallel_branch(start, edit set_aside)
  }
}

// Ends the last branch, and sets `open` to what's open after the block. That uses the block up.
pub fn OpenBlock.end(edit self, edit open: OpenCalls) fails Refusal {
  claim succeeds == (old self).may_end(old open)
  claim if fails { identical(self, old self) and identical(open, old open) }
  claim if old self is not :parallel(_, _) { open.has_same_counts(old open) }

  claim if succeeds { (old self).leaves_open(old open, open) }

  match edit self {
    :optional(on_entry) | :alternative(on_entry, none) => merge(edit open, on_entry)
    :alternative(_, some(left)) => merge(edit open, left)
    :parallel(start, set_aside) => open.end_parallel(start, edit set_aside)
  }
}

fn merge(edit open: OpenCalls, other_branch: OpenCalls) fails Refusal {
  if open.find_difference(other_branch) is some(key) { fail :branches_differ(key) }
  open.join(other_branch)
}

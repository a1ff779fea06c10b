// What a block does to the open calls, as each of its branches ends.

import ./open_calls { CallKey, OpenCalls }
import ./refusal { Refusal }
import ./steps { BlockKind, Step, is_call_at }
import ./tracker { SetAside, Snapshot, Tracker }

// A block that was begun and not yet ended.
pub type OpenBlock =
  | optional(on_entry: Snapshot)
  // `left` is what the finished branches left open, or none during the first branch.
  | alternative(on_entry: Snapshot, left: Snapshot?)
  // `start` is the position of the block's `begin`.
  | parallel(start: Int, set_aside: SetAside)

pub fn OpenBlock.kind(self) -> BlockKind {
  match self {
    :optional(_) => :optional
    :alternative(_, _) => :alternative
    :parallel(_, _) => :parallel
  }
}

// Whether the block remembers an open call at this position.
pub spec fn OpenBlock.holds(self, key: CallKey, position: Int) -> Bool {
  match self {
    :optional(on_entry) | :alternative(on_entry, none) => on_entry.open.holds(key, position)
    :alternative(on_entry, some(left)) =>
      on_entry.open.holds(key, position) or left.open.holds(key, position)
    :parallel(_, set_aside) => set_aside.open.holds(key, position)
  }
}

pub spec fn OpenBlock.has_calls_among(self, steps: [Step]) -> Bool {
  every key: CallKey, position: Int {
    if @holds(key, position) { is_call_at(steps, position, key.caller, key.callee) }
  }
}

// Whether another branch may follow one that leaves these calls open.
pub spec fn OpenBlock.may_branch(self, open: OpenCalls) -> Bool {
  match self {
    :optional(_) => false
    :alternative(_, some(left)) => open.has_same_counts(left.open)
    :alternative(_, none) | :parallel(_, _) => true
  }
}

// Whether the block may end with these calls open. An optional block may be skipped, and so may an
// alternative that ends with one branch. That way leaves open what was open on entry.
pub spec fn OpenBlock.may_end(self, open: OpenCalls) -> Bool {
  match self {
    :optional(others) | :alternative(others, none) | :alternative(_, some(others)) =>
      open.has_same_counts(others.open)
    :parallel(_, _) => true
  }
}

// Whether `after` has just the calls that the last branch or another way through the block leaves
// open. A parallel block's branches all happen, so their calls add up.
pub spec fn OpenBlock.leaves_open(self, current: OpenCalls, after: OpenCalls) -> Bool {
  match self {
    :optional(others) | :alternative(others, none) | :alternative(_, some(others)) =>
      after.is_union(current, others.open) and after.has_same_counts(current)
    :parallel(_, others) => after.is_union(current, others.open) and every key: CallKey {
      after.count(key) == current.count(key) + others.open.count(key)
    }
  }
}

// Whether `next` and `after` are the block and the tracker that the branch after `current` should
// start with.
pub spec fn OpenBlock.starts_next_branch(
  self,
  current: Tracker,
  next: OpenBlock,
  after: Tracker,
) -> Bool {
  match self {
    :optional(_) => false
    // The next branch starts afresh, and will be held to what this one left.
    :alternative(on_entry, earlier) => identical(after.snapshot(), on_entry)
      and next is :alternative(kept, some(left))
      and identical(kept, on_entry)
      and adds_branch(earlier, current.snapshot(), left)
    // The next branch can answer calls from before the block, and no others.
    :parallel(start, earlier) => next is :parallel(kept, set_aside)
      and kept == start
      and after.open.are_before(start)
      and after.open.keeps_older_calls(current.open, start)
      and after.open.has_moved_calls(set_aside.open, current.open, earlier.open)
  }
}

// Whether `left` has just the calls that an alternative's current branch or any earlier one leaves
// open.
spec fn adds_branch(earlier: Snapshot?, current: Snapshot, left: Snapshot) -> Bool {
  left.open.has_same_counts(current.open)
    and if earlier is some(others) {
      left.open.is_union(current.open, others.open)
    } else {
      identical(left, current)
    }
}

// Ends the current branch, and sets the tracker to what the next one starts from.
pub fn OpenBlock.next_branch(edit self, edit tracker: Tracker) fails Refusal {
  claim succeeds == (old self).may_branch(old tracker.open)
  claim if fails {
    identical(self, old self) and identical(tracker, old tracker)
  }

  // No call is forgotten or made up.
  claim every key: CallKey, position: Int {
    (tracker.open.holds(key, position) or @holds(key, position))
      == ((old tracker.open).holds(key, position) or (old self).holds(key, position))
  }

  claim if succeeds { (old self).starts_next_branch(old tracker, self, tracker) }

  match edit self {
    :optional(_) => fail :branch_in_optional
    :alternative(on_entry, left) => {
      if left is some(earlier) { merge(edit tracker, earlier) }
      left = tracker.rewind(on_entry)
    }
    :parallel(start, set_aside) => tracker.next_parallel_branch(start, edit set_aside)
  }
}

// Ends the last branch, and sets the tracker to what's open after the block. That uses the block
// up.
pub fn OpenBlock.end(edit self, edit tracker: Tracker) fails Refusal {
  claim succeeds == (old self).may_end(old tracker.open)
  claim if fails {
    identical(self, old self) and identical(tracker, old tracker)
  }

  claim if succeeds { (old self).leaves_open(old tracker.open, tracker.open) }

  match edit self {
    :optional(on_entry) | :alternative(on_entry, none) => merge(edit tracker, on_entry)
    :alternative(_, some(left)) => merge(edit tracker, left)
    :parallel(start, set_aside) => tracker.end_parallel(start, edit set_aside)
  }
}

fn merge(edit tracker: Tracker, other_branch: Snapshot) fails Refusal {
  if tracker.open.find_difference(other_branch.open) is some(key) { fail :branches_differ(key) }
  tracker.join(other_branch)
}

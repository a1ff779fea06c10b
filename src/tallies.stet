// Counts how many calls from before a parallel block one of its branches has kept open. That can
// differ from one way through the branch to another, and the open calls alone don't show how.

import ./open_calls { CallKey, OpenCalls }

// On some way, the oldest `kept` calls of a stack are from before a parallel block, and the others
// aren't. At `level` 0 that's the branch's own block, at 1 the parallel block around it, and so on.
data Count { level: Int, kept: Int }

// What a branch has done to the stack with one key. Its heights are the same on every way.
data Tally { height_on_entry: Int, height: Int, counts: List<Count> }

fn Tally.untouched(height: Int) -> Tally {
  Tally { height_on_entry: height, height, counts: [Count { level: 0, kept: height }] }
}

fn Tally.kept(self) -> List<Int> {
  @counts.filter(count => count.level == 0).map(count => count.kept)
}

// Whether some of a stack's calls are from before the block, and some aren't. A nested branch that
// starts with that stack has to follow this count itself. It may pass over newer calls to close
// older ones, so how many it closed doesn't say which.
fn Count.divides(self, height: Int) -> Bool { 0 < @kept < height }

// The tally that a nested branch starts with, if it can reach this much of the stack.
fn Tally.nest(self, height: Int) -> Tally {
  var inner = Tally.untouched(height)
  for count in @counts {
    if count.divides(height) { inner.counts.push(Count { ..count, level: count.level + 1 }) }
  }

  inner
}

// The tallies of the keys that have an open call. A key has no entry if its tally is untouched.
pub type OpenTallies { by_key: Map<CallKey, Tally> = Map() }
  // Each block in the branch copies and joins these, so answered calls mustn't pile up here.
  claim every _, tally in @by_key { tally.height != 0 }

fn OpenTallies.get(self, key: CallKey, height: Int) -> Tally {
  @by_key.get(key) else Tally.untouched(height)
}

pub type Tallies {
  // These depend on the way through the branch, so an alternative rewinds them.
  pub open: OpenTallies = OpenTallies {},
  // The tally that a key has whenever its stack is empty, unless that's untouched. With nothing
  // kept, it's the same on every way, so no block has to copy these. An entry stays when its key
  // is called again, since an alternative may rewind to where the stack was empty.
  when_empty: Map<CallKey, Tally> = Map(),
}

pub fn Tallies.new() -> Tallies { Tallies {} }

// How many calls from before the branch are still open, on each way, from the fewest to the most.
// The branch has to have a call of its own with this key.
pub fn Tallies.kept(self, key: CallKey) -> List<Int> { @open.by_key[key].kept() }

fn Tallies.get(self, key: CallKey, height: Int) -> Tally {
  if height == 0 { @when_empty.get(key) else Tally.untouched(0) } else { @open.get(key, height) }
}

fn Tallies.set(edit self, key: CallKey, take tally: Tally) {
  tally.counts.sort_by(count => (count.level, count.kept))
  tally.counts.dedup()
  if tally == Tally.untouched(tally.height) {
    @open.by_key.swap_remove(key)
  } else if tally.height == 0 {
    @open.by_key.swap_remove(key)
    @when_empty[key] = tally
  } else {
    @open.by_key[key] = tally
  }
}

// Counts a call that was made or closed, by the height of its stack before and after.
pub fn Tallies.count_step(edit self, key: CallKey, before: Int, after: Int) {
  tally = @get(key, before)
  counts = tally.counts.map(count => Count { ..count, kept: min(count.kept, after) })
  @set(key, Tally { ..tally, height: after, counts })
}

// The tallies of a parallel branch that's nested in this one, and starts with these calls. It takes
// over the counts that divide their stacks, and `count_branch` hands those back.
pub fn Tallies.nest(self, calls: OpenCalls) -> Tallies {
  var inner = Tallies.new()
  for key, stack in calls.stacks {
    // No count divides a stack of one, so a call with an id of its own needn't be looked up.
    if stack.size > 1 and @open.by_key.get(key) is some(outer) {
      inner.set(key, outer.nest(stack.size))
    }
  }

  inner
}

// Counts a finished branch of a parallel block that's nested in this one. `out_of_reach` has the
// newest calls, which that branch couldn't answer.
pub fn Tallies.count_branch(edit self, inner: Tallies, out_of_reach: OpenCalls) {
  for key, branch in inner.open.by_key { @count_nested(key, branch, out_of_reach.count(key)) }
  for key, branch in inner.when_empty {
    // A key that was called again doesn't end with an empty stack, and was counted above.
    if not inner.open.by_key.has(key) { @count_nested(key, branch, out_of_reach.count(key)) }
  }
}

fn Tallies.count_nested(edit self, key: CallKey, branch: Tally, out_of_reach: Int) {
  so_far = @get(key, branch.height_on_entry + out_of_reach)
  followed = branch.counts.filter(count => count.level > 0)
  var counts = followed.map(count => Count { ..count, level: count.level - 1 })
  for count in so_far.counts {
    if count.divides(branch.height_on_entry) { continue }

    // This count takes in every call that the nested branch found, or else it's 0 and stays so.
    for kept in branch.kept() {
      closed = branch.height_on_entry - kept
      counts.push(Count { ..count, kept: max(count.kept - closed, 0) })
    }
  }

  @set(key, Tally { ..so_far, height: branch.height + out_of_reach, counts })
}

// Adds the ways through another branch of an alternative, which left as many calls open.
pub fn Tallies.join(edit self, other: OpenTallies) {
  for key in Set.of(@open.by_key.keys() + other.by_key.keys()) {
    height = (@open.by_key.get(key) else other.by_key[key]).height
    tally = @open.get(key, height)
    @set(key, Tally { ..tally, counts: tally.counts + other.get(key, height).counts })
  }
}

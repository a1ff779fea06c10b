// Counts how many calls from before a parallel block one of its branches has kept open. That can
// differ from one way through the branch to another, and the open calls alone don't show how.

import ./open_calls { CallKey }

// On some way, the oldest `kept` calls of a stack are from before a parallel block, and the others
// aren't. At `level` 0 that's the branch's own block, at 1 the parallel block around it, and so on.
data Count { level: Int, kept: Int }

// What a branch has done to the stack with one key. Its heights are the same on every way.
data Tally { height_on_entry: Int, height: Int, counts: List<Count> }

fn Tally.untouched(height: Int) -> Tally {
  Tally { height_on_entry: height, height, counts: [Count { level: 0, kept: height }] }
}

fn Tally.kept(self) -> List<Int> {
  @counts.filter(count => count.level == 0).map(count => count.kept)
}

// Whether some of a stack's calls are from before the block, and some aren't. A nested branch that
// starts with that stack has to follow this count itself. It may pass over newer calls to close
// older ones, so how many it closed doesn't say which.
fn Count.divides(self, height: Int) -> Bool { 0 < @kept < height }

// A key has no entry if its tally is untouched.
pub type Tallies {
  by_key: Map<CallKey, Tally> = Map(),
  // The tally that a key has whenever its stack is empty. With nothing kept, that's the same on
  // every way through the branch, so a block needn't remember these.
  emptied: Map<CallKey, Tally> = Map(),
}
  // Each block in the branch copies and joins these, so they're only for keys with an open call.
  claim every _, tally in @by_key { tally.height != 0 }

pub fn Tallies.new() -> Tallies { Tallies {} }

// Copies just the tallies that depend on the way through the branch.
pub fn Tallies.snapshot(self) -> Tallies { Tallies { by_key: @by_key } }

// Takes over from the branch above in an alternative what a snapshot leaves out.
pub fn Tallies.take_emptied(edit self, edit above: Tallies) {
  swap(edit @emptied, edit above.emptied)
}

// How many calls from before the branch are still open, on each way, from the fewest to the most.
// The branch has to have a call of its own with this key.
pub fn Tallies.kept(self, key: CallKey) -> List<Int> { @by_key[key].kept() }

fn Tallies.get(self, key: CallKey, height: Int) -> Tally {
  found = if height == 0 { @emptied.get(key) } else { @by_key.get(key) }
  found else Tally.untouched(height)
}

fn Tallies.set(edit self, key: CallKey, take tally: Tally) {
  tally.counts.sort_by(count => (count.level, count.kept))
  tally.counts.dedup()
  if tally == Tally.untouched(tally.height) {
    @by_key.swap_remove(key)
  } else if tally.height == 0 {
    @by_key.swap_remove(key)
    @emptied[key] = tally
  } else {
    @by_key[key] = tally
  }
}

// Counts a call that was made or closed, by the height of its stack before and after.
pub fn Tallies.count_step(edit self, key: CallKey, before: Int, after: Int) {
  tally = @get(key, before)
  counts = tally.counts.map(count => Count { ..count, kept: min(count.kept, after) })
  @set(key, Tally { ..tally, height: after, counts })
}

// Takes over the counts of the branch around this one that divide a stack which this one starts
// with. `count_branch` hands them back.
pub fn Tallies.follow(edit self, outer: Tallies, key: CallKey, height: Int) {
  theirs = outer.by_key.get(key) else return
  var tally = Tally.untouched(height)
  for count in theirs.counts {
    if count.divides(height) { tally.counts.push(Count { ..count, level: count.level + 1 }) }
  }

  @set(key, tally)
}

// Counts a branch of a parallel block that's nested in this one. `out_of_reach` says how many of a
// key's newest calls that branch couldn't answer.
pub fn Tallies.count_branch(edit self, inner: Tallies, out_of_reach: fn(CallKey) -> Int) {
  for key, branch in inner.by_key { @count_nested(key, branch, out_of_reach(key)) }
  for key, branch in inner.emptied {
    if not inner.by_key.has(key) { @count_nested(key, branch, out_of_reach(key)) }
  }
}

fn Tallies.count_nested(edit self, key: CallKey, branch: Tally, out_of_reach: Int) {
  so_far = @get(key, branch.height_on_entry + out_of_reach)
  followed = branch.counts.filter(count => count.level > 0)
  var counts = followed.map(count => Count { ..count, level: count.level - 1 })
  for count in so_far.counts {
    if count.divides(branch.height_on_entry) { continue }

    // This count takes in every call that the nested branch found, or else it's 0 and stays so.
    for kept in branch.kept() {
      closed = branch.height_on_entry - kept
      counts.push(Count { ..count, kept: max(count.kept - closed, 0) })
    }
  }

  @set(key, Tally { ..so_far, height: branch.height + out_of_reach, counts })
}

// Adds the ways through another branch of an alternative, which left as many calls open.
pub fn Tallies.join(edit self, other: Tallies) {
  for key in Set.of(@by_key.keys() + other.by_key.keys()) {
    height = (@by_key.get(key) else other.by_key[key]).height
    tally = @get(key, height)
    @set(key, Tally { ..tally, counts: tally.counts + other.get(key, height).counts })
  }
}

// Counts how many calls from before a parallel block one of its branches has closed. That can
// differ from one way through the branch to another, and the open calls alone don't show how.

import ./open_calls { CallKey }

// What a branch has done to the calls with one key.
data Tally {
  // How many more are open than at the branch's start. That's the same on every way through it.
  growth: Int = 0,
  // How many of those from before the branch it has closed, on each way. These are sorted.
  closed: List<Int> = [0],
}

// A key has no entry if the branch has left its calls as it found them.
pub type Tallies { by_key: Map<CallKey, Tally> = Map() }

pub fn Tallies.new() -> Tallies { Tallies {} }

pub fn Tallies.closed(self, key: CallKey) -> List<Int> { @get(key).closed }

fn Tallies.get(self, key: CallKey) -> Tally { @by_key.get(key) else Tally {} }

fn Tallies.set(edit self, key: CallKey, take tally: Tally) {
  tally.closed.sort()
  tally.closed.dedup()
  if tally.growth == 0 and tally.closed == [0] {
    @by_key.swap_remove(key)
  } else {
    @by_key[key] = tally
  }
}

pub fn Tallies.count_call(edit self, key: CallKey) { @add(key, Tally { growth: 1 }, 0) }

pub fn Tallies.count_close(edit self, key: CallKey) {
  @add(key, Tally { growth: -1, closed: [1] }, 0)
}

// Counts a branch of a parallel block that's nested in this one. `out_of_reach` says how many of a
// key's newest calls that branch couldn't answer.
pub fn Tallies.count_branch(edit self, inner: Tallies, out_of_reach: fn(CallKey) -> Int) {
  for key, tally in inner.by_key { @add(key, tally, out_of_reach(key)) }
}

fn Tallies.add(edit self, key: CallKey, next: Tally, out_of_reach: Int) {
  so_far = @get(key)
  var closed = List<Int>()
  for count in so_far.closed {
    // The branch's own calls are newer, so they're closed first.
    own = max(so_far.growth + count - out_of_reach, 0)
    for more in next.closed { closed.push(count + max(more - own, 0)) }
  }

  @set(key, Tally { growth: so_far.growth + next.growth, closed })
}

// Adds the ways through another branch of an alternative, which left as many calls open.
pub fn Tallies.join(edit self, other: Tallies) {
  for key in Set.of(@by_key.keys() + other.by_key.keys()) {
    tally = @get(key)
    @set(key, Tally { ..tally, closed: tally.closed + other.closed(key) })
  }
}

// A collection of calls that are waiting for a reply. A Tracker has the one that a writer works on.

import ./stacks { OpenCall, has_position, is_in_order }
import ./steps { Step, is_call_at, was_called }
import ./tallies { Tallies }

// A reply can only answer a call that has the same key.
pub data CallKey { caller: Text, callee: Text, id: Text? }

pub type OpenCalls {
  // Each key has a stack, with its newest call last. A key with no open call has no entry.
  pub readonly stacks: Map<CallKey, List<OpenCall>> = Map(),
}
  claim every _, stack in @stacks { not stack.is_empty() and is_in_order(stack) }

pub fn OpenCalls.new() -> OpenCalls {
  claim every key: CallKey { result.count(key) == 0 }

  OpenCalls {}
}

// The open calls with this key, oldest first.
pub spec fn OpenCalls.stack(self, key: CallKey) -> [OpenCall] { @stacks.get(key) else [] }

// Whether the call at this position is open, on some way through the blocks.
pub spec fn OpenCalls.holds(self, key: CallKey, position: Int) -> Bool {
  has_position(@stack(key), position)
}

// Whether each of these is a call among the steps, from its key's caller to its callee.
pub spec fn OpenCalls.are_among(self, steps: [Step]) -> Bool {
  every key: CallKey, position: Int {
    if @holds(key, position) { is_call_at(steps, position, key.caller, key.callee) }
  }
}

// Whether all of these were made before the step at `start`.
pub spec fn OpenCalls.are_before(self, start: Int) -> Bool {
  every key: CallKey, position: Int {
    if @holds(key, position) { position < start }
  }
}

// Whether these still have each call of `before` that, on every way, was made before `start`.
pub spec fn OpenCalls.keeps_older_calls(self, before: OpenCalls, start: Int) -> Bool {
  every key: CallKey {
    every height, call in before.stack(key) {
      call.may_be_since(start) or @stack(key).get(height) == call
    }
  }
}

// Whether these are the calls of `a` and `b`, with none lost and none made up.
pub spec fn OpenCalls.is_union(self, a: OpenCalls, b: OpenCalls) -> Bool {
  every key: CallKey { stacks.is_union(@stack(key), a.stack(key), b.stack(key)) }
}

// Whether these are the calls of `before`, and then one more with this key.
pub spec fn OpenCalls.is_one_more(self, before: OpenCalls, key: CallKey, call: OpenCall) -> Bool {
  @stack(key) == before.stack(key) + [call]
    and every other: CallKey { other == key or @stack(other) == before.stack(other) }
}

pub fn OpenCalls.count(self, key: CallKey) -> Int {
  claim result == @stack(key).size

  @stacks.get(key)?.size else 0
}

pub fn OpenCalls.push(edit self, key: CallKey, position: Int) {
  proved require every earlier: Int {
    if @holds(key, earlier) { earlier < position }
  }

  claim @is_one_more(old self, key, OpenCall { positions: [position] })

  call = OpenCall { positions: [position] }
  proof stacks.latest_goes_on_top(@stack(key), call, position)
  @stacks.get_or_insert(key, []).push(call)
}

// Closes the newest call with this key.
pub fn OpenCalls.pop(edit self, key: CallKey) -> OpenCall? {
  claim (result is none) == ((old self).count(key) == 0)
  claim if result is none { identical(self, old self) }
  claim if result is some(call) { (old self).is_one_more(self, key, call) }
  claim if result is some(call) {
    every other in @stack(key) { other.is_older_than(call) }
  }

  edit stack = @stacks.get(key) else return none
  call = stack.pop()
  if stack.is_empty() { @stacks.swap_remove(key) }
  call
}

// The participants that are working on a call.
pub fn OpenCalls.callees(self) -> Set<Text> {
  claim every name: Text { result.has(name) == @keeps_active(name) }

  Set.of(@stacks.map((key, _) => key.callee))
}

// The position of every step that's still waiting.
pub fn OpenCalls.positions(self) -> List<Int> {
  claim every position: Int {
    result.has(position) == any key: CallKey { @holds(key, position) }
  }

  @stacks.values().flat_map(stack => stack.flat_map(call => call.positions))
}

// Whether a participant is working on one of these calls.
pub spec fn OpenCalls.keeps_active(self, name: Text) -> Bool {
  any key: CallKey { key.callee == name and @count(key) > 0 }
}

pub proof fn callee_was_called(calls: OpenCalls, steps: [Step], name: Text) {
  require calls.are_among(steps)
  claim if calls.keeps_active(name) { was_called(steps, name) }

  prove every key: CallKey {
    if calls.count(key) > 0 { was_called(steps, key.callee) }
  } by {
    prove calls.holds(key, calls.stack(key)[0].positions[0])
  }
}

// Whether both have as many calls open with each key, which keeps the same participants active.
pub spec fn OpenCalls.has_same_counts(self, other: OpenCalls) -> Bool {
  every key: CallKey { @count(key) == other.count(key) }
}

// Returns a key that has more open calls in one than in the other, if there is one.
pub fn OpenCalls.find_difference(self, other: OpenCalls) -> CallKey? {
  claim if result is some(key) { @count(key) != other.count(key) } else { @has_same_counts(other) }

  for key, stack in @stacks {
    if stack.size != other.count(key) { return key }
  }

  for key, stack in other.stacks {
    if stack.size != @count(key) { return key }
  }

  none
}

// Joins the calls that another branch left open to these, so that one later reply answers whichever
// was made.
pub fn OpenCalls.join(edit self, other: OpenCalls) {
  proved require @has_same_counts(other)
  claim @has_same_counts(old self) and @is_union(old self, other)

  for key, stack in other.stacks { stacks.join(edit @stacks[key], stack) }
}

// Ends a branch of the parallel block that began at `start`, and sets aside the calls that it made.
// Its tallies say how those stand among the calls of the branches above it.
pub fn OpenCalls.move_since(edit self, start: Int, edit set_aside: OpenCalls, branch: Tallies) {
  claim @has_moved_calls(set_aside, old self, old set_aside)

  // The next branch can't answer a call that was made in the block, and can answer the others.
  claim @are_before(start) and @keeps_older_calls(old self, start)

  taken = @take_since(start)
  for key, stack in taken.stacks {
    invariant every other: CallKey {
      if taken.stacks.has(other) and not _rest.has(other) {
        stacks.is_sum(set_aside.stack(other), (old set_aside).stack(other), taken.stack(other))
      } else {
        set_aside.stack(other) == (old set_aside).stack(other)
      }
    }

    kept = branch.kept(key)
    edit earlier = set_aside.stacks.get_or_insert(key, [])
    if kept.size == 1 {
      stacks.append(edit earlier, stack)
    } else {
      earlier = stacks.interleave(earlier, stack, start, kept.map(count => count - kept[0]))
    }
  }
}

// Whether these and `set_aside` together have the same calls as the two had before.
pub spec fn OpenCalls.has_moved_calls(
  self,
  set_aside: OpenCalls,
  before: OpenCalls,
  aside_before: OpenCalls,
) -> Bool {
  every key: CallKey {
    @count(key) + set_aside.count(key) == before.count(key) + aside_before.count(key)
      and every position: Int {
        (@holds(key, position) or set_aside.holds(key, position))
          == (before.holds(key, position) or aside_before.holds(key, position))
      }
  }
}

// Puts newer calls on top of these.
pub fn OpenCalls.append(edit self, newer: OpenCalls) {
  claim every key: CallKey { @count(key) == (old self).count(key) + newer.count(key) }
  claim @is_union(old self, newer)

  for key, stack in newer.stacks {
    invariant every other: CallKey {
      if newer.stacks.has(other) and not _rest.has(other) {
        stacks.is_sum(@stack(other), (old self).stack(other), newer.stack(other))
      } else {
        @stack(other) == (old self).stack(other)
      }
    }

    stacks.append(edit @stacks.get_or_insert(key, []), stack)
  }
}

// Removes and returns the calls that, on any way through the blocks, were made at `start` or later.
fn OpenCalls.take_since(edit self, start: Int) -> OpenCalls {
  claim every key: CallKey { @stack(key) + result.stack(key) == (old self).stack(key) }
  claim (old self).is_union(self, result)
  claim @are_before(start)
  claim every key: CallKey {
    every call in result.stack(key) { call.may_be_since(start) }
  }

  var taken = OpenCalls {}
  for key, edit stack in @stacks {
    older = stacks.count_before(stack, start)
    if older < stack.size { taken.stacks[key] = stack.split_off(older) }
  }

  @stacks.retain((_, stack) => not stack.is_empty())
  prove every key: CallKey { @stack(key) + taken.stack(key) == (old self).stack(key) }
  prove every key: CallKey {
    stacks.is_union((old self).stack(key), @stack(key), taken.stack(key))
  } by {
    stacks.has_position_in_parts(@stack(key), taken.stack(key))
  }

  taken
}

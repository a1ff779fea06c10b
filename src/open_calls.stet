// The calls that are waiting for a reply.

// A reply can only answer a call that has the same key.
pub data CallKey { caller: Text, callee: Text, id: Text? }

// A call that's open after an alternative has a position for each branch that made it.
pub data OpenCall { positions: List<Int> }

// Each key has a stack, with its newest call last. A key with no open call has no entry.
pub type OpenCalls { stacks: Map<CallKey, List<OpenCall>> = Map() }

pub fn OpenCalls.new() -> OpenCalls {
  claim every key: CallKey { result.count(key) == 0 }

  OpenCalls {}
}

pub fn OpenCalls.count(self, key: CallKey) -> Int { @stacks.get(key)?.size else 0 }

pub fn OpenCalls.push(edit self, key: CallKey, take call: OpenCall) {
  claim every other: CallKey {
    @count(other) == (old self).count(other) + if other == key { 1 } else { 0 }
  }

  @stacks.get_or_insert(key, []).push(call)
}

// Closes the newest call with this key.
pub fn OpenCalls.pop(edit self, key: CallKey) -> OpenCall? {
  claim (result is none) == ((old self).count(key) == 0)
  claim if result is none { identical(self, old self) }
  claim if result is not none {
    every other: CallKey {
      @count(other) == (old self).count(other) - if other == key { 1 } else { 0 }
    }
  }

  if @count(key) == 0 { return none }
  call = @stacks[key].pop()
  if @stacks[key].is_empty() { @stacks.swap_remove(key) }
  call
}

// The participants that are working on a call.
pub fn OpenCalls.callees(self) -> Set<Text> { Set.of(@stacks.map((key, _) => key.callee)) }

// The position of every step that's still waiting.
pub fn OpenCalls.positions(self) -> List<Int> {
  @stacks.values().flat_map(stack => stack.flat_map(call => call.positions))
}

// Whether a participant is working on one of these calls.
pub spec fn OpenCalls.keeps_active(self, name: Text) -> Bool {
  any key: CallKey { key.callee == name and @count(key) > 0 }
}

// Whether the same participants are active in both, for the same calls.
pub spec fn OpenCalls.agrees_with(self, other: OpenCalls) -> Bool {
  every key: CallKey { @count(key) == other.count(key) }
}

// Returns a key that has more open calls in one than in the other, if there is one.
pub fn OpenCalls.find_difference(self, other: OpenCalls) -> CallKey? {
  claim if result is some(key) { @count(key) != other.count(key) } else { @agrees_with(other) }

  for key, stack in @stacks {
    if stack.size != other.count(key) { return key }
  }

  for key, stack in other.stacks {
    if stack.size != @count(key) { return key }
  }

  none
}

// Joins the calls that another branch left open to these, so that one later reply answers whichever
// was made. Calls are joined if they stand at the same height in their key's stack.
pub fn OpenCalls.join(edit self, other: OpenCalls) {
  proved require @agrees_with(other)
  claim @agrees_with(old self)

  for key, stack in other.stacks {
    for height, call in stack {
      edit positions = @stacks[key][height].positions
      positions.extend(call.positions)
      positions.sort()
      positions.dedup()
    }
  }
}

// Removes and returns the calls that, on any way through the blocks, were made at `start` or later.
pub fn OpenCalls.take_since(edit self, start: Int) -> OpenCalls {
  var taken = OpenCalls {}
  for key, edit stack in @stacks {
    older = stack.partition_point(call => call.positions.all(position => position < start))
    if older < stack.size { taken.stacks[key] = stack.split_off(older) }
  }

  @stacks.retain((_, stack) => not stack.is_empty())
  taken
}

// Adds calls that are newer than all of these.
pub fn OpenCalls.append(edit self, newer: OpenCalls) {
  for key, stack in newer.stacks { @stacks.get_or_insert(key, []).extend(stack) }
}

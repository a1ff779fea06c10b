// The calls that are waiting for a reply.

// A reply can only answer a call that has the same key.
pub data CallKey { caller: Text, callee: Text, id: Text? }

pub data OpenCall { positions: List<Int> }

// Each key has a stack, with its newest call last. A key with no open call has no entry.
pub type OpenCalls { stacks: Map<CallKey, List<OpenCall>> = Map() }

pub fn OpenCalls.new() -> OpenCalls {
  claim every key: CallKey { result.count(key) == 0 }

  OpenCalls {}
}

pub fn OpenCalls.count(self, key: CallKey) -> Int { @stacks.get(key)?.size else 0 }

pub fn OpenCalls.push(edit self, key: CallKey, take call: OpenCall) {
  claim every other: CallKey {
    @count(other) == (old self).count(other) + if other == key { 1 } else { 0 }
  }

  @stacks.get_or_insert(key, []).push(call)
}

// Closes the newest call with this key.
pub fn OpenCalls.pop(edit self, key: CallKey) -> OpenCall? {
  claim (result is none) == ((old self).count(key) == 0)
  claim if result is none { identical(self, old self) }
  claim if result is not none {
    every other: CallKey {
      @count(other) == (old self).count(other) - if other == key { 1 } else { 0 }
    }
  }

  if @count(key) == 0 { return none }
  call = @stacks[key].pop()
  if @stacks[key].is_empty() { @stacks.swap_remove(key) }
  call
}

// The participants that are working on a call.
pub fn OpenCalls.callees(self) -> Set<Text> { Set.of(@stacks.map((key, _) => key.callee)) }

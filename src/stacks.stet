// A *stack* has the open calls with one key, oldest first. It's as high on every way through the
// blocks, but the call at each height can differ.

// A call that's open after an alternative has a position for each branch that made it.
pub data OpenCall { positions: List<Int> }

// Whether each of this call's positions comes before one of the other's, and each of the other's
// after one of these. For calls with one position, that's just the order they were written in.
pub spec fn OpenCall.is_older_than(self, other: OpenCall) -> Bool {
  opaque

  (every mine in @positions {
    any theirs in other.positions { mine < theirs }
  })
    and every theirs in other.positions {
      any mine in @positions { mine < theirs }
    }
}

// Whether, on some way through the blocks, this call was made at `start` or later.
pub spec fn OpenCall.may_be_since(self, start: Int) -> Bool {
  any position in @positions { position >= start }
}

pub spec fn is_in_order(stack: [OpenCall]) -> Bool {
  every height, call in stack {
    not call.positions.is_empty() and every below in 0..height { stack[below].is_older_than(call) }
  }
}

// Whether the call at this position is in the stack, on some way through the blocks.
pub spec fn has_position(stack: [OpenCall], position: Int) -> Bool {
  opaque

  any call in stack { call.positions.has(position) }
}

// Whether `stack` has the calls of `a` and `b`, with none lost and none made up.
pub spec fn is_union(stack: [OpenCall], a: [OpenCall], b: [OpenCall]) -> Bool {
  every position: Int {
    has_position(stack, position) == (has_position(a, position) or has_position(b, position))
  }
}

// The same, where no two calls were joined.
pub spec fn is_sum(stack: [OpenCall], a: [OpenCall], b: [OpenCall]) -> Bool {
  stack.size == a.size + b.size and is_union(stack, a, b)
}

pub proof fn has_position_in_parts(a: [OpenCall], b: [OpenCall]) { claim is_union(a + b, a, b) }

// Joins the calls that stand at the same height, so that one reply answers whichever was made.
pub fn join(edit stack: [OpenCall], other: [OpenCall]) {
  require stack.size == other.size
  proved require is_in_order(stack) and is_in_order(other)
  claim is_union(stack, old stack, other) and is_in_order(stack)

  for height, call in other { add_positions(edit stack, height, call.positions) }

  prove every j in 0..stack.size {
    every i in 0..j { stack[i].is_older_than(stack[j]) }
  } by {
    joining_keeps_order((old stack)[i], (old stack)[j], other[i], other[j], stack[i], stack[j])
  }
}

// How many calls, from the bottom up, were made before `start` on every way through the blocks.
pub fn count_before(stack: [OpenCall], start: Int) -> Int {
  proved require is_in_order(stack)
  claim 0 <= result <= stack.size
  claim every position: Int {
    if has_position(stack[..result], position) { position < start }
  }

  claim every call in stack[result..] { call.may_be_since(start) }

  count = stack.partition_point(call => call.positions.all(position => position < start))

  // The stack is in order, so what holds of the last call that's counted holds of those below it.
  prove every i in 0..count {
    every position in stack[i].positions { position < start }
  } by {
    prove i == count - 1 or stack[i].is_older_than(stack[count - 1])
  }

  // And what holds of the first that isn't holds of those above it.
  prove every i in count..stack.size { stack[i].may_be_since(start) } by {
    prove i == count or stack[count].is_older_than(stack[i])
  }

  count
}

// A call that's written after all of a stack's can go on top of it.
pub proof fn latest_goes_on_top(stack: [OpenCall], call: OpenCall, position: Int) {
  require is_in_order(stack), call.positions == [position]
  require every earlier: Int {
    if has_position(stack, earlier) { earlier < position }
  }

  claim is_in_order(stack + [call])

  prove every below in stack { below.is_older_than(call) } by {
    prove every earlier in below.positions { has_position(stack, earlier) }
  }
}

// Puts newer calls on top.
pub fn append(edit stack: List<OpenCall>, newer: [OpenCall]) {
  proved require is_in_order(stack) and is_in_order(newer)
  claim stack == old stack + newer and is_sum(stack, old stack, newer) and is_in_order(stack)

  if stack.last() is some(top) and newer.first() is some(bottom) { check_order(top, bottom) }
  stack.extend(newer)
}

// Puts the calls of a parallel branch together with those of the branches above it. On a way that
// didn't close them, the branch still has calls from before `start`, and those go underneath.
// `kept` has the number of them on each way.
pub fn interleave(
  earlier: [OpenCall],
  later: [OpenCall],
  start: Int,
  kept: [Int],
) -> List<OpenCall> {
  require not kept.is_empty()
  claim is_sum(result, earlier, later) and is_in_order(result)

  var stack = List.filled(earlier.size + later.size, OpenCall { positions: [] })
  for height, call in later {
    invariant is_union(stack, [], later[..height])

    add_positions(edit stack, height, call.positions.filter(position => position < start))
    add_positions(
      edit stack,
      earlier.size + height,
      call.positions.filter(position => position >= start),
    )
  }

  for done, count in kept {
    invariant is_union(stack, if done == 0 { [] } else { earlier }, later)

    spec before = stack
    for height, call in earlier {
      invariant is_union(stack, before, earlier[..height])

      add_positions(edit stack, count + height, call.positions)
    }
  }

  check_stack(stack)
  stack
}

// The order in which a parallel block leaves its calls isn't proved, so it's checked.
fn check_stack(stack: [OpenCall]) {
  claim is_in_order(stack)

  for height, call in stack {
    // The order is transitive, so it's enough to compare neighbors.
    invariant is_in_order(stack[..height])

    if call.positions.is_empty() { panic("a stack has a gap") }
    if height > 0 { check_order(stack[height - 1], call) }
  }
}

fn check_order(below: OpenCall, above: OpenCall) {
  claim below.is_older_than(above)

  if not (below.positions.min() is some(a)
      and above.positions.min() is some(b)
      and a < b
      and below.positions.max() is some(c)
      and above.positions.max() is some(d)
      and c < d) {
    panic("a call was put on top of a newer one")
  }
}

spec fn is_joined(joined: OpenCall, call: OpenCall, positions: [Int]) -> Bool {
  every position: Int {
    joined.positions.has(position) == (call.positions.has(position) or positions.has(position))
  }
}

proof fn joining_keeps_order(
  a: OpenCall,
  b: OpenCall,
  c: OpenCall,
  d: OpenCall,
  below: OpenCall,
  above: OpenCall,
) {
  require a.is_older_than(b), c.is_older_than(d)
  require is_joined(below, a, c.positions), is_joined(above, b, d.positions)
  claim below.is_older_than(above)
}

fn add_positions(edit stack: [OpenCall], height: Int, positions: [Int]) {
  claim is_joined(stack[height], (old stack)[height], positions)
  claim every i in 0..stack.size { i == height or stack[i] == (old stack)[i] }
  claim every position: Int {
    has_position(stack, position) == (has_position(old stack, position) or positions.has(position))
  }

  edit joined = stack[height].positions
  joined.extend(positions)
  joined.sort()
  joined.dedup()
}

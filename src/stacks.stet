// A *stack* has the open calls with one key, oldest first. It's as high on every way through the
// blocks, but the call at each height can differ.

// A call that's open after an alternative has a position for each branch that made it.
pub data OpenCall { positions: List<Int> }

// Whether the call at this position is in the stack, on some way through the blocks.
pub spec fn has_position(stack: [OpenCall], position: Int) -> Bool {
  opaque

  any call in stack { call.positions.has(position) }
}

// Whether `stack` has the calls of `a` and `b`, with none lost and none made up.
pub spec fn is_union(stack: [OpenCall], a: [OpenCall], b: [OpenCall]) -> Bool {
  every position: Int {
    has_position(stack, position) == (has_position(a, position) or has_position(b, position))
  }
}

// The same, where no two calls were joined.
pub spec fn is_sum(stack: [OpenCall], a: [OpenCall], b: [OpenCall]) -> Bool {
  stack.size == a.size + b.size and is_union(stack, a, b)
}

pub proof fn has_position_in_parts(a: [OpenCall], b: [OpenCall]) { claim is_union(a + b, a, b) }

// Joins the calls that stand at the same height, so that one reply answers whichever was made.
pub fn join(edit stack: [OpenCall], other: [OpenCall]) {
  require stack.size == other.size
  claim is_union(stack, old stack, other)

  for height, call in other {
    invariant is_union(stack, old stack, other[..height])

    add_positions(edit stack, height, call.positions)
  }
}

// Puts newer calls on top.
pub fn append(edit stack: List<OpenCall>, newer: [OpenCall]) {
  claim stack == old stack + newer and is_sum(stack, old stack, newer)

  stack.extend(newer)
}

// Puts the calls of a parallel branch together with those of the branches above it. On a way that
// didn't close them, the branch still has calls from before `start`, and those go underneath.
// `kept` has the number of them on each way.
pub fn interleave(
  earlier: [OpenCall],
  later: [OpenCall],
  start: Int,
  kept: [Int],
) -> List<OpenCall> {
  require not kept.is_empty()
  claim is_sum(result, earlier, later)

  var stack = List.filled(earlier.size + later.size, OpenCall { positions: [] })
  for height, call in later {
    invariant is_union(stack, [], later[..height])

    add_positions(edit stack, height, call.positions.filter(position => position < start))
    add_positions(
      edit stack,
      earlier.size + height,
      call.positions.filter(position => position >= start),
    )
  }

  for done, count in kept {
    invariant is_union(stack, if done == 0 { [] } else { earlier }, later)

    spec before = stack
    for height, call in earlier {
      invariant is_union(stack, before, earlier[..height])

      add_positions(edit stack, count + height, call.positions)
    }
  }

  stack
}

fn add_positions(edit stack: [OpenCall], height: Int, positions: [Int]) {
  claim every position: Int {
    has_position(stack, position) == (has_position(old stack, position) or positions.has(position))
  }

  edit joined = stack[height].positions
  joined.extend(positions)
  joined.sort()
  joined.dedup()
}

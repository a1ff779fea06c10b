import ./blocks { OpenBlock }
import ./diagram { Diagram }
import ./expanding { expanded }
import ./open_calls { CallKey, OpenCalls, callee_was_called }
import ./outcomes { is_marked, mark_outcomes }
import ./refusal { Refusal }
import ./stacks { OpenCall }
import ./steps { CallsBack, Message, Note, Step, is_paired, leads_to_calls, was_called }
import ./trace { Entry, TraceError, adds_lines, is_step_of }
import ./tracker { Tracker }

// Collects a diagram one step at a time. A step that's refused changes nothing.
pub type Writer {
  participants: Set<Text> = Set(),
  steps: List<Step> = [],
  tracker: Tracker = Tracker.new(),
  // The innermost block is last.
  blocks: List<OpenBlock> = [],
}
  // A reply only ever points back to calls that it could be the answer to.
  claim is_paired(@steps)
  claim @tracker.open.are_among(@steps) and every block in @blocks { block.has_calls_among(@steps) }

  // Whoever is called has a lifeline.
  claim every step in @steps {
    if step is :call(message, _) { @participants.has(message.to) }
  }

  // What a branch will be held to doesn't change while the branch is written.
  claim every pub method except [begin_optional, begin_alternative, begin_parallel, branch, end] {
    identical(@blocks, old @blocks)
  }

// Participants stand from left to right in the order of their first mention, starting with these.
pub fn Writer.new(participants: [Str] = []) -> Writer {
  claim result.steps.is_empty() and result.blocks.is_empty()
  claim every key: CallKey { result.tracker.open.count(key) == 0 }

  var writer = Writer {}
  for name in participants { writer.participants.add(name) }
  writer
}

// Adds a call, which keeps `to` active until it's closed. Give it an `id` if its reply may overtake
// another between the same two participants. An id is only for pairing, and isn't shown.
pub fn Writer.call(edit self, from: Str, to: Str, label: Str, id: Str? = none) {
  spec key = CallKey { caller: from, callee: to, id }

  claim @steps == old @steps + [:call(Message { from, to, label }, :unanswered)]
  claim @tracker.open.is_one_more(old @tracker.open, key, OpenCall { positions: [old @steps.size] })

  @participants.add(from)
  @participants.add(to)
  @tracker.push(CallKey { caller: from, callee: to, id }, @steps.size)
  @steps.push(:call(Message { from, to, label }, :unanswered))
}

// Adds a reply, which answers the newest open call from `to` to `from` that has the same id.
pub fn Writer.reply(edit self, from: Str, to: Str, label: Str, id: Str? = none) fails Refusal {
  spec key = CallKey { caller: to, callee: from, id }

  claim fails == ((old @tracker.open).count(key) == 0)
  claim if fails { identical(self, old self) }
  claim if succeeds {
    @steps[..@steps.size - 1] == old @steps
      and @steps.last() is some(:reply(message, calls_back))
      and message == Message { from, to, label }
      and @closed_newest(old self, key, calls_back)
  }

  calls_back = @close(CallKey { caller: to, callee: from, id })
  @steps.push(:reply(Message { from, to, label }, calls_back))
}

// Closes the newest open call from `from` to `to` without a reply, as a timeout does.
pub fn Writer.give_up(edit self, from: Str, to: Str, label: Str, id: Str? = none) fails Refusal {
  spec key = CallKey { caller: from, callee: to, id }

  claim fails == ((old @tracker.open).count(key) == 0)
  claim if fails { identical(self, old self) }
  claim if succeeds {
    @steps[..@steps.size - 1] == old @steps
      and @steps.last() is some(:give_up(message, calls_back))
      and message == Message { from, to, label }
      and @closed_newest(old self, key, calls_back)
  }

  calls_back = @close(CallKey { caller: from, callee: to, id })
  @steps.push(:give_up(Message { from, to, label }, calls_back))
}

fn Writer.close(edit self, key: CallKey) -> CallsBack fails Refusal {
  claim if succeeds {
    leads_to_calls(@steps, @steps.size, result, key.caller, key.callee)
  }

  call = @tracker.pop(key) else fail :no_open_call(key)
  prove every position in call.positions { (old @tracker.open).holds(key, position) }
  call.positions.map(position => @steps.size - position)
}

// Whether the step after those of `before` closed the newest open call with this key and no other,
// and `calls_back` leads from that step to just that call.
spec fn Writer.closed_newest(self, before: Writer, key: CallKey, calls_back: [Int]) -> Bool {
  before.tracker.open.stack(key).last() is some(call)
    and before.tracker.open.is_one_more(@tracker.open, key, call)
    and (every other in @tracker.open.stack(key) { other.is_older_than(call) })
    and calls_back.size == call.positions.size
    and every i, distance in calls_back { before.steps.size - distance == call.positions[i] }
}

// Adds a note on one participant's lifeline.
pub fn Writer.note(edit self, over: Str, text: Str) {
  claim @steps == old @steps + [:note(Note { first: over, last: over, text })]
  claim identical(@tracker, old @tracker)

  @note_across(over, over, text)
}

// Adds a note that reaches from one participant's lifeline to another's.
pub fn Writer.note_across(edit self, first: Str, last: Str, text: Str) {
  claim @steps == old @steps + [:note(Note { first, last, text })]
    and identical(@tracker, old @tracker)

  @participants.add(first)
  @participants.add(last)
  @steps.push(:note(Note { first, last, text }))
}

// Adds the messages of a recorded trace, which has a line for each, such as
// {"kind": "call", "from": "web", "to": "shop", "label": "GET /cart", "id": 7}. It stops at the
// first line that's malformed or refused, and the lines before that one stay added.
pub fn Writer.add_trace(edit self, lines: Str) fails TraceError {
  claim if succeeds { adds_lines(old @steps, @steps, lines.lines()) }
  claim if fails TraceError(error) {
    1 <= error.line_number <= lines.lines().size
      and adds_lines(old @steps, @steps, lines.lines()[..error.line_number - 1])
  }

  for index, line in lines.lines() {
    if line.is_blank() { continue }
    entry = trace.parse_entry(line) catch e {
      fail TraceError { line_number: index + 1, problem: :malformed("{e}") }
    }

    @add_entry(entry) catch e {
      fail TraceError { line_number: index + 1, problem: :refused(e) }
    }
  }
}

fn Writer.add_entry(edit self, entry: Entry) fails Refusal {
  spec key = if entry.kind == :reply {
    CallKey { caller: entry.to, callee: entry.from, id: entry.id }
  } else {
    CallKey { caller: entry.from, callee: entry.to, id: entry.id }
  }

  claim fails == (entry.kind != :call and (old @tracker.open).count(key) == 0)
  claim if fails { identical(self, old self) }
  claim if succeeds {
    @steps[..@steps.size - 1] == old @steps
      and @steps.last() is some(step)
      and is_step_of(step, entry)
      and if step is :reply(_, calls_back) | :give_up(_, calls_back) {
        @closed_newest(old self, key, calls_back)
      } else {
        @tracker.open.is_one_more(old @tracker.open, key, OpenCall { positions: [old @steps.size] })
      }
  }

  match entry.kind {
    :call => @call(entry.from, entry.to, entry.label, entry.id)
    :reply => @reply(entry.from, entry.to, entry.label, entry.id)
    :give_up => @give_up(entry.from, entry.to, entry.label, entry.id)
  }
}

// Begins a block that may be skipped. It has to leave open just the calls that it found open.
pub fn Writer.begin_optional(edit self, condition: Str) {
  claim @steps == old @steps + [:begin(:optional, condition)]
  claim identical(@blocks, old @blocks + [:optional((old @tracker).snapshot())])
  claim identical(@tracker, old @tracker)

  @begin(:optional(@tracker.snapshot()), condition)
}

// Begins a block in which exactly one branch happens. Each starts from the calls that are open now,
// and all have to leave the same calls open. If it ends with just one branch, it may be skipped,
// and is held to an optional block's rule.
pub fn Writer.begin_alternative(edit self, condition: Str) {
  claim @steps == old @steps + [:begin(:alternative, condition)]
  claim identical(@blocks, old @blocks + [:alternative((old @tracker).snapshot(), none)])
  claim identical(@tracker, old @tracker)

  @begin(:alternative(@tracker.snapshot(), none), condition)
}

// Begins a block whose branches all happen, in no set order. So a branch can't answer another's
// call, and only one of them can answer a call from before the block.
pub fn Writer.begin_parallel(edit self, label: Str) {
  claim @steps == old @steps + [:begin(:parallel, label)]
  claim identical(@blocks[..@blocks.size - 1], old @blocks)
    and identical(@tracker.open, old @tracker.open)
  claim @blocks.last() is some(:parallel(start, set_aside))
    and start == old @steps.size
    and every key: CallKey { set_aside.open.count(key) == 0 }

  set_aside = @tracker.begin_parallel()
  @begin(:parallel(@steps.size, set_aside), label)
}

fn Writer.begin(edit self, take block: OpenBlock, label: Str) {
  proved require block.has_calls_among(@steps)

  @steps.push(:begin(block.kind(), label))
  @blocks.push(block)
}

// Ends a branch of the innermost block, and starts its next.
pub fn Writer.branch(edit self, label: Str) fails Refusal {
  claim if fails { identical(self, old self) }
  claim succeeds == ((old @blocks).last() is some(block) and block.may_branch(old @tracker.open))
  claim if succeeds {
    identical(@blocks[..@blocks.size - 1], (old @blocks)[..old @blocks.size - 1])
  }

  claim if succeeds and (old @blocks).last() is some(block) {
    @steps == old @steps + [:branch(block.kind(), label)]
      and @blocks.last() is some(next)
      and block.starts_next_branch(old @tracker, next, @tracker)
  }

  edit block = @blocks.last() else fail :no_open_block
  block.next_branch(edit @tracker)
  @steps.push(:branch(block.kind(), label))
}

// Ends the innermost block.
pub fn Writer.end(edit self) fails Refusal {
  claim if fails { identical(self, old self) }
  claim succeeds == ((old @blocks).last() is some(block) and block.may_end(old @tracker.open))
  claim if succeeds { identical(@blocks, (old @blocks)[..old @blocks.size - 1]) }
  claim if succeeds and (old @blocks).last() is some(block) {
    @steps == old @steps + [:end(block.kind())]
      and block.leaves_open(old @tracker.open, @tracker.open)
  }

  // Whoever is active after an alternative was active at the end of its earlier branches, too.
  claim if succeeds and (old @blocks).last() is some(:alternative(_, some(left))) {
    every name: Text {
      @tracker.open.keeps_active(name) == left.open.keeps_active(name)
    }
  }

  // After a block that may be skipped, each call from before it is open on some way, and no more
  // replies are accepted than if it was skipped.
  claim if succeeds
      and (old @blocks).last() is some(:optional(before) | :alternative(before, none)) {
    every key: CallKey {
      @tracker.open.count(key) == before.open.count(key) and every position: Int {
        if before.open.holds(key, position) { @tracker.open.holds(key, position) }
      }
    }
  }

  edit block = @blocks.last() else fail :no_open_block
  block.end(edit @tracker)
  @steps.push(:end(block.kind()))
  _ = @blocks.pop()
}

// The participants that are working on a call now, from left to right.
pub fn Writer.active(self) -> List<Text> {
  claim every name: Text { result.has(name) == is_active(@tracker.open, @blocks, name) }

  var callees = @tracker.open.callees()
  for at, block in @blocks {
    invariant every name: Text {
      callees.has(name) == is_active(@tracker.open, @blocks[..at], name)
    }

    if block is :parallel(_, set_aside) { callees.add_all(set_aside.open.callees()) }
  }

  prove every name: Text {
    if is_active(@tracker.open, @blocks, name) { @participants.has(name) }
  } by {
    callee_was_called(@tracker.open, @steps, name)
    prove every block in @blocks {
      if block is :parallel(_, set_aside) and set_aside.open.keeps_active(name) {
        was_called(@steps, name)
      }
    } by {
      if block is :parallel(_, set_aside) { callee_was_called(set_aside.open, @steps, name) }
    }
  }

  @participants.keys().filter(name => callees.has(name))
}

// Whether a participant has an open call, in this branch or in a parallel one above it.
spec fn is_active(open: OpenCalls, blocks: [OpenBlock], name: Text) -> Bool {
  open.keeps_active(name) or any block in blocks {
    block is :parallel(_, set_aside) and set_aside.open.keeps_active(name)
  }
}

// Returns the diagram, in which each call says whether it was answered.
pub fn Writer.finish(take self) -> Diagram fails Refusal {
  claim fails == (old @blocks.size > 0)
  claim if succeeds {
    is_marked(old @steps, expanded(result.items), (old @tracker.open).positions())
  }

  if not @blocks.is_empty() { fail :unclosed_block }
  mark_outcomes(edit @steps, @tracker.open.positions())
  Diagram.of(@participants.keys(), take @steps)
}

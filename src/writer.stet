import ./diagram { Diagram }
import ./open_calls { CallKey, OpenCall, OpenCalls }
import ./refusal { Refusal }
import ./steps { CallsBack, Message, Note, Step }

// Collects a diagram one step at a time. A step that's refused changes nothing.
pub type Writer { participants: Set<Text>, steps: List<Step>, open: OpenCalls }

// Participants stand from left to right in the order of their first mention, starting with these.
pub fn Writer.new(participants: [Str] = []) -> Writer {
  var writer = Writer { participants: Set(), steps: [], open: OpenCalls.new() }
  for name in participants { writer.participants.add(name) }
  writer
}

// Adds a call, which keeps `to` active until it's closed. Give it an `id` if its reply may overtake
// another between the same two participants. An id is only for pairing, and isn't shown.
pub fn Writer.call(edit self, from: Str, to: Str, label: Str, id: Str? = none) {
  spec key = CallKey { caller: from, callee: to, id }

  claim @steps == old @steps + [:call(Message { from, to, label }, :unanswered)]
  claim every other: CallKey {
    @open.count(other) == (old @open).count(other) + if other == key { 1 } else { 0 }
  }

  @participants.add(from)
  @participants.add(to)
  @open.push(CallKey { caller: from, callee: to, id }, OpenCall { positions: [@steps.size] })
  @steps.push(:call(Message { from, to, label }, :unanswered))
}

// Adds a reply, which answers the newest open call from `to` to `from` that has the same id.
pub fn Writer.reply(edit self, from: Str, to: Str, label: Str, id: Str? = none) fails Refusal {
  spec key = CallKey { caller: to, callee: from, id }

  claim fails == ((old @open).count(key) == 0)
  claim if fails { identical(self, old self) } else { closed_one(old @open, @open, key) }

  calls_back = @close(CallKey { caller: to, callee: from, id })
  @steps.push(:reply(Message { from, to, label }, calls_back))
}

// Closes the newest open call from `from` to `to` without a reply, as a timeout does.
pub fn Writer.give_up(edit self, from: Str, to: Str, label: Str, id: Str? = none) fails Refusal {
  spec key = CallKey { caller: from, callee: to, id }

  claim fails == ((old @open).count(key) == 0)
  claim if fails { identical(self, old self) } else { closed_one(old @open, @open, key) }

  calls_back = @close(CallKey { caller: from, callee: to, id })
  @steps.push(:give_up(Message { from, to, label }, calls_back))
}

fn Writer.close(edit self, key: CallKey) -> CallsBack fails Refusal {
  call = @open.pop(key) else fail :no_open_call(key)
  call.positions.map(position => @steps.size - position)
}

spec fn closed_one(before: OpenCalls, after: OpenCalls, key: CallKey) -> Bool {
  every other: CallKey {
    after.count(other) == before.count(other) - if other == key { 1 } else { 0 }
  }
}

// Adds a note on one participant's lifeline.
pub fn Writer.note(edit self, over: Str, text: Str) { @note_across(over, over, text) }

// Adds a note that reaches from one participant's lifeline to another's.
pub fn Writer.note_across(edit self, first: Str, last: Str, text: Str) {
  @participants.add(first)
  @participants.add(last)
  @steps.push(:note(Note { first, last, text }))
}

// The participants that are working on a call now, from left to right.
pub fn Writer.active(self) -> List<Text> {
  callees = @open.callees()
  @participants.keys().filter(name => callees.has(name))
}

// Returns the diagram, in which each call says whether it was answered.
pub fn Writer.finish(take self) -> Diagram {
  var is_answered = List.filled(@steps.size, false)
  for position, step in @steps {
    if step is :reply(_, calls_back) {
      for distance in calls_back { is_answered[position - distance] = true }
    }
  }

  var steps = take @steps
  for position, edit step in steps {
    if is_answered[position] and edit step is :call(_, outcome) { outcome = :answered }
  }

  Diagram.of(@participants.keys(), steps)
}

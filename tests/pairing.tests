import seqdiagram { CallKey, Diagram, Message, Note, Refusal, Writer }
import ./helpers { outcomes, pairing }

test "a reply is paired with its call, across other steps" {
  var writer = Writer.new()
  writer.call("A", "B", "ask")
  writer.note("B", "thinks")
  writer.reply("B", "A", "tell")
  expect writer.finish().steps() == [
    :call(Message { from: "A", to: "B", label: "ask" }, :answered),
    :note(Note { first: "B", last: "B", text: "thinks" }),
    :reply(Message { from: "B", to: "A", label: "tell" }, [2]),
  ]
}

test "a reply without an open call is refused, and changes nothing" {
  var writer = Writer.new()
  writer.call("A", "B", "ask")
  before = writer.finish()
  (from, to) = each(("A", "B"), ("B", "C"), ("C", "A"), ("B", "B"))
  expect writer.reply(from, to, "tell") fails :no_open_call(_)
  expect writer.finish() == before
}

test "a call is closed only once" {
  var writer = Writer.new()
  writer.call("A", "B", "ask")
  if each(true, false) { writer.reply("B", "A", "tell") } else { writer.give_up("A", "B", "late") }
  expect writer.reply("B", "A", "again") fails :no_open_call(_)
  expect writer.give_up("A", "B", "again") fails :no_open_call(_)
}

test "a reply answers the newest call, and the older one is marked" {
  var writer = Writer.new()
  writer.call("A", "B", "first")
  writer.call("A", "B", "second")
  writer.reply("B", "A", "tell")
  expect outcomes(writer.finish()) == [:unanswered, :answered]
}

test "an id picks the call that a reply answers" {
  var writer = Writer.new()
  writer.call("A", "B", "first", id: "1")
  writer.call("A", "B", "second", id: "2")
  expect writer.reply("B", "A", "tell") fails :no_open_call(_)
  expect writer.reply("B", "A", "tell", id: "3") fails :no_open_call(_)
  writer.reply("B", "A", "tell", id: "1")
  expect outcomes(writer.finish()) == [:answered, :unanswered]
}

fn two_replies(first_id: Str, second_id: Str) -> Diagram {
  var writer = Writer.new()
  writer.call("A", "B", "get x", id: "1")
  writer.call("A", "B", "get y", id: "2")
  writer.reply("B", "A", "200", first_id)
  writer.reply("B", "A", "404", second_id)
  writer.finish()
}

test "the steps say which call a reply answers, and neither output does" {
  (in_order, swapped) = (two_replies("1", "2"), two_replies("2", "1"))
  expect pairing(in_order) == [[0], [1]] and pairing(swapped) == [[1], [0]]
  expect in_order.to_drawing() == swapped.to_drawing()
  expect in_order.to_mermaid() == swapped.to_mermaid()
}

test "a call that's given up is marked, and leaves nobody active" {
  var writer = Writer.new()
  writer.call("A", "B", "ask")
  writer.give_up("A", "B", "timeout")
  expect writer.active() == []
  expect outcomes(writer.finish()) == [:unanswered]
}

test "a participant is active until its last call is closed" {
  var writer = Writer.new()
  writer.call("A", "B", "ask")
  writer.call("B", "B", "think")
  writer.call("B", "A", "call back")
  expect writer.active() == ["A", "B"]
  writer.reply("A", "B", "")
  writer.reply("B", "B", "")
  expect writer.active() == ["B"]
  writer.reply("B", "A", "")
  expect writer.active() == []
}

test "participants stand in the order of their first mention" {
  var writer = Writer.new(["C", "A", "C"])
  writer.call("B", "A", "ask")
  writer.note_across("E", "D", "hello")
  expect writer.finish().participants == ["C", "A", "B", "E", "D"]
}

test "names are compared exactly, and any text is a name" {
  var writer = Writer.new()
  writer.call("Shop", "shop", "ask")
  expect writer.reply("Shop", "Shop", "tell") fails :no_open_call(_)
  writer.note("", "hm")
  diagram = writer.finish()
  expect diagram.participants == ["Shop", "shop", ""]
  expect diagram.to_drawing().lines()[1].ends_with(" |  |")
  expect diagram.to_mermaid().contains("\n  participant p3 as #32;\n")
}

expect "{Refusal.no_open_call(CallKey { caller: "A", callee: "B", id: "7" })}"
  == "there is no open call from A to B with the id 7"

expect "{Refusal.branches_differ(CallKey { caller: "A", callee: "B", id: none })}"
  == "a call from A to B is left open in one branch and not in another"

expect "{Refusal.no_open_block}" == "there is no open block"
expect "{Refusal.branch_in_optional}" == "an optional block has only one branch"
expect "{Refusal.unclosed_block}" == "a block was begun and not ended"

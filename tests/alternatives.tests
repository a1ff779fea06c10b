import seqdiagram { CallKey, Writer }
import ./helpers { outcomes, pairing }

test "each branch can answer a call from before the block" {
  var writer = Writer.new()
  writer.call("A", "B", "ask")
  writer.begin_alternative("found")
  writer.reply("B", "A", "200")
  writer.branch("missing")
  expect writer.active() == ["B"]
  writer.reply("B", "A", "404")
  writer.end()
  expect writer.active() == []
  expect outcomes(writer.finish()) == [:answered]
}

test "one reply after the block answers the call of each branch" {
  var writer = Writer.new()
  writer.begin_alternative("new")
  writer.call("A", "B", "create")
  writer.branch("known")
  writer.call("A", "B", "update")
  writer.end()
  writer.reply("B", "A", "saved")
  diagram = writer.finish()
  expect outcomes(diagram) == [:answered, :answered]
  expect diagram.steps()[5] is :reply(_, [4, 2])
}

test "a branch can't answer another branch's call" {
  var writer = Writer.new()
  writer.begin_alternative("one")
  writer.call("A", "B", "ask")
  writer.branch("two")
  expect writer.reply("B", "A", "tell") fails :no_open_call(_)
}

test "a branch that leaves others active is refused, and can then be mended" {
  var writer = Writer.new()
  writer.call("A", "B", "ask")
  writer.begin_alternative("in time")
  writer.reply("B", "A", "tell")
  writer.branch("too slow")
  expect writer.end() fails :branches_differ(CallKey { caller: "A", callee: "B", id: none })
  expect writer.branch("third") fails :branches_differ(_)
  writer.give_up("A", "B", "timeout")
  writer.end()
  expect outcomes(writer.finish()) == [:maybe_unanswered]
}

test "branches have to leave a participant active for the same calls" {
  var writer = Writer.new()
  writer.begin_alternative("one")
  writer.call("A", "B", "ask")
  writer.branch("two")
  match each(0..3) {
    0 => writer.call("C", "B", "ask")
    1 => writer.call("A", "B", "ask", id: "1")
    else => for _ in 0..2 { writer.call("A", "B", "ask") }
  }

  expect writer.end() fails :branches_differ(_)
}

test "an optional block has to leave open what it found open" {
  var writer = Writer.new()
  writer.call("A", "B", "ask")
  writer.begin_optional("stale")
  writer.reply("B", "A", "try again")
  expect writer.end() fails :branches_differ(_)
  writer.call("A", "B", "ask again")
  writer.end()
  expect outcomes(writer.finish()) == [:maybe_unanswered, :unanswered]
}

test "a call can't be answered only inside a one-branch alternative, until another is added" {
  var writer = Writer.new()
  writer.call("Web", "Shop", "order")
  writer.begin_alternative("paid")
  writer.reply("Shop", "Web", "ok")
  expect writer.end() fails :branches_differ(CallKey { caller: "Web", callee: "Shop", id: none })
  writer.branch("not paid")
  writer.give_up("Web", "Shop", "timeout")
  writer.end()
  expect outcomes(writer.finish()) == [:maybe_unanswered]
}

test "a call that's made only inside a one-branch alternative can't be answered after it" {
  var writer = Writer.new()
  writer.begin_alternative("cold")
  writer.call("Web", "Shop", "warm up")
  expect writer.end() fails :branches_differ(CallKey { caller: "Web", callee: "Shop", id: none })
  writer.reply("Shop", "Web", "ready")
  writer.end()
  expect writer.reply("Shop", "Web", "ready") fails :no_open_call(_)
  expect outcomes(writer.finish()) == [:answered]
}

fn order_again_if_busy() -> Writer {
  var writer = Writer.new()
  writer.call("Web", "Shop", "order")
  writer.begin_alternative("busy")
  writer.reply("Shop", "Web", "busy")
  writer.call("Web", "Shop", "order again")
  writer.end()
  writer
}

test "a one-branch alternative is marked as an optional block is, and still shown as an alt" {
  diagram = order_again_if_busy().finish()
  expect outcomes(diagram) == [:maybe_unanswered, :unanswered]
  expect diagram.steps()[1] == :begin(:alternative, "busy")
  expect diagram.steps()[4] == :end(:alternative)
  expect diagram.to_drawing().contains("alt [busy]")
  expect diagram.to_mermaid().contains("  alt busy\n") and not diagram.to_mermaid().contains("else")
}

test "a reply after a one-branch alternative also answers the call that's open if it's skipped" {
  var writer = order_again_if_busy()
  writer.reply("Shop", "Web", "ok")
  expect pairing(writer.finish()) == [[0], [0, 3]]
  expect outcomes(writer.finish()) == [:answered, :answered]
}

test "blocks have to be begun and ended in order" {
  var writer = Writer.new()
  expect writer.end() fails :no_open_block
  expect writer.branch("") fails :no_open_block
  writer.begin_alternative("outer")
  writer.begin_optional("inner")
  expect writer.branch("") fails :branch_in_optional
  writer.end()
  expect writer.finish() fails :unclosed_block
  writer.branch("other")
  writer.end()
  expect writer.finish().steps() == [
    :begin(:alternative, "outer"),
    :begin(:optional, "inner"),
    :end(:optional),
    :branch(:alternative, "other"),
    :end(:alternative),
  ]
}

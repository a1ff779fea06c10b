import seqdiagram { Writer }
import ./helpers { outcomes }

test "calls that branches leave open are answered after the block" {
  var writer = Writer.new()
  writer.begin_parallel("stock")
  writer.call("A", "B", "reserve")
  writer.branch("payment")
  writer.call("A", "C", "charge")
  expect writer.active() == ["B", "C"]
  writer.end()
  writer.reply("B", "A", "reserved")
  expect writer.active() == ["C"]
  expect outcomes(writer.finish()) == [:answered, :unanswered]
}

test "a branch can't answer a call that another branch may not have made yet" {
  var writer = Writer.new()
  writer.begin_parallel("")
  writer.call("A", "B", "ask")
  writer.branch("")
  expect writer.reply("B", "A", "tell") fails :no_open_call(_)
}

test "a reply passes over another branch's call, to one from before the block" {
  var writer = Writer.new()
  writer.call("A", "B", "before")
  writer.begin_parallel("")
  writer.call("A", "B", "beside")
  writer.branch("")
  writer.reply("B", "A", "tell")
  writer.end()
  expect outcomes(writer.finish()) == [:answered, :unanswered]
}

test "only one branch answers a call from before the block" {
  var writer = Writer.new()
  writer.call("A", "B", "ask")
  writer.begin_parallel("")
  writer.reply("B", "A", "tell")
  writer.branch("")
  expect writer.reply("B", "A", "tell") fails :no_open_call(_)
}

test "a call that a branch may have replaced is out of the other branches' reach" {
  var writer = Writer.new()
  writer.call("A", "B", "ask")
  writer.begin_parallel("")
  writer.begin_optional("busy")
  writer.reply("B", "A", "later")
  writer.call("A", "B", "ask again")
  writer.end()
  writer.branch("")
  expect writer.reply("B", "A", "tell") fails :no_open_call(_)
  writer.end()
  writer.reply("B", "A", "tell")
  expect outcomes(writer.finish()) == [:answered, :answered]
}

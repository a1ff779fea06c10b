import seqdiagram { Writer }
import ./helpers { outcomes, pairing }

test "calls that branches leave open are answered after the block" {
  var writer = Writer.new()
  writer.begin_parallel("stock")
  writer.call("A", "B", "reserve")
  writer.branch("payment")
  writer.call("A", "C", "charge")
  expect writer.active() == ["B", "C"]
  writer.end()
  writer.reply("B", "A", "reserved")
  expect writer.active() == ["C"]
  expect outcomes(writer.finish()) == [:answered, :unanswered]
}

test "a branch can't answer a call that another branch may not have made yet" {
  var writer = Writer.new()
  writer.begin_parallel("")
  writer.call("A", "B", "ask")
  writer.branch("")
  expect writer.reply("B", "A", "tell") fails :no_open_call(_)
}

test "a reply passes over another branch's call, to one from before the block" {
  var writer = Writer.new()
  writer.call("A", "B", "before")
  writer.begin_parallel("")
  writer.call("A", "B", "beside")
  writer.branch("")
  writer.reply("B", "A", "tell")
  writer.end()
  expect outcomes(writer.finish()) == [:answered, :unanswered]
}

test "only one branch answers a call from before the block" {
  var writer = Writer.new()
  writer.call("A", "B", "ask")
  writer.begin_parallel("")
  writer.reply("B", "A", "tell")
  writer.branch("")
  expect writer.reply("B", "A", "tell") fails :no_open_call(_)
}

test "a call that a branch may have replaced is out of the other branches' reach" {
  var writer = Writer.new()
  writer.call("A", "B", "ask")
  writer.begin_parallel("")
  writer.begin_optional("busy")
  writer.reply("B", "A", "later")
  writer.call("A", "B", "ask again")
  writer.end()
  writer.branch("")
  expect writer.reply("B", "A", "tell") fails :no_open_call(_)
  writer.end()
  writer.reply("B", "A", "tell")
  expect outcomes(writer.finish()) == [:answered, :answered]
}

// An optional block that answers some calls, and makes as many again.
fn maybe_retry(edit writer: Writer, calls: Int) {
  writer.begin_optional("busy")
  for _ in 0..calls { writer.reply("B", "A", "later") }
  for _ in 0..calls { writer.call("A", "B", "ask again") }
  writer.end()
}

test "a reply passes over a call that an earlier branch may have answered" {
  var writer = Writer.new()
  writer.call("A", "B", "first")   // 0
  writer.call("A", "B", "second")  // 1
  writer.begin_parallel("")
  maybe_retry(edit writer, 1)
  writer.branch("")
  writer.reply("B", "A", "done")
  writer.end()
  expect pairing(writer.finish()) == [[1], [0]]
  expect outcomes(writer.finish()) == [:answered, :maybe_unanswered, :unanswered]
}

test "a call from before the block stays older than a branch's, if a later one may replace it" {
  var writer = Writer.new()
  writer.call("A", "B", "before")  // 0
  writer.begin_parallel("")
  writer.call("A", "B", "beside")  // 2
  writer.branch("")
  maybe_retry(edit writer, 1)  // It may call at 6.
  writer.end()
  writer.reply("B", "A", "tell")
  expect pairing(writer.finish()).last() == [2, 6]
  expect outcomes(writer.finish()) == [:maybe_unanswered, :maybe_unanswered, :answered]
}

test "two calls that are replaced together or not at all have no other call between them" {
  var writer = Writer.new()
  for _ in 0..2 { writer.call("A", "B", "before") }  // 0 and 1
  writer.begin_parallel("")
  writer.call("A", "B", "beside")  // 3
  writer.branch("")
  maybe_retry(edit writer, 2)  // It may call at 8 and 9.
  writer.end()
  for _ in 0..3 { writer.reply("B", "A", "tell") }
  expect pairing(writer.finish())[2..] == [[3, 9], [1, 8], [0, 3]]
}

// Two parallel blocks, one inside the other. One branch may replace the newest calls, so the next
// answers the call below those.
fn reply_below_retries(edit writer: Writer, calls: Int) {
  writer.begin_parallel("middle")
  writer.begin_parallel("inner")
  maybe_retry(edit writer, calls)
  writer.branch("")
  writer.reply("B", "A", "tell")
  for _ in 0..2 { writer.end() }
}

test "a branch that's three blocks deep can answer an old call, and leave a newer one open" {
  var writer = Writer.new()
  writer.call("A", "B", "before")  // 0
  writer.begin_parallel("outer")
  writer.call("A", "B", "beside")  // 2
  writer.branch("")
  writer.call("A", "B", "own")         // 4
  reply_below_retries(edit writer, 1)  // It may call at 9.
  writer.end()
  writer.reply("B", "A", "tell")
  expect pairing(writer.finish()) == [[4], [0], [4, 9]]
  expect outcomes(writer.finish()) == [:answered, :unanswered, :answered, :answered]
}

test "the calls that such a branch passes over keep their place among the other branches' calls" {
  var writer = Writer.new()
  for _ in 0..3 { writer.call("A", "B", "before") }  // 0, 1 and 2
  writer.begin_parallel("outer")
  writer.call("A", "B", "beside")  // 4
  writer.branch("")
  maybe_retry(edit writer, 1)          // It may call at 8.
  reply_below_retries(edit writer, 2)  // It may call at 15 and 16.
  writer.end()

  // The open calls are now 1, 2 and 4, or 1, 4 and 8, or 4, 15 and 16.
  writer.reply("B", "A", "tell")
  writer.give_up("A", "B", "late")
  writer.reply("B", "A", "tell")
  diagram = writer.finish()
  expect diagram.steps()[4] is :call(_, :maybe_unanswered)
  expect pairing(diagram)[4..] == [[4, 8, 16], [2, 4, 15], [1, 4]]
}

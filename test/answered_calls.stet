// Writes many blocks in a parallel branch that has answered many calls. Those calls are no longer
// open, so they mustn't slow the blocks.

import seqdiagram { Diagram, Writer }

fn make_calls(edit writer: Writer, count: Int) {
  for id in 0..count { writer.call("A", "B", "{id}", id: "{id}") }
}

fn answer_calls(edit writer: Writer, count: Int) {
  for id in 0..count { writer.reply("B", "A", "{id}", id: "{id}") }
}

// Each call and reply has its id as its label.
fn check_answers(diagram: Diagram) {
  steps = diagram.steps()
  for at, step in steps {
    if step is :call(_, outcome) and outcome != :answered { panic("a call went unanswered") }
    if step is :reply(reply, calls_back) {
      is_paired =
        calls_back.all(back => steps[at - back] is :call(call, _) and call.label == reply.label)
      if not is_paired { panic("a reply answered the wrong call") }
    }
  }
}

fn optional_blocks(calls: Int, blocks: Int) {
  start = Clock.monotonic()
  var writer = Writer.new()
  make_calls(edit writer, calls)
  writer.begin_parallel("first")
  answer_calls(edit writer, calls)
  for _ in 0..blocks {
    writer.begin_optional("maybe")
    writer.note("A", "hm")
    writer.end()
  }

  writer.branch("second")
  writer.note("A", "hm")
  writer.end()
  diagram = writer.finish()
  elapsed = Clock.monotonic() - start
  Console.print("{calls} calls, then {blocks} optional blocks: {elapsed.ms()} ms")
  if elapsed >= 5s { panic("it took too long") }
  check_answers(diagram)
}

fn main() {
  optional_blocks(10_000, 10_000)
  optional_blocks(200_000, 400)
}

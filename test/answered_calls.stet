// Writes many blocks in a parallel branch that has answered many calls. Those calls are no longer
// open, so they mustn't slow the blocks.

import seqdiagram { Diagram, Writer }

fn make_calls(edit writer: Writer, count: Int) {
  for id in 0..count { writer.call("A", "B", "{id}", id: "{id}") }
}

fn answer_calls(edit writer: Writer, count: Int) {
  for id in 0..count { writer.reply("B", "A", "{id}", id: "{id}") }
}

// Each call and reply has its id as its label.
fn check_answers(diagram: Diagram) {
  steps = diagram.steps()
  for at, step in steps {
    if step is :call(_, outcome) and outcome != :answered { panic("a call went unanswered") }
    if step is :reply(reply, calls_back) {
      is_paired =
        calls_back.all(back => steps[at - back] is :call(call, _) and call.label == reply.label)
      if not is_paired { panic("a reply answered the wrong call") }
    }
  }
}

// Where the calls are answered, in the branch that then has the blocks.
type Answering = directly | in_alternative | in_parallel_block

fn answer(edit writer: Writer, answering: Answering, count: Int) {
  match answering {
    :directly => return answer_calls(edit writer, count)
    :in_alternative => {
      writer.begin_alternative("hit")
      answer_calls(edit writer, count)
      writer.branch("miss")
    }
    :in_parallel_block => writer.begin_parallel("inner")
  }

  answer_calls(edit writer, count)
  writer.end()
}

// A busy block has two branches, each of which uses an answered call's id again.
type Block = optional | busy_alternative | busy_parallel

fn add_block(edit writer: Writer, block: Block) {
  match block {
    :optional => {
      writer.begin_optional("maybe")
      writer.note("A", "hm")
      return writer.end()
    }
    :busy_alternative => writer.begin_alternative("one")
    :busy_parallel => writer.begin_parallel("one")
  }

  for branch in 0..2 {
    if branch > 0 { writer.branch("other") }
    make_calls(edit writer, 1)
    answer_calls(edit writer, 1)
  }

  writer.end()
}

// The blocks are in the first branch of `depth` parallel blocks, one inside another.
fn run(calls: Int, answering: Answering, blocks: Int, block: Block, depth: Int) {
  start = Clock.monotonic()
  var writer = Writer.new()
  make_calls(edit writer, calls)
  for _ in 0..depth { writer.begin_parallel("first") }
  answer(edit writer, answering, calls)
  for _ in 0..blocks { add_block(edit writer, block) }
  for _ in 0..depth {
    writer.branch("second")
    writer.note("A", "hm")
    writer.end()
  }

  diagram = writer.finish()
  elapsed = Clock.monotonic() - start
  Console.print("{calls} calls {answering}, {blocks} {block} at depth {depth}: {elapsed.ms()} ms")
  if elapsed >= 5s { panic("it took too long") }
  check_answers(diagram)
}

fn main() {
  for depth in 1..=2 {
    for answering in Answering.all {
      for block in Block.all { run(10_000, answering, 10_000, block, depth) }
    }
  }

  run(200_000, :directly, 400, :optional, depth: 1)
}

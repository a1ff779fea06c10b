// Runs large diagrams through every part of the package, and prints how long each took.

import random
import seqdiagram { Diagram, Writer }

// Each exchange is a call with an id of its own, and its reply.
fn record_trace(labels: [Int]) -> Text {
  var trace = ""
  for id, label in labels {
    trace.add(`{"kind":"call","from":"web","to":"shop",` + "\"label\":\"{label}\",\"id\":{id}}\n")
    trace.add(`{"kind":"reply","from":"shop","to":"web",` + "\"label\":\"ok\",\"id\":{id}}\n")
  }

  trace
}

fn from_trace(labels: [Int]) -> Diagram {
  var writer = Writer.new()
  writer.add_trace(record_trace(labels))
  writer.finish()
}

// A Fibonacci word has about as many overlapping repeats as any list can.
fn fibonacci_word(size: Int) -> List<Int> {
  var shorter: List<Int> = [0], word: List<Int> = [0, 1]
  while word.size < size { shorter = replace(edit word, word + shorter) }
  word.first_items(size)
}

fn deep_calls(depth: Int) -> Diagram {
  var writer = Writer.new()
  for _ in 0..depth { writer.call("A", "A", "descend") }
  for _ in 0..depth { writer.reply("A", "A", "climb") }
  writer.finish()
}

fn deep_blocks(depth: Int) -> Diagram {
  var writer = Writer.new(["A"])
  for _ in 0..depth { writer.begin_optional("deeper") }
  for _ in 0..depth { writer.end() }
  writer.finish()
}

fn many_participants(count: Int) -> Diagram {
  var writer = Writer.new()
  for n in 0..count { writer.call("service {n}", "service {n + 1}", "pass on") }
  writer.finish()
}

// Every block is entered with all the earlier notifications still open.
fn blocks_among_open_calls(count: Int) -> Diagram {
  var writer = Writer.new()
  for id in 0..count {
    writer.call("A", "B", "notify", id: "{id}")
    writer.begin_alternative("hit")
    writer.branch("miss")
    writer.end()
  }

  writer.finish()
}

fn trace_in_parallel_branch(exchanges: Int) -> Diagram {
  var writer = Writer.new()
  writer.begin_parallel("recorded")
  writer.add_trace(record_trace(List.filled(exchanges, 0)))
  writer.end()
  writer.finish()
}

// Each branch leaves a call open, and the last one may replace a call from before the block.
fn wide_parallel_block(branches: Int) -> Diagram {
  var writer = Writer.new()
  writer.call("A", "B", "before")
  writer.begin_parallel("worker")
  for _ in 0..branches {
    writer.call("A", "B", "fetch")
    writer.branch("worker")
  }

  writer.begin_optional("busy")
  writer.reply("B", "A", "later")
  writer.call("A", "B", "again")
  writer.end()
  writer.end()
  for _ in 0..=branches { writer.reply("B", "A", "done") }
  writer.finish()
}

// Every branch may replace a call from before the block, so every reply has many possible calls.
fn retries_in_every_branch(branches: Int) -> Diagram {
  var writer = Writer.new()
  for _ in 0..branches { writer.call("A", "B", "before") }
  writer.begin_parallel("worker")
  for _ in 0..branches {
    writer.begin_optional("busy")
    writer.reply("B", "A", "later")
    writer.call("A", "B", "again")
    writer.end()
    writer.branch("worker")
  }

  writer.end()
  for _ in 0..branches { writer.reply("B", "A", "done") }
  writer.finish()
}

// Pages of 40 orders each, in which every call has its own UUID and every reply its own time.
fn pages_of_orders(pages: Int) -> Diagram {
  var writer = Writer.new()
  for page in 0..pages {
    writer.call("web", "shop", "GET /users/user{page}/orders?page={page}")
    for order in 40 * page..40 * (page + 1) {
      writer.call("shop", "stock", "GET /item/550e8400-abcd-41d4-a716-{order.hex(12)}?depth=2")
      writer.reply("stock", "shop", "200 item {order} in {order}.5ms")
    }

    writer.reply("shop", "web", "200")
  }

  writer.finish()
}

// The labels are alike where the kinds are the same, and no two have the same value.
fn with_own_values(kinds: [Int]) -> Diagram {
  var writer = Writer.new()
  for at, kind in kinds {
    writer.call("web", "shop", "kind{kind} {at}")
    writer.reply("shop", "web", "ok {at}")
  }

  writer.finish()
}

// Each loop holds two rounds of another, and a note.
fn add_nested_rounds(edit writer: Writer, edit notes: Int, depth: Int) {
  decreases depth

  if depth > 0 {
    // allow(deep-input): the notes double at each level, so there are few levels
    for _ in 0..2 { add_nested_rounds(edit writer, edit notes, depth - 1) }
  }

  writer.note("A", "level{depth} {notes}")
  notes += 1
}

fn deep_loops(depth: Int) -> Diagram {
  var writer = Writer.new(), notes = 0
  add_nested_rounds(edit writer, edit notes, depth)
  writer.finish()
}

fn long_notes(values: Int) -> Diagram {
  var writer = Writer.new()
  for round in 0..2 { writer.note("A", "{round} ".repeat(values)) }
  writer.finish()
}

fn run<E>(name: Str, expected_items: Int?, make: fn() -> Diagram fails E) {
  run_with(name, expected_items, make, diagram => diagram.fold_loops())
}

fn run_alike<E>(name: Str, expected_items: Int?, make: fn() -> Diagram fails E) {
  run_with("with values, {name}", expected_items, make, diagram => diagram.fold_alike(["/users/"]))
}

fn run_with<E>(
  name: Str,
  expected_items: Int?,
  make: fn() -> Diagram fails E,
  fold: fn(Diagram) -> Diagram,
) {
  start = Clock.monotonic()
  diagram = make()
  folded = fold(diagram)
  steps = diagram.steps()
  if folded.steps() != steps { panic("the loops don't expand to the original") }
  if expected_items is some(count) and folded.items.size != count { panic("it folded wrongly") }
  periods = folded.active_periods().size
  bytes = folded.to_mermaid().size + folded.to_drawing().size
  elapsed = (Clock.monotonic() - start).ms()
  Console.print("{name}: {steps.size} steps, {periods} periods, {bytes} bytes, {elapsed} ms")
}

fn main() {
  exchanges = 250_000
  var rng = random.new(1)
  run("all alike", 1, () => from_trace(List.filled(exchanges, 0)))
  run("all different", 2 * exchanges, () => from_trace(List.filled_by(exchanges, n => n)))
  run("random", none, () => from_trace(List.filled_by(exchanges, _ => rng.below(3))))
  run("overlapping repeats", none, () => from_trace(fibonacci_word(exchanges)))
  run("deep calls", 2 * exchanges, () => deep_calls(exchanges))
  run("deep blocks", 2000, () => deep_blocks(1000))
  run("many participants", 1000, () => many_participants(1000))
  run("blocks among open calls", 1, () => blocks_among_open_calls(5000))
  run("trace in a parallel branch", 3, () => trace_in_parallel_branch(exchanges))
  run("wide parallel block", none, () => wide_parallel_block(100_000))
  run("retries in every branch", none, () => retries_in_every_branch(500))

  run_alike("no id differs", 1, () => from_trace(List.filled(exchanges, 1000)))
  run_alike("every id differs", 1, () => from_trace(List.filled_by(exchanges, n => n)))
  run_alike("pages of orders", 1, () => pages_of_orders(6100))
  run_alike("no repeats", 2 * exchanges, () => with_own_values(List.filled_by(exchanges, n => n)))
  run_alike("random", none, () => with_own_values(List.filled_by(exchanges, _ => rng.below(3))))
  run_alike("overlapping repeats", none, () => with_own_values(fibonacci_word(exchanges)))
  run_alike("deep loops", 2, () => deep_loops(18))
  run_alike("long notes", 1, () => long_notes(500_000))
}

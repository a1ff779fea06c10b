import random { Rng }
import seqdiagram { Diagram, Outcome, Step, Writer }

// Adds a call that's answered at once.
pub fn add_exchange(
  edit writer: Writer,
  label: Str,
  answer: Str = "ok",
  caller: Str = "Shop",
  callee: Str = "Stock",
) {
  writer.call(caller, callee, label)
  writer.reply(callee, caller, answer)
}

// A diagram with just one such call.
pub fn exchange(
  label: Str,
  answer: Str = "ok",
  caller: Str = "Shop",
  callee: Str = "Stock",
) -> Diagram {
  var writer = Writer.new()
  add_exchange(edit writer, label, answer, caller, callee)
  writer.finish()
}

// A diagram with a note on one lifeline for each text.
pub fn notes(texts: [Text]) -> Diagram {
  var writer = Writer.new()
  for text in texts { writer.note("A", text) }
  writer.finish()
}

// A line of a trace. Each text goes into it just as it is, so the label and the id are JSON, and
// need `quoted` to be strings. If either is none, its field is left out.
pub fn trace_line(kind: Str, from: Str, to: Str, label: Str? = none, id: Str? = none) -> Text {
  var fields = "\"kind\": {quoted(kind)}, \"from\": {quoted(from)}, \"to\": {quoted(to)}"
  if label is some(value) { fields.add(", \"label\": {value}") }
  if id is some(value) { fields.add(", \"id\": {value}") }
  "\{{fields}}\n"
}

// This escapes nothing, so a test can write its own escapes.
pub fn quoted(text: Str) -> Text { "\"{text}\"" }

// Joins a random number of the pieces, any of which may come again.
pub fn random_text(edit rng: Rng, pieces: [Text], min_count: Int, max_count: Int) -> Text {
  List.filled_by(rng.between(min_count, max_count), _ => pieces[rng.below(pieces.size)]).join("")
}

// The outcome of each call, in order.
pub fn outcomes(diagram: Diagram) -> List<Outcome> {
  diagram.steps().filter_map(step => if step is :call(_, outcome) { outcome } else { none })
}

// For each reply and give-up, the positions of the calls that it points back to.
pub fn pairing(diagram: Diagram) -> List<List<Int>> {
  var closed = List<List<Int>>()
  for position, step in diagram.steps() {
    if step is :reply(_, calls_back) | :give_up(_, calls_back) {
      closed.push(calls_back.map(distance => position - distance))
    }
  }

  closed
}

// Whether these steps part no call from what closes it, and cut no block.
pub fn is_whole(steps: [Step], start: Int, end: Int) -> Bool {
  var depth = 0
  for position, step in steps {
    is_inside = start <= position < end
    match step {
      :reply(_, calls_back) | :give_up(_, calls_back) => {
        if calls_back.any(back => (start <= position - back < end) != is_inside) { return false }
      }
      :begin(_, _) => if is_inside { depth += 1 }
      :branch(_, _) => if is_inside and depth == 0 { return false }
      :end(_) => if is_inside {
        if depth == 0 { return false }
        depth -= 1
      }
      :call(_, _) | :note(_) => {}
    }
  }

  depth == 0
}

// A diagram with every kind of step, and a loop.
pub fn sample() -> Diagram {
  var writer = Writer.new()
  writer.call("Web", "Shop", "order")
  for _ in 0..3 {
    writer.call("Shop", "Bank", "poll")
    writer.reply("Bank", "Shop", "wait")
  }

  writer.begin_parallel("check")
  writer.call("Shop", "Shop", "sum")
  writer.reply("Shop", "Shop", "12")
  writer.branch("")
  writer.begin_optional("first time")
  writer.note("Web", "spins")
  writer.end()
  writer.end()
  writer.begin_alternative("paid")
  writer.reply("Shop", "Web", "ok")
  writer.branch("slow")
  writer.give_up("Web", "Shop", "5s")
  writer.end()
  writer.call("Web", "Bank", "ping")
  writer.note_across("Bank", "Shop", "two\nlines")
  writer.finish().fold_loops()
}

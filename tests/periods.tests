import random
import seqdiagram { Period, Writer }
import ./scripts { perform, random_actions }

test "nested calls make one period, and an unanswered call's never ends" {
  var writer = Writer.new()
  writer.call("A", "B", "ask")
  writer.call("B", "B", "think")
  writer.call("B", "C", "log")
  writer.reply("B", "B", "")
  writer.reply("B", "A", "tell")
  writer.call("A", "B", "ask")
  writer.give_up("A", "B", "timeout")
  expect writer.finish().active_periods() == [
    Period { participant: "B", start: 0, end: 4 },
    Period { participant: "C", start: 2, end: none },
    Period { participant: "B", start: 5, end: 6 },
  ]
}

test "each branch of an alternative starts with those who were active before it" {
  var writer = Writer.new()
  writer.call("A", "B", "ask")
  writer.begin_alternative("one")
  for branch in 0..2 {
    if branch > 0 { writer.branch("two") }
    writer.reply("B", "A", "see C")
    writer.call("A", "C", "ask")
  }

  writer.end()
  writer.reply("C", "A", "tell")
  expect writer.finish().active_periods() == [
    Period { participant: "B", start: 0, end: 2 },
    Period { participant: "C", start: 3, end: 4 },
    Period { participant: "B", start: 4, end: 5 },
    Period { participant: "C", start: 6, end: 8 },
  ]
}

test "a participant that replies in one parallel branch is idle in those below it" {
  var writer = Writer.new()
  writer.call("Web", "Shop", "order")
  writer.begin_parallel("")
  writer.reply("Shop", "Web", "ok")
  writer.branch("")
  writer.call("Shop", "Bank", "charge")
  writer.reply("Bank", "Shop", "ok")
  writer.end()
  diagram = writer.finish()
  expect diagram.active_periods() == [
    Period { participant: "Shop", start: 0, end: 2 },
    Period { participant: "Bank", start: 4, end: 5 },
  ]

  expect diagram.to_drawing().contains("\n:    |        | charge  |     :\n")
}

test "the periods say who the writer had as active after each step" {
  var rng = random.new(2)
  for _ in 0..500 {
    var writer = Writer.new(["A", "B", "C"]), history = List<List<Text>>()
    for action in random_actions(edit rng, 40) {
      if not perform(edit writer, action) { continue }
      history.push(writer.active())
      periods = (writer.finish() catch :unclosed_block { continue }).active_periods()
      for position, active in history {
        current =
          periods.filter(period => period.start <= position < (period.end else history.size))
        expect current.map(period => period.participant).sorted() == active
      }
    }
  }
}

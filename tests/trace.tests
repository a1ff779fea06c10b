import seqdiagram { TraceError, Writer }
import ./helpers { outcomes }

test "a trace gives the same diagram as its messages do by hand" {
  var recorded = Writer.new()
  recorded.add_trace(
    [
      `{"kind": "call", "from": "A", "to": "B", "label": "one", "id": 1, "at": "10:15:00"}`,
      `{"kind": "call", "from": "A", "to": "B", "label": "two", "id": "x"}`,
      "",
      `{"kind": "reply", "from": "B", "to": "A", "id": "1"}`,
      `{"kind": "give_up", "from": "A", "to": "B", "label": "5s", "id": "x"}`,
      `{"kind": "call", "from": "B", "to": "C", "label": null, "id": null}`,
      `{"kind": "reply", "from": "C", "to": "B", "label": "ok"}`,
    ].join(each("\n", "\r\n"))
  )

  var by_hand = Writer.new()
  by_hand.call("A", "B", "one", id: "1")
  by_hand.call("A", "B", "two", id: "x")
  by_hand.reply("B", "A", "", id: "1")
  by_hand.give_up("A", "B", "5s", id: "x")
  by_hand.call("B", "C", "")
  by_hand.reply("C", "B", "ok")
  expect recorded.finish() == by_hand.finish()
}

test "ids that are too large for an Int stay apart" {
  var writer = Writer.new()
  writer.add_trace(
    [
      `{"kind": "call", "from": "A", "to": "B", "id": 18446744073709551614}`,
      `{"kind": "call", "from": "A", "to": "B", "id": 18446744073709551615}`,
      `{"kind": "reply", "from": "B", "to": "A", "id": 18446744073709551614}`,
    ].join("\n")
  )

  expect outcomes(writer.finish()) == [:answered, :unanswered]
}

test "a bad line is reported by its number, and only the lines before it are added" {
  call = `{"kind": "call", "from": "A", "to": "B"}`
  (line, reason) = each(
    (`{"kind": "reply", "from": "A", "to": "B"}`, "there is no open call from B to A"),
    (`{"kind": "shout", "from": "A", "to": "B"}`, `"kind": must be call, reply or give_up`),
    (`{"kind": "call", "from": "A"}`, `"to": is needed`),
    (`{"kind": "call", "from": "A", "to": "B", "id": true}`, `"id": must be a string`),
    (`A -> B`, `must be JSON, but has a syntax error at byte 0`),
  )

  var writer = Writer.new(), message = ""
  writer.add_trace("{call}\n\n{line}\n{call}") catch e { message = "{e}" }
  expect message == "line 3: {reason}"
  expect writer.finish().steps().size == 1
}

import json
import random
import seqdiagram { CallKey, Loop, Message, Step, TraceError, Writer }
import ./helpers { outcomes, quoted, trace_line }
import ./scripts { perform, random_actions }

test "a trace gives the same diagram as its messages do by hand" {
  var recorded = Writer.new()
  recorded.add_trace(
    [
      `{"kind": "call", "from": "A", "to": "B", "label": "one", "id": 1, "at": "10:15:00"}`,
      `{"kind": "call", "from": "A", "to": "B", "label": "two", "id": "x"}`,
      "",
      `{"kind": "reply", "from": "B", "to": "A", "id": "1"}`,
      `{"kind": "give_up", "from": "A", "to": "B", "label": "5s", "id": "x"}`,
      `{"kind": "call", "from": "B", "to": "C", "label": null, "id": null}`,
      `{"kind": "reply", "from": "C", "to": "B", "label": "ok"}`,
    ].join(each("\n", "\r\n"))
  )

  var by_hand = Writer.new()
  by_hand.call("A", "B", "one", id: "1")
  by_hand.call("A", "B", "two", id: "x")
  by_hand.reply("B", "A", "", id: "1")
  by_hand.give_up("A", "B", "5s", id: "x")
  by_hand.call("B", "C", "")
  by_hand.reply("C", "B", "ok")
  expect recorded.finish() == by_hand.finish()
}

test "ids that are too large for an Int stay apart" {
  var writer = Writer.new()
  writer.add_trace(
    [
      `{"kind": "call", "from": "A", "to": "B", "id": 18446744073709551614}`,
      `{"kind": "call", "from": "A", "to": "B", "id": 18446744073709551615}`,
      `{"kind": "reply", "from": "B", "to": "A", "id": 18446744073709551614}`,
    ].join("\n")
  )

  expect outcomes(writer.finish()) == [:answered, :unanswered]
}

test "a label that's a number is the same as that text in quotes" {
  call = `{"kind":"call","from":"Web","to":"Shop","label":"GET /cart"}`
  var writer = Writer.new()
  writer.add_trace(
    [
      call,
      `{"kind":"reply","from":"Shop","to":"Web","label":200}`,
      call,
      `{"kind":"reply","from":"Shop","to":"Web","label":"200"}`,
    ].join("\n")
  )

  diagram = writer.finish().fold_loops()
  expect diagram.items is [:repeat(Loop { count: 2, .. })]
  expect diagram.to_mermaid().count("p2-->>p1: 200\n") == 1
}

test "such a label is kept as it was written, and any other that isn't text is refused" {
  numbers: List<Text> = ["1.50", "-0", "1e3", "12345678901234567890"]
  other: Text = each("true", "false", "[200]", `{"status": 200}`)
  lines = (numbers + [other]).map(label => trace_line("call", "A", "B", label)).join("")
  var writer = Writer.new()
  expect writer.add_trace(lines) fails TraceError { line_number: 5, problem: :malformed(_) }
  expect writer.finish().steps()
    == numbers.map(label => Step.call(Message { from: "A", to: "B", label }, :unanswered))
}

test "every form of number is read as it was written, as a label or an id of any message" {
  number = [
    each("", "-"),
    each("0", "200", "9007199254740993", "123456789012345678901234567890123456789012"),
    each("", ".0", ".50", ".000000000000000000001"),
    each("", "e3", "E+03", "e-0", "e999", "e-999"),
  ].join("")

  var recorded = Writer.new(), by_hand = Writer.new()
  for kind in ["call", "call", "call", "reply", "give_up"] {
    fields = "\"kind\": \"{kind}\", \"from\": \"A\", \"to\": \"A\""
    recorded.add_trace("\{{fields}, \"label\": {number} , \"id\":{number}}")
  }

  recorded.reply("A", "A", "by hand", id: number)
  for _ in 0..3 { by_hand.call("A", "A", number) }
  by_hand.reply("A", "A", number)
  by_hand.give_up("A", "A", number)
  by_hand.reply("A", "A", "by hand")
  expect recorded.finish() == by_hand.finish()
}

test "the ids 7 and 7.0 differ" {
  var writer = Writer.new()
  writer.add_trace(`{"kind": "call", "from": "A", "to": "B", "id": 7}`)
  expect writer.add_trace(`{"kind": "reply", "from": "B", "to": "A", "id": 7.0}`) fails TraceError {
    line_number: 1,
    problem: :refused(:no_open_call(CallKey { caller: "A", callee: "B", id: some("7.0") })),
  }
}

test "a line with NaN or a duplicate key is refused, even in a field that's skipped" {
  extra = each(
    `"label": NaN`,
    `"id": NaN`,
    `"took": NaN`,
    `"to": "B"`,
    `"at": 1, "at": 1`,
    `"tags": {"a": 1, "a": 2}`,
  )

  var writer = Writer.new()
  line = `{"kind": "call", "from": "A", "to": "B", ` + extra + "}"
  expect writer.add_trace(line) fails TraceError { line_number: 1, problem: :malformed(_) }
}

test "a bad line is reported by its number, and only the lines before it are added" {
  call = `{"kind": "call", "from": "A", "to": "B"}`
  (line, reason) = each(
    (`{"kind": "reply", "from": "A", "to": "B"}`, "there is no open call from B to A"),
    (`{"kind": "shout", "from": "A", "to": "B"}`, `"kind": must be call, reply or give_up`),
    (`{"kind": "call", "from": "A"}`, `"to": is needed`),
    (`{"kind": "call", "from": "A", "to": "B", "id": true}`, `"id": must be a string`),
    (`{"kind": "call", "from": "A", "to": "B", "label": true}`, `"label": must be a string`),
    (`{"kind": "call", "from": 1, "to": "B"}`, `"from": must be a string`),
    (`{"kind": "call", "from": "A", "to": 2}`, `"to": must be a string`),
    (`A -> B`, `must be JSON, but has a syntax error at byte 0`),
  )

  var writer = Writer.new(), message = ""
  writer.add_trace("{call}\n\n{line}\n{call}") catch e { message = "{e}" }
  expect message == "line 3: {reason}"
  expect writer.finish().steps().size == 1
}

test "a reply after its give-up stops a trace" {
  lines = `
    {"kind": "call", "from": "Web", "to": "Shop", "id": 1}
    {"kind": "give_up", "from": "Web", "to": "Shop", "id": 1}
    {"kind": "reply", "from": "Shop", "to": "Web", "id": 1}
    {"kind": "call", "from": "Web", "to": "Shop", "id": 2}
    `

  var writer = Writer.new(), message = ""
  writer.add_trace(lines) catch e { message = "{e}" }
  expect message == "line 3: there is no open call from Web to Shop with the id 1"
  expect writer.finish().steps() is [:call(_, _), :give_up(_, _)]
}

test "unless another such call is open, which it then answers" {
  lines = `
    {"kind": "call", "from": "Web", "to": "Shop"}
    {"kind": "give_up", "from": "Web", "to": "Shop"}
    {"kind": "call", "from": "Web", "to": "Shop"}
    {"kind": "reply", "from": "Shop", "to": "Web"}
    `

  var writer = Writer.new()
  writer.add_trace(lines)
  expect outcomes(writer.finish()) == [:unanswered, :answered]
}

test "a trace is read up to the first message that would be refused by hand" {
  var rng = random.new(10)
  for _ in 0..500 {
    var by_hand = Writer.new(), lines = List<Text>(), refused_at: Int? = none
    for action in random_actions(edit rng, 40) {
      lines.push(match action {
        :call(route) =>
          trace_line("call", route.caller, route.callee, `"ask"`, route.id else "null")
        :reply(route) =>
          trace_line("reply", route.callee, route.caller, `"tell"`, route.id else "null")
        :give_up(route) =>
          trace_line("give_up", route.caller, route.callee, `"late"`, route.id else "null")
        :note(_) | :begin(_) | :branch | :end => continue
      })

      if refused_at is not none or perform(edit by_hand, action) { continue }

      // Most refused messages become blank lines, so that some traces are read to their end.
      if rng.below(8) == 0 { refused_at = lines.size } else { lines[lines.size - 1] = " \n" }
    }

    var recorded = Writer.new(), failed_at: Int? = none
    recorded.add_trace(lines.join("")) catch e { failed_at = e.line_number }
    expect failed_at == refused_at
    expect recorded.finish() == by_hand.finish()
  }
}

test "a trace keeps its names, labels and ids exactly" (
  from: Text,
  to: Text,
  label: Text,
  id: Text,
) {
  fields = [
    ("kind", "call"),
    ("from", from[..]),
    ("to", to[..]),
    ("label", label[..]),
    ("id", id[..]),
  ]
  var recorded = Writer.new(), by_hand = Writer.new()
  recorded.add_trace(
    "\{{fields.map(((name, value)) => "\"{name}\": {json.encode(value)}").join(", ")}}"
  )
  by_hand.call(from, to, label, id)
  recorded.reply(to, from, "", id)
  by_hand.reply(to, from, "", id)
  expect recorded.finish() == by_hand.finish()
}

test "a reply can't answer a call whose id has another half of a surrogate pair" {
  lines = trace_line("call", "A", "B", id: `"1"`)
    + trace_line("call", "A", "B", id: `"\ud800"`)
    + trace_line("reply", "B", "A", id: `"\ud801"`)

  var writer = Writer.new()
  expect writer.add_trace(lines) fails TraceError { line_number: 2, problem: :malformed(_) }
  expect outcomes(writer.finish()) == [:unanswered]
}

test "a line whose name or id has such a half is refused, and the error names the field" {
  (line, field) = each(
    (trace_line("call", `\ud800`, "B", id: `"1"`), "from"),
    (trace_line("call", "A", `x\udc00`, id: `"1"`), "to"),
    (trace_line("call", "A", "B", id: `"\ud800"`), "id"),
  )

  var writer = Writer.new(), message = ""
  writer.add_trace(line) catch e { message = "{e}" }
  expect message == "line 1: \"{field}\": has half a surrogate pair"
  expect writer.finish() == Writer.new().finish()
}

test "a whole pair is accepted, and so is a half in a label or in a field that's skipped" {
  var recorded = Writer.new()
  recorded.add_trace(
    [
      `{"kind": "call", "from": "A", "to": "B", "id": "\ud83d\ude00"}`,
      `{"kind": "reply", "from": "B", "to": "A", "id": "😀"}`,
      `{"kind": "call", "from": "A", "to": "B", "id": "\ufffd", "x": "\ud800"}`,
      `{"kind": "reply", "from": "B", "to": "A", "id": "\ufffd"}`,
      `{"kind": "call", "from": "A", "to": "B", "id": "\\ud800"}`,
      `{"kind": "call", "from": "A", "to": "B", "label": "hi \ud83d"}`,
    ].join("\n")
  )

  recorded.reply("B", "A", "", id: `\ud800`)
  diagram = recorded.finish()
  expect outcomes(diagram) == [:answered, :answered, :answered, :unanswered]
  expect diagram.steps()[5] is :call(message, _) and message.label == "hi \u{fffd}"
}

// How a piece of a JSON string is written, and the UTF-16 code units that it stands for.
const string_pieces: List<(Text, List<Int>)> = [
  (`\ud83d`, [0xd83d]),
  (`\uDBFF`, [0xdbff]),
  (`\udc00`, [0xdc00]),
  (`\udFFF`, [0xdfff]),
  (`\ufffd`, [0xfffd]),
  (`\ufeff`, [0xfeff]),
  (`\u0000`, [0]),
  (`\\`, [0x5c]),
  (`\"`, [0x22]),
  ("ud800", [0x75, 0x64, 0x38, 0x30, 0x30]),
  ("\u{fffd}", [0xfffd]),
  ("😀", [0xd83d, 0xde00]),
]

// The characters that these units stand for, with none for each half that stands alone.
fn decode_units(units: [Int]) -> List<Char?> {
  match units {
    [] => []
    [high, low, ..] if high is 0xd800..=0xdbff and low is 0xdc00..=0xdfff =>
      [Char.of(u32(0x10000 + (high - 0xd800) * 0x400 + low - 0xdc00))] + decode_units(units[2..])
    [unit, ..] => [Char.of(u32(unit))] + decode_units(units[1..])
  }
}

// A name or an id is read with every character, or else its line is refused. A label never is.
fn expect_nothing_lost(pieces: [(Text, List<Int>)], field: Int) {
  chars = decode_units(pieces.flat_map(piece => piece.1))
  var written: List<Text> = ["A", "B", "1", "go"], meant = copy written
  written[field] = pieces.map(piece => piece.0).join("")
  meant[field] = chars.map(c => "{c else '\u{fffd}'}").join("")
  line = trace_line("call", written[0], written[1], quoted(written[3]), quoted(written[2]))
  var recorded = Writer.new(), by_hand = Writer.new()
  if field < 3 and chars.has(none) {
    expect recorded.add_trace(line) fails TraceError { line_number: 1, problem: :malformed(_) }
  } else {
    recorded.add_trace(line)
    by_hand.call(meant[0], meant[1], meant[3], meant[2])
    recorded.reply(meant[1], meant[0], "", meant[2])
    by_hand.reply(meant[1], meant[0], "", meant[2])
  }

  expect recorded.finish() == by_hand.finish()
}

test "however a name or an id is written, it loses no character or its line is refused" {
  field = each(0..4)
  for a in string_pieces {
    expect_nothing_lost([a], field)
    for b in string_pieces {
      expect_nothing_lost([a, b], field)
      for c in string_pieces { expect_nothing_lost([a, b, c], field) }
    }
  }
}

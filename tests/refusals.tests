// The text of a Refusal or a TraceError, which may hold names and ids from anywhere.

import seqdiagram { CallKey, TraceError, Writer }

test "a refused line's text spells out control characters, and its key keeps them" {
  line = `{"kind":"reply","from":"a\u001b[2J\nb","to":"Web","id":"x\ty"}`
  var writer = Writer.new(), text = ""
  writer.add_trace(line) catch e { text = "{e}" }
  expect text == `line 1: there is no open call from Web to a\u{1b}[2J\u{a}b with the id x\u{9}y`

  key = CallKey { caller: "Web", callee: "a\u{1b}[2J\nb", id: "x\ty" }
  expect writer.add_trace(line) fails TraceError {
    line_number: 1,
    problem: :refused(:no_open_call(key)),
  }
}

test "a refused end's text spells out a line break, and its key keeps it" {
  var writer = Writer.new(), text = ""
  writer.begin_optional("")
  writer.call("Web", "a\r\nb", "")
  writer.end() catch e { text = "{e}" }
  expect text == `a call from Web to a\u{d}\u{a}b is left open in one branch and not in another`
  expect writer.end() fails :branches_differ(CallKey { caller: "Web", callee: "a\r\nb", id: none })
}

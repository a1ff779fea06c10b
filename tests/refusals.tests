// The text of a Refusal or a TraceError, which may hold names and ids from anywhere.

import seqdiagram { CallKey, Refusal, TraceError, Writer }

test "a refused line's text spells out control characters, and its key keeps them" {
  line = `{"kind":"reply","from":"a\u001b[2J\nb","to":"Web","id":"x\ty"}`
  var writer = Writer.new(), text = ""
  writer.add_trace(line) catch e { text = "{e}" }
  expect text == `line 1: there is no open call from Web to a\u{1b}[2J\u{a}b with the id x\u{9}y`

  key = CallKey { caller: "Web", callee: "a\u{1b}[2J\nb", id: "x\ty" }
  expect writer.add_trace(line) fails TraceError {
    line_number: 1,
    problem: :refused(:no_open_call(key)),
  }
}

test "a refused end's text spells out a line break, and its key keeps it" {
  var writer = Writer.new(), text = ""
  writer.begin_optional("")
  writer.call("Web", "a\r\nb", "")
  writer.end() catch e { text = "{e}" }
  expect text == `a call from Web to a\u{d}\u{a}b is left open in one branch and not in another`
  expect writer.end() fails :branches_differ(CallKey { caller: "Web", callee: "a\r\nb", id: none })
}

fn is_one_safe_line(text: Str) -> Bool { text.chars.all(c => not c.is_unsafe_to_print()) }

test "the text of any refusal is one line with no control character" (refusal: Refusal) {
  expect is_one_safe_line("{refusal}")
}

test "so is that of any trace error" (error: TraceError) { expect is_one_safe_line("{error}") }

// ASCII's and Latin-1's control characters, the line and paragraph separators, and a direction
// mark.
fn control_codes() -> List<Int> {
  List.filled_by(0xa0, code => code).filter(code => code is not 0x20..=0x7e)
    + [0x2028, 0x2029, 0x202e]
}

fn char_of(code: Int) -> Char { Char.of(u32(code)) else panic("it's a character") }

test "each control character is spelled out once, wherever it is, and nothing is cut off" {
  long = "é".repeat(2000)
  for code in control_codes() {
    (given, shown) = ("{long}{char_of(code)}", "{long}\\u\{{code.to_radix(16, 1)}}")
    key = CallKey { caller: "a{given}", callee: "b{given}", id: "c{given}" }
    call = "call from a{shown} to b{shown} with the id c{shown}"
    expect "{Refusal.no_open_call(key)}" == "there is no open {call}"
    expect "{Refusal.branches_differ(key)}"
      == "a {call} is left open in one branch and not in another"
    expect "{TraceError { line_number: 1, problem: :refused(:no_open_call(key)) }}"
      == "line 1: there is no open {call}"
    expect "{TraceError { line_number: 1, problem: :malformed(given) }}" == "line 1: {shown}"
  }
}

test "a refusal shows a name as the drawing does" {
  name: Str = each("a\u{1b}[2J", "\t\u{7f}\u{9b}", `a\u{1b}`, `C:\users "x"`, "名前")
  var writer = Writer.new([name]), text = ""
  writer.reply(name, "Web", "") catch e { text = "{e}" }
  shown = writer.finish().to_drawing().lines()[1].trim_chars(ascii_set(" |"))
  expect text == "there is no open call from Web to {shown}"
}

test "no control character gets into an error from anywhere in a trace, raw or escaped" {
  line = `{"kind":"reply","from":"A","to":"B","label":"ok","id":7,"at":{"s":1}}`
  for code in control_codes() {
    for inserted in ["{char_of(code)}", "\\u{code.hex(4)}"] {
      for at in 0..=line.size {
        var writer = Writer.new(), text = ""
        writer.add_trace("{line[..at]}{inserted}{line[at..]}") catch e { text = "{e}" }
        expect text.starts_with("line ") and is_one_safe_line(text)
      }
    }
  }
}

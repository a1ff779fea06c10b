// Reads both outputs as a person would, and expands their loops. That has to give the original
// steps, with their marks. Each step is written as a line such as "A->>B: ask".

import random
import seqdiagram { Diagram, Step, Writer }
import ./scripts { nested_diagram, random_diagram, varied_diagram }

fn line_of(step: Step) -> Text {
  match step {
    :call(message, :answered) => "{message.from}->>{message.to}: {message.label}"
    :call(message, :unanswered) => "{message.from}-x{message.to}: {message.label} (unanswered)"
    :call(message, :maybe_unanswered) =>
      "{message.from}->>{message.to}: {message.label} (may go unanswered)"
    :reply(message, _) => "{message.from}-->>{message.to}: {message.label}"
    :give_up(message, _) => "{message.to}--x{message.from}: {message.label} (no reply)"
    :note(note) => "Note over {note.first}: {note.text}"
    :begin(:optional, label) => "opt {label}"
    :begin(:alternative, label) => "alt {label}"
    :begin(:parallel, label) => "par {label}"
    :branch(:parallel, label) => "and {label}"
    :branch(_, label) => "else {label}"
    :end(_) => "end"
  }
}

// `start` is where a loop's body starts among the expanded lines. A block has no count.
data Frame { start: Int, count: Int? }

fn expand_loops(lines: [Text]) -> List<Text> {
  var expanded = List<Text>(), frames = List<Frame>()
  for line in lines {
    match line.words().list() {
      ["loop", count, "times"] => {
        frames.push(Frame { start: expanded.size, count: count.to_int() else panic("no count") })
        continue
      }
      ["opt" | "alt" | "par", ..] => frames.push(Frame { start: expanded.size, count: none })
      ["end"] => {
        frame = frames.pop() else panic("there is nothing to end")
        if frame.count is some(count) {
          body = expanded.split_off(frame.start)
          for _ in 0..count { expanded.extend(body) }
          continue
        }
      }
      else => {}
    }

    expanded.push(line)
  }

  expanded
}

fn read_description(description: Str) -> List<Text> {
  var names = Map<Text, Text>(), lines = List<Text>()
  for line in description.lines() {
    match line.words().list() {
      ["participant", id, "as", name] => names[id] = name
      ["sequenceDiagram"] | ["activate" | "deactivate", _] => {}
      else => {
        var named: Text = line.trim()
        for id, name in names { named = named.replace(id, name) }
        lines.push(named)
      }
    }
  }

  lines
}

// The names have to be single capitals, and the labels those that the scripts use.
fn read_drawing(drawing: Str) -> List<Text> {
  rows = drawing.lines()
  if rows.is_empty() { return [] }
  var lines = List<Text>()
  for at, row in rows {
    text = row.trim_chars(ascii_set(" :|#"))
    if text.starts_with("+= ") or text.starts_with("+. ") {
      lines.push(text[3..].cut(']').0.replace("[", ""))
    } else if text.starts_with("+=") {
      lines.push("end")
    } else if text.starts_with("hm") {
      column = row.find_bytes(text) else panic("just seen")
      lines.push("Note over {name_near(rows[1], column + text.size / 2 - 1)}: {text}")
    } else if text.words().first() is some("ask" | "tell" | "late") {
      lines.push("{read_arrow(rows[1], rows[at + 1], rows[at + 2])}: {text}")
    }
  }

  lines
}

// An arrow from a participant to itself turns at a dot, and has its head on the row below.
fn read_arrow(names: Str, row: Str, below: Str) -> Text {
  is_to_self = row.has('.')
  headed = if is_to_self { below } else { row }
  drawn = headed.trim_chars(ascii_set(" :|#"))
  left = headed.find_bytes(drawn) else panic("just seen")
  right = if is_to_self { left } else { left + drawn.size - 1 }
  (from, to) = if drawn[0] is '<' | 'x' { (right, left) } else { (left, right) }
  shaft = if drawn.has(' ') { "--" } else { "-" }
  head = if headed[to] == 'x' { "x" } else if headed[to] is '<' | '>' { ">>" } else { "?" }
  "{name_near(names, from)}{shaft}{head}{name_near(names, to)}"
}

// The name whose lifeline is at most two columns away, since a dashed line may end in a gap.
fn name_near(names: Str, column: Int) -> Text {
  names[column - 2..].first_bytes(5).trim_chars(ascii_set(" |"))
}

fn expect_to_read_back(diagram: Diagram) {
  expected = diagram.steps().map(line_of)
  folded = diagram.fold_loops()
  expect expand_loops(read_description(folded.to_mermaid())) == expected
  expect expand_loops(read_drawing(folded.to_drawing())) == expected
}

test "both outputs show every step and mark, once their loops are expanded" {
  var rng = random.new(11)
  for _ in 0..500 { expect_to_read_back(random_diagram(edit rng)) }
  for _ in 0..100 { expect_to_read_back(nested_diagram(edit rng)) }
}

test "so they do when a loop with a large count is inside another" {
  var writer = Writer.new()
  for _ in 0..12 {
    writer.note("A", "hm")
    for _ in 0..300 { writer.call("A", "B", "ask") }
  }

  expect_to_read_back(writer.finish())
}

test "a message with no label still shows its mark" {
  var writer = Writer.new()
  writer.call("A", "B", "")
  writer.begin_alternative("")
  writer.reply("B", "A", "")
  writer.branch("")
  writer.give_up("A", "B", "")
  writer.end()
  writer.call("A", "B", "")
  diagram = writer.finish()
  mark = each("(may go unanswered)", "(no reply)", "(unanswered)")
  expect diagram.to_mermaid().count(mark) == 1 and diagram.to_drawing().count(mark) == 1
}

// Whether a line that's shown is true of the one that was written. Outside braces they have to be
// the same. Braces stand for one word, which they have to list unless they only give a number.
fn is_true_of(shown: Str, written: Str) -> Bool {
  var shown_left = shown, written_left = written
  while shown_left.cut('{') is (fixed, some(after)) {
    (list, rest) = after.cut('}')
    from_value = written_left.strip_prefix(fixed) else return false
    value = from_value.words().first() else return false
    if not list.ends_with(" values") and not list.split_text(", ").has(value) { return false }
    shown_left = rest else return false
    written_left = from_value[value.size..]
  }

  shown_left == written_left
}

expect is_true_of(`ask {1, 2} of {9 values} x`, "ask 2 of 7 x")
expect not is_true_of(each(`ask {1, 3} x`, `ask 1 x`, `ask {1, 2} y`, `ask {1, 2}`), "ask 2 x")

test "a loop of exchanges that are alike hides no difference in either output" {
  var rng = random.new(12), with_lists = 0, with_numbers = 0
  for _ in 0..800 {
    var forms: List<Text> = if rng.below(4) == 0 {
      ["* 1 in v2", "* 1 in v3", "* 1 in 2 3"]
    } else {
      []
    }

    for _ in 0..rng.between(2, 12) { forms.push("* {rng.below(2)} in {rng.below(20)}ms") }
    diagram = varied_diagram(edit rng, forms)
    written = diagram.steps().map(line_of)
    folded = diagram.fold_alike()
    shown = expand_loops(read_description(folded.to_mermaid()))
    expect shown == expand_loops(read_drawing(folded.to_drawing())) and shown.size == written.size
    for at, line in shown { expect is_true_of(line, written[at]) }
    if shown.any(line => line.contains("ms}")) { with_lists += 1 }
    if shown.any(line => line.contains("values}")) { with_numbers += 1 }
  }

  expect with_lists > 100 and with_numbers > 50
}

// Whether a shortened line admits to every difference among the lines that it stands for. `whole`
// is how it's shown with no limit, where the only braces are around values that differ.
fn admits_differences(shortened: Str, whole: Str) -> Bool {
  (kept, after) = shortened.cut_text("...")
  mark = after else return shortened == whole
  if mark.starts_with("}") {
    start = kept.strip_suffix(`{`) else return false
    left_out = whole.strip_prefix(start) else return false
    start.count(`{`) == start.count("}") and left_out.has('{') and whole.ends_with(mark[1..])
  } else {
    left_out = whole.strip_prefix(kept) else return false
    not left_out.has('}') and whole.ends_with(mark)
  }
}

expect admits_differences(each(`ask {...}`, `ask {1, 2} ...`), `ask {1, 2} of all`)
expect not admits_differences(each(`ask ...`, `ask {1...`, `ask {1, 2} {...}`), `ask {1, 2} of all`)

test "nor does a limit hide one, or change anything but the ends of the lines" {
  var rng = random.new(13), with_plain_dots = 0, with_braces = 0
  for _ in 0..800 {
    forms =
      List.filled_by(rng.between(1, 4), _ => "* {rng.below(2)} in {rng.below(3)}ms, and then some")
    folded = varied_diagram(edit rng, forms).fold_alike()
    limit = rng.between(10, 40)
    whole = read_description(folded.to_mermaid())
    shown = read_description(folded.to_mermaid(limit))
    expect shown == read_drawing(folded.to_drawing(limit)) and shown.size == whole.size
    for at, line in shown { expect admits_differences(line, whole[at]) }
    if shown.any(line => line.has('}') and line.ends_with("...")) { with_plain_dots += 1 }
    if shown.any(line => line.contains(`{...}`)) { with_braces += 1 }
  }

  expect with_plain_dots > 50 and with_braces > 50
}

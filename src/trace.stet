// Reads a recorded trace, which has one JSON object on each line.

import json { Json }
import ./refusal { Refusal }
import ./spelling { spell_out }
import ./steps { Message, Step }

pub type EntryKind = call | reply | give_up

pub data Entry { kind: EntryKind, from: Text, to: Text, label: Text, id: Text? }

EntryKind is Json

// The first line of a trace is number 1.
pub data TraceError { line_number: Int, problem: TraceProblem }

pub type TraceProblem = malformed(Text) | refused(Refusal)

TraceError is Shown {
  fn text(self) -> Text {
    match @problem {
      :malformed(reason) => "line {@line_number}: {spell_out(reason)}"
      :refused(refusal) => "line {@line_number}: {refusal}"
    }
  }
}

// Other fields, such as a time, are skipped.
pub fn parse_entry(line: Str) -> Entry fails json.Error {
  fields = json.parse(line)
  entry = Entry {
    kind: fields.at("kind").decode<EntryKind>(),
    from: fields.at("from").text(),
    to: fields.at("to").text(),
    label: text_or_number(fields, "label") else "",
    id: text_or_number(fields, "id"),
  }

  if json.has_lone_surrogate(line) { refuse_half_pairs(fields) }
  entry
}

// Half a surrogate pair is read as U+FFFD, which would make different names or ids the same. A
// label may have one, since recorders often cut a label inside an emoji.
fn refuse_half_pairs(fields: json.Doc) fails json.Error {
  for name in ["from", "to", "id"] {
    field = fields.at(name)
    if json.has_lone_surrogate(field.json()) { fail field.error("has half a surrogate pair") }
  }
}

// A number is kept as it was written, since converting it could round it or change how it looks.
fn text_or_number(fields: json.Doc, name: Str) -> Text? fails json.Error {
  if fields.member(name) is :number(digits) { copy digits } else { fields.at(name).opt_text() }
}

// Whether a step is of the entry's kind, and has its message.
pub spec fn is_step_of(step: Step, entry: Entry) -> Bool {
  expected = Message { from: entry.from, to: entry.to, label: entry.label }
  match entry.kind {
    :call => step is :call(message, _) and message == expected
    :reply => step is :reply(message, _) and message == expected
    :give_up => step is :give_up(message, _) and message == expected
  }
}

// Whether `after` has the steps of `before`, and then one for each line that isn't blank, in order.
pub spec fn adds_lines(before: [Step], after: [Step], lines: [Str]) -> Bool {
  line = lines.last() else return after == before
  if line.is_blank() { return adds_lines(before, after, lines[..lines.size - 1]) }
  after.last() is some(step)
    and parse_entry(line) returns entry
    and is_step_of(step, entry)
    and adds_lines(before, after[..after.size - 1], lines[..lines.size - 1])
}

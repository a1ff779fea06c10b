// Reads a recorded trace, which has one JSON object on each line.

import json { Json }
import ./refusal { Refusal }

pub type EntryKind = call | reply | give_up

pub data Entry { kind: EntryKind, from: Text, to: Text, label: Text, id: Text? }

EntryKind is Json

// The first line of a trace is number 1.
pub data TraceError { line_number: Int, problem: TraceProblem }

pub type TraceProblem = malformed(Text) | refused(Refusal)

TraceError is Shown {
  fn text(self) -> Text {
    match @problem {
      :malformed(reason) => "line {@line_number}: {reason}"
      :refused(refusal) => "line {@line_number}: {refusal}"
    }
  }
}

// Other fields, such as a time, are skipped.
pub fn parse_entry(line: Str) -> Entry fails json.Error {
  fields = json.parse(line)
  Entry {
    kind: fields.at("kind").decode<EntryKind>(),
    from: fields.at("from").text(),
    to: fields.at("to").text(),
    label: fields.at("label").opt_text() else "",
    // A number is kept as it was written, since an id may be too large for an Int.
    id: if fields.member("id") is :number(digits) {
      copy digits
    } else {
      fields.at("id").opt_text()
    },
  }
}

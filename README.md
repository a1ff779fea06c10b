# seqdiagram
A Stet package that turns calls, replies and notes into a text sequence diagram. It pairs replies
with calls, tracks who is active, nests blocks, and folds repeated exchanges into counted loops.

Add it to your program with `stet add PATH/TO/THIS/FOLDER docs/seqdiagram`. It needs no permissions.

```stet
import docs/seqdiagram { Writer }

fn main() {
  var writer = Writer.new()
  writer.call("Web", "Shop", "order")
  for _ in 0..3 {
    writer.call("Shop", "Bank", "paid yet?")
    writer.reply("Bank", "Shop", "no")
  }

  writer.reply("Shop", "Web", "try later")
  writer.call("Web", "Shop", "bye")

  diagram = writer.finish().fold_loops()
  Console.print(diagram.to_drawing())
}
```
```text
  +-----+           +------+    +------+
  | Web |           | Shop |    | Bank |
  +-----+           +------+    +------+
     | order            |           |
     |----------------->#           |
+= loop [3 times] ======#===========|=====+
:    |                  # paid yet? |     :
:    |                  #---------->#     :
:    |                  #        no #     :
:    |                  #<- - - - - #     :
+====|==================#===========|=====+
     |        try later #           |
     |<- - - - - - - - -#           |
     | bye (unanswered) |           |
     |-----------------x#           |
  +-----+           +------+    +------+
  | Web |           | Shop |    | Bank |
  +-----+           +------+    +------+
```
A lifeline is `#` while its participant is active. demo/main.stet is a longer example, with blocks
and a recorded trace.

## Writing a diagram
| Call on a `Writer` | What it does |
|-|-|
| `Writer.new(participants = [])` | Participants stand in the order of their first mention, starting with these. |
| `call(from, to, label, id = none)` | Adds a call, which makes `to` active. |
| `reply(from, to, label, id = none)` | Answers the newest open call from `to` to `from` with the same id. |
| `give_up(from, to, label, id = none)` | Closes `from`'s call with no reply, as a timeout does. |
| `note(over, text)`, `note_across(first, last, text)` | Adds a note. Notes and labels can have several lines. |
| `begin_alternative(condition)` | Begins a block whose branches all have to leave the same calls open. |
| `begin_optional(condition)` | Begins a block that has to leave open what it found open. |
| `begin_parallel(label)` | Begins a block whose branches can't answer each other's calls. |
| `branch(label)`, `end()` | Starts the next branch of the innermost block, or ends that block. |
| `add_trace(lines)` | Adds the messages of a recorded trace. |
| `active()` | Lists the participants that are active now. |
| `finish()` | Returns the `Diagram`, if every block has ended. |

A step that breaks a rule fails with a `Refusal`, such as `:no_open_call` or `:branches_differ`, and
you can go on writing. If one branch replies and another times out, end the second with `give_up`.

A trace has one JSON object on each line. `kind` is `call`, `reply` or `give_up`, `label` and `id` are
optional, and other fields are skipped. Give ids if replies can come out of order.

    {"kind": "call", "from": "Shop", "to": "Bank", "label": "charge", "id": 1}
    {"kind": "reply", "from": "Bank", "to": "Shop", "label": "accepted", "id": 1}

A bad line fails with a `TraceError` that has its number. The lines before it stay added.

## Using a diagram
| Call on a `Diagram` | What it returns |
|-|-|
| `fold_loops()` | The diagram with each back-to-back repeat of an exchange replaced by a loop. Loops can nest. |
| `to_drawing()` | A plain text drawing, for a fixed-width font. |
| `to_mermaid()` | A line-based description, in Mermaid's `sequenceDiagram` syntax. |
| `steps()` | Every step in order, with the loops expanded. |
| `active_periods()` | When each participant is active, as indexes into `steps()`. |
| `participants`, `items` | Fields with the names, and with the steps and loops, for an output of your own. |

A call that gets no reply is marked `(unanswered)`, and its arrow ends in a cross. One that gets a
reply in only some branches is marked `(may go unanswered)`.

Reading, folding and writing out 500,000 messages takes under two seconds, in about 300 MB. Each
branch of a block also takes time for each call that's open at it, so 5,000 blocks among thousands of
open calls take about four seconds. `give_up` closes a call that will never be answered.

## What's proved
- Folding a diagram and expanding its loops gives back the same steps in the same order. The search
  for repeats isn't proved, so each repeat that it finds is checked on every call.
- A reply is refused exactly when the writer has no open call for it, and otherwise closes just one.
- A branch of an alternative can end exactly when it leaves as many calls open, for each caller,
  callee and id, as the branch before it did. So they leave the same participants active. An optional
  block is held in the same way to what was open at its start.
- A refused `reply`, `give_up`, `branch` or `end` changes nothing.
- In a finished diagram, a call's outcome is `:unanswered` exactly when no reply was paired with it,
  and finishing changes nothing else about the steps.

## What's only tested
- Which calls are open in and after nested and parallel blocks, which one a reply is paired with,
  and which may go unanswered. These are compared with a model that follows every way through.
- That every repeat is found, and that a loop never parts a call from its reply or cuts a block.
  These are compared with a search that tries everything.
- Active periods, reading traces, both outputs with their marks, and that nothing panics.
- The description is checked against expected text, but hasn't been run through Mermaid itself.

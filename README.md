# seqdiagram
This Stet package helps you document how services talk. You give it their calls and replies, from a
recorded trace or by hand, and it returns a sequence diagram as text. It pairs each reply with its
call, shows who is busy, and folds repeated exchanges into counted loops.

## From a trace to a diagram
1. Make a program with `stet new DIR tool empty`, or use one that you have.
2. In its folder, run `stet add PATH/TO/THIS/FOLDER docs/seqdiagram`. The package needs no permissions.
3. Put this in src/main.stet, and run `stet run src/main.stet`.

```stet
import docs/seqdiagram { Writer }

const recorded = `
  {"kind": "call", "from": "Web", "to": "Shop", "label": "order", "id": 1}
  {"kind": "call", "from": "Shop", "to": "Bank", "label": "paid yet?", "id": 2}
  {"kind": "reply", "from": "Bank", "to": "Shop", "label": "no", "id": 2}
  {"kind": "call", "from": "Shop", "to": "Bank", "label": "paid yet?", "id": 3}
  {"kind": "reply", "from": "Bank", "to": "Shop", "label": "no", "id": 3}
  {"kind": "reply", "from": "Shop", "to": "Web", "label": "try later", "id": 1}
  {"kind": "call", "from": "Web", "to": "Shop", "label": "bye", "id": 4}
  `

fn main() -> u8 {
  var writer = Writer.new()
  writer.add_trace(recorded) catch e {
    Log.line("can't read the trace: {e}")
    return 1
  }

  diagram = writer.finish().fold_loops()
  Console.print(diagram.to_drawing())
  Console.print(diagram.to_mermaid())
  0
}
```
It first prints the *drawing*, which is for a fixed-width font. A lifeline is `#` while its
participant is *active*, which means that it's working on a call.
```text
  +-----+           +------+    +------+
  | Web |           | Shop |    | Bank |
  +-----+           +------+    +------+
     | order            |           |
     |----------------->#           |
+= loop [2 times] ======#===========|=====+
:    |                  # paid yet? |     :
:    |                  #---------->#     :
:    |                  #        no #     :
:    |                  #<- - - - - #     :
+====|==================#===========|=====+
     |        try later #           |
     |<- - - - - - - - -#           |
     | bye (unanswered) |           |
     |-----------------x#           |
  +-----+           +------+    +------+
  | Web |           | Shop |    | Bank |
  +-----+           +------+    +------+
```
Then it prints the *description*, which is the same diagram in Mermaid's `sequenceDiagram` syntax.
```text
sequenceDiagram
  participant p1 as Web
  participant p2 as Shop
  participant p3 as Bank
  p1->>p2: order
  activate p2
  loop 2 times
    p2->>p3: paid yet?
    activate p3
    p3-->>p2: no
    deactivate p3
  end
  p2-->>p1: try later
  deactivate p2
  p1-xp2: bye (unanswered)
  activate p2
  deactivate p2
```
`fold_loops` folds only exact repeats. If your labels hold ids or times, use `fold_alike`, which is
explained below. demo/main.stet is a longer example, which mixes a trace with blocks.

## Traces
A trace has one JSON object on each line. `kind` is `call`, `reply` or `give_up`, `label` and `id` are
optional, and other fields are skipped. A give-up says that the caller, in `from`, stopped waiting.

A label or an id may be a number, which is read as the text that it was written with. So `200` and
`"200"` are the same, and the ids `7` and `7.0` differ. `from` and `to` have to be strings.

A bad line fails with a `TraceError` that has its number. The lines before it stay added. A line with
`NaN` or a duplicate key is refused, even if that's in a field that would be skipped. Only objects
that are nested over 100 deep aren't searched for duplicate keys.

A line is refused as malformed if its `from`, `to` or `id` has half a surrogate pair, such as
`"\ud800"`, and the error names the field. In a label, such a half is read as U+FFFD, since recorders
often cut a label inside an emoji. In a field that's skipped, it does no harm.

## How replies are paired with calls
A call is *open*, and keeps its callee active, until it's answered or given up, or else to the end of
the diagram. A reply answers the newest open call that went the other way and has the same id. A reply
without an id answers only a call without one. If there's no such call, the reply is refused.

- **Give ids whenever two calls from one participant to another can be open at once,** even if the
  replies come in order. Without ids, the first reply is taken to answer the newest call.
- Neither output shows which of several open calls a reply answers. Ids are only for pairing.
- A reply that comes after its call was given up is refused, and so stops a trace. But if another such
  call is open, such as a retry with no id, the late reply answers that one.
- In a parallel block, a reply passes over a call that an earlier branch may have answered, even if
  that's the newest. So only one branch can answer each call from before the block.

A call that gets no reply is marked `(unanswered)`, and its arrow ends in a cross. One that gets a
reply in only some branches is marked `(may go unanswered)`.

## Writing by hand, with blocks
A *step* is a message, a note, or a block's start, next branch or end. A step that breaks a rule fails
with a `Refusal`, such as `:no_open_call` or `:branches_differ`, and you can go on writing.

```stet
import docs/seqdiagram { Writer }

fn main() {
  var writer = Writer.new()
  writer.call("Web", "Shop", "order")
  writer.begin_alternative("in stock")
  writer.reply("Shop", "Web", "ok")
  writer.branch("too slow")

  // The first branch closed the call and this one hasn't, so the block can't end yet.
  writer.end() catch e { Console.print("refused: {e}") }
  writer.give_up("Web", "Shop", "5s")
  writer.end()
  Console.print(writer.finish().to_drawing())
}
```
```text
refused: a call from Web to Shop is left open in one branch and not in another
  +-----+                    +------+
  | Web |                    | Shop |
  +-----+                    +------+
     | order (may go unanswered) |
     |-------------------------->#
+= alt [in stock] ===============#=====+
:    |                        ok #     :
:    |<- - - - - - - - - - - - - #     :
+. else [too slow] ..............#.....+
:    |             5s (no reply) #     :
:    |x- - - - - - - - - - - - - #     :
+====|===========================|=====+
  +-----+                    +------+
  | Web |                    | Shop |
  +-----+                    +------+
```

| Call on a `Writer` | What it does |
|-|-|
| `Writer.new(participants = [])` | Participants stand in the order of their first mention, starting with these. |
| `call(from, to, label, id = none)` | Adds a call, which makes `to` active. |
| `reply(from, to, label, id = none)` | Answers the newest open call from `to` to `from` with the same id. |
| `give_up(from, to, label, id = none)` | Closes `from`'s call with no reply, as a timeout does. |
| `note(over, text)`, `note_across(first, last, text)` | Adds a note. Notes and labels can have several lines. |
| `begin_alternative(condition)` | Begins a block whose branches all have to leave the same calls open. |
| `begin_optional(condition)` | Begins a block that has to leave open what it found open. |
| `begin_parallel(label)` | Begins a block whose branches can't answer each other's calls. |
| `branch(label)`, `end()` | Starts the next branch of the innermost block, or ends that block. |
| `add_trace(lines)` | Adds the messages of a recorded trace. |
| `active()` | Lists the participants that are active now. |
| `finish()` | Returns the `Diagram`, if every block has ended. |

If one branch replies and another times out, end the second with `give_up`, as the example does.

An alternative with two or more branches is taken to cover every case. One that ends with a single
branch may be skipped, so it's ended, paired and marked as an optional block is, though it's still
shown as `alt`. If its `end` is refused, you can still give it another branch.

The text of a `Refusal` or a `TraceError` is one line that's safe to print. Each control character or
line break in it is spelled out, as in `\u{1b}`. The names and the id in its `CallKey` are just as
they were given.

## Using a diagram
| Call on a `Diagram` | What it returns |
|-|-|
| `fold_loops()` | The diagram with each back-to-back repeat of an exchange replaced by a loop. |
| `fold_alike(prefixes = [])` | The same, but the exchanges of a loop may differ in their values, such as ids. |
| `to_drawing(max_label_width = none)` | The drawing. A limit shortens long labels. |
| `to_mermaid(max_label_width = none)` | The description, with the same limit. |
| `steps()` | Every step in order, with the loops expanded. |
| `active_periods()` | When each participant is active, as indexes into `steps()`. |
| `participants`, `items` | Fields with the names, and with the steps and loops, for an output of your own. |

In the drawing, all the lines of a note or a label start in the same column, so they keep their
indentation. The widest line, as it's shown, is centered in its box or stands next to the sender's lifeline.

Hebrew, Arabic and other right-to-left text stays in its own place in the drawing, and reads from right
to left there. For that, a name or a line that has such letters or Arabic digits gets invisible direction
marks, which take no columns: U+2066 and U+200E before it, and U+2069 after it. The description gets
none, and marks that you wrote yourself are spelled out in both outputs, as in `\u{200f}`.

## Folding repeats
An *exchange* is a stretch of steps that parts no call from its reply or give-up, and cuts no block.
Even a lone note or a call that's left open is one. `fold_loops` replaces an exchange that comes two or
more times in a row with a loop, and each of those times is a *round*. Loops can nest.

Two exchanges are repeats if their participants, labels, pairing and marks are the same. The ids that
paired them don't count.

## Folding exchanges that differ only in their values
A recorded trace seldom repeats exactly, since its labels hold ids. `fold_alike` folds it anyway, and
loses nothing: `steps()` and `active_periods()` stay as they were. Either way of folding can be applied
to a folded diagram, and starts from its expanded steps.

```stet
import docs/seqdiagram { Writer }

const recorded = `
  {"kind": "call", "from": "Shop", "to": "Stock", "label": "GET /users/ann/items/17?n=5"}
  {"kind": "reply", "from": "Stock", "to": "Shop", "label": "200 in 8ms"}
  {"kind": "call", "from": "Shop", "to": "Stock", "label": "GET /users/bob/items/18?n=5"}
  {"kind": "reply", "from": "Stock", "to": "Shop", "label": "200 in 11ms"}
  {"kind": "call", "from": "Shop", "to": "Stock", "label": "GET /users/ann/items/19?n=5"}
  {"kind": "reply", "from": "Stock", "to": "Shop", "label": "200 in 8ms"}
  {"kind": "call", "from": "Shop", "to": "Stock", "label": "GET /users/eve/items/20?n=5"}
  {"kind": "reply", "from": "Stock", "to": "Shop", "label": "503 in 900ms"}
  `

fn main() {
  var writer = Writer.new()
  writer.add_trace(recorded)
  Console.print(writer.finish().fold_alike(["/users/"]).to_drawing())
}
```
```text
  +------+                                       +-------+
  | Shop |                                       | Stock |
  +------+                                       +-------+
+= loop [3 times] ===================================|=====+
:     | GET /users/{ann, bob}/items/{17, 18, 19}?n=5 |     :
:     |--------------------------------------------->#     :
:     |                           200 in {8ms, 11ms} #     :
:     |<- - - - - - - - - - - - - - - - - - - - - - -#     :
+=====|==============================================|=====+
      | GET /users/eve/items/20?n=5                  |
      |--------------------------------------------->#
      |                                 503 in 900ms #
      |<- - - - - - - - - - - - - - - - - - - - - - -#
  +------+                                       +-------+
  | Shop |                                       | Stock |
  +------+                                       +-------+
```

**Values** are found in the labels of calls, replies and give-ups, and in notes, in the text as you gave
it. A *word* is a longest run of ASCII letters, digits, and dots that stand between two digits. These
are values:
- A word that begins with a digit, such as `17`, `12.50` or `8ms`.
- A word that has a digit, and no letters but a to f in either case, such as `f3a9`. `v2` isn't one.
- A UUID, which is five words of 8, 4, 4, 4 and 12 hex digits, joined by hyphens. It's one value.
- A word that comes straight after one of your `prefixes`, such as `/users/` or `cus_`. They're matched
  exactly, anywhere in the text, and an empty one is ignored.

But a word of exactly three digits at the very start of a reply's label is a status code, and never a
value. That keeps a failure from being folded in with the successes.

Two texts are *alike* if they have values at the same places, and all the rest is the same. Only such
texts may differ between a loop's rounds. Participants, blocks' labels, pairing and marks may not.

**What the rules miss.** No rule can tell every id from every name.
- An id that begins with a letter, such as `ann`, `x7Qk` or `deadbeef`, needs a prefix, unless it's hex
  and has a digit. So a long list of random ids can be broken by the odd one that doesn't qualify.
- A prefix covers one word, and has to end where the word begins. So `/users/` finds only `ann` in
  `/users/ann-lee` and `jos` in `/users/josé`, and `cus` finds nothing in `cusAnn`.
- A sign isn't part of a value, and a comma parts two. So `-5` isn't like `5`, nor `1,200` like `900`.
- Some names pass for values, such as `2fa`, `e2e` and `ec2`. They're still shown if they differ.
- A status code anywhere else is a value, so `status 503` is folded with `status 200`. And a count that
  starts a reply is taken for a status code if it has three digits, so `250 rows` isn't like `25 rows`.

**What's shown.** A line in a loop stands for one step in each round of every loop around it. Where
those all have the same value, it's shown plainly. Otherwise the different values are listed once each,
in the order that they first occur, as in `{17, 18, 19}`. They're compared as text, so `7` and `07`
differ. If that list would be over 24 characters, braces included, their number is shown, as in
`{40 values}`. Braces that you wrote yourself are shown as they are, so they can look like a list.

**For an output of your own,** the steps in a `Loop`'s `body` have the text that's shown. If the step at
`body[i]` stands for texts that differ, `own_texts.get(i)` has them: one for each round of every loop
around it, in order. So in a loop of 3 inside a loop of 2 there are six, and the first three are from
the outer loop's first round. If it's none, every round has just the text that's shown.

## Shortening long labels
One long label makes the whole drawing wide. Give `to_drawing` or `to_mermaid` a `max_label_width`, in
columns, to shorten what it shows. A limit under 10 counts as 10. The diagram keeps your whole text, so
you can ask again with another limit or none.

```stet
import docs/seqdiagram { Writer }

fn main() {
  var writer = Writer.new()
  writer.call("Shop", "Stock", "SELECT id, total FROM orders WHERE user_id = 7")
  writer.reply("Stock", "Shop", "3 rows")
  for id in 17..=19 {
    writer.call("Shop", "Stock", "SELECT * FROM items WHERE order_id = {id}")
    writer.reply("Stock", "Shop", "1 row")
  }

  Console.print(writer.finish().fold_alike().to_drawing(max_label_width: 20))
}
```
```text
  +------+               +-------+
  | Shop |               | Stock |
  +------+               +-------+
      | SELECT id, total ... |
      |--------------------->#
      |               3 rows #
      |<- - - - - - - - - - -#
+= loop [3 times] ===========|=====+
:     | SELECT * FROM i{...} |     :
:     |--------------------->#     :
:     |                1 row #     :
:     |<- - - - - - - - - - -#     :
+=====|======================|=====+
  +------+               +-------+
  | Shop |               | Stock |
  +------+               +-------+
```
- The limit is for each line of a note, and of the label of a call, a reply or a give-up. Names and
  blocks' labels are never shortened.
- A wider line keeps as much of its start as fits with three dots. A mark such as `(unanswered)`
  doesn't count, and follows the label whole.
- Width is measured as the drawing shows the line, so a wide character takes two columns and `\u{1b}`
  takes six. No cut is made inside a character or a spelling, or between a letter and its accent.
- The description shows the same text. Its own escapes, such as `#59;`, take no extra room.
- A loop never hides a difference. So if what's left out differs between its rounds, the dots are
  `{...}`, which counts toward the limit too. Such a line isn't cut inside a list of values, or inside
  braces of your own that look like one.

## Speed and memory
Reading, folding and writing out 500,000 messages takes about two seconds, in about 300 MB, or 450 MB
with `fold_alike`. Four uses of blocks cost much more as they grow:
- Each branch takes time for each call that's open at it. If each of 5,000 alternatives has one more
  call open, with an id of its own, they take five seconds, and 10,000 take over twenty. `give_up`
  closes a call that will never be answered.
- Blocks stay slower once many calls with ids have been open at the same time, even when all
  are answered. After 200,000 such calls, 20,000 alternatives take about ten seconds.
- If many blocks in a row may each answer a call and repeat it, each reply points back to all the
  earlier tries. 5,000 such blocks take 400 MB, and 10,000 take 1.5 GB.
- If many branches of one parallel block may each answer and repeat the same call, with no ids, the
  time grows with the cube of their number. 500 take half a second, and 2,000 nearly a minute.

## What's proved
These rules hold unless the package panics. The proofs have two limits:
- They stop short of the two outputs. What the drawing and the description show is only tested.
- The writer keeps one record of open calls for all the ways through the blocks, and "open" below means
  open in that record. That the record is right for each way taken alone is only tested.

**Writing**
- Each method that writes a step adds just the one that you asked for, and leaves the earlier ones
  alone. A refused `reply`, `give_up`, `branch` or `end` changes nothing.
- A trace adds one step for each line that isn't blank, in order, and stops before any line that it
  reports as bad. Reading a line's fields, and reporting only lines that are bad, are only tested.
- A reply or a give-up is refused exactly when there's no open call for it. Otherwise it closes the
  newest such call, is paired with just that one, and leaves the others open.
- A reply is paired only with earlier calls that went the other way, and a give-up only with calls that
  have its own sender and receiver. Each is paired with at least one.
- `active()` lists exactly the participants that are working on an open call.
- A finished call is `:unanswered` exactly when no reply is paired with it. It's `:answered` exactly
  when a reply is, no give-up is, and it isn't still open. Finishing changes nothing else in the steps.

**Blocks**
- An alternative's first branch can always be followed by another. A later one can end exactly when
  it leaves as many calls open, for each caller, callee and id, as the branch before it did. So they
  leave the same participants active. An optional block, or an alternative that ends with one branch,
  is held in the same way to what was open at its start.
- The calls that are open after a block are those that its branches left open, and if it may be
  skipped, those that were open at its start. None is lost and none is made up.
- A branch of a parallel block can't answer a call of the branches above it. It can answer any call
  from before the block that they can't have closed.

**Folding and shortening**
- Folding a diagram either way and expanding its loops gives back the same steps in the same order, each
  with exactly its own text.
- A loop hides no difference. After `fold_loops`, each step in a loop is the same in every round. After
  `fold_alike`, only the values in a label or a note may differ, and something in braces stands in
  their place. Which words are values, and what the braces list, are only tested.
- A loop has a body and at least two rounds. It never parts a call from its reply or give-up, and
  never cuts a block.
- Shortening drops no line of a label or a note, and leaves a line that fits the limit unchanged. Any
  other line becomes some of its start and then the dots. Splitting the text into lines, spelling out
  its control characters, and keeping as much as fits, are only tested.

## What's checked on every call
The proofs about loops, the newest call and a line's width rest on checks at run time, which would
panic rather than give a wrong answer. That the checks always pass is only tested.
- The search for repeats isn't proved. So folding checks that each one really repeats, exactly or but
  for its values, and that each of its rounds is a whole exchange.
- "The newest" relies on the open calls staying in the order that they were written. That's proved,
  except where a branch of a parallel block ends, and there it's checked.
- The search for where to cut a line isn't proved. So each shortened line is measured again, to check
  that it's no wider than the limit.

## What's only tested
- Refusals, pairing, who is active and which calls may go unanswered are tested for each way through
  the blocks taken alone. They're compared with a model that follows every way, on random scripts and
  on ones nested up to six deep.
- Both ways of folding are compared with a search that tries everything, to see that they find every
  repeat.
- The words that count as values or status codes, and the lists and numbers in braces, are compared
  with a slow reading of the rules, on random texts and diagrams.
- Both outputs are read back, and with their loops expanded have to show every step and mark. Awkward
  text is tried in every place that takes text.
- Right-to-left text has to move nothing else in the drawing. Random text in every place is put through
  a model of Unicode's bidirectional rules, and has to look just as it would alone.
- The lines of a note or a label have to keep their indentation, on random text and every kind of arrow.
- A long line has to be cut where a search that tries every cut says, in both outputs and on awkward
  text. Its dots have to be in braces just when they stand for a difference between rounds.
- An error's text has to be one line with no control character. That's tried on generated errors, and
  with each control character in every name and id, and at every place in a trace's line.
- A trace's names and ids have to lose no character, or else their line has to be refused. That's tried
  on every short string of awkward escapes.
- Scripts time large diagrams, to see that a parallel branch's answers don't slow its blocks, and that
  one wide line doesn't slow the other rows.
- Only tests cover the active periods and the order of the participants, and show that nothing panics.
- The description is checked against expected text, but hasn't been run through Mermaid itself.

# Reviews

## 2027-01-07, at 9e0bc0d
One bug, which depends on where the drawing is read. I found no panic, lost message or wrong pairing.

### Bug: two right-to-left names side by side change places in the drawing
- **Input:** `call("אאא", "בבבבב", "go")`, `reply("בבבבב", "אאא", "ok")`, and then `to_drawing()`.
- **Right answer:** each name stands in its own box, over its own lifeline. Rule 7 in NOTES.md says that
  no name can push the drawing out of line.
- **What it did:** wherever text follows Unicode's bidirectional rules, as in a browser, the two names
  are swapped and the lifelines aren't. So the callee seems to make the call. I saw it by putting each
  row through FriBidi, as a left-to-right line. Here A stands for א, and B for ב:

      As written          As displayed
      +-----+ +-------+   +-----+ +-------+
      | AAA | | BBBBB |   | BBBBB | | AAA |
      +-----+ +-------+   +-----+ +-------+
         | go     |          | go     |
         |------->#          |------->#

  A terminal that ignores those rules shows it as written. A direction mark in the name doesn't help,
  since it's spelled out as `\u{200e}`.

### For the owner to decide
These look deliberate, but each could mislead or stop a user.
1. **Neither output shows which call a reply answers.** A calls B with `get x` (id 1) and `get y` (id 2),
   and the replies are `200` and then `404`. Both outputs are the same whichever reply has which id.
2. **A failure can vanish into a loop.** `fold_alike` shows the replies `HTTP/1.1 200`, `201`, `204`,
   `304`, `200` and `503`, each with that start, as one line, `HTTP/1.1 {5 values}`.
3. **Blocks are held to more than SPEC.md asks.** An alternative in which A calls C in one branch, and B
   calls C in the other, is refused, though both leave just C active. So is an optional block with one
   call that expects no reply. Adding `give_up` gets that past, but draws a `(no reply)` arrow.
4. **The ticket asks for three dots, but a loop can show `{...}`.** With a limit of 20,
   `SELECT * FROM items WHERE id = 17` and `18` are shown as `SELECT * FROM i{...}`. That's the open
   question in NOTES.md.
5. **A participant that replies in one parallel branch is idle in those below,** even while it makes
   calls there. Its active period ends at that reply too.
6. **A user's own text can pass for a mark or a list.** An answered call `x (unanswered)` has the label
   of an unanswered `x`, and a loop of `{1, 2}` looks as if its rounds differ.
7. **One very wide line slows every row of a drawing,** even where the rows stay short. A self-call of
   the last participant with a label of 100,000 characters, after 100,000 messages, took 29 s for
   13 MB of output. Its description took 0.06 s. README.md doesn't list this cost.

### What I tried
All through a separate program that imports the package.
- 24,000 random scripts with nested blocks, ids and repeats. The 20,000 that could be finished agreed
  with a model of my own on both ways of folding and the lists in braces, and their Mermaid activations
  balanced. The 11,000 of those with no parallel block or refused step also agreed on pairing, marks and
  active periods, on every way through the blocks.
- 40,000 scripts of nested parallel blocks that answer and repeat one call, looking only for panics.
- 30,000 diagrams with awkward text in every place, with prefixes and limits. Every text came back
  whole, and no control character was printed. For the half without emoji or joining characters, I
  measured the rows and the shortened lines too. By hand: emoji, flags and Indic letters at the cut, and
  the largest and smallest limits.
- Traces with a byte order mark, CR LF, nulls, escaped keys, a line cut short, 300,000 keys, and a
  field nested 100,000 deep.
- 500,000 messages with UUIDs, shuffled replies or overlapping repeats took under 3 s each, and 5 s with
  1,000 prefixes. 5,000 alternatives among open calls took 4 s, as README.md says.
- Not tried: the description in Mermaid itself.

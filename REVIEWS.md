# Reviews

## 2027-01-07, at 9e0bc0d
One bug, which depends on where the drawing is read. I found no panic, lost message or wrong pairing.

### Bug: two right-to-left names side by side change places in the drawing
- **Input:** `call("אאא", "בבבבב", "go")`, `reply("בבבבב", "אאא", "ok")`, and then `to_drawing()`.
- **Right answer:** each name stands in its own box, over its own lifeline. Rule 7 in NOTES.md says that
  no name can push the drawing out of line.
- **What it did:** wherever text follows Unicode's bidirectional rules, as in a browser, the two names
  are swapped and the lifelines aren't. So the callee seems to make the call. I saw it by putting each
  row through FriBidi, as a left-to-right line. Here A stands for א, and B for ב:

      As written          As displayed
      +-----+ +-------+   +-----+ +-------+
      | AAA | | BBBBB |   | BBBBB | | AAA |
      +-----+ +-------+   +-----+ +-------+
         | go     |          | go     |
         |------->#          |------->#

  A terminal that ignores those rules shows it as written. A direction mark in the name doesn't help,
  since it's spelled out as `\u{200e}`.

### For the owner to decide
These look deliberate, but each could mislead or stop a user.
1. **Neither output shows which call a reply answers.** A calls B with `get x` (id 1) and `get y` (id 2),
   and the replies are `200` and then `404`. Both outputs are the same whichever reply has which id.
2. **A failure can vanish into a loop.** `fold_alike` shows the replies `HTTP/1.1 200`, `201`, `204`,
   `304`, `200` and `503`, each with that start, as one line, `HTTP/1.1 {5 values}`.
3. **Blocks are held to more than SPEC.md asks.** An alternative in which A calls C in one branch, and B
   calls C in the other, is refused, though both leave just C active. So is an optional block with one
   call that expects no reply. Adding `give_up` gets that past, but draws a `(no reply)` arrow.
4. **The ticket asks for three dots, but a loop can show `{...}`.** With a limit of 20,
   `SELECT * FROM items WHERE id = 17` and `18` are shown as `SELECT * FROM i{...}`. That's the open
   question in NOTES.md.
5. **A participant that replies in one parallel branch is idle in those below,** even while it makes
   calls there. Its active period ends at that reply too.
6. **A user's own text can pass for a mark or a list.** An answered call `x (unanswered)` has the label
   of an unanswered `x`, and a loop of `{1, 2}` looks as if its rounds differ.
7. **One very wide line slows every row of a drawing,** even where the rows stay short. A self-call of
   the last participant with a label of 100,000 characters, after 100,000 messages, took 29 s for
   13 MB of output. Its description took 0.06 s. README.md doesn't list this cost.

### What I tried
All through a separate program that imports the package.
- 24,000 random scripts with nested blocks, ids and repeats. The 20,000 that could be finished agreed
  with a model of my own on both ways of folding and the lists in braces, and their Mermaid activations
  balanced. The 11,000 of those with no parallel block or refused step also agreed on pairing, marks and
  active periods, on every way through the blocks.
- 40,000 scripts of nested parallel blocks that answer and repeat one call, looking only for panics.
- 30,000 diagrams with awkward text in every place, with prefixes and limits. Every text came back
  whole, and no control character was printed. For the half without emoji or joining characters, I
  measured the rows and the shortened lines too. By hand: emoji, flags and Indic letters at the cut, and
  the largest and smallest limits.
- Traces with a byte order mark, CR LF, nulls, escaped keys, a line cut short, 300,000 keys, and a
  field nested 100,000 deep.
- 500,000 messages with UUIDs, shuffled replies or overlapping repeats took under 3 s each, and 5 s with
  1,000 prefixes. 5,000 alternatives among open calls took 4 s, as README.md says.
- Not tried: the description in Mermaid itself.

## 2027-01-07, at c4c466f
A second review of the same code, so the bug above still stands. I found one more, which costs only
time, and only on a large diagram. I found no panic or lost message.

### Bug: blocks take minutes in a parallel branch that has answered many earlier calls
- **Input:** A makes 10,000 calls to B, each with an id of its own. Then `begin_parallel`, and the 10,000
  replies, so that no call is open. Then, in that same branch, 10,000 optional blocks with one note
  each. Then a second branch with one note, and `end`.
- **Right answer:** about as fast as the same steps without the parallel block. NOTES.md accepts the
  costs that README.md lists for blocks, but this is none of those three. No call is open at any of
  the optional blocks, and none is repeated.
- **What it did:** writing the steps took over two minutes. A few hundred blocks are enough, if there
  are more calls.

  | Calls | Optional blocks | With the parallel block | Without it |
  |-|-|-|-|
  | 1,000 | 1,000 | 0.6 s | under 0.1 s |
  | 5,000 | 5,000 | 25 s | 0.1 s |
  | 10,000 | 10,000 | 142 s | 0.2 s |
  | 200,000 | 400 | 155 s | 0.6 s |

### For the owner to decide
These follow the written rules, but each could mislead or stop a user.
1. **Replies that come in order need ids too, though README.md suggests that they don't.** It says "Give
   ids if replies can come out of order". With no ids, A calls B with `GET /a` and then `GET /b`, and
   B replies just once, with `body of a`. The newest call takes the reply, so `GET /a` is marked
   `(unanswered)`, and `GET /b` isn't. A pipelined connection that's cut short gives such a trace.
2. **A reply that comes after its timeout stops a trace.** `call`, `give_up` and `reply`, all with the
   id 1, is refused at the reply, and `add_trace` reads no further. With no ids, and a retry before the
   late reply, that reply is taken as the retry's.
3. **In a parallel block, a reply can pass over the newest open call.** A calls B with `first` and
   `second`. One branch has an optional block that replies and calls again, and the next branch replies
   `done`. That always answers `first`, even on the way that skips the optional block, where `second` is
   the newest. So `second` is marked `(may go unanswered)`, and `first` isn't. NOTES.md has this rule,
   but README.md's table says only that a reply answers the newest open call.
4. **Each line of a note is centered by itself,** so JSON or code in a note loses its indentation in the
   drawing.
5. **Half a surrogate pair in a trace is read as U+FFFD, with no error.** That changes a label that a
   recorder cut inside an emoji, and a reply with the id `"\ud801"` answers a call with `"\ud800"`.
6. **Blocks stay slower after many calls were open at once,** even when all have been answered. After
   200,000 such calls with ids, 20,000 small alternatives took 11 s. README.md doesn't list this cost.

### What I tried
All through a separate program that imports the package, and where the first review didn't look.
- 60,000 scripts with nested parallel blocks and no ids, against a model of my own that takes each way
  alone. It agreed on which scripts have a refused step. Pairing or marks differed in 270, and each of
  those had a branch that may have replaced an earlier call, as in item 3.
- 43,000 folded diagrams with blocks. At each message, the first time round, the lifelines and the
  description's activations agreed with `active_periods()`.
- 40,000 diagrams whose values touch accents, emoji, backslashes, braces and line breaks, folded and
  then shortened. No cut broke a character, a spelling or a list, and no plain dots hid a list.
- The width of each character from U+00A0 to U+1FFFF, against the C library's. They differ on 146 rare
  ones, such as trigrams. Thai, Hindi, Tamil, and decomposed Korean, Japanese and Vietnamese text were
  measured and cut rightly.
- 27 odd traces, such as two objects on a line, an array, a comment, and two traces joined.
- Notes of 300,000 backslashes, joiners, flags and the like, 100,000 participants in a description,
  100,000 unanswered calls before blocks, and blocks nested 20,000 deep. Each took under 2 s.
- README.md's three examples print just what it shows.
- Not tried: the description in Mermaid itself.

# Notes

## Rules that must always hold
1. Expanding the loops gives me back all my messages and notes in order, each with exactly the text
   that I wrote.
2. A reply without an open call is refused, whichever way through the blocks leads to it. Skipping an
   optional block, or an alternative with one branch, is one of those ways.
3. Every call that goes unanswered on some such way is marked, and no other call is.
4. All branches of an alternative leave the same calls open, ids included, and so the same
   participants active. An optional block, or an alternative that ends with one branch, leaves open
   what it found open.
5. A refused step leaves my diagram as it was.
6. A loop holds whole exchanges. It never parts a call from its reply, or cuts a block in two.
7. No name or label can add a statement to the description, or push the drawing out of line. None moves
   another, or a lifeline, whichever way its script runs.
8. The text of an error is one line with no control character, whatever the names, the ids or the
   trace hold.
9. A loop never hides a difference. Whatever differs between its rounds is a value, and is shown in
   braces. All else that it shows is true of every round.
10. With a limit, no line of a label or a note is shown wider than it, marks aside.
11. A line that fits the limit is shown just as it is without one.
12. A trace's names and ids lose no character, or the line is refused.
13. The lines of a note or a label keep their indentation in the drawing.

## Other rules
- The description is Mermaid's, and a trace is JSON Lines.
- A diagram is for people to read, so the costs that README.md lists for thousands of blocks are
  accepted. Nothing is to be redesigned for them.
- Only the callee becomes active. It stays so until its call is answered or given up, or else to the
  end of the diagram.
- Who is active is read from the top. So a participant that replies in one parallel branch is shown as
  idle in those below it.
- A reply without an id answers only a call without one.
- A reply that comes after its call was given up is treated as any other, so it's refused unless
  another such call is open.
- Ids are only for pairing. Neither output shows which call a reply answers.
- Names are compared exactly, and any text is a name.
- Only one branch of a parallel block can answer a call from before it. None of the others can if that
  branch may have answered it and called again.
- The newest open call is the one that was written last, so after a parallel block it's a later
  branch's. That's decided for each way through the blocks, and a reply is paired with the call of each.
- Two exchanges are repeats if their participants, labels, pairing and marks are the same. Ids don't count.
- A second way of folding also takes exchanges that are alike: they'd be repeats, but for the values in
  the labels of their messages and in their notes. A block's label and a name hold no values.
- Either way of folding starts from the expanded steps, and the other rules of folding hold for both.
- A value is a word that begins with a digit, a hex word with a digit, a UUID, or a word straight after
  a prefix that I give. Three digits that start a reply's label are a status code, and never a value.
- A line in a loop shows the different values of each place, over the rounds of every loop around it.
  If that list is over 24 characters, it shows their number.
- Two repeats are enough for a loop, and a lone note or unanswered call counts as an exchange.
- Folding reads from the top, and takes the repeat that covers the most steps from each point.
- In a loop, the lifelines show who is active the first time round. Rule 9 is about the steps, their
  text and their marks, and not about the lifelines.
- Braces in my own text aren't spelled out, even if they look like a list of values. Nor is text that
  looks like a mark.
- A control character is spelled out, as in `\u{1b}`, in both outputs and in errors. So is a line
  separator, a text direction mark, and the backslash of text that already looks spelled out.
- In a drawing, each name or line is ordered as it would be alone in a left-to-right row. So even in
  Hebrew or Arabic, its indentation is on the left, and its dots or its mark on the right.
- Punctuation that Unicode treats as a right-to-left letter, such as `؟`, gets direction marks as one does.
- In a drawing, a line break in a name or in a block's label is a space.
- I can give either output a limit, in columns, for each line of a note or of a message's label. One
  under 10 counts as 10. Names and blocks' labels are never shortened, and nor is the diagram's text.
- A wider line keeps as much of its start as fits with three dots. A mark doesn't count, and follows whole.
- Width is measured as the drawing shows the line, in the description too. No cut is made inside a
  character or a spelling, or between a letter and its accent.
- If what's left out of a line differs between a loop's rounds, the dots are `{...}`, which counts
  toward the limit too. Such a line isn't cut inside a list of values, or what looks like one.

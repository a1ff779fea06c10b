# Notes

## Rules that must always hold
1. Expanding the loops gives me back all my messages and notes in order, each with exactly the text
   that I wrote.
2. A reply without an open call is refused, whichever way through the blocks leads to it. Skipping an
   optional block, or an alternative with one branch, is one of those ways.
3. Every call that goes unanswered on some such way is marked, and no other call is.
4. All branches of an alternative leave the same calls open, ids included, and so the same
   participants active. An optional block, or an alternative that ends with one branch, leaves open
   what it found open.
5. A refused step leaves my diagram as it was.
6. A loop holds whole exchanges. It never parts a call from its reply, or cuts a block in two.
7. No name or label can add a statement to the description, or push the drawing out of line. None moves
   another, or a lifeline, whichever way its script runs.
8. The text of an error is one line with no control character, whatever the names, the ids or the
   trace hold.
9. A loop never hides a difference. Whatever differs between its rounds is a value, and is shown in
   braces. All else that it shows is true of every round.
10. With a limit, no line of a label or a note is shown wider than it, marks aside, and one that fits
    is shown just as it is without a limit.
11. A trace's names and ids lose no character, or the line is refused.
12. The lines of a note or a label keep their indentation in the drawing.

## Other rules
- A diagram is for people to read, so the costs that README.md lists for thousands of blocks are
  accepted. Nothing is to be redesigned for them.
- Names are compared exactly, and any text is a name.
- The newest open call is the one that was written last, so after a parallel block it's a later
  branch's. That's decided for each way through the blocks, and a reply is paired with the call of each.
- Who is active is read once, from the top. So a participant that replies in one parallel branch is
  shown as idle in those below it, and a loop's lifelines are those of its first round. Rule 9 is about
  the steps, their text and their marks, and not about the lifelines.
- Both ways of folding read from the top, and take the repeat that covers the most steps from each point.
- A control character is spelled out in both outputs, as it is in errors. So is a line separator, a text
  direction mark, and the backslash of text that already looks spelled out. Text of my own that looks
  like a mark, such as `(unanswered)`, isn't.
- In a drawing, each name or line is ordered as it would be alone in a left-to-right row. So even in
  Hebrew or Arabic, its indentation is on the left, and its dots or its mark on the right. Punctuation
  that Unicode treats as a right-to-left letter, such as `؟`, gets direction marks as one does.
- In a drawing, a line break in a name or in a block's label is a space.
- The description leaves out a block's label that's only white space, even a tab that the drawing
  spells out.

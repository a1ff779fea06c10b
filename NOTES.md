# Notes

## Open questions about the spec
- **How alike must an alternative's branches end?** The spec says that they leave the same
  participants active. Here those must also be active *for the same calls*: as many, from the same
  callers, with the same ids. Otherwise a reply after the block would have an open call on one way
  through it and none on another.
- **Does that rule cover an optional block?** Here it does. An optional block is an alternative whose
  other branch is empty, so it has to leave open what it found open.
- **Which description and which trace format?** The spec names neither. The description is Mermaid's,
  and a trace is JSON Lines.

## Rules that must always hold
1. Expanding the loops gives me back my messages, all of them, in order.
2. A reply without an open call is refused, whichever way through the blocks leads to it.
3. Every call that goes unanswered is marked, and no other call is.
4. All branches of an alternative leave the same participants active.
5. A refused step leaves my diagram as it was.
6. A loop holds whole exchanges. It never parts a call from its reply, or cuts a block in two.
7. No name or label can add a statement to the description, or push the drawing out of line.

# Notes

## Open questions about the spec
None.

## Rules that must always hold
1. Visible characters keep their order and their tags, and the plain text has them all, in that order.
2. A preformatted run never changes, in the cleaned pieces or in the plain text.
3. Of several adjacent collapsible spaces, the first survives unless it touches a block edge, and the others never do. Trimming lines and joining lines, if they're chosen, each add one exception.
4. Splitting a run in two never changes the cleaned text or the plain text, or moves a space to another piece.
5. A line-preserving run keeps each CR and each LF as it is.
6. The map takes each cleaned character back to the character that it came from, whether it's named by its position or by its offset in `text()`.
7. A selection in a run that's mapped either way keeps its ends in order, inside the text and between characters.
8. A tag can be of any type, and the caller can always get it back.
9. Take a range of plain text that isn't empty to the original, and select from the start of its first span to the end of its last. That maps back to the same range, widened only to whole stand-ins and separators.
10. Both ends of every span can be mapped to the cleaned pieces. A run's span can always be sliced from its original text, and holds exactly the visible characters that the run gave to the range.
11. Turning joining on only ever takes away whitespace that has a Chinese or Japanese character on one side, and another or a shared mark on the other. So it changes nothing in text that has no such character.

## Other rules
- An empty run has no effect on its neighbors, even if it's preformatted.
- Whitespace in a preformatted run isn't collapsible, so a collapsible space beside it survives.
- A wrap that joining removes may be spread over several runs, and the characters beside it may be in runs of any mode.
- Collapsible spaces beside a kept line break or preformatted whitespace are treated as if joining were off. So a line-preserving `"日 \n 本"` keeps both, unless lines are trimmed.
- When the plain text joins across an object that's left out, a line break on either side of that object counts.
- Every lookup treats a removed wrap like any other removed whitespace.
- Joining costs nothing when it's off.
- Tracing 100,000 short hits both ways in the plain text of a million runs takes a few seconds at most.

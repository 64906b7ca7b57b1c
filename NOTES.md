# Notes

## Open questions about the spec
- **Is a line break a block edge?** SPEC.md lets the first of several spaces survive "unless it touches a block edge", and names no other exception. So by default a space beside a kept line break survives. Browsers remove it, and a caller who wants that passes `trim_lines: true`.
- **What is whitespace?** SPEC.md doesn't say. It's the five characters of HTML: space, tab, line feed, carriage return and form feed. All else is visible, including no-break, ideographic and zero-width spaces.
- **Is a CR, then spaces, then an LF one line break or two?** With `trim_lines` the spaces go, so `"a\r \nb"` becomes `"a\r\nb"`, which reads as one. That's right for a CR LF with a stray space in it, but loses a blank line if the CR was a break by itself. Keeping both would take leaving the space in, or changing the CR.
- **Should `text()` keep blocks apart?** It adds nothing for a block edge or an object, so the paragraphs "the" and "me" give "theme", and a search finds a word that isn't there. It could put in a line feed and U+FFFC, but then it would no longer be just the runs' text, and its offsets would change.

## Rules that must always hold
1. Visible characters keep their order and their tags.
2. A preformatted run never changes.
3. Of several adjacent collapsible spaces, the first survives unless it touches a block edge, and the others never do.
4. Splitting a run in two never changes the resulting text, or moves a space to another piece.
5. A line-preserving run never loses a CR or an LF.
6. The map takes each cleaned character back to the character that it came from, whether it's named by its position or by its offset in the joined text.
7. A selection in a run that's mapped either way keeps its ends in order, inside the text and between characters.
8. A tag can be of any type, and the caller can always get it back.

## Other rules
- Spaces that reach a block edge all go, however many runs they are spread over.
- An empty run has no effect on its neighbors, even if it's preformatted.
- Whitespace in a preformatted run isn't collapsible, so a collapsible space beside it survives.
- Line endings aren't converted: a line-preserving run keeps each CR and each LF as it is.
- A line break in a collapsible run counts as a space in every script, even between two Chinese characters.
- An offset inside a character isn't refused. The map takes it to the same byte of that character.

# Notes

## Open questions about the spec
None.

## Rules that must always hold
1. Visible characters keep their order and their tags.
2. A preformatted run never changes.
3. Of several adjacent collapsible spaces, the first survives unless it touches a block edge, and the others never do. Trimming lines and joining lines, if they're chosen, each add one exception.
4. Splitting a run in two never changes the resulting text, or moves a space to another piece.
5. A line-preserving run never loses a CR or an LF.
6. The map takes each cleaned character back to the character that it came from, whether it's named by its position or by its offset in the joined text.
7. A selection in a run that's mapped either way keeps its ends in order, inside the text and between characters.
8. A tag can be of any type, and the caller can always get it back.
9. Take a range of plain text that isn't empty to the original, and select from the start of its first span to the end of its last. That maps back to the same range, widened only to whole stand-ins and separators.
10. A run's span can always be sliced from its original text, and holds exactly the visible characters that the run gave to the range.
11. The plain text has every visible character and every preformatted run, unchanged and in order, and splitting a run in two never changes it.
12. With joining off, which is the default, every answer is what it would be if there were no such choice.
13. Turning joining on only ever takes away whitespace that has a Chinese or Japanese character on one side, and another or a shared mark on the other. So it changes nothing in text that has no such character.
14. Both ends of every span that the plain text gives can be mapped to the cleaned pieces.

## Other rules
- A line break isn't a block edge, so a space beside a kept one survives unless lines are trimmed.
- Whitespace is HTML's five characters: space, tab, line feed, carriage return and form feed. All else is visible, including no-break, ideographic and zero-width spaces.
- Trimming lines may bring a CR and an LF together, as when `"a\r \nb"` becomes `"a\r\nb"`.
- The joined text, `text()`, adds nothing for a block edge or an object. Those who search should use the plain text.
- Spaces that reach a block edge all go, however many runs they are spread over.
- An empty run has no effect on its neighbors, even if it's preformatted.
- Whitespace in a preformatted run isn't collapsible, so a collapsible space beside it survives.
- Line endings aren't converted: a line-preserving run keeps each CR and each LF as it is.
- Unless lines are joined, a line break in a collapsible run counts as a space in every script, even between two Chinese characters.
- In every position, an object or a block edge is one unit long: 0 is before it, and 1 is after. `to_cleaned` and `to_original` take each of those to itself, and refuse any other offset.
- A cleaned document's own lookups don't refuse an offset inside a character. They take it to the same byte of that character.

### Joining Chinese and Japanese lines
- It's chosen when cleaning, with or without trimming lines.
- A stretch of collapsible whitespace is removed whole if it holds a CR or an LF and has a Chinese or Japanese character directly on one side, and another or a shared mark directly on the other. A form feed isn't a line break.
- Those characters are U+3000 to U+30FF, U+3400 to U+9FFF, U+F900 to U+FAFF, U+FF01 to U+FF9F, U+20000 to U+3FFFF and U+E0100 to U+E01EF, and no others.
- The shared marks are U+00B7, U+200B, U+2014, U+2015, U+2018, U+2019, U+201C, U+201D, U+2025 and U+2026. A wrap between two of them becomes a space, since that may be English.
- An object is never Chinese, Japanese or a shared mark, whatever stands in for it.
- The stretch may be spread over several runs, and the characters beside it may be in runs of any mode.
- Nothing is joined across a kept line break or preformatted whitespace. The collapsible spaces beside it are treated as if joining were off, so a line-preserving `"日 \n 本"` keeps both, unless lines are trimmed.
- The plain text follows the document's choice. A stretch reaches across an object that's left out, and a line break on either side of that object counts.
- Every lookup treats what was removed like any other removed whitespace.
- Cleaning takes linear time either way, and the choice costs nothing when it's off.

### The plain text
- It's the cleaned runs' text in order, with a stand-in for each object and a separator between blocks. Both are copied exactly, and a stand-in of only spaces counts as visible.
- A stand-in is U+FFFC, unless the caller chooses one by the object's tag. An object whose stand-in is empty is left out, as if the document had been cleaned in the same way without it.
- One separator goes between each two blocks that give any text, even after a kept line break, and none at either end. It's a line feed unless the caller chooses another text, which may be empty. It comes from the first block edge after the earlier block's text.
- One cleaned document can give several plain texts, and stays as it was.
- A range includes its start but not its end.
- A range gives one span for each piece that gave a byte of it, in order. A run's reaches from the origin of the range's first byte there to just past the origin of its last. An object's or a block edge's is 0 to 1.
- Each end of a selection maps to the count of plain text bytes that came from before it.
- Either lookup refuses an end that doesn't exist or is inside a character, and an end that's before the start, going by piece and then by offset. A refusal isn't the same as an empty answer.
- Making it takes linear time, and tracing 100,000 short hits both ways in a million runs takes a few seconds at most.

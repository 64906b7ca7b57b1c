# whitespace
A Stet package that collapses and trims whitespace over a sequence of tagged text runs. It decides which spaces and line breaks survive across the joins between runs, around images and at the edges of blocks, and returns the cleaned runs with a map to the original positions.

Add it to your project with `stet add PATH_TO_THIS_FOLDER text/whitespace`.

```stet
import text/whitespace { Position, run }

type Style = plain | bold | code | picture

fn main() {
  cleaned = whitespace.clean([
    run("  Feed the ", Style.plain),
    run(" hungry\n  otter ", Style.bold),
    :object(Style.picture),
    run("  two  fish", Style.code, :preformatted),
    run("  \n", Style.plain),
    :block_edge,
  ])

  // Prints "Feed the hungry otter   two  fish".
  Console.print(cleaned.text())

  // The second run is now "hungry otter ". Its "o" is at byte 7, and was at byte 10.
  if cleaned.to_original(Position { piece: 1, offset: 7 }) is some(origin) {
    Console.print("{origin.offset}")
  }
}
```
demo/main.stet is a longer example, which walks through the cleaned runs and traces a search hit.

## What goes in
A document is a list of pieces. A tag can be of any type.

| Piece | What it is |
|-|-|
| `run(text, tag)` | Collapsible text. Spaces, tabs, form feeds and line breaks (CR or LF) are all collapsible spaces. |
| `run(text, tag, :line_preserving)` | The same, except that line breaks are kept. |
| `run(text, tag, :preformatted)` | Text that never changes. |
| `:object(tag)` | An image or the like. It counts as a visible character, so a space can survive on each side. |
| `:block_edge` | The start or end of a block. The two ends of the list are block edges too. |

Of several adjacent collapsible spaces, even in different runs, the first survives as a plain space, unless they touch a block edge. No-break spaces and other Unicode spaces count as visible.

A space beside a kept line break survives like any other. To remove it, as a browser does, call `clean(pieces, trim_lines: true)`. For HTML's `<br>`, pass a line-preserving `"\n"`.

## What comes out
| Call | What it gives |
|-|-|
| `cleaned.pieces` | One piece for each original piece, at the same index. A run may now be empty. |
| `cleaned.text()` | The text of all the runs, joined. Objects and block edges add nothing, so to keep paragraphs apart, walk through `pieces`. |
| `cleaned.to_original(position)` | Where a cleaned position was. The end of a run maps to just past the last character that it kept. |
| `cleaned.to_cleaned(position)` | Where an original position is now. Removed whitespace maps to where it would have been. |
| `cleaned.origin_of(offset)` | The original position of a byte of `text()`. For the end of a search hit, look up its last byte and add 1 to the offset. |

A `Position` is a piece's index and an offset into its text, in UTF-8 bytes. The last three calls return none for a position that doesn't exist. Cleaning takes linear time, and a lookup is a binary search.

## What's proved
These hold for every document, with or without `trim_lines`. The laws are in proved.stet, and are checked with Int as the tag, since the package never looks at one.
- Every piece keeps its place, its tag and its visible characters, in order.
- A preformatted run never changes, and a line-preserving run keeps all its line breaks.
- Of several adjacent collapsible spaces, the first survives unless they touch a block edge (or, with `trim_lines`, a kept line break). The others never do.
- Splitting a run in two never changes the resulting text.
- `to_original` takes each cleaned byte to the byte that survived to become it, and `to_cleaned` takes that back again.
- No index in the package is out of range.

Checked on every call: that the cleaned text is still UTF-8, and that counting its bytes doesn't overflow.

Only tested: `origin_of`, where the ends of runs and removed whitespace map to, which positions give none, and that cleaning twice changes nothing more. The tests also compare the package with a plain model of the spec, and test/large.stet cleans runs of 20 MB and documents of a million runs.

# whitespace
A Stet package that collapses and trims whitespace over a sequence of tagged text runs. It decides which spaces and line breaks survive across the joins between runs, around images and at the edges of blocks, and returns the cleaned runs with a map to the original positions.

Add it to your project with `stet add PATH_TO_THIS_FOLDER text/whitespace`.

```stet
import text/whitespace { Position, run }

type Style = plain | bold | code | picture

fn main() {
  cleaned = whitespace.clean([
    run("  Feed the ", Style.plain),
    run(" hungry\n  otter ", Style.bold),
    :object(Style.picture),
    run("  two  fish", Style.code, :preformatted),
    run("  \n", Style.plain),
    :block_edge,
  ])

  // Prints "Feed the hungry otter   two  fish".
  Console.print(cleaned.text())

  // The second run is now "hungry otter ". Its "o" is at byte 7, and was at byte 10.
  if cleaned.to_original(Position { piece: 1, offset: 7 }) is some(origin) {
    Console.print("{origin.offset}")
  }
}
```
demo/main.stet is a longer example, which walks through the cleaned runs and traces a search hit.

## What goes in
A document is a list of pieces. A tag can be of any type.

| Piece | What it is |
|-|-|
| `run(text, tag)` | Collapsible text. Spaces, tabs, form feeds and line breaks (CR or LF) are all collapsible spaces. |
| `run(text, tag, :line_preserving)` | The same, except that line breaks are kept. |
| `run(text, tag, :preformatted)` | Text that never changes. |
| `:object(tag)` | An image or the like. It counts as a visible character, so a space can survive on each side. |
| `:block_edge` | The start or end of a block. The two ends of the list are block edges too. |

Of several adjacent collapsible spaces, even in different runs, the first survives as a plain space, unless they touch a block edge. No-break spaces and other Unicode spaces count as visible.

A space beside a kept line break survives like any other. To remove it, as a browser does, call `clean(pieces, trim_lines: true)`. If that leaves a CR just before an LF, the two then read as one line break. For HTML's `<br>`, pass a line-preserving `"\n"`.

## What comes out
| Call | What it gives |
|-|-|
| `cleaned.pieces` | One piece for each original piece, at the same index. A run may now be empty. |
| `cleaned.into_pieces()` | The same pieces, moved out for you to keep or change. This uses `cleaned` up, so make your lookups first. It's how you get back tags that can't be copied. |
| `cleaned.text()` | The text of all the runs, joined. Objects and block edges add nothing, so to keep paragraphs apart, walk through `pieces`. |
| `cleaned.to_original(position)` | Where a cleaned position was. The end of a run maps to just past the last character that it kept. |
| `cleaned.to_cleaned(position)` | Where an original position is now. Removed whitespace maps to where it would have been. |
| `cleaned.origin_of(offset)` | The original position of a byte of `text()`. For the end of a search hit, look up its last byte and add 1 to the offset. |

A `Position` is a piece's index and an offset into its text, in UTF-8 bytes. The last three calls return none for a position that doesn't exist. Cleaning takes linear time, and a lookup is a binary search.

## What's proved
These hold for every document, with or without `trim_lines`. Each is a law in proved.stet about what the public calls return.

| What holds | Its law |
|-|-|
| Every piece keeps its place, its tag and its visible characters, in order. A preformatted run never changes, and a line-preserving run keeps every CR and LF. | `cleaned_piece` |
| Of several adjacent collapsible spaces, the first survives, as a plain space in the run that had it, unless they touch a block edge (or, with `trim_lines`, a kept line break). The others never do. | `first_spaces_survive` |
| Splitting a run in two never changes the resulting text. The two halves share what the whole run would have kept, and every other piece comes out the same, so no space crosses an object or a block edge. | `splitting_changes_nothing`, `splitting_moves_nothing` |
| `to_original` takes each cleaned byte to the byte that survived to become it, and `to_cleaned` takes that back again. | `map_is_true` |
| `to_original` takes the end of a run to just past the last byte that it kept, or to 0 if it kept none. It gives none exactly when the cleaned pieces have no such position. | `position_before` |
| `to_cleaned` takes any position, even one in removed whitespace or at the end of a run, to just after what's left of the run before it. It gives none exactly when the original has no such position. | `position_now` |
| `origin_of` takes each byte of `text()` to the original byte that survived to become it. It gives none exactly when the text has no such byte. | `origin_of_hit` |
| If a selection in one run starts and ends between characters, it still does after `to_cleaned` or `to_original`, and its ends stay in order. So you can always slice by it. | `moved_selection`, `traced_selection` |

It's also proved that no index or sum in the package is out of range, and that no call panics, except `clean` on a document of over 2^56 bytes.

**Where the proofs stop.** They're checked with Int as the tag, since the package never looks at one. They say nothing about time, or about running out of memory. They take the meaning of a space, an object and an edge from rule.stet, which shares no code with the cleaning.

**Checked at run time.** `stet add` reports two calls of `panic`, and there are no other checks left to fail. One is for cleaned text that isn't UTF-8, and is proved never to happen. The other is for text over 2^56 bytes, which no machine can hold.

**Only tested.**
- That cleaning takes linear time, and a lookup is a binary search. test/large.stet cleans runs of 20 MB and documents of a million runs, in every mode and with `trim_lines`, and makes all three lookups throughout them, under a time limit.
- That a run is collapsible and `trim_lines` is off by default.
- That cleaning twice changes nothing more.
- That other types of tag give the same answers as Int. The compiler checks that every call accepts any type, and never copies or drops a tag.

The tests also compare the text, and the maps at every position, with a plain model of the spec.

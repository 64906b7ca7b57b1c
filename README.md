# whitespace
A Stet package that collapses and trims whitespace over a sequence of tagged text runs. It decides which spaces and line breaks survive from one run to the next, around images and at the edges of blocks, and returns the cleaned runs with a map to the original positions. For search and export, it also gives the document's plain text, and maps ranges between that and the original.

Add it to your project with `stet add PATH_TO_THIS_FOLDER text/whitespace`.

```stet
import text/whitespace { Position, run }

type Style = plain | bold | code | picture

fn main() {
  cleaned = whitespace.clean([
    run("  Feed the ", Style.plain),
    run(" hungry\n  otter ", Style.bold),
    :object(Style.picture),
    run("  two  fish", Style.code, :preformatted),
    run("  \n", Style.plain),
    :block_edge,
  ])

  // Prints "Feed the hungry otter   two  fish".
  Console.print(cleaned.text())

  // The second run is now "hungry otter ". Its "o" is at byte 7, and was at byte 10.
  if cleaned.to_original(Position { piece: 1, offset: 7 }) is some(origin) {
    Console.print("{origin.offset}")
  }
}
```
demo/main.stet is a longer example, which walks through the cleaned runs and traces a search hit in the plain text.

## What goes in
A document is a list of pieces. A tag can be of any type.

| Piece | What it is |
|-|-|
| `run(text, tag)` | Collapsible text. Spaces, tabs, form feeds and line breaks (CR or LF) are all collapsible spaces. |
| `run(text, tag, :line_preserving)` | The same, except that line breaks are kept. |
| `run(text, tag, :preformatted)` | Text that never changes. |
| `:object(tag)` | An image or the like. It counts as a visible character, so a space can survive on each side. |
| `:block_edge` | The start or end of a block. The two ends of the list are block edges too. |

Of several adjacent collapsible spaces, even in different runs, the first survives as a plain space, unless they touch a block edge. No-break spaces and other Unicode spaces count as visible. So does a byte order mark (U+FEFF), so strip it first.

A space beside a kept line break survives like any other. To remove it, as a browser does, call `clean(pieces, trim_lines: true)`. If that leaves a CR just before an LF, the two then read as one line break. For HTML's `<br>`, pass a line-preserving `"\n"`.

### Wrapped Chinese and Japanese
These are written without spaces, so a wrapped line shouldn't leave one. To join such lines, pass `join_cjk_lines: true`, with or without `trim_lines`. It's off by default.

```stet
import text/whitespace { run }

fn main() {
  cleaned = whitespace.clean([run("我们在河边\n  看到水獭\n  and otters", 0)], join_cjk_lines: true)

  // Prints "我们在河边看到水獭 and otters".
  Console.print(cleaned.plain_text().text)
}
```

A stretch of collapsible whitespace is then removed whole if it holds a CR or an LF, and has a Chinese or Japanese character directly on one side, and another or a shared mark directly on the other. These are the Chinese and Japanese characters. Both ends of each range are included.

| Range | What it is |
|-|-|
| U+3000 to U+30FF | Punctuation and kana |
| U+3400 to U+9FFF, U+F900 to U+FAFF and U+20000 to U+3FFFF | Ideographs |
| U+FF01 to U+FF9F | Full-width forms and half-width kana |
| U+E0100 to U+E01EF | Variation selectors for ideographs |

These ten are the shared marks, which other scripts use too.

| Marks | What they are |
|-|-|
| U+2018, U+2019, U+201C and U+201D | Curly quotes |
| U+2014 and U+2015 | Dashes |
| U+2025 and U+2026 | Ellipses |
| U+00B7 and U+200B | The middle dot and the zero-width space |

All other whitespace is treated as usual. That includes whitespace with no line break in it, and whitespace beside an ASCII letter, an emoji, a block edge or an object, whatever stands in for it. A kept line break or preformatted whitespace is never removed, and nothing is joined across it.

Joining goes by the characters alone, which has two limits.
- **Leave it off for Korean.** Korean puts spaces between words, but its hanja and some of its punctuation are in those ranges. So `"大韓民國\n憲法은"` loses its space, and so does `"「수달」\n「강」"`.
- **A wrap between two shared marks leaves a space,** since that may be English. So `"“好”\n“走”"` gives `"“好” “走”"`.

The plain text follows the document's choice, and joins across an object that's left out. For that, a document whose lines are joined keeps a copy of its original text.

## What comes out
| Call | What it gives |
|-|-|
| `cleaned.pieces` | One piece for each original piece, at the same index. A run may now be empty. |
| `cleaned.into_pieces()` | The same pieces, moved out for you to keep or change. This uses `cleaned` up, so make your lookups first. It's how you get back tags that can't be copied. |
| `cleaned.text()` | The flat text, which is all the runs' text in a row. Objects and block edges add nothing, so the paragraphs "the" and "me" read "theme". To search or export, use the [plain text](#plain-text-for-search-and-export). |
| `cleaned.to_original(position)` | Where a cleaned position was. The end of a run maps to just past the last character that it kept. |
| `cleaned.to_cleaned(position)` | Where an original position is now. Removed whitespace maps to where it would have been. |
| `cleaned.origin_of(offset)` | The original position of a byte of `text()`. |

A `Position` is a piece's index and an offset into its text, in UTF-8 bytes. An object or a block edge is one unit long: 0 is before it and 1 is after, in both the original and the cleaned pieces. The last three calls return none for a position that doesn't exist. Cleaning takes linear time, and a lookup is a binary search.

## Plain text for search and export
```stet
import text/whitespace { Position, run }

fn main() {
  cleaned = whitespace.clean([
    run(" Feed  the ", "bold"),
    :object("otter"),
    :block_edge,
    run(" now ", "plain"),
  ])

  // The text is "Feed the otter\nnow".
  plain = cleaned.plain_text(stand_in: tag => tag)

  // Prints "0: 7 to 11" and "1: 0 to 1".
  if plain.text.find_bytes("the otter") is some(hit)
      and plain.spans_of(hit, hit + "the otter".size) is some(spans) {
    for span in spans { Console.print("{span.piece}: {span.start} to {span.end}") }
  }

  // Prints "otter" and "now", on two lines.
  (from, to) = (Position { piece: 1, offset: 0 }, Position { piece: 3, offset: 5 })
  if plain.range_of(from, to) is some(range) { Console.print(plain.text[range.start..range.end]) }
}
```

| Call | What it gives |
|-|-|
| `cleaned.plain_text(separator, stand_in)` | A `PlainText`. Both arguments are optional. It leaves `cleaned` as it was, and holds no tags, so you can make several and keep them after `cleaned` is gone. |
| `plain.text` | The cleaned runs' text, with a stand-in for each object and a separator between blocks. |
| `plain.spans_of(start, end)` | Where a range of the text came from, as one `Span` for each piece that gave a byte of it, in order. An empty range gives an empty list. |
| `plain.range_of(start, end)` | The `TextRange` for a selection between two original `Position`s. Each end maps to the count of bytes that came from before it. |

- **Stand-ins.** `stand_in` is called once for each object, in order, with its tag. The default, `whitespace.default_stand_in`, gives U+FFFC. A stand-in is copied exactly, and counts as visible even if it's all spaces. Its own whitespace isn't cleaned, so clean a wrapped description first. If a stand-in is empty, the object is left out, and the text is what the document would give if it were cleaned in the same way without it.
- **Separators.** One goes between each two blocks that give any text, even after a kept line break. It's a line feed by default, and may be any text, even an empty one. It comes from the first block edge after the earlier block's text.
- **A kept CR** may end up just before an LF, because a separator follows it or an object between them is left out. The two then read as one line break.
- **Offsets** are UTF-8 bytes, and a range includes its start but not its end. A run's span reaches from the origin of the range's first byte there to just past the origin of its last. An object's or a block edge's is 0 to 1, however little of its text the range covers. To highlight a hit in the cleaned pieces, pass both ends of each span to `cleaned.to_cleaned`.
- **Refusals.** Both lookups return none if an end doesn't exist or is inside a character, or if the end is before the start. Positions are ordered by piece, and then by offset.

Making the plain text takes linear time. A lookup takes a few binary searches for each end or span.

## What's proved
These hold for every document, with or without `trim_lines` and `join_cjk_lines`. Each is a law in proved.stet about what the public calls return.

| What holds | Its law |
|-|-|
| Every piece keeps its place, its tag and its visible characters, in order. A preformatted run never changes, and a line-preserving run keeps every CR and LF. | `cleaned_piece` |
| Of several adjacent collapsible spaces, only the first survives, as a plain space in the run that had it. None survives if they touch a block edge, if they touch a kept line break with `trim_lines` on, or if they're [a wrap](#wrapped-chinese-and-japanese) with `join_cjk_lines` on. | `first_spaces_survive` |
| With `join_cjk_lines` off, no whitespace is removed as a wrap. | `only_joining_has_wraps` |
| Turning `join_cjk_lines` on adds nothing to the cleaned runs, and only takes away whitespace that has a character in the Chinese and Japanese ranges above on one side, and another or a shared mark on the other. Those ranges include full-width Latin letters and digits. | `joining_spares_other_scripts` |
| If no run has a character in those ranges, turning it on changes no cleaned piece. | `joining_needs_cjk` |
| Splitting a run in two never changes the resulting text. The two halves share what the whole run would have kept, and every other piece comes out the same, so no space crosses an object or a block edge. | `splitting_changes_nothing`, `splitting_moves_nothing` |
| `to_original` takes each cleaned byte to the byte that survived to become it, and `to_cleaned` takes that back again. | `position_before`, `position_now` |
| `to_original` takes the end of a run to just past the last byte that it kept, or to 0 if it kept none. It gives none exactly when the cleaned pieces have no such position. | `position_before` |
| `to_cleaned` takes any position in a run, even one in removed whitespace or at its end, to just after what's left of the run before it. It gives none exactly when the original has no such position. | `position_now` |
| Both take the offsets 0 and 1 of an object or a block edge to themselves, and refuse any other. | The same two |
| `origin_of` takes each byte of `text()` to the original byte that survived to become it. It gives none exactly when the text has no such byte. | `origin_of_hit` |
| If a selection in one run starts and ends between characters, it still does after `to_cleaned` or `to_original`, and its ends stay in order. So you can always slice by it. | `moved_selection`, `traced_selection` |

For these three lookups, an offset inside a character counts as a position. They don't refuse it, and their answer is inside that character too, so you can't slice by it.

These hold for the plain text too, with any separator and any stand-ins. Their laws are in proved_plain.stet.

| What holds | Its law |
|-|-|
| The text is each block cleaned by itself, without the objects that are left out. A stand-in counts as visible text, but never as Chinese, Japanese or a shared mark. One separator goes between each two blocks that give any text. | `plain_text_by_blocks` |
| It has each run's visible characters, each preformatted run and each stand-in, unchanged and in order. | `piece_in_plain_text` |
| Splitting a run in two never changes it. | `splitting_keeps_plain_text` |
| `spans_of` gives one span for each piece that gave a byte of the range, in order. A separator comes from the first block edge after the earlier block's text. A run's span goes from the origin of the range's first byte there to just past that of its last. It can always be sliced from the original, and holds exactly the visible characters that the run gave to the range. Any other span is 0 to 1. | `spans_of_hit` |
| `range_of` takes each end to the count of bytes that came from before it, and you can always slice the text by the result. | `selection_in_plain_text` |
| Each lookup gives none exactly when an end doesn't exist or is inside a character, or the end is before the start. | The same two |
| If you trace a range that isn't empty, and select from the start of its first span to the end of its last, you get the same range, widened only to whole stand-ins and separators. | `hit_comes_back` |
| `to_cleaned` accepts both ends of every span, and keeps them in order and inside their piece. | `hit_can_be_highlighted` |

It's also proved that no index or sum in the package is out of range, and that no call panics, except on a document of over 2^56 bytes. A panic in your own `stand_in` is passed on.

**Where the proofs stop.** They're checked with Int as the tag, since the package never looks at one. For the plain text, each object's tag is a Text that's used as its stand-in. They say nothing about time, or about running out of memory. They rely on rule.stet to define a space, an object, an edge, a Chinese or Japanese character and a shared mark, and on plain_rule.stet to say where a separator goes. Those definitions are written apart from the code that they check.

**Checked at run time.** `stet add` reports three calls of `panic`, and there are no other checks left to fail. Two are proved never to happen: one is for cleaned text that isn't UTF-8, and one is for a plain text whose maps don't line up. The third is for text over 2^56 bytes, which no machine can hold. Even so, code under `must not panic` can't be released if it calls `clean` or `plain_text`. Use `must only panic explicitly` there.

**Only tested.**
- That cleaning takes linear time, and a lookup is a binary search. test/large.stet cleans runs of 20 MB and documents of a million runs, in every mode and with `trim_lines` and `join_cjk_lines`, and makes all three lookups throughout them, under a time limit.
- That making the plain text takes linear time, and its lookups are fast. test/large_plain.stet makes it for documents of a million pieces and a run of 20 MB, and traces 100,000 hits both ways in each, under a time limit. That includes hits across a million pieces that give nothing.
- That by default a run is collapsible, `trim_lines` and `join_cjk_lines` are off, the separator is a line feed and the stand-in is U+FFFC.
- That `stand_in` is called once for each object, in order.
- That the plain texts with joining off and on differ only by spaces that have a Chinese or Japanese character on one side, and another or a shared mark on the other. What each of them is by itself is proved.
- That a span that's mapped to the cleaned pieces isn't empty there, and holds the same visible characters.
- That cleaning twice changes nothing more.
- That other types of tag give the same answers as Int. The compiler checks that every call accepts any type, and never copies or drops a tag.

Cleaning's speed with `join_cjk_lines` off was only compared by hand with its speed before that choice existed.

The tests also compare the text, and the maps at every position, with a plain model of the spec. They do the same for the plain text, with every range and every selection.

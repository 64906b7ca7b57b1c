# whitespace
Text that's taken from HTML or another rich document arrives as runs, which are pieces that each have their own style, and stray spaces often straddle them. This Stet package collapses and trims that whitespace, while it respects preformatted text, images and the edges of blocks. It returns the cleaned runs with their tags, and a map to the original positions. For search and export, it also gives the document's plain text.

## A first program
Make a project, and add this package to it. These commands take the package to be in a folder named `whitespace`, and start in the folder that holds that one.

```sh
stet new otters tool empty
cd otters
stet add ../whitespace text/whitespace
```

Replace src/main.stet with this.

```stet
import text/whitespace { Position, run }

type Style = plain | bold

fn main() {
  cleaned = whitespace.clean([
    run("  Feed the ", Style.plain),
    run(" hungry\n  otter ", Style.bold),
    run("  today.\n", Style.plain),
  ])

  for piece in cleaned.pieces {
    if piece is :run(styled) { Console.print("{styled.tag} [{styled.text}]") }
  }

  // Byte 7 of the cleaned bold run is the "o" of "otter".
  if cleaned.to_original(Position { piece: 1, offset: 7 }) is some(origin) {
    Console.print("The otter was at byte {origin.offset}.")
  }
}
```

Then `stet run` prints this. Each gap between words has kept only its first space, in the run that had it.

```text
plain [Feed the ]
bold [hungry otter ]
plain [today.]
The otter was at byte 10.
```

The other examples on this page run in the same way. demo/main.stet is a longer one, with an image and two paragraphs.

## What goes in
A document is a list of pieces. A tag can be of any type.

| Piece | What it is |
|-|-|
| `run(text, tag)` | This is collapsible text. Spaces, tabs, form feeds and line breaks (CR or LF) are all collapsible spaces. |
| `run(text, tag, :line_preserving)` | This is the same, except that line breaks are kept. |
| `run(text, tag, :preformatted)` | This text never changes. |
| `:object(tag)` | This is an image or the like. It counts as a visible character, so a space can survive on each side. |
| `:block_edge` | This is the start or end of a block. The two ends of the list are block edges too. |

Of several adjacent collapsible spaces, even in different runs, the first survives as a plain space, unless they touch a block edge. No-break spaces and other Unicode spaces count as visible. So does a byte order mark (U+FEFF), so strip it first.

A space beside a kept line break survives like any other. To remove it, as a browser does, call `clean(pieces, trim_lines: true)`. If that leaves a CR just before an LF, the two then read as one line break. For HTML's `<br>`, pass a line-preserving `"\n"`.

### Wrapped Chinese and Japanese
These are written without spaces, so a wrapped line shouldn't leave one. To join such lines, pass `join_cjk_lines: true`, with or without `trim_lines`. It's off by default.

```stet
import text/whitespace { run }

fn main() {
  cleaned = whitespace.clean([run("我们在河边\n  看到水獭\n  and otters", 0)], join_cjk_lines: true)

  // Prints "我们在河边看到水獭 and otters".
  Console.print(cleaned.plain_text().text)
}
```

A stretch of collapsible whitespace is then removed whole if it holds a CR or an LF, and has a Chinese or Japanese character directly on one side, and another or a shared mark directly on the other. These are the Chinese and Japanese characters, which include full-width Latin letters and digits. Both ends of each range are included.

| Range | What it is |
|-|-|
| U+3000 to U+30FF | Punctuation and kana |
| U+3400 to U+9FFF, U+F900 to U+FAFF and U+20000 to U+3FFFF | Ideographs |
| U+FF01 to U+FF9F | Full-width forms and half-width kana |
| U+E0100 to U+E01EF | Variation selectors for ideographs |

These ten are the shared marks, which other scripts use too.

| Marks | What they are |
|-|-|
| U+2018, U+2019, U+201C and U+201D | Curly quotes |
| U+2014 and U+2015 | Dashes |
| U+2025 and U+2026 | Ellipses |
| U+00B7 and U+200B | The middle dot and the zero-width space |

All other whitespace is treated as usual. That includes whitespace with no line break in it, and whitespace beside an ASCII letter, an emoji, a block edge or an object, whatever stands in for it. A kept line break or preformatted whitespace is never removed, and nothing is joined across it.

Joining goes by the characters alone, which has two limits.
- **Leave it off for Korean.** Korean puts spaces between words, but its hanja and some of its punctuation are in those ranges. So `"大韓民國\n憲法은"` loses its space, and so does `"「수달」\n「강」"`.
- **A wrap between two shared marks leaves a space,** since that may be English. So `"“好”\n“走”"` gives `"“好” “走”"`.

The plain text follows the document's choice, and joins across an object that's left out. For that, a document whose lines are joined keeps a copy of its original text.

## What comes out
| Call | What it gives |
|-|-|
| `cleaned.pieces` | One piece for each original piece, at the same index. A run may now be empty. |
| `cleaned.into_pieces()` | The same pieces, moved out for you to keep or change. This uses `cleaned` up, so make your lookups first. It's how you get back tags that can't be copied. |
| `cleaned.text()` | The flat text, which is all the runs' text in a row. Objects and block edges add nothing, so the paragraphs "the" and "me" read "theme". To search or export, use the [plain text](#plain-text-for-search-and-export). |
| `cleaned.to_original(position)` | Where a cleaned position was. The end of a run maps to just past the last character that it kept, or to 0 if it kept none. |
| `cleaned.to_cleaned(position)` | Where an original position is now. Removed whitespace maps to where it would have been. |
| `cleaned.origin_of(offset)` | The original position of a byte of `text()`. |

A `Position` is a piece's index and an offset into its text, in UTF-8 bytes. An object or a block edge is one unit long: 0 is before it and 1 is after, in both the original and the cleaned pieces. The last three calls return none for a position that doesn't exist. They don't refuse an offset inside a character. Their answer is then inside that character too, so you can't slice by it.

Cleaning takes linear time, and a lookup is a binary search.

## Plain text for search and export
```stet
import text/whitespace { Position, run }

fn main() {
  cleaned = whitespace.clean([
    run(" Feed  the ", "bold"),
    :object("otter"),
    :block_edge,
    run(" now ", "plain"),
  ])

  // The text is "Feed the otter\nnow".
  plain = cleaned.plain_text(stand_in: tag => tag)

  // Prints "0: 7 to 11" and "1: 0 to 1".
  if plain.text.find_bytes("the otter") is some(hit)
      and plain.spans_of(hit, hit + "the otter".size) is some(spans) {
    for span in spans { Console.print("{span.piece}: {span.start} to {span.end}") }
  }

  // Prints "otter" and "now", on two lines.
  (from, to) = (Position { piece: 1, offset: 0 }, Position { piece: 3, offset: 5 })
  if plain.range_of(from, to) is some(range) { Console.print(plain.text[range.start..range.end]) }
}
```

| Call | What it gives |
|-|-|
| `cleaned.plain_text(separator, stand_in)` | A `PlainText`. Both arguments are optional. It leaves `cleaned` as it was, and holds no tags, so you can make several and keep them after `cleaned` is gone. |
| `plain.text` | The cleaned runs' text, with a stand-in for each object and a separator between blocks. |
| `plain.spans_of(start, end)` | Where a range of the text came from, as one `Span` for each piece that gave a byte of it, in order. An empty range gives an empty list. |
| `plain.range_of(start, end)` | The `TextRange` for a selection between two original `Position`s. Each end maps to the count of bytes that came from before it. |

- **Stand-ins.** `stand_in` is called once for each object, in order, with its tag. The default, `whitespace.default_stand_in`, gives U+FFFC. A stand-in is copied exactly, and counts as visible even if it's all spaces. Its own whitespace isn't cleaned, so clean a wrapped description first. If a stand-in is empty, the object is left out, and the text is what the document would give if it were cleaned in the same way without it.
- **Separators.** One goes between each two blocks that give any text, even after a kept line break, and none goes at either end. It's a line feed by default, and may be any text, even an empty one. It comes from the first block edge after the earlier block's text.
- **A kept CR** may end up just before an LF, because a separator follows it or an object between them is left out. The two then read as one line break.
- **Offsets** are UTF-8 bytes, and a range includes its start but not its end. A run's span reaches from the origin of the range's first byte there to just past the origin of its last. An object's or a block edge's is 0 to 1, however little of its text the range covers. To highlight a hit in the cleaned pieces, pass both ends of each span to `cleaned.to_cleaned`.
- **Refusals.** Both lookups return none if an end doesn't exist or is inside a character, or if the end is before the start. Positions are ordered by piece, and then by offset.

Making the plain text takes linear time. A lookup takes a few binary searches for each end or span.

## What's proved
These hold for every document, with or without `trim_lines` and `join_cjk_lines`. proved.stet and proved_plain.stet state them exactly, and `stet prove` checks them.

- **Nothing visible is lost.** Every piece keeps its place, its tag and its visible characters, in order. A preformatted run never changes, and a line-preserving run keeps every CR and LF.
- **Just the right spaces survive,** by the rules above, and each stays in the run that had it.
- **Splitting a run in two** changes neither the flat text nor the plain text, and moves no space to another cleaned piece.
- **Joining spares other scripts.** Turning it on only takes from the cleaned runs whitespace that has a Chinese or Japanese character on one side, and another or a shared mark on the other. With it off, nothing is removed as a wrap.
- **The plain text** is each block cleaned by itself, with the stand-ins and separators that are described above, whichever ones you choose. It has every visible character and every preformatted run, unchanged and in order.
- **All five lookups** give the answers that are described above, and refuse only what they're said to. If a selection in a run starts and ends between characters, it still does when it's mapped, so you can slice by it.
- **A search hit can be traced.** A run's span can be sliced from the original, and holds exactly the visible characters that the run gave to the hit. `to_cleaned` accepts both ends of every span. If the hit isn't empty, selecting from its first span to its last gives it back, widened only to whole stand-ins and separators.
- **No call panics,** except on a document of over 2^56 bytes, which no machine can hold. A panic in your own `stand_in` is passed on.

The proofs say nothing about time, or about running out of memory. They use Int as the tag, since the package never looks at one, or for the plain text, a Text that's the object's stand-in. They rely on rule.stet and plain_rule.stet, which are written apart from the code, to say what a space, an object, an edge, a Chinese or Japanese character and a shared mark are, and where a separator goes.

`stet add` reports three calls of `panic`. One is for that size, and the other two are proved never to happen. Even so, code under `must not panic` can't be released if it calls `clean` or `plain_text`, so use `must only panic explicitly` there.

## What's only tested
`stet test --scripts` runs the tests. They compare the text and every lookup with slow models of the spec, and they're all that checks the following.

- Cleaning and making the plain text take linear time, and lookups are fast. The scripts in test/ try runs of 20 MB and documents of a million pieces, under a time limit.
- The defaults are a collapsible run, both choices off, a line feed as the separator and U+FFFC as the stand-in.
- `stand_in` is called once for each object, in order.
- Joining spares other scripts in the plain text too. What the plain text is with it off, and with it on, is proved.
- A span that's mapped to the cleaned pieces isn't empty there, and holds the same visible characters.
- Cleaning twice changes nothing more.
- Other types of tag give the same answers as Int. The compiler checks that every call accepts any type, and never copies or drops a tag.

Cleaning's speed with joining off was only compared by hand with its speed before that choice existed.

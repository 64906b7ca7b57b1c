// Cleans large documents, in the shapes that would take hours if any step were quadratic.
import whitespace { Cleaned, Piece, Position, run }

// A document and its lookups take under a second. With a linear search, they'd take minutes.
const time_limit = 30s

fn check(
  name: Str,
  take pieces: List<Piece<Int>>,
  expected: Str,
  last_origin: Position,
  trim_lines: Bool = false,
  joins: Bool = false,
) {
  started = Clock.monotonic()
  cleaned = whitespace.clean(pieces, trim_lines, joins)
  Console.print("{name}: {(Clock.monotonic() - started).ms()} ms")
  if cleaned.text() != expected { panic("the text is wrong") }
  if cleaned.origin_of(expected.size - 1) != last_origin { panic("the map is wrong") }
  for offset in 0..expected.size {
    if offset % 7 == 0 or offset % 97 == 0 {
      check_lookups(cleaned, offset, expected.bytes[offset])
      if Clock.monotonic() - started > time_limit { panic("it's too slow") }
    }
  }
}

// Follows a byte of the flat text to the original, on to its cleaned run, and back again.
fn check_lookups(cleaned: Cleaned<Int>, offset: Int, byte: u8) {
  origin = cleaned.origin_of(offset) else panic("the map has a hole")
  here = cleaned.to_cleaned(origin) else panic("an origin isn't in the document")
  :run(styled) = cleaned.pieces[here.piece] else panic("a byte isn't in a run")
  if styled.text.bytes.get(here.offset) != byte { panic("to_cleaned leads to another byte") }
  if cleaned.to_original(here) != origin { panic("to_original doesn't lead back") }
}

fn main() {
  check_long_runs()
  check_kept_lines()
  check_many_runs()
  check_joined_lines()
}

fn check_long_runs() {
  lines = 400_000
  line = "\n    The quick brown fox jumps over the lazy dog."
  prose = line.repeat(lines)
  expected = " {line.trim()}".repeat(lines)
  check("20 MB of prose", [run(prose, 0)], expected[1..], Position {
    piece: 0,
    offset: prose.size - 1,
  })

  gap = 20_000_000
  check("20 MB of spaces", [run("a{" ".repeat(gap)}b", 0)], "a b", Position {
    piece: 0,
    offset: gap + 1,
  })

  code = "x  ".repeat(gap / 3)
  check("20 MB preformatted", [run(code, 0, :preformatted)], code, Position {
    piece: 0,
    offset: code.size - 1,
  })
}

fn check_kept_lines() {
  lines = 1_000_000
  verse = "  \n  a line of verse".repeat(lines)
  poem = [run(verse, 0, :line_preserving)]
  last = Position { piece: 0, offset: verse.size - 1 }
  check("20 MB of lines", poem, " \n a line of verse".repeat(lines)[1..], last)
  check("20 MB of lines, trimmed", poem, "\na line of verse".repeat(lines), last, trim_lines: true)

  // The first space has to look past all the others to learn that a line break follows.
  gap = " ".repeat(10_000_000)
  spaced = [run("a{gap}\n{gap}b", 0, :line_preserving)]
  letter = Position { piece: 0, offset: 2 * gap.size + 2 }
  check("20 MB of spaces around a line break", spaced, "a \n b", letter)
  check("20 MB of spaces around a line break, trimmed", spaced, "a\nb", letter, trim_lines: true)

  blank_lines = List.filled_by(lines, tag => run(" \n ", tag, :line_preserving))
  last_break = Position { piece: lines - 1, offset: 1 }
  check("a million blank lines", blank_lines, "\n ".repeat(lines).trim_suffix(" "), last_break)
  check(
    "a million blank lines, trimmed",
    blank_lines,
    "\n".repeat(lines),
    last_break,
    trim_lines: true,
  )
}

fn check_many_runs() {
  count = 1_000_000
  blanks = List.filled_by(count + 1, tag => run(if tag % count == 0 { "a" } else { " " }, tag))
  check("a million blank runs", blanks, "a a", Position { piece: count, offset: 0 })

  // Each end of the gap has to look past all the empty runs.
  empties = List.filled_by(count + 1, tag => run(if tag % count == 0 { " a " } else { "" }, tag))
  check("a million empty runs", empties, "a a", Position { piece: count, offset: 1 })

  words = List.filled_by(count, tag => run(" word ", tag))
  check("a million words", words, " word".repeat(count)[1..], Position {
    piece: count - 1,
    offset: 4,
  })
}

fn check_joined_lines() {
  count = 1_000_000
  prose = "\n    河边的水獭".repeat(count)
  last = Position { piece: 0, offset: prose.size - 1 }
  check("20 MB of Chinese, joined", [run(prose, 0)], "河边的水獭".repeat(count), last, joins: true)

  dialogue = "\n  他说\n  “好”".repeat(count)
  quote = Position { piece: 0, offset: dialogue.size - 1 }
  check(
    "20 MB of dialogue, joined",
    [run(dialogue, 0)],
    "他说“好”".repeat(count),
    quote,
    joins: true,
  )

  // The first space has to look past all the others to learn that a line break follows.
  wrap = "日{" ".repeat(20_000_000)}\n本"
  wrap_end = Position { piece: 0, offset: wrap.size - 1 }
  check("a wrap of 20 MB, joined", [run(wrap, 0)], "日本", wrap_end, joins: true)

  blanks = [run("日", 0)] + List.filled(count, run(" ", 0)) + [run("\n本", 0)]
  blanks_end = Position { piece: count + 1, offset: 3 }
  check("a wrap of a million runs, joined", blanks, "日本", blanks_end, joins: true)

  lines = List.filled(count, run(" 水獭\n", 0))
  lines_end = Position { piece: count - 1, offset: 6 }
  check("a million lines, joined", lines, "水獭".repeat(count), lines_end, joins: true)
}

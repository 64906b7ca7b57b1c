// Cleans large documents, in the shapes that would take hours if any step were quadratic.
import whitespace { Piece, Position, run }

fn check(name: Str, take pieces: List<Piece<Int>>, expected: Str, last_origin: Position) {
  started = Clock.monotonic()
  cleaned = whitespace.clean(pieces)
  Console.print("{name}: {(Clock.monotonic() - started).ms()} ms")
  if cleaned.text() != expected { panic("the text is wrong") }
  if cleaned.origin_of(expected.size - 1) != last_origin { panic("the map is wrong") }
  for offset in 0..expected.size by 97 {
    if cleaned.origin_of(offset) is none { panic("the map has a hole") }
  }
}

fn main() {
  lines = 400_000
  line = "\n    The quick brown fox jumps over the lazy dog."
  prose = line.repeat(lines)
  expected = " {line.trim()}".repeat(lines)
  check("20 MB of prose", [run(prose, 0)], expected[1..], Position {
    piece: 0,
    offset: prose.size - 1,
  })

  gap = 20_000_000
  check("20 MB of spaces", [run("a{" ".repeat(gap)}b", 0)], "a b", Position {
    piece: 0,
    offset: gap + 1,
  })

  code = "x  ".repeat(gap / 3)
  check("20 MB preformatted", [run(code, 0, :preformatted)], code, Position {
    piece: 0,
    offset: code.size - 1,
  })

  count = 1_000_000
  blanks = List.filled_by(count + 1, tag => run(if tag % count == 0 { "a" } else { " " }, tag))
  check("a million blank runs", blanks, "a a", Position { piece: count, offset: 0 })

  words = List.filled_by(count, tag => run(" word ", tag))
  check("a million words", words, " word".repeat(count)[1..], Position {
    piece: count - 1,
    offset: 4,
  })
}

// Makes the plain text of large documents and traces hits both ways, in the shapes that would take
// hours if a step were quadratic, or if a lookup walked over the pieces that gave nothing.
import whitespace { Cleaned, Piece, PlainText, Position, TextRange, run }

const count = 1_000_000
const hits = 100_000

// A document and its hits take under half a second. With a linear search, they'd take minutes.
const time_limit = 10s

// Each object's tag is its stand-in. No stand-in or separator here is over a byte, so every range
// comes back exactly.
fn check(
  name: Str,
  take pieces: List<Piece<Text>>,
  expected: Str,
  trim_lines: Bool = false,
  joins: Bool = false,
) {
  cleaned = whitespace.clean(pieces, trim_lines, joins)
  started = Clock.monotonic()
  plain = cleaned.plain_text(stand_in: tag => tag)
  made = Clock.monotonic()
  if plain.text != expected { panic("the text is wrong") }

  // Within a document, all the characters are the same size.
  width = if joins { "日".size } else { 1 }
  size = min(8 * width, expected.size)
  for hit in 0..hits {
    start = (hit * 7919) % ((expected.size - size) / width + 1) * width
    check_round_trip(plain, start, start + size)
    if Clock.monotonic() - started > time_limit { panic("it's too slow") }
  }

  Console.print(
    "{name}: made in {(made - started).ms()} ms, traced in {(Clock.monotonic() - made).ms()} ms"
  )
  check_round_trip(plain, 0, expected.size)
  check_highlights(cleaned, plain)
  if Clock.monotonic() - started > time_limit { panic("it's too slow") }
}

// Maps both ends of each span of the whole text to the cleaned pieces.
fn check_highlights(cleaned: Cleaned<Text>, plain: PlainText) {
  spans = plain.spans_of(0, plain.text.size) else panic("the whole text was refused")
  for span in spans {
    for offset in [span.start, span.end] {
      if cleaned.to_cleaned(Position { piece: span.piece, offset }) is none {
        panic("an end of a span was refused")
      }
    }
  }
}

fn check_round_trip(plain: PlainText, start: Int, end: Int) {
  spans = plain.spans_of(start, end) else panic("a range was refused")
  (first, last) = (spans[0], spans[spans.size - 1])
  back = plain.range_of(
    Position { piece: first.piece, offset: first.start },
    Position { piece: last.piece, offset: last.end },
  )
  if back != (TextRange { start, end }) { panic("a range didn't come back") }
}

// A document of `count` pieces, which repeats a pattern.
fn repeating(pattern: [Piece<Text>]) -> List<Piece<Text>> {
  List.filled_by(count, index => pattern[index % pattern.size])
}

// The same between two letters, so that every hit crosses all of it.
fn between_letters(pattern: [Piece<Text>]) -> List<Piece<Text>> {
  [run("a", "")] + repeating(pattern) + [run("b", "")]
}

fn main() {
  word: Piece<Text> = run("  word ", "")
  words = " word".repeat(count / 2)
  check("a million words", repeating([word]), (words + words)[1..])
  check("paragraphs", repeating([word, :block_edge]), words[1..].replace(" ", "\n"))
  check("objects", repeating([word, :object("*")]), " word *".repeat(count / 2)[1..])
  check("objects, left out", repeating([word, :object("")]), words[1..])

  check("a gap of blank runs", between_letters([run(" ", "")]), "a b")
  check("a gap of empty blocks", between_letters([:block_edge]), "a\nb")
  check("a gap of left-out objects", between_letters([run(" ", ""), :object("")]), "a b")

  line = "\n    The quick brown fox jumps over the lazy dog."
  prose: List<Piece<Text>> = [:object(""), run(line.repeat(400_000), "")]
  check("a run of 20 MB", prose, " {line.trim()}".repeat(400_000)[1..])

  verse = repeating([run("a\n", "", :line_preserving), run(" ", ""), :object(""), run(" ", "")])
  check("trimmed lines", verse, "a\n".repeat(count / 4), trim_lines: true)

  lines = repeating([run(" 水獭\n", ""), :object("")])
  check("joined lines", lines, "水獭".repeat(count / 2), joins: true)
  wrap = [run("日", "")] + repeating([run(" ", ""), :object("")]) + [run("\n本", "")]
  check("a wrap of left-out objects", wrap, "日本", joins: true)
  chinese: List<Piece<Text>> = [run("\n    河边的水獭".repeat(count), "")]
  check("a joined run of 20 MB", chinese, "河边的水獭".repeat(count), joins: true)
}

// Compares the plain text with a slow model, which is written from the words of README.md. The
// model really takes the left-out objects away, and then cleans the original document once.
import whitespace { Cleaned, Mode, Piece, PlainText, Position, Span, TextRange, clean, run }
import ./helpers { splits_of }
import ./model { Letter, Sketch, document_of, is_cjk, is_shared_mark, survivors, text_of }

// The texts that are tried as stand-ins and separators.
table Filler | text: Str {
  nothing    | ""
  space      | " "
  line_feed  | "\n"
  phrase     | " é  x"
  ideograph  | "猫"
  ellipsis   | "…"
}

// `stand_ins` goes by an object's tag. Those past its end are left out.
data Choices { trim_lines: Bool, joins: Bool, separator: Filler, stand_ins: List<Filler> }

fn Choices.stand_in(self, tag: Int) -> Text { @stand_ins.get(tag)?.text else "" }

fn Choices.apply(self, pieces: [Piece<Int>]) -> PlainText {
  clean(copy pieces, @trim_lines, @joins).plain_text(@separator.text, tag => @stand_in(tag))
}

// A byte of the plain text. One that came from an object or a block edge has the offset 0.
data Byte { value: u8, origin: Position }

fn bytes_from(text: Str, piece: Int) -> List<Byte> {
  text.bytes.map(value => Byte { value, origin: Position { piece, offset: 0 } })
}

// What a block gives, and the index of the edge that closes it.
data Block { bytes: List<Byte> = [], closing_edge: Int? = none }

fn blocks_of(pieces: [Piece<Int>], choices: Choices) -> List<Block> {
  indexes = List
    .filled_by(pieces.size, index => index)
    .filter(index => not (pieces[index] is :object(tag) and choices.stand_in(tag).is_empty()))
  var blocks = List<Block>(), block = Block {}
  for cell in survivors(indexes.map(index => pieces[index]), choices.trim_lines, choices.joins) {
    piece = indexes[cell.origin.piece]
    match pieces[piece] {
      :run(_) => for at, value in cell.text.bytes {
        block.bytes.push(Byte {
          value,
          origin: Position { piece, offset: cell.origin.offset + at },
        })
      }
      :object(tag) => block.bytes.append(bytes_from(choices.stand_in(tag), piece))
      :block_edge => {
        block.closing_edge = piece
        blocks.push(replace(edit block, Block {}))
      }
    }
  }

  blocks + [block]
}

fn model_of(pieces: [Piece<Int>], choices: Choices) -> List<Byte> {
  blocks = blocks_of(pieces, choices).filter(block => not block.bytes.is_empty())
  var bytes = List<Byte>()
  for index, block in blocks {
    bytes.extend(block.bytes)
    if index < blocks.size - 1 {
      edge = block.closing_edge else panic("only the last block is open")
      bytes.append(bytes_from(choices.separator.text, edge))
    }
  }

  bytes
}

fn spans_of(bytes: [Byte], start: Int, end: Int) -> List<Span>? {
  if not 0 <= start <= end <= bytes.size { return none }
  if [start, end].any(at => bytes.get(at)?.value is some(0x80..=0xbf)) { return none }
  bytes[start..end].chunks_by(byte => byte.origin.piece).map(own => Span {
    piece: own[0].origin.piece,
    start: own[0].origin.offset,
    end: own[own.size - 1].origin.offset + 1,
  })
}

fn count_before(pieces: [Piece<Int>], bytes: [Byte], position: Position) -> Int? {
  Position { piece, offset } = position
  exists = match try pieces.get(piece) {
    :run(styled) => styled.text.is_boundary(offset)
    :object(_) | :block_edge => offset is 0 | 1
  }

  if not exists { return none }
  bytes.count(byte => (byte.origin.piece, byte.origin.offset) < (piece, offset))
}

// Every position in order, and those just outside each piece and the document.
fn positions_around(pieces: [Piece<Int>]) -> List<Position> {
  var positions = List<Position>()
  for piece in -1..=pieces.size {
    for offset in -1..=text_of(pieces, piece).size + 2 {
      positions.push(Position { piece, offset })
    }
  }

  positions
}

fn expect_like_model(pieces: [Piece<Int>], choices: Choices) {
  plain = choices.apply(pieces)
  bytes = model_of(pieces, choices)
  expect plain.text.bytes == bytes.map(byte => byte.value)
  for start in -1..=bytes.size + 1 {
    for end in -1..=bytes.size + 1 {
      expect plain.spans_of(start, end) == spans_of(bytes, start, end)
    }
  }

  positions = positions_around(pieces)
  counts = positions.map(position => count_before(pieces, bytes, position))
  for i, start in positions {
    for j, end in positions {
      expect plain.range_of(start, end)
        == if i <= j and counts[i] is some(first) and counts[j] is some(last) {
          TextRange { start: first, end: last }
        } else {
          none
        }
    }
  }
}

// Every range and every selection is tried, so these documents are kept short.
type Letters = List<Letter> where it.size <= 6
type ShortSketch = text(Letters, Mode) | object | block_edge
type ShortSketches = List<ShortSketch> where it.size <= 12

fn short_document_of(sketches: [ShortSketch]) -> List<Piece<Int>> {
  document_of(sketches.map(sketch => match sketch {
    :text(letters, mode) => Sketch.text(letters, mode)
    :object => Sketch.object
    :block_edge => Sketch.block_edge
  }))
}

test "its text agrees with the model" (sketches: List<Sketch>, choices: Choices) {
  pieces = document_of(sketches)
  expect choices.apply(pieces).text.bytes == model_of(pieces, choices).map(byte => byte.value)
}

test "its lookups agree with the model" (sketches: ShortSketches, choices: Choices) {
  expect_like_model(short_document_of(sketches), choices)
}

test "it agrees with the model on every four short pieces" {
  // The first object is left out, and the second has a stand-in.
  kinds: List<Piece<Int>> = [
    :object(0),
    :object(1),
    :block_edge,
    run(" ", 0),
    run("a", 0),
    run("  a\t", 0),
    run("\n ", 0, :line_preserving),
    run(" ", 0, :preformatted),
  ]
  choices = Choices {
    trim_lines: each(false, true),
    joins: false,
    separator: each(Filler.nothing, Filler.line_feed),
    stand_ins: [:nothing, :space],
  }

  for first in kinds {
    for second in kinds {
      for third in kinds {
        for fourth in kinds { expect_like_model([first, second, third, fourth], choices) }
      }
    }
  }
}

test "it agrees with the model on every three short pieces between two ideographs" {
  // The first object is left out, and the second has an ideograph as its stand-in.
  kinds: List<Piece<Int>> = [
    :object(0),
    :object(1),
    :block_edge,
    run(" ", 0),
    run(" \n", 0),
    run("\r日 ", 0),
    run(" ", 0, :line_preserving),
    run("\n", 0, :line_preserving),
    run(" ", 0, :preformatted),
  ]
  choices = Choices {
    trim_lines: each(false, true),
    joins: each(false, true),
    separator: :line_feed,
    stand_ins: [:nothing, :ideograph],
  }

  for first in kinds {
    for second in kinds {
      for third in kinds {
        expect_like_model([run("日", 0), first, second, third, run("本", 0)], choices)
      }
    }
  }
}

test "it agrees with the model on every two letters around a wrap that has an object in it" {
  choices = Choices {
    trim_lines: false,
    joins: true,
    separator: :line_feed,
    stand_ins: [each(Filler.all)],
  }

  (before, after) = each(("\n", ""), (" ", "\n"))
  for left in Letter.all {
    for right in Letter.all {
      expect_like_model(
        [run(left.text + before, 0), :object(0), run(after + right.text, 0)],
        choices,
      )
    }
  }
}

// This doesn't use the model. It does what a caller does with a search hit.
test "a range comes back from its spans, and a run's span holds what's visible in its part" (
  sketches: ShortSketches,
  choices: Choices,
) {
  pieces = short_document_of(sketches)
  plain = choices.apply(pieces)
  for end in 0..=plain.text.size {
    for start in 0..end {
      if plain.text.is_boundary(start) and plain.text.is_boundary(end) {
        expect_round_trip(pieces, plain, start, end)
      }
    }
  }
}

fn expect_round_trip(pieces: [Piece<Int>], plain: PlainText, start: Int, end: Int) {
  spans = plain.spans_of(start, end) else panic("the range was refused")
  (first, last) = (spans[0], spans[spans.size - 1])
  back = select(plain, first, last)
  expect back.start == start or (back.start < start and pieces[first.piece] is not :run(_))
  expect back.end == end or (back.end > end and pieces[last.piece] is not :run(_))
  for span in spans {
    :run(styled) = pieces[span.piece] else continue
    part = select(plain, span, span)
    expect start <= part.start < part.end <= end
    expect visible(styled.text[span.start..span.end]) == visible(plain.text[part.start..part.end])
  }
}

fn select(plain: PlainText, first: Span, last: Span) -> TextRange {
  start = Position { piece: first.piece, offset: first.start }
  end = Position { piece: last.piece, offset: last.end }
  plain.range_of(start, end) else panic("the selection was refused")
}

test "each span of a hit marks something in the cleaned pieces, with the same visible characters" (
  sketches: ShortSketches,
  choices: Choices,
) {
  pieces = short_document_of(sketches)
  cleaned = clean(pieces, choices.trim_lines, choices.joins)
  plain = choices.apply(pieces)
  for end in 0..=plain.text.size {
    for start in 0..end {
      spans = plain.spans_of(start, end) else continue
      for span in spans { expect_highlight(pieces, cleaned, span) }
    }
  }
}

fn expect_highlight(pieces: [Piece<Int>], cleaned: Cleaned<Int>, span: Span) {
  Span { piece, start, end } = span
  first = cleaned.to_cleaned(Position { piece, offset: start }) else panic("the start was refused")
  last = cleaned.to_cleaned(Position { piece, offset: end }) else panic("the end was refused")
  expect first.offset < last.offset
  if cleaned.pieces[piece] is :run(styled) {
    expect visible(styled.text[first.offset..last.offset])
      == visible(text_of(pieces, piece)[start..end])
  }
}

fn visible(text: Str) -> List<Char> {
  text.char_list().filter(char => char is not ' ' | '\t' | '\n' | '\r' | '\u{c}')
}

// This doesn't use the model's rule either.
test "joining only takes spaces between Chinese or Japanese and more of it, or a shared mark" (
  sketches: List<Sketch>,
  choices: Choices,
) {
  pieces = document_of(sketches)
  apart = Choices { ..choices, joins: false }.apply(pieces).text.char_list()
  joined = Choices { ..choices, joins: true }.apply(pieces).text.char_list()
  var matched = 0
  for at, char in apart {
    if joined.get(matched) == char {
      matched += 1
    } else {
      sides = ["{apart[at - 1]}", "{apart[at + 1]}"]
      expect char == ' ' and sides.any(side => is_cjk(side))
      expect sides.all(side => is_cjk(side) or is_shared_mark(side))
    }
  }

  expect matched == joined.size
}

test "splitting a run anywhere leaves the plain text the same" (
  sketches: List<Sketch>,
  choices: Choices,
) {
  pieces = document_of(sketches)
  text = choices.apply(pieces).text
  for split in splits_of(pieces) { expect choices.apply(split).text == text }
}

// Lays a cleaned document out as plain text, and maps ranges between that and the original.
import ./offsets { OffsetMap }
import ./whitespace { Piece, Position, Span, TextRange }

// A document's text, with a stand-in for each object and a separator between blocks.
pub type PlainText {
  pub readonly text: Text,
  // Each piece has a source, and an end in the text, even if it gave nothing.
  sources: List<Source>,
  ends: List<Size>,
} where ends.size == sources.size

// How what a piece gave lines up with the original. An object or a block edge is one unit.
pub type Source = run(RunMap) | unit

// A run is cleaned twice on its way to the plain text, and each time has its own map.
pub data RunMap { first: OffsetMap, second: OffsetMap }

// Joins cleaned pieces. Each object's tag is its stand-in.
pub fn lay_out(pieces: [Piece<Text>], take sources: List<Source>, separator: Str) -> PlainText {
  require sources.size == pieces.size

  last_with_text = pieces.find_last_where(piece => not own_text(piece).is_empty()) else 0
  var text = "", ends = List<Size>(), block_has_text = false
  for index, piece in pieces {
    if piece is :block_edge {
      if block_has_text and index < last_with_text { text.add(separator) }
      block_has_text = false
    } else if not own_text(piece).is_empty() {
      text.add(own_text(piece))
      block_has_text = true
    }

    ends.push(text.size)
  }

  PlainText { text, sources, ends }
}

// Where the bytes in start..end came from, as one span for each piece that gave any, in order. An
// empty range has no spans. It's none if an end is outside the text or inside a character, or if
// the end is before the start.
pub fn PlainText.spans_of(self, start: Int, end: Int) -> List<Span>? {
  if not (start <= end and @text.is_boundary(start) and @text.is_boundary(end)) { return none }

  var spans = List<Span>(), at = start
  while at < end {
    // Searching again for each piece skips those that gave nothing, however many are in a row.
    piece = @ends.partition_point(piece_end => piece_end <= at)
    stop = min(end, @ends[piece])
    spans.push(@span_in(piece, at, stop))
    at = stop
  }

  spans
}

// The range that a selection in the original gave. Each end maps to the count of bytes that came
// from before it. In an object or a block edge, the offset 0 is before it and 1 is after. It's none
// if an end doesn't exist or is inside a character, or if the end is before the start.
pub fn PlainText.range_of(self, start: Position, end: Position) -> TextRange? {
  if (end.piece, end.offset) < (start.piece, start.offset) { return none }
  TextRange { start: try @count_before(start), end: try @count_before(end) }
}

// How many bytes came from before an original position. It's none if that doesn't exist, or is
// inside a character.
fn PlainText.count_before(self, position: Position) -> Int? {
  Position { piece, offset } = position
  match try @sources.get(piece) {
    :run(map) => {
      if not 0 <= offset <= map.first.original_size { return none }
      count = @start_of(piece) + map.count_before(offset)

      // Only whole characters are removed, so a position that was inside one still is.
      if @text.is_boundary(count) { count } else { none }
    }
    :unit => match offset {
      0 => @start_of(piece)
      1 => @ends[piece]
      else => none
    }
  }
}

// The span for some bytes of the text that one piece gave.
fn PlainText.span_in(self, piece: Size, start: Size, end: Size) -> Span {
  :run(map) = @sources[piece] else return Span { piece, start: 0, end: 1 }
  base = @start_of(piece)
  Span { piece, start: map.origin_of(start - base), end: map.origin_of(end - 1 - base) + 1 }
}

fn PlainText.start_of(self, piece: Size) -> Size {
  if piece == 0 { 0 } else { @ends[piece - 1] }
}

// Where a byte that the run gave was in the original.
fn RunMap.origin_of(self, offset: Size) -> Size { @first.to_original(@second.to_original(offset)) }

// How many of the bytes that the run gave came from before this offset in the original.
fn RunMap.count_before(self, offset: Size) -> Size { @second.to_cleaned(@first.to_cleaned(offset)) }

fn own_text(piece: Piece<Text>) -> Str {
  match piece {
    :run(styled) => styled.text
    :object(stand_in) => stand_in
    :block_edge => ""
  }
}

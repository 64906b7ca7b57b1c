// Lays a cleaned document out as plain text, and maps ranges between that and the original.
import ./offsets { OffsetMap }
import ./plain_rule { ends_with_text, given_before, part_of }
import ./rule
import ./whitespace { Piece, Position, Span, TextRange }

// A document's text, with a stand-in for each object and a separator between blocks.
pub type PlainText {
  pub readonly text: Text,
  // Each piece has a source, and an end in the text, even if it gave nothing.
  internal readonly sources: List<Source>,
  internal readonly ends: List<Size>,
} where ends.size == sources.size
  claim are_ends_in(@ends, @text.bytes)
  claim every piece, source in @sources {
    if source is :run(map) {
      map.second.cleaned_size == @ends[piece] - start_in(@ends, piece)
    }
  }

// Where a piece starts, given where each one ends.
pub spec fn start_in(ends: [Size], piece: Int) -> Int {
  if 0 < piece <= ends.size { ends[piece - 1] } else { 0 }
}

// The ends are in order and between characters, and the last is the end of the text.
spec fn are_ends_in(ends: [Size], text: [u8]) -> Bool {
  start_in(ends, ends.size) == text.size
    and (every end in ends { text.is_boundary(end) })
    and every i in 0..ends.size {
      every j in 0..i { ends[j] <= ends[i] }
    }
}

// How what a piece gave lines up with the original. An object or a block edge is one unit.
pub type Source = run(RunMap) | unit

// A run reaches the plain text in two steps. `first` leads from the original to the text that's
// shown, which plain_maker.stet chooses, and `second` is from cleaning that text. Every run has
// both, since a second kind of run would slow the lookups down.
pub data RunMap { first: OffsetMap, second: OffsetMap }
  where second.original_size == first.cleaned_size

// Puts cleaned pieces one after another. Each object's tag is its stand-in.
pub fn lay_out(pieces: [Piece<Text>], take sources: List<Source>, separator: Str) -> PlainText {
  require sources.size == pieces.size
  proved require every index, source in sources {
    if source is :run(map) {
      pieces[index] is :run(styled) and styled.text.size == map.second.cleaned_size
    }
  }

  spec parts = pieces.map(piece => part_of(piece))

  claim never panics
  claim identical(result.sources, old sources)
  claim plain_rule.is_laid_out(result, parts, separator.bytes)

  last_with_text = pieces.find_last_where(piece => not own_text(piece).is_empty()) else 0
  var text = "", ends = List<Size>(), block_has_text = false
  ends.reserve(pieces.size)
  for index, piece in pieces {
    // The text so far is what the earlier pieces give.
    invariant text.bytes == given_before(parts, separator.bytes, index)
    invariant block_has_text == ends_with_text(parts[..index])
    invariant ends.size == index and are_ends_in(ends, text.bytes)

    prove if piece is :block_edge {
      (index < last_with_text) == plain_rule.has_text_from(parts, index)
    }

    if piece is :block_edge {
      if block_has_text and index < last_with_text { text.add(separator) }
      block_has_text = false
    } else if not own_text(piece).is_empty() {
      text.add(own_text(piece))
      block_has_text = true
    }

    ends.push(text.size)
  }

  PlainText { text, sources, ends }
}

// Where the bytes in start..end came from, as one span for each piece that gave any, in order. An
// empty range has no spans. It's none if an end is outside the text or inside a character, or if
// the end is before the start.
pub fn PlainText.spans_of(self, start: Int, end: Int) -> List<Span>? {
  claim never panics
  claim terminates
  claim (result is not none)
    == (start <= end and @text.is_boundary(start) and @text.is_boundary(end))
  claim if result is some(spans) { @are_spans_of(spans, start, end, end) }

  if not (start <= end and @text.is_boundary(start) and @text.is_boundary(end)) { return none }

  var spans = List<Span>(), at = start
  while at < end {
    // Each piece that gave a byte before `at` has its span.
    invariant start <= at <= end and @are_spans_of(spans, start, end, at)
    invariant if spans.last() is some(last) {
      at == min(end, @ends[last.piece])
    } else {
      at == start
    }

    decreases end - at

    // Searching again for each piece skips those that gave nothing, however many are in a row.
    piece = @ends.partition_point(piece_end => piece_end <= at)
    stop = min(end, @ends[piece])
    spans.push(@span_in(piece, at, stop))
    at = stop
  }

  spans
}

// Whether a piece gave any of the bytes in start..end.
internal spec fn PlainText.gave_any(self, piece: Int, start: Int, end: Int) -> Bool {
  0 <= piece < @ends.size and max(start, start_in(@ends, piece)) < min(end, @ends[piece])
}

// Whether these are spans of start..end, in order, with one for each piece that gave a byte of it
// before `reached`.
internal spec fn PlainText.are_spans_of(
  self,
  spans: [Span],
  start: Int,
  end: Int,
  reached: Int,
) -> Bool {
  (every span in spans {
    @gave_any(span.piece, start, end)
      and @is_span_of(span, max(start, start_in(@ends, span.piece)), min(end, @ends[span.piece]))
  })
    and (every i in 0..spans.size {
      every j in 0..i { spans[j].piece < spans[i].piece }
    })
    and every piece in 0..@ends.size {
      if @gave_any(piece, start, reached) {
        any span in spans { span.piece == piece }
      }
    }
}

// Whether a span reaches from the origin of the byte at `start` to just past that of the one before
// `end`.
internal spec fn PlainText.is_span_of(self, span: Span, start: Int, end: Int) -> Bool {
  :run(map) = @sources.get(span.piece) else return span.start == 0 and span.end == 1
  base = start_in(@ends, span.piece)
  span.start == map.origin(start - base) and span.end == map.origin(end - 1 - base) + 1
}

// The range that a selection in the original gave. Each end maps to the count of bytes that came
// from before it. In an object or a block edge, the offset 0 is before it and 1 is after. It's none
// if an end doesn't exist or is inside a character, or if the end is before the start.
pub fn PlainText.range_of(self, start: Position, end: Position) -> TextRange? {
  claim never panics

  if (end.piece, end.offset) < (start.piece, start.offset) { return none }
  TextRange { start: try @count_before(start), end: try @count_before(end) }
}

// How many bytes came from before an original position. It's none if that doesn't exist, or is
// inside a character.
internal fn PlainText.count_before(self, position: Position) -> Int? {
  Position { piece, offset } = position
  match try @sources.get(piece) {
    :run(map) => {
      if not 0 <= offset <= map.first.original_size { return none }
      count = @start_of(piece) + map.count_before(offset)

      // Only whole characters are removed, so a position that was inside one still is.
      if @text.is_boundary(count) { count } else { none }
    }
    :unit => match offset {
      0 => @start_of(piece)
      1 => @ends[piece]
      else => none
    }
  }
}

// The span for some bytes of the text that one piece gave.
fn PlainText.span_in(self, piece: Size, start: Size, end: Size) -> Span {
  require piece < @ends.size and @start_of(piece) <= start < end <= @ends[piece]

  claim result.piece == piece and @is_span_of(result, start, end)

  :run(map) = @sources[piece] else return Span { piece, start: 0, end: 1 }
  base = @start_of(piece)
  Span { piece, start: map.origin_of(start - base), end: map.origin_of(end - 1 - base) + 1 }
}

fn PlainText.start_of(self, piece: Size) -> Size {
  require piece < @ends.size

  if piece == 0 { 0 } else { @ends[piece - 1] }
}

internal spec fn RunMap.origin(self, offset: Int) -> Int {
  @first.origins.get(@second.origins.get(offset) else -1) else -1
}

// Where a byte that the run gave was in the original.
fn RunMap.origin_of(self, offset: Size) -> Size {
  require offset < @second.cleaned_size

  claim result == @origin(offset)

  @first.to_original(@second.to_original(offset))
}

// How many of the bytes that the run gave came from before this offset in the original.
internal fn RunMap.count_before(self, offset: Size) -> Size {
  require offset <= @first.original_size

  claim result <= @second.cleaned_size
  claim every at in 0..@second.cleaned_size { (at < result) == (@origin(at) < offset) }

  @second.to_cleaned(@first.to_cleaned(offset))
}

fn own_text(piece: Piece<Text>) -> Str {
  match piece {
    :run(styled) => styled.text
    :object(stand_in) => stand_in
    :block_edge => ""
  }
}

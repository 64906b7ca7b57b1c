// The lemmas behind the laws about the plain text's two lookups.
part of proved

proof fn given_grows(parts: [Part], separator: [u8], count: Int, more: Int) {
  require 0 <= count <= more

  claim given_before(parts, separator, count).is_prefix_of(given_before(parts, separator, more))

  if count < more { given_grows(parts, separator, count, more - 1) }
}

proof fn given_is_in_place(plain_text: PlainText, parts: [Part], separator: [u8], index: Int) {
  require plain_rule.is_laid_out(plain_text, parts, separator), 0 <= index < parts.size

  spec start = given_before(parts, separator, index).size
  spec end = given_before(parts, separator, index + 1).size

  claim start_in(plain_text.ends, index) == start and plain_text.ends[index] == end
  claim start <= end <= plain_text.text.size
  claim plain_text.text.bytes[start..end] == given(parts, separator, index)

  given_grows(parts, separator, index + 1, parts.size)
}

// What's left of a run up to `end` is what's left up to `start`, and then what's left in between.
proof fn left_grows(pieces: [Piece<Text>], options: Options, index: Int, start: Int, end: Int) {
  require 0 <= index < pieces.size, pieces[index] is :run(_)

  spec bytes = bytes_of(pieces[index])

  require 0 <= start <= end <= bytes.size

  spec shorter = left_before(pieces, options, index, start)
  spec longer = left_before(pieces, options, index, end)

  claim shorter.is_prefix_of(longer)
  claim visible(longer[shorter.size..]) == visible(bytes[start..end])
  claim if start < end and is_visible(bytes[start]) {
    shorter.size < longer.size and longer[shorter.size] == bytes[start]
  }

  claim if bytes.is_boundary(start) and end == bytes.size { is_utf8(longer[shorter.size..]) }

  if pieces[index] is :run(styled) {
    cells = text_cells(bytes, styled.mode, options)
    head = cells[..start]
    middle = cells[start..end]
    before = plain_behind(pieces, options, index)
    plain_after = plain_ahead(pieces, options, index + 1)
    after = look_ahead(cells[end..], plain_after)
    rule.look_ahead_splits(middle, cells[end..], plain_after)
    rule.collapsed_splits(head, middle, before, after)
    left = collapsed(middle, look_behind(head, before), after)
    prove longer[shorter.size..] == left
    keeps_visible(middle, bytes[start..end], styled.mode, options, look_behind(head, before), after)
    if start < end {
      rule.collapsed_splits([middle[0]], middle[1..], look_behind(head, before), after)
    }

    if bytes.is_boundary(start) and end == bytes.size {
      rule.stays_utf8(
        middle,
        bytes[start..end],
        styled.mode,
        options,
        look_behind(head, before),
        after,
      )
    }
  }
}

// An offset in a run is between characters just if its place in the plain text is.
proof fn boundaries_agree(
  plain_text: PlainText,
  pieces: [Piece<Text>],
  options: Options,
  separator: [u8],
  index: Int,
  offset: Int,
) {
  require is_plain_text_of(plain_text, pieces, options, separator)
  require 0 <= index < pieces.size, pieces[index] is :run(_)

  spec bytes = bytes_of(pieces[index])

  require 0 <= offset <= bytes.size

  claim plain_text.text.bytes.is_boundary(count_before(pieces, options, separator, index, offset))
    == bytes.is_boundary(offset)

  parts = plain_parts(pieces, options)
  given_is_in_place(plain_text, parts, separator, index)
  left_grows(pieces, options, index, offset, bytes.size)
}

proof fn position_is_counted(
  plain_text: PlainText,
  pieces: [Piece<Text>],
  options: Options,
  separator: [u8],
  position: Position,
) {
  require is_plain_text_of(plain_text, pieces, options, separator)

  claim (plain_text.count_before(position) is not none) == is_selectable(pieces, position)
  claim if plain_text.count_before(position) is some(count) {
    count == count_before(pieces, options, separator, position.piece, position.offset)
  }

  index = position.piece
  if 0 <= index < pieces.size {
    if plain_text.sources[index] is :run(map) and 0 <= position.offset <= map.first.original_size {
      count = left_before(pieces, options, index, position.offset).size
      count_is_unique(map, position.offset, count, map.count_before(position.offset))
      boundaries_agree(plain_text, pieces, options, separator, index, position.offset)
    }
  }
}

proof fn count_is_unique(map: RunMap, offset: Int, a: Int, b: Int) {
  require counts(map, offset, a), counts(map, offset, b)

  claim a == b
}

proof fn origin_is_true(map: RunMap, pieces: [Piece<Text>], options: Options, index: Int, at: Int) {
  require is_true_map(map, pieces, options, index), 0 <= at < map.second.cleaned_size

  spec origin = map.origin(at)

  claim 0 <= origin < map.first.original_size
  claim left_before(pieces, options, index, origin).size == at
  claim left_before(pieces, options, index, origin + 1).size == at + 1
}

// Whether `spans_of` could give this span for start..end.
spec fn is_found(plain_text: PlainText, span: Span, start: Int, end: Int) -> Bool {
  plain_text.text.bytes.is_boundary(start)
    and plain_text.text.bytes.is_boundary(end)
    and plain_text.gave_any(span.piece, start, end)
    and plain_text.is_span_of(
      span,
      max(start, start_in(plain_text.ends, span.piece)),
      min(end, plain_text.ends[span.piece]),
    )
}

proof fn span_is_true(
  plain_text: PlainText,
  pieces: [Piece<Text>],
  options: Options,
  separator: [u8],
  span: Span,
  start: Int,
  end: Int,
) {
  require is_plain_text_of(plain_text, pieces, options, separator)
  require is_found(plain_text, span, start, end)

  spec text = plain_text.text.bytes

  claim is_true_span(span, pieces, options, separator, text, start, end)

  index = span.piece
  parts = plain_parts(pieces, options)
  given_is_in_place(plain_text, parts, separator, index)
  if plain_text.sources[index] is :run(map) {
    base = given_before(parts, separator, index).size
    low = max(start, base)
    high = min(end, given_before(parts, separator, index + 1).size)
    size = bytes_of(pieces[index]).size
    own = left_before(pieces, options, index, size)
    prove given(parts, separator, index) == own
    origin_is_true(map, pieces, options, index, low - base)
    origin_is_true(map, pieces, options, index, high - 1 - base)

    // Both ends of the part are between characters, so both ends of the span are.
    boundaries_agree(plain_text, pieces, options, separator, index, span.start)
    boundaries_agree(plain_text, pieces, options, separator, index, span.end)
    left_grows(pieces, options, index, span.start, span.end)
    left_grows(pieces, options, index, span.end, size)
    prove text[low..high] == own[low - base..high - base]
    prove text[low..high] == left_before(pieces, options, index, span.end)[low - base..]
  }
}

proof fn span_ends_are_counted(plain_text: PlainText, span: Span, start: Int, end: Int) {
  require is_found(plain_text, span, start, end)

  spec base = start_in(plain_text.ends, span.piece)
  spec limit = plain_text.ends[span.piece]
  spec is_run = plain_text.sources[span.piece] is :run(_)

  claim span.start < span.end
  claim plain_text.count_before(Position { piece: span.piece, offset: span.start }) is some(count)
    and count == if is_run { max(start, base) } else { base }
  claim plain_text.count_before(Position { piece: span.piece, offset: span.end }) is some(count)
    and count == if is_run { min(end, limit) } else { limit }

  if plain_text.sources[span.piece] is :run(map) {
    high = min(end, limit) - base
    count_is_unique(map, span.end, high, map.count_before(span.end))
  }
}

// The first span's piece gave the range's first byte, and the last span's gave its last.
proof fn spans_reach_both_ends(plain_text: PlainText, spans: [Span], start: Int, end: Int) {
  require 0 <= start < end <= plain_text.text.size
  require plain_text.are_spans_of(spans, start, end, end)

  spec ends = plain_text.ends

  claim spans.size > 0
  claim start_in(ends, spans[0].piece) <= start and end <= ends[spans[spans.size - 1].piece]
}

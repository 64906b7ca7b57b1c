// The laws about the plain text. Each object's tag is its stand-in, which covers every choice.
part of proved

// A piece as the plain text sees it. Each byte of a stand-in is content, so an object whose
// stand-in is empty has no cells, just as if it weren't there.
spec fn plain_cells(piece: Piece<Text>, options: Options) -> [Cell] {
  :object(stand_in) = piece else return piece_cells(piece, options)
  stand_in.bytes.map(byte => Cell { role: :content, byte })
}

spec fn all_plain_cells(pieces: [Piece<Text>], options: Options) -> [Cell] {
  pieces.flat_map(piece => plain_cells(piece, options))
}

spec fn plain_behind(pieces: [Piece<Text>], options: Options, index: Int) -> Behind {
  if not 0 <= index <= pieces.size { return edge_behind }
  look_behind(all_plain_cells(pieces[..index], options), edge_behind)
}

spec fn plain_ahead(pieces: [Piece<Text>], options: Options, index: Int) -> Ahead {
  if not 0 <= index <= pieces.size { return edge_ahead }
  look_ahead(all_plain_cells(pieces[index..], options), edge_ahead)
}

// What one cleaning of the original leaves of the first `count` cells of a piece.
spec fn left_before(pieces: [Piece<Text>], options: Options, index: Int, count: Int) -> [u8] {
  piece = pieces.get(index) else return []
  cells = plain_cells(piece, options)
  if not 0 <= count <= cells.size { return [] }
  collapsed(
    cells[..count],
    plain_behind(pieces, options, index),
    look_ahead(cells[count..], plain_ahead(pieces, options, index + 1)),
  )
}

spec fn plain_part(pieces: [Piece<Text>], options: Options, index: Int) -> Part {
  piece = pieces.get(index) else return Part { is_edge: true, text: [] }
  Part {
    is_edge: piece is :block_edge,
    text: left_before(pieces, options, index, plain_cells(piece, options).size),
  }
}

spec fn plain_parts(pieces: [Piece<Text>], options: Options) -> [Part] {
  range_list(0, pieces.size).map(index => plain_part(pieces, options, index))
}

// However it's made, the plain text has what one cleaning of the original would leave without the
// objects that are left out, and its maps are true to that. The other laws start from this one.
pub fn plain_text_of(pieces: List<Piece<Text>>, options: Options, separator: Str) -> PlainText {
  claim plain_rule.is_laid_out(result, plain_parts(pieces, options), separator.bytes)
  claim are_sources_of(result.sources, pieces, options)

  cleaned = clean(pieces, options.trim_lines, options.join_cjk_lines)
  plain_text = cleaned.plain_text(separator, tag => tag)

  // `plain_text` has no claims, so this step has the prover look inside it.
  prove plain_text.sources.size == pieces.size
  proof plain_text_agrees(plain_text, pieces, shown_of(cleaned), cleaned.options, separator.bytes)
  plain_text
}

// Any cleaned document has a plain text, so long as the original text that it kept fits in memory.
// It keeps none unless lines were joined.
pub fn plain_text_never_panics(cleaned: whitespace.Cleaned<Text>, separator: Str) -> PlainText {
  proved require cleaned.originals.flat_map(text => text.bytes).size <= 1 << 56

  claim never panics

  proof shown_text_fits(cleaned)
  cleaned.plain_text(separator, tag => tag)
}

// Whether the original has this position, and it's between characters.
spec fn is_selectable(pieces: [Piece<Text>], position: Position) -> Bool {
  piece = pieces.get(position.piece) else return false
  if piece is :run(styled) {
    styled.text.bytes.is_boundary(position.offset)
  } else {
    0 <= position.offset <= 1
  }
}

// How many bytes of the plain text come from before an offset in a piece.
spec fn count_before(
  pieces: [Piece<Text>],
  options: Options,
  separator: [u8],
  index: Int,
  offset: Int,
) -> Int {
  parts = plain_parts(pieces, options)
  if pieces.get(index) is :run(_) {
    given_before(parts, separator, index).size + left_before(pieces, options, index, offset).size
  } else {
    given_before(parts, separator, index + offset).size
  }
}

// Each end of a selection maps to the count of bytes that came from before it, and the text can be
// sliced there. It's refused just if an end doesn't exist or is inside a character, or the ends are
// out of order.
pub fn selection_in_plain_text(
  pieces: List<Piece<Text>>,
  options: Options,
  separator: Str,
  start: Position,
  end: Position,
) -> (Text, TextRange?) {
  spec is_in_order =
    start.piece < end.piece or (start.piece == end.piece and start.offset <= end.offset)

  claim (result.1 is not none)
    == (is_in_order and is_selectable(pieces, start) and is_selectable(pieces, end))
  claim if result.1 is some(range) {
    range.start == count_before(pieces, options, separator.bytes, start.piece, start.offset)
      and range.end == count_before(pieces, options, separator.bytes, end.piece, end.offset)
  }

  claim if result.1 is some(range) {
    range.start <= range.end
      and result.0.is_boundary(range.start)
      and result.0.is_boundary(range.end)
  }

  plain_text = plain_text_of(pieces, options, separator)
  proof position_is_counted(plain_text, pieces, options, separator.bytes, start)
  proof position_is_counted(plain_text, pieces, options, separator.bytes, end)
  (plain_text.text, plain_text.range_of(start, end))
}

// A range has one span for each piece that gave a byte of it, in order. An object's or a block
// edge's is 0 to 1, and a run's is what `is_span_in_run` says.
pub fn spans_of_hit(
  pieces: List<Piece<Text>>,
  options: Options,
  separator: Str,
  start: Int,
  end: Int,
) -> (Text, List<Span>?) {
  spec text = result.0.bytes
  spec parts = plain_parts(pieces, options)

  claim (result.1 is not none)
    == (start <= end and text.is_boundary(start) and text.is_boundary(end))
  claim if result.1 is some(spans) {
    every i in 0..spans.size {
      every j in 0..i { spans[j].piece < spans[i].piece }
    }
  }

  claim if result.1 is some(spans) {
    every index in 0..pieces.size {
      (any span in spans { span.piece == index })
        == (max(start, given_before(parts, separator.bytes, index).size)
          < min(end, given_before(parts, separator.bytes, index + 1).size))
    }
  }

  claim if result.1 is some(spans) {
    every span in spans {
      is_true_span(span, pieces, options, separator.bytes, text, start, end)
    }
  }

  plain_text = plain_text_of(pieces, options, separator)
  spans = plain_text.spans_of(start, end) else return (plain_text.text, none)

  prove every span in spans {
    is_true_span(span, pieces, options, separator.bytes, plain_text.text.bytes, start, end)
  } by {
    span_is_true(plain_text, pieces, options, separator.bytes, span, start, end)
  }

  (plain_text.text, spans)
}

spec fn visible(bytes: [u8]) -> [u8] { bytes.filter(byte => is_visible(byte)) }

// Whether this is the right span for the part of start..end that its piece gave.
spec fn is_true_span(
  span: Span,
  pieces: [Piece<Text>],
  options: Options,
  separator: [u8],
  text: [u8],
  start: Int,
  end: Int,
) -> Bool {
  piece = pieces.get(span.piece) else return false
  :run(styled) = piece else return span.start == 0 and span.end == 1
  parts = plain_parts(pieces, options)
  low = max(start, given_before(parts, separator, span.piece).size)
  high = min(end, given_before(parts, separator, span.piece + 1).size)
  original = styled.text.bytes

  // The original can be sliced by it, and there has just the visible characters of that part.
  can_slice =
    span.start < span.end and original.is_boundary(span.start) and original.is_boundary(span.end)
  can_slice
    and 0 <= low < high <= text.size
    and visible(original[span.start..span.end]) == visible(text[low..high])
    // Its first byte became the part's first, and its last byte became the part's last.
    and count_before(pieces, options, separator, span.piece, span.start) == low
    and count_before(pieces, options, separator, span.piece, span.start + 1) == low + 1
    and count_before(pieces, options, separator, span.piece, span.end - 1) == high - 1
    and count_before(pieces, options, separator, span.piece, span.end) == high
}

// A range that isn't empty comes back from its spans. An end only moves if it was inside a stand-in
// or a separator, and then it moves out to the end of that one.
pub fn hit_comes_back(
  pieces: List<Piece<Text>>,
  options: Options,
  separator: Str,
  start: Int,
  end: Int,
) -> ProofOnly<Bool> {
  require start < end

  claim result

  plain_text = plain_text_of(pieces, options, separator)
  spans = plain_text.spans_of(start, end) else return proof_only(true)
  proof spans_reach_both_ends(plain_text, spans, start, end)
  first = spans.first() else return proof_only(false)
  last = spans.last() else return proof_only(false)
  proof span_ends_are_counted(plain_text, first, start, end)
  proof span_ends_are_counted(plain_text, last, start, end)
  back = plain_text.range_of(
    Position { piece: first.piece, offset: first.start },
    Position { piece: last.piece, offset: last.end },
  ) else return proof_only(false)

  spec parts = plain_parts(pieces, options)
  spec first_start = given_before(parts, separator.bytes, first.piece).size
  spec first_end = given_before(parts, separator.bytes, first.piece + 1).size
  spec last_start = given_before(parts, separator.bytes, last.piece).size
  spec last_end = given_before(parts, separator.bytes, last.piece + 1).size
  proof_only(
    first_start <= start < first_end
      and last_start < end <= last_end
      and back.start == (if pieces[first.piece] is :run(_) { start } else { first_start })
      and back.end == (if pieces[last.piece] is :run(_) { end } else { last_end })
  )
}

// What would harm a caller who highlights a hit in the cleaned pieces: a span with an end that's
// refused, or whose ends have swapped or left their piece.
pub fn hit_can_be_highlighted(
  pieces: List<Piece<Text>>,
  options: Options,
  separator: Str,
  start: Int,
  end: Int,
  index: Int,
) -> ProofOnly<Bool> {
  claim result

  spans = spans_of_hit(pieces, options, separator, start, end).1 else return proof_only(true)
  span = spans.get(index) else return proof_only(true)
  piece = span.piece
  cleaned = clean(pieces, options.trim_lines, options.join_cjk_lines)
  first = cleaned.to_cleaned(Position { piece, offset: span.start }) else return proof_only(false)
  last = cleaned.to_cleaned(Position { piece, offset: span.end }) else return proof_only(false)
  proof_only(
    first.piece == piece
      and last.piece == piece
      and 0 <= first.offset <= last.offset <= rule.length_of(cleaned.pieces[piece])
  )
}

// The plain text in the words of README.md, with no runs in it. Each block is cleaned by itself,
// and one separator goes between each two that give any text. Only a block edge has a cell with no
// byte.
spec fn separated_blocks(cells: [Cell], separator: [u8]) -> [u8] {
  decreases cells.size

  edge = cells.find_last_where(cell => cell.byte is none)
    else return collapsed(cells, edge_behind, edge_ahead)
  earlier = separated_blocks(cells[..edge], separator)
  last = collapsed(cells[edge + 1..], edge_behind, edge_ahead)
  earlier + (if earlier.size > 0 and last.size > 0 { separator } else { [] }) + last
}

pub fn plain_text_by_blocks(pieces: List<Piece<Text>>, options: Options, separator: Str) -> Text {
  claim result.bytes == separated_blocks(all_plain_cells(pieces, options), separator.bytes)

  proof all_blocks_are_given(pieces, options, separator.bytes)
  plain_text_of(pieces, options, separator).text
}

// Splitting a run in two never changes the plain text.
pub fn splitting_keeps_plain_text(
  earlier: List<Piece<Text>>,
  head: Text,
  tail: Text,
  tag: Text,
  mode: Mode,
  later: List<Piece<Text>>,
  options: Options,
  separator: Str,
) -> Bool {
  claim result

  whole = earlier + [run(head + tail, tag, mode)] + later
  split = earlier + [run(head, tag, mode), run(tail, tag, mode)] + later
  proof text_cells_split(head, tail, mode, options)
  prove all_plain_cells(whole, options) == all_plain_cells(split, options)
  plain_text_by_blocks(whole, options, separator) == plain_text_by_blocks(split, options, separator)
}

// What the plain text never harms, stated for any one piece. The result is the whole text, and the
// piece's own part comes right after those of the earlier pieces.
pub fn piece_in_plain_text(
  pieces: List<Piece<Text>>,
  options: Options,
  separator: Str,
  index: Size,
) -> Text {
  require index < pieces.size

  spec parts = plain_parts(pieces, options)
  spec earlier = given_before(parts, separator.bytes, index)
  spec own = given(parts, separator.bytes, index)

  claim (earlier + own).is_prefix_of(result.bytes)
  claim match pieces[index] {
    :run(styled) => visible(own) == visible(styled.text.bytes)
      and (styled.mode != :preformatted or own == styled.text.bytes)
    :object(stand_in) => own == stand_in.bytes
    :block_edge => own.size == 0 or own == separator.bytes
  }

  spec before = plain_behind(pieces, options, index)
  spec after = plain_ahead(pieces, options, index + 1)
  proof given_grows(parts, separator.bytes, index + 1, pieces.size)
  prove parts[index].text == collapsed(plain_cells(pieces[index], options), before, after)
  if pieces[index] is :run(styled) {
    proof keeps_visible(
      piece_cells(pieces[index], options),
      styled.text.bytes,
      styled.mode,
      options,
      before,
      after,
    )
    proof keeps_preformatted(styled.text.bytes, options, before, after)
  }

  if pieces[index] is :object(stand_in) {
    proof stand_in_is_kept(stand_in.bytes, before, after)
  }

  plain_text_of(pieces, options, separator).text
}

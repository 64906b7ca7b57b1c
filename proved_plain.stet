// The laws about the plain text. Each object's tag is its stand-in, which covers every choice.
part of proved

// A piece as the plain text sees it. Each byte of a stand-in is content, so an object whose
// stand-in is empty has no cells, just as if it weren't there.
spec fn plain_cells(piece: Piece<Text>, trim_lines: Bool) -> [Cell] {
  :object(stand_in) = piece else return piece_cells(piece, trim_lines)
  stand_in.bytes.map(byte => Cell { role: :content, byte })
}

spec fn all_plain_cells(pieces: [Piece<Text>], trim_lines: Bool) -> [Cell] {
  pieces.flat_map(piece => plain_cells(piece, trim_lines))
}

spec fn plain_role_before(pieces: [Piece<Text>], trim_lines: Bool, index: Int) -> Role {
  if not 0 <= index <= pieces.size { return :edge }
  final_role(all_plain_cells(pieces[..index], trim_lines), :edge)
}

spec fn plain_role_from(pieces: [Piece<Text>], trim_lines: Bool, index: Int) -> Role {
  if not 0 <= index <= pieces.size { return :edge }
  solid_role(all_plain_cells(pieces[index..], trim_lines), :edge)
}

// What one cleaning of the original leaves of the first `count` cells of a piece.
spec fn left_before(pieces: [Piece<Text>], trim_lines: Bool, index: Int, count: Int) -> [u8] {
  piece = pieces.get(index) else return []
  cells = plain_cells(piece, trim_lines)
  if not 0 <= count <= cells.size { return [] }
  collapsed(
    cells[..count],
    plain_role_before(pieces, trim_lines, index),
    solid_role(cells[count..], plain_role_from(pieces, trim_lines, index + 1)),
  )
}

spec fn plain_part(pieces: [Piece<Text>], trim_lines: Bool, index: Int) -> Part {
  piece = pieces.get(index) else return Part { is_edge: true, text: [] }
  Part {
    is_edge: piece is :block_edge,
    text: left_before(pieces, trim_lines, index, plain_cells(piece, trim_lines).size),
  }
}

spec fn plain_parts(pieces: [Piece<Text>], trim_lines: Bool) -> [Part] {
  range_list(0, pieces.size).map(index => plain_part(pieces, trim_lines, index))
}

// Though it's made by cleaning twice, the plain text has what one cleaning of the original would
// leave without the objects that are left out, and its maps are true to that. The other laws start
// from this one.
pub fn plain_text_of(pieces: List<Piece<Text>>, trim_lines: Bool, separator: Str) -> PlainText {
  claim plain_rule.is_laid_out(result, plain_parts(pieces, trim_lines), separator.bytes)
  claim are_sources_of(result.sources, pieces, trim_lines)

  cleaned = clean(pieces, trim_lines)
  plain_text = cleaned.plain_text(separator, tag => tag)
  spec shown = cleaned.pieces
    .map(piece => whitespace.with_stand_in(piece, tag => tag))
    .map(piece => plain_rule.unless_left_out(piece))
  prove every index in 0..pieces.size { is_shown_at(pieces, shown, trim_lines, index) }
  proof parts_agree(pieces, shown, trim_lines)
  prove every index, source in plain_text.sources {
    if source is :run(map) { is_true_map(map, pieces, trim_lines, index) }
  } by {
    if source is :run(map) {
      prove pieces[index] is :run(_)
      prove plain_rule.is_map_of(map.first, pieces, trim_lines, index)
      prove plain_rule.is_map_of(map.second, shown, trim_lines, index)
      map_agrees(map, pieces, shown, trim_lines, index)
    }
  }

  plain_text
}

// Any cleaned document has a plain text, however large it is.
pub fn plain_text_never_panics(cleaned: whitespace.Cleaned<Text>, separator: Str) -> PlainText {
  claim never panics

  proof whitespace.text_fits(cleaned)
  proof plain_rule.same_text_joins_alike(
    cleaned.pieces,
    cleaned.pieces.map(piece => whitespace.with_stand_in(piece, tag => tag)),
  )
  cleaned.plain_text(separator, tag => tag)
}

// The rule for the plain text, as the claims state it. An object's tag is its stand-in here. None
// of this is compiled.
import ./offsets { OffsetMap }
import ./plain { PlainText }
import ./roles { Options }
import ./rule { bytes_of, collapsed, piece_cells, behind_in, ahead_in, survivors }
import ./whitespace { Piece, Run }

// What a piece has to give, apart from a separator. A block edge has no text.
pub spec data Part { is_edge: Bool, text: List<u8> }

pub spec fn part_of(piece: Piece<Text>) -> Part {
  Part {
    is_edge: piece is :block_edge,
    text: if piece is :object(stand_in) { stand_in.bytes } else { bytes_of(piece) },
  }
}

// Whether there's any text after the last block edge.
pub spec fn ends_with_text(parts: [Part]) -> Bool {
  last = parts.last() else return false
  not last.is_edge and (last.text.size > 0 or ends_with_text(parts[..parts.size - 1]))
}

pub spec fn has_text_from(parts: [Part], index: Int) -> Bool {
  any later in 0..parts.size { later >= index and parts[later].text.size > 0 }
}

// What one piece gives. A separator comes from the first block edge after a block's text, if more
// text follows.
pub spec fn given(parts: [Part], separator: [u8], index: Int) -> [u8] {
  part = parts.get(index) else return []
  if not part.is_edge { return part.text }
  if ends_with_text(parts[..index]) and has_text_from(parts, index) { separator } else { [] }
}

// What the first `count` pieces give.
pub spec fn given_before(parts: [Part], separator: [u8], count: Int) -> [u8] {
  if count <= 0 { return [] }
  given_before(parts, separator, count - 1) + given(parts, separator, count - 1)
}

// Whether `plain` has just what these parts give, each in its place.
pub spec fn is_laid_out(plain: PlainText, parts: [Part], separator: [u8]) -> Bool {
  plain.ends.size == parts.size
    and plain.text.bytes == given_before(parts, separator, parts.size)
    and every index, end in plain.ends { end == given_before(parts, separator, index + 1).size }
}

// What the plain text's own cleaning starts from, given the cleaned pieces and their original
// texts.
pub spec fn shown_pieces(
  pieces: [Piece<Text>],
  originals: [Text],
  options: Options,
) -> [Piece<Text>] {
  range_list(0, pieces.size)
    .map(index => shown_piece(pieces[index], originals.get(index) else "", options))
}

// An empty run takes the place of an object that's left out.
pub spec fn shown_piece(piece: Piece<Text>, original: Text, options: Options) -> Piece<Text> {
  match piece {
    :run(styled) if options.join_cjk_lines => :run(Run { ..styled, text: original })
    :object(stand_in) if stand_in.size == 0 => :run(Run { text: "", tag: "" })
    else => piece
  }
}

// The parts of these pieces once they've been cleaned.
pub spec fn cleaned_parts(pieces: [Piece<Text>], options: Options) -> [Part] {
  range_list(0, pieces.size).map(index => cleaned_part(pieces, options, index))
}

pub spec fn cleaned_part(pieces: [Piece<Text>], options: Options, index: Int) -> Part {
  piece = pieces.get(index) else return Part { is_edge: true, text: [] }
  if piece is not :run(_) { return part_of(piece) }
  Part {
    is_edge: false,
    text: collapsed(
      piece_cells(piece, options),
      behind_in(pieces[..index], options),
      ahead_in(pieces[index + 1..], options),
    ),
  }
}

// Whether `map` is the one that cleaning makes for the run at this index.
pub spec fn is_map_of(map: OffsetMap, pieces: [Piece<Text>], options: Options, index: Int) -> Bool {
  piece = pieces.get(index) else return false
  map.original_size == bytes_of(piece).size
    and map.origins == survivors(
      piece_cells(piece, options),
      behind_in(pieces[..index], options),
      ahead_in(pieces[index + 1..], options),
    )
}

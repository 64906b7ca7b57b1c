// The rule for the plain text, as the claims state it. An object's tag is its stand-in here. None
// of this is compiled.
import ./rule { bytes_of }
import ./whitespace { Piece }

// What a piece has to give, apart from a separator. A block edge has no text.
pub spec data Part { is_edge: Bool, text: List<u8> }

pub spec fn part_of(piece: Piece<Text>) -> Part {
  Part {
    is_edge: piece is :block_edge,
    text: if piece is :object(stand_in) { stand_in.bytes } else { bytes_of(piece) },
  }
}

// Whether there's any text after the last block edge.
pub spec fn ends_with_text(parts: [Part]) -> Bool {
  last = parts.last() else return false
  not last.is_edge and (last.text.size > 0 or ends_with_text(parts[..parts.size - 1]))
}

pub spec fn has_text_from(parts: [Part], index: Int) -> Bool {
  any later in 0..parts.size { later >= index and parts[later].text.size > 0 }
}

// What one piece gives. A separator comes from the first block edge after a block's text, if more
// text follows.
pub spec fn given(parts: [Part], separator: [u8], index: Int) -> [u8] {
  part = parts.get(index) else return []
  if not part.is_edge { return part.text }
  if ends_with_text(parts[..index]) and has_text_from(parts, index) { separator } else { [] }
}

// What the first `count` pieces give.
pub spec fn given_before(parts: [Part], separator: [u8], count: Int) -> [u8] {
  if count <= 0 { return [] }
  given_before(parts, separator, count - 1) + given(parts, separator, count - 1)
}

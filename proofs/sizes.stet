// The lemmas that show that the text that's shown is never too large to clean.
part of proved

proof fn flat_texts_agree(a: [Piece<Text>], b: [Piece<Text>]) {
  require a.size == b.size
  require every index, piece in a { bytes_of(piece) == bytes_of(b[index]) }

  claim rule.flat_text(a) == rule.flat_text(b)

  if a.size > 0 { flat_texts_agree(a[..a.size - 1], b[..a.size - 1]) }
}

// Its text ends where its last piece does, so it's never too large to clean again.
proof fn text_fits(cleaned: whitespace.Cleaned<Text>) {
  claim rule.flat_text(cleaned.pieces).size <= 1 << 56

  prove if cleaned.ends.last() is some(end) { end == rule.flat_text(cleaned.pieces).size }
}

proof fn flat_text_is_texts(pieces: [Piece<Text>], texts: [Text]) {
  require pieces.size == texts.size
  require every index, text in texts { bytes_of(pieces[index]) == text.bytes }

  claim rule.flat_text(pieces) == texts.flat_map(text => text.bytes)

  if texts.size > 0 {
    flat_text_is_texts(pieces[..texts.size - 1], texts[..texts.size - 1])
  }
}

proof fn shown_text_fits(cleaned: whitespace.Cleaned<Text>) {
  require cleaned.originals.flat_map(text => text.bytes).size <= 1 << 56

  claim rule.flat_text(shown_of(cleaned)).size <= 1 << 56

  if cleaned.options.join_cjk_lines {
    flat_text_is_texts(shown_of(cleaned), cleaned.originals)
  } else {
    text_fits(cleaned)
    flat_texts_agree(cleaned.pieces, shown_of(cleaned))
  }
}

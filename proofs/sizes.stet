// The lemmas that show that the text that's shown is never too large to clean.
part of proved

proof fn same_text_joins_alike(a: [Piece<Text>], b: [Piece<Text>]) {
  require a.size == b.size
  require every index, piece in a { bytes_of(piece) == bytes_of(b[index]) }

  claim rule.joined(a) == rule.joined(b)

  if a.size > 0 { same_text_joins_alike(a[..a.size - 1], b[..a.size - 1]) }
}

// Its text ends where its last piece does, so it's never too large to clean again.
proof fn text_fits(cleaned: whitespace.Cleaned<Text>) {
  claim rule.joined(cleaned.pieces).size <= 1 << 56

  prove if cleaned.ends.last() is some(end) { end == rule.joined(cleaned.pieces).size }
}

proof fn texts_join_alike(pieces: [Piece<Text>], texts: [Text]) {
  require pieces.size == texts.size
  require every index, text in texts { bytes_of(pieces[index]) == text.bytes }

  claim rule.joined(pieces) == texts.flat_map(text => text.bytes)

  if texts.size > 0 {
    texts_join_alike(pieces[..texts.size - 1], texts[..texts.size - 1])
  }
}

proof fn shown_text_fits(cleaned: whitespace.Cleaned<Text>) {
  require cleaned.originals.flat_map(text => text.bytes).size <= 1 << 56

  claim rule.joined(shown_of(cleaned)).size <= 1 << 56

  if cleaned.options.join_cjk_lines {
    texts_join_alike(shown_of(cleaned), cleaned.originals)
  } else {
    text_fits(cleaned)
    same_text_joins_alike(cleaned.pieces, shown_of(cleaned))
  }
}

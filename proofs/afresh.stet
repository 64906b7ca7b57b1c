// The lemmas that show that the plain text is right when lines are joined. It's then made from the
// original text, so only the objects differ from what the laws describe.
part of proved

// Whether `shown` has the original piece at this index, or an empty run for an object that's left
// out.
spec fn is_restored_at(pieces: [Piece<Text>], shown: [Piece<Text>], index: Int) -> Bool {
  if not (shown.size == pieces.size and 0 <= index < pieces.size) { return false }
  match pieces[index] {
    :run(styled) => shown[index] is :run(same)
      and same.mode == styled.mode
      and same.text.bytes == styled.text.bytes
    :object(stand_in) => if stand_in.size == 0 {
      shown[index] is :run(empty) and empty.text.size == 0
    } else {
      shown[index] is :object(same) and same == stand_in
    }
    :block_edge => shown[index] is :block_edge
  }
}

spec fn is_restored(pieces: [Piece<Text>], shown: [Piece<Text>]) -> Bool {
  shown.size == pieces.size
    and every index in 0..pieces.size { is_restored_at(pieces, shown, index) }
}

proof fn restored_roles_ahead(
  pieces: [Piece<Text>],
  shown: [Piece<Text>],
  options: Options,
  index: Int,
) {
  require is_restored(pieces, shown), 0 <= index <= pieces.size

  claim role_starting(shown[index..], options) == plain_role_from(pieces, options, index)

  decreases pieces.size - index

  if index < pieces.size {
    restored_roles_ahead(pieces, shown, options, index + 1)
    role_steps(pieces, options, index)
    role_steps(shown, options, index)
  }
}

proof fn restored_roles_behind(
  pieces: [Piece<Text>],
  shown: [Piece<Text>],
  options: Options,
  index: Int,
) {
  require is_restored(pieces, shown), 0 <= index <= pieces.size

  claim role_ending(shown[..index], options) == plain_role_before(pieces, options, index)

  if index > 0 { restored_roles_behind(pieces, shown, options, index - 1) }
}

proof fn restored_part_agrees(
  pieces: [Piece<Text>],
  shown: [Piece<Text>],
  options: Options,
  index: Int,
) {
  require is_restored(pieces, shown), 0 <= index < pieces.size

  claim plain_rule.cleaned_part(shown, options, index) == plain_part(pieces, options, index)

  before = plain_role_before(pieces, options, index)
  after = plain_role_from(pieces, options, index + 1)
  if pieces[index] is :object(stand_in) { stand_in_is_kept(stand_in.bytes, before, after) }
  restored_roles_ahead(pieces, shown, options, index + 1)
  restored_roles_behind(pieces, shown, options, index)
}

proof fn restored_parts_agree(pieces: [Piece<Text>], shown: [Piece<Text>], options: Options) {
  require is_restored(pieces, shown)

  claim plain_rule.cleaned_parts(shown, options) == plain_parts(pieces, options)

  prove every index in 0..pieces.size {
    plain_rule.cleaned_part(shown, options, index) == plain_part(pieces, options, index)
  } by {
    restored_part_agrees(pieces, shown, options, index)
  }
}

proof fn restored_map_agrees(
  map: RunMap,
  pieces: [Piece<Text>],
  shown: [Piece<Text>],
  options: Options,
  index: Int,
) {
  require is_restored(pieces, shown), 0 <= index < pieces.size, pieces[index] is :run(_)

  spec bytes = bytes_of(pieces[index])

  require map.first.original_size == bytes.size, map.first.origins == range_list(0, bytes.size)
  require plain_rule.is_map_of(map.second, shown, options, index)

  claim is_true_map(map, pieces, options, index)

  before = plain_role_before(pieces, options, index)
  after = plain_role_from(pieces, options, index + 1)
  restored_roles_ahead(pieces, shown, options, index + 1)
  restored_roles_behind(pieces, shown, options, index)
  if pieces[index] is :run(styled) {
    prove every offset in 0..=bytes.size {
      counts(map, offset, left_before(pieces, options, index, offset).size)
    } by {
      survivors_split(map.second.origins, bytes, styled.mode, options, before, after, offset)
    }
  }
}

proof fn same_text_joins_alike(a: [Piece<Text>], b: [Piece<Text>]) {
  require a.size == b.size
  require every index, piece in a { bytes_of(piece) == bytes_of(b[index]) }

  claim rule.joined(a) == rule.joined(b)

  if a.size > 0 { same_text_joins_alike(a[..a.size - 1], b[..a.size - 1]) }
}

// Its text ends where its last piece does, so it's never too large to clean again.
proof fn text_fits(cleaned: whitespace.Cleaned<Text>) {
  claim rule.joined(cleaned.pieces).size <= 1 << 56

  prove if cleaned.ends.last() is some(end) { end == rule.joined(cleaned.pieces).size }
}

proof fn texts_join_alike(pieces: [Piece<Text>], texts: [Text]) {
  require pieces.size == texts.size
  require every index, text in texts { bytes_of(pieces[index]) == text.bytes }

  claim rule.joined(pieces) == texts.flat_map(text => text.bytes)

  if texts.size > 0 {
    texts_join_alike(pieces[..texts.size - 1], texts[..texts.size - 1])
  }
}

// What a document's plain text is made from.
spec fn shown_of(cleaned: whitespace.Cleaned<Text>) -> [Piece<Text>] {
  pieces = cleaned.pieces.map(piece => with_stand_in(piece, tag => tag))
  plain_rule.shown_pieces(pieces, cleaned.originals, cleaned.options)
}

proof fn shown_text_fits(cleaned: whitespace.Cleaned<Text>) {
  require cleaned.originals.flat_map(text => text.bytes).size <= 1 << 56

  claim rule.joined(shown_of(cleaned)).size <= 1 << 56

  if cleaned.options.join_cjk_lines {
    texts_join_alike(shown_of(cleaned), cleaned.originals)
  } else {
    text_fits(cleaned)
    same_text_joins_alike(cleaned.pieces, shown_of(cleaned))
  }
}

// The half of `plain_text_of` in which lines are joined.
fn made_afresh(pieces: List<Piece<Text>>, options: Options, separator: Str) -> PlainText {
  proved require options.join_cjk_lines

  claim is_plain_text_of(result, pieces, options, separator.bytes)

  cleaned = clean(pieces, options.trim_lines, options.join_cjk_lines)
  plain_text = cleaned.plain_text(separator, tag => tag)
  spec shown = shown_of(cleaned)
  prove plain_text.sources.size == pieces.size
  prove plain_rule.is_laid_out(
    plain_text,
    plain_rule.cleaned_parts(shown, cleaned.options),
    separator.bytes,
  )
  prove plain_rule.is_laid_out(
    plain_text,
    plain_rule.cleaned_parts(shown, options),
    separator.bytes,
  )
  prove every index in 0..pieces.size { is_restored_at(pieces, shown, index) }
  proof restored_parts_agree(pieces, shown, options)
  prove every index, source in plain_text.sources {
    if source is :run(map) { is_true_map(map, pieces, options, index) }
  } by {
    if source is :run(map) {
      prove pieces[index] is :run(_)
      prove plain_rule.is_map_of(map.second, shown, options, index)
      restored_map_agrees(map, pieces, shown, options, index)
    }
  }

  plain_text
}

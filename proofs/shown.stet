// The lemmas behind `plain_text_of`. They show that cleaning the pieces that are shown gives what
// one cleaning of the original would, without the objects that are left out. Only a run's case
// depends on joining: shown_cleaned.stet has it for joining off, and shown_original.stet for on.
part of proved

// Whether just the first `count` bytes that a run gave came from before `offset`.
spec fn counts(map: RunMap, offset: Int, count: Int) -> Bool {
  0 <= count <= map.second.cleaned_size
    and every at in 0..map.second.cleaned_size { (at < count) == (map.origin(at) < offset) }
}

spec fn is_true_map(map: RunMap, pieces: [Piece<Text>], options: Options, index: Int) -> Bool {
  :run(styled) = pieces.get(index) else return false
  map.first.original_size == styled.text.size and every offset in 0..=styled.text.size {
    counts(map, offset, left_before(pieces, options, index, offset).size)
  }
}

spec fn are_sources_of(sources: [plain.Source], pieces: [Piece<Text>], options: Options) -> Bool {
  sources.size == pieces.size and every index, source in sources {
    if source is :run(map) {
      is_true_map(map, pieces, options, index)
    } else {
      pieces[index] is not :run(_)
    }
  }
}

// What `plain_text_of` claims.
spec fn is_plain_text_of(
  plain_text: PlainText,
  pieces: [Piece<Text>],
  options: Options,
  separator: [u8],
) -> Bool {
  plain_rule.is_laid_out(plain_text, plain_parts(pieces, options), separator)
    and are_sources_of(plain_text.sources, pieces, options)
}

// What a document's plain text is made from.
spec fn shown_of(cleaned: whitespace.Cleaned<Text>) -> [Piece<Text>] {
  pieces = cleaned.pieces.map(piece => with_stand_in(piece, tag => tag))
  plain_rule.shown_pieces(pieces, cleaned.originals, cleaned.options)
}

// Whether `shown` has what plain_maker.stet shows for the original piece at this index.
spec fn is_shown_at(
  pieces: [Piece<Text>],
  shown: [Piece<Text>],
  options: Options,
  index: Int,
) -> Bool {
  if not (shown.size == pieces.size and 0 <= index < pieces.size) { return false }
  match pieces[index] {
    :run(styled) => shown[index] is :run(own)
      and own.mode == styled.mode
      and own.text.bytes
        == if options.join_cjk_lines {
          styled.text.bytes
        } else {
          plain_rule.cleaned_part(pieces, options, index).text
        }
    :object(stand_in) => if stand_in.size == 0 {
      shown[index] is :run(empty) and empty.text.size == 0
    } else {
      shown[index] is :object(same) and same == stand_in
    }
    :block_edge => shown[index] is :block_edge
  }
}

spec fn is_shown(pieces: [Piece<Text>], shown: [Piece<Text>], options: Options) -> Bool {
  shown.size == pieces.size
    and every index in 0..pieces.size { is_shown_at(pieces, shown, options, index) }
}

// Whether `map` leads from the original run at this index to the one that's shown, and on to what
// cleaning leaves of that.
spec fn is_shown_map(
  map: RunMap,
  pieces: [Piece<Text>],
  shown: [Piece<Text>],
  options: Options,
  index: Int,
) -> Bool {
  :run(styled) = pieces.get(index) else return false
  plain_rule.is_map_of(map.second, shown, options, index)
    and if options.join_cjk_lines {
      map.first.original_size == styled.text.size
        and map.first.origins == range_list(0, styled.text.size)
    } else {
      plain_rule.is_map_of(map.first, pieces, options, index)
    }
}

// How what's seen from one side of a piece follows from what's seen from the other.
proof fn look_steps(pieces: [Piece<Text>], options: Options, index: Int) {
  require 0 <= index < pieces.size

  spec cells = piece_cells(pieces[index], options)
  spec own = plain_cells(pieces[index], options)

  claim ahead_in(pieces[index..], options)
    == look_ahead(cells, ahead_in(pieces[index + 1..], options))
  claim behind_in(pieces[..index + 1], options)
    == look_behind(cells, behind_in(pieces[..index], options))
  claim plain_ahead(pieces, options, index)
    == look_ahead(own, plain_ahead(pieces, options, index + 1))
  claim plain_behind(pieces, options, index + 1)
    == look_behind(own, plain_behind(pieces, options, index))

  rule.look_ahead_splits(cells, document_cells(pieces[index + 1..], options), edge_ahead)
  rule.look_ahead_splits(own, all_plain_cells(pieces[index + 1..], options), edge_ahead)
}

proof fn stand_in_is_kept(bytes: [u8], before: Behind, after: Ahead) {
  claim collapsed(bytes.map(byte => Cell { role: :content, byte }), before, after) == bytes
}

proof fn part_agrees(pieces: [Piece<Text>], shown: [Piece<Text>], options: Options, index: Int) {
  require is_shown(pieces, shown, options), 0 <= index < pieces.size

  claim plain_rule.cleaned_part(shown, options, index) == plain_part(pieces, options, index)

  if pieces[index] is :object(stand_in) {
    before = plain_behind(pieces, options, index)
    stand_in_is_kept(stand_in.bytes, before, plain_ahead(pieces, options, index + 1))
  } else if pieces[index] is :run(_) and options.join_cjk_lines {
    original_ahead_agrees(pieces, shown, options, index + 1)
    original_behind_agrees(pieces, shown, options, index)
  } else if pieces[index] is :run(_) {
    cleaned_run_agrees(pieces, shown, options, index)
  }
}

proof fn parts_agree(pieces: [Piece<Text>], shown: [Piece<Text>], options: Options) {
  require is_shown(pieces, shown, options)

  claim plain_rule.cleaned_parts(shown, options) == plain_parts(pieces, options)

  prove every index in 0..pieces.size {
    plain_rule.cleaned_part(shown, options, index) == plain_part(pieces, options, index)
  } by {
    part_agrees(pieces, shown, options, index)
  }
}

proof fn map_agrees(
  map: RunMap,
  pieces: [Piece<Text>],
  shown: [Piece<Text>],
  options: Options,
  index: Int,
) {
  require is_shown(pieces, shown, options), is_shown_map(map, pieces, shown, options, index)

  claim is_true_map(map, pieces, options, index)

  prove every offset in 0..=bytes_of(pieces[index]).size {
    counts(map, offset, left_before(pieces, options, index, offset).size)
  } by {
    if options.join_cjk_lines {
      original_count_agrees(map, pieces, shown, options, index, offset)
    } else {
      cleaned_count_agrees(map, pieces, shown, options, index, offset)
    }
  }
}

// From what `make_plain_text` claims about the pieces that are shown, to the original.
proof fn plain_text_agrees(
  plain_text: PlainText,
  pieces: [Piece<Text>],
  shown: [Piece<Text>],
  options: Options,
  separator: [u8],
) {
  require is_shown(pieces, shown, options)
  require plain_rule.is_laid_out(plain_text, plain_rule.cleaned_parts(shown, options), separator)
  require every index, source in plain_text.sources {
    if source is :run(map) {
      is_shown_map(map, pieces, shown, options, index)
    } else {
      pieces.get(index) is not :run(_)
    }
  }

  claim is_plain_text_of(plain_text, pieces, options, separator)

  parts_agree(pieces, shown, options)
  prove every index, source in plain_text.sources {
    if source is :run(map) { is_true_map(map, pieces, options, index) }
  } by {
    if source is :run(map) { map_agrees(map, pieces, shown, options, index) }
  }
}

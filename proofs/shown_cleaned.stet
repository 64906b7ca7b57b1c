// The lemmas about a run's plain text with joining off. It's then shown as it was cleaned, so they
// compare cleaning it twice with cleaning it once, without the objects that are left out.
part of proved

// How the roles just before some place are related, in the first cleaning, the second and the
// single one. The second may see content where the single one sees a space, but only if the first
// removed that space because of an edge ahead. `next` is what the first one sees ahead.
spec fn are_in_step(first: Behind, second: Behind, single: Behind, next: Ahead) -> Bool {
  if single.role == :content {
    first.role == :content and second.role == :content
  } else {
    second.role != :content or next.role != :content
  }
}

// The same for what's ahead, in the first cleaning and the single one. Leaving an object out never
// brings content where there was an edge. Joining is off, so neither sees a script.
spec fn are_in_step_ahead(first: Ahead, single: Ahead) -> Bool {
  (single.role != :content or first.role == :content)
    and first.script == :other
    and single.script == :other
}

proof fn ahead_is_kept(
  bytes: [u8],
  mode: Mode,
  options: Options,
  before: Behind,
  after: Ahead,
  next: Ahead,
) {
  require not options.join_cjk_lines, next.script == :other

  spec cells = text_cells(bytes, mode, options)

  claim look_ahead(text_cells(collapsed(cells, before, after), mode, options), next)
    == look_ahead(cells, next)

  if bytes.last() is some(byte) {
    earlier = text_cells(bytes[..bytes.size - 1], mode, options)
    last = text_cells([byte], mode, options)
    prove cells == earlier + last
    left = text_cells(collapsed(earlier, before, look_ahead(last, after)), mode, options)
    tail = text_cells(collapsed(last, look_behind(earlier, before), after), mode, options)
    ahead_is_kept(
      bytes[..bytes.size - 1],
      mode,
      options,
      before,
      look_ahead(last, after),
      look_ahead(last, next),
    )
    prove text_cells(collapsed(cells, before, after), mode, options) == left + tail
    rule.look_ahead_splits(earlier, last, next)
    rule.look_ahead_splits(left, tail, next)
  }
}

// One run, cleaned twice, comes out as it would from the single cleaning, and the roles stay in
// step.
proof fn twice_is_once(
  bytes: [u8],
  mode: Mode,
  options: Options,
  first: Behind,
  second: Behind,
  single: Behind,
  after: Ahead,
  plain_after: Ahead,
) {
  spec cells = text_cells(bytes, mode, options)
  spec left = text_cells(collapsed(cells, first, after), mode, options)

  require not options.join_cjk_lines, are_in_step_ahead(after, plain_after)
  require are_in_step(first, second, single, look_ahead(cells, after))

  claim collapsed(left, second, plain_after) == collapsed(cells, single, plain_after)
  claim are_in_step(
    look_behind(cells, first),
    look_behind(left, second),
    look_behind(cells, single),
    after,
  )

  if bytes.last() is some(byte) {
    earlier = text_cells(bytes[..bytes.size - 1], mode, options)
    last = text_cells([byte], mode, options)
    prove cells == earlier + last
    rule.look_ahead_splits(earlier, last, after)
    twice_is_once(
      bytes[..bytes.size - 1],
      mode,
      options,
      first,
      second,
      single,
      look_ahead(last, after),
      look_ahead(last, plain_after),
    )
    head = text_cells(collapsed(earlier, first, look_ahead(last, after)), mode, options)
    tail = text_cells(collapsed(last, look_behind(earlier, first), after), mode, options)
    prove left == head + tail
    rule.collapsed_splits(head, tail, second, plain_after)
  }
}

proof fn cleaned_ahead_agrees(
  pieces: [Piece<Text>],
  shown: [Piece<Text>],
  options: Options,
  index: Int,
) {
  require not options.join_cjk_lines, is_shown(pieces, shown, options), 0 <= index <= pieces.size

  spec role = plain_ahead(pieces, options, index)

  claim ahead_in(shown[index..], options) == role
  claim are_in_step_ahead(ahead_in(pieces[index..], options), role)

  decreases pieces.size - index

  if index < pieces.size {
    cleaned_ahead_agrees(pieces, shown, options, index + 1)
    look_steps(pieces, options, index)
    look_steps(shown, options, index)
    after = ahead_in(pieces[index + 1..], options)
    plain_after = plain_ahead(pieces, options, index + 1)
    content_stays_ahead(piece_cells(pieces[index], options), after, plain_after)
    if pieces[index] is :run(styled) {
      ahead_is_kept(
        styled.text.bytes,
        styled.mode,
        options,
        behind_in(pieces[..index], options),
        after,
        plain_after,
      )
    }
  }
}

proof fn content_stays_ahead(cells: [Cell], after: Ahead, plain_after: Ahead) {
  require are_in_step_ahead(after, plain_after)
  require every cell in cells { cell.script == :other }

  claim are_in_step_ahead(look_ahead(cells, after), look_ahead(cells, plain_after))
}

proof fn cleaned_behind_agrees(
  pieces: [Piece<Text>],
  shown: [Piece<Text>],
  options: Options,
  index: Int,
) {
  require not options.join_cjk_lines, is_shown(pieces, shown, options), 0 <= index <= pieces.size

  claim are_in_step(
    behind_in(pieces[..index], options),
    behind_in(shown[..index], options),
    plain_behind(pieces, options, index),
    ahead_in(pieces[index..], options),
  )

  if index > 0 {
    cleaned_behind_agrees(pieces, shown, options, index - 1)
    cleaned_ahead_agrees(pieces, shown, options, index)
    look_steps(pieces, options, index - 1)
    if pieces[index - 1] is :run(styled) {
      twice_is_once(
        styled.text.bytes,
        styled.mode,
        options,
        behind_in(pieces[..index - 1], options),
        behind_in(shown[..index - 1], options),
        plain_behind(pieces, options, index - 1),
        ahead_in(pieces[index..], options),
        edge_ahead,
      )
    }
  }
}

proof fn cleaned_run_agrees(
  pieces: [Piece<Text>],
  shown: [Piece<Text>],
  options: Options,
  index: Int,
) {
  require not options.join_cjk_lines, is_shown(pieces, shown, options), pieces.get(index) is :run(_)

  claim plain_rule.cleaned_part(shown, options, index) == plain_part(pieces, options, index)

  cleaned_ahead_agrees(pieces, shown, options, index + 1)
  cleaned_behind_agrees(pieces, shown, options, index)
  look_steps(pieces, options, index)
  if pieces[index] is :run(styled) {
    twice_is_once(
      styled.text.bytes,
      styled.mode,
      options,
      behind_in(pieces[..index], options),
      behind_in(shown[..index], options),
      plain_behind(pieces, options, index),
      ahead_in(pieces[index + 1..], options),
      plain_ahead(pieces, options, index + 1),
    )
  }
}

// The same as `twice_is_once`, for the first `limit` bytes of a run.
proof fn prefix_agrees(
  bytes: [u8],
  mode: Mode,
  options: Options,
  first: Behind,
  second: Behind,
  single: Behind,
  after: Ahead,
  plain_after: Ahead,
  limit: Int,
) {
  spec cells = text_cells(bytes, mode, options)
  spec left = text_cells(collapsed(cells, first, after), mode, options)

  require 0 <= limit <= bytes.size
  require not options.join_cjk_lines, are_in_step_ahead(after, plain_after)
  require are_in_step(first, second, single, look_ahead(cells, after))

  spec count = collapsed(cells[..limit], first, look_ahead(cells[limit..], after)).size

  claim count <= left.size
  claim collapsed(left[..count], second, look_ahead(left[count..], plain_after))
    == collapsed(cells[..limit], single, look_ahead(cells[limit..], plain_after))

  head = text_cells(bytes[..limit], mode, options)
  tail = text_cells(bytes[limit..], mode, options)
  prove cells[..limit] == head and cells[limit..] == tail and cells == head + tail
  rule.collapsed_splits(head, tail, first, after)
  rule.look_ahead_splits(head, tail, after)
  ahead_is_kept(bytes[limit..], mode, options, look_behind(head, first), after, plain_after)
  content_stays_ahead(tail, after, plain_after)
  twice_is_once(
    bytes[..limit],
    mode,
    options,
    first,
    second,
    single,
    look_ahead(tail, after),
    look_ahead(tail, plain_after),
  )
}

proof fn cleaned_count_agrees(
  map: RunMap,
  pieces: [Piece<Text>],
  shown: [Piece<Text>],
  options: Options,
  index: Int,
  offset: Int,
) {
  require not options.join_cjk_lines, is_shown(pieces, shown, options)
  require is_shown_map(map, pieces, shown, options, index)
  require 0 <= offset <= bytes_of(pieces[index]).size

  claim counts(map, offset, left_before(pieces, options, index, offset).size)

  cleaned_ahead_agrees(pieces, shown, options, index + 1)
  cleaned_behind_agrees(pieces, shown, options, index)
  look_steps(pieces, options, index)
  if pieces[index] is :run(styled) {
    bytes = styled.text.bytes
    cells = text_cells(bytes, styled.mode, options)
    first = behind_in(pieces[..index], options)
    second = behind_in(shown[..index], options)
    after = ahead_in(pieces[index + 1..], options)
    plain_after = plain_ahead(pieces, options, index + 1)
    count = collapsed(cells[..offset], first, look_ahead(cells[offset..], after)).size
    prefix_agrees(
      bytes,
      styled.mode,
      options,
      first,
      second,
      plain_behind(pieces, options, index),
      after,
      plain_after,
      offset,
    )
    survivors_split(map.first.origins, bytes, styled.mode, options, first, after, offset)
    survivors_split(
      map.second.origins,
      collapsed(cells, first, after),
      styled.mode,
      options,
      second,
      plain_after,
      count,
    )
  }
}

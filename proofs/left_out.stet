// The lemmas that show that cleaning again, without the objects that are left out, gives what one
// cleaning without them would, as long as lines aren't joined.
part of proved

// Whether `shown` has the cleaned piece at this index, or an empty run for an object that's left
// out.
spec fn is_shown_at(
  pieces: [Piece<Text>],
  shown: [Piece<Text>],
  options: Options,
  index: Int,
) -> Bool {
  if not (shown.size == pieces.size and 0 <= index < pieces.size) { return false }
  match pieces[index] {
    :run(styled) => shown[index] is :run(cleaned)
      and cleaned.mode == styled.mode
      and cleaned.text.bytes == plain_rule.cleaned_part(pieces, options, index).text
    :object(stand_in) => if stand_in.size == 0 {
      shown[index] is :run(empty) and empty.text.size == 0
    } else {
      shown[index] is :object(same) and same == stand_in
    }
    :block_edge => shown[index] is :block_edge
  }
}

spec fn is_shown(pieces: [Piece<Text>], shown: [Piece<Text>], options: Options) -> Bool {
  not options.join_cjk_lines
    and shown.size == pieces.size
    and every index in 0..pieces.size { is_shown_at(pieces, shown, options, index) }
}

// How the roles just before some place are related, in the first cleaning, the second and the
// single one. The second may see content where the single one sees a space, but only if the first
// removed that space because of an edge ahead. `next` is the first role ahead that isn't a space.
spec fn are_in_step(first: Role, second: Role, single: Role, next: Role) -> Bool {
  is_basic(first)
    and is_basic(second)
    and is_basic(single)
    and if single == :content {
      first == :content and second == :content
    } else {
      second != :content or next != :content
    }
}

spec fn is_basic(role: Role) -> Bool { role == role.basic() }

// The same for the roles ahead, in the first cleaning and the single one. Leaving an object out
// never brings content where there was an edge.
spec fn are_in_step_ahead(first: Role, single: Role) -> Bool {
  is_basic(first) and is_basic(single) and (single != :content or first == :content)
}

proof fn solid_role_is_kept(
  bytes: [u8],
  mode: Mode,
  options: Options,
  before: Role,
  after: Role,
  next: Role,
) {
  require not options.join_cjk_lines, is_basic(next)

  spec cells = text_cells(bytes, mode, options)

  claim solid_role(text_cells(collapsed(cells, before, after), mode, options), next)
    == solid_role(cells, next)

  if bytes.last() is some(byte) {
    earlier = text_cells(bytes[..bytes.size - 1], mode, options)
    last = text_cells([byte], mode, options)
    prove cells == earlier + last
    left = text_cells(collapsed(earlier, before, solid_role(last, after)), mode, options)
    tail = text_cells(collapsed(last, final_role(earlier, before), after), mode, options)
    solid_role_is_kept(
      bytes[..bytes.size - 1],
      mode,
      options,
      before,
      solid_role(last, after),
      solid_role(last, next),
    )
    prove text_cells(collapsed(cells, before, after), mode, options) == left + tail
    rule.solid_role_joins(earlier, last, next)
    rule.solid_role_joins(left, tail, next)
  }
}

// One run, cleaned twice, comes out as it would from the single cleaning, and the roles stay in
// step.
proof fn twice_is_once(
  bytes: [u8],
  mode: Mode,
  options: Options,
  first: Role,
  second: Role,
  single: Role,
  after: Role,
  plain_after: Role,
) {
  spec cells = text_cells(bytes, mode, options)
  spec left = text_cells(collapsed(cells, first, after), mode, options)

  require not options.join_cjk_lines, are_in_step_ahead(after, plain_after)
  require are_in_step(first, second, single, solid_role(cells, after))

  claim collapsed(left, second, plain_after) == collapsed(cells, single, plain_after)
  claim are_in_step(
    final_role(cells, first),
    final_role(left, second),
    final_role(cells, single),
    after,
  )

  if bytes.last() is some(byte) {
    earlier = text_cells(bytes[..bytes.size - 1], mode, options)
    last = text_cells([byte], mode, options)
    prove cells == earlier + last
    rule.solid_role_joins(earlier, last, after)
    twice_is_once(
      bytes[..bytes.size - 1],
      mode,
      options,
      first,
      second,
      single,
      solid_role(last, after),
      solid_role(last, plain_after),
    )
    head = text_cells(collapsed(earlier, first, solid_role(last, after)), mode, options)
    tail = text_cells(collapsed(last, final_role(earlier, first), after), mode, options)
    prove left == head + tail
    rule.collapsed_joins(head, tail, second, plain_after)
  }
}

proof fn roles_ahead_agree(
  pieces: [Piece<Text>],
  shown: [Piece<Text>],
  options: Options,
  index: Int,
) {
  require is_shown(pieces, shown, options), 0 <= index <= pieces.size

  spec role = plain_role_from(pieces, options, index)

  claim role_starting(shown[index..], options) == role
  claim are_in_step_ahead(role_starting(pieces[index..], options), role)

  decreases pieces.size - index

  if index < pieces.size {
    roles_ahead_agree(pieces, shown, options, index + 1)
    role_steps(pieces, options, index)
    role_steps(shown, options, index)
    after = role_starting(pieces[index + 1..], options)
    plain_after = plain_role_from(pieces, options, index + 1)
    content_stays_ahead(piece_cells(pieces[index], options), after, plain_after)
    if pieces[index] is :run(styled) {
      solid_role_is_kept(
        styled.text.bytes,
        styled.mode,
        options,
        role_ending(pieces[..index], options),
        after,
        plain_after,
      )
    }
  }
}

proof fn content_stays_ahead(cells: [Cell], after: Role, plain_after: Role) {
  require are_in_step_ahead(after, plain_after)
  require every cell in cells { is_basic(cell.role) }

  claim are_in_step_ahead(solid_role(cells, after), solid_role(cells, plain_after))
}

// How the roles on one side of a piece follow from those on the other.
proof fn role_steps(pieces: [Piece<Text>], options: Options, index: Int) {
  require 0 <= index < pieces.size

  spec cells = piece_cells(pieces[index], options)
  spec own = plain_cells(pieces[index], options)

  claim role_starting(pieces[index..], options)
    == solid_role(cells, role_starting(pieces[index + 1..], options))
  claim role_ending(pieces[..index + 1], options)
    == final_role(cells, role_ending(pieces[..index], options))
  claim plain_role_from(pieces, options, index)
    == solid_role(own, plain_role_from(pieces, options, index + 1))
  claim plain_role_before(pieces, options, index + 1)
    == final_role(own, plain_role_before(pieces, options, index))

  rule.solid_role_joins(cells, document_cells(pieces[index + 1..], options), :edge)
  rule.solid_role_joins(own, all_plain_cells(pieces[index + 1..], options), :edge)
}

proof fn roles_behind_agree(
  pieces: [Piece<Text>],
  shown: [Piece<Text>],
  options: Options,
  index: Int,
) {
  require is_shown(pieces, shown, options), 0 <= index <= pieces.size

  claim are_in_step(
    role_ending(pieces[..index], options),
    role_ending(shown[..index], options),
    plain_role_before(pieces, options, index),
    role_starting(pieces[index..], options),
  )

  if index > 0 {
    roles_behind_agree(pieces, shown, options, index - 1)
    roles_ahead_agree(pieces, shown, options, index)
    role_steps(pieces, options, index - 1)
    if pieces[index - 1] is :run(styled) {
      twice_is_once(
        styled.text.bytes,
        styled.mode,
        options,
        role_ending(pieces[..index - 1], options),
        role_ending(shown[..index - 1], options),
        plain_role_before(pieces, options, index - 1),
        role_starting(pieces[index..], options),
        :edge,
      )
    }
  }
}

proof fn stand_in_is_kept(bytes: [u8], before: Role, after: Role) {
  claim collapsed(bytes.map(byte => Cell { role: :content, byte }), before, after) == bytes
}

proof fn part_agrees(pieces: [Piece<Text>], shown: [Piece<Text>], options: Options, index: Int) {
  require is_shown(pieces, shown, options), 0 <= index < pieces.size

  claim plain_rule.cleaned_part(shown, options, index) == plain_part(pieces, options, index)

  before = plain_role_before(pieces, options, index)
  after = plain_role_from(pieces, options, index + 1)
  if pieces[index] is :object(stand_in) { stand_in_is_kept(stand_in.bytes, before, after) }
  if pieces[index] is :run(styled) {
    roles_ahead_agree(pieces, shown, options, index + 1)
    roles_behind_agree(pieces, shown, options, index)
    role_steps(pieces, options, index)
    twice_is_once(
      styled.text.bytes,
      styled.mode,
      options,
      role_ending(pieces[..index], options),
      role_ending(shown[..index], options),
      before,
      role_starting(pieces[index + 1..], options),
      after,
    )
  }
}

proof fn parts_agree(pieces: [Piece<Text>], shown: [Piece<Text>], options: Options) {
  require is_shown(pieces, shown, options)

  claim plain_rule.cleaned_parts(shown, options) == plain_parts(pieces, options)

  prove every index in 0..pieces.size {
    plain_rule.cleaned_part(shown, options, index) == plain_part(pieces, options, index)
  } by {
    part_agrees(pieces, shown, options, index)
  }
}

// Whether just the first `count` bytes that a run gave came from before `offset`.
spec fn counts(map: RunMap, offset: Int, count: Int) -> Bool {
  0 <= count <= map.second.cleaned_size
    and every at in 0..map.second.cleaned_size { (at < count) == (map.origin(at) < offset) }
}

spec fn is_true_map(map: RunMap, pieces: [Piece<Text>], options: Options, index: Int) -> Bool {
  :run(styled) = pieces.get(index) else return false
  map.first.original_size == styled.text.size and every offset in 0..=styled.text.size {
    counts(map, offset, left_before(pieces, options, index, offset).size)
  }
}

spec fn are_sources_of(sources: [plain.Source], pieces: [Piece<Text>], options: Options) -> Bool {
  sources.size == pieces.size and every index, source in sources {
    if source is :run(map) {
      is_true_map(map, pieces, options, index)
    } else {
      pieces[index] is not :run(_)
    }
  }
}

// The same as `twice_is_once`, for the first `limit` bytes of a run.
proof fn prefix_agrees(
  bytes: [u8],
  mode: Mode,
  options: Options,
  first: Role,
  second: Role,
  single: Role,
  after: Role,
  plain_after: Role,
  limit: Int,
) {
  spec cells = text_cells(bytes, mode, options)
  spec left = text_cells(collapsed(cells, first, after), mode, options)

  require 0 <= limit <= bytes.size
  require not options.join_cjk_lines, are_in_step_ahead(after, plain_after)
  require are_in_step(first, second, single, solid_role(cells, after))

  spec count = collapsed(cells[..limit], first, solid_role(cells[limit..], after)).size

  claim count <= left.size
  claim collapsed(left[..count], second, solid_role(left[count..], plain_after))
    == collapsed(cells[..limit], single, solid_role(cells[limit..], plain_after))

  head = text_cells(bytes[..limit], mode, options)
  tail = text_cells(bytes[limit..], mode, options)
  prove cells[..limit] == head and cells[limit..] == tail and cells == head + tail
  rule.collapsed_joins(head, tail, first, after)
  rule.solid_role_joins(head, tail, after)
  solid_role_is_kept(bytes[limit..], mode, options, final_role(head, first), after, plain_after)
  content_stays_ahead(tail, after, plain_after)
  twice_is_once(
    bytes[..limit],
    mode,
    options,
    first,
    second,
    single,
    solid_role(tail, after),
    solid_role(tail, plain_after),
  )
}

proof fn count_agrees(
  map: RunMap,
  pieces: [Piece<Text>],
  shown: [Piece<Text>],
  options: Options,
  index: Int,
  offset: Int,
) {
  require is_shown(pieces, shown, options), 0 <= index < pieces.size
  require pieces[index] is :run(_), 0 <= offset <= bytes_of(pieces[index]).size
  require plain_rule.is_map_of(map.first, pieces, options, index)
  require plain_rule.is_map_of(map.second, shown, options, index)

  claim counts(map, offset, left_before(pieces, options, index, offset).size)

  roles_ahead_agree(pieces, shown, options, index + 1)
  roles_behind_agree(pieces, shown, options, index)
  role_steps(pieces, options, index)
  if pieces[index] is :run(styled) {
    bytes = styled.text.bytes
    cells = text_cells(bytes, styled.mode, options)
    first = role_ending(pieces[..index], options)
    second = role_ending(shown[..index], options)
    after = role_starting(pieces[index + 1..], options)
    plain_after = plain_role_from(pieces, options, index + 1)
    count = collapsed(cells[..offset], first, solid_role(cells[offset..], after)).size
    prefix_agrees(
      bytes,
      styled.mode,
      options,
      first,
      second,
      plain_role_before(pieces, options, index),
      after,
      plain_after,
      offset,
    )
    survivors_split(map.first.origins, bytes, styled.mode, options, first, after, offset)
    survivors_split(
      map.second.origins,
      collapsed(cells, first, after),
      styled.mode,
      options,
      second,
      plain_after,
      count,
    )
  }
}

proof fn map_agrees(
  map: RunMap,
  pieces: [Piece<Text>],
  shown: [Piece<Text>],
  options: Options,
  index: Int,
) {
  require is_shown(pieces, shown, options), 0 <= index < pieces.size, pieces[index] is :run(_)
  require plain_rule.is_map_of(map.first, pieces, options, index)
  require plain_rule.is_map_of(map.second, shown, options, index)

  claim is_true_map(map, pieces, options, index)

  prove every offset in 0..=bytes_of(pieces[index]).size {
    counts(map, offset, left_before(pieces, options, index, offset).size)
  } by {
    count_agrees(map, pieces, shown, options, index, offset)
  }
}

// The half of `plain_text_of` in which lines aren't joined.
fn made_again(pieces: List<Piece<Text>>, options: Options, separator: Str) -> PlainText {
  proved require not options.join_cjk_lines

  claim is_plain_text_of(result, pieces, options, separator.bytes)

  cleaned = clean(pieces, options.trim_lines, options.join_cjk_lines)
  plain_text = cleaned.plain_text(separator, tag => tag)
  spec shown = shown_of(cleaned)
  prove plain_text.sources.size == pieces.size
  prove plain_rule.is_laid_out(
    plain_text,
    plain_rule.cleaned_parts(shown, cleaned.options),
    separator.bytes,
  )
  prove plain_rule.is_laid_out(
    plain_text,
    plain_rule.cleaned_parts(shown, options),
    separator.bytes,
  )
  prove every index in 0..pieces.size { is_shown_at(pieces, shown, options, index) }
  proof parts_agree(pieces, shown, options)
  prove every index, source in plain_text.sources {
    if source is :run(map) { is_true_map(map, pieces, options, index) }
  } by {
    if source is :run(map) {
      prove pieces[index] is :run(_)
      prove plain_rule.is_map_of(map.first, pieces, options, index)
      prove plain_rule.is_map_of(map.second, shown, options, index)
      map_agrees(map, pieces, shown, options, index)
    }
  }

  plain_text
}

// The lemmas about a run's plain text with joining off. It's then shown as it was cleaned, so they
// compare cleaning it twice with cleaning it once, without the objects that are left out.
part of proved

// How the roles just before some place are related, in the first cleaning, the second and the
// single one. The second may see content where the single one sees a space, but only if the first
// removed that space because of an edge ahead. `next` is the first role ahead that isn't a space.
spec fn are_in_step(first: Role, second: Role, single: Role, next: Role) -> Bool {
  is_basic(first)
    and is_basic(second)
    and is_basic(single)
    and if single == :content {
      first == :content and second == :content
    } else {
      second != :content or next != :content
    }
}

spec fn is_basic(role: Role) -> Bool { role == role.basic() }

// The same for the roles ahead, in the first cleaning and the single one. Leaving an object out
// never brings content where there was an edge.
spec fn are_in_step_ahead(first: Role, single: Role) -> Bool {
  is_basic(first) and is_basic(single) and (single != :content or first == :content)
}

proof fn solid_role_is_kept(
  bytes: [u8],
  mode: Mode,
  options: Options,
  before: Role,
  after: Role,
  next: Role,
) {
  require not options.join_cjk_lines, is_basic(next)

  spec cells = text_cells(bytes, mode, options)

  claim solid_role(text_cells(collapsed(cells, before, after), mode, options), next)
    == solid_role(cells, next)

  if bytes.last() is some(byte) {
    earlier = text_cells(bytes[..bytes.size - 1], mode, options)
    last = text_cells([byte], mode, options)
    prove cells == earlier + last
    left = text_cells(collapsed(earlier, before, solid_role(last, after)), mode, options)
    tail = text_cells(collapsed(last, final_role(earlier, before), after), mode, options)
    solid_role_is_kept(
      bytes[..bytes.size - 1],
      mode,
      options,
      before,
      solid_role(last, after),
      solid_role(last, next),
    )
    prove text_cells(collapsed(cells, before, after), mode, options) == left + tail
    rule.solid_role_splits(earlier, last, next)
    rule.solid_role_splits(left, tail, next)
  }
}

// One run, cleaned twice, comes out as it would from the single cleaning, and the roles stay in
// step.
proof fn twice_is_once(
  bytes: [u8],
  mode: Mode,
  options: Options,
  first: Role,
  second: Role,
  single: Role,
  after: Role,
  plain_after: Role,
) {
  spec cells = text_cells(bytes, mode, options)
  spec left = text_cells(collapsed(cells, first, after), mode, options)

  require not options.join_cjk_lines, are_in_step_ahead(after, plain_after)
  require are_in_step(first, second, single, solid_role(cells, after))

  claim collapsed(left, second, plain_after) == collapsed(cells, single, plain_after)
  claim are_in_step(
    final_role(cells, first),
    final_role(left, second),
    final_role(cells, single),
    after,
  )

  if bytes.last() is some(byte) {
    earlier = text_cells(bytes[..bytes.size - 1], mode, options)
    last = text_cells([byte], mode, options)
    prove cells == earlier + last
    rule.solid_role_splits(earlier, last, after)
    twice_is_once(
      bytes[..bytes.size - 1],
      mode,
      options,
      first,
      second,
      single,
      solid_role(last, after),
      solid_role(last, plain_after),
    )
    head = text_cells(collapsed(earlier, first, solid_role(last, after)), mode, options)
    tail = text_cells(collapsed(last, final_role(earlier, first), after), mode, options)
    prove left == head + tail
    rule.collapsed_splits(head, tail, second, plain_after)
  }
}

proof fn roles_ahead_agree(
  pieces: [Piece<Text>],
  shown: [Piece<Text>],
  options: Options,
  index: Int,
) {
  require not options.join_cjk_lines, is_shown(pieces, shown, options), 0 <= index <= pieces.size

  spec role = plain_role_from(pieces, options, index)

  claim role_starting(shown[index..], options) == role
  claim are_in_step_ahead(role_starting(pieces[index..], options), role)

  decreases pieces.size - index

  if index < pieces.size {
    roles_ahead_agree(pieces, shown, options, index + 1)
    role_steps(pieces, options, index)
    role_steps(shown, options, index)
    after = role_starting(pieces[index + 1..], options)
    plain_after = plain_role_from(pieces, options, index + 1)
    content_stays_ahead(piece_cells(pieces[index], options), after, plain_after)
    if pieces[index] is :run(styled) {
      solid_role_is_kept(
        styled.text.bytes,
        styled.mode,
        options,
        role_ending(pieces[..index], options),
        after,
        plain_after,
      )
    }
  }
}

proof fn content_stays_ahead(cells: [Cell], after: Role, plain_after: Role) {
  require are_in_step_ahead(after, plain_after)
  require every cell in cells { is_basic(cell.role) }

  claim are_in_step_ahead(solid_role(cells, after), solid_role(cells, plain_after))
}

proof fn roles_behind_agree(
  pieces: [Piece<Text>],
  shown: [Piece<Text>],
  options: Options,
  index: Int,
) {
  require not options.join_cjk_lines, is_shown(pieces, shown, options), 0 <= index <= pieces.size

  claim are_in_step(
    role_ending(pieces[..index], options),
    role_ending(shown[..index], options),
    plain_role_before(pieces, options, index),
    role_starting(pieces[index..], options),
  )

  if index > 0 {
    roles_behind_agree(pieces, shown, options, index - 1)
    roles_ahead_agree(pieces, shown, options, index)
    role_steps(pieces, options, index - 1)
    if pieces[index - 1] is :run(styled) {
      twice_is_once(
        styled.text.bytes,
        styled.mode,
        options,
        role_ending(pieces[..index - 1], options),
        role_ending(shown[..index - 1], options),
        plain_role_before(pieces, options, index - 1),
        role_starting(pieces[index..], options),
        :edge,
      )
    }
  }
}

proof fn cleaned_run_agrees(
  pieces: [Piece<Text>],
  shown: [Piece<Text>],
  options: Options,
  index: Int,
) {
  require not options.join_cjk_lines, is_shown(pieces, shown, options), pieces.get(index) is :run(_)

  claim plain_rule.cleaned_part(shown, options, index) == plain_part(pieces, options, index)

  roles_ahead_agree(pieces, shown, options, index + 1)
  roles_behind_agree(pieces, shown, options, index)
  role_steps(pieces, options, index)
  if pieces[index] is :run(styled) {
    twice_is_once(
      styled.text.bytes,
      styled.mode,
      options,
      role_ending(pieces[..index], options),
      role_ending(shown[..index], options),
      plain_role_before(pieces, options, index),
      role_starting(pieces[index + 1..], options),
      plain_role_from(pieces, options, index + 1),
    )
  }
}

// The same as `twice_is_once`, for the first `limit` bytes of a run.
proof fn prefix_agrees(
  bytes: [u8],
  mode: Mode,
  options: Options,
  first: Role,
  second: Role,
  single: Role,
  after: Role,
  plain_after: Role,
  limit: Int,
) {
  spec cells = text_cells(bytes, mode, options)
  spec left = text_cells(collapsed(cells, first, after), mode, options)

  require 0 <= limit <= bytes.size
  require not options.join_cjk_lines, are_in_step_ahead(after, plain_after)
  require are_in_step(first, second, single, solid_role(cells, after))

  spec count = collapsed(cells[..limit], first, solid_role(cells[limit..], after)).size

  claim count <= left.size
  claim collapsed(left[..count], second, solid_role(left[count..], plain_after))
    == collapsed(cells[..limit], single, solid_role(cells[limit..], plain_after))

  head = text_cells(bytes[..limit], mode, options)
  tail = text_cells(bytes[limit..], mode, options)
  prove cells[..limit] == head and cells[limit..] == tail and cells == head + tail
  rule.collapsed_splits(head, tail, first, after)
  rule.solid_role_splits(head, tail, after)
  solid_role_is_kept(bytes[limit..], mode, options, final_role(head, first), after, plain_after)
  content_stays_ahead(tail, after, plain_after)
  twice_is_once(
    bytes[..limit],
    mode,
    options,
    first,
    second,
    single,
    solid_role(tail, after),
    solid_role(tail, plain_after),
  )
}

proof fn cleaned_count_agrees(
  map: RunMap,
  pieces: [Piece<Text>],
  shown: [Piece<Text>],
  options: Options,
  index: Int,
  offset: Int,
) {
  require not options.join_cjk_lines, is_shown(pieces, shown, options)
  require is_shown_map(map, pieces, shown, options, index)
  require 0 <= offset <= bytes_of(pieces[index]).size

  claim counts(map, offset, left_before(pieces, options, index, offset).size)

  roles_ahead_agree(pieces, shown, options, index + 1)
  roles_behind_agree(pieces, shown, options, index)
  role_steps(pieces, options, index)
  if pieces[index] is :run(styled) {
    bytes = styled.text.bytes
    cells = text_cells(bytes, styled.mode, options)
    first = role_ending(pieces[..index], options)
    second = role_ending(shown[..index], options)
    after = role_starting(pieces[index + 1..], options)
    plain_after = plain_role_from(pieces, options, index + 1)
    count = collapsed(cells[..offset], first, solid_role(cells[offset..], after)).size
    prefix_agrees(
      bytes,
      styled.mode,
      options,
      first,
      second,
      plain_role_before(pieces, options, index),
      after,
      plain_after,
      offset,
    )
    survivors_split(map.first.origins, bytes, styled.mode, options, first, after, offset)
    survivors_split(
      map.second.origins,
      collapsed(cells, first, after),
      styled.mode,
      options,
      second,
      plain_after,
      count,
    )
  }
}

// The lemmas about a run's plain text with joining on. It's then shown as it was in the original,
// so only the objects differ from what the laws describe.
part of proved

proof fn original_ahead_agrees(
  pieces: [Piece<Text>],
  shown: [Piece<Text>],
  options: Options,
  index: Int,
) {
  require options.join_cjk_lines, is_shown(pieces, shown, options), 0 <= index <= pieces.size

  claim ahead_in(shown[index..], options) == plain_ahead(pieces, options, index)

  decreases pieces.size - index

  if index < pieces.size {
    original_ahead_agrees(pieces, shown, options, index + 1)
    look_steps(pieces, options, index)
    look_steps(shown, options, index)
  }
}

proof fn original_behind_agrees(
  pieces: [Piece<Text>],
  shown: [Piece<Text>],
  options: Options,
  index: Int,
) {
  require options.join_cjk_lines, is_shown(pieces, shown, options), 0 <= index <= pieces.size

  claim behind_in(shown[..index], options) == plain_behind(pieces, options, index)

  if index > 0 { original_behind_agrees(pieces, shown, options, index - 1) }
}

proof fn original_count_agrees(
  map: RunMap,
  pieces: [Piece<Text>],
  shown: [Piece<Text>],
  options: Options,
  index: Int,
  offset: Int,
) {
  require options.join_cjk_lines, is_shown(pieces, shown, options)
  require is_shown_map(map, pieces, shown, options, index)
  require 0 <= offset <= bytes_of(pieces[index]).size

  claim counts(map, offset, left_before(pieces, options, index, offset).size)

  before = plain_behind(pieces, options, index)
  after = plain_ahead(pieces, options, index + 1)
  original_ahead_agrees(pieces, shown, options, index + 1)
  original_behind_agrees(pieces, shown, options, index)
  if pieces[index] is :run(styled) {
    bytes = styled.text.bytes
    survivors_split(map.second.origins, bytes, styled.mode, options, before, after, offset)
  }
}

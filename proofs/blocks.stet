// The lemmas that show that what the pieces give, one after another, is the blocks' text with
// separators between.
part of proved

// The cells after the last block edge.
spec fn open_block(cells: [Cell]) -> [Cell] {
  edge = cells.find_last_where(cell => cell.byte is none) else return cells
  cells[edge + 1..]
}

// The text of the blocks before that one.
spec fn closed_text(cells: [Cell], separator: [u8]) -> [u8] {
  edge = cells.find_last_where(cell => cell.byte is none) else return []
  separated_blocks(cells[..edge], separator)
}

proof fn block_grows(cells: [Cell], more: [Cell], separator: [u8]) {
  require every cell in more { cell.byte is not none }

  claim open_block(cells + more) == open_block(cells) + more
  claim closed_text(cells + more, separator) == closed_text(cells, separator)
}

// What the first `count` pieces give. The separator after the closed blocks is already there if any
// text is still to come.
proof fn blocks_are_given(pieces: [Piece<Text>], options: Options, separator: [u8], count: Int) {
  require 0 <= count <= pieces.size

  spec parts = plain_parts(pieces, options)
  spec cells = all_plain_cells(pieces[..count], options)
  spec closed = closed_text(cells, separator)
  spec open = collapsed(open_block(cells), edge_behind, plain_ahead(pieces, options, count))
  spec is_separated = closed.size > 0 and (open.size > 0 or plain_rule.has_text_from(parts, count))

  claim given_before(parts, separator, count)
    == closed + (if is_separated { separator } else { [] }) + open
  claim plain_rule.ends_with_text(parts[..count]) == (open.size > 0)
  claim look_behind(open_block(cells), edge_behind) == plain_behind(pieces, options, count)

  if count > 0 {
    index = count - 1
    earlier = all_plain_cells(pieces[..index], options)
    own = plain_cells(pieces[index], options)
    after = plain_ahead(pieces, options, count)
    blocks_are_given(pieces, options, separator, index)
    look_steps(pieces, options, index)
    prove cells == earlier + own
    prove parts[index].text == collapsed(own, plain_behind(pieces, options, index), after)
    prove plain_rule.has_text_from(parts, index)
      == (parts[index].text.size > 0 or plain_rule.has_text_from(parts, count))
    prove plain_rule.ends_with_text(parts[..count])
      == (pieces[index] is not :block_edge
        and (parts[index].text.size > 0 or plain_rule.ends_with_text(parts[..index])))
    if pieces[index] is not :block_edge {
      block_grows(earlier, own, separator)
      rule.collapsed_splits(open_block(earlier), own, edge_behind, after)
    }
  }
}

proof fn all_blocks_are_given(pieces: [Piece<Text>], options: Options, separator: [u8]) {
  claim given_before(plain_parts(pieces, options), separator, pieces.size)
    == separated_blocks(all_plain_cells(pieces, options), separator)

  blocks_are_given(pieces, options, separator, pieces.size)
}

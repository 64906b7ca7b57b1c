// The lemmas behind the laws in proved.stet.
part of proved

// Pieces that each follow the rule in their own surroundings also follow it as one document.
proof fn pieces_add_up(pieces: [Piece<Int>], cleaned: [Piece<Int>], options: Options, count: Int) {
  require cleaned.size == pieces.size, 0 <= count <= pieces.size
  require every index, piece in pieces {
    bytes_of(cleaned[index]) == collapsed(
      piece_cells(piece, options),
      behind_in(pieces[..index], options),
      ahead_in(pieces[index + 1..], options),
    )
  }

  claim rule.flat_text(cleaned[..count]) == collapsed(
    document_cells(pieces[..count], options),
    edge_behind,
    ahead_in(pieces[count..], options),
  )

  if count > 0 {
    last = piece_cells(pieces[count - 1], options)
    pieces_add_up(pieces, cleaned, options, count - 1)
    rule.look_ahead_splits(last, document_cells(pieces[count..], options), edge_ahead)
    rule.collapsed_splits(
      document_cells(pieces[..count - 1], options),
      last,
      edge_behind,
      ahead_in(pieces[count..], options),
    )
  }
}

// A character is never split between two texts, so each has the same cells alone as in a row.
proof fn text_cells_split(head: Text, tail: Text, mode: Mode, options: Options) {
  spec bytes = head.bytes + tail.bytes

  claim text_cells(bytes, mode, options)
    == text_cells(head.bytes, mode, options) + text_cells(tail.bytes, mode, options)

  prove every at in 0..bytes.size {
    rule.script_at(bytes, at)
      == if at < head.size {
        rule.script_at(head.bytes, at)
      } else {
        rule.script_at(tail.bytes, at - head.size)
      }
  }
}

proof fn keeps_visible(
  cells: [Cell],
  bytes: [u8],
  mode: Mode,
  options: Options,
  before: Behind,
  after: Ahead,
) {
  require rule.are_cells_of(cells, bytes, mode, options)

  claim collapsed(cells, before, after).filter(byte => is_visible(byte))
    == bytes.filter(byte => is_visible(byte))

  if cells.last() is some(last) {
    count = cells.size - 1
    keeps_visible(
      cells[..count],
      bytes[..count],
      mode,
      options,
      before,
      rule.look_past(last, after),
    )
  }
}

proof fn keeps_preformatted(bytes: [u8], options: Options, before: Behind, after: Ahead) {
  claim collapsed(text_cells(bytes, :preformatted, options), before, after) == bytes

  rule.solid_text_is_kept(text_cells(bytes, :preformatted, options), bytes, before, after)
}

proof fn keeps_line_breaks(
  cells: [Cell],
  bytes: [u8],
  options: Options,
  before: Behind,
  after: Ahead,
) {
  require rule.are_cells_of(cells, bytes, :line_preserving, options)

  claim collapsed(cells, before, after).filter(byte => is_line_break(byte))
    == bytes.filter(byte => is_line_break(byte))

  if cells.last() is some(last) {
    count = cells.size - 1
    keeps_line_breaks(cells[..count], bytes[..count], options, before, rule.look_past(last, after))
  }
}

// `clean` claims the rule of each piece in its surroundings, which is the same as claiming it of
// the whole document.
proof fn survives_in_document(earlier: [Cell], own: [Cell], later: [Cell], at: Int) {
  require 0 <= at < own.size

  claim rule.survives_at(own, at, look_behind(earlier, edge_behind), look_ahead(later, edge_ahead))
    == rule.survives_at(earlier + own + later, earlier.size + at, edge_behind, edge_ahead)

  // Looking ahead goes on from the end of the piece into the later cells.
  rule.look_ahead_splits(own[at + 1..], later, edge_ahead)
}

// SPEC.md's words and the rule that `clean` claims agree on each cell.
proof fn left_of_follows_rule(cells: [Cell], at: Int) {
  require 0 <= at < cells.size

  claim left_of(cells, at)
    == if rule.survives_at(cells, at, edge_behind, edge_ahead) {
      rule.written(cells[at])
    } else {
      []
    }

  if cells[at].role == :space {
    end = at + (cells[at..].find_where(each => each.role != :space) else cells.size - at)
    rule.look_across_gap(cells, at + 1, end, edge_ahead)
  }
}

// The same for the first `count` cells of some part of a document.
proof fn left_between_follows_rule(earlier: [Cell], own: [Cell], later: [Cell], count: Int) {
  require 0 <= count <= own.size

  spec before = look_behind(earlier, edge_behind)
  spec after = look_ahead(later, edge_ahead)

  claim left_between(earlier + own + later, earlier.size, earlier.size + count)
    == collapsed(own[..count], before, look_ahead(own[count..], after))

  if count > 0 {
    left_between_follows_rule(earlier, own, later, count - 1)
    left_of_follows_rule(earlier + own + later, earlier.size + count - 1)
    survives_in_document(earlier, own, later, count - 1)
  }
}

proof fn piece_in_document(pieces: [Piece<Int>], options: Options, index: Int, count: Int) {
  require 0 <= index < pieces.size, 0 <= count <= bytes_of(pieces[index]).size

  spec own = piece_cells(pieces[index], options)
  spec start = start_of(pieces, options, index)

  claim left_between(document_cells(pieces, options), start, start + count) == collapsed(
    own[..count],
    behind_in(pieces[..index], options),
    look_ahead(own[count..], ahead_in(pieces[index + 1..], options)),
  )

  earlier = document_cells(pieces[..index], options)
  later = document_cells(pieces[index + 1..], options)
  prove document_cells(pieces, options) == earlier + own + later
  left_between_follows_rule(earlier, own, later, count)
}

// Whether `a[i]` and `b[j]` are the same piece, and see the same on either side.
spec fn are_surrounded_alike(
  a: [Piece<Int>],
  i: Int,
  b: [Piece<Int>],
  j: Int,
  options: Options,
) -> Bool {
  0 <= i < a.size
    and 0 <= j < b.size
    and a[i] == b[j]
    and behind_in(a[..i], options) == behind_in(b[..j], options)
    and ahead_in(a[i + 1..], options) == ahead_in(b[j + 1..], options)
}

// Pieces can be swapped for others with the same cells, and those around them won't notice.
proof fn earlier_is_unmoved(
  earlier: [Piece<Int>],
  one: [Piece<Int>],
  two: [Piece<Int>],
  later: [Piece<Int>],
  options: Options,
  index: Int,
) {
  require document_cells(one, options) == document_cells(two, options)
  require 0 <= index < earlier.size

  claim are_surrounded_alike(earlier + one + later, index, earlier + two + later, index, options)

  prove (earlier + one + later)[index + 1..] == earlier[index + 1..] + one + later
  prove (earlier + two + later)[index + 1..] == earlier[index + 1..] + two + later
}

proof fn later_is_unmoved(
  earlier: [Piece<Int>],
  one: [Piece<Int>],
  two: [Piece<Int>],
  later: [Piece<Int>],
  options: Options,
  index: Int,
) {
  require document_cells(one, options) == document_cells(two, options)
  require 0 <= index < later.size

  spec i = earlier.size + one.size + index
  spec j = earlier.size + two.size + index

  claim are_surrounded_alike(earlier + one + later, i, earlier + two + later, j, options)

  prove (earlier + one + later)[..i] == earlier + one + later[..index]
  prove (earlier + two + later)[..j] == earlier + two + later[..index]
}

// The text that `clean` claims for one piece of a document.
spec fn collapsed_at(pieces: [Piece<Int>], index: Int, options: Options) -> [u8] {
  piece = pieces.get(index) else return []
  collapsed(
    piece_cells(piece, options),
    behind_in(pieces[..index], options),
    ahead_in(pieces[index + 1..], options),
  )
}

proof fn halves_share_text(
  earlier: [Piece<Int>],
  one: [Piece<Int>],
  two: [Piece<Int>],
  later: [Piece<Int>],
  options: Options,
) {
  require one.size == 1, two.size == 2
  require piece_cells(one[0], options)
    == piece_cells(two[0], options) + piece_cells(two[1], options)

  spec at = earlier.size
  spec whole = earlier + one + later
  spec split = earlier + two + later

  claim collapsed_at(whole, at, options)
    == collapsed_at(split, at, options) + collapsed_at(split, at + 1, options)
  claim document_cells(one, options) == document_cells(two, options)

  head = piece_cells(two[0], options)
  tail = piece_cells(two[1], options)
  prove whole[at + 1..] == later and split[at + 2..] == later
  prove document_cells(split[at + 1..], options) == tail + document_cells(later, options)
  rule.look_ahead_splits(tail, document_cells(later, options), edge_ahead)
  rule.collapsed_splits(head, tail, behind_in(earlier, options), ahead_in(later, options))
}

// The offsets that `clean` claims for one piece's map. A piece with no text has none.
spec fn survivors_in(pieces: [Piece<Int>], options: Options, index: Int) -> [Int] {
  :run(styled) = pieces.get(index) else return []
  rule.survivors(
    text_cells(styled.text.bytes, styled.mode, options),
    behind_in(pieces[..index], options),
    ahead_in(pieces[index + 1..], options),
  )
}

// A byte of a run leaves something just when it's one of the run's survivors.
proof fn left_in_piece(pieces: [Piece<Int>], options: Options, index: Int, offset: Int) {
  require 0 <= index < pieces.size

  spec own = piece_cells(pieces[index], options)
  spec left = left_of(document_cells(pieces, options), start_of(pieces, options, index) + offset)

  claim if 0 <= offset < bytes_of(pieces[index]).size {
    left
      == if survivors_in(pieces, options, index).has(offset) {
        rule.written(own[offset])
      } else {
        []
      }
  }

  if 0 <= offset < bytes_of(pieces[index]).size {
    earlier = document_cells(pieces[..index], options)
    later = document_cells(pieces[index + 1..], options)
    left_of_follows_rule(earlier + own + later, earlier.size + offset)
    survivors_survive(own, look_behind(earlier, edge_behind), look_ahead(later, edge_ahead), offset)
  }
}

proof fn survivors_survive(cells: [Cell], before: Behind, after: Ahead, at: Int) {
  claim rule.survivors(cells, before, after).has(at) == rule.survives_at(cells, at, before, after)

  // Each offset in the run is among those that the survivors are picked from.
  if 0 <= at < cells.size { prove range_list(0, cells.size)[at] == at }
}

spec fn is_in_run(pieces: [Piece<Int>], position: Position) -> Bool {
  has_position(pieces, position) and pieces[position.piece] is :run(_)
}

// If just `count` of a run's survivors lie before a position, that's how much is left before it.
proof fn counts_survivors(pieces: [Piece<Int>], options: Options, position: Position, count: Int) {
  spec survivors = survivors_in(pieces, options, position.piece)

  require is_in_run(pieces, position), 0 <= count <= survivors.size
  require every at, origin in survivors { (at < count) == (origin < position.offset) }

  spec start = start_of(pieces, options, position.piece)

  claim left_between(document_cells(pieces, options), start, start + position.offset).size == count

  piece_in_document(pieces, options, position.piece, position.offset)
  if pieces[position.piece] is :run(styled) {
    survivors_split(
      survivors,
      styled.text.bytes,
      styled.mode,
      options,
      behind_in(pieces[..position.piece], options),
      ahead_in(pieces[position.piece + 1..], options),
      position.offset,
    )
  }
}

// The survivors that lie before `limit` are as many as the bytes that are left before it.
proof fn survivors_split(
  origins: [Int],
  bytes: [u8],
  mode: Mode,
  options: Options,
  before: Behind,
  after: Ahead,
  limit: Int,
) {
  spec cells = text_cells(bytes, mode, options)

  require 0 <= limit <= bytes.size
  require origins == rule.survivors(cells, before, after)

  spec count = collapsed(cells[..limit], before, look_ahead(cells[limit..], after)).size

  claim count <= origins.size
  claim every at, origin in origins { (at < count) == (origin < limit) }

  collapsed_size(bytes, mode, options, before, after, limit)
  first = range_list(0, limit).filter(at => rule.survives_at(cells, at, before, after))
  rest = range_list(limit, cells.size).filter(at => rule.survives_at(cells, at, before, after))
  prove range_list(0, cells.size) == range_list(0, limit) + range_list(limit, cells.size)
  prove rule.survivors(cells, before, after) == first + rest
}

proof fn collapsed_size(
  bytes: [u8],
  mode: Mode,
  options: Options,
  before: Behind,
  after: Ahead,
  limit: Int,
) {
  require 0 <= limit <= bytes.size

  spec cells = text_cells(bytes, mode, options)

  claim collapsed(cells[..limit], before, look_ahead(cells[limit..], after)).size
    == range_list(0, limit).filter(at => rule.survives_at(cells, at, before, after)).size

  if limit > 0 {
    collapsed_size(bytes, mode, options, before, after, limit - 1)
  }
}

proof fn left_between_splits(cells: [Cell], start: Int, middle: Int, end: Int) {
  require start <= middle <= end

  claim left_between(cells, start, end)
    == left_between(cells, start, middle) + left_between(cells, middle, end)

  prove range_list(start, end) == range_list(start, middle) + range_list(middle, end)
}

// If `count` bytes are left before a position in its own run, they follow the earlier runs' bytes
// in the flat text.
proof fn text_before(
  pieces: [Piece<Int>],
  cleaned: [Piece<Int>],
  options: Options,
  position: Position,
  count: Int,
) {
  require cleaned.size == pieces.size, is_in_run(pieces, position)
  require every index, _ in pieces {
    bytes_of(cleaned[index]) == collapsed_at(pieces, index, options)
  }

  spec cells = document_cells(pieces, options)
  spec start = start_of(pieces, options, position.piece)

  require left_between(cells, start, start + position.offset).size == count
  require count < bytes_of(cleaned[position.piece]).size

  spec offset = rule.flat_text(cleaned[..position.piece]).size + count

  claim offset < rule.flat_text(cleaned).size
  claim left_between(cells, 0, start + position.offset) == rule.flat_text(cleaned)[..offset]
  claim rule.flat_text(cleaned)[offset] == bytes_of(cleaned[position.piece])[count]

  index = position.piece
  own = bytes_of(cleaned[index])
  earlier = document_cells(pieces[..index], options)
  rest = document_cells(pieces[index..], options)
  pieces_add_up(pieces, cleaned, options, index)
  left_between_follows_rule([], earlier, rest, earlier.size)
  piece_in_document(pieces, options, index, bytes_of(pieces[index]).size)
  left_between_splits(cells, start, start + position.offset, start + bytes_of(pieces[index]).size)
  left_between_splits(cells, 0, start, start + position.offset)
  prove rule.flat_text(cleaned)
    == rule.flat_text(cleaned[..index]) + own + rule.flat_text(cleaned[index + 1..])
}

// What's left of a run after a boundary is UTF-8 by itself, so it starts with a whole character.
proof fn boundary_is_kept(pieces: [Piece<Int>], options: Options, position: Position, count: Int) {
  spec survivors = survivors_in(pieces, options, position.piece)

  require is_in_run(pieces, position), 0 <= count <= survivors.size
  require every at, origin in survivors { (at < count) == (origin < position.offset) }

  claim if bytes_of(pieces[position.piece]).is_boundary(position.offset) {
    collapsed_at(pieces, position.piece, options).is_boundary(count)
  }

  if pieces[position.piece] is :run(styled) and styled.text.bytes.is_boundary(position.offset) {
    bytes = styled.text.bytes
    cells = text_cells(bytes, styled.mode, options)
    before = behind_in(pieces[..position.piece], options)
    after = ahead_in(pieces[position.piece + 1..], options)
    counts_survivors(pieces, options, position, count)
    piece_in_document(pieces, options, position.piece, position.offset)
    rule.collapsed_splits(cells[..position.offset], cells[position.offset..], before, after)
    rule.stays_utf8(
      cells[position.offset..],
      bytes[position.offset..],
      styled.mode,
      options,
      look_behind(cells[..position.offset], before),
      after,
    )
  }
}

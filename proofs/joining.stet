// The lemmas that compare a document's cells with joining off and on.
part of proved

// Whether a cell is the same in `off` and `on`, script aside.
spec fn differs_by_script(off: [Cell], on: [Cell], at: Int) -> Bool {
  0 <= at < on.size
    and off.size == on.size
    and off[at].byte == on[at].byte
    and off[at].role == on[at].role
    and off[at].script == :other
    and if on[at].role == :space { on[at].byte is some(byte) and not is_visible(byte) }
}

proof fn cells_differ_by_script(pieces: [Piece<Int>], off: Options, on: Options, at: Int) {
  spec cells = document_cells(pieces, on)
  spec is_same_but_joining = not off.join_cjk_lines and off.trim_lines == on.trim_lines

  claim document_cells(pieces, off).size == cells.size
  claim if is_same_but_joining and 0 <= at < cells.size {
    differs_by_script(document_cells(pieces, off), cells, at)
  }

  if pieces.last() is some(last) {
    earlier = pieces[..pieces.size - 1]
    cells_differ_by_script(earlier, off, on, at)
    prove document_cells(pieces, off) == document_cells(earlier, off) + piece_cells(last, off)
  }
}

proof fn cell_is_left_or_joined(off: [Cell], on: [Cell], at: Int) {
  require 0 <= at < on.size, off.size == on.size
  require every each in 0..on.size { differs_by_script(off, on, each) }

  claim left_of(on, at) == left_of(off, at) or (left_of(on, at).size == 0 and is_inside_cjk(on, at))

  gap = on[at..].find_where(each => each.role != :space) else on.size - at

  // The gap ends at the same place in both, so they can only differ on whether it's a wrap.
  prove gap == (off[at..].find_where(each => each.role != :space) else off.size - at)
}

proof fn joining_only_removes(
  pieces: [Piece<Int>],
  off: Options,
  on: Options,
  piece: Int,
  offset: Int,
) {
  require not off.join_cjk_lines, off.trim_lines == on.trim_lines
  require 0 <= piece < pieces.size, 0 <= offset < bytes_of(pieces[piece]).size

  spec cells = document_cells(pieces, on)
  spec at = start_of(pieces, on, piece) + offset

  claim start_of(pieces, off, piece) == start_of(pieces, on, piece)
  claim left_of(cells, at) == left_of(document_cells(pieces, off), at)
    or (left_of(cells, at).size == 0 and is_inside_cjk(cells, at))

  cells_differ_by_script(pieces[..piece], off, on, 0)
  prove every each in 0..cells.size {
    differs_by_script(document_cells(pieces, off), cells, each)
  } by {
    cells_differ_by_script(pieces, off, on, each)
  }

  if at < cells.size {
    cell_is_left_or_joined(document_cells(pieces, off), cells, at)
  }
}

// The same for the first `count` bytes of a piece, if there's nothing to join.
proof fn joining_removes_nothing(
  pieces: [Piece<Int>],
  off: Options,
  on: Options,
  piece: Int,
  count: Int,
) {
  require not off.join_cjk_lines, off.trim_lines == on.trim_lines
  require 0 <= piece < pieces.size, 0 <= count <= bytes_of(pieces[piece]).size

  spec cells = document_cells(pieces, on)
  spec start = start_of(pieces, on, piece)

  claim start_of(pieces, off, piece) == start
  claim has_cjk(cells)
    or left_between(cells, start, start + count)
      == left_between(document_cells(pieces, off), start, start + count)

  cells_differ_by_script(pieces[..piece], off, on, 0)
  if count > 0 {
    joining_removes_nothing(pieces, off, on, piece, count - 1)
    joining_only_removes(pieces, off, on, piece, count - 1)
  }
}

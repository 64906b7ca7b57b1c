// The lemmas about rule.stet's functions, which both the code's claims and the laws use.
part of rule

pub proof fn look_ahead_splits(a: [Cell], b: [Cell], after: Ahead) {
  claim look_ahead(a + b, after) == look_ahead(a, look_ahead(b, after))
}

// The flat text is what comes before a piece, the piece's own text and what comes after it.
pub proof fn flat_text_splits<Tag: Any>(pieces: [Piece<Tag>], index: Int) {
  claim if 0 <= index < pieces.size {
    flat_text(pieces[..index + 1]) == flat_text(pieces[..index]) + bytes_of(pieces[index])
      and flat_text(pieces) == flat_text(pieces[..index + 1]) + flat_text(pieces[index + 1..])
  }
}

pub proof fn collapsed_splits(a: [Cell], b: [Cell], before: Behind, after: Ahead) {
  claim collapsed(a + b, before, after)
    == collapsed(a, before, look_ahead(b, after)) + collapsed(b, look_behind(a, before), after)

  if b.last() is some(last) {
    look_ahead_splits(b[..b.size - 1], [last], after)
    collapsed_splits(a, b[..b.size - 1], before, look_ahead([last], after))
  }
}

// What's seen from the start of the spaces in start..end.
pub proof fn look_across_gap(cells: [Cell], start: Int, end: Int, after: Ahead) {
  require 0 <= start <= end <= cells.size
  require every at in start..end { cells[at].role == :space }
  require end == cells.size or cells[end].role != :space

  spec next = if end < cells.size { look_past(cells[end], after) } else { after }
  spec has_break = any at in start..end { is_break(cells[at]) }

  claim look_ahead(cells[start..], after) == if has_break { wrapped(next) } else { next }

  decreases end - start

  if start < end { look_across_gap(cells, start + 1, end, after) }
}

// Only whole ASCII characters are removed or replaced, so the text is still UTF-8.
pub proof fn stays_utf8(
  cells: [Cell],
  bytes: [u8],
  mode: Mode,
  options: Options,
  before: Behind,
  after: Ahead,
) {
  require is_utf8(bytes), are_cells_of(cells, bytes, mode, options)

  claim is_utf8(collapsed(cells, before, after))

  decreases bytes.size

  // The text up to the first whitespace is kept as it is, and the rest follows by induction.
  if bytes.find_where(byte => not is_visible(byte)) is some(at) {
    head = cells[..at]
    blank = [cells[at]]
    tail = cells[at + 1..]
    prove cells == head + blank + tail
    collapsed_splits(head + blank, tail, before, after)
    collapsed_splits(head, blank, before, look_ahead(tail, after))
    solid_text_is_kept(head, bytes[..at], before, look_ahead(blank, look_ahead(tail, after)))
    middle = collapsed(blank, look_behind(head, before), look_ahead(tail, after))
    stays_utf8(tail, bytes[at + 1..], mode, options, look_behind(head + blank, before), after)
    utf8_join(bytes[..at], middle)
  } else {
    solid_text_is_kept(cells, bytes, before, after)
  }
}

pub proof fn solid_text_is_kept(cells: [Cell], bytes: [u8], before: Behind, after: Ahead) {
  require cells.size == bytes.size
  require every at, cell in cells { cell.byte == bytes[at] and cell.role != :space }

  claim collapsed(cells, before, after) == bytes

  if cells.last() is some(last) {
    solid_text_is_kept(
      cells[..cells.size - 1],
      bytes[..bytes.size - 1],
      before,
      look_past(last, edge_ahead),
    )
  }
}

// The rule for collapsing, as the claims state it. It sees a document as one row of cells, with no
// runs in it. None of this is compiled.
import ./offsets { OffsetMap }
import ./roles { Mode, Options, Role }
import ./whitespace { Piece }

// A byte of text, or an object or a block edge, which has no byte.
pub data Cell { role: Role, byte: u8? }

pub spec fn is_line_break(byte: u8) -> Bool { byte == 10 or byte == 13 }

pub spec fn is_visible(byte: u8) -> Bool {
  not is_line_break(byte) and byte != 9 and byte != 12 and byte != 32
}

// This doesn't use the package's table of roles, so that a slip in the table can't hide.
pub spec fn byte_role(byte: u8, mode: Mode, options: Options) -> Role {
  if is_line_break(byte) and mode != :collapsible {
    if options.trim_lines { :edge } else { :content }
  } else if is_visible(byte) or mode == :preformatted {
    :content
  } else {
    :space
  }
}

pub spec fn text_cells(bytes: [u8], mode: Mode, options: Options) -> [Cell] {
  bytes.map(byte => Cell { role: byte_role(byte, mode, options), byte })
}

// The role of the last cell, or `before` if there are none.
pub spec fn final_role(cells: [Cell], before: Role) -> Role {
  if cells.size == 0 { before } else { cells[cells.size - 1].role }
}

// The role of the first cell that isn't a space, or `after` if there's none.
pub spec fn solid_role(cells: [Cell], after: Role) -> Role {
  if cells.size == 0 {
    after
  } else if cells[0].role != :space {
    cells[0].role
  } else {
    solid_role(cells[1..], after)
  }
}

// A space survives if it's the first of its gap, and the gap has no edge at either end.
pub spec fn survives(cell: Cell, before: Role, after: Role) -> Bool {
  cell.role != :space or (before == :content and after == :content)
}

// The text that's left of some cells. `before` is the role of what comes just before them, and
// `after` is that of the first thing after them that isn't a space.
pub spec fn collapsed(cells: [Cell], before: Role, after: Role) -> [u8] {
  last = cells.last() else return []
  earlier = cells[..cells.size - 1]
  collapsed(earlier, before, if last.role == :space { after } else { last.role })
    + if survives(last, final_role(earlier, before), after) { written(last) } else { [] }
}

pub spec fn written(cell: Cell) -> [u8] {
  byte = cell.byte else return []
  if cell.role == :space { [' '] } else { [byte] }
}

// The index of each cell that survives, in order.
pub spec fn survivors(cells: [Cell], before: Role, after: Role) -> [Int] {
  range_list(0, cells.size).filter(at => survives_at(cells, at, before, after))
}

pub spec fn survives_at(cells: [Cell], at: Int, before: Role, after: Role) -> Bool {
  0 <= at < cells.size
    and survives(cells[at], final_role(cells[..at], before), solid_role(cells[at + 1..], after))
}

// The bytes of a run. Other pieces have none.
pub spec fn bytes_of<Tag: Any>(piece: Piece<Tag>) -> [u8] {
  if piece is :run(styled) { styled.text.bytes } else { [] }
}

pub spec fn joined<Tag: Any>(pieces: [Piece<Tag>]) -> [u8] {
  pieces.flat_map(piece => bytes_of(piece))
}

pub spec fn piece_cells<Tag: Any>(piece: Piece<Tag>, options: Options) -> [Cell] {
  match piece {
    :run(styled) => text_cells(styled.text.bytes, styled.mode, options)
    :object(_) => [Cell { role: :content, byte: none }]
    :block_edge => [Cell { role: :edge, byte: none }]
  }
}

pub spec fn document_cells<Tag: Any>(pieces: [Piece<Tag>], options: Options) -> [Cell] {
  pieces.flat_map(piece => piece_cells(piece, options))
}

// Whether two pieces are the same in everything but their text.
pub spec fn are_alike<Tag: Any>(a: Piece<Tag>, b: Piece<Tag>) -> Bool {
  if a is :run(first) and b is :run(second) {
    identical(first.tag, second.tag) and first.mode == second.mode
  } else {
    identical(a, b)
  }
}

// Whether `cleaned` and `map` are what the rule makes of `piece`, in those surroundings.
pub spec fn follows_rule<Tag: Any>(
  piece: Piece<Tag>,
  options: Options,
  before: Role,
  after: Role,
  cleaned: Piece<Tag>,
  map: OffsetMap,
) -> Bool {
  cells = piece_cells(piece, options)
  are_alike(piece, cleaned)
    and bytes_of(cleaned) == collapsed(cells, before, after)
    and map.original_size == bytes_of(piece).size
    and map.cleaned_size == bytes_of(cleaned).size
    and (piece is not :run(_) or map.origins == survivors(cells, before, after))
    and every at, origin in map.origins {
      bytes_of(cleaned)[at]
        == if cells[origin].role == :space { ' ' } else { bytes_of(piece)[origin] }
    }
}

// The role of the last thing in these pieces. A document starts with an edge.
pub spec fn role_ending<Tag: Any>(pieces: [Piece<Tag>], options: Options) -> Role {
  final_role(document_cells(pieces, options), :edge)
}

// The role of the first thing in these pieces that isn't a space. A document ends with an edge.
pub spec fn role_starting<Tag: Any>(pieces: [Piece<Tag>], options: Options) -> Role {
  solid_role(document_cells(pieces, options), :edge)
}

pub proof fn solid_role_joins(a: [Cell], b: [Cell], after: Role) {
  claim solid_role(a + b, after) == solid_role(a, solid_role(b, after))
}

// The joined text is what comes before a piece, the piece's own text and what comes after it.
pub proof fn joined_splits<Tag: Any>(pieces: [Piece<Tag>], index: Int) {
  claim if 0 <= index < pieces.size {
    joined(pieces[..index + 1]) == joined(pieces[..index]) + bytes_of(pieces[index])
      and joined(pieces) == joined(pieces[..index + 1]) + joined(pieces[index + 1..])
  }
}

pub proof fn collapsed_joins(a: [Cell], b: [Cell], before: Role, after: Role) {
  claim collapsed(a + b, before, after)
    == collapsed(a, before, solid_role(b, after)) + collapsed(b, final_role(a, before), after)

  if b.last() is some(last) {
    solid_role_joins(b[..b.size - 1], [last], after)
    collapsed_joins(a, b[..b.size - 1], before, solid_role([last], after))
  }
}

// Only whole ASCII characters are removed or replaced, so the text is still UTF-8.
pub proof fn stays_utf8(bytes: [u8], mode: Mode, options: Options, before: Role, after: Role) {
  require is_utf8(bytes)

  claim is_utf8(collapsed(text_cells(bytes, mode, options), before, after))

  decreases bytes.size

  // The text up to the first whitespace is kept as it is, and the rest follows by induction.
  if bytes.find_where(byte => not is_visible(byte)) is some(at) {
    head = text_cells(bytes[..at], mode, options)
    blank = text_cells([bytes[at]], mode, options)
    tail = text_cells(bytes[at + 1..], mode, options)
    prove text_cells(bytes, mode, options) == head + blank + tail
    collapsed_joins(head + blank, tail, before, after)
    collapsed_joins(head, blank, before, solid_role(tail, after))
    visible_text_is_kept(
      bytes[..at],
      mode,
      options,
      before,
      solid_role(blank, solid_role(tail, after)),
    )
    middle = collapsed(blank, final_role(head, before), solid_role(tail, after))
    stays_utf8(bytes[at + 1..], mode, options, final_role(head + blank, before), after)
    utf8_join(bytes[..at], middle)
  }
}

proof fn visible_text_is_kept(
  bytes: [u8],
  mode: Mode,
  options: Options,
  before: Role,
  after: Role,
) {
  require every byte in bytes { is_visible(byte) }

  claim collapsed(text_cells(bytes, mode, options), before, after) == bytes
}

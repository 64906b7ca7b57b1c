// The rule for collapsing, as the claims state it. It sees a document as one row of cells, with no
// runs in it. None of this is compiled.
part proofs/rule_lemmas

import ./offsets { OffsetMap }
import ./roles { Mode, Options, Role }
import ./whitespace { Piece }

// A byte of text, or an object or a block edge, which has no byte.
pub data Cell { role: Role, byte: u8? } where role != :wrapped_cjk and role != :wrapped_mark

pub spec fn is_content(role: Role) -> Bool { role != :space and role != :edge }

pub spec fn is_line_break(byte: u8) -> Bool { byte == 10 or byte == 13 }

pub spec fn is_visible(byte: u8) -> Bool {
  not is_line_break(byte) and byte != 9 and byte != 12 and byte != 32
}

// This doesn't use the package's table of roles, so that a slip in the table can't hide.
pub spec fn byte_role(byte: u8, mode: Mode, options: Options) -> Role {
  if is_line_break(byte) and mode != :collapsible {
    if options.trim_lines { :edge } else { :content }
  } else if is_visible(byte) or mode == :preformatted {
    :content
  } else {
    :space
  }
}

// Nor does this use the package's table of characters.
pub spec fn is_cjk(code_point: Int) -> Bool {
  0x3000 <= code_point <= 0x30ff
    or 0x3400 <= code_point <= 0x9fff
    or 0xf900 <= code_point <= 0xfaff
    or 0x2_0000 <= code_point <= 0x3_ffff
    or 0xff01 <= code_point <= 0xff9f
    or 0xe_0100 <= code_point <= 0xe_01ef
}

pub spec fn is_shared_mark(code_point: Int) -> Bool {
  code_point is 0xb7 | 0x200b | 0x2014 | 0x2015 | 0x2018 | 0x2019 | 0x201c | 0x201d | 0x2025
    | 0x2026
}

// The character that starts at `start`, if there's one and it takes in the byte at `at`.
spec fn code_point_from(bytes: [u8], start: Int, at: Int) -> Int? {
  if 0 <= start < bytes.size
      and utf8_whole(bytes, start)
      and at < start + utf8_width(bytes[start]) {
    utf8_point(bytes, start)
  } else {
    none
  }
}

// What the character that takes in this byte is to a wrap beside it, if it's anything.
pub spec fn joining_role_at(bytes: [u8], at: Int) -> Role? {
  opaque

  claim if result is some(role) {
    role is :cjk | :shared_mark and 0 <= at < bytes.size and bytes[at] >= 128
  }

  found = code_point_from(bytes, at, at)
    else code_point_from(bytes, at - 1, at)
    else code_point_from(bytes, at - 2, at)
    else code_point_from(bytes, at - 3, at)
  code_point = found else return none
  if is_cjk(code_point) { :cjk } else if is_shared_mark(code_point) { :shared_mark } else { none }
}

// A wrap is removed between a Chinese or Japanese character and another, or a shared mark.
pub spec fn can_join(left: Role, right: Role) -> Bool {
  (left, right) is (:cjk, :cjk) | (:cjk, :shared_mark) | (:shared_mark, :cjk)
}

pub spec fn text_cells(bytes: [u8], mode: Mode, options: Options) -> [Cell] {
  claim are_cells_of(result, bytes, mode, options)

  cells = bytes.map(byte => Cell { role: byte_role(byte, mode, options), byte })
  if not options.join_cjk_lines { return cells }
  range_list(0, bytes.size).map(at => cell_at(bytes, at, mode, options))
}

pub spec fn cell_at(bytes: [u8], at: Int, mode: Mode, options: Options) -> Cell {
  byte = bytes.get(at) else return Cell { role: :edge, byte: none }
  if options.join_cjk_lines and joining_role_at(bytes, at) is some(role) {
    return Cell { role, byte }
  }

  Cell { role: byte_role(byte, mode, options), byte }
}

// Whether these are the cells of some text, leaving aside their script. That's still so if both are
// cut, even inside a character.
pub spec fn are_cells_of(cells: [Cell], bytes: [u8], mode: Mode, options: Options) -> Bool {
  cells.size == bytes.size and every at, cell in cells {
    cell.byte == bytes[at] and cell.role.basic() == byte_role(bytes[at], mode, options)
  }
}

// The role of the last cell, or `before` if there are none.
pub spec fn final_role(cells: [Cell], before: Role) -> Role {
  if cells.size == 0 { before } else { cells[cells.size - 1].role }
}

// The role of the first cell that isn't a space, or `after` if there's none.
pub spec fn solid_role(cells: [Cell], after: Role) -> Role {
  if cells.size == 0 { after } else { role_from(cells[0], solid_role(cells[1..], after)) }
}

// The same for one cell.
pub spec fn role_from(cell: Cell, after: Role) -> Role {
  if cell.role != :space { return cell.role }
  if is_break(cell) { wrapped(after) } else { after }
}

// How a role is seen from before a collapsible line break.
pub spec fn wrapped(role: Role) -> Role {
  if role == :cjk { :wrapped_cjk } else if role == :shared_mark { :wrapped_mark } else { role }
}

// Whether a gap is a wrap, given the roles that are seen each way from its start.
pub spec fn is_wrap_between(before: Role, ahead: Role) -> Bool {
  (ahead == :wrapped_cjk and can_join(before, :cjk))
    or (ahead == :wrapped_mark and can_join(before, :shared_mark))
}

pub spec fn is_break(cell: Cell) -> Bool { cell.byte is some(byte) and is_line_break(byte) }

// A space survives if it's the first of its gap, and the gap has no edge at either end and isn't
// a wrap.
pub spec fn survives(cell: Cell, before: Role, after: Role) -> Bool {
  is_wrap = is_wrap_between(before, role_from(cell, after))
  cell.role != :space or (is_content(before) and is_content(after) and not is_wrap)
}

// The text that's left of some cells. `before` is the role of what comes just before them, and
// `after` is that of the first thing after them that isn't a space.
pub spec fn collapsed(cells: [Cell], before: Role, after: Role) -> [u8] {
  last = cells.last() else return []
  earlier = cells[..cells.size - 1]
  collapsed(earlier, before, role_from(last, after))
    + if survives(last, final_role(earlier, before), after) { written(last) } else { [] }
}

pub spec fn written(cell: Cell) -> [u8] {
  byte = cell.byte else return []
  if cell.role == :space { [' '] } else { [byte] }
}

// The index of each cell that survives, in order.
pub spec fn survivors(cells: [Cell], before: Role, after: Role) -> [Int] {
  range_list(0, cells.size).filter(at => survives_at(cells, at, before, after))
}

pub spec fn survives_at(cells: [Cell], at: Int, before: Role, after: Role) -> Bool {
  0 <= at < cells.size
    and survives(cells[at], final_role(cells[..at], before), solid_role(cells[at + 1..], after))
}

// The bytes of a run. Other pieces have none.
pub spec fn bytes_of<Tag: Any>(piece: Piece<Tag>) -> [u8] {
  if piece is :run(styled) { styled.text.bytes } else { [] }
}

// The last offset that a position in this piece can have. An object or a block edge is one unit.
pub spec fn length_of<Tag: Any>(piece: Piece<Tag>) -> Int {
  if piece is :run(styled) { styled.text.size } else { 1 }
}

// All the runs' text, with nothing between them, as `Cleaned.text` gives it.
pub spec fn flat_text<Tag: Any>(pieces: [Piece<Tag>]) -> [u8] {
  pieces.flat_map(piece => bytes_of(piece))
}

pub spec fn piece_cells<Tag: Any>(piece: Piece<Tag>, options: Options) -> [Cell] {
  match piece {
    :run(styled) => text_cells(styled.text.bytes, styled.mode, options)
    :object(_) => [Cell { role: :content, byte: none }]
    :block_edge => [Cell { role: :edge, byte: none }]
  }
}

pub spec fn document_cells<Tag: Any>(pieces: [Piece<Tag>], options: Options) -> [Cell] {
  pieces.flat_map(piece => piece_cells(piece, options))
}

// Whether two pieces are the same in everything but their text.
pub spec fn are_alike<Tag: Any>(a: Piece<Tag>, b: Piece<Tag>) -> Bool {
  if a is :run(first) and b is :run(second) {
    identical(first.tag, second.tag) and first.mode == second.mode
  } else {
    identical(a, b)
  }
}

// Whether `cleaned` and `map` are what the rule makes of `piece`, in those surroundings.
pub spec fn follows_rule<Tag: Any>(
  piece: Piece<Tag>,
  options: Options,
  before: Role,
  after: Role,
  cleaned: Piece<Tag>,
  map: OffsetMap,
) -> Bool {
  cells = piece_cells(piece, options)
  are_alike(piece, cleaned)
    and bytes_of(cleaned) == collapsed(cells, before, after)
    and map.original_size == length_of(piece)
    and map.cleaned_size == length_of(cleaned)
    and if piece is :run(_) {
      map.origins == survivors(cells, before, after) and every at, origin in map.origins {
        bytes_of(cleaned)[at]
          == if cells[origin].role == :space { ' ' } else { bytes_of(piece)[origin] }
      }
    }
}

// The role of the last thing in these pieces. A document starts with an edge.
pub spec fn role_ending<Tag: Any>(pieces: [Piece<Tag>], options: Options) -> Role {
  final_role(document_cells(pieces, options), :edge)
}

// The role of the first thing in these pieces that isn't a space. A document ends with an edge.
pub spec fn role_starting<Tag: Any>(pieces: [Piece<Tag>], options: Options) -> Role {
  solid_role(document_cells(pieces, options), :edge)
}

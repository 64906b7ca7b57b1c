// The rule for collapsing, as the claims state it. It sees a document as one row of cells, with no
// runs in it. None of this is compiled.
part proofs/rule_lemmas

import ./offsets { OffsetMap }
import ./roles { Ahead, Behind, Mode, Options, Role, Script }
import ./whitespace { Piece }

// A byte of text, or an object or a block edge, which has no byte.
pub data Cell { role: Role, script: Script = :other, byte: u8? }

// A document starts and ends with an edge.
pub const edge_behind = Behind { role: :edge }
pub const edge_ahead = Ahead { role: :edge }

pub spec fn is_line_break(byte: u8) -> Bool { byte == 10 or byte == 13 }

pub spec fn is_visible(byte: u8) -> Bool {
  not is_line_break(byte) and byte != 9 and byte != 12 and byte != 32
}

// This doesn't use the package's table of roles, so that a slip in the table can't hide.
pub spec fn byte_role(byte: u8, mode: Mode, options: Options) -> Role {
  if is_line_break(byte) and mode != :collapsible {
    if options.trim_lines { :edge } else { :content }
  } else if is_visible(byte) or mode == :preformatted {
    :content
  } else {
    :space
  }
}

// Nor does this use the package's table of characters.
pub spec fn is_cjk(code_point: Int) -> Bool {
  0x3000 <= code_point <= 0x30ff
    or 0x3400 <= code_point <= 0x9fff
    or 0xf900 <= code_point <= 0xfaff
    or 0x2_0000 <= code_point <= 0x3_ffff
    or 0xff01 <= code_point <= 0xff9f
    or 0xe_0100 <= code_point <= 0xe_01ef
}

pub spec fn is_shared_mark(code_point: Int) -> Bool {
  code_point is 0xb7 | 0x200b | 0x2014 | 0x2015 | 0x2018 | 0x2019 | 0x201c | 0x201d | 0x2025
    | 0x2026
}

// The character that starts at `start`, if there's one and it takes in the byte at `at`.
spec fn code_point_from(bytes: [u8], start: Int, at: Int) -> Int? {
  if 0 <= start < bytes.size
      and utf8_whole(bytes, start)
      and at < start + utf8_width(bytes[start]) {
    utf8_point(bytes, start)
  } else {
    none
  }
}

// The script of the character that takes in this byte.
pub spec fn script_at(bytes: [u8], at: Int) -> Script {
  opaque

  claim if result != :other { 0 <= at < bytes.size and bytes[at] >= 128 }

  found = code_point_from(bytes, at, at)
    else code_point_from(bytes, at - 1, at)
    else code_point_from(bytes, at - 2, at)
    else code_point_from(bytes, at - 3, at)
  code_point = found else return :other
  if is_cjk(code_point) { :cjk } else if is_shared_mark(code_point) { :shared_mark } else { :other }
}

// A wrap is removed between a Chinese or Japanese character and another, or a shared mark.
pub spec fn can_join(left: Script, right: Script) -> Bool {
  (left, right) is (:cjk, :cjk) | (:cjk, :shared_mark) | (:shared_mark, :cjk)
}

pub spec fn text_cells(bytes: [u8], mode: Mode, options: Options) -> [Cell] {
  claim are_cells_of(result, bytes, mode, options)

  cells = bytes.map(byte => Cell { role: byte_role(byte, mode, options), byte })
  if not options.join_cjk_lines { return cells }
  range_list(0, bytes.size).map(at => cell_at(bytes, at, mode, options))
}

pub spec fn cell_at(bytes: [u8], at: Int, mode: Mode, options: Options) -> Cell {
  byte = bytes.get(at) else return Cell { role: :edge, byte: none }
  script: Script = if options.join_cjk_lines { script_at(bytes, at) } else { :other }
  Cell { role: byte_role(byte, mode, options), script, byte }
}

// Whether these are the cells of some text, leaving aside their script. That's still so if both are
// cut, even inside a character.
pub spec fn are_cells_of(cells: [Cell], bytes: [u8], mode: Mode, options: Options) -> Bool {
  cells.size == bytes.size and every at, cell in cells {
    cell.byte == bytes[at] and cell.role == byte_role(bytes[at], mode, options)
  }
}

// The last cell, or `before` if there are none.
pub spec fn look_behind(cells: [Cell], before: Behind) -> Behind {
  last = cells.last() else return before
  Behind { role: last.role, script: last.script }
}

// The first cell that isn't a space, or `after` if there's none.
pub spec fn look_ahead(cells: [Cell], after: Ahead) -> Ahead {
  if cells.size == 0 { after } else { look_past(cells[0], look_ahead(cells[1..], after)) }
}

// The same for one cell.
pub spec fn look_past(cell: Cell, after: Ahead) -> Ahead {
  if cell.role != :space { return Ahead { role: cell.role, script: cell.script } }
  if is_break(cell) { wrapped(after) } else { after }
}

// How what's ahead is seen from before a collapsible line break.
pub spec fn wrapped(after: Ahead) -> Ahead {
  if after.script == :other { after } else { Ahead { ..after, is_wrapped: true } }
}

// Whether a gap is a wrap, given what's seen each way from its start.
pub spec fn is_wrap_between(before: Behind, ahead: Ahead) -> Bool {
  ahead.is_wrapped and can_join(before.script, ahead.script)
}

// Whether a script can be seen with these options. With joining off, only `other` can, which is why
// the code needn't look for wraps then.
pub spec fn is_possible(script: Script, options: Options) -> Bool {
  options.join_cjk_lines or script == :other
}

pub spec fn is_break(cell: Cell) -> Bool { cell.byte is some(byte) and is_line_break(byte) }

// A space survives if it's the first of its gap, and the gap has no edge at either end and isn't
// a wrap.
pub spec fn survives(cell: Cell, before: Behind, after: Ahead) -> Bool {
  is_wrap = is_wrap_between(before, look_past(cell, after))
  cell.role != :space or (before.role == :content and after.role == :content and not is_wrap)
}

// The text that's left of some cells. `before` is what comes just before them, and `after` is the
// first thing after them that isn't a space.
pub spec fn collapsed(cells: [Cell], before: Behind, after: Ahead) -> [u8] {
  last = cells.last() else return []
  earlier = cells[..cells.size - 1]
  collapsed(earlier, before, look_past(last, after))
    + if survives(last, look_behind(earlier, before), after) { written(last) } else { [] }
}

pub spec fn written(cell: Cell) -> [u8] {
  byte = cell.byte else return []
  if cell.role == :space { [' '] } else { [byte] }
}

// The index of each cell that survives, in order.
pub spec fn survivors(cells: [Cell], before: Behind, after: Ahead) -> [Int] {
  range_list(0, cells.size).filter(at => survives_at(cells, at, before, after))
}

pub spec fn survives_at(cells: [Cell], at: Int, before: Behind, after: Ahead) -> Bool {
  0 <= at < cells.size
    and survives(cells[at], look_behind(cells[..at], before), look_ahead(cells[at + 1..], after))
}

// The bytes of a run. Other pieces have none.
pub spec fn bytes_of<Tag: Any>(piece: Piece<Tag>) -> [u8] {
  if piece is :run(styled) { styled.text.bytes } else { [] }
}

// The last offset that a position in this piece can have. An object or a block edge is one unit.
pub spec fn length_of<Tag: Any>(piece: Piece<Tag>) -> Int {
  if piece is :run(styled) { styled.text.size } else { 1 }
}

// All the runs' text, with nothing between them, as `Cleaned.text` gives it.
pub spec fn flat_text<Tag: Any>(pieces: [Piece<Tag>]) -> [u8] {
  pieces.flat_map(piece => bytes_of(piece))
}

pub spec fn piece_cells<Tag: Any>(piece: Piece<Tag>, options: Options) -> [Cell] {
  match piece {
    :run(styled) => text_cells(styled.text.bytes, styled.mode, options)
    :object(_) => [Cell { role: :content, byte: none }]
    :block_edge => [Cell { role: :edge, byte: none }]
  }
}

pub spec fn document_cells<Tag: Any>(pieces: [Piece<Tag>], options: Options) -> [Cell] {
  pieces.flat_map(piece => piece_cells(piece, options))
}

// Whether two pieces are the same in everything but their text.
pub spec fn are_alike<Tag: Any>(a: Piece<Tag>, b: Piece<Tag>) -> Bool {
  if a is :run(first) and b is :run(second) {
    identical(first.tag, second.tag) and first.mode == second.mode
  } else {
    identical(a, b)
  }
}

// Whether `cleaned` and `map` are what the rule makes of `piece`, in those surroundings.
pub spec fn follows_rule<Tag: Any>(
  piece: Piece<Tag>,
  options: Options,
  before: Behind,
  after: Ahead,
  cleaned: Piece<Tag>,
  map: OffsetMap,
) -> Bool {
  cells = piece_cells(piece, options)
  are_alike(piece, cleaned)
    and bytes_of(cleaned) == collapsed(cells, before, after)
    and map.original_size == length_of(piece)
    and map.cleaned_size == length_of(cleaned)
    and if piece is :run(_) {
      map.origins == survivors(cells, before, after) and every at, origin in map.origins {
        bytes_of(cleaned)[at]
          == if cells[origin].role == :space { ' ' } else { bytes_of(piece)[origin] }
      }
    }
}

// The last thing in the pieces that a document starts with.
pub spec fn behind_in<Tag: Any>(pieces: [Piece<Tag>], options: Options) -> Behind {
  look_behind(document_cells(pieces, options), edge_behind)
}

// The first thing that isn't a space in the pieces that a document ends with.
pub spec fn ahead_in<Tag: Any>(pieces: [Piece<Tag>], options: Options) -> Ahead {
  look_ahead(document_cells(pieces, options), edge_ahead)
}
